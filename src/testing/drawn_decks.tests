// Decks that are made from a test's generated values, or from a seed.
import random
import ../deck { Deck }
import ./decks { no_contests }

// A generated ballot. Bit n of `marks` marks position n, if the style has its contest.
pub data Drawn { style: u8, marks: u16 }

pub fn with_drawn_ballots(take deck: Deck, ballots: [Drawn]) -> Deck {
  for drawn in ballots {
    deck.add_ballot(deck.blank_ballot(drawn.style % deck.styles.size))
    for bit, position in deck.positions().first_items(16) {
      if ((drawn.marks >> bit) & 1) == 1 { _ = deck.toggle_mark(deck.ballots.size - 1, position) }
    }
  }

  deck
}

// A generated contest. Bit n of `styles` puts it on style n, so it may be on none.
pub data DrawnContest { candidates: Few, vote_for: Few, styles: u8 }
pub type Few = Int where 0 <= it <= 4

// An election with the sample's three styles, and up to four of these contests.
pub fn drawn_election(contests: [DrawnContest]) -> Deck {
  var deck = no_contests()
  for index, drawn in contests.first_items(4) {
    deck.add_contest("Contest {index}")
    deck.set_vote_for(index, drawn.vote_for + 1)
    for candidate in 0..drawn.candidates { deck.add_candidate(index, "Candidate {candidate}") }
    for style in 0..3 {
      if ((drawn.styles >> style) & 1) == 0 { deck.toggle_contest(style, index) }
    }
  }

  deck
}

// A longer ballot paper than `drawn_election` makes: 5 to 9 contests, on 4 to 8 styles. Each of its
// ballots marks a contest with anything from no marks to two too many.
pub fn wide_deck(seed: Int) -> Deck {
  var rng = random.new(seed), deck = drawn_election([])
  for style in 3..4 + rng.below(5) { deck.add_style("Style {style}") }
  for contest in 0..5 + rng.below(5) {
    deck.add_contest("Contest {contest}")
    deck.set_vote_for(contest, 1 + rng.below(3))
    for candidate in 0..rng.below(6) { deck.add_candidate(contest, "Candidate {candidate}") }
    for style in 0..deck.styles.size {
      if rng.below(3) > 0 { deck.toggle_contest(style, contest) }
    }
  }

  for index in 0..rng.below(30) {
    deck.add_ballot(deck.blank_ballot(rng.below(deck.styles.size)))
    for contest in 0..deck.contests.size {
      var positions = deck.positions().filter(position => position.contest == contest)
      rng.shuffle(edit positions)
      for position in positions.first_items(rng.below(deck.contests[contest].vote_for + 3)) {
        _ = deck.toggle_mark(index, position)
      }
    }
  }

  deck
}

// A few densely marked ballots, of two to four small contests.
pub fn short_deck(seed: Int) -> Deck {
  var rng = random.new(seed)
  contests = List.filled_by(2 + rng.below(3), _ => DrawnContest {
    candidates: 1 + rng.below(3),
    vote_for: rng.below(2),
    styles: if rng.below(2) == 0 { 7 } else { u8(rng.below(8)) },
  })

  ballots = List.filled_by(1 + rng.below(8), _ => Drawn {
    style: u8(rng.below(3)),
    marks: u16(rng.below(1 << 16) | rng.below(1 << 16)),
  })

  with_drawn_ballots(drawn_election(contests), ballots)
}

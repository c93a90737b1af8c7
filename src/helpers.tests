// Short ways for tests to write positions and ballots.
import random
import ./deck { Contest, Deck, Position }
import ./report

pub const town = 0
pub const port = 1
pub const farm = 2

// The candidate whose name starts with this letter. The sample's run from A to K.
pub fn position_of(deck: Deck, initial: Char) -> Position {
  found = deck.positions().first_where(at => deck.candidate_name(at).starts_with("{initial}"))
  found else panic("no candidate's name starts with {initial}")
}

// Adds these ballots, each given as its style and the initials that it marks.
pub fn with_ballots(take deck: Deck, ballots: [(Int, Str)]) -> Deck {
  for (style, initials) in ballots {
    index = deck.ballots.size
    deck.add_ballot(deck.blank_ballot(style))
    for initial in initials.chars {
      if not deck.toggle_mark(index, position_of(deck, initial)) { panic("it's not in the style") }
    }
  }

  deck
}

pub fn sample_with(ballots: [(Int, Str)]) -> Deck { with_ballots(Deck.sample(), ballots) }

// An election of these contests, with one style.
pub fn election_of(contests: [Contest]) -> Deck {
  var deck = drawn_election([])
  for style in [farm, port] { deck.remove_style(style) }
  for index, contest in contests {
    deck.add_contest(contest.name)
    deck.set_vote_for(index, contest.vote_for)
    for name in contest.candidates { deck.add_candidate(index, name) }
  }

  deck
}

pub fn sheriff_and_council() -> Deck {
  election_of([
    Contest { name: "Sheriff", candidates: ["Ann"] },
    Contest { name: "Council", vote_for: 2, candidates: ["Bo", "Cy", "Di"] },
  ])
}

// Ann and Bo have different totals, but they're marked on the very same ballots.
pub fn deck_x() -> Deck {
  with_ballots(sheriff_and_council(), ["ABC", "ABCD", "CD", "CD", "CD"].map(marks => (town, marks)))
}

pub const north = 0
pub const south = 1

// An election of these contests, each of which is on every one of these styles.
pub fn election_on(styles: [Text], contests: [Contest]) -> Deck {
  var deck = election_of(contests)
  for name in styles { deck.add_style(name) }
  deck.remove_style(0)
  deck
}

// Its totals show every mistake, but South's ballots alone don't.
pub fn deck_y() -> Deck {
  with_ballots(
    election_on(["North", "South"], [Contest { name: "Mayor", candidates: ["Ada", "Ben"] }]),
    [(north, "A"), (north, "B"), (north, "B"), (north, "AB"), (south, "A"), (south, "B")],
  )
}

pub const deck_y_list = """
  Marking list for 6 ballots (2 blind spots)

  Ballot 1, style North
    Mayor: Ada

  Ballot 2, style North
    Mayor: Ben

  Ballot 3, style North
    Mayor: Ben

  Ballot 4, style North
    Mayor: Ada; Ben (too many, on purpose)

  Ballot 5, style South
    Mayor: Ada

  Ballot 6, style South
    Mayor: Ben

  Expected totals
    Ada (Mayor): 2
    Ben (Mayor): 3

  """

pub fn deck_z() -> Deck { with_ballots(deck_y(), [(south, "B"), (south, "AB")]) }

// Its proposal is one ballot with too many marks, which leaves the totals at 1 and 2.
pub fn three_ballots() -> Deck {
  with_ballots(election_of([Contest { name: "Mayor", candidates: ["Ada", "Ben"] }]), [
    (town, "A"),
    (town, "B"),
    (town, "B"),
  ])
}

// The initials that each ballot marks.
pub fn marked_initials(deck: Deck) -> List<Text> {
  deck.ballots.map(ballot => {
    marked = deck.positions().filter(at => ballot.value.is_marked(at))
    marked.map(at => copy deck.candidate_name(at)[..1]).join("")
  })
}

// Adds a vote for the candidate who has the second highest total.
pub fn with_one_tie(take deck: Deck) -> Deck {
  runner_up = report.expected_report(deck).sorted_by(line => -line.total)[1].position
  style = deck.styles.find_where(each_style => each_style.has_contest[runner_up.contest])
    else panic("no style has it")
  deck.add_ballot(deck.blank_ballot(style))
  expect deck.toggle_mark(deck.ballots.size - 1, runner_up)
  deck
}

// A generated ballot. Bit n of `marks` marks position n, if the style has its contest.
pub data Drawn { style: u8, marks: u16 }

pub fn with_drawn_ballots(take deck: Deck, ballots: [Drawn]) -> Deck {
  for drawn in ballots {
    deck.add_ballot(deck.blank_ballot(drawn.style % deck.styles.size))
    for bit, position in deck.positions().first_items(16) {
      if ((drawn.marks >> bit) & 1) == 1 { _ = deck.toggle_mark(deck.ballots.size - 1, position) }
    }
  }

  deck
}

// A generated contest. Bit n of `styles` puts it on style n, so it may be on none.
pub data DrawnContest { candidates: Few, vote_for: Few, styles: u8 }
pub type Few = Int where 0 <= it <= 4

// An election with the sample's three styles, and up to four of these contests.
pub fn drawn_election(contests: [DrawnContest]) -> Deck {
  var deck = Deck.sample()
  while not deck.contests.is_empty() { deck.remove_contest(0) }
  for index, drawn in contests.first_items(4) {
    deck.add_contest("Contest {index}")
    deck.set_vote_for(index, drawn.vote_for + 1)
    for candidate in 0..drawn.candidates { deck.add_candidate(index, "Candidate {candidate}") }
    for style in 0..3 {
      if ((drawn.styles >> style) & 1) == 0 { deck.toggle_contest(style, index) }
    }
  }

  deck
}

// A longer ballot paper than `drawn_election` makes: 5 to 9 contests, on 4 to 8 styles. Each of its
// ballots marks a contest with anything from no marks to two too many.
pub fn wide_deck(seed: Int) -> Deck {
  var rng = random.new(seed), deck = drawn_election([])
  for style in 3..4 + rng.below(5) { deck.add_style("Style {style}") }
  for contest in 0..5 + rng.below(5) {
    deck.add_contest("Contest {contest}")
    deck.set_vote_for(contest, 1 + rng.below(3))
    for candidate in 0..rng.below(6) { deck.add_candidate(contest, "Candidate {candidate}") }
    for style in 0..deck.styles.size {
      if rng.below(3) > 0 { deck.toggle_contest(style, contest) }
    }
  }

  for index in 0..rng.below(30) {
    deck.add_ballot(deck.blank_ballot(rng.below(deck.styles.size)))
    for contest in 0..deck.contests.size {
      var positions = deck.positions().filter(position => position.contest == contest)
      rng.shuffle(edit positions)
      for position in positions.first_items(rng.below(deck.contests[contest].vote_for + 3)) {
        _ = deck.toggle_mark(index, position)
      }
    }
  }

  deck
}

// A few densely marked ballots, of two to four small contests.
pub fn short_deck(seed: Int) -> Deck {
  var rng = random.new(seed)
  contests = List.filled_by(2 + rng.below(3), _ => DrawnContest {
    candidates: 1 + rng.below(3),
    vote_for: rng.below(2),
    styles: if rng.below(2) == 0 { 7 } else { u8(rng.below(8)) },
  })

  ballots = List.filled_by(1 + rng.below(8), _ => Drawn {
    style: u8(rng.below(3)),
    marks: u16(rng.below(1 << 16) | rng.below(1 << 16)),
  })

  with_drawn_ballots(drawn_election(contests), ballots)
}

// Deck X, with this many ballots for Ann on a second style that has only Sheriff.
pub fn with_sheriff_ballots(count: Size) -> Deck {
  var deck = deck_x()
  deck.add_style("Sheriff only")
  deck.toggle_contest(1, 1)
  with_ballots(deck, List.filled(count, (1, "A")))
}

// Each of Unicode's spaces, alone and in a run.
pub fn gaps() -> List<Text> {
  typographic = "\u{2000}\u{2001}\u{2002}\u{2003}\u{2004}\u{2005}\u{2006}\u{2007}\u{2008}\u{2009}"
  spaces = " \t\u{a0}\u{1680}{typographic}\u{200a}\u{202f}\u{205f}\u{3000}".char_list()
  spaces.map(space => "{space}") + spaces.map(space => "{space} {space}")
}

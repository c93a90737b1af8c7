import ../deck { Contest }
import ../machine
import ../testing/decks {
  completed, crossable_deck, election_of, full_south_deck, marked_initials, port, sample_with,
  sheriff_and_council, south, town, weak_south_deck, with_one_tie, with_sheriff_ballots,
  with_styles,
}
import ../testing/drawn_decks {
  Drawn, DrawnContest, Few, drawn_election, short_deck, wide_deck, with_drawn_ballots,
}

test "with the proposed ballots, no wrongly set up machine passes" (ballots: List<Drawn>) {
  deck = completed(with_drawn_ballots(Deck.sample(), ballots))
  expect machine.unnoticed_mistakes(deck).is_empty()
  expect propose(deck).is_empty()
}

fn expect_only_unmarkable_mistakes(deck: Deck) {
  for setup in machine.unnoticed_mistakes(deck) {
    involved = machine.contests_in(setup)
    expect involved.all(contest => deck.styles.all(style => not style.has_contest[contest]))
  }

  expect propose(deck).is_empty()
}

test "in any election, only mistakes in contests that no style has are left" (
  contests: List<DrawnContest>,
  ballots: List<Drawn>,
) {
  expect_only_unmarkable_mistakes(completed(with_drawn_ballots(drawn_election(contests), ballots)))
}

test "with many contests and styles, only mistakes in contests that no style has are left" {
  expect_only_unmarkable_mistakes(completed(wide_deck(each(0..30))))
}

test "in short decks, only mistakes in contests that no style has are left" {
  expect_only_unmarkable_mistakes(completed(short_deck(each(0..1000))))
}

test "a limit far above the number of candidates needs no test of its own" {
  var deck = Deck.sample()
  deck.set_vote_for(1, Size.largest())
  expect blind_spots.find(completed(deck)).is_empty()
}

test "no proposed ballot is wholly blank" (ballots: List<Drawn>) {
  proposed = propose(with_drawn_ballots(Deck.sample(), ballots))
  expect proposed.all(ballot => ballot.marks.any(marks => marks.has(true)))
}

test "an empty deck gets the totals 1 to 11" {
  deck = completed(Deck.sample())
  expect machine.count(deck, :correct).sorted() == [1, 2, 3, 4, 5, 6, 7, 8, 9, 10, 11]
}

test "a style that's weakly tested gets just the ballots that it lacks, and then no more" {
  deck = completed(weak_south_deck())
  expect marked_initials(deck)[6..].sorted() == ["AB", "B"]
  expect deck.ballots[6..].all(ballot => ballot.style == south)
  expect propose(full_south_deck()).is_empty()
}

// Twelve styles, each with vote-for-1 contests of these sizes.
fn twelve_styles(sizes: [Size]) -> Deck {
  contests = sizes.map(size => Contest { name: "Seat", candidates: List.filled(size, "Ann") })
  with_styles(election_of(contests), List.filled_by(12, index => "Ward {index}"))
}

test "with no ballots, the proposal is short" {
  (deck, at_most) = each(
    (Deck.sample(), 50),
    (twelve_styles([6, 4, 2, 2, 2]), 330),
    (twelve_styles([2, 2, 2, 4, 6]), 330),
  )

  expect propose(deck).size <= at_most and blind_spots.find(completed(deck)).is_empty()
}

test "votes that set totals apart use the room on every style's ballots" {
  // The long contest needs 264 ballots, and the totals 1 to 286 need about 290.
  expect propose(twelve_styles([6] + List.filled(140, 2))).size <= 360
}

test "votes are cast in as few choices as the limit allows" (needed: List<u8>, limit: Few) {
  votes = needed.first_items(40).map(count => Int(count))
  choices = valid_choices(votes, limit + 1)
  expect choices.size == max(votes.max() else 0, votes.sum().ceil_div(limit + 1))
  expect choices.all(choice => choice.count(mark => mark) <= limit + 1)
  expect List.filled_by(votes.size, index => choices.count(choice => choice[index])) == votes
}

test "one tie is broken by one ballot" {
  deck = with_one_tie(completed(Deck.sample()))
  expect blind_spots.find(deck).size == 1 and propose(deck).size == 1
}

test "ballots with too many marks don't count toward the totals that are needed" {
  deck = completed(sample_with([(port, "ABCDEFGHI"), (town, "ABDEF")]))
  expect machine.unnoticed_mistakes(deck).is_empty()
}

test "crossed marks are exposed, and no new pair is left behind" {
  deck = completed(each(sheriff_and_council(), crossable_deck(), with_sheriff_ballots(3)))
  expect machine.unnoticed_mistakes(deck).is_empty() and blind_spots.find(deck).is_empty()
}

test "one crossed pair is exposed by one ballot, and none needs none" {
  expect propose(each(crossable_deck(), with_sheriff_ballots(3))).size == 1
  expect propose(with_sheriff_ballots(4)).is_empty()
}

fn mark(edit deck: Deck, ballot: Size, contest: Size, candidate: Size) {
  while deck.ballots.size <= ballot { deck.add_ballot(deck.blank_ballot(0)) }
  expect deck.toggle_mark(ballot, Position { contest, candidate })
}

test "many crossed pairs share a few ballots" {
  // Each Yes is marked on the first 40 ballots, and loses a different number of them to its No.
  var deck = election_of(List.filled(16, Contest { name: "Measure", candidates: ["Yes", "No"] }))
  for contest in 0..16 {
    for ballot in 0..40 { mark(edit deck, ballot, contest, 0) }
    for ballot in 0..=contest {
      for marked in [ballot, 40 + ballot] { mark(edit deck, marked, contest, 1) }
    }
  }

  expect blind_spots.find(deck).size == 16 * 15 / 2 and propose(deck).size == 4
  expect blind_spots.find(completed(deck)).is_empty()
}

test "one ballot does for a staircase, where each with too many marks would hide the next pair" {
  measure = Contest { name: "Measure", candidates: ["Yes", "No"] }
  var deck = election_of([measure] + List.filled(20, Contest { name: "Seat", candidates: ["Ann"] }))
  for ballot in [0, 29] { mark(edit deck, ballot, 0, 0) }
  for ballot in 1..30 { mark(edit deck, ballot, 0, 1) }
  for seat in 1..=20 {
    for ballot in 0..=seat { mark(edit deck, ballot, seat, 0) }
  }

  expect blind_spots.find(deck).size == 1 and overvoting_ballots(deck, []).size == 20
  expect propose(deck).size == 1 and machine.unnoticed_mistakes(completed(deck)).is_empty()
}

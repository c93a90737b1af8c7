import ./helpers {
  Drawn, DrawnContest, drawn_election, port, sample_with, town, with_drawn_ballots,
}
import ./machine

fn completed(take deck: Deck) -> Deck {
  for ballot in propose(deck) { deck.add_ballot(ballot) }
  deck
}

test "with the proposed ballots, no wrongly set up machine passes" (ballots: List<Drawn>) {
  deck = completed(with_drawn_ballots(Deck.sample(), ballots))
  expect machine.unnoticed_mistakes(deck).is_empty()
  expect propose(deck).is_empty()
}

test "in any election, only mistakes in contests that no style has are left" (
  contests: List<DrawnContest>,
  ballots: List<Drawn>,
) {
  deck = completed(with_drawn_ballots(drawn_election(contests), ballots))
  for setup in machine.unnoticed_mistakes(deck) {
    involved: List<Size> = match setup {
      :swapped(a, b) => [a.contest, b.contest]
      :ignoring(position) | :doubling(position) => [position.contest]
      :allowing(contest, _) => [contest]
      :correct => []
    }

    expect involved.all(contest => deck.styles.all(style => not style.has_contest[contest]))
  }

  expect propose(deck).is_empty()
}

test "no proposed ballot is wholly blank" (ballots: List<Drawn>) {
  proposed = propose(with_drawn_ballots(Deck.sample(), ballots))
  expect proposed.all(ballot => ballot.marks.any(marks => marks.has(true)))
}

test "an empty deck gets the totals 1 to 11" {
  deck = completed(Deck.sample())
  expect machine.count(deck, :correct).sorted() == [1, 2, 3, 4, 5, 6, 7, 8, 9, 10, 11]
}

test "one tie is broken by one ballot" {
  var deck = completed(Deck.sample())
  lines = report.expected_report(deck).sorted_by(line => -line.total)
  runner_up = lines[1].position
  style = deck.styles.find_where(each_style => each_style.has_contest[runner_up.contest])
    else panic("no style has it")
  deck.add_ballot(deck.blank_ballot(style))
  expect deck.toggle_mark(deck.ballots.size - 1, runner_up)
  expect blind_spots.find(deck).size == 1 and propose(deck).size == 1
}

test "ballots with too many marks don't count toward the totals that are needed" {
  deck = completed(sample_with([(port, "ABCDEFGHI"), (town, "ABDEF")]))
  expect machine.unnoticed_mistakes(deck).is_empty()
}

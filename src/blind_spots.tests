import ./helpers {
  Drawn, DrawnContest, drawn_election, farm, port, position_of, sample_with, short_deck, town,
  wide_deck, with_drawn_ballots,
}
import ./machine { Setup }

// The wrong setups that the blind spots stand for.
fn flagged_setups(deck: Deck) -> List<Setup> {
  var setups = List<Setup>()
  for spot in find(deck) {
    match spot {
      :swap(tie) => for index, position in tie.positions {
        for other in tie.positions[..index] { setups.push(:swapped(other, position)) }
      }
      :ignored(position) => setups.push(:ignoring(position))
      :double_counted(position) => setups.push(:doubling(position))
      :limit_too_high(at) => setups.push(:allowing(at, deck.contests[at].vote_for + 1))
      :limit_too_low(at) => setups.push(:allowing(at, deck.contests[at].vote_for - 1))
    }
  }

  setups
}

fn expect_exact_flags(deck: Deck) {
  expect report.expected_report(deck).map(line => Int(line.total)) == machine.count(deck, :correct)
  flagged = flagged_setups(deck)
  unnoticed = machine.mistakes_to_list(deck)
  expect Set.of(flagged) == Set.of(unnoticed) and flagged.size == unnoticed.size
}

test "a mistake is flagged exactly when a machine that has it would pass" (ballots: List<Drawn>) {
  expect_exact_flags(with_drawn_ballots(Deck.sample(), ballots))
}

test "the flags are exact in any election" (contests: List<DrawnContest>, ballots: List<Drawn>) {
  expect_exact_flags(with_drawn_ballots(drawn_election(contests), ballots))
}

test "the flags are exact with many contests and styles" {
  expect_exact_flags(wide_deck(each(0..30)))
}

test "the flags are exact in short decks, where crossed marks often go unnoticed" {
  expect_exact_flags(short_deck(each(0..1000)))
}

test "an empty deck reveals nothing" {
  deck = Deck.sample()
  expect machine.unnoticed_mistakes(deck) == machine.mistakes(deck)
  expect Set.of(flagged_setups(deck))
    == Set.of(machine.mistakes(deck).filter(setup => setup is not :crossed(_, _)))
}

test "equal totals are flagged within a contest and across contests" {
  deck = sample_with([(town, "A"), (farm, "BK")])
  positions = "ABK".char_list().map(initial => position_of(deck, initial))
  expect find(deck).has(:swap(Tie { total: 1, positions }))
}

test "a candidate who is marked only among too many could still be ignored" {
  deck = sample_with([(port, "HI")])
  expect find(deck).has(:ignored(position_of(deck, 'H')))
  expect not find(deck).has(:limit_too_high(2))
}

test "two marks too many don't reveal a limit that's one too high" {
  expect find(sample_with([(town, "ABC")])).has(:limit_too_high(0))
}

import ./deck { Contest }
import ./machine { Setup }
import ./testing/decks {
  crossable_deck, election_of, farm, full_south_deck, port, position_of, sample_with, south, town,
  weak_south_deck, with_ballots, with_sheriff_ballots,
}
import ./testing/drawn_decks {
  Drawn, DrawnContest, drawn_election, short_deck, wide_deck, with_drawn_ballots,
}

// The wrong setups that the blind spots stand for.
fn flagged_setups(deck: Deck) -> List<Setup> { find(deck).flat_map(spot => setups_of(deck, spot)) }

fn setups_of(deck: Deck, spot: BlindSpot) -> List<Setup> {
  var setups = List<Setup>()
  match spot {
    :swap(tie) => for index, position in tie.positions {
      for other in tie.positions[..index] { setups.push(:swapped(other, position)) }
    }
    :crossed(pair) => setups.push(:crossed(pair.first, pair.second))
    :ignored(position) => setups.push(:ignoring(position))
    :double_counted(position) => setups.push(:doubling(position))
    :limit_too_high(at) => setups.push(:allowing(at, deck.contests[at].vote_for + 1))
    :limit_too_low(at) => setups.push(:allowing(at, deck.contests[at].vote_for - 1))
    :on_style(style, inner) => for setup in setups_of(deck, inner) {
      expect deck.ballots.any(ballot => ballot.style == style)
      setups.push(:on_style(style, setup))
    }
    :untested_style(style) => {
      setups = machine.one_style_mistakes(deck).filter(setup => {
        setup is :on_style(wrong, _) and wrong == style and not machine.is_covered(deck, setup)
      })

      expect not setups.is_empty() and deck.ballots.all(ballot => ballot.style != style)
    }
  }

  setups
}

fn expect_exact_flags(deck: Deck) {
  expect report.expected_report(deck).map(line => Int(line.total)) == machine.count(deck, :correct)
  flagged = flagged_setups(deck)
  unnoticed = machine.mistakes_to_list(deck)
  expect Set.of(flagged) == Set.of(unnoticed) and flagged.size == unnoticed.size
  pairs = flagged.filter_map(setup => {
    :crossed(a, b) = setup else return none
    (a.contest, a.candidate, b.contest, b.candidate)
  })

  expect pairs.is_sorted()
}

test "a mistake is flagged exactly when a machine that has it would pass" (ballots: List<Drawn>) {
  expect_exact_flags(with_drawn_ballots(Deck.sample(), ballots))
}

test "the flags are exact in any election" (contests: List<DrawnContest>, ballots: List<Drawn>) {
  expect_exact_flags(with_drawn_ballots(drawn_election(contests), ballots))
}

test "the flags are exact with many contests and styles" {
  expect_exact_flags(wide_deck(each(0..30)))
}

test "the flags are exact in short decks, where crossed marks often go unnoticed" {
  expect_exact_flags(short_deck(each(0..1000)))
}

test "an empty deck reveals nothing" {
  deck = Deck.sample()
  expect machine.unnoticed_mistakes(deck) == machine.mistakes(deck)
  to_list = machine.mistakes(deck).filter(setup => not machine.is_covered(deck, setup))
  expect Set.of(flagged_setups(deck))
    == Set.of(to_list.filter(setup => setup is not :crossed(_, _)))
  expect find(deck)[28..] == [town, port, farm].map(style => BlindSpot.untested_style(style))
}

test "equal totals are flagged within a contest and across contests" {
  deck = sample_with([(town, "A"), (farm, "BK")])
  positions = "ABK".char_list().map(initial => position_of(deck, initial))
  expect find(deck).has(:swap(Tie { total: 1, positions }))
}

test "a candidate who is marked only among too many could still be ignored" {
  deck = sample_with([(port, "HI")])
  expect find(deck).has(:ignored(position_of(deck, 'H')))
  expect not find(deck).has(:limit_too_high(2))
}

test "two marks too many don't reveal a limit that's one too high" {
  expect find(sample_with([(town, "ABC")])).has(:limit_too_high(0))
}

fn crossed(deck: Deck, first: Char, second: Char) -> BlindSpot {
  :crossed(Pair { first: position_of(deck, first), second: position_of(deck, second) })
}

test "two candidates who are marked on the same ballots could be crossed" {
  deck = crossable_deck()
  expect machine.count(deck, :correct) == [2, 1, 4, 3] and find(deck) == [crossed(deck, 'A', 'B')]
}

test "a crossed mark counts even outside the ballot's style" {
  deck = with_sheriff_ballots(3)
  expect machine.count(deck, :correct) == [5, 1, 4, 3]
  expect machine.count(deck, :crossed(position_of(deck, 'A'), position_of(deck, 'B')))
    == [2, 4, 4, 3]
  expect find(deck) == [crossed(deck, 'A', 'C')]
  expect find(with_sheriff_ballots(4)).is_empty()
}

test "what crossed marks change on some ballots can cancel out on others" {
  election = election_of([
    Contest { name: "Sheriff", candidates: ["Ann"] },
    Contest { name: "Mayor", candidates: ["Bo", "Cy"] },
  ])
  deck = with_ballots(election, ["BC", "AB", "AB", "AC"].map(marks => (town, marks)))
  expect machine.count(deck, :correct) == [3, 2, 1] and find(deck) == [crossed(deck, 'A', 'B')]
}

test "the flags are exact in a deck of several words of ballots" {
  var deck = short_deck(each(0..40))
  once = copy deck.ballots
  while deck.ballots.size <= 128 { deck.add_ballots(once) }
  expect_exact_flags(deck)
}

test "the flags are exact in a deck with long runs of ballots that are alike" {
  var deck = short_deck(each(0..40))
  for index, ballot in copy deck.ballots { deck.add_ballots(List.filled(23 * index, ballot)) }
  expect_exact_flags(deck)
}

test "a machine that's wrong on just South prints the right totals, until South is fully tested" {
  swap = Setup.swapped(position_of(weak_south_deck(), 'A'), position_of(weak_south_deck(), 'B'))
  expect machine.count(weak_south_deck(), :correct) == [2, 3]
    and machine.count(full_south_deck(), :correct) == [2, 4]
  expect machine.unnoticed_mistakes(weak_south_deck())
    == [:on_style(south, swap), :on_style(south, :allowing(0, 2))]
  expect machine.count(full_south_deck(), :on_style(south, swap)) == [3, 3]
  expect machine.unnoticed_mistakes(full_south_deck()).is_empty()
}

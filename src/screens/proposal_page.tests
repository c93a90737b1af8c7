import ../testing/decks { port, sample_with, town }
import ../testing/tester { Tester }

// The sample, with this many more contests that no style has.
fn with_unmarkable_contests(count: Size) -> Deck {
  var deck = Deck.sample()
  for index in 0..count {
    contest = deck.contests.size
    deck.add_contest("Measure {index + 1}")
    deck.add_candidate(contest, "Yes")
    for style in 0..deck.styles.size { deck.toggle_contest(style, contest) }
  }

  deck
}

test "the proposal is added after the tester's own ballots, in one step of undo" {
  var tester = Tester(sample_with([(town, "AB")]))
  screen = tester.press("p")
  proposed = tester.app.proposal.value.size
  expect screen.any(line => line.starts_with("Ballot 2 3 4")) and tester.marks() == ["AB"]

  expect tester.press("\r").has("Added {proposed} ballots. Press u to undo.")
  expect tester.marks().size == 1 + proposed and tester.marks()[0] == "AB"
  expect tester.press("s").has("This deck has no blind spots.")
  expect tester.press("p\r").has("No more ballots are needed.")

  expect not tester.press("u").has("No more ballots are needed.")
  expect tester.marks() == ["AB"] and tester.app.proposal.value.size == proposed
}

test "the proposal says which contest no ballot can test" {
  var deck = Deck.sample()
  deck.toggle_contest(port, 2)
  var tester = Tester(deck)
  warning = "No ballot can test Harbor Warden until a style has it."
  expect tester.press("p").has(warning)

  // Its blind spots are still there once the proposal has been added.
  screen = tester.press("\rp")
  expect screen.has(warning) and not screen.has("No more ballots are needed.")
  verdict = tester.press("m{tester.printout(:correct)}")[2]
  expect verdict == "Every total matches, but the deck has 6 blind spots. Press s."
}

test "the proposed ballots are shown even if many contests are on no style" {
  screen = Tester(with_unmarkable_contests(25)).press("p")
  expect screen.any(line => line.starts_with("Ada Alder ["))
  expect screen[2]
    == "No ballot can test Measure 1 until a style has it. The same goes for 24 more."
}

test "however many contests are on no style, the proposal says so and shows its ballots" {
  count = each(1..30)
  screen = Tester(with_unmarkable_contests(count)).press("p")
  expect screen[2].starts_with("No ballot can test Measure 1 ")
  expect screen.any(line => line.starts_with("Kit Kapok "))
}

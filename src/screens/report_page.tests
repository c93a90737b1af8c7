import ../machine
import ../testing/decks { port, sample_with, town, weak_south_deck }
import ../testing/drawn_decks { Drawn, with_drawn_ballots }
import ../testing/keys { end, home, shift_tab }
import ../testing/tester { Tester }

test "blank contests and those with too many marks are labeled, and the report follows the deck" {
  var tester = Tester(sample_with([(port, "ABD"), (town, "A")]))
  table_rows = tester.press("")
  expect table_rows.has("Mayor (vote for 1) OVER") and table_rows.has("Council (vote for 2) none")
  screen = tester.press("r")
  expect screen[2..8] == [
    "Expected report for 2 ballots",
    "Mayor (vote for 1)",
    "Ada Alder 1",
    "Ben Birch 0",
    "Cleo Cedar 0",
    "Left blank on 0, too many marks on 1",
  ]
  expect screen.has("Dev Dogwood 1")
  expect tester.press("b r").has("Ben Birch 1")
  expect tester.press("u").has("Ben Birch 0")
}

test "the report page shows what a right machine prints" (ballots: List<Drawn>) {
  deck = with_drawn_ballots(Deck.sample(), ballots)
  totals = machine.count(deck, :correct)
  names = deck.contests.flat_map(contest => contest.candidates)
  screen = Tester(deck).press("r")
  shown = screen.filter(line => names.any(name => line.starts_with(name)))
  expect shown == List.filled_by(names.size, index => "{names[index]} {totals[index]}")
}

test "t steps the report through the styles, and changes nothing in the deck" {
  var tester = Tester(weak_south_deck())
  expect tester.press("r")[23].contains("t next style")
  for (keys, ballots, ada, ben, too_many) in [
    ("", "6 ballots", 2, 3, 1),
    ("t", "4 ballots of style North", 1, 2, 1),
    ("t", "2 ballots of style South", 1, 1, 0),
    ("t", "6 ballots", 2, 3, 1),
  ] {
    expect tester.press(keys)[2..7] == [
      "Expected report for {ballots}",
      "Mayor (vote for 1)",
      "Ada {ada}",
      "Ben {ben}",
      "Left blank on 0, too many marks on {too_many}",
    ]
  }

  expect tester.press("tu").has("There's nothing to undo.")
    and tester.app.deck.value == weak_south_deck()
  expect tester.press("m").has("Ada 2 _")
}

test "a style's report has just its contests, and counts just its ballots" (ballots: List<Drawn>) {
  deck = with_drawn_ballots(Deck.sample(), ballots)
  var tester = Tester(deck)
  _ = tester.press("r")
  for index, style in deck.styles {
    own = deck.ballots.filter(ballot => ballot.style == index)
    var lines: List<Text> = [
      "Expected report for {own.size.with_noun("ballot", "ballots")} of style {style.name}",
    ]
    for at, contest in deck.contests {
      if not style.has_contest[at] { continue }
      lines.push("{contest.name} (vote for {contest.vote_for})")
      valid = own.filter(ballot => ballot.marks[at].count(mark => mark) <= contest.vote_for)
      for candidate, name in contest.candidates {
        lines.push("{name} {valid.count(ballot => ballot.marks[at][candidate])}")
      }

      blank = own.count(ballot => not ballot.marks[at].has(true))
      lines.push("Left blank on {blank}, too many marks on {own.size - valid.size}")
    }

    expect tester.press("t")[2..22].filter(line => not line.is_empty()) == lines
  }
}

test "each style's report starts at its top" {
  screen = Tester(Deck.sample(), (80, 10)).press("r{end}t")
  expect screen[2..4] == ["Expected report for 0 ballots of style Town", "Mayor (vote for 1)"]
}

test "the report goes back to the whole deck when it's opened, or when the election changes" {
  var tester = Tester(weak_south_deck())
  whole = "Expected report for 6 ballots"
  expect tester.press("rt{each("r", "br", "\t{shift_tab}")}")[2] == whole
  expect tester.press("bnrtu")[2] == "Expected report for 4 ballots of style North"
  expect tester.press("e{end}\rEast\rrttt")[2] == "Expected report for 0 ballots of style East"
  expect tester.press("u")[2] == whole
  expect tester.press("e{home}+rtu")[2] == whole
}

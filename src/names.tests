// Names as the pages show them. Those in the marking list are tested in src/marking_list.tests.
import ./deck { Name }
import ./proposal/proposal
import ./testing/decks {
  completed, crossable_deck, farm, gaps, port, position_of, sample_with, town, with_ballots,
  with_styles,
}
import ./testing/keys { ctrl_u, down, escape, home, pasted, right }
import ./testing/tester { Tester }

// The sample's first two contests and first two candidates, under these names.
fn deck_with_names(contests: [Name], candidates: [Name]) -> Deck {
  var deck = Deck.sample()
  for index, name in contests { deck.rename_contest(index, name) }
  for candidate, name in candidates {
    deck.rename_candidate(Position { contest: 0, candidate }, name)
  }

  deck
}

// The crossable deck, with this gap in the names of all kinds. It has a contest on no style, a
// namesake whose own gap is a space, and a second style, which may read like the first.
fn deck_with_gaps(gap: Str, second_style: Str) -> Deck {
  var deck = crossable_deck()
  deck.add_style(second_style)
  deck.add_contest("Dog{gap}Catcher")
  deck.add_candidate(2, "Bo  Lee")
  for style in 0..2 { deck.toggle_contest(style, 2) }
  deck.rename_style(0, "N{gap}W")
  deck.rename_contest(0, "The{gap}Sheriff")
  deck.rename_candidate(position_of(deck, 'A'), "Ann{gap}Ash")
  deck.rename_candidate(position_of(deck, 'B'), "Bo {gap}Lee")
  deck
}

// Each name, with how it reads at the head of a column.
const style_names = [
  ("Town", "Town"),
  ("Towns", "Tow…"),
  ("Tower", "Tow…"),
  ("Tow…", "Tow…"),
  ("A", "A"),
  (" A ", "A"),
  ("#1", "#1"),
  ("東京一", "東…"),
  ("東北一", "東…"),
  ("Caf\u{e9}", "Caf\u{e9}"),
  ("Cafe\u{301}", "Caf\u{e9}"),
]

test "long names that differ only at the end can be told apart" {
  deck = deck_with_names(
    ["Justice of the Supreme Court, Seat 1", "Justice of the Supreme Court, Seat 2"],
    ["Write-in candidate number 1", "Write-in candidate number 2"],
  )
  var tester = Tester(deck)
  expect tester.press("n").has("Justice of the Supreme Court, Seat 2 (vote for 2) none")
  expect tester.press("").has("Write-in candidate number 2 [ ]")
  expect tester.press("r").has("Write-in candidate number 2 0")
  expect tester.press("m").has("Write-in candidate number 2 0 _")
}

test "a suspected swap says which of two candidates with one name it means" {
  var deck = completed(Deck.sample())
  (hal, jo) = (position_of(deck, 'H'), position_of(deck, 'J'))
  for position in [hal, jo] { deck.rename_candidate(position, "Yes") }
  var tester = Tester(deck)
  screen = tester.press("m{tester.printout(:swapped(position_of(deck, 'A'), jo))}")
  expect screen[5].ends_with("WRONG: swap with Yes (Farm Board)?")
}

test "a suspected swap says so too if the two names differ only in their spaces" {
  var deck = completed(Deck.sample())
  (hal, jo) = (position_of(deck, 'H'), position_of(deck, 'J'))
  deck.rename_candidate(hal, "Al{each(gaps())}Li")
  deck.rename_candidate(jo, "Al Li")
  var tester = Tester(deck, (120, 24))
  screen = tester.press("m{tester.printout(:swapped(position_of(deck, 'A'), jo))}")
  expect screen[5].ends_with("WRONG: swap with Al Li (Farm Board)?")
}

test "every page shows whole names, with their marks or totals, where there's room" {
  (length, columns) = each((1, 80), (15, 80), (25, 80), (38, 80), (70, 120), (150, 200))
  name = each("n".repeat(length), "名".repeat(length.ceil_div(2)))
  var tester = Tester(deck_with_names([name], ["{name}1"]), (columns, 24))
  screen = tester.press("n ")
  expect screen.has("{name} (vote for 1)") and screen.has("{name}1 [X]")
  expect tester.press("p").any(line => line.starts_with("{name}1 ["))
  expect tester.press("r").has("{name}1 1")
  expect tester.press("m1").has("{name}1 1 1 ok")
}

test "a name that's too long for the screen never hides a mark, a total or a WRONG" {
  var tester = Tester(deck_with_names([], ["n".repeat(200)]), (each(60, 80, 120), 24))
  expect tester.press("n ").any(line => line.ends_with("n… [X]"))
  expect tester.press("r").any(line => line.ends_with("n… 1"))
  expect tester.press("m7").any(line => line.ends_with("n… 1 7 WRONG"))
}

test "no two suspected swaps read the same, whichever candidates share a name" {
  var deck = completed(Deck.sample())
  positions = deck.positions()
  shared_from = each(0..4)
  for at in positions {
    if at.contest >= shared_from { deck.rename_candidate(at, "Choice {at.candidate}") }
  }

  var tester = Tester(deck, (120, 24))
  remarks = positions[1..].map(other => {
    screen = tester.press("mn{tester.printout(:swapped(positions[0], other))}")
    copy screen[5].cut_text("WRONG: swap with ").1 else panic("no swap is suspected")
  })

  expect Set.of(remarks).size == remarks.size
}

test "styles that would read alike are headed by their numbers" {
  deck = with_styles(Deck.sample(), List.filled_by(12, index => "Precinct {index + 1}"))
  var tester = Tester(with_ballots(deck, [(0, ""), (11, "")]))
  expect tester.press(right)[2..5]
    == ["Ballot 2 of 2, style #12 Precinct 12", "Ballot 1 2", "Style #1 #12"]
  expect tester.press("rt")[2] == "Expected report for 1 ballot of style #1 Precinct 1"
  expect Tester(sample_with([(town, ""), (port, ""), (farm, "")])).press("")[2..5]
    == ["Ballot 1 of 3, style Town", "Ballot 1 2 3", "Style Town Port Farm"]
}

test "styles whose names differ only in their spaces are headed by their numbers" {
  var tester =
    Tester(with_ballots(with_styles(Deck.sample(), ["St 1", "St\u{a0}1"]), [(0, ""), (1, "")]))
  expect tester.press("")[4] == "Style #1 #2"
}

test "both tables number every style exactly when some two would read alike, even unused ones" {
  (first, last) = (each(style_names), each(style_names))
  deck = with_styles(Deck.sample(), [first.0, "Hill", last.0])
  var tester = Tester(with_ballots(deck, [(0, ""), (1, "")]))
  (heading, hill) = if first.1 == last.1 { ("#1", "#2") } else { (first.1, "Hill") }
  number = if first.1 == last.1 { "#1 " } else { "" }
  proposed = proposal.propose(deck).size
  for (key, line) in [("b", "Ballot 1 of 2"), ("p", "Proposed ballot 1 of {proposed}")] {
    screen = tester.press(key).map(text => unicode.nfc(text))
    expect screen[2] == unicode.nfc("{line}, style {number}{first.0.trim()}")
    expect screen[4].starts_with("Style {heading} {if key == "b" { hill } else { heading }}")
  }
}

test "a tab in a name is one space, and leaves its total in line" {
  var tester = Tester(deck_with_names([], ["Ada\tAlder"]))
  _ = tester.press(each("r", "m"))
  lines = tester.frame().text().lines().map(line => copy line)
  ben = lines.find_where(line => line.contains("Ben Birch")) else panic("Ben isn't shown")
  expect lines[ben - 1] == lines[ben].replace("Ben Birch", "Ada Alder")
}

test "every screen is the same with a tab or a line break in the names as with a space" {
  gap = each("\t", "\n", "\r", "\r\n", "\x0b", "\x0c", "\u{85}", "\u{2028}", "\u{2029}")
  second_style = each("Hill", "N W")
  var odd = Tester(deck_with_gaps(gap, second_style), (100, 30))
  var plain = Tester(deck_with_gaps(" ", second_style), (100, 30))
  for keys in [
    "",
    "{down.repeat(4)} ",  // The notice names a contest and a style.
    "r",
    "t",
    "s",
    "p",
    "m1\r2\r",  // The guess names a namesake.
    "e\r",
    "\r",  // Accepting a name as it's shown changes nothing.
    "u",
    "{down}\r{ctrl_u}{pasted("Al{gap}Ash")}",
    "\r",
    "{down.repeat(2)}\r{ctrl_u}the sheriff\r",  // That name is taken.
    escape,
    "{home}d",
  ] {
    _ = odd.press(keys)
    _ = plain.press(keys.replace("Al{gap}Ash", "Al Ash"))
    expect odd.frame().text() == plain.frame().text()
  }
}

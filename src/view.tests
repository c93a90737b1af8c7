// A Session runs the view with no terminal.
import unicode
import ./deck { Contest, Deck, Name, Position }
import ./machine
import ./proposal
import ./testing/decks {
  completed, crossable_deck, election_of, farm, full_south_deck, gaps, port, position_of,
  sample_with, three_ballots, town, with_ballots, with_one_tie, with_styles,
}
import ./testing/keys {
  backspace, ctrl_u, down, end, escape, home, page_down, page_up, pasted, right, shift_tab, up,
}
import ./testing/tester { Tester }

test "Tab and Shift-Tab go round the pages" {
  var tester = Tester(Deck.sample())
  for page in Page.all {
    expect tester.app.page == page
    _ = tester.press("\t")
  }

  _ = tester.press(shift_tab)
  expect Page.all.last() == tester.app.page
}

test "a deck that tests each style passes a right machine, and fails a swap on just one" {
  var tester = Tester(full_south_deck())
  expect tester.press("p").has("No more ballots are needed.")
  expect tester.press("m2\r4")[2] == "PASS: every total matches."
  expect tester.press("n3\r3")[2] == "FAIL: 2 totals differ."
}

test "a right machine passes, and the next one starts afresh and fails" {
  var tester = Tester(Deck.sample())
  expect tester.press("p\rm").has("Type in the machine's totals: 11 to go.")
  expect tester.press(tester.printout(:correct)).has("PASS: every total matches.")
  expect tester.press("n").has("Type in the machine's totals: 11 to go.")

  deck = tester.app.deck.value
  screen = tester.press(tester.printout(:swapped(position_of(deck, 'A'), position_of(deck, 'K'))))
  expect screen.has("FAIL: 2 totals differ.")
  expect screen.any(line => line.starts_with("Ada") and line.ends_with("swap with Kit Kapok?"))
}

test "matching totals aren't called a pass while the deck has blind spots" {
  var tester = Tester(Deck.sample())
  screen = tester.press("m{tester.printout(:correct)}")
  expect screen.has("Every total matches, but the deck has 31 blind spots. Press s.")
}

test "any one wrong or missing total stops a pass" {
  var tester = Tester(completed(Deck.sample()))
  line = each(0..11)
  total = machine.count(tester.app.deck.value, :correct)[line]
  _ = tester.press("m{tester.printout(:correct)}{home}{down.repeat(line)}")
  expect tester.press("{total + 1}")[2] == "FAIL: 1 total differs."
  expect tester.press("{backspace}{backspace}")[2] == "Type in the machine's totals: 1 to go."
  expect tester.press("{total}")[2] == "PASS: every total matches."
}

test "one blind spot stops a pass" {
  var tester = Tester(with_one_tie(completed(Deck.sample())))
  screen = tester.press("m{tester.printout(:correct)}")
  expect screen[2] == "Every total matches, but the deck has 1 blind spot. Press s."
}

test "a machine that reads Ann's and Bo's marks in each other's place isn't passed" {
  var tester = Tester(crossable_deck())
  screen = tester.press("m2\r1\r4\r3\r")
  expect screen[2] == "Every total matches, but the deck has 1 blind spot. Press s."
  expect tester.press("s")[3..5] == ["Crossed marks Ann (Sheriff) and Bo (Council)", ""]
}

// The proposal for this deck is a ballot of each style with too many marks, which changes no total.
fn deck_with_untested_limit() -> Deck {
  var deck = completed(Deck.sample())
  for index in reverse 0..deck.ballots.size {
    if deck.ballots[index].value.mark_count(0) == 2 {
      for initial in "AB".chars { expect deck.toggle_mark(index, position_of(deck, initial)) }
    }
  }

  deck
}

test "a machine isn't passed on the strength of ballots that it was never fed" {
  var tester = Tester(deck_with_untested_limit())
  faulty = machine.Setup.allowing(0, 2)
  screen = tester.press("m{tester.printout(faulty)}")
  expect screen[2] == "Every total matches, but the deck has 4 blind spots. Press s."
  expect tester.press("sp\rm")[2..4] == [
    "Every total matches, but that isn't a pass.",
    "The deck has changed. Feed it to the machine again, and press n.",
  ]
  expect tester.press("n{tester.printout(faulty)}")[2] == "FAIL: 2 totals differ."
  expect tester.press("n{tester.printout(:correct)}")[2] == "PASS: every total matches."
}

// Changes to the deck that leave its list of candidates alone. Most leave the totals alone too.
table Change      | keys: Str {
  nothing         | ""
  accept_proposal | "p\r"
  add_blank       | "bn"
  delete_last     | "b{end}d"
  toggle_mark     | "b "
  raise_limit     | "e{home}+"
  rename          | "e{home}{down}\r Jr\r"
  undo            | "bu"
}

test "a right machine passes exactly when the deck is the one it was fed, with no blind spots" {
  var tester = Tester(deck_with_untested_limit())
  _ = tester.press(each("", "p\r"))
  fed = tester.app.deck.value
  totals = machine.count(fed, :correct).map(total => "{total}\r")
  for lines in [totals[..1], totals[1..]] {
    change = each(Change.all)
    _ = tester.press("m{lines.join("")}{change.keys}")
  }

  expect tester.press("m")[2].starts_with("PASS")
    == (tester.app.deck.value == fed and machine.unnoticed_mistakes(fed).is_empty())
}

test "a typed total can be erased or typed over, and is compared with the deck as it is now" {
  var tester = Tester(sample_with([(town, "A")]))
  expect tester.press("m23").has("Ada Alder 1 23 WRONG")
  expect tester.press(backspace).has("Ada Alder 1 2 WRONG: double-counted?")
  expect tester.press(backspace).has("Ada Alder 1 _")
  expect tester.press("7{down}{up}0").has("Ada Alder 1 0 WRONG: ignored?")
  expect tester.press("b mu").has("Ada Alder 0 0 ok")
  expect tester.press("9".repeat(30)).has("That number is too large.")
}

test "Page Down and Page Up move ten totals" {
  screen = Tester(Deck.sample()).press("m{page_down}7{page_up}8")
  expect screen.has("Kit Kapok 0 7 WRONG") and screen.has("Ada Alder 0 8 WRONG")
}

test "w goes round the wrong totals, and stays if there are none" {
  var tester = Tester(Deck.sample())
  screen = tester.press("m0\r5\r{"0\r".repeat(6)}5\r0\r0\r")
  expect screen[23].contains("w next wrong") and screen[23].contains("q quit")
  expect tester.app.sheet.selected == 10
  for line in [1, 8, 1] {
    _ = tester.press("w")
    expect tester.app.sheet.selected == line
  }

  expect tester.press("0").has("Ben Birch 0 0 ok")
  _ = tester.press("nw")
  expect tester.app.sheet.selected == 0
  _ = tester.press("0\r{down}w")
  expect tester.app.sheet.selected == 2
}

test "w scrolls to a wrong total, and typing replaces it even if it was just typed" {
  var tester = Tester(Deck.sample(), (80, 10))
  expect not tester.press("m{end}7{home}").has("Kit Kapok 0 7 WRONG")
  expect tester.press("w").has("Kit Kapok 0 7 WRONG")
  expect tester.press("8w9").has("Kit Kapok 0 9 WRONG")
}

// tmux sends the keypad's Enter as a line feed.
test "a line feed accepts the proposal, and ends a total" {
  var tester = Tester(three_ballots())
  expect tester.press("p\n").has("Ballot 4 of 4, style Town")
  expect tester.press("m1\n2\n")[2] == "PASS: every total matches."
}

test "CR LF ends just one total" {
  var tester = Tester(Deck.sample())
  _ = tester.press("m1\r\n2\r\n")
  expect tester.app.sheet.totals[..3] == [1, 2, none] and tester.app.sheet.selected == 2
}

test "a line feed starts a rename, and another accepts it" {
  var tester = Tester(Deck.sample())
  _ = tester.press("e\ns\n")
  expect tester.app.deck.contests[0].name == "Mayors" and tester.app.naming is none
}

// Presses Enter as CR for one tester and in this way for the other, and checks that they agree.
fn check_enter(edit usual: Tester, edit other: Tester, enter: Str) {
  expect other.press(enter) == usual.press("\r")
  expect other.app.deck == usual.app.deck and other.app.sheet == usual.app.sheet
}

test "however Enter is sent, it does the same after any keys" (choices: List<u8>) {
  enter = each("\n", "\r\n")
  var usual = Tester(sample_with([(port, "ABD")])), other = Tester(usual.app.deck.value)
  for choice in choices.first_items(40) {
    _ = (usual.frame(), other.frame())
    events = usual.session.active_events()
      .filter(event => event is not :key(:char('q') | :enter, _) | :key(:char('j'), :ctrl))
    usual.session.send_event(events[choice % events.size])
    other.session.send_event(events[choice % events.size])
    if choice >= 128 { check_enter(edit usual, edit other, enter) }
  }
}

test "however Enter is sent, it does the same on every page, at every line" {
  (enter, page, line) = (each("\n", "\r\n"), each(Page.all), each(0..10))
  var usual = Tester(three_ballots()), other = Tester(three_ballots())
  keys = "{page.key}{down.repeat(line)}"
  _ = (usual.press(keys), other.press(keys))
  for typed in ["7", "", ""] {
    check_enter(edit usual, edit other, enter)
    _ = (usual.press(typed), other.press(typed))
  }
}

test "a contest is invented, and can be marked on the ballots that are already there" {
  var tester = Tester(sample_with([(town, "A")]))
  _ = tester.press("e{down.repeat(19)}\rSheriff\r{down}\r Quinn Quince \r{down}\rRue Rowan\r")
  expect tester.press("{up}{up}++").has("Sheriff (vote for 2)")
  _ = tester.press("b{down.repeat(11)} {down} ")
  expect tester.marks() == ["AQR"]
  expect tester.press("r{end}").has("Quinn Quince 1")
}

test "a blank or repeated name is refused, and Escape keeps the old one" {
  var tester = Tester(Deck.sample())
  expect tester.press("e{down}\r{ctrl_u} \r").any(line => line.contains("A name can't be blank."))
  expect tester.press("ben birch\r").any(line => line.contains("That name is taken."))
  _ = tester.press(escape)
  expect tester.app.naming is none and tester.app.deck.value == Deck.sample()
}

test "typed totals outlast a renaming, but not a change in the list of candidates" {
  var tester = Tester(Deck.sample())
  expect tester.press("m7e{down}\r Jr\rm").has("Ada Alder Jr 0 7 WRONG")
  expect tester.press("edm").has("Type in the machine's totals: 10 to go.")
}

test "typed totals are cleared when one candidate is added, or comes back by undo" {
  var tester = Tester(Deck.sample())
  _ = tester.press("m7e{down.repeat(4)}\rLou Larch\r")
  expect tester.press("m").has("Type in the machine's totals: 12 to go.")
  expect tester.press("7e{home}{down}dm7").has("Ben Birch 0 7 WRONG")
  screen = tester.press("eum")
  expect screen.has("Type in the machine's totals: 12 to go.") and screen.has("Ada Alder 0 _")
}

test "deleting an empty contest clears typed totals only if it's above some candidates" {
  var tester = Tester(election_of([
    Contest { name: "Clerk" },
    Contest { name: "Mayor", candidates: ["Ada", "Ben"] },
    Contest { name: "Judge" },
  ]))
  one_to_go = "Type in the machine's totals: 1 to go."
  expect tester.press("m0")[2] == one_to_go
  expect tester.press("e{down.repeat(6)}d").any(line => line.starts_with("Judge was deleted"))
  expect tester.press("m")[2] == one_to_go
  expect tester.press("e{home}d").any(line => line.starts_with("Clerk was deleted"))
  expect tester.press("m")[2] == "Type in the machine's totals: 2 to go."
}

test "a limit goes from 1 to the number of candidates, and stays when one is deleted" {
  var tester = Tester(three_ballots())
  expect tester.press("e-")[2] == "Mayor (vote for 1)"
  expect tester.press("++")[2] == "Mayor (vote for 2)"
  expect tester.press("{down}d")[2..4] == ["Mayor (vote for 2)", "Ben"]
  expect tester.press("{up}-")[2] == "Mayor (vote for 1)"
}

test "a style that's in use can't be deleted, and losing marks is announced" {
  var tester = Tester(sample_with([(town, "AD")]))
  expect tester.press("e{down.repeat(20)}d").any(line => line.starts_with("A style can't be"))
  expect tester.press("{down} ").any(line => line.contains("were erased"))
  expect tester.marks() == ["D"]
}

test "a style is added with every contest, renamed and deleted" {
  var tester = Tester(Deck.sample())
  expect tester.press("e{end}\rtown\r").any(line => line.contains("That name is taken."))
  expect tester.press("{ctrl_u}Hill\r").has("Ballot style Hill")
  expect tester.app.deck.styles[3].has_contest == [true, true, true, true]
  expect tester.press("\rside\r").has("Ballot style Hillside")
  _ = tester.press("d")
  expect tester.app.deck.value == Deck.sample()
}

test "every page works with no contests" {
  var tester = Tester(Deck.sample())
  _ = tester.press("edddd")
  expect tester.app.deck.contests.is_empty()
  expect tester.press("bn trsp\rm1\r").has("The election has no candidates.")
}

test "no keys panic at any size, and undo leads back to the start" (
  choices: List<u8>,
  columns: u8,
  rows: u8,
) {
  var tester = Tester(sample_with([(port, "ABD")]), (Int(columns), Int(rows)))
  start = tester.app.deck
  for choice in choices.first_items(60) {
    _ = tester.frame()
    events = tester.session.active_events().filter(event => event is not :key(:char('q'), _))
    tester.session.send_event(events[choice % events.size])
  }

  _ = tester.frame()
  for _ in 0..60 { tester.app.undo() }
  expect tester.app.deck.value == start.value
}

test "deleting a candidate is announced, and undo brings their marks back" {
  var tester = Tester(sample_with([(town, "AD")]))
  expect tester.press("e{down}d").has("Ada Alder was deleted from every ballot. Press u to undo.")
  expect tester.marks() == ["D"]
  _ = tester.press("u")
  expect tester.marks() == ["AD"]
}

// The sample's first two contests and first two candidates, under these names.
fn deck_with_names(contests: [Name], candidates: [Name]) -> Deck {
  var deck = Deck.sample()
  for index, name in contests { deck.rename_contest(index, name) }
  for candidate, name in candidates {
    deck.rename_candidate(Position { contest: 0, candidate }, name)
  }

  deck
}

test "long names that differ only at the end can be told apart" {
  deck = deck_with_names(
    ["Justice of the Supreme Court, Seat 1", "Justice of the Supreme Court, Seat 2"],
    ["Write-in candidate number 1", "Write-in candidate number 2"],
  )
  var tester = Tester(deck)
  expect tester.press("n").has("Justice of the Supreme Court, Seat 2 (vote for 2) none")
  expect tester.press("").has("Write-in candidate number 2 [ ]")
  expect tester.press("r").has("Write-in candidate number 2 0")
  expect tester.press("m").has("Write-in candidate number 2 0 _")
}

test "a suspected swap says which of two candidates with one name it means" {
  var deck = completed(Deck.sample())
  (hal, jo) = (position_of(deck, 'H'), position_of(deck, 'J'))
  for position in [hal, jo] { deck.rename_candidate(position, "Yes") }
  var tester = Tester(deck)
  screen = tester.press("m{tester.printout(:swapped(position_of(deck, 'A'), jo))}")
  expect screen[5].ends_with("WRONG: swap with Yes (Farm Board)?")
}

test "a suspected swap says so too if the two names differ only in their spaces" {
  var deck = completed(Deck.sample())
  (hal, jo) = (position_of(deck, 'H'), position_of(deck, 'J'))
  deck.rename_candidate(hal, "Al{each(gaps())}Li")
  deck.rename_candidate(jo, "Al Li")
  var tester = Tester(deck, (120, 24))
  screen = tester.press("m{tester.printout(:swapped(position_of(deck, 'A'), jo))}")
  expect screen[5].ends_with("WRONG: swap with Al Li (Farm Board)?")
}

test "every page shows whole names, with their marks or totals, where there's room" {
  (length, columns) = each((1, 80), (15, 80), (25, 80), (38, 80), (70, 120), (150, 200))
  name = each("n".repeat(length), "名".repeat(length.ceil_div(2)))
  var tester = Tester(deck_with_names([name], ["{name}1"]), (columns, 24))
  screen = tester.press("n ")
  expect screen.has("{name} (vote for 1)") and screen.has("{name}1 [X]")
  expect tester.press("p").any(line => line.starts_with("{name}1 ["))
  expect tester.press("r").has("{name}1 1")
  expect tester.press("m1").has("{name}1 1 1 ok")
}

test "a name that's too long for the screen never hides a mark, a total or a WRONG" {
  var tester = Tester(deck_with_names([], ["n".repeat(200)]), (each(60, 80, 120), 24))
  expect tester.press("n ").any(line => line.ends_with("n… [X]"))
  expect tester.press("r").any(line => line.ends_with("n… 1"))
  expect tester.press("m7").any(line => line.ends_with("n… 1 7 WRONG"))
}

test "no two suspected swaps read the same, whichever candidates share a name" {
  var deck = completed(Deck.sample())
  positions = deck.positions()
  shared_from = each(0..4)
  for at in positions {
    if at.contest >= shared_from { deck.rename_candidate(at, "Choice {at.candidate}") }
  }

  var tester = Tester(deck, (120, 24))
  remarks = positions[1..].map(other => {
    screen = tester.press("mn{tester.printout(:swapped(positions[0], other))}")
    copy screen[5].cut_text("WRONG: swap with ").1 else panic("no swap is suspected")
  })

  expect Set.of(remarks).size == remarks.size
}

test "styles that would read alike are headed by their numbers" {
  deck = with_styles(Deck.sample(), List.filled_by(12, index => "Precinct {index + 1}"))
  var tester = Tester(with_ballots(deck, [(0, ""), (11, "")]))
  expect tester.press(right)[2..5]
    == ["Ballot 2 of 2, style #12 Precinct 12", "Ballot 1 2", "Style #1 #12"]
  expect tester.press("rt")[2] == "Expected report for 1 ballot of style #1 Precinct 1"
  expect Tester(sample_with([(town, ""), (port, ""), (farm, "")])).press("")[2..5]
    == ["Ballot 1 of 3, style Town", "Ballot 1 2 3", "Style Town Port Farm"]
}

test "styles whose names differ only in their spaces are headed by their numbers" {
  var tester =
    Tester(with_ballots(with_styles(Deck.sample(), ["St 1", "St\u{a0}1"]), [(0, ""), (1, "")]))
  expect tester.press("")[4] == "Style #1 #2"
}

// Each name, with how it reads at the head of a column.
const style_names = [
  ("Town", "Town"),
  ("Towns", "Tow…"),
  ("Tower", "Tow…"),
  ("Tow…", "Tow…"),
  ("A", "A"),
  (" A ", "A"),
  ("#1", "#1"),
  ("東京一", "東…"),
  ("東北一", "東…"),
  ("Caf\u{e9}", "Caf\u{e9}"),
  ("Cafe\u{301}", "Caf\u{e9}"),
]

test "both tables number every style exactly when some two would read alike, even unused ones" {
  (first, last) = (each(style_names), each(style_names))
  deck = with_styles(Deck.sample(), [first.0, "Hill", last.0])
  var tester = Tester(with_ballots(deck, [(0, ""), (1, "")]))
  (heading, hill) = if first.1 == last.1 { ("#1", "#2") } else { (first.1, "Hill") }
  number = if first.1 == last.1 { "#1 " } else { "" }
  proposed = proposal.propose(deck).size
  for (key, line) in [("b", "Ballot 1 of 2"), ("p", "Proposed ballot 1 of {proposed}")] {
    screen = tester.press(key).map(text => unicode.nfc(text))
    expect screen[2] == unicode.nfc("{line}, style {number}{first.0.trim()}")
    expect screen[4].starts_with("Style {heading} {if key == "b" { hill } else { heading }}")
  }
}

test "a tab in a name is one space, and leaves its total in line" {
  var tester = Tester(deck_with_names([], ["Ada\tAlder"]))
  _ = tester.press(each("r", "m"))
  lines = tester.frame().text().lines().map(line => copy line)
  ben = lines.find_where(line => line.contains("Ben Birch")) else panic("Ben isn't shown")
  expect lines[ben - 1] == lines[ben].replace("Ben Birch", "Ada Alder")
}

// The crossable deck, with this gap in the names of all kinds. It has a contest on no style, a
// namesake whose own gap is a space, and a second style, which may read like the first.
fn deck_with_gaps(gap: Str, second_style: Str) -> Deck {
  var deck = crossable_deck()
  deck.add_style(second_style)
  deck.add_contest("Dog{gap}Catcher")
  deck.add_candidate(2, "Bo  Lee")
  for style in 0..2 { deck.toggle_contest(style, 2) }
  deck.rename_style(0, "N{gap}W")
  deck.rename_contest(0, "The{gap}Sheriff")
  deck.rename_candidate(position_of(deck, 'A'), "Ann{gap}Ash")
  deck.rename_candidate(position_of(deck, 'B'), "Bo {gap}Lee")
  deck
}

test "every screen is the same with a tab or a line break in the names as with a space" {
  gap = each("\t", "\n", "\r", "\r\n", "\x0b", "\x0c", "\u{85}", "\u{2028}", "\u{2029}")
  second_style = each("Hill", "N W")
  var odd = Tester(deck_with_gaps(gap, second_style), (100, 30))
  var plain = Tester(deck_with_gaps(" ", second_style), (100, 30))
  for keys in [
    "",
    "{down.repeat(4)} ",  // The notice names a contest and a style.
    "r",
    "t",
    "s",
    "p",
    "m1\r2\r",  // The guess names a namesake.
    "e\r",
    "\r",  // Accepting a name as it's shown changes nothing.
    "u",
    "{down}\r{ctrl_u}{pasted("Al{gap}Ash")}",
    "\r",
    "{down.repeat(2)}\r{ctrl_u}the sheriff\r",  // That name is taken.
    escape,
    "{home}d",
  ] {
    _ = odd.press(keys)
    _ = plain.press(keys.replace("Al{gap}Ash", "Al Ash"))
    expect odd.frame().text() == plain.frame().text()
  }
}

// Totals that are typed beside a marking list are tested in src/old_list.tests.
import ../deck { Contest }
import ../machine
import ../testing/decks {
  completed, crossable_deck, election_of, full_south_deck, position_of, sample_with, town,
  with_one_tie,
}
import ../testing/keys { backspace, down, end, home, page_down, page_up, up }
import ../testing/tester { Tester }

// The proposal for this deck is a ballot of each style with too many marks, which changes no total.
fn deck_with_untested_limit() -> Deck {
  var deck = completed(Deck.sample())
  for index in reverse 0..deck.ballots.size {
    if deck.ballots[index].value.mark_count(0) == 2 {
      for initial in "AB".chars { expect deck.toggle_mark(index, position_of(deck, initial)) }
    }
  }

  deck
}

// Changes to the deck that leave its list of candidates alone. Most leave the totals alone too.
table Change      | keys: Str {
  nothing         | ""
  accept_proposal | "p\r"
  add_blank       | "bn"
  delete_last     | "b{end}d"
  toggle_mark     | "b "
  raise_limit     | "e{home}+"
  rename          | "e{home}{down}\r Jr\r"
  undo            | "bu"
}

test "a deck that tests each style passes a right machine, and fails a swap on just one" {
  var tester = Tester(full_south_deck())
  expect tester.press("p").has("No more ballots are needed.")
  expect tester.press("m2\r4")[2] == "PASS: every total matches."
  expect tester.press("n3\r3")[2] == "FAIL: 2 totals differ."
}

test "a right machine passes, and the next one starts afresh and fails" {
  var tester = Tester(Deck.sample())
  expect tester.press("p\rm").has("Type in the machine's totals: 11 to go.")
  expect tester.press(tester.printout(:correct)).has("PASS: every total matches.")
  expect tester.press("n").has("Type in the machine's totals: 11 to go.")

  deck = tester.app.deck.value
  screen = tester.press(tester.printout(:swapped(position_of(deck, 'A'), position_of(deck, 'K'))))
  expect screen.has("FAIL: 2 totals differ.")
  expect screen.any(line => line.starts_with("Ada") and line.ends_with("swap with Kit Kapok?"))
}

test "matching totals aren't called a pass while the deck has blind spots" {
  var tester = Tester(Deck.sample())
  screen = tester.press("m{tester.printout(:correct)}")
  expect screen.has("Every total matches, but the deck has 31 blind spots. Press s.")
}

test "any one wrong or missing total stops a pass" {
  var tester = Tester(completed(Deck.sample()))
  line = each(0..11)
  total = machine.count(tester.app.deck.value, :correct)[line]
  _ = tester.press("m{tester.printout(:correct)}{home}{down.repeat(line)}")
  expect tester.press("{total + 1}")[2] == "FAIL: 1 total differs."
  expect tester.press("{backspace}{backspace}")[2] == "Type in the machine's totals: 1 to go."
  expect tester.press("{total}")[2] == "PASS: every total matches."
}

test "one blind spot stops a pass" {
  var tester = Tester(with_one_tie(completed(Deck.sample())))
  screen = tester.press("m{tester.printout(:correct)}")
  expect screen[2] == "Every total matches, but the deck has 1 blind spot. Press s."
}

test "a machine that reads Ann's and Bo's marks in each other's place isn't passed" {
  var tester = Tester(crossable_deck())
  screen = tester.press("m2\r1\r4\r3\r")
  expect screen[2] == "Every total matches, but the deck has 1 blind spot. Press s."
  expect tester.press("s")[3..5] == ["Crossed marks Ann (Sheriff) and Bo (Council)", ""]
}

test "a machine isn't passed on the strength of ballots that it was never fed" {
  var tester = Tester(deck_with_untested_limit())
  faulty = machine.Setup.allowing(0, 2)
  screen = tester.press("m{tester.printout(faulty)}")
  expect screen[2] == "Every total matches, but the deck has 4 blind spots. Press s."
  expect tester.press("sp\rm")[2..4] == [
    "Every total matches, but that isn't a pass.",
    "The deck has changed. Feed it to the machine again, and press n.",
  ]
  expect tester.press("n{tester.printout(faulty)}")[2] == "FAIL: 2 totals differ."
  expect tester.press("n{tester.printout(:correct)}")[2] == "PASS: every total matches."
}

test "a right machine passes exactly when the deck is the one it was fed, with no blind spots" {
  var tester = Tester(deck_with_untested_limit())
  _ = tester.press(each("", "p\r"))
  fed = tester.app.deck.value
  totals = machine.count(fed, :correct).map(total => "{total}\r")
  for lines in [totals[..1], totals[1..]] {
    change = each(Change.all)
    _ = tester.press("m{lines.join("")}{change.keys}")
  }

  expect tester.press("m")[2].starts_with("PASS")
    == (tester.app.deck.value == fed and machine.unnoticed_mistakes(fed).is_empty())
}

test "a typed total can be erased or typed over, and is compared with the deck as it is now" {
  var tester = Tester(sample_with([(town, "A")]))
  expect tester.press("m23").has("Ada Alder 1 23 WRONG")
  expect tester.press(backspace).has("Ada Alder 1 2 WRONG: double-counted?")
  expect tester.press(backspace).has("Ada Alder 1 _")
  expect tester.press("7{down}{up}0").has("Ada Alder 1 0 WRONG: ignored?")
  expect tester.press("b mu").has("Ada Alder 0 0 ok")
  expect tester.press("9".repeat(30)).has("That number is too large.")
}

test "Page Down and Page Up move ten totals" {
  screen = Tester(Deck.sample()).press("m{page_down}7{page_up}8")
  expect screen.has("Kit Kapok 0 7 WRONG") and screen.has("Ada Alder 0 8 WRONG")
}

test "w goes round the wrong totals, and stays if there are none" {
  var tester = Tester(Deck.sample())
  screen = tester.press("m0\r5\r{"0\r".repeat(6)}5\r0\r0\r")
  expect screen[23].contains("w next wrong") and screen[23].contains("q quit")
  expect tester.app.sheet.selected == 10
  for line in [1, 8, 1] {
    _ = tester.press("w")
    expect tester.app.sheet.selected == line
  }

  expect tester.press("0").has("Ben Birch 0 0 ok")
  _ = tester.press("nw")
  expect tester.app.sheet.selected == 0
  _ = tester.press("0\r{down}w")
  expect tester.app.sheet.selected == 2
}

test "w scrolls to a wrong total, and typing replaces it even if it was just typed" {
  var tester = Tester(Deck.sample(), (80, 10))
  expect not tester.press("m{end}7{home}").has("Kit Kapok 0 7 WRONG")
  expect tester.press("w").has("Kit Kapok 0 7 WRONG")
  expect tester.press("8w9").has("Kit Kapok 0 9 WRONG")
}

test "typed totals outlast a renaming, but not a change in the list of candidates" {
  var tester = Tester(Deck.sample())
  expect tester.press("m7e{down}\r Jr\rm").has("Ada Alder Jr 0 7 WRONG")
  expect tester.press("edm").has("Type in the machine's totals: 10 to go.")
}

test "typed totals are cleared when one candidate is added, or comes back by undo" {
  var tester = Tester(Deck.sample())
  _ = tester.press("m7e{down.repeat(4)}\rLou Larch\r")
  expect tester.press("m").has("Type in the machine's totals: 12 to go.")
  expect tester.press("7e{home}{down}dm7").has("Ben Birch 0 7 WRONG")
  screen = tester.press("eum")
  expect screen.has("Type in the machine's totals: 12 to go.") and screen.has("Ada Alder 0 _")
}

test "deleting an empty contest clears typed totals only if it's above some candidates" {
  var tester = Tester(election_of([
    Contest { name: "Clerk" },
    Contest { name: "Mayor", candidates: ["Ada", "Ben"] },
    Contest { name: "Judge" },
  ]))
  one_to_go = "Type in the machine's totals: 1 to go."
  expect tester.press("m0")[2] == one_to_go
  expect tester.press("e{down.repeat(6)}d").any(line => line.starts_with("Judge was deleted"))
  expect tester.press("m")[2] == one_to_go
  expect tester.press("e{home}d").any(line => line.starts_with("Clerk was deleted"))
  expect tester.press("m")[2] == "Type in the machine's totals: 2 to go."
}

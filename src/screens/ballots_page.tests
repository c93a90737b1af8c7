import ../deck { Deck }
import ../testing/decks { port, sample_with, town }
import ../testing/keys { down, end, home, left, page_down, page_up, right, up }
import ../testing/tester { Tester }

const erased = "Marks in contests outside the new style were erased. Press u to undo."

// What a tester might do between two presses of t, on the last of two ballots. Each leaves that
// ballot selected.
table Interlude     | keys: Str       | ends_row: Bool {
  nothing           | ""              | false
  move_down         | down            | false
  move_past_the_end | right           | false
  visit_pages       | "rsp{right}m7b" | false
  rename_to_same    | "e\r\rb"        | false
  visit_other       | "{left}{right}" | true
  visit_first       | "{home}{end}"   | true
  mark              | "{page_up} "    | true
  add_and_delete    | "nd"            | true
  rename            | "e\rs\rb"       | true
  undo              | "u"             | true
}

test "votes are marked in the table" {
  var tester = Tester(Deck.sample())
  expect tester.press("").has("The deck is empty. Press n for a blank ballot.")
  screen = tester.press("n nt{down} {up}{left}{right}")
  expect tester.marks() == ["A", "B"]
  expect screen.has("Ballot 2 of 2, style Port") and screen.has("Style Town Port")
  expect screen.has("Ada Alder [X] [ ]") and screen.has("Ben Birch [ ] [X]")
  expect screen.has("Hal Hazel · [ ]")
}

test "a mark outside the ballot's style is refused, with a notice that lasts for one key" {
  var tester = Tester(sample_with([(town, "")]))
  notice = "Harbor Warden isn't on a Town ballot."
  expect tester.press("{down.repeat(7)} ").has(notice) and tester.marks() == [""]
  expect not tester.press(up).has(notice)
}

test "copying, restyling and deleting can each be undone" {
  var tester = Tester(sample_with([(port, "AH")]))
  _ = tester.press("c")
  expect tester.marks() == ["AH", "AH"]
  expect tester.press("t").any(line => line.contains("were erased"))
  expect tester.marks() == ["AH", "A"]
  _ = tester.press("{left}dd")
  expect tester.marks().is_empty()
  _ = tester.press("uu")
  expect tester.marks() == ["AH", "A"]
  expect tester.press("uuu").has("There's nothing to undo.") and tester.marks() == ["AH"]
}

test "undo goes back to the cell that was selected before the change" {
  var tester = Tester(Deck.sample())
  expect tester.press("nnn{home}{down} {end}{down}u")[2] == "Ballot 1 of 3, style Town"
  _ = tester.press(" ")
  expect tester.marks() == ["B", "", ""]
}

test "a new ballot goes at the end, with the selected ballot's style" {
  expect Tester(Deck.sample()).press("ntnt{home}n")[2] == "Ballot 3 of 3, style Port"
}

test "Page Down and Page Up move ten candidates in the table" {
  var tester = Tester(Deck.sample())
  _ = tester.press("ntt{page_down} {page_up} ")
  expect tester.marks() == ["AK"]
}

test "a row of style changes keeps the marks from before it, until an undo" {
  var tester = Tester(sample_with([(port, "ADH")]))
  for (key, style, marks, has_notice) in [
    ("t", "Farm", "A", true),
    ("t", "Town", "AD", true),
    ("t", "Port", "ADH", false),
    ("u", "Town", "AD", false),
    ("t", "Port", "AD", false),
  ] {
    screen = tester.press(key)
    expect screen.has("Ballot 1 of 1, style {style}") and tester.marks() == [marks]
    expect screen.has(erased) == has_notice
  }
}

test "each change of style keeps the marks from before its row that the style allows" {
  var tester = Tester(sample_with([(town, "B"), (port, "ADH")]))
  var before_row = tester.app.deck.ballots[1]
  _ = tester.press(end)
  for interlude in [each(Interlude.all), each(Interlude.all), Interlude.nothing] {
    earlier = tester.app.deck.value
    screen = tester.press("t")
    ballot = tester.app.deck.ballots[1]
    expect ballot.style == (earlier.ballots[1].style + 1) % 3 and tester.marks()[0] == "B"
    for contest, is_allowed in earlier.styles[ballot.style].has_contest {
      expect ballot.marks[contest] == before_row.marks[contest].map(mark => mark and is_allowed)
    }

    expect screen.has(erased) == (ballot.marks != before_row.marks)
    var undone = copy tester.app
    undone.undo()
    expect undone.deck.value == earlier

    _ = tester.press(interlude.keys)
    if interlude.ends_row { before_row = tester.app.deck.ballots[1] }
  }
}

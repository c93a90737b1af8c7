import ../testing/decks { sample_with, town }
import ../testing/drawn_decks { Drawn, with_drawn_ballots }
import ../testing/keys { down, end, home }
import ../testing/tester { Tester }

// The table of these ballots, as the tester should copy it onto paper.
fn expected_table(deck: Deck, first: Int, end_at: Int) -> List<Text> {
  var lines: List<Text> = ["Ballot", "Style"]
  for contest in deck.contests {
    lines.push("{contest.name} (vote for {contest.vote_for})")
    lines.extend(contest.candidates.map(name => "{name}"))
  }

  for index in first..end_at {
    ballot = deck.ballots[index].value
    style = deck.styles[ballot.style]
    var column: List<Text> = ["{index + 1}", style.name]
    for contest, marks in ballot.marks {
      count = marks.count(mark => mark)
      is_blank = count == 0 and style.has_contest[contest]
      is_over = count > deck.contests[contest].vote_for
      column.push(if is_over { "OVER" } else if is_blank { "none" } else { "" })
      for mark in marks {
        column.push(if mark { "[X]" } else if style.has_contest[contest] { "[ ]" } else { "·" })
      }
    }

    for line, text in column { lines[line] = "{lines[line]} {text}".trim() }
  }

  lines
}

test "the table scrolls to the cursor" {
  var tester = Tester(Deck.sample(), (45, 12))
  screen = tester.press("{"n".repeat(30)}{home}{down.repeat(20)}")
  expect screen.has("Ballot 1 2 3 >") and screen.has("Kit Kapok · · ·")
  expect tester.press(end).has("Ballot < 28 29 30")
}

test "the marks of a contest with too many are drawn" {
  screen = Tester(sample_with([(town, "AC")])).press("")
  expect screen[5..9]
    == ["Mayor (vote for 1) OVER", "Ada Alder [X]", "Ben Birch [ ]", "Cleo Cedar [X]"]
}

test "the table draws every ballot as it's marked" (ballots: List<Drawn>) {
  deck = with_drawn_ballots(Deck.sample(), ballots.first_items(10))
  expect Tester(deck).press("")[3..20] == expected_table(deck, 0, deck.ballots.size)
}

test "a scrolled table keeps each mark under its ballot and beside its candidate" {
  var tester = Tester(Deck.sample(), (45, 12))
  _ = tester.press("p\r")
  deck = tester.app.deck.value
  screen = tester.press("{end}{down.repeat(10)}")
  whole = expected_table(deck, deck.ballots.size - 3, deck.ballots.size)
  shown = screen[3..9].map(line => line.replace(" <", "").replace(" ^", ""))
  expect shown == whole[..2] + whole.last_items(4)
}

test "the proposal's table draws the ballots that Enter adds" (ballots: List<Drawn>) {
  own = ballots.first_items(10)
  var tester = Tester(with_drawn_ballots(Deck.sample(), own), (300, 24))
  screen = tester.press("p")
  _ = tester.press("\r")
  deck = tester.app.deck.value
  expect screen[3..20] == expected_table(deck, own.size, deck.ballots.size)
}

import ../app { Page }
import ../deck { Deck }
import ../testing/decks { port, sample_with, three_ballots }
import ../testing/keys { down }
import ../testing/tester { Tester }

// Presses Enter as CR for one tester and in this way for the other, and checks that they agree.
fn check_enter(edit usual: Tester, edit other: Tester, enter: Str) {
  expect other.press(enter) == usual.press("\r")
  expect other.app.deck == usual.app.deck and other.app.sheet == usual.app.sheet
}

// tmux sends the keypad's Enter as a line feed.
test "a line feed accepts the proposal, and ends a total" {
  var tester = Tester(three_ballots())
  expect tester.press("p\n").has("Ballot 4 of 4, style Town")
  expect tester.press("m1\n2\n")[2] == "PASS: every total matches."
}

test "CR LF ends just one total" {
  var tester = Tester(Deck.sample())
  _ = tester.press("m1\r\n2\r\n")
  expect tester.app.sheet.totals[..3] == [1, 2, none] and tester.app.sheet.selected == 2
}

test "a line feed starts a rename, and another accepts it" {
  var tester = Tester(Deck.sample())
  _ = tester.press("e\ns\n")
  expect tester.app.deck.contests[0].name == "Mayors" and tester.app.naming is none
}

test "however Enter is sent, it does the same after any keys" (choices: List<u8>) {
  enter = each("\n", "\r\n")
  var usual = Tester(sample_with([(port, "ABD")])), other = Tester(usual.app.deck.value)
  for choice in choices.first_items(40) {
    _ = (usual.frame(), other.frame())
    events = usual.session.active_events()
      .filter(event => event is not :key(:char('q') | :enter, _) | :key(:char('j'), :ctrl))
    usual.session.send_event(events[choice % events.size])
    other.session.send_event(events[choice % events.size])
    if choice >= 128 { check_enter(edit usual, edit other, enter) }
  }
}

test "however Enter is sent, it does the same on every page, at every line" {
  (enter, page, line) = (each("\n", "\r\n"), each(Page.all), each(0..10))
  var usual = Tester(three_ballots()), other = Tester(three_ballots())
  keys = "{page.key}{down.repeat(line)}"
  _ = (usual.press(keys), other.press(keys))
  for typed in ["7", "", ""] {
    check_enter(edit usual, edit other, enter)
    _ = (usual.press(typed), other.press(typed))
  }
}

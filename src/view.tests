// What holds on every page. Each page's own tests are beside it, in src/screens.
import ./deck { Deck }
import ./testing/decks { port, sample_with }
import ./testing/keys { shift_tab }
import ./testing/tester { Tester }

test "Tab and Shift-Tab go round the pages" {
  var tester = Tester(Deck.sample())
  for page in Page.all {
    expect tester.app.page == page
    _ = tester.press("\t")
  }

  _ = tester.press(shift_tab)
  expect Page.all.last() == tester.app.page
}

test "every page works with no contests" {
  var tester = Tester(Deck.sample())
  _ = tester.press("edddd")
  expect tester.app.deck.contests.is_empty()
  expect tester.press("bn trsp\rm1\r").has("The election has no candidates.")
}

test "no keys panic at any size, and undo leads back to the start" (
  choices: List<u8>,
  columns: u8,
  rows: u8,
) {
  var tester = Tester(sample_with([(port, "ABD")]), (Int(columns), Int(rows)))
  start = tester.app.deck
  for choice in choices.first_items(60) {
    _ = tester.frame()
    events = tester.session.active_events().filter(event => event is not :key(:char('q'), _))
    tester.session.send_event(events[choice % events.size])
  }

  _ = tester.frame()
  for _ in 0..60 { tester.app.undo() }
  expect tester.app.deck.value == start.value
}

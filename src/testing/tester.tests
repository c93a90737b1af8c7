// Presses keys in the view and reads its screen, with no terminal and no files.
import extra/term_ui as ui
import extra/tui
import ../app { App }
import ../deck { Deck }
import ../machine
import ../view
import ./decks { marked_initials }

pub data Tester { app: App, session: ui.Session }

pub fn Tester.new(take deck: Deck, size: (Int, Int) = (80, 24)) -> Tester {
  Tester { app: App.new(deck), session: ui.Session.new(size) }
}

pub fn Tester.frame(edit self) -> tui.Frame {
  @session.render((edit provider) => with ui.View = edit provider { view.show(edit @app) })
}

// Returns the rows of the screen after these keys, with single spaces and no scrollbar.
pub fn Tester.press(edit self, keys: Str) -> List<Text> {
  @session.send_keys(keys)
  @frame().text().lines().map(line => line.trim_suffix("┃").words().list().join(" "))
}

// The initials that each ballot marks.
pub fn Tester.marks(self) -> List<Text> { marked_initials(@app.deck.value) }

// The keys that type in what a machine with this setup prints.
pub fn Tester.printout(self, setup: machine.Setup) -> Text {
  machine.count(@app.deck.value, setup).map(total => "{total}\r").join("")
}

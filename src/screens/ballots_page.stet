// The page on which the tester marks ballots.
import extra/term_ui as ui
import ../app { App }
import ../names { style_title }
import ./ballot_table
import ./look

pub fn show(edit app: App) {
  ballots = app.deck.ballots
  if ballots.is_empty() {
    ui.label("The deck is empty. Press n for a blank ballot.", style: look.warning)
  } else {
    style = style_title(app.deck.value, ballots[app.cursor.ballot].style)
    ui.label("Ballot {app.cursor.ballot + 1} of {ballots.size}, style {style}")
  }

  app.move_cursor(ballot_table.show(app.deck.value, ballots, 1, app.cursor))

  if ui.is_pressed(:char('n'), help: "new") { app.add_blank_ballot() }
  if ui.is_pressed(:char('x'), help: "write list") { app.ask_for_list() }
  if app.deck.ballots.is_empty() { return }
  if ui.is_pressed(:char(' '), help: "mark") { app.toggle_mark() }
  if ui.is_pressed(:char('t'), help: "style") { app.use_next_style() }
  if ui.is_pressed(:char('c'), help: "copy") { app.copy_ballot() }
  if ui.is_pressed(:char('d'), help: "delete") { app.remove_ballot() }
}

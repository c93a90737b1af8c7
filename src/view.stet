// The frame around the pages, and the keys that work on all of them.
import extra/term_ui as ui
import ./app { App }
import ./screens/ballots_page
import ./screens/look

// This runs again after every key, so the state changes only inside a handler.
pub fn show(edit app: App) {
  ui.intercept_keys(_ => {
    app.notice.clear()
    false
  })

  ui.column(height: :fill, () => ballots_page.show(edit app))

  if ui.is_pressed(:char('u'), help: "undo") { app.undo() }
  if ui.is_pressed(:char('q'), help: "quit") { ui.quit() }
  ui.label(app.notice, style: look.warning)
  ui.key_help()
}

// The frame around the pages, and the keys that work on all of them.
import extra/term_ui as ui
import extra/tui { Run, Style }
import ./app { App, Page }
import ./screens/ballots_page
import ./screens/blind_spots_page
import ./screens/election_page
import ./screens/enter_key
import ./screens/look
import ./screens/machine_page
import ./screens/proposal_page
import ./screens/report_page

// This runs again after every key, so the state changes only inside a handler.
pub fn show(edit app: App) {
  ui.intercept_keys(event => {
    if enter_key.is_second_half(event, edit app.follows_cr) { return true }

    app.notice.clear()
    false
  })

  tab_bar(edit app)
  ui.separator()
  ui.column(height: :fill, () => match app.page {
    :ballots => ballots_page.show(edit app)
    :report => report_page.show(edit app)
    :blind_spots => blind_spots_page.show(app)
    :proposal => proposal_page.show(edit app)
    :machine => machine_page.show(edit app)
    :election => election_page.show(edit app)
  })

  // Someone who's typing totals would expect undo to apply to those, and not to the deck.
  if app.page is not :machine and ui.is_pressed(:char('u'), help: "undo") { app.undo() }
  if ui.is_pressed(:char('q'), help: "quit") { ui.quit() }
  ui.label(app.notice, style: look.warning)
  ui.key_help()
}

fn tab_bar(edit app: App) {
  var runs = List<Run>()
  for page in Page.all {
    if ui.is_pressed(:char(page.key)) { app.open(page) }
    is_open = page == app.page
    count = if page is :blind_spots { " ({app.blind_spots.value.size})" } else { "" }
    runs.push(Run {
      text: " {page.key}",
      style: Style { color: :cyan, bold: true, reverse: is_open },
    })

    runs.push(Run { text: " {page.title}{count} ", style: Style { reverse: is_open } })
  }

  ui.styled_text(runs, wraps: false)
  if ui.is_pressed(:tab) { app.turn_page(1) }
  if ui.is_pressed(:tab, mods: :shift) { app.turn_page(-1) }
}

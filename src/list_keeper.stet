// Writes and checks the marking list for the interface, and tells the tester what came of it.
import io
import ./app { App }
import ./blind_spots
import ./list_file { ListFile, Refusal }
import ./marking_list
import ./report

pub fn write(file: ListFile, edit app: App) {
  // The list is of the current deck, and writing it leaves that and the typed totals alone.
  spec deck = (old app).deck.value
  claim before ListFile.write(_, list) {
    list == marking_list.text(deck, report.expected_report(deck), blind_spots.find(deck).size)
  }

  claim app.deck == (old app).deck and app.sheet == (old app).sheet

  name = file.write(current_list(app)) catch e {
    // The path is left out, since a long one would push the reason off the screen.
    return app.notify(match e {
      Refusal(refusal) => "List not written: {refusal.message}"
      io.Error(error) => "List not written: {error.reason}"
    })
  }

  app.notify("Wrote {name}.")
}

// Gives a warning if the file holds a marking list other than the one for this deck, or might.
pub fn check(edit file: ListFile, edit app: App) {
  match file.read() {
    :no_list => {}
    :list(name, contents) => if contents != current_list(app).bytes {
      app.warn_of_list("{name} is out of date. Write it again, and mark the ballots from it.")
    }
    :unreadable(name, reason) =>
      app.warn_of_list("{name} can't be read, so it may be out of date: {reason}")
  }
}

// Call this before each key. Another program may replace the list while the machine's page is open,
// and the key may be part of a total.
pub fn watch(edit file: ListFile, edit app: App) {
  if app.page is :machine and file.has_changed() { check(edit file, edit app) }
}

fn current_list(app: App) -> Text {
  marking_list.text(app.deck.value, app.report.value, app.blind_spots.value.size)
}

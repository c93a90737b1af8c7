// ballotdeck [FILE]
//
// Builds a deck of test ballots on a full terminal screen, and saves it in FILE as it changes.
import cli
import io
import json
import screen_io { ScreenIo }
import system { Setting }
import terminal
import extra/term_ui as ui
import ./app { App }
import ./deck { Deck }
import ./deck_file
import ./deck_saver { DeckSaver }
import ./list_file { ListFile }
import ./list_keeper
import ./screens/look
import ./unsaved_copies
import ./view

// Builds a deck of test ballots, and checks a counting machine's totals against it.
data Options {
  file: cli.File?,  // where the deck is kept (default: ballot-deck.json)
}

Options is cli.Cli { file as "FILE" }

// The deck, its list and its unsaved copies are the only files that are touched, and only like
// this.
claim never uses files except [
  deck_file.open,
  deck_file.DeckFile.save,
  list_file.ListFile.write,
  list_file.ListFile.read,
  list_file.ListFile.has_changed,
  unsaved_copies.write,
  unsaved_copies.reminder,
]

// How long the program has to finish after a signal such as SIGTERM.
const time_to_stop = 5s
const save_interval = 500ms

type State { app: App, saver: DeckSaver, list_file: ListFile }

fn State.save_at_end(edit self, path: Path) {
  // It's the deck on the screen that's found in the file, or is saved there.
  claim if succeeds and (old @saver).file.is_written() {
    any deck_file.open(name) returned opened {
      identical(name, path) and opened.1 == @app.deck.value
    } or any deck_file.DeckFile.save(_, deck) returned _ { deck == @app.deck.value }
  }

  @saver.save_at_end(path, @app.deck)
}

// The view, with the work on files that goes before and after it.
fn show(edit state: State) {
  ui.intercept_keys(_ => {
    list_keeper.watch(edit state.list_file, edit state.app)
    false
  })

  view.show(edit state.app)
  match state.app.list_request.take() {
    some(:check) => list_keeper.check(edit state.list_file, edit state.app)
    some(:write) => {
      // Once the deck is in its file, the list is refused there under any name.
      state.saver.try_to_save(state.app.deck)
      list_keeper.write(state.list_file, edit state.app)
    }
    none => {}
  }

  if ui.every("save", save_interval) { state.saver.try_to_save(state.app.deck) }
  if not state.saver.problem.is_empty() { ui.text(state.saver.problem, style: look.bad) }
}

// Takes over the terminal, runs the view until it ends, and then puts the terminal back.
fn run_on_screen(edit state: State) -> ui.Ending {
  (ending, received) = terminal.full_screen(time_to_stop, screen => with ScreenIo = screen.io() {
    ui.run(edit state, (edit draft, edit provider) => with ui.View = edit provider {
      show(edit draft)
    })
  })

  // If a signal stopped the program, it exits by that signal once main has returned.
  if received is some(signal) { Signals.exit_with_signal(signal) }
  ending
}

// The window may have been closed, so printing is the last resort.
fn rescue(name: Setting, deck: Deck, problem: io.Error) -> u8 {
  claim result == 1
  claim any unsaved_copies.write(beside, kept) returned _ {
    identical(beside, name) and kept == deck
  } or Console.print called

  claim before Console.print(line) { unsaved_copies.write failed _ and line == json.encode(deck) }

  path = unsaved_copies.write(name, deck) catch _ {
    Console.print(json.encode(deck))
    return io.report(1, "ballotdeck: can't save the deck, so it's printed above: {problem}")
  }

  io.report(1, "ballotdeck: can't save the deck, so it's kept in {path}: {problem}")
}

fn main() -> u8 {
  // However the screen ends, the deck is saved, or else it's rescued and the exit code is 1.
  claim after run_on_screen returned _ { State.save_at_end called }
  claim after run_on_screen failed _ { State.save_at_end called }
  claim after State.save_at_end(_, _) failed _ { rescue called and result == 1 }
  claim before rescue(_, _, _) { State.save_at_end failed _ }

  options = cli.read<Options>("ballotdeck") catch e { return cli.report(e) }
  name: Setting = if options.file is some(named) { named.setting() } else { "ballot-deck.json" }
  path: Path = "{name}"
  reminder = unsaved_copies.reminder(name)
  (file, deck) = deck_file.open(path) catch e {
    if reminder is some(text) { io.print_error(text) }
    return io.report(1, "ballotdeck: can't open the deck: {e}")
  }

  var app = App.new(deck)
  if reminder is some(text) { app.notify(text) }
  var state = State { saver: DeckSaver(file, app.deck), app, list_file: list_file.beside(name) }
  ending = run_on_screen(edit state) catch e {
    _ = io.report(1, "ballotdeck: can't use the terminal: {e}")
    none
  }

  state.save_at_end(path) catch e { return rescue(name, state.app.deck.value, e) }

  match ending {
    some(:quit) => 0
    some(:interrupted) => 130  // as a shell reports Ctrl-C
    none => 1
  }
}

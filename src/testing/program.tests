// Runs the real main on a simulated machine, where waiting takes no time. Use this for what touches
// files or ends the program.
import json
import extra/tui
import server/scenarios {
  HostProcess, becomes_true, main_host, read_file, start_command, write_file,
}
import ../deck { Deck }
import ../main
import ./decks { marked_initials }

pub fn with_program(scene: fn()) { scenarios.run(main.main, autostart: false, scene) }

pub fn screen(program: HostProcess) -> Text {
  var pane = tui.Pane.new(80, 24, 0)
  _ = pane.push(program.terminal_output().bytes)
  pane.frame(0).text()
}

// Types the keys, and waits for the screen to show the text.
pub fn press(program: HostProcess, keys: Str, expected: Str) {
  program.type_text(keys)
  expect becomes_true(2s, () => screen(program).contains(expected))
}

// Starts the program, and waits for its first screen. By default that has the sample election.
pub fn launch(arguments: Str = "deck.json", showing: Str = "Ada Alder") -> HostProcess {
  program = start_command(arguments, has_terminal: true)
  press(program, "", showing)
  program
}

// Saves a deck that has some ballots, and starts the program on it.
pub fn launch_with(deck: Deck, path: Str = "deck.json") -> HostProcess {
  write_file(path, json.encode(deck))
  launch(path, showing: "Ballot 1 of {deck.ballots.size},")
}

pub fn quit(program: HostProcess) -> Int? {
  program.type_text("q")
  program.wait_for_exit(10s)
}

pub fn saved_marks(name: Str = "deck.json") -> List<Text> {
  marked_initials(json.decode_saved<Deck>(read_file(name) else panic("nothing was saved")))
}

// Every file on the machine, in any folder.
pub fn file_names() -> List<Text> { main_host().edit_disk(disk => disk.files.keys().sorted()) }

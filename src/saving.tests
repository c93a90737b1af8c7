// These tests run the real main on a simulated machine, so waiting takes no time.
import json
import extra/tui
import server/scenarios {
  HostProcess, becomes_true, main_host, read_file, remove_file, run_command, set_disk_fault,
  start_command, wait, write_file,
}
import ./deck { Deck }
import ./main
import ./testing/decks { farm, marked_initials, sample_with, three_ballots, town }
import ./testing/keys { ctrl_c, down }

pub fn with_program(scene: fn()) { scenarios.run(main.main, autostart: false, scene) }

pub fn screen(program: HostProcess) -> Text {
  var pane = tui.Pane.new(80, 24, 0)
  _ = pane.push(program.terminal_output().bytes)
  pane.frame(0).text()
}

// Types the keys, and waits for the screen to show the text.
pub fn press(program: HostProcess, keys: Str, expected: Str) {
  program.type_text(keys)
  expect becomes_true(2s, () => screen(program).contains(expected))
}

pub fn launch(arguments: Str = "deck.json") -> HostProcess {
  program = start_command(arguments, has_terminal: true)
  press(program, "", "Ada Alder")
  program
}

pub fn quit(program: HostProcess) -> Int? {
  program.type_text("q")
  program.wait_for_exit(10s)
}

pub fn saved_marks(name: Str = "deck.json") -> List<Text> {
  marked_initials(json.decode_saved<Deck>(read_file(name) else panic("nothing was saved")))
}

// Every file on the machine, in any folder.
pub fn file_names() -> List<Text> { main_host().edit_disk(disk => disk.files.keys().sorted()) }

test "the deck is saved at a quit, and is there at the next start" with scenarios {
  with_program(() => {
    first = launch("")
    first.type_text("n ")
    expect quit(first) == 0 and saved_marks("ballot-deck.json") == ["A"]
    press(launch(""), "", "[X]")
  })
}

test "just looking makes no file" with scenarios {
  with_program(() => expect quit(launch()) == 0 and read_file("deck.json") is none)
}

test "changes are saved without quitting" with scenarios {
  with_program(() => {
    program = launch()
    press(program, "n ", "[X]")
    wait(1s)
    program.signal(:kill)
    expect saved_marks() == ["A"]
  })
}

test "of two copies that change one file at once, one saves and the other says so" with scenarios {
  with_program(() => {
    copies = [launch(), launch()]
    copies[0].type_text("n q")
    copies[1].type_text("nn q")
    codes = [copies[0].wait_for_exit(10s), copies[1].wait_for_exit(10s)]
    expect codes == [0, 1] or codes == [1, 0]
    expect saved_marks() == if codes[0] == 0 { ["A"] } else { ["", "A"] }
    expect saved_marks("deck.json.unsaved") == if codes[0] == 0 { ["", "A"] } else { ["A"] }
  })
}

test "a copy that's stopped in the middle of a save doesn't freeze another" with scenarios {
  with_program(() => {
    (stopped, program) = (launch(), launch())
    set_disk_fault(:slow(2s))
    press(stopped, "n", "Ballot 1 of 1")
    wait(1s)
    stopped.signal(:stop)
    set_disk_fault(:ok)

    press(program, "n", "Not saved")
    press(program, " ", "[X]")
    expect quit(program) == 1 and saved_marks("deck.json.unsaved") == ["A"]
  })
}

test "a full disk is reported, and the deck is saved once there's room" with scenarios {
  with_program(() => {
    program = launch()
    set_disk_fault(:full)
    press(program, "n ", "Not saved")
    set_disk_fault(:ok)
    expect becomes_true(2s, () => not screen(program).contains("Not saved"))
    expect saved_marks() == ["A"]
  })
}

test "an undo is saved too, even back to the deck that was opened" with scenarios {
  with_program(() => {
    program = launch()
    press(program, "n ", "[X]")
    wait(1s)
    expect saved_marks() == ["A"]
    program.type_text("uu")
    expect quit(program) == 0 and saved_marks().is_empty()
  })
}

test "a deck that can't be saved is kept in a copy at the end" with scenarios {
  with_program(() => {
    program = launch()
    write_file("deck.json", "someone else's")
    press(program, "n ", "Not saved")
    expect quit(program) == 1 and read_file("deck.json") == "someone else's"
    expect saved_marks("deck.json.unsaved") == ["A"]
  })
}

test "a deck that's overwritten after its last save is kept in a copy at the end" with scenarios {
  with_program(() => {
    program = launch()
    press(program, "n ", "[X]")
    wait(1s)
    write_file("deck.json", "someone else's")
    expect quit(program) == 1 and read_file("deck.json") == "someone else's"
    expect saved_marks("deck.json.unsaved") == ["A"]
  })
}

test "a deck that can't be copied either is printed" with scenarios {
  with_program(() => {
    program = launch()
    set_disk_fault(:full)
    press(program, "n ", "Not saved")
    expect quit(program) == 1 and file_names().is_empty()
    expect program.terminal_output().contains(json.encode(sample_with([(town, "A")])))
    expect program.terminal_output().contains("it's printed above")
  })
}

test "copies of the program that can't save, and end at once, each keep their work" with scenarios {
  with_program(() => {
    copies = [launch(), launch(), launch()]
    write_file("deck.json", "someone else's")
    if each(true, false) { set_disk_fault(:slow(200ms)) }
    for index, program in copies { program.type_text("{"n".repeat(index + 1)}q") }
    for program in copies { expect program.wait_for_exit(60s) == 1 }
    expect file_names()[1..].map(name => saved_marks(name).size).sorted() == [1, 2, 3]
  })
}

test "an unsaved copy is named even if the deck is missing or refused" with scenarios {
  reminder = "deck.json.unsaved holds work that couldn't be saved."
  with_program(() => {
    write_file("deck.json.unsaved", older_deck)
    expect screen(launch()).contains(reminder)
    write_file("deck.json", "someone else's")
    result = run_command("deck.json")
    expect result.exit_code == 1 and result.stderr.contains(reminder)
  })
}

test "an unsaved copy is named until the first key" with scenarios {
  with_program(() => {
    for name in ["y.json", "y.json.unsaved"] { write_file(name, older_deck) }
    program = start_command("y.json", has_terminal: true)
    wait(2s)
    expect screen(program).contains("y.json.unsaved holds work that couldn't be saved.")
    program.type_text(down)
    wait(100ms)
    expect not screen(program).contains("y.json.unsaved")
  })
}

const older_deck = json.encode(three_ballots())

// Adds blank ballots to that deck and lets them be saved. Then another program puts it back.
fn with_work_overwritten(keys: Str) -> HostProcess {
  write_file("y.json", older_deck)
  program = start_command("y.json", has_terminal: true)
  press(program, keys, "of {3 + keys.size}, style")
  wait(1s)
  write_file("y.json", older_deck)
  program
}

test "work that's overwritten is kept beside the deck, even if the window closes" with scenarios {
  with_program(() => {
    closed = with_work_overwritten("nn")
    closed.signal(:hup)
    expect closed.wait_for_exit(10s) is not none
    expect read_file("y.json") == older_deck and saved_marks("y.json.unsaved").size == 5
    kept = read_file("y.json.unsaved")
    press(start_command("y.json.unsaved", has_terminal: true), "", "Ballot 1 of 5")

    looking = start_command("y.json", has_terminal: true)
    press(looking, "", "y.json.unsaved holds work that couldn't be saved.")
    expect quit(looking) == 0
    expect read_file("y.json") == older_deck and read_file("y.json.unsaved") == kept

    program = with_work_overwritten("n")
    expect quit(program) == 1 and not program.terminal_output().contains(`"marks"`)
    expect program.terminal_output().contains("y.json.unsaved-2")
    expect saved_marks("y.json.unsaved-2").size == 4 and read_file("y.json.unsaved") == kept
  })
}

type Event = add_ballot | pause | overwrite | delete

// Each way to end a run, with its exit code if the deck is in its file, and if it isn't.
table Ending | saved: Int | unsaved: Int {
  quit       | 0          | 1
  interrupt  | 130        | 1
  hang_up    | 129        | 129
}

fn end_run(program: HostProcess, ending: Ending) -> Int? {
  match ending {
    :quit => program.type_text("q")
    :interrupt => program.type_text(ctrl_c)
    :hang_up => program.signal(:hup)
  }

  program.wait_for_exit(10s)
}

test "whatever happens to the file, and however a run ends, the work is on disk" with scenarios {
  ending = each(Ending.all)
  events = [each(Event.all), each(Event.all), each(Event.all), each(Event.all)]
  with_program(() => {
    program = launch()
    var deck = Deck.sample(), is_overwritten = false
    for event in events {
      match event {
        :add_ballot => {
          deck.add_ballot(deck.blank_ballot(0))
          press(program, "n", "of {deck.ballots.size}, style")
        }
        :pause => wait(1s)
        :overwrite => write_file("deck.json", "someone else's")
        :delete => remove_file("deck.json")
      }

      if event is :overwrite | :delete { is_overwritten = event is :overwrite }
    }

    has_work = not deck.ballots.is_empty()
    needs_copy = has_work and is_overwritten
    expect end_run(program, ending) == if needs_copy { ending.unsaved } else { ending.saved }
    expect read_file("deck.json.unsaved") == if needs_copy { json.encode(deck) } else { none }
    expect program.terminal_output().contains("deck.json.unsaved") == needs_copy
    expect not program.terminal_output().contains(json.encode(deck))
    expect read_file("deck.json")
      == if is_overwritten { "someone else's" } else if has_work { json.encode(deck) } else { none }
    expect file_names().all(name => name == "deck.json" or name == "deck.json.unsaved")
  })
}

test "a file that isn't a deck is left alone" with scenarios {
  with_program(() => {
    write_file("deck.json", "shopping list")
    result = run_command("deck.json")
    expect result.exit_code == 1 and result.stderr.contains("can't open the deck")
    expect read_file("deck.json") == "shopping list"
  })
}

// Returns why the program won't open a file with these contents.
fn refusal_of(contents: Str) -> Text {
  write_file("deck.json", contents)
  result = run_command("deck.json")
  expect result.exit_code == 1 and read_file("deck.json") == contents
  result.stderr.trim().trim_prefix("ballotdeck: can't open the deck: ")
}

test "a refused file's message names the ballot, the contest and the style" with scenarios {
  good = json.encode(sample_with([(town, "A"), (town, "AD"), (farm, "")]))
  bad = good.replace(
    `"style":0,"marks":[[true,false,false],[true`,
    `"style":2,"marks":[[true,false,false],[true`,
  )
  with_program(() => {
    expect refusal_of(bad) == "ballot 2 has a mark in Council, which its style Farm doesn't have"
  })
}

// A file with a contest of two candidates, which the first style has and the second lacks.
fn file_with(ballots: [Str], styles: Str = two_styles) -> Text {
  contests = `[{"name":"Lord\tMayor","candidates":["Ada","Ben"]}]`
  "\{\"contests\":{contests},\"styles\":{styles},\"ballots\":[{ballots.join(",")}]}"
}

const two_styles =
  `[{"name":"Town","has_contest":[true]},{"name":"Far\nFarm","has_contest":[false]}]`

const good_ballot = `{"style":0,"marks":[[true,true]]}`

// Each way for a ballot to be wrong, and what's said after its number.
const bad_ballots = [
  (`{"style":2,"marks":[[false,false]]}`, " has style 2, but the file's styles go from 0 to 1"),
  (`{"style":0,"marks":[]}`, " has marks for 0 contests, but the election has 1"),
  (`{"style":0,"marks":[[true,false],[]]}`, " has marks for 2 contests, but the election has 1"),
  (`{"style":0,"marks":[[true]]}`, " has 1 place to mark in Lord Mayor, which has 2 candidates"),
  (
    `{"style":1,"marks":[[false,true]]}`,
    " has a mark in Lord Mayor, which its style Far Farm doesn't have",
  ),
  (`{"style":-1,"marks":[[true,false]]}`, `: "style": must be at least 0, and not too large`),
  (`{"style":0}`, `: "marks": is needed`),
  (`{"style":0,"marks":[[1,0]]}`, `: "marks[0][0]": must be true or false`),
  (`{"style":0,"style":0,"marks":[[true,false]]}`, `: "style": appears twice`),
  (
    `{"style":0,"marks":[[true,false]],"note":1}`,
    `: "note": isn't known to this version of the program, so a newer one may have saved it`,
  ),
  (`7`, ": must be an object"),
]

test "whatever is wrong with some ballots, the first is named with its fault" with scenarios {
  (first, later) = (each(bad_ballots), each(bad_ballots))
  good = List.filled(each(0, 2), good_ballot)
  with_program(() => {
    expect refusal_of(file_with(good + [first.0, good_ballot, later.0]))
      == "ballot {good.size + 1}{first.1}"
  })
}

test "a ballot isn't blamed for a fault in the styles" with scenarios {
  with_program(() => {
    expect refusal_of(file_with([good_ballot], "[]")) == "it has no ballot style"
    expect refusal_of(file_with([good_ballot], `[{"name":"Town","has_contest":[]}]`))
      == "style Town says yes or no to 0 contests, but the election has 1"
  })
}

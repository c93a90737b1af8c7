// These tests check that the real main saves the deck, or else keeps it in an unsaved copy.
import json
import server/scenarios {
  HostProcess, becomes_true, read_file, remove_file, run_command, set_disk_fault, wait, write_file,
}
import ./deck { Deck }
import ./testing/decks { sample_with, three_ballots, town }
import ./testing/keys { ctrl_c, down }
import ./testing/program {
  file_names, launch, launch_with, press, quit, saved_marks, screen, with_program,
}

test "the deck is saved at a quit, and is there at the next start" with scenarios {
  with_program(() => {
    first = launch("")
    first.type_text("n ")
    expect quit(first) == 0 and saved_marks("ballot-deck.json") == ["A"]
    press(launch(""), "", "[X]")
  })
}

test "just looking makes no file" with scenarios {
  with_program(() => expect quit(launch()) == 0 and read_file("deck.json") is none)
}

test "changes are saved without quitting" with scenarios {
  with_program(() => {
    program = launch()
    press(program, "n ", "[X]")
    wait(1s)
    program.signal(:kill)
    expect saved_marks() == ["A"]
  })
}

test "of two copies that change one file at once, one saves and the other says so" with scenarios {
  with_program(() => {
    copies = [launch(), launch()]
    copies[0].type_text("n q")
    copies[1].type_text("nn q")
    codes = [copies[0].wait_for_exit(10s), copies[1].wait_for_exit(10s)]
    expect codes == [0, 1] or codes == [1, 0]
    expect saved_marks() == if codes[0] == 0 { ["A"] } else { ["", "A"] }
    expect saved_marks("deck.json.unsaved") == if codes[0] == 0 { ["", "A"] } else { ["A"] }
  })
}

test "a copy that's stopped in the middle of a save doesn't freeze another" with scenarios {
  with_program(() => {
    (stopped, program) = (launch(), launch())
    set_disk_fault(:slow(2s))
    press(stopped, "n", "Ballot 1 of 1")
    wait(1s)
    stopped.signal(:stop)
    set_disk_fault(:ok)

    press(program, "n", "Not saved")
    press(program, " ", "[X]")
    expect quit(program) == 1 and saved_marks("deck.json.unsaved") == ["A"]
  })
}

test "a full disk is reported, and the deck is saved once there's room" with scenarios {
  with_program(() => {
    program = launch()
    set_disk_fault(:full)
    press(program, "n ", "Not saved")
    set_disk_fault(:ok)
    expect becomes_true(2s, () => not screen(program).contains("Not saved"))
    expect saved_marks() == ["A"]
  })
}

test "an undo is saved too, even back to the deck that was opened" with scenarios {
  with_program(() => {
    program = launch()
    press(program, "n ", "[X]")
    wait(1s)
    expect saved_marks() == ["A"]
    program.type_text("uu")
    expect quit(program) == 0 and saved_marks().is_empty()
  })
}

test "a deck that can't be saved is kept in a copy at the end" with scenarios {
  with_program(() => {
    program = launch()
    write_file("deck.json", "someone else's")
    press(program, "n ", "Not saved")
    expect quit(program) == 1 and read_file("deck.json") == "someone else's"
    expect saved_marks("deck.json.unsaved") == ["A"]
  })
}

test "a deck that's overwritten after its last save is kept in a copy at the end" with scenarios {
  with_program(() => {
    program = launch()
    press(program, "n ", "[X]")
    wait(1s)
    write_file("deck.json", "someone else's")
    expect quit(program) == 1 and read_file("deck.json") == "someone else's"
    expect saved_marks("deck.json.unsaved") == ["A"]
  })
}

test "a deck that can't be copied either is printed" with scenarios {
  with_program(() => {
    program = launch()
    set_disk_fault(:full)
    press(program, "n ", "Not saved")
    expect quit(program) == 1 and file_names().is_empty()
    expect program.terminal_output().contains(json.encode(sample_with([(town, "A")])))
    expect program.terminal_output().contains("it's printed above")
  })
}

test "copies of the program that can't save, and end at once, each keep their work" with scenarios {
  with_program(() => {
    copies = [launch(), launch(), launch()]
    write_file("deck.json", "someone else's")
    if each(true, false) { set_disk_fault(:slow(200ms)) }
    for index, program in copies { program.type_text("{"n".repeat(index + 1)}q") }
    for program in copies { expect program.wait_for_exit(60s) == 1 }
    expect file_names()[1..].map(name => saved_marks(name).size).sorted() == [1, 2, 3]
  })
}

const older_deck = json.encode(three_ballots())

test "an unsaved copy is named even if the deck is missing or refused" with scenarios {
  reminder = "deck.json.unsaved holds work that couldn't be saved."
  with_program(() => {
    write_file("deck.json.unsaved", older_deck)
    expect screen(launch()).contains(reminder)
    write_file("deck.json", "someone else's")
    result = run_command("deck.json")
    expect result.exit_code == 1 and result.stderr.contains(reminder)
  })
}

test "an unsaved copy is named until the first key" with scenarios {
  with_program(() => {
    write_file("deck.json.unsaved", older_deck)
    program = launch_with(three_ballots())
    wait(2s)
    expect screen(program).contains("deck.json.unsaved holds work that couldn't be saved.")
    program.type_text(down)
    wait(100ms)
    expect not screen(program).contains("deck.json.unsaved")
  })
}

// Adds blank ballots to the older deck and lets them be saved. Then another program puts it back.
fn with_work_overwritten(keys: Str) -> HostProcess {
  program = launch_with(three_ballots())
  press(program, keys, "of {3 + keys.size}, style")
  wait(1s)
  write_file("deck.json", older_deck)
  program
}

test "work that's overwritten is kept beside the deck, even if the window closes" with scenarios {
  with_program(() => {
    closed = with_work_overwritten("nn")
    closed.signal(:hup)
    expect closed.wait_for_exit(10s) is not none
    expect read_file("deck.json") == older_deck and saved_marks("deck.json.unsaved").size == 5
    kept = read_file("deck.json.unsaved")
    _ = launch("deck.json.unsaved", showing: "Ballot 1 of 5")

    looking = launch(showing: "deck.json.unsaved holds work that couldn't be saved.")
    expect quit(looking) == 0
    expect read_file("deck.json") == older_deck and read_file("deck.json.unsaved") == kept

    program = with_work_overwritten("n")
    expect quit(program) == 1 and not program.terminal_output().contains(`"marks"`)
    expect program.terminal_output().contains("deck.json.unsaved-2")
    expect saved_marks("deck.json.unsaved-2").size == 4 and read_file("deck.json.unsaved") == kept
  })
}

type Event = add_ballot | pause | overwrite | delete

// Each way to end a run, with its exit code if the deck is in its file, and if it isn't.
table Ending | saved: Int | unsaved: Int {
  quit       | 0          | 1
  interrupt  | 130        | 1
  hang_up    | 129        | 129
}

fn end_run(program: HostProcess, ending: Ending) -> Int? {
  match ending {
    :quit => program.type_text("q")
    :interrupt => program.type_text(ctrl_c)
    :hang_up => program.signal(:hup)
  }

  program.wait_for_exit(10s)
}

test "whatever happens to the file, and however a run ends, the work is on disk" with scenarios {
  ending = each(Ending.all)
  events = [each(Event.all), each(Event.all), each(Event.all), each(Event.all)]
  with_program(() => {
    program = launch()
    var deck = Deck.sample(), is_overwritten = false
    for event in events {
      match event {
        :add_ballot => {
          deck.add_ballot(deck.blank_ballot(0))
          press(program, "n", "of {deck.ballots.size}, style")
        }
        :pause => wait(1s)
        :overwrite => write_file("deck.json", "someone else's")
        :delete => remove_file("deck.json")
      }

      if event is :overwrite | :delete { is_overwritten = event is :overwrite }
    }

    has_work = not deck.ballots.is_empty()
    needs_copy = has_work and is_overwritten
    expect end_run(program, ending) == if needs_copy { ending.unsaved } else { ending.saved }
    expect read_file("deck.json.unsaved") == if needs_copy { json.encode(deck) } else { none }
    expect program.terminal_output().contains("deck.json.unsaved") == needs_copy
    expect not program.terminal_output().contains(json.encode(deck))
    expect read_file("deck.json")
      == if is_overwritten { "someone else's" } else if has_work { json.encode(deck) } else { none }
    expect file_names().all(name => name == "deck.json" or name == "deck.json.unsaved")
  })
}

// These tests press x in the real main, on a simulated machine.
import file_details
import json
import server/scenarios { main_host, read_file, set_disk_fault, wait, write_file }
import ./deck { Name }
import ./testing/decks {
  full_south_deck, position_of, three_ballots, weak_south_deck, weak_south_list,
}
import ./testing/keys { down, end }
import ./testing/program {
  file_names, launch, launch_with, press, quit, saved_marks, screen, with_program,
}

fn list() -> Text { read_file("deck.txt") else panic("there's no list") }

test "x is in the help, and writes the list" with scenarios {
  with_program(() => {
    program = launch_with(weak_south_deck())
    expect screen(program).contains("x write list") and screen(program).contains("q quit")
    press(program, "x", "Wrote deck.txt.")
    expect list() == weak_south_list
    press(program, "u", "There's nothing to undo.")
    expect quit(program) == 0 and read_file("deck.json") == json.encode(weak_south_deck())
  })
}

// Ada and Ben now tie, and South has no vote for Ben and still no ballot with too many marks.
const five_ballots = weak_south_list
  .replace("6 ballots (2 blind spots)", "5 ballots (4 blind spots)")
  .replace("Ballot 6, style South\n  Mayor: Ben\n\n", "")
  .replace("Ben (Mayor): 3", "Ben (Mayor): 2")

test "the list is replaced at once, and then stays until the next x" with scenarios {
  with_program(() => {
    program = launch_with(weak_south_deck())
    press(program, "x", "Wrote deck.txt.")
    press(program, "{end}dx", "Ballot 5 of 5")
    expect list() == five_ballots
    press(program, "u", "Ballot 6 of 6")
    wait(2s)
    expect list() == five_ballots
    press(program, "x", "Wrote deck.txt.")
    expect list() == weak_south_list
  })
}

test "keys that come right after x don't get into the list" with scenarios {
  with_program(() => {
    program = launch_with(weak_south_deck())
    program.type_text("{end}dxun q")
    expect program.wait_for_exit(10s) == 0 and list() == five_ballots
  })
}

test "x leaves a PASS as it is, and does nothing on the other pages" with scenarios {
  with_program(() => {
    program = launch_with(full_south_deck())
    press(program, "rxsxpxexmx2\r4\r", "PASS")
    expect read_file("deck.txt") is none
    press(program, "bx", "Wrote deck.txt.")
    expect list().starts_with("Marking list for 8 ballots\n")
    press(program, "m", "PASS")
  })
}

test "x doesn't end a row of style changes" with scenarios {
  with_program(() => {
    program = launch()
    program.type_text("n{down.repeat(3)} ttxt")
    expect quit(program) == 0 and saved_marks() == ["D"]
  })
}

test "a name that's too long for the screen is whole in the list" with scenarios {
  name: Name = "A".repeat(90)
  var deck = weak_south_deck()
  deck.rename_candidate(position_of(deck, 'A'), name)
  with_program(() => {
    press(launch_with(deck), "x", "Wrote deck.txt.")
    expect list() == weak_south_list.replace("Ada", name)
  })
}

test "the list is named after the deck" with scenarios {
  with_program(() => {
    press(launch_with(weak_south_deck(), "decks/nov.2027.json"), "x", "Wrote nov.2027.txt.")
    press(launch_with(weak_south_deck(), "old.decks/north"), "x", "Wrote north.txt.")
    press(launch(""), "nx", "Wrote ballot-deck.txt.")
    expect file_names().filter(name => name.ends_with(".txt"))
      == ["ballot-deck.txt", "decks/nov.2027.txt", "old.decks/north.txt"]
  })
}

test "a run on every page writes only the deck and its list" with scenarios {
  folder = each("", "decks/")
  with_program(() => {
    program = launch_with(weak_south_deck(), "{folder}deck.json")
    for keys in ["n", "x", "rsp\r", "x", "m1\r", "e\rs\r", "u"] {
      program.type_text(keys)
      wait(1s)
    }

    expect quit(program) == 0 and file_names() == ["{folder}deck.json", "{folder}deck.txt"]
  })
}

test "if the list can't be written, the screen says why and the tester works on" with scenarios {
  with_program(() => {
    write_file("deck.txt/inside", "kept")
    program = launch_with(weak_south_deck())
    press(program, "x", "List not written: it's a folder")
    program.type_text(" ")
    wait(1s)
    expect saved_marks()[0] == ""
    expect quit(program) == 0 and read_file("deck.txt/inside") == "kept"
  })
}

const not_a_list = "List not written: it would replace a file that isn't a marking list"

test "x leaves a damaged deck or the tester's notes alone" with scenarios {
  saved = json.encode(three_ballots())
  contents =
    each(copy saved[..saved.size - 3], saved.replace(`"style":0`, `"style":7`), "my own notes")
  with_program(() => {
    write_file("deck.txt", contents)
    press(launch_with(three_ballots()), "x", not_a_list)
    expect read_file("deck.txt") == contents and read_file("deck.json") == saved
  })
}

test "x leaves a file that the list's name links to alone" with scenarios {
  with_program(() => {
    write_file("precious.csv", "other")
    main_host().run_function(() => file_details.make_symlink("precious.csv", "deck.txt"))
    press(launch_with(three_ballots()), "x", not_a_list)
    expect read_file("precious.csv") == "other"
  })
}

test "x replaces an empty file or an older list" with scenarios {
  contents = each("", five_ballots)
  with_program(() => {
    write_file("deck.txt", contents)
    press(launch_with(weak_south_deck()), "x", "Wrote deck.txt.")
    expect list() == weak_south_list
  })
}

test "a full disk leaves the older list whole" with scenarios {
  with_program(() => {
    program = launch_with(weak_south_deck())
    press(program, "x", "Wrote deck.txt.")
    set_disk_fault(:full)
    press(program, "{end}dx", "List not written:")
    set_disk_fault(:ok)
    wait(2s)
    expect list() == weak_south_list
  })
}

test "a deck that can't be saved is still listed" with scenarios {
  with_program(() => {
    program = launch_with(weak_south_deck())
    write_file("deck.json", "someone else's")
    press(program, "{end}dx", "Wrote deck.txt.")
    expect list() == five_ballots and screen(program).contains("Not saved")
  })
}

test "with no ballots, nothing is written" with scenarios {
  with_program(() => {
    before = file_names()
    program = launch()
    press(program, "x", "There are no ballots to list.")
    expect quit(program) == 0 and file_names() == before
  })
}

type Alias = same_name | list_is_link | deck_is_link | other_case

test "a new deck that shares the list's file is saved, and the list is refused" with scenarios {
  alias = each(Alias.all)
  path = match alias {
    :same_name => "deck.txt"
    :other_case => "deck.TXT"
    else => "deck.json"
  }

  with_program(() => {
    main_host().run_function(() => {
      if alias is :list_is_link { file_details.make_symlink("deck.json", "deck.txt") }
      if alias is :deck_is_link { file_details.make_symlink("deck.txt", "deck.json") }
    })

    main_host().edit_disk(disk => disk.ignores_case = alias is :other_case)
    program = launch(path)
    press(program, "n x", "List not written: it would replace a deck")
    expect quit(program) == 0
    press(launch(path), "", "[X]")
  })
}

test "two copies that list at once leave one whole list" with scenarios {
  with_program(() => {
    copies = [launch_with(weak_south_deck()), launch_with(weak_south_deck(), "deck.other")]
    copies[0].type_text("xq")
    copies[1].type_text("{end}dxq")
    expect copies[0].wait_for_exit(10s) == 0 and copies[1].wait_for_exit(10s) == 0
    expect list() == weak_south_list or list() == five_ballots
  })
}

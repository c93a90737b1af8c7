// These tests type totals into the real main while a marking list lies beside the deck.
import file_details
import server/scenarios { HostProcess, main_host, read_file, remove_file, wait, write_file }
import ./testing/decks { list_for, three_ballots, town, with_ballots }
import ./testing/keys { backspace, home, up }
import ./testing/program { launch, launch_with, press, quit, screen, with_program }

const warning = "deck.txt is out of date. Write it again, and mark the ballots from it."
const feed_again = "These totals may be from an old list. Feed the deck again, and press n."
const no_pass = "Every total matches, but that isn't a pass."
const pass = "PASS: every total matches."

// Types the keys, and returns what the machine's page says above its totals.
fn messages(program: HostProcess, keys: Str) -> List<Text> {
  program.type_text(keys)
  wait(100ms)
  lines = screen(program).lines().map(line => copy line)
  copy lines[2..lines.find_where(line => line.contains("Expected")) else panic("no totals")]
}

test "a machine isn't passed from an old list, in this run or the next" with scenarios {
  with_program(() => {
    first = launch_with(three_ballots())
    expect messages(first, "xp\rm") == ["Type in the machine's totals: 2 to go.", warning]
    expect messages(first, "1\r2\r") == [no_pass, warning]
    expect messages(first, "n2\r3\r") == ["FAIL: 2 totals differ.", warning]
    expect quit(first) == 0

    second = launch(showing: "Ballot 1 of 4")
    expect messages(second, "m1\r2\r") == [no_pass, warning]
    expect messages(second, "bxm") == [no_pass, feed_again]
    expect messages(second, "{home}1\r2\r") == [no_pass, feed_again]
    expect messages(second, "n1\r2\r") == [pass]
  })
}

test "totals from an old list stop a pass until every one of them is erased" with scenarios {
  with_program(() => {
    program = launch_with(three_ballots())
    expect messages(program, "xp\rm1\r2bxm") == [no_pass, feed_again]
    expect messages(program, "{backspace}2") == [no_pass, feed_again]
    expect messages(program, "{backspace}{up}{backspace}1\r2") == [pass]
  })
}

test "even a Backspace that erases nothing stops a pass, under the warning" with scenarios {
  with_program(() => {
    program = launch_with(three_ballots())
    _ = messages(program, "p\rxm1\rbnxum{backspace}")
    expect messages(program, "bxm2") == [no_pass, feed_again]
  })
}

test "with no ballots, a list is out of date, and x leaves it alone" with scenarios {
  with_program(() => {
    program = launch_with(three_ballots())
    expect messages(program, "xdddm") == ["Type in the machine's totals: 2 to go.", warning]
    press(program, "bx", "There are no ballots to list.")
    expect read_file("deck.txt") == list_for(three_ballots())
  })
}

test "with no list, or one that's right again, a machine passes" with scenarios {
  with_program(() => {
    program = launch_with(three_ballots())
    expect messages(program, "p\rm1\r2\r") == [pass]
    write_file("deck.txt", "my own notes")
    expect messages(program, "mn1\r2\r") == [pass]
    remove_file("deck.txt")
    expect messages(program, "nbxnum1\r2\r") == [pass]
  })
}

// What may happen to the list. The keys end on the machine's page, with the deck as it was.
table Event       | keys: Str {
  reopen          | "m"
  write_list      | "bxm"
  list_other_deck | "bnxu\t\t\t\t"
  put_old_list    | ""
  put_right_list  | ""
  put_notes       | ""
  delete          | ""
}

test "right totals pass unless one was typed beside an old list, or a warning" with scenarios {
  deck = with_ballots(three_ballots(), [(town, "AB")])
  right = list_for(deck)
  steps = [(each(Event.all), "1\r"), (each(Event.all), "23"), (each(Event.all), backspace)]
  with_program(() => {
    program = launch_with(deck)
    _ = messages(program, "m")
    var may_pass = true
    for (event, digits) in steps {
      if event is :put_old_list {
        write_file("deck.txt", right.replace("Ada; Ben", "Ben; Ada"))
      }

      if event is :put_right_list { write_file("deck.txt", right) }
      if event is :put_notes { write_file("deck.txt", "Marking list to do") }
      if event is :delete { remove_file("deck.txt") }

      is_warned = messages(program, event.keys).has(warning)
      is_old = read_file("deck.txt") is some(found)
        and found.starts_with("Marking list for ")
        and found != right
      if not event.keys.is_empty() { expect is_warned == is_old }
      if is_old or is_warned { may_pass = false }
      expect messages(program, digits).has(warning) == (is_old or is_warned)
    }

    expect messages(program, "bxm") == if may_pass { [pass] } else { [no_pass, feed_again] }
  })
}

test "a list that another copy puts back stops a pass, even on a page that's open" with scenarios {
  with_program(() => {
    (idle, program) = (launch_with(three_ballots()), launch_with(three_ballots()))
    expect messages(program, "p\rxm1\r") == ["Type in the machine's totals: 1 to go."]
    press(idle, "x", "Wrote deck.txt.")
    expect messages(program, "2\r") == [no_pass, warning]
  })
}

test "totals that were typed before the list went out of date still pass" with scenarios {
  with_program(() => {
    expect messages(launch_with(three_ballots()), "p\rxm1\r2\rbnxum") == [pass, warning]
  })
}

test "a list that can't be read stops a pass" with scenarios {
  with_program(() => {
    program = launch_with(three_ballots())
    press(program, "xp\r", "Added")
    main_host().edit_disk(disk => disk.denied = ["deck.txt"])
    expect messages(program, "m1\r2\r")
      == [no_pass, "deck.txt can't be read, so it may be out of date: access is denied"]
  })
}

test "a folder, or a link that leads nowhere, isn't a list" with scenarios {
  target: Path = each("folder", "missing", "deck.txt")
  with_program(() => {
    write_file("folder/inside", "")
    main_host().run_function(() => file_details.make_symlink(target, "deck.txt"))
    expect messages(launch_with(three_ballots()), "p\rm1\r2\r") == [pass]
  })
}

test "the warning is whole after a long name, and is given with no candidates too" with scenarios {
  with_program(() => {
    program = launch_with(three_ballots(), "the-general-election-of-2027.json")
    expect messages(program, "xnm")[1..].join(" ")
      == warning.replace("deck.txt", "the-general-election-of-2027.txt")
    press(program, "edm", "The election has no candidates.")
    expect screen(program).contains("is out of date.")
  })
}

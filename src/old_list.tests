// These tests type totals into the real main while a marking list lies beside the deck.
import server/scenarios { HostProcess, remove_file, start_command, wait, write_file }
import ./helpers { three_ballots }
import ./listing { launch_with }
import ./saving { press, quit, screen, with_program }

const warning = "y.txt is out of date. Write it again, and mark the ballots from it."
const feed_again = "These totals may be from an old list. Feed the deck again, and press n."
const no_pass = "Every total matches, but that isn't a pass."
const pass = "PASS: every total matches."

// Types the keys, and returns what the machine's page says above its totals.
fn messages(program: HostProcess, keys: Str) -> List<Text> {
  program.type_text(keys)
  wait(100ms)
  lines = screen(program).lines().map(line => copy line)
  copy lines[2..lines.find_where(line => line.contains("Expected")) else panic("no totals")]
}

test "a machine isn't passed from an old list, in this run or the next" with scenarios {
  with_program(() => {
    first = launch_with(three_ballots())
    expect messages(first, "xp\rm") == ["Type in the machine's totals: 2 to go.", warning]
    expect messages(first, "1\r2\r") == [no_pass, warning]
    expect messages(first, "n2\r3\r") == ["FAIL: 2 totals differ.", warning]
    expect quit(first) == 0

    second = start_command("y.json", has_terminal: true)
    press(second, "", "Ballot 1 of 4")
    expect messages(second, "m1\r2\r") == [no_pass, warning]
    expect messages(second, "bxm") == [no_pass, feed_again]
    expect messages(second, "\x1b[H1\r2\r") == [no_pass, feed_again]
    expect messages(second, "n1\r2\r") == [pass]
  })
}

test "with no list, or one that's right again, a machine passes" with scenarios {
  with_program(() => {
    program = launch_with(three_ballots())
    expect messages(program, "p\rm1\r2\r") == [pass]
    write_file("y.txt", "my own notes")
    expect messages(program, "mn1\r2\r") == [pass]
    remove_file("y.txt")
    expect messages(program, "nbxnum1\r2\r") == [pass]
  })
}

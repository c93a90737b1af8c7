// The example in README.md, in the real main. If this has to change, so does that.
import server/scenarios { read_file }
import ./testing/program { launch, press, quit, with_program }

test "the README's example goes from a new deck to a pass" with scenarios {
  with_program(() => {
    program = launch("my-deck.json")
    press(program, "n ", "[X]")
    press(program, "s", "Blind spots (45)")
    press(program, "p", "Proposed ballot 1 of 31")
    press(program, "\r", "Blind spots (0)")
    press(program, "x", "Wrote my-deck.txt.")
    expect read_file("my-deck.txt") is some(list)
      and list.starts_with("Marking list for 32 ballots\n")
    press(program, "m9\r3\r6\r11\r8\r2\r4\r1\r10\r5\r7\r", "PASS: every total matches.")
    press(program, "n", "11 to go")
    expect quit(program) == 0
  })
}

import ./deck { Deck }
import ./machine { Setup }
import ./report
import ./testing/decks { completed }

const three_lines = [
  Line { position: Position { contest: 0, candidate: 0 }, total: 0 },
  Line { position: Position { contest: 0, candidate: 1 }, total: 2 },
  Line { position: Position { contest: 0, candidate: 2 }, total: 5 },
]

expect verdict(three_lines, [0, 2, 5]) == :matches
expect verdict(three_lines, [none, 2, 5]) == :incomplete(1)
expect verdict(three_lines, [none, 5, 2]) == :differs(2)
expect suspect(three_lines, [0, 3, 5], 1) is none
expect suspect(three_lines, [0, none, 5], 1) is none
expect next_wrong(three_lines, [1, 2, 6], 0) == 2
expect next_wrong(three_lines, [1, 3, none], 1) == 0
expect next_wrong(three_lines, [0, 3, 5], 1) == 1
expect next_wrong(three_lines, [none, 2, none], each(0..3)) is none

fn suspects_for(setup: Setup) -> List<Suspect> {
  deck = completed(Deck.sample())
  expected = report.expected_report(deck)
  typed: List<Size?> = machine.count(deck, setup).map(total => Size.of(total))
  expect verdict(expected, typed) is :differs(_)
  List.filled_by(typed.size, index => suspect(expected, typed, index)).filter_map(found => found)
}

test "with a complete deck, every wrong machine fails, and a wrong position is named" {
  for setup in machine.mistakes(completed(Deck.sample())) {
    suspects = suspects_for(setup)
    match setup {
      :swapped(a, b) => expect suspects == [:swapped_with(b), :swapped_with(a)]
      :ignoring(_) => expect suspects == [:ignored]
      :doubling(_) => expect suspects == [:double_counted]
      :crossed(_, _) | :allowing(_, _) | :on_style(_, _) | :correct => {}
    }
  }
}

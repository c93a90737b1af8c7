// The rows of a table that follows the ballot paper, and which of them fit on the screen.
import ../deck { Deck, Position }

pub const rows_per_page = 10

pub type Row = contest(Size) | candidate(Position)

pub fn rows_of(deck: Deck) -> List<Row> {
  var rows = List<Row>()
  for contest in 0..deck.contests.size {
    rows.push(:contest(contest))
    for candidate in 0..deck.contests[contest].candidates.size {
      rows.push(:candidate(Position { contest, candidate }))
    }
  }

  rows
}

// Returns the range of `count` items to show in `room`, with `selected` near its middle.
pub fn window(count: Size, room: Int, selected: Size) -> (Int, Int) {
  shown = room.clamp(0, count)
  first = (selected - shown / 2).clamp(0, count - shown)
  (first, first + shown)
}

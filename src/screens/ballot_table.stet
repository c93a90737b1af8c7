// A table with a column for each ballot, and a row for each contest and each candidate.
import unicode
import extra/term_ui as ui
import extra/tui { Frame, Style }
import ../app { Cursor }
import ../deck { Ballot, Deck, Position, fits }
import ../names { candidate_name, contest_title, style_heading_width, style_headings }
import ../report
import ./look
import ./rows { Row, rows_of, rows_per_page, window }

const cell_width = style_heading_width + 1
const header_rows = 2

// Draws the ballots, numbered from `first_number`, and returns where the keys moved the cursor.
pub fn show(deck: Deck, ballots: [Frozen<Ballot>], first_number: Int, cursor: Cursor) -> Cursor {
  ui.canvas((edit frame) => draw(edit frame, deck, ballots, first_number, cursor))

  var right = 0, down = 0
  if ui.is_pressed(:left) { right = -1 }
  if ui.is_pressed(:right) { right = 1 }
  if ui.is_pressed(:home) { right = -ballots.size }
  if ui.is_pressed(:end) { right = ballots.size }
  if ui.is_pressed(:up) { down = -1 }
  if ui.is_pressed(:down) { down = 1 }
  if ui.is_pressed(:page_up) { down = -rows_per_page }
  if ui.is_pressed(:page_down) { down = rows_per_page }
  cursor.moved(right, down, ballots.size, deck.positions().size)
}

fn draw(
  edit frame: Frame,
  deck: Deck,
  ballots: [Frozen<Ballot>],
  first_number: Int,
  cursor: Cursor,
) {
  rows = rows_of(deck)
  name_width =
    1 + look.column_width(rows.map(row => row_name(deck, row).0), frame.columns, at_least: 27)
  selected = deck.positions().get(cursor.row)
  selected_row = rows.find_where(row => row is :candidate(position) and selected == position)
  (top, bottom) = window(rows.size, frame.rows - header_rows, selected_row else 0)
  (left, right) = window(ballots.size, (frame.columns - name_width) / cell_width, cursor.ballot)

  frame.put(0, 0, "Ballot", look.heading)
  frame.put(0, 1, "Style", look.muted)
  for line, row in rows[top..bottom] {
    (name, style) = row_name(deck, row)
    frame.put(0, header_rows + line, unicode.truncate(name, name_width - 1), style)
  }

  // These arrows say where there's more of the table.
  if left > 0 { frame.put(name_width - 2, 0, "<", look.warning) }
  if right < ballots.size { frame.put(frame.columns - 1, 0, ">", look.warning) }
  if top > 0 { frame.put(name_width - 1, header_rows, "^", look.warning) }
  if bottom < rows.size { frame.put(name_width - 1, frame.rows - 1, "v", look.warning) }

  headings = style_headings(deck)
  for index in left..right {
    ballot = ballots[index].value
    column = name_width + (index - left) * cell_width
    number_style = if index == cursor.ballot { look.selected } else { look.heading }
    frame.put(column, 0, unicode.center("{first_number + index}", 3), number_style)
    frame.put(column, 1, unicode.center(headings[ballot.style], 3), look.muted)
    for line, row in rows[top..bottom] {
      (text, style) = cell(deck, ballot, row)
      is_selected = index == cursor.ballot and selected_row == top + line
      frame.put(column, header_rows + line, text, Style { ..style, reverse: is_selected })
    }
  }
}

fn row_name(deck: Deck, row: Row) -> (Text, Style) {
  match row {
    :contest(index) => (contest_title(deck.contests[index]), look.heading)
    :candidate(position) => ("  {candidate_name(deck, position)}", look.plain)
  }
}

fn cell(deck: Deck, ballot: Ballot, row: Row) -> (Str, Style) {
  // The tester copies this onto paper, so a mark is drawn whether or not it counts.
  claim if fits(ballot, deck.contests, deck.styles) { result.0 == cell_text(deck, ballot, row) }

  has_contest = deck.styles[ballot.style].has_contest
  match row {
    :contest(contest) if not has_contest[contest] => ("", look.plain)
    :contest(contest) => marking_label(report.marking(deck, ballot, contest))
    :candidate(position) if not has_contest[position.contest] => (" · ", look.muted)
    :candidate(position) if not ballot.is_marked(position) => ("[ ]", look.plain)
    :candidate(position) => {
      counts = report.marking(deck, ballot, position.contest) is :valid
      ("[X]", if counts { look.good } else { look.bad })
    }
  }
}

spec fn cell_text(deck: Deck, ballot: Ballot, row: Row) -> Str {
  contest = match row {
    :contest(contest) | :candidate(Position { contest, .. }) => contest
  }

  marks = ballot.marks.get(contest) else return ""
  is_in_style = deck.styles.get(ballot.style)?.has_contest.get(contest) == true
  match row {
    :candidate(position) if marks.get(position.candidate) == true => "[X]"
    :candidate(_) => if is_in_style { "[ ]" } else { " · " }
    :contest(_)
      if deck.contests.get(contest) is some(rules) and marks.count(mark => mark) > rules.vote_for =>
        "OVER"
    :contest(_) => if is_in_style and not marks.has(true) { "none" } else { "" }
  }
}

table marking_label(marking: report.Marking) -> (Str, Style) {
  :blank    => ("none", look.muted)
  :valid    => ("", look.plain)
  :too_many => ("OVER", look.bad)
}

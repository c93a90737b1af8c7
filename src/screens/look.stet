// The colors and column widths that the screens share.
import unicode
import extra/tui { Style }
import ../deck { Deck }
import ../names { candidate_name }

pub const plain = Style {}
pub const heading = Style { bold: true }
pub const muted = Style { dim: true }
pub const selected = Style { reverse: true }
pub const good = Style { color: :green, bold: true }
pub const warning = Style { color: :yellow, bold: true }
pub const bad = Style { color: :red, bold: true }

// The columns that a long name has to leave for the marks or the totals beside it.
const room_beside_names = 27

// Returns a width for a column of these names that cuts none, if the screen has room.
pub fn column_width(names: [Text], columns: Int, at_least: Int) -> Int {
  longest = names.map(name => unicode.display_width(name)).max() else 0
  max(min(longest, columns - room_beside_names), at_least)
}

// The columns of the pages that list candidates beside numbers.
pub fn name_width(deck: Deck, columns: Int) -> Int {
  column_width(deck.positions().map(at => candidate_name(deck, at)), columns, at_least: 24)
}

pub const number_width = 9

pub fn number_column(number: Int) -> Text { "{number}".pad_start(number_width) }

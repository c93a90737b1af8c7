// The styles and wording that the screens share.
import unicode
import extra/tui { Frame, Style }
import ../deck { Contest, Deck, Position, shown }

pub const plain = Style {}
pub const heading = Style { bold: true }
pub const muted = Style { dim: true }
pub const selected = Style { reverse: true }
pub const good = Style { color: :green, bold: true }
pub const warning = Style { color: :yellow, bold: true }
pub const bad = Style { color: :red, bold: true }

// The whole name as the screen draws it, so with nothing that a printer would take for a command.
pub fn as_drawn(name: Str) -> Text {
  // A frame's text has no trailing spaces, so the bar keeps the name's own.
  text = "{shown(name)}|"
  var frame = Frame.new((text.size, 1))
  frame.put(0, 0, text, plain)
  frame.text().cut_last('|').0
}

// Names read alike if this is the same for both. Nobody can see how an accent is written, or what a
// gap is made of.
pub fn reading(name: Str) -> Text { unicode.nfc(unicode.words(name).join(" ")) }

pub fn contest_title(contest: Contest) -> Text {
  "{shown(contest.name)} (vote for {contest.vote_for})"
}

pub fn full_name(deck: Deck, position: Position) -> Text {
  claim result.starts_with(shown(deck.contests[position.contest].candidates[position.candidate]))

  "{deck.candidate_name(position)} ({deck.contest_name(position.contest)})"
}

// The candidate's name, with their contest's if that's needed to tell who's meant.
pub fn unambiguous_name(deck: Deck, position: Position) -> Text {
  name = deck.candidate_name(position)
  own = reading(name)
  namesakes = deck.contests.sum(contest => contest.candidates.count(other => reading(other) == own))
  if namesakes > 1 { full_name(deck, position) } else { name }
}

// The columns that a long name has to leave for the marks or the totals beside it.
const room_beside_names = 27

// Returns a width for a column of these names that cuts none, if the screen has room.
pub fn column_width(names: [Text], columns: Int, at_least: Int) -> Int {
  longest = names.map(name => unicode.display_width(name)).max() else 0
  max(min(longest, columns - room_beside_names), at_least)
}

// The columns of the pages that list candidates beside numbers.
pub fn name_width(deck: Deck, columns: Int) -> Int {
  names = deck.positions().map(position => deck.candidate_name(position))
  column_width(names, columns, at_least: 24)
}

pub const number_width = 9

pub fn number_column(number: Int) -> Text { "{number}".pad_start(number_width) }

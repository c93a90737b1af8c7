// The rules for names. A deck keeps each name just as it was given, so never show one directly.
//
// - On the screen or in a message, use `candidate_name`, `contest_name` or `style_name`. With no
//   deck to hand, use `shown`.
// - If the tester has to know just who or what is meant, use `full_name`, `unambiguous_name` or
//   `style_title`. At the head of a ballot's column, use `style_headings`.
// - On paper, put any of those through `printable`. For a contest's candidates, use
//   `printable_rivals`.
// - To refuse a typed name, ask `clash`.
import unicode
import extra/tui { Frame, Style }
import ./deck { Contest, Deck, Position }

// Has a space for each tab or line break.
pub fn shown(name: Str) -> Text {
  var text = name.replace("\r\n", " ")
  for gap in ["\t", "\n", "\x0b", "\x0c", "\r", "\u{85}", "\u{2028}", "\u{2029}"] {
    text = text.replace(gap, " ")
  }

  text
}

// The whole name as the screen draws it, so with nothing that a printer would take for a command.
pub fn printable(name: Str) -> Text {
  // A frame's text has no trailing spaces, so the bar keeps the name's own.
  text = "{shown(name)}|"
  var frame = Frame.new((text.size, 1))
  frame.put(0, 0, text, Style {})
  frame.text().cut_last('|').0
}

// Whether a typed name is too like another of its kind. Unlike `reading`, this ignores capitals.
pub fn clash(typed: Str, other: Str) -> Bool { unicode.name_key(typed) == unicode.name_key(other) }

// Names read alike if this is the same for both. Nobody can see how an accent is written, or what a
// gap is made of. It's only for comparing, and is never shown.
fn reading(name: Str) -> Text { unicode.nfc(unicode.words(name).join(" ")) }

pub fn contest_name(deck: Deck, contest: Size) -> Text { shown(deck.contests[contest].name) }

pub fn contest_title(contest: Contest) -> Text {
  "{shown(contest.name)} (vote for {contest.vote_for})"
}

pub fn candidate_name(deck: Deck, position: Position) -> Text {
  shown(deck.contests[position.contest].candidates[position.candidate])
}

// The candidate's name, with their contest's.
pub fn full_name(deck: Deck, position: Position) -> Text {
  claim result.starts_with(shown(deck.contests[position.contest].candidates[position.candidate]))

  "{candidate_name(deck, position)} ({contest_name(deck, position.contest)})"
}

// The candidate's name, with their contest's if that's needed to tell who's meant.
pub fn unambiguous_name(deck: Deck, position: Position) -> Text {
  name = candidate_name(deck, position)
  own = reading(name)
  namesakes = deck.contests.sum(contest => contest.candidates.count(other => reading(other) == own))
  if namesakes > 1 { full_name(deck, position) } else { name }
}

// The contest's candidates, for a line that joins the marked ones with `separator`, or else says
// `blank`. The table tells rivals apart by their rows. Here they get numbers, if names wouldn't do.
pub fn printable_rivals(contest: Contest, separator: Str, blank: Str) -> List<Text> {
  rivals = contest.candidates.map(name => printable(name))
  if not can_be_misread(rivals, separator, blank) { return rivals }

  List.filled_by(rivals.size, index => "{number(index)} {rivals[index]}")
}

// Two different lines can only read alike if one choice, with its separator, begins another.
fn can_be_misread(rivals: [Text], separator: Str, blank: Str) -> Bool {
  choices = rivals.map(name => reading(name) + separator) + [blank + separator]
  choices.any(choice => choices.count(other => other.starts_with(choice)) > 1)
}

pub fn style_name(deck: Deck, style: Size) -> Text { shown(deck.styles[style].name) }

// The style's whole name, with its number if the ballots' columns are headed by those.
pub fn style_title(deck: Deck, style: Size) -> Text {
  name = style_name(deck, style)
  if short_style_names(deck) is none { "{number(style)} {name}" } else { name }
}

pub const style_heading_width = 4

// What heads a ballot's column, for each style.
pub fn style_headings(deck: Deck) -> List<Text> {
  short_style_names(deck) else List.filled_by(deck.styles.size, style => number(style))
}

// The styles' names, cut to fit a heading, or none if two would read alike there. A wide gap moves
// the cut, so names are compared both as they're drawn and with one space for each gap.
fn short_style_names(deck: Deck) -> List<Text>? {
  as_drawn = deck.styles.map(style => short_name(style.name))
  if some_read_alike(as_drawn) { return none }
  if some_read_alike(deck.styles.map(style => short_name(reading(style.name)))) { return none }

  as_drawn
}

fn short_name(name: Str) -> Text { unicode.truncate(shown(name), style_heading_width) }

fn some_read_alike(names: [Text]) -> Bool {
  Set.of(names.map(name => reading(name))).size < names.size
}

fn number(index: Size) -> Text { "#{index + 1}" }

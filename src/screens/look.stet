// The styles and wording that the screens share.
import extra/tui { Style }
import ../deck { Contest, Deck, Position }

pub const plain = Style {}
pub const heading = Style { bold: true }
pub const muted = Style { dim: true }
pub const selected = Style { reverse: true }
pub const good = Style { color: :green, bold: true }
pub const warning = Style { color: :yellow, bold: true }
pub const bad = Style { color: :red, bold: true }

pub fn contest_title(contest: Contest) -> Text { "{contest.name} (vote for {contest.vote_for})" }

pub fn full_name(deck: Deck, position: Position) -> Text {
  claim result.starts_with(deck.contests[position.contest].candidates[position.candidate])

  "{deck.candidate_name(position)} ({deck.contests[position.contest].name})"
}

// The columns of the pages that list candidates beside numbers.
pub const name_width = 24
pub const number_width = 9

pub fn number_column(number: Int) -> Text { "{number}".pad_start(number_width) }

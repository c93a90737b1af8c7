// The text that staff print, and mark the paper ballots from.
import ./deck { Deck }
import ./names { printable, printable_rivals, style_title }
import ./report { Line }

// A file that begins with this is a marking list.
pub const opening = "Marking list for "

const blank = "(leave blank)"
const too_many = " (too many, on purpose)"
const separator = "; "

// `totals` is the deck's expected report.
pub fn text(deck: Deck, totals: [Line], blind_spot_count: Size) -> Text {
  // A long list repeats each name many times, so they're worked out just once.
  styles = List.filled_by(deck.styles.size, style => printable(style_title(deck, style)))
  contests = deck.contests.map(contest => printable(contest.name))
  candidates = deck.contests.map(contest => printable_rivals(contest, separator, blank))

  var list = "{heading(deck.ballots.size, blind_spot_count)}\n"
  for index, ballot in deck.ballots {
    list.add("\nBallot {index + 1}, style {styles[ballot.style]}\n")
    for contest, marks in ballot.marks {
      if deck.styles[ballot.style].has_contest[contest] {
        choice = what_to_mark(candidates[contest], marks, deck.contests[contest].vote_for)
        list.add("  {contests[contest]}: {choice}\n")
      }
    }
  }

  list.add("\nExpected totals\n")
  for line in totals {
    at = line.position
    list.add("  {candidates[at.contest][at.candidate]} ({contests[at.contest]}): {line.total}\n")
  }

  list
}

fn heading(ballots: Size, blind_spots: Size) -> Text {
  title = "{opening}{ballots.with_noun("ballot")}"
  if blind_spots == 0 { title } else { "{title} ({blind_spots.with_noun("blind spot")})" }
}

fn what_to_mark(names: [Text], marks: [Bool], vote_for: Size) -> Text {
  // Every mark is listed, whether or not it counts.
  claim if not marks.has(true) {
    result == blank
  } else if marks.count(mark => mark) > vote_for {
    result.bytes == marked_names(names, marks).join(separator).bytes + too_many.bytes
  } else {
    result == marked_names(names, marks).join(separator)
  }

  var marked = List<Text>()
  for candidate, is_marked in marks {
    invariant marked == marked_names(names, marks[..candidate])
    invariant marked.size == marks[..candidate].count(mark => mark)

    if is_marked { marked.push(names[candidate]) }
  }

  if marked.is_empty() { return blank }
  if marked.size > vote_for { marked.join(separator) + too_many } else { marked.join(separator) }
}

spec fn marked_names(names: [Text], marks: [Bool]) -> [Text] {
  last = marks.last() else return []
  before = marked_names(names, marks[..marks.size - 1])
  if last and names.get(marks.size - 1) is some(name) { before + [name] } else { before }
}

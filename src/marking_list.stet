// The text that staff print, and mark the paper ballots from.
import ./app { App }
import ./deck { Contest, Deck }
import ./screens/ballot_table
import ./screens/look

// A file that begins with this is a marking list.
pub const opening = "Marking list for "

const blank = "(leave blank)"
const too_many = " (too many, on purpose)"
const separator = "; "

pub fn text(app: App) -> Text {
  deck = app.deck.value

  // A long list repeats each name many times, so they're worked out just once.
  styles =
    List.filled_by(deck.styles.size, style => look.as_drawn(ballot_table.style_title(deck, style)))
  contests = deck.contests.map(contest => look.as_drawn(contest.name))
  candidates = deck.contests.map(contest => candidate_names(contest))

  var list = "{heading(deck.ballots.size, app.blind_spots.value.size)}\n"
  for index, ballot in deck.ballots {
    list.add("\nBallot {index + 1}, style {styles[ballot.style]}\n")
    for contest, marks in ballot.marks {
      if deck.styles[ballot.style].has_contest[contest] {
        choice = what_to_mark(candidates[contest], marks, deck.contests[contest].vote_for)
        list.add("  {contests[contest]}: {choice}\n")
      }
    }
  }

  list.add("\nExpected totals\n")
  for line in app.report.value {
    at = line.position
    list.add("  {candidates[at.contest][at.candidate]} ({contests[at.contest]}): {line.total}\n")
  }

  list
}

fn heading(ballots: Size, blind_spots: Size) -> Text {
  title = "{opening}{ballots.with_noun("ballot")}"
  if blind_spots == 0 { title } else { "{title} ({blind_spots.with_noun("blind spot")})" }
}

// The table tells rivals apart by their rows. Here they get numbers, if their names wouldn't do.
fn candidate_names(contest: Contest) -> List<Text> {
  names = contest.candidates.map(name => look.as_drawn(name))
  if not can_be_misread(names) { return names }

  List.filled_by(names.size, index => "#{index + 1} {names[index]}")
}

// Two different lines can only read alike if one choice, with its separator, begins another.
fn can_be_misread(names: [Text]) -> Bool {
  choices = names.map(name => look.reading(name) + separator) + [blank + separator]
  choices.any(choice => choices.count(other => other.starts_with(choice)) > 1)
}

fn what_to_mark(names: [Text], marks: [Bool], vote_for: Size) -> Text {
  // Every mark is listed, whether or not it counts.
  claim if not marks.has(true) {
    result == blank
  } else if marks.count(mark => mark) > vote_for {
    result.bytes == marked_names(names, marks).join(separator).bytes + too_many.bytes
  } else {
    result == marked_names(names, marks).join(separator)
  }

  var marked = List<Text>()
  for candidate, is_marked in marks {
    invariant marked == marked_names(names, marks[..candidate])
    invariant marked.size == marks[..candidate].count(mark => mark)

    if is_marked { marked.push(names[candidate]) }
  }

  if marked.is_empty() { return blank }
  if marked.size > vote_for { marked.join(separator) + too_many } else { marked.join(separator) }
}

spec fn marked_names(names: [Text], marks: [Bool]) -> [Text] {
  last = marks.last() else return []
  before = marked_names(names, marks[..marks.size - 1])
  if last and names.get(marks.size - 1) is some(name) { before + [name] } else { before }
}

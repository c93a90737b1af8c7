// The text that staff print, and mark the paper ballots from.
import ./app { App }
import ./deck { Contest, Deck, shown }
import ./screens/ballot_table

const blank = "(leave blank)"
const too_many = " (too many, on purpose)"
const separator = "; "

pub fn text(app: App) -> Text {
  deck = app.deck.value

  // A long list repeats each name many times, so they're worked out just once.
  styles = List.filled_by(deck.styles.size, style => ballot_table.style_title(deck, style))
  contests = deck.contests.map(contest => shown(contest.name))
  candidates = deck.contests.map(contest => candidate_names(contest))

  var list = "{heading(deck.ballots.size, app.blind_spots.value.size)}\n"
  for index, ballot in deck.ballots {
    list.add("\nBallot {index + 1}, style {styles[ballot.style]}\n")
    for contest, marks in ballot.marks {
      if deck.styles[ballot.style].has_contest[contest] {
        choice = what_to_mark(candidates[contest], marks, deck.contests[contest].vote_for)
        list.add("  {contests[contest]}: {choice}\n")
      }
    }
  }

  list.add("\nExpected totals\n")
  for line in app.report.value {
    at = line.position
    list.add("  {candidates[at.contest][at.candidate]} ({contests[at.contest]}): {line.total}\n")
  }

  list
}

fn heading(ballots: Size, blind_spots: Size) -> Text {
  title = "Marking list for {ballots.with_noun("ballot")}"
  if blind_spots == 0 { title } else { "{title} ({blind_spots.with_noun("blind spot")})" }
}

fn candidate_names(contest: Contest) -> List<Text> { contest.candidates.map(name => shown(name)) }

fn what_to_mark(names: [Text], marks: [Bool], vote_for: Size) -> Text {
  var marked = List<Text>()
  for candidate, is_marked in marks {
    if is_marked { marked.push(names[candidate]) }
  }

  if marked.is_empty() { return blank }
  if marked.size > vote_for { marked.join(separator) + too_many } else { marked.join(separator) }
}

// Works out what to correct in a file that was refused as a deck.
import json { Json, RawJson }
import system
import ./deck { Ballot, Contest, Style, fits }
import ./names { shown }

pub type FileFault { message: Text }

FileFault is Shown {
  fn text(self) -> LogLine { system.unquoted_line(@message) }
}

// A deck without its rules. The ballots are left unread, so that they can be read one at a time.
data Draft { contests: List<Contest>, styles: List<Style>, ballots: List<RawJson> }

Draft is Json

// Returns none if the fault is elsewhere, as in the file's syntax.
pub fn find(contents: [u8]) -> FileFault? {
  Draft { contests, styles, ballots } = json.decode<Draft>(contents) catch _ { return none }
  if styles.is_empty() { return FileFault { message: "it has no ballot style" } }

  for index, raw in ballots {
    ballot = json.decode_saved<Ballot>(raw.text()) catch e {
      place = if e.path.is_empty() { "" } else { "\"{e.path}\": " }
      return FileFault { message: "ballot {index + 1}: {place}{e.reason}" }
    }

    if ballot_fault(ballot, contests, styles) is some(fault) {
      return FileFault { message: "ballot {index + 1} {fault}" }
    }
  }

  style = try styles.first_where(style => style.has_contest.size != contests.size)
  listed = contest_count(style.has_contest.size, contests)
  FileFault { message: "style {shown(style.name)} says yes or no to {listed}" }
}

fn ballot_fault(ballot: Ballot, contests: [Contest], styles: [Style]) -> Text? {
  // It finds a fault in just the ballots that a deck refuses.
  claim if every style in styles { style.has_contest.size == contests.size } {
    (result is none) == fits(ballot, contests, styles)
  }

  style = styles.get(ballot.style)
    else return "has style {ballot.style}, but the file's styles go from 0 to {styles.size - 1}"
  if ballot.marks.size != contests.size {
    return "has marks for {contest_count(ballot.marks.size, contests)}"
  }

  for index, contest in contests {
    marks = ballot.marks[index]
    name = shown(contest.name)
    if marks.size != contest.candidates.size {
      candidates = contest.candidates.size.with_noun("candidate", "candidates")
      return "has {marks.size.with_noun("place", "places")} to mark in {name}, which has {candidates}"
    }

    if style.has_contest.get(index) == false and marks.has(true) {
      return "has a mark in {name}, which its style {shown(style.name)} doesn't have"
    }
  }

  none
}

fn contest_count(count: Size, contests: [Contest]) -> Text {
  "{count.with_noun("contest", "contests")}, but the election has {contests.size}"
}

// The report that a correctly set up machine would print for a deck.
import ./deck { Ballot, Deck, Position }

// How one ballot has marked one of its style's contests.
pub type Marking = blank | valid | too_many

pub fn marking(deck: Deck, ballot: Ballot, contest: Size) -> Marking {
  marks = ballot.mark_count(contest)
  if marks == 0 {
    :blank
  } else if marks <= deck.contests[contest].vote_for {
    :valid
  } else {
    :too_many
  }
}

// How many of the ballots that have this contest have marked it in this way.
pub fn count_marked(deck: Deck, contest: Size, how: Marking) -> Int {
  deck.ballots.count(ballot => {
    deck.styles[ballot.style].has_contest[contest] and marking(deck, ballot.value, contest) == how
  })
}

pub fn expected_total(deck: Deck, position: Position) -> Size {
  require deck.has_position(position)
  claim result == valid_votes(deck, deck.ballots, position)

  deck.ballots.count(ballot => {
    ballot.value.is_marked(position) and marking(deck, ballot.value, position.contest) is :valid
  })
}

pub data Line { position: Position, total: Size }

// Returns a line for each candidate, in the order of the ballot paper.
pub fn expected_report(deck: Deck) -> List<Line> {
  claim result.map(line => line.position) == deck.positions()
  claim every line in result { line.total == expected_total(deck, line.position) }
  claim has_every_total(result, deck)

  totals = expected_totals(deck)
  deck.positions().map(at => Line { position: at, total: totals[at.contest][at.candidate] })
}

// Returns each contest's totals. It reads each ballot just once, which is much quicker in a large
// deck than going through it for each candidate.
pub fn expected_totals(deck: Deck) -> List<List<Size>> {
  claim are_totals(result, deck, deck.ballots)

  var totals = deck.contests.map(contest => List.filled(contest.candidates.size, Size(0)))
  for done, ballot in deck.ballots {
    invariant are_totals(totals, deck, deck.ballots[..done])

    for contest, edit counts in totals {
      if marking(deck, ballot.value, contest) is :valid {
        add_marks(edit counts, ballot.marks[contest])
      }
    }
  }

  totals
}

fn add_marks(edit counts: List<Size>, marks: [Bool]) {
  claim counts.size == old counts.size
  claim every candidate, count in counts {
    count == (old counts)[candidate] + Int(marks[candidate])
  }

  for candidate, edit count in counts { count += Int(marks[candidate]) }
}

pub spec fn are_totals(totals: [List<Size>], deck: Deck, ballots: [Frozen<Ballot>]) -> Bool {
  totals.size == deck.contests.size and every contest, counts in totals {
    counts.size == deck.contests[contest].candidates.size and every candidate, count in counts {
      count == valid_votes(deck, ballots, Position { contest, candidate })
    }
  }
}

// Whether each candidate has just one line, with their valid votes, and there are no other lines.
pub spec fn has_every_total(lines: [Line], deck: Deck) -> Bool {
  every line in lines {
    deck.has_position(line.position)
      and line.total == valid_votes(deck, deck.ballots, line.position)
  }
    and every at: Position {
      if deck.has_position(at) {
        any line in lines { line.position == at }
      }
    }
    and every j in 0..lines.size {
      every i in 0..j { lines[i].position != lines[j].position }
    }
}

// How many of the ballots validly vote for a candidate of the deck's election.
pub spec fn valid_votes(deck: Deck, ballots: [Frozen<Ballot>], position: Position) -> Int {
  votes_within(ballots, position, limit_of(deck, position.contest))
}

pub spec fn limit_of(deck: Deck, contest: Int) -> Int {
  deck.contests.get(contest)?.vote_for else 0
}

pub spec fn votes_within(ballots: [Frozen<Ballot>], position: Position, limit: Int) -> Int {
  ballots.count(ballot => is_counted(ballot.value, position, limit))
}

// Whether the ballot marks the candidate, and has at most `limit` marks in that contest.
spec fn is_counted(ballot: Ballot, position: Position, limit: Int) -> Bool {
  marks = ballot.marks.get(position.contest) else return false
  marks.get(position.candidate) == true and marks.count(mark => mark) <= limit
}

// What one more ballot does to a total depends only on its marks in that candidate's contest. So a
// contest with too many marks adds nothing to its candidates, and leaves the others alone.
pub proof fn one_more_ballot(
  before: Deck,
  after: Deck,
  ballot: Frozen<Ballot>,
  position: Position,
) {
  require after.contests == before.contests and after.ballots == before.ballots + [ballot]
  require before.has_position(position)

  spec marks = ballot.marks[position.contest]
  spec added = expected_total(after, position) - expected_total(before, position)
  claim if marks.count(mark => mark) > before.contests[position.contest].vote_for {
    added == 0
  } else {
    added == if marks[position.candidate] { 1 } else { 0 }
  }
}

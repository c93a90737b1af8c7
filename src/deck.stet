// An election, and the stack of test ballots that's marked against it.
part election_edits

import json { Json }

// A name as it was given. src/names.stet says how to show one.
pub type Name = Text where not it.is_blank(), "can't be blank"

// How many candidates a voter may mark in one contest.
pub type VoteLimit = Size where it >= 1

pub data Contest { name: Name, vote_for: VoteLimit = 1, candidates: List<Name> = [] }

// A kind of ballot paper. `has_contest` has an entry for each contest of the election.
pub data Style { name: Name, has_contest: List<Bool> }

// A voting position, which is one candidate's place in one contest.
pub data Position { contest: Size, candidate: Size }

// `marks` has a list for each contest of the election, with an entry for each of its candidates.
pub data Ballot { style: Size, marks: List<List<Bool>> }

pub fn Ballot.is_marked(self, position: Position) -> Bool {
  @marks[position.contest][position.candidate]
}

pub fn Ballot.mark_count(self, contest: Size) -> Int { @marks[contest].count(mark => mark) }

// The ballots are frozen so that the versions of a deck that are kept for undo can share them.
pub type Deck {
  pub readonly contests: List<Contest>,
  pub readonly styles: List<Style>,
  pub readonly ballots: List<Frozen<Ballot>>,
}
  claim @styles.size >= 1
  claim every style in @styles { style.has_contest.size == @contests.size }
  claim every ballot in @ballots { fits(ballot.value, @contests, @styles) }

pub Deck is Json { is_saved = true }
pub Ballot is Json

// Whether the ballot has a place for each candidate, and no mark in a contest outside its style.
pub fn fits(ballot: Ballot, contests: [Contest], styles: [Style]) -> Bool {
  ballot.style < styles.size
    and styles[ballot.style].has_contest.size == contests.size
    and ballot.marks.size == contests.size
    and every contest in 0..contests.size {
      ballot.marks[contest].size == contests[contest].candidates.size
        and (styles[ballot.style].has_contest[contest] or not ballot.marks[contest].has(true))
    }
}

// An invented election, with no ballots yet.
pub fn Deck.sample() -> Deck {
  Deck {
    contests: [
      Contest { name: "Mayor", candidates: ["Ada Alder", "Ben Birch", "Cleo Cedar"] },
      Contest {
        name: "Council",
        vote_for: 2,
        candidates: ["Dev Dogwood", "Eva Elm", "Finn Fir", "Gia Ginkgo"],
      },
      Contest { name: "Harbor Warden", candidates: ["Hal Hazel", "Ida Ivy"] },
      Contest { name: "Farm Board", candidates: ["Jo Juniper", "Kit Kapok"] },
    ],
    styles: [
      Style { name: "Town", has_contest: [true, true, false, false] },
      Style { name: "Port", has_contest: [true, true, true, false] },
      Style { name: "Farm", has_contest: [true, false, false, true] },
    ],
    ballots: [],
  }
}

pub fn Deck.has_position(self, position: Position) -> Bool {
  position.contest < @contests.size
    and position.candidate < @contests[position.contest].candidates.size
}

// Every voting position, in the order of the ballot paper.
pub fn Deck.positions(self) -> List<Position> {
  claim every position: Position { result.has(position) == @has_position(position) }
  claim every j in 0..result.size {
    every i in 0..j {
      (result[i].contest, result[i].candidate) < (result[j].contest, result[j].candidate)
    }
  }

  var positions = List<Position>()
  for contest in 0..@contests.size {
    for candidate in 0..@contests[contest].candidates.size {
      invariant every at: Position {
        positions.has(at)
          == (@has_position(at) and (at.contest, at.candidate) < (contest, candidate))
      }

      positions.push(Position { contest, candidate })
    }
  }

  positions
}

// A contest that no style has can't be marked on any ballot.
pub fn Deck.is_on_a_style(self, contest: Size) -> Bool {
  @styles.any(style => style.has_contest[contest])
}

// Whether this style has the contest, and so does another.
pub fn Deck.shares(self, style: Size, contest: Size) -> Bool {
  @styles[style].has_contest[contest]
    and any index, other in @styles { index != style and other.has_contest[contest] }
}

// The same election, with only the ballots of this style.
pub fn Deck.of_style(self, style: Size) -> Deck {
  claim result.contests == @contests and result.styles == @styles
  claim result.ballots == with_style(@ballots, style)

  Deck {
    contests: @contests,
    styles: @styles,
    ballots: @ballots.filter(ballot => ballot.style == style),
  }
}

pub spec fn with_style(ballots: [Frozen<Ballot>], style: Int) -> [Frozen<Ballot>] {
  ballots.filter(ballot => ballot.style == style)
}

pub fn Deck.blank_ballot(self, style: Size) -> Ballot {
  require style < @styles.size
  claim result.style == style and fits(result, @contests, @styles)
  claim every marks in result.marks { not marks.has(true) }

  Ballot { style, marks: @contests.map(contest => List.filled(contest.candidates.size, false)) }
}

pub fn Deck.add_ballot(edit self, take ballot: Ballot) {
  require fits(ballot, @contests, @styles)

  @ballots.push(Frozen.of(ballot))
}

pub fn Deck.add_ballots(edit self, ballots: [Frozen<Ballot>]) {
  require ballots.all(ballot => fits(ballot.value, @contests, @styles))

  @ballots.extend(ballots)
}

pub fn Deck.remove_ballot(edit self, index: Size) { _ = @ballots.remove(index) }

// Makes or erases a mark. Returns false if the contest isn't in the ballot's style.
pub fn Deck.toggle_mark(edit self, index: Size, position: Position) -> Bool {
  var ballot = copy @ballots[index].value
  if not @styles[ballot.style].has_contest[position.contest] { return false }

  ballot.marks[position.contest][position.candidate] = not ballot.is_marked(position)
  @ballots[index] = Frozen.of(ballot)
  true
}

// The ballot gets the marks of `original` in the contests that the new style has, and no others.
pub fn Deck.set_style(edit self, index: Size, style: Size, original: Ballot) {
  require fits(original, @contests, @styles)

  var ballot = @blank_ballot(style)
  for contest in 0..@contests.size {
    if @styles[style].has_contest[contest] { ballot.marks[contest] = original.marks[contest] }
  }

  @ballots[index] = Frozen.of(ballot)
}

// What a machine with one setup mistake prints. This is only a model for claims to use, so that
// they can speak of the machine and not of the program's own shortcuts.
import ./deck { Ballot, Deck, Position, fits, with_style }
import ./report { limit_of, valid_votes, votes_within }

pub type Mistake =
  // The two positions' valid votes are exchanged.
  | swapped(Position, Position)
  // Their marks are exchanged, before each contest is checked for too many.
  | crossed(Position, Position)
  | ignoring(Position)
  | doubling(Position)
  | allowing_more(contest: Size)
  | allowing_fewer(contest: Size)

// A wrong limit is only a mistake if some way of marking the contest would be miscounted by it.
// Crossed marks are in different contests, and are named in the order of the ballot paper.
pub spec fn is_possible(deck: Deck, mistake: Mistake) -> Bool {
  match mistake {
    :swapped(a, b) => deck.has_position(a) and deck.has_position(b) and a != b
    :crossed(a, b) => deck.has_position(a) and deck.has_position(b) and a.contest < b.contest
    :ignoring(at) | :doubling(at) => deck.has_position(at)
    :allowing_more(index) =>
      deck.contests.get(index) is some(contest) and contest.vote_for < contest.candidates.size
    :allowing_fewer(index) =>
      deck.contests.get(index) is some(contest) and 2 <= contest.vote_for <= contest.candidates.size
  }
}

// The total that the machine prints for one candidate, after it's fed these ballots.
pub spec fn printed(deck: Deck, ballots: [Frozen<Ballot>], mistake: Mistake, at: Position) -> Int {
  match mistake {
    :swapped(a, b) if at == a => valid_votes(deck, ballots, b)
    :swapped(a, b) if at == b => valid_votes(deck, ballots, a)
    :crossed(a, b) if at.contest == a.contest => misread_votes(deck, ballots, a, b, at)
    :crossed(a, b) if at.contest == b.contest => misread_votes(deck, ballots, b, a, at)
    :ignoring(wrong) if at == wrong => 0
    :doubling(wrong) if at == wrong => 2 * valid_votes(deck, ballots, at)
    :allowing_more(contest) if at.contest == contest =>
      votes_within(ballots, at, limit_of(deck, contest) + 1)
    :allowing_fewer(contest) if at.contest == contest =>
      votes_within(ballots, at, limit_of(deck, contest) - 1)
    else => valid_votes(deck, ballots, at)
  }
}

// The votes for `at`, which is in the contest of `place`, if the machine finds the mark of `source`
// in that place. It does so on every ballot, whatever its style.
pub spec fn misread_votes(
  deck: Deck,
  ballots: [Frozen<Ballot>],
  place: Position,
  source: Position,
  at: Position,
) -> Int {
  ballots.count(ballot => {
    marks = misread_marks(ballot.value, place, source)
    marks.get(at.candidate) == true and marks.count(mark => mark) <= limit_of(deck, place.contest)
  })
}

pub spec fn misread_marks(ballot: Ballot, place: Position, source: Position) -> [Bool] {
  marks = ballot.marks.get(place.contest) else return []
  if place.candidate >= marks.size { return marks }

  marks.with_item_at(place.candidate, has_mark(ballot, source))
}

pub spec fn has_mark(ballot: Ballot, at: Position) -> Bool {
  ballot.marks.get(at.contest)?.get(at.candidate) == true
}

// Whether the machine prints some wrong total for these ballots.
pub spec fn exposes(deck: Deck, ballots: [Frozen<Ballot>], mistake: Mistake) -> Bool {
  any at: Position {
    deck.has_position(at) and printed(deck, ballots, mistake, at) != valid_votes(deck, ballots, at)
  }
}

pub spec fn can_be_marked(deck: Deck, at: Position) -> Bool {
  deck.has_position(at) and is_on_paper(deck, at.contest)
}

pub spec fn is_on_paper(deck: Deck, contest: Int) -> Bool {
  any style in deck.styles { style.has_contest.get(contest) == true }
}

// Whether the mistake involves a contest that some style has.
pub spec fn is_within_reach(deck: Deck, mistake: Mistake) -> Bool {
  match mistake {
    :swapped(a, b) | :crossed(a, b) => is_on_paper(deck, a.contest) or is_on_paper(deck, b.contest)
    :ignoring(at) | :doubling(at) => is_on_paper(deck, at.contest)
    :allowing_more(contest) | :allowing_fewer(contest) => is_on_paper(deck, contest)
  }
}

// No stack of ballots could expose any other mistake.
pub proof fn out_of_reach(deck: Deck, ballots: [Frozen<Ballot>], mistake: Mistake) {
  require is_possible(deck, mistake) and not is_within_reach(deck, mistake)
  require every ballot in ballots { fits(ballot.value, deck.contests, deck.styles) }
  claim not exposes(deck, ballots, mistake)

  tested_is_exposed(deck, ballots, mistake)
}

// Whether a machine could have the mistake on just this style. Swaps between contests, and crossed
// marks, are taken to be on every style.
pub spec fn is_possible_on(deck: Deck, style: Int, mistake: Mistake) -> Bool {
  is_possible(deck, mistake)
    and is_in_one_contest(mistake)
    and is_on_style(deck, style, contest_of(mistake))
}

pub spec fn is_in_one_contest(mistake: Mistake) -> Bool {
  match mistake {
    :swapped(a, b) => a.contest == b.contest
    :crossed(_, _) => false
    :ignoring(_) | :doubling(_) | :allowing_more(_) | :allowing_fewer(_) => true
  }
}

// Of two positions, this goes by the first.
pub spec fn contest_of(mistake: Mistake) -> Size {
  match mistake {
    :swapped(at, _) | :crossed(at, _) | :ignoring(at) | :doubling(at) => at.contest
    :allowing_more(contest) | :allowing_fewer(contest) => contest
  }
}

pub spec fn is_on_style(deck: Deck, style: Int, contest: Int) -> Bool {
  deck.styles.get(style)?.has_contest.get(contest) == true
}

// Whether this style has the contest, and so does another.
pub spec fn is_shared(deck: Deck, style: Int, contest: Int) -> Bool {
  is_on_style(deck, style, contest)
    and any other in 0..deck.styles.size { other != style and is_on_style(deck, other, contest) }
}

// The total from a machine that has the mistake on one style, and counts the others correctly.
pub spec fn printed_on(
  deck: Deck,
  ballots: [Frozen<Ballot>],
  style: Int,
  mistake: Mistake,
  at: Position,
) -> Int {
  printed(deck, with_style(ballots, style), mistake, at)
    + valid_votes(deck, ballots.filter(ballot => ballot.style != style), at)
}

pub spec fn exposes_on(
  deck: Deck,
  ballots: [Frozen<Ballot>],
  style: Int,
  mistake: Mistake,
) -> Bool {
  any at: Position {
    deck.has_position(at)
      and printed_on(deck, ballots, style, mistake, at) != valid_votes(deck, ballots, at)
  }
}

pub spec fn exposes_all_on_styles(deck: Deck, ballots: [Frozen<Ballot>]) -> Bool {
  every style: Size, mistake: Mistake {
    if is_possible_on(deck, style, mistake) { exposes_on(deck, ballots, style, mistake) }
  }
}

// The test that the program makes in place of running a machine with each mistake. There's no such
// shortcut for crossed marks.
pub spec fn is_tested(deck: Deck, ballots: [Frozen<Ballot>], mistake: Mistake) -> Bool {
  match mistake {
    :swapped(a, b) => valid_votes(deck, ballots, a) != valid_votes(deck, ballots, b)
    :crossed(_, _) => exposes(deck, ballots, mistake)
    :ignoring(at) | :doubling(at) => valid_votes(deck, ballots, at) > 0
    :allowing_more(contest) => has_ballot_with(ballots, contest, limit_of(deck, contest) + 1)
    :allowing_fewer(contest) => has_ballot_with(ballots, contest, limit_of(deck, contest))
  }
}

pub spec fn has_ballot_with(ballots: [Frozen<Ballot>], contest: Int, count: Int) -> Bool {
  any ballot in ballots {
    ballot.marks.get(contest) is some(marks) and marks.count(mark => mark) == count
  }
}

pub proof fn tested_is_exposed(deck: Deck, ballots: [Frozen<Ballot>], mistake: Mistake) {
  require is_possible(deck, mistake)
  require every ballot in ballots { fits(ballot.value, deck.contests, deck.styles) }
  claim exposes(deck, ballots, mistake) == is_tested(deck, ballots, mistake)

  match mistake {
    :swapped(_, _) | :crossed(_, _) | :ignoring(_) | :doubling(_) => {}
    :allowing_more(contest) => limit_matters(deck, ballots, contest, limit_of(deck, contest) + 1)
    :allowing_fewer(contest) => limit_matters(deck, ballots, contest, limit_of(deck, contest))
  }
}

// For a mistake on one style, the test is made on just that style's ballots.
pub proof fn tested_is_exposed_on(
  deck: Deck,
  ballots: [Frozen<Ballot>],
  style: Size,
  mistake: Mistake,
) {
  require is_possible(deck, mistake)
  require every ballot in ballots { fits(ballot.value, deck.contests, deck.styles) }
  claim exposes_on(deck, ballots, style, mistake)
    == is_tested(deck, with_style(ballots, style), mistake)

  prove every at: Position {
    valid_votes(deck, ballots, at)
      == valid_votes(deck, with_style(ballots, style), at)
        + valid_votes(deck, ballots.filter(ballot => ballot.style != style), at)
  }

  tested_is_exposed(deck, with_style(ballots, style), mistake)
}

// If no other style has the contest, a mistake on this one is the same as on every style.
pub proof fn same_unless_shared(
  deck: Deck,
  ballots: [Frozen<Ballot>],
  style: Size,
  mistake: Mistake,
) {
  require is_possible_on(deck, style, mistake) and not is_shared(deck, style, contest_of(mistake))
  require every ballot in ballots { fits(ballot.value, deck.contests, deck.styles) }
  claim exposes_on(deck, ballots, style, mistake) == exposes(deck, ballots, mistake)

  tested_is_exposed(deck, ballots, mistake)
  tested_is_exposed_on(deck, ballots, style, mistake)
  contest = contest_of(mistake)
  prove every ballot in ballots { ballot.style == style or not ballot.marks[contest].has(true) }
  prove every at: Position {
    if at.contest == contest {
      valid_votes(deck, with_style(ballots, style), at) == valid_votes(deck, ballots, at)
    }
  }

  prove is_tested(deck, with_style(ballots, style), mistake) == is_tested(deck, ballots, mistake)
}

// Lowering a limit by one changes a total exactly when some ballot has just that many marks.
proof fn limit_matters(deck: Deck, ballots: [Frozen<Ballot>], contest: Size, limit: Int) {
  require limit >= 1 and contest < deck.contests.size
  require every ballot in ballots { fits(ballot.value, deck.contests, deck.styles) }
  claim has_ballot_with(ballots, contest, limit) == any at: Position {
    deck.has_position(at)
      and at.contest == contest
      and votes_within(ballots, at, limit) != votes_within(ballots, at, limit - 1)
  }

  // Anyone whom such a ballot marks loses a vote.
  if ballots.first_where(ballot => ballot.marks[contest].count(mark => mark) == limit)
      is some(ballot) {
    if ballot.marks[contest].find(true) is some(candidate) {
      at = Position { contest, candidate }
      prove deck.has_position(at)
        and votes_within(ballots, at, limit) != votes_within(ballots, at, limit - 1)
    }
  }
}

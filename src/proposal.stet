// Proposes extra ballots that expose a deck's blind spots.
//
// Swapped, ignored and double-counted positions all show once every candidate has a total of their
// own above 0. So this chooses such totals, works out the marks that each contest needs to reach
// them, and deals those out onto ballots. It aims for a short stack, but not for the shortest.
import ./blind_spots
import ./deck { Ballot, Deck, Position, fits }
import ./report { Line }

// One ballot's marks in one contest, with an entry for each candidate.
type Choice = List<Bool>

pub fn propose(deck: Deck) -> List<Frozen<Ballot>> {
  claim every ballot in result { fits(ballot.value, deck.contests, deck.styles) }

  // A proposed ballot contains only contests that belong to its style.
  claim every ballot in result {
    every contest, marks in ballot.marks {
      if marks.has(true) { deck.styles[ballot.style].has_contest[contest] }
    }
  }

  deal(deck, needed_choices(deck))
}

// Returns the choices that each contest needs. One that no style has gets none.
fn needed_choices(deck: Deck) -> List<List<Choice>> {
  claim can_deal(deck, result)

  needs_full = List.filled_by(deck.contests.size, index => blind_spots.hides_low_limit(deck, index))
  votes = extra_votes(deck, starting_lines(deck, needs_full))
  List.filled_by(deck.contests.size, index => {
    if deck.is_on_a_style(index) {
      contest_choices(deck, index, needs_full[index], votes[index])
    } else {
      []
    }
  })
}

// Whether each choice has the shape of its contest, and some style that it can be marked on.
spec fn can_deal(deck: Deck, choices: [List<Choice>]) -> Bool {
  choices.size == deck.contests.size and every contest, needed in choices {
    every choice in needed {
      choice.size == deck.contests[contest].candidates.size and deck.is_on_a_style(contest)
    }
  }
}

// Returns the totals of the candidates who can be marked. A choice that uses every vote adds to
// those, so it's counted before they're set apart.
fn starting_lines(deck: Deck, needs_full: [Bool]) -> List<Line> {
  lines = report.expected_report(deck).filter(line => deck.is_on_a_style(line.position.contest))
  lines.map(line => {
    Position { contest, candidate } = line.position
    is_marked = needs_full[contest] and candidate < deck.contests[contest].vote_for
    Line { position: line.position, total: line.total + Int(is_marked) }
  })
}

// Returns the choices that cast these votes in one contest, and those that test its limit.
fn contest_choices(deck: Deck, index: Size, needs_full: Bool, votes: [Int]) -> List<Choice> {
  claim every choice in result { choice.size == votes.size }

  limit = deck.contests[index].vote_for
  var choices = List<Choice>()
  if needs_full { choices.push(marking_first(limit, votes.size)) }
  choices.append(valid_choices(votes, limit))
  if blind_spots.hides_high_limit(deck, index) {
    // Each contest's excess goes at a different depth, so that it tends to sit beside valid votes.
    choices.insert(min(index, choices.size), marking_first(limit + 1, votes.size))
  }

  choices
}

fn marking_first(count: Size, candidate_count: Size) -> Choice {
  List.filled(count, true) + List.filled(candidate_count - count, false)
}

// Returns how many more votes each candidate of each contest needs, for the totals of `lines` to
// be different and above 0.
//
// The totals 1, 2, 3 and so on are handed out in turn. Each goes to a candidate who already has it,
// or else to one in the contest that's heading for the most ballots.
fn extra_votes(deck: Deck, take lines: List<Line>) -> List<List<Int>> {
  claim has_shape(deck, result)

  var votes = deck.contests.map(contest => List.filled(contest.candidates.size, 0))
  var votes_given = List.filled(deck.contests.size, 0)
  var waiting = deck.contests.map(contest => contest.candidates.size)
  var total = 0
  while not lines.is_empty() {
    invariant has_shape(deck, votes)

    total += 1
    next = lines.find_max_by(line => {
      contest = line.position.contest
      likely_votes = votes_given[contest] + waiting[contest] * (total - line.total)
      (line.total <= total, line.total == total, likely_votes / deck.contests[contest].vote_for)
    }) else panic("a list that isn't empty has a largest item")

    if lines[next].total > total { continue }

    Line { position, total: had } = lines.remove(next)
    votes[position.contest][position.candidate] = total - had
    votes_given[position.contest] += total - had
    waiting[position.contest] -= 1
  }

  votes
}

spec fn has_shape(deck: Deck, votes: [List<Int>]) -> Bool {
  votes.size == deck.contests.size
    and every contest, needed in votes { needed.size == deck.contests[contest].candidates.size }
}

// Casts these votes in as few choices as the limit allows, by always marking who needs the most.
fn valid_choices(take votes: List<Int>, vote_for: Size) -> List<Choice> {
  claim every choice in result { choice.size == old votes.size }

  var choices = List<Choice>()
  while votes.any(needed => needed > 0) {
    choice = marking_neediest(votes, vote_for)
    votes = List.filled_by(votes.size, candidate => votes[candidate] - Int(choice[candidate]))
    choices.push(choice)
  }

  choices
}

fn marking_neediest(votes: [Int], vote_for: Size) -> Choice {
  var needy = List.filled_by(votes.size, index => index).filter(candidate => votes[candidate] > 0)
  needy.sort_by(candidate => -votes[candidate])
  var choice = List.filled(votes.size, false)
  for candidate in needy.first_items(vote_for) { choice[candidate] = true }
  choice
}

// Puts each contest's choices onto ballots, in order. Each ballot gets the style whose contests
// have the most choices left.
fn deal(deck: Deck, choices: [List<Choice>]) -> List<Frozen<Ballot>> {
  proved require can_deal(deck, choices)
  claim every ballot in result { fits(ballot.value, deck.contests, deck.styles) }

  var ballots = List<Frozen<Ballot>>(), left = choices.map(needed => needed.size)
  while left.any(count => count > 0) {
    style = deck.styles.find_max_by(style => choices_left(style.has_contest, left))
      else panic("there's always a style")
    var ballot = deck.blank_ballot(style)
    for contest in 0..deck.contests.size {
      invariant ballot.style == style and fits(ballot, deck.contests, deck.styles)

      if deck.styles[style].has_contest[contest] and left[contest] > 0 {
        ballot.marks[contest] = choices[contest][choices[contest].size - left[contest]]
        left[contest] -= 1
      }
    }

    ballots.push(Frozen.of(ballot))
  }

  ballots
}

fn choices_left(has_contest: [Bool], left: [Int]) -> Int {
  var count = 0
  for contest, is_included in has_contest {
    if is_included { count += left[contest] }
  }

  count
}

// Proposes extra ballots that expose a deck's blind spots.
//
// Swapped, ignored and double-counted positions all show once every candidate has a total of their
// own above 0. So this chooses such totals, works out the marks that each contest needs to reach
// them, and deals those out onto ballots. It aims for a short stack, but not for the shortest.
import ./blind_spots
import ./deck { Ballot, Deck, fits }
import ./report { Line }

// The candidates that one ballot marks in one contest.
type Choice = List<Size>

pub fn propose(deck: Deck) -> List<Ballot> {
  claim every ballot in result { fits(ballot, deck.contests, deck.styles) }

  // A proposed ballot contains only contests that belong to its style.
  claim every ballot in result {
    every contest, marks in ballot.marks {
      if marks.has(true) { deck.styles[ballot.style].has_contest[contest] }
    }
  }

  deal(deck, needed_choices(deck))
}

// Returns the choices that each contest needs. One that no style has gets none.
fn needed_choices(deck: Deck) -> List<List<Choice>> {
  var lines = report.expected_report(deck).filter(line => deck.is_on_a_style(line.position.contest))
  var choices = List.filled(deck.contests.size, List<Choice>())

  // A choice that uses every vote adds to the totals, so it's made before they're set apart.
  for index, contest in deck.contests {
    if deck.is_on_a_style(index) and blind_spots.hides_low_limit(deck, index) {
      choices[index].push(first_candidates(contest.vote_for))
      for edit line in lines {
        if line.position.contest == index and line.position.candidate < contest.vote_for {
          line.total += 1
        }
      }
    }
  }

  votes = extra_votes(deck, lines)
  for index, contest in deck.contests {
    choices[index].append(valid_choices(votes[index], contest.vote_for))
    if deck.is_on_a_style(index) and blind_spots.hides_high_limit(deck, index) {
      // Each contest's excess goes at a different depth, so that it tends to sit beside valid
      // votes.
      depth = min(index, choices[index].size)
      choices[index].insert(depth, first_candidates(contest.vote_for + 1))
    }
  }

  choices
}

fn first_candidates(count: Size) -> Choice { List.filled_by(count, candidate => Size(candidate)) }

// Returns how many more votes each candidate of each contest needs, for the totals of `lines` to
// be different and above 0.
//
// The totals 1, 2, 3 and so on are handed out in turn. Each goes to a candidate who already has it,
// or else to one in the contest that's heading for the most ballots.
fn extra_votes(deck: Deck, take lines: List<Line>) -> List<List<Int>> {
  var votes = deck.contests.map(contest => List.filled(contest.candidates.size, 0))
  var votes_given = List.filled(deck.contests.size, 0)
  var waiting = deck.contests.map(contest => contest.candidates.size)
  var total = 0
  while not lines.is_empty() {
    total += 1
    next = lines.find_max_by(line => {
      contest = line.position.contest
      likely_votes = votes_given[contest] + waiting[contest] * (total - line.total)
      (line.total <= total, line.total == total, likely_votes / deck.contests[contest].vote_for)
    }) else panic("a list that isn't empty has a largest item")

    if lines[next].total > total { continue }

    Line { position, total: had } = lines.remove(next)
    votes[position.contest][position.candidate] = total - had
    votes_given[position.contest] += total - had
    waiting[position.contest] -= 1
  }

  votes
}

// Casts these votes in as few choices as the limit allows, by always marking who needs the most.
fn valid_choices(take votes: List<Int>, vote_for: Size) -> List<Choice> {
  var choices = List<Choice>()
  while votes.any(needed => needed > 0) {
    var choice = first_candidates(votes.size).filter(candidate => votes[candidate] > 0)
    choice.sort_by(candidate => -votes[candidate])
    choice.truncate(vote_for)
    for candidate in choice { votes[candidate] -= 1 }
    choices.push(choice)
  }

  choices
}

// Puts each contest's choices onto ballots, in order. Each ballot gets the style whose contests
// have the most choices left.
fn deal(deck: Deck, choices: [List<Choice>]) -> List<Ballot> {
  var ballots = List<Ballot>(), left = choices.map(needed => needed.size)
  while left.any(count => count > 0) {
    style = deck.styles.find_max_by(style => choices_left(style.has_contest, left))
      else panic("there's always a style")
    var ballot = deck.blank_ballot(style)
    for contest in 0..deck.contests.size {
      if deck.styles[style].has_contest[contest] and left[contest] > 0 {
        choice = choices[contest][choices[contest].size - left[contest]]
        for candidate in choice { ballot.marks[contest][candidate] = true }
        left[contest] -= 1
      }
    }

    ballots.push(ballot)
  }

  ballots
}

fn choices_left(has_contest: [Bool], left: [Int]) -> Int {
  var count = 0
  for contest, is_included in has_contest {
    if is_included { count += left[contest] }
  }

  count
}

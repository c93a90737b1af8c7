// Turns the votes that a contest needs into ways to mark it.
part of proposal

// One ballot's marks in one contest, with an entry for each candidate.
type Choice = List<Bool>

// How many valid votes these choices give one of their contest's candidates.
spec fn votes_cast(choices: [Choice], candidate: Int, limit: Int) -> Int {
  choices.count(choice => choice.get(candidate) == true and choice.count(mark => mark) <= limit)
}

// Returns the choices that cast the extra votes, and those that test the contest's limit.
fn contest_choices(need: Need, contest: Size) -> List<Choice> {
  claim every choice in result { choice.size == need.counts.size }
  claim need.is_on_style or need.needs_full or need.needs_excess or result.is_empty()
  claim not need.needs_full or any choice in result { choice.count(mark => mark) == need.vote_for }
  claim not need.needs_excess
    or any choice in result { choice.count(mark => mark) == need.vote_for + 1 }
  claim every candidate in 0..need.counts.size {
    votes_cast(result, candidate, need.vote_for) == need.added_votes(candidate)
  }

  var choices = List<Choice>()
  if need.needs_full { choices.push(marking_first(need.vote_for, need.counts.size)) }
  choices.append(valid_choices(need.extra_votes(), need.vote_for))
  if need.needs_excess {
    // Each contest's excess goes at a different depth, so that it tends to sit beside valid votes.
    choices.insert(min(contest, choices.size), marking_first(need.vote_for + 1, need.counts.size))
  }

  choices
}

fn marking_first(count: Size, candidate_count: Size) -> Choice {
  claim result.size == candidate_count and result.count(mark => mark) == count
  claim every candidate, is_marked in result { is_marked == (candidate < count) }

  List.filled(count, true) + List.filled(candidate_count - count, false)
}

// Casts these votes in as few choices as the limit allows, by marking who needs the most, and
// repeating that choice for as long as it can.
fn valid_choices(take votes: List<Int>, vote_for: Size) -> List<Choice> {
  proved require vote_for >= 1 and every needed in votes { needed >= 0 }
  claim every choice in result { choice.size == old votes.size }
  claim every candidate, needed in old votes { votes_cast(result, candidate, vote_for) == needed }
  claim result.is_empty() or any needed in old votes { needed > 0 }
  claim terminates

  var choices = List<Choice>()
  while votes.any(needed => needed > 0) {
    invariant votes.size == old votes.size and every needed in votes { needed >= 0 }
    invariant every candidate, needed in old votes {
      votes_cast(choices, candidate, vote_for) + votes[candidate] == needed
    }

    decreases votes.sum()

    choice = marking_neediest(votes, vote_for)
    times = repeats(votes, vote_for, choice)
    spec before = votes
    for candidate, is_marked in choice {
      invariant votes.size == before.size
      invariant every other in 0..votes.size {
        votes[other] == before[other] - if other < candidate and choice[other] { times } else { 0 }
      }

      if is_marked { votes[candidate] -= times }
    }

    choices.grow_by(times, choice)
  }

  choices
}

// A choice can be made until someone that it marks has enough votes, or someone else needs a mark
// in all the choices that are left.
fn repeats(votes: [Int], vote_for: Size, choice: Choice) -> Size {
  proved require choice.size == votes.size
    and every candidate, is_marked in choice { not is_marked or votes[candidate] > 0 }

  claim result >= 1
  claim every candidate, is_marked in choice { not is_marked or result <= votes[candidate] }

  left = fewest_choices(votes, vote_for)
  limits = List.filled_by(votes.size, at => if choice[at] { votes[at] } else { left - votes[at] })
  times = limits.min() else panic("a choice marks somebody")
  if times < 1 {
    panic("anyone who needs a mark in every choice is among the neediest")
  }

  times
}

fn marking_neediest(votes: [Int], vote_for: Size) -> Choice {
  claim result.size == votes.size and result.count(mark => mark) <= vote_for
  claim every candidate, is_marked in result {
    if is_marked { votes[candidate] > 0 }
  }

  claim if vote_for >= 1 and votes.any(needed => needed > 0) { result.has(true) }

  var needy = List.filled_by(votes.size, index => index).filter(candidate => votes[candidate] > 0)
  needy.sort_by(candidate => -votes[candidate])
  var choice = List.filled(votes.size, false)
  for done, candidate in needy.first_items(vote_for) {
    invariant choice.count(mark => mark) <= done and (done == 0 or choice.has(true))

    choice[candidate] = true
  }

  choice
}

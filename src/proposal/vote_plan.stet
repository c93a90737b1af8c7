// Chooses how many more votes each candidate gets on each style.
//
// First rivals get different counts above 0 on each style. Then all the candidates get different
// totals, by votes that bring nobody level with a rival again.
import ../deck { Deck, Position, with_style }
import ../mistakes { can_be_marked, is_shared }
import ./need { Need }
import ../report { Line }

// Has a list for each contest, with an entry for each style.
pub type Plan = List<List<Need>>

pub fn make(deck: Deck) -> Plan {
  claim terminates
  claim is_for(result, deck) and has_totals_apart(result, deck)

  own_decks = List.filled_by(deck.styles.size, style => deck.of_style(style))
  var plan = List.filled_by(deck.contests.size, contest => contest_needs(deck, own_decks, contest))
  set_totals_apart(deck, edit plan)
  plan
}

// Whether the plan starts from the deck's ballots, and sets rivals apart on each style that shares
// their contest.
pub spec fn is_for(plan: [List<Need>], deck: Deck) -> Bool {
  plan.size == deck.contests.size and every contest, needs in plan { are_for(needs, deck, contest) }
}

pub spec fn are_for(needs: [Need], deck: Deck, contest: Size) -> Bool {
  needs.size == deck.styles.size and every style, need in needs {
    need.is_for(deck, with_style(deck.ballots, style), style, contest)
      and (need.is_apart() or not is_shared(deck, style, contest))
  }
}

// Whether everyone who can be marked has a total of their own above 0.
pub spec fn has_totals_apart(plan: [List<Need>], deck: Deck) -> Bool {
  every a: Position {
    if can_be_marked(deck, a) {
      planned_total(plan, a) > 0 and every b: Position {
        if can_be_marked(deck, b) and a != b { planned_total(plan, a) != planned_total(plan, b) }
      }
    }
  }
}

pub spec fn planned_total(plan: [List<Need>], at: Position) -> Int {
  sum_of(plan.get(at.contest) else [], at.candidate)
}

pub spec fn sum_of(needs: [Need], candidate: Int) -> Int {
  needs.sum(need => need.count(candidate))
}

fn total_of(needs: [Need], candidate: Size) -> Int {
  claim result == sum_of(needs, candidate)

  needs.sum(need => need.counts[candidate])
}

// `own_decks` has each style's ballots. In a contest that only one style has, the counts are the
// totals, and are set apart with those.
fn contest_needs(deck: Deck, own_decks: [Deck], contest: Size) -> List<Need> {
  proved require contest < deck.contests.size and own_decks.size == deck.styles.size
  proved require every style, own in own_decks {
    own.contests == deck.contests
      and own.styles == deck.styles
      and own.ballots == with_style(deck.ballots, style)
  }

  claim are_for(result, deck, contest)

  var needs = List.filled_by(own_decks.size, style => Need.new(own_decks[style], style, contest))
  totals = List.filled_by(deck.contests[contest].candidates.size, index => total_of(needs, index))
  for style, edit need in needs {
    if deck.shares(style, contest) { need.set_apart(totals) }
  }

  needs
}

// Rising totals are handed out in turn, starting from 1. Each goes to a candidate who already has
// it, or else to one in the contest that's heading for the most ballots.
fn set_totals_apart(deck: Deck, edit plan: Plan) {
  proved require is_for(plan, deck)
  claim terminates
  claim is_for(plan, deck) and has_totals_apart(plan, deck)

  var lines = markable_lines(deck, plan)
  var ballots = List.filled_by(deck.styles.size, style => ballot_count(plan, style))
  var votes_given = List.filled(deck.contests.size, 0)
  var waiting = deck.contests.map(contest => contest.candidates.size)
  var highest = 0
  while not lines.is_empty() {
    invariant is_for(plan, deck) and highest >= 0 and are_lines_of(lines, plan, deck)
    invariant every at: Position {
      if is_settled(deck, lines, at) { 0 < planned_total(plan, at) <= highest }
    }

    invariant every a: Position, b: Position {
      if is_settled(deck, lines, a) and is_settled(deck, lines, b) and a != b {
        planned_total(plan, a) != planned_total(plan, b)
      }
    }

    decreases lines.size

    next = lines.find_max_by(line => {
      contest = line.position.contest
      total = nearest_total(plan[contest], line, highest)
      likely_votes = votes_given[contest] + waiting[contest] * (total - line.total)
      (-total, line.total == total, likely_votes / deck.contests[contest].vote_for)
    }) else panic("a list that isn't empty has a largest item")

    line = lines.remove(next)
    contest = line.position.contest
    highest = nearest_total(plan[contest], line, highest)
    raise(deck, edit plan, line.position, highest - line.total, edit ballots)
    votes_given[contest] += highest - line.total
    waiting[contest] -= 1
  }
}

spec fn is_settled(deck: Deck, waiting: [Line], at: Position) -> Bool {
  can_be_marked(deck, at) and every line in waiting { line.position != at }
}

// Whether the lines are for different candidates who can be marked, and have their planned totals.
spec fn are_lines_of(lines: [Line], plan: [List<Need>], deck: Deck) -> Bool {
  every line in lines {
    can_be_marked(deck, line.position) and line.total == planned_total(plan, line.position)
  }
    and every j in 0..lines.size {
      every i in 0..j { lines[i].position != lines[j].position }
    }
}

fn markable_lines(deck: Deck, plan: [List<Need>]) -> List<Line> {
  claim are_lines_of(result, plan, deck)
  claim every at: Position { not is_settled(deck, result, at) }

  positions = deck.positions().filter(at => deck.is_on_a_style(at.contest))
  positions.map(at => Line { position: at, total: total_of(plan[at.contest], at.candidate) })
}

fn ballot_count(plan: [List<Need>], style: Size) -> Int {
  plan.map(needs => needs[style].ballot_count()).max() else 0
}

// Returns the lowest total over `above` that the candidate has, or can get by votes on one style.
fn nearest_total(needs: [Need], line: Line, above: Int) -> Int {
  claim terminates
  claim result > above and result >= line.total
  claim has_room(needs, line.position.candidate, result - line.total)

  // There's room at least beyond the highest count here.
  first = needs.first_where(need => need.is_on_style) else panic("some style has the contest")
  var votes = max(above + 1 - line.total, 0)
  while not needs.any(need => need.can_add(line.position.candidate, votes)) {
    decreases max((first.counts.max() else 0) + 1 - votes, 0)

    votes += 1
  }

  line.total + votes
}

spec fn has_room(needs: [Need], candidate: Size, votes: Int) -> Bool {
  any need in needs { need.has_room(candidate, votes) }
}

// Gives the candidate these votes. `ballots` says how many each style needs so far.
fn raise(deck: Deck, edit plan: Plan, at: Position, votes: Size, edit ballots: List<Int>) {
  proved require is_for(plan, deck) and deck.has_position(at)
  proved require has_room(plan[at.contest], at.candidate, votes)
  claim is_for(plan, deck)
  claim every other: Position {
    planned_total(plan, other)
      == planned_total(old plan, other) + if other == at { votes } else { 0 }
  }

  spread(edit plan[at.contest], at.candidate, votes, ballots)
  for style, need in plan[at.contest] { ballots[style] = max(ballots[style], need.ballot_count()) }
}

// The room on the ballots that are needed anyway is used first. The other votes go to a style with
// few ballots, so that all its contests gain room.
fn spread(edit needs: List<Need>, candidate: Size, votes: Size, ballots: [Int]) {
  proved require has_room(needs, candidate, votes)
  proved require every need in needs { candidate < need.counts.size }
  claim has_added_just(needs, old needs, candidate, votes)

  // This style could take them all, and always has room for those that are left.
  home = List.filled_by(needs.size, style => style).find_max_by(style => {
    is_free = needs[style].spare_votes(candidate, ballots[style]) >= votes
    (needs[style].can_add(candidate, votes), is_free, -ballots[style])
  }) else panic("there's always a style")

  var left = votes
  for style in 0..needs.size {
    invariant has_added_just(needs, old needs, candidate, votes - left)
    invariant needs[home].has_room(candidate, left)

    share = min(needs[style].spare_votes(candidate, ballots[style]), left)
    if share > 0
        and style != home
        and needs[style].can_add(candidate, share)
        and needs[home].can_add(candidate, left - share) {
      needs[style].add(candidate, share)
      left -= share
    }
  }

  needs[home].add(candidate, left)
}

// Whether just these votes have been added for the candidate, and none for anyone else.
spec fn has_added_just(needs: [Need], earlier: [Need], candidate: Size, votes: Int) -> Bool {
  needs.size == earlier.size
    and every style, need in needs { need.follows(earlier[style]) }
    and every other: Size {
      sum_of(needs, other) == sum_of(earlier, other) + if other == candidate { votes } else { 0 }
    }
}

// Chooses how many more votes each candidate gets on each style.
//
// First rivals get different counts above 0 on each style. Then all the candidates get different
// totals, by votes that bring nobody level with a rival again.
import ./deck { Deck, Position }
import ./need { Need }
import ./report { Line }

// Has a list for each contest, with an entry for each style.
pub type Plan = List<List<Need>>

pub fn make(deck: Deck) -> Plan {
  own_decks = List.filled_by(deck.styles.size, style => deck.of_style(style))
  var plan = List.filled_by(deck.contests.size, contest => contest_needs(deck, own_decks, contest))
  set_totals_apart(deck, edit plan)
  plan
}

// `own_decks` has each style's ballots. In a contest that only one style has, the counts are the
// totals, and are set apart with those.
fn contest_needs(deck: Deck, own_decks: [Deck], contest: Size) -> List<Need> {
  var needs = List.filled_by(own_decks.size, style => Need.new(own_decks[style], style, contest))
  totals = List.filled_by(deck.contests[contest].candidates.size, index => total_of(needs, index))
  for style, edit need in needs {
    if deck.shares(style, contest) { need.set_apart(totals) }
  }

  needs
}

fn total_of(needs: [Need], candidate: Size) -> Int { needs.sum(need => need.counts[candidate]) }

// Rising totals are handed out in turn, starting from 1. Each goes to a candidate who already has
// it, or else to one in the contest that's heading for the most ballots.
fn set_totals_apart(deck: Deck, edit plan: Plan) {
  var lines = deck.positions()
    .filter(position => deck.is_on_a_style(position.contest))
    .map(position => Line { position, total: total_of(plan[position.contest], position.candidate) })
  var ballots = List.filled_by(
    deck.styles.size,
    style => plan.map(needs => needs[style].ballot_count()).max() else 0,
  )
  var votes_given = List.filled(deck.contests.size, 0)
  var waiting = deck.contests.map(contest => contest.candidates.size)
  var highest = 0
  while not lines.is_empty() {
    next = lines.find_max_by(line => {
      contest = line.position.contest
      total = nearest_total(plan[contest], line, highest)
      likely_votes = votes_given[contest] + waiting[contest] * (total - line.total)
      (-total, line.total == total, likely_votes / deck.contests[contest].vote_for)
    }) else panic("a list that isn't empty has a largest item")

    line = lines.remove(next)
    Position { contest, candidate } = line.position
    highest = nearest_total(plan[contest], line, highest)
    spread(edit plan[contest], candidate, highest - line.total, ballots)
    for style, need in plan[contest] { ballots[style] = max(ballots[style], need.ballot_count()) }
    votes_given[contest] += highest - line.total
    waiting[contest] -= 1
  }
}

// Returns the lowest total over `above` that the candidate has, or can get by votes on one style.
fn nearest_total(needs: [Need], line: Line, above: Int) -> Int {
  var votes = max(above + 1 - line.total, 0)
  while not needs.any(need => need.can_add(line.position.candidate, votes)) { votes += 1 }
  line.total + votes
}

// Gives the candidate these votes. `ballots` says how many each style needs so far, and the room on
// those is used first. The rest go to a style with few ballots, so that all its contests gain room.
fn spread(edit needs: List<Need>, candidate: Size, votes: Int, ballots: [Int]) {
  // This one could take them all.
  home = List
      .filled_by(needs.size, style => style)
      .find_max_by(
        style => (
          needs[style].can_add(candidate, votes),
          needs[style].spare_votes(candidate, ballots[style]) >= votes,
          -ballots[style],
        )
      )
    else panic("there's always a style")

  var left = votes
  for style in 0..needs.size {
    share = min(needs[style].spare_votes(candidate, ballots[style]), left)
    if style != home
        and needs[style].can_add(candidate, share)
        and needs[home].can_add(candidate, left - share) {
      needs[style].add(candidate, share)
      left -= share
    }
  }

  needs[home].add(candidate, left)
}

// The other way to expose crossed marks, by valid votes.
//
// It's sometimes shorter than overvoting, but isn't sure to work. So nothing is claimed of what
// these ballots expose, and `propose` checks them before it uses them.
part of proposal

// Returns ballots with one more vote for the leader of the first crossed pair. Anyone whom that
// would tie gets one too, and so on up.
fn raising_ballots(deck: Deck) -> List<Frozen<Ballot>> {
  claim every ballot in result { fits(ballot.value, deck.contests, deck.styles) }

  pair = Crossings.new(deck).hidden().first() else return []
  var total = max(report.expected_total(deck, pair.first), report.expected_total(deck, pair.second))
  var votes = deck.contests.map(contest => List.filled(contest.candidates.size, 0))
  for line in report.expected_report(deck).sorted_by(line => line.total) {
    invariant has_shape(deck, votes)

    if line.total == total {
      votes[line.position.contest][line.position.candidate] = 1
      total += 1
    }
  }

  choices: List<List<Choice>> = List.filled_by(deck.contests.size, index => {
    if deck.is_on_a_style(index) {
      valid_choices(votes[index], deck.contests[index].vote_for)
    } else {
      []
    }
  })

  deal_on_any_styles(deck, choices)
}

spec fn has_shape(deck: Deck, votes: [List<Int>]) -> Bool {
  votes.size == deck.contests.size and every contest, needed in votes {
    needed.size == deck.contests[contest].candidates.size and every count in needed { count >= 0 }
  }
}

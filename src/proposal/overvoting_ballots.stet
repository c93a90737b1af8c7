// The sure way to expose crossed marks, by ballots with too many marks.
//
// A ballot that marks everyone in one contest, and nobody in another, changes no expected total.
// But a machine that crosses a mark from the first into the second counts a vote there. Such
// ballots never take a vote away, so a pair that's been exposed like this stays exposed.
part of proposal

// Returns what to add after the deck's ballots and the `planned` ones.
fn overvoting_ballots(deck: Deck, planned: [Frozen<Ballot>]) -> List<Frozen<Ballot>> {
  proved require every ballot in planned { fits(ballot.value, deck.contests, deck.styles) }
  claim terminates
  claim every ballot in result { fits(ballot.value, deck.contests, deck.styles) }
  claim casts_no_votes(deck, result)
  claim every pair: Pair { not is_hidden(deck, deck.ballots + planned + result, pair) }

  var crossings = Crossings.new(deck), added = List<Frozen<Ballot>>()
  crossings.add_ballots(deck, planned)
  spec positions = deck.positions()

  // A pair that was exposed by lost votes can get them back, so it may take several rounds.
  loop {
    invariant crossings.ballots == deck.ballots + planned + added
    decreases pairs_not_overcounted(deck, positions, crossings.ballots)

    pairs = crossings.hidden()
    if pairs.is_empty() { return added }

    ballots = overvoting_round(deck, pairs, proof_only(crossings.ballots))
    proof more_are_overcounted(deck, positions, crossings.ballots, ballots)
    crossings.add_ballots(deck, ballots)
    added.append(ballots)
  }
}

// Returns ballots that expose some of these pairs, which `earlier` hides.
fn overvoting_round(
  deck: Deck,
  pairs: [Pair],
  earlier: ProofOnly<List<Frozen<Ballot>>>,
) -> List<Frozen<Ballot>> {
  proved require every ballot in earlier { fits(ballot.value, deck.contests, deck.styles) }
  proved require not pairs.is_empty() and every pair in pairs { is_hidden(deck, earlier, pair) }
  claim every ballot in result { fits(ballot.value, deck.contests, deck.styles) }
  claim casts_no_votes(deck, result)
  claim any place: Position, source: Position {
    is_newly_overcounted(deck, earlier, result, place, source)
  }

  prove every pair in pairs {
    can_overvote(deck, pair.first.contest) or can_overvote(deck, pair.second.contest)
  } by {
    hidden_needs_overvote(deck, earlier, pair)
  }

  is_chosen = contests_to_overvote(deck, pairs)
  choices: List<List<Choice>> = List.filled_by(deck.contests.size, contest => {
    if is_chosen[contest] {
      [List.filled(deck.contests[contest].candidates.size, true)]
    } else {
      []
    }
  })

  ballots = deal_on_any_styles(deck, choices)
  prove every pair in pairs {
    if is_chosen[pair.second.contest] and not is_chosen[pair.first.contest] {
      is_newly_overcounted(deck, earlier, ballots, pair.first, pair.second)
    }
  } by {
    overvote_is_overcounted(deck, earlier, ballots, pair.first, pair.second)
  }

  prove every pair in pairs {
    if is_chosen[pair.first.contest] and not is_chosen[pair.second.contest] {
      is_newly_overcounted(deck, earlier, ballots, pair.second, pair.first)
    }
  } by {
    overvote_is_overcounted(deck, earlier, ballots, pair.second, pair.first)
  }

  ballots
}

// Chooses contests so that many pairs have just one of theirs chosen, and can share a ballot.
fn contests_to_overvote(deck: Deck, pairs: [Pair]) -> List<Bool> {
  proved require not pairs.is_empty() and every pair in pairs {
    pair.first.contest < pair.second.contest < deck.contests.size
      and (can_overvote(deck, pair.first.contest) or can_overvote(deck, pair.second.contest))
  }

  claim result.size == deck.contests.size
  claim every contest, is_chosen in result { not is_chosen or can_overvote(deck, contest) }
  claim any pair in pairs { is_split(pair, result) }

  var is_chosen = List.filled(deck.contests.size, false), split = 0
  for index, contest in deck.contests {
    invariant every other, is_in in is_chosen {
      not is_in or other < index and split > 0 and can_overvote(deck, other)
    }

    invariant split >= 0 and (split == 0 or any pair in pairs { is_split(pair, is_chosen) })
    invariant split > 0 or every pair in pairs {
      (pair.first.contest >= index or not can_overvote(deck, pair.first.contest))
        and (pair.second.contest >= index or not can_overvote(deck, pair.second.contest))
    }

    if contest.candidates.size <= contest.vote_for or not deck.is_on_a_style(index) { continue }

    is_chosen[index] = true
    now_split = pairs.count(pair => is_split(pair, is_chosen))
    if now_split > split { split = now_split } else { is_chosen[index] = false }
  }

  is_chosen
}

fn is_split(pair: Pair, is_chosen: [Bool]) -> Bool {
  is_chosen.get(pair.first.contest) != is_chosen.get(pair.second.contest)
}

spec fn can_overvote(deck: Deck, index: Int) -> Bool {
  deck.contests.get(index) is some(contest)
    and contest.candidates.size > contest.vote_for
    and is_on_paper(deck, index)
}

spec fn casts_no_votes(deck: Deck, ballots: [Frozen<Ballot>]) -> Bool {
  every at: Position {
    not deck.has_position(at) or valid_votes(deck, ballots, at) == 0
  }
}

// Whether `place` gets too many votes, if the mark of `source` is read there.
spec fn is_overcounted(
  deck: Deck,
  ballots: [Frozen<Ballot>],
  place: Position,
  source: Position,
) -> Bool {
  misread_votes(deck, ballots, place, source, place) > valid_votes(deck, ballots, place)
}

spec fn is_newly_overcounted(
  deck: Deck,
  earlier: [Frozen<Ballot>],
  added: [Frozen<Ballot>],
  place: Position,
  source: Position,
) -> Bool {
  deck.has_position(place)
    and deck.has_position(source)
    and not is_overcounted(deck, earlier, place, source)
    and is_overcounted(deck, earlier + added, place, source)
}

spec fn pairs_not_overcounted(deck: Deck, positions: [Position], ballots: [Frozen<Ballot>]) -> Int {
  positions.sum(place => sources_not_overcounted(deck, positions, ballots, place))
}

spec fn sources_not_overcounted(
  deck: Deck,
  positions: [Position],
  ballots: [Frozen<Ballot>],
  place: Position,
) -> Int {
  positions.count(source => not is_overcounted(deck, ballots, place, source))
}

// If neither contest could have too many marks, crossed marks would just exchange the two totals.
proof fn hidden_needs_overvote(deck: Deck, ballots: [Frozen<Ballot>], pair: Pair) {
  require every ballot in ballots { fits(ballot.value, deck.contests, deck.styles) }
  require is_hidden(deck, ballots, pair)
  claim can_overvote(deck, pair.first.contest) or can_overvote(deck, pair.second.contest)

  keeps_source_votes(deck, ballots, pair.first, pair.second)
  keeps_source_votes(deck, ballots, pair.second, pair.first)
}

proof fn keeps_source_votes(
  deck: Deck,
  ballots: [Frozen<Ballot>],
  place: Position,
  source: Position,
) {
  require every ballot in ballots { fits(ballot.value, deck.contests, deck.styles) }
  require deck.has_position(place) and deck.has_position(source)
  claim can_overvote(deck, place.contest)
    or misread_votes(deck, ballots, place, source, place) >= valid_votes(deck, ballots, source)
}

proof fn overvote_is_overcounted(
  deck: Deck,
  earlier: [Frozen<Ballot>],
  added: [Frozen<Ballot>],
  place: Position,
  source: Position,
) {
  require deck.has_position(place) and deck.has_position(source) and casts_no_votes(deck, added)
  require misread_votes(deck, earlier, place, source, place) == valid_votes(deck, earlier, place)
  require every ballot in added {
    fits(ballot.value, deck.contests, deck.styles) and not ballot.marks[place.contest].has(true)
  }

  require any ballot in added { has_mark(ballot.value, source) }
  claim is_newly_overcounted(deck, earlier, added, place, source)

  prove misread_votes(deck, added, place, source, place) > 0
}

// This is why the rounds end. Each makes some pair overcounted, and a pair then stays so.
proof fn more_are_overcounted(
  deck: Deck,
  positions: [Position],
  earlier: [Frozen<Ballot>],
  added: [Frozen<Ballot>],
) {
  require every at: Position { positions.has(at) == deck.has_position(at) }
  require casts_no_votes(deck, added)
  require any place: Position, source: Position {
    is_newly_overcounted(deck, earlier, added, place, source)
  }

  claim 0
    <= pairs_not_overcounted(deck, positions, earlier + added)
    < pairs_not_overcounted(deck, positions, earlier)

  prove every place in positions, source in positions {
    if is_overcounted(deck, earlier, place, source) {
      is_overcounted(deck, earlier + added, place, source)
    }
  }

  prove every place in positions, source in positions {
    if is_newly_overcounted(deck, earlier, added, place, source) {
      sources_not_overcounted(deck, positions, earlier + added, place)
        < sources_not_overcounted(deck, positions, earlier, place)
    }
  }
}

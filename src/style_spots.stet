// The mistakes on just one style that would leave every total as expected.
//
// Such a machine counts the other styles correctly. So its mistake shows exactly when it would show
// in a deck that had only this style's ballots.
part of blind_spots

// In a contest that two or more styles have, a mistake on one is flagged exactly when a machine
// that has it would still print the expected totals.
pub spec fn flags_all_hidden_on_styles(spots: [BlindSpot], deck: Deck) -> Bool {
  every style: Size, mistake: Mistake {
    if needs_item(deck, style, mistake) {
      flags_on(spots, style, mistake) != exposes_on(deck, deck.ballots, style, mistake)
    }
  }
}

pub spec fn needs_item(deck: Deck, style: Size, mistake: Mistake) -> Bool {
  is_possible_on(deck, style, mistake) and is_shared(deck, style, contest_of(mistake))
}

pub spec fn flags_on(spots: [BlindSpot], style: Size, mistake: Mistake) -> Bool {
  any spot in spots { stands_for(spot, style, mistake) }
}

spec fn stands_for(spot: BlindSpot, style: Size, mistake: Mistake) -> Bool {
  match spot {
    :on_style(wrong, inner) => wrong == style and names(inner, mistake)
    :untested_style(wrong) => wrong == style
    else => false
  }
}

// Whether the blind spot is for this mistake within one contest.
spec fn names(spot: BlindSpot, mistake: Mistake) -> Bool {
  match mistake {
    :swapped(a, b) => spot is :swap(tie) and tie.positions.has(a) and tie.positions.has(b)
    :crossed(_, _) => false
    :ignoring(at) => spot == :ignored(at)
    :doubling(at) => spot == :double_counted(at)
    :allowing_more(contest) => spot == :limit_too_high(contest)
    :allowing_fewer(contest) => spot == :limit_too_low(contest)
  }
}

// A style has items of its own only if it has ballots, and is untested only if it has none.
pub spec fn is_real_on_style(spot: BlindSpot, deck: Deck) -> Bool {
  match spot {
    :on_style(style, inner) => not with_style(deck.ballots, style).is_empty()
      and example_of(inner) is some(mistake)
      and needs_item(deck, style, mistake)
      and has_right_counts(inner, deck, with_style(deck.ballots, style))
    :untested_style(style) => with_style(deck.ballots, style).is_empty()
      and any mistake: Mistake { needs_item(deck, style, mistake) }
    else => false
  }
}

// If it's a tie, whether everyone in it is in one contest, and gets its count from these ballots.
spec fn has_right_counts(spot: BlindSpot, deck: Deck, ballots: [Frozen<Ballot>]) -> Bool {
  :swap(tie) = spot else return true
  every at in tie.positions {
    deck.has_position(at)
      and at.contest == tie.positions[0].contest
      and report.valid_votes(deck, ballots, at) == tie.total
  }
}

// Each one-style item stands for some mistake that a machine could get away with.
pub proof fn hides_a_mistake_on_style(spots: [BlindSpot], spot: BlindSpot, deck: Deck) {
  require flags_all_hidden_on_styles(spots, deck)
    and spots.has(spot)
    and is_real_on_style(spot, deck)
  claim not mistakes.exposes_all_on_styles(deck, deck.ballots)

  if spot is :on_style(style, inner) and example_of(inner) is some(mistake) {
    prove stands_for(spot, style, mistake)
  }
}

// With no blind spots, every mistake on one style changes a total, even those that get no item.
pub proof fn none_hides_on_a_style(spots: [BlindSpot], deck: Deck) {
  require flags_all_hidden(spots, deck) and flags_all_hidden_on_styles(spots, deck)
  claim if spots.is_empty() { mistakes.exposes_all_on_styles(deck, deck.ballots) }

  if not spots.is_empty() { return }
  prove every style: Size, mistake: Mistake {
    if is_possible_on(deck, style, mistake) and not needs_item(deck, style, mistake) {
      exposes_on(deck, deck.ballots, style, mistake)
    }
  } by {
    mistakes.same_unless_shared(deck, deck.ballots, style, mistake)
  }
}

fn one_style_spots(deck: Deck) -> List<BlindSpot> {
  claim flags_all_hidden_on_styles(result, deck)
  claim every spot in result { is_real_on_style(spot, deck) }

  var spots = List<BlindSpot>()
  for style in 0..deck.styles.size {
    invariant every spot in spots {
      is_real_on_style(spot, deck)
        and spot is :on_style(done, _) | :untested_style(done)
        and done < style
    }

    invariant every done: Size, mistake: Mistake {
      if done < style and needs_item(deck, done, mistake) {
        flags_on(spots, done, mistake) != exposes_on(deck, deck.ballots, done, mistake)
      }
    }

    spots.append(style_spots(deck, style))
  }

  spots
}

fn style_spots(deck: Deck, style: Size) -> List<BlindSpot> {
  proved require style < deck.styles.size
  claim every spot in result {
    is_real_on_style(spot, deck) and spot is :on_style(at, _) | :untested_style(at) and at == style
  }

  claim every mistake: Mistake {
    if needs_item(deck, style, mistake) {
      flags_on(result, style, mistake) != exposes_on(deck, deck.ballots, style, mistake)
    }
  }

  // The mistakes on every style already cover a contest that only one has.
  contests = List
    .filled_by(deck.contests.size, contest => Size(contest))
    .filter(contest => deck.shares(style, contest))
  prove every contest: Size { contests.has(contest) == is_shared(deck, style, contest) }
  if contests.is_empty() { return [] }

  own = deck.of_style(style)
  spots = spots_within(own, contests)
  prove every mistake: Mistake {
    if needs_item(deck, style, mistake) {
      is_named(spots, mistake) != exposes_on(deck, deck.ballots, style, mistake)
    }
  } by {
    mistakes.tested_is_exposed_on(deck, deck.ballots, style, mistake)
  }

  prove every spot in spots {
    example_of(spot) is some(mistake) and needs_item(deck, style, mistake)
  }

  if own.ballots.is_empty() and not spots.is_empty() { return [:untested_style(style)] }

  spots.map(spot => BlindSpot.on_style(style, spot))
}

// Returns the blind spots that lie within one of these contests.
fn spots_within(deck: Deck, contests: [Size]) -> List<BlindSpot> {
  proved require every contest in contests { contest < deck.contests.size }
  claim every mistake: Mistake {
    if is_within(deck, contests, mistake) {
      is_named(result, mistake) != is_tested(deck, deck.ballots, mistake)
    }
  }

  claim every spot in result {
    example_of(spot) is some(mistake)
      and is_within(deck, contests, mistake)
      and has_right_counts(spot, deck, deck.ballots)
  }

  totals = report.expected_totals(deck)
  found = contests.map(contest => contest_spots(deck, contest, totals[contest]))
  found.flat_map(spots => spots).sorted_by(spot => rank_of(spot))
}

// The kinds come in the same order as for mistakes on every style.
fn rank_of(spot: BlindSpot) -> Int {
  if spot is :swap(_) { 0 } else if spot is :ignored(_) | :double_counted(_) { 1 } else { 2 }
}

fn contest_spots(deck: Deck, contest: Size, totals: [Size]) -> List<BlindSpot> {
  proved require contest < deck.contests.size
    and totals.size == deck.contests[contest].candidates.size
  proved require every candidate, total in totals {
    total == report.valid_votes(deck, deck.ballots, Position { contest, candidate })
  }

  claim every mistake: Mistake {
    is_named(result, mistake)
        == (is_within(deck, [contest], mistake) and not is_tested(deck, deck.ballots, mistake))
      or not is_possible(deck, mistake)
  }

  claim every spot in result {
    example_of(spot) is some(mistake)
      and is_within(deck, [contest], mistake)
      and has_right_counts(spot, deck, deck.ballots)
  }

  lines = List.filled_by(totals.size, candidate => Line {
    position: Position { contest, candidate },
    total: totals[candidate],
  })

  prove every line: Line {
    lines.has(line)
      == (deck.has_position(line.position)
        and line.position.contest == contest
        and line.total == report.valid_votes(deck, deck.ballots, line.position))
  } by {
    if line.position.candidate < lines.size { prove lines.has(lines[line.position.candidate]) }
  }

  prove every at: Position {
    if deck.has_position(at) and at.contest == contest {
      lines.has(Line { position: at, total: totals[at.candidate] })
    }
  }

  spots = swaps(lines) + unvoted_positions(lines) + untested_limit(deck, contest)
  prove every mistake: Mistake {
    if is_possible(deck, mistake) {
      is_named(spots, mistake)
        == (is_within(deck, [contest], mistake) and not is_tested(deck, deck.ballots, mistake))
    }
  } by {
    cases mistake
  }

  spots
}

spec fn is_within(deck: Deck, contests: [Size], mistake: Mistake) -> Bool {
  is_possible(deck, mistake)
    and mistakes.is_in_one_contest(mistake)
    and contests.has(contest_of(mistake))
}

spec fn is_named(spots: [BlindSpot], mistake: Mistake) -> Bool {
  any spot in spots { names(spot, mistake) }
}

// Turns the planned votes into ballots, style by style.
part of proposal

// Returns ballots that expose every kind of mistake but crossed marks.
fn planned_ballots(deck: Deck) -> List<Frozen<Ballot>> {
  claim every ballot in result { fits(ballot.value, deck.contests, deck.styles) }
  claim tests_all_but_crossed(deck, deck.ballots + result)
  claim tests_each_style(deck, deck.ballots + result)

  plan = vote_plan.make(deck)
  var ballots = List<Frozen<Ballot>>()
  for style in 0..deck.styles.size {
    invariant every ballot in ballots {
      ballot.style < style and fits(ballot.value, deck.contests, deck.styles)
    }

    // Each style's ballots meet its part of the plan, and later styles' don't disturb that.
    invariant every done in 0..style { meets_all(deck, with_style(ballots, done), plan, done) }

    added = style_ballots(deck, plan, style)
    proof added_to_one_style(ballots, added, style)
    ballots.append(added)
  }

  proof plan_is_enough(deck, plan, ballots)
  ballots
}

fn style_ballots(deck: Deck, plan: [List<Need>], style: Size) -> List<Frozen<Ballot>> {
  proved require vote_plan.is_for(plan, deck) and style < deck.styles.size
  claim every ballot in result {
    ballot.style == style and fits(ballot.value, deck.contests, deck.styles)
  }

  claim meets_all(deck, result, plan, style)

  choices = List.filled_by(plan.size, contest => contest_choices(plan[contest][style], contest))
  deal_on_one_style(deck, style, choices)
}

proof fn added_to_one_style(earlier: [Frozen<Ballot>], added: [Frozen<Ballot>], style: Int) {
  require every ballot in earlier { ballot.style < style }
  require every ballot in added { ballot.style == style }
  claim identical(with_style(earlier + added, style), added)
  claim every done in 0..style {
    identical(with_style(earlier + added, done), with_style(earlier, done))
  }
}

spec fn tests_all_but_crossed(deck: Deck, ballots: [Frozen<Ballot>]) -> Bool {
  every mistake: Mistake {
    if is_possible(deck, mistake)
        and is_within_reach(deck, mistake)
        and mistake is not :crossed(_, _) {
      is_tested(deck, ballots, mistake)
    }
  }
}

spec fn tests_each_style(deck: Deck, ballots: [Frozen<Ballot>]) -> Bool {
  every style: Size, mistake: Mistake {
    if blind_spots.needs_item(deck, style, mistake) {
      is_tested(deck, with_style(ballots, style), mistake)
    }
  }
}

// Whether these ballots add what the plan needs of the style.
spec fn meets_all(deck: Deck, ballots: [Frozen<Ballot>], plan: [List<Need>], style: Int) -> Bool {
  every contest, needs in plan {
    needs.get(style) is some(need) and meets(deck, ballots, need, contest)
  }
}

spec fn meets(deck: Deck, ballots: [Frozen<Ballot>], need: Need, contest: Size) -> Bool {
  (has_ballot_with(ballots, contest, need.vote_for) or not need.needs_full)
    and (has_ballot_with(ballots, contest, need.vote_for + 1) or not need.needs_excess)
    and every candidate in 0..need.counts.size {
      valid_votes(deck, ballots, Position { contest, candidate }) == need.added_votes(candidate)
    }
}

// With the ballots that meet it, a style has the planned counts, and tests the contest's limit.
proof fn need_is_met(deck: Deck, added: [Frozen<Ballot>], need: Need, style: Size, contest: Size) {
  require need.is_for(deck, with_style(deck.ballots, style), style, contest)
  require meets(deck, with_style(added, style), need, contest)
  claim is_reached(deck, with_style(deck.ballots + added, style), need, contest)

  prove with_style(deck.ballots + added, style)
    == with_style(deck.ballots, style) + with_style(added, style)
}

spec fn is_reached(deck: Deck, own: [Frozen<Ballot>], need: Need, contest: Size) -> Bool {
  every at: Position {
    if deck.has_position(at) and at.contest == contest {
      valid_votes(deck, own, at) == need.count(at.candidate)
    }
  }
    and if need.is_on_style {
      not lacks_test(deck, own, :allowing_more(contest))
        and not lacks_test(deck, own, :allowing_fewer(contest))
    } else {
      true
    }
}

// Each style reaches its planned counts, and those add up to the planned totals.
proof fn plan_is_enough(deck: Deck, plan: [List<Need>], added: [Frozen<Ballot>]) {
  require vote_plan.is_for(plan, deck) and vote_plan.has_totals_apart(plan, deck)
  require every ballot in added { fits(ballot.value, deck.contests, deck.styles) }
  require every style in 0..deck.styles.size {
    meets_all(deck, with_style(added, style), plan, style)
  }

  claim tests_all_but_crossed(deck, deck.ballots + added)
  claim tests_each_style(deck, deck.ballots + added)

  spec all = deck.ballots + added
  prove every contest in 0..deck.contests.size, style in 0..deck.styles.size {
    is_reached(deck, with_style(all, style), plan[contest][style], contest)
  } by {
    need_is_met(deck, added, plan[contest][style], style, contest)
  }

  reaching_tests_each_style(deck, plan, all)
  reaching_tests_the_deck(deck, plan, all)
}

spec fn reaches(deck: Deck, ballots: [Frozen<Ballot>], plan: [List<Need>]) -> Bool {
  every contest, needs in plan {
    every style, need in needs { is_reached(deck, with_style(ballots, style), need, contest) }
  }
}

proof fn reaching_tests_each_style(deck: Deck, plan: [List<Need>], ballots: [Frozen<Ballot>]) {
  require vote_plan.is_for(plan, deck) and reaches(deck, ballots, plan)
  claim tests_each_style(deck, ballots)

  prove every style: Size, mistake: Mistake {
    if blind_spots.needs_item(deck, style, mistake) {
      is_tested(deck, with_style(ballots, style), mistake)
    }
  }
}

proof fn reaching_tests_the_deck(deck: Deck, plan: [List<Need>], ballots: [Frozen<Ballot>]) {
  require vote_plan.is_for(plan, deck) and vote_plan.has_totals_apart(plan, deck)
  require reaches(deck, ballots, plan)
  require every ballot in ballots { fits(ballot.value, deck.contests, deck.styles) }
  claim tests_all_but_crossed(deck, ballots)

  // The planned totals are reached, and so differ from the 0 of anyone who can't be marked.
  prove every at: Position {
    if deck.has_position(at) {
      valid_votes(deck, ballots, at) == vote_plan.planned_total(plan, at)
    }
  } by {
    styles_add_up(deck, ballots, plan[at.contest], at)
  }

  prove every at: Position {
    if deck.has_position(at) and not can_be_marked(deck, at) { valid_votes(deck, ballots, at) == 0 }
  }

  prove every contest in 0..deck.contests.size {
    if is_on_paper(deck, contest) {
      not lacks_test(deck, ballots, :allowing_more(contest))
        and not lacks_test(deck, ballots, :allowing_fewer(contest))
    }
  } by {
    if deck.styles.find_where(style => style.has_contest[contest]) is some(style) {
      prove plan[contest][style].is_on_style
      prove is_reached(deck, with_style(ballots, style), plan[contest][style], contest)
    }
  }

  prove every mistake: Mistake {
    if is_possible(deck, mistake)
        and is_within_reach(deck, mistake)
        and mistake is not :crossed(_, _) {
      is_tested(deck, ballots, mistake)
    }
  } by {
    cases mistake
  }
}

// A total is the sum of the counts on each style.
proof fn styles_add_up(deck: Deck, ballots: [Frozen<Ballot>], needs: [Need], at: Position) {
  require every style, need in needs {
    valid_votes(deck, with_style(ballots, style), at) == need.count(at.candidate)
  }

  claim valid_votes(deck, ballots.filter(ballot => ballot.style < needs.size), at)
    == vote_plan.sum_of(needs, at.candidate)

  if not needs.is_empty() { styles_add_up(deck, ballots, needs[..needs.size - 1], at) }
}

// Turns the planned votes into ballots, style by style.
part of proposal

// Returns ballots that expose every kind of mistake but crossed marks.
fn planned_ballots(deck: Deck) -> List<Frozen<Ballot>> {
  claim every ballot in result { fits(ballot.value, deck.contests, deck.styles) }
  claim tests_all_but_crossed(deck, deck.ballots + result)
  claim tests_each_style(deck, deck.ballots + result)

  plan = vote_plan.make(deck)
  var ballots = List<Frozen<Ballot>>()
  for style in 0..deck.styles.size {
    invariant every ballot in ballots {
      ballot.style < style and fits(ballot.value, deck.contests, deck.styles)
    }

    // Each style's ballots meet its part of the plan, and later styles' don't disturb that.
    invariant every done in 0..style { meets_all(deck, with_style(ballots, done), plan, done) }

    added = style_ballots(deck, plan, style)
    proof added_to_one_style(ballots, added, style)
    ballots.append(added)
  }

  proof plan_is_enough(deck, plan, ballots)
  ballots
}

proof fn added_to_one_style(earlier: [Frozen<Ballot>], added: [Frozen<Ballot>], style: Int) {
  require every ballot in earlier { ballot.style < style }
  require every ballot in added { ballot.style == style }
  claim identical(with_style(earlier + added, style), added)
  claim every done in 0..style {
    identical(with_style(earlier + added, done), with_style(earlier, done))
  }
}

spec fn tests_each_style(deck: Deck, ballots: [Frozen<Ballot>]) -> Bool {
  every style: Size, mistake: Mistake {
    if blind_spots.needs_item(deck, style, mistake) {
      is_tested(deck, with_style(ballots, style), mistake)
    }
  }
}

// Whether these ballots add what the plan needs of the style.
spec fn meets_all(deck: Deck, ballots: [Frozen<Ballot>], plan: [List<Need>], style: Int) -> Bool {
  every contest, needs in plan {
    needs.get(style) is some(need) and meets(deck, ballots, need, contest)
  }
}

spec fn meets(deck: Deck, ballots: [Frozen<Ballot>], need: Need, contest: Size) -> Bool {
  (has_ballot_with(ballots, contest, need.vote_for) or not need.needs_full)
    and (has_ballot_with(ballots, contest, need.vote_for + 1) or not need.needs_excess)
    and every candidate in 0..need.counts.size {
      valid_votes(deck, ballots, Position { contest, candidate }) == need.added_votes(candidate)
    }
}

// With the ballots that meet it, a style has the planned counts, and tests the contest's limit.
proof fn need_is_met(deck: Deck, added: [Frozen<Ballot>], need: Need, style: Size, contest: Size) {
  require need.is_for(deck, with_style(deck.ballots, style), style, contest)
  require meets(deck, with_style(added, style), need, contest)
  claim is_reached(deck, with_style(deck.ballots + added, style), need, contest)

  prove with_style(deck.ballots + added, style)
    == with_style(deck.ballots, style) + with_style(added, style)
}

spec fn is_reached(deck: Deck, own: [Frozen<Ballot>], need: Need, contest: Size) -> Bool {
  every at: Position {
    if deck.has_position(at) and at.contest == contest {
      valid_votes(deck, own, at) == need.count(at.candidate)
    }
  }
    and if need.is_on_style {
      not lacks_test(deck, own, :allowing_more(contest))
        and not lacks_test(deck, own, :allowing_fewer(contest))
    } else {
      true
    }
}

// Each style reaches its planned counts, and those add up to the planned totals.
proof fn plan_is_enough(deck: Deck, plan: [List<Need>], added: [Frozen<Ballot>]) {
  require vote_plan.is_for(plan, deck) and vote_plan.has_totals_apart(plan, deck)
  require every ballot in added { fits(ballot.value, deck.contests, deck.styles) }
  require every style in 0..deck.styles.size {
    meets_all(deck, with_style(added, style), plan, style)
  }

  claim tests_all_but_crossed(deck, deck.ballots + added)
  claim tests_each_style(deck, deck.ballots + added)

  spec all = deck.ballots + added
  prove every contest in 0..deck.contests.size, style in 0..deck.styles.size {
    is_reached(deck, with_style(all, style), plan[contest][style], contest)
  } by {
    need_is_met(deck, added, plan[contest][style], style, contest)
  }

  reaching_tests_each_style(deck, plan, all)
  reaching_tests_the_deck(deck, plan, all)
}

spec fn reaches(deck: Deck, ballots: [Frozen<Ballot>], plan: [List<Need>]) -> Bool {
  every contest, needs in plan {
    every style, need in needs { is_reached(deck, with_style(ballots, style), need, contest) }
  }
}

proof fn reaching_tests_each_style(deck: Deck, plan: [List<Need>], ballots: [Frozen<Ballot>]) {
  require vote_plan.is_for(plan, deck) and reaches(deck, ballots, plan)
  claim tests_each_style(deck, ballots)

  prove every style: Size, mistake: Mistake {
    if blind_spots.needs_item(deck, style, mistake) {
      is_tested(deck, with_style(ballots, style), mistake)
    }
  }
}

proof fn reaching_tests_the_deck(deck: Deck, plan: [List<Need>], ballots: [Frozen<Ballot>]) {
  require vote_plan.is_for(plan, deck) and vote_plan.has_totals_apart(plan, deck)
  require reaches(deck, ballots, plan)
  require every ballot in ballots { fits(ballot.value, deck.contests, deck.styles) }
  claim tests_all_but_crossed(deck, ballots)

  // The planned totals are reached, and so differ from the 0 of anyone who can't be marked.
  prove every at: Position {
    if deck.has_position(at) {
      valid_votes(deck, ballots, at) == vote_plan.planned_total(plan, at)
    }
  } by {
    styles_add_up(deck, ballots, plan[at.contest], at)
  }

  prove every at: Position {
    if deck.has_position(at) and not can_be_marked(deck, at) { valid_votes(deck, ballots, at) == 0 }
  }

  prove every contest in 0..deck.contests.size {
    if is_on_paper(deck, contest) {
      not lacks_test(deck, ballots, :allowing_more(contest))
        and not lacks_test(deck, ballots, :allowing_fewer(contest))
    }
  } by {
    if deck.styles.find_where(style => style.has_contest[contest]) is some(style) {
      prove plan[contest][style].is_on_style
      prove is_reached(deck, with_style(ballots, style), plan[contest][style], contest)
    }
  }

  prove every mistake: Mistake {
    if is_possible(deck, mistake)
        and is_within_reach(deck, mistake)
        and mistake is not :crossed(_, _) {
      is_tested(deck, ballots, mistake)
    }
  } by {
    cases mistake
  }
}

// A total is the sum of the counts on each style.
proof fn styles_add_up(deck: Deck, ballots: [Frozen<Ballot>], needs: [Need], at: Position) {
  require every style, need in needs {
    valid_votes(deck, with_style(ballots, style), at) == need.count(at.candidate)
  }

  claim valid_votes(deck, ballots.filter(ballot => ballot.style < needs.size), at)
    == vote_plan.sum_of(needs, at.candidate)

  if not needs.is_empty() { styles_add_up(deck, ballots, needs[..needs.size - 1], at) }
}

fn style_ballots(deck: Deck, plan: [List<Need>], style: Size) -> List<Frozen<Ballot>> {
  proved require vote_plan.is_for(plan, deck) and style < deck.styles.size
  claim every ballot in result {
    ballot.style == style and fits(ballot.value, deck.contests, deck.styles)
  }

  claim meets_all(deck, result, plan, style)

  choices = List.filled_by(plan.size, contest => contest_choices(plan[contest][style], contest))
  deal_on(deck, style, choices)
}

// Returns the choices that cast the extra votes, and those that test the contest's limit.
fn contest_choices(need: Need, contest: Size) -> List<Choice> {
  claim every choice in result { choice.size == need.counts.size }
  claim need.is_on_style or need.needs_full or need.needs_excess or result.is_empty()
  claim not need.needs_full or any choice in result { choice.count(mark => mark) == need.vote_for }
  claim not need.needs_excess
    or any choice in result { choice.count(mark => mark) == need.vote_for + 1 }
  claim every candidate in 0..need.counts.size {
    votes_cast(result, candidate, need.vote_for) == need.added_votes(candidate)
  }

  var choices = List<Choice>()
  if need.needs_full { choices.push(marking_first(need.vote_for, need.counts.size)) }
  choices.append(valid_choices(need.extra_votes(), need.vote_for))
  if need.needs_excess {
    // Each contest's excess goes at a different depth, so that it tends to sit beside valid votes.
    choices.insert(min(contest, choices.size), marking_first(need.vote_for + 1, need.counts.size))
  }

  choices
}

fn marking_first(count: Size, candidate_count: Size) -> Choice {
  claim result.size == candidate_count and result.count(mark => mark) == count
  claim every candidate, is_marked in result { is_marked == (candidate < count) }

  List.filled(count, true) + List.filled(candidate_count - count, false)
}

// Puts each contest's choices onto ballots of this style, in order. A long contest needs a great
// many ballots, so those that are alike share their memory.
fn deal_on(deck: Deck, style: Size, choices: [List<Choice>]) -> List<Frozen<Ballot>> {
  proved require can_deal_on(deck, style, choices)
  claim every ballot in result {
    ballot.style == style and fits(ballot.value, deck.contests, deck.styles)
  }

  claim every contest, needed in choices { is_dealt(deck, result, contest, needed) }

  var ballots = List<Frozen<Ballot>>()
  for row in 0..(choices.map(needed => needed.size).max() else 0) {
    invariant ballots.size == row
    invariant every done, ballot in ballots { is_row(deck, ballot.value, style, choices, done) }

    if row > 0 and choices.all(needed => repeats_at(needed, row)) {
      ballots.push(ballots[row - 1])
    } else {
      ballots.push(Frozen.of(ballot_in_row(deck, style, choices, row)))
    }
  }

  prove every contest, needed in choices { is_dealt(deck, ballots, contest, needed) } by {
    rows_are_dealt(deck, ballots, contest, needed)
  }

  ballots
}

spec fn can_deal_on(deck: Deck, style: Size, choices: [List<Choice>]) -> Bool {
  style < deck.styles.size
    and choices.size == deck.contests.size
    and every contest, needed in choices {
      every choice in needed {
        choice.size == deck.contests[contest].candidates.size
          and mistakes.is_on_style(deck, style, contest)
      }
    }
}

spec fn is_row(deck: Deck, ballot: Ballot, style: Size, choices: [List<Choice>], row: Int) -> Bool {
  ballot.style == style
    and fits(ballot, deck.contests, deck.styles)
    and every contest, needed in choices { has_choice(ballot, contest, needed, row) }
}

// A contest is left blank once its choices have run out.
spec fn has_choice(ballot: Ballot, contest: Int, choices: [Choice], row: Int) -> Bool {
  ballot.marks.get(contest) is some(marks)
    and if choices.get(row) is some(choice) { marks == choice } else { not marks.has(true) }
}

proof fn rows_are_dealt(deck: Deck, ballots: [Frozen<Ballot>], contest: Size, choices: [Choice]) {
  require choices.size <= ballots.size
  require every row, ballot in ballots { has_choice(ballot.value, contest, choices, row) }
  claim is_dealt(deck, ballots, contest, choices)

  if not ballots.is_empty() {
    rows_are_dealt(
      deck,
      ballots[..ballots.size - 1],
      contest,
      choices.first_items(ballots.size - 1),
    )
  }
}

// Whether this row marks the contest just as the one before it does.
fn repeats_at(choices: [Choice], row: Size) -> Bool {
  row > choices.size or row < choices.size and choices[row] == choices[row - 1]
}

fn ballot_in_row(deck: Deck, style: Size, choices: [List<Choice>], row: Size) -> Ballot {
  proved require can_deal_on(deck, style, choices)
  claim is_row(deck, result, style, choices, row)

  var ballot = deck.blank_ballot(style)
  for contest, needed in choices {
    if row < needed.size { ballot.marks[contest] = needed[row] }
  }

  ballot
}

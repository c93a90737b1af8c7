// Deals each contest's choices onto ballots.
//
// The planned ballots use `deal_on_one_style`, since the plan says which style each vote is on.
// Ballots for crossed marks use `deal_on_any_styles`, since any style that has the contest will do.
part of proposal

// Whether the ballots make each of these choices in the contest, and cast no other votes there.
spec fn is_dealt(deck: Deck, ballots: [Frozen<Ballot>], contest: Int, choices: [Choice]) -> Bool {
  every choice in choices {
    any ballot in ballots { ballot.marks.get(contest) == choice }
  }
    and every at: Position {
      if at.contest == contest {
        valid_votes(deck, ballots, at) == votes_cast(choices, at.candidate, limit_of(deck, contest))
      }
    }
}

// Puts each contest's choices onto ballots of this style, in order. A long contest needs a great
// many ballots, so those that are alike share their memory.
fn deal_on_one_style(deck: Deck, style: Size, choices: [List<Choice>]) -> List<Frozen<Ballot>> {
  proved require can_deal_on_one_style(deck, style, choices)
  claim every ballot in result {
    ballot.style == style and fits(ballot.value, deck.contests, deck.styles)
  }

  claim every contest, needed in choices { is_dealt(deck, result, contest, needed) }

  var ballots = List<Frozen<Ballot>>()
  for row in 0..(choices.map(needed => needed.size).max() else 0) {
    invariant ballots.size == row
    invariant every done, ballot in ballots { is_row(deck, ballot.value, style, choices, done) }

    if row > 0 and choices.all(needed => repeats_at(needed, row)) {
      ballots.push(ballots[row - 1])
    } else {
      ballots.push(Frozen.of(ballot_in_row(deck, style, choices, row)))
    }
  }

  prove every contest, needed in choices { is_dealt(deck, ballots, contest, needed) } by {
    rows_are_dealt(deck, ballots, contest, needed)
  }

  ballots
}

spec fn can_deal_on_one_style(deck: Deck, style: Size, choices: [List<Choice>]) -> Bool {
  style < deck.styles.size
    and choices.size == deck.contests.size
    and every contest, needed in choices {
      every choice in needed {
        choice.size == deck.contests[contest].candidates.size
          and mistakes.is_on_style(deck, style, contest)
      }
    }
}

spec fn is_row(deck: Deck, ballot: Ballot, style: Size, choices: [List<Choice>], row: Int) -> Bool {
  ballot.style == style
    and fits(ballot, deck.contests, deck.styles)
    and every contest, needed in choices { has_choice(ballot, contest, needed, row) }
}

// A contest is left blank once its choices have run out.
spec fn has_choice(ballot: Ballot, contest: Int, choices: [Choice], row: Int) -> Bool {
  ballot.marks.get(contest) is some(marks)
    and if choices.get(row) is some(choice) { marks == choice } else { not marks.has(true) }
}

proof fn rows_are_dealt(deck: Deck, ballots: [Frozen<Ballot>], contest: Size, choices: [Choice]) {
  require choices.size <= ballots.size
  require every row, ballot in ballots { has_choice(ballot.value, contest, choices, row) }
  claim is_dealt(deck, ballots, contest, choices)

  if not ballots.is_empty() {
    rows_are_dealt(
      deck,
      ballots[..ballots.size - 1],
      contest,
      choices.first_items(ballots.size - 1),
    )
  }
}

// Whether this row marks the contest just as the one before it does.
fn repeats_at(choices: [Choice], row: Size) -> Bool {
  row > choices.size or row < choices.size and choices[row] == choices[row - 1]
}

fn ballot_in_row(deck: Deck, style: Size, choices: [List<Choice>], row: Size) -> Ballot {
  proved require can_deal_on_one_style(deck, style, choices)
  claim is_row(deck, result, style, choices, row)

  var ballot = deck.blank_ballot(style)
  for contest, needed in choices {
    if row < needed.size { ballot.marks[contest] = needed[row] }
  }

  ballot
}

// Puts each contest's choices onto ballots, in order. Each ballot gets the style whose contests
// have the most choices left.
fn deal_on_any_styles(deck: Deck, choices: [List<Choice>]) -> List<Frozen<Ballot>> {
  proved require can_deal_on_any_styles(deck, choices)
  claim terminates
  claim every contest, needed in choices { is_dealt(deck, result, contest, needed) }
  claim every ballot in result {
    every contest, needed in choices {
      not needed.is_empty() or not ballot.marks[contest].has(true)
    }
  }

  claim every ballot in result { fits(ballot.value, deck.contests, deck.styles) }

  var ballots = List<Frozen<Ballot>>(), left = choices.map(needed => needed.size)
  while left.any(count => count > 0) {
    invariant left.size == choices.size
      and every contest, count in left { 0 <= count <= choices[contest].size }
    invariant every contest, needed in choices {
      is_dealt(deck, ballots, contest, needed[..needed.size - left[contest]])
    }

    decreases left.sum()

    spec before = left
    style = deck.styles.find_max_by(style => choices_left(style.has_contest, left))
      else panic("there's always a style")
    spec has_contest = deck.styles[style].has_contest
    prove any contest, count in left { count > 0 and has_contest[contest] }
    var ballot = deck.blank_ballot(style)
    for contest in 0..deck.contests.size {
      invariant ballot.style == style and fits(ballot, deck.contests, deck.styles)
      invariant left.size == before.size and every other, needed in choices {
        if other < contest and has_contest[other] and before[other] > 0 {
          left[other] == before[other] - 1
            and ballot.marks[other] == needed[needed.size - before[other]]
        } else {
          left[other] == before[other] and not ballot.marks[other].has(true)
        }
      }

      invariant left.sum() <= before.sum()
      invariant if any other in 0..contest { before[other] > 0 and has_contest[other] } {
        left.sum() < before.sum()
      }

      if deck.styles[style].has_contest[contest] and left[contest] > 0 {
        ballot.marks[contest] = choices[contest][choices[contest].size - left[contest]]
        left[contest] -= 1
      }
    }

    ballots.push(Frozen.of(ballot))
  }

  ballots
}

// Whether each choice has the shape of its contest, and some style that it can be marked on.
spec fn can_deal_on_any_styles(deck: Deck, choices: [List<Choice>]) -> Bool {
  choices.size == deck.contests.size and every contest, needed in choices {
    every choice in needed {
      choice.size == deck.contests[contest].candidates.size and is_on_paper(deck, contest)
    }
  }
}

fn choices_left(has_contest: [Bool], left: [Int]) -> Int {
  proved require has_contest.size == left.size and every count in left { count >= 0 }
  claim (result > 0) == any contest, count in left { count > 0 and has_contest[contest] }

  var count = 0
  for contest, is_included in has_contest {
    if is_included { count += left[contest] }
  }

  count
}

// The setup mistakes that would leave every total as expected, so that the deck wouldn't show them.
part style_spots

import ./crossings { Crossings, Pair }
import ./deck { Ballot, Deck, Position, with_style }
import ./mistakes {
  Mistake, contest_of, exposes, exposes_on, is_possible, is_possible_on, is_shared, is_tested,
}
import ./report { Line, expected_total }

// Candidates with one expected total. Any two of them could be swapped unnoticed.
pub data Tie { total: Size, positions: List<Position> }

pub type BlindSpot =
  | swap(Tie)
  // A pair with equal totals is a swap, and isn't listed again here.
  | crossed(Pair)
  | ignored(Position)
  | double_counted(Position)
  // The machine allows one mark more in this contest than it should, or one fewer.
  | limit_too_high(Size)
  | limit_too_low(Size)
  // A mistake within one contest, on the ballots of just this style. A tie has that style's counts.
  | on_style(style: Size, BlindSpot)
  // This stands for all the one-style mistakes of a style that has no ballots.
  | untested_style(Size)

pub fn find(deck: Deck) -> List<BlindSpot> { find_with(deck, report.expected_report(deck)) }

// The same, for a caller that already has the deck's report.
pub fn find_with(deck: Deck, lines: [Line]) -> List<BlindSpot> {
  proved require report.has_every_total(lines, deck)

  // Two candidates are flagged as a swap exactly when their expected totals are equal.
  claim every a: Position, b: Position {
    if deck.has_position(a) and deck.has_position(b) and a != b {
      flags_swap(result, a, b) == (expected_total(deck, a) == expected_total(deck, b))
    }
  }

  claim every at: Position {
    if deck.has_position(at) {
      result.has(:ignored(at)) == (expected_total(deck, at) == 0)
        and result.has(:double_counted(at)) == (expected_total(deck, at) == 0)
    }
  }

  // A pair with different totals is flagged as crossed marks exactly when that would change none.
  claim every pair: Pair {
    result.has(:crossed(pair)) == crossings.is_hidden(deck, deck.ballots, pair)
  }

  claim flags_all_hidden(result, deck)
  claim flags_all_hidden_on_styles(result, deck)
  claim every spot in result { is_real(spot, deck) }

  prove every at: Position {
    if deck.has_position(at) {
      lines.has(Line { position: at, total: expected_total(deck, at) })
    }
  }

  spots = swaps(lines)
    + crossed_marks(deck)
    + unvoted_positions(lines)
    + untested_limits(deck)
    + one_style_spots(deck)
  prove every mistake: Mistake {
    if is_possible(deck, mistake) and mistake is not :crossed(_, _) {
      flags(spots, mistake) != exposes(deck, deck.ballots, mistake)
    }
  } by {
    mistakes.tested_is_exposed(deck, deck.ballots, mistake)
    prove flags(spots, mistake) != is_tested(deck, deck.ballots, mistake) by { cases mistake }
  }

  spots
}

// A mistake is flagged exactly when a machine that has it would still print the expected totals.
// Two candidates with equal totals are flagged whatever their crossed marks would do.
pub spec fn flags_all_hidden(spots: [BlindSpot], deck: Deck) -> Bool {
  every mistake: Mistake {
    if is_possible(deck, mistake) { flags(spots, mistake) == must_flag(deck, mistake) }
  }
}

pub spec fn must_flag(deck: Deck, mistake: Mistake) -> Bool {
  not exposes(deck, deck.ballots, mistake)
    or mistake is :crossed(a, b) and not exposes(deck, deck.ballots, :swapped(a, b))
}

// Whether the blind spot stands for some mistake that a machine could have.
pub spec fn is_real(spot: BlindSpot, deck: Deck) -> Bool {
  match spot {
    :swap(tie) => tie.positions.size >= 2
      and is_possible(deck, :swapped(tie.positions[0], tie.positions[1]))
      and every at in tie.positions {
        deck.has_position(at) and report.valid_votes(deck, deck.ballots, at) == tie.total
      }
    :crossed(pair) => is_possible(deck, :crossed(pair.first, pair.second))
    :ignored(at) | :double_counted(at) => deck.has_position(at)
    :limit_too_high(contest) => is_possible(deck, :allowing_more(contest))
    :limit_too_low(contest) => is_possible(deck, :allowing_fewer(contest))
    :on_style(_, _) | :untested_style(_) => is_real_on_style(spot, deck)
  }
}

// There's no blind spot unless a machine could get away with some mistake.
pub proof fn each_is_a_hidden_mistake(spots: [BlindSpot], deck: Deck) {
  require flags_all_hidden(spots, deck) and flags_all_hidden_on_styles(spots, deck)
  require every spot in spots { is_real(spot, deck) }
  claim spots.is_empty()
    or not mistakes.exposes_all_on_styles(deck, deck.ballots)
    or any mistake: Mistake {
      is_possible(deck, mistake) and not exposes(deck, deck.ballots, mistake)
    }

  spot = spots.first() else return
  if example_of(spot) is none { hides_a_mistake_on_style(spots, spot, deck) }
}

// One of the mistakes that the blind spot stands for, unless it's about one style.
spec fn example_of(spot: BlindSpot) -> Mistake? {
  match spot {
    :swap(tie) => :swapped(try tie.positions.get(0), try tie.positions.get(1))
    :crossed(pair) => :crossed(pair.first, pair.second)
    :ignored(at) => :ignoring(at)
    :double_counted(at) => :doubling(at)
    :limit_too_high(contest) => :allowing_more(contest)
    :limit_too_low(contest) => :allowing_fewer(contest)
    :on_style(_, _) | :untested_style(_) => none
  }
}

pub spec fn flags(spots: [BlindSpot], mistake: Mistake) -> Bool {
  match mistake {
    :swapped(a, b) => flags_swap(spots, a, b)
    :crossed(a, b) => flags_swap(spots, a, b) or spots.has(:crossed(Pair { first: a, second: b }))
    :ignoring(at) => spots.has(:ignored(at))
    :doubling(at) => spots.has(:double_counted(at))
    :allowing_more(contest) => spots.has(:limit_too_high(contest))
    :allowing_fewer(contest) => spots.has(:limit_too_low(contest))
  }
}

spec fn flags_swap(spots: [BlindSpot], a: Position, b: Position) -> Bool {
  any spot in spots {
    spot is :swap(tie) and tie.positions.has(a) and tie.positions.has(b)
  }
}

fn swaps(lines: [Line]) -> List<BlindSpot> {
  proved require every j in 0..lines.size {
    every i in 0..j { lines[i].position != lines[j].position }
  }

  claim every spot in result {
    spot is :swap(tie) and tie.positions.size >= 2 and tie.positions[0] != tie.positions[1]
  }

  claim every spot in result {
    spot is :swap(tie)
      and every position in tie.positions { lines.has(Line { position, total: tie.total }) }
  }

  claim every a in lines, b in lines {
    if a.position != b.position and a.total == b.total {
      flags_swap(result, a.position, b.position)
    }
  }

  var spots = List<BlindSpot>()
  totals = Set.of(lines.map(line => line.total)).keys()
  for index, total in totals {
    invariant every a in lines, b in lines {
      if a.position != b.position and a.total == b.total and totals[..index].has(a.total) {
        flags_swap(spots, a.position, b.position)
      }
    }

    positions = lines.filter(line => line.total == total).map(line => line.position)

    if positions.size >= 2 { spots.push(:swap(Tie { total, positions })) }
  }

  spots
}

fn crossed_marks(deck: Deck) -> List<BlindSpot> {
  claim every spot in result { spot is :crossed(_) }
  claim every pair: Pair {
    result.has(:crossed(pair)) == crossings.is_hidden(deck, deck.ballots, pair)
  }

  Crossings.new(deck).hidden().map(pair => BlindSpot.crossed(pair))
}

// A total of 0 stays 0 whether its votes are dropped or doubled.
fn unvoted_positions(lines: [Line]) -> List<BlindSpot> {
  claim every spot in result {
    spot is :ignored(position) | :double_counted(position)
      and lines.has(Line { position, total: 0 })
  }

  claim every line in lines {
    if line.total == 0 {
      result.has(:ignored(line.position)) and result.has(:double_counted(line.position))
    }
  }

  var spots = List<BlindSpot>()
  for line in lines {
    if line.total == 0 {
      spots.extend([:ignored(line.position), :double_counted(line.position)])
    }
  }

  spots
}

fn untested_limits(deck: Deck) -> List<BlindSpot> {
  claim every spot in result { spot is :limit_too_high(_) | :limit_too_low(_) }
  claim every contest: Size {
    result.has(:limit_too_high(contest)) == is_untested(deck, :allowing_more(contest))
      and result.has(:limit_too_low(contest)) == is_untested(deck, :allowing_fewer(contest))
  }

  var spots = List<BlindSpot>()
  for contest in 0..deck.contests.size {
    invariant every done: Size {
      spots.has(:limit_too_high(done))
          == (done < contest and is_untested(deck, :allowing_more(done)))
        and spots.has(:limit_too_low(done))
          == (done < contest and is_untested(deck, :allowing_fewer(done)))
    }

    spots.append(untested_limit(deck, contest))
  }

  spots
}

fn untested_limit(deck: Deck, contest: Size) -> List<BlindSpot> {
  claim every spot in result {
    spot is :limit_too_high(at) | :limit_too_low(at) and at == contest
  }

  claim result.has(:limit_too_high(contest)) == is_untested(deck, :allowing_more(contest))
  claim result.has(:limit_too_low(contest)) == is_untested(deck, :allowing_fewer(contest))

  var spots = List<BlindSpot>()
  if hides_high_limit(deck, contest) { spots.push(:limit_too_high(contest)) }
  if hides_low_limit(deck, contest) { spots.push(:limit_too_low(contest)) }
  spots
}

pub spec fn is_untested(deck: Deck, mistake: Mistake) -> Bool {
  is_possible(deck, mistake) and not is_tested(deck, deck.ballots, mistake)
}

// Only a ballot with exactly one mark too many would count differently.
pub fn hides_high_limit(deck: Deck, contest: Size) -> Bool {
  claim result == is_untested(deck, :allowing_more(contest))

  lacks_ballot_with(deck, contest, deck.contests[contest].vote_for + 1)
}

// Only a ballot that uses all its votes would count differently. A limit of 1 can't be set lower.
pub fn hides_low_limit(deck: Deck, contest: Size) -> Bool {
  claim result == is_untested(deck, :allowing_fewer(contest))

  limit = deck.contests[contest].vote_for
  limit >= 2 and lacks_ballot_with(deck, contest, limit)
}

// Whether a voter could make this many marks in the contest, but no ballot of the deck does.
fn lacks_ballot_with(deck: Deck, contest: Size, marks: Int) -> Bool {
  marks <= deck.contests[contest].candidates.size
    and not deck.ballots.any(ballot => ballot.value.mark_count(contest) == marks)
}

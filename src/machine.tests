// A counting machine for tests, which can be set up wrongly. It's written from the spec's words,
// and uses none of the program's counting.
import ./deck { Deck, Position }

pub type Setup =
  | correct
  | swapped(Position, Position)
  | crossed(Position, Position)
  | ignoring(Position)
  | doubling(Position)
  | allowing(contest: Size, marks: Int)
  // The machine is set up like this for one style, and correctly for the others.
  | on_style(style: Size, Setup)

// Feeds the deck through, and returns the totals in the order of the ballot paper.
pub fn count(deck: Deck, whole_setup: Setup) -> List<Int> {
  var counters = Map.of(deck.positions(), position => (position, 0))
  for ballot in deck.ballots {
    setup = setup_for(ballot.style, whole_setup)
    for contest, marks in ballot.marks {
      var marked = List<Position>(), limit: Int = deck.contests[contest].vote_for
      for candidate in 0..marks.size {
        position = Position { contest, candidate }
        if ballot.value.is_marked(place_read_for(position, setup)) { marked.push(position) }
      }

      if setup is :allowing(wrong, allowed) and wrong == contest { limit = allowed }
      if marked.size > limit { continue }
      for position in marked {
        for counter in counters_for(position, setup) { counters.increment(counter) }
      }
    }
  }

  counters.values()
}

fn setup_for(style: Size, setup: Setup) -> Setup {
  match setup {
    :on_style(wrong, mistake) => if style == wrong { mistake } else { :correct }
    else => setup
  }
}

fn place_read_for(position: Position, setup: Setup) -> Position {
  match setup {
    :crossed(a, b) if position == a => b
    :crossed(a, b) if position == b => a
    else => position
  }
}

fn counters_for(position: Position, setup: Setup) -> List<Position> {
  match setup {
    :swapped(a, b) if position == a => [b]
    :swapped(a, b) if position == b => [a]
    :ignoring(wrong) if position == wrong => []
    :doubling(wrong) if position == wrong => [position, position]
    else => [position]
  }
}

// Every single mistake that some voter's ballot could be miscounted by.
pub fn mistakes(deck: Deck) -> List<Setup> { every_style_mistakes(deck) + one_style_mistakes(deck) }

pub fn every_style_mistakes(deck: Deck) -> List<Setup> {
  positions = deck.positions()
  var setups = List<Setup>()
  for index, position in positions {
    setups.extend([:ignoring(position), :doubling(position)])
    for other in positions[..index] {
      setups.push(:swapped(other, position))
      if other.contest != position.contest { setups.push(:crossed(other, position)) }
    }
  }

  for index, contest in deck.contests {
    limit = contest.vote_for
    if limit < contest.candidates.size { setups.push(:allowing(index, limit + 1)) }
    if 2 <= limit <= contest.candidates.size { setups.push(:allowing(index, limit - 1)) }
  }

  setups
}

// Every mistake within one contest, on each style that has that contest.
pub fn one_style_mistakes(deck: Deck) -> List<Setup> {
  everywhere = every_style_mistakes(deck)
  var setups = List<Setup>()
  for index, style in deck.styles {
    for setup in everywhere {
      if contests_in(setup) is [contest] and style.has_contest[contest] {
        setups.push(:on_style(index, setup))
      }
    }
  }

  setups
}

pub fn contests_in(setup: Setup) -> List<Size> {
  match setup {
    :swapped(a, b) if a.contest == b.contest => [a.contest]
    :swapped(a, b) | :crossed(a, b) => [a.contest, b.contest]
    :ignoring(position) | :doubling(position) => [position.contest]
    :allowing(contest, _) => [contest]
    :on_style(_, mistake) => contests_in(mistake)
    :correct => []
  }
}

// Whether it's a one-style mistake in a contest that no other style has.
pub fn is_covered(deck: Deck, setup: Setup) -> Bool {
  setup is :on_style(_, _)
    and deck.styles.count(style => style.has_contest[contests_in(setup)[0]]) == 1
}

// The mistakes with which the machine still prints the right totals.
pub fn unnoticed_mistakes(deck: Deck) -> List<Setup> {
  right = count(deck, :correct)
  mistakes(deck).filter(setup => count(deck, setup) == right)
}

// The same, without the crossed marks of two candidates who are already there as a swap, or the
// one-style mistakes that are just like those on every style.
pub fn mistakes_to_list(deck: Deck) -> List<Setup> {
  unnoticed = unnoticed_mistakes(deck)
  unnoticed
    .filter(setup => not (setup is :crossed(a, b) and unnoticed.has(:swapped(a, b))))
    .filter(setup => not is_covered(deck, setup))
}

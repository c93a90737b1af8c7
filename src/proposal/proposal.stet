// Proposes extra ballots that expose a deck's blind spots.
//
// Swapped, ignored and double-counted positions all show once every candidate has a total of their
// own above 0, and a count on each style that no rival shares. Each step has its own file:
//
// 1. Plan such counts (vote_plan), as what each style has to add in each contest (need).
// 2. Work out the ways to mark each contest that reach them (choices).
// 3. Deal those onto each style's ballots (dealing).
// 4. Add ballots for any crossed marks that are still hidden. Too many marks always expose them
//    (overvoting_ballots), but more votes are sometimes shorter (raising_ballots).
//
// planned_ballots takes the first three steps, and proves that they expose all but crossed marks.
// The proposal aims for a short stack, but not for the shortest.
part choices, dealing, planned_ballots, overvoting_ballots, raising_ballots

import ../blind_spots { BlindSpot }
import ../crossings { Crossings, Pair, is_hidden }
import ../deck { Ballot, Deck, Position, fits, with_style }
import ../mistakes {
  Mistake, can_be_marked, exposes, has_mark, is_on_paper, is_possible, is_tested, is_within_reach,
  misread_votes, has_ballot_with, is_possible_on, exposes_on,
}
import ../report { limit_of, valid_votes }
import ./need { Need, fewest_choices, lacks_test }
import ./vote_plan

pub fn propose(deck: Deck) -> List<Frozen<Ballot>> {
  claim every ballot in result { fits(ballot.value, deck.contests, deck.styles) }

  // A proposed ballot contains only contests that belong to its style.
  claim every ballot in result {
    every contest, marks in ballot.marks {
      if marks.has(true) { deck.styles[ballot.style].has_contest[contest] }
    }
  }

  // It ends, and with its ballots the deck exposes every mistake that any ballot could.
  claim terminates
  claim completes(deck, result)

  planned = planned_ballots(deck)
  overvoting = overvoting_ballots(deck, planned)

  // Votes are sometimes quicker, though there's no guarantee that they work. Trying them means
  // counting every ballot again, which isn't worth it to save less than one in a thousand.
  if overvoting.size > 1 + planned.size / 1000 {
    raising = raising_ballots(with_added(deck, planned))
    if raising.size < overvoting.size and is_enough(deck, planned + raising) {
      return planned + raising
    }
  }

  proof both_complete(deck, planned, overvoting)
  planned + overvoting
}

fn with_added(take deck: Deck, ballots: [Frozen<Ballot>]) -> Deck {
  proved require every ballot in ballots { fits(ballot.value, deck.contests, deck.styles) }

  deck.add_ballots(ballots)
  deck
}

fn is_enough(deck: Deck, ballots: [Frozen<Ballot>]) -> Bool {
  proved require every ballot in ballots { fits(ballot.value, deck.contests, deck.styles) }
  claim if result { completes(deck, ballots) }

  after = with_added(deck, ballots)
  spots = blind_spots.find(after)
  proof blind_spots.none_hides_on_a_style(spots, after)
  spots.is_empty()
}

// The overvoting ballots change no total, so they undo nothing that the planned ones did.
proof fn both_complete(deck: Deck, planned: [Frozen<Ballot>], overvoting: [Frozen<Ballot>]) {
  require every ballot in planned + overvoting { fits(ballot.value, deck.contests, deck.styles) }
  require tests_all_but_crossed(deck, deck.ballots + planned) and casts_no_votes(deck, overvoting)
  require tests_each_style(deck, deck.ballots + planned)
  require every pair: Pair {
    not is_hidden(deck, deck.ballots + planned + overvoting, pair)
  }

  claim completes(deck, planned + overvoting)

  spec all = deck.ballots + (planned + overvoting)

  prove every mistake: Mistake {
    if is_possible(deck, mistake) and is_within_reach(deck, mistake) { exposes(deck, all, mistake) }
  } by {
    mistakes.tested_is_exposed(deck, all, mistake)
    if mistake is :crossed(a, b) {
      prove is_tested(deck, deck.ballots + planned, :swapped(a, b))
    }
  }

  prove every style: Size, mistake: Mistake {
    if is_possible_on(deck, style, mistake) { exposes_on(deck, all, style, mistake) }
  } by {
    if blind_spots.needs_item(deck, style, mistake) {
      stays_tested(deck, deck.ballots + planned, overvoting, style, mistake)
      mistakes.tested_is_exposed_on(deck, all, style, mistake)
    } else {
      mistakes.same_unless_shared(deck, all, style, mistake)
    }
  }
}

// Ballots that cast no votes change no style's counts either.
proof fn stays_tested(
  deck: Deck,
  earlier: [Frozen<Ballot>],
  added: [Frozen<Ballot>],
  style: Size,
  mistake: Mistake,
) {
  require is_possible_on(deck, style, mistake) and casts_no_votes(deck, added)
  require is_tested(deck, with_style(earlier, style), mistake)
  claim is_tested(deck, with_style(earlier + added, style), mistake)

  prove casts_no_votes(deck, with_style(added, style))
}

// Whether the deck, with these ballots added, exposes every mistake that any ballot could, whether
// it's on every style or on just one.
pub spec fn completes(deck: Deck, ballots: [Frozen<Ballot>]) -> Bool {
  mistakes.exposes_all_on_styles(deck, deck.ballots + ballots) and every mistake: Mistake {
    if is_possible(deck, mistake) and is_within_reach(deck, mistake) {
      exposes(deck, deck.ballots + ballots, mistake)
    }
  }
}

// What `completes` means for the list of blind spots, once the ballots have been added.
pub proof fn leaves_no_blind_spot(
  before: Deck,
  added: [Frozen<Ballot>],
  after: Deck,
  spots: [BlindSpot],
) {
  require completes(before, added) and after.ballots == before.ballots + added
  require after.contests == before.contests and after.styles == before.styles
  require blind_spots.flags_all_hidden(spots, after)
  require blind_spots.flags_all_hidden_on_styles(spots, after)
  require every spot in spots { blind_spots.is_real(spot, after) }
  claim every mistake: Mistake {
    if is_possible(after, mistake) and is_within_reach(after, mistake) {
      not blind_spots.flags(spots, mistake)
    }
  }

  claim if every contest in 0..after.contests.size { is_on_paper(after, contest) } {
    spots.is_empty()
  }

  claim every spot in spots { spot is not :on_style(_, _) | :untested_style(_) }

  prove mistakes.exposes_all_on_styles(after, after.ballots)
  prove every spot in spots { spot is not :on_style(_, _) | :untested_style(_) } by {
    if spot is :on_style(_, _) | :untested_style(_) {
      blind_spots.hides_a_mistake_on_style(spots, spot, after)
    }
  }

  blind_spots.each_is_a_hidden_mistake(spots, after)
}

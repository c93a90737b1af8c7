// The mistakes on just one style that would leave every total as expected.
//
// Such a machine counts the other styles correctly. So its mistake shows exactly when it would show
// in a deck that had only this style's ballots.
part of blind_spots

fn one_style_spots(deck: Deck) -> List<BlindSpot> {
  List.filled_by(deck.styles.size, style => style_spots(deck, style)).flat_map(spots => spots)
}

fn style_spots(deck: Deck, style: Size) -> List<BlindSpot> {
  // The mistakes on every style already cover a contest that only one has.
  contests = List
    .filled_by(deck.contests.size, contest => Size(contest))
    .filter(contest => deck.shares(style, contest))
  if contests.is_empty() { return [] }

  own = deck.of_style(style)
  spots = spots_within(own, contests)
  if own.ballots.is_empty() and not spots.is_empty() { return [:untested_style(style)] }

  spots.map(spot => BlindSpot.on_style(style, spot))
}

// Returns the blind spots that lie within one of these contests.
fn spots_within(deck: Deck, contests: [Size]) -> List<BlindSpot> {
  totals = report.expected_totals(deck)
  reports = contests.map(contest => contest_lines(contest, totals[contest]))
  reports.flat_map(lines => swaps(lines))
    + reports.flat_map(lines => unvoted_positions(lines))
    + contests.flat_map(contest => untested_limit(deck, contest))
}

fn contest_lines(contest: Size, totals: [Size]) -> List<Line> {
  List.filled_by(totals.size, candidate => Line {
    position: Position { contest, candidate },
    total: totals[candidate],
  })
}

// Changes to the election. Each brings the ballots that are already marked into line.
part of deck

// The new contest is on every style.
pub fn Deck.add_contest(edit self, take name: Name) {
  @contests.push(Contest { name })
  for edit style in @styles { style.has_contest.push(true) }
  for edit ballot in @ballots { ballot.edit_value(changed => changed.marks.push([])) }
}

pub fn Deck.remove_contest(edit self, contest: Size) {
  _ = @contests.remove(contest)
  for edit style in @styles { _ = style.has_contest.remove(contest) }
  for edit ballot in @ballots {
    _ = ballot.edit_value(changed => changed.marks.remove(contest))
  }
}

pub fn Deck.rename_contest(edit self, contest: Size, take name: Name) {
  @contests[contest].name = name
}

pub fn Deck.set_vote_for(edit self, contest: Size, limit: VoteLimit) {
  @contests[contest].vote_for = limit
}

pub fn Deck.add_candidate(edit self, contest: Size, take name: Name) {
  @contests[contest].candidates.push(name)
  for edit ballot in @ballots {
    ballot.edit_value(changed => changed.marks[contest].push(false))
  }
}

pub fn Deck.remove_candidate(edit self, position: Position) {
  _ = @contests[position.contest].candidates.remove(position.candidate)
  for edit ballot in @ballots {
    _ = ballot.edit_value(changed => changed.marks[position.contest].remove(position.candidate))
  }
}

pub fn Deck.rename_candidate(edit self, position: Position, take name: Name) {
  @contests[position.contest].candidates[position.candidate] = name
}

// The new style has every contest.
pub fn Deck.add_style(edit self, take name: Name) {
  @styles.push(Style { name, has_contest: List.filled(@contests.size, true) })
}

pub fn Deck.can_remove_style(self, style: Size) -> Bool {
  @styles.size > 1 and @ballots.all(ballot => ballot.style != style)
}

pub fn Deck.remove_style(edit self, style: Size) {
  require @can_remove_style(style)

  _ = @styles.remove(style)
  for edit ballot in @ballots {
    if ballot.style > style { ballot.edit_value(changed => changed.style -= 1) }
  }
}

pub fn Deck.rename_style(edit self, style: Size, take name: Name) { @styles[style].name = name }

// Puts the contest on the style or takes it off. The style's ballots lose their marks in it.
pub fn Deck.toggle_contest(edit self, style: Size, contest: Size) {
  @styles[style].has_contest[contest] = not @styles[style].has_contest[contest]
  blank = List.filled(@contests[contest].candidates.size, false)
  for edit ballot in @ballots {
    if ballot.style == style { ballot.edit_value(changed => changed.marks[contest] = blank) }
  }
}

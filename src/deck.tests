import ./helpers { farm, marked_initials, port, position_of, sample_with, town }

test "a mark is made and erased on one ballot only" {
  var deck = sample_with([(town, "A"), (town, "A")])
  expect deck.toggle_mark(1, position_of(deck, 'B'))
  expect marked_initials(deck) == ["A", "AB"]
  expect deck.toggle_mark(1, position_of(deck, 'A'))
  expect marked_initials(deck) == ["A", "B"]
}

test "a contest outside the ballot's style can't be marked" {
  var deck = sample_with([(town, "A")])
  expect not deck.toggle_mark(0, position_of(deck, 'H'))
  expect marked_initials(deck) == ["A"]
}

test "a change of style keeps only the marks that both styles allow" {
  var deck = sample_with([(port, "ADH")])
  deck.set_style(0, farm)
  expect deck.ballots[0].style == farm and marked_initials(deck) == ["A"]
}

test "a ballot fits only with a known style, the right shape and no stray mark" {
  deck = sample_with([(port, "H")])
  ballot = deck.ballots[0].value
  expect fits(ballot, deck.contests, deck.styles)
  expect not fits(Ballot { ..ballot, style: town }, deck.contests, deck.styles)
  expect not fits(Ballot { ..ballot, style: 3 }, deck.contests, deck.styles)
  expect not fits(Ballot { style: port, marks: [[], [], [], []] }, deck.contests, deck.styles)
}

test "marks stay with their candidates as others come and go" {
  var deck = sample_with([(port, "ACEI"), (farm, "BK")])
  deck.remove_candidate(position_of(deck, 'A'))
  expect marked_initials(deck) == ["CEI", "BK"]
  deck.remove_contest(1)
  expect marked_initials(deck) == ["CI", "BK"]
  deck.add_candidate(0, "Lou Larch")
  deck.add_contest("Sheriff")
  deck.add_candidate(3, "Mo Maple")
  expect deck.toggle_mark(1, position_of(deck, 'M'))
  expect marked_initials(deck) == ["CI", "BKM"]
}

test "taking a contest off a style erases its marks on that style only" {
  var deck = sample_with([(town, "AD"), (port, "AD")])
  deck.toggle_contest(town, 1)
  expect marked_initials(deck) == ["A", "AD"]
}

test "only an unused style can be removed, and the ballots keep theirs" {
  var deck = sample_with([(town, ""), (farm, "K")])
  expect not deck.can_remove_style(town)
  deck.remove_style(port)
  expect deck.ballots.map(ballot => deck.styles[ballot.style].name) == ["Town", "Farm"]
}

import ./helpers { farm, marked_initials, port, position_of, sample_with, town }

test "a mark is made and erased on one ballot only" {
  var deck = sample_with([(town, "A"), (town, "A")])
  expect deck.toggle_mark(1, position_of(deck, 'B'))
  expect marked_initials(deck) == ["A", "AB"]
  expect deck.toggle_mark(1, position_of(deck, 'A'))
  expect marked_initials(deck) == ["A", "B"]
}

test "a contest outside the ballot's style can't be marked" {
  var deck = sample_with([(town, "A")])
  expect not deck.toggle_mark(0, position_of(deck, 'H'))
  expect marked_initials(deck) == ["A"]
}

test "a change of style keeps only the marks that both styles allow" {
  var deck = sample_with([(port, "ADH")])
  deck.set_style(0, farm)
  expect deck.ballots[0].style == farm and marked_initials(deck) == ["A"]
}

test "a ballot fits only with a known style, the right shape and no stray mark" {
  deck = sample_with([(port, "H")])
  ballot = deck.ballots[0].value
  expect fits(ballot, deck.contests, deck.styles)
  expect not fits(Ballot { ..ballot, style: town }, deck.contests, deck.styles)
  expect not fits(Ballot { ..ballot, style: 3 }, deck.contests, deck.styles)
  expect not fits(Ballot { style: port, marks: [[], [], [], []] }, deck.contests, deck.styles)
}

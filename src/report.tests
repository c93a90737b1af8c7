import ./testing/decks { farm, port, sample_with, town }

fn totals(ballots: [(Int, Str)]) -> List<Size> {
  expected_report(sample_with(ballots)).map(line => line.total)
}

expect totals([]) == [0, 0, 0, 0, 0, 0, 0, 0, 0, 0, 0]
expect totals([(town, "ADE"), (port, "AEI"), (farm, "CK")]) == [2, 0, 1, 1, 2, 0, 0, 0, 1, 0, 1]

test "a contest with too many marks adds nothing, and leaves the ballot's other contests alone" {
  expect totals([(port, "ABDEH")]) == [0, 0, 0, 1, 1, 0, 0, 1, 0, 0, 0]
  expect totals([(port, "ADEFH")]) == [1, 0, 0, 0, 0, 0, 0, 1, 0, 0, 0]
}

test "a contest is blank only on a ballot that has it" {
  deck = sample_with([(town, ""), (port, ""), (port, "HI"), (port, "H"), (port, "I")])
  expect Marking.all.map(how => count_marked(deck, 2, how))[..] == [1, 2, 1]
}

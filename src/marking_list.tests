import unicode
import ./deck { Contest, Name, Position, VoteLimit }
import ./machine
import ./testing/decks {
  election_of, full_south_deck, gaps, list_for, no_contests, port, position_of, sample_with, south,
  three_ballots, weak_south_deck, weak_south_list, with_ballots, with_styles,
}
import ./testing/drawn_decks { Drawn, DrawnContest, drawn_election, wide_deck, with_drawn_ballots }

fn lines_for(deck: Deck) -> List<Text> { list_for(deck).lines().map(line => copy line) }

expect list_for(weak_south_deck()) == weak_south_list

test "the heading counts blind spots only if there are any" {
  expect lines_for(full_south_deck())[0] == "Marking list for 8 ballots"
  expect lines_for(full_south_deck()).last_items(2) == ["  Ada (Mayor): 2", "  Ben (Mayor): 4"]
  expect lines_for(with_ballots(weak_south_deck(), [(south, "B")]))[0]
    == "Marking list for 7 ballots (1 blind spot)"
}

test "a ballot has its style's contests, with the marks in the paper's order" {
  lines = lines_for(sample_with([(port, "GDB")]))
  expect lines[0].starts_with("Marking list for 1 ballot (")
  expect lines[1..8] == [
    "",
    "Ballot 1, style Port",
    "  Mayor: Ben Birch",
    "  Council: Dev Dogwood; Gia Ginkgo",
    "  Harbor Warden: (leave blank)",
    "",
    "Expected totals",
  ]
  expect lines[8..].size == 11 and lines.last() == "  Kit Kapok (Farm Board): 0"
}

test "a style has its number where the table gives it one, and no name is cut" {
  name: Name = "A".repeat(90)
  var deck = weak_south_deck()
  deck.rename_style(0, "Precinct 1")
  deck.rename_style(1, "Precinct 2")
  deck.rename_candidate(position_of(deck, 'A'), name)
  lines = lines_for(deck)
  expect lines[14..16] == ["Ballot 5, style #2 Precinct 2", "  Mayor: {name}"]
  expect lines.has("  {name} (Mayor): 2")
}

// Marks blank paper as staff would, from the list's words alone, and feeds it to the tests'
// machine.
fn check_by_following(deck: Deck) {
  var paper = copy deck
  while not paper.ballots.is_empty() { paper.remove_ballot(0) }
  sections = list_for(deck).split_text("\n\n").map(section => section.lines())
  for index, lines in sections[1..sections.size - 1] {
    style = paper.styles.find_where(it => lines[0].ends_with(" {it.name}")) else panic("no style")
    expect lines[0].starts_with("Ballot {index + 1}, style ")
    paper.add_ballot(paper.blank_ballot(style))
    contests = List
      .filled_by(paper.contests.size, contest => contest)
      .filter(contest => paper.styles[style].has_contest[contest])
    expect lines.size == 1 + contests.size
    for row, contest in contests { follow_line(edit paper, contest, lines[1 + row]) }
  }

  expect paper == deck
  totals = sections[sections.size - 1][1..].map(line => line.cut_last(' ').1?.to_int())
  expect totals == machine.count(paper, :correct).map(total => some(total))
}

// Marks one contest of the last ballot.
fn follow_line(edit paper: Deck, contest: Size, line: Str) {
  rules = paper.contests[contest]
  choice = line.strip_prefix("  {rules.name}: ") else panic("it's another contest's line")
  if choice == "(leave blank)" { return }

  names = choice.trim_suffix(" (too many, on purpose)").split_text("; ").list()
  expect choice.ends_with(" (too many, on purpose)") == (names.size > rules.vote_for)
  for name in names {
    candidate = rules.candidates.find_where(it => it == name) else panic("nobody has that name")
    expect paper.toggle_mark(paper.ballots.size - 1, Position { contest, candidate })
  }
}

test "ballots that are marked as the list says give its totals" (
  contests: List<DrawnContest>,
  ballots: List<Drawn>,
) {
  check_by_following(with_drawn_ballots(drawn_election(contests), ballots.first_items(20)))
}

test "so do those of a longer ballot paper" { check_by_following(wide_deck(each(0..40))) }

// Each name, and how the screen shows it.
const odd_names = [
  ("A\tB\r\nC\x0cD", "A B C D"),
  ("A\x1b[31mB\x00", "A?[31mB?"),
  ("A\u{202e}B\u{200b}", "AB"),
  (" A|B ", " A|B "),
  ("Zoe\u{308} 東京", "Zoe\u{308} 東京"),
]

test "names of every kind are as the screen shows them" {
  (name, drawn) = each(odd_names)
  var deck = weak_south_deck()
  deck.rename_style(0, name)
  deck.rename_contest(0, name)
  deck.rename_candidate(position_of(deck, 'A'), name)
  expect list_for(deck)
    == weak_south_list.replace("North", drawn).replace("Mayor", drawn).replace("Ada", drawn)
}

// A ballot for each way to mark a contest of three candidates.
fn every_way_to_mark(names: [Name], vote_for: VoteLimit) -> Deck {
  with_drawn_ballots(
    election_of([Contest { name: "Mayor", vote_for, candidates: names }]),
    List.filled_by(8, marks => Drawn { style: 0, marks: u16(marks) }),
  )
}

test "rivals with one name are numbered, on the ballots and in the totals" {
  lines = lines_for(every_way_to_mark(["Ann Lee", "Bo", "Ann Lee"], 1))
  expect lines[6] == "  Mayor: #1 Ann Lee" and lines[15] == "  Mayor: #3 Ann Lee"
  expect lines.last_items(3)
    == ["  #1 Ann Lee (Mayor): 1", "  #2 Bo (Mayor): 1", "  #3 Ann Lee (Mayor): 1"]
}

test "names that are only a little alike aren't numbered" {
  lines = lines_for(every_way_to_mark(["Ann", "Ann Lee; Bo", "ANN"], 3))
  expect lines.has("  Mayor: Ann; Ann Lee; Bo; ANN")
}

test "rivals whose names differ only in their spaces are numbered" {
  other: Name = each("Ann\u{a0}Lee", "Ann\u{202f}Lee", "Ann  Lee", "Anne Lee")
  var deck = three_ballots()
  deck.rename_candidate(position_of(deck, 'A'), "Ann Lee")
  deck.rename_candidate(position_of(deck, 'B'), other)
  (first, second) = if other == "Anne Lee" { ("", "") } else { ("#1 ", "#2 ") }
  expect lines_for(deck).filter(line => line.starts_with("  Mayor: "))
    == ["  Mayor: {first}Ann Lee", "  Mayor: {second}{other}", "  Mayor: {second}{other}"]
}

const confusing_names: List<Name> = [
  "Zo\u{eb}",
  "Zoe\u{308}",
  "Bo",
  " Bo",
  "B\u{200b}o",
  "Bo; Zo\u{eb}",
  "#1 Bo",
  "(leave blank)",
]

test "whatever the names, two ways to mark a contest never read alike" {
  names = [each(confusing_names), each(confusing_names), each(confusing_names)]
  lines = lines_for(every_way_to_mark(names, 2)).filter(line => line.starts_with("  Mayor: "))
  readings = lines.map(line => unicode.nfc(line.replace(" ", "")))
  expect Set.of(readings).size == 8
}

test "any gap reads as a space, wherever it is in a rival's name" {
  gap = each(gaps())
  (plain, other, is_alike) = each(
    ("Ann Lee", "Ann{gap}Lee", true),
    ("Ann", "{gap}Ann{gap}", true),
    ("Ann", "Ann;{gap}Bo", true),
    ("Ann", "(leave{gap}blank)", true),
    ("AnnLee", "Ann{gap}Lee", false),
  )
  lines = lines_for(every_way_to_mark([plain, other, "Bo"], 2))
  expect lines[6] == if is_alike { "  Mayor: #1 {plain}" } else { "  Mayor: {plain}" }
}

// A gap's width decides where a column's heading is cut, but the list has the whole name.
test "any gap reads as a space in a style's name, whole or cut" {
  gap = each(gaps())
  (plain, other, is_alike) = each(
    ("St 1", "St{gap}1", true),
    ("A B", "A{gap}B", true),
    ("Town", "{gap}Town", true),
    ("A Bcd", "A{gap}Bxy", true),
    ("St  1", "St {gap}2", true),
    ("AB", "A{gap}B", false),
  )
  lines = lines_for(with_ballots(with_styles(no_contests(), [plain, other]), [(0, "")]))
  expect lines[2] == if is_alike { "Ballot 1, style #1 {plain}" } else { "Ballot 1, style {plain}" }
}

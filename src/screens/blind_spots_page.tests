import ../deck { Contest, Position }
import ../machine
import ../names { candidate_name }
import ../testing/decks {
  completed, full_south_deck, north, position_of, sample_with, south, town, weak_south_deck,
  with_ballots, with_one_tie,
}
import ../testing/drawn_decks { Drawn, with_drawn_ballots }
import ../testing/keys { down }
import ../testing/tester { Tester }

fn name_of(deck: Deck, position: Position) -> Text {
  contest = deck.contests[position.contest]
  "{contest.candidates[position.candidate]} ({contest.name})"
}

// A mistake's label and wording. A swap names those of `positions` who have the same total.
fn item_for(deck: Deck, setup: machine.Setup, positions: [Position]) -> (Text, Text) {
  var totals = Map<Position, Int>()
  for index, total in machine.count(deck, :correct) { totals[deck.positions()[index]] = total }
  match setup {
    :swapped(a, _) => {
      tied = positions.filter(other => totals[other] == totals[a])
      who = if tied.size == 2 { "Both" } else { "All {tied.size}" }
      names = tied.map(position => name_of(deck, position)).join(", ")
      ("Undetectable swap", "{who} have {totals[a].with_noun("vote", "votes")}: {names}")
    }
    :crossed(a, b) => ("Crossed marks", "{name_of(deck, a)} and {name_of(deck, b)}")
    :ignoring(position) => ("Ignored", "{name_of(deck, position)} has no valid vote")
    :doubling(position) => ("Double-counted", "{name_of(deck, position)} has no valid vote")
    :allowing(index, marks) => {
      Contest { name, vote_for, .. } = deck.contests[index]
      (
        "Limit too {if marks > vote_for { "high" } else { "low" }}",
        "No ballot marks exactly {max(marks, vote_for)} in {name} (vote for {vote_for})",
      )
    }
    :on_style(_, _) | :correct => panic("that has no item of its own")
  }
}

// The lines for these mistakes that are on every style, in alphabetical order.
fn every_style_lines(deck: Deck, setups: [machine.Setup]) -> List<Text> {
  items = setups
    .filter(setup => setup is not :on_style(_, _))
    .map(setup => item_for(deck, setup, deck.positions()))
  Set.of(items.map(item => "{item.0} {item.1}")).keys().sorted()
}

// The lines for those on one style, in the order that the page should have.
fn one_style_lines(deck: Deck, setups: [machine.Setup]) -> List<Text> {
  var lines = List<Text>()
  for index, style in deck.styles {
    own = deck.of_style(index)
    mistakes = setups.filter_map(setup => {
      if setup is :on_style(wrong, mistake) and wrong == index { mistake } else { none }
    })

    in_order = mistakes.sorted_by(mistake => match mistake {
      :swapped(first, _) => (0, first.contest, first.candidate)
      :allowing(_, _) => (2, 0, 0)
      else => (1, 0, 0)
    })

    for mistake in in_order {
      rivals = deck.positions().filter(at => machine.contests_in(mistake).has(at.contest))
      (kind, details) = item_for(own, mistake, rivals)
      _ = lines.push_unique(
        if own.ballots.is_empty() {
          "Untested style {style.name} has no ballots"
        } else {
          "{kind} On {style.name}: {details}"
        }
      )
    }
  }

  lines
}

// The page is compared with what a wrongly set up machine gets away with.
fn expect_exact_page(deck: Deck) {
  listed = Tester(deck, (320, 160)).press("s")[2..158].filter(line => not line.is_empty())
  setups = machine.mistakes_to_list(deck)
  if setups.is_empty() {
    expect listed == [
      "This deck has no blind spots.",
      "Any one swapped, ignored or double-counted position would change the totals.",
    ]
  } else {
    first = every_style_lines(deck, setups)
    expect listed[1..1 + first.size].sorted() == first
    expect listed[1 + first.size..] == one_style_lines(deck, setups)
  }
}

fn blind_spot_lines(deck: Deck) -> List<Text> {
  var tester = Tester(deck, (100, 24))
  lines = tester.press("s")[3..22].filter(line => not line.is_empty())
  if tester.app.blind_spots.value.is_empty() { [] } else { lines }
}

const south_limit = "Limit too high On South: No ballot marks exactly 2 in Mayor (vote for 1)"

test "the blind spots are listed by name, and counted in their tab" {
  var tester = Tester(sample_with([(town, "AD"), (town, "BD")]), (100, 40))
  screen = tester.press("s")
  expect screen[0].contains("Blind spots (38)")
  expect screen.has("Undetectable swap Both have 1 vote: Ada Alder (Mayor), Ben Birch (Mayor)")
  expect screen.has("Ignored Cleo Cedar (Mayor) has no valid vote")
  expect screen.has("Double-counted Cleo Cedar (Mayor) has no valid vote")
  expect screen.has("Limit too high No ballot marks exactly 2 in Mayor (vote for 1)")
  expect screen.has("Limit too low No ballot marks exactly 2 in Council (vote for 2)")
}

test "a deck's only blind spot is listed" {
  var tester = Tester(with_one_tie(completed(Deck.sample())), (100, 24))
  screen = tester.press("s")
  expect screen[0].contains("Blind spots (1)") and not screen.has("This deck has no blind spots.")
  expect screen[3].starts_with("Undetectable swap Both have 11 votes: ")
}

test "the page lists just what a wrongly set up machine gets away with" (ballots: List<Drawn>) {
  expect_exact_page(with_drawn_ballots(Deck.sample(), ballots))
}

test "the page lists nothing if no wrongly set up machine passes" {
  expect_exact_page(completed(Deck.sample()))
}

test "blind spots on just one style prevent a pass, until the proposal is accepted" {
  expect blind_spot_lines(weak_south_deck())
    == ["Undetectable swap On South: Both have 1 vote: Ada (Mayor), Ben (Mayor)", south_limit]
  var tester = Tester(weak_south_deck())
  expect tester.press("m2\r3")[2] == "Every total matches, but the deck has 2 blind spots. Press s."
  expect tester.press("p\rs").has("This deck has no blind spots.")
}

test "one-style items follow the style's own counts, and come after the others" {
  expect blind_spot_lines(with_ballots(weak_south_deck(), [(south, "A")]))
    == ["Undetectable swap Both have 3 votes: Ada (Mayor), Ben (Mayor)", south_limit]

  var deck = weak_south_deck()
  expect deck.toggle_mark(4, position_of(deck, 'B')) and machine.count(deck, :correct) == [1, 3]
  expect blind_spot_lines(deck) == [
    "Ignored On South: Ada (Mayor) has no valid vote",
    "Double-counted On South: Ada (Mayor) has no valid vote",
  ]
}

test "a style with no ballots has one item, if it shares a candidate with another style" {
  var deck = full_south_deck()
  deck.add_style("East")
  expect blind_spot_lines(deck) == ["Untested style East has no ballots"]
  deck.toggle_contest(2, 0)
  expect blind_spot_lines(deck).is_empty()
  deck.add_contest("Clerk")
  expect blind_spot_lines(deck).is_empty()
}

test "a contest has one-style items only once a second style has it" {
  var deck = full_south_deck()
  deck.add_contest("Clerk")
  deck.add_candidate(1, "Cy")
  deck.toggle_contest(north, 1)
  expect deck.toggle_mark(7, position_of(deck, 'C')) and machine.count(deck, :correct) == [2, 4, 1]
  expect blind_spot_lines(deck).is_empty()
  deck.toggle_contest(north, 1)
  expect blind_spot_lines(deck) == [
    "Ignored On North: Cy (Clerk) has no valid vote",
    "Double-counted On North: Cy (Clerk) has no valid vote",
  ]
}

test "an item has its style's number, where styles are numbered" {
  var deck = weak_south_deck()
  deck.add_style("Southeast")
  expect blind_spot_lines(deck)[1..] == [
    "Limit too high On #2 South: No ballot marks exactly 2 in Mayor (vote for 1)",
    "Untested style #3 Southeast has no ballots",
  ]
}

test "scrolling reaches every name in a swap that's taller than the screen, and the last spot" {
  deck = Deck.sample()
  var tester = Tester(deck, (40, 9)), seen = tester.press("s")
  for _ in 0..100 { seen.append(tester.press(down)) }
  words = seen.flat_map(line => line.split(' ').map(word => copy word))
  swap = words[..words.find("Ignored") else panic("it didn't scroll past the swap")]
  expect deck.positions().all(at => candidate_name(deck, at).words().all(word => swap.has(word)))
  expect seen.join(" ").contains("in Farm Board (vote for 1)")
  expect seen.last_items(9)[6] == "Untested style Farm has no ballots"
}

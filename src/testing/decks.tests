// The decks that several tests use, and short ways to write others.
import ../blind_spots
import ../deck { Contest, Deck, Position }
import ../marking_list
import ../names { candidate_name }
import ../proposal/proposal
import ../report

// The sample's styles.
pub const town = 0
pub const port = 1
pub const farm = 2

// The candidate whose name starts with this letter. The sample's run from A to K.
pub fn position_of(deck: Deck, initial: Char) -> Position {
  found = deck.positions().first_where(at => candidate_name(deck, at).starts_with("{initial}"))
  found else panic("no candidate's name starts with {initial}")
}

// The initials that each ballot marks.
pub fn marked_initials(deck: Deck) -> List<Text> {
  deck.ballots.map(ballot => {
    marked = deck.positions().filter(at => ballot.value.is_marked(at))
    marked.map(at => copy candidate_name(deck, at)[..1]).join("")
  })
}

// Adds these ballots, each given as its style and the initials that it marks.
pub fn with_ballots(take deck: Deck, ballots: [(Int, Str)]) -> Deck {
  for (style, initials) in ballots {
    index = deck.ballots.size
    deck.add_ballot(deck.blank_ballot(style))
    for initial in initials.chars {
      if not deck.toggle_mark(index, position_of(deck, initial)) { panic("it's not in the style") }
    }
  }

  deck
}

pub fn sample_with(ballots: [(Int, Str)]) -> Deck { with_ballots(Deck.sample(), ballots) }

// The sample's three styles, with nothing on them.
pub fn no_contests() -> Deck {
  var deck = Deck.sample()
  while not deck.contests.is_empty() { deck.remove_contest(0) }
  deck
}

// An election of these contests, with one style.
pub fn election_of(contests: [Contest]) -> Deck {
  var deck = no_contests()
  for style in [farm, port] { deck.remove_style(style) }
  for index, contest in contests {
    deck.add_contest(contest.name)
    deck.set_vote_for(index, contest.vote_for)
    for name in contest.candidates { deck.add_candidate(index, name) }
  }

  deck
}

// Replaces the styles of a deck that has no ballots. Each of the new ones has every contest.
pub fn with_styles(take deck: Deck, names: [Text]) -> Deck {
  old_count = deck.styles.size
  for name in names { deck.add_style(name) }
  for _ in 0..old_count { deck.remove_style(0) }
  deck
}

// Adds the proposed ballots.
pub fn completed(take deck: Deck) -> Deck {
  deck.add_ballots(proposal.propose(deck))
  deck
}

// Adds a vote for the candidate who has the second highest total.
pub fn with_one_tie(take deck: Deck) -> Deck {
  runner_up = report.expected_report(deck).sorted_by(line => -line.total)[1].position
  style = deck.styles.find_where(each_style => each_style.has_contest[runner_up.contest])
    else panic("no style has it")
  deck.add_ballot(deck.blank_ballot(style))
  expect deck.toggle_mark(deck.ballots.size - 1, runner_up)
  deck
}

// The marking list that x would write.
pub fn list_for(deck: Deck) -> Text {
  marking_list.text(deck, report.expected_report(deck), blind_spots.find(deck).size)
}

pub fn sheriff_and_council() -> Deck {
  election_of([
    Contest { name: "Sheriff", candidates: ["Ann"] },
    Contest { name: "Council", vote_for: 2, candidates: ["Bo", "Cy", "Di"] },
  ])
}

// Ann and Bo have different totals, but they're marked on the very same ballots.
pub fn crossable_deck() -> Deck {
  with_ballots(sheriff_and_council(), ["ABC", "ABCD", "CD", "CD", "CD"].map(marks => (town, marks)))
}

// The crossable deck, with this many ballots for Ann on a second style that has only Sheriff.
pub fn with_sheriff_ballots(count: Size) -> Deck {
  var deck = crossable_deck()
  deck.add_style("Sheriff only")
  deck.toggle_contest(1, 1)
  with_ballots(deck, List.filled(count, (1, "A")))
}

fn mayor_only() -> Deck {
  election_of([Contest { name: "Mayor", candidates: ["Ada", "Ben"] }])
}

// Its proposal is one ballot with too many marks, which leaves the totals at 1 and 2.
pub fn three_ballots() -> Deck {
  with_ballots(mayor_only(), [(town, "A"), (town, "B"), (town, "B")])
}

// The styles of the next two decks.
pub const north = 0
pub const south = 1

// Its totals show every mistake, but South's ballots alone don't.
pub fn weak_south_deck() -> Deck {
  with_ballots(with_styles(mayor_only(), ["North", "South"]), [
    (north, "A"),
    (north, "B"),
    (north, "B"),
    (north, "AB"),
    (south, "A"),
    (south, "B"),
  ])
}

// The same, with the two ballots that South lacked. It has no blind spots.
pub fn full_south_deck() -> Deck {
  with_ballots(weak_south_deck(), [(south, "B"), (south, "AB")])
}

pub const weak_south_list = """
  Marking list for 6 ballots (2 blind spots)

  Ballot 1, style North
    Mayor: Ada

  Ballot 2, style North
    Mayor: Ben

  Ballot 3, style North
    Mayor: Ben

  Ballot 4, style North
    Mayor: Ada; Ben (too many, on purpose)

  Ballot 5, style South
    Mayor: Ada

  Ballot 6, style South
    Mayor: Ben

  Expected totals
    Ada (Mayor): 2
    Ben (Mayor): 3

  """

// Each of Unicode's spaces, alone and in a run.
pub fn gaps() -> List<Text> {
  typographic = "\u{2000}\u{2001}\u{2002}\u{2003}\u{2004}\u{2005}\u{2006}\u{2007}\u{2008}\u{2009}"
  spaces = " \t\u{a0}\u{1680}{typographic}\u{200a}\u{202f}\u{205f}\u{3000}".char_list()
  spaces.map(space => "{space}") + spaces.map(space => "{space} {space}")
}

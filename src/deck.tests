import ./names { candidate_name }
import ./testing/decks { farm, marked_initials, port, position_of, sample_with, town }

test "a mark is made and erased on one ballot only" {
  var deck = sample_with([(town, "A"), (town, "A")])
  expect deck.toggle_mark(1, position_of(deck, 'B'))
  expect marked_initials(deck) == ["A", "AB"]
  expect deck.toggle_mark(1, position_of(deck, 'A'))
  expect marked_initials(deck) == ["A", "B"]
}

test "a contest outside the ballot's style can't be marked" {
  var deck = sample_with([(town, "A")])
  expect not deck.toggle_mark(0, position_of(deck, 'H'))
  expect marked_initials(deck) == ["A"]
}

test "a change of style keeps only the marks that both styles allow" {
  var deck = sample_with([(port, "ADH")])
  deck.set_style(0, farm, deck.ballots[0].value)
  expect deck.ballots[0].style == farm and marked_initials(deck) == ["A"]
}

test "a ballot fits only with a known style, the right shape and no stray mark" {
  deck = sample_with([(port, "H")])
  ballot = deck.ballots[0].value
  expect fits(ballot, deck.contests, deck.styles)
  expect not fits(Ballot { ..ballot, style: town }, deck.contests, deck.styles)
  expect not fits(Ballot { ..ballot, style: 3 }, deck.contests, deck.styles)
  expect not fits(Ballot { style: port, marks: [[], [], [], []] }, deck.contests, deck.styles)
}

test "marks stay with their candidates as others come and go" {
  var deck = sample_with([(port, "ACEI"), (farm, "BK")])
  deck.remove_candidate(position_of(deck, 'A'))
  expect marked_initials(deck) == ["CEI", "BK"]
  deck.remove_contest(1)
  expect marked_initials(deck) == ["CI", "BK"]
  deck.add_candidate(0, "Lou Larch")
  deck.add_contest("Sheriff")
  deck.add_candidate(3, "Mo Maple")
  expect deck.toggle_mark(1, position_of(deck, 'M'))
  expect marked_initials(deck) == ["CI", "BKM"]
}

test "taking a contest off a style erases its marks on that style only" {
  var deck = sample_with([(town, "AD"), (port, "AD")])
  deck.toggle_contest(town, 1)
  expect marked_initials(deck) == ["A", "AD"]
}

test "only an unused style can be removed, and the ballots keep theirs" {
  var deck = sample_with([(town, ""), (farm, "K")])
  expect not deck.can_remove_style(town)
  deck.remove_style(port)
  expect deck.ballots.map(ballot => deck.styles[ballot.style].name) == ["Town", "Farm"]
}

// Each number chooses among whatever the election has at the time.
type Edit =
  | add_contest
  | remove_contest(u8)
  | add_candidate(u8)
  | remove_candidate(u8)
  | add_style
  | remove_style(u8)
  | toggle_contest(style: u8, contest: u8)
  | set_style(ballot: u8, style: u8)
  | toggle_mark(ballot: u8, position: u8)

// A ballot as a person would read it, by names that no edit renumbers.
data Paper { style: Text, marked: Set<Text> }

fn papers_of(deck: Deck) -> List<Paper> {
  deck.ballots.map(ballot => {
    marked = deck.positions().filter(at => ballot.value.is_marked(at))
    Paper {
      style: deck.styles[ballot.style].name,
      marked: Set.of(marked.map(at => copy candidate_name(deck, at))),
    }
  })
}

fn Paper.erase(edit self, names: [Name]) { @marked.retain(name => not names.has(name)) }

// Makes the edit in the deck, and what it should mean for each ballot in `papers`.
fn apply(edit deck: Deck, edit papers: List<Paper>, change: Edit, new_name: Name) {
  contests = deck.contests.size
  positions = deck.positions()
  match change {
    :add_contest => deck.add_contest(new_name)
    :remove_contest(n) => if contests > 0 {
      for edit paper in papers { paper.erase(deck.contests[n % contests].candidates) }
      deck.remove_contest(n % contests)
    }
    :add_candidate(n) => if contests > 0 { deck.add_candidate(n % contests, new_name) }
    :remove_candidate(n) => if not positions.is_empty() {
      position = positions[n % positions.size]
      for edit paper in papers { _ = paper.marked.swap_remove(candidate_name(deck, position)) }
      deck.remove_candidate(position)
    }
    :add_style => deck.add_style(new_name)
    :remove_style(n) => {
      style = n % deck.styles.size
      is_unused = papers.all(paper => paper.style != deck.styles[style].name)
      expect deck.can_remove_style(style) == is_unused
      if is_unused { deck.remove_style(style) }
    }
    :toggle_contest(s, n) => if contests > 0 {
      style = s % deck.styles.size
      for edit paper in papers {
        if paper.style == deck.styles[style].name {
          paper.erase(deck.contests[n % contests].candidates)
        }
      }

      deck.toggle_contest(style, n % contests)
    }
    :set_style(b, s) => {
      style = deck.styles[s % deck.styles.size]
      edit paper = papers[b % papers.size]
      paper.style = style.name
      for index, contest in deck.contests {
        if not style.has_contest[index] { paper.erase(contest.candidates) }
      }

      index = b % deck.ballots.size
      deck.set_style(index, s % deck.styles.size, deck.ballots[index].value)
    }
    :toggle_mark(b, n) => if not positions.is_empty() {
      position = positions[n % positions.size]
      name = copy candidate_name(deck, position)
      edit paper = papers[b % papers.size]
      is_allowed =
        deck.styles.any(style => style.name == paper.style and style.has_contest[position.contest])
      if paper.marked.has(name) {
        _ = paper.marked.swap_remove(name)
      } else if is_allowed {
        paper.marked.add(name)
      }

      expect deck.toggle_mark(b % deck.ballots.size, position) == is_allowed
    }
  }
}

test "through any edits, each ballot keeps its style and its marks" (changes: List<Edit>) {
  var deck = sample_with([(town, "ABDG"), (port, "CEFI"), (farm, "BJK")]), papers = papers_of(deck)
  for step, change in changes {
    apply(edit deck, edit papers, change, "Name {step}")
    expect papers_of(deck) == papers
  }
}

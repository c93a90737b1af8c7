// The election as a list of entries that the tester can name, add to or delete.
import ./deck { Deck, Name, Position }
import ./names { candidate_name, clash, contest_name, shown, style_name }

pub type Entry =
  | contest(Size)
  | candidate(Position)
  | new_candidate(contest: Size)
  | new_contest
  | style(Size)
  | style_contest(style: Size, contest: Size)
  | new_style

pub fn entries(deck: Deck) -> List<Entry> {
  var list = List<Entry>()
  for contest in 0..deck.contests.size {
    list.push(:contest(contest))
    for candidate in 0..deck.contests[contest].candidates.size {
      list.push(:candidate(Position { contest, candidate }))
    }

    list.push(:new_candidate(contest))
  }

  list.push(:new_contest)
  for style in 0..deck.styles.size {
    list.push(:style(style))
    for contest in 0..deck.contests.size { list.push(:style_contest(style, contest)) }
  }

  list.push(:new_style)
  list
}

// An entry that adds something has no name yet.
pub fn Entry.current_name(self, deck: Deck) -> Text {
  match self {
    :contest(contest) | :style_contest(_, contest) => contest_name(deck, contest)
    :candidate(position) => candidate_name(deck, position)
    :style(style) => style_name(deck, style)
    :new_candidate(_) | :new_contest | :new_style => ""
  }
}

// Whether this name would make the entry hard to tell from another of its kind.
pub fn Entry.clashes(self, deck: Deck, name: Str) -> Bool {
  siblings: List<Name> = match self {
    :contest(_) | :new_contest | :style_contest(_, _) => deck.contests.map(contest => contest.name)
    :candidate(Position { contest, .. }) | :new_candidate(contest) =>
      deck.contests[contest].candidates
    :style(_) | :new_style => deck.styles.map(style => style.name)
  }

  own = @current_name(deck)
  siblings.map(other => shown(other)).any(other => other != own and clash(name, other))
}

// Renames what the entry stands for, or adds it under this name.
pub fn Entry.give_name(self, edit deck: Deck, take name: Name) {
  match self {
    :contest(contest) | :style_contest(_, contest) => deck.rename_contest(contest, name)
    :candidate(position) => deck.rename_candidate(position, name)
    :style(style) => deck.rename_style(style, name)
    :new_candidate(contest) => deck.add_candidate(contest, name)
    :new_contest => deck.add_contest(name)
    :new_style => deck.add_style(name)
  }
}

// A name that's being typed, and why it was last refused.
pub data Naming { entry: Entry, text: Text, problem: Text = "" }

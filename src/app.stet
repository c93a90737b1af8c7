// The state of the interface, and what the tester can do to it. Nothing here draws or uses a port.
import ./blind_spots { BlindSpot }
import ./deck { Ballot, Deck }
import ./mistakes { Mistake, is_on_paper, is_possible, is_within_reach }
import ./names { contest_name, style_name }
import ./outline { Naming }
import ./proposal/proposal
import ./report { Line }
import ./tally_sheet { Objection, TallySheet }

pub table Page | key: Char | title: Str {
  ballots      | 'b'       | "Ballots"
  report       | 'r'       | "Report"
  blind_spots  | 's'       | "Blind spots"
  proposal     | 'p'       | "Proposal"
  machine      | 'm'       | "Machine"
  election     | 'e'       | "Election"
}

// A cell of a table of ballots. `row` is an index into the deck's positions.
pub data Cursor { ballot: Size = 0, row: Size = 0 }

// Moves the cursor, and stops at the edges of a table of this size.
pub fn Cursor.moved(self, right: Int, down: Int, ballot_count: Size, row_count: Size) -> Cursor {
  Cursor {
    ballot: (@ballot + right).clamp(0, max(ballot_count - 1, 0)),
    row: (@row + down).clamp(0, max(row_count - 1, 0)),
  }
}

// What the interface needs done with the marking list's file, which it can't touch itself.
pub type ListRequest = write | check

// An earlier state, which undo goes back to.
data Version { deck: Frozen<Deck>, cursor: Cursor }

// The whole of this is copied at each key, so whatever can be large is frozen.
pub type App {
  pub readonly deck: Frozen<Deck>,
  pub readonly report: Frozen<List<Line>>,
  pub readonly blind_spots: Frozen<List<BlindSpot>>,
  // This takes the longest to work out, so it's empty unless its page is open.
  pub readonly proposal: Frozen<List<Frozen<Ballot>>> = Frozen.of([]),
  pub readonly page: Page = :ballots,
  history: List<Version> = [],
  pub readonly cursor: Cursor = Cursor {},
  // During a row of changes to the selected ballot's style, that ballot as it was before the first.
  before_restyling: Frozen<Ballot>? = none,
  pub proposal_cursor: Cursor = Cursor {},
  // The style that the report page shows, or none for the whole deck.
  pub readonly report_style: Size? = none,
  pub readonly sheet: TallySheet,
  // What's been found wrong with the list beside the deck, since the machine's page was opened.
  pub readonly list_warning: Text? = none,
  // An index into the election's outline.
  pub selected_entry: Size = 0,
  pub naming: Naming? = none,
  // Main takes this and carries it out, before the next key.
  pub list_request: ListRequest? = none,
  // The last key was Enter, sent as CR, so a line feed would be part of it.
  pub follows_cr: Bool = false,
  // A message for the tester, which lasts until the next key.
  pub notice: Text = "",
}
  // What's worked out from the deck is never out of date.
  claim @report.value == report.expected_report(@deck.value)
  claim @blind_spots.value == blind_spots.find(@deck.value)
  claim @report.value.map(line => line.position) == @deck.value.positions()
  claim report.has_every_total(@report.value, @deck.value)
  claim blind_spots.flags_all_hidden(@blind_spots.value, @deck.value)
  claim blind_spots.flags_all_hidden_on_styles(@blind_spots.value, @deck.value)
  claim every spot in @blind_spots.value { blind_spots.is_real(spot, @deck.value) }
  claim @page is not :proposal or proposal.completes(@deck.value, @proposal.value)
  // The sheet has a line for each line of the report, and no total outlasts a change to those.
  claim @sheet.totals.size == @report.value.size
  claim every method {
    @deck.value.positions() == (old @deck).value.positions() or @sheet.is_blank()
  }
  // Typed totals stay with the deck that they were begun on, whatever happens to the deck later.
  claim every method {
    @sheet.fed is none or @sheet.fed == ((old @sheet.fed) else old @deck)
  }
  // What's typed under a warning about the list counts against the sheet until that's blank again.
  claim every method {
    if old @list_warning is not none and @sheet.totals != (old @sheet).totals {
      @sheet.is_from_old_list or @sheet.is_blank()
    }
  }

  claim every method {
    if old @sheet.is_from_old_list { @sheet.is_from_old_list or @sheet.is_blank() }
  }
  claim every method {
    if @sheet.is_from_old_list { old @sheet.is_from_old_list or old @list_warning is not none }
  }

pub fn App.new(take deck: Deck) -> App {
  claim result.deck.value == deck and result.sheet.is_blank()

  lines = report.expected_report(deck)
  spots = blind_spots.find_with(deck, lines)
  App {
    sheet: TallySheet.new(lines.size),
    deck: Frozen.of(deck),
    report: Frozen.of(lines),
    blind_spots: Frozen.of(spots),
  }
}

pub fn App.open(edit self, page: Page) {
  @page = page
  @report_style = none
  @list_warning = none
  if page is :machine { @list_request = :check }
  @proposal = proposal_for(page, @deck.value)
  @proposal_cursor = Cursor {}
}

fn proposal_for(page: Page, deck: Deck) -> Frozen<List<Frozen<Ballot>>> {
  Frozen.of(if page is :proposal { proposal.propose(deck) } else { [] })
}

// Opens the page that's this many tabs to the right, going round at either end.
pub fn App.turn_page(edit self, step: Int) {
  @open(Page.all[(Int(@page) + step).floor_mod(Page.all.size)])
}

// Every change to the deck goes through here, so that it can be undone.
pub fn App.change(edit self, apply: fn(edit Deck)) {
  var changed = copy @deck.value
  apply(edit changed)
  if changed == @deck.value { return }

  @history.push(Version { deck: @deck, cursor: @cursor })
  @show_deck(Frozen.of(changed))
}

pub fn App.undo(edit self) {
  earlier = @history.pop() else return @notify("There's nothing to undo.")
  @cursor = earlier.cursor
  @show_deck(earlier.deck)
  @notify("The last change to the deck was undone.")
}

fn App.show_deck(edit self, take deck: Frozen<Deck>) {
  claim @deck == deck
  claim if deck.value.positions() == (old @deck).value.positions() { @sheet == old @sheet }

  // Totals that were typed for another list of candidates would be on the wrong lines.
  positions = deck.value.positions()
  if positions != @deck.value.positions() { @sheet = TallySheet.new(positions.size) }

  if deck.contests != @deck.contests or deck.styles != @deck.styles { @report_style = none }
  @deck = deck
  @before_restyling = none
  @report = Frozen.of(report.expected_report(@deck.value))
  @blind_spots = Frozen.of(blind_spots.find_with(@deck.value, @report.value))
  @cursor = @cursor.moved(0, 0, @deck.ballots.size, @report.value.size)
  @proposal = proposal_for(@page, @deck.value)
  @proposal_cursor = Cursor {}
}

// After the last style comes the whole deck.
pub fn App.report_next_style(edit self) {
  claim @deck == old @deck

  next = if @report_style is some(style) { style + 1 } else { 0 }
  @report_style = if next < @deck.styles.size { next } else { none }
}

pub fn App.notify(edit self, message: Str) { @notice = message }

pub fn App.objection_to_pass(self) -> Objection? {
  @sheet.objection(@deck, @blind_spots.value.size)
}

pub fn App.warn_of_list(edit self, take warning: Text) { @list_warning = warning }

pub fn App.select_total(edit self, line: Int) { @sheet.select(line) }

pub fn App.type_digit(edit self, digit: u8) {
  if not @sheet.type_digit(digit, @deck, @list_warning is not none) {
    @notify("That number is too large.")
  }
}

pub fn App.erase_digit(edit self) { @sheet.erase_digit(@list_warning is not none) }

pub fn App.start_next_machine(edit self) {
  claim @sheet.is_blank()

  @sheet = TallySheet.new(@report.value.size)
}

pub fn App.move_cursor(edit self, cursor: Cursor) {
  if cursor.ballot != @cursor.ballot { @before_restyling = none }
  @cursor = cursor
}

// Adds a blank ballot of the selected ballot's style.
pub fn App.add_blank_ballot(edit self) {
  style = if @deck.ballots.is_empty() { 0 } else { @deck.ballots[@cursor.ballot].style }
  @change(deck => deck.add_ballot(deck.blank_ballot(style)))
  @cursor.ballot = @deck.ballots.size - 1
}

pub fn App.copy_ballot(edit self) {
  index = @cursor.ballot
  @change(deck => deck.add_ballot(deck.ballots[index].value))
  @cursor.ballot = @deck.ballots.size - 1
}

pub fn App.remove_ballot(edit self) {
  index = @cursor.ballot
  @change(deck => deck.remove_ballot(index))
  @notify("Ballot {index + 1} was deleted. Press u to undo.")
}

pub fn App.toggle_mark(edit self) {
  index = @cursor.ballot
  position = @deck.value.positions().get(@cursor.row) else return
  var is_allowed = false
  @change(deck => is_allowed = deck.toggle_mark(index, position))
  if not is_allowed {
    style = style_name(@deck.value, @deck.ballots[index].style)
    @notify("{contest_name(@deck.value, position.contest)} isn't on a {style} ballot.")
  }
}

// A mark that one style of a row erases comes back at the next style that has its contest.
pub fn App.use_next_style(edit self) {
  index = @cursor.ballot
  style = (@deck.ballots[index].style + 1) % @deck.styles.size
  original = @before_restyling else @deck.ballots[index]
  @change(deck => deck.set_style(index, style, original.value))
  @before_restyling = original
  if @deck.ballots[index].marks != original.marks {
    @notify("Marks in contests outside the new style were erased. Press u to undo.")
  }
}

pub fn App.ask_for_list(edit self) {
  if @deck.ballots.is_empty() { return @notify("There are no ballots to list.") }

  @list_request = :write
}

// Adds the proposed ballots, and shows the first of them in the table.
pub fn App.accept_proposal(edit self) {
  require @page is :proposal
  claim @deck.ballots == (old @deck).ballots + (old @proposal).value
  claim @deck.contests == (old @deck).contests and @deck.styles == (old @deck).styles

  // Only mistakes that no ballot could expose are still flagged.
  claim every mistake: Mistake {
    if is_possible(@deck.value, mistake) and is_within_reach(@deck.value, mistake) {
      not blind_spots.flags(@blind_spots.value, mistake)
    }
  }

  claim every spot in @blind_spots.value { spot is not :on_style(_, _) | :untested_style(_) }

  // So a machine can go on to pass, if every contest is on some style.
  claim if every contest in 0..@deck.contests.size { is_on_paper(@deck.value, contest) } {
    @blind_spots.value.is_empty()
  }

  ballots = @proposal
  first = @deck.ballots.size
  @change(deck => deck.add_ballots(ballots.value))
  @open(:ballots)
  @cursor.ballot = first
  @notify("Added {ballots.value.size.with_noun("ballot", "ballots")}. Press u to undo.")
  proof proposal.leaves_no_blind_spot(
    (old @deck).value,
    ballots.value,
    @deck.value,
    @blind_spots.value,
  )
}

pub fn App.remove_style(edit self, style: Size) {
  if @deck.value.can_remove_style(style) {
    @change(deck => deck.remove_style(style))
  } else {
    @notify("A style can't be deleted while a ballot has it, or if it's the only one.")
  }
}

pub fn App.toggle_contest(edit self, style: Size, contest: Size) {
  before = @deck
  @change(deck => deck.toggle_contest(style, contest))
  if @deck.ballots != before.ballots {
    @notify("That style's marks in the contest were erased. Press u to undo.")
  }
}

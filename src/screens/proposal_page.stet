// The page that shows the proposed ballots, and adds them to the deck.
import extra/term_ui as ui
import ../app { App }
import ../deck { Deck }
import ../names { contest_name, style_title }
import ./ballot_table
import ./enter_key
import ./look

pub fn show(edit app: App) {
  ballots = app.proposal.value
  if ballots.is_empty() and app.blind_spots.value.is_empty() {
    return ui.label("No more ballots are needed.", style: look.good)
  }

  // These share one line, so that they can't crowd out the table.
  unmarkable = unmarkable_contests(app.deck.value)
  if unmarkable.first() is some(name) {
    others = if unmarkable.size > 1 { " The same goes for {unmarkable.size - 1} more." } else { "" }
    ui.label("No ballot can test {name} until a style has it.{others}", style: look.warning)
  }

  if ballots.is_empty() { return }
  style = style_title(app.deck.value, ballots[app.proposal_cursor.ballot].style)
  ui.label("Proposed ballot {app.proposal_cursor.ballot + 1} of {ballots.size}, style {style}")
  first_number = app.deck.ballots.size + 1
  app.proposal_cursor =
    ballot_table.show(app.deck.value, ballots, first_number, app.proposal_cursor)
  if enter_key.is_pressed(help: "add them all to the deck") { app.accept_proposal() }
}

fn unmarkable_contests(deck: Deck) -> List<Text> {
  var names = List<Text>()
  for index, contest in deck.contests {
    if not contest.candidates.is_empty() and not deck.is_on_a_style(index) {
      names.push(contest_name(deck, index))
    }
  }

  names
}

// The page on which the tester invents contests, candidates and ballot styles.
import unicode
import extra/term_ui as ui
import extra/tui { Style }
import ../app { App }
import ../deck { Deck, Name }
import ../names { contest_title, shown }
import ../outline { Entry, Naming }
import ./enter_key
import ./look

pub fn show(edit app: App) {
  entries = outline.entries(app.deck.value)
  app.selected_entry = ui.list("election", entries.size, app.selected_entry, index => {
    (text, style) = describe(app.deck.value, entries[index])
    ui.label(text, style: style)
  })

  handle_keys(edit app, entries[app.selected_entry])
  name_dialog(edit app)
}

fn describe(deck: Deck, entry: Entry) -> (Text, Style) {
  name = entry.current_name(deck)
  match entry {
    :contest(contest) => (contest_title(deck.contests[contest]), look.heading)
    :candidate(_) => ("  {name}", look.plain)
    :new_candidate(_) => ("  + Add a candidate", look.muted)
    :new_contest => ("+ Add a contest", look.muted)
    :style(_) => ("Ballot style {name}", look.heading)
    :style_contest(style, contest) => {
      mark = if deck.styles[style].has_contest[contest] { "X" } else { " " }
      ("  [{mark}] {name}", look.plain)
    }
    :new_style => ("+ Add a ballot style", look.muted)
  }
}

fn handle_keys(edit app: App, entry: Entry) {
  match entry {
    :contest(contest) => {
      offer_naming(edit app, entry, "rename")
      offer_limits(edit app, contest)
      offer_deletion(edit app, entry, deck => deck.remove_contest(contest))
    }
    :candidate(position) => {
      offer_naming(edit app, entry, "rename")
      offer_deletion(edit app, entry, deck => deck.remove_candidate(position))
    }
    :style(style) => {
      offer_naming(edit app, entry, "rename")
      if ui.is_pressed(:char('d'), help: "delete") { app.remove_style(style) }
    }
    :style_contest(style, contest) => if ui.is_pressed(:char(' '), help: "on or off")
        or enter_key.is_pressed() {
      app.toggle_contest(style, contest)
    }
    :new_candidate(_) | :new_contest | :new_style => offer_naming(edit app, entry, "add")
  }
}

fn offer_naming(edit app: App, entry: Entry, help: Str) {
  if enter_key.is_pressed(help: help) {
    app.naming = Naming { entry, text: entry.current_name(app.deck.value) }
  }
}

fn offer_deletion(edit app: App, entry: Entry, remove: fn(edit Deck)) {
  if ui.is_pressed(:char('d'), help: "delete") {
    name = entry.current_name(app.deck.value)
    app.change(remove)
    app.notify("{name} was deleted from every ballot. Press u to undo.")
  }
}

fn offer_limits(edit app: App, contest: Size) {
  limit = app.deck.contests[contest].vote_for
  if limit < app.deck.contests[contest].candidates.size
      and ui.is_pressed(:char('+'), help: "more votes") {
    app.change(deck => deck.set_vote_for(contest, limit + 1))
  }

  if limit > 1 and ui.is_pressed(:char('-'), help: "fewer votes") {
    app.change(deck => deck.set_vote_for(contest, limit - 1))
  }
}

fn name_dialog(edit app: App) {
  var naming = app.naming else return
  var is_done = false
  ui.dialog("naming", "Name", () => {
    if ui.text_input("name", edit naming.text) or enter_key.is_pressed() {
      is_done = submit(edit app, edit naming)
    }

    naming.text = shown(naming.text)  // A tab can be pasted.
    if ui.is_pressed(:escape) { is_done = true }
    ui.label(naming.problem, style: look.bad)
    ui.label("enter accept  esc cancel", style: look.muted)
  })

  app.naming = if is_done { none } else { naming }
}

// Returns whether the name was accepted.
fn submit(edit app: App, edit naming: Naming) -> Bool {
  name = Name.of(unicode.trim(naming.text)) else {
    naming.problem = "A name can't be blank."
    return false
  }

  if naming.entry.clashes(app.deck.value, name) {
    naming.problem = "That name is taken."
    return false
  }

  // A name that's accepted as it was shown stays as it was saved.
  if name != naming.entry.current_name(app.deck.value) {
    app.change(deck => naming.entry.give_name(edit deck, name))
  }

  true
}

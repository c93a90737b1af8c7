// The page on which a machine's totals are typed in and compared.
import unicode
import extra/term_ui as ui
import extra/tui { Run, Style }
import ../app { App }
import ../blind_spots
import ../comparison
import ../deck { Deck }
import ../mistakes { Mistake, is_possible, is_possible_on, printed, printed_on }
import ../names { candidate_name, contest_name, unambiguous_name }
import ./enter_key
import ./look
import ./rows { Row, rows_of, rows_per_page, window }

pub fn show(edit app: App) {
  // The verdict is drawn as it was worked out.
  claim before ui.text(text, style, _, _) { (text, style) == verdict_line(old app) }
  claim (old app).report.value.is_empty() or ui.text called

  line_count = app.report.value.size
  if line_count == 0 {
    ui.label("The election has no candidates.", style: look.warning)
    return show_list_warning(app)
  }

  (verdict, style) = verdict_line(app)
  ui.text(verdict, style: style)
  show_advice(app)
  show_list_warning(app)
  ui.with_size((columns, height) => {
    name_width = look.name_width(app.deck.value, columns)
    headings = "Expected".pad_start(look.number_width) + "Machine".pad_start(look.number_width)
    ui.label(" ".repeat(2 + name_width) + headings, style: look.muted)

    rows = rows_of(app.deck.value)
    selected = app.report.value[app.sheet.selected].position
    selected_row = rows.find(:candidate(selected)) else panic("each candidate has a row")
    (top, bottom) = window(rows.size, height - 1, selected_row)
    for row in rows[top..bottom] { show_row(app, row, name_width) }
  })

  handle_keys(edit app, line_count)
}

// Says how to get past an objection, as soon as there is one.
fn show_advice(app: App) {
  advice = match app.objection_to_pass() {
    some(:deck_changed) => "The deck has changed. Feed it to the machine again, and press n."
    some(:old_list) if app.list_warning is none =>
      "These totals may be from an old list. Feed the deck again, and press n."
    // The list's own warning says what to do first, and blind spots are left to the verdict.
    some(:old_list | :blind_spots(_)) | none => return
  }

  ui.label(advice, style: look.warning)
}

// It wraps, since it begins with a file's name, which may be long.
fn show_list_warning(app: App) {
  if app.list_warning is some(text) { ui.styled_text([Run { text, style: look.warning }]) }
}

fn handle_keys(edit app: App, line_count: Size) {
  for digit in 0..10 {
    if ui.is_pressed(:char(Char(u8('0' + digit)))) { app.type_digit(u8(digit)) }
  }

  selected = app.sheet.selected
  if enter_key.is_pressed(help: "next line") or ui.is_pressed(:down) {
    app.select_total(selected + 1)
  }

  if ui.is_pressed(:up) { app.select_total(selected - 1) }
  if ui.is_pressed(:page_down) { app.select_total(selected + rows_per_page) }
  if ui.is_pressed(:page_up) { app.select_total(selected - rows_per_page) }
  if ui.is_pressed(:home) { app.select_total(0) }
  if ui.is_pressed(:end) { app.select_total(line_count - 1) }
  if ui.is_pressed(:backspace, help: "erase") { app.erase_digit() }
  if ui.is_pressed(:char('w'), help: "next wrong")
      and comparison.next_wrong(app.report.value, app.sheet.totals, selected) is some(line) {
    app.select_total(line)
  }

  if ui.is_pressed(:char('n'), help: "next machine") { app.start_next_machine() }
}

fn verdict_line(app: App) -> (Text, Style) {
  spec matches = comparison.all_match(app.report.value, app.sheet.totals)
  spec passes = matches
    and app.blind_spots.value.is_empty()
    and (app.sheet.fed else app.deck) == app.deck
    and not app.sheet.is_from_old_list
  claim result.0.starts_with("PASS") == passes and (result.1 == look.good) == passes
  claim result.0.starts_with("Every total matches") == (matches and not passes)
  claim result.0.starts_with("FAIL") == comparison.any_differs(app.report.value, app.sheet.totals)

  // A machine that has a setup mistake is never passed, if its totals are typed in as it printed
  // them for the deck that it was fed.
  claim every mistake: Mistake {
    if app.sheet.fed is some(fed)
        and is_possible(fed.value, mistake)
        and is_printout(app, fed.value, mistake) {
      not result.0.starts_with("PASS")
    }
  }

  // Nor is one that has the mistake on just one style, even if no other style has that contest.
  claim every style: Size, mistake: Mistake {
    if app.sheet.fed is some(fed)
        and is_possible_on(fed.value, style, mistake)
        and is_printout_on(app, fed.value, style, mistake) {
      not result.0.starts_with("PASS")
    }
  }

  proof blind_spots.none_hides_on_a_style(app.blind_spots.value, app.deck.value)
  match comparison.verdict(app.report.value, app.sheet.totals) {
    :incomplete(missing) => ("Type in the machine's totals: {missing} to go.", look.plain)
    :differs(1) => ("FAIL: 1 total differs.", look.bad)
    :differs(wrong) => ("FAIL: {wrong} totals differ.", look.bad)
    :matches => match app.objection_to_pass() {
      none => ("PASS: every total matches.", look.good)
      some(:deck_changed | :old_list) =>
        ("Every total matches, but that isn't a pass.", look.warning)
      some(:blind_spots(count)) => (
        "Every total matches, but the deck has {count.with_noun("blind spot")}. Press s.",
        look.warning,
      )
    }
  }
}

spec fn is_printout(app: App, fed: Deck, mistake: Mistake) -> Bool {
  every i, line in app.report.value {
    app.sheet.totals.get(i) is some(some(total))
      and total == printed(fed, fed.ballots, mistake, line.position)
  }
}

spec fn is_printout_on(app: App, fed: Deck, style: Size, mistake: Mistake) -> Bool {
  every i, line in app.report.value {
    app.sheet.totals.get(i) is some(some(total))
      and total == printed_on(fed, fed.ballots, style, mistake, line.position)
  }
}

fn show_row(app: App, row: Row, name_width: Int) {
  match row {
    :contest(index) => ui.label(contest_name(app.deck.value, index), style: look.heading)
    :candidate(position) => {
      index = app.report.value.find_where(line => line.position == position)
      show_total(app, index else panic("each candidate has a line in the report"), name_width)
    }
  }
}

fn show_total(app: App, index: Size, name_width: Int) {
  line = app.report.value[index]
  name = unicode.fit(candidate_name(app.deck.value, line.position), name_width)
  typed = if app.sheet.totals[index] is some(total) { "{total}" } else { "_" }
  (remark, remark_style) = remark_for(app, index)
  ui.styled_text(
    [
      Run { text: "  {name}{look.number_column(line.total)} " },
      Run {
        text: typed.pad_start(look.number_width - 1),
        style: Style { reverse: index == app.sheet.selected },
      },
      Run { text: " {remark}", style: remark_style },
    ],
    wraps: false,
  )
}

fn remark_for(app: App, index: Size) -> (Text, Style) {
  claim (result.0 == "ok") == (app.sheet.totals[index] == app.report.value[index].total)
  claim result.0.starts_with("WRONG")
    == (app.sheet.totals[index] is some(total) and total != app.report.value[index].total)

  total = app.sheet.totals[index] else return ("", look.plain)
  if total == app.report.value[index].total { return ("ok", look.good) }

  suspect =
    comparison.suspect(app.report.value, app.sheet.totals, index) else return ("WRONG", look.bad)
  guess = match suspect {
    :swapped_with(other) => "swap with {unambiguous_name(app.deck.value, other)}"
    :ignored => "ignored"
    :double_counted => "double-counted"
  }

  ("WRONG: {guess}?", look.bad)
}

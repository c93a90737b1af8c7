// The page with the totals that the machine should print.
import unicode
import extra/term_ui as ui
import ../app { App }
import ../deck { Deck }
import ../names { candidate_name, contest_title, style_title }
import ../report { Line }
import ./look

pub fn show(edit app: App) {
  if app.report_style is some(style) {
    deck = app.deck.value.of_style(style)
    ui.label("{heading(deck)} of style {style_title(deck, style)}")
    show_contests(deck, report.expected_report(deck), deck.styles[style].has_contest)
  } else {
    ui.label(heading(app.deck.value))
    show_contests(app.deck.value, app.report.value, List.filled(app.deck.contests.size, true))
  }

  if ui.is_pressed(:char('t'), help: "next style") {
    app.report_next_style()
    ui.scroll_to("report", 0)
  }
}

fn heading(deck: Deck) -> Text {
  "Expected report for {deck.ballots.size.with_noun("ballot", "ballots")}"
}

fn show_contests(deck: Deck, lines: [Line], is_shown: [Bool]) {
  contests = List.filled_by(deck.contests.size, index => index).filter(index => is_shown[index])
  ui.with_size((columns, _) => {
    name_width = look.name_width(deck, columns)
    ui.scroll_list(
      "report",
      contests.size,
      index => show_contest(deck, lines, contests[index], name_width),
    )
  })
}

fn show_contest(deck: Deck, lines: [Line], contest: Size, name_width: Int) {
  ui.label(contest_title(deck.contests[contest]), style: look.heading)
  for line in lines {
    if line.position.contest == contest {
      ui.label(count_line(candidate_name(deck, line.position), line.total, name_width))
    }
  }

  blank = report.count_marked(deck, contest, :blank)
  too_many = report.count_marked(deck, contest, :too_many)
  ui.label("  Left blank on {blank}, too many marks on {too_many}", style: look.muted)
}

fn count_line(name: Str, count: Int, name_width: Int) -> Text {
  "  {unicode.fit(name, name_width)}{look.number_column(count)}"
}

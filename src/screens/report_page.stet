// The page with the totals that the machine should print.
import unicode
import extra/term_ui as ui
import ../app { App }
import ../report
import ./look

pub fn show(app: App) {
  ui.label("Expected report for {app.deck.ballots.size.with_noun("ballot", "ballots")}")
  ui.with_size((columns, _) => {
    name_width = look.name_width(app.deck.value, columns)
    ui.scroll_list(
      "report",
      app.deck.contests.size,
      contest => show_contest(app, contest, name_width),
    )
  })
}

fn show_contest(app: App, contest: Size, name_width: Int) {
  ui.label(look.contest_title(app.deck.contests[contest]), style: look.heading)
  for line in app.report.value {
    if line.position.contest == contest {
      ui.label(count_line(app.deck.value.candidate_name(line.position), line.total, name_width))
    }
  }

  blank = report.count_marked(app.deck.value, contest, :blank)
  too_many = report.count_marked(app.deck.value, contest, :too_many)
  ui.label("  Left blank on {blank}, too many marks on {too_many}", style: look.muted)
}

fn count_line(name: Str, count: Int, name_width: Int) -> Text {
  "  {unicode.fit(name, name_width)}{look.number_column(count)}"
}

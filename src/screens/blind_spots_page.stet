// The page that lists the mistakes that the deck would fail to reveal.
import extra/term_ui as ui
import ../app { App }
import ../blind_spots { BlindSpot }
import ../deck { Deck }
import ../names { contest_title, full_name, style_title }
import ./look

const all_clear = "This deck has no blind spots."

pub fn show(app: App) {
  // The all-clear is given exactly when there are no blind spots. Otherwise each has an item.
  claim before ui.label(text, _, _, _, _) { text != all_clear or app.blind_spots.value.is_empty() }
  claim before ui.scroll_list(_, count, _, _, _, _, _) { count == app.blind_spots.value.size }
  claim if app.blind_spots.value.is_empty() {
    any ui.label(text, _, _, _, _) returned _ { text == all_clear }
  } else {
    ui.scroll_list called
  }

  spots = app.blind_spots.value
  if spots.is_empty() {
    ui.label(all_clear, style: look.good)
    ui.text("Any one swapped, ignored or double-counted position would change the totals.")
    return
  }

  ui.label("A machine with any of these mistakes would still print the expected totals.")
  ui.scroll_list("blind spots", spots.size, index => {
    claim before ui.text(text, _, _, _) { text == describe(app.deck.value, spots[index]).1 }
    claim ui.text called

    (kind, details) = describe(app.deck.value, spots[index])
    ui.row(() => {
      ui.label(kind, style: look.warning, width: :fixed(19))
      ui.text(details, width: :fill)
    })
  })
}

fn describe(deck: Deck, spot: BlindSpot) -> (Str, Text) {
  // A swap names everyone who shares the total.
  claim if spot is :swap(tie) {
    result.0 == "Undetectable swap"
      and every position in tie.positions { result.1.contains(full_name(deck, position)) }
  }

  claim if spot is :crossed(pair) {
    result.0 == "Crossed marks"
      and result.1.starts_with(full_name(deck, pair.first))
      and result.1.ends_with(full_name(deck, pair.second))
  }

  claim if spot is :ignored(position) | :double_counted(position) {
    result.1.contains(full_name(deck, position))
  }

  claim if spot is :on_style(_, :swap(tie)) {
    result.0 == "Undetectable swap"
      and every position in tie.positions { result.1.contains(full_name(deck, position)) }
  }

  match spot {
    :swap(tie) => {
      names = tie.positions.map(position => full_name(deck, position)).join(", ")
      who = if tie.positions.size == 2 { "Both" } else { "All {tie.positions.size}" }
      ("Undetectable swap", "{who} have {tie.total.with_noun("vote", "votes")}: {names}")
    }
    :crossed(pair) =>
      ("Crossed marks", "{full_name(deck, pair.first)} and {full_name(deck, pair.second)}")
    :ignored(position) => ("Ignored", "{full_name(deck, position)} has no valid vote")
    :double_counted(position) => ("Double-counted", "{full_name(deck, position)} has no valid vote")
    :limit_too_high(contest) => ("Limit too high", missing_ballot(deck, contest, 1))
    :limit_too_low(contest) => ("Limit too low", missing_ballot(deck, contest, 0))
    :on_style(style, mistake) => {
      (kind, details) = describe(deck, mistake)
      (kind, "On {style_title(deck, style)}: {details}")
    }
    :untested_style(style) => ("Untested style", "{style_title(deck, style)} has no ballots")
  }
}

fn missing_ballot(deck: Deck, index: Size, extra_marks: Int) -> Text {
  contest = deck.contests[index]
  "No ballot marks exactly {contest.vote_for + extra_marks} in {contest_title(contest)}"
}

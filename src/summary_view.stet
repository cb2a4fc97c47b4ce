// The summary's screen, and its list of the cards that are set aside.
import time { Date }
import zone
import extra/term_ui as ui
import extra/tui { Run, Style }
import ./deck { Card }
import ./page
import ./styles { doubtful, good, muted, strong }
import ./summary { Cluster, Day, Summary }

const name_columns = 10
const bar_columns = 12

// More than would fit on a row.
const prompts_per_day = 50

// Each of these counts its panel's border.
const rows_for_pair = 5
const rows_for_no_pair = 3
const rows_for_one_card = 3

// What a panel's border and padding take.
const border_rows = 2
const border_columns = 4

pub fn show(overview: Summary, today: Date, has_ended: Bool) {
  ui.with_size((columns, rows) => {
    lines = status(overview, has_ended) + [Run { text: card_counts(overview) }]
    rows_for_lines = lines.sum(line => page.text_height([line], max(columns - 2, 1)))
    rows_for_clusters = if overview.clusters.is_empty() { rows_for_no_pair } else { rows_for_pair }
    week_rows = rows - rows_for_lines - rows_for_clusters - border_rows
    week_columns = columns - border_columns

    // A day's row needs a gap after its name and its count, and a cell for an ellipsis.
    is_brief = week_rows < overview.days.size
      or week_columns < name_columns + count_columns(overview.days) + 3
    brief = review_counts(overview.days, today, week_columns)
    if is_brief and (week_rows < brief.size or brief.any(row => row.char_count() > week_columns)) {
      page.say_too_small()
    }

    if rows > rows_for_lines + rows_for_pair + overview.days.size + border_rows { ui.separator() }
    ui.column(
      height: :fixed(rows_for_lines),
      padding: (1, 0),
      () => for line in lines { ui.styled_text([line]) },
    )
    show_clusters(overview)
    show_week(overview, today, if is_brief { brief } else { none })
  })
}

fn status(overview: Summary, has_ended: Bool) -> List<Run> {
  if not overview.has_work_today() {
    return [Run { text: "Nothing more is due today.", style: good }]
  }

  if has_ended { [Run { text: "More is due now.", style: doubtful }] } else { [] }
}

fn card_counts(overview: Summary) -> Text {
  left = overview.new_today.with_noun("new card", "new cards")
  waiting = (overview.new_cards - overview.new_today).with_noun("new card", "new cards")
  "{left} left today · {waiting} waiting · {overview.set_aside.with_noun("card", "cards")} set aside"
}

fn show_clusters(overview: Summary) {
  ui.panel(
    "Tangled cards (● is a day earned, and each needs two)",
    height: :fill,
    padding: (1, 0),
    () => {
      if overview.clusters.is_empty() { return ui.text("Nothing is tangled.", style: muted) }
      ui.scroll_list("clusters", overview.clusters.size, at => show_cluster(overview.clusters[at]))
    },
  )
}

// A `brief` week has only each day's number of reviews, which leaves room for the tangled cards.
fn show_week(overview: Summary, today: Date, brief: List<Text>?) {
  title =
    "Due in the coming week, apart from {overview.new_cards.with_noun("new card", "new cards")}"
  ui.panel(
    if overview.new_cards == 0 { "Due in the coming week" } else { title[..] },
    height: :fit,
    padding: (1, 0),
    () => {
      if brief is some(rows) {
        for row in rows { ui.label(row) }
      } else {
        for ahead, day in overview.days { show_day(day_name(today, ahead), day, overview.days) }
      }
    },
  )
}

fn show_cluster(cluster: Cluster) {
  ui.column(() => {
    ui.label(
      "{cluster.cards.size.with_commas()} cards, {cluster.mix_ups.with_noun("mix-up", "mix-ups")}",
      style: doubtful,
    )
    for tangled in cluster.cards {
      ui.row(gap: 2, () => {
        ui.label(
          match tangled.right_days {
            0 => "○○"
            1 => "●○"
            else => "●●"
          },
          style: good,
          align: :right,
          width: :fixed(4),
        )
        ui.label(tangled.card.answer, style: strong, width: :percent(35))
        ui.label(tangled.card.prompt, width: :fill)
      })
    }
  })
}

fn day_name(today: Date, ahead: Int) -> Text {
  match ahead {
    0 => "Today"
    1 => "Tomorrow"
    else => date_name(today, ahead)
  }
}

fn date_name(today: Date, ahead: Int) -> Text {
  zone.format("%a %-d %b", today.start_of_day() + 24h * ahead)
}

fn brief_count(name: Str, day: Day) -> Text { "{name.cut(' ').0} {day.reviews.size.with_commas()}" }

// Returns a brief week's rows. If one is too long, the counts are set closer, on as many as it
// takes.
fn review_counts(days: [Day], today: Date, columns: Int) -> List<Text> {
  roomy = List.filled_by(days.size, at => brief_count(day_name(today, at), days[at])).join(" · ")
  if roomy.char_count() <= columns { return [roomy] }

  var rows: List<Text> = [brief_count(day_name(today, 0), days[0])]
  for ahead in 1..days.size {
    count = brief_count(date_name(today, ahead), days[ahead])
    joined = "{rows[rows.size - 1]}  {count}"
    if joined.char_count() <= columns { rows[rows.size - 1] = joined } else { rows.push(count) }
  }

  rows
}

fn most_reviews(days: [Day]) -> Int {
  days.map(day => day.reviews.size).max() else panic("a week has days")
}

fn count_columns(days: [Day]) -> Size { max(most_reviews(days).with_commas().size, 3) }

fn show_day(name: Str, day: Day, week: [Day]) {
  count = day.reviews.size
  bar = if count == 0 {
    ""
  } else {
    "■".repeat((count * bar_columns).ceil_div(most_reviews(week)))
  }

  ui.row(gap: 1, () => {
    ui.label(name, width: :fixed(name_columns))
    ui.label(
      count.with_commas(),
      style: if count == 0 { muted } else { strong },
      align: :right,
      width: :fixed(count_columns(week)),
    )
    ui.label(bar, style: Style { color: :cyan }, width: :fixed(bar_columns))
    if day.rounds > 0 {
      ui.label("{day.rounds.with_noun("contrast round", "contrast rounds")} ", style: doubtful)
    }

    ui.label(
      day.reviews.first_items(prompts_per_day).map(card => card.prompt).join(" · "),
      style: muted,
      width: :fill,
    )
  })
}

// Returns the position of the card that's selected now.
pub fn show_set_aside(cards: [Card], selected: Size) -> Size {
  var chosen = selected
  ui.with_size((columns, rows) => {
    if columns < page.fewest_columns or rows < rows_for_one_card { page.say_too_small() }
    title: Str = if cards.is_empty() {
      "Cards set aside"
    } else {
      "Cards set aside (↑ ↓ choose one)"
    }

    ui.panel(title, height: :fill, padding: (1, 0), () => {
      if cards.is_empty() { return ui.text("No card is set aside.", style: muted) }
      chosen = ui.list("set aside", cards.size, selected, at => ui.row(gap: 2, () => {
        ui.label(cards[at].prompt, width: :fill)
        ui.label(cards[at].answer, style: strong, width: :fill)
      }))
    })
  })

  chosen
}

// The summary's screen, and its list of the cards that are set aside.
import time { Date }
import extra/term_ui as ui
import extra/tui { Run, Style }
import ./deck { Card }
import ./page
import ./styles { doubtful, good, muted, strong }
import ./summary { Cluster, Day, Summary }
import ./summary_layout {
  Layout, Week, count_columns, day_name, most_reviews, name_columns, weekday_and_date,
}

const bar_columns = 12

// More than would fit on a row.
const prompts_per_day = 50

// This counts the panel's border.
const rows_for_one_card = 3

pub fn show(overview: Summary, today: Date, has_ended: Bool) {
  lines = status(overview, has_ended) + [Run { text: card_counts(overview) }]
  ui.with_size((columns, rows) => {
    layout = Layout(lines, overview, today, columns, rows)
    if layout.is_too_small { page.say_too_small() }
    if layout.has_separator { ui.separator() }
    ui.column(
      height: :fixed(layout.rows_for_lines),
      padding: (1, 0),
      () => for line in lines { ui.styled_text([line]) },
    )
    show_clusters(overview)
    show_week(overview, today, layout.week)
  })
}

fn status(overview: Summary, has_ended: Bool) -> List<Run> {
  if not overview.has_work_today() {
    return [Run { text: "Nothing more is due today.", style: good }]
  }

  if has_ended { [Run { text: "More is due now.", style: doubtful }] } else { [] }
}

fn card_counts(overview: Summary) -> Text {
  left = overview.new_today.with_noun("new card", "new cards")
  waiting = (overview.new_cards - overview.new_today).with_noun("new card", "new cards")
  "{left} left today · {waiting} waiting · {overview.set_aside.with_noun("card", "cards")} set aside"
}

fn show_clusters(overview: Summary) {
  ui.panel(
    "Tangled cards (● is a day earned, and each needs two)",
    height: :fill,
    padding: (1, 0),
    () => {
      if overview.clusters.is_empty() { return ui.text("Nothing is tangled.", style: muted) }
      ui.scroll_list("clusters", overview.clusters.size, at => show_cluster(overview.clusters[at]))
    },
  )
}

fn show_week(overview: Summary, today: Date, week: Week) {
  title =
    "Due in the coming week, apart from {overview.new_cards.with_noun("new card", "new cards")}"
  ui.panel(
    if overview.new_cards == 0 { "Due in the coming week" } else { title[..] },
    height: :fit,
    padding: (1, 0),
    () => match week {
      :row_per_day => for ahead, day in overview.days {
        show_day(day_name(today, ahead, weekday_and_date), day, overview.days)
      }
      :counts(rows) => for row in rows { ui.label(row) }
    },
  )
}

fn show_cluster(cluster: Cluster) {
  ui.column(() => {
    ui.label(
      "{cluster.cards.size.with_commas()} cards, {cluster.mix_ups.with_noun("mix-up", "mix-ups")}",
      style: doubtful,
    )
    for tangled in cluster.cards {
      ui.row(gap: 2, () => {
        ui.label(
          match tangled.earned_days {
            0 => "○○"
            1 => "●○"
            else => "●●"
          },
          style: good,
          align: :right,
          width: :fixed(4),
        )
        ui.label(tangled.card.answer, style: strong, width: :percent(35))
        ui.label(tangled.card.prompt, width: :fill)
      })
    }
  })
}

fn show_day(name: Str, day: Day, week: [Day]) {
  count = day.reviews.size
  bar = if count == 0 {
    ""
  } else {
    "■".repeat((count * bar_columns).ceil_div(most_reviews(week)))
  }

  ui.row(gap: 1, () => {
    ui.label(name, width: :fixed(name_columns))
    ui.label(
      count.with_commas(),
      style: if count == 0 { muted } else { strong },
      align: :right,
      width: :fixed(count_columns(week)),
    )
    ui.label(bar, style: Style { color: :cyan }, width: :fixed(bar_columns))
    if day.rounds > 0 {
      ui.label("{day.rounds.with_noun("contrast round", "contrast rounds")} ", style: doubtful)
    }

    ui.label(
      day.reviews.first_items(prompts_per_day).map(card => card.prompt).join(" · "),
      style: muted,
      width: :fill,
    )
  })
}

// Returns the position of the card that's selected now.
pub fn show_set_aside(cards: [Card], selected: Size) -> Size {
  var chosen = selected
  ui.with_size((columns, rows) => {
    if columns < page.fewest_columns or rows < rows_for_one_card { page.say_too_small() }
    title: Str = if cards.is_empty() {
      "Cards set aside"
    } else {
      "Cards set aside (↑ ↓ choose one)"
    }

    ui.panel(title, height: :fill, padding: (1, 0), () => {
      if cards.is_empty() { return ui.text("No card is set aside.", style: muted) }
      chosen = ui.list("set aside", cards.size, selected, at => ui.row(gap: 2, () => {
        ui.label(cards[at].prompt, width: :fill)
        ui.label(cards[at].answer, style: strong, width: :fill)
      }))
    })
  })

  chosen
}

// Measures the summary against the window, and chooses what there's room to draw.
import time { Date }
import zone
import extra/tui { Run }
import ./page
import ./summary { Day, Summary }

pub const name_columns = 10

// A day's row needs a gap after its name and its count, and a cell for an ellipsis.
const day_spacing_columns = 3

// The lines at the top have a column of padding on each side.
const padding_columns = 2

// Each of these counts its panel's border.
const rows_for_pair = 5
const rows_for_no_pair = 3

// What a panel's border and padding take.
const border_rows = 2
const border_columns = 4

// Showing only the days' `counts` leaves room for the tangled cards.
pub type Week = row_per_day | counts(rows: List<Text>)

// If it `is_too_small`, not even the counts fit, and as much is drawn as can be.
pub data Layout { has_separator: Bool, rows_for_lines: Int, week: Week, is_too_small: Bool }

// `lines` go at the top, then the tangled cards, and then the week.
pub fn Layout.new(lines: [Run], overview: Summary, today: Date, columns: Int, rows: Int) -> Layout {
  rows_for_lines = lines.sum(line => page.text_height([line], max(columns - padding_columns, 1)))
  rows_to_share = rows - rows_for_lines - border_rows
  rows_for_clusters = if overview.clusters.is_empty() { rows_for_no_pair } else { rows_for_pair }
  room = Room { columns: columns - border_columns, rows: rows_to_share - rows_for_clusters }
  week = choose_week(overview.days, today, room)
  Layout {
    // It only gets a row that would be spare even with a tangled pair and a row for each day.
    has_separator: rows_to_share > rows_for_pair + overview.days.size,
    rows_for_lines,
    week,
    is_too_small: not room.holds(week, overview.days),
  }
}

// The space inside the week's panel.
data Room { columns: Int, rows: Int }

fn Room.holds(self, week: Week, days: [Day]) -> Bool {
  match week {
    :row_per_day =>
      days.size <= @rows and name_columns + count_columns(days) + day_spacing_columns <= @columns
    :counts(rows) => rows.size <= @rows and rows.all(row => row.char_count() <= @columns)
  }
}

fn choose_week(days: [Day], today: Date, room: Room) -> Week {
  if room.holds(:row_per_day, days) { return :row_per_day }

  one_row = counts_on_one_row(days, today)
  if one_row.char_count() <= room.columns { return :counts([one_row]) }
  :counts(counts_set_closer(days, today, room.columns))
}

// As in `Today 0 · Tomorrow 12 · Sat 10`.
fn counts_on_one_row(days: [Day], today: Date) -> Text {
  List
    .filled_by(days.size, ahead => with_count(day_name(today, ahead, weekday), days[ahead]))
    .join(" · ")
}

// As in `Today 0  Fri 12  Sat 10`, on as many rows as it takes.
fn counts_set_closer(days: [Day], today: Date, columns: Int) -> List<Text> {
  var rows: List<Text> = [with_count("Today", days[0])]
  for ahead in 1..days.size {
    count = with_count(date_name(today, ahead, weekday), days[ahead])
    joined = "{rows[rows.size - 1]}  {count}"
    if joined.char_count() <= columns { rows[rows.size - 1] = joined } else { rows.push(count) }
  }

  rows
}

fn with_count(name: Str, day: Day) -> Text { "{name} {day.reviews.size.with_commas()}" }

// These are patterns for a day's name, as in `Sat` and `Sat 9 Jan`.
const weekday = "%a"
pub const weekday_and_date = "%a %-d %b"

pub fn day_name(today: Date, ahead: Int, pattern: Str) -> Text {
  match ahead {
    0 => "Today"
    1 => "Tomorrow"
    else => date_name(today, ahead, pattern)
  }
}

fn date_name(today: Date, ahead: Int, pattern: Str) -> Text {
  zone.format(pattern, today.start_of_day() + 24h * ahead)
}

pub fn most_reviews(days: [Day]) -> Int {
  days.map(day => day.reviews.size).max() else panic("a week has days")
}

pub fn count_columns(days: [Day]) -> Size { max(most_reviews(days).with_commas().size, 3) }

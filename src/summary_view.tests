// The summary's screen, in windows of every size.
import ./desk { Columns, Desk, Rows }
import ./fixtures { sample_deck }

test "Tab shows the summary, and goes back to a reply that's half typed" {
  var desk = Desk(sample_deck)
  overview = desk.press("gato\r\r\rperro\r\rga\t")
  expect overview.contains("2 cards, 1 mix-up")
    and overview.contains("○○ gato cat")
    and overview.contains("○○ perro dog")
  expect overview.contains("apart from 5 new cards")
    and overview.contains("Today 1 ■■■■■■■■■■■■ 1 contrast round cat")
  expect overview.contains("Tomorrow 1 ■■■■■■■■■■■■ dog") and overview.contains("Thu 14 Jan 0")
  expect desk.press("\tto\r").contains("Correct You typed gato")
}

test "a sitting ends on the summary, which offers more when the date changes" {
  var desk = Desk("dog = perro")
  done = desk.press("perro\r\r\r")
  expect done.contains("Nothing more is due today") and done.contains("Nothing is tangled")

  desk.today = 2
  expect desk.press("").contains("More is due now")
  expect desk.press("\rperro\r").contains("Correct")
}

test "the summary counts each card's days, and the reply that closes a confusion says so" {
  var desk = Desk("dog = perro\ncat = gato")
  _ = desk.press("gato\r\r\rperro\r\rgato\r\r")
  desk.today = 2
  _ = desk.press("")
  expect desk.press("\rperro\r\rgato\r\r\r").contains("●○ gato cat │ │ ●○ perro dog")
  desk.today = 3
  _ = desk.press("")
  expect not desk.press("\rperro\r").contains("Untangled")
  expect desk.press("\t").contains("●○ gato cat │ │ ●● perro dog")
  expect desk.press("\t\rgato\r").contains("★ Untangled: perro and gato")
  expect desk.press("\t").contains("Nothing is tangled")
}

test "a window of 80 by 12 shows a tangled pair in the summary" {
  var desk = Desk("dog = perro\ncat = gato")
  desk.session.resize((80, 12))
  overview = desk.press("gato\r\r\rperro\r\rgato\r\r")
  expect overview.contains("○○ gato cat") and overview.contains("○○ perro dog")
  expect overview.contains("Tomorrow 2")
}

test "the summary says when it has no room for a tangled pair" {
  rows = each(1..=24)
  var desk = Desk("dog = perro\ncat = gato")
  desk.session.resize((80, rows))
  desk.expect_whole(
    "gato\r\r\rperro\r\rgato\r\r",
    [("○○ gato cat", 1), ("○○ perro dog", 1), ("Thu", 1)],
    must_fit: rows >= 12,
  )
}

test "the summary's counts are never cut off without a word" {
  size = (each(16, 30, 80), each(1..=20))
  var desk = Desk("dog = perro\ncat = gato")
  desk.session.resize(size)
  desk.expect_whole(
    each("perro\r\rgato\r\r", "gato\r\r\rperro\r\rgato\r\r"),
    [
      ("Nothing more is due today. 0 new cards left today · 0 new cards waiting", 1),
      ("0 cards set aside", 1),
    ],
    must_fit: size.0 >= 80 and size.1 >= 12,
  )
}

test "the list of cards set aside says when it has no room for one" {
  size = (each(16, 20, 80), each(1..=14))
  var desk = Desk(sample_deck)
  desk.session.resize(size)
  rows_for_keys = if size.0 == 80 { 1 } else { 3 }
  desk.expect_whole(
    "\rs\ts",
    [("dog perro", 1)],
    must_fit: size.0 >= 20 and size.1 >= 4 + rows_for_keys,
  )
}

// Both cards have earned day 1, and aren't due again for a month.
const tangled_pair = """
  \{"first":\{"card":\{"prompt":"dog","answer":"perro"},"right_on":["2027-01-07"]},
  "second":\{"card":\{"prompt":"cat","answer":"gato"},"right_on":["2027-01-07"]},
  "mixed_up_on":"2027-01-06"}
  """

// Opens the summary on day 1, with this many reviews on each day.
fn with_week(counts: [Int], is_tangled: Bool) -> Desk {
  var cards: List<(Text, Text, Int)> = [("dog", "perro", 31), ("cat", "gato", 31)]
  for ahead, count in counts {
    for number in 0..count { cards.push(("p{ahead}x{number}", "a", ahead)) }
  }

  schedules = cards.map(((prompt, answer, gap)) => """
    [\{"prompt":"{prompt}","answer":"{answer}"},\{"reviewed":"2027-01-07","gap":{gap}}]
    """)
  confusions: Str = if is_tangled { tangled_pair } else { "" }
  saved = """
    \{"schedules":[{schedules.join(",")}],"confusions":[{confusions}]}
    """
  var desk = Desk(cards.map(((prompt, answer, _)) => "{prompt} = {answer}").join("\n"), saved)
  _ = desk.press("\t")
  desk
}

fn Desk.resized(edit self, columns: Int, rows: Int) -> Text {
  @session.resize((columns, rows))
  @press("")
}

// The whole number that follows each day's name or date.
fn counts_on(screen: Str) -> List<Int> {
  names = ["Today", "Tomorrow", "Mon", "Tue", "Wed", "Thu", "Fri", "Sat", "Sun"]
  words = screen.words().list()
  var counts = List<Int>()
  for at, word in words {
    if not names.has(word) { continue }
    count = words.get(if words.get(at + 2) == "Jan" { at + 3 } else { at + 1 })
    if count?.replace(",", "").to_int() is some(number) { counts.push(number) }
  }

  counts
}

test "a low window shows the whole week when nothing is tangled" {
  counts = [0, 0, 0, 1, 0, 0, 0, 0]
  var desk = with_week(counts, is_tangled: false)
  screen = desk.resized(80, each(12, 16))
  expect counts_on(screen) == counts and not screen.contains("Window too small")

  lower = desk.resized(80, 8)
  expect counts_on(lower) == counts or lower.contains("Window too small")
}

test "a low window shows a tangled pair and a week with large counts" {
  counts = [0, 122, 100, 100, 80, 80, 80, 80]
  var desk = with_week(counts, is_tangled: true)
  screen = desk.resized(80, each(12, 18))
  expect counts_on(screen) == counts and not screen.contains("Window too small")
  expect screen.contains("●○ gato cat") and screen.contains("●○ perro dog")
}

test "a narrow window sets the week's counts closer, on as many rows as it takes" {
  var desk = with_week([0, 122, 100, 100, 80, 80, 80, 80], is_tangled: true)
  screen = desk.resized(40, 18)
  expect screen.contains("│ Today 0 Fri 122 Sat 100 Sun 100 │ │ Mon 80 Tue 80 Wed 80 Thu 80 │")
  expect screen.contains("●○ gato cat") and screen.contains("●○ perro dog")
  expect not screen.contains("Window too small")
  expect desk.resized(40, 12).contains("Window too small")
}

type Count = Int where 0 <= it <= 130

fn Desk.expect_whole_week(edit self, counts: [Int], columns: Int, rows: Int) {
  screen = @resized(columns, rows)
  if screen.contains("Window too small") {
    expect columns < 80 or rows < 12 or counts.any(count => count > 999)
  } else {
    expect counts_on(screen) == counts
  }
}

test "the week's eight counts are never cut off without a word" (
  counts: [Count; 8],
  is_tangled: Bool,
  columns: Columns,
  rows: Rows,
) {
  var desk = with_week(counts, is_tangled)
  desk.expect_whole_week(counts, columns, rows)
}

test "the week's long counts are never cut off without a word, and three digits fit in 80 by 12" {
  counts = each([101, 102, 103, 104, 105, 106, 107, 108], [0, 1, 0, 1, 0, 1, 0, 1000])
  var desk = with_week(counts, is_tangled: each(false, true))
  for columns in [16, 19, 20, 21, 22, 40, 79, 80] {
    for rows in [8, 11, 12, 13, 16, 17, 19, 30] { desk.expect_whole_week(counts, columns, rows) }
  }
}

// What each screen shows, and what each key does.
import ./desk { Columns, Desk, Rows }
import ./fixtures { sample_deck }
import ./pace { Pace }

test "a question hides its answer until there's a reply" {
  var desk = Desk(sample_deck)
  first = desk.press("")
  expect first.contains("dog") and first.contains("7 to go") and not first.contains("perro")
  expect desk.press("perro\r").contains("✓ Correct You typed perro Answer perro")

  second = desk.press("\r")
  expect second.contains("cat") and second.contains("6 to go") and not second.contains("perro")
}

test "a wrong reply, a typo and a blank one each show the answer" {
  var desk = Desk(sample_deck)
  expect desk.press("lobo\r")
    .contains("Not this time. You'll be asked again. You typed lobo Answer perro")
  expect desk.press("\rgaot\r").contains("Just a typo")
  expect desk.press("\r\r").contains("asked again. Answer ser")
}

test "a shared prompt shows its other answers" {
  var desk = Desk("car = coche\ncar = carro")
  expect desk.press("carro\r").contains("Correct You typed carro Answer coche Also right carro")
}

test "letters go into the reply, and only Esc quits" {
  var desk = Desk(sample_deck)
  expect desk.press("quiz").contains("quiz") and not desk.session.has_quit()
  _ = desk.press("\x1b")
  expect desk.session.has_quit()
}

test "a mix-up names the card that the reply belongs to" {
  var desk = Desk(sample_deck)
  expect desk.press("gato\r").contains("linked. You typed gato That's for cat Answer perro")
}

test "a look-alike waits for t or m" {
  (key, expected, link_count) = each(("t", "Just a typo", 0), ("m", "now linked", 1))
  var desk = Desk(sample_deck)
  expect desk.press("pero\r\r").contains("Was it a typo or a mix-up?")
  expect desk.press(key).contains(expected)
    and desk.app.trainer.progress.confusions.size == link_count
}

test "a contrast round shows the pair side by side, and then asks each with the answers hidden" {
  var desk = Desk(sample_deck)
  rows = desk.frame_after("gato\r\r").text()
  expect rows.lines().any(row => row.contains("dog") and row.contains("cat"))
  expect rows.lines().any(row => row.contains("perro") and row.contains("gato"))

  asking = desk.press("\r")
  expect asking.contains("Not to be confused with")
    and not asking.contains("perro")
    and not asking.contains("gato")
  expect desk.press("perro\r\rgato\r").contains("Correct")
}

fn underlined(frame: tui.Frame) -> List<Text> {
  frame.runs().flat_map(row => row.filter(run => run.style.underline).map(run => run.text))
}

test "a comparison highlights the words and letters that differ" {
  var desk = Desk("to sit down = sentarse\nto feel down = sentirse")
  expect underlined(desk.frame_after("sentirse\rm\r")) == ["sit", "feel", "a", "i"]
}

test "a typo's slip is highlighted" {
  var desk = Desk(sample_deck)
  expect underlined(desk.frame_after("perto\r")) == ["t", "r"]
}

test "a verdict doesn't highlight punctuation, though a comparison does" {
  var desk = Desk("What? = ¿Qué pasa?\nhouse = casa\nit happens = pasa.")
  expect underlined(desk.frame_after("que pasa\r")) == ["e", "é"]
  expect underlined(desk.frame_after("\rpasa\r")) == ["p", "c"]
  expect underlined(desk.frame_after("m\r")).last() == "."
}

test "a look-alike that differs only in its marks has those highlighted" {
  var desk = Desk("Is it far? = ¿Está lejos?\nIt's far. = Está lejos.")
  expect underlined(desk.frame_after("está  lejos.\r")) == [".", "¿", "?"]
  expect underlined(desk.frame_after("t")) == [".", "¿", "?"]
}

test "so does one that's another answer to a shared prompt without its marks" {
  var desk = Desk("Far? = Lejano\nFar? = Remoto\nFar? = ¿Está lejos?\nIt's far. = Está lejos.")
  expect underlined(desk.frame_after("está lejos.\r")) == [".", "¿", "?"]
  expect desk.press("").contains("Answer Lejano Also right ¿Está lejos?, Remoto")
}

test "Tab shows the summary, and goes back to a reply that's half typed" {
  var desk = Desk(sample_deck)
  overview = desk.press("gato\r\r\rperro\r\rga\t")
  expect overview.contains("2 cards, 1 mix-up")
    and overview.contains("○○ gato cat")
    and overview.contains("○○ perro dog")
  expect overview.contains("apart from 5 new cards")
    and overview.contains("Today 1 ■■■■■■■■■■■■ 1 contrast round cat")
  expect overview.contains("Tomorrow 1 ■■■■■■■■■■■■ dog") and overview.contains("Thu 14 Jan 0")
  expect desk.press("\tto\r").contains("Correct You typed gato")
}

test "a sitting ends on the summary, which offers more when the date changes" {
  var desk = Desk("dog = perro")
  done = desk.press("perro\r\r\r")
  expect done.contains("Nothing more is due today") and done.contains("Nothing is tangled")

  desk.today = 2
  expect desk.press("").contains("More is due now")
  expect desk.press("\rperro\r").contains("Correct")
}

test "no keys make it panic, on a screen of any size" (choices: List<u8>, columns: u8, rows: u8) {
  keys = ["\r", "\t", "t", "m", "s", "perro\r", "pero\r", "gato\r", "gaot\r", "\x1b[B", "犬"]
  var desk = Desk("dog = perro\ncat = gato\nbut = pero", pace: Pace { teaches: each(false, true) })
  desk.session.resize((columns % 100, rows % 30))
  for choice in choices.first_items(40) {
    if choice % 7 == 6 { desk.today += 1 }
    _ = desk.frame_after(keys[choice % keys.size])
  }
}

test "the answer on a card is accepted when it's typed in, whatever it's written with" {
  answer = each("¿Qué tal?", "l’Été", "Straße", "犬 (いぬ)", "किताब", "كَتَبَ", "a = b", "t", "🐕‍🦺")
  var desk = Desk("prompt = {answer}")
  expect desk.press("{answer}\r").contains("✓ Correct")
}

test "the summary counts each card's days, and the reply that closes a confusion says so" {
  var desk = Desk("dog = perro\ncat = gato")
  _ = desk.press("gato\r\r\rperro\r\rgato\r\r")
  desk.today = 2
  _ = desk.press("")
  expect desk.press("\rperro\r\rgato\r\r\r").contains("●○ gato cat │ │ ●○ perro dog")
  desk.today = 3
  _ = desk.press("")
  expect not desk.press("\rperro\r").contains("Untangled")
  expect desk.press("\t").contains("●○ gato cat │ │ ●● perro dog")
  expect desk.press("\t\rgato\r").contains("★ Untangled: perro and gato")
  expect desk.press("\t").contains("Nothing is tangled")
}

test "keys that are pressed on the summary don't answer the question behind it" {
  keys = each("per", "pero\r", "perro\r")
  var desk = Desk(sample_deck)
  _ = desk.press(keys)
  before = copy desk.app.trainer
  _ = desk.press("\tgato\rtm\r\t")
  expect desk.app.trainer == before and desk.app.typed == if keys == "per" { "per" } else { "" }
}

test "the keyboard's apostrophe is accepted for the one on the card" {
  (answer, typed) = each(("пʼять", "п'ять"), ("‘s ochtends", "'s ochtends"))
  var desk = Desk("prompt = {answer}")
  expect desk.press("{typed}\r").contains("✓ Correct")
}

test "T and M settle a look-alike too" {
  (key, expected) = each(("T", "Just a typo"), ("M", "now linked"))
  var desk = Desk(sample_deck)
  expect desk.press("PERO\r{key}").contains(expected)
}

test "each letter does the same with Caps Lock on, on every screen" {
  // A question, its verdict, a look-alike, a comparison, the summary and the cards set aside.
  to_screen = each("", "perro\r", "pero\r", "pero\rm\r", "\t", "\rs\ts")
  for letter in "abcdefghijklmnopqrstuvwxyz".chars {
    var plain = Desk("dog = perro\nbut = pero"), locked = Desk("dog = perro\nbut = pero")
    expect locked.press("{to_screen}{letter.upper_ascii()}").lower_ascii()
      == plain.press("{to_screen}{letter}").lower_ascii()
  }
}

test "a window of 80 by 12 shows the answers and the reply box" {
  var desk = Desk("dog = perro\nbut = pero")
  desk.session.resize((80, 12))
  doubt = desk.press("PERO\r")
  expect doubt.contains("Was it a typo or a mix-up?") and doubt.contains("Answer perro")

  linked = desk.press("M")
  expect linked.contains("now linked") and linked.contains("Answer perro")

  comparison = desk.press("\r")
  expect ["dog", "but", "perro", "pero"].all(side => comparison.contains(side))
  expect desk.press("\rxyz").contains("xyz")
  expect desk.press("\x15\r").contains("Answer perro")  // Ctrl-U clears the reply.

  desk.session.resize((40, 6))
  smaller = desk.press("")
  expect smaller.contains("too small")
    or ["dog", "asked again.", "Answer perro"].all(part => smaller.contains(part))
}

test "a window of 80 by 12 shows a tangled pair in the summary" {
  var desk = Desk("dog = perro\ncat = gato")
  desk.session.resize((80, 12))
  overview = desk.press("gato\r\r\rperro\r\rgato\r\r")
  expect overview.contains("○○ gato cat") and overview.contains("○○ perro dog")
  expect overview.contains("Tomorrow 2")
}

// Each side is written with a letter of its own, which the screens don't otherwise use. So a side
// is all there if its letter is shown often enough. Replies are typed with the answer's capital.
table Script | prompt: Str | other_prompt: Str | answer: Str | capital: Str {
  narrow     | "ж"         | "ю"               | "ф"         | "Ф"
  wide       | "犬"        | "猫"              | "ｆ"        | "Ｆ"
}

type SideLength = Int where 4 <= it <= 120
type WordLength = Int where 2 <= it <= 40

fn written(letter: Str, length: Int, word_length: Int) -> Text {
  var text = letter.repeat(1)
  for at in 2..length {
    text.add(if at % (word_length + 1) == 0 { " " } else { letter })
  }

  text + letter
}

// Goes through an introduction, and every screen of a review and of a round, with sides of up to
// `length` characters.
fn expect_nothing_hidden(
  size: (Int, Int),
  script: Script,
  length: Int,
  word_length: Int,
  has_warning: Bool,
) {
  prompt = written(script.prompt, length, word_length)
  other_prompt = written(script.other_prompt, length, word_length)
  answer = written(script.answer, length - 1, word_length)
  reply = written(script.capital, length - 1, word_length)
  prompt_shown = (script.prompt, prompt.count(script.prompt))
  answer_shown = (script.answer, answer.count(script.answer))

  var desk = Desk("{prompt} = {answer}\n{other_prompt} = {answer}s", pace: Pace { teaches: true })
  desk.session.resize(size)
  if has_warning { desk.warn_of_failed_save() }

  must_fit = size.0 >= 80 and size.1 >= 12 and length <= 20
  introduction: List<(Str, Int)> = [
    ("New card", 1),
    (script.other_prompt, prompt_shown.1),
    answer_shown,
  ]
  desk.expect_whole("\r", introduction, must_fit)
  _ = desk.press("\r")
  for is_round in [false, true] {
    asking = copy desk.app
    for (keys, verdict) in [
      ("{reply}\r", if is_round { "it was in a mix-up today." } else { "✓ Correct" }),
      ("{reply}\r", "✓ Correct"),
      ("{reply}z\r", "~ Just a typo. It doesn't count, and you'll be asked again."),
      ("{"long ".repeat(4)}\r", "✗ Not this time. You'll be asked again."),
      ("{reply}s\r", "another card's answer. Was it a typo or a mix-up?"),
      ("{reply}s\rm", "⇄ That's another card's answer, so the two are now linked."),
    ] {
      desk.app = asking
      desk.expect_whole(keys, [prompt_shown, answer_shown, (verdict, 1)], must_fit)
    }

    both_cards = [
      prompt_shown,
      (script.other_prompt, prompt_shown.1),
      (script.answer, 2 * answer_shown.1),
    ]
    desk.expect_whole("\r", both_cards, must_fit)
    desk.expect_whole("\rxyz", [prompt_shown, ("xyz", 1)], must_fit)
    desk.app.typed = ""
  }
}

// Each part has to be shown that many times, unless the window is said to be too small.
fn Desk.expect_whole(edit self, keys: Str, parts: [(Str, Int)], must_fit: Bool) {
  // Typing a long reply key by key would be slow.
  (reply, some(rest)) = keys.cut('\r') else panic("the keys include Enter")
  @app.typed = reply
  screen = @press("\r{rest}")
  if screen.contains("Window too small") {
    expect not must_fit
  } else {
    for (part, times) in parts {
      expect screen.replace(" ", "").count(part.replace(" ", "")) >= times
    }
  }
}

test "a prompt, reply box, verdict or answer is never cut off without a word" (
  columns: Columns,
  rows: Rows,
  script: Script,
  length: SideLength,
  word_length: WordLength,
  has_warning: Bool,
) {
  expect_nothing_hidden((columns, rows), script, length, word_length, has_warning)
}

test "sides of 20 characters fit in 80 by 12 and up, even with a warning" {
  expect_nothing_hidden((80, each(1..=20)), each(Script.all), 20, each(6, 20), each(false, true))
}

test "characters of unusual widths push nothing out of sight without a word" {
  odd = each("\u{ad}", "\x01", "\u{2028}", "\u{200b}", "\u{3000}", "e\u{301}", "क्ष्म्य", "🐕‍🦺")
  var desk = Desk("ж{odd.repeat(18)}ж = ф{odd.repeat(18)}ф")
  desk.session.resize((each(20, 31), each(6..=20)))
  desk.expect_whole("\r", [("ж", 2), ("ф", 2), ("asked again.", 1)], must_fit: false)
}

test "the summary says when it has no room for a tangled pair" {
  rows = each(1..=24)
  var desk = Desk("dog = perro\ncat = gato")
  desk.session.resize((80, rows))
  desk.expect_whole(
    "gato\r\r\rperro\r\rgato\r\r",
    [("○○ gato cat", 1), ("○○ perro dog", 1), ("Thu", 1)],
    must_fit: rows >= 12,
  )
}

test "the summary's counts are never cut off without a word" {
  size = (each(16, 30, 80), each(1..=20))
  var desk = Desk("dog = perro\ncat = gato")
  desk.session.resize(size)
  desk.expect_whole(
    each("perro\r\rgato\r\r", "gato\r\r\rperro\r\rgato\r\r"),
    [
      ("Nothing more is due today. 0 new cards left today · 0 new cards waiting", 1),
      ("0 cards set aside", 1),
    ],
    must_fit: size.0 >= 80 and size.1 >= 12,
  )
}

test "the list of cards set aside says when it has no room for one" {
  size = (each(16, 20, 80), each(1..=14))
  var desk = Desk(sample_deck)
  desk.session.resize(size)
  rows_for_keys = if size.0 == 80 { 1 } else { 3 }
  desk.expect_whole(
    "\rs\ts",
    [("dog perro", 1)],
    must_fit: size.0 >= 20 and size.1 >= 4 + rows_for_keys,
  )
}

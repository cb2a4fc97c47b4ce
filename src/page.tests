// The practice screens, in low and narrow windows.
import ./desk { Columns, Desk, Rows }
import ./pace { Pace }

test "a window of 80 by 12 shows the answers and the reply box" {
  var desk = Desk("dog = perro\nbut = pero")
  desk.session.resize((80, 12))
  doubt = desk.press("PERO\r")
  expect doubt.contains("Was it a typo or a mix-up?") and doubt.contains("Answer perro")

  linked = desk.press("M")
  expect linked.contains("now linked") and linked.contains("Answer perro")

  comparison = desk.press("\r")
  expect ["dog", "but", "perro", "pero"].all(side => comparison.contains(side))
  expect desk.press("\rxyz").contains("xyz")
  expect desk.press("\x15\r").contains("Answer perro")  // Ctrl-U clears the reply.

  desk.session.resize((40, 6))
  smaller = desk.press("")
  expect smaller.contains("too small")
    or ["dog", "asked again.", "Answer perro"].all(part => smaller.contains(part))
}

// Each side is written with a letter of its own, which the screens don't otherwise use. So a side
// is all there if its letter is shown often enough. Replies are typed with the answer's capital.
table Script | prompt: Str | other_prompt: Str | answer: Str | capital: Str {
  narrow     | "ж"         | "ю"               | "ф"         | "Ф"
  wide       | "犬"        | "猫"              | "ｆ"        | "Ｆ"
}

type SideLength = Int where 4 <= it <= 120
type WordLength = Int where 2 <= it <= 40

fn written(letter: Str, length: Int, word_length: Int) -> Text {
  var text = letter.repeat(1)
  for at in 2..length {
    text.add(if at % (word_length + 1) == 0 { " " } else { letter })
  }

  text + letter
}

// Goes through an introduction, and every screen of a review and of a round, with sides of up to
// `length` characters.
fn expect_nothing_hidden(
  size: (Int, Int),
  script: Script,
  length: Int,
  word_length: Int,
  has_warning: Bool,
) {
  prompt = written(script.prompt, length, word_length)
  other_prompt = written(script.other_prompt, length, word_length)
  answer = written(script.answer, length - 1, word_length)
  reply = written(script.capital, length - 1, word_length)
  prompt_shown = (script.prompt, prompt.count(script.prompt))
  answer_shown = (script.answer, answer.count(script.answer))

  var desk = Desk("{prompt} = {answer}\n{other_prompt} = {answer}s", pace: Pace { teaches: true })
  desk.session.resize(size)
  if has_warning { desk.warn_of_failed_save() }

  must_fit = size.0 >= 80 and size.1 >= 12 and length <= 20
  introduction: List<(Str, Int)> = [
    ("New card", 1),
    (script.other_prompt, prompt_shown.1),
    answer_shown,
  ]
  desk.expect_whole("\r", introduction, must_fit)
  _ = desk.press("\r")
  for is_round in [false, true] {
    asking = copy desk.app
    for (keys, verdict) in [
      ("{reply}\r", if is_round { "it was in a mix-up today." } else { "✓ Correct" }),
      ("{reply}\r", "✓ Correct"),
      ("{reply}z\r", "~ Just a typo. It doesn't count, and you'll be asked again."),
      ("{"long ".repeat(4)}\r", "✗ Not this time. You'll be asked again."),
      ("{reply}s\r", "another card's answer. Was it a typo or a mix-up?"),
      ("{reply}s\rm", "⇄ That's another card's answer, so the two are now linked."),
    ] {
      desk.app = asking
      desk.expect_whole(keys, [prompt_shown, answer_shown, (verdict, 1)], must_fit)
    }

    both_cards = [
      prompt_shown,
      (script.other_prompt, prompt_shown.1),
      (script.answer, 2 * answer_shown.1),
    ]
    desk.expect_whole("\r", both_cards, must_fit)
    desk.expect_whole("\rxyz", [prompt_shown, ("xyz", 1)], must_fit)
    _ = desk.press("\x15")  // Ctrl-U clears the reply.
  }
}

test "a prompt, reply box, verdict or answer is never cut off without a word" (
  columns: Columns,
  rows: Rows,
  script: Script,
  length: SideLength,
  word_length: WordLength,
  has_warning: Bool,
) {
  expect_nothing_hidden((columns, rows), script, length, word_length, has_warning)
}

test "sides of 20 characters fit in 80 by 12 and up, even with a warning" {
  expect_nothing_hidden((80, each(1..=20)), each(Script.all), 20, each(6, 20), each(false, true))
}

test "characters of unusual widths push nothing out of sight without a word" {
  odd = each("\u{ad}", "\x01", "\u{2028}", "\u{200b}", "\u{3000}", "e\u{301}", "क्ष्म्य", "🐕‍🦺")
  var desk = Desk("ж{odd.repeat(18)}ж = ф{odd.repeat(18)}ф")
  desk.session.resize((each(20, 31), each(6..=20)))
  desk.expect_whole("\r", [("ж", 2), ("ф", 2), ("asked again.", 1)], must_fit: false)
}

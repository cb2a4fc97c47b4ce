// Which slips in a reply, as it's typed, make a link. A few are followed on the screens, and then
// every slip is made in generated replies.
import ./deck { Deck }
import ./desk { Desk, asking, correct, doubt, expect_unlinked, miss }
import ./fixtures { day, lists_up_to, with_one_slip }
import ./progress { Progress }
import ./reply { Reply }
import ./spelling
import ./trainer { Trainer }

test "one slip never makes a link unasked, though dropping the marks makes it two" {
  numbers = "three and a half = 3,5\nthree = 3\nfive = 5"
  expect_unlinked(numbers, "three and a half", each("3,", ",5"), doubt)
  expect_unlinked("there is = il y a\nit there = il y", "there is", "il y ,", doubt)
  expect_unlinked("three and a half = 3,5", "three and a half", "3,", miss)

  var desk = Desk(numbers)
  expect desk.press(each("3\r", "3.\r")).contains("now linked")
}

const little_words = "home = a casa\nhouse = casa\nI'm going to = voy a\nI go = voy"

test "missing the key for a word of one letter is a look-alike, if its space was typed" {
  expect_unlinked(little_words, "home", " casa", doubt)
  expect_unlinked(little_words, "house", " casa", correct)
  expect_unlinked(little_words, "I'm going to", "voy ", doubt)

  (prompt, reply) = each(("home", "casa"), ("I'm going to", "voy"))
  var desk = asking(prompt, little_words)
  expect desk.press("{reply}\r").contains("now linked")
}

test "a letter before a spare space is a look-alike, or a miss if no card has it" {
  expect_unlinked("house = casa\nhome = a casa", "house", "a casa", doubt)
  expect_unlinked("house = casa", "house", "a casa", miss)
}

test "a slip in a number is a look-alike, though the answer's last mark was left out too" {
  cards = "It's 3.5. = Son 3,5.\nIt's 3. = Son 3."
  expect_unlinked(cards, "It's 3.5.", "son 3,", doubt)
  expect_unlinked("It's 3.5. = Son 3,5.", "It's 3.5.", "son 3,", miss)

  var desk = Desk(cards)
  expect desk.press(each("son 3\r", "Son 3.\r")).contains("now linked")
}

test "slips are counted in characters, and not in keys" {
  var desk = Desk("leg = 다리\nmoon = 달")
  expect desk.press("달\r").contains("now linked")
}

// Tidying treats each of these in a way of its own.
table Keystroke | char: Char {
  letter        | 'a'
  capital       | 'A'
  other_letter  | 'e'
  composed      | 'ê'
  combining     | '\u{323}'
  syllable      | '가'
  last_jamo     | '\u{11af}'
  one           | '1'
  two           | '2'
  space         | ' '
  wide_space    | '\u{3000}'
  comma         | ','
  point         | '.'
  query         | '?'
  invisible     | '\u{200b}'
}

type Keystrokes = List<Keystroke> where 1 <= it.size <= 6

fn text_of(keys: [Keystroke]) -> Text { keys.map(key => "{key.char}").join("") }

fn slipped_texts(keys: [Keystroke], extras: [Keystroke]) -> Set<Text> {
  Set.of(with_one_slip(keys, extras).map(slipped => text_of(slipped)))
}

fn bare(text: Str) -> Text { spelling.without_marks(spelling.key(text)) }

// Gives the reply to the first of two cards, which have different prompts.
fn after_reply(answer: Str, other_answer: Str, reply: Str) -> Trainer {
  cards = Deck.parse("asked\t{answer}\nother\t{other_answer}")
  var trainer = Trainer(cards, Progress(), day(0))
  trainer.submit(Reply(reply), day(0))
  trainer
}

// The answer is written with none of the reply's spare spaces or marks. Whatever a slip makes of
// the reply is then put on another card.
fn expect_no_slip_links(keys: [Keystroke], extras: [Keystroke]) {
  answer = bare(text_of(keys))
  if answer.is_empty() { return }

  for reply in slipped_texts(keys, extras) {
    if bare(reply).is_empty() { continue }
    trainer = after_reply(answer, bare(reply), reply)
    expect (reply, trainer.progress.confusions.size) == (reply, 0)
  }
}

test "one slip in a correct reply never makes a link" (keys: Keystrokes) {
  expect_no_slip_links(keys, Keystroke.all)
}

// These are the keys by which tidying can change more than the slip did.
const few_keys: List<Keystroke> = [:letter, :one, :space, :comma]

test "no slip in a short reply of letters, digits, spaces and commas makes a link" {
  for keys in lists_up_to(4, few_keys) { expect_no_slip_links(keys, few_keys) }
}

test "another card's answer makes a link unless it's close, or one slip from a correct reply" {
  answer = each("a", "a a", "1", "1,1", "1,1,1", "a 1", "a a a", "aa a", ",", ", ,")
  for keys in lists_up_to(4, few_keys) {
    reply = text_of(keys)
    if bare(reply).is_empty() or bare(reply) == answer { continue }

    is_close = spelling.could_be_typo(bare(reply), answer)
      or spelling.could_be_typo(spelling.key(reply), answer)
      or slipped_texts(keys, few_keys).any(meant => bare(meant) == answer)
    trainer = after_reply(answer, bare(reply), reply)
    expect (reply, trainer.stage is :in_doubt(_)) == (reply, is_close)
    expect trainer.progress.confusions.is_empty() == is_close
  }
}

type Pattern = List<Keystroke> where 1 <= it.size <= 3

test "no slip in a reply that repeats itself makes a link" (
  start: Pattern,
  middle: Pattern,
  end: Pattern,
) {
  expect_no_slip_links(start + middle + middle + middle + middle + middle + middle + end, few_keys)
}

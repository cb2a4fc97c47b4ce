// Makes every slip in a reply as it's typed, and looks at which replies would then make a link.
import ./deck { Deck }
import ./fixtures { day }
import ./progress { Progress }
import ./spelling
import ./trainer { Trainer }

// Tidying treats each of these in a way of its own.
table Keystroke | char: Char {
  letter        | 'a'
  capital       | 'A'
  other_letter  | 'e'
  composed      | 'ê'
  combining     | '\u{323}'
  syllable      | '가'
  last_jamo     | '\u{11af}'
  one           | '1'
  two           | '2'
  space         | ' '
  wide_space    | '\u{3000}'
  comma         | ','
  point         | '.'
  query         | '?'
  invisible     | '\u{200b}'
}

type Keystrokes = List<Keystroke> where 1 <= it.size <= 6

fn text_of(keys: [Keystroke]) -> Text { keys.map(key => "{key.char}").join("") }

// Every text that one wrong, extra or missing character or one swap makes of these keys.
fn with_one_slip(keys: [Keystroke], extras: [Keystroke]) -> Set<Text> {
  var found = Set<Text>()
  for at in 0..=keys.size {
    for key in extras {
      found.add(text_of(keys[..at] + [key] + keys[at..]))
      if at < keys.size { found.add(text_of(keys[..at] + [key] + keys[at + 1..])) }
    }

    if at < keys.size { found.add(text_of(keys[..at] + keys[at + 1..])) }
    if at + 1 < keys.size {
      found.add(text_of(keys[..at] + [keys[at + 1], keys[at]] + keys[at + 2..]))
    }
  }

  found
}

fn bare(text: Str) -> Text { spelling.without_marks(spelling.key(text)) }

// Gives the reply to the first of two cards, which have different prompts.
fn after_reply(answer: Str, other_answer: Str, reply: Str) -> Trainer {
  cards = Deck.parse("asked\t{answer}\nother\t{other_answer}")
  var trainer = Trainer(cards, Progress(), day(0))
  trainer.submit(reply, day(0))
  trainer
}

// The answer is written with none of the reply's spare spaces or marks. Whatever a slip makes of
// the reply is then put on another card.
fn expect_no_slip_links(correct: [Keystroke], extras: [Keystroke]) {
  answer = bare(text_of(correct))
  if answer.is_empty() { return }

  for reply in with_one_slip(correct, extras) {
    if bare(reply).is_empty() { continue }
    trainer = after_reply(answer, bare(reply), reply)
    expect (reply, trainer.progress.confusions.size) == (reply, 0)
  }
}

test "one slip in a correct reply never makes a link" (correct: Keystrokes) {
  expect_no_slip_links(correct, Keystroke.all)
}

// These are the keys by which tidying can change more than the slip did.
const few_keys: List<Keystroke> = [:letter, :one, :space, :comma]

fn replies_up_to(size: Int) -> List<List<Keystroke>> {
  var replies: List<List<Keystroke>> = [[]]
  if size == 0 { return replies }
  for rest in replies_up_to(size - 1) {
    for key in few_keys { replies.push([key] + rest) }
  }

  replies
}

test "nor does any in a short reply of letters, digits, spaces and commas" {
  for correct in replies_up_to(4) { expect_no_slip_links(correct, few_keys) }
}

test "another card's answer makes a link unless it's close, or one slip from a correct reply" {
  answer = each("a", "a a", "1", "1,1", "1,1,1", "a 1", "a a a", "aa a", ",", ", ,")
  for keys in replies_up_to(4) {
    reply = text_of(keys)
    if bare(reply).is_empty() or bare(reply) == answer { continue }

    is_close = spelling.could_be_typo(bare(reply), answer)
      or spelling.could_be_typo(spelling.key(reply), answer)
      or with_one_slip(keys, few_keys).any(meant => bare(meant) == answer)
    trainer = after_reply(answer, bare(reply), reply)
    expect (reply, trainer.stage is :in_doubt(_, _, _)) == (reply, is_close)
    expect trainer.progress.confusions.is_empty() == is_close
  }
}

type Pattern = List<Keystroke> where 1 <= it.size <= 3

test "nor does a slip in a reply that repeats itself" (
  start: Pattern,
  middle: Pattern,
  end: Pattern,
) {
  expect_no_slip_links(start + middle + middle + middle + middle + middle + middle + end, few_keys)
}

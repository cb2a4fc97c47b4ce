// The notice that a card has been set aside.
import ./deck { CardId }
import ./desk { Desk }
import ./pace { Pace }

const cards = "dog = perro\nto be = ser\ncat = gato"

fn in_low_window(deck: Str = cards, teaches: Bool = false) -> Desk {
  var desk = Desk(deck, pace: Pace { teaches })
  desk.session.resize((80, 12))
  desk
}

test "a reply that's begun at a verdict says which card its s set aside" {
  var desk = in_low_window()
  question = desk.press("perro\rser")
  expect question.contains("Set aside: dog") and question.contains("to be")

  verdict = desk.press("\r")
  expect ["Set aside: dog", "Just a typo", "You typed er"].all(part => verdict.contains(part))

  next = desk.press("\r")
  expect next.contains("cat") and not next.contains("Set aside:")
}

test "the notice outlasts a look-alike and the summary, and the next s replaces it" {
  var desk = in_low_window("dog = perro\nto be = ser\nthirst = sed\ncat = gato")
  for keys in ["\rs", "sed\r", "\t\t", "t"] { expect desk.press(keys).contains("Set aside: dog") }
  screen = desk.press("s")
  expect screen.contains("Set aside: to be") and not screen.contains("dog")
}

test "the notice lasts until the next introduction is over" {
  var desk = in_low_window(teaches: true)
  expect desk.press("s").contains("Set aside: dog New card")
  expect not desk.press("\r").contains("Set aside:")
}

test "the notice goes once the card is back, from the list or by a mix-up" {
  var desk = in_low_window()
  expect desk.press("\rs").contains("Set aside: dog")
  screen = desk.press(each("\ts\r\t\t", "perro\r"))
  expect screen.contains("to be") and not screen.contains("Set aside:")
}

test "a long prompt in the notice ends in an ellipsis" {
  var desk = in_low_window("{"dog ".repeat(40)}= perro\ncat = gato")
  screen = desk.press("\rs")
  expect screen.contains("Set aside: dog dog") and screen.contains("… ╭ Prompt")
}

type Move = right | mix_up | look_alike | enter | s | t | m | bring_back | next_day
type Moves = List<Move> where it.size <= 40

fn Desk.keys_for(self, move: Move) -> Text {
  stage = @app.trainer.stage
  if stage is :asking(question) {
    if move is :right { return "{question.card.answer}\r" }
    if move is :mix_up { return "gato\r" }
    if move is :look_alike { return "pero\r" }
  }

  match move {
    :s if stage is not :finished => "s"
    :t | :m => move.name
    :bring_back if stage is not :finished => "\ts\r\t\t"
    else => "\r"
  }
}

// It watches the saved progress, so it doesn't matter which key set the card aside.
test "every practice screen names the card that was just set aside, and no other" (
  moves: Moves,
  teaches: Bool,
  has_warning: Bool,
) {
  var desk = in_low_window("{cards}\nbut = pero\nsun = sol\nsea = mar", teaches)
  if has_warning { desk.warn_of_failed_save() }

  var named: CardId? = none
  for move in moves {
    if move is :next_day { desk.today += 1 }
    (before, keys) = (copy desk.app.trainer, desk.keys_for(move))
    screen = desk.press(keys)
    aside = desk.app.trainer.progress.aside
    if keys == "\r" and before.stage is :answered(_, _) | :introducing(_) { named = none }
    if named is some(card) and not aside.has(card) { named = none }
    for card in aside.difference(before.progress.aside) { named = card }

    if desk.app.trainer.stage is :finished { continue }
    expect not screen.contains("Window too small")
    if named is some(card) {
      expect screen.contains("Set aside: {card.prompt}")
    } else {
      expect not screen.contains("Set aside:")
    }
  }
}

// The notice that a card has been set aside.
import ./desk { Desk }
import ./pace { Pace }

const cards = "dog = perro\nto be = ser\ncat = gato"

fn in_low_window(deck: Str = cards, teaches: Bool = false) -> Desk {
  var desk = Desk(deck, pace: Pace { teaches })
  desk.session.resize((80, 12))
  desk
}

test "a reply that's begun at a verdict says which card its s set aside" {
  var desk = in_low_window()
  question = desk.press("perro\rser")
  expect question.contains("Set aside: dog") and question.contains("to be")

  verdict = desk.press("\r")
  expect ["Set aside: dog", "Just a typo", "You typed er"].all(part => verdict.contains(part))

  next = desk.press("\r")
  expect next.contains("cat") and not next.contains("Set aside:")
}

test "the notice outlasts a look-alike and the summary, and the next s replaces it" {
  var desk = in_low_window("dog = perro\nto be = ser\nthirst = sed\ncat = gato")
  for keys in ["\rs", "sed\r", "\t\t", "t"] { expect desk.press(keys).contains("Set aside: dog") }
  screen = desk.press("s")
  expect screen.contains("Set aside: to be") and not screen.contains("dog")
}

test "the notice lasts until the next introduction is over" {
  var desk = in_low_window(teaches: true)
  expect desk.press("s").contains("Set aside: dog New card")
  expect not desk.press("\r").contains("Set aside:")
}

test "the notice goes once the card is back, from the list or by a mix-up" {
  var desk = in_low_window()
  expect desk.press("\rs").contains("Set aside: dog")
  screen = desk.press(each("\ts\r\t\t", "perro\r"))
  expect screen.contains("to be") and not screen.contains("Set aside:")
}

test "a long prompt in the notice ends in an ellipsis" {
  var desk = in_low_window("{"dog ".repeat(40)}= perro\ncat = gato")
  screen = desk.press("\rs")
  expect screen.contains("Set aside: dog dog") and screen.contains("… ╭ Prompt")
}

// Setting cards aside and bringing them back, and the notice that says which was set aside.
import json
import ./deck { CardId }
import ./desk { Desk, taught, with_limit }
import ./fixtures { number_deck }
import ./pace { Pace }

test "the next new card takes the place of one that's set aside at its introduction" {
  (keys, expected) = each(
    ("\rs", "+three +four +five +six one three four five six +seven seven"),
    ("\r\r\r\rss", "+seven one two three four seven +eight eight"),
  )
  var desk = taught(6)
  expect desk.press(keys).contains("6 to go")
  expect desk.finish().steps == expected
}

test "a card that's set aside at its verdict isn't asked again, and counts if it was met" {
  (reply, expected) = each(("uno", "two"), ("", "two"), ("unoo", "two three"))
  var desk = with_limit(2)
  expect desk.press("{reply}\r").contains("s set aside")
  _ = desk.press("s")
  if each(false, true) { desk.start(1) }
  expect desk.finish().steps == expected
  desk.expect_shown(["Nothing more is due", "1 card set aside", "Today 0"])
}

test "setting a card aside at its mix-up leaves the other card a review" {
  var desk = with_limit(3)
  expect desk.press("ocho\rs").contains("2 to go")
  expect desk.finish().steps == "eight two"
}

test "a card keeps its turn in one round when another that stood in for it has to wait" {
  var desk = with_limit(4)

  // In its round with two, one is mixed up with three and then missed. Three is set aside.
  expect desk.press("dos\r\r\rtres\r\r\r\r\rtres\rs").contains("3 to go")
  expect desk.finish().steps == "two one four"
}

test "s does nothing at a look-alike or a comparison" {
  var desk = Desk("dog = perro\nbut = pero")
  before = desk.press(each("pero\r", "pero\rm\r"))
  expect desk.press("sS") == before and not before.contains("set aside")
  expect desk.app.trainer.progress.aside.is_empty()
}

// Both cards earn day 2, and saber earns day 3.
fn with_saber_aside() -> Desk {
  var desk = Desk("to know a fact = saber\nto know a person = conocer")
  _ = desk.press("conocer\r")
  _ = desk.finish()
  desk.start(2)
  _ = desk.finish()
  desk.expect_shown(["●○ saber", "●○ conocer"])
  desk.start(3)
  _ = desk.press("saber\rs")
  desk.expect_shown(["Nothing more is due", "Nothing is tangled"])
  desk
}

test "the other card's reviews can untangle a pair while one is set aside" {
  var desk = with_saber_aside()
  desk.start(5)
  expect desk.finish().verdicts is [verdict]
    and verdict.contains("Untangled")
    and not verdict.contains("Contrast round")
}

test "a card that's set aside still has an accepted answer, and a mix-up brings it back" {
  var desk = Desk("car = carro\ncar = coche\ndog = perro")
  expect desk.press("carro\rscarro\r").contains("✓ Correct")
  expect desk.press("\rcarro\r").contains("now linked")
  expect desk.finish().steps == "[dog car] dog car"
  desk.expect_shown(["0 cards set aside"])
}

test "a new card that's brought back waits if the limit has been reached" {
  var desk = taught(2)
  _ = desk.press("S")
  expect desk.finish().steps == "+two +three two three"
  if each(false, true) { desk.start(1) }
  desk.expect_shown(["1 card set aside", "5 new cards waiting", "s cards set aside"])
  _ = desk.press("S")
  desk.expect_shown(["one uno", "↑ ↓", "enter bring back", "tab summary"])
  expect desk.press("\r\r").contains("No card is set aside")
  _ = desk.press("\t")
  desk.expect_shown(["6 new cards waiting", "0 cards set aside", "Nothing more is due"])
}

test "a card comes back with its days, and its round reopens a sitting that had ended" {
  var desk = with_saber_aside()
  desk.start(4)
  desk.expect_shown(["Nothing more is due"])
  _ = desk.press("s\r\t")
  desk.expect_shown(["●● saber", "●○ conocer", "More is due now", "2 to go"])
  expect desk.press(each("\r", "\t")).contains("Contrast round")
  expect desk.finish().verdicts.map(verdict => verdict.contains("Untangled")) == [false, true]
}

test "a round that's brought back behind a review stands in for its retry" {
  var desk = with_saber_aside()
  desk.start(5)
  expect desk.press("\ts\r\t\t\r").contains("2 to go")
  expect desk.finish().verdicts.size == 2
}

test "the arrows choose a card, and its review comes before the new cards that are left" {
  var desk = with_limit(4)
  _ = desk.press("\rs\rstr\ts\x1b[B\r\t\t")
  desk.expect_shown(["3 to go"])
  expect desk.press("es\r").contains("✓ Correct")
  expect desk.finish().steps == "two four"
}

test "new cards that are brought back take the places of the last, but not of the one on screen" {
  var desk = taught(3)
  expect desk.press("sss\ts\x1b[F\r\r\r\t\t").contains("3 to go")
  expect desk.finish().steps == "+four +one +two four one two"
}

test "bringing a new card back during a look-alike can't get past the limit" {
  var desk = Desk("cat = gato\ndog = perro\nbut = pero", pace: Pace { daily_limit: 1 })
  _ = desk.press("gaot\rspero\r\ts\r\t\tt")
  expect desk.finish().steps == "dog"
}

test "another deck's cards that are set aside aren't counted or listed" {
  var desk = Desk(number_deck, json.encode(with_saber_aside().app.trainer.progress))
  expect desk.press("\t").contains("0 cards set aside")
  expect desk.press("s").contains("No card is set aside")
}

const cards = "dog = perro\nto be = ser\ncat = gato"

fn in_low_window(deck: Str = cards, teaches: Bool = false) -> Desk {
  var desk = Desk(deck, pace: Pace { teaches })
  desk.session.resize((80, 12))
  desk
}

test "a reply that's begun at a verdict says which card its s set aside" {
  var desk = in_low_window()
  question = desk.press("perro\rser")
  expect question.contains("Set aside: dog") and question.contains("to be")

  verdict = desk.press("\r")
  expect ["Set aside: dog", "Just a typo", "You typed er"].all(part => verdict.contains(part))

  next = desk.press("\r")
  expect next.contains("cat") and not next.contains("Set aside:")
}

test "the notice outlasts a look-alike and the summary, and the next s replaces it" {
  var desk = in_low_window("dog = perro\nto be = ser\nthirst = sed\ncat = gato")
  for keys in ["\rs", "sed\r", "\t\t", "t"] { expect desk.press(keys).contains("Set aside: dog") }
  screen = desk.press("s")
  expect screen.contains("Set aside: to be") and not screen.contains("dog")
}

test "the notice outlasts a comparison, but not quitting" {
  var desk = Desk("dog = perro\ncat = gato\nsun = sol")
  _ = desk.press("gato\r\r\rsol\r")
  desk.start(1)
  _ = desk.press("\rperro\r\rgato\rs")
  desk.expect_shown(["Set aside: cat Contrast round: see how they differ", "dog", "sun"])
  _ = desk.press("\r")
  desk.expect_shown(["Set aside: cat", "dog │ │ sun", "Your answer"])

  desk.start(1)
  expect not desk.press("").contains("Set aside:")
  expect desk.press("\t").contains("1 card set aside")
}

test "the notice lasts until the next introduction is over" {
  var desk = in_low_window(teaches: true)
  expect desk.press("s").contains("Set aside: dog New card")
  expect not desk.press("\r").contains("Set aside:")
}

test "the notice goes once the card is back, from the list or by a mix-up" {
  var desk = in_low_window()
  expect desk.press("\rs").contains("Set aside: dog")
  screen = desk.press(each("\ts\r\t\t", "perro\r"))
  expect screen.contains("to be") and not screen.contains("Set aside:")
}

test "a long prompt in the notice ends in an ellipsis" {
  var desk = in_low_window("{"dog ".repeat(40)}= perro\ncat = gato")
  screen = desk.press("\rs")
  expect screen.contains("Set aside: dog dog") and screen.contains("… ╭ Prompt")
}

type Move = right | mix_up | look_alike | enter | s | t | m | bring_back | next_day
type Moves = List<Move> where it.size <= 40

fn Desk.keys_for(self, move: Move) -> Text {
  stage = @app.trainer.stage
  if stage is :asking(question) {
    if move is :right { return "{question.card.answer}\r" }
    if move is :mix_up { return "gato\r" }
    if move is :look_alike { return "pero\r" }
  }

  match move {
    :s if stage is not :finished => "s"
    :t | :m => move.name
    :bring_back if stage is not :finished => "\ts\r\t\t"
    else => "\r"
  }
}

// It watches the saved progress, so it doesn't matter which key set the card aside.
test "every practice screen names the card that was just set aside, and no other" (
  moves: Moves,
  teaches: Bool,
  has_warning: Bool,
) {
  var desk = in_low_window("{cards}\nbut = pero\nsun = sol\nsea = mar", teaches)
  if has_warning { desk.warn_of_failed_save() }

  var named: CardId? = none
  for move in moves {
    if move is :next_day { desk.today += 1 }
    (before, keys) = (copy desk.app.trainer, desk.keys_for(move))
    screen = desk.press(keys)
    aside = desk.app.trainer.progress.aside
    if keys == "\r" and before.stage is :answered(_, _) | :introducing(_) { named = none }
    if named is some(card) and not aside.has(card) { named = none }
    for card in aside.difference(before.progress.aside) { named = card }

    if desk.app.trainer.stage is :finished { continue }
    expect not screen.contains("Window too small")
    if named is some(card) {
      expect screen.contains("Set aside: {card.prompt}")
    } else {
      expect not screen.contains("Set aside:")
    }
  }
}

// Working through a deck at one's own pace, as the screens show it.
import json
import random
import ./desk { Desk }
import ./fixtures { day }
import ./pace { Pace }
import ./trainer { Trainer }

const numbers = """
  one = uno
  two = dos
  three = tres
  four = cuatro
  five = cinco
  six = seis
  seven = siete
  eight = ocho
  """

fn with_limit(daily_limit: Size) -> Desk { Desk(numbers, pace: Pace { daily_limit }) }

test "the limit counts a date's earlier sittings, and holds back no review" {
  var desk = with_limit(3)
  desk.expect_shown(["3 to go"])
  expect desk.finish().steps == "one two three"
  desk.expect_shown(["Nothing more is due", "0 new cards left today", "5 new cards waiting"])
  desk.start(1)
  expect desk.finish().steps == ""

  for (today, limit, expected) in [
    (1, 4, "four"),
    (2, 0, "one two three four"),
    (2, 3, "five six seven"),
  ] {
    desk.pace.daily_limit = limit
    desk.start(today)
    expect desk.finish().steps == expected
  }
}

test "both cards of a mix-up count toward the limit" {
  var desk = with_limit(3)
  expect desk.press("ocho\r").contains("3 to go")
  expect desk.finish().steps == "[one eight] one eight two"
  desk.expect_shown(["5 new cards waiting"])
}

test "a mix-up gets its round past the limit, and takes nothing from the next day" {
  var desk = with_limit(3)
  _ = desk.press("uno\r\rdos\r\rocho\r")
  if each(false, true) { desk.start(1) }
  expect desk.finish().steps == "[three eight] three eight"
  desk.expect_shown(["4 new cards waiting"])
  desk.start(2)
  expect desk.finish().steps == "three eight [three eight] one two four five six"
}

test "a miss meets a card, but a typo doesn't, so a mix-up can take its place" {
  (reply, expected) = each(("", "[two eight] two eight one"), ("unoo", "[two eight] two eight"))
  var desk = with_limit(2)
  _ = desk.press("{reply}\r\rocho\r")
  expect desk.finish().steps == expected
}

test "cards that were met in another deck don't count" {
  var other = Desk("dog = perro\none = uno")
  _ = other.finish()
  var desk = Desk(numbers, json.encode(other.app.trainer.progress), pace: Pace { daily_limit: 3 })
  expect desk.finish().steps == "two three"
}

test "a sitting brings in no more cards once the date goes back to one that's full" {
  var desk = with_limit(2)
  _ = desk.finish()
  desk.start(2)
  _ = desk.press("uno\r\rdos\r")
  desk.today = 1
  expect desk.finish().steps == ""
}

test "the summary counts new cards during a sitting, and says as soon as nothing more is due" {
  var desk = with_limit(2)
  midway = desk.press("uno\r\t")
  expect midway.contains("1 new card left today · 6 new cards waiting")
    and not midway.contains("is due")
  expect desk.press("\t\rdos\r\t").contains("Nothing more is due today. 0 new cards left today")
}

fn taught(daily_limit: Size) -> Desk { Desk(numbers, pace: Pace { daily_limit, teaches: true }) }

test "new cards are introduced and then asked, five at a time" {
  var desk = taught(7)
  desk.expect_shown(["7 to go", "enter continue"])
  expect desk.finish().steps
    == "+one +two +three +four +five one two three four five +six +seven six seven"
  desk.expect_shown(["Tomorrow 7", "1 new card waiting"])
}

test "a card that was introduced is a review from then on" {
  var desk = taught(3)
  _ = desk.press("\r\r")
  expect desk.app.trainer.progress.schedules.is_empty()
  desk.start(1)
  expect desk.finish().steps == "one two +three three"
}

test "a card that a mix-up has met isn't introduced" {
  var desk = taught(7)
  _ = desk.press("\r\r\r\r\rseis\r")
  expect desk.finish().steps == "[one six] one six two three four five +seven seven"
}

test "a miss at the end of a group is still asked again three steps later" {
  var desk = taught(7)
  _ = desk.press("\r\r\r\r\runo\r\rdos\r\rtres\r\rcuatro\r\r\r")
  expect desk.finish().steps == "+six +seven six five seven"
}

test "the next new card takes the place of one that's set aside at its introduction" {
  (keys, expected) = each(
    ("\rs", "+three +four +five +six one three four five six +seven seven"),
    ("\r\r\r\rss", "+seven one two three four seven +eight eight"),
  )
  var desk = taught(6)
  expect desk.press(keys).contains("6 to go")
  expect desk.finish().steps == expected
}

test "a card that's set aside at its verdict isn't asked again, and counts if it was met" {
  (reply, expected) = each(("uno", "two"), ("", "two"), ("unoo", "two three"))
  var desk = with_limit(2)
  expect desk.press("{reply}\r").contains("s set aside")
  _ = desk.press("s")
  if each(false, true) { desk.start(1) }
  expect desk.finish().steps == expected
  desk.expect_shown(["Nothing more is due", "1 card set aside", "Today 0"])
}

test "setting a card aside at its mix-up leaves the other card a review" {
  var desk = with_limit(3)
  expect desk.press("ocho\rs").contains("2 to go")
  expect desk.finish().steps == "eight two"
}

test "a card keeps its turn in one round when another that stood in for it has to wait" {
  var desk = with_limit(4)

  // In its round with two, one is mixed up with three and then missed. Three is set aside.
  expect desk.press("dos\r\r\rtres\r\r\r\r\rtres\rs").contains("3 to go")
  expect desk.finish().steps == "two one four"
}

test "s does nothing at a look-alike or a comparison" {
  var desk = Desk("dog = perro\nbut = pero")
  before = desk.press(each("pero\r", "pero\rm\r"))
  expect desk.press("sS") == before and not before.contains("set aside")
  expect desk.app.trainer.progress.aside.is_empty()
}

// Both cards earn day 2, and saber earns day 3.
fn with_saber_aside() -> Desk {
  var desk = Desk("to know a fact = saber\nto know a person = conocer")
  _ = desk.press("conocer\r")
  _ = desk.finish()
  desk.start(2)
  _ = desk.finish()
  desk.expect_shown(["●○ saber", "●○ conocer"])
  desk.start(3)
  _ = desk.press("saber\rs")
  desk.expect_shown(["Nothing more is due", "Nothing is tangled"])
  desk
}

test "the other card's reviews can untangle a pair while one is set aside" {
  var desk = with_saber_aside()
  desk.start(5)
  expect desk.finish().verdicts is [verdict]
    and verdict.contains("Untangled")
    and not verdict.contains("Contrast round")
}

test "a card that's set aside still has an accepted answer, and a mix-up brings it back" {
  var desk = Desk("car = carro\ncar = coche\ndog = perro")
  expect desk.press("carro\rscarro\r").contains("✓ Correct")
  expect desk.press("\rcarro\r").contains("now linked")
  expect desk.finish().steps == "[dog car] dog car"
  desk.expect_shown(["0 cards set aside"])
}

test "a new card that's brought back waits if the limit has been reached" {
  var desk = taught(2)
  _ = desk.press("S")
  expect desk.finish().steps == "+two +three two three"
  if each(false, true) { desk.start(1) }
  desk.expect_shown(["1 card set aside", "5 new cards waiting", "s cards set aside"])
  _ = desk.press("S")
  desk.expect_shown(["one uno", "↑ ↓", "enter bring back", "tab summary"])
  expect desk.press("\r\r").contains("No card is set aside")
  _ = desk.press("\t")
  desk.expect_shown(["6 new cards waiting", "0 cards set aside", "Nothing more is due"])
}

test "a card comes back with its days, and its round reopens a sitting that had ended" {
  var desk = with_saber_aside()
  desk.start(4)
  desk.expect_shown(["Nothing more is due"])
  _ = desk.press("s\r\t")
  desk.expect_shown(["●● saber", "●○ conocer", "More is due now", "2 to go"])
  expect desk.press(each("\r", "\t")).contains("Contrast round")
  expect desk.finish().verdicts.map(verdict => verdict.contains("Untangled")) == [false, true]
}

test "a round that's brought back behind a review stands in for its retry" {
  var desk = with_saber_aside()
  desk.start(5)
  expect desk.press("\ts\r\t\t\r").contains("2 to go")
  expect desk.finish().verdicts.size == 2
}

test "the arrows choose a card, and its review comes before the new cards that are left" {
  var desk = with_limit(4)
  _ = desk.press("\rs\rstr\ts\x1b[B\r\t\t")
  desk.expect_shown(["3 to go"])
  expect desk.press("es\r").contains("✓ Correct")
  expect desk.finish().steps == "two four"
}

test "new cards that are brought back take the places of the last, but not of the one on screen" {
  var desk = taught(3)
  expect desk.press("sss\ts\x1b[F\r\r\r\t\t").contains("3 to go")
  expect desk.finish().steps == "+four +one +two four one two"
}

test "bringing a new card back during a look-alike can't get past the limit" {
  var desk = Desk("cat = gato\ndog = perro\nbut = pero", pace: Pace { daily_limit: 1 })
  _ = desk.press("gaot\rspero\r\ts\r\t\tt")
  expect desk.finish().steps == "dog"
}

test "another deck's cards that are set aside aren't counted or listed" {
  var desk = Desk(numbers, json.encode(with_saber_aside().app.trainer.progress))
  expect desk.press("\t").contains("0 cards set aside")
  expect desk.press("s").contains("No card is set aside")
}

// With right answers from here on, "to go" is exact, the limit is used up, and no group has more
// than five introductions.
fn expect_sound_rest(take trainer: Trainer, today: Int) {
  var left = trainer.questions_left(), in_a_row = 0
  while left > 0 or trainer.stage is not :finished {
    match copy trainer.stage {
      :introducing(card) => {
        in_a_row += 1
        expect in_a_row <= 5 and trainer.progress.is_new(card.id)
        trainer.meet(day(today))
      }
      :asking(question) => {
        (left, in_a_row) = (left - 1, 0)
        expect not (trainer.pace.teaches and trainer.progress.is_new(question.card.id))
        expect not trainer.progress.aside.has(question.card.id)
        trainer.submit(question.card.answer, day(today))
      }
      :in_doubt(_, _, _) => return
      :answered(_, _) | :comparing(_) | :finished => trainer.advance(day(today))
    }

    expect trainer.questions_left() == left
  }

  expect Trainer(trainer.deck, trainer.progress, day(today), trainer.pace).stage is :finished
}

test "no keys get past the limit, ask a card that's set aside or miscount what's to go" (
  seed: u64,
) {
  var rng = random.new(seed)
  pace = Pace { daily_limit: rng.below(10), teaches: rng.below(2) == 0 }
  var desk = Desk("{numbers}\ngod = dios", pace: pace)
  for _ in 0..40 {
    before = copy desk.app.trainer
    keys: Text = match (before.stage, rng.below(12)) {
      (_, 0..=1) => "\ts{"\x1b[B".repeat(rng.below(3))}\r\t\t"
      (_, 2) => {
        desk.start(desk.today + rng.below(3) - 1)
        continue
      }
      (:asking(_), 3) => "\r"
      (:asking(_), 4..=5) => "{before.deck.cards.values()[rng.below(9)].answer}\r"
      (:asking(question), 6..=7) => "{question.card.answer}x\r"
      (:asking(question), _) => "{question.card.answer}\r"
      (:in_doubt(_, _, _), choice) => if choice < 8 { "t" } else { "m" }
      (:introducing(_) | :answered(_, _), 3..=5) => "s"
      else => "\r"
    }

    _ = desk.press(keys)
    after = desk.app.trainer
    if after.progress.met_on != before.progress.met_on
        and after.stage is not :answered(_, :mix_up(_)) {
      expect after.progress.met_on.count((_, date) => date == day(desk.today)) <= pace.daily_limit
    }

    expect_sound_rest(after, desk.today)
  }
}

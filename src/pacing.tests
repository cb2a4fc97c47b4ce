// The order of a sitting, the daily limit and introductions, as the screens show them.
import json
import random
import ./desk { Desk, taught, with_limit }
import ./fixtures { day, number_deck }
import ./pace { Pace }
import ./reply { Reply }
import ./trainer { Trainer }

test "a review that's dated in the future comes after the others, and keeps its gap" {
  saved = """
    \{"schedules":[
      [\{"prompt":"dog","answer":"perro"},\{"reviewed":"2028-01-07","gap":7}],
      [\{"prompt":"cat","answer":"gato"},\{"reviewed":"2027-01-04","gap":3}],
      [\{"prompt":"sun","answer":"sol"},\{"reviewed":"2027-01-02","gap":1}]]}
    """
  var desk = Desk("dog = perro\ncat = gato\nsun = sol\nsea = mar", saved)
  expect desk.finish().steps == "sun cat dog sea"
  expect desk.app.trainer.progress.schedules.map((id, schedule) => "{id.prompt} {schedule.gap}")
    == ["dog 7", "cat 7", "sun 3", "sea 1"]
}

test "the limit counts a date's earlier sittings, and holds back no review" {
  var desk = with_limit(3)
  desk.expect_shown(["3 to go"])
  expect desk.finish().steps == "one two three"
  desk.expect_shown(["Nothing more is due", "0 new cards left today", "5 new cards waiting"])
  desk.start(1)
  expect desk.finish().steps == ""

  for (today, limit, expected) in [
    (1, 4, "four"),
    (2, 0, "one two three four"),
    (2, 3, "five six seven"),
  ] {
    desk.pace.daily_limit = limit
    desk.start(today)
    expect desk.finish().steps == expected
  }
}

test "both cards of a mix-up count toward the limit" {
  var desk = with_limit(3)
  expect desk.press("ocho\r").contains("3 to go")
  expect desk.finish().steps == "[one eight] one eight two"
  desk.expect_shown(["5 new cards waiting"])
}

test "a mix-up gets its round past the limit, and takes nothing from the next day" {
  var desk = with_limit(3)
  _ = desk.press("uno\r\rdos\r\rocho\r")
  if each(false, true) { desk.start(1) }
  expect desk.finish().steps == "[three eight] three eight"
  desk.expect_shown(["4 new cards waiting"])
  desk.start(2)
  expect desk.finish().steps == "three eight [three eight] one two four five six"
}

test "a miss meets a card, but a typo doesn't, so a mix-up can take its place" {
  (reply, expected) = each(("", "[two eight] two eight one"), ("unoo", "[two eight] two eight"))
  var desk = with_limit(2)
  _ = desk.press("{reply}\r\rocho\r")
  expect desk.finish().steps == expected
}

test "cards that were met in another deck don't count" {
  var other = Desk("dog = perro\none = uno")
  _ = other.finish()
  var desk =
    Desk(number_deck, json.encode(other.app.trainer.progress), pace: Pace { daily_limit: 3 })
  expect desk.finish().steps == "two three"
}

test "a sitting brings in no more cards once the date goes back to one that's full" {
  var desk = with_limit(2)
  _ = desk.finish()
  desk.start(2)
  _ = desk.press("uno\r\rdos\r")
  desk.today = 1
  expect desk.finish().steps == ""
}

test "the summary counts new cards during a sitting, and says as soon as nothing more is due" {
  var desk = with_limit(2)
  midway = desk.press("uno\r\t")
  expect midway.contains("1 new card left today · 6 new cards waiting")
    and not midway.contains("is due")
  expect desk.press("\t\rdos\r\t").contains("Nothing more is due today. 0 new cards left today")
}

test "new cards are introduced and then asked, five at a time" {
  var desk = taught(7)
  desk.expect_shown(["7 to go", "enter continue"])
  expect desk.finish().steps
    == "+one +two +three +four +five one two three four five +six +seven six seven"
  desk.expect_shown(["Tomorrow 7", "1 new card waiting"])
}

test "a card that was introduced is a review from then on" {
  var desk = taught(3)
  _ = desk.press("\r\r")
  expect desk.app.trainer.progress.schedules.is_empty()
  desk.start(1)
  expect desk.finish().steps == "one two +three three"
}

test "a card that a mix-up has met isn't introduced" {
  var desk = taught(7)
  _ = desk.press("\r\r\r\r\rseis\r")
  expect desk.finish().steps == "[one six] one six two three four five +seven seven"
}

test "a miss at the end of a group is still asked again three steps later" {
  var desk = taught(7)
  _ = desk.press("\r\r\r\r\runo\r\rdos\r\rtres\r\rcuatro\r\r\r")
  expect desk.finish().steps == "+six +seven six five seven"
}

// With right answers from here on, "to go" is exact, the limit is used up, and no group has more
// than five introductions.
fn expect_sound_rest(take trainer: Trainer, today: Int) {
  var left = trainer.questions_left(), in_a_row = 0
  while left > 0 or trainer.stage is not :finished {
    match copy trainer.stage {
      :introducing(card) => {
        in_a_row += 1
        expect in_a_row <= 5 and trainer.progress.is_new(card.id)
        trainer.meet(day(today))
      }
      :asking(question) => {
        (left, in_a_row) = (left - 1, 0)
        expect not (trainer.pace.teaches and trainer.progress.is_new(question.card.id))
        expect not trainer.progress.aside.has(question.card.id)
        trainer.submit(Reply(question.card.answer), day(today))
      }
      :in_doubt(_) => return
      :answered(_, _) | :comparing(_) | :finished => trainer.advance(day(today))
    }

    expect trainer.questions_left() == left
  }

  expect Trainer(trainer.deck, trainer.progress, day(today), trainer.pace).stage is :finished
}

test "no keys get past the limit, ask a card that's set aside or miscount what's to go" (
  seed: u64,
) {
  var rng = random.new(seed)
  pace = Pace { daily_limit: rng.below(10), teaches: rng.below(2) == 0 }
  var desk = Desk("{number_deck}\ngod = dios", pace: pace)
  for _ in 0..40 {
    before = copy desk.app.trainer
    keys: Text = match (before.stage, rng.below(12)) {
      (_, 0..=1) => "\ts{"\x1b[B".repeat(rng.below(3))}\r\t\t"
      (_, 2) => {
        desk.start(desk.today + rng.below(3) - 1)
        continue
      }
      (:asking(_), 3) => "\r"
      (:asking(_), 4..=5) => "{before.deck.cards.values()[rng.below(9)].answer}\r"
      (:asking(question), 6..=7) => "{question.card.answer}x\r"
      (:asking(question), _) => "{question.card.answer}\r"
      (:in_doubt(_), choice) => if choice < 8 { "t" } else { "m" }
      (:introducing(_) | :answered(_, _), 3..=5) => "s"
      else => "\r"
    }

    _ = desk.press(keys)
    after = desk.app.trainer
    if after.progress.met_on != before.progress.met_on
        and after.stage is not :answered(_, :mix_up(_)) {
      expect after.progress.met_on.count((_, date) => date == day(desk.today)) <= pace.daily_limit
    }

    expect_sound_rest(after, desk.today)
  }
}

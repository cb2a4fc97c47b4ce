// Which marks count in a reply, as the screens show it.
import ./deck { Card }
import ./desk { Desk, asking, correct, doubt, expect_unlinked, miss, typo }
import ./fixtures { day }
import ./schedule { Schedule }

const phrases = """
  How are you? = ¿Cómo estás?
  Where are you? = ¿Dónde estás?
  Of course. = Sí, claro.
  dog = perro
  but = pero
  """

fn Desk.schedule(self, prompt: Str, answer: Str) -> Schedule? {
  @app.trainer.progress.schedules.get(Card(prompt, answer).id)
}

test "a reply is correct whatever its marks, and both sides are shown as they were written" {
  (prompt, reply, answer) = each(
    ("How are you?", "cómo estás", "¿Cómo estás?"),
    ("How are you?", "Cómo estás?", "¿Cómo estás?"),
    ("How are you?", "¡cómo estás!", "¿Cómo estás?"),
    ("Of course.", "sí claro", "Sí, claro."),
    ("dog", "perro.", "perro"),
  )
  var desk = asking(prompt, phrases)
  expect desk.press("{reply}\r").contains("{correct} You typed {reply} Answer {answer}")
  expect desk.schedule(prompt, answer) == Schedule { reviewed: day(1), gap: 1 }
}

test "typos and look-alikes are noticed without the marks" {
  expect_unlinked(phrases, "How are you?", each("como estas", "cómo está"), typo)
  expect_unlinked(phrases, "Of course.", "sí,claro", typo)
  expect_unlinked(phrases, "dog", "pero!", doubt)
}

test "a pair is mixed up and untangled without its marks" {
  var desk = Desk(phrases)
  expect desk.press("dónde estás\r")
    .contains("now linked. You typed dónde estás That's for Where are you?")
  comparison = desk.press("\r")
  expect comparison.contains("¿Cómo estás?") and comparison.contains("¿Dónde estás?")
  expect desk.press("\rcómo estás\r\rdónde estás\r\rsí claro\r\rperro\r\rpero\r\r")
    .contains("Nothing more is due")

  desk.start(2)
  _ = desk.press("cómo estás\r\rdónde estás\r\r\rsí claro\r\rperro\r\rpero\r\r")
  desk.expect_shown(["Nothing more is due", "●○ ¿Cómo estás?", "●○ ¿Dónde estás?"])

  desk.start(3)
  expect desk.press("cómo estás\r\rdónde estás\r")
    .contains("Untangled: ¿Cómo estás? and ¿Dónde estás?")
  expect desk.link_count() == 0
}

// As it was saved when the marks counted. How are you? is due on day 5.
const older_file = """
  \{"schedules":[
    [\{"prompt":"how are you?","answer":"¿cómo estás?"},\{"reviewed":"2027-01-08","gap":3}],
    [\{"prompt":"yes","answer":"sí"},\{"reviewed":"2027-01-07","gap":1}],
    [\{"prompt":"yes","answer":"¡sí!"},\{"reviewed":"2027-01-10","gap":7}]]}
  """

test "a review from an older file moves on without its marks" {
  var desk = Desk("dog = perro\n{phrases}", older_file)
  desk.start(5)
  expect desk.press("cómo estás\r").contains(correct)
  expect desk.schedule("How are you?", "¿Cómo estás?") == Schedule { reviewed: day(5), gap: 7 }
}

test "cards that differ only in their marks stay apart, each with its own history" {
  var desk = Desk("yes = sí\nyes = ¡Sí!\nyes! = sí", older_file)
  desk.start(5)
  desk.expect_shown(["2 to go"])
  expect desk.press("¡sí!\r").contains("{correct} You typed ¡sí! Answer sí Also right ¡Sí!")
  expect desk.schedule("yes", "sí") == Schedule { reviewed: day(5), gap: 3 }
  expect desk.schedule("yes", "¡Sí!") == Schedule { reviewed: day(4), gap: 7 }
  expect desk.schedule("yes!", "sí") is none
}

test "the marks in a prompt still count" {
  var desk = Desk("Really? = ¿De veras?\nReally. = En serio.")
  expect desk.press("en serio\r").contains("now linked")
}

test "the marks don't make an answer long enough for a typo, and an apostrophe counts" {
  cards = "How's it going? = Ça va ?\nYes! = ¡Sí!\nthe water = l'eau"
  expect_unlinked(cards, "How's it going?", "ça va", correct)
  expect_unlinked(cards, "Yes!", "sí", correct)
  expect_unlinked(cards, "Yes!", "si", miss)
  expect_unlinked(cards, "the water", "leau", typo)
}

test "a mark inside a number counts" {
  (reply, verdict) = each(("3,5", correct), ("3,5.", correct), ("35", typo), ("3.5", typo))
  expect_unlinked("three and a half = 3,5", "three and a half", reply, verdict)
}

test "a reply or an answer that's nothing but marks keeps them" {
  cards = "question mark = ?\ndog = perro"
  expect_unlinked(cards, "question mark", "?", correct)
  expect_unlinked(cards, "question mark", each("!", ""), miss)
  expect_unlinked(cards, "dog", each("...", ""), miss)
  expect_unlinked("ellipsis = ...", "ellipsis", "..", typo)
}

const far = """
  Is it far? = ¿Está lejos?
  It's far. = Está lejos.
  Where is it? = ¿Dónde está?
  """

test "a mix-up is with the card whose answer was typed exactly, if there's one" {
  (reply, source) =
    each(("Está lejos.", "It's far."), ("¿Está lejos?", "Is it far?"), ("está lejos", "Is it far?"))
  var desk = asking("Where is it?", far)
  expect desk.press("{reply}\r").contains("now linked. You typed {reply} That's for {source}")
}

test "an exact answer outranks the other card of a contrast round" {
  (reply, source) = each(("¿Está lejos?", "Is it far?"), ("está lejos", "It's far."))
  var desk = asking("Where is it?", far)
  expect desk.press("Está lejos.\r\r\r").contains("Where is it? │ │ It's far.")
  expect desk.press("{reply}\r").contains("now linked. You typed {reply} That's for {source}")
}

test "another card's exact answer is a look-alike, even if only its marks differ" {
  (prompt, reply, other, own) = each(
    ("Is it far?", "Está lejos.", "It's far.", "¿Está lejos?"),
    ("It's far.", "¿está lejos?", "Is it far?", "Está lejos."),
  )
  var desk = asking(prompt, far)
  expect desk.press("{reply}\r").contains("{doubt} You typed {reply} That's for {other}")
  if each(true, false) {
    expect desk.press("t").contains(typo) and desk.link_count() == 0
    expect desk.finish().verdicts.last() is some(verdict) and verdict.contains("Answer {own}")
  } else {
    expect desk.press("m").contains("now linked") and desk.link_count() == 1
    comparison = desk.press("\r")
    expect ["how they differ", prompt, other].all(part => comparison.contains(part))
  }
}

test "a reply that's exactly no other card's answer is correct whatever its marks" {
  (prompt, own) = each(("Is it far?", "¿Está lejos?"), ("It's far.", "Está lejos."))
  expect_unlinked(far, prompt, each("está lejos", "está lejos?", own), correct)
}

test "an answer with no marks can be a look-alike too, but not if the prompt is shared" {
  (prompt, reply, verdict) = each(
    ("Yes!", "sí", doubt),
    ("Yes!", "sí!", correct),
    ("yes", "¡Sí!", doubt),
    ("yes", "sí.", correct),
  )
  expect_unlinked("Yes! = ¡Sí!\nyes = sí", prompt, reply, verdict)

  var desk = Desk("yes = ¡Sí!\nyes = sí")
  expect desk.press("{reply}\r").contains(correct) and desk.press("\r{reply}\r").contains(correct)
}

test "a pair that differs only in its marks earns no day by each other's answers" {
  var desk = Desk(far)
  expect desk.press("Está lejos.\rm").contains("now linked")
  _ = desk.finish()
  desk.start(2)
  expect desk.press("Está lejos.\r").contains(doubt)
  desk.start(2)
  _ = desk.finish()
  desk.expect_shown(["○○ ¿Está lejos?", "●○ Está lejos."])

  desk.start(3)
  _ = desk.press("está lejos\r\restá lejos\r\t")
  desk.expect_shown(["●○ ¿Está lejos?", "●● Está lejos."])
}

test "answers to a shared prompt that differ only in their marks earn a day for either card" {
  replies: List<(Str, Str)> = [("yes", "¡Sí!")]
  var desk = Desk("dog = perro\nyes = sí\nyes = ¡Sí!")
  expect desk.press("sí\r").contains("now linked")
  _ = desk.finish(replies)
  desk.start(2)
  _ = desk.finish(replies)
  desk.expect_shown(["●○ perro dog", "●○ sí yes"])
  desk.start(3)
  expect desk.finish(replies).verdicts[1].contains("Untangled: perro and sí")
}

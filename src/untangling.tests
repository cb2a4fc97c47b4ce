// Which replies earn a day and untangle a pair, as the screens show it.
import ./desk { Desk, Transcript }

// How many pairs each reply untangled.
fn untangled(sitting: Transcript) -> List<Int> {
  sitting.verdicts.map(screen => screen.count("Untangled"))
}

const to_know = "to know a fact = saber\nto know a person = conocer"

fn after_first_day() -> Desk {
  var desk = Desk(to_know)
  _ = desk.press("conocer\r")
  _ = desk.finish()
  desk
}

test "answers that were only copied don't untangle a pair" {
  var desk = after_first_day()
  desk.start(2)
  _ = desk.press("\r\r\r\r")
  expect untangled(desk.finish()) == [0, 0]
  desk.expect_shown(["○○ saber", "○○ conocer"])
}

test "a pair is untangled by two days after the day of its mix-up" {
  var desk = after_first_day()
  desk.expect_shown(["○○ saber", "○○ conocer"])
  desk.start(1)
  desk.expect_shown(["Nothing more is due today"])

  desk.start(2)
  expect desk.finish().verdicts.all(screen => not screen.contains("no day"))
  desk.expect_shown(["●○ saber", "●○ conocer"])

  desk.start(3)
  expect untangled(desk.finish()) == [0, 1]
}

test "a miss uses up the day's first reply, even after a restart" {
  var desk = after_first_day()
  desk.start(2)
  _ = desk.press("\r\rconocer\r")
  desk.start(2)
  expect desk.finish().verdicts is [saber, conocer]
    and saber.contains("saber earned no day by this reply: it wasn't the first today.")
    and conocer.contains("conocer earned no day by this reply: it has today's already.")
  desk.expect_shown(["○○ saber", "●○ conocer"])

  desk.start(3)
  expect untangled(desk.finish()) == [0, 0]
  desk.start(4)
  expect untangled(desk.finish()) == [1, 0]
}

test "a typo doesn't use up the day's first reply" {
  var desk = after_first_day()
  desk.start(2)
  expect desk.press("sabre\r").contains("Just a typo")
  expect desk.finish().verdicts.size == 2
  desk.expect_shown(["●○ saber", "●○ conocer"])
}

test "a look-alike uses up the day's first reply unless it's called a typo" {
  (keys, expected) = each(("pero\rt", "●○ perro"), ("pero\rm", "○○ perro"), ("pero\r", "○○ perro"))
  var desk = Desk("dog = perro\nbut = pero")
  _ = desk.press("pero\rm")
  desk.start(2)
  _ = desk.press(keys)
  desk.start(2)
  _ = desk.finish()
  desk.expect_shown([expected])
}

test "calling a look-alike a typo doesn't give back a day that an earlier reply used up" {
  var desk = Desk("dog = perro\nbut = pero")
  _ = desk.press("pero\rm")
  for keys in [each("\r", "pero\r"), "pero\rt"] {
    desk.start(2)
    _ = desk.press(keys)
  }

  _ = desk.finish()
  desk.expect_shown(["○○ perro", "●○ pero"])
}

test "quitting at a mix-up neither skips its round nor lets it earn a day" {
  var desk = Desk(to_know)
  _ = desk.press("conocer\r")
  desk.start(1)
  desk.expect_shown(["see how they differ"])
  expect desk.finish().verdicts is [saber, conocer]
    and saber.contains("saber earned no day by this reply: it was in a mix-up today.")
    and conocer.contains("conocer earned no day by this reply: it was in a mix-up today.")
  desk.expect_shown(["○○ saber", "○○ conocer"])
}

test "another answer to a shared prompt is correct, but earns no day" {
  var desk = Desk("dog = perro\ncar = carro\ncar = coche")
  _ = desk.press("carro\r")
  _ = desk.finish([("car", "coche")])
  for today in [2, 3] {
    desk.start(today)
    expect desk.finish([("car", "coche")]).verdicts[1]
      .contains("carro earned no day by this reply: only its own answer does.")
  }

  desk.expect_shown(["●● perro", "○○ carro"])
  desk.start(4)
  expect untangled(desk.finish([("car", "carro")])) == [0, 0]
  desk.start(5)
  expect untangled(desk.finish([("car", "carro")])) == [0, 1, 0]
}

test "a mix-up costs both its cards that day in their other confusions too" {
  var desk = Desk("{to_know}\nto be always = ser\nto be now = estar")
  expect desk.press("conocer\r\r\rsaber\r\rconocer\r\restar\r").contains("now linked")
  _ = desk.finish()
  desk.start(2)
  _ = desk.press("estar\r")
  _ = desk.finish()
  desk.expect_shown(["○○ saber", "●○ conocer", "●○ ser", "○○ estar"])

  desk.start(3)
  expect untangled(desk.finish()).sum() == 0
  desk.start(4)
  expect untangled(desk.finish()).sum() == 3
}

test "a day that's been earned outlasts a miss, and a mix-up with a third card" {
  var desk = Desk("{to_know}\nto be always = ser")
  _ = desk.press("conocer\r")
  desk.start(2)
  _ = desk.press("saber\r")
  desk.start(2)
  _ = desk.press(each("\r", "ser\r"))
  _ = desk.finish()
  desk.start(3)
  expect desk.finish().verdicts[1].contains("Untangled: saber and conocer")
}

// As it was saved when any right answer counted. Both cards have the day of their mix-up, which is
// day 1, and saber was missed on day 2.
const older_file = """
  \{"schedules":[
    [\{"prompt":"to know a fact","answer":"saber"},\{"reviewed":"2027-01-08","gap":0}],
    [\{"prompt":"to know a person","answer":"conocer"},\{"reviewed":"2027-01-07","gap":1}]],
  "confusions":[\{
    "first":\{"card":\{"prompt":"to know a fact","answer":"saber"},"right_on":["2027-01-07"]},
    "second":\{"card":\{"prompt":"to know a person","answer":"conocer"},"right_on":["2027-01-07"]},
    "mixed_up_on":"2027-01-07","times":1}]}
  """

test "an older file keeps its days, and its miss still counts as the day's first reply" {
  var desk = Desk(to_know, older_file, today: 2)
  expect untangled(desk.finish()) == [0, 0]
  desk.expect_shown(["●○ saber", "●● conocer"])
  desk.start(3)
  expect untangled(desk.finish()) == [1, 0]
}

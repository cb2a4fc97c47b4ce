// What each screen shows, and what each key does.
import ./desk { Desk }
import ./fixtures { sample_deck }
import ./pace { Pace }

const spanish_deck: [u8] = embed "../decks/spanish.txt"

test "the first sitting goes as README.md says" {
  var desk = Desk(spanish_deck.utf8() else panic("the deck is UTF-8"))
  desk.expect_shown(["to be (what something is)"])
  expect desk.press("ser\r").contains("Correct")
  expect desk.press("\r").contains("to know (a fact)")
  expect desk.press("conocer\r").contains("another card's answer, so the two are now linked")
  expect desk.press("\r").contains("saber │ │ conocer")
  expect desk.press("\rsaber\r").contains("Correct")
  expect desk.press("\rconocer\r").contains("Correct")
  _ = desk.press("\r\t")
  desk.expect_shown(["○○ conocer", "○○ saber", "Due in the coming week"])
  expect desk.press("\t").contains("Your answer")
}

test "a question hides its answer until there's a reply" {
  var desk = Desk(sample_deck)
  first = desk.press("")
  expect first.contains("dog") and first.contains("7 to go") and not first.contains("perro")
  expect desk.press("perro\r").contains("✓ Correct You typed perro Answer perro")

  second = desk.press("\r")
  expect second.contains("cat") and second.contains("6 to go") and not second.contains("perro")
}

test "a wrong reply, a typo and a blank one each show the answer" {
  var desk = Desk(sample_deck)
  expect desk.press("lobo\r")
    .contains("Not this time. You'll be asked again. You typed lobo Answer perro")
  expect desk.press("\rgaot\r").contains("Just a typo")
  expect desk.press("\r\r").contains("asked again. Answer ser")
}

test "an equals sign that's a part of the answer has to be typed" {
  var desk = Desk("dog\t = perro\n1 + 1 = ?\t\t= dos")
  expect desk.press("perro\r")
    .contains("Not this time. You'll be asked again. You typed perro Answer = perro")
  expect desk.press("\r").contains("│ 1 + 1 = ? │") and desk.press("dos\r").contains("✓ Correct")
}

test "a shared prompt shows its other answers" {
  var desk = Desk("car = coche\ncar = carro")
  expect desk.press("carro\r").contains("Correct You typed carro Answer coche Also right carro")
}

test "letters go into the reply, and only Esc quits" {
  var desk = Desk(sample_deck)
  expect desk.press("quiz").contains("quiz") and not desk.session.has_quit()
  _ = desk.press("\x1b")
  expect desk.session.has_quit()
}

test "a mix-up names the card that the reply belongs to" {
  var desk = Desk(sample_deck)
  expect desk.press("gato\r").contains("linked. You typed gato That's for cat Answer perro")
}

test "a look-alike waits for t or m" {
  (key, expected, link_count) = each(("t", "Just a typo", 0), ("m", "now linked", 1))
  var desk = Desk(sample_deck)
  expect desk.press("pero\r\r").contains("Was it a typo or a mix-up?")
  expect desk.press(key).contains(expected)
    and desk.app.trainer.progress.confusions.size == link_count
}

test "a contrast round shows the pair side by side, and then asks each with the answers hidden" {
  var desk = Desk(sample_deck)
  rows = desk.frame_after("gato\r\r").text()
  expect rows.lines().any(row => row.contains("dog") and row.contains("cat"))
  expect rows.lines().any(row => row.contains("perro") and row.contains("gato"))

  asking = desk.press("\r")
  expect asking.contains("Not to be confused with")
    and not asking.contains("perro")
    and not asking.contains("gato")
  expect desk.press("perro\r\rgato\r").contains("Correct")
}

fn underlined(frame: tui.Frame) -> List<Text> {
  frame.runs().flat_map(row => row.filter(run => run.style.underline).map(run => run.text))
}

test "a comparison highlights the words and letters that differ" {
  var desk = Desk("to sit down = sentarse\nto feel down = sentirse")
  expect underlined(desk.frame_after("sentirse\rm\r")) == ["sit", "feel", "a", "i"]
}

test "a typo's slip is highlighted" {
  var desk = Desk(sample_deck)
  expect underlined(desk.frame_after("perto\r")) == ["t", "r"]
}

test "a typo of another answer to a shared prompt isn't highlighted" {
  (reply, expected): (Str, List<Text>) = each(("cochr", ["r", "e"]), ("carrp", []))
  var desk = Desk("car = coche\ncar = carro")
  expect underlined(desk.frame_after("{reply}\r")) == expected
  desk.expect_shown(["Just a typo", "Answer coche Also right carro"])
}

test "a verdict doesn't highlight punctuation, though a comparison does" {
  var desk = Desk("What? = ¿Qué pasa?\nhouse = casa\nit happens = pasa.")
  expect underlined(desk.frame_after("que pasa\r")) == ["e", "é"]
  expect underlined(desk.frame_after("\rpasa\r")) == ["p", "c"]
  expect underlined(desk.frame_after("m\r")).last() == "."
}

test "a look-alike that differs only in its marks has those highlighted" {
  var desk = Desk("Is it far? = ¿Está lejos?\nIt's far. = Está lejos.")
  expect underlined(desk.frame_after("está  lejos.\r")) == [".", "¿", "?"]
  expect underlined(desk.frame_after("t")) == [".", "¿", "?"]
}

test "a look-alike's marks are highlighted in another answer to a shared prompt too" {
  var desk = Desk("Far? = Lejano\nFar? = Remoto\nFar? = ¿Está lejos?\nIt's far. = Está lejos.")
  expect underlined(desk.frame_after("está lejos.\r")) == [".", "¿", "?"]
  expect desk.press("").contains("Answer Lejano Also right ¿Está lejos?, Remoto")
}

test "no keys make it panic, on a screen of any size" (choices: List<u8>, columns: u8, rows: u8) {
  keys = ["\r", "\t", "t", "m", "s", "perro\r", "pero\r", "gato\r", "gaot\r", "\x1b[B", "犬"]
  var desk = Desk("dog = perro\ncat = gato\nbut = pero", pace: Pace { teaches: each(false, true) })
  desk.session.resize((columns % 100, rows % 30))
  for choice in choices.first_items(40) {
    if choice % 7 == 6 { desk.today += 1 }
    _ = desk.frame_after(keys[choice % keys.size])
  }
}

test "the answer on a card is accepted when it's typed in, whatever it's written with" {
  answer = each("¿Qué tal?", "l’Été", "Straße", "犬 (いぬ)", "किताब", "كَتَبَ", "a = b", "t", "🐕‍🦺")
  var desk = Desk("prompt = {answer}")
  expect desk.press("{answer}\r").contains("✓ Correct")
}

test "keys that are pressed on the summary don't answer the question behind it" {
  keys = each("per", "pero\r", "perro\r")
  var desk = Desk(sample_deck)
  _ = desk.press(keys)
  before = copy desk.app.trainer
  _ = desk.press("\tgato\rtm\r\t")
  expect desk.app.trainer == before and desk.app.typed == if keys == "per" { "per" } else { "" }
}

test "the keyboard's apostrophe is accepted for the one on the card" {
  (answer, typed) = each(("пʼять", "п'ять"), ("‘s ochtends", "'s ochtends"))
  var desk = Desk("prompt = {answer}")
  expect desk.press("{typed}\r").contains("✓ Correct")
}

test "T and M settle a look-alike too" {
  (key, expected) = each(("T", "Just a typo"), ("M", "now linked"))
  var desk = Desk(sample_deck)
  expect desk.press("PERO\r{key}").contains(expected)
}

test "each letter does the same with Caps Lock on, on every screen" {
  // A question, its verdict, a look-alike, a comparison, the summary and the cards set aside.
  to_screen = each("", "perro\r", "pero\r", "pero\rm\r", "\t", "\rs\ts")
  for letter in "abcdefghijklmnopqrstuvwxyz".chars {
    var plain = Desk("dog = perro\nbut = pero"), locked = Desk("dog = perro\nbut = pero")
    expect locked.press("{to_screen}{letter.upper_ascii()}").lower_ascii()
      == plain.press("{to_screen}{letter}").lower_ascii()
  }
}

const cards = """
  dog = perro
  but = pero
  cat = gato
  car = coche
  car = carro
  expensive = caro
  of = de
  himself = se
  sun = sol
  """

fn verdict(prompt: Str, reply: Str) -> Verdict {
  all = Deck.parse(cards)
  asked = all.cards.keys().first_where(id => id.prompt == prompt) else panic("no such prompt")
  judge(all, asked, Reply(reply))
}

test "either answer is accepted when two cards share a prompt" {
  expect verdict("car", each("coche", "carro")) == :right
}

test "another card's answer is a mix-up" { expect verdict("dog", each("gato", "coche")) == :mix_up }

test "a slip in any accepted answer is a typo" {
  expect verdict("cat", each("gaot", "gat", "gató")) == :typo
  expect verdict("car", each("cohce", "carrp")) == :typo
}

test "a typo that spells another card's answer isn't a mix-up, however short it is" {
  expect verdict("dog", "pero") == :look_alike
  expect verdict("car", "caro") == :look_alike
  expect verdict("of", "se") == :look_alike
}

test "a reply that's on no card and isn't a typo is wrong, even if it's close to another's answer" {
  expect verdict("dog", each("", "lobo", "gaot", "cat")) == :wrong
  expect verdict("of", "da") == :wrong
}

test "three characters are enough for a typo, however many bytes they take" {
  expect verdict("sun", each("sal", "so")) == :typo

  (answer, reply, expected) = each(("ñu", "nu", Verdict.wrong), ("ñus", "nus", Verdict.typo))
  gnus = Deck.parse("gnu = {answer}")
  expect judge(gnus, gnus.cards.keys()[0], Reply(reply)) == expected
}

test "a blank reply is a miss, even if the answer is all marks or accents" {
  odd = Deck.parse(
    "odd = {each("?", "...", "a!", "\u{301}\u{302}\u{303}", "¡\u{301}\u{302}\u{303}!")}"
  )
  expect judge(odd, odd.cards.keys()[0], Reply("")) == :wrong
}

test "a slip is counted in the reply as it was typed, whatever tidying makes of it" {
  (answer, other, reply) = each(
    ("casa", "a casa", "a casa"),  // A space and then casa is correct.
    ("voy a casa", "voy casa", "Voy  casa."),
    ("1,2,3", "123", "1,,23"),
    ("a", "...", "..."),
    ("việt", "vịt", "vi\u{323}t"),  // A Vietnamese keyboard types the dot by itself.
    ("{"a ".repeat(40)}a", "a ".repeat(40), "{"a..... .....".repeat(20)} {"a ".repeat(20)}"),
  )
  both = Deck.parse("asked = {answer}\nother = {other}")
  expect judge(both, both.cards.keys()[0], Reply(reply)) == :look_alike
}

test "a slip may be in any correct reply, but not in one that's another card's exact answer" {
  (more, expected) = each(
    ("asked = Son 3,5.", Verdict.look_alike),
    ("asked = Son 3,5.\nthird = son 3,5", Verdict.mix_up),
  )
  all = Deck.parse("asked = tres y medio\nother = Son 3.\n{more}")
  expect judge(all, all.cards.keys()[0], Reply("son 3,")) == expected
}

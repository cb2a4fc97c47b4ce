const cards = """
  dog = perro
  but = pero
  cat = gato
  car = coche
  car = carro
  expensive = caro
  of = de
  himself = se
  sun = sol
  """

fn verdict(prompt: Str, reply: Str) -> Verdict {
  all = Deck.parse(cards)
  asked = all.cards.keys().first_where(id => id.prompt == prompt) else panic("no such prompt")
  judge(all, asked, reply)
}

test "either answer is accepted when two cards share a prompt" {
  expect verdict("car", each("coche", "carro")) == :right
}

test "another card's answer is a mix-up" { expect verdict("dog", each("gato", "coche")) == :mix_up }

test "a slip in any accepted answer is a typo" {
  expect verdict("cat", each("gaot", "gat", "gató")) == :typo
  expect verdict("car", each("cohce", "carrp")) == :typo
}

test "a typo that spells another card's answer isn't a mix-up, however short it is" {
  expect verdict("dog", "pero") == :look_alike
  expect verdict("car", "caro") == :look_alike
  expect verdict("of", "se") == :look_alike
}

test "anything else is wrong, even a typo of another card's answer" {
  expect verdict("dog", each("", "lobo", "gaot", "cat")) == :wrong
  expect verdict("of", "da") == :wrong
}

test "three characters are enough for a typo, however many bytes they take" {
  expect verdict("sun", each("sal", "so")) == :typo

  (answer, reply, expected) = each(("ñu", "nu", Verdict.wrong), ("ñus", "nus", Verdict.typo))
  gnus = Deck.parse("gnu = {answer}")
  expect judge(gnus, gnus.cards.keys()[0], reply) == expected
}

test "a blank reply is a miss, even if the answer is all marks or accents" {
  odd = Deck.parse(
    "odd = {each("?", "...", "a!", "\u{301}\u{302}\u{303}", "¡\u{301}\u{302}\u{303}!")}"
  )
  expect judge(odd, odd.cards.keys()[0], "") == :wrong
}

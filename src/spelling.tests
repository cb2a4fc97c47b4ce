import ./fixtures { lists_up_to, with_one_slip }

test "case, spacing and the way that a character was typed don't count" {
  expect key("  La   Casa\u{a0}") == "la casa"
  expect key("CAFE\u{301}") == key("café")
  expect key("l’eau\u{200e}") == "l'eau"
  expect key("ΟΔΌΣ") == key("οδός")
}

test "accents and ß count" {
  expect key("él") != key("el")
  expect key("Maße") != key("Masse")
}

test "a typo is one slip, or any number of accents" {
  expect could_be_typo(each("pwrro", "perrro", "pero", "prero", "erro", "perros"), "perro")
  expect could_be_typo("eleve", "élève")
  expect not could_be_typo(each("pwrrp", "per", "orrep", "perrito", ""), "perro")
}

const few_letters = ['a', 'b', 'c']

// Every text that at most one slip makes of `word`.
fn slips(word: [Char]) -> List<List<Char>> { with_one_slip(word, few_letters) + [copy word] }

fn words_up_to(size: Int) -> List<Text> {
  lists_up_to(size, few_letters).map(word => word.map(letter => "{letter}").join(""))
}

test "every short word is a typo of just those that one slip makes of it" {
  words = words_up_to(4)
  for meant in words {
    expected = slips(meant.char_list())
    for typed in words {
      expect could_be_typo(typed, meant) == expected.has(typed.char_list())
    }
  }
}

test "accents are forgiven in any number, but not on top of a slip" {
  // Here c stands for á.
  words = words_up_to(4)
  for meant in words {
    expected = slips(meant.char_list())
    for typed in words {
      is_only_accents = typed.replace("c", "a") == meant.replace("c", "a")
      expect could_be_typo(typed.replace("c", "á"), meant.replace("c", "á"))
        == (is_only_accents or expected.has(typed.char_list()))
    }
  }
}

test "other alphabets' accents are forgiven too, and so is a letter that's spelled out" {
  (typed, meant) = each(
    ("lodz", "Łódź"),
    ("tieng viet", "tiếng Việt"),
    ("ημερα", "ἡμέρᾳ"),
    ("كتب", "كَتَبَ"),
    ("strasse", "Straße"),
    ("oeuf", "œuf"),
  )
  expect could_be_typo(key(typed), key(meant))
}

test "vowel signs and voicing marks aren't accents" {
  expect not could_be_typo(key("कुतुब"), key("किताब"))
  expect not could_be_typo(key("ばば"), key("はは"))
}

test "a key is the same however the text was spaced or composed" (first: Text, second: Text) {
  plain = key("{first} {second}")
  expect key("\u{a0} {first} \t {second}\u{200b} ") == plain
  expect key(unicode.nfd("{first} {second}")) == plain
  expect key(plain) == plain
}

test "each letter has the key of its capital, apart from Turkish ı, and no other letter's" {
  var letters = Map<Text, Char>()
  for (first, last) in [('a', 'z'), ('ß', 'ž'), ('ά', 'ώ'), ('а', 'џ')] {
    for number in Int(first)..=Int(last) {
      letter = Char.of(u32(number)) else panic("these are all characters")
      capital = unicode.upper_char(letter)
      expect (key("{letter}") == key("{capital}")) == (letter != 'ı')
      if letter != 'ı' {
        expect letters.get_or_insert(key("{letter}"), capital) == capital
      }
    }
  }
}

// The search library has its own list of apostrophes, so this doesn't depend on ours.
test "a character counts as the keyboard's apostrophe exactly when it's a shape of one" {
  for number in 0..=0xffff {
    char = Char.of(u32(number)) else continue
    expect (key("l{char}eau") == "l'eau") == (text_search.fold("{char}") == "'")
  }
}

test "six marks are dropped wherever they are, and the spacing is evened out again" {
  (written, expected) = each(
    ("¿Cómo estás?", "cómo estás"),
    ("¡Sí, claro!", "sí claro"),
    ("Ça va ?", "ça va"),
    ("¿ bueno ... no sé", "bueno no sé"),
    ("EE.UU.", "eeuu"),
    ("e.\u{301}", "é"),
  )
  expect without_marks(key(written)) == expected
}

test "a point or a comma counts directly between two digits" {
  for number in ["3,5", "1.000,25", "٣,٥"] { expect without_marks("{number}.") == number }
  expect without_marks(each("3,,5", "3?5", ",35", "3.!5")) == "35"
  expect without_marks(each("3, 5", "3 .5")) == "3 5"
}

test "nothing but marks and spaces keeps them" {
  spelled = each("?", "...", "¿ ?", "")
  expect without_marks(spelled) == spelled
}

test "no other character is dropped" {
  for number in 0..=0xffff {
    char = Char.of(u32(number)) else continue
    spelled = key("a{char}b")
    expect without_marks("{spelled}!") == if ".,?!¿¡".contains("{char}") { "ab" } else { spelled }
  }
}

// Here a, b and c stand for a digit, a comma, and any one other character.
test "every short text loses just the marks that replacing them does" {
  other = each("x", " ", "¿")
  for word in words_up_to(6) {
    spelled = key(word.replace("a", "1").replace("b", ",").replace("c", other))

    // The numbers' commas are hidden twice over, since those in 1,1,1 overlap.
    hidden = spelled.replace("1,1", "1#1").replace("1,1", "1#1")
    rest = hidden.replace(",", "").replace("¿", "").replace("#", ",").words().list().join(" ")
    expect without_marks(spelled) == if rest.is_empty() { spelled } else { rest }
  }
}

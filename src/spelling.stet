// How prompts, answers and replies are compared.
import unicode

// Returns the form in which texts are compared. It ignores case, spacing, invisible marks and the
// shape of an apostrophe, which a learner can't always see or type. Accents count.
pub fn key(text: Str) -> Text {
  var visible = ""
  for char in text.chars {
    if not unicode.is_default_ignorable(char) {
      visible.push_char(if char == '’' { '\'' } else { char })
    }
  }

  // Full folding would turn ß into ss, and so make one word of Maße and Masse.
  unicode.nfc(unicode.fold_simple(unicode.nfc(unicode.words(visible).join(" "))))
}

test "case, spacing and the way that a character was typed don't count" {
  expect key("  La   Casa\u{a0}") == "la casa"
  expect key("CAFE\u{301}") == key("café")
  expect key("l’eau\u{200e}") == "l'eau"
  expect key("ΟΔΌΣ") == key("οδός")
}

test "accents and ß count" {
  expect key("él") != key("el")
  expect key("Maße") != key("Masse")
}

// How prompts, answers and replies are compared.
import text_search
import unicode

// Returns the form in which texts are compared. It ignores case, spacing, invisible marks and the
// shape of an apostrophe, which a learner can't always see or type. Accents count.
pub fn key(text: Str) -> Text {
  var visible = ""
  for char in text.chars {
    if not unicode.is_default_ignorable(char) {
      visible.push_char(if char == '’' { '\'' } else { char })
    }
  }

  // Full folding would turn ß into ss, and so make one word of Maße and Masse.
  unicode.nfc(unicode.fold_simple(unicode.nfc(unicode.words(visible).join(" "))))
}

// Whether `typed` is `meant` with at most one slip of the fingers: a character that's wrong, extra
// or missing, or two neighbors that are swapped.
fn is_within_one_slip(typed: [Char], meant: [Char]) -> Bool {
  var at = 0
  while at < typed.size and at < meant.size and typed[at] == meant[at] { at += 1 }
  if at == typed.size { return meant.size <= at + 1 }
  if at == meant.size { return typed.size == at + 1 }

  is_wrong = typed[at + 1..] == meant[at + 1..]
  is_extra = typed[at + 1..] == meant[at..]
  is_missing = typed[at..] == meant[at + 1..]
  is_swapped = at + 1 < typed.size
    and at + 1 < meant.size
    and typed[at] == meant[at + 1]
    and typed[at + 1] == meant[at]
    and typed[at + 2..] == meant[at + 2..]
  is_wrong or is_extra or is_missing or is_swapped
}

// Whether someone who meant the key `meant` could have typed the key `typed`, by one slip or by
// getting only accents wrong.
pub fn could_be_typo(typed: Str, meant: Str) -> Bool {
  is_within_one_slip(typed.char_list(), meant.char_list())
    or text_search.fold(typed) == text_search.fold(meant)
}

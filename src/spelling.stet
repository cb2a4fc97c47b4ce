// How prompts, answers and replies are compared.
import text_search
import unicode

// The punctuation that doesn't count in a reply.
pub const marks: [Char; 6] = ['.', ',', '?', '!', '¿', '¡']

// Returns the form in which texts are compared. It ignores case, spacing, invisible marks and the
// shape of an apostrophe, which a learner can't always see or type. Accents count.
pub fn key(text: Str) -> Text {
  var visible = ""
  for char in with_plain_apostrophes(text).chars {
    if not unicode.is_default_ignorable(char) { visible.push_char(char) }
  }

  // Full folding would turn ß into ss, and so make one word of Maße and Masse.
  unicode.nfc(unicode.fold_simple(unicode.nfc(unicode.words(visible).join(" "))))
}

pub fn with_plain_apostrophes(text: Str) -> Text {
  var plain = ""
  for char in text.chars {
    plain.push_char(if char is '’' | '‘' | 'ʼ' | 'ʻ' | '′' | '＇' { '\'' } else { char })
  }

  plain
}

// Returns the form of a key in which replies and answers are compared. Cards are still known by
// their keys, so that dropping marks never joins two cards or parts one from its history.
pub fn without_marks(spelled: Str) -> Text {
  // Nothing comes to look like a blank reply.
  claim result.is_empty() == spelled.is_empty()

  if spelled.is_empty() or not spelled.chars.any(char => is_mark(char)) { return spelled }

  chars = spelled.char_list()
  var kept = ""
  for at, char in chars {
    if not is_dropped(chars, at) { kept.push_char(char) }
  }

  evened = unicode.nfc(unicode.words(kept).join(" "))
  if evened.is_empty() { spelled } else { evened }
}

pub fn is_mark(char: Char) -> Bool { marks.has(char) }

// A point or a comma between two digits is part of a number.
pub fn is_dropped(chars: [Char], at: Int) -> Bool {
  is_in_number = (chars[at] is '.' | ',')
    and 0 < at < chars.size - 1
    and unicode.is_digit(chars[at - 1])
    and unicode.is_digit(chars[at + 1])
  is_mark(chars[at]) and not is_in_number
}

// Whether `longer` is `shorter` with one more character, which is at `at`.
spec fn has_extra_at(longer: [Char], shorter: [Char], at: Int) -> Bool {
  longer.size == shorter.size + 1 and every i in 0..shorter.size {
    shorter[i] == longer[if i < at { i } else { i + 1 }]
  }
}

spec fn differs_only_at(given: [Char], meant: [Char], at: Int) -> Bool {
  given.size == meant.size and every i in 0..meant.size { i == at or given[i] == meant[i] }
}

spec fn is_swapped_at(given: [Char], meant: [Char], at: Int) -> Bool {
  given.size == meant.size
    and 0 <= at < meant.size - 1
    and given[at] == meant[at + 1]
    and given[at + 1] == meant[at]
    and every i in 0..meant.size { i == at or i == at + 1 or given[i] == meant[i] }
}

// A slip of the fingers is a character that's wrong, extra or missing, or two neighbors that are
// swapped.
spec fn has_slip_at(given: [Char], meant: [Char], at: Int) -> Bool {
  differs_only_at(given, meant, at)
    or has_extra_at(given, meant, at)
    or has_extra_at(meant, given, at)
    or is_swapped_at(given, meant, at)
}

// Whether `given` is `meant` with at most one slip.
fn is_within_one_slip(given: [Char], meant: [Char]) -> Bool {
  // No slip is overlooked, wherever it is.
  claim every place: Int {
    if differs_only_at(given, meant, place) { result }
  }

  claim every place: Int {
    if has_extra_at(given, meant, place) { result }
  }

  claim every place: Int {
    if has_extra_at(meant, given, place) { result }
  }

  claim every place: Int {
    if is_swapped_at(given, meant, place) { result }
  }

  // Nothing else passes for one.
  claim if result {
    any place: Int { has_slip_at(given, meant, place) }
  }

  var at = 0
  while at < given.size and at < meant.size and given[at] == meant[at] { at += 1 }
  if at == given.size { return meant.size <= at + 1 }
  if at == meant.size { return given.size == at + 1 }

  is_wrong = given[at + 1..] == meant[at + 1..]
  is_extra = given[at + 1..] == meant[at..]
  is_missing = given[at..] == meant[at + 1..]
  is_swapped = at + 1 < given.size
    and at + 1 < meant.size
    and given[at] == meant[at + 1]
    and given[at + 1] == meant[at]
    and given[at + 2..] == meant[at + 2..]
  is_wrong or is_extra or is_missing or is_swapped
}

// Whether `meant` could have come out as `given`, by one slip or by getting only accents wrong.
// Both are keys, either with their marks or without them.
pub fn could_be_typo(given: Str, meant: Str) -> Bool {
  claim result
    == ((any place: Int { has_slip_at(given.char_list(), meant.char_list(), place) })
      or text_search.fold(given) == text_search.fold(meant))

  is_within_one_slip(given.char_list(), meant.char_list())
    or text_search.fold(given) == text_search.fold(meant)
}

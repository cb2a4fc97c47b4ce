// Finds what a learner could have meant to type, if they made one slip. Tidying can turn one slip
// into several, as when `a casa` loses its first letter and then its space. So each slip is undone
// in the text as it was typed, and the result is tidied and compared with the answer.
import unicode
import ./reply { Reply }
import ./spelling

// A reply may have any of these to spare.
const spare_chars: List<Char> = [' '] + spelling.marks

// How many characters on each side of a slip are enough to tell its place from another.
const reach = 4

// Undoes a slip, by putting `inserted` in place of `removed` characters.
data Mend { removed: Size, inserted: List<Char> }

// Returns replies that are one slip from this one as it was typed, and whose bare form is `answer`.
// No two have the same key.
pub fn mended_replies(reply: Reply, answer: Str) -> List<Reply> {
  chars = reply.typed.char_list()
  places = suspect_places(chars, reply.bare, answer)
  if places.is_empty() { return [] }

  missing = chars_near_difference(reply.bare, answer) + spare_chars
  letters_short = letter_count(answer.char_list()) - letter_count(chars)
  var found = List<Reply>()
  for at in places {
    for mend in mends_at(chars[at..], missing) {
      (gone, rest) = (chars[at..at + mend.removed], chars[at + mend.removed..])
      if letter_count(mend.inserted) - letter_count(gone) != letters_short { continue }
      mended = Reply(text_of(chars[..at] + mend.inserted + rest))
      if mended.bare == answer and found.all(each => each.key != mended.key) { found.push(mended) }
    }
  }

  found
}

fn mends_at(rest: [Char], missing: [Char]) -> List<Mend> {
  var mends = missing.map(char => Mend { removed: 0, inserted: [char] })
  if rest.size >= 1 {
    mends.append(missing.map(char => Mend { removed: 1, inserted: [char] }))
    mends.push(Mend { removed: 1, inserted: [] })
  }

  if rest.size >= 2 {
    mends.push(Mend { removed: 2, inserted: [rest[1], rest[0]] })
  }

  mends
}

// Trying every place would take too long in a long reply. All the letters before a slip have to
// match the answer's start, and all those after it the answer's end. Where that leaves a stretch
// that repeats itself, places that look the same are tried once.
fn suspect_places(chars: [Char], bare: Str, answer: Str) -> List<Int> {
  (given, wanted) = (unicode.nfd(bare).char_list(), unicode.nfd(answer).char_list())
  start = wanted[..shared_size(given, wanted)]
  end = wanted[wanted.size - shared_size(given.reversed(), wanted.reversed())..]

  // These are how many letters lie between a place and each end of that stretch.
  var to_last = letter_count(start), past_first = letter_count(end) - letter_count(chars)
  var places = List<Int>(), seen = Set<(Text, Int, Int, Bool)>(), follows_space = false
  for at in 0..=chars.size {
    if to_last < 0 { break }
    ahead = chars[at..]
    if past_first + letter_count(ahead.first_items(2)) >= 0 {
      around = text_of(chars[max(at - reach, 0)..at] + ['\0'] + ahead.first_items(reach))
      look = (around, min(to_last, reach), min(past_first, reach), follows_space)
      if seen.add(look) { places.push(at) }
    }

    letters = letter_count(ahead.first_items(1))
    (to_last, past_first) = (to_last - letters, past_first + letters)
    follows_space = letters == 0 and (follows_space or ahead.first()?.is_space() == true)
  }

  places
}

// A character that's missing is by the first difference, or is a part of one that's there, as ê is
// of ệ.
fn chars_near_difference(bare: Str, answer: Str) -> List<Char> {
  wanted = answer.char_list()
  at = shared_size(bare.char_list(), wanted)
  var found = List<Char>()
  for char in wanted[max(at - 1, 0)..].first_items(reach) {
    var parts: List<Text> = [""]
    for part in unicode.nfd("{char}").chars { parts += parts.map(text => "{text}{part}") }
    for text in parts {
      if unicode.nfc(text).char_list() is [whole] { found.push_unique(whole) }
    }
  }

  found
}

// Counts what tidying never adds, drops or moves: all but spaces, accents and marks that don't
// count. A Korean syllable is counted by its parts.
fn letter_count(chars: [Char]) -> Int {
  unicode.nfd(text_of(chars)).char_list().count(char => {
    not (char.is_space()
      or spelling.is_mark(char)
      or unicode.is_default_ignorable(char)
      or unicode.category(char) is :nonspacing_mark | :spacing_mark)
  })
}

// How many characters the two have in common at their starts.
fn shared_size(one: [Char], another: [Char]) -> Size {
  var size: Size = 0
  while size < one.size and size < another.size and one[size] == another[size] { size += 1 }
  size
}

fn text_of(chars: [Char]) -> Text {
  var text = ""
  for char in chars { text.push_char(char) }
  text
}

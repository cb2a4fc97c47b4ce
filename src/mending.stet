// Finds what a learner could have meant to type, if they made one slip. Tidying can turn one slip
// into several, as when `a casa` loses its first letter and then its space. So each slip is undone
// in the text as it was typed, and the result is tidied and compared with the answer.
import unicode
import ./reply { Reply }
import ./spelling

// A reply may have any of these to spare.
const spare_chars: List<Char> = [' '] + spelling.marks

// A swap is the slip that changes the most characters.
const longest_slip = 2

// How many characters on each side of a place can decide what undoing a slip there does. Beside the
// slip's own, it can change whether the next is a mark that counts, which depends on the one after.
const context_chars = longest_slip + 2

// How far inside a stretch a place has to be for its exact position not to matter. A wrong, extra
// or missing character has three letters at most, as a Korean syllable does, so from there it can't
// reach the ends, where the reply stops repeating.
const edge_letters = 4

// How many of the answer's characters are tried as the one that's missing.
const chars_at_difference = 4

// Undoes a slip, by putting `inserted` in place of `removed` characters.
data Mend { removed: Size, inserted: List<Char> }

// Returns replies that are one slip from this one as it was typed, and whose bare form is `answer`.
// No two have the same key.
pub fn mended_replies(reply: Reply, answer: Str) -> List<Reply> {
  chars = reply.typed.char_list()
  letters = letter_count(chars)
  places = suspect_places(chars, suspect_stretch(letters, reply.bare, answer))
  if places.is_empty() { return [] }

  missing = chars_near_difference(reply.bare, answer) + spare_chars
  letters_short = letter_count(answer.char_list()) - letters
  var found = List<Reply>()
  for at in places {
    for mend in mends_at(chars[at..], missing) {
      (gone, rest) = (chars[at..at + mend.removed], chars[at + mend.removed..])
      if letter_count(mend.inserted) - letter_count(gone) != letters_short { continue }
      mended = Reply(text_of(chars[..at] + mend.inserted + rest))
      if mended.bare == answer and found.all(each => each.key != mended.key) { found.push(mended) }
    }
  }

  found
}

fn mends_at(rest: [Char], missing: [Char]) -> List<Mend> {
  var mends = missing.map(char => Mend { removed: 0, inserted: [char] })
  if rest.size >= 1 {
    mends.append(missing.map(char => Mend { removed: 1, inserted: [char] }))
    mends.push(Mend { removed: 1, inserted: [] })
  }

  if rest.size >= 2 {
    mends.push(Mend { removed: 2, inserted: [rest[1], rest[0]] })
  }

  mends
}

// Where a slip can be, counted in letters from the start of the reply.
data Stretch { first: Int, last: Int }

// All the letters before a slip have to match the answer's start, and all those after it the
// answer's end. So in a reply of this many `letters`, it can't begin after `last` or end before
// `first`. Only a reply that repeats itself, as `a a a` does, leaves much between the two.
fn suspect_stretch(letters: Int, bare: Str, answer: Str) -> Stretch {
  (given, wanted) = (unicode.nfd(bare).char_list(), unicode.nfd(answer).char_list())
  shared_start = wanted[..shared_size(given, wanted)]
  shared_end = wanted[wanted.size - shared_size(given.reversed(), wanted.reversed())..]
  Stretch { first: letters - letter_count(shared_end), last: letter_count(shared_start) }
}

// What tells one place in a stretch from another. `follows_space` is whether there's been a space
// since the last letter, however many marks ago, since tidying makes one space of all that's
// between two words.
data Surroundings {
  before: Text,
  after: Text,
  follows_space: Bool,
  letters_from_first: Int,
  letters_to_last: Int,
}

// Returns the places between `chars` at which to undo a slip. Trying them all would take too long
// in a long reply. Within a stretch that repeats itself, places with the same surroundings are
// alike, so only the first of them is tried.
fn suspect_places(chars: [Char], stretch: Stretch) -> List<Int> {
  var places = List<Int>(), seen = Set<Surroundings>()
  var letters_before = 0, follows_space = false
  for at in 0..=chars.size {
    if letters_before > stretch.last { break }

    ahead = chars[at..]
    if letters_before + letter_count(ahead.first_items(longest_slip)) >= stretch.first {
      surroundings = Surroundings {
        before: text_of(chars[..at].last_items(context_chars)),
        after: text_of(ahead.first_items(context_chars)),
        follows_space,
        letters_from_first: min(letters_before - stretch.first, edge_letters),
        letters_to_last: min(stretch.last - letters_before, edge_letters),
      }

      if seen.add(surroundings) { places.push(at) }
    }

    letters = letter_count(ahead.first_items(1))
    letters_before += letters
    follows_space = letters == 0 and (follows_space or ahead.first()?.is_space() == true)
  }

  places
}

// The characters that the reply may lack. One that's missing is at the first difference, or just
// after it if tidying dropped what came before it, as in `3,` for `3,5`. It may also be a part of
// one that's there, as ê is of ệ. One more on each side is tried, to be safe.
fn chars_near_difference(bare: Str, answer: Str) -> List<Char> {
  wanted = answer.char_list()
  at = shared_size(bare.char_list(), wanted)
  var found = List<Char>()
  for char in wanted[max(at - 1, 0)..].first_items(chars_at_difference) {
    var parts: List<Text> = [""]
    for part in unicode.nfd("{char}").chars { parts += parts.map(text => "{text}{part}") }
    for text in parts {
      if unicode.nfc(text).char_list() is [whole] { found.push_unique(whole) }
    }
  }

  found
}

// Counts what tidying never adds, drops or moves: all but spaces, accents and marks that don't
// count. A Korean syllable is counted by its parts.
fn letter_count(chars: [Char]) -> Int {
  unicode.nfd(text_of(chars)).char_list().count(char => {
    not (char.is_space()
      or spelling.is_mark(char)
      or unicode.is_default_ignorable(char)
      or unicode.category(char) is :nonspacing_mark | :spacing_mark)
  })
}

// How many characters the two have in common at their starts.
fn shared_size(one: [Char], another: [Char]) -> Size {
  var size: Size = 0
  while size < one.size and size < another.size and one[size] == another[size] { size += 1 }
  size
}

fn text_of(chars: [Char]) -> Text {
  var text = ""
  for char in chars { text.push_char(char) }
  text
}

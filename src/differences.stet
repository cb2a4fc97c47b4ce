// Finds the parts in which two texts differ, for highlighting.
import diff
import unicode
import ./spelling

pub data Piece { text: Text, differs: Bool }

// The parts of a text that are compared: where each one is, and the key that it's compared by.
data Compared<K> { places: List<Int>, keys: List<K> }

// Each returns the pieces of `one`, and then those of `another`.
pub fn by_letter(one: Str, another: Str) -> (List<Piece>, List<Piece>) {
  compare(letters_of(one), letters_of(another), every_part)
}

pub fn by_word(one: Str, another: Str) -> (List<Piece>, List<Piece>) {
  (left, right) = compare(unicode.words(one), unicode.words(another), every_part)
  (with_spaces(left), with_spaces(right))
}

// As `by_letter`, but what doesn't count in a reply is never a difference.
pub fn slips(one: Str, another: Str) -> (List<Piece>, List<Piece>) {
  compare(letters_of(one), letters_of(another), counted_letters)
}

// For texts that are the same without the marks that don't count. It's those marks that differ, or
// else the spaces beside them.
pub fn marks(one: Str, another: Str) -> (List<Piece>, List<Piece>) {
  (left, right) = compare(letters_of(one), letters_of(another), dropped_marks)
  has_difference = left.any(piece => piece.differs) or right.any(piece => piece.differs)
  if has_difference { (left, right) } else { by_letter(one, another) }
}

// Makes a piece of each part. Only those that `choose` picks can differ.
fn compare<K: Key>(
  one: [Str],
  another: [Str],
  choose: fn([Str]) -> Compared<K>,
) -> (List<Piece>, List<Piece>) {
  var left = one.map(text => Piece { text, differs: false })
  var right = another.map(text => Piece { text, differs: false })
  (in_left, in_right) = (choose(one), choose(another))
  for change in diff.items(in_left.keys, in_right.keys) {
    match change {
      :same(_, _) => {}
      :removed(at) => left[in_left.places[at]].differs = true
      :added(at) => right[in_right.places[at]].differs = true
    }
  }

  (left, right)
}

fn letters_of(text: Str) -> List<Str> { unicode.graphemes(text).list() }

fn every_part(parts: [Str]) -> Compared<Text> {
  Compared { places: every_place(parts), keys: parts.map(part => spelling.key(part)) }
}

fn every_place(parts: [Str]) -> List<Int> { List.filled_by(parts.size, at => at) }

fn counted_letters(letters: [Str]) -> Compared<Text> {
  places = counted_places(letters)
  keys = places.map(at => spelling.key(letters[at]))
  Compared { places, keys }
}

// A mark's key includes the number of counted letters before it. So it's only ever matched with one
// in the same part of the other text.
fn dropped_marks(letters: [Str]) -> Compared<(Int, Text)> {
  counted = Set.of(counted_places(letters))
  var found = Compared<(Int, Text)> { places: [], keys: [] }, before = 0
  for at, letter in letters {
    key = spelling.key(letter)
    if counted.has(at) {
      before += 1
    } else if not key.is_empty() {
      found.places.push(at)
      found.keys.push((before, key))
    }
  }

  found
}

// Where the letters are that are left once the marks are dropped and the spacing is evened out.
fn counted_places(letters: [Str]) -> List<Int> {
  chars = letters.map(letter => spelling.key(letter).chars.first() else ' ')
  var places = List<Int>(), space: Int? = none
  for at, char in chars {
    if char == ' ' {
      if not places.is_empty() { space = at }
    } else if not spelling.is_dropped(chars, at) {
      if space.take() is some(before) { places.push(before) }
      places.push(at)
    }
  }

  if places.is_empty() { every_place(letters) } else { places }
}

fn with_spaces(words: [Piece]) -> List<Piece> {
  var pieces = List<Piece>()
  for word in words {
    if not pieces.is_empty() { pieces.push(Piece { text: " ", differs: false }) }
    pieces.push(word)
  }

  pieces
}

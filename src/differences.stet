// Finds the parts in which two texts differ, for highlighting.
import diff
import unicode
import ./spelling

pub data Piece { text: Text, differs: Bool }

// Each returns the pieces of `one`, and then those of `another`.
pub fn by_letter(one: Str, another: Str) -> (List<Piece>, List<Piece>) {
  compare(unicode.graphemes(one).list(), unicode.graphemes(another).list())
}

pub fn by_word(one: Str, another: Str) -> (List<Piece>, List<Piece>) {
  (left, right) = compare(unicode.words(one), unicode.words(another))
  (with_spaces(left), with_spaces(right))
}

// As `by_letter`, but what doesn't count in a reply is never a difference.
pub fn slips(one: Str, another: Str) -> (List<Piece>, List<Piece>) {
  var left = unicode.graphemes(one).map(text => Piece { text, differs: false })
  var right = unicode.graphemes(another).map(text => Piece { text, differs: false })
  (left_places, right_places) = (counted_places(left), counted_places(right))
  (left_counted, right_counted) =
    compare(left_places.map(at => left[at].text[..]), right_places.map(at => right[at].text[..]))
  for index, at in left_places { left[at].differs = left_counted[index].differs }
  for index, at in right_places { right[at].differs = right_counted[index].differs }
  (left, right)
}

// For texts that are the same without the marks that don't count. It's those marks that differ, or
// else the spaces beside them.
pub fn marks(one: Str, another: Str) -> (List<Piece>, List<Piece>) {
  var left = unicode.graphemes(one).map(text => Piece { text, differs: false })
  var right = unicode.graphemes(another).map(text => Piece { text, differs: false })
  (left_marks, right_marks) = (dropped_marks(left), dropped_marks(right))
  changes = diff.items(left_marks.values(), right_marks.values())
  if changes.all(change => change is :same(_, _)) { return by_letter(one, another) }

  (left_places, right_places) = (left_marks.keys(), right_marks.keys())
  for change in changes {
    match change {
      :same(_, _) => {}
      :removed(at) => left[left_places[at]].differs = true
      :added(at) => right[right_places[at]].differs = true
    }
  }

  (left, right)
}

// Maps the place of each mark that's dropped to the number of counted letters before it, and its
// key. So a mark is only ever matched with one in the same part of the other text.
fn dropped_marks(letters: [Piece]) -> Map<Int, (Int, Text)> {
  counted = Set.of(counted_places(letters))
  var found = Map<Int, (Int, Text)>(), before = 0
  for at, letter in letters {
    spelled = spelling.key(letter.text)
    if counted.has(at) {
      before += 1
    } else if not spelled.is_empty() {
      found[at] = (before, spelled)
    }
  }

  found
}

// Where the letters are that are left once the marks are dropped and the spacing is evened out.
fn counted_places(letters: [Piece]) -> List<Int> {
  chars = letters.map(letter => spelling.key(letter.text).chars.first() else ' ')
  var places = List<Int>(), space: Int? = none
  for at, char in chars {
    if char == ' ' {
      if not places.is_empty() { space = at }
    } else if not spelling.is_dropped(chars, at) {
      if space.take() is some(before) { places.push(before) }
      places.push(at)
    }
  }

  if places.is_empty() { List.filled_by(letters.size, at => at) } else { places }
}

fn compare(one: [Str], another: [Str]) -> (List<Piece>, List<Piece>) {
  var left = one.map(text => Piece { text, differs: false })
  var right = another.map(text => Piece { text, differs: false })
  for change in diff.items(
    one.map(text => spelling.key(text)),
    another.map(text => spelling.key(text)),
  ) {
    match change {
      :same(_, _) => {}
      :removed(at) => left[at].differs = true
      :added(at) => right[at].differs = true
    }
  }

  (left, right)
}

fn with_spaces(words: [Piece]) -> List<Piece> {
  var pieces = List<Piece>()
  for word in words {
    if not pieces.is_empty() { pieces.push(Piece { text: " ", differs: false }) }
    pieces.push(word)
  }

  pieces
}

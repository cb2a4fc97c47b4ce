// Finds the parts in which two texts differ, for highlighting.
import diff
import unicode
import ./spelling

pub data Piece { text: Text, differs: Bool }

// Each returns the pieces of `one`, and then those of `another`.
pub fn by_letter(one: Str, another: Str) -> (List<Piece>, List<Piece>) {
  compare(unicode.graphemes(one).list(), unicode.graphemes(another).list())
}

pub fn by_word(one: Str, another: Str) -> (List<Piece>, List<Piece>) {
  (left, right) = compare(unicode.words(one), unicode.words(another))
  (with_spaces(left), with_spaces(right))
}

fn compare(one: [Str], another: [Str]) -> (List<Piece>, List<Piece>) {
  var left = one.map(text => Piece { text, differs: false })
  var right = another.map(text => Piece { text, differs: false })
  for change in diff.items(
    one.map(text => spelling.key(text)),
    another.map(text => spelling.key(text)),
  ) {
    match change {
      :same(_, _) => {}
      :removed(at) => left[at].differs = true
      :added(at) => right[at].differs = true
    }
  }

  (left, right)
}

fn with_spaces(words: [Piece]) -> List<Piece> {
  var pieces = List<Piece>()
  for word in words {
    if not pieces.is_empty() { pieces.push(Piece { text: " ", differs: false }) }
    pieces.push(word)
  }

  pieces
}

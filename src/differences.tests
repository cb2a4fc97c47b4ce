// Puts each piece that differs in brackets.
fn marked(sides: (List<Piece>, List<Piece>)) -> Text {
  [sides.0, sides.1]
    .map(
      pieces => pieces
        .map(piece => if piece.differs { "[{piece.text}]" } else { piece.text })
        .join("")
    )
    .join(" | ")
}

test "letters that differ are marked, and case isn't a difference" {
  expect marked(by_letter("Cansado", "casado")) == "Ca[n]sado | casado"
  expect marked(by_letter("affect", "effect")) == "[a]ffect | [e]ffect"
}

test "an accent is marked with its letter" {
  expect marked(by_letter("papa\u{301}", "papa")) == "pap[a\u{301}] | pap[a]"
}

test "prompts are compared a word at a time" {
  expect marked(by_word("to know a fact", "to know a person"))
    == "to know a [fact] | to know a [person]"
}

test "the pieces spell out each text" (one: Text, another: Text) {
  (left, right) = by_letter(one, another)
  expect left.map(piece => piece.text).join("") == one
  expect right.map(piece => piece.text).join("") == another
}

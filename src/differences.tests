// Puts each piece that differs in brackets.
fn marked(sides: (List<Piece>, List<Piece>)) -> Text {
  [sides.0, sides.1]
    .map(
      pieces => pieces
        .map(piece => if piece.differs { "[{piece.text}]" } else { piece.text })
        .join("")
    )
    .join(" | ")
}

test "letters that differ are marked, and case isn't a difference" {
  expect marked(by_letter("Cansado", "casado")) == "Ca[n]sado | casado"
  expect marked(by_letter("affect", "effect")) == "[a]ffect | [e]ffect"
}

test "an accent is marked with its letter" {
  expect marked(by_letter("papa\u{301}", "papa")) == "pap[a\u{301}] | pap[a]"
}

test "the marks and spaces that don't count in a reply aren't slips" {
  (reply, answer, expected) = each(
    ("como estas", "¿Cómo estás?", "c[o]mo est[a]s | ¿C[ó]mo est[á]s?"),
    ("sí,claro", "Sí, claro.", "sí,claro | Sí,[ ]claro."),
    ("¡ ca  va", "Ça va ?", "¡ [c]a  va | [Ç]a va ?"),
    ("...sa", "sé...", "...s[a] | s[é]..."),
    ("3.5.", "3,5", "3[.]5. | 3[,]5"),
    ("..!", "...", "..[!] | ..[.]"),
  )
  expect marked(slips(reply, answer)) == expected
}

test "texts that are the same without their marks differ in just those, or else in a space" {
  (reply, answer, expected) = each(
    (" ESTÁ  lejos.", "¿Está lejos?", " ESTÁ  lejos[.] | [¿]Está lejos[?]"),
    ("sí, claro!", "Sí, claro.", "sí, claro[!] | Sí, claro[.]"),
    ("sí", "¡Sí!", "sí | [¡]Sí[!]"),
    ("a...", "...a", "a[.][.][.] | [.][.][.]a"),
    ("no, sé bien", "No sé, bien", "no[,] sé bien | No sé[,] bien"),
    ("3,5.", "3,5 !", "3,5[.] | 3,5 [!]"),
    ("ça va?", "Ça va ?", "ça va? | Ça va[ ]?"),
  )
  expect marked(marks(reply, answer)) == expected
}

test "prompts are compared a word at a time" {
  expect marked(by_word("to know a fact", "to know a person"))
    == "to know a [fact] | to know a [person]"
}

test "the pieces spell out each text" (one: Text, another: Text) {
  (left, right) = each(by_letter(one, another), slips(one, another), marks(one, another))
  expect left.map(piece => piece.text).join("") == one
  expect right.map(piece => piece.text).join("") == another
}

fn sides(text: Str) -> List<(Text, Text)> {
  Deck.parse(text).cards.map((_, card) => (card.prompt, card.answer))
}

test "a line has a prompt and an answer, and a tab comes before an equals sign" {
  expect sides("dog = perro\n1 + 1 = ?\t2\na = b = c")
    == [("dog", "perro"), ("1 + 1 = ?", "2"), ("a", "b = c")]
}

test "comments, blank lines, CR LF and a byte-order mark are skipped" {
  expect sides("\u{feff}# Animals\r\n\r\n  dog  =  perro \r\n") == [("dog", "perro")]
}

test "a repeated card counts once, but cards may share a side" {
  expect sides("Dog = Perro\ndog = perro\ndog = can\nhound = can")
    == [("Dog", "Perro"), ("dog", "can"), ("hound", "can")]
}

test "a bad line is refused, with its number" {
  expect Deck.parse("dog = perro\n\ncat") fails Invalid.line(3, :no_separator)
  expect Deck.parse("dog\tperro\tnoun") fails Invalid.line(1, :extra_column)
  expect Deck.parse("\tperro") fails Invalid.line(1, :blank_prompt)
  expect Deck.parse("dog = \u{200b}") fails Invalid.line(1, :blank_answer)
}

test "a deck needs a card" { expect Deck.parse("# To do\n") fails Invalid.no_cards }

test "a line may end with CR alone" {
  expect sides("dog\tperro\rcat = gato\r") == [("dog", "perro"), ("cat", "gato")]
}

test "a comment is skipped where two files with byte-order marks were joined" {
  expect sides("\u{feff}dog = perro\n\u{feff}# English = Spanish\ncat = gato")
    == [("dog", "perro"), ("cat", "gato")]
}

table Ending | text: Str {
  lf         | "\n"
  cr_lf      | "\r\n"
  cr         | "\r"
}

// What can come before a line's text without showing.
table Lead      | text: Str {
  nothing       | ""
  spaces        | " \u{a0}"
  byte_order    | "\u{feff}"
  right_to_left | "\u{200f}"
  zero_width    | " \u{200b} "
}

type Content = card | tabbed_card | comment | blank

data Line { lead: Lead, content: Content, ending: Ending }

test "a deck has the cards and the line numbers that an editor shows" (lines: List<Line>) {
  var text = "first = card\n"
  var expected: List<CardId> = [CardId { prompt: "first", answer: "card" }]
  for at, line in lines {
    content = match line.content {
      :card => "prompt {at} = answer {at}"
      :tabbed_card => "prompt {at}\tanswer {at}"
      :comment => "# prompt = answer"
      :blank => " "  // With nothing between them, a CR and an LF would be one ending.
    }

    text.add("{line.lead.text}{content}{line.ending.text}")
    if line.content is :card | :tabbed_card {
      expected.push(CardId { prompt: "prompt {at}", answer: "answer {at}" })
    }
  }

  expect Deck.parse(text).cards.keys() == expected
  expect Deck.parse("{text}no answer") fails Invalid.line(lines.size + 2, :no_separator)
}

test "tabs before an equals sign and a space only line the cards up" {
  expect sides("dog\t= perro") == [("dog", "perro")]
  expect sides("dog\t= perro\ncat\t\t= gato\n2 + 2 =\t4\nequals sign\t=")
    == [("dog", "perro"), ("cat", "gato"), ("2 + 2 =", "4"), ("equals sign", "=")]
}

test "a space between the tab and the equals sign makes that a part of the answer" {
  expect sides("dog\t = perro\n1 + 1 = ?\t\t= dos") == [("dog", "= perro"), ("1 + 1 = ?", "dos")]
}

type Tabs = Int where 1 <= it <= 6

test "a card that's lined up has the sides that were written, whatever they hold" (tabs: Tabs) {
  prompt = each("dog", "2 + 2 =", "1 + 1 = ?", "=")
  answer = each("perro", "=", "=>", "a = b")
  spaces = each("", "  ")
  expect sides("{prompt}{spaces}{"\t".repeat(tabs)}= {spaces}{answer}") == [(prompt, answer)]
  expect sides("{prompt}{spaces}\t{spaces}{answer}") == [(prompt, answer)]
}

test "lining up doesn't let a bad line through" (tabs: Tabs) {
  gap = "\t".repeat(tabs)
  expect Deck.parse("dog{gap}= perro\tnoun") fails Invalid.line(1, :extra_column)
  expect Deck.parse("noun\tdog{gap}= perro") fails Invalid.line(1, :extra_column)
  expect Deck.parse("dog{gap}\t=perro") fails Invalid.line(1, :extra_column)
  expect Deck.parse("{gap}= perro") fails Invalid.line(1, :blank_prompt)
  expect Deck.parse("dog{gap}= ") fails Invalid.line(1, :blank_answer)
}

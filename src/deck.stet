// Cards, and the file that they're written in.
import unicode
import ./spelling

// What a card is known by: the spelling keys of its two sides. So it keeps its history when it
// moves to another line or file.
pub data CardId { prompt: Text, answer: Text }

// An id that was saved may have a shape of apostrophe that keys no longer keep.
pub fn CardId.updated(self) -> CardId {
  CardId {
    prompt: spelling.with_plain_apostrophes(@prompt),
    answer: spelling.with_plain_apostrophes(@answer),
  }
}

// `prompt` and `answer` are as the deck's author wrote them. Replies are compared with
// `bare_answer`.
pub data Card { id: CardId, prompt: Text, answer: Text, bare_answer: Text }

pub fn Card.new(prompt: Str, answer: Str) -> Card {
  id = CardId { prompt: spelling.key(prompt), answer: spelling.key(answer) }
  bare_answer = spelling.without_marks(id.answer)
  Card { id, prompt, answer, bare_answer }
}

pub data Pair { first: Card, second: Card }

pub fn Pair.has(self, card: CardId) -> Bool { @first.id == card or @second.id == card }

// The cards are in the file's order.
pub type Deck { pub readonly cards: Map<CardId, Card> }
  // Each card is filed under its own id, which is how its two sides are spelled.
  claim every id, card in @cards {
    card.id == id
      and id.prompt == spelling.key(card.prompt)
      and id.answer == spelling.key(card.answer)
  }
  claim every id, card in @cards { card.bare_answer == spelling.without_marks(id.answer) }
  claim every _, card in @cards { not card.bare_answer.is_empty() }

// Returns none unless the deck has both cards.
pub fn Deck.pair(self, first: CardId, second: CardId) -> Pair? {
  Pair { first: try @cards.get(first), second: try @cards.get(second) }
}

// The answers of the other cards that have this card's prompt.
pub fn Deck.other_answers(self, asked: CardId) -> List<Text> {
  @cards.filter_map((id, card) => if id.prompt == asked.prompt and id != asked {
    card.answer
  } else {
    none
  })
}

// A card with this card's prompt whose answer is `bare` without its marks: this one, if it will do.
pub fn Deck.card_accepting(self, asked: Card, bare: Str) -> Card? {
  if asked.bare_answer == bare { return asked }
  @cards
    .filter_map((id, card) => if id.prompt == asked.id.prompt and card.bare_answer == bare {
      card
    } else {
      none
    })
    .first()
}

pub table Problem | message: LogLine {
  no_separator    | "expected a prompt and an answer, with a tab or ` = ` between them"
  extra_column    | "there's more than one tab"
  blank_prompt    | "the prompt is blank"
  blank_answer    | "the answer is blank"
}

pub type Invalid = line(number: Int, problem: Problem) | no_cards

pub Invalid is Shown {
  fn text(self) -> LogLine {
    match self {
      :line(number, problem) => "line {number}: {problem.message}"
      :no_cards => "it has no cards"
    }
  }
}

// Tabs before `= ` only line the cards up, so together they split a line as one tab does.
fn without_alignment(line: Str) -> Text {
  (prompt, some(answer)) = line.cut_text("\t= ") else return line
  "{prompt.trim_end()}\t{answer}"
}

fn parse_card(written: Str) -> Card {
  line = without_alignment(written)
  if line.count("\t") > 1 { fail Problem.extra_column }
  separator: Str = if line.has('\t') { "\t" } else { " = " }
  (prompt, some(answer)) = line.cut_text(separator) else fail Problem.no_separator
  card = Card(unicode.trim(prompt), unicode.trim(answer))
  if card.id.prompt.is_empty() { fail Problem.blank_prompt }
  if card.id.answer.is_empty() { fail Problem.blank_answer }
  card
}

pub fn Deck.parse(text: Str) -> Deck {
  var cards = Map<CardId, Card>()
  for index, line in text.replace("\r\n", "\n").replace("\r", "\n").lines() {
    visible = spelling.key(line)
    if visible.is_empty() or visible.starts_with("#") { continue }
    card = parse_card(line) catch problem { fail Invalid.line(index + 1, problem) }
    if not cards.has(card.id) { cards[card.id] = card }
  }

  if cards.is_empty() { fail Invalid.no_cards }
  Deck { cards }
}

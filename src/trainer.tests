import ./fixtures { day, sample_deck }

fn sitting(cards: Str = sample_deck) -> Trainer { Trainer(Deck.parse(cards), Progress(), day(0)) }

// The same learner, starting again on another day.
fn Trainer.on_day(self, today: Int) -> Trainer { Trainer(@deck, @progress, day(today)) }

// Submits a reply, and goes on past the feedback.
fn Trainer.reply(edit self, reply: Str, today: Int = 0) -> Outcome {
  @submit(Reply(reply), day(today))
  :answered(_, outcome) = copy @stage else panic("there's no feedback")
  @advance(day(today))
  outcome
}

// Gets all that's left right, and returns the answers in the order that they were asked for. A
// comparison is in brackets.
fn Trainer.finish(edit self, today: Int = 0) -> Text {
  var seen = List<Text>()
  loop {
    match copy @stage {
      :asking(question) => {
        expect @reply(question.card.answer, today) is :right(_, _)
        seen.push(question.card.answer)
      }
      :comparing(pair) => {
        @advance(day(today))
        seen.push("[{pair.first.answer} {pair.second.answer}]")
      }
      :introducing(_) => panic("it wasn't asked to teach")
      :finished => return seen.join(" ")
      :in_doubt(_) | :answered(_, _) => panic("a reply is still on the screen")
    }
  }
}

test "new cards come in the deck's order, and then not until they're due" {
  var trainer = sitting()
  expect trainer.questions_left() == 7
  expect trainer.finish() == "perro gato ser estar pero coche carro"
  expect trainer.on_day(0).stage is :finished
  expect trainer.on_day(1).questions_left() == 7
}

test "the most overdue review comes first, and new cards last" {
  var progress = Progress()
  _ = progress.record_success(Card("cat", "gato").id, day(1))
  _ = progress.record_success(Card("but", "pero").id, day(0))
  var trainer = Trainer(Deck.parse("dog = perro\ncat = gato\nbut = pero"), progress, day(5))
  expect trainer.finish(5) == "pero gato perro"
}

test "a missed card comes back after three others" {
  var trainer = sitting()
  expect trainer.reply(each("lobo", "")) == :wrong
  expect trainer.finish() == "gato ser estar perro pero coche carro"
}

test "a typo costs nothing, and the card is asked again" {
  var trainer = sitting("cat = gato")
  _ = trainer.finish()
  trainer = trainer.on_day(1)
  before = copy trainer.progress
  expect trainer.reply("gaot", 1) == :typo(:near_own_answer) and trainer.progress == before
  expect trainer.finish(1) == "gato"
  expect trainer.on_day(3).stage is :finished
}

test "either answer settles a card whose prompt is shared" {
  var trainer = sitting("car = coche\ncar = carro")
  expect trainer.reply(" CARRO ") is :right(_, _) and trainer.reply("carro") is :right(_, _)
  expect trainer.stage is :finished
}

test "a sitting that's left open picks up the next day's reviews" {
  var trainer = sitting("cat = gato")
  _ = trainer.finish()
  trainer.advance(day(1))
  expect trainer.finish(1) == "gato"
}

// Lists each open confusion by the prompts of its cards.
fn Trainer.links(self) -> List<Text> {
  @progress.confusions.map(link => "{link.first.card.prompt}/{link.second.card.prompt}")
}

test "another card's answer links the two cards" {
  var trainer = sitting()
  expect trainer.reply("Gato") == :mix_up(Card("cat", "gato"))
  expect trainer.links() == ["dog/cat"]
}

test "a typo that spells another card's answer makes a link only if the learner says so" {
  was_typo = each(true, false)
  var trainer = sitting()
  trainer.submit(Reply("pero"), day(0))
  expect trainer.stage is :in_doubt(_) and trainer.progress == Progress()

  trainer.resolve_doubt(was_typo, day(0))
  expect trainer.links() == if was_typo { [] } else { ["dog/but"] }
}

test "an answer that several cards have links just one: a linked one, or else a familiar one" {
  cards = Deck.parse("seat = asiento\nshoal = banco\nbank = banco\nbench = banco")
  var progress = Progress()
  _ = progress.record_success(Card("bank", "banco").id, day(0))
  var trainer = Trainer(cards, progress, day(0))
  question = Question { card: Card("seat", "asiento") }
  expect likeliest_source(cards, progress, question, Reply("banco")).prompt == "bank"

  trainer.progress.record_mix_up(Card("seat", "asiento").id, Card("bench", "banco").id, day(0))
  _ = trainer.reply("banco")
  expect trainer.links() == ["seat/bench"]
}

test "mixing a pair up in its own round keeps it open, though a third card has that answer too" {
  // Each of the first two is mixed up with the third, and then all are answered right.
  var trainer = sitting("shoal = banco\nbench = banco\nseat = asiento")
  _ = trainer.reply("asiento")
  trainer.advance(day(0))
  _ = trainer.reply("banco")
  _ = trainer.reply("asiento")
  _ = trainer.reply("asiento")
  _ = trainer.finish()
  expect trainer.links() == ["shoal/seat", "bench/seat"]

  // The next day, the first round is passed but for seat, which is asked again beside bench.
  trainer = trainer.on_day(1)
  _ = trainer.reply("banco", 1)
  _ = trainer.reply("", 1)
  trainer.advance(day(1))
  _ = trainer.reply("banco", 1)
  expect trainer.stage is :asking(Question { card, round: some(pair) })
    and card.prompt == "seat"
    and pair.first.prompt == "bench"

  _ = trainer.reply("banco", 1)
  _ = trainer.finish(1)
  expect trainer.links() == ["shoal/seat", "seat/bench"]
  expect trainer.progress.confusions.map(link => link.times) == [1, 2]
}

const pets = "dog = perro\nfish = pez\ncat = gato"

test "a contrast round follows a mix-up, and stands in for both cards' reviews" {
  var trainer = sitting(pets)
  _ = trainer.reply("gato")
  var restarted = trainer.on_day(0)
  expect restarted.finish() == "[perro gato] perro gato pez"
  expect trainer.finish() == "[perro gato] perro gato pez"
  expect trainer.links() == ["dog/cat"] and trainer.on_day(0).stage is :finished
}

test "on later days the pair is asked before it's shown, and the second closes the confusion" {
  var trainer = sitting(pets)
  _ = trainer.reply("gato")
  _ = trainer.finish()

  trainer = trainer.on_day(1)
  expect trainer.finish(1) == "perro gato [perro gato] pez"

  trainer = trainer.on_day(2)
  expect trainer.reply("perro", 2) == :right([], none)
  expect trainer.reply("gato", 2)
    == :right([Pair { first: Card("dog", "perro"), second: Card("cat", "gato") }], none)
  expect trainer.finish(2) == "[perro gato]" and trainer.links().is_empty()
}

test "a mix-up within a round starts the round again, once" {
  var trainer = sitting(pets)
  _ = trainer.reply("gato")
  trainer.advance(day(0))
  _ = trainer.reply("gato")
  expect trainer.finish() == "[perro gato] perro gato pez"
}

test "a confusion waits while one of its cards is out of the deck" {
  var trainer = sitting(pets)
  _ = trainer.reply("gato")
  var without_cat = Trainer(Deck.parse("dog = perro"), trainer.progress, day(0))
  expect without_cat.finish() == "perro" and without_cat.links() == ["dog/cat"]
}

type Word = perro | pero | gato | minino | prero | lobo
type Move = know_it | say(Word) | admit_mix_up(Word) | restart | next_day

// What the spec makes of a reply to a card of the deck below, worked out by hand.
table expected_kind(prompt: Str, reply: Word) -> Str {
  "dog"          | :perro           => "right"
  "but"          | :pero            => "right"
  "cat"          | :gato or :minino => "right"
  "dog" or "but" | :perro or :pero  => "doubt"
  "dog" or "but" | :prero           => "typo"
  _              | :prero or :lobo  => "wrong"
  _              | _                => "mix-up"
}

// `earned` has, for each tangled pair of answers, each (answer, day) that's been earned since its
// latest mix-up. `spent` has each that no longer can be.
data Model { earned: Map<List<Text>, Set<(Text, Int)>> = Map(), spent: Set<(Text, Int)> = Set() }

fn answer_in_both(
  edit trainer: Trainer,
  edit model: Model,
  card: Card,
  word: Word,
  admits: Bool,
  today: Int,
) {
  kind = expected_kind(card.prompt, word)
  trainer.submit(Reply(word.name), day(today))
  expect (trainer.stage is :in_doubt(_)) == (kind == "doubt")
  if kind == "doubt" { trainer.resolve_doubt(not admits, day(today)) }

  if kind == "mix-up" or (kind == "doubt" and admits) {
    pair: List<Text> = [card.answer, word.name]
    model.earned[pair.sorted()] = Set()
    for answer in pair { model.spent.add((answer, today)) }
  } else if word.name == card.answer and not model.spent.has((card.answer, today)) {
    for pair in model.earned.keys() { model.earned[pair].add((card.answer, today)) }
    model.earned.retain(
      (pair, successes) => pair.any(answer => successes.count(each => each.0 == answer) < 2)
    )
  }

  if kind is "right" | "wrong" { model.spent.add((card.answer, today)) }
}

test "the open confusions are those of a plain model, and every sitting can be finished" (
  moves: List<Move>,
) {
  var trainer = sitting("dog = perro\nbut = pero\ncat = gato\ncat = minino")
  var model = Model {}
  var today = 0
  for move in moves.first_items(80) {
    while trainer.stage is :answered(_, _) | :comparing(_) { trainer.advance(day(today)) }
    if move is :next_day { today += 1 }
    if move is :next_day | :restart { trainer = trainer.on_day(today) }
    :asking(Question { card, .. }) = copy trainer.stage else continue

    word = match move {
      :know_it => Word.from_name(card.answer) else panic("each answer is a Word")
      :say(said) | :admit_mix_up(said) => said
      :restart | :next_day => continue
    }

    answer_in_both(edit trainer, edit model, card, word, move is :admit_mix_up(_), today)
    open = trainer.progress.confusions.map(
      link => [link.first.card.answer, link.second.card.answer].sorted()
    )
    expect open.sorted() == model.earned.keys().sorted()
  }

  // Two new days of right answers untangle everything.
  for later in [today + 1, today + 2] {
    trainer = trainer.on_day(later)
    _ = trainer.finish(later)
  }

  expect trainer.links().is_empty()
}

import ./fixtures { day, sample_deck }

fn sitting(cards: Str = sample_deck) -> Trainer { Trainer(Deck.parse(cards), Progress(), day(0)) }

// The same learner, starting again on another day.
fn Trainer.on_day(self, today: Int) -> Trainer { Trainer(@deck, @progress, day(today)) }

// Submits a reply, and goes on past the feedback.
fn Trainer.reply(edit self, reply: Str, today: Int = 0) -> Outcome {
  @submit(reply, day(today))
  :answered(_, outcome) = copy @stage else panic("there's no feedback")
  @advance(day(today))
  outcome
}

// Gets all that's left right, and returns the answers in the order that they were asked for. A
// comparison is in brackets.
fn Trainer.finish(edit self, today: Int = 0) -> Text {
  var seen = List<Text>()
  loop {
    match copy @stage {
      :asking(question) => {
        expect @reply(question.card.answer, today) is :right(_)
        seen.push(question.card.answer)
      }
      :comparing(pair) => {
        @advance(day(today))
        seen.push("[{pair.first.answer} {pair.second.answer}]")
      }
      :finished => return seen.join(" ")
      :in_doubt(_, _) | :answered(_, _) => panic("a reply is still on the screen")
    }
  }
}

test "new cards come in the deck's order, and then not until they're due" {
  var trainer = sitting()
  expect trainer.questions_left() == 7
  expect trainer.finish() == "perro gato ser estar pero coche carro"
  expect trainer.on_day(0).stage is :finished
  expect trainer.on_day(1).questions_left() == 7
}

test "the most overdue review comes first, and new cards last" {
  var progress = Progress()
  _ = progress.record_success(Card("cat", "gato").id, day(1))
  _ = progress.record_success(Card("but", "pero").id, day(0))
  var trainer = Trainer(Deck.parse("dog = perro\ncat = gato\nbut = pero"), progress, day(5))
  expect trainer.finish(5) == "pero gato perro"
}

test "a missed card comes back after three others" {
  var trainer = sitting()
  expect trainer.reply(each("lobo", "")) == :wrong
  expect trainer.finish() == "gato ser estar perro pero coche carro"
}

test "a typo costs nothing, and the card is asked again" {
  var trainer = sitting("cat = gato")
  _ = trainer.finish()
  trainer = trainer.on_day(1)
  before = copy trainer.progress
  expect trainer.reply("gaot", 1) == :typo and trainer.progress == before
  expect trainer.finish(1) == "gato"
  expect trainer.on_day(3).stage is :finished
}

test "either answer settles a card whose prompt is shared" {
  var trainer = sitting("car = coche\ncar = carro")
  expect trainer.reply(" CARRO ") is :right(_) and trainer.reply("carro") is :right(_)
  expect trainer.stage is :finished
}

test "a sitting that's left open picks up the next day's reviews" {
  var trainer = sitting("cat = gato")
  _ = trainer.finish()
  trainer.advance(day(1))
  expect trainer.finish(1) == "gato"
}

// Lists each open confusion by the prompts of its cards.
fn Trainer.links(self) -> List<Text> {
  @progress.confusions.map(link => "{link.first.card.prompt}/{link.second.card.prompt}")
}

test "another card's answer links the two cards" {
  var trainer = sitting()
  expect trainer.reply("Gato") == :mix_up(Card("cat", "gato"))
  expect trainer.links() == ["dog/cat"]
}

test "a typo that spells another card's answer makes a link only if the learner says so" {
  was_typo = each(true, false)
  var trainer = sitting()
  trainer.submit("pero", day(0))
  expect trainer.stage is :in_doubt(_, _) and trainer.progress == Progress()

  trainer.resolve_doubt(was_typo, day(0))
  expect trainer.links() == if was_typo { [] } else { ["dog/but"] }
}

test "an answer that several cards have links just one: a linked one, or else a familiar one" {
  cards = Deck.parse("seat = asiento\nshoal = banco\nbank = banco\nbench = banco")
  var progress = Progress()
  _ = progress.record_success(Card("bank", "banco").id, day(0))
  var trainer = Trainer(cards, progress, day(0))
  expect trainer.likeliest_source(Card("seat", "asiento").id, "banco").prompt == "bank"

  trainer.progress.record_mix_up(Card("seat", "asiento").id, Card("bench", "banco").id, day(0))
  _ = trainer.reply("banco")
  expect trainer.links() == ["seat/bench"]
}

const pets = "dog = perro\nfish = pez\ncat = gato"

test "a contrast round follows a mix-up, and stands in for both cards' reviews" {
  var trainer = sitting(pets)
  _ = trainer.reply("gato")
  var restarted = trainer.on_day(0)
  expect restarted.finish() == "[perro gato] perro gato pez"
  expect trainer.finish() == "[perro gato] perro gato pez"
  expect trainer.links() == ["dog/cat"] and trainer.on_day(0).stage is :finished
}

test "on a later day the pair is asked before it's shown, and that closes the confusion" {
  var trainer = sitting(pets)
  _ = trainer.reply("gato")
  _ = trainer.finish()

  trainer = trainer.on_day(1)
  expect trainer.reply("perro", 1) == :right([])
  expect trainer.reply("gato", 1)
    == :right([Pair { first: Card("dog", "perro"), second: Card("cat", "gato") }])
  expect trainer.finish(1) == "[perro gato] pez" and trainer.links().is_empty()
}

test "a mix-up within a round starts the round again, once" {
  var trainer = sitting(pets)
  _ = trainer.reply("gato")
  trainer.advance(day(0))
  _ = trainer.reply("gato")
  expect trainer.finish() == "[perro gato] perro gato pez"
}

test "a confusion waits while one of its cards is out of the deck" {
  var trainer = sitting(pets)
  _ = trainer.reply("gato")
  var without_cat = Trainer(Deck.parse("dog = perro"), trainer.progress, day(0))
  expect without_cat.finish() == "perro" and without_cat.links() == ["dog/cat"]
}

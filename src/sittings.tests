// Runs generated decks and sittings through the trainer and the plain model in learner.tests.
import json
import random
import ./deck { CardId, Deck, Pair }
import ./fixtures { day }
import ./learner { Flashcard, Kind, Learner, Step, Word }
import ./pace { Pace }
import ./progress { Progress }
import ./reply { Reply }
import ./schedule { Schedule }
import ./trainer { Trainer }

// Travel can take the date back by a day, and mending a wrong clock by more.
table Jump     | days: Int {
  next_day     | 1
  two_days     | 2
  a_week       | 7
  day_before   | -1
  clock_mended | -2
}

type Limit = Int where 0 <= it <= 8

// `is_admitted` is what the learner says if asked whether it was a mix-up.
type Move =
  | know_it
  | say(Word, is_admitted: Bool)
  | say_and_quit(Word)
  | set_aside_after(Word?)
  | bring_back(choice: u8)
  | know_them_all
  | use_shared_answers
  | restart
  | set_pace(Limit, teaches: Bool)
  | come_back(Jump)
  | leave_open(Jump)
  | add_or_remove(Flashcard)

type Both { trainer: Trainer, model: Learner }

fn id(card: Flashcard) -> CardId {
  CardId { prompt: card.prompt.name, answer: card.answer.text }
}

fn ids(cards: [Flashcard]) -> List<CardId> { cards.map(card => id(card)) }

fn pair_ids(pair: Pair?) -> List<CardId> {
  if pair is some(both) { [both.first.id, both.second.id] } else { [] }
}

// The progress goes through its saved form, as it does between two runs of the program.
fn Both.new(take model: Learner, progress: Progress) -> Both {
  cards = Deck.parse(model.deck.map(card => card.line()).join("\n"))
  loaded = Progress.from_saved(json.encode(progress))
  model.begin_sitting()
  pace = Pace { daily_limit: model.daily_limit, teaches: model.teaches }
  Both { trainer: Trainer(cards, loaded, day(model.today), pace), model }
}

fn Both.expect_same_progress(self) {
  progress = @trainer.progress
  expect progress.schedules.size == @model.spacing.size
  for card, spacing in @model.spacing {
    expect progress.schedules.get(id(card))
      == Schedule { reviewed: day(spacing.reviewed), gap: spacing.gap }
  }

  expect progress.aside == Set.of(ids(@model.aside.keys()))
  expect progress.met_on.size == @model.met_on.size
  for card, date in @model.met_on { expect progress.met_on[id(card)] == day(date) }

  expect progress.confusions.size == @model.links.size
  for at, link in @model.links {
    found = progress.confusions[at]
    for place, side in [found.first, found.second] {
      expect side.card == id(link.cards[place])
      expect side.earned_on == link.earned_on[place].map(n => day(n))
    }

    expect found.mixed_up_on == day(link.mixed_up_on) and found.times == link.times
  }
}

fn Both.expect_same_screen(self) {
  expect @trainer.questions_left() == @model.steps.count(step => step.asked is not none)
  step = @model.steps.first() else {
    expect @trainer.stage is :finished
    return
  }

  if step.asked is some(card) {
    expect @trainer.stage is :asking(question)
      and question.card.id == id(card)
      and pair_ids(question.round) == ids(step.round)
  } else if step.introduced is some(card) {
    expect @trainer.stage is :introducing(shown) and shown.id == id(card)
  } else {
    expect @trainer.stage is :comparing(pair) and pair_ids(pair) == ids(step.round)
  }
}

fn Both.answer(edit self, step: Step, asked: Flashcard, reply: Word, is_admitted: Bool) {
  var kind = @model.kind_of(asked, reply)
  @trainer.submit(Reply(reply.text), day(@model.today))
  expect (@trainer.stage is :in_doubt(_)) == (kind is :doubt)
  if kind is :doubt {
    @expect_same_progress()
    @trainer.resolve_doubt(not is_admitted, day(@model.today))
    kind = if is_admitted { Kind.mix_up } else { Kind.typo }
  }

  :answered(_, outcome) = copy @trainer.stage else panic("there's no feedback")
  match kind {
    :right => {
      earns_day = @model.earns_day(asked, reply)
      untangled =
        @model.succeed(asked, reply).filter(cards => cards.all(card => @model.deck.has(card)))
      expect outcome is :right(pairs, no_day)
        and (no_day is none) == earns_day
        and pairs.map(pair => pair_ids(pair)) == untangled.map(cards => ids(cards))
    }
    :typo => {
      @model.ask_again(step)
      expect outcome is :typo(_)
    }
    :wrong => {
      @model.miss(asked)
      @model.ask_again(step)
      expect outcome is :wrong
    }
    :mix_up => {
      @model.mix_up(asked, step.round, reply)
      expect outcome is :mix_up(other) and other.id == id(@model.steps[0].round[1])
    }
    :doubt => panic("the doubt was resolved")
  }
}

// Goes past what's on the screen. If that's a question and there's no `reply`, it's answered right.
fn Both.take_step(
  edit self,
  reply: Word? = none,
  is_admitted: Bool = false,
  sets_aside: Bool = false,
) {
  step = if @model.steps.is_empty() { Step { asked: none } } else { @model.steps.remove(0) }
  if step.asked is some(card) { @answer(step, card, reply else card.answer, is_admitted) }

  if sets_aside and (step.asked else step.introduced) is some(card) {
    @model.set_aside(card, step)
    @trainer.set_aside(day(@model.today))
  } else if step.introduced is some(card) {
    @model.introduce(card)
    @trainer.meet(day(@model.today))
  } else {
    @trainer.advance(day(@model.today))
  }

  @model.apply_limit()
  if @model.steps.is_empty() { @model.begin_sitting() }
  @expect_same_progress()
  @expect_same_screen()
}

fn Both.restart(edit self) {
  self = Both(@model, @trainer.progress)
  @expect_same_progress()
  @expect_same_screen()
}

// If the reply is a look-alike, it's never called a typo or a mix-up.
fn Both.say_and_quit(edit self, reply: Word) {
  if @model.steps.first() is some(Step { asked: some(card), .. })
      and @model.kind_of(card, reply) is :doubt {
    @trainer.submit(Reply(reply.text), day(@model.today))
    @model.lose_chance(card)
  } else {
    @take_step(reply)
  }

  @restart()
}

fn Both.bring_back(edit self, choice: Size) {
  cards = @model.deck.filter(card => @model.aside.has(card))
  if cards.is_empty() { return }

  card = cards[choice % cards.size]
  @model.bring_back(card)
  @trainer.bring_back(id(card), day(@model.today))
  if @trainer.stage is :finished { @trainer.advance(day(@model.today)) }
  @expect_same_progress()
  @expect_same_screen()
}

fn Both.make(edit self, move: Move) {
  match move {
    :know_it => @take_step()
    :say(word, is_admitted) => @take_step(word, is_admitted)
    :know_them_all => while not @model.steps.is_empty() { @take_step() }
    :say_and_quit(word) => @say_and_quit(word)
    :set_aside_after(reply) => @take_step(reply, is_admitted: true, sets_aside: true)
    :bring_back(choice) => @bring_back(choice)
    :use_shared_answers => while not @model.steps.is_empty() {
      @take_step(
        @model.deck.last_where(card => card.prompt == @model.steps[0].asked?.prompt)?.answer
      )
    }
    :restart => @restart()
    :set_pace(limit, teaches) => {
      (@model.daily_limit, @model.teaches) = (limit, teaches)
      @restart()
    }
    :come_back(jump) => {
      @model.today += jump.days
      @restart()
    }
    :leave_open(jump) => @model.today += jump.days
    :add_or_remove(card) => {
      if @model.deck != [card] and @model.deck.find(card) is some(at) {
        _ = @model.deck.remove(at)
      } else {
        @model.deck.push_unique(card)
      }

      @restart()
    }
  }
}

fn compare(cards: [Flashcard], moves: [Move]) {
  var both = Both(Learner { deck: Set.of(cards).keys() }, Progress())
  both.expect_same_screen()
  var latest = 0
  for move in moves {
    both.make(move)
    latest = max(latest, both.model.today)
  }

  // Whatever has happened, two new days of right answers untangle all the deck's cards.
  both.model.today = latest
  for _ in 0..both.model.deck.size { both.bring_back(0) }
  for _ in 0..2 {
    both.make(:come_back(:next_day))
    both.make(:know_them_all)
  }

  deck = both.trainer.deck
  expect both.trainer.progress.confusions.all(
    link => deck.pair(link.first.card, link.second.card) is none
  )
}

type Cards = List<Flashcard> where 1 <= it.size <= 8
type Moves = List<Move> where it.size <= 60

test "a sitting asks, spaces and links as a plain model does" (cards: Cards, moves: Moves) {
  compare(cards, moves)
}

fn pick<T: Copy>(edit rng: random.Rng, choices: [T]) -> T { choices[rng.below(choices.size)] }

// Generated lists are mostly short, and some rules only show after weeks of mostly right answers.
test "a long course of sittings asks, spaces and links as the model does" (seed: u64) {
  var rng = random.new(seed), cards = List<Flashcard>(), moves = List<Move>()
  for _ in 0..6 + rng.below(5) {
    cards.push(Flashcard {
      prompt: pick(edit rng, learner.Prompt.all),
      answer: pick(edit rng, Word.all),
    })
  }

  moves.push(:set_pace(rng.below(9), rng.below(2) == 0))
  for _ in 0..120 {
    moves.push(match rng.below(30) {
      0..=4 => :know_it
      5..=9 => :say(pick(edit rng, Word.all), rng.below(2) == 0)
      10..=12 => :know_them_all
      13..=16 => :come_back(pick(edit rng, Jump.all))
      17 => :leave_open(pick(edit rng, Jump.all))
      18 => :restart
      19..=20 => :say_and_quit(pick(edit rng, Word.all))
      21 => :use_shared_answers
      22..=23 => :set_pace(rng.below(4), rng.below(2) == 0)
      24 => :set_aside_after(none)
      25 => :set_aside_after(pick(edit rng, Word.all))
      26..=28 => :bring_back(u8(rng.below(8)))
      else => :add_or_remove(pick(edit rng, cards))
    })
  }

  compare(cards, moves)
}

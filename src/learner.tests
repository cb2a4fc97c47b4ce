// A plain model of a learner's sittings, written from SPEC.md, README.md and NOTES.md. It must
// call none of the program's code, or one slip would change both.

pub type Prompt = dog | but | cat | of

// With so few words, a generated deck often has shared prompts, shared answers and look-alikes.
pub table Word | text: Str {
  perro        | "perro"
  pero         | "pero"
  prero        | "prero"
  eleve        | "eleve"
  accented     | "élève"
  de           | "de"
  se           | "se"
  gato         | "gato"
  shouted      | "¡perro!"
  trailing     | "pero ..."
  queried      | "¿se?"
  only_a_mark  | "?"
  a_gato       | "a gato"
}

// The word that's left once the marks are dropped.
table bare(word: Word) -> Word {
  :shouted  => :perro
  :trailing => :pero
  :queried  => :se
  else      => word
}

fn Flashcard.has_answer(self, reply: Word) -> Bool { bare(@answer) == bare(reply) }

// Worked out by hand, for bare words.
table is_near(one: Word, another: Word) -> Bool {
  :perro or :pero or :prero | :perro or :pero or :prero => true
  :eleve or :accented       | :eleve or :accented       => true
  :de or :se                | :de or :se                => true
  _                         | _                         => false
}

pub data Flashcard { prompt: Prompt, answer: Word }

pub fn Flashcard.line(self) -> Text { "{@prompt.name} = {@answer.text}" }

// Days are numbered as in the fixtures.
pub data Spacing { reviewed: Int, gap: Int }

// Each card has the days that it has earned since the latest mix-up. `accepted` has the card and
// day of each accepted reply since then.
pub data Link {
  cards: List<Flashcard>,
  earned_on: List<Set<Int>>,
  accepted: Set<(Flashcard, Int)> = Set(),
  mixed_up_on: Int,
  times: Int,
}

// `round` has a contrast round's two cards, and is empty for a review. A step with no card to ask
// shows the pair, or the card that's `introduced`.
pub data Step { asked: Flashcard?, round: List<Flashcard> = [], introduced: Flashcard? = none }

pub type Kind = right | typo | doubt | mix_up | wrong

// The first of `steps` is on the screen. `chances_gone` has the card and day of each reply that
// wasn't a typo, and of both sides of each mix-up.
pub data Learner {
  deck: List<Flashcard> = [],
  daily_limit: Int = 20,
  teaches: Bool = false,
  group: List<Flashcard> = [],
  today: Int = 0,
  spacing: Map<Flashcard, Spacing> = Map(),
  links: List<Link> = [],
  chances_gone: Set<(Flashcard, Int)> = Set(),
  met_on: Map<Flashcard, Int> = Map(),
  aside: Set<Flashcard> = Set(),
  steps: List<Step> = [],
}

fn Learner.meet(edit self, card: Flashcard) {
  if not @met_on.has(card) { @met_on[card] = @today }
}

fn Learner.is_due(self, card: Flashcard) -> Bool {
  if @aside.has(card) { return false }
  spacing = @spacing.get(card) else return true
  spacing.reviewed + spacing.gap <= @today or spacing.reviewed > @today + 1
}

fn round(cards: List<Flashcard>, is_shown_first: Bool) -> List<Step> {
  questions = cards.map(card => Step { asked: card, round: cards })
  shown = Step { asked: none, round: cards }
  if is_shown_first { [shown] + questions } else { questions + [shown] }
}

pub fn Learner.begin_sitting(edit self) {
  var steps = List<Step>()
  for link in @links {
    awaits_reply = [0, 1].any(
      at => link.earned_on[at].size < 2 and not link.accepted.has((link.cards[at], @today))
    )
    if awaits_reply and link.cards.all(card => @deck.has(card) and not @aside.has(card)) {
      steps.append(round(link.cards, is_shown_first: link.mixed_up_on == @today))
    }
  }

  due = @deck.filter(card => @is_due(card) and not steps.any(step => step.asked == card))
  reviews = due.filter(card => @met_on.has(card)).sorted_by(card => {
    spacing = @spacing.get(card) else return @met_on[card]
    spacing.reviewed + spacing.gap
  })

  new_cards = due.filter(card => not @met_on.has(card))
  steps.append(reviews.map(card => Step { asked: card }))
  if @teaches {
    steps.append(new_cards.map(card => Step { asked: none, introduced: card }))
  }

  @steps = steps + new_cards.map(card => Step { asked: card })
  @group = []
  @apply_limit()
}

// The deck's last new cards wait, until those that are left are within today's limit.
pub fn Learner.apply_limit(edit self, on_screen: Step = Step { asked: none }) {
  var count = @deck.count(card => @met_on.get(card) == @today)
  if @is_new(on_screen) { count += 1 }
  for card in @deck {
    if on_screen.is_about(card) { continue }
    if @met_on.has(card) or not @steps.has(Step { asked: card }) { continue }
    count += 1
    if count > @daily_limit {
      @steps.retain(step => step.asked != card and step.introduced != card)
    }
  }

  if @steps.all(step => step.introduced is none) { @group = [] }
}

fn Learner.is_new(self, step: Step) -> Bool {
  (step.asked else step.introduced) is some(card) and not @met_on.has(card)
}

// After five introductions, the other new cards wait for those five to be asked.
pub fn Learner.introduce(edit self, card: Flashcard) {
  @meet(card)
  @group.push(card)
  if @group.size == 5 {
    @steps = @steps.sorted_by(step => @is_new(step))
    @group = []
  }
}

fn Step.is_about(self, card: Flashcard) -> Bool {
  @asked == card or @introduced == card or @round.has(card)
}

// What a sitting would have if it began now.
pub fn Learner.new_sitting(self) -> List<Step> {
  var restarted = copy self
  restarted.begin_sitting()
  restarted.steps
}

fn Learner.join(edit self, steps: [Step]) {
  var at = 0
  while at < @steps.size and not @steps[at].round.is_empty() { at += 1 }
  for step in reverse steps { @steps.insert(at, step) }
}

// Today's first new card that isn't in the sitting joins it. Its introduction and its question each
// go among the others, in the deck's order.
fn Learner.take_new_card(edit self, on_screen: Step) {
  card = @new_sitting()
      .filter(step => @is_new(step) and not @steps.has(step))
      .filter_map(step => step.asked)
      .first_where(each => not on_screen.is_about(each))
    else return

  place = @deck.find(card) else panic("it's in the deck")
  later = @deck[place + 1..].filter(each => not @met_on.has(each) and not on_screen.is_about(each))
  var at = @steps.find_where(step => later.any(each => step.asked == each)) else @steps.size
  @steps.insert(at, Step { asked: card })
  if not @teaches { return }

  if on_screen.introduced is not none { at = 0 }
  for index, step in @steps {
    other = step.introduced else continue
    at = if later.has(other) { index } else { index + 1 }
    if later.has(other) { break }
  }

  @steps.insert(at, Step { asked: none, introduced: card })
}

// `shown` has just been taken from `steps`.
pub fn Learner.set_aside(edit self, card: Flashcard, shown: Step) {
  @aside.add(card)
  before = copy @steps
  @steps.retain(step => not step.is_about(card))
  lost_turns =
    before.filter_map(step => step.asked).filter(each => not @steps.any(step => step.asked == each))
  @join(@new_sitting().filter(step => lost_turns.any(each => step.asked == each)))
  if not @met_on.has(card) { @take_new_card(shown) }
}

fn Learner.catch_up(edit self, card: Flashcard) {
  due = @new_sitting().filter(step => step.is_about(card))
  @steps.retain(
    step => not due.any(each => each.asked is not none and step == Step { asked: each.asked })
  )
  @join(due)
}

pub fn Learner.bring_back(edit self, card: Flashcard) {
  _ = @aside.swap_remove(card)
  if @steps.is_empty() { return @begin_sitting() }

  on_screen = @steps.remove(0)
  if @met_on.has(card) {
    @catch_up(card)
  } else {
    @take_new_card(on_screen)
    @apply_limit(on_screen)
  }

  @steps.insert(0, on_screen)
}

pub fn Learner.kind_of(self, asked: Flashcard, reply: Word) -> Kind {
  accepted = @deck.filter(card => card.prompt == asked.prompt).map(card => bare(card.answer))
  if accepted.has(bare(reply)) {
    owners = @deck.filter(card => card.answer == reply).map(card => card.prompt)
    return if owners.is_empty() or owners.has(asked.prompt) { :right } else { :doubt }
  }

  near = accepted.filter(answer => is_near(bare(reply), answer))
  if @deck.any(card => card.has_answer(reply)) {
    // A space and then gato is correct, and this has one more character. The reverse takes two.
    is_one_slip = reply is :a_gato and accepted.has(:gato)
    return if near.is_empty() and not is_one_slip { :mix_up } else { :doubt }
  }

  if near.any(answer => answer is not :de | :se) { :typo } else { :wrong }
}

// Of the replies from before a card was tangled, only its last review is remembered.
pub fn Learner.lose_chance(edit self, card: Flashcard) {
  if @links.any(link => link.cards.has(card)) { @chances_gone.add((card, @today)) }
}

pub fn Learner.earns_day(self, asked: Flashcard, reply: Word) -> Bool {
  asked.has_answer(reply)
    and not @chances_gone.has((asked, @today))
    and @spacing.get(asked)?.reviewed != @today
}

// Returns the pairs that this untangles.
pub fn Learner.succeed(edit self, asked: Flashcard, reply: Word) -> List<List<Flashcard>> {
  earns_day = @earns_day(asked, reply)
  @meet(asked)
  @lose_chance(asked)
  if @is_due(asked) {
    earlier = copy @spacing.get(asked) else Spacing { reviewed: @today, gap: 0 }
    gap = if earlier.reviewed > @today {
      max(earlier.gap, 1)
    } else {
      [1, 3, 7, 15, 31, 63, 127, 255, 511, 1023, 2047, 4095].first_where(n => n > earlier.gap)
        else panic("no test lasts that long")
    }

    @spacing[asked] = Spacing { reviewed: @today, gap }
  }

  for edit link in @links {
    at = link.cards.find(asked) else continue
    link.accepted.add((asked, @today))
    if earns_day { link.earned_on[at].add(@today) }
  }

  untangled = @links.filter(link => link.earned_on.all(days => days.size >= 2))
  @links.retain(link => not untangled.has(link))
  @steps.retain(step => step != Step { asked })
  untangled.map(link => link.cards)
}

pub fn Learner.ask_again(edit self, step: Step) {
  is_in_a_round = @steps.any(each => each.asked == step.asked and not each.round.is_empty())
  if step.round.is_empty() and is_in_a_round { return }
  @steps.insert(min(3, @steps.size), step)
}

pub fn Learner.miss(edit self, asked: Flashcard) {
  @meet(asked)
  @lose_chance(asked)
  @spacing[asked] = Spacing { reviewed: @today, gap: 0 }
}

fn is_same_pair(one: [Flashcard], another: [Flashcard]) -> Bool { Set.of(one) == Set.of(another) }

// `beside` has the cards of the round in which it was asked, if any.
pub fn Learner.mix_up(edit self, asked: Flashcard, beside: [Flashcard], reply: Word) {
  is_exact = @deck.any(card => card.answer == reply)
  sources =
    @deck.filter(card => if is_exact { card.answer == reply } else { card.has_answer(reply) })
  linked = sources.filter(card => @links.any(link => is_same_pair(link.cards, [asked, card])))
  familiar =
    card_with_history(self, linked) else linked.first() else card_with_history(self, sources)
  on_screen = beside.first_where(card => sources.has(card))
  cards: List<Flashcard> = [asked, on_screen else familiar else sources[0]]

  earlier_times = @links.filter(link => is_same_pair(link.cards, cards)).sum(link => link.times)
  @links.retain(link => not is_same_pair(link.cards, cards))
  @links.push(Link {
    cards,
    earned_on: [Set(), Set()],
    mixed_up_on: @today,
    times: earlier_times + 1,
  })

  @miss(asked)
  @meet(cards[1])
  if @aside.swap_remove(cards[1]) { @catch_up(cards[1]) }
  @lose_chance(cards[1])

  @steps.retain(
    step => not is_same_pair(step.round, cards) and cards.all(card => step != Step { asked: card })
  )
  @steps.retain(step => step.introduced != cards[1])
  @steps = round(cards, is_shown_first: true) + @steps
  @apply_limit()
}

fn card_with_history(learner: Learner, cards: [Flashcard]) -> Flashcard? {
  cards.first_where(card => learner.spacing.has(card))
}

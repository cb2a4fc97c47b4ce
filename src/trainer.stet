// A sitting: what's asked next, and what each reply does to the learner's progress. This module
// knows nothing about the screen.
import time { Date }
import ./deck { Card, CardId, Deck, Pair }
import ./grading { Likeness, judge }
import ./linking { has_source, likeliest_source }
import ./pace { Pace, is_all_done, met_count }
import ./planning { plan, plan_reviews }
import ./progress {
  Progress, is_doubt, is_doubt_withdrawn, is_miss, is_mix_up, is_success, meets, only_moves,
}
import ./queue { Queue, keeps_met_cards, keeps_questions, keeps_reviews }
import ./reply { Reply }
import ./stage { Attempt, Doubt, Outcome, Question, Stage, asks, is_from }

// `queue` holds the stages that come after this one. A caller saves `progress` when `change_count`
// has changed.
pub type Trainer {
  pub readonly deck: Deck,
  pub readonly progress: Progress,
  pub readonly pace: Pace,
  pub readonly stage: Stage = :finished,
  pub readonly change_count: Size = 0,
  queue: Queue = Queue([]),
}
  claim every method {
    identical(@progress, old @progress) or @change_count > old @change_count
  }
  claim @stage.fits(@deck) and every stage in @queue.stages { stage.fits(@deck) }
  claim every stage in @queue.stages { stage is :introducing(_) | :asking(_) | :comparing(_) }
  // A card is never asked while it's set aside, and nor is its partner in a round.
  claim every stage in @queue.stages { stage.avoids(@progress.aside) }
  claim if @stage is :asking(_) | :in_doubt(_) { @stage.avoids(@progress.aside) }

pub fn Trainer.new(
  take deck: Deck,
  take progress: Progress,
  today: Date,
  pace: Pace = Pace {},
) -> Trainer {
  claim identical(result.deck, old deck) and identical(result.progress, old progress)
  claim (result.stage is :finished) == is_all_done(result.deck, result.progress, today, pace)
  claim result.is_within_limit(today)

  var trainer = Trainer { deck, progress, pace }
  trainer.advance(today)
  trainer
}

// Counts the question on the screen, if it's still to be answered.
pub fn Trainer.questions_left(self) -> Int {
  @queue.stages.count(stage => stage is :asking(_)) + if @stage is :asking(_) { 1 } else { 0 }
}

// A new card is on the screen only if fewer than the limit have been met today.
spec fn Trainer.is_within_limit(self, today: Date) -> Bool {
  if @stage is :introducing(card) | :asking(Question { card, round: none })
      and @progress.is_new(card.id) {
    met_count(@deck, @progress, today) < @pace.daily_limit
  }
}

// Goes on to the next stage. The date may have changed to one with less room for new cards.
pub fn Trainer.advance(edit self, today: Date) {
  claim identical(@progress, old @progress)
  claim @is_within_limit(today) and @stage.avoids(@progress.aside)
  claim keeps_reviews(old @queue.stages, [@stage] + @queue.stages, @progress)
  claim if @stage is :finished { is_all_done(@deck, @progress, today, @pace) }
  claim if (old @queue.stages).is_empty() and is_all_done(@deck, @progress, today, @pace) {
    @stage is :finished
  }

  @keep_within_limit(today)
  @show_next(today)
}

// When no stage is waiting, it looks for more, since the date may have changed.
fn Trainer.show_next(edit self, today: Date) {
  claim identical(@progress, old @progress)
  claim if (old @queue.stages).first() is some(next) {
    @stage == next and @queue.stages == (old @queue.stages)[1..]
  }

  // A sitting ends exactly when nothing is waiting, and no card or contrast round is due.
  claim (@stage is :finished)
    == ((old @queue.stages).is_empty() and is_all_done(@deck, @progress, today, @pace))

  if @queue.stages.is_empty() { @queue = Queue(plan(@deck, @progress, today, @pace)) }
  @stage = @queue.take_next()
}

// Meets the card that's being introduced, and goes on.
pub fn Trainer.meet(edit self, today: Date) {
  require @stage is :introducing(_)
  claim if old @stage is :introducing(card) {
    meets(old @progress, @progress, card.id, none, today)
  }

  claim @is_within_limit(today)

  // That's no reply, and no miss.
  claim identical(@progress.schedules, old @progress.schedules)
    and identical(@progress.used_days, old @progress.used_days)
    and @progress.confusions == old @progress.confusions

  :introducing(card) = copy @stage else panic("there's no card to meet")
  @progress.meet(card.id, today)
  @change_count += 1
  @queue.count_introduction(@progress)
  @advance(today)
}

// Sets aside the card whose verdict or introduction is on the screen, and goes on.
pub fn Trainer.set_aside(edit self, today: Date) {
  require @stage.card_to_set_aside() is not none
  claim if old @stage is :introducing(card)
      | :answered(Attempt { question: Question { card, .. }, .. }, _) {
    @progress.aside.has(card.id) and only_moves(old @progress, @progress, card.id)
  }

  claim @is_within_limit(today)

  card = @stage.card_to_set_aside()?.id else panic("there's no card to set aside")
  @take_out(card, today)
  if @progress.is_new(card) { @add_new_card(today) }
  @advance(today)
}

// The card's rounds leave the sitting with it.
fn Trainer.take_out(edit self, card: CardId, today: Date) {
  proved require @stage is :introducing(_) | :answered(_, _)
  claim @progress.aside.has(card) and only_moves(old @progress, @progress, card)

  @progress.set_aside(card)
  @change_count += 1
  @queue.remove_card(card, due: plan_reviews(@deck, @progress, today))
}

// What's on the screen stays there. If the sitting had ended, `advance` starts it again.
pub fn Trainer.bring_back(edit self, card: CardId, today: Date) {
  require @progress.aside.has(card)
  claim not @progress.aside.has(card) and only_moves(old @progress, @progress, card)
  claim @stage == old @stage

  @progress.bring_back(card)
  @change_count += 1
  if @stage is :finished {
    @queue = Queue(plan(@deck, @progress, today, @pace))
  } else if @progress.is_new(card) {
    @add_new_card(today)
    @keep_within_limit(today, on_screen: @stage.unmet_card(@progress))
  } else {
    @put_back(card, today)
  }
}

// Puts a card that's no longer set aside in the sitting, with any review or rounds that are due.
fn Trainer.put_back(edit self, card: CardId, today: Date) {
  claim keeps_questions(old @queue.stages, @queue.stages)

  @queue.restore_card(card, due: plan_reviews(@deck, @progress, today))
}

fn Trainer.add_new_card(edit self, today: Date) {
  cards = @pace.todays_new_cards(@deck, @progress, today)
  @queue.add_new_card(cards, @progress, shown: @stage, teaches: @pace.teaches)
}

fn Trainer.keep_within_limit(edit self, today: Date, on_screen: CardId? = none) {
  claim keeps_reviews(old @queue.stages, @queue.stages, @progress)
  claim if on_screen is none and met_count(@deck, @progress, today) >= @pace.daily_limit {
    every stage in @queue.stages { stage.unmet_card(@progress) is none }
  }

  @queue.keep_within_limit(@pace.room(@deck, @progress, today), @deck, @progress, on_screen)
}

// The two cards are linked, and a contrast round for them comes next.
spec fn Trainer.has_just_linked(self, asked: Card, other: Card) -> Bool {
  @progress.are_linked(asked.id, other.id) and @queue.has_round_next(asked, other)
}

pub fn Trainer.submit(edit self, reply: Reply, today: Date) {
  require @stage is :asking(_)
  claim if old @stage is :asking(Question { card, .. }) {
    match judge(old @deck, card.id, reply) {
      :right => @stage is :answered(_, :right(_, no_day))
        and no_day == (old @progress).why_no_day(card.id, today, reply.bare != card.bare_answer)
        and is_success(old @progress, @progress, card.id, today, reply.bare != card.bare_answer)
      :typo => @stage is :answered(_, :typo(_)) and identical(@progress, old @progress)
      :look_alike => @stage is :in_doubt(Doubt { attempt, other, used, .. })
        and attempt.question.card == card
        and other.bare_answer == reply.bare
        and is_doubt(old @progress, @progress, card.id, today, used)
      :wrong => @stage is :answered(_, :wrong) and is_miss(old @progress, @progress, card.id, today)
      :mix_up => @stage is :answered(_, :mix_up(other))
        and other.bare_answer == reply.bare
        and is_mix_up(old @progress, @progress, card.id, other.id, today)
        and @has_just_linked(card, other)
    }
  }

  // The answer that's printed on the card is always accepted.
  claim if old @stage is :asking(Question { card, .. }) and reply.typed == card.answer {
    @stage is :answered(_, :right(_, _))
  }

  // A blank reply is a plain miss.
  claim if reply.key.is_empty() { @stage is :answered(_, :wrong) }

  // No card is linked to itself, or to another with exactly the same answer.
  claim if @stage is :answered(attempt, :mix_up(other)) {
    other.id.answer != attempt.question.card.id.answer
  }

  // A reply that's exactly some card's answer is never put down to a card that it only resembles.
  claim if (@stage is :answered(_, :mix_up(other)) | :in_doubt(Doubt { other, .. }))
      and (any _, card in @deck.cards { card.id.answer == reply.key }) {
    other.id.answer == reply.key
  }

  // In a contrast round, the other card's answer is never put down to a third card, which would
  // leave the pair that was just mixed up free to close, unless only the third has it exactly.
  claim if old @stage is :asking(Question { round: some(pair), .. })
      and (@stage is :answered(_, :mix_up(other)) | :in_doubt(Doubt { other, .. }))
      and has_source(@deck, pair, reply) {
    pair.has(other.id)
  }

  // A card that wasn't answered right is asked again, and no other card loses its turn.
  claim if old @stage is :asking(Question { card, .. }) {
    match @stage {
      :answered(_, :right(_, _)) | :in_doubt(_) => @queue == old @queue
      :answered(_, :mix_up(_)) => asks(@queue.stages, card.id)
        and keeps_met_cards(old @queue.stages, @queue.stages, @progress)
      else => asks(@queue.stages, card.id) and keeps_questions(old @queue.stages, @queue.stages)
    }
  }

  :asking(question) = copy @stage else panic("there's no question to answer")
  attempt = Attempt { question, reply }
  match judge(@deck, question.card.id, reply) {
    :right => @accept(attempt, today, is_other_answer: reply.bare != question.card.bare_answer)
    :typo => @forgive(attempt, grading.likeness(@deck, question.card, reply))
    :look_alike => @doubt(attempt, likeliest_source(@deck, @progress, question, reply), today)
    :mix_up => @link(attempt, likeliest_source(@deck, @progress, question, reply), today)
    :wrong => @reject(attempt, today)
  }
}

// Takes the learner's word for what a look-alike was.
pub fn Trainer.resolve_doubt(edit self, was_typo: Bool, today: Date) {
  require @stage is :in_doubt(_)
  claim if was_typo and old @stage is :in_doubt(Doubt { attempt, used, .. }) {
    @stage is :answered(_, :typo(_))
      and is_doubt_withdrawn(old @progress, @progress, attempt.question.card.id, used)
  }

  claim if not was_typo and old @stage is :in_doubt(Doubt { attempt, other, .. }) {
    @stage == :answered(Box.of(attempt), :mix_up(other))
      and is_mix_up(old @progress, @progress, attempt.question.card.id, other.id, today)
      and @has_just_linked(attempt.question.card, other)
  }

  claim if old @stage is :in_doubt(Doubt { attempt, .. }) {
    asks(@queue.stages, attempt.question.card.id)
      and if was_typo {
        keeps_questions(old @queue.stages, @queue.stages)
      } else {
        keeps_met_cards(old @queue.stages, @queue.stages, @progress)
      }
  }

  :in_doubt(doubt) = copy @stage else panic("there's no doubt to resolve")
  if not was_typo { return @link(doubt.attempt, doubt.other, today) }
  @progress.withdraw_doubt(doubt.attempt.question.card.id, doubt.used)
  @forgive(doubt.attempt, doubt.likeness)
}

fn Trainer.accept(edit self, attempt: Attempt, today: Date, is_other_answer: Bool) {
  claim is_success(old @progress, @progress, attempt.question.card.id, today, is_other_answer)
  claim @queue == old @queue

  card = attempt.question.card.id
  no_day = @progress.why_no_day(card, today, is_other_answer)
  closed = @progress.record_success(card, today, is_other_answer)
  @conclude(
    attempt,
    :right(closed.filter_map(link => @deck.pair(link.first.card, link.second.card)), no_day),
  )
}

fn Trainer.doubt(edit self, attempt: Attempt, other: Card, today: Date) {
  proved require attempt.question.fits(@deck) and attempt.question.avoids(@progress.aside)
  proved require is_from(@deck, other) and other.id != attempt.question.card.id

  card = attempt.question.card
  used = @progress.record_doubt(card.id, today)
  if used is not none { @change_count += 1 }
  likeness = grading.likeness(@deck, card, attempt.reply)
  @stage = :in_doubt(Box.of(Doubt { attempt, other, likeness, used }))
}

fn Trainer.forgive(edit self, attempt: Attempt, likeness: Likeness) {
  proved require attempt.question.fits(@deck) and attempt.question.avoids(@progress.aside)

  @queue.ask_again(attempt.question)
  @conclude(attempt, :typo(likeness))
}

fn Trainer.reject(edit self, attempt: Attempt, today: Date) {
  proved require attempt.question.fits(@deck) and attempt.question.avoids(@progress.aside)

  @progress.record_miss(attempt.question.card.id, today)
  @queue.ask_again(attempt.question)
  @conclude(attempt, :wrong)
}

fn Trainer.link(edit self, attempt: Attempt, other: Card, today: Date) {
  proved require attempt.question.fits(@deck) and attempt.question.avoids(@progress.aside)
  proved require is_from(@deck, other) and other.id != attempt.question.card.id
  claim is_mix_up(old @progress, @progress, attempt.question.card.id, other.id, today)
  claim @stage == :answered(Box.of(attempt), :mix_up(other))
  claim @has_just_linked(attempt.question.card, other)
  claim keeps_met_cards(old @queue.stages, @queue.stages, @progress)

  (asked, given) = (attempt.question.card.id, other.id)
  was_aside = @progress.aside.has(given)
  @progress.record_mix_up(asked, given, today)
  if was_aside { @put_back(given, today) }
  @keep_within_limit(today)
  @queue.start_round(Pair { first: attempt.question.card, second: other })
  @conclude(attempt, :mix_up(other))
}

fn Trainer.conclude(edit self, attempt: Attempt, take outcome: Outcome) {
  @change_count += 1
  @stage = :answered(Box.of(attempt), outcome)
}

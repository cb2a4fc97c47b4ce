// A sitting: what's asked next, and what each reply does to the learner's progress. This module
// knows nothing about the screen.
import time { Date }
import ./deck { Card, Deck }
import ./grading { judge }
import ./progress { Progress }
import ./spelling

pub data Question { card: Card }

pub type Outcome = right | typo | wrong

pub data Feedback { question: Question, reply: Text, outcome: Outcome }

pub type Stage = asking(Question) | answered(Feedback) | finished

// How many other steps come before a missed question is asked again.
const steps_before_retry = 3

// `queue` holds the stages that come after this one. `progress` only changes when `reply_count`
// does.
pub type Trainer {
  pub readonly deck: Deck,
  pub readonly progress: Progress,
  pub readonly stage: Stage = :finished,
  pub readonly reply_count: Size = 0,
  queue: List<Stage> = [],
}

pub fn Trainer.new(take deck: Deck, take progress: Progress, today: Date) -> Trainer {
  var trainer = Trainer { deck, progress }
  trainer.advance(today)
  trainer
}

// Counts the question on the screen, if it's still to be answered.
pub fn Trainer.questions_left(self) -> Int {
  @queue.count(stage => stage is :asking(_)) + if @stage is :asking(_) { 1 } else { 0 }
}

// Reviews come before new cards, the most overdue first.
fn plan(deck: Deck, progress: Progress, today: Date) -> List<Stage> {
  var due = deck.cards.values().filter(card => progress.is_due(card.id, today))
  due.sort_by(card => {
    schedule = progress.schedules.get(card.id) else return (1, 0)
    (0, schedule.reviewed.day_number() + schedule.gap)
  })

  due.map(card => Stage.asking(Question { card }))
}

// Goes on to the next stage. When there's none, it looks for more, since the date may have changed.
pub fn Trainer.advance(edit self, today: Date) {
  claim identical(@progress, old @progress)

  if @queue.is_empty() { @queue = plan(@deck, @progress, today) }
  @stage = if @queue.is_empty() { :finished } else { @queue.remove(0) }
}

pub fn Trainer.submit(edit self, reply: Str, today: Date) {
  :asking(question) = copy @stage else panic("there's no question to answer")
  outcome: Outcome = match judge(@deck, question.card.id, spelling.key(reply)) {
    :right => :right
    :typo | :look_alike => :typo
    :mix_up | :wrong => :wrong
  }

  @conclude(Feedback { question, reply, outcome }, today)
}

fn Trainer.conclude(edit self, take feedback: Feedback, today: Date) {
  question = feedback.question
  match feedback.outcome {
    :right => _ = @progress.record_success(question.card.id, today)
    :typo => @ask_again(question)
    :wrong => {
      @progress.record_miss(question.card.id, today)
      @ask_again(question)
    }
  }

  @reply_count += 1
  @stage = :answered(feedback)
}

fn Trainer.ask_again(edit self, question: Question) {
  @queue.insert(min(steps_before_retry, @queue.size), :asking(question))
}

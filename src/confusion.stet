// A link between two cards that a learner has mixed up, and the rule for when it closes.
import json { Json }
import time { Date }
import ./deck { CardId }

// `earned_on` has the days on which the card was answered correctly since the latest mix-up.
pub data Side { card: CardId, earned_on: List<Date> = [] }

pub Side is Json { earned_on as "right_on" }

// In the latest mix-up, `first` was asked and `second`'s answer was given.
pub data Confusion { first: Side, second: Side, mixed_up_on: Date, times: Size = 1 }

pub fn Side.is_settled(self) -> Bool {
  claim result == any one in @earned_on {
    any another in @earned_on { one != another }
  }

  @earned_on.any(date => date != @earned_on[0])
}

pub fn Side.after_success(self, card: CardId, today: Date) -> Side {
  // Only a card's own answers count for it, and no day is lost or made up.
  claim result.card == @card
  claim every date: Date {
    result.earned_on.has(date) == (@earned_on.has(date) or (card == @card and date == today))
  }

  if card != @card or @earned_on.has(today) { return self }
  Side { card, earned_on: @earned_on + [today] }
}

pub fn Confusion.is_open(self) -> Bool {
  // One of its cards has been right on one day at most.
  claim result == any side in [@first, @second] {
    every one in side.earned_on {
      every another in side.earned_on { one == another }
    }
  }

  not (@first.is_settled() and @second.is_settled())
}

fn Side.can_use_success(self, today: Date) -> Bool {
  not @is_settled() and not @earned_on.has(today)
}

// A contrast round is due on each day when a right answer would bring the confusion nearer to
// closing.
pub fn Confusion.needs_round(self, today: Date) -> Bool {
  // So an open confusion isn't forgotten: it needs a round on any day that it hasn't been
  // practiced.
  claim if @is_open() and not @first.earned_on.has(today) and not @second.earned_on.has(today) {
    result
  }

  // It doesn't need one once it's closed, or both its cards have been right today.
  claim if result {
    @is_open() and not (@first.earned_on.has(today) and @second.earned_on.has(today))
  }

  @first.can_use_success(today) or @second.can_use_success(today)
}

pub fn Confusion.joins(self, one: CardId, another: CardId) -> Bool {
  claim result
    == ((@first.card, @second.card) == (one, another)
      or (@first.card, @second.card) == (another, one))

  (@first.card == one and @second.card == another)
    or (@first.card == another and @second.card == one)
}

pub fn Confusion.after_success(self, card: CardId, today: Date) -> Confusion {
  claim result.first == @first.after_success(card, today)
  claim result.second == @second.after_success(card, today)

  Confusion {
    ..self,
    first: @first.after_success(card, today),
    second: @second.after_success(card, today),
  }
}

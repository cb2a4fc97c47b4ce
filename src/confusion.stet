// A link between two cards that a learner has mixed up, and the rule for when it closes.
import json { Json }
import time { Date }
import ./deck { CardId }

// Both lists go back to the pair's latest mix-up. `earned_on` has the days that count toward
// closing it, and `practiced_on` those with an accepted reply that didn't earn one.
pub data Side { card: CardId, earned_on: List<Date> = [], practiced_on: List<Date> = [] }

pub Side is Json { earned_on as "right_on" }

// In the latest mix-up, `first` was asked and `second`'s answer was given.
pub data Confusion { first: Side, second: Side, mixed_up_on: Date, times: Size = 1 }

pub fn Side.is_settled(self) -> Bool {
  claim result == any one in @earned_on {
    any another in @earned_on { one != another }
  }

  @earned_on.any(date => date != @earned_on[0])
}

fn Side.was_accepted_on(self, date: Date) -> Bool {
  @earned_on.has(date) or @practiced_on.has(date)
}

pub fn Side.after_success(self, card: CardId, today: Date, earns_day: Bool) -> Side {
  // Only a card's own replies count for it, and no day is lost or made up.
  claim result.card == @card
  claim every date: Date {
    result.earned_on.has(date)
      == (@earned_on.has(date) or (earns_day and card == @card and date == today))
  }

  claim every date: Date {
    result.was_accepted_on(date) == (@was_accepted_on(date) or (card == @card and date == today))
  }

  if card != @card or @earned_on.has(today) { return self }
  if earns_day { return Side { ..self, earned_on: @earned_on + [today] } }
  if @practiced_on.has(today) { return self }
  Side { ..self, practiced_on: @practiced_on + [today] }
}

pub fn Confusion.is_open(self) -> Bool {
  // One of its cards has earned one day at most.
  claim result == any side in [@first, @second] {
    every one in side.earned_on {
      every another in side.earned_on { one == another }
    }
  }

  not (@first.is_settled() and @second.is_settled())
}

fn Side.awaits_reply(self, today: Date) -> Bool {
  not @is_settled() and not @was_accepted_on(today)
}

// A contrast round is due until each card that still needs days has had an accepted reply today.
pub fn Confusion.needs_round(self, today: Date) -> Bool {
  claim result
    == any side in [@first, @second] { not side.is_settled() and not side.was_accepted_on(today) }

  // So an open confusion isn't forgotten: it needs a round on any day that it hasn't been
  // practiced.
  claim if @is_open() and not @first.was_accepted_on(today) and not @second.was_accepted_on(today) {
    result
  }

  // It doesn't need one once it's closed, or both its cards have been right today.
  claim if result {
    @is_open() and not (@first.was_accepted_on(today) and @second.was_accepted_on(today))
  }

  @first.awaits_reply(today) or @second.awaits_reply(today)
}

pub fn Confusion.has(self, card: CardId) -> Bool {
  claim result == any side in [@first, @second] { side.card == card }

  @first.card == card or @second.card == card
}

pub fn Confusion.has_earned(self, card: CardId, date: Date) -> Bool {
  claim result == any side in [@first, @second] { side.card == card and side.earned_on.has(date) }

  (@first.card == card and @first.earned_on.has(date))
    or (@second.card == card and @second.earned_on.has(date))
}

pub fn Confusion.joins(self, one: CardId, another: CardId) -> Bool {
  claim result
    == ((@first.card, @second.card) == (one, another)
      or (@first.card, @second.card) == (another, one))

  (@first.card == one and @second.card == another)
    or (@first.card == another and @second.card == one)
}

pub fn Confusion.after_success(self, card: CardId, today: Date, earns_day: Bool) -> Confusion {
  claim result.first == @first.after_success(card, today, earns_day)
  claim result.second == @second.after_success(card, today, earns_day)

  Confusion {
    ..self,
    first: @first.after_success(card, today, earns_day),
    second: @second.after_success(card, today, earns_day),
  }
}

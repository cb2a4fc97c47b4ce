// All that's known about a learner.
import json { Json }
import time { Date }
import ./confusion { Confusion, Side }
import ./deck { CardId }
import ./schedule { Schedule }

// A card has no schedule until it's first answered. A confusion is dropped when it closes.
pub type Progress {
  pub readonly schedules: Map<CardId, Schedule> = Map(),
  pub readonly confusions: List<Confusion> = [],
}
  claim every link in @confusions { link.is_open() }

pub Progress is Json { is_saved = true }

pub fn Progress.new() -> Progress { Progress {} }

// A new card is due too.
pub fn Progress.is_due(self, card: CardId, today: Date) -> Bool {
  claim result == (not @schedules.has(card) or @schedules[card].days_left(today) == 0)

  schedule = @schedules.get(card) else return true
  schedule.days_left(today) == 0
}

pub fn Progress.are_linked(self, one: CardId, another: CardId) -> Bool {
  claim result == any link in @confusions { link.joins(one, another) }

  @confusions.any(link => link.joins(one, another))
}

// Whether, counting a success with `card` today, this side has been right on two different days.
spec fn has_two_days(side: Side, card: CardId, today: Date) -> Bool {
  any one in side.right_on {
    (side.card == card and one != today) or any another in side.right_on { one != another }
  }
}

// Returns the confusions that this closes.
pub fn Progress.record_success(edit self, card: CardId, today: Date) -> List<Confusion> {
  // A confusion stays open until each of its cards has been right on two different days.
  claim every link in old @confusions {
    (has_two_days(link.first, card, today) and has_two_days(link.second, card, today))
      or @confusions.has(link.after_success(card, today))
  }

  // Then it closes, and no other appears.
  claim every link in @confusions {
    any earlier in old @confusions {
      link == earlier.after_success(card, today)
        and not (has_two_days(earlier.first, card, today)
          and has_two_days(earlier.second, card, today))
    }
  }

  claim not @is_due(card, today)
  claim if (old @schedules).get(card) is some(earlier) {
    @schedules.get(card) == earlier.after_success(today)
  }

  claim every other: CardId {
    other == card or @schedules.get(other) == (old @schedules).get(other)
  }

  edit schedule = @schedules.get_or_insert(card, Schedule.starting(today))
  schedule = schedule.after_success(today)

  updated = @confusions.map(link => link.after_success(card, today))
  @confusions = updated.filter(link => link.is_open())
  updated.filter(link => not link.is_open())
}

pub fn Progress.record_miss(edit self, card: CardId, today: Date) {
  claim @is_due(card, today) and @confusions == old @confusions
  claim every other: CardId {
    other == card or @schedules.get(other) == (old @schedules).get(other)
  }

  @schedules[card] = Schedule.starting(today)
}

// The learner gave `given`'s answer when `asked` was asked. That's a miss of `asked` alone.
pub fn Progress.record_mix_up(edit self, asked: CardId, given: CardId, today: Date) {
  claim @is_due(asked, today) and @are_linked(asked, given)

  // Earlier successes with this pair no longer count, and other pairs are left alone.
  claim every link in @confusions {
    if link.joins(asked, given) {
      link.first.right_on.is_empty() and link.second.right_on.is_empty()
    } else {
      (old @confusions).has(link)
    }
  }

  claim every link in old @confusions { link.joins(asked, given) or @confusions.has(link) }

  @record_miss(asked, today)
  times = (@confusions.first_where(link => link.joins(asked, given))?.times else 0) + 1
  @confusions.retain(link => not link.joins(asked, given))
  @confusions.push(Confusion {
    first: Side { card: asked },
    second: Side { card: given },
    mixed_up_on: today,
    times,
  })
}

// All that's known about a learner.
import json { Json }
import time { Date }
import ./deck { CardId }
import ./schedule { Schedule }

// A card has no schedule until it's first answered.
pub type Progress { pub readonly schedules: Map<CardId, Schedule> = Map() }

pub Progress is Json { is_saved = true }

pub fn Progress.new() -> Progress { Progress {} }

// A new card is due too.
pub fn Progress.is_due(self, card: CardId, today: Date) -> Bool {
  schedule = @schedules.get(card) else return true
  schedule.days_left(today) == 0
}

pub fn Progress.record_success(edit self, card: CardId, today: Date) {
  claim not @is_due(card, today)
  claim every other: CardId {
    other == card or @schedules.get(other) == (old @schedules).get(other)
  }

  edit schedule = @schedules.get_or_insert(card, Schedule.starting(today))
  schedule = schedule.after_success(today)
}

pub fn Progress.record_miss(edit self, card: CardId, today: Date) {
  claim @is_due(card, today)
  claim every other: CardId {
    other == card or @schedules.get(other) == (old @schedules).get(other)
  }

  @schedules[card] = Schedule.starting(today)
}

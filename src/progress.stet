// All that's known about a learner.
import json { Json }
import time { Date }
import ./confusion { Confusion, Side }
import ./deck { CardId, Deck }
import ./schedule { Schedule }

// A card has no schedule until it's first answered. A confusion is dropped when it closes.
pub type Progress {
  pub readonly schedules: Map<CardId, Schedule> = Map(),
  pub readonly confusions: List<Confusion> = [],
}
  claim every link in @confusions { link.is_open() }

pub Progress is Json { is_saved = true }

pub fn Progress.new() -> Progress { Progress {} }

// Files each card's history under the id that it has now. If two cards have become one, it keeps
// the later review.
pub fn Progress.with_updated_ids(self) -> Progress {
  var schedules = Map<CardId, Schedule>()
  for card, schedule in @schedules {
    edit kept = schedules.get_or_insert(card.updated(), schedule)
    if schedule.reviewed > kept.reviewed { kept = schedule }
  }

  confusions = @confusions.map(link => Confusion {
    ..link,
    first: Side { ..link.first, card: link.first.card.updated() },
    second: Side { ..link.second, card: link.second.card.updated() },
  })

  Progress { schedules, confusions }
}

// A new card is due too.
pub fn Progress.is_due(self, card: CardId, today: Date) -> Bool {
  claim result == (not @schedules.has(card) or @schedules[card].days_left(today) == 0)

  schedule = @schedules.get(card) else return true
  schedule.days_left(today) == 0
}

// A confusion waits while one of its cards is out of the deck.
pub spec fn is_round_due(link: Confusion, deck: Deck, today: Date) -> Bool {
  link.needs_round(today) and deck.cards.has(link.first.card) and deck.cards.has(link.second.card)
}

pub spec fn is_all_done(deck: Deck, progress: Progress, today: Date) -> Bool {
  (every id, _ in deck.cards { not progress.is_due(id, today) })
    and every link in progress.confusions { not is_round_due(link, deck, today) }
}

pub fn Progress.are_linked(self, one: CardId, another: CardId) -> Bool {
  claim result == any link in @confusions { link.joins(one, another) }

  @confusions.any(link => link.joins(one, another))
}

// Whether, counting a success with `card` today, this side has been right on two different days.
spec fn has_two_days(side: Side, card: CardId, today: Date) -> Bool {
  any one in side.earned_on {
    (side.card == card and one != today) or any another in side.earned_on { one != another }
  }
}

proof fn settles_on_second_day(side: Side, after: Side, card: CardId, today: Date) {
  require every date: Date {
    after.earned_on.has(date) == (side.earned_on.has(date) or (card == side.card and date == today))
  }

  claim after.is_settled() == has_two_days(side, card, today)
}

spec fn is_untangled_by(link: Confusion, card: CardId, today: Date) -> Bool {
  has_two_days(link.first, card, today) and has_two_days(link.second, card, today)
}

spec fn keeps_other_schedules(before: Progress, after: Progress, card: CardId) -> Bool {
  every other: CardId {
    other == card or after.schedules.get(other) == before.schedules.get(other)
  }
}

// The card's spacing starts again, so it's due today, and no other card's changes.
spec fn restarts_spacing(before: Progress, after: Progress, card: CardId, today: Date) -> Bool {
  after.schedules.get(card) == Schedule { reviewed: today, gap: 0 }
    and after.is_due(card, today)
    and keeps_other_schedules(before, after, card)
}

// What a right answer does to a learner's progress.
pub spec fn is_success(before: Progress, after: Progress, card: CardId, today: Date) -> Bool {
  opaque

  // A confusion stays open until each of its cards has been right on two different days.
  stay_open = every link in before.confusions {
    is_untangled_by(link, card, today) or after.confusions.has(link.after_success(card, today))
  }

  // Then it closes, and no other appears.
  others_close = every link in after.confusions {
    any earlier in before.confusions {
      link == earlier.after_success(card, today) and not is_untangled_by(earlier, card, today)
    }
  }

  // A new card comes back the next day.
  schedule = if before.schedules.get(card) is some(earlier) {
    earlier.after_success(today)
  } else {
    Schedule { reviewed: today, gap: 1 }
  }

  stay_open
    and others_close
    and after.schedules.get(card) == schedule
    and not after.is_due(card, today)
    and keeps_other_schedules(before, after, card)
}

// A plain miss leaves every confusion as it was.
pub spec fn is_miss(before: Progress, after: Progress, card: CardId, today: Date) -> Bool {
  restarts_spacing(before, after, card, today) and after.confusions == before.confusions
}

// A mix-up is a miss of `asked` alone, and links the two cards.
pub spec fn is_mix_up(
  before: Progress,
  after: Progress,
  asked: CardId,
  given: CardId,
  today: Date,
) -> Bool {
  opaque

  // Earlier successes with this pair no longer count, and no other pair is linked.
  starts_afresh = every link in after.confusions {
    if link.joins(asked, given) {
      link.first.earned_on.is_empty()
        and link.second.earned_on.is_empty()
        and link.mixed_up_on == today
    } else {
      before.confusions.has(link)
    }
  }

  others_stay = every link in before.confusions {
    link.joins(asked, given) or after.confusions.has(link)
  }

  restarts_spacing(before, after, asked, today)
    and after.confusions.count(link => link.joins(asked, given)) == 1
    and after.are_linked(asked, given)
    and starts_afresh
    and others_stay
}

// Returns the confusions that this closes.
pub fn Progress.record_success(edit self, card: CardId, today: Date) -> List<Confusion> {
  claim is_success(old self, self, card, today)

  edit schedule = @schedules.get_or_insert(card, Schedule.starting(today))
  schedule = schedule.after_success(today)

  updated = @confusions.map(link => link.after_success(card, today))
  prove every at, link in @confusions {
    updated[at].is_open() == not is_untangled_by(link, card, today)
  } by {
    settles_on_second_day(link.first, updated[at].first, card, today)
    settles_on_second_day(link.second, updated[at].second, card, today)
  }

  @confusions = updated.filter(link => link.is_open())
  updated.filter(link => not link.is_open())
}

pub fn Progress.record_miss(edit self, card: CardId, today: Date) {
  claim is_miss(old self, self, card, today)

  @schedules[card] = Schedule.starting(today)
}

// The learner gave `given`'s answer when `asked` was asked.
pub fn Progress.record_mix_up(edit self, asked: CardId, given: CardId, today: Date) {
  claim is_mix_up(old self, self, asked, given, today)
  claim @are_linked(asked, given)

  @record_miss(asked, today)
  times = (@confusions.first_where(link => link.joins(asked, given))?.times else 0) + 1
  @confusions.retain(link => not link.joins(asked, given))
  @confusions.push(Confusion {
    first: Side { card: asked },
    second: Side { card: given },
    mixed_up_on: today,
    times,
  })
}

// All that's known about a learner.
import json { Json }
import time { Date }
import ./confusion { Confusion, Side }
import ./deck { CardId, Deck }
import ./schedule { Schedule }
import ./used_days { UsedDays }

// A card has no schedule until it's first answered. A confusion is dropped when it closes.
// `used_days` only grows while a card is tangled, so that it doesn't come to hold every review.
// `met_on` has no date for a card that was met before those were saved.
pub type Progress {
  pub readonly schedules: Map<CardId, Schedule> = Map(),
  pub readonly confusions: List<Confusion> = [],
  pub readonly used_days: UsedDays = UsedDays {},
  pub readonly met_on: Map<CardId, Date?> = Map(),
  pub readonly aside: Set<CardId> = Set(),
}
  claim every link in @confusions { link.is_open() }

pub Progress is Json { is_saved = true }

pub fn Progress.new() -> Progress { Progress {} }

// Files each card's history under the id that it has now. If two cards have become one, it keeps
// the later review and meeting.
pub fn Progress.with_updated_ids(self) -> Progress {
  var schedules = Map<CardId, Schedule>()
  for card, schedule in @schedules {
    edit kept = schedules.get_or_insert(card.updated(), schedule)
    if schedule.reviewed > kept.reviewed { kept = schedule }
  }

  confusions = @confusions.map(link => Confusion {
    ..link,
    first: Side { ..link.first, card: link.first.card.updated() },
    second: Side { ..link.second, card: link.second.card.updated() },
  })

  var met_on = Map<CardId, Date?>()
  for card, date in @met_on {
    edit kept = met_on.get_or_insert(card.updated(), date)
    if date is some(one) and kept is some(another) and one > another { kept = date }
  }

  aside = Set.of(@aside.map(card => card.updated()))
  Progress { schedules, confusions, used_days: @used_days.with_updated_ids(), met_on, aside }
}

// In an older file, a confusion may be all that shows that a card has been met.
pub fn Progress.meet_tangled_cards(edit self) {
  claim every link in @confusions {
    not @is_new(link.first.card) and not @is_new(link.second.card)
  }

  for link in @confusions {
    if @is_new(link.first.card) { @met_on[link.first.card] = none }
    if @is_new(link.second.card) { @met_on[link.second.card] = none }
  }
}

pub fn Progress.is_new(self, card: CardId) -> Bool {
  not @schedules.has(card) and not @met_on.has(card)
}

// Each of these two cards is met today if it was new, and no other meeting changes.
pub spec fn meets(
  before: Progress,
  after: Progress,
  one: CardId,
  another: CardId?,
  today: Date,
) -> Bool {
  every id: CardId {
    if (id == one or id == another) and before.is_new(id) {
      after.met_on.has(id) and after.met_on[id] == today
    } else {
      after.met_on.get(id) == before.met_on.get(id)
    }
  }
}

pub fn Progress.meet(edit self, card: CardId, today: Date) {
  claim meets(old self, self, card, none, today)
  claim identical(self, Progress { ..old self, met_on: @met_on })

  if @is_new(card) { @met_on[card] = today }
}

// No spacing, link, earned day or meeting changes, and no other card is set aside or brought back.
pub spec fn only_moves(before: Progress, after: Progress, card: CardId) -> Bool {
  identical(after, Progress { ..before, aside: after.aside })
    and every id: CardId { id == card or after.aside.has(id) == before.aside.has(id) }
}

pub fn Progress.set_aside(edit self, card: CardId) {
  claim @aside.has(card) and only_moves(old self, self, card)

  @aside.add(card)
}

pub fn Progress.bring_back(edit self, card: CardId) {
  claim not @aside.has(card) and only_moves(old self, self, card)

  _ = @aside.swap_remove(card)
}

// The days until the card's next review, or none if it's new or set aside. One that's met but not
// yet answered is due.
pub fn Progress.days_left(self, card: CardId, today: Date) -> Int? {
  claim (result is none) == (@is_new(card) or @aside.has(card))
  claim if result is some(days) { days == (@schedules.get(card)?.days_left(today) else 0) }

  if @aside.has(card) { return none }
  if @schedules.get(card) is some(schedule) { return schedule.days_left(today) }
  if @met_on.has(card) { 0 } else { none }
}

pub fn Progress.is_due(self, card: CardId, today: Date) -> Bool {
  claim result
    == (not @is_new(card)
      and not @aside.has(card)
      and (not @schedules.has(card) or @schedules[card].days_left(today) == 0))

  @days_left(card, today) == 0
}

// The number of the day on which a card that's been met is or was due.
pub fn Progress.due_day(self, card: CardId, today: Date) -> Int {
  if @schedules.get(card) is some(schedule) { return schedule.reviewed.day_number() + schedule.gap }
  if @met_on.get(card) is some(some(date)) { date.day_number() } else { today.day_number() }
}

// A confusion waits while one of its cards is out of the deck, or set aside.
pub spec fn is_round_due(link: Confusion, deck: Deck, progress: Progress, today: Date) -> Bool {
  link.needs_round(today)
    and deck.cards.has(link.first.card)
    and deck.cards.has(link.second.card)
    and not progress.aside.has(link.first.card)
    and not progress.aside.has(link.second.card)
}

pub fn Progress.has_card_aside(self, link: Confusion) -> Bool {
  @aside.has(link.first.card) or @aside.has(link.second.card)
}

pub fn Progress.are_linked(self, one: CardId, another: CardId) -> Bool {
  claim result == any link in @confusions { link.joins(one, another) }

  @confusions.any(link => link.joins(one, another))
}

pub fn Progress.is_tangled(self, card: CardId) -> Bool {
  claim result == any link in @confusions { link.first.card == card or link.second.card == card }

  @confusions.any(link => link.has(card))
}

// Why an accepted reply earns its card no day.
pub type NoDay = mixed_up | earned_already | not_first | other_answer

// Returns none if the reply would earn a day. `is_other_answer` means that it's the answer on
// another card with the same prompt.
pub fn Progress.why_no_day(self, card: CardId, today: Date, is_other_answer: Bool) -> NoDay? {
  claim (result is none)
    == (not is_other_answer
      and not @used_days.has(card, today)
      and @schedules.get(card)?.reviewed != today
      and every link in @confusions {
        not (link.has(card) and link.mixed_up_on == today) and not link.has_earned(card, today)
      })

  if @confusions.any(link => link.mixed_up_on == today and link.has(card)) { return :mixed_up }
  if @confusions.any(link => link.has_earned(card, today)) { return :earned_already }

  // The last review is all that's known of replies in an older file, or before a card was tangled.
  if @used_days.has(card, today) or @schedules.get(card)?.reviewed == today { return :not_first }
  if is_other_answer { :other_answer } else { none }
}

// Whether this side has earned two different days, counting a success with `card` today.
spec fn has_two_days(side: Side, card: CardId, today: Date, earns_day: Bool) -> Bool {
  any one in side.earned_on {
    (earns_day and side.card == card and one != today)
      or any another in side.earned_on { one != another }
  }
}

proof fn settles_on_second_day(
  side: Side,
  after: Side,
  card: CardId,
  today: Date,
  earns_day: Bool,
) {
  require every date: Date {
    after.earned_on.has(date)
      == (side.earned_on.has(date) or (earns_day and card == side.card and date == today))
  }

  claim after.is_settled() == has_two_days(side, card, today, earns_day)
}

spec fn is_untangled_by(link: Confusion, card: CardId, today: Date, earns_day: Bool) -> Bool {
  has_two_days(link.first, card, today, earns_day)
    and has_two_days(link.second, card, today, earns_day)
}

// Today is used up for the card if it's tangled, and no other day changes.
spec fn uses_up_day(before: Progress, after: Progress, card: CardId, today: Date) -> Bool {
  every id: CardId {
    every date: Date {
      after.used_days.has(id, date)
        == (before.used_days.has(id, date)
          or (id == card and date == today and before.is_tangled(card)))
    }
  }
}

spec fn keeps_other_schedules(before: Progress, after: Progress, card: CardId) -> Bool {
  every other: CardId {
    other == card or after.schedules.get(other) == before.schedules.get(other)
  }
}

// The card's spacing starts again, so it's due today, and no other card's changes.
spec fn restarts_spacing(before: Progress, after: Progress, card: CardId, today: Date) -> Bool {
  after.schedules.get(card) == Schedule { reviewed: today, gap: 0 }
    and (after.is_due(card, today) or after.aside.has(card))
    and keeps_other_schedules(before, after, card)
}

// What a right answer does to a learner's progress.
pub spec fn is_success(
  before: Progress,
  after: Progress,
  card: CardId,
  today: Date,
  is_other_answer: Bool,
) -> Bool {
  opaque

  earns_day = before.why_no_day(card, today, is_other_answer) is none

  // A confusion stays open until each of its cards has earned two different days.
  stay_open = every link in before.confusions {
    is_untangled_by(link, card, today, earns_day)
      or after.confusions.has(link.after_success(card, today, earns_day))
  }

  // Then it closes, and no other appears.
  others_close = every link in after.confusions {
    any earlier in before.confusions {
      link == earlier.after_success(card, today, earns_day)
        and not is_untangled_by(earlier, card, today, earns_day)
    }
  }

  // A new card comes back the next day.
  schedule = if before.schedules.get(card) is some(earlier) {
    earlier.after_success(today)
  } else {
    Schedule { reviewed: today, gap: 1 }
  }

  stay_open
    and others_close
    and meets(before, after, card, none, today)
    and identical(after.aside, before.aside)
    and uses_up_day(before, after, card, today)
    and after.schedules.get(card) == schedule
    and not after.is_due(card, today)
    and keeps_other_schedules(before, after, card)
}

// A plain miss leaves every confusion as it was.
pub spec fn is_miss(before: Progress, after: Progress, card: CardId, today: Date) -> Bool {
  restarts_spacing(before, after, card, today)
    and meets(before, after, card, none, today)
    and identical(after.aside, before.aside)
    and after.confusions == before.confusions
    and uses_up_day(before, after, card, today)
}

// A look-alike changes nothing but the card's chance to earn today. `used` is that day, unless
// there was no chance to use up.
pub spec fn is_doubt(
  before: Progress,
  after: Progress,
  card: CardId,
  today: Date,
  used: Date?,
) -> Bool {
  opaque

  identical(after, Progress { ..before, used_days: after.used_days })
    and uses_up_day(before, after, card, today)
    and if used is none {
      identical(after, before)
    } else {
      used == today and not before.used_days.has(card, today)
    }
}

// Calling a look-alike a typo gives back the day that it used up, and changes nothing else.
pub spec fn is_doubt_withdrawn(
  before: Progress,
  after: Progress,
  card: CardId,
  used: Date?,
) -> Bool {
  opaque

  identical(after, Progress { ..before, used_days: after.used_days }) and every id: CardId {
    every date: Date {
      after.used_days.has(id, date)
        == (before.used_days.has(id, date) and not (id == card and used == date))
    }
  }
}

// A mix-up is a miss of `asked` alone, and links the two cards.
pub spec fn is_mix_up(
  before: Progress,
  after: Progress,
  asked: CardId,
  given: CardId,
  today: Date,
) -> Bool {
  opaque

  // Earlier successes with this pair no longer count, and no other pair is linked.
  starts_afresh = every link in after.confusions {
    if link.joins(asked, given) {
      link.first.earned_on.is_empty()
        and link.second.earned_on.is_empty()
        and link.first.practiced_on.is_empty()
        and link.second.practiced_on.is_empty()
        and link.mixed_up_on == today
    } else {
      before.confusions.has(link)
    }
  }

  others_stay = every link in before.confusions {
    link.joins(asked, given) or after.confusions.has(link)
  }

  uses_up_both_days = every id: CardId {
    every date: Date {
      after.used_days.has(id, date)
        == (before.used_days.has(id, date) or ((id == asked or id == given) and date == today))
    }
  }

  restarts_spacing(before, after, asked, today)
    and meets(before, after, asked, given, today)
    and (every id: CardId {
      after.aside.has(id) == (before.aside.has(id) and id != given)
    })
    and uses_up_both_days
    and after.confusions.count(link => link.joins(asked, given)) == 1
    and after.are_linked(asked, given)
    and starts_afresh
    and others_stay
}

// Returns the confusions that this closes.
pub fn Progress.record_success(
  edit self,
  card: CardId,
  today: Date,
  is_other_answer: Bool = false,
) -> List<Confusion> {
  claim is_success(old self, self, card, today, is_other_answer)

  // Nothing is untangled by another card's answer, or by a second try.
  claim if is_other_answer or (old @used_days).has(card, today) { result.is_empty() }

  earns_day = @why_no_day(card, today, is_other_answer) is none
  @meet(card, today)
  if @is_tangled(card) { @used_days.add(card, today) }

  edit schedule = @schedules.get_or_insert(card, Schedule.starting(today))
  schedule = schedule.after_success(today)

  updated = @confusions.map(link => link.after_success(card, today, earns_day))
  prove every at, link in @confusions {
    updated[at].is_open() == not is_untangled_by(link, card, today, earns_day)
  } by {
    settles_on_second_day(link.first, updated[at].first, card, today, earns_day)
    settles_on_second_day(link.second, updated[at].second, card, today, earns_day)
  }

  @confusions = updated.filter(link => link.is_open())
  updated.filter(link => not link.is_open())
}

pub fn Progress.record_miss(edit self, card: CardId, today: Date) {
  claim is_miss(old self, self, card, today)

  @meet(card, today)
  if @is_tangled(card) { @used_days.add(card, today) }
  @schedules[card] = Schedule.starting(today)
}

// The learner is shown the answer, and may quit without calling the look-alike a typo. So until
// then it counts as a reply. Returns the day that it used up, if any.
pub fn Progress.record_doubt(edit self, card: CardId, today: Date) -> Date? {
  claim is_doubt(old self, self, card, today, result)
  claim if result is none { identical(self, old self) }

  if not @is_tangled(card) or @used_days.has(card, today) { return none }
  @used_days.add(card, today)
  today
}

pub fn Progress.withdraw_doubt(edit self, card: CardId, used: Date?) {
  claim is_doubt_withdrawn(old self, self, card, used)

  if used is some(date) { @used_days.remove(card, date) }
}

// The learner gave `given`'s answer when `asked` was asked.
pub fn Progress.record_mix_up(edit self, asked: CardId, given: CardId, today: Date) {
  claim is_mix_up(old self, self, asked, given, today)
  claim @are_linked(asked, given)
  claim every id: CardId { @aside.has(id) == ((old @aside).has(id) and id != given) }

  // Quitting doesn't skip the contrast round, whenever the next sitting is.
  claim every link in @confusions {
    if link.joins(asked, given) {
      every date: Date { link.needs_round(date) }
    }
  }

  @record_miss(asked, today)
  @meet(given, today)
  @bring_back(given)
  @used_days.add(asked, today)
  @used_days.add(given, today)
  times = (@confusions.first_where(link => link.joins(asked, given))?.times else 0) + 1
  @confusions.retain(link => not link.joins(asked, given))
  @confusions.push(Confusion {
    first: Side { card: asked },
    second: Side { card: given },
    mixed_up_on: today,
    times,
  })
}

// All that's known about a learner, and what each reply does to it. The terms in its claims, such
// as `is_success`, are in progress_spec.stet.
part progress_opening, progress_spec

import json { Json }
import time { Date }
import ./confusion { Confusion, Side }
import ./deck { CardId, Deck }
import ./schedule { Schedule }
import ./used_days { UsedDays }

// A card has no schedule until it's first answered. A confusion is dropped when it closes.
// `used_days` only grows while a card is tangled, so that it doesn't come to hold every review.
// `met_on` has no date for a card that was met before those were saved.
pub type Progress {
  pub readonly schedules: Map<CardId, Schedule> = Map(),
  pub readonly confusions: List<Confusion> = [],
  pub readonly used_days: UsedDays = UsedDays {},
  pub readonly met_on: Map<CardId, Date?> = Map(),
  pub readonly aside: Set<CardId> = Set(),
}
  claim every link in @confusions { link.is_open() }

pub Progress is Json { is_saved = true }

pub fn Progress.new() -> Progress { Progress {} }

// Returns the confusions that this closes.
pub fn Progress.record_success(
  edit self,
  card: CardId,
  today: Date,
  is_other_answer: Bool = false,
) -> List<Confusion> {
  claim is_success(old self, self, card, today, is_other_answer)

  // Nothing is untangled by another card's answer, or by a second try.
  claim if is_other_answer or (old @used_days).has(card, today) { result.is_empty() }

  earns_day = @why_no_day(card, today, is_other_answer) is none
  @meet(card, today)
  if @is_tangled(card) { @used_days.add(card, today) }

  edit schedule = @schedules.get_or_insert(card, Schedule.starting(today))
  schedule = schedule.after_success(today)

  updated = @confusions.map(link => link.after_success(card, today, earns_day))
  prove every at, link in @confusions {
    updated[at].is_open() == not is_untangled_by(link, card, today, earns_day)
  } by {
    settles_on_second_day(link.first, updated[at].first, card, today, earns_day)
    settles_on_second_day(link.second, updated[at].second, card, today, earns_day)
  }

  @confusions = updated.filter(link => link.is_open())
  updated.filter(link => not link.is_open())
}

pub fn Progress.record_miss(edit self, card: CardId, today: Date) {
  claim is_miss(old self, self, card, today)

  @meet(card, today)
  if @is_tangled(card) { @used_days.add(card, today) }
  @schedules[card] = Schedule.starting(today)
}

// The learner is shown the answer, and may quit without calling the look-alike a typo. So until
// then it counts as a reply. Returns the day that it used up, if any.
pub fn Progress.record_doubt(edit self, card: CardId, today: Date) -> Date? {
  claim is_doubt(old self, self, card, today, result)
  claim if result is none { identical(self, old self) }

  if not @is_tangled(card) or @used_days.has(card, today) { return none }
  @used_days.add(card, today)
  today
}

pub fn Progress.withdraw_doubt(edit self, card: CardId, used: Date?) {
  claim is_doubt_withdrawn(old self, self, card, used)

  if used is some(date) { @used_days.remove(card, date) }
}

// The learner gave `given`'s answer when `asked` was asked.
pub fn Progress.record_mix_up(edit self, asked: CardId, given: CardId, today: Date) {
  claim is_mix_up(old self, self, asked, given, today)

  // Quitting doesn't skip the contrast round, whenever the next sitting is.
  claim every link in @confusions {
    if link.joins(asked, given) {
      every date: Date { link.needs_round(date) }
    }
  }

  @record_miss(asked, today)
  @meet(given, today)
  @bring_back(given)
  @used_days.add(asked, today)
  @used_days.add(given, today)
  times = (@confusions.first_where(link => link.joins(asked, given))?.times else 0) + 1
  @confusions.retain(link => not link.joins(asked, given))
  @confusions.push(Confusion {
    first: Side { card: asked },
    second: Side { card: given },
    mixed_up_on: today,
    times,
  })
}

// Why an accepted reply earns its card no day.
pub type NoDay = mixed_up | earned_already | not_first | other_answer

// Returns none if the reply would earn a day. `is_other_answer` means that it's the answer on
// another card with the same prompt.
pub fn Progress.why_no_day(self, card: CardId, today: Date, is_other_answer: Bool) -> NoDay? {
  claim (result is none)
    == (not is_other_answer
      and not @used_days.has(card, today)
      and @schedules.get(card)?.reviewed != today
      and every link in @confusions {
        not (link.has(card) and link.mixed_up_on == today) and not link.has_earned(card, today)
      })

  if @confusions.any(link => link.mixed_up_on == today and link.has(card)) { return :mixed_up }
  if @confusions.any(link => link.has_earned(card, today)) { return :earned_already }

  // The last review is all that's known of replies in an older file, or before a card was tangled.
  if @used_days.has(card, today) or @schedules.get(card)?.reviewed == today { return :not_first }
  if is_other_answer { :other_answer } else { none }
}

pub fn Progress.meet(edit self, card: CardId, today: Date) {
  claim meets(old self, self, card, none, today)
  claim identical(self, Progress { ..old self, met_on: @met_on })

  if @is_new(card) { @met_on[card] = today }
}

pub fn Progress.set_aside(edit self, card: CardId) {
  claim @aside.has(card) and only_moves(old self, self, card)

  @aside.add(card)
}

pub fn Progress.bring_back(edit self, card: CardId) {
  claim not @aside.has(card) and only_moves(old self, self, card)

  _ = @aside.swap_remove(card)
}

pub fn Progress.is_new(self, card: CardId) -> Bool {
  not @schedules.has(card) and not @met_on.has(card)
}

// The days until the card's next review, or none if it's new or set aside. One that's met but not
// yet answered is due.
pub fn Progress.days_left(self, card: CardId, today: Date) -> Int? {
  claim (result is none) == (@is_new(card) or @aside.has(card))
  claim if result is some(days) { days == (@schedules.get(card)?.days_left(today) else 0) }

  if @aside.has(card) { return none }
  if @schedules.get(card) is some(schedule) { return schedule.days_left(today) }
  if @met_on.has(card) { 0 } else { none }
}

pub fn Progress.is_due(self, card: CardId, today: Date) -> Bool {
  claim result
    == (not @is_new(card)
      and not @aside.has(card)
      and (not @schedules.has(card) or @schedules[card].days_left(today) == 0))

  @days_left(card, today) == 0
}

// The number of the day on which a card that's been met is or was due.
pub fn Progress.due_day(self, card: CardId, today: Date) -> Int {
  if @schedules.get(card) is some(schedule) { return schedule.reviewed.day_number() + schedule.gap }
  if @met_on.get(card) is some(some(date)) { date.day_number() } else { today.day_number() }
}

// A confusion waits while one of its cards is out of the deck, or set aside.
pub spec fn is_round_due(link: Confusion, deck: Deck, progress: Progress, today: Date) -> Bool {
  link.needs_round(today)
    and deck.cards.has(link.first.card)
    and deck.cards.has(link.second.card)
    and not progress.aside.has(link.first.card)
    and not progress.aside.has(link.second.card)
}

pub fn Progress.has_card_aside(self, link: Confusion) -> Bool {
  @aside.has(link.first.card) or @aside.has(link.second.card)
}

pub fn Progress.are_linked(self, one: CardId, another: CardId) -> Bool {
  claim result == any link in @confusions { link.joins(one, another) }

  @confusions.any(link => link.joins(one, another))
}

pub fn Progress.is_tangled(self, card: CardId) -> Bool {
  claim result == any link in @confusions { link.first.card == card or link.second.card == card }

  @confusions.any(link => link.has(card))
}

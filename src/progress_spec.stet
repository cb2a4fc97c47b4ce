// What each change to a learner's progress has to do. Only claims and proofs use these.
part of progress

// What a right answer does to a learner's progress.
pub spec fn is_success(
  before: Progress,
  after: Progress,
  card: CardId,
  today: Date,
  is_other_answer: Bool,
) -> Bool {
  opaque

  earns_day = before.why_no_day(card, today, is_other_answer) is none

  // A confusion stays open until each of its cards has earned two different days.
  stay_open = every link in before.confusions {
    is_untangled_by(link, card, today, earns_day)
      or after.confusions.has(link.after_success(card, today, earns_day))
  }

  // Then it closes, and no other appears.
  others_close = every link in after.confusions {
    any earlier in before.confusions {
      link == earlier.after_success(card, today, earns_day)
        and not is_untangled_by(earlier, card, today, earns_day)
    }
  }

  // A new card comes back the next day.
  schedule = if before.schedules.get(card) is some(earlier) {
    earlier.after_success(today)
  } else {
    Schedule { reviewed: today, gap: 1 }
  }

  stay_open
    and others_close
    and meets(before, after, card, none, today)
    and identical(after.aside, before.aside)
    and uses_up_day(before, after, card, today)
    and after.schedules.get(card) == schedule
    and not after.is_due(card, today)
    and keeps_other_schedules(before, after, card)
}

// A plain miss leaves every confusion as it was.
pub spec fn is_miss(before: Progress, after: Progress, card: CardId, today: Date) -> Bool {
  restarts_spacing(before, after, card, today)
    and meets(before, after, card, none, today)
    and identical(after.aside, before.aside)
    and after.confusions == before.confusions
    and uses_up_day(before, after, card, today)
}

// A look-alike changes nothing but the card's chance to earn today. `used` is that day, unless
// there was no chance to use up.
pub spec fn is_doubt(
  before: Progress,
  after: Progress,
  card: CardId,
  today: Date,
  used: Date?,
) -> Bool {
  opaque

  identical(after, Progress { ..before, used_days: after.used_days })
    and uses_up_day(before, after, card, today)
    and if used is none {
      identical(after, before)
    } else {
      used == today and not before.used_days.has(card, today)
    }
}

// Calling a look-alike a typo gives back the day that it used up, and changes nothing else.
pub spec fn is_doubt_withdrawn(
  before: Progress,
  after: Progress,
  card: CardId,
  used: Date?,
) -> Bool {
  opaque

  identical(after, Progress { ..before, used_days: after.used_days }) and every id: CardId {
    every date: Date {
      after.used_days.has(id, date)
        == (before.used_days.has(id, date) and not (id == card and used == date))
    }
  }
}

// A mix-up is a miss of `asked` alone, and links the two cards.
pub spec fn is_mix_up(
  before: Progress,
  after: Progress,
  asked: CardId,
  given: CardId,
  today: Date,
) -> Bool {
  opaque

  // Earlier successes with this pair no longer count, and no other pair is linked.
  starts_afresh = every link in after.confusions {
    if link.joins(asked, given) {
      link.first.earned_on.is_empty()
        and link.second.earned_on.is_empty()
        and link.first.practiced_on.is_empty()
        and link.second.practiced_on.is_empty()
        and link.mixed_up_on == today
    } else {
      before.confusions.has(link)
    }
  }

  others_stay = every link in before.confusions {
    link.joins(asked, given) or after.confusions.has(link)
  }

  uses_up_both_days = every id: CardId {
    every date: Date {
      after.used_days.has(id, date)
        == (before.used_days.has(id, date) or ((id == asked or id == given) and date == today))
    }
  }

  restarts_spacing(before, after, asked, today)
    and meets(before, after, asked, given, today)
    and (every id: CardId {
      after.aside.has(id) == (before.aside.has(id) and id != given)
    })
    and uses_up_both_days
    and after.confusions.count(link => link.joins(asked, given)) == 1
    and after.are_linked(asked, given)
    and starts_afresh
    and others_stay
}

// Each of these two cards is met today if it was new, and no other meeting changes.
pub spec fn meets(
  before: Progress,
  after: Progress,
  one: CardId,
  another: CardId?,
  today: Date,
) -> Bool {
  every id: CardId {
    if (id == one or id == another) and before.is_new(id) {
      after.met_on.has(id) and after.met_on[id] == today
    } else {
      after.met_on.get(id) == before.met_on.get(id)
    }
  }
}

// No spacing, link, earned day or meeting changes, and no other card is set aside or brought back.
pub spec fn only_moves(before: Progress, after: Progress, card: CardId) -> Bool {
  identical(after, Progress { ..before, aside: after.aside })
    and every id: CardId { id == card or after.aside.has(id) == before.aside.has(id) }
}

// Whether this side has earned two different days, counting a success with `card` today.
spec fn has_two_days(side: Side, card: CardId, today: Date, earns_day: Bool) -> Bool {
  any one in side.earned_on {
    (earns_day and side.card == card and one != today)
      or any another in side.earned_on { one != another }
  }
}

proof fn settles_on_second_day(
  side: Side,
  after: Side,
  card: CardId,
  today: Date,
  earns_day: Bool,
) {
  require every date: Date {
    after.earned_on.has(date)
      == (side.earned_on.has(date) or (earns_day and card == side.card and date == today))
  }

  claim after.is_settled() == has_two_days(side, card, today, earns_day)
}

spec fn is_untangled_by(link: Confusion, card: CardId, today: Date, earns_day: Bool) -> Bool {
  has_two_days(link.first, card, today, earns_day)
    and has_two_days(link.second, card, today, earns_day)
}

// Today is used up for the card if it's tangled, and no other day changes.
spec fn uses_up_day(before: Progress, after: Progress, card: CardId, today: Date) -> Bool {
  every id: CardId {
    every date: Date {
      after.used_days.has(id, date)
        == (before.used_days.has(id, date)
          or (id == card and date == today and before.is_tangled(card)))
    }
  }
}

spec fn keeps_other_schedules(before: Progress, after: Progress, card: CardId) -> Bool {
  every other: CardId {
    other == card or after.schedules.get(other) == before.schedules.get(other)
  }
}

// The card's spacing starts again, so it's due today, and no other card's changes.
spec fn restarts_spacing(before: Progress, after: Progress, card: CardId, today: Date) -> Bool {
  after.schedules.get(card) == Schedule { reviewed: today, gap: 0 }
    and (after.is_due(card, today) or after.aside.has(card))
    and keeps_other_schedules(before, after, card)
}

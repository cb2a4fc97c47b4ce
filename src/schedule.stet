// When a card comes back. Each review that succeeds about doubles the gap before the next.
import time { Date, days_between }

// A card's last review that counted, and how many days to leave after it.
pub data Schedule { reviewed: Date, gap: Size = 0 }

// A new card and a missed one are both due at once.
pub fn Schedule.starting(today: Date) -> Schedule {
  claim result.gap == 0 and result.days_left(today) == 0

  Schedule { reviewed: today }
}

// Travel can put the last review a day ahead of today. Any more means that the clock was wrong, and
// that mustn't hide a card for years.
fn Schedule.is_misdated(self, today: Date) -> Bool { days_between(today, @reviewed) > 1 }

// Returns 0 if the card is due or overdue.
pub fn Schedule.days_left(self, today: Date) -> Int {
  claim 0 <= result <= @gap + 1
  claim if days_between(today, @reviewed) <= 1 {
    result == max(@gap - days_between(@reviewed, today), 0)
  } else {
    result == 0
  }

  if @is_misdated(today) { return 0 }
  max(@gap - days_between(@reviewed, today), 0)
}

// A card that's left alone falls due on the day that was promised, and stays due.
pub proof fn falls_due_as_promised(schedule: Schedule, today: Date, later: Date) {
  require today <= later, schedule.days_left(today) > 0
  claim (schedule.days_left(later) == 0)
    == (days_between(today, later) >= schedule.days_left(today))
}

pub fn Schedule.after_success(self, today: Date) -> Schedule {
  // A review that was due puts the next one further off.
  claim if days_between(@reviewed, today) >= @gap { result.reviewed == today and result.gap > @gap }

  // One that a wrong clock dated in the future keeps the gap that it had earned, and no more.
  claim if days_between(today, @reviewed) > 1 {
    result.reviewed == today and result.gap == max(@gap, 1)
  }

  // Early practice changes nothing, so cramming can't put a card off.
  claim if @days_left(today) > 0 { result == self }

  // Whatever the dates, a success never shortens the gap, or leaves the card due.
  claim result.gap >= @gap and result.days_left(today) > 0

  if @days_left(today) > 0 { return self }
  if @is_misdated(today) { return Schedule { reviewed: today, gap: max(@gap, 1) } }
  Schedule { reviewed: today, gap: @gap * 2 + 1 }
}

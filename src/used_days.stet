// The days on which each card has had its one chance to earn a day toward its confusions. They're
// all kept, since travel or a mended clock can bring a date back.
import time { Date }
import ./deck { CardId }

pub data UsedDays { by_card: Map<CardId, Set<Date>> = Map() }

pub fn UsedDays.has(self, card: CardId, date: Date) -> Bool {
  @by_card.get(card) is some(dates) and dates.has(date)
}

pub fn UsedDays.add(edit self, card: CardId, date: Date) {
  claim every id: CardId {
    every day: Date {
      @has(id, day) == ((old self).has(id, day) or (id == card and day == date))
    }
  }

  @by_card.get_or_insert(card, Set()).add(date)
}

pub fn UsedDays.remove(edit self, card: CardId, date: Date) {
  claim every id: CardId {
    every day: Date {
      @has(id, day) == ((old self).has(id, day) and not (id == card and day == date))
    }
  }

  if edit @by_card.get(card) is some(dates) { _ = dates.swap_remove(date) }
}

pub fn UsedDays.with_updated_ids(self) -> UsedDays {
  var updated = UsedDays {}
  for card, dates in @by_card {
    updated.by_card.get_or_insert(card.updated(), Set()).add_all(dates)
  }

  updated
}

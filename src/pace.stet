// How many new cards a day brings, and which.
import time { Date }
import ./deck { Card, Deck }
import ./progress { Progress, is_round_due }

pub const default_daily_limit = 20

// If it `teaches`, a new card is introduced before it's asked.
pub data Pace { daily_limit: Size = default_daily_limit, teaches: Bool = false }

pub spec fn met_count(deck: Deck, progress: Progress, today: Date) -> Int {
  progress.met_on.count((id, date) => date == today and deck.cards.has(id))
}

// How many more of the deck's cards may be met today.
pub fn Pace.room(self, deck: Deck, progress: Progress, today: Date) -> Size {
  claim result == max(@daily_limit - met_count(deck, progress, today), 0)

  // Mix-ups, or an earlier sitting with a higher limit, can take this past the limit.
  met = progress.met_on.count((id, date) => date == today and deck.cards.has(id))
  max(@daily_limit - met, 0)
}

// Those that aren't set aside, in the deck's order.
pub spec fn unmet_cards(deck: Deck, progress: Progress) -> [Card] {
  deck.cards.values().filter(card => progress.is_new(card.id) and not progress.aside.has(card.id))
}

pub fn Pace.todays_new_cards(self, deck: Deck, progress: Progress, today: Date) -> List<Card> {
  claim result.size == min(unmet_cards(deck, progress).size, @room(deck, progress, today))
  claim result == unmet_cards(deck, progress)[..result.size]
  claim every card in result {
    deck.cards.get(card.id) == card and progress.is_new(card.id) and not progress.aside.has(card.id)
  }

  var cards =
    deck.cards.values().filter(card => progress.is_new(card.id) and not progress.aside.has(card.id))
  cards.truncate(@room(deck, progress, today))
  cards
}

pub spec fn is_all_done(deck: Deck, progress: Progress, today: Date, pace: Pace) -> Bool {
  (every id, _ in deck.cards { not progress.is_due(id, today) })
    and (every link in progress.confusions { not is_round_due(link, deck, progress, today) })
    and (unmet_cards(deck, progress).is_empty()
      or met_count(deck, progress, today) >= pace.daily_limit)
}

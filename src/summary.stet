// Works out the clusters of tangled cards, and what's due in the coming week.
import graph
import time { Date }
import ./confusion { Confusion }
import ./deck { Card, CardId, Deck }
import ./pace { Pace, is_all_done, unmet_cards }
import ./progress { Progress, is_round_due }

pub const days_ahead = 7

// `earned_days` is the fewest that the card has earned in any of its confusions.
pub data TangledCard { card: Card, earned_days: Int }

// Cards that open confusions connect, directly or through each other.
pub data Cluster { cards: List<TangledCard> = [], mix_ups: Int = 0 }

pub data Day { reviews: List<Card> = [], rounds: Int = 0 }

// `days` has today, with all that's overdue, and then each of the days ahead. `new_today` is how
// many of the `new_cards` the limit still has room for. Cards that are `set_aside` count in nothing
// else.
pub data Summary {
  clusters: List<Cluster>,
  days: List<Day>,
  new_cards: Int,
  new_today: Int,
  set_aside: Int,
}

// The cards whose next review is this many days ahead, in the deck's order.
spec fn due_in(deck: Deck, progress: Progress, today: Date, ahead: Int) -> [Card] {
  deck.cards.values().filter(card => progress.days_left(card.id, today) == ahead)
}

// Returns the coming days' reviews, and the number of new cards.
fn sort_into_days(deck: Deck, progress: Progress, today: Date) -> (List<Day>, Int) {
  claim result.0.size == 8
  claim every ahead, day in result.0 { day.reviews == due_in(deck, progress, today, ahead) }
  claim result.1 == unmet_cards(deck, progress).size

  var days = List.filled(days_ahead + 1, Day {}), new_cards = 0
  for id, card in deck.cards {
    wait = progress.days_left(id, today) else {
      if not progress.aside.has(id) { new_cards += 1 }
      continue
    }

    if wait <= days_ahead { days[wait].reviews.push(card) }
  }

  (days, new_cards)
}

pub fn Summary.new(deck: Deck, progress: Progress, today: Date, pace: Pace) -> Summary {
  claim result.days.size == 8
  claim every ahead, day in result.days { day.reviews == due_in(deck, progress, today, ahead) }
  claim result.new_cards == unmet_cards(deck, progress).size
  claim result.set_aside == progress.aside.count(id => deck.cards.has(id))
  claim result.new_today == pace.todays_new_cards(deck, progress, today).size
  claim result.days[0].rounds
    == progress.confusions.count(link => is_round_due(link, deck, progress, today))

  // It says that there's work today exactly when a sitting would ask something.
  claim result.has_work_today() == not is_all_done(deck, progress, today, pace)

  links = progress.confusions.filter(
    link => deck.cards.has(link.first.card)
      and deck.cards.has(link.second.card)
      and not progress.has_card_aside(link)
  )
  var (days, new_cards) = sort_into_days(deck, progress, today)
  prove days[0].reviews.is_empty() == every id, _ in deck.cards { not progress.is_due(id, today) }

  // A round that's done for today comes back tomorrow.
  days[0].rounds = links.count(link => link.needs_round(today))
  days[1].rounds = links.count(link => not link.needs_round(today))

  prove days[0].rounds
    == progress.confusions.count(link => is_round_due(link, deck, progress, today))
  prove (days[0].rounds == 0)
    == every link in progress.confusions { not is_round_due(link, deck, progress, today) }

  new_today = min(new_cards, pace.room(deck, progress, today))
  set_aside = progress.aside.count(id => deck.cards.has(id))
  Summary { clusters: find_clusters(deck, links), days, new_cards, new_today, set_aside }
}

pub fn Summary.has_work_today(self) -> Bool { @new_today > 0 or @days[0] != Day {} }

// The cluster with the most mix-ups comes first.
fn find_clusters(deck: Deck, links: [Confusion]) -> List<Cluster> {
  var earned_days = Map<CardId, Int>()
  var mix_ups = Map<CardId, Int>()
  var edges = List<(CardId, CardId)>()
  for link in links {
    for side in [link.first, link.second] {
      edit fewest = earned_days.get_or_insert(side.card, side.earned_on.size)
      fewest = min(fewest, side.earned_on.size)
    }

    // Only one side takes the count, so that a cluster's total has each mix-up once.
    mix_ups.get_or_insert(link.first.card, 0) += link.times
    edges.extend([(link.first.card, link.second.card), (link.second.card, link.first.card)])
  }

  groups = graph.strongly_connected_components(earned_days.keys(), edges)
  var clusters = groups.map(ids => Cluster {
    cards: ids
      .sorted_by(id => (id.answer[..], id.prompt[..]))
      .map(id => TangledCard { card: deck.cards[id], earned_days: earned_days[id] }),
    mix_ups: ids.sum(id => mix_ups.get(id) else 0),
  })

  clusters.sort_by(cluster => -cluster.mix_ups)
  clusters
}

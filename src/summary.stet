// Works out the clusters of tangled cards, and what's due in the coming week.
import graph
import time { Date }
import ./confusion { Confusion }
import ./deck { Card, CardId, Deck }
import ./progress { Progress }

pub const days_ahead = 7

// `right_days` is the fewest days that count for the card in any of its confusions.
pub data TangledCard { card: Card, right_days: Int }

// Cards that open confusions connect, directly or through each other.
pub data Cluster { cards: List<TangledCard> = [], mix_ups: Int = 0 }

pub data Day { reviews: List<Card> = [], rounds: Int = 0 }

// `days` has today, with all that's overdue, and then each of the days ahead.
pub data Summary { clusters: List<Cluster>, days: List<Day>, new_cards: Int }

pub fn Summary.new(deck: Deck, progress: Progress, today: Date) -> Summary {
  links = progress.confusions.filter(
    link => deck.cards.has(link.first.card) and deck.cards.has(link.second.card)
  )
  var days = List.filled(days_ahead + 1, Day {}), new_cards = 0
  for id, card in deck.cards {
    schedule = progress.schedules.get(id) else {
      new_cards += 1
      continue
    }

    wait = schedule.days_left(today)
    if wait <= days_ahead { days[wait].reviews.push(card) }
  }

  for link in links {
    days[if link.needs_round(today) { 0 } else { 1 }].rounds += 1
  }

  Summary { clusters: find_clusters(deck, links), days, new_cards }
}

pub fn Summary.has_work_today(self) -> Bool { @new_cards > 0 or @days[0] != Day {} }

// The cluster with the most mix-ups comes first.
fn find_clusters(deck: Deck, links: [Confusion]) -> List<Cluster> {
  var right_days = Map<CardId, Int>()
  var mix_ups = Map<CardId, Int>()
  var edges = List<(CardId, CardId)>()
  for link in links {
    for side in [link.first, link.second] {
      edit fewest = right_days.get_or_insert(side.card, side.right_on.size)
      fewest = min(fewest, side.right_on.size)
    }

    // Only one side takes the count, so that a cluster's total has each mix-up once.
    mix_ups.get_or_insert(link.first.card, 0) += link.times
    edges.extend([(link.first.card, link.second.card), (link.second.card, link.first.card)])
  }

  groups = graph.strongly_connected_components(right_days.keys(), edges)
  var clusters = groups.map(ids => Cluster {
    cards: ids
      .sorted_by(id => (id.answer[..], id.prompt[..]))
      .map(id => TangledCard { card: deck.cards[id], right_days: right_days[id] }),
    mix_ups: ids.sum(id => mix_ups.get(id) else 0),
  })

  clusters.sort_by(cluster => -cluster.mix_ups)
  clusters
}

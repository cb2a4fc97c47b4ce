import ./fixtures { day, sample_deck }

fn id(answer: Str) -> CardId {
  Deck.parse(sample_deck).cards.keys().first_where(card => card.answer == answer)
    else panic("no such answer")
}

fn mixed_up(pairs: [(Str, Str)]) -> Progress {
  var progress = Progress()
  for (asked, given) in pairs { progress.record_mix_up(id(asked), id(given), day(0)) }
  progress
}

fn on_day(progress: Progress, today: Int) -> Summary {
  Summary(Deck.parse(sample_deck), progress, day(today), Pace {})
}

fn Summary.tangles(self) -> List<(Text, Int)> {
  @clusters.map(cluster => (cluster.cards.map(each => each.card.answer).join(" "), cluster.mix_ups))
}

test "cards that are linked through each other are one cluster, and the worst comes first" {
  progress = mixed_up([("ser", "estar"), ("perro", "gato"), ("pero", "perro"), ("gato", "perro")])
  expect on_day(progress, 0).tangles() == [("gato pero perro", 3), ("estar ser", 1)]
}

test "a cluster comes apart when the confusion in its middle closes" {
  var progress = mixed_up([("ser", "perro"), ("perro", "gato"), ("gato", "coche")])
  for today in [1, 2] {
    for answer in ["perro", "gato"] { _ = progress.record_success(id(answer), day(today)) }
  }

  expect on_day(progress, 2).tangles() == [("perro ser", 1), ("coche gato", 1)]
}

test "a card that's no longer in the deck is left out" {
  summary = Summary(Deck.parse("dog = perro"), mixed_up([("gato", "perro")]), day(0), Pace {})
  expect summary.clusters.is_empty() and summary.days[1..].all(each => each == Day {})
  expect summary.days[0] == Day { reviews: [Card("dog", "perro")] }
}

test "the week runs from today to seven days on, and today has what's overdue" {
  var progress = Progress()
  for (answer, first_day, successes) in [
    ("perro", 0, 1),
    ("gato", 0, 2),
    ("ser", 0, 3),
    ("pero", -14, 4),
  ] {
    for later in [0, 1, 4, 11][..successes] {
      _ = progress.record_success(id(answer), day(first_day + later))
    }
  }

  // They're due on days 1, 4, 11 and 12.
  expect on_day(progress, 4).days.map(each => each.reviews.size) == [2, 0, 0, 0, 0, 0, 0, 1]
  expect on_day(progress, 3).days.map(each => each.reviews.size) == [1, 1, 0, 0, 0, 0, 0, 0]
  expect on_day(progress, 4).new_cards == 3
}

test "a contrast round that's done for today is due tomorrow" {
  var progress = mixed_up([("ser", "estar"), ("perro", "gato")])
  for answer in ["ser", "estar"] { _ = progress.record_success(id(answer), day(0)) }
  expect on_day(progress, 0).days.map(each => each.rounds) == [1, 1, 0, 0, 0, 0, 0, 0]
}

// The sample deck's answers, and one on a card that has since been taken out of it.
type Answer = perro | gato | ser | estar | pero | coche | carro | removed
type Event = mix_up(Answer, Answer) | right(Answer) | right_for_all | next_day
type Events = List<Event> where it.size <= 40

fn Answer.id(self) -> CardId {
  if self is :removed { CardId { prompt: "fish", answer: "pez" } } else { id(@name) }
}

// Returns the progress, and the day that it has reached.
fn after(events: [Event]) -> (Progress, Int) {
  var progress = Progress(), today = 0
  for event in events {
    match event {
      :mix_up(asked, given) => if asked != given {
        progress.record_mix_up(asked.id(), given.id(), day(today))
      }
      :right(answer) => _ = progress.record_success(answer.id(), day(today))
      :right_for_all => for answer in Answer.all {
        _ = progress.record_success(answer.id(), day(today))
      }
      :next_day => today += 1
    }
  }

  (progress, today)
}

fn shown_links(progress: Progress) -> List<Confusion> {
  gone = Answer.removed.id()
  progress.confusions.filter(link => link.first.card != gone and link.second.card != gone)
}

// All the cards that a chain of links leads to from `start`.
fn reachable(links: [Confusion], start: CardId) -> Set<CardId> {
  var found = Set.of([start])
  for _ in links {
    for link in links {
      cards = [link.first.card, link.second.card]
      if cards.any(card => found.has(card)) { found.extend(cards) }
    }
  }

  found
}

test "the clusters are the cards that chains of open confusions connect" (events: Events) {
  (progress, today) = after(events)
  clusters = on_day(progress, today).clusters
  links = shown_links(progress)
  sides = links.flat_map(link => [link.first, link.second])

  // Each tangled card is shown once, and no other is.
  shown = clusters.flat_map(cluster => cluster.cards)
  tangled = Set.of(sides.map(side => side.card))
  expect Set.of(shown.map(each => each.card.id)) == tangled and shown.size == tangled.size
  for each in shown {
    expect each.earned_days
      == sides.filter(side => side.card == each.card.id).map(side => side.earned_on.size).min()
  }

  for cluster in clusters {
    ids = Set.of(cluster.cards.map(each => each.card.id))
    expect ids == reachable(links, cluster.cards[0].card.id)
    expect cluster.mix_ups
      == links.filter(link => ids.has(link.second.card)).sum(link => link.times)
    expect cluster.cards.map(each => each.card.answer).is_sorted()
  }

  expect clusters.map(cluster => -cluster.mix_ups).is_sorted()
}

// The first of the coming days on which something is due, if the learner does nothing until then.
fn first_day(today: Int, is_due: fn(Date) -> Bool) -> Int? {
  [0, 1, 2, 3, 4, 5, 6, 7].first_where(ahead => is_due(day(today + ahead)))
}

test "the week shows each review and round on the first day that it would be asked" (
  events: Events,
) {
  (progress, today) = after(events)
  summary = on_day(progress, today)
  known = Deck.parse(sample_deck).cards
    .values()
    .filter(card => progress.schedules.has(card.id) or progress.is_tangled(card.id))
  expect summary.new_cards == 7 - known.size
  expect summary.days == [0, 1, 2, 3, 4, 5, 6, 7].map(ahead => Day {
    reviews: known.filter(
      card => first_day(today, date => progress.is_due(card.id, date)) == ahead
    ),
    rounds: shown_links(progress)
      .count(link => first_day(today, date => link.needs_round(date)) == ahead),
  })
}

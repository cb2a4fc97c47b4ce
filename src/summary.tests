import ./fixtures { day, sample_deck }

fn id(answer: Str) -> CardId {
  Deck.parse(sample_deck).cards.keys().first_where(card => card.answer == answer)
    else panic("no such answer")
}

fn mixed_up(pairs: [(Str, Str)]) -> Progress {
  var progress = Progress()
  for (asked, given) in pairs { progress.record_mix_up(id(asked), id(given), day(0)) }
  progress
}

fn on_day(progress: Progress, today: Int) -> Summary {
  Summary(Deck.parse(sample_deck), progress, day(today))
}

fn Summary.tangles(self) -> List<(Text, Int)> {
  @clusters.map(cluster => (cluster.cards.map(each => each.card.answer).join(" "), cluster.mix_ups))
}

test "cards that are linked through each other are one cluster, and the worst comes first" {
  progress = mixed_up([("ser", "estar"), ("perro", "gato"), ("pero", "perro"), ("gato", "perro")])
  expect on_day(progress, 0).tangles() == [("gato pero perro", 3), ("estar ser", 1)]
}

test "a cluster comes apart when the confusion in its middle closes" {
  var progress = mixed_up([("ser", "perro"), ("perro", "gato"), ("gato", "coche")])
  for today in [0, 1] {
    for answer in ["perro", "gato"] { _ = progress.record_success(id(answer), day(today)) }
  }

  expect on_day(progress, 1).tangles() == [("perro ser", 1), ("coche gato", 1)]
}

test "a card that's no longer in the deck is left out" {
  summary = Summary(Deck.parse("dog = perro"), mixed_up([("gato", "perro")]), day(0))
  expect summary.clusters.is_empty() and summary.days.all(each => each == Day {})
}

test "the week runs from today to seven days on, and today has what's overdue" {
  var progress = Progress()
  for (answer, first_day, successes) in [
    ("perro", 0, 1),
    ("gato", 0, 2),
    ("ser", 0, 3),
    ("pero", -14, 4),
  ] {
    for later in [0, 1, 4, 11][..successes] {
      _ = progress.record_success(id(answer), day(first_day + later))
    }
  }

  // They're due on days 1, 4, 11 and 12.
  expect on_day(progress, 4).days.map(each => each.reviews.size) == [2, 0, 0, 0, 0, 0, 0, 1]
  expect on_day(progress, 3).days.map(each => each.reviews.size) == [1, 1, 0, 0, 0, 0, 0, 0]
  expect on_day(progress, 4).new_cards == 3
}

test "a contrast round that's done for today is due tomorrow" {
  var progress = mixed_up([("ser", "estar"), ("perro", "gato")])
  for answer in ["ser", "estar"] { _ = progress.record_success(id(answer), day(0)) }
  expect on_day(progress, 0).days.map(each => each.rounds) == [1, 1, 0, 0, 0, 0, 0, 0]
}

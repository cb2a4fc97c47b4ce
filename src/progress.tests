import ./fixtures { day }

const dog = CardId { prompt: "dog", answer: "perro" }
const cat = CardId { prompt: "cat", answer: "gato" }
const fish = CardId { prompt: "fish", answer: "pez" }

test "a miss starts a card's spacing again" {
  var progress = Progress()
  for today in [0, 1, 4] { _ = progress.record_success(dog, day(today)) }
  expect not progress.is_due(dog, day(10)) and progress.is_due(dog, day(11))

  progress.record_miss(dog, day(11))
  _ = progress.record_success(dog, day(11))
  expect progress.is_due(dog, day(12))
}

// Mixes up dog and cat on day 0, and then gets these cards right on these days.
fn is_open_after(successes: [(CardId, Int)]) -> Bool {
  var progress = Progress()
  progress.record_mix_up(dog, cat, day(0))
  for (card, today) in successes { _ = progress.record_success(card, day(today)) }
  progress.are_linked(cat, dog)
}

test "a confusion closes once each card has earned two days" {
  expect not is_open_after([(dog, 1), (cat, 1), (dog, 2), (cat, 2)])
  expect not is_open_after([(dog, 1), (dog, 2), (cat, 30), (cat, 90)])
}

test "a confusion stays open while either card has earned fewer than two days" {
  expect is_open_after([(dog, 0), (cat, 0), (dog, 0), (cat, 0)])
  expect is_open_after([(dog, 0), (cat, 0), (dog, 1), (cat, 1)])
  expect is_open_after([(dog, 1), (cat, 1), (dog, 1), (cat, 1)])
  expect is_open_after([(dog, 1), (cat, 2)])
  expect is_open_after([(dog, 0), (dog, 1), (dog, 2), (cat, 2), (fish, 3)])
}

test "mixing a pair up again, either way round, starts its days again" {
  var progress = Progress()
  progress.record_mix_up(dog, cat, day(0))
  for (card, today) in [(dog, 1), (cat, 1), (dog, 2)] {
    _ = progress.record_success(card, day(today))
  }

  progress.record_mix_up(cat, dog, day(2))
  expect progress.confusions == [
    Confusion {
      first: Side { card: cat },
      second: Side { card: dog },
      mixed_up_on: day(2),
      times: 2,
    },
  ]
}

test "one success can close several confusions" {
  var progress = Progress()
  for other in [cat, fish] { progress.record_mix_up(dog, other, day(0)) }
  for card in [dog, cat, fish] { _ = progress.record_success(card, day(1)) }
  for card in [cat, fish] { expect progress.record_success(card, day(2)).is_empty() }
  expect progress.record_success(dog, day(2)).size == 2 and progress.confusions.is_empty()
}

test "progress reads back as it was saved" (progress: Progress) {
  expect json.decode_saved<Progress>(json.encode(progress)) == progress
}

test "saved progress is refused if it has a confusion that should have closed" {
  var progress = Progress()
  progress.record_mix_up(dog, cat, day(0))
  for card in [dog, cat] { _ = progress.record_success(card, day(1)) }
  saved = json.encode(progress)
  settled = saved.replace(`["2027-01-07"]`, `["2027-01-07","2027-01-08"]`)
  expect json.decode_saved<Progress>(saved) == progress
  expect json.decode_saved<Progress>(settled) fails _
}

import ./fixtures { day }

const dog = CardId { prompt: "dog", answer: "perro" }

test "a miss starts a card's spacing again" {
  var progress = Progress()
  for today in [0, 1, 4] { progress.record_success(dog, day(today)) }
  expect not progress.is_due(dog, day(10)) and progress.is_due(dog, day(11))

  progress.record_miss(dog, day(11))
  progress.record_success(dog, day(11))
  expect progress.is_due(dog, day(12))
}

import ./fixtures { day }

test "reviews that succeed on time get further apart" {
  var schedule = Schedule.starting(day(0)), today = 0, gaps = List<Int>()
  for _ in 0..6 {
    schedule = schedule.after_success(day(today))
    gaps.push(schedule.days_left(day(today)))
    today += schedule.gap
  }

  expect gaps == [1, 3, 7, 15, 31, 63]
}

test "a late review counts from the day that it's done" {
  schedule = Schedule { reviewed: day(0), gap: 3 }
  expect schedule.days_left(day(40)) == 0
  expect schedule.after_success(day(40)) == Schedule { reviewed: day(40), gap: 7 }
}

test "a review that a wrong clock dated in the future is due now, and keeps its gap" {
  schedule = Schedule { reviewed: day(3650), gap: 3 }
  expect schedule.days_left(day(0)) == 0
  expect schedule.after_success(day(0)) == Schedule { reviewed: day(0), gap: 3 }
}

test "crossing the date line doesn't make a card due" {
  expect Schedule { reviewed: day(1), gap: 3 }.days_left(day(0)) == 4
}

// Helpers that several modules' tests share.
import time { Date }

// Day 0 is Wednesday, January 6, 2027.
pub fn day(number: Int) -> Date {
  Date.of(2027, 1, 6)?.plus_days(number) else panic("that day is outside the calendar")
}

pub const sample_deck = """
  dog = perro
  cat = gato
  to be (lasting) = ser
  to be (for now) = estar
  but = pero
  car = coche
  car = carro
  """

pub const number_deck = """
  one = uno
  two = dos
  three = tres
  four = cuatro
  five = cinco
  six = seis
  seven = siete
  eight = ocho
  """

// Every list of at most `size` of these items.
pub fn lists_up_to<T: Copy>(size: Int, items: [T]) -> List<List<T>> {
  var lists: List<List<T>> = [[]]
  if size == 0 { return lists }
  for rest in lists_up_to(size - 1, items) {
    for item in items { lists.push([item] + rest) }
  }

  lists
}

// All that one wrong, extra or missing key or one swap makes of these keys. The wrong and extra
// ones come from `extras`.
pub fn with_one_slip<T: Copy>(keys: [T], extras: [T]) -> List<List<T>> {
  var found = List<List<T>>()
  for at in 0..=keys.size {
    for key in extras {
      found.push(keys[..at] + [key] + keys[at..])
      if at < keys.size { found.push(keys[..at] + [key] + keys[at + 1..]) }
    }

    if at < keys.size { found.push(keys[..at] + keys[at + 1..]) }
    if at + 1 < keys.size {
      found.push(keys[..at] + [keys[at + 1], keys[at]] + keys[at + 2..])
    }
  }

  found
}

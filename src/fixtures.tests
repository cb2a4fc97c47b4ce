// Helpers that several modules' tests share.
import time { Date }

// Day 0 is Wednesday, January 6, 2027.
pub fn day(number: Int) -> Date {
  Date.of(2027, 1, 6)?.plus_days(number) else panic("that day is outside the calendar")
}

pub const sample_deck = """
  dog = perro
  cat = gato
  to be (lasting) = ser
  to be (for now) = estar
  but = pero
  car = coche
  car = carro
  """

pub const number_deck = """
  one = uno
  two = dos
  three = tres
  four = cuatro
  five = cinco
  six = seis
  seven = siete
  eight = ocho
  """

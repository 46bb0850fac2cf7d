// A type whose `where` calls a function.

fn check_sum(text: Str) -> Int {
  var sum = 0
  for at, byte in text.bytes { sum += Int(byte) * at }
  sum
}

pub type Code = Text where check_sum(it) % 7 == 0

import local/tenure { TenureMap }
import local/tenure/timeline { Timeline }

data Hour { count: F64 }

Hour is Timeline {
  Length = F64

  fn tick(self) -> Int { @count.to_int() else panic("that isn't an hour") }
  fn from_tick(tick: Int) -> Hour? { Hour { count: F64(try u16.of(tick)) } }
  fn ticks_in(length: F64) -> Int { length.to_int() else panic("that isn't a rest") }
}

fn main() {
  var tags = TenureMap<Text, Text, Hour>.new(rest: 7.0)
  tags.add_to_stock("A")
  _ = tags.issue("Ann", Hour { count: 1.0 })
  Console.print("{tags.pairings().size}")
}

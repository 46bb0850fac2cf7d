test "a leap day is a tick like any other" {
  leap_day = Date { year: 2028, month: 2, day: 29 }
  expect Date.from_tick(leap_day.tick() - 1) == Date { year: 2028, month: 2, day: 28 }
  expect Date.from_tick(leap_day.tick() + 1) == Date { year: 2028, month: 3, day: 1 }
}

test "a tick beyond the calendar is no time at all" {
  expect Date.from_tick(Date { year: 9999, month: 12, day: 31 }.tick() + 1) is none
  expect Date.from_tick(Date { year: 0, month: 1, day: 1 }.tick() - 1) is none
  expect Moment.from_tick(each(Int.min_value(), Int.max_value())) is none
}

test "a Duration is counted in the same ticks as a Moment" {
  expect (Moment.epoch() + 90m).tick() == Moment.epoch().tick() + Moment.ticks_in(90m)
}

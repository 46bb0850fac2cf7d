// The kinds of time that the package provides keep the rules that its other proofs assume.

import time { Date }
import ../timeline { Timeline }

// The map stores ticks, so it relies on getting the same time back from one.
pub proof fn ticks_lose_nothing(date: Date, moment: Moment, number: Int) {
  claim Date.from_tick(date.tick()) == date
  claim Moment.from_tick(moment.tick()) == moment
  claim Int.from_tick(number.tick()) == number
}

// The map's check of `from_tick` never fails for these kinds of time.
pub proof fn times_have_the_tick_asked_for(tick: Int) {
  claim if Date.from_tick(tick) is some(date) { date.tick() == tick }
  claim if Moment.from_tick(tick) is some(moment) { moment.tick() == tick }
  claim if Int.from_tick(tick) is some(number) { number.tick() == tick }
}

pub proof fn ticks_keep_order(date: Date, other_date: Date, moment: Moment, other_moment: Moment) {
  claim (date < other_date) == (date.tick() < other_date.tick())
  claim (moment < other_moment) == (moment.tick() < other_moment.tick())
}

// Each tick between two times is a time too. So if a rest ends on a tick that isn't one, as the
// claims about `:out_of_time` and `:none_free` allow, there's no later time either.
pub proof fn ticks_have_no_gaps(dates: (Date, Date), moments: (Moment, Moment), tick: Int) {
  claim if dates.0.tick() <= tick <= dates.1.tick() { Date.from_tick(tick) is not none }
  claim if moments.0.tick() <= tick <= moments.1.tick() { Moment.from_tick(tick) is not none }
  claim Int.from_tick(tick) is not none
}

// The map's claims count a rest in ticks. That's as many days, or as long, as the user asked for.
pub proof fn rests_are_as_long_as_given(
  date: Date,
  days: Int,
  moment: Moment,
  later: Moment,
  number: Int,
) {
  claim if date.plus_days(days) is some(rested) {
    rested.tick() == date.tick() + Date.ticks_in(days)
  }

  claim later.tick() == moment.tick() + Moment.ticks_in(later - moment)
  claim number.tick() == number and Int.ticks_in(number) == number
}

// This file is only here for its proofs. The package's users can't import it.

import time { Date }
import ./timeline { Timeline }

// The map stores ticks, so it relies on getting the same time back from one.
pub proof fn ticks_lose_nothing(date: Date, moment: Moment) {
  claim Date.from_tick(date.tick()) == date
  claim Moment.from_tick(moment.tick()) == moment
}

pub proof fn ticks_keep_order(date: Date, other_date: Date, moment: Moment, other_moment: Moment) {
  claim (date < other_date) == (date.tick() < other_date.tick())
  claim (moment < other_moment) == (moment.tick() < other_moment.tick())
}

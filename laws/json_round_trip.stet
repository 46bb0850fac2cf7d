// What a map is saved as comes back from JSON unchanged.

import json
import time { Date }
import ../tenure { Pairing, Retirement }

// A pairing is read back from JSON just as it was written, with each kind of time.
pub proof fn json_loses_no_pairing(
  dated: List<Pairing<Int, Text, Date>>,
  timed: List<Pairing<Int, Text, Moment>>,
  counted: List<Pairing<Int, Text, Int>>,
) {
  claim json.try_decode<List<Pairing<Int, Text, Date>>>(json.encode(dated)) == dated
  claim json.try_decode<List<Pairing<Int, Text, Moment>>>(json.encode(timed)) == timed
  claim json.try_decode<List<Pairing<Int, Text, Int>>>(json.encode(counted)) == counted
}

// So is a retirement.
pub proof fn json_loses_no_retirement(
  dated: List<Retirement<Int, Date>>,
  timed: List<Retirement<Int, Moment>>,
  counted: List<Retirement<Int, Int>>,
) {
  claim json.try_decode<List<Retirement<Int, Date>>>(json.encode(dated)) == dated
  claim json.try_decode<List<Retirement<Int, Moment>>>(json.encode(timed)) == timed
  claim json.try_decode<List<Retirement<Int, Int>>>(json.encode(counted)) == counted
}

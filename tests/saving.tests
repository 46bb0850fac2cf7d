// Saves and loads a map, or just its pairings. `Saved`, `save` and `load` are README.md's.

import json { Json }
import tenure { Pairing, Retirement, TenureMap }
import time { Date }
import ./helpers { front_desk }

type Badges = TenureMap<Int, Text, Date>

data Saved is Json {
  rest: Int,
  stock: List<Int>,
  retirements: List<Retirement<Int, Date>>,
  pairings: List<Pairing<Int, Text, Date>>,
}

fn save(badges: Badges) -> Text {
  json.encode(Saved {
    rest: badges.rest,
    stock: badges.stock(),
    retirements: badges.retirements(),
    pairings: badges.pairings(),
  })
}

fn load(text: Str) -> Badges {
  saved = json.decode_strict<Saved>(text)
  if saved.rest < 0 {
    fail json.Error { path: "rest", reason: "can't be negative" }.with_logged_path("rest")
  }

  var badges = Badges.new(saved.rest)
  for label in saved.stock { badges.add_to_stock(label) }
  for retired in saved.retirements { badges.retire(retired.label, retired.at) }
  for held in saved.pairings { badges.pair(held.label, held.owner, held.start, held.end) }
  badges
}

fn day(number: Int) -> Date {
  Date { year: 2026, month: 1, day: 1 }.plus_days(number) else panic("the tests' days are near")
}

// Returns a map with the same rest, stock and pairings as one whose times are numbers of days.
fn dated(numbered: helpers.Badges) -> Badges {
  var badges = Badges.new(numbered.rest)
  for label in numbered.stock() { badges.add_to_stock(label) }
  for held in numbered.pairings() {
    badges.pair(held.label, held.owner, day(held.start), held.end.map(day))
  }

  badges
}

test "a map that's saved and loaded gives the same answers" {
  var badges = dated(front_desk())
  badges.retire(5, at: day(60))
  badges.retire(9, at: day(0))

  var loaded = load(save(badges))
  expect loaded.rest == 7 and loaded.stock() == [5, 3, 1, 2, 4]
  expect loaded.free_labels("Eve", day(30), day(60)) == [5, 3, 1, 2]
  expect loaded.free_labels("Eve", day(30), day(61)) == [3, 1, 2]
  expect loaded.pair(9, "Eve", day(30)) fails :retired(9, at) and at == day(0)
}

test "the free labels go by a corrected owner, before and after a map is saved and loaded" {
  var badges = Badges.new(rest: 7)
  for label in [1, 2, 3] { badges.add_to_stock(label) }
  badges.pair(2, "Ann", day(0), day(10))
  expect badges.free_labels("Bob", day(30)) == [1, 3, 2]

  expect badges.correct(2, at: day(5), to: "Bob") == "Ann"
  for map in [badges, load(save(badges))] {
    expect map.free_labels("Bob", day(30)) == [2, 1, 3]
    expect map.free_labels("Ann", day(30)) == [1, 3, 2]
  }
}

const lost_badge = `{"rest":7,"stock":[2,1],"retirements":[{"label":1,"at":"2026-01-11"}],`
  + `"pairings":[{"label":1,"owner":"Ann","start":"2026-01-01","end":"2026-01-11"},`
  + `{"label":2,"owner":"Ann","start":"2026-01-11"}]}`

// A round trip would still pass if a field were renamed, and users' saved files wouldn't load.
test "the JSON that all of a map is saved as doesn't change" {
  var badges = Badges.new(rest: 7)
  for label in [2, 1] { badges.add_to_stock(label) }
  badges.pair(1, "Ann", day(0))
  _ = badges.replace(1, at: day(10))
  expect save(badges) == lost_badge
  expect save(load(lost_badge)) == lost_badge
}

test "a file with repeats and touching periods loads, and is saved without them" {
  untidy = `{"rest":7,"stock":[2,1,2],`
    + `"retirements":[{"label":1,"at":"2026-06-01"},{"label":1,"at":"2026-09-01"}],`
    + `"pairings":[{"label":1,"owner":"Ann","start":"2026-02-01","end":"2026-03-01"},`
    + `{"label":1,"owner":"Ann","start":"2026-01-01","end":"2026-02-01"}]}`
  tidy = `{"rest":7,"stock":[2,1],"retirements":[{"label":1,"at":"2026-06-01"}],`
    + `"pairings":[{"label":1,"owner":"Ann","start":"2026-01-01","end":"2026-03-01"}]}`
  expect save(load(untidy)) == tidy
}

test "a file that's edited to give someone a retired label is refused, and not cut to fit" {
  edited = lost_badge.replace(`"at":"2026-01-11"`, `"at":"2026-01-05"`)
  expect load(edited) fails :retired(1, _)
}

// Pairings can also be saved by themselves, with no rest, stock or retirements.
data Register is Json { pairings: List<Pairing<Int, Text, Date>> }

test "a list of pairings can be saved as JSON and read back" {
  var badges = Badges.new(rest: 7), loaded = copy badges
  badges.pair(7, "Ann", Date { year: 2026, month: 1, day: 5 })
  _ = badges.hand_over(7, "Bob", Date { year: 2026, month: 3, day: 1 })
  saved = json.encode(Register { pairings: badges.pairings() })
  for held in json.decode<Register>(saved).pairings {
    loaded.pair(held.label, held.owner, held.start, held.end)
  }

  expect loaded.pairings() == badges.pairings()
}

// A round trip would still pass if a field were renamed, and users' saved files would be misread.
test "the JSON that a list of pairings is saved as doesn't change" {
  var badges = Badges.new(rest: 7)
  badges.pair(7, "Ann", Date { year: 2026, month: 1, day: 5 })
  _ = badges.hand_over(7, "Bob", Date { year: 2026, month: 3, day: 1 })
  saved = `{"pairings":[{"label":7,"owner":"Ann","start":"2026-01-05","end":"2026-03-01"},`
    + `{"label":7,"owner":"Bob","start":"2026-03-08"}]}`
  expect json.encode(Register { pairings: badges.pairings() }) == saved
  expect json.decode<Register>(saved).pairings == badges.pairings()
}

test "a strict read refuses a misspelled end, which a plain one takes to mean for good" {
  edited = `{"pairings":[{"label":7,"owner":"Ann","start":"2026-01-05","End":"2026-03-01"}]}`
  expect json.decode<Register>(edited).pairings[0].end is none
  expect json.decode_strict<Register>(edited) fails json.Error { .. }
}

test "a list of pairings that was saved before there were stocks still loads" {
  saved = `[{"label":7,"owner":"Ann","start":"2026-01-01","end":"2026-01-11"}]`
  var badges = Badges.new(rest: 7)
  for held in json.decode_strict<List<Pairing<Int, Text, Date>>>(saved) {
    badges.pair(held.label, held.owner, held.start, held.end)
  }

  expect badges.pairings() == [Pairing { label: 7, owner: "Ann", start: day(0), end: day(10) }]
}

test "a rest between Moments is saved exactly, as microseconds" {
  tags = TenureMap<Int, Text, Moment>.new(rest: 90m + 1us)
  micros = json.decode<Int>(json.encode(tags.rest.micros()))
  expect TenureMap<Int, Text, Moment>.new(micros * 1us).rest == 90m + 1us
}

test "however many microseconds a saved rest is, a map of Moments can use it" {
  var tags = TenureMap<Int, Text, Moment>.new(each(1, 1 << 60, Int.max_value()) * 1us)
  tags.pair(1, "Ann", Moment.epoch(), Moment.epoch() + 1h)
  expect tags.pair(1, "Bob", Moment.epoch() + 1h) fails :too_soon_after(_)
}

const empty_map = `{"rest":0,"stock":[],"retirements":[],"pairings":[]}`

test "a file that's edited to have a negative rest is refused, and names the rest" {
  edited = empty_map.replace("0", each("-7", "-1"))
  expect load(edited) fails json.Error { path: "rest", .. }
}

test "a file with a rest of zero loads" { expect load(empty_map) == Badges.new(rest: 0) }

// What a file could be edited to hold. It has few labels and owners, so that they often clash.
type Label = Int where 1 <= it <= 3
type Person is Json = ann | bob

data Edited is Json {
  rest: Int,
  stock: List<Label>,
  retirements: List<Retirement<Label, Date>>,
  pairings: List<Pairing<Label, Person, Date>>,
}

test "whatever a file holds, it loads or fails in a way that can be caught" (edited: Edited) {
  loaded = load(json.encode(edited)) catch failure {
    expect (failure is json.Error { path: "rest", .. }) == (edited.rest < 0)
    return
  }

  expect loaded.rest == edited.rest
  expect load(save(loaded)).pairings().size == loaded.pairings().size
}

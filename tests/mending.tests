// Follows README.md's steps for the jobs that take more than one call.

import tenure { Pairing }
import ./helpers { Badges, Held, entered, held, stocked }

fn stop_lost(edit badges: Badges, label: Int, at: Int) {
  bookings = badges.label_history(label).filter(booking => booking.start > at)
  for booking in bookings { badges.release(label, booking.start) }
  _ = badges.replace(label, at) catch _ { badges.retire(label, at) }
  for booking in bookings { _ = badges.issue(booking.owner, booking.start, booking.end) }
}

test "a lost badge with a later booking is stopped, and both owners get another" {
  booking = held(1, "Bob", 100, 120)
  var badges = stocked([1, 2, 3], [held(1, "Ann", 0, 20), booking])
  expect badges.replace(1, at: 10) fails :label_taken(obstacle) and obstacle == booking
  expect badges.retire(1, at: 10) fails :label_taken(obstacle) and obstacle == booking

  stop_lost(edit badges, 1, at: 10)
  expect badges.retired_at(1) == 10
  expect badges.pairings()
    == [held(1, "Ann", 0, 10), held(2, "Ann", 10, 20), held(3, "Bob", 100, 120)]
}

test "with no badge to replace it, a lost one can still be retired" {
  var badges = stocked([1], [held(1, "Ann", 0, 20)])
  expect badges.replace(1, at: 10) fails :none_free(none)
  badges.retire(1, at: 10)
  expect badges.owner_history("Ann") == [held(1, "Ann", 0, 10)]
}

test "with no other badge, a withdrawn booking waits until one is added to the stock" {
  var badges = stocked([1], [held(1, "Ann", 0, 20), held(1, "Bob", 100, 120)])
  badges.release(1, at: 100)
  expect badges.replace(1, at: 10) fails :none_free(none)
  expect badges.retire(1, at: 10) succeeds
  expect badges.issue("Bob", 100, 120) fails :none_free(none)

  badges.add_to_stock(2)
  expect badges.issue("Bob", 100, 120) == 2
  expect badges.pairings() == [held(1, "Ann", 0, 10), held(2, "Bob", 100, 120)]
}

type Day = Int where 0 <= it <= 60
type Person = ann | bob | cy

// One of three people has a badge for a while, or for good.
data Entry { person: Person, start: Day, days: Day? }

// Enters those that the map accepts.
fn enter(edit badges: Badges, label: Int, entries: [Entry]) {
  for entry in entries {
    end = entry.days.map(days => entry.start + days)
    badges.pair(label, entry.person.name, entry.start, end) catch _ {}
  }
}

test "a lost badge can always be stopped, and nobody loses a day" (entries: List<Entry>, at: Day) {
  var badges = stocked([1, 2, 3, 4])
  enter(edit badges, 1, entries)
  before = copy badges

  stop_lost(edit badges, 1, at)
  expect badges.retired_at(1) == at
  for day in 0..130 {
    owner = before.owner_at(1, day) else continue
    label = badges.label_at(owner, day) else panic("{owner} has no badge on day {day}")
    expect (label == 1) == (day < at)
  }
}

// Mends two pairings that were entered the wrong way round.
fn uncross(edit badges: Badges, one: Held, other: Held) {
  badges.release(one.label, at: one.start)
  badges.release(other.label, at: other.start)
  badges.pair(one.label, other.owner, one.start, one.end)
  badges.pair(other.label, one.owner, other.start, other.end)
}

test "two badges that were entered the wrong way round are mended with their dates" {
  (one, other) = (held(1, "Ann", 0, 20), held(2, "Bob", 0, 20))
  var badges = entered([one, other])
  expect badges.correct(1, at: 5, to: "Bob") fails :owner_taken(obstacle) and obstacle == other
  expect badges.correct(2, at: 5, to: "Ann") fails :owner_taken(obstacle) and obstacle == one

  uncross(edit badges, one, other)
  expect badges.pairings().sorted_by(pairing => pairing.label)
    == [held(1, "Bob", 0, 20), held(2, "Ann", 0, 20)]
}

test "if the last step is refused on a copy, the map itself is as it was" {
  (one, other, third) = (held(1, "Ann", 0, 20), held(2, "Bob", 0, 40), held(3, "Ann", 30, 50))
  badges = entered([one, other, third])

  var draft = copy badges
  expect uncross(edit draft, one, other) fails :owner_taken(obstacle) and obstacle == third
  expect draft.pairings() == [held(1, "Bob", 0, 20), third]
  expect badges == entered([one, other, third])
}

test "a swap doesn't mend them, since the badges rest" {
  var badges = entered([held(1, "Ann", 0, 20), held(2, "Bob", 0, 20)])
  expect badges.swap(1, 2, at: 0) == 7
  expect badges.owner_history("Ann") == [held(2, "Ann", 7, 20)]
  expect badges.owner_history("Bob") == [held(1, "Bob", 7, 20)]
}

test "any such mix-up is mended to the true record" (ones: List<Entry>, others: List<Entry>) {
  var truth = entered([])
  enter(edit truth, 1, ones)
  enter(edit truth, 2, others)
  for true_one in truth.label_history(1) {
    for true_other in truth.label_history(2) {
      one = Pairing { ..true_one, owner: true_other.owner }
      other = Pairing { ..true_other, owner: true_one.owner }
      right = truth.pairings().filter(pairing => pairing != true_one and pairing != true_other)

      // The map would have refused some mistakes when they were made.
      var badges = entered(right + [one, other]) catch _ { continue }
      uncross(edit badges, one, other)
      expect badges == truth
    }
  }
}

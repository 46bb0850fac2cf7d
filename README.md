# tenure
Badge numbers, phone extensions and radio tags get handed on, so an old record's label means nothing without its date. This Stet package remembers who had each label, and when. You can ask who had a badge on a given day, or who it could have meant if you only know the month. It refuses any change that would give a label two owners at once, or an owner two labels.

Add it to your program with `stet add PATH/TO/tenure local/tenure`. This program then runs as it stands, and prints what its comments show.

```stet
import local/tenure { TenureMap }
import time { Date }

fn day(text: Str) -> Date { Date.parse(text) else panic("that isn't a date") }

fn main() {
  // Labels are Ints, owners are Texts and times are Dates. A badge rests 7 days between owners.
  var badges = TenureMap<Int, Text, Date>.new(rest: 7)
  badges.pair(41, "Ann", day("2026-01-05"))

  start = badges.hand_over(41, to: "Cy", at: day("2026-03-10"))
  Console.print("{start}")  // 2026-03-17
  Console.print(badges.owner_at(41, day("2026-02-01")) else "nobody")  // Ann

  owners = badges.possible_owners(41, day("2026-03-01"), day("2026-03-31"))
  Console.print(owners.join(" or "))  // Ann or Cy

  badges.pair(41, "Di", day("2026-04-01")) catch refusal {
    Console.print("{refusal}")  // the label is taken: Cy has 41 from 2026-03-17 onward
  }

  // Given a stock, the map picks the badge.
  for number in 41..=43 { badges.add_to_stock(number) }
  issued = badges.issue("Di", day("2026-04-01"))
  replacement = badges.replace(issued, at: day("2026-05-04"))
  Console.print("Di lost {issued}, and has {replacement}")  // Di lost 42, and has 43
}
```
demo/main.stet is a longer example. To build it, run `stet build demo/main.stet -o tmp/demo`.

## Everyday use
A **pairing** says that an owner has a label for a period. The period includes its start and not its end, and with no end it goes on for good. A map also has a **rest**, which is how long a label has to be unused before it goes to a different owner. A label that goes back to the owner who last had it needn't rest.

Labels and owners can be of any type that could be a Map's key. Times can be `Date`s, with the rest in days, or `Moment`s, with a Duration such as `90m`, or `Int`s. You can also bring [your own kind of time](#your-own-kind-of-time). If your program has claims, read [the one limit on releasing](#the-one-limit-on-releasing) too.

### Recording who has a label
| Call | What it does |
|-|-|
| `new(rest)` | Makes an empty map, whose rest never changes. The rest may be zero, and a negative one panics. |
| `pair(label, owner, start, end)` | Stores a pairing. `end` is optional. History can be entered in any order, and touching periods of the same pair become one. |
| `release(label, at)` | Ends the pairing that the label has at that time. To withdraw a mistaken pairing, release it at its start. If it was joined to a later period of the same pair, **that goes too**, so `pair` that one again. |
| `hand_over(label, to, at, end)` | Releases the label, and pairs it with a new owner **once it has rested**. `end` is optional. Returns the new start. |
| `swap(one, other, at)` | Releases two labels, and gives each to the other's owner **once they have rested**. Each owner keeps the end that they had. Returns the new start. |
| `correct(label, at, to)` | Puts **the whole** of the pairing that the label has at that time under another owner, with the same dates. Returns the owner that it was under. See [Correcting an owner](#correcting-an-owner). |

### Looking things up
| Call | What it does |
|-|-|
| `owner_at(label, time)`, `label_at(owner, time)` | Looks up either side, or returns none. |
| `possible_owners(label, earliest, latest)` | Lists everyone who had the label in a span. It includes **both** bounds, and either may be `none`. Fails with `BackwardSpan` if they're reversed. |
| `possible_labels(owner, earliest, latest)` | Lists every label that the owner had in a span, in the same way. |
| `label_history(label)`, `owner_history(owner)` | Lists each `Pairing { label, owner, start, end }`, oldest first. |
| `pairings()` | Lists all of the map's pairings, oldest first. |
| `rest` | Holds the rest period. It's a field that you can read. |

### Issuing labels from a stock
If you tell the map which labels you have, it can choose one for you.

| Call | What it does |
|-|-|
| `add_to_stock(label)`, `stock()` | Adds a label to the end of the stock, unless it's there already, or lists the stock. Labels outside it can still be paired by hand. |
| `free_labels(owner, start, end)` | Lists the stocked labels that `pair` would accept, in the order below. `end` is optional. It's refused if the period is empty, or as `:owner_taken` if the owner has a label during it. |
| `issue(owner, start, end)` | Pairs the owner with the first free label, and returns it. It's refused as the list is, or as `:none_free`. |
| `replace(label, at)` | Retires a lost label, and issues its owner another from that very time to the end that they had. Returns the new label. It's refused as `:not_held`, or else as the retiring or the issue would be, and then **the label isn't retired**. See [Stopping a lost label](#stopping-a-lost-label). |

The free labels are ordered by each one's last pairing before the start, and ties go by the stock's order.
1. First come those that this owner had last, latest end first, so a returning owner gets their own back.
2. Next come those with no such pairing.
3. Last come the others, earliest end first, so old records are least likely to be misread.

### Retiring a label
| Call | What it does |
|-|-|
| `retire(label, at)` | Takes any label out of use from that time, and ends the pairing that it has then, as a release does. It's refused as `:label_taken` if the label has a later one. Retiring again keeps the earlier time. Earlier history can still be entered. |
| `reinstate(label)` | Lifts the label's retirement, if it has one. It brings back no pairing. |
| `retired_at(label)` | Returns the time of the label's retirement, or none. |
| `retirements()` | Lists each `Retirement { label, at }`. |

### When a change is refused
A change that's refused changes nothing, and fails with a `Refusal`. Print it for a message, or match on it. The first four cases hold the pairing that's in the way, which `obstacle()` also returns. If several things are in the way, NOTES.md says which one is named.

| Refusal | Why |
|-|-|
| `:label_taken(pairing)` | Somebody has the label during the period, even if it's the same owner. |
| `:owner_taken(pairing)` | The owner has another label during the period. |
| `:too_soon_after(pairing)` | The label would still be resting from an earlier owner. |
| `:too_close_before(pairing)` | The label couldn't rest before a later owner. |
| `:retired(label, at)` | Somebody would have the label at or after its retirement. This is named before any pairing. |
| `:empty_period` | A new pairing wouldn't start before its end, as when an owner's time runs out during a swap's rest. |
| `:not_held(label)` | Nobody has the label that was to be given up or corrected. |
| `:same_owner(owner)` | A handover or a correction is to the label's own owner, or a swap is of a label with itself. |
| `:out_of_time` | The rest would run past the last time that there is, such as the year 9999. |
| `:none_free(start)` | No stocked label is free. `start` is the earliest later one at which an issue with the same owner and end would succeed, or none if there's no such start. |

## Saving a map
A map is its rest, its stock, its retirements and its pairings. Save all four, and the map that you load gives the same answers.

```stet
import json { Json }
import local/tenure { Pairing, Retirement, TenureMap }
import time { Date }

type Badges = TenureMap<Int, Text, Date>

data Saved is Json {
  rest: Int,
  stock: List<Int>,
  retirements: List<Retirement<Int, Date>>,
  pairings: List<Pairing<Int, Text, Date>>,
}

fn save(badges: Badges) -> Text {
  json.encode(Saved {
    rest: badges.rest,
    stock: badges.stock(),
    retirements: badges.retirements(),
    pairings: badges.pairings(),
  })
}

fn load(text: Str) -> Badges {
  saved = json.decode_strict<Saved>(text)
  if saved.rest < 0 {
    fail json.Error { path: "rest", reason: "can't be negative" }.with_logged_path("rest")
  }

  var badges = Badges.new(saved.rest)
  for label in saved.stock { badges.add_to_stock(label) }
  for retired in saved.retirements { badges.retire(retired.label, retired.at) }
  for held in saved.pairings { badges.pair(held.label, held.owner, held.start, held.end) }
  badges
}
```
- However the file was edited, `load` returns a map or fails with a `json.Error` or a `Refusal`, which you can catch. Keep its test of the rest, since `new` panics on a negative one.
- Read with `json.decode_strict` if people edit the file, or a misspelled `end` means for good.
- With Moments the rest is a Duration, which has no JSON. Save `badges.rest.micros()`, and load `saved.rest * 1us` after the same test.
- A list of pairings that was saved by itself loads too. Decode it as a `List` of `Pairing`s, and `pair` each in a new map with the rest that you kept. If that's in a file too, test it as `load` does.

## Stopping a lost label
If `replace` is refused as `:none_free` or `:not_held`, `retire` will stop the label, **as long as it has no later pairing**. Its owner, if it has one, is left without a label.

If it has a later pairing, `retire` is refused as `:label_taken`, and `replace` is refused too. Say that Ann has 1 from 0 to 20 and loses it at 10, and Bob is booked for it from 100 to 120.
1. Note each pairing in `label_history(1)` that starts after the loss, and withdraw it by releasing it at its start: `release(1, at: 100)`.
2. Replace the label: `replace(1, at: 10)`. If that's refused, `retire(1, at: 10)` will now do.
3. Give each withdrawn booking another label, with the same dates: `issue("Bob", 100, 120)`. If none is free, add one to the stock and issue again, since Bob has no booking until then.

## Correcting an owner
`badges.correct(41, at: day("2026-02-01"), to: "Anne")` mends a pairing that was entered under the wrong person or a misspelled name. Any time within the pairing will do, and the label may be unstocked or retired since.
- It's refused as `:not_held`, as `:same_owner`, or as `:owner_taken` if the right owner has another label at any time in the pairing.
- The mistaken owner's other pairings stay theirs. If one is of the same label and less than a rest period away, the correction is refused as `:too_soon_after` or `:too_close_before`. If both are mistaken, withdraw one, correct the other, and `pair` the first again.
- Periods that have been joined are one pairing, and are corrected together. With no rest, a corrected pairing joins any that it touches of the same pair, so **correcting it back would take those too**.

### Two labels that were entered the wrong way round
Say that Ann was entered with 1 and Bob with 2, both from 0 to 20, but Bob really had 1 and Ann had 2. One call corrects one pairing, so each correction is refused as `:owner_taken`.
1. Note the dates of both pairings, from `label_history`.
2. Withdraw both, by releasing each at its start: `release(1, at: 0)` and `release(2, at: 0)`.
3. Pair each label with its right owner, for the same dates: `pair(1, "Bob", 0, 20)` and `pair(2, "Ann", 0, 20)`.

Some other pairing may be in the way of step 3. So take the steps on a copy of the map, and keep that only if none is refused.

**A swap won't do.** It records that the labels really changed hands, so they rest first. With a rest of 7, `swap(1, 2, at: 0)` is accepted, and leaves both owners with no label from 0 to 7, which never happened.

## Your own kind of time
The map counts time in whole steps, called ticks: days for Dates, and microseconds for Moments. To use another kind of time, implement `Timeline`. It gives each time its tick, and **ticks must have no gaps**: the next time always has the next tick.

Nothing warns you if they have. Skipped ticks count toward a rest, so it's too short, and the map takes a rest that ends on one for the end of time. An issue then says that no label is free even with a later start, and a handover or a swap is refused as `:out_of_time`, though neither is true. The proofs depend on this rule.

So number working days five to a week, and not by the calendar. The first Monday is 0, its Friday is 4, and the next Monday is 5. If you leave out holidays, give those no number either. The rest is then in working days.

```stet
import local/tenure { TenureMap }
import local/tenure/timeline { Timeline }

// `day` is from 0 for Monday to 4 for Friday.
data Workday { week: i32, day: Int } where 0 <= day <= 4

Workday is Timeline {
  Length = Int

  fn tick(self) -> Int { Int(@week) * 5 + @day }
  fn ticks_in(length: Int) -> Int { length }
  fn from_tick(tick: Int) -> Workday? {
    Workday { week: try i32.of(tick.floor_div(5)), day: tick.floor_mod(5) }
  }
}

fn main() {
  var badges = TenureMap<Int, Text, Workday>.new(rest: 2)
  badges.pair(1, "Ann", Workday { week: 0, day: 0 })
  start = badges.hand_over(1, to: "Bob", at: Workday { week: 0, day: 3 })
  Console.print("week {start.week}, day {start.day}")  // week 1, day 0
}
```

If your program has claims, [the one limit on releasing](#the-one-limit-on-releasing) applies, as it does with any kind of time.

## The one limit on releasing
A program with no claims releases, whatever its types. The limit is on programs that have claims, and it applies to every kind of time, including Dates, Moments and Ints.

A program with any claim proves the map's main rules again for its own types, which takes some ten seconds for each kind of map. Its `Timeline` may overflow, panic, loop or recurse, and its labels and owners may be recursive. But **keep your own rules away from the map**:
- No `where` or claim in a label's or an owner's type, or in a part of one, does more than compare values and sizes. So `100 <= it <= 999` is fine, and a call, an `every` or an `any` isn't.
- No code that calls the map, itself or through other functions, has anything to prove. So it has no claim or proof step, calls nothing with a `proved require`, and doesn't itself build or change a value whose type has a claim.

Many programs outside this limit release anyway. One that doesn't still builds and runs, but `stet prove` and `stet release` end with "the claim at … isn't proved", naming a line of yours or one in deps/local.tenure. Above that they say why, and each reason has a change that keeps your claim.

| Stet says | What to change |
|-|-|
| "it depends on `Code`, which isn't proved", where `Code` is your type | Give the map the plain type, such as `Text` in place of `Text where is_valid(it)`. The rest of your program can keep the checked one. |
| "its proof doesn't get past `Hour.tick`", or that a search got stuck or reached its limit | Move the claim, or the building of the value, to a function that doesn't call the map, and pass it the map's answers. If the claim is about the map itself, give the map Int labels, Int or Text owners and Int times, such as `time.tick()`, which are types that its own proofs cover. |

## Costs
These figures were measured by hand, and they vary a good deal from one machine or run to another. Take them as a rough guide.

- **A lookup** is a hash lookup and a binary search of one history. A million handovers, with lookups of each, took about half a second and 200 MB with Ints.
- **A search** by `possible_owners` or `possible_labels` reads every pairing in its span. Over a million pairings of one label, that took 8 to 27 ms.
- **Entering a pairing** moves the later ones of its label and its owner, so load very long histories oldest first, as `pairings()` gives them. In reverse the time is quadratic: 100,000 pairings of a single label took 3.5 seconds, and 400,000 took 80.
- **A correction** moves the later pairings of its label and both owners in the same way. For the oldest of one label's million pairings that took about 4 ms, and for the newest about 0.01 ms. So correcting a long history oldest first is quadratic. For 100,000 pairings of one label, it took 16 seconds.
- **An issue** searches each stocked label's history, and sorts the free labels, as `free_labels` and `replace` do. With 10,000 labels and two million pairings, each call took 2 to 21 ms, even when it was refused. So issuing a whole stock is quadratic. For 10,000 labels, it took 2 to 3 seconds.

## What's proved
Stet's prover shows that these hold for every input, within the limits at the end of this section.
- A label never has two owners at once, an owner never has two labels, and the two lookups always agree.
- Two different owners of a label are always at least the rest period apart.
- Nobody has a label at or after its retirement.
- A change that's accepted adds and ends exactly the periods described above, and leaves all other history alone. Only `retire`, `replace` and `reinstate` change a retirement, and just their own label's. Retiring twice keeps the earlier time.
- The stock changes only when a label is added, keeps its order, and has no label twice. The rest never changes.
- The free labels are exactly the stocked ones that `pair` would accept, once each and in the order above. An issue gives the first of them, and is refused only if there's none or the list is refused.
- When no label is free, `:none_free` gives the earliest later start that would get one. It gives none only if no later start would.
- After a replacement the lost label is retired, and its owner has the first free label, a different one, for all the time that they had left.
- An empty period is refused. After a handover the new owner has the label once it has rested, and after a swap each owner has the other's.
- A correction puts the whole of that one pairing under the new owner, returns the old one, and changes nothing about when any label was in use. It's refused only as `:not_held`, as `:same_owner`, or for a different pairing that's really in its way, in that order.
- A change that's refused changes nothing, and the reason that it gives is true. An obstacle really does conflict, and is shown with the whole of its period and no more.
- If several things are in the way, the refusal names the first in the order that NOTES.md gives. When `retire`, `free_labels` or `issue` names a pairing, it's the earliest one in the way.
- `possible_owners` and `possible_labels` list exactly those that were paired during the span, once each.
- A label's or an owner's history is true, complete and in order, and no two of its periods of the same pair touch.
- `pairings()` lists every pairing, whole, once and oldest first, and nothing else. If you `pair` them, in any order, in a new map with the same rest, none is refused, and it has just the same pairings.
- If you rebuild a map in the steps that `load` takes above, nothing is refused, and it has the same rest, stock, retirements and pairings.
- A list of pairings or of retirements is read back from JSON just as it was written, with Int labels, Text owners, and Dates, Moments or Ints. That's proved for `json.try_decode`. The strict reader that `load` uses is only tested.
- Dates, Moments and Ints come back as they went in, are kept in their natural order with no gaps in their ticks, and rest for just as long as you asked.

### Where the proofs stop
- They cover any kind of time whose ticks have no gaps, but only Int labels, and Int or Text owners. The code just hashes, compares and copies labels and owners, and some other types are tested.
- With a `Timeline` of your own, it's up to you to give the next time the next tick, and to have `ticks_in` convert the rest correctly. If two times share a tick, the map takes them for the same time, and nothing warns you.
- They're about calls that return, and say nothing of time or memory.

## What's only tested
- Tests check the exact words of each `Refusal` and of `BackwardSpan`.
- They check the exact JSON that a map is saved as, and that `load` reads back the text that `save` wrote.
- They check that no edited text stops `load`. Its own guards are proved (test/release_readme.sh), but the JSON reader is only tried on edited files.
- They follow the steps for stopping a lost label, and for mending two that were entered the wrong way round (tests/mending.tests).
- They check the order of possible owners and labels.
- They check which reason a handover or a swap gives when it has several, and one of them is `:not_held`, `:same_owner`, `:out_of_time` or `:empty_period`.
- The changes, their refusals and the lookups are also compared with a day-by-day model (tests/model.tests), and the answers for a million pairings are checked in a built program (test/large.stet).
- Long histories of many shapes have to be entered oldest first, and loaded again, in at most 15 times as long as an ordinary one takes (test/growth.stet).
- With two million pairings, listing, issuing and replacing have to take under 50 ms from 10,000 labels, and under 0.2 ms from 20 (test/issuing.stet).
- Separate programs that add the package are released, and have to print what their ordinary builds do. The scripts named release in test/ and slow/ try some sixty, including this page's examples and the two changes for a program that's outside the limit.

## What's checked at run time
The map panics in two cases.
- It panics if `new` is given a negative rest. The `load` above fails before it would pass one.
- It panics if a faulty `Timeline` of your own can't turn a stored tick back into a time, or turns a tick into a time that has another. That's checked for each time that the map works out.

## Changing the package
AGENTS.md says where the code and the tests are, and what to read before you change a proof. NOTES.md has the rules that must always hold, and a few finer ones that this page leaves out.

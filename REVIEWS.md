# Reviews

## 2027-01-08, at 067fec3
**No bug found.**

### What was tried
All of it was through a separate program that added the package with `stet add`.
- 576,000 random calls of every kind, compared with a new model in Python: each answer, each refusal with its obstacle, and the pairings, retirements and lookups after each call. Times were Ints, Dates and Moments at both ends of their ranges, and rests went from 0 to the largest allowed. None differed.
- README's example, and its `save` and `load`: odd text (empty, quotes, NUL, emoji), extreme labels and dates, and two million pairings (166 MB, loaded in 3 s). A file that's cut at any point, doubled, or has a repeated pairing or a bad date is refused. Moments read back exactly, even outside the years 0 to 9999.
- Optionals, tuples, records, byte lists, Decimals and i128s as labels or owners.
- 100,000 and then 400,000 swaps, issues, retirements, refusals, touching periods and narrow searches. Each run took under half a second.
- README's proved rules, each against its claims. None was false or overstated, but the JSON one didn't say which reader it's proved for. In a scratch copy, `stet prove` caught a slip that spared Int times and one that hit only Moments, so the proofs do cover any `Timeline`.

### For the owner to decide
These aren't bugs, since README.md or NOTES.md allows each, but they could hurt a user. The rest is 7 unless it's given.
1. **Undoing a correction can take real history with it.** With a rest of 0, label 1 is Bob's from 0 to 10, Ann's from 10 to 20, and Bob's from 20 for good. Correct it at 15 to Bob, and then back to the Ann that was returned. Ann now has it from 0 for good, and both of Bob's periods are gone. Both calls succeed, and neither says which dates it changed.
2. **So can mending a mistake that touches a real period.** Ann has 1 from 10 to 20, and is entered by mistake from 0 to 10. `release(1, 0)` leaves no pairing at all, and `correct(1, 5, "Bob")` gives Bob 0 to 20. For this and the one above, should the calls tell the desk which period they changed?
3. **Two badges entered the wrong way round can't be corrected directly.** Ann has 1 and Bob has 2, both from 0 to 20. Each correction is refused as `:owner_taken`. `swap(1, 2, 0)` is accepted, but leaves both labels with no owner from 0 to 7. Three corrections through a made-up owner work, which README doesn't mention. This is close to NOTES.md's open question, whose case and way round both behave as written.
4. **README's `load` panics on a file that's edited to have `"rest": -7`.** The other bad edits that were tried gave a failure that the caller can catch.
5. **Some bulk jobs take quadratic time.** Issuing all of a stock of 10,000, with two million past pairings, took 50 s (5 ms each, as the ticket allows). Correcting all 100,000 pairings of one label, oldest first, took 4 s.

Two gaps that the owner has already settled are still as README says. Entering one label's 200,000 pairings newest first took 5 s. A `Timeline` of minutes whose tick is an hour accepted Ann from 0 to 90 and Bob from 70, and then named Bob at 65.

## 2027-01-08, second review, at 208759a
**One bug found: a program that uses the package can't be released.** No wrong answer was found with Dates, Moments or Ints.

### The bug
**Input.** Run `stet new app tool`, and in app, `stet add PATH/TO/tenure local/tenure`. Replace src/main.stet with README's first example, delete the starter's src/main.tests, and run `stet release`.

**The right answer** is a program at out/main. SPEC.md asks for "a package that other programs import", and `stet release` is how a Stet program ships. The starter releases with the package added, as long as it doesn't use it.

**What happened.** Nothing was built. There were six errors, at history.stet 52:3, 80:16, 80:55, 82:62, 105:41 and 118:6. The first was:

    deps/local.tenure/history.stet:52:3: error: unproved: This range may be out of bounds, and `must only panic explicitly` covers it. This is in package `local/tenure`. Its author needs to fix it.

- A program with just `TenureMap<Int, Text, Int>.new(rest: 7)` and `pair(1, "Ann", 0)` fails too, with four errors. So did each of three other choices of label and owner type, and the package as it was at 4a3fe46.
- It also fails with `--thorough`, `--fresh` or `--js`, and with a claim or the same `must` line in the importer. No way round was found short of editing the package.
- Nothing shows it sooner. The importer's `stet check`, `stet build`, `stet prove` and `stet prove deps` all pass, and its unreleased build prints the right answers. In this repository, `stet release` and `stet release demo/main.stet` pass.

### What else was tried
All of it was through separate programs that added the package, and none of it went wrong.
- A million labels stocked, paired, withdrawn, retired and reinstated, with patterned keys (multiples of 2^40, tuples, and long texts that differ only in the middle). That took 3 s at most, and 4 to 7 times as long as a quarter of a million.
- The order of `pairings()` and `free_labels` for a million labels, against a known answer: all tied, rising and then falling, and spread over Int's range or at both of its ends.
- 300 tasks issuing from a stock of 100 through a shared port. Each label went out once. Also changing a map while looping over its pairings, or after copying it.
- JSON round trips with optionals, variants, tuples, lists, u64s and i128s as labels or owners. Edited files with zone offsets, leap seconds, nanoseconds, and a repeated, null or mistyped `end`.
- README's example and the small cases above, run as JavaScript. The output was the same.

### For the owner to decide
1. **A `Timeline` that skips ticks gets false refusals.** Take weekdays only, with the day's number as its tick, 0 a Monday, a rest of 2 and a stock of just label 1. Ann has it from 0 to 4. Issuing to Bob from 1 says "no label is free, even with a later start", though issuing from 7 succeeds. Handing over at 3 is refused as `:out_of_time`. A comment in timeline.stet forbids skipped ticks, so this isn't counted as a bug. But README only asks for "later times larger ticks", and calls both refusals proved for "any kind of time".
2. **A lost badge that's booked for someone later can't be stopped in one call.** With a rest of 7 and a stock of 1 and 2, Ann has 1 from 0 to 20, and Bob from 100 to 120. `replace(1, 10)` is refused as `:label_taken`. README says "To stop it anyway, `retire` it", but that's refused in the same way, as the stock's ticket asked. Should README say to withdraw Bob's pairing first?
3. **A wide search reads every pairing in its span,** which README's costs don't mention. With a million pairings of one label among three owners, each `possible_owners` over all of them took 7 ms.

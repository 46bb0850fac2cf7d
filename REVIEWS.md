# Reviews

## 2027-01-08, at 067fec3
**No bug found.**

### What was tried
All of it was through a separate program that added the package with `stet add`.
- 576,000 random calls of every kind, compared with a new model in Python: each answer, each refusal with its obstacle, and the pairings, retirements and lookups after each call. Times were Ints, Dates and Moments at both ends of their ranges, and rests went from 0 to the largest allowed. None differed.
- README's example, and its `save` and `load`: odd text (empty, quotes, NUL, emoji), extreme labels and dates, and two million pairings (166 MB, loaded in 3 s). A file that's cut at any point, doubled, or has a repeated pairing or a bad date is refused. Moments read back exactly, even outside the years 0 to 9999.
- Optionals, tuples, records, byte lists, Decimals and i128s as labels or owners.
- 100,000 and then 400,000 swaps, issues, retirements, refusals, touching periods and narrow searches. Each run took under half a second.
- README's proved rules, each against its claims. None was false or overstated, but the JSON one didn't say which reader it's proved for. In a scratch copy, `stet prove` caught a slip that spared Int times and one that hit only Moments, so the proofs do cover any `Timeline`.

### For the owner to decide
These aren't bugs, since README.md or NOTES.md allows each, but they could hurt a user. The rest is 7 unless it's given.
1. **Undoing a correction can take real history with it.** With a rest of 0, label 1 is Bob's from 0 to 10, Ann's from 10 to 20, and Bob's from 20 for good. Correct it at 15 to Bob, and then back to the Ann that was returned. Ann now has it from 0 for good, and both of Bob's periods are gone. Both calls succeed, and neither says which dates it changed.
2. **So can mending a mistake that touches a real period.** Ann has 1 from 10 to 20, and is entered by mistake from 0 to 10. `release(1, 0)` leaves no pairing at all, and `correct(1, 5, "Bob")` gives Bob 0 to 20. For this and the one above, should the calls tell the desk which period they changed?
3. **Two badges entered the wrong way round can't be corrected directly.** Ann has 1 and Bob has 2, both from 0 to 20. Each correction is refused as `:owner_taken`. `swap(1, 2, 0)` is accepted, but leaves both labels with no owner from 0 to 7. Three corrections through a made-up owner work, which README doesn't mention. This is close to NOTES.md's open question, whose case and way round both behave as written.
4. **README's `load` panics on a file that's edited to have `"rest": -7`.** The other bad edits that were tried gave a failure that the caller can catch.
5. **Some bulk jobs take quadratic time.** Issuing all of a stock of 10,000, with two million past pairings, took 50 s (5 ms each, as the ticket allows). Correcting all 100,000 pairings of one label, oldest first, took 4 s.

Two gaps that the owner has already settled are still as README says. Entering one label's 200,000 pairings newest first took 5 s. A `Timeline` of minutes whose tick is an hour accepted Ann from 0 to 90 and Bob from 70, and then named Bob at 65.

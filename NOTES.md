# Notes

## Open questions
- **Does a handover or a swap have to wait out the rest period?** SPEC.md gives no exception, so
  it does. The old pairing ends at the time given, and the new one starts a rest period later. So
  in a swap, both owners are without a label in between.
- **Is it reuse when a label goes back to the owner who last had it?** We say no, since no record
  could be put down to the wrong owner. That owner doesn't have to wait.
- **Do owners rest too?** We say no. An owner may take a new label as they give up the old one.
- **In a swap, does a planned end go with the label or with the owner?** We say the owner, so a
  visitor who swaps badges with an employee still leaves on the same day.

## Rules that must always hold
1. A label never has two owners at once, and an owner never has two labels.
2. Asking who had a label and asking what that owner had always agree.
3. A label never goes to another owner until it has rested, in whatever order pairings are entered.
4. A change that's refused changes nothing, and names what's really in its way. Nothing is refused
   without a cause.
5. A change that's accepted does what was asked, and leaves the rest of history alone.
6. Touching periods of the same pair become one.
7. The possible owners for a span are everyone who had the label during it, and nobody else.

## Other rules
- If several pairings are in the way, one is named. The label's earliest overlap comes first, then
  the owner's, then the nearest earlier owner within the rest period, then the nearest later one.
  A swap goes through all of those for the owner of its first label, and then for the other owner.
- A handover's new pairing doesn't inherit the old one's end. With no `end`, it's for good.
- A release, a handover or a swap only ends the pairing that's in force at its time. Later pairings
  stay, and may be obstacles.
- A pairing that any of them ends at its very start is removed, as if it had never been. A handover
  or a swap still waits out the rest period then.
- A map has one rest period for all of its labels, which is fixed when it's made.
- Labels and owners are compared exactly, so "Ann" and "ann" are two owners.
- In `pairings()`, those that start at the same time are in no promised order.

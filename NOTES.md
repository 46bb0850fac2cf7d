# Notes

## Open questions
None.

## Rules that must always hold
1. A label never has two owners at once, and an owner never has two labels. Asking who had a label
   and asking what that owner had always agree.
2. A label never goes to another owner until it has rested, in whatever order pairings are entered.
3. Nobody has a label at or after its retirement.
4. Touching periods of the same pair become one.
5. A change that's accepted does what was asked, and leaves the rest of history alone. So a
   correction changes whose that one pairing is, and nothing about when any label was in use.
6. A change that's refused changes nothing, retirements included, and names what's really in its
   way. Nothing is refused without a cause, so an issue fails for want of a label only when none is
   free.
7. The possible owners for a span are everyone who had the label during it, and nobody else.
8. The free labels are exactly the stocked ones that the map would accept.
9. A map that's saved and loaded again gives the same answers. No saved text, however it was edited,
   stops a program that loads it as README.md shows.
10. A separate program that uses the package can be released, and then gives the same answers as its
    ordinary build. The only exceptions are under "The one limit on releasing" in README.md. The
    map's main rules are claims on its type, and are never loosened to spare a release.

## Other rules
- **The order of refusals.** If several things are in the way, one is named. The label's retirement
  comes first, then its earliest overlap, then the owner's, then the nearest earlier owner within
  the rest period, then the nearest later one. A swap goes through all of those for the owner of its
  first label, and then for the other owner.
- A correction that isn't "not held" or "same owner" is refused just as the corrected pairing would
  be if the mistaken one had never been entered.
- Owners don't rest. One may take a new label as they give up the old one.
- A handover's new pairing doesn't inherit the old one's end.
- A release, a handover or a swap leaves later pairings where they are, and they may be obstacles.
- A pairing that any change ends at its very start is removed, as if it had never been. A handover
  or a swap still waits out the rest period then.
- A pairing that would run into its label's retirement is never cut short to fit. So one with no end
  is refused, however far off the retirement is.
- A retired label keeps its place in the stock, and is still free for periods that end by then.
- A replacement always comes from the stock, though the lost label needn't have.
- Labels and owners are compared exactly, so "Ann" and "ann" are two owners.
- In `pairings()`, those that start at the same time are in no promised order. `retirements()` has
  no promised order at all.

# Notes

## Open questions about the spec
- **Should a negative pull fail a blend at a target that isn't checked?** The ticket only names checked targets, so it doesn't. Such a target gets no blend, or one that's within the values but means nothing.
- **What if a target is at a reading's place, and another reading's pull on it is infinite too?** With 1 / r², that takes a reading within about 1e-154. The rule for (0, 0) is taken to cover it. A pull there that's negative or NaN still fails the call.

## Rules that must always hold
These hold for blends too, with readings for sources and blends for totals. A target may have no blend.
1. Every source acts on every target exactly once, either directly or through a summary.
2. Boxes that touch, even at a corner, never use summaries with each other.
3. I never get an answer as a success if its spot checks missed my tolerance. The order is raised, or I'm told of the shortfall.
4. The error that I'm told is the one that was measured, on the totals that I'm given.
5. I get one total for each target, in the order of my targets, and none is infinite or NaN.
6. The same input gives the same answer, on any number of cores.
7. No blend is ever below the least value or above the greatest, among the readings with a weight above 0. That goes for unchecked targets and shortfalls too.

## Other rules
- While there's a higher order to try, the spot checks have to pass by a factor of 4, since unchecked targets may do worse. Once `max_order` has been tried, meeting the tolerance is enough.
- The first order follows from `tolerance` alone. A loose `absolute_tolerance` doesn't lower it, since the checked totals may be much smaller than the rest.
- In a sum, terms of a summary are left out where they're negligible beside the totals around the target. Where those are far below the largest checked total, up to 8 times as much is left out, so which targets are checked has a slight effect on the totals.
- If several orders were tried, the answer is the one with the smallest miss, which may not be the last.
- Half of the spot checks are spread evenly over the targets. A quarter are beside strong sources, unless the targets are the sources' own positions. The rest favor outliers and thinly filled regions. One that's picked twice is checked once, and every order uses the same ones.
- A coordinate of -0 is the same as 0, and the kernel is never given a -0.
- With no sources every total is 0, and with no targets there are no totals. The error is 0 in both cases.
- If every checked total is truly 0, `error` is 0 for an exact match and infinite otherwise.
- An option that's outside its range is the caller's mistake, and panics.
- A blend gives an eighth of its spot checks to the faintest targets that have a blend, out of the share for outliers. It goes by the pulls at its first order.
- If a checked target's total pull is within the tolerance of the least pull, it has a blend just if the direct version gives it one. So a total that may go either way doesn't cause a shortfall.
- A total pull that isn't finite fails a blend even at an unchecked target, as a total does a sum.
- A reading of weight 0 is still refused if its value or its place is bad.

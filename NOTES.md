# Notes

## Open questions about the spec
There are none.

## Rules that must always hold
These hold for blends too, with readings for sources and blends for totals, though a target may have no blend. If I ask for the pulls, rules 3 to 6 cover them as well.
1. Every source acts on every target exactly once, either directly or through a summary.
2. Boxes that touch, even at a corner, never use summaries with each other.
3. I never get an answer as a success if its spot checks missed my tolerance. The order is raised, or I'm told of the shortfall.
4. The error that I'm told is the one that was measured, on the totals that I'm given.
5. I get one total for each target, in the order of my targets, and none is infinite or NaN. The one exception is that a pull is infinite at a reading's very place when the kernel is infinite at (0, 0).
6. The same input gives the same answer, on any number of cores.
7. No blend is ever below the least value or above the greatest, among the readings with a weight above 0. That goes for unchecked targets and shortfalls too.
8. No pull that I'm told is negative, and a target with no blend always has a pull of 0.
9. A version that visits every pair asks my kernel about nothing but its pairs' displacements and (0, 0).

## Other rules
- The first order follows from `tolerance` alone. A loose `absolute_tolerance` doesn't lower it, since the checked totals may be much smaller than the rest.
- While there's a higher order to try, the spot checks have to pass by a factor of 4, since unchecked targets may do worse. Once `max_order` has been tried, meeting the tolerance is enough.
- If several orders were tried with pulls, the answer is the closest by the larger of `error` and `pull_error`, leaving out an `error` that `absolute_tolerance` excuses. It may not be the last.
- Half of the spot checks are spread evenly over the targets. A quarter are beside strong sources, unless the targets are the sources' own positions. An eighth go where a miss is likeliest: in a blend, to the faintest targets that have a blend at its first order, and in a sum, to the targets that a source reaches most strongly by way of each narrow peak, if the kernel has any away from (0, 0). The rest favor outliers and thinly filled regions. A target that's picked twice is checked once, and every order uses the same ones.
- In a sum, terms of a summary are left out where they're negligible beside the totals around the target. Where those are far below the largest checked total, up to 8 times as much is left out, so which targets are checked has a slight effect on the totals.
- A total that's short of the least pull by less than its own likely error is taken to reach it, and its pull is told as the least pull. In a direct version that error is just rounding, which is about 3e-14 of the total with thousands of readings and 2e-13 with a million, however tight the tolerance is. A fast version adds at most half of the tolerance. But if a checked target's total is within the tolerance of the least pull, it has a blend just if the direct version gives it one, so a tie doesn't cause a shortfall.
- A negative pull doesn't fail a blend at a target that isn't checked. Such a target gets no blend, or one that's within the values but means nothing, and then its pull means nothing either.
- The rule for (0, 0) covers a target at a reading's place even if another reading's pull on it is infinite too. A pull there that's negative or NaN still fails the call.
- A coordinate of -0 is the same as 0, and the kernel is never given a -0.
- With no sources every total is 0, and with no targets there are no totals. The error is 0 in both cases.
- If every checked total is truly 0, `error` is 0 for an exact match and infinite otherwise.
- An option that's outside its range is the caller's mistake, and panics.

# Notes

## Open questions about the spec
- **What is the accuracy relative to?** The spec doesn't say. The error is taken to be the largest miss among the spot checks, divided by the largest true total among them.
- **What does a source do to a target at the same place?** That pair counts like any other, so the kernel is asked about a displacement of (0, 0). A kernel that's infinite there has to say what it wants, which is usually 0.
- **Is a sample enough?** The spec asks for spot checks, so a success can miss the tolerance at a target that wasn't checked. That's rare with the usual kernels, and common on a sparse map with a kernel that falls to exactly 0. The alternative is to compare two orders at every target, which about doubles the time.
- **Should one huge coordinate be refused?** Beside a point at 1e30, all the ordinary ones share a box, so the answer is right but takes quadratic time: 4 seconds for 80,000 points. The alternatives are to fail, or to give a crowded smallest box a tree of its own.
- **Should `sum` succeed when only its summaries overflow?** It fails with `:total_not_finite` if the strengths add up to over 1e308, or the kernel isn't finite at a displacement that only the grids have, even where `sum_directly` succeeds. It could sum those targets directly instead, which may silently take quadratic time.

## Rules that must always hold
1. Every source acts on every target exactly once, either directly or through a summary.
2. Boxes that touch, even at a corner, never use summaries with each other.
3. I never get an answer as a success if its spot checks missed my tolerance. The order is raised, or I'm told of the shortfall.
4. The error that I'm told is the one that was measured, on the totals that I'm given.
5. I get one total for each target, in the order of my targets, and none is infinite or NaN.
6. The same input gives the same answer, on any number of cores.

## Other rules
- While there's a higher order to try, the spot checks have to pass by a factor of 4, since unchecked targets may do worse. Once `max_order` has been tried, meeting the tolerance is enough.
- The first order follows from `tolerance` alone. A loose `absolute_tolerance` doesn't lower it, since the checked totals may be much smaller than the rest.
- Terms of a summary are left out where they're negligible beside the totals around the target. Where those are far below the largest checked total, up to 8 times as much is left out, so which targets are checked has a slight effect on the totals.
- If several orders were tried, the answer is the one with the smallest miss, which may not be the last.
- Half of the spot checks are spread evenly over the targets. A quarter are beside strong sources, unless the targets are the sources' own positions. The rest favor outliers and thinly filled regions. One that's picked twice is checked once, and every order uses the same ones.
- A coordinate of -0 is the same as 0, and the kernel is never given a -0.
- With no sources every total is 0, and with no targets there are no totals. The error is 0 in both cases.
- If every checked total is truly 0, `error` is 0 for an exact match and infinite otherwise.
- An option that's outside its range is the caller's mistake, and panics.

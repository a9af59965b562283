# multipole
Adds up the influence of many sources on many targets in the plane, as gravity, electric fields and smooth blending all need. It uses a fast multipole method that works with any smooth kernel of your own, so the time grows with the number of points and not with the number of pairs. On four cores, a million sources on a million targets take 0.2 to 0.4 seconds at the default tolerance, of which a quarter to a third is the spot checks. Visiting every pair takes ten to fifteen minutes.

Add it to a project with `stet add DIR local/multipole`, where DIR is this folder.

```stet
import local/multipole { Options, Point, Source }

// The influence of a source of strength 1 on a target that's (dx, dy) away from it.
fn gravity(dx: F64, dy: F64) -> F64 {
  squared = dx * dx + dy * dy
  if squared == 0.0 { 0.0 } else { 1.0 / squared.sqrt() }  // A point doesn't act on itself.
}

fn main() {
  sources = List.filled_by(10_000, k => Source { x: F64(k % 100), y: F64(k / 100), strength: 1.0 })
  targets = sources.map(source => Point { x: source.x, y: source.y })
  sums = multipole.sum(sources, targets, gravity, Options { tolerance: 1e-8 })
  Console.print("the first total is {sums.totals[0].to_fixed(3)}, and the error is {sums.error}")
}
```

demo/main.stet draws the gravity of a galaxy, bench/main.stet times the package at any size, and bench/load.stet times a simulation's and a map maker's calls. Build any of them as in `stet build demo/main.stet -o tmp/demo`.

## Calls
`sum(sources, targets, kernel, options)` gives each target the total of `strength * kernel(target.x - source.x, target.y - source.y)` over all the sources. `sum_directly(sources, targets, kernel)` gives just those totals, by visiting every pair. For a vector such as a force, make one call for each component. For a weighted mean, use `blend` (below). Dividing one sum by another gives noise away from the data.

| `sum` returns | |
|-|-|
| `totals` | One for each target, in the targets' order |
| `checked` | The positions of the targets that were spot checked against a direct sum |
| `absolute_error` | The largest miss at a checked target |
| `error` | That miss, divided by the largest true total at a checked target |
| `order` | The number of nodes along each side of the grids that were used |

| Option | Default | |
|-|-|-|
| `tolerance` | 1e-6 | The most that `error` may be. Rounding sets a floor near 1e-14 |
| `absolute_tolerance` | 0 | An `absolute_error` this small is accepted too. Set it if the totals may all cancel or vanish |
| `max_order` | 24 | The highest order to try, from 2 to 32 |
| `spot_checks` | 128 | The most targets to check. With as many as there are targets, all are checked |
| `leaf_size` | 64 | A box with more points than this is split. A smaller one is too, where that's quicker |
| `least_pull` | 1e-200 | For blends only. A target whose total pull is below this has no blend |

| A call fails with | When |
|-|-|
| `:shortfall(closest)` | Even `max_order` missed the tolerance. To carry on with the closest answer, write `catch :shortfall(closest) { closest }` |
| `:bad_source(i)`, `:bad_target(i)` | A strength isn't finite, or a coordinate isn't within 1e300 of 0 |
| `:total_not_finite(i)` | A total, checked or not, is infinite or NaN, usually because the kernel is infinite at (0, 0). In `sum`, a summary can also make it so: if the kernel isn't finite at a displacement that no pair has, or the strengths' sizes add up to over 1e308 |

## What to expect
- **The error comes from a sample.** An unchecked target may miss by more, most of all where its total is far larger than the checked ones, or at the rim of a kernel that falls to exactly 0, where it can be over 100 times the tolerance. More `spot_checks` make that less likely. A total that's far smaller than those may have fewer correct digits than the tolerance suggests.
- **The kernel has to be smooth away from (0, 0).** A fast call also asks it about displacements that no pair has, and those can be several times as long as the farthest pair's, wherever the points lie. A direct version only asks about its pairs' displacements and (0, 0). A kernel with a jump, or with many waves across the points, usually ends in a shortfall.
- **A kernel may have narrow peaks away from (0, 0),** as one that wraps around in longitude does. A fast call scans the pairs' displacements for those, in 128 steps each way. A blend then treats each peak as it does (0, 0). A sum spot checks targets that the peaks reach, and usually reports a shortfall. To sum across the date line, use a kernel that doesn't wrap, and repeat the sources 360 degrees to each side.
- **Boxes go down to about 1e-18 of the largest coordinate.** Different points that are closer than that are summed directly, which is right but slow. So don't mark a missing position with a number such as 1e30.

### What can still be missed
A call only knows the kernel where it has sampled it. So with any of these, **a sum, a blend or a pull can be wrong by any amount at an unchecked target, and the call can still succeed.** To be sure, use a direct version, or set `spot_checks` to the number of targets.
- **A peak away from (0, 0) that's narrower than one step of the scan.** A step is 1/128 of the range of the displacements, which is 1/64 of the map's width or height if the sources and the targets cover the same map. One far point makes the steps longer. A narrower peak is only found if a sample lands on it or on its tail, which a Gaussian's long tail usually allows.
- **Other peaks that the scan passes over.** It keeps at most eight, from the highest of its samples. It doesn't see a low peak that's hidden by the slope it stands on, or a narrow dip.
- **A thin ring or ridge,** which can fall between a grid's nodes. That includes a hump that's over ten times as long as it's wide.
- **A jump between two levels above 0,** such as a kernel of 1 within some radius and 0.6 beyond. It can cut into a box between the samples. So can a jump down to 0, unless it's in a blend and is on a circle around (0, 0).

A sum with a narrow, stretched hump often falls short. If it succeeds, an unchecked target can miss by tens or even a thousand times the tolerance, at any tilt.

## Blending
`blend(readings, targets, kernel, options)` blends readings onto a map. A reading's pull on a target is its `weight` times the kernel, which must never be negative. A target's blend is the mean of the readings' `value`s, weighted by their pulls. `blend_directly` takes the same arguments and gives just the blends, by visiting and checking every pair.

```stet
readings = [
  Reading { x: 0.0, y: 0.0, weight: 1.0, value: 10.0 },
  Reading { x: 4.0, y: 0.0, weight: 3.0, value: 30.0 },
]
map = multipole.blend(readings, [Point { x: 2.0, y: 0.0 }], (dx, dy) => 1.0 / (dx * dx + dy * dy))
if map.blends[0] is some(value) { Console.print("halfway, it's {value}") }  // 25
```

- `blend` returns `blends`, in the targets' order. One is `none` if its target's total pull is below `least_pull`. A total below 1e-308 has lost digits, so in both versions a smaller `least_pull`, such as 0, acts as 1e-308. A total that reaches `least_pull` gets a blend. One that's below it by no more than the tolerance, as a fraction of it, may go either way.
- A reading of weight 0 counts for nothing. The *spread* is the greatest of the others' values minus the least, and no blend is ever outside those two.
- It also returns `checked`, `order` and both errors, as `sum` does. `absolute_error` is the largest miss of a checked blend, and `error` is that divided by the spread, or 0 if there's no miss. Both are infinite if the two versions differ on whether a checked target has a blend. Some checks go where the pull is faintest.
- The kernel may be infinite at (0, 0). A target at the very place of some readings then gets the mean of just their values, by their weights, whatever `least_pull` is.

| A blend fails with a `BlendProblem` | When |
|-|-|
| `:shortfall(closest)`, `:bad_target(i)` | As for a sum |
| `:bad_reading(i)` | A weight is negative or isn't finite, or a value or a coordinate isn't within 1e300 of 0, even if the weight is 0 |
| `:negative_pull(i)` | A pull on the checked target `i` is negative |
| `:total_not_finite(i)` | The total pull on target `i`, checked or not, is infinite or NaN, other than by the rule for (0, 0). In `blend`, weights at one place that add up to over 1e308 can also make it so |

A map is as accurate far from the readings as among them, even if the kernel is a smooth hump that's up to ten times as long as it's wide, at any tilt. The time grows with the points and not the pairs. These are the limits, besides those of a sum:
- **A blend is slower than a sum.** With a million readings, a target takes 1 to 12 microseconds on four cores, and three times that at a tolerance of 1e-12. That's 1.5 seconds for two towns on 160,000 pixels, and 4 to 12 seconds for a million pixels among the readings.
- **At the rim of a kernel that falls to exactly 0,** even by a jump, summaries don't hold, so the readings along the rim are visited directly where they matter. That can make a target's time grow as the square root of the number of readings. A target that only just reaches some readings rests on the kernel's last digits, so write the kernel in a form that can't round to below 0, and raise `least_pull` to leave such targets blank.
- **With a kernel that isn't a single hump,** an unchecked target may miss by several times the tolerance, or by any amount in the cases under "What can still be missed". Each narrow peak away from (0, 0) takes about as long as the one there.
- **Numbers below 1e-308 have lost digits.** Where weights, kernel values or single pulls that small matter to a total that has a blend, their readings are visited directly. So are those of a box whose summary isn't finite, as when its weights add up to over 1e308. That's right but slow.

## Total pulls
To fade a map's faint parts, or to merge two maps, ask for each target's total pull. `blend_with_pulls` takes the same arguments as `blend`, and `blend_directly_with_pulls` returns the pair `(blends, pulls)` by visiting every pair. With the readings above:

```stet
targets = [Point { x: 2.0, y: 0.0 }]
map = multipole.blend_with_pulls(readings, targets, (dx, dy) => 1.0 / (1.0 + dx * dx + dy * dy))
Console.print("halfway, the blend rests on a pull of {map.pulls[0]}")  // 0.8
```

- `blend_with_pulls` returns all that `blend` does, and `pulls`, in the targets' order and in the units of weight times kernel. A target with no blend has a pull of exactly 0, even if its true total is a little more. Every other pull is at least `least_pull`, and above 0.
- Each pull is within `tolerance` of its true total, as a fraction of that total, however faint it is. The limits above apply to pulls too, and where they bite, a pull tends to miss by more than its blend.
- `pull_error` is the largest such fraction at a checked target. If it misses `tolerance`, the order is raised or the call falls short, even where `blend` would succeed. `absolute_tolerance` doesn't excuse it. An ordinary map needs no higher order, and takes the same time as without the pulls.
- Both calls fail with a `PullProblem`. It has the cases of a `BlendProblem`, and its `:shortfall(closest)` has the pulls.
- To merge two maps, take the mean of their blends, weighted by their pulls. A batch counts for nothing where its pull is below `least_pull`, so keep that low until you've merged.
- **If the kernel is infinite at (0, 0), so is the pull at a reading's very place.** When you merge, take that map's blend there. If both pulls are infinite, they can't say how to weigh the two blends.

## How it works
The sources and the targets are each sorted along a Z curve and into a quadtree (fmm/curve.stet, fmm/tree.stet), or into one if they're the same points. Boxes are summarized on grids of Chebyshev nodes, which are held by the terms of their Chebyshev series (fmm/series.stet). A pass up summarizes the larger boxes of sources, and the matrices between grids are made from samples of the kernel (fmm/method.stet, fmm/transfers.stet). They're made ahead for the depths that have the most boxes, and as they're needed at the rest.

The pass down forks over the cores (fmm/passes.stet). At each level, a box of targets either sums the nine boxes that touch it directly, or is split if that's cheaper. Its children then take the summaries of the boxes that no longer touch them (fmm/plan.stet). Each summary is cut to the terms that matter beside the totals around its target, so small boxes use few (fmm/fields.stet). Terms that barely matter are multiplied in single precision (fmm/singles.stet). Some spot checks go to the kernel's narrow peaks, if it has any away from (0, 0) (fmm/peaks.stet). If the spot checks miss, the passes run again at a higher order. A call with at most 100,000 pairs skips the passes, and visits them all. The lemmas are in fmm/proofs/.

A blend (blending.stet) shares the trees and the pass up, but has no pass down. Each target walks down the readings' tree on its own (fmm/walks.stet). For a box that's at least its width away, the kernel is sampled at the grid's nodes and the box's corners, which show how far off the summary may be (fmm/stencil.stet). It's also sampled where it should be highest, and a box that's within its width of a narrow peak is always opened (fmm/humps.stet). The summary is used if that's small beside the target's own pull, and otherwise the box is opened. Small boxes are visited directly (fmm/tally.stet). fmm/survey.stet turns the pulls into blends. Asking for the total pulls (total_pulls.stet) doesn't change the walks, but has the spot checks measure those too.

## What's proved
The proofs are about calls that return. They don't rule out a panic, and they're checked for the kernels in demo/, bench/ and test/. Three things are only tested, for sums, blends and pulls alike:
- That a call succeeds, and that it's accurate at the targets that weren't spot checked.
- That the direct answers are right. The spot checks compare with those, and share some arithmetic with the fast answers, so they wouldn't show a mistake in it.
- Which targets get a blend, including the rules for `least_pull` and for (0, 0).

**The answer** (multipole.stet)
- If `sum` succeeds, it has one finite total for each target, and its `error` or `absolute_error` is within your tolerance. That holds because the answer is checked on every call.
- It only reports a shortfall after it has tried `max_order`, and only with an answer that misses both tolerances.
- In both cases, no order that it tried had a smaller `absolute_error` than the answer.
- In both cases, it checked every target if there are no more than `spot_checks`. Otherwise it checked at least half that many different ones, and no more than that many.
- `absolute_error` is the largest miss at a checked target, between the totals that you're given and direct sums over your own lists. `error` is that miss divided by the largest of those sums in size.
- It never succeeds with a bad point, and a point that it names as bad is one. The limits that make a point bad are only tested.

**The trees** (fmm/tree.stet, fmm/layout.stet)
- Sorting into a tree neither loses nor repeats a point, and each keeps its place.
- A box's children are quarters of it, and share out its points with no gap or overlap.
- A box holds just the points that lie inside it, once they're rounded to the tree's finest unit. That rounding is only tested.
- A crowd of points at one place, called a pile, is held by its first point. That one has the sum of their strengths, and every other source keeps its own. In a sum, all of a pile's targets get its total, and every total goes back to its own target.

**The pairs** (`sorted_totals` in fmm/passes.stet). With more than 100,000 pairs, the totals that are checked and returned are those of the passes, on trees of your own points. That limit, and that the passes get your kernel, are only tested. In those passes:
- Every source acts on every target exactly once, either directly or through a summary, with a pile counted as its first point.
- Boxes that touch never use summaries with each other. Two boxes that do are the same size, and at least their width apart.

These two are claims about the pass down itself, on all of its routes. It keeps a ledger that only proofs read (fmm/ledger.stet), and writes there when it queues a row of sources, sums a batch, repeats a total for a target that's proved to be at the same place, or applies a transfer to a list of boxes. **The proofs stop at those four steps.** They take each to do what it writes, and they count a summary once it's been applied to a box's grid. Making the summary, handing it down to the targets, and adding to the right place in the totals are only tested.

**Blends** (blending.stet, and `Walker.walk` in fmm/walks.stet)
- Both versions give one blend or `none` for each target. No blend is below the least value or above the greatest, among the readings with a weight above 0, even in a shortfall. That holds because each is clamped to that range.
- If `blend` succeeds, its `error` or `absolute_error` is within your tolerance, which is checked on every call. What's said above of a sum's shortfalls, its closest order, the number of its checks and its bad points is proved of `blend` too.
- In a success or a shortfall, `absolute_error` is the largest miss at a checked target between the blends that you're given and direct ones, and `error` is that divided by the spread.
- In a target's walk, every reading acts exactly once, directly or through a summary. A box only acts by its summary if it's at least its width from the smallest box that holds the target. These are claims about the walk's ledger of the boxes that it adds. Each box's arithmetic, that the tree is of your readings, and that each target gets the walk of its own place are only tested, as is that a walk ends.

**Total pulls** (total_pulls.stet)
- Both versions give one pull for each target. It's exactly 0 if the target has no blend and above 0 if it has one, even in a shortfall, so none is negative or NaN. Their blends stay among the values too.
- A pull is only infinite if the kernel is infinite at (0, 0) and its target is at the very place of a reading with weight. That holds because any other infinite total fails the call, which is checked on every call.
- If `blend_with_pulls` succeeds, its `pull_error` is within `tolerance`, and its `error` or `absolute_error` is within your tolerance. That's checked on every call. It only reports a shortfall after it has tried `max_order`, and only with an answer that misses one of those two rules.
- In a success or a shortfall, `pull_error` is the largest miss at a checked target between the pulls that you're given and direct ones, each as a fraction of the direct one. What's said above of a blend's two errors, the number of its checks and its bad points is proved of `blend_with_pulls` too. That it keeps the closest order's answer is only tested.

**The recursions.** That a whole call ends is only tested. The recursion in `sort_distinct` is proved to end. Those in `sort_cell` and the pass down are proved to go down at least one of the tree's 61 levels each time.

## What's only tested
- That the passes do what their ledger says. With polynomial kernels, which grids hold exactly, they match a plain double loop to rounding. Far pairs that are summed directly, piles, and points that no box can part each have a test that checks that it took that route.
- That a call with at most 100,000 pairs, or a direct version, visits each pair once.
- Which displacements the kernel is asked about: just the pairs' and (0, 0) in a direct version, and none over four times as long as the farthest pair's in a fast one.
- The arithmetic of interpolation, transfers and direct sums, and that the sign of a zero changes no total.
- That a whole sum is right with each kind of shared mirror matrix, and with and without single precision. Those tests fail if the sum stops using them.
- That a tolerance of 1e-3 is reached, at unchecked targets too, for five common kernels on eight shapes of input.
- That the summaries and the matrices that are made ahead take a fixed amount of memory for each point, beyond three depths' matrices, however deep the tree is.
- Which targets are chosen for the spot checks, including one beside the strongest source on a map, and which one is named when a total isn't finite.
- In the built package (test/large.stet): that 1/r reaches 1e-7 on a million awkward points and 1e-12 on fewer, that a Gaussian and a kernel with no symmetry reach the default tolerance at every pixel of a map, and that the answer is the same on one core as on several.
- For blends: the least pull, including ties with it and totals below 1e-308, the rule for (0, 0), which pulls are refused, that the faintest target is checked, and that a summary's doubt is a fair guide to its error.
- In the built package (test/maps.stet): that blends meet the tolerance at every pixel of maps that are mostly far from the readings, also with weights of very different sizes, that 980,000 readings take far less time than their pairs would, and that the answer is the same on one core as on several.
- In the built package (test/maps.stet): the same for the pulls, that two towns' maps merge into the map of both, and that asking for their pulls doesn't raise the order.
- In the built package (test/unusual_kernels.stet): that blends and pulls meet the tolerance at every pixel with a kernel that wraps around, has narrow peaks or is a tilted hump, and that a sum with such peaks meets it or falls short.
- In the built package (test/least_pull.stet): that both versions blend the same pixels when counts tie with the least pull, and when repeated readings fade to nothing.

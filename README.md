# multipole
This package adds up the influence of many sources on many targets in the plane, as gravity and electric fields need. It also blends scattered readings into a smooth map. You write the *kernel*, which is a function that gives one point's influence at a displacement from it.

It uses a fast multipole method, so the time grows with the number of points and not with the number of pairs. On four cores, a million sources on a million targets take 0.2 to 0.4 seconds, where visiting every pair takes ten to fifteen minutes.

The answers are approximate, so each call *spot checks* some targets against a visit to every pair. If those miss your tolerance, it tries again at a higher *order*, which means finer grids. If even the highest order misses, the call fails with a *shortfall*.

To add the package to a project, run `stet add DIR local/multipole`, where DIR is this folder. Each example below is a whole program, which you can save in that project and run with `stet run FILE`.

## Running a sum
`sum` gives each target the total of `strength * kernel(target.x - source.x, target.y - source.y)` over all the sources. For a vector such as a force, make one call for each component.

```stet
import local/multipole { Options, Point, Source }

// The influence of a source of strength 1 on a target that's (dx, dy) away from it.
fn gravity(dx: F64, dy: F64) -> F64 {
  squared = dx * dx + dy * dy
  if squared == 0.0 { 0.0 } else { 1.0 / squared.sqrt() }  // A point doesn't act on itself.
}

fn main() {
  sources = List.filled_by(10_000, k => Source { x: F64(k % 100), y: F64(k / 100), strength: 1.0 })
  targets = sources.map(source => Point { x: source.x, y: source.y })
  sums = multipole.sum(sources, targets, gravity, Options { tolerance: 1e-8 })
  Console.print("the first total is {sums.totals[0].to_fixed(3)}")
}
```
It prints `the first total is 179.596`.

## Running a blend
A reading's *pull* on a target is its weight times the kernel, which must never be negative. `blend` gives each target the mean of the readings' values, weighted by their pulls. A target whose total pull is too faint gets `none`. Don't divide one sum by another for this, since that gives noise away from the readings.

```stet
import local/multipole { Point, Reading }

fn main() {
  readings = [
    Reading { x: 0.0, y: 0.0, weight: 1.0, value: 10.0 },
    Reading { x: 4.0, y: 0.0, weight: 3.0, value: 30.0 },
  ]

  targets = [Point { x: 2.0, y: 0.0 }]
  map = multipole.blend(readings, targets, (dx, dy) => 1.0 / (dx * dx + dy * dy))
  if map.blends[0] is some(value) { Console.print("halfway, the blend is {value}") }
}
```
It prints `halfway, the blend is 25`.

To fade a map's faint parts, or to merge two maps, call `blend_with_pulls`, which also returns each target's total pull.

```stet
import local/multipole { Point, Reading }

fn main() {
  readings = [
    Reading { x: 0.0, y: 0.0, weight: 1.0, value: 10.0 },
    Reading { x: 4.0, y: 0.0, weight: 3.0, value: 30.0 },
  ]

  targets = [Point { x: 2.0, y: 0.0 }]
  map = multipole.blend_with_pulls(readings, targets, (dx, dy) => 1.0 / (1.0 + dx * dx + dy * dy))
  Console.print("halfway, the total pull is {map.pulls[0].to_fixed(3)}")
}
```
It prints `halfway, the total pull is 0.800`.

Those three are the *fast* calls. Each has a *direct* version, which visits every pair: `sum_directly`, `blend_directly` and `blend_directly_with_pulls`. They return just the totals, the blends, or the pair `(blends, pulls)`. The first takes no options.

## What's proved
The proofs are about calls that return, so they don't rule out a panic. They're checked for the kernels in demo/, bench/ and test/.

**For `sum`, `blend` and `blend_with_pulls`:**
- A success has one result for each target. Its errors meet your tolerance, and a sum's totals are all finite, because those are checked on every call.
- A shortfall misses your tolerance, and is only reported after `max_order` has been tried.
- In either case, the errors are those between the results that you're given and direct ones, at the checked targets. Every target is checked if there are no more than `spot_checks`. Otherwise at least half that many different ones are, and no more than that many.
- In `sum` and `blend`, no order that was tried had a smaller `absolute_error` than the answer.
- No call succeeds with a bad point, and a point that's named as bad is one.

**For blends, fast or direct, even in a shortfall:**
- Each target gets one blend or `none`. No blend is below the least value or above the greatest, among the readings with a weight above 0, because each is clamped to that range.
- A pull is exactly 0 if its target has no blend and above 0 if it has one, so none is negative or NaN.
- A pull is only infinite if the kernel is infinite at (0, 0) and its target is at the very place of a reading with weight. That's checked on every call.

**For the method,** which sorts the points into trees of boxes, and summarizes the distant boxes:
- Sorting neither loses nor repeats a point, and each keeps its place. A box's children are quarters of it, and share out its points. A box holds just the points inside it, once they're rounded to the tree's finest unit.
- A crowd of points at one place is held by its first point, which has the sum of their strengths. In a sum, all of a crowd's targets get its total, and every total goes back to its own target.
- A sum of over 100,000 pairs returns the method's totals, on trees of your own points. There, every source acts on every target exactly once, directly or through a summary. Two boxes that use a summary are the same size and at least their width apart, so they never touch.
- In a blend's walk down the tree for one target, every reading acts exactly once. A box only acts by its summary if it's at least its width from the smallest box that holds the target.
- Each recursion that sorts the points or passes down a sum's tree is proved to end, or to go down at least one of the tree's 61 levels each time.

The two rules that say "exactly once" are proved of a ledger, in which the code records each group of sources that it adds.

## What's only tested
- That a call ends and succeeds, and that it's accurate at the targets that weren't checked. The tests try many kernels and shapes, tolerances down to 1e-12, and up to a million points.
- That the direct answers are right, and visit each pair once. The spot checks compare with those, and share some arithmetic with the fast answers, so they wouldn't show a mistake in it.
- That the code does what its ledger says, with your kernel. That covers making the summaries, handing them down and adding to the right totals. In a blend, it also covers that the tree is of your readings, and that each target gets the walk for its own place.
- Which targets get a blend, including the rules for `least_pull` and for (0, 0), and which pulls are refused.
- Which targets are checked, which one is named in a failure, and that `blend_with_pulls` keeps the closest order's answer.
- The limits that make a point bad, the limit of 100,000 pairs, and the rounding to the tree's finest unit.
- Which displacements the kernel is asked about, and that the sign of a zero changes no total.
- That the answer is the same on one core as on several, that a large call is far quicker than visiting every pair, and that the summaries' memory grows in step with the points.

## Options, answers and failures
| Option | Default | Meaning |
|-|-|-|
| `tolerance` | 1e-6 | The most that `error` and `pull_error` may be. Rounding sets a floor near 1e-14 |
| `absolute_tolerance` | 0 | An `absolute_error` this small excuses `error`, but not `pull_error`. Set it if the totals may all cancel or vanish |
| `max_order` | 24 | The highest order to try, from 2 to 32 |
| `spot_checks` | 128 | The most targets to check |
| `leaf_size` | 64 | A box with more points than this is split. A smaller one is too, where that's quicker |
| `least_pull` | 1e-200 | A target whose total pull is below this has no blend. Sums don't use it |

| Field of an answer | Meaning |
|-|-|
| `totals`, `blends`, `pulls` | One for each target, in the targets' order |
| `checked` | The positions of the targets that were spot checked |
| `absolute_error` | The largest miss at a checked target. It's infinite if the fast and direct versions differ on whether one has a blend |
| `error` | That miss, divided by the largest true total at a checked target. In a blend it's divided by the greatest value minus the least, among the readings with weight. It's 0 if there's no miss |
| `pull_error` | The largest miss of a checked pull, as a fraction of that target's own true pull |
| `order` | The number of nodes along each side of the grids that were used |

A sum fails with a `Problem`, a blend with a `BlendProblem`, and a blend with pulls with a `PullProblem`.

| Case | When |
|-|-|
| `:shortfall(closest)` | Even `max_order` missed the tolerance. To carry on with the closest answer, write `catch :shortfall(closest) { closest }` |
| `:bad_source(i)`, `:bad_target(i)` | A strength isn't finite, or a coordinate isn't within 1e300 of 0 |
| `:bad_reading(i)` | A weight is negative or isn't finite, or a value or a coordinate isn't within 1e300 of 0, even if the weight is 0 |
| `:negative_pull(i)` | A pull on the checked target `i` is negative. A direct version checks every target |
| `:total_not_finite(i)` | The total or total pull on target `i`, checked or not, is infinite or NaN. In a sum, that's usually because the kernel is infinite at (0, 0). A fast sum can also fail if the kernel isn't finite at a displacement that no pair has, or if the strengths' sizes add up to over 1e308. So can a fast blend if the weights at one place do |

## More about blends
- **A reading of weight 0** counts for nothing.
- **A total that reaches `least_pull` gets a blend.** One that's below it by no more than the tolerance, as a fraction of it, may go either way. A total below 1e-308 has lost digits, so a smaller `least_pull`, such as 0, acts as 1e-308.
- **The kernel may be infinite at (0, 0).** A target at the very place of some readings then gets the mean of just their values, by their weights, whatever `least_pull` is. Its pull is infinite.
- **A map is as accurate far from the readings as among them,** even if the kernel is a smooth hump that's up to ten times as long as it's wide, at any tilt. Each pull is within `tolerance` of its true total, as a fraction of that total, however faint it is.
- **A target with a blend has a pull of at least `least_pull`.** Any other's is 0, even if its true total is a little more.
- **Asking for the pulls** costs an ordinary map no time. But if they miss the tolerance, the order is raised or the call falls short, even where `blend` would succeed.
- **To merge two maps,** take the mean of their blends, weighted by their pulls. Keep `least_pull` low until you've merged, since a map counts for nothing where it has no blend. Where one pull is infinite, take that map's blend. If both are, they can't say how to weigh the two.

## Limits
### The kernel
- **It has to be smooth away from (0, 0).** With a jump, or with many waves across the points, a call usually falls short.
- **A fast call asks it about displacements that no pair has.** Those can be several times as long as the farthest pair's, wherever the points lie. A direct version only asks about its pairs' displacements and (0, 0).
- **It may have narrow peaks away from (0, 0),** as one that wraps around in longitude does. A fast call scans for those. A blend treats each one that's found as it does (0, 0). A sum checks the targets that they reach, and usually falls short. To sum across the date line, use a kernel that doesn't wrap, and repeat the sources 360 degrees to each side.
- **If it falls to exactly 0,** a target that only just reaches some readings rests on its last digits. So write it in a form that can't round to below 0, and raise `least_pull` to leave such targets blank.

### Targets that aren't checked
The errors come from a sample, so **a call can succeed and still miss at an unchecked target.** More `spot_checks` make that less likely. To be sure, set it to the number of targets, or use a direct version. Where a blend misses, its pull tends to miss by more.

These can miss by a multiple of the tolerance:
- A total that's far larger than the checked ones can miss by more than they do. One that's far smaller may have fewer correct digits than the tolerance suggests.
- At the rim of a kernel that falls to exactly 0, a sum can miss by over 100 times.
- A sum with a narrow, stretched hump often falls short, and otherwise can miss by tens or even a thousand times, at any tilt.
- A blend whose kernel isn't a single hump can miss by several times.

A call only knows the kernel where it has sampled it, so with these **a sum, a blend or a pull can be wrong by any amount:**
- A peak away from (0, 0) that's narrower than one step of the scan. A step is 1/128 of the range of the displacements, or 1/64 of the map's width or height if the sources and the targets cover the same map. One far point makes the steps longer. A narrower peak is only found if a sample lands on it or on its tail, which a Gaussian's long tail usually allows.
- More than eight such peaks, a low peak that's hidden by the slope it stands on, or a narrow dip.
- A thin ring or ridge, including a hump that's over ten times as long as it's wide.
- A jump between two levels above 0, such as a kernel of 1 within some radius and 0.6 beyond.
- A jump down to 0, unless it's in a blend and is on a circle around (0, 0).

### Speed
- **A blend is slower than a sum.** With a million readings, a target takes 1 to 12 microseconds on four cores, and three times that at a tolerance of 1e-12. Each narrow peak away from (0, 0) takes about as long as the one there.
- **Boxes go down to about 1e-18 of the largest coordinate.** Different points that are closer than that are visited directly, which is right but slow. So don't mark a missing position with a number such as 1e30.
- **A blend visits readings directly where summaries don't hold.** Along the rim of a kernel that falls to exactly 0, that can make a target's time grow as the square root of the number of readings. It's also slow where weights, kernel values or single pulls below 1e-308 matter to a blend, or where a box's weights add up to over 1e308.

demo/main.stet draws the gravity of a galaxy, bench/main.stet times sums of any size, and bench/load.stet times a simulation's and a map maker's calls. Build any of them as in `stet build demo/main.stet -o tmp/demo`.

## Finding your way in the code
The calls are in multipole.stet, blending.stet and total_pulls.stet, and orders.stet raises the order for them all. A call with at most 100,000 pairs visits every one. The rest is in fmm/, where each file begins by saying what it's for.

| To see how | Read these, in fmm/ |
|-|-|
| Points are sorted along a Z curve and into trees | curve, tree, layout |
| A pass up summarizes the boxes on grids of Chebyshev nodes | series, method |
| A sum's pass down takes summaries from distant boxes, and sums the near ones | passes, plan, transfers, fields |
| Each target of a blend walks down the readings' tree, opening the boxes that are in doubt | walks, stencil, humps, tally |
| A target's pulls become its blend | survey, least_pull |
| Targets are chosen for checking, and the kernel is scanned for peaks | spot_checks, peaks |

The longer lemmas are in fmm/proofs/. The tests of x.stet are in x.tests, and `stet test` runs them. test/ has scripts that run large inputs through the built package, and `stet test --scripts` runs those too.

# Reviews

## 2027-01-09, at 438f004
I compared `blend_with_pulls` with a double loop of my own at every pixel of 1,936 maps: 22 kernels at two widths, 11 shapes of readings (lines, rings, piles, weights of very different sizes) and four tolerances. I compared about 180 sums with `sum_directly`. I also tried each option at its edges, numbers near 1e-308 and 1e308, large offsets, empty lists, targets on the readings, 980,000 readings, and README.md's examples from an importing project. Nothing panicked. Ordinary maps took no longer with their pulls. Smooth kernels that only depend on the distance, and fall with it, missed at an unchecked pixel in three of those maps, by at most 2.2 times the tolerance.

Below, the targets are the pixels (a/200, b/200) for a and b from 0 to 199, with a changing fastest. Options are the defaults unless given. "The towns" and "the Gaussian" are those of test/common/scenes.stet, with a side of 100.

### Bugs
**1. A tilted, stretched Gaussian gives wrong blends and pulls as a success.**
- Input: for i from 0 to 5,999 and t = 2πi/6000, a reading at (0.5 + 0.3 cos t, 0.5 + 0.3 sin t) with weight 1 and value i % 100. The kernel is exp(-(u/long)² - (v/short)²), where u = 0.8 dx + 0.6 dy and v = 0.8 dy - 0.6 dx.
- Right answer: the weighted mean and the total, within a millionth, or else a shortfall. `blend_directly_with_pulls` and a separate sum in Python agree on the numbers below. README.md says that a map is as accurate far from the readings as among them, however faint the pull.
- What it did: `blend` and `blend_with_pulls` both succeeded, with `error` and `pull_error` below 2e-10.

| long, short | Pixel | Blend | True blend | Pull | True pull |
|-|-|-|-|-|-|
| 0.005, 0.0005 | (0.5, 0.255) | 0.251233 | 90.695177 | 5.0696e-112 | 7.6776e-111 |
| 0.02, 0.002 | (0.755, 0.995) | 86.933784 | 72.540311 | 3.0747e-112 | 3.7246e-112 |
| 0.005, 0.001 | (0.315, 0.38) | 66.228378 | 66.217893 | 4.2263e-110 | 4.2322e-110 |

In those three maps, 33, 12 and 4 pulls miss. With long = 0.008 and short = 0.002, one misses by 170 times the tolerance. The same maps meet the tolerance at every pixel if they're turned so that the kernel lies along the axes, or with a `least_pull` of 1e-20.

README.md allows "several times the tolerance" for a kernel that doesn't just fall with distance, and any amount on a thin ridge. I count this as a bug since the kernel is a smooth hump, only 4 to 10 times as long as it's wide, and falls in every direction. If the owner takes that to be a thin ridge, README.md should name it.

**2. Repeated readings at one place give a false shortfall when `least_pull` is 0.**
- Input: ten stations with 100 readings each. For k from 0 to 999, a reading at (0.1 + (k % 10)/100, 0.1) with weight 0.5 and value k % 10. The kernel is the Gaussian, and `least_pull` is 0.
- Right answer: a success that agrees with the direct version. README.md says that pulls below 1e-308, "as they can with a `least_pull` of 0", are visited directly, which is "right but slow". It also tells those who merge maps to keep `least_pull` low. The calls do succeed if reading k is moved up by k × 1e-12, so that no two share a place.
- What it did: `blend` and `blend_with_pulls` both fell short, with an `error` of infinity. The fast and direct versions differ on whether 38 pixels have a blend. At (0.96, 0.045), the pull is 2.47e-322 in one and 0 in the other.
- With every weight 1.5, `blend_with_pulls` falls short with a `pull_error` of 0.25. `blend` succeeds, but differs from `blend_directly` by up to 0.067, which is 7,400 times the tolerance. With a `least_pull` of 1e-308, a weight of 0.5 or 1.5 gives no trouble.

### For the owner to decide
README.md or NOTES.md names each of these gaps. I tried them, and each could hurt a user.
- **A thin ring gives a wrong map as a success.** With the towns and exp(-((r - 0.3)/0.0001)²), 326 pulls miss. At (0.47, 0.71) the pull is 0.38 where it should be 15.8, and blends are off by up to 4.8 in a spread of 20. The errors that are told are below 1e-15.
- **So can a jump between two levels above 0.** With the towns and a kernel of 1 for r below 0.16 and 0.6 beyond, 19 pulls miss, by up to 32 times the tolerance. The errors that are told are below 1e-15. README.md says that the kernel has to be smooth, but also that the readings along a jump are visited directly where they matter.
- **One far point makes a blend as slow as visiting every pair, with no warning.** Adding a reading at (1e30, 1e30) to towns of 80,000 readings takes the call from 0.19 to 1.6 seconds, which is the direct version's time. Should such input be refused?
- **Two maps can't be merged where both pulls are infinite.** With 1/r², a reading at (0, 0) with weight 1 and value 10 and one with weight 3 and value 30 each give that pixel a pull of infinity. Merging by README.md's mean gives NaN, where the blend of both is 25. That's every station that is on a pixel and reports in both batches.
- **`absolute_tolerance` doesn't carry over to the pulls.** With the towns, the Gaussian, a `tolerance` of 0 and an `absolute_tolerance` of 0.01, on 100 by 100 pixels, `blend` succeeds. `blend_with_pulls` falls short, with a `pull_error` of 7e-16.

I also saw a negative pull pass at an unchecked target, which the owner has already settled.

## 2027-01-09, at 1c4379f
The code hasn't changed since the review above, so its findings stand. I looked at sums, at kernels whose peak isn't only at (0, 0), and at which displacements a kernel is asked about. From an importing project, I compared 1,260 sums (16 kernels, 21 pairings of shapes) and the pulls of 336 blends with the direct versions at every target. I also timed 500,000 points in ten shapes (duplicates, tight clusters, heavy tails, a large offset), with leaf sizes of 1, 64 and 1e8 and tolerances of 0.1, 1e-6 and 1e-12.

Sums of 1/r, log r, r² log r, a force's component, Yukawa, Lennard-Jones and round Gaussians were within 3 times the tolerance everywhere. Sums with a narrow, stretched Gaussian missed at unchecked targets by up to 1,200 times, and blends with a narrow Gaussian that's off center lost as much as a whole pull. The only slow shape was of points closer than 1e-18 of the largest coordinate, which README.md names: its sum took 10 seconds, against 0.1. Options are the defaults unless given.

### Bugs
**1. A Gaussian that wraps around in longitude gives wrong sums, blends and pulls as a success.**
- Input: for k from 0 to n - 1, a point at (360 frac(0.7548776662 k) - 180, 120 frac(0.5698402910 k) - 60), with a strength or weight of 1 and a value of k % 100. The targets are (a - 179.5, b - 59.5), for a from 0 to 359 and b from 0 to 119, with a changing fastest. The kernel is exp(-(w² + dy²) / s²), where w = (360/π) sin(π dx / 360). It's smooth everywhere, and makes the two sides of the date line neighbors, as a map of the world needs.
- Right answer: the direct one within a millionth, or else a shortfall. The direct versions and a separate sum in Python agree on the numbers below.
- What it did: each call succeeded, with wrong answers along the date line. Plain `blend` succeeds on both maps too.

| Call | n, s | Target | Answer | True answer | `error` | Totals or pulls that miss |
|-|-|-|-|-|-|-|
| `sum` | 2,000, 1 | (-179.5, -27.5) | 0.001137 | 0.656826 | 1.2e-7 | 313 |
| `blend_with_pulls` | 2,000, 2 | (-179.5, -44.5) | 52.5965, pull 0.6717 | 29.7897, pull 1.2262 | 1.2e-10 | 23 |
| `blend_with_pulls` | 10,000, 1 | (-179.5, -32.5) | 96.4110, pull 0.4238 | 70.0467, pull 0.6035 | 1e-15 | 103 |

These aren't faint targets: the sum's largest total is 1.03. With 1,024 spot checks, that sum falls short instead.

README.md says that an unchecked target may miss by more, and that a blend may miss by any amount on a thin ridge or ring. I count this as a bug since the kernel is smooth, as SPEC.md asks, and is a round hump that's several pixels wide, with no ridge, jump or waves. If the owner doesn't want kernels that wrap around, README.md should rule them out, for sums too.

**2. A blend asks the kernel about displacements thousands of times as long as any pair's, so a kernel that reads a table panics.**
- Input, in meters on a map grid: readings at (500000, 4000000) with weight 1 and value 10, and at (500400, 4000000) with weight 3 and value 30. The one target is (500200, 4000000). The kernel interpolates in a list of exp(-r/500), with an entry for each meter up to 100 km, which is 500 times the farthest pair.
- Right answer: a blend of 25 and a pull of 2.68128. README.md only warns of displacements between the nodes of grids, "several times as long as the farthest pair's", and the direct versions just visit every pair. The blends give those answers if the points are moved to the origin, and `sum` and `sum_directly` give 2.68128 in both places.
- What it did: `blend`, `blend_directly`, `blend_with_pulls` and `blend_directly_with_pulls` all stopped the program, with an index out of range in the kernel. So did `blend` with 10,000 readings and 2,500 targets in a square kilometer at that place. With eight readings it doesn't, so a caller's own test may pass.

### For the owner to decide
README.md names each of these gaps, and the review above didn't list them. "The town" is a point of strength or weight 1 at (0.2 + i/1000, 0.2 + j/1000), for i and j from 0 to 99, and the targets are the 200 by 200 pixels above.
- **One huge total lets a whole wrong map pass.** With the town and cos(100 r)/r, taken as 0 at r = 0, rounding leaves some pixels 3e-17 from a source, so their totals are near 3.6e16. The sum succeeds with an `error` of 3e-13, yet 29,730 of the 40,000 totals are off by over a tenth. At (0.875, 0.22) it's 15,245 where it should be -3,009. Only `absolute_error`, at 11,102, shows it. If the kernel is 0 for r below 1e-12, the order is raised and every pixel meets the tolerance.
- **Ties with `least_pull` can blank most of a map.** A kernel of 1 for r below 0.5 and 0 beyond counts readings, so exact ties are common. With the town and a `least_pull` of 10,000, `blend_directly` gives 16,827 pixels a blend. `blend` gives 777 one, and succeeds.
- **A kernel that's finite for every pair can fail a sum.** With the town and √(1.3 - r), where the farthest pair is 1.13 apart, `sum` fails with `:total_not_finite(30150)`, and `sum_directly` succeeds. The message does suggest the cause.

# Reviews

## 2027-01-09, at 438f004
I compared `blend_with_pulls` with a double loop of my own at every pixel of 1,936 maps: 22 kernels at two widths, 11 shapes of readings (lines, rings, piles, weights of very different sizes) and four tolerances. I compared about 180 sums with `sum_directly`. I also tried each option at its edges, numbers near 1e-308 and 1e308, large offsets, empty lists, targets on the readings, 980,000 readings, and README.md's examples from an importing project. Nothing panicked. Ordinary maps took no longer with their pulls. Smooth kernels that only depend on the distance, and fall with it, missed at an unchecked pixel in three of those maps, by at most 2.2 times the tolerance.

Below, the targets are the pixels (a/200, b/200) for a and b from 0 to 199, with a changing fastest. Options are the defaults unless given. "The towns" and "the Gaussian" are those of test/common/scenes.stet, with a side of 100.

### Bugs
**1. A tilted, stretched Gaussian gives wrong blends and pulls as a success.**
- Input: for i from 0 to 5,999 and t = 2πi/6000, a reading at (0.5 + 0.3 cos t, 0.5 + 0.3 sin t) with weight 1 and value i % 100. The kernel is exp(-(u/long)² - (v/short)²), where u = 0.8 dx + 0.6 dy and v = 0.8 dy - 0.6 dx.
- Right answer: the weighted mean and the total, within a millionth, or else a shortfall. `blend_directly_with_pulls` and a separate sum in Python agree on the numbers below. README.md says that a map is as accurate far from the readings as among them, however faint the pull.
- What it did: `blend` and `blend_with_pulls` both succeeded, with `error` and `pull_error` below 2e-10.

| long, short | Pixel | Blend | True blend | Pull | True pull |
|-|-|-|-|-|-|
| 0.005, 0.0005 | (0.5, 0.255) | 0.251233 | 90.695177 | 5.0696e-112 | 7.6776e-111 |
| 0.02, 0.002 | (0.755, 0.995) | 86.933784 | 72.540311 | 3.0747e-112 | 3.7246e-112 |
| 0.005, 0.001 | (0.315, 0.38) | 66.228378 | 66.217893 | 4.2263e-110 | 4.2322e-110 |

In those three maps, 33, 12 and 4 pulls miss. With long = 0.008 and short = 0.002, one misses by 170 times the tolerance. The same maps meet the tolerance at every pixel if they're turned so that the kernel lies along the axes, or with a `least_pull` of 1e-20.

README.md allows "several times the tolerance" for a kernel that doesn't just fall with distance, and any amount on a thin ridge. I count this as a bug since the kernel is a smooth hump, only 4 to 10 times as long as it's wide, and falls in every direction. If the owner takes that to be a thin ridge, README.md should name it.

**2. Repeated readings at one place give a false shortfall when `least_pull` is 0.**
- Input: ten stations with 100 readings each. For k from 0 to 999, a reading at (0.1 + (k % 10)/100, 0.1) with weight 0.5 and value k % 10. The kernel is the Gaussian, and `least_pull` is 0.
- Right answer: a success that agrees with the direct version. README.md says that pulls below 1e-308, "as they can with a `least_pull` of 0", are visited directly, which is "right but slow". It also tells those who merge maps to keep `least_pull` low. The calls do succeed if reading k is moved up by k × 1e-12, so that no two share a place.
- What it did: `blend` and `blend_with_pulls` both fell short, with an `error` of infinity. The fast and direct versions differ on whether 38 pixels have a blend. At (0.96, 0.045), the pull is 2.47e-322 in one and 0 in the other.
- With every weight 1.5, `blend_with_pulls` falls short with a `pull_error` of 0.25. `blend` succeeds, but differs from `blend_directly` by up to 0.067, which is 7,400 times the tolerance. With a `least_pull` of 1e-308, a weight of 0.5 or 1.5 gives no trouble.

### For the owner to decide
README.md or NOTES.md names each of these gaps. I tried them, and each could hurt a user.
- **A thin ring gives a wrong map as a success.** With the towns and exp(-((r - 0.3)/0.0001)²), 326 pulls miss. At (0.47, 0.71) the pull is 0.38 where it should be 15.8, and blends are off by up to 4.8 in a spread of 20. The errors that are told are below 1e-15.
- **So can a jump between two levels above 0.** With the towns and a kernel of 1 for r below 0.16 and 0.6 beyond, 19 pulls miss, by up to 32 times the tolerance. The errors that are told are below 1e-15. README.md says that the kernel has to be smooth, but also that the readings along a jump are visited directly where they matter.
- **One far point makes a blend as slow as visiting every pair, with no warning.** Adding a reading at (1e30, 1e30) to towns of 80,000 readings takes the call from 0.19 to 1.6 seconds, which is the direct version's time. Should such input be refused?
- **Two maps can't be merged where both pulls are infinite.** With 1/r², a reading at (0, 0) with weight 1 and value 10 and one with weight 3 and value 30 each give that pixel a pull of infinity. Merging by README.md's mean gives NaN, where the blend of both is 25. That's every station that is on a pixel and reports in both batches.
- **`absolute_tolerance` doesn't carry over to the pulls.** With the towns, the Gaussian, a `tolerance` of 0 and an `absolute_tolerance` of 0.01, on 100 by 100 pixels, `blend` succeeds. `blend_with_pulls` falls short, with a `pull_error` of 7e-16.

I also saw a negative pull pass at an unchecked target, which the owner has already settled.

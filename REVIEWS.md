# Reviews

## 2027-01-08, at 9d2bbf7
I called the release build from C++, on four cores, with scans built from a known answer. Lengths are in meters, and the options are the defaults. Unless it says otherwise, a scan "every h" is a grid whose points are each moved at random by up to h/2 in x and y, with 1 mm of Gaussian noise in z. Each scan has its own points. `bed` is `bed_before` in hosts/cpp/simulated_dig.hpp.

### Bugs, worst first
**1. Ground with a repeating pattern is aligned a whole repeat out of place, and that's reported as a success.**
- Input: a rippled bed with one mound, `z = 0.006 sin(2πx / 0.1) + 0.006 sin(2πy / 0.13) + 0.08 exp(-(x² + y²) / 0.02)`, from -1 to 1 in x and y. Scan it twice, every 8 mm, with nothing dug. Call `digalign_align` with a start that's the identity, shifted by 0.06 in x.
- Right answer: the identity, or else a refusal. The start is a fifth of `reach` off, and the mound fixes the position. NOTES.md says that the largest part that matches is taken as untouched, and at the identity all of it matches. SPEC.md has surfaces that can't fix the position reported. No limit in README.md covers this.
- What it did: it succeeded with every point 10 cm out, for 10 seeds of 10, with an overlap of 0.91, a firmness of 0.17 and a misfit of 0.09. The untouched mound read as changed by up to 4 cm. From a start of 0.05, it's right to 0.1 mm, with an overlap of 1.00.
- Also seen: 6 of 12 random starts, 10 cm and 1 degree off, were accepted up to 16 cm out. It happens with marks (one exact 1 cm grid as both scans, with y < 0.5 marked). Paving with joints every 15 cm and a mound 10 cm high was accepted 15 cm out, from a start that far off.

**2. Untouched ground between scan lines reads as dug by up to 5 cm, if the points along the lines are close together.**
- Input: the older scan is a level slab, with points at (0.001 i, 0.1 j, 0) for i from 0 to 2000 and j from 0 to 20, and 1 mm of noise in each coordinate. The newer scan is an exact 1 cm grid at z = 0, from 0.3 to 1.7 in x and y. Call `digalign_place` with the identity.
- Right answer: every distance is under the tolerance. README.md says that ground between lines up to 12 cm apart counts as surface (rules 6 and 8).
- What it did: 89% of the distances were over 5 mm. The median was 2 cm, and the largest 4.9 cm. With only every tenth older point, none is over 3.4 mm. Nor is any if both scans are 5 mm higher, so the answer depends on where the origin is.
- Also seen: with a point every 2 mm, 24% were over 5 mm. With lines 11.8 cm apart, it was 15%, 21% and 49%, for lines turned by 0, 20 and 45 degrees.

**3. Placing can take several times as long as a successful alignment, and one or two minutes where a heap was removed.**
- Input A: a bed with a ridge, `z = bed(x, y) + max(0, 1.2 - 0.5 |x + y|)`, from -2 to 2 in x and y. Scan it twice, every 1.25 mm (10 million points). Give `digalign_align` and `digalign_place` the same arguments, with the identity shifted up by 0.05, or by 0.2.
- Input B: the older scan is a spoil heap on a slab, `z = 0.7 max(0, 1.7 - |x|)`, from -2 to 2 in x and y, and then turned 45 degrees about z. The newer scan is the bare slab. Place it by that turn, which is its true position.
- Right answer: TICKET.md says that placing "takes no longer than aligning the same scans". README.md gives four fifths of the time, and warns only of a scan that's a meter or more off its ground, which took 25 s at 10 million points.
- What it did: for A, aligning succeeded in 5 s, and placing took 8 s when 5 cm high and 18 s when 20 cm high, in each of two runs. At 1.8 million points and 20 cm, it was 1.7 s against 3 s. B took 9 s with 2 million points, 70 s with 10 million and 121 s with 20 million, though no distance is over 0.98. With the two scans swapped, it took 1.6, 5.5 and 11 s.

### Gaps for the owner to decide
- **Without marks, nothing checks that the agreeing ground holds the rest of the scan.** README.md says so only in passing, under marks, and not under "What it can't tell". An older close-up of `bed`, 50 cm square, and a newer scan 8 m square around it, both every 1.2 cm, were accepted 5 times of 5, with points 3 to 25 mm out. It also happens inside the older scan: on a 5 m site with a densely scanned, untouched corner of 70 cm, and the rest dug and scanned every 6 cm, 2 of 8 were 6 and 13 mm out. Marking just the shared ground gets the close-up refused as `could_slide`. Should a call without marks be refused too?
- **Placing takes out a scale of about twice the stated 0.001.** A scale of 1.0021 is accepted, and leaves the corners of a 20 m site 3 cm from where the given transform takes them. 1.0025 is refused. A survey's 0.9996 leaves them 5.7 mm off, which is over the tolerance. Only the returned transform shows it.
- **A dense older scan makes every depth read a little short.** A depth of 10 cm had a median of 97.5 mm with a point every 2 mm, and 97.0 mm with one every 1 mm. That's within the tolerance, but it doesn't average out of a volume, and README.md doesn't mention it.
- **Limits that README.md already gives, which yield a wrong answer with no warning:** 65% of a bed lowered by 5 cm was accepted 5 cm out (marks cure it), and so was a smooth corner with one wall cut back 5 cm. A clump of 27 strays made the middle of a 30 cm pit read 1.7 cm. A peg's tip without its shaft read as 10 cm of change.

### Tried, and found nothing wrong
- The ticket's case 1. Transforms with a NaN, an infinity or a mirror, and 10,000 rotations rounded to 3 to 12 digits, half of them near a half turn.
- Half-dug rough beds from starts up to 20 cm off, turned any way and at survey coordinates. Stairs, a dense scan against a thin one, doubled and shuffled points, and 200,000 copies of one point.
- Slabs with the same noise in both scans, with rounded heights, or with an object that was moved. All were refused.
- 10 to 1,000 lone points over and around a slab, in 3,200 calls. None changed a distance.
- Thin layers, scans every 6 cm, and 200 pairs of small unrelated scans. All stayed within README.md's limits.
- 3,000 small degenerate pairs of scans, at scales from 1e-200 to 1e14, through all three calls. None panicked, and placing repeated each of the 41 alignments that succeeded.

## 2027-01-08, second review, at 3246264
The setup and the words are those of the review above, whose bugs I didn't try again. I looked mainly at what a scanner sees from different spots, and at scans whose spacing is uneven. A scan "from a tripod" casts rays all round from a height of 1.6, at even steps of bearing and of dip, down to a dip of 1.35 radians. Each ray keeps its first hit, with 1 mm of noise along it. Both scans are given in their true places, so unless it says otherwise, the start is the identity and is exactly right.

### Bugs, worst first
**1. The back of a thin wall is aligned to its front, and that's reported as a success.**
- Input: a level slab from -2 to 2 in x and y, with two upright walls that are 0.6 high and 0.1 thick, like formwork or baulks. One is centered on x = -0.6, for y from 0 to 1.5. The other is centered on y = -0.6, for x from 0 to 1.5. The slab also has a hollow, `z = -0.1 max(0, 1 - ((x - 1)² + (y - 1)²) / 0.09)`. Scan it from tripods at (-2, -2) and (2, 2), with steps of 0.003 radians. Nothing is dug or moved. Call `digalign_align`.
- Right answer: the identity, or else a refusal. SPEC.md has each scan taken from a different spot, and has surfaces that can't fix the position reported (rule 4). The hollow and the tops of the walls are in both scans, and match at the start. README.md's limits on walls are all about ones that were cut back.
- What it did: it moved every point 14 cm out of place, for 10 seeds of 10, with an overlap of 0.71, a firmness of 0.09 and a misfit of 0.06. The untouched hollow read as changed by a median of 33 mm, against 1 mm when placed by the identity. With the second tripod at (-2, -1.2), on the same side, it's right to 0.1 mm.
- Also seen: walls 2 cm thick left it 2.8 cm out, and 15 cm thick, 21 cm out, each 10 times of 10, with the hollow or without. Marks don't help: it's the same with all of x < 1.7 marked, and README.md advises marking just such walls. It also happens with walls 0.3 high, and with two that cross. On ground as rough as `0.3 bed`, crossed walls were aligned rightly.

**2. A dig of a ninth of the site pulls the scan down, if it's where the scan is densest.**
- Input A: `bed` from -3 to 3, scanned every 1 cm within the middle 2 m square and every 4 cm outside it. In the newer scan, that square is 5 cm lower. Call `digalign_align`.
- Input B: `bed` from -8 to 8, from tripods at (-0.5, 0) and (0.5, 0), with steps of 0.003 or 0.005 radians. In the newer scan, the ground within 3 m of the origin is 5 cm lower.
- Right answer: the identity, since 89% of the ground is untouched, rough and in both scans (rule 5). README.md's limit on lowered ground applies only "if there's more of it than of the untouched ground". NOTES.md says that "dense ground beside the scanner counts for no more than its area".
- What it did: A succeeded 5 cm out, 5 times of 5, with an overlap of 0.60 for 11% of the area. So the dig read as untouched, and the rest as changed by 5 cm. B did too, at both steps. With A's outer ground scanned every 1 or 3 cm, it's right to 0.1 mm.
- Also seen: a good scan is refused for the same kind of dig. Take B with steps of 0.005, and dig within 3.5 m to a new shape, `bed(y + 3, x) - 0.2`. That's `too_little_overlap`, with a share of 0.28, though 85% of the ground is untouched.

**3. Thinly scanned ground reads as dug wherever the older scan has denser points beside it.**
- Input: the older scan is an exact 10 cm grid at z = 0, from -2 to 2, with a close-up of the same plane merged in, at (0.01 + 0.005 i, 0.01 + 0.005 j, 0) for i and j from -60 to 60. The newer scan is an exact 1 cm grid at z = 0, from -1 to 1. Call `digalign_place` with the identity.
- Right answer: every distance is 0, as it is without the close-up. All the points lie in one plane, and README.md says that "between the older points, the surface is taken as flat" (rules 6 and 8). There's no sharp edge. Nor is it the limit on lost points: placing the older scan on itself gives 0 everywhere.
- What it did: 977 of the 40,401 distances were over 5 mm, and the largest was 4.8 cm, at (-0.35, 0.34). With a 5 cm grid, the largest was 1.5 cm.
- Also seen: with no close-up, but a peg 30 cm high at (0.05, 0.05) that has a point every 5 mm, the ground around it read up to 7 cm. With three grid strings each way, 50 cm apart, 3 cm over the ground and as densely scanned, a third of the newer points read over 5 mm, and up to 5.8 cm.

### Gaps for the owner to decide
- **On a slab, a crate that was moved takes the whole scan with it.** The review above found such slabs refused, and so did I with a 30 cm cube. But a 60 cm one that was moved 15 cm was accepted 15 cm out. An untouched pit may not prevent it. Take a crate 0.8 square and 0.6 high, and a pit 0.8 square and 0.2 deep, from tripods at (-2, -1.5) and (-1.5, -2) on a 3 m slab. Moving the crate 10 cm left the scan 10 cm out, and also turning it by 0.2 radians, 50 cm out. With the pit 0.4 deep, both were refused. It follows from "the largest part that matches", but README.md warns only of dug ground, and things get moved on a construction site.
- **Ground that the older scan didn't see reads as change, even inside that scan.** In bug 1's scene, aligned rightly from the same side, 4% of the points read over 5 mm, and up to 45 cm. Nothing tells them from dug ground. NOTES.md and README.md say this only of points outside the older scan.
- **A wide, coarse scan of untouched ground can be refused as `shapes_differ`.** That was so for `bed` from -8 to 8, from tripods at (-5.6, 0) and (5.6, 0) with steps of 0.004, with a misfit of 0.23. Steps of 0.002 were accepted. README.md says that a thin scan may be misplaced, but not that it may be refused for its shape.
- **Points that are scattered at random leave a few holes in the surface.** On a level slab with 400 older points to the square meter, 1 untouched point in 500 read over 5 mm, and up to 3 cm.

### Tried, and found nothing wrong
- The same bits on 1, 3 and 4 cores, from 8 threads at once, and after a `fork`.
- Millimeters, feet and kilometers, with the options scaled. A start in single precision at survey coordinates.
- A `reach` of up to 1e6, and tolerances from 0.002 to 0.1, on a half-dug bed. The answers held, and no call took over 7 s with 1.4 million points.
- Rain and a tree over level and tilted ground, up to 500,000 points of dust in either scan, and 300,000 missed rays at the scanner. A backfilled round shaft with 4.5 million older points took 6 s.
- Ten rounds of digging, each aligned to the last, which drifted by 1.3 mm. Strips up to 60 m long and 60 cm wide.
- Stones on a level floor, from starts up to 20 cm off. None was misplaced, though 7 of 8 were refused at 20 cm. Blocks seen from opposite corners were refused.
- Noise of a quarter of the tolerance, with a scan every 5 mm against one every 5 cm. A level slab from a tripod, out to 17 m.

# Reviews

## 2027-01-08, at 9d2bbf7
I called the release build from C++, on four cores, with scans built from a known answer. Lengths are in meters, and the options are the defaults. Unless it says otherwise, a scan "every h" is a grid whose points are each moved at random by up to h/2 in x and y, with 1 mm of Gaussian noise in z. Each scan has its own points. `bed` is `bed_before` in hosts/cpp/simulated_dig.hpp.

### Bugs, worst first
**1. Ground with a repeating pattern is aligned a whole repeat out of place, and that's reported as a success.**
- Input: a rippled bed with one mound, `z = 0.006 sin(2πx / 0.1) + 0.006 sin(2πy / 0.13) + 0.08 exp(-(x² + y²) / 0.02)`, from -1 to 1 in x and y. Scan it twice, every 8 mm, with nothing dug. Call `digalign_align` with a start that's the identity, shifted by 0.06 in x.
- Right answer: the identity, or else a refusal. The start is a fifth of `reach` off, and the mound fixes the position. NOTES.md says that the largest part that matches is taken as untouched, and at the identity all of it matches. SPEC.md has surfaces that can't fix the position reported. No limit in README.md covers this.
- What it did: it succeeded with every point 10 cm out, for 10 seeds of 10, with an overlap of 0.91, a firmness of 0.17 and a misfit of 0.09. The untouched mound read as changed by up to 4 cm. From a start of 0.05, it's right to 0.1 mm, with an overlap of 1.00.
- Also seen: 6 of 12 random starts, 10 cm and 1 degree off, were accepted up to 16 cm out. It happens with marks (one exact 1 cm grid as both scans, with y < 0.5 marked). Paving with joints every 15 cm and a mound 10 cm high was accepted 15 cm out, from a start that far off.

**2. Untouched ground between scan lines reads as dug by up to 5 cm, if the points along the lines are close together.**
- Input: the older scan is a level slab, with points at (0.001 i, 0.1 j, 0) for i from 0 to 2000 and j from 0 to 20, and 1 mm of noise in each coordinate. The newer scan is an exact 1 cm grid at z = 0, from 0.3 to 1.7 in x and y. Call `digalign_place` with the identity.
- Right answer: every distance is under the tolerance. README.md says that ground between lines up to 12 cm apart counts as surface (rules 6 and 8).
- What it did: 89% of the distances were over 5 mm. The median was 2 cm, and the largest 4.9 cm. With only every tenth older point, none is over 3.4 mm. Nor is any if both scans are 5 mm higher, so the answer depends on where the origin is.
- Also seen: with a point every 2 mm, 24% were over 5 mm. With lines 11.8 cm apart, it was 15%, 21% and 49%, for lines turned by 0, 20 and 45 degrees.

**3. Placing can take several times as long as a successful alignment, and one or two minutes where a heap was removed.**
- Input A: a bed with a ridge, `z = bed(x, y) + max(0, 1.2 - 0.5 |x + y|)`, from -2 to 2 in x and y. Scan it twice, every 1.25 mm (10 million points). Give `digalign_align` and `digalign_place` the same arguments, with the identity shifted up by 0.05, or by 0.2.
- Input B: the older scan is a spoil heap on a slab, `z = 0.7 max(0, 1.7 - |x|)`, from -2 to 2 in x and y, and then turned 45 degrees about z. The newer scan is the bare slab. Place it by that turn, which is its true position.
- Right answer: TICKET.md says that placing "takes no longer than aligning the same scans". README.md gives four fifths of the time, and warns only of a scan that's a meter or more off its ground, which took 25 s at 10 million points.
- What it did: for A, aligning succeeded in 5 s, and placing took 8 s when 5 cm high and 18 s when 20 cm high, in each of two runs. At 1.8 million points and 20 cm, it was 1.7 s against 3 s. B took 9 s with 2 million points, 70 s with 10 million and 121 s with 20 million, though no distance is over 0.98. With the two scans swapped, it took 1.6, 5.5 and 11 s.

### Gaps for the owner to decide
- **Without marks, nothing checks that the agreeing ground holds the rest of the scan.** README.md says so only in passing, under marks, and not under "What it can't tell". An older close-up of `bed`, 50 cm square, and a newer scan 8 m square around it, both every 1.2 cm, were accepted 5 times of 5, with points 3 to 25 mm out. It also happens inside the older scan: on a 5 m site with a densely scanned, untouched corner of 70 cm, and the rest dug and scanned every 6 cm, 2 of 8 were 6 and 13 mm out. Marking just the shared ground gets the close-up refused as `could_slide`. Should a call without marks be refused too?
- **Placing takes out a scale of about twice the stated 0.001.** A scale of 1.0021 is accepted, and leaves the corners of a 20 m site 3 cm from where the given transform takes them. 1.0025 is refused. A survey's 0.9996 leaves them 5.7 mm off, which is over the tolerance. Only the returned transform shows it.
- **A dense older scan makes every depth read a little short.** A depth of 10 cm had a median of 97.5 mm with a point every 2 mm, and 97.0 mm with one every 1 mm. That's within the tolerance, but it doesn't average out of a volume, and README.md doesn't mention it.
- **Limits that README.md already gives, which yield a wrong answer with no warning:** 65% of a bed lowered by 5 cm was accepted 5 cm out (marks cure it), and so was a smooth corner with one wall cut back 5 cm. A clump of 27 strays made the middle of a 30 cm pit read 1.7 cm. A peg's tip without its shaft read as 10 cm of change.

### Tried, and found nothing wrong
- The ticket's case 1. Transforms with a NaN, an infinity or a mirror, and 10,000 rotations rounded to 3 to 12 digits, half of them near a half turn.
- Half-dug rough beds from starts up to 20 cm off, turned any way and at survey coordinates. Stairs, a dense scan against a thin one, doubled and shuffled points, and 200,000 copies of one point.
- Slabs with the same noise in both scans, with rounded heights, or with an object that was moved. All were refused.
- 10 to 1,000 lone points over and around a slab, in 3,200 calls. None changed a distance.
- Thin layers, scans every 6 cm, and 200 pairs of small unrelated scans. All stayed within README.md's limits.
- 3,000 small degenerate pairs of scans, at scales from 1e-200 to 1e14, through all three calls. None panicked, and placing repeated each of the 41 alignments that succeeded.

# Notes

## Open questions about the spec
None.

## Rules that must always hold
They hold with marks and without, and rules 1 to 7 also hold when a scan is placed. Rules 4 to 9 and 12 have limits, which README.md gives. The owner has accepted the limits on rules 6, 8 and 9 that it gives under "What it can't tell", and the one on rule 12.
1. My scan moves as one rigid body. It's never stretched, shrunk or mirrored.
2. My points stay in their order, and every color byte stays as it was.
3. If my scan can't be aligned or placed, I'm told why, and nothing of mine has changed. Not even the rough alignment is applied.
4. Each distance says how far that point, where it now lies, is from the older surface.
5. Adding lone points to the older scan, well clear of its ground, doesn't change my distances by more than the tolerance.
6. Thinly scanned ground, and detail that joins the ground, count as surface. So untouched ground reads as untouched between scan lines, and beside a close-up, a peg, a wall or strings. Adding true points of flat ground to the older scan, or shifting both scans together, never makes it read as dug.
7. Where a bone or a stone was lifted, or a hole was filled, that reads as change, even if the older scan saw it from only one side.
8. These are never passed off as an alignment: too little overlap, a surface that could slide, a match to the wrong repeat or to a wall's wrong face, and marked ground that can't hold the whole scan.
9. The earth that we removed doesn't pull the scan out of place, even if it was scanned more densely than the rest.
10. Ground that I haven't marked never pulls the scan. If two accepted calls differ only in their unmarked points, they return the same transform, bit for bit.
11. With every point marked, the answer is that of a call without marks, bit for bit.
12. Placing my scan by the transform that its alignment returned, with the same older scan and options, gives that alignment's points and distances, bit for bit.

## Other rules
- If several problems apply, a bad argument comes first. The arguments go in this order: the number of distances, the number of marks, the options, the start's shift, the older points, the newer points, a newer scan that's empty or has no point marked, and the start's rotation. Placing has the same order, with its transform as the start. An older scan that's empty or has only strays comes after them all.
- A point with a NaN, or a coordinate past 1e15, is refused with its index in the whole scan, whether it's marked or not. So the viewer has to leave out the rays that hit nothing.
- In aligning, a start within about 0.001 of a rotation is corrected to one, about a point in the scan. One that scales or mirrors by more is refused.
- In aligning, an empty scan has too little overlap, with a share of 0. So has one with no point marked.
- A small patch is too little overlap however densely it was scanned, unless it's enough of one scan or of the marked ground. Dug ground isn't overlap, and the older scan's strays aren't part of its area.
- No direction is up, so a distance has no sign.
- Firmness and misfit go by cubes of twice the tolerance, and not by area.
- If the scan could slide to other walls or to another repeat, or is held by a wall's wrong face, the firmness that's reported is 0. A wall that's nearer to the start isn't preferred, and the scan isn't moved to a better repeat. A wrong face counts even on a sheet that's thinner than the tolerance.
- Other walls are only looked for where the agreeing ground is mostly flat, or too smooth to hold the scan without its walls. Walls are told from the ground by standing opposite each other.
- Where it's in doubt whether a bone, a stone or a pit explains a gap in the older scan, the gap reads as change.
- A problem's code never changes, so a new problem gets the next one.
- The same input gives the same bits on any number of threads.

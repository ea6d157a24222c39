# Notes

## Open questions about the spec
None.

## Rules that must always hold
They hold with marks and without, and rules 1 to 7 also hold when a scan is placed. Rules 4 to 9 and 12 have limits, which README.md gives. The owner has accepted those under "What it can't tell" and "What a distance means", the width of a gap that's bridged, and the largest shift that can be placed.
1. My scan moves as one rigid body. It's never stretched, shrunk or mirrored.
2. My points stay in their order, and every color byte stays as it was.
3. If my scan can't be aligned or placed, I'm told why, and nothing of mine has changed. Not even the rough alignment is applied.
4. Each distance says how far that point, where it now lies, is from the older surface.
5. Adding lone points to the older scan, well clear of its ground, doesn't change my distances by more than the tolerance.
6. Thinly scanned ground, and detail that joins the ground, count as surface. So untouched ground reads as untouched between scan lines, and beside a close-up, a peg, a wall or strings. Adding true points of flat ground to the older scan, or shifting both scans together, never makes it read as dug.
7. Where a bone or a stone was lifted, or a hole was filled, that reads as change, even if the older scan saw it from only one side.
8. These are never passed off as an alignment: too little overlap, a surface that could slide, a match to the wrong repeat or to a wall's wrong face, and marked ground that can't hold the whole scan.
9. The earth that we removed doesn't pull the scan out of place, even if it was scanned more densely than the rest.
10. Ground that I haven't marked never pulls the scan. If two accepted calls differ only in their unmarked points, they return the same transform, bit for bit.
11. With every point marked, the answer is that of a call without marks, bit for bit.
12. Placing my scan by the transform that its alignment returned, with the same older scan and options, gives that alignment's points and distances, bit for bit.

## Other rules
The lengths here are for the default tolerance, and scale with it. A cube is twice the tolerance wide.
- If several problems apply, a bad argument comes first. The arguments go in this order: the number of distances, the number of marks, the options, the start's shift, the older points, the newer points, a newer scan that's empty or has no point marked, and the start's rotation. Placing has the same order, with its transform as the start. An older scan that's empty or has only strays comes after them all.
- A point with a NaN, or a coordinate past 1e15, is refused with its index in the whole scan, whether it's marked or not. So the viewer has to leave out the rays that hit nothing.
- In aligning, a start within about 0.001 of a rotation is corrected to one, about a point in the scan. One that scales or mirrors by more is refused.
- In aligning, an empty scan has too little overlap, with a share of 0. So has one with no point marked.
- A small patch is too little overlap however densely it was scanned, unless it's enough of one scan or of the marked ground. Dug ground isn't overlap, and the older scan's strays aren't part of its area.
- Points that form no sheet, such as a bush or lines too far apart to be surface, have an area of 1 cm² a cube. If two positions match areas within 5% of each other, the one with more cubes is taken. Firmness and misfit go by cubes, and not by area.
- The firmness at an unmarked point is how far the agreeing surfaces have to part for each unit that the point moves, by whichever slide and turn moves it most easily. That's multiplied by √(n / 2,000), up to 2, where n counts the cubes that agree, in the scan that has fewer. A refusal reports the least such firmness.
- The older scan's width is twice the median distance between its cubes, which is about the side of a square.
- If the scan could slide to other walls or to another repeat, or is held by a wall's wrong face, the firmness that's reported is 0. A wall that's nearer to the start isn't preferred, and the scan isn't moved to a better repeat. A wrong face counts even on a sheet that's thinner than the tolerance.
- Other walls are only looked for where the agreeing ground is mostly flat, or too smooth to hold the scan without its walls. Walls are told from the ground by standing opposite each other.
- Of many repeats, the 8 nearest are tried, and the 8 others that fit best.
- In the search for strays, a point is plainly ground if its 16 nearest neighbors are within 2.5 cm, or lie evenly around it in a sheet or a line, however far apart. Scan lines that are far apart have a step of up to 5 times the spacing along them. A point is level with the ground if it's within 2.5 cm of a slope of 1 in 3 from the nearest ground.
- Thin ground under strings has only the strings for neighbors. So the points that are over a step from the ground are judged again by themselves, where they lie in a flat sheet and over a third of it has nothing over or under it.
- Where it's in doubt whether a bone, a stone or a pit explains a gap in the older scan, the gap reads as change.
- A problem's code never changes, so a new problem gets the next one.
- The same input gives the same bits on any number of threads.

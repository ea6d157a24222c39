# Notes

## Open questions about the spec
None.

## Rules that must always hold
They hold with marks and without. Rules 1 to 3, 6 to 8 and 15 to 17 also hold when a scan is placed. The owner has accepted the limits on rules 4, 5 and 8 that README.md gives under "What it can't tell".
1. My scan moves as one rigid body. It's never stretched, shrunk or mirrored.
2. My points stay in their order, and every color byte stays as it was.
3. If my scan can't be aligned or placed, I'm told why, and nothing of mine has changed.
4. Too little overlap, or a surface that could slide, is never passed off as an alignment.
5. The earth that we removed doesn't pull the scan out of place.
6. Each distance says how far that point, where it now lies, is from the older surface.
7. Adding lone points to the older scan, well clear of its ground, doesn't change my distances by more than the tolerance.
8. Thinly scanned ground, and detail that joins the ground, still count as surface, within the limit that README.md gives.
9. Ground that I haven't marked never pulls the scan. If two accepted calls differ only in their unmarked points, they return the same transform, bit for bit.
10. Marked ground that can't hold the whole scan is never passed off as an alignment, within the limit that README.md gives.
11. With every point marked, the answer is that of a call without marks, bit for bit.
12. Placing my scan by the transform that its alignment returned, with the same older scan and options, gives that alignment's points and distances, bit for bit.
13. The earth that we removed doesn't pull the scan by being more densely scanned than the rest, within the limit that README.md gives.
14. A match to the wrong repeat, or a wall's wrong face, is never passed off as an alignment, within the limit that README.md gives.
15. Adding true points of the ground to the older scan, or shifting both scans together, never makes untouched flat ground read as dug, within the limits that README.md gives.
16. Where a bone or a stone was lifted, or a hole was filled, that reads as change even if the older scan saw it from only one side, within the limit that README.md gives.
17. Untouched thin ground reads as untouched beside a close-up, a peg, a wall or strings, and between scan lines, within the limits that README.md gives.

## Other rules
- A refusal doesn't apply the rough alignment either.
- No direction is up. So the largest area that matches, of the marked ground if there are marks, is taken as untouched, and a distance has no sign.
- Where the agreeing ground is mostly flat, or too smooth to hold the scan without its walls, and a slide of up to `reach` along it would make other walls match about as well, the problem is `could_slide`, with a firmness of 0. A wall that's nearer to the start isn't preferred. Walls are told from the ground by standing opposite each other.
- If another repeat of the ground matches about as well or better, within `reach` of the start or of where the scan would end, the problem is `could_slide`, with a firmness of 0. The scan isn't moved to a better repeat.
- If matched walls were seen from opposite sides, and the ground doesn't hold the scan in the same place without them, the problem is `could_slide`, with a firmness of 0. That's so even for a sheet thinner than the tolerance.
- A point with a NaN, or a coordinate past 1e15, is refused with its index in the whole scan, whether it's marked or not. So the viewer has to leave out the rays that hit nothing.
- A start within about 0.001 of a rotation is corrected to one, about a point in the scan. One that scales or mirrors by more is refused.
- An empty scan has too little overlap, with a share of 0. So has one with no point marked.
- Overlap goes by area, so a small patch is too little however densely it was scanned, unless it's enough of one scan or of the marked ground. Firmness and misfit go by cubes of twice the tolerance. Dug ground isn't overlap, and the older scan's strays aren't part of its area.
- If several problems apply, a bad argument comes first, then overlap, sliding, shape and settling. The arguments go in this order: the number of distances, the number of marks, the options, the start's shift, the older points, the newer points, a newer scan that's empty or has no point marked, and the start's rotation.
- Marked ground that doesn't hold the unmarked points counts as sliding, so that comes after overlap and before shape.
- Placing puts each point where the given transform takes it, with no search. Ground that could slide, hardly overlaps or differs in shape is no reason to refuse it.
- Placing checks its arguments as aligning does, in the same order, with its transform as the start. After those, an older scan that's empty or has only strays is too little overlap, with a share of 0.
- A shift past 1e15 is refused in placing too, even if an alignment ended there. The owner has accepted that limit on rule 12.
- Placing applies a transform exactly as given if it's rigid to within 1e-12, as an alignment's always is. One that's only nearly a rotation is corrected about the middle of the scan, to keep rule 1, and the corrected one is returned.
- A problem's code never changes, so a new problem gets the next one.
- A point outside the older scan gets its distance to that scan's edge, which doesn't mean that earth was removed.
- A small hole in the older scan's ground counts as surface, since it looks just like thin ground among denser points. One that a bone, a stone or a pit explains doesn't. Where that's in doubt, it reads as change.
- The same input gives the same bits on any number of threads.

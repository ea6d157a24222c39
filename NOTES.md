# Notes

## Open questions about the spec
In each of these cases a wrong answer is accepted today. README.md's "What it can't tell" has the details.
- In flat ground, a smooth wall that was cut back can't be told from an untouched one if the opposite wall wasn't scanned or is out of reach, so rules 4 and 5 can fail there. Should every scan that only smooth walls hold be refused? That would also refuse a smooth trench that was only deepened, so for now they're accepted.
- A floor that was lowered evenly breaks rule 5 if more of it was scanned than of the untouched ground, as in a close-up of a pit. Can the viewer say which way is up? Then a fit that needs earth to have been added could be refused. For now the larger part wins.
- A thin scan, or a layer that's thinner than the tolerance, can leave the scan up to 4 cm out, and small scans of different ground can match by chance. Should there be a least density and size, or a limit on how uncertain the position is? Either would refuse some scans that align well today, so for now there's none.
- Untouched ground between scan lines that are very far apart reads as dug, which is the limit in rule 8. Should a point with no older surface near it be marked as unknown? That would change the interface, so for now it gets its distance to the nearest line.

## Rules that must always hold
1. My scan moves as one rigid body. It's never stretched, shrunk or mirrored.
2. My points stay in their order, and every color byte stays as it was.
3. If the scans can't be aligned, I'm told why, and nothing of mine has changed.
4. Too little overlap, or a surface that could slide, is never passed off as an alignment.
5. The earth that we removed doesn't pull the scan out of place.
6. Each distance says how far that point, where it now lies, is from the older surface.
7. Adding lone points to the older scan, well clear of its ground, doesn't change my distances by more than the tolerance.
8. Thinly scanned ground, and detail that joins the ground, still count as surface, within the limit that README.md gives.

## Other rules
- A refusal doesn't apply the rough alignment either.
- No direction is up. So the largest part that matches is taken as untouched, and a distance has no sign.
- Where the agreeing ground is mostly flat, or too smooth to hold the scan without its walls, and a slide of up to `reach` along it would make other walls match about as well, the problem is `could_slide`, with a firmness of 0. A wall that's nearer to the start isn't preferred. Walls are told from the ground by standing opposite each other.
- A point with a NaN, or a coordinate past 1e15, is refused with its index. So the viewer has to leave out the rays that hit nothing.
- A start within about 0.001 of a rotation is corrected to one, about a point in the scan. One that scales or mirrors by more is refused.
- An empty scan has too little overlap.
- Overlap counts cubes of twice the tolerance, and not points, so dense ground beside the scanner counts for no more than its area. Dug ground isn't overlap, and the older scan's strays aren't part of its area.
- If several problems apply, a bad argument comes first, then overlap, sliding, shape and settling. The arguments go in this order: the number of distances, the options, the start's shift, the older points, the newer points, an empty newer scan, and the start's rotation.
- A point outside the older scan gets its distance to that scan's edge, which doesn't mean that earth was removed.
- The same input gives the same bits on any number of threads.

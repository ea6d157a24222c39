# digalign
A library for C++ that aligns a newer scan of an excavation with an older one. It pairs nearby points, discards the worst pairs as changed ground, and refines the rotation and shift. Then it moves the newer scan in place, and writes each point's distance from the older surface. If the scans can't fix the position, it says why and changes nothing. If you know which ground wasn't dug, you can mark it. If you already know where the scan belongs, you can just place it there and measure it.

## Build it, and run the demo
```sh
stet release digalign.stet --lib c -o dist/c
cc -O2 -c dist/c/digalign_rt.c -o dist/digalign_rt.o
c++ -std=c++17 -O2 -fvisibility=hidden -Idist/c hosts/cpp/demo.cpp dist/digalign_rt.o dist/c/libdigalign.a -pthread -o dist/demo
dist/demo
```
The demo aligns two simulated laser scans, and draws a map of the pit that was dug between them.

## Call it
```cpp
#include <cstdio>
#include <vector>
#include "digalign.h"

// `start` takes the newer points to roughly their places in the older scan's coordinates.
bool align(const std::vector<digalign_Point> &older, std::vector<digalign_Point> &newer,
           std::vector<double> &distances, digalign_Transform start) {
  distances.resize(newer.size());
  digalign_Options options = digalign_default_options();
  digalign_AlignmentOrProblem result = digalign_align(
      {older.data(), older.size()}, {newer.data(), newer.size()},
      {distances.data(), distances.size()}, &start, &options);
  if (result.kind == digalign_AlignmentOrProblem_ok) return true;

  digalign_Text why = digalign_describe(&result.failed);
  std::fprintf(stderr, "%.*s\n", int(why.size), why.data);
  digalign_drop_Text(&why);
  return false;
}
```
A point is three doubles and four color bytes. A transform is the four columns of a matrix, and `digalign_identity()` makes one. `result.ok` has the transform that was applied, and the overlap, firmness and misfit that were measured. The three arrays mustn't share memory. Running out of memory ends the process, unless the call is inside `digalign_TRY`.

| Option | Default, for meters | Meaning |
|-|-|-|
| `tolerance` | 0.005 | How far apart two scans of untouched ground may be. Use about four times the scanner's noise. |
| `reach` | 0.3 | The furthest apart that points are paired. The start should be well within it. If it's under the points' spacing, less of the overlap is found. It also limits the search for other walls and repeats, below. |
| `min_overlap` | 0.3 | The share of one scan's area or the other's that has to agree. Under it, the problem is `too_little_overlap`. |
| `min_firmness` | 0.02 | How far the surfaces have to part for each unit that the scan slides or turns. Under it, the problem is `could_slide`. A plane, a trough or a bowl has 0, and a rough bed about 0.2. |
| `max_misfit` | 0.2 | How much of the tolerance may go to gaps that aren't noise. Over it, the problem is `shapes_differ`. |

The header lists the other problems, which are a search that didn't settle, and bad arguments.

On four cores, two scans of a 3 m bed take about 1 s with 2 million points each, and 3 s with 10 million. Spread over 40 m, 10 million take 20 s. It's much the same with marks. A wide scan from a tripod, or one with bushes or very dense scan lines, can take two or three times as long as an even one.

## Mark the ground that wasn't dug
Without marks, the largest part that matches is taken as untouched, and that may be the part that you dug. `digalign_align_marked` also takes one byte for each newer point, which is 0 unless the point is untouched ground.
```cpp
digalign_AlignmentOrProblem align_marked(
    const std::vector<digalign_Point> &older, std::vector<digalign_Point> &newer,
    const std::vector<size_t> &selected, std::vector<double> &distances, digalign_Transform start) {
  std::vector<uint8_t> marks(newer.size(), 0);
  for (size_t index : selected) marks.at(index) = 1;

  distances.resize(newer.size());
  digalign_Options options = digalign_default_options();
  return digalign_align_marked(
      {older.data(), older.size()}, {newer.data(), newer.size()}, {marks.data(), marks.size()},
      {distances.data(), distances.size()}, &start, &options);
}
```
Only the marked points decide where the scan goes, and they're matched against the whole older scan. Every point then moves and gets its distance. The overlap, firmness and misfit are those of the marked points, against the same limits. Marked ground that was dug is discarded as changed, within the limits under "What it can't tell". With no point marked, the problem is `too_little_overlap`, and with a wrong number of marks it's `wrong_mark_count`. The marks mustn't share memory with the other arrays.

**The best ground to mark is rough, and lies all around the dig.** Mark all that you're sure of, and leave out what you aren't.
- A rim of 15 cm holds a 3 m bed, and a patch of 50 cm in each corner holds an 8 m site. One corner doesn't.
- In flat ground, mark walls that were left and that face different ways. Leave out a wall that was cut back, with 5 cm around it.
- **Mark a thin wall with the ground at its foot, and its top.** Those show which face was seen. If they lie on opposite sides of a matched wall in the two scans, the problem is `could_slide`, with marks or without, unless the ground holds the scan in the same place by itself. Then scan from the same side, or mark rough ground and no walls.
- That rule needs both scans to have the wall's foot, or both its top, and the wall to be steeper than 45 degrees. Otherwise its back can be aligned to its front, and the scan is out by its thickness. That can also happen if one scan has both faces of a wall under about 5 cm thick.
- Leave out a floor that was lowered, and ground that was brushed, however thin the layer.

**The marked ground that agrees has to hold every unmarked point.** The firmness at a point is how far that ground's surfaces have to part for each unit that the point moves, by whichever slide and turn moves it most easily. More ground averages out more noise, so that's multiplied by √(n / 2,000), up to 2. Here n counts the 1 cm cubes that agree, in the scan that has fewer. If it's under `min_firmness` at any unmarked point, the problem is `could_slide`, with the least such firmness.

The limits of that rule:
- On rough ground with 7,000 points to the square meter, a patch of 30 cm holds points up to about 0.4 m from its middle, and one of 50 cm up to 1 or 2 m. Ground that's gentle or thinly scanned holds less, so even a rim may be too little on a bed of a meter or two.
- In simulation, no accepted point was over 4 mm out with a point every 2.5 cm or closer, or over 8 mm out with one every 3.5 cm. That's for 1 mm of noise, and a scanner that doesn't distort.
- **A point that's further from the older surface than that scan is wide isn't held,** in any direction, and may be well out of place. The width is twice the median distance between the older scan's cubes, which is about the side of a square. A distant building that's in both scans does have to be held, so mark it or leave it out.
- Marked points that don't agree aren't checked in this way, just as no point is in a call without marks.

## Place a scan whose position you know
If the site survey or an earlier alignment gives you the transform, `digalign_place` moves the scan by it and writes the distances, with no search. That works on a level slab too.
```cpp
digalign_TransformOrProblem place(
    const std::vector<digalign_Point> &older, std::vector<digalign_Point> &newer,
    std::vector<double> &distances, digalign_Transform transform) {
  distances.resize(newer.size());
  digalign_Options options = digalign_default_options();
  return digalign_place(
      {older.data(), older.size()}, {newer.data(), newer.size()},
      {distances.data(), distances.size()}, &transform, &options);
}
```
**Any error in the given position shows up as change in the distances.** Nothing is judged, so a scan that's placed 3 cm too high reads as changed by about 3 cm all over. A point outside the older scan gets its distance to that scan's edge.
- `result.ok` is the transform that was applied. It's exactly yours if that's rigid to within 1e-12. So the transform from an alignment gives that alignment's points and distances again, bit for bit, with the same scans and options. Save it with all its digits, and give it the newer scan as it was before it moved.
- A transform that's only within about 0.001 of a rotation is corrected to the nearest one, about the middle of the scan. An even scale of up to about 1.002 passes for that, which is 3 cm at the corners of a 20 m site, and only the returned transform shows it. That suits one that was rounded. It also takes out a survey's scale factor, since the scan is never stretched: with 0.9996, a point 10 m from the middle ends 4 mm from where the survey would put it. One that mirrors, or scales by more, is `bad_start`.
- Bad arguments have the same problems as in aligning. All the options are checked, though only `tolerance` affects the answer.
- If either scan is empty, or the older one has only strays, the problem is `too_little_overlap`, with a share of 0. Nothing else is refused.

Placing takes about four fifths of the time of a successful alignment with 2 or 10 million points, and a tenth with 10,000. **It may take longer than aligning if that alignment would be refused, or the scan lies well off the older ground.** A refused alignment measures nothing, and points far from the older surface are slow to measure, above all if that's tilted. Where a spoil heap 1.2 m high was removed, 10 million points took ten times as long as where it was added.

## Scans whose spacing is uneven
**Ground counts by its area,** both in the overlap and in which part is taken as untouched. So a dig beside the tripod doesn't pull the scan by having most of the points. Lengths here, and in the sections below, are for the default `tolerance` and scale with it.
- That holds down to a point every 10 cm, or 100 to the square meter. Thinner ground counts as 100 cm² a point, so at 20 cm it counts for a quarter. Points that form no sheet, such as a bush or lines too far apart to be surface, count as 1 cm² a cube.
- Thin ground still has to agree. On a rough bed with a point every 10 cm, about a tenth doesn't, and the scan may be refused.
- If two poses match areas within 5% of each other, the one with more cubes is taken.

**Thin ground reads the same beside denser points,** such as a close-up, a peg, a wall or grid strings, and those count as surface too. A gap in the older scan is surface if it has ground all round it and no stone over it or pit under it, and isn't a shadow (see the next section).
- A gap may be about 35 cm across, or at least 1.8 times the spacing of thinner ground nearby. A wider one is a hole, and reads as ground that wasn't seen. That includes dense lines over about 25 cm apart, which look like strings.
- Pegs and strings are only told from ground that's flat to within about 8 mm over 40 cm. Strings have to be straight, densely scanned and at least 2.5 cm up. With ground scanned every 10 cm or closer, a few points in 10,000 may still be misread under them. On thinner ground, it was up to 1 in 15.
- Beside a wall, a few points in 10,000 may read as changed, and up to 1 in 100 in a corner or where low strings meet it. Ground under a leaning peg or wall may too.
- Something new that lies at the strings' own height may read too little, within about 12 cm of them.

## Lifted bones and filled holes
**Where a bone or a stone was lifted, or a hole was filled, that reads as change, even if the older scan saw it from only one side.** A gap is a shadow, and not surface, if something over 3 cm wide stands in it or at its rim, above the ground or below it. Strings don't count. The gap has to be over about 3.5 times the ground's spacing, unless the thing is right over the place. A hole's floor counts however deep it is, but a roof that's over 1 m up and covers the ground all round doesn't.

So untouched ground in a bone's shadow may read as change. **Anything smaller than this may be missed,** in part or wholly:

| The older scan's lines are this far apart | From a tripod with steps of 0.003, that's at | Bone's thickness | Hole's width |
|-|-|-|-|
| Up to 2.4 cm | 3 m | 3 cm | 10 cm |
| 3.7 cm | 4 m | 4 cm | 20 cm |
| 7.5 cm | 6 m | 6 cm | 50 cm |

- A stone has to be about twice as wide as such a bone is thick.
- At those sizes, up to a third of a bone's length may be missed at some angles, or among bones 10 cm apart. More may be if it was scanned only from straight above, with a point every 2 cm or more.
- At the rim of a bone, a stone or a hole, about one spacing of the ground that the older scan didn't see may read as untouched.
- So may part of a hole that's 5 cm deep or less. So may most of a slot under 20 cm wide that points at the tripod, since its sides aren't seen.
- A hole up to about 35 cm across is missed if none of its wall or floor was scanned, or so little that it's taken for strays.
- Points in a wide gap are slow to measure. Where a tenth of a site was filled holes, placing took twice as long, and where a fourteenth was bare gaps, four times.

## Trenches in ground that could slide
Where the ground is flat, cambered or furrowed, only the walls hold the scan, and a wall that was cut back looks much like one that was left. So two more checks apply, to a pit of any depth. A wall is any slope of over 3 degrees for the first, and over 10 for the second.
- If a slide of up to `reach` would make other walls match about as well, the problem is `could_slide`. That's so for a trench that was widened all round. It's also so if one wall was cut back and the opposite one is too smooth to tell from it. If you know that one was left, and trust the start, set `reach` under the depth of the cut.
- The walls' misfit is measured apart from the flat ground's. If it's over `max_misfit`, the problem is `shapes_differ`.

## Ground that repeats
Ripples and paving hold a scan just as firmly a whole repeat out. So the library tries other repeats within `reach`, of either the start or the place that it found. Unless each is clearly worse, the problem is `could_slide`.
- A mound, a rough patch or the pattern's ends can tell them apart, if that's in both scans, and is marked if there are marks. It takes a few dozen cubes. From a start in the wrong repeat, the scan is then usually refused, so try a better one.
- If nothing tells them apart and you trust the start, set `reach` under half the repeat.
- Only slides of over 2 cm are tried, and only those that keep half of the agreeing ground. So **a pattern that repeats by a turn,** like a fan of paving, can still be accepted a repeat out. So can any pattern, if the true place isn't within `reach` of the start.
- Of many repeats, the 8 nearest are tried, and the 8 others that fit best. That can add a second or two.

## Stray points
**An older point is surface if a chain of short steps joins it to the ground.** Any other is a stray, such as dust, rain or a reflection, and is left out of both the alignment and the distances. If the older scan has only strays, that's `too_little_overlap`. A stray in the newer scan is moved and measured like any other point.

The lengths here are for the default `tolerance`, and scale with it. The points in one 1 cm cube count as one.
- **Ground** is where a point's 16 nearest neighbors are within 2.5 cm of it, or lie evenly around it in a sheet or a line, however far apart.
- **A step** is 2.5 cm, or about 1.3 times the spacing of the ground there if that's more. Scan lines that are far apart have a step of up to 5 times the spacing along them.
- **A step to a point that's level with the ground** may be 15 cm, or two steps if that's more. Level means within 2.5 cm of a slope of 1 in 3 from the nearest ground.
- **Thin ground under strings** has only the strings for neighbors. So the points that are over a step from the ground are judged again by themselves, where they lie in a flat sheet and over a third of it has nothing over or under it.

**Strays that still count as surface:**
- Those within a step of the ground, or of another that counts. So on ground that's scanned every 10 cm, a stray has to be over 13 cm clear. Dust that's as closely spaced as the steps can count all the way up.
- Those that are level with the ground and within 15 cm (or two steps) of it: past its edge, in a hole in the scan, or in line with the top of a wall.
- Those that look like ground themselves: a clump that fills 17 cubes, or a sheet or a streak of that many points.

**Real things that are lost,** so that the newer scan's points there read as changed:
- Anything smaller than such a clump that's over a step from the rest, such as the tip of a peg whose shaft wasn't scanned.
- Thin ground that no step reaches, if it's under five points across or too rough to be a sheet anywhere. Strays within two spacings of it make it rougher, so if there are nearly as many of them as ground points, it can all be lost.
- A few thin points on a steep slope, or right beside dense ground or detail. Where a rough bed's spacing jumped from 1.5 cm to 10 cm, up to a tenth of a small thin patch was lost.
- A few points among the shadows of a scan from a tripod. That's next to none on gentle ground, and up to one in a thousand on very rough ground. Far from the scanner, one can read as much as 0.8 m.

## What it can't tell
These limits apply to the marked ground too. Marks are the remedy for a lowered floor, a smooth wall and a thin layer, if you leave those unmarked.
- Ground that was lowered evenly, and kept its shape, looks like untouched ground. If it has more area than the untouched ground, the scan may be aligned to it, and is out by the depth. Smooth, upright walls don't count as untouched here, since they match either way. So mark a pit's rim, or scan more of it than of the floor.
- A wall that was cut back evenly looks like an untouched one, if it's smooth or kept its shape. Smooth means within about 1 mm on a scan every 2 cm, or 2 mm on one every 3.5 cm. In flat ground the scan is then aligned to it, and is out by the depth of the cut, unless both scans have a good view of the opposite wall and the two cuts together are within `reach`. A tripod outside a trench doesn't see the near wall, so include some rough ground that isn't dug, and mark that.
- A scan that's thin for the ground's shape can be accepted more than the tolerance out of place. A few small bones on a level floor, scanned every 3.5 cm, left it up to 2 cm out, and a sharp bed scanned every 6 cm, up to 4 cm. Scanned every 1.5 cm, both were within the tolerance.
- Between the older points, the surface is taken as flat. On a rough bed, distances were true to 5 mm with a point every centimeter, and to 15 mm with one every 3.5 cm. At a sharp edge, one can be out by the spacing.
- Ground between scan lines counts as surface if they're up to 12 times as far apart as the points along them (or 12 cm, however close those are). From a tripod 1.6 m high, that's out to about 19 m. Past that, untouched ground can read up to half the gap between the lines.
- A layer that's thinner than the tolerance may pull the scan by several times its depth. On gentle ground, 2 mm left it up to 1 cm out, and a cut that tapered at 1 in 100, up to 2.4 cm.
- Small, smooth scans of different ground can match by chance. In simulation, up to 1 in 50 such pairs was accepted, at 20 to 40 cm across.
- Something that was moved looks untouched. On a slab, a 60 cm crate that was moved 15 cm took the scan with it, and one that was also turned left it 50 cm out. Leave such things unmarked.
- Without marks, nothing checks that the agreeing ground holds the rest of the scan. An older close-up 50 cm square left a newer scan 8 m square up to 2.5 cm out. Mark the shared ground to have that checked.
- A wide, coarse scan of untouched ground can be refused as `shapes_differ`. That was so from tripods 11 m apart with steps of 0.004 radians, and not with 0.002.
- Ground that the older scan didn't see reads as change, even inside that scan, as in the shadow of a wall. Only small gaps are bridged.
- A dense older scan makes every depth read a little short, by 2.5 to 3 mm with a point every 1 or 2 mm. That doesn't average out of a volume.

## What's proved, and what's tested
**Proved, for aligning and placing:**
- If a call reports a problem, the points and the distances are unchanged.
- Otherwise each point keeps its index and its color bytes, and is moved by the one transform that's returned.
- That transform neither scales, shears nor mirrors, to within 1e-12.
- After a success, every distance has been written, is finite and isn't negative. It's the library's measurement from the older scan to the point of the same index, where that now lies.
- A call with a bad argument is always refused, for the first fault in the order that NOTES.md gives, and a good argument is never blamed. If several points are bad, the first is named.

**Proved, for aligning:**
- A call with good arguments is refused exactly when the newer scan is empty or has no point marked, a measurement misses its limit, or the search didn't settle. The problem is the first of overlap, sliding, shape and settling that applies, and has the value that was measured.
- With marks, the transform and the measurements that are returned are those that a call without marks finds for the marked points alone, bit for bit. So an unmarked point can get the scan refused, but can't pull it. Marking every point is the same as giving no marks.
- After a success with marks, each unmarked point, where it now lies, has a measured firmness of at least `min_firmness`, or was measured to be far beyond the older scan. Marked points get no such check, nor does any point in a call without marks.

**Proved, for placing:**
- A call with good arguments is refused exactly when either scan is empty, or every older point was judged a stray. The problem is too little overlap, with a share of 0.
- A transform that's rigid to within 1e-12 is the one that's applied and returned, bit for bit. If yours has to be corrected, it's only tested that the scan ends near where yours would put it.
- Placing a scan by the transform that its alignment returned, with the same older scan and options, gives that alignment's points and distances, bit for bit. That's so with marks or without. It's only tested that placing accepts that transform, and it doesn't if the shift is past 1e15.

**Where the proofs stop:**
- They don't say that the scan ends in the right place, or that a distance is true. They take the library's search, its measurements and its choice of strays as given. A fault in those could refuse a good scan or accept a misplaced one, and leave every rule above true.
- They cover only calls that return, so not one that panics or runs out of memory.
- They leave it to Stet's geometry library to say whether a start, or a transform to place by, is nearly a rotation.
- The bound on rounding in the moved points is loose: the square of the distance between two points changes by at most 0.0001. It's proved only for coordinates and shifts of up to 1,000, so not for survey coordinates.

**Checked on every call:** the arguments, and in aligning, that the measured overlap, firmness and misfit, and the firmness at the unmarked points, are within the options' limits, before anything moves.

**Only tested,** on simulated scans and no real ones:
- That it finds the right alignment and ignores removed earth, and the three measurements. The tests draw beds, digs, overlaps, pits, shapes that could slide, uneven spacings, repeating patterns and thin walls, and turn them any way.
- That the firmness at a point and the older scan's width are measured rightly, and that their limits keep unmarked ground in place. The tests draw patches and strips of many sizes.
- That a distance is the true one, against the simulated bed's own formula, between scan lines on a plane, and on thin ground with denser points added.
- That lifted bones and stones and filled holes read as change. The tests draw their sizes and the tripod's place, within the table's first row. Its other rows were measured once.
- Telling strays from surface, on even scans and on scans from a tripod.
- That no option but the tolerance affects a placed scan.
- Which starts count as nearly a rotation, and that it doesn't panic.
- In hosts/cpp: survey coordinates, calls from several threads, running out of memory, and 2 million points, each with marks, without them, and placed. The 2 million points are run by `sh slow/large.sh`, and not by `stet test`.
- That a scan placed far off tilted ground is measured in good time, with 360,000 points by `stet test --scripts`, and with 2 million by slow/large.sh.

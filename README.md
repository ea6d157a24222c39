# digalign
digalign is a C++ library that shows what was dug between two laser scans of an excavation. You give it an older scan, a newer one and a rough guess at how they fit together. It moves the newer scan onto the older one, ignoring the earth that was removed, and tells you how far each newer point is from the older surface. If the scans can't fix the position, it says why and changes nothing.

## Align two scans
This program scans a bed before and after a 10 cm layer is dug from one side. The newer scan starts 3 cm out of place. Save it as example.cpp, in this folder.
```cpp
#include <cmath>
#include <cstdio>
#include <vector>
#include "digalign.h"

int main() {
  std::vector<digalign_Point> older, newer;
  for (int row = -100; row <= 100; row++) {
    for (int column = -100; column <= 100; column++) {
      double x = column / 100.0, y = row / 100.0;
      double z = 0.03 * std::sin(7 * x + 2 * std::sin(3 * y)) + 0.02 * std::sin(9 * y + std::cos(5 * x));
      older.push_back({{x, y, z}, {}});
      newer.push_back({{x + 0.03, y, x > 0.4 ? z - 0.1 : z}, {}});
    }
  }

  // The start has to take the newer points to roughly their places in the older scan.
  digalign_Transform start = digalign_identity();
  digalign_Options options = digalign_default_options();
  std::vector<double> distances(newer.size());
  digalign_AlignmentOrProblem result = digalign_align(
      {older.data(), older.size()}, {newer.data(), newer.size()},
      {distances.data(), distances.size()}, &start, &options);

  if (result.kind == digalign_AlignmentOrProblem_failed) {
    digalign_Text why = digalign_describe(&result.failed);
    std::fprintf(stderr, "Not aligned: %.*s\n", int(why.size), why.data);
    digalign_drop_Text(&why);
    return 1;
  }

  int changed = 0;
  for (double distance : distances) changed += distance > options.tolerance;
  std::printf("The scan was moved by %.3f m in x.\n", result.ok.transform.shift.x);
  std::printf("%.0f%% of its points have changed.\n", 100.0 * changed / distances.size());
}
```
Build the library, and then build and run the program.
```sh
stet build digalign.stet --lib c -o dist/c
cc -O2 -c dist/c/digalign_rt.c -o dist/digalign_rt.o
c++ -std=c++17 -O2 -fvisibility=hidden -Idist/c example.cpp dist/digalign_rt.o dist/c/libdigalign.a -pthread -o dist/example
dist/example
```
```text
The scan was moved by -0.030 m in x.
30% of its points have changed.
```
To ship the library, use `stet release` in place of `stet build`, which also proves and tests it. A longer demo, hosts/cpp/demo.cpp, builds in the same way and draws a map of a pit.

A point is three doubles and four color bytes, and a transform is the four columns of a matrix. `result.ok` has the transform that was applied, and the overlap, firmness and misfit that were measured. No direction is up, so a distance has no sign. The arrays that you pass mustn't share memory. Running out of memory ends the process, unless the call is inside `digalign_TRY`.

| Option | Default, for meters | Meaning |
|-|-|-|
| `tolerance` | 0.005 | How far apart two scans of untouched ground may be. Use about four times the scanner's noise. |
| `reach` | 0.3 | The furthest apart that points are paired. The start should be well within it. If it's under the points' spacing, less of the overlap is found. |
| `min_overlap` | 0.3 | The share of one scan's area or the other's that has to agree. Under it, the problem is `too_little_overlap`. |
| `min_firmness` | 0.02 | How far the surfaces have to part for each unit that the scan slides or turns. Under it, the problem is `could_slide`. A plane, a trough or a bowl has 0, and a rough bed about 0.2. |
| `max_misfit` | 0.2 | How much of the tolerance may go to gaps that aren't noise. Over it, the problem is `shapes_differ`. |

The header lists the other problems, which are a search that didn't settle, and bad arguments.

### Mark the ground that wasn't dug
The library takes the largest area that matches as untouched, and that may be the part that you dug. If you know better, call `digalign_align_marked`. It takes one more array after the newer points, with a byte for each, which is 0 unless the point is untouched ground. If the counts differ, the problem is `wrong_mark_count`.

Only the marked points decide where the scan goes, and they're matched against the whole older scan. The overlap, firmness and misfit are theirs, and any that turn out to have been dug are discarded. They also have to hold the unmarked points in place, or else the problem is `could_slide`. Every point then moves and gets its distance.

The best ground to mark is rough, and lies all around the dig. Mark all that you're sure of, and leave out what you aren't.
- A rim of 15 cm holds a 3 m bed, and a patch of 50 cm in each corner holds an 8 m site. One corner doesn't.
- In flat ground, mark walls that were left and that face different ways. Mark a thin wall with its top and the ground at its foot.
- Leave out a floor that was lowered, ground that was brushed however thinly, and anything that was moved. Leave out a wall that was cut back, with 5 cm around it.

### Place a scan whose position you know
If a survey or an earlier alignment gives you the transform, call `digalign_place`. It takes the same arguments as `digalign_align`, moves the scan by your transform with no search, and writes the distances. So it works on a level slab too. `result.ok` is the transform that was applied.

Nothing is judged, so **any error in your transform shows up as change.** A scan that's placed 3 cm too high reads as changed by about 3 cm all over. All the options are checked, though only `tolerance` affects the answer. To repeat an alignment, save its transform with all its digits, and pass the newer scan as it was before it moved.

## What's proved, and what's tested
**These are proved for both aligning and placing.**
- If a call reports a problem, the points and the distances are unchanged.
- Otherwise each point keeps its index and its color bytes, and is moved by the one transform that's returned.
- That transform neither scales, shears nor mirrors, to within 1e-12.
- After a success, every distance has been written, is finite and isn't negative. It's the library's measurement from the older scan to the point of the same index, where that now lies.
- A call with a bad argument is always refused, for the first fault in the order that NOTES.md gives, and a good argument is never blamed. If several points are bad, the first is named.

**These are proved for aligning.**
- A call with good arguments is refused exactly when the newer scan is empty or has no point marked, a measurement misses its limit, or the search didn't settle. The problem is the first of overlap, sliding, shape and settling that applies, and has the value that was measured.
- With marks, the transform and the measurements that are returned are those that a call without marks finds for the marked points alone, bit for bit. So an unmarked point can get the scan refused, but can't pull it. Marking every point is the same as giving no marks.
- After a success with marks, each unmarked point, where it now lies, has a measured firmness of at least `min_firmness`, or was measured to be far beyond the older scan. Marked points get no such check, nor does any point in a call without marks.

**These are proved for placing.**
- A call with good arguments is refused exactly when either scan is empty, or every older point was judged a stray. The problem is too little overlap, with a share of 0.
- A transform that's rigid to within 1e-12 is the one that's applied and returned, bit for bit. If yours has to be corrected, it's only tested that the scan ends near where yours would put it.
- Placing a scan by the transform that its alignment returned, with the same older scan and options, gives that alignment's points and distances, bit for bit. That's so with marks or without. It's only tested that placing accepts that transform.

**The proofs stop short in four ways.**
- They don't say that the scan ends in the right place, or that a distance is true. They take the library's search, its measurements and its choice of strays as given. A fault in those could refuse a good scan or accept a misplaced one, and leave every rule above true.
- They cover only calls that return, so not one that panics or runs out of memory.
- They leave it to Stet's geometry library to say whether a start, or a transform to place by, is nearly a rotation.
- The bound on rounding in the moved points is loose: the square of the distance between two points changes by at most 0.0001. It's proved only for coordinates and shifts of up to 1,000, so not for survey coordinates.

**Every call checks** its arguments before anything moves. Aligning also checks that the measured overlap, firmness and misfit, and the firmness at the unmarked points, are within the options' limits.

**The rest is only tested,** on simulated scans and no real ones.
- The library finds the right alignment, ignores removed earth, and measures overlap, firmness and misfit rightly. The tests draw beds, digs, overlaps, pits, shapes that could slide, uneven spacings, repeating patterns and thin walls, and turn them any way.
- The firmness at a point and the older scan's width are measured rightly, and their limits keep unmarked ground in place. The tests draw patches and strips of many sizes.
- A distance is the true one. That's tested against the simulated bed's own formula, between scan lines on a plane, and on thin ground with denser points added.
- Lifted bones and stones and filled holes read as change. The tests draw their sizes and the tripod's place within the first row of the table below, and try one bone and one hole for each other row.
- Strays are told from surface, on even scans and on scans from a tripod.
- No option but the tolerance affects a placed scan.
- The right starts count as nearly a rotation, and the library doesn't panic.
- The C++ tests cover survey coordinates, calls from several threads, running out of memory and 2 million points, each with marks, without them, and placed. They also check that a scan placed far off tilted ground is measured in good time. `stet test --scripts` runs them, with 360,000 points for that check, and `sh slow/large.sh` runs those with 2 million.

## Limits
The lengths here are for the default `tolerance`, and scale with it. The library gathers points into 1 cm cubes, and the points in one cube count as one. A point "reads as changed" if its distance is over the tolerance.

### What it can't tell
In these cases a scan can be accepted out of place, or refused without need. They apply to marked ground too.
- Ground that was lowered evenly, and kept its shape, looks untouched. If it has more area than the untouched ground, the scan may be aligned to it, and is out by the depth. Smooth, upright walls don't count as untouched here, since they match either way. So mark a pit's rim, or scan more of it than of the floor.
- A wall that was cut back evenly looks untouched, if it's smooth or kept its shape. Smooth means within about 1 mm on a scan every 2 cm, or 2 mm on one every 3.5 cm. In flat ground the scan is then out by the depth of the cut, unless both scans have a good view of the opposite wall and the two cuts together are within `reach`. A tripod outside a trench doesn't see the near wall, so include some rough ground that isn't dug, and mark that.
- A scan that's thin for the ground's shape can end more than the tolerance out. A few small bones on a level floor, scanned every 3.5 cm, left it up to 2 cm out, and a sharp bed scanned every 6 cm, up to 4 cm. Scanned every 1.5 cm, both were within the tolerance.
- A layer that's thinner than the tolerance may pull the scan by several times its depth. On gentle ground, 2 mm left it up to 1 cm out, and a cut that tapered at 1 in 100, up to 2.4 cm.
- Small, smooth scans of different ground can match by chance. In simulation, up to 1 in 50 such pairs was accepted, at 20 to 40 cm across.
- Something that was moved looks untouched. On a slab, a 60 cm crate that was moved 15 cm took the scan with it, and one that was also turned left it 50 cm out.
- Without marks, nothing checks that the agreeing ground holds the rest of the scan. An older close-up 50 cm square left a newer scan 8 m square up to 2.5 cm out. Mark the shared ground to have that checked.
- A wide, coarse scan of untouched ground can be refused as `shapes_differ`. That was so from tripods 11 m apart with steps of 0.004 radians, and not with 0.002.

### Uneven spacing
Ground counts by its area, both in the overlap and in which part is taken as untouched. So a dig beside the tripod doesn't pull the scan by having most of the points.
- That holds down to a point every 10 cm. Thinner ground counts as 100 cm² a point, so at 20 cm it counts for a quarter.
- Thin ground still has to agree. On a rough bed with a point every 10 cm, about a tenth doesn't, and the scan may be refused.

### Trenches, thin walls and ground that repeats
Some ground holds a scan just as firmly in the wrong place. The library looks for three such cases, and reports each as `could_slide`.

**Other walls may match.** Where the ground is flat, cambered or furrowed, only a pit's walls hold the scan, and any slope of over 3 degrees counts as one. The scan is refused if a slide of up to `reach` would make other walls match about as well.
- That's so for a trench that was widened all round. It's also so if one wall was cut back and the opposite one is too smooth to tell from it. If you know that one was left, and trust the start, set `reach` under the depth of the cut.
- The misfit of walls over 10 degrees is also measured by itself. If it's over `max_misfit`, the problem is `shapes_differ`.

**The back of a thin wall may match its front.** The ground at a wall's foot, and its top, show which face was seen. The scan is refused if they lie on opposite sides of a matched wall in the two scans, unless the ground holds the scan in the same place by itself. Then scan from the same side, or mark rough ground and no walls.
- That check needs both scans to have the wall's foot, or both its top, and the wall to be steeper than 45 degrees. Otherwise the scan can be out by the wall's thickness.
- That can also happen if one scan has both faces of a wall under about 5 cm thick.

**Ripples or paving may match a whole repeat out.** The library tries other repeats within `reach` of either the start or the place that it found, and refuses the scan unless each is clearly worse.
- A mound, a rough patch or the pattern's ends can tell them apart, if a few dozen cubes of that are in both scans, and are marked if there are marks. From a start in the wrong repeat, the scan is then usually refused, so try a better one.
- If nothing tells them apart and you trust the start, set `reach` under half the repeat.
- Only slides of over 2 cm are tried, only those that keep half of the agreeing ground, and at most 16 of them. So a pattern that repeats by a turn, like a fan of paving, can still be accepted a repeat out. So can any pattern, if the true place isn't within `reach` of the start.

### How far marked ground holds
Each unmarked point needs a firmness of at least `min_firmness`. That's less for a point that's far from the marked ground that agrees, and less if there's little of that ground.
- On rough ground with 7,000 points to the square meter, a patch of 30 cm holds points up to about 0.4 m from its middle, and one of 50 cm up to 1 or 2 m. Ground that's gentle or thinly scanned holds less, so even a rim may be too little on a bed of a meter or two.
- In simulation, no accepted point was over 4 mm out with a point every 2.5 cm or closer, or over 8 mm out with one every 3.5 cm. That's for 1 mm of noise, and a scanner that doesn't distort.
- A point that's further from the older surface than that scan is wide isn't checked, and may be well out of place. A distant building that's in both scans does have to be held, so mark it or leave it out.

### The transform that you place by
- One that's only within about 0.001 of a rotation, as when it was rounded, is corrected to the nearest rotation about the middle of the scan. One that mirrors, or scales by more, is `bad_start`.
- An even scale of up to about 1.002 is taken out in that way, and only the returned transform shows it. That's 3 cm at the corners of a 20 m site. With a survey's scale factor of 0.9996, a point 10 m from the middle ends 4 mm from where the survey would put it.
- A shift past 1e15 is refused, even if an alignment ended there.

### What a distance means
- Between the older points, the surface is taken as flat. On a rough bed, distances were true to 5 mm with a point every centimeter, and to 15 mm with one every 3.5 cm. At a sharp edge, one can be out by the spacing.
- Ground between scan lines counts as surface if they're up to 12 times as far apart as the points along them, or up to 12 cm apart in any case. From a tripod 1.6 m high, that's out to about 19 m. Past that, untouched ground can read up to half the gap between the lines.
- A dense older scan makes every depth read a little short, by 2.5 to 3 mm with a point every 1 or 2 mm. That doesn't average out of a volume.
- Ground that the older scan didn't see reads as changed, even if nothing was removed. A point outside that scan gets its distance to the edge. The same goes for ground in the shadow of a wall or a bone. The next section gives the exception.

### Gaps in the older scan
A gap is a place where the older scan has no points, though it has ground all round. That may be ground that was only scanned thinly, or it may have been hidden by something that has since gone. The library tells those apart by what it finds in the gap.

**A bare gap counts as ground, unless it's wide.** So thin ground reads the same beside a close-up, a peg, a wall or grid strings, which count as surface too.
- A gap of up to about 35 cm across is bridged, or up to 1.8 times the spacing of thinner ground nearby. Dense lines over about 25 cm apart look like strings, and the ground between them isn't bridged.
- A wider gap may still be bridged, wholly or in part. In a slab scanned every centimeter, all of a 50 cm gap reads as untouched. So can over half of a square one 80 cm across, and two fifths of one 1 m across.
- A filled hole is taken for a bare gap, and missed in the same way, if none of its wall or floor was scanned, or so little that it's taken for strays.
- Pegs and strings are only told from ground that's flat to within about 8 mm over 40 cm. Strings have to be straight, densely scanned and at least 2.5 cm up. With ground scanned every 10 cm or closer, a few points in 10,000 may still be misread under them. On thinner ground, it was up to 1 in 15.
- Something new that lies at the strings' own height may read too little, within about 12 cm of them.
- Beside a wall, a few points in 10,000 may read as changed, and up to 1 in 100 in a corner or where low strings meet it. Ground under a leaning peg or wall may too.

**A gap that a bone, a stone or a hole explains isn't ground.** So where one was lifted or filled, that reads as changed, even if it was scanned from only one side. The thing has to be over 3 cm wide, and to stand in the gap or at its rim, above the ground or below it. The gap has to be over about 3.5 times the ground's spacing, unless the thing is right over the place. A hole's floor counts however deep it is. Strings don't count, and nor does a roof that's over 1 m up and covers the ground all round.

Anything smaller than this may be missed, wholly or in part. A stone has to be about twice as wide as such a bone is thick.

| The older scan's lines are this far apart | From a tripod with steps of 0.003, that's at | Bone's thickness | Hole's width |
|-|-|-|-|
| Up to 2.4 cm | 3 m | 3 cm | 10 cm |
| 3.7 cm | 4 m | 4 cm | 20 cm |
| 7.5 cm | 6 m | 6 cm | 50 cm |

- At those sizes, up to a third of a bone's length may be missed at some angles, or among bones 10 cm apart. More may be missed if it was scanned only from straight above. With a point every 1.5 cm, up to about half of a 3 cm bone's length was.
- At the rim of a bone, a stone or a hole, about one spacing of the ground that the older scan didn't see may read as untouched.
- So may part of a hole that's 5 cm deep or less. So may most of a slot under 20 cm wide that points at the tripod, since its sides aren't seen.

### Stray points
Dust, rain and reflections leave stray points in a scan. Those in the older scan are left out of both the alignment and the distances, and if it has nothing else, the problem is `too_little_overlap`. Those in the newer scan are moved and measured like any other point.

To find them, the library starts from the points that are plainly ground, and walks outward in short steps. Any point that it never reaches is a stray. A step is 2.5 cm, or about 1.3 times the ground's spacing if that's more. NOTES.md has the exact rules.

**Some strays are kept as surface.**
- A stray is kept if it's within a step of the ground, or of another that's kept. So over ground that's scanned every 10 cm, it has to be over 13 cm clear to be left out. Dust that's as closely spaced as the steps can be kept all the way up.
- One that's level with the ground is kept within 15 cm, or two steps if that's more. It may be past the scan's edge, in a hole in the scan, or in line with the top of a wall.
- A clump that fills 17 cubes looks like ground itself, and so does a sheet or a streak of that many points.

**Some real things are lost as strays,** so the newer scan's points there read as changed.
- Anything smaller than such a clump is lost if it's over a step from the rest, such as the tip of a peg whose shaft wasn't scanned.
- Thin ground that no step reaches is lost if it's under five points across, or too rough to be a sheet anywhere. Strays within two spacings make it rougher, so if there are nearly as many of them as ground points, it can all be lost.
- A few thin points are lost on a steep slope, or right beside dense ground or detail. Where a rough bed's spacing jumped from 1.5 cm to 10 cm, up to a tenth of a small thin patch was.
- A few points are lost among the shadows of a scan from a tripod. That's next to none on gentle ground, and up to one in a thousand on very rough ground. Far from the scanner, one can read as much as 0.8 m.

### Time
These times are for aligning on four cores, with marks or without. They vary with the machine, and **with the order of the points.**

| Each scan has | Row by row, as scanned | Shuffled |
|-|-|-|
| 2 million points on a 3 m bed | 1 to 2 s | About 1.5 times as long |
| 10 million points on a 3 m bed | 3 to 7 s | Over twice as long |
| 10 million points over 40 m | 20 to 40 s | A little longer |

Other things change the time too.
- A wide scan from a tripod, or one with bushes or very dense scan lines, can take two or three times as long as an even one. Ground that repeats can add a second or two.
- Placing takes four fifths or more of the time of a successful alignment with 2 or 10 million points, and a tenth with 10,000. It may take longer than an alignment that's refused, since that measures no distances.
- Points far from the older surface are slow to measure, above all if that's tilted, so placing a scan well off its ground can take longer than aligning it. Where a spoil heap 1.2 m high was removed, 10 million points took ten times as long as where it was added.
- Points in a wide gap are slow too. Where a tenth of a site was filled holes, placing took twice as long, and where a fourteenth was bare gaps, four times.

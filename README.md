# digalign
A library for C++ that aligns a newer scan of an excavation with an older one. It pairs nearby points, discards the worst pairs as changed ground, and refines the rotation and shift. Then it moves the newer scan in place, and writes each point's distance from the older surface. If the scans can't fix the position, it says why and changes nothing.

## Build it, and run the demo
```sh
stet release digalign.stet --lib c -o dist/c
cc -O2 -c dist/c/digalign_rt.c -o dist/digalign_rt.o
c++ -std=c++17 -O2 -fvisibility=hidden -Idist/c hosts/cpp/demo.cpp dist/digalign_rt.o dist/c/libdigalign.a -pthread -o dist/demo
dist/demo
```
The demo aligns two simulated laser scans, and draws a map of the pit that was dug between them.

## Call it
```cpp
#include <cstdio>
#include <vector>
#include "digalign.h"

// `start` takes the newer points to roughly their places in the older scan's coordinates.
bool align(const std::vector<digalign_Point> &older, std::vector<digalign_Point> &newer,
           std::vector<double> &distances, digalign_Transform start) {
  distances.resize(newer.size());
  digalign_Options options = digalign_default_options();
  digalign_AlignmentOrProblem result = digalign_align(
      {older.data(), older.size()}, {newer.data(), newer.size()},
      {distances.data(), distances.size()}, &start, &options);
  if (result.kind == digalign_AlignmentOrProblem_ok) return true;

  digalign_Text why = digalign_describe(&result.failed);
  std::fprintf(stderr, "%.*s\n", int(why.size), why.data);
  digalign_drop_Text(&why);
  return false;
}
```
A point is three doubles and four color bytes. A transform is the four columns of a matrix, and `digalign_identity()` makes one. `result.ok` has the transform that was applied, and the overlap, firmness and misfit that were measured. The three arrays mustn't share memory. Running out of memory ends the process, unless the call is inside `digalign_TRY`.

| Option | Default, for meters | Meaning |
|-|-|-|
| `tolerance` | 0.005 | How far apart two scans of untouched ground may be. Use about four times the scanner's noise. |
| `reach` | 0.3 | The furthest apart that points are paired. The start should be well within it. |
| `min_overlap` | 0.3 | The share of one scan or the other that has to agree. Under it, the problem is `too_little_overlap`. |
| `min_firmness` | 0.02 | How far the surfaces have to part for each unit that the scan slides or turns. Under it, the problem is `could_slide`. A plane, a trough or a bowl has 0, and a rough bed about 0.2. |
| `max_misfit` | 0.2 | How much of the tolerance may go to gaps that aren't noise. Over it, the problem is `shapes_differ`. |

The header lists the other problems, which are a search that didn't settle, and bad arguments.

On four cores, two scans of a 3 m bed take about 2 s with 2 million points each, and 7 s with 10 million. Spread over 40 m, 10 million take 30 s.

## What it can't tell
- Ground that was lowered evenly, and kept its shape, looks like untouched ground. If there's more of it than of the untouched ground, the scan may be aligned to it.
- A layer that's thinner than the tolerance may pull the scan by about its own depth.
- Small, smooth scans of different ground can match by chance. In simulation, about 1 in 600 such pairs was accepted.

## What's proved, and what's tested
**Proved,** for every call of `digalign_align` that returns:
- If it reports a problem, the points and the distances are unchanged.
- Otherwise each point keeps its index and its color bytes, and is moved by the one transform that's returned.
- That transform neither scales, shears nor mirrors, to within 1e-12. With coordinates and a shift of up to 1,000, the square of the distance between two points changes by at most 0.0001.

**Checked on every call:** the measured overlap, firmness and misfit are within the options' limits before anything moves.

**Only tested,** on simulated scans and no real ones: that it finds the right alignment and ignores removed earth, those three measurements, the distances, the refusal of bad arguments, and that it doesn't panic. The C++ tests in hosts/cpp add survey coordinates, calls from several threads, running out of memory, and 2 million points.

// Aligns two simulated scans of a dig, and draws a map of what was removed between them.
#include <cstdio>

#include "digalign.h"
#include "simulated_dig.hpp"

// Each character is the mean distance in its part of the bed, in steps of 3 cm.
static void draw_map(const Scan &points, const std::vector<double> &distances) {
  constexpr int columns = 60, rows = 24;
  double sums[rows][columns] = {}, counts[rows][columns] = {};
  for (size_t i = 0; i < points.size(); i++) {
    int column = std::clamp(int((points[i].position.x + 1.5) / 3 * columns), 0, columns - 1);
    int row = std::clamp(int((1.5 - points[i].position.y) / 3 * rows), 0, rows - 1);
    sums[row][column] += distances[i];
    counts[row][column]++;
  }

  for (int row = 0; row < rows; row++) {
    for (int column = 0; column < columns; column++) {
      double count = counts[row][column];
      std::putchar(count == 0 ? ' ' : ".123456789"[std::min(int(sums[row][column] / count / 0.03), 9)]);
    }
    std::putchar('\n');
  }
}

int main() {
  // Monday's scan is already in the site's coordinates. Friday's was made from another side, and
  // the guess at where its tripod stood is out by 9 cm and 2 degrees.
  digalign_Transform monday = tripod({-2, 0, 1.8}, 0), friday = tripod({0.2, -2, 1.7}, 1.6);
  Scan older = placed(scan(bed_before, monday, 0.003, 1), monday);
  Scan newer = scan(bed_after, friday, 0.003, 2);
  digalign_Transform start = tripod({0.26, -2.05, 1.74}, 1.635);

  std::vector<double> distances(newer.size());
  digalign_Options options = digalign_default_options();
  digalign_AlignmentOrProblem result = digalign_align(
      {older.data(), older.size()}, {newer.data(), newer.size()},
      {distances.data(), distances.size()}, &start, &options);

  if (result.kind == digalign_AlignmentOrProblem_failed) {
    digalign_Text why = digalign_describe(&result.failed);
    std::fprintf(stderr, "Not aligned: %.*s\n", int(why.size), why.data);
    digalign_drop_Text(&why);
    return 1;
  }

  Vector found = result.ok.transform.shift;
  std::printf("Aligned %zu points, with %.0f%% overlap.\n", newer.size(), 100 * result.ok.evidence.overlap);
  std::printf("The scanner stood at (%.3f, %.3f, %.3f).\n", found.x, found.y, found.z);
  draw_map(newer, distances);
}

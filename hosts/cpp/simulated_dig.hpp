// A fossil bed and a laser scanner, in place of the viewer's files. Lengths are in meters.
#pragma once

#include <algorithm>
#include <cmath>
#include <random>
#include <vector>

#include "digalign.h"

using Vector = digalign_Vec3F64;
using Scan = std::vector<digalign_Point>;
using Ground = double (*)(double x, double y);  // Returns a height, from -0.4 to 0.1.

inline double bed_before(double x, double y) {
  return 0.03 * std::sin(7 * x + 2 * std::sin(3 * y)) + 0.02 * std::sin(9 * y + std::cos(5 * x));
}

// A round pit, up to 25 cm deep, covers about a third of the bed.
inline double depth_dug(double x, double y) {
  return 0.25 * std::max(0.0, 1 - (std::pow(x - 0.3, 2) + std::pow(y - 0.1, 2)) / 0.9);
}

inline double bed_after(double x, double y) { return bed_before(x, y) - depth_dug(x, y); }
inline double concrete_slab(double, double) { return 0; }

inline Vector transformed(const digalign_Transform &t, Vector p) {
  return {t.x_axis.x * p.x + t.y_axis.x * p.y + t.z_axis.x * p.z + t.shift.x,
          t.x_axis.y * p.x + t.y_axis.y * p.y + t.z_axis.y * p.z + t.shift.y,
          t.x_axis.z * p.x + t.y_axis.z * p.y + t.z_axis.z * p.z + t.shift.z};
}

// Takes a scanner's own coordinates to the site's. `heading` is in radians.
inline digalign_Transform tripod(Vector place, double heading) {
  double c = std::cos(heading), s = std::sin(heading);
  return {{c, s, 0}, {-s, c, 0}, {0, 0, 1}, place};
}

// Returns how far a ray goes down from the scanner before it hits the ground.
inline double range_to(Ground ground, const digalign_Transform &scanner, Vector ray) {
  auto is_above = [&](double range) {
    Vector p = transformed(scanner, {ray.x * range, ray.y * range, ray.z * range});
    return p.z > ground(p.x, p.y);
  };

  double range = (0.1 - scanner.shift.z) / ray.z, step = 0.04;
  while (is_above(range + step)) range += step;
  while ((step /= 2) > 1e-4) range += is_above(range + step) ? step : 0;
  return range + step;
}

// Scans the 3 m square around the origin, in the scanner's own coordinates, with 1.5 mm of noise.
// As in a real scan, the points thin out with distance, and slopes that face away are hidden.
inline Scan scan(Ground ground, const digalign_Transform &scanner, double angle_step, unsigned seed) {
  std::mt19937 random(seed);
  std::normal_distribution<double> noise(0, 0.0015);
  Scan points;
  for (double dip = 0.3; dip < 1.4; dip += angle_step) {
    for (double bearing = -1.4; bearing < 1.4; bearing += angle_step) {
      Vector ray = {std::cos(dip) * std::cos(bearing), std::cos(dip) * std::sin(bearing), -std::sin(dip)};
      double range = range_to(ground, scanner, ray) + noise(random);
      Vector own = {ray.x * range, ray.y * range, ray.z * range}, site = transformed(scanner, own);
      if (std::abs(site.x) > 1.5 || std::abs(site.y) > 1.5) continue;
      auto byte = [&] { return static_cast<uint8_t>(random()); };
      points.push_back({own, {byte(), byte(), byte(), byte()}});
    }
  }
  return points;
}

inline Scan placed(Scan points, const digalign_Transform &transform) {
  for (digalign_Point &point : points) point.position = transformed(transform, point.position);
  return points;
}

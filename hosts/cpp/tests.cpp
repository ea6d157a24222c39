// Tests the built library from C++. With a number, it uses scans of about that many points.
#include <chrono>
#include <cstdio>
#include <cstdlib>
#include <cstring>
#include <optional>
#include <thread>

#include "digalign.h"
#include "simulated_dig.hpp"

#define EXPECT(condition) \
  ((condition) ? void() : (std::printf("tests.cpp:%d: %s\n", __LINE__, #condition), std::exit(1)))

struct Job {
  Scan older, newer;
  std::vector<double> distances;
  digalign_Transform start, truth;
  std::optional<std::vector<uint8_t>> marks = {};

  digalign_AlignmentOrProblem run() {
    digalign_Options options = digalign_default_options();
    if (marks) {
      return digalign_align_marked({older.data(), older.size()}, {newer.data(), newer.size()},
                                   {marks->data(), marks->size()},
                                   {distances.data(), distances.size()}, &start, &options);
    }
    return digalign_align({older.data(), older.size()}, {newer.data(), newer.size()},
                          {distances.data(), distances.size()}, &start, &options);
  }

  digalign_TransformOrProblem place(const digalign_Transform &transform) {
    digalign_Options options = digalign_default_options();
    return digalign_place({older.data(), older.size()}, {newer.data(), newer.size()},
                          {distances.data(), distances.size()}, &transform, &options);
  }
};

// These return whether the call succeeded.
using Call = bool (*)(Job &);
static bool align(Job &job) { return job.run().kind == digalign_AlignmentOrProblem_ok; }
static bool place(Job &job) { return job.place(job.truth).kind == digalign_TransformOrProblem_ok; }

// Makes a call that has to succeed.
static double seconds_to(Call call, Job &job) {
  auto began = std::chrono::steady_clock::now();
  EXPECT(call(job));
  return std::chrono::duration<double>(std::chrono::steady_clock::now() - began).count();
}

// `origin` is where the middle of the bed is, in the older scan's coordinates.
static Job make_job(Ground before, Ground after, double angle_step, Vector origin = {0, 0, 0}) {
  auto at = [&](double x, double y, double z) { return Vector{origin.x + x, origin.y + y, origin.z + z}; };
  Job job;
  job.older = placed(scan(before, tripod({-2, 0, 1.8}, 0), angle_step, 1), tripod(at(-2, 0, 1.8), 0));
  job.newer = scan(after, tripod({0.2, -2, 1.7}, 1.6), angle_step, 2);
  job.distances.assign(job.newer.size(), -1);
  job.start = tripod(at(0.26, -2.05, 1.74), 1.635);
  job.truth = tripod(at(0.2, -2, 1.7), 1.6);
  return job;
}

static Job small_dig() { return make_job(bed_before, bed_after, 0.01); }

// Adds one stray for every thousand older points, 0.1 to 0.3 above or below the ground.
static Job with_strays(Job job) {
  std::mt19937 random(3);
  std::uniform_real_distribution<double> across(-1.2, 1.2), clearance(0.1, 0.3);
  for (size_t left = job.older.size() / 1000; left > 0; left--) {
    double x = across(random), y = across(random), side = left % 2 ? 1 : -1;
    job.older.push_back({{x, y, bed_before(x, y) + side * clearance(random)}, {}});
  }
  return job;
}

// Marks the newer points whose true places, from the middle of the bed, pass the test.
static Job marked(Job job, bool (*is_marked)(double x, double y), Vector origin = {0, 0, 0}) {
  job.marks.emplace();
  for (const digalign_Point &point : job.newer) {
    Vector place = transformed(job.truth, point.position);
    job.marks->push_back(is_marked(place.x - origin.x, place.y - origin.y));
  }
  return job;
}

static bool is_rim(double x, double y) { return std::max(std::abs(x), std::abs(y)) > 1.3; }
static bool is_one_corner(double x, double y) { return x > 1.1 && y < -1.1; }

static Vector minus(Vector a, Vector b) { return {a.x - b.x, a.y - b.y, a.z - b.z}; }
static double span(Vector a, Vector b) { return std::hypot(a.x - b.x, a.y - b.y, a.z - b.z); }

// The signed volume of a box on four of the points. A mirror would change its sign.
static double volume(const Scan &s) {
  Vector a = minus(s[s.size() / 3].position, s[0].position);
  Vector b = minus(s[s.size() / 2].position, s[0].position);
  Vector c = minus(s.back().position, s[0].position);
  return a.x * (b.y * c.z - b.z * c.y) + a.y * (b.z * c.x - b.x * c.z) + a.z * (b.x * c.y - b.y * c.x);
}

template <class T> static bool same_bytes(const std::vector<T> &a, const std::vector<T> &b) {
  return a.size() == b.size() && std::memcmp(a.data(), b.data(), a.size() * sizeof(T)) == 0;
}

static bool same_scans(const Scan &a, const Scan &b) {
  return std::equal(a.begin(), a.end(), b.begin(), b.end(), [](const auto &p, const auto &q) {
    return std::memcmp(&p.position, &q.position, sizeof p.position) == 0 &&
           std::memcmp(&p.color, &q.color, sizeof p.color) == 0;
  });
}

static bool same_data(const Job &a, const Job &b) {
  return same_scans(a.older, b.older) && same_scans(a.newer, b.newer) && same_bytes(a.distances, b.distances);
}

// Aligns a dug bed, checks every point, and returns the seconds that the call took.
static double expect_aligned(const Job &before, Vector origin = {0, 0, 0}) {
  Job job = before;
  double took = seconds_to(align, job);

  EXPECT(same_scans(job.older, before.older));
  EXPECT(std::abs(volume(job.newer) / volume(before.newer) - 1) < 1e-5);
  size_t untouched = 0, quiet = 0;
  for (size_t i = 0; i < job.newer.size(); i++) {
    const digalign_Point &point = job.newer[i], &was = before.newer[i];
    EXPECT(std::memcmp(&point.color, &was.color, sizeof was.color) == 0);
    EXPECT(span(point.position, transformed(job.truth, was.position)) < 0.001);
    EXPECT(std::abs(span(point.position, job.newer[0].position) - span(was.position, before.newer[0].position)) < 1e-8);

    // The depth is measured straight down, and the nearest old ground may be on a slope.
    double depth = depth_dug(point.position.x - origin.x, point.position.y - origin.y);
    EXPECT(job.distances[i] >= 0);
    if (depth > 0.05) EXPECT(0.8 * depth - 0.01 < job.distances[i] && job.distances[i] < depth + 0.02);
    if (depth == 0) untouched++, quiet += job.distances[i] < 0.005;
  }
  EXPECT(quiet > 0.95 * untouched);
  return took;
}

// Aligns one copy, places another by the transform that came back, and returns placing's seconds.
static double expect_placed_as_aligned(const Job &before) {
  Job first = before, second = before;
  digalign_AlignmentOrProblem aligned = first.run();
  EXPECT(aligned.kind == digalign_AlignmentOrProblem_ok);
  second.truth = aligned.ok.transform;
  double took = seconds_to(place, second);
  EXPECT(same_data(first, second));
  return took;
}

static void expect_refused(const Job &before, uint8_t problem) {
  Job job = before;
  digalign_AlignmentOrProblem result = job.run();
  EXPECT(result.kind == digalign_AlignmentOrProblem_failed && result.failed.kind == problem);
  EXPECT(same_data(job, before));
}

static void survey_coordinates_lose_nothing() {
  Vector origin = {512345.678, 4187654.321, 1520};
  expect_aligned(make_job(bed_before, bed_after, 0.01, origin), origin);
  expect_aligned(marked(make_job(bed_before, bed_after, 0.005, origin), is_rim, origin), origin);
}

static void refusals_change_nothing() {
  expect_refused(make_job(concrete_slab, concrete_slab, 0.01), digalign_Problem_could_slide);

  Job apart = small_dig();
  apart.start.shift.x += 10;
  expect_refused(apart, digalign_Problem_too_little_overlap);

  Job mirrored = small_dig();
  mirrored.start.z_axis.z = -1;
  expect_refused(mirrored, digalign_Problem_bad_start);

  expect_refused({{}, {}, {}, digalign_identity(), digalign_identity()}, digalign_Problem_too_little_overlap);

  expect_refused(marked(small_dig(), is_one_corner), digalign_Problem_could_slide);

  Job miscounted = marked(small_dig(), is_rim);
  miscounted.marks->pop_back();
  expect_refused(miscounted, digalign_Problem_wrong_mark_count);
}

static void a_slab_that_could_slide_is_placed(Vector origin) {
  Job before = make_job(concrete_slab, [](double x, double y) { return -depth_dug(x, y); }, 0.01, origin);
  expect_refused(before, digalign_Problem_could_slide);

  Job job = before;
  digalign_Transform mirrored = job.truth;
  mirrored.z_axis.z = -1;
  digalign_TransformOrProblem result = job.place(mirrored);
  EXPECT(result.kind == digalign_TransformOrProblem_failed && result.failed.kind == digalign_Problem_bad_start);
  EXPECT(same_data(job, before));

  result = job.place(job.truth);
  EXPECT(result.kind == digalign_TransformOrProblem_ok);
  EXPECT(std::memcmp(&result.ok, &job.truth, sizeof job.truth) == 0);
  for (size_t i = 0; i < job.newer.size(); i++) {
    const digalign_Point &point = job.newer[i], &was = before.newer[i];
    EXPECT(std::memcmp(&point.color, &was.color, sizeof was.color) == 0);
    EXPECT(span(point.position, transformed(job.truth, was.position)) < 1e-6);

    // The older scan's noise is in this too.
    double depth = origin.z - point.position.z;
    if (depth > 0.05) EXPECT(std::abs(job.distances[i] - depth) < 0.01);
  }
}

// The nearest point is hardest to find from far above tilted ground. That takes about four times as
// long as from close by, and hundreds of times without the gauge's level boxes.
static void a_badly_placed_scan_is_measured_in_good_time(double angle_step) {
  digalign_Transform tilt = {{2 / 3., 2 / 3., -1 / 3.}, {-1 / 3., 2 / 3., 2 / 3.}, {2 / 3., -1 / 3., 2 / 3.}, {0, 0, 0}};
  Job near = make_job(concrete_slab, concrete_slab, angle_step);
  near.older = placed(near.older, tilt);
  near.newer = placed(near.newer, near.truth);
  near.truth = tilt;
  Job far = near;
  far.truth.shift = transformed(tilt, {0, 0, 1000});
  double took = seconds_to(place, far);
  std::printf("Placed 1 km off a tilted slab, it took %.1f s.\n", took);
  EXPECT(took < 50 * seconds_to(place, near));
  for (double distance : far.distances) EXPECT(std::abs(distance - 1000) < 0.02);
}

// A viewer may have saved these codes, or been built with an older header.
static_assert(digalign_Problem_too_little_overlap == 0 && digalign_Problem_could_slide == 1 &&
              digalign_Problem_shapes_differ == 2 && digalign_Problem_unsettled == 3 &&
              digalign_Problem_bad_start == 4 && digalign_Problem_wrong_distance_count == 5 &&
              digalign_Problem_bad_options == 6 && digalign_Problem_bad_older_point == 7 &&
              digalign_Problem_bad_newer_point == 8 && digalign_Problem_wrong_mark_count == 9);

// A level slab, 3 m square, with a square trench that's 0.3 deep. `width` also sets the phase of
// the slight ripple on its upright walls.
static Scan trench(double width, double spacing, unsigned seed) {
  std::mt19937 random(seed);
  std::normal_distribution<double> noise(0, 0.001);
  Scan points;
  for (double x = -1.5; x < 1.5; x += spacing) {
    for (double y = -1.5; y < 1.5; y += spacing) {
      bool is_inside = std::max(std::abs(x), std::abs(y)) < width / 2;
      points.push_back({{x, y, (is_inside ? -0.3 : 0) + noise(random)}, {}});
    }
  }
  for (Vector out : {Vector{1, 0, 0}, Vector{0, 1, 0}, Vector{-1, 0, 0}, Vector{0, -1, 0}}) {
    for (double along = -width / 2; along < width / 2; along += spacing) {
      for (double z = -0.3; z < 0; z += spacing) {
        double away = width / 2 + 0.002 * std::sin(25 * along + 40 * width) * std::sin(30 * z) + noise(random);
        points.push_back({{out.x * away - out.y * along, out.y * away + out.x * along, z}, {}});
      }
    }
  }
  return points;
}

static void a_widened_trench_could_slide(double spacing) {
  Job job = {trench(1.4, spacing, 1), trench(1.5, spacing, 2), {}, digalign_identity(), digalign_identity()};
  job.distances.assign(job.newer.size(), -1);
  expect_refused(job, digalign_Problem_could_slide);
}

static void calls_at_once_give_the_same_bits_on_any_number_of_threads(Call call, const Job &job) {
  std::vector<Job> jobs(3, job);
  std::vector<std::thread> threads;
  for (size_t i = 0; i < jobs.size(); i++) {
    threads.emplace_back([&jobs, call, i] {
      digalign_limit_threads(i + 1);
      EXPECT(call(jobs[i]));
    });
  }
  for (std::thread &thread : threads) thread.join();
  EXPECT(same_data(jobs[0], jobs[1]) && same_data(jobs[0], jobs[2]));
}

static void running_out_of_memory_changes_nothing(Call call, const Job &before) {
  // digalign_TRY uses setjmp, which may lose what's kept in a register.
  for (volatile size_t limit = 100'000;; limit = limit + limit / 2) {
    Job job = before;
    digalign_Heap heap = {};
    heap.limit = limit;
    digalign_TryStatus status = digalign_TRY(&heap, call(job));
    digalign_free_heap(&heap);
    if (status == digalign_RETURNED) return EXPECT(limit > 100'000 && !same_data(job, before));
    EXPECT(status == digalign_OUT_OF_MEMORY && same_data(job, before));
  }
}

int main(int argc, char **argv) {
  if (argc == 2) {
    double angle_step = std::sqrt(1.4 / std::atof(argv[1]));
    Job job = make_job(bed_before, bed_after, angle_step);
    std::printf("Aligned %zu points in %.1f s.\n", job.newer.size(), expect_aligned(job));
    std::printf("With strays, it took %.1f s.\n", expect_aligned(with_strays(job)));
    std::printf("With its rim marked, it took %.1f s.\n", expect_aligned(marked(job, is_rim)));
    expect_refused(marked(job, is_one_corner), digalign_Problem_could_slide);
    a_widened_trench_could_slide(3 / std::sqrt(std::atof(argv[1])));
    std::printf("Placing it took %.1f s.\n", expect_placed_as_aligned(job));
    a_badly_placed_scan_is_measured_in_good_time(angle_step);
    return 0;
  }

  expect_aligned(small_dig());
  expect_aligned(with_strays(small_dig()));
  survey_coordinates_lose_nothing();
  refusals_change_nothing();
  a_widened_trench_could_slide(0.02);
  a_widened_trench_could_slide(0.01);
  for (const Job &job : {small_dig(), marked(small_dig(), is_rim)}) {
    calls_at_once_give_the_same_bits_on_any_number_of_threads(align, job);
    running_out_of_memory_changes_nothing(align, job);
    expect_placed_as_aligned(job);
  }

  a_slab_that_could_slide_is_placed({0, 0, 0});
  a_slab_that_could_slide_is_placed({512345, 4187654, 1500});
  a_badly_placed_scan_is_measured_in_good_time(0.002);
  Job stretched = small_dig();
  stretched.truth.z_axis.z = 1.0005;
  for (const Job &job : {small_dig(), stretched}) {
    calls_at_once_give_the_same_bits_on_any_number_of_threads(place, job);
    running_out_of_memory_changes_nothing(place, job);
  }
  std::puts("The C++ tests passed.");
}

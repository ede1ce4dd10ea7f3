// Tests what only C can show: values crossing the boundary, refusals, ownership and a large study.
#include <math.h>
#include <stdio.h>
#include <stdlib.h>
#include <string.h>
#include <time.h>
#include "fission.h"

#define EXPECT(condition) \
  ((condition) ? (void)0 : (printf("tests.c:%d: failed: %s\n", __LINE__, #condition), exit(1)))

enum { MYR = 1000000 };

// Everything that a study points to.
typedef struct {
  fission_Layer layer;
  fission_Event events[3];
  int64_t fresh_length;
  fission_Mineral mineral;
  fission_Grain grain;
  fission_Sample sample;
  fission_Stage stage;
  fission_Source source;
  fission_Study study;
} Inputs;

// An outcrop that was buried under 6 km, and came back up 20 million years ago.
static void fill(Inputs *in) {
  fission_Rock rock = {.conductivity = 2.4, .heat_capacity = 2.4e6, .heat_production = 0};
  fission_Boundary mild = {.surface_temperature = 10, .heat_flow = 0.06};
  *in = (Inputs){
    .layer = {20000, rock},
    .events = {
      {30 * MYR, {.kind = fission_Motion_bury, .bury = {6000, rock}}, mild},
      {2 * MYR, {.kind = fission_Motion_erode, .erode = 6000}, mild},
      {20 * MYR, {.kind = fission_Motion_rest}, mild},
    },
    .fresh_length = 16000,
    .mineral = {
      .curve = {.fan = fission_Fan_straight, .c0 = -4.87, .c1 = 0.000168, .c2 = -28.12,
                .alpha = 0.35, .beta = 2.7, .kappa = 1},
      .fresh_lengths = {&in->fresh_length, 1, 0},
      .detection_limit = 7000,
      .standard_length = 14800,
    },
    .grain = {.mineral = 0, .rate = 100},
    .sample = {.depth = 0, .grains = {&in->grain, 1, 0}},
    .study = {
      .layers = {&in->layer, 1, 0},
      .events = {in->events, 3, 0},
      .minerals = {&in->mineral, 1, 0},
      .samples = {&in->sample, 1, 0},
      .resolution = {.step = MYR, .cell = 100},
      .reset_span = 10 * MYR,
    },
  };
}

// Has the grain spend some years in a cool source first.
static void add_source(Inputs *in, int64_t years) {
  in->stage = (fission_Stage){.duration = years, .start_temperature = 10, .end_temperature = 10};
  in->source = (fission_Source){.stages = {&in->stage, 1, 0}};
  in->study.sources = (fission_SourceList){&in->source, 1, 0};
  in->grain.source = (fission_IntOrNone){.is_some = true, .value = 0};
}

static fission_Model start(const fission_Study *study) {
  fission_ModelOrProblem made = fission_Model_new(study);
  EXPECT(made.kind == fission_ModelOrProblem_ok);
  return made.ok;
}

// Checks that the histogram of a sample that has no source agrees with the rest of its reading.
static void expect_consistent(fission_Reading reading) {
  int64_t total = 0;
  for (int64_t period = 0; period < (int64_t)reading.histogram.counts.size; period++) {
    fission_IntList row = reading.histogram.counts.data[period];
    EXPECT((int64_t)row.size == reading.histogram.bins);
    for (size_t bin = 0; bin < row.size; bin++) total += row.data[bin];
    EXPECT((total > 0) == (reading.memory.is_some && period >= reading.memory.value.period));
    if (reading.reset.is_some && period < reading.reset.value.period) EXPECT(total == 0);
  }
  EXPECT(total == reading.track_count);
  EXPECT(reading.inherited_counts.size == reading.grain_ages.size);
  for (size_t i = 0; i < reading.inherited_counts.size; i++) EXPECT(reading.inherited_counts.data[i] == 0);
}

static fission_Reading read_sample(const fission_Model *model, int64_t sample, int64_t bin_width) {
  fission_ReadingOrProblem read = fission_Model_read(model, sample, bin_width);
  EXPECT(read.kind == fission_ReadingOrProblem_ok);
  expect_consistent(read.ok);
  return read.ok;
}

static void the_model_and_its_readings_own_their_memory(void) {
  Inputs in;
  fill(&in);
  fission_Model model = start(&in.study);
  memset(&in, 0xff, sizeof in);

  EXPECT(fission_Model_years_left(&model) == 52 * MYR);
  fission_Model_run(&model);
  fission_Reading reading = read_sample(&model, 0, 1000);
  fission_drop_Model(&model);

  EXPECT(reading.reset.is_some && reading.reset.value.period == 1);
  EXPECT(21 * MYR < reading.reset.value.years && reading.reset.value.years < 22 * MYR);
  EXPECT(reading.grain_ages.size == 1 && fabs(reading.grain_ages.data[0] - 22.0) < 0.1);
  fission_drop_Reading(&reading);
}

static void a_grain_inherits_tracks_from_a_source_that_the_caller_has_freed(void) {
  Inputs in;
  fill(&in);
  add_source(&in, 100 * MYR);
  in.study.events.size = 1;
  in.sample.depth = 200;
  fission_Model model = start(&in.study);
  memset(&in, 0xff, sizeof in);

  fission_ReadingOrProblem read = fission_Model_read(&model, 0, 1000);
  EXPECT(read.kind == fission_ReadingOrProblem_ok);
  EXPECT(read.ok.track_count == 0 && !read.ok.years_since_deposit.is_some);
  fission_drop_Reading(&read.ok);

  fission_Model_run(&model);
  read = fission_Model_read(&model, 0, 1000);
  fission_drop_Model(&model);
  EXPECT(read.kind == fission_ReadingOrProblem_ok);
  EXPECT(read.ok.years_since_deposit.is_some && read.ok.years_since_deposit.value == MYR);
  EXPECT(read.ok.inherited_counts.size == 1 && read.ok.inherited_counts.data[0] == 10000);
  EXPECT(read.ok.memory.value.period == 1 && read.ok.memory.value.years == 101 * MYR);
  fission_drop_Reading(&read.ok);
}

static void a_source_that_is_zeroed_or_unknown_is_refused(void) {
  Inputs in;
  fill(&in);
  add_source(&in, MYR);
  in.grain.source.value = 1;
  fission_ModelOrProblem made = fission_Model_new(&in.study);
  EXPECT(made.kind == fission_ModelOrProblem_failed);
  EXPECT(made.failed.kind == fission_Problem_unknown_source && made.failed.unknown_source == 0);

  in.source = (fission_Source){0};
  made = fission_Model_new(&in.study);
  EXPECT(made.kind == fission_ModelOrProblem_failed);
  EXPECT(made.failed.kind == fission_Problem_no_stages && made.failed.no_stages == 0);
}

static void a_length_in_micrometers_is_refused(void) {
  Inputs in;
  fill(&in);
  in.fresh_length = 16;
  fission_ModelOrProblem made = fission_Model_new(&in.study);
  EXPECT(made.kind == fission_ModelOrProblem_failed);
  EXPECT(made.failed.kind == fission_Problem_keeps_no_track && made.failed.keeps_no_track == 0);
}

static void an_impossible_history_is_refused_in_words(void) {
  Inputs in;
  fill(&in);
  in.events[1].motion.erode = 26000;
  fission_ModelOrProblem made = fission_Model_new(&in.study);
  EXPECT(made.kind == fission_ModelOrProblem_failed);
  EXPECT(made.failed.kind == fission_Problem_erodes_whole_column && made.failed.erodes_whole_column == 1);

  const char *expected = "events[1] erodes the whole column";
  fission_Text message = fission_describe(&made.failed);
  EXPECT(message.size == strlen(expected) && memcmp(message.data, expected, message.size) == 0);
  fission_drop_Text(&message);
}

static void a_value_out_of_range_stops_only_its_call(void) {
  Inputs in;
  fission_ModelOrProblem made;
  for (int fault = 0; fault < 11; fault++) {
    fill(&in);
    if (fault >= 7) add_source(&in, MYR);
    if (fault == 0) in.layer.rock.conductivity = NAN;
    if (fault == 1) in.events[2].duration = 0;
    if (fault == 2) in.mineral.curve.kappa = 0;
    if (fault == 3) in.mineral.fresh_lengths.size = 0;
    if (fault == 4) in.sample.depth = -1;
    if (fault == 5) in.study.reset_span = 0;
    if (fault == 6) in.study.reset_span = 5000000001;
    if (fault == 7) in.stage.duration = 0;
    if (fault == 8) in.stage.start_temperature = NAN;
    if (fault == 9) in.stage.end_temperature = 2001;
    if (fault == 10) in.grain.source.value = -1;
    EXPECT(fission_try_Model_new(NULL, &in.study, &made) == fission_PANICKED);
  }

  fill(&in);
  fission_Model model = start(&in.study);
  fission_ReadingOrProblem read;
  EXPECT(fission_try_Model_read(NULL, &model, 0, 0, &read) == fission_PANICKED);
  const fission_Bins bad[] = {{-1, 1, 1}, {1000001, 1, 1}, {0, 0, 1}, {0, 1000001, 1}, {0, 1, 0}, {0, 1, 1000001}};
  for (int i = 0; i < 6; i++) {
    EXPECT(fission_try_Model_read_on(NULL, &model, 0, &bad[i], &read) == fission_PANICKED);
  }
  EXPECT(fission_Model_step(&model));
  fission_drop_Model(&model);
}

// The sample's tracks are all below the first of these, within the second and above the third.
static void bins_at_the_ends_of_their_ranges_keep_every_track(void) {
  const fission_Bins choices[] = {{1000000, 1000000, 1000000}, {0, 1, 1000000}, {0, 1, 1}};
  Inputs in;
  fill(&in);
  fission_Model model = start(&in.study);
  fission_Model_run(&model);
  fission_Reading plain = read_sample(&model, 0, 1000);
  EXPECT(plain.histogram.start == 0 && plain.track_count > 0);

  for (int i = 0; i < 3; i++) {
    fission_ReadingOrProblem read = fission_Model_read_on(&model, 0, &choices[i]);
    EXPECT(read.kind == fission_ReadingOrProblem_ok);
    fission_Histogram histogram = read.ok.histogram;
    EXPECT(histogram.start == choices[i].start && histogram.bin_width == choices[i].width);
    EXPECT(histogram.bins == choices[i].count && histogram.counts.size == 3);
    EXPECT((int64_t)read.ok.measured_shares.size == choices[i].count);
    expect_consistent(read.ok);
    EXPECT(read.ok.track_count == plain.track_count && read.ok.age == plain.age);
    fission_drop_Reading(&read.ok);
  }

  fission_ReadingOrProblem read = fission_Model_read_on(&model, 1, &choices[0]);
  EXPECT(read.kind == fission_ReadingOrProblem_failed);
  EXPECT(read.failed.kind == fission_Problem_unknown_sample && read.failed.unknown_sample == 1);
  fission_drop_Reading(&plain);
  fission_drop_Model(&model);
}

// The longest history and the highest rate, in 500 events and 1000 steps, with 200 grains.
static void a_large_study_runs(void) {
  enum { EVENTS = 500, SAMPLES = 20, GRAINS = 10 };
  static fission_Event events[EVENTS];
  fission_Sample samples[SAMPLES];
  fission_Grain grains[GRAINS];
  Inputs in;
  fill(&in);

  for (int i = 0; i < EVENTS; i++) {
    events[i] = in.events[i % 2];
    events[i].duration = 10 * MYR;
    if (i % 2 == 0) events[i].motion.bury.thickness = 200;
    else events[i].motion.erode = 200;
  }
  for (int i = 0; i < GRAINS; i++) grains[i] = (fission_Grain){.mineral = 0, .rate = 1000000000};
  for (int i = 0; i < SAMPLES; i++) samples[i] = (fission_Sample){300 * i, {grains, GRAINS, 0}};
  in.study.events = (fission_EventList){events, EVENTS, 0};
  in.study.samples = (fission_SampleList){samples, SAMPLES, 0};
  in.study.resolution.step = 5 * MYR;

  fission_Model model = start(&in.study);
  fission_Model_run(&model);
  for (int i = 0; i < SAMPLES; i++) {
    fission_Reading reading = read_sample(&model, i, 10);
    if (i == 0) EXPECT(reading.track_count == GRAINS * 5000000000000 && !reading.reset.is_some);
    if (i == SAMPLES - 1) EXPECT(reading.track_count == 0 && reading.reset.value.period == EVENTS - 1);
    fission_drop_Reading(&reading);
  }
  fission_drop_Model(&model);
}

// Returns the processor time that 400 quiet events take, for a mineral with this many fresh lengths.
static double seconds_to_run(size_t length_count, int64_t depth, int64_t detection_limit) {
  enum { EVENTS = 400, GRAINS = 5, MOST_LENGTHS = 1000 };
  static fission_Event events[EVENTS];
  static int64_t lengths[MOST_LENGTHS];
  fission_Grain grains[GRAINS];
  Inputs in;
  fill(&in);

  in.events[2].duration = MYR;
  for (int i = 0; i < EVENTS; i++) events[i] = in.events[2];
  for (int i = 0; i < GRAINS; i++) grains[i] = in.grain;
  for (int i = 0; i < MOST_LENGTHS; i++) lengths[i] = 16000 - i;
  in.study.events = (fission_EventList){events, EVENTS, 0};
  in.sample = (fission_Sample){depth, {grains, GRAINS, 0}};
  in.mineral.fresh_lengths = (fission_IntList){lengths, length_count, 0};
  in.mineral.detection_limit = detection_limit;

  fission_Model model = start(&in.study);
  clock_t began = clock();
  fission_Model_run(&model);
  double seconds = (double)(clock() - began) / CLOCKS_PER_SEC;
  fission_drop_Model(&model);
  return seconds;
}

// Tracks may stay, fade out of sight or be erased. The margin is wide, so that a busy machine can't
// fail this.
static void many_fresh_lengths_dont_slow_a_run(void) {
  for (int64_t depth = 0; depth <= 6000; depth += 2000) {
    for (int64_t limit = 1000; limit <= 16000; limit += 5000) {
      EXPECT(seconds_to_run(1000, depth, limit) < 5 * seconds_to_run(1, depth, limit) + 0.05);
    }
  }
}

// Returns the processor time to run 20,000 steps at one temperature and read a grain of 100 tracks.
static double seconds_to_find_a_reset(double celsius, int64_t reset_span) {
  Inputs in;
  fill(&in);
  in.events[2].duration = 100 * MYR;
  in.events[2].boundary.surface_temperature = celsius;
  in.study.events = (fission_EventList){&in.events[2], 1, 0};
  in.study.resolution = (fission_Resolution){.step = 5000, .cell = 1000};
  in.study.reset_span = reset_span;
  in.grain.rate = 1;

  fission_Model model = start(&in.study);
  clock_t began = clock();
  fission_Model_run(&model);
  fission_Reading reading = read_sample(&model, 0, 1000);
  double seconds = (double)(clock() - began) / CLOCKS_PER_SEC;
  fission_drop_Reading(&reading);
  fission_drop_Model(&model);
  return seconds;
}

// Following a trial track from every step through the span would take about a second or more. The
// tracks stay, go slowly, go quickly or are erased at once.
static void a_long_reset_span_doesnt_slow_a_study(void) {
  const double temperatures[] = {10, 100, 122, 200};
  for (int i = 0; i < 4; i++) {
    double limit = 5 * seconds_to_find_a_reset(temperatures[i], 1) + 0.05;
    EXPECT(seconds_to_find_a_reset(temperatures[i], 10 * MYR) < limit);
    EXPECT(seconds_to_find_a_reset(temperatures[i], 5000000000) < limit);
  }
}

enum { MOST_MEASURED = 1000, MOST_DATED = 200 };

// A quiet outcrop, with a laboratory's measured lengths and many grains.
typedef struct {
  Inputs in;
  int64_t lengths[MOST_MEASURED];
  fission_Grain grains[MOST_DATED];
} Outcrop;

static void fill_outcrop(Outcrop *outcrop, int grains, int lengths, int steps) {
  Inputs *in = &outcrop->in;
  fill(in);
  for (int i = 0; i < lengths; i++) outcrop->lengths[i] = 14000 + 4 * i;
  for (int i = 0; i < grains; i++) outcrop->grains[i] = (fission_Grain){.mineral = 0, .rate = 3000};
  in->layer.thickness = 30000;
  in->events[2].duration = (int64_t)steps * MYR / 2;
  in->study.events = (fission_EventList){&in->events[2], 1, 0};
  in->study.resolution.step = MYR / 2;
  in->mineral.fresh_lengths = (fission_IntList){outcrop->lengths, lengths, 0};
  in->sample.grains = (fission_GrainList){outcrop->grains, grains, 0};
}

static const fission_Bins eleven_bins = {.start = 7000, .width = 1000, .count = 11};

static void a_thousand_fresh_lengths_are_run_and_read_within_100_megabytes(void) {
  static Outcrop outcrop;
  fill_outcrop(&outcrop, 50, 1000, 1000);
  fission_Heap heap = {.limit = 100000000};
  fission_ModelOrProblem made;
  fission_ReadingOrProblem given, by_width;
  EXPECT(fission_try_Model_new(&heap, &outcrop.in.study, &made) == fission_RETURNED);
  EXPECT(fission_try_Model_run(&heap, &made.ok) == fission_RETURNED);
  EXPECT(fission_try_Model_read_on(&heap, &made.ok, 0, &eleven_bins, &given) == fission_RETURNED);
  EXPECT(fission_try_Model_read(&heap, &made.ok, 0, 1000, &by_width) == fission_RETURNED);

  const int64_t row[11] = {0, 0, 0, 0, 0, 0, 17100000, 19957400, 19970400, 17489300, 482900};
  EXPECT(memcmp(given.ok.histogram.counts.data[0].data, row, sizeof row) == 0);
  EXPECT(by_width.ok.histogram.bins == 18);
  EXPECT(memcmp(by_width.ok.histogram.counts.data[0].data + 7, row, sizeof row) == 0);
  EXPECT(fabs(given.ok.age / 507.5 - 1) < 0.005 && by_width.ok.age == given.ok.age);
  fission_free_heap(&heap);
}

// Reads a sample both ways, with no more memory than README.md gives for it.
static void expect_frugal_readings(const fission_Model *model, int grains, int periods) {
  fission_Heap heap = {.limit = 4096 + 8 * 18 * (periods + 1) + 64 * grains};
  fission_ReadingOrProblem read;
  EXPECT(fission_try_Model_read_on(&heap, model, 0, &eleven_bins, &read) == fission_RETURNED);
  EXPECT(fission_try_drop_Reading(&heap, &read.ok) == fission_RETURNED);
  EXPECT(fission_try_Model_read(&heap, model, 0, 1000, &read) == fission_RETURNED);
  fission_free_heap(&heap);
}

// The sample may be cool, losing its tracks or reset, and its grains may have inherited some.
static void a_readings_memory_never_multiplies_grains_lengths_or_steps(void) {
  static Outcrop outcrop;
  srand(1);
  for (int trial = 0; trial < 60; trial++) {
    int grains = 1 + rand() % (MOST_DATED >> rand() % 8), steps = 1 + rand() % 100;
    int lengths = 1 + rand() % (MOST_MEASURED >> rand() % 8), has_source = rand() % 2;
    fill_outcrop(&outcrop, grains, lengths, steps);
    outcrop.in.sample.depth = rand() % 6000;
    if (has_source) add_source(&outcrop.in, 20 * MYR);
    for (int i = 0; i < grains; i++) outcrop.grains[i].source = outcrop.in.grain.source;

    fission_Model model = start(&outcrop.in.study);
    expect_frugal_readings(&model, grains, 1 + has_source);
    fission_Model_run(&model);
    expect_frugal_readings(&model, grains, 1 + has_source);
    fission_drop_Model(&model);
  }
}

// A sample of 1,900,000 such grains used to overflow its count, and abort the caller.
static void the_most_tracks_that_a_sample_can_have_are_counted(void) {
  enum { MOST = 1000000, TOO_MANY = 1900000 };
  static fission_Grain grains[TOO_MANY];
  for (int i = 0; i < TOO_MANY; i++) grains[i] = (fission_Grain){.mineral = 0, .rate = 1000000000};
  Inputs in;
  fill(&in);
  in.events[2].duration = in.study.resolution.step = 5000000000;
  in.study.events = (fission_EventList){&in.events[2], 1, 0};

  in.sample.grains = (fission_GrainList){grains, TOO_MANY, 0};
  fission_ModelOrProblem made = fission_Model_new(&in.study);
  EXPECT(made.kind == fission_ModelOrProblem_failed && made.failed.kind == fission_Problem_too_many_grains);

  in.sample.grains.size = MOST;
  fission_Model model = start(&in.study);
  fission_Model_run(&model);
  fission_Reading reading = read_sample(&model, 0, 1000);
  EXPECT(reading.track_count == MOST * 5000000000000);
  fission_drop_Reading(&reading);

  // They're all too long for these bins, so the last one has them.
  fission_ReadingOrProblem read = fission_Model_read_on(&model, 0, &(fission_Bins){0, 1000, 2});
  EXPECT(read.kind == fission_ReadingOrProblem_ok);
  EXPECT(read.ok.histogram.counts.data[0].data[1] == MOST * 5000000000000);
  fission_drop_Reading(&read.ok);
  fission_drop_Model(&model);
}

static void the_most_tracks_that_a_sample_can_inherit_are_counted(void) {
  enum { MOST = 1000000 };
  static fission_Grain grains[MOST];
  Inputs in;
  fill(&in);
  add_source(&in, 4999999999);
  in.grain.rate = 1000000000;
  for (int i = 0; i < MOST; i++) grains[i] = in.grain;
  in.sample.grains = (fission_GrainList){grains, MOST, 0};
  in.events[2].duration = 1;
  in.study.events = (fission_EventList){&in.events[2], 1, 0};
  in.study.resolution.step = 5000000000;

  fission_Model model = start(&in.study);
  fission_Model_run(&model);
  fission_ReadingOrProblem read = fission_Model_read(&model, 0, 1000);
  EXPECT(read.kind == fission_ReadingOrProblem_ok && read.ok.track_count == MOST * 5000000000000);
  EXPECT(read.ok.inherited_counts.data[MOST - 1] == 4999999999000);
  EXPECT(read.ok.memory.value.years == 5000000000);
  fission_drop_Reading(&read.ok);
  fission_drop_Model(&model);
}

int main(void) {
  the_model_and_its_readings_own_their_memory();
  a_grain_inherits_tracks_from_a_source_that_the_caller_has_freed();
  a_source_that_is_zeroed_or_unknown_is_refused();
  a_length_in_micrometers_is_refused();
  an_impossible_history_is_refused_in_words();
  a_value_out_of_range_stops_only_its_call();
  bins_at_the_ends_of_their_ranges_keep_every_track();
  a_large_study_runs();
  many_fresh_lengths_dont_slow_a_run();
  a_long_reset_span_doesnt_slow_a_study();
  a_readings_memory_never_multiplies_grains_lengths_or_steps();
  a_thousand_fresh_lengths_are_run_and_read_within_100_megabytes();
  the_most_tracks_that_a_sample_can_have_are_counted();
  the_most_tracks_that_a_sample_can_inherit_are_counted();
}

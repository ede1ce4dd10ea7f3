// Predicts what a laboratory would measure down a borehole in a basin that was filled and then
// uplifted. Its sand came from an old craton and from young hills. All of them are made up.
#include <stdio.h>
#include <stdlib.h>
#include "fission.h"

#define COUNT(array) (sizeof(array) / sizeof *(array))
// A capacity of 0 tells the library that the memory is the caller's.
#define LIST(array) {array, COUNT(array), 0}

enum { MYR = 1000000, BAR_WIDTH = 100 };

// The laboratory's axis, from 7 to 18 micrometers.
static const fission_Bins bins = {.start = 7000, .width = 1000, .count = 11};

// How many meters of sediment are left on the granite today.
enum { SEDIMENT = 1500 };

// The events, and then each source's stages.
static const char *const period_names[] = {
  "old land", "sand basin", "mud basin", "uplift", "quiet", "craton", "rising hills", "hilltops",
};
static const char period_marks[] = "osmuqcrh";

static void give_up(const fission_Problem *problem) {
  fission_Text message = fission_describe(problem);
  fprintf(stderr, "borehole: %.*s\n", (int)message.size, message.data);
  fission_drop_Text(&message);
  exit(1);
}

static void print_row(int64_t depth, double peak, const fission_Reading *reading) {
  printf("%5d m  %3.0f C", (int)depth, peak);
  if (depth < SEDIMENT) printf("  %5.1f Ma", (double)reading->years_since_deposit.value / MYR);
  else printf("  %8s", "granite");

  printf("  %5.1f Ma", reading->age);
  if (reading->lengths.is_some) printf("  %4.1f um", reading->lengths.value.mean / 1000);
  else printf("  %7s", "-");

  char reset[32] = "-";
  if (reading->reset.is_some) {
    fission_Reset last = reading->reset.value;
    snprintf(reset, sizeof reset, "%s, %.0f Ma", period_names[last.period], (double)last.years / MYR);
  }
  printf("  %-16s", reset);

  if (!reading->memory.is_some) {
    puts("  nothing");
    return;
  }
  fission_Memory memory = reading->memory.value;
  printf("  %s, %.0f Ma\n", period_names[memory.period], (double)memory.years / MYR);
}

static void print_grains(const fission_Reading *reading) {
  for (size_t i = 0; i < reading->grain_ages.size; i++) {
    printf("  %5.1f Ma, with %5d inherited tracks\n", reading->grain_ages.data[i],
           (int)reading->inherited_counts.data[i]);
  }
}

// Draws a mark for each percent of the tracks, with the first letter of the period that formed it.
static void print_histogram(const fission_Reading *reading) {
  const fission_Histogram *histogram = &reading->histogram;
  for (int64_t bin = 0; bin < histogram->bins; bin++) {
    printf("%2g um |", (double)(histogram->start + bin * histogram->bin_width) / 1000);
    int64_t tracks = 0, drawn = 0;
    for (size_t period = 0; period < histogram->counts.size; period++) {
      tracks += histogram->counts.data[period].data[bin];
      if (tracks == 0) continue;  // An empty sample has bins too, and no count to divide by.
      for (; drawn < tracks * BAR_WIDTH / reading->track_count; drawn++) putchar(period_marks[period]);
    }
    putchar('\n');
  }
}

int main(void) {
  fission_Rock granite = {.conductivity = 3.0, .heat_capacity = 2.3e6, .heat_production = 1e-6};
  fission_Rock sand = {.conductivity = 2.6, .heat_capacity = 2.2e6, .heat_production = 1e-6};
  fission_Rock mud = {.conductivity = 1.8, .heat_capacity = 2.4e6, .heat_production = 1.5e-6};
  fission_Layer layers[] = {{.thickness = 30000, .rock = granite}};

  fission_Boundary mild = {.surface_temperature = 10, .heat_flow = 0.03};
  fission_Event events[] = {
    {.duration = 60 * MYR, .motion = {.kind = fission_Motion_erode, .erode = 500}, .boundary = mild},
    {.duration = 40 * MYR, .motion = {.kind = fission_Motion_bury, .bury = {1500, sand}}, .boundary = mild},
    {.duration = 30 * MYR, .motion = {.kind = fission_Motion_bury, .bury = {2000, mud}}, .boundary = mild},
    {.duration = 10 * MYR, .motion = {.kind = fission_Motion_erode, .erode = 2000}, .boundary = mild},
    {.duration = 20 * MYR, .motion = {.kind = fission_Motion_rest}, .boundary = mild},
  };

  // Durango apatite, from Laslett and others (1987).
  int64_t fresh_lengths[] = {16300, 15700, 16900, 16100, 16500, 15000, 17600, 15500, 17100};
  fission_Mineral minerals[] = {{
    .curve = {.fan = fission_Fan_straight, .c0 = -4.87, .c1 = 0.000168, .c2 = -28.12, .c3 = 0,
              .alpha = 0.35, .beta = 2.7, .rmr0 = 0, .kappa = 1},
    .fresh_lengths = LIST(fresh_lengths),
    .detection_limit = 7000,
    .standard_length = 14900,
  }};

  fission_Stage craton[] = {{.duration = 200 * MYR, .start_temperature = 40, .end_temperature = 10}};
  fission_Stage hills[] = {
    {.duration = 15 * MYR, .start_temperature = 160, .end_temperature = 10},
    {.duration = 5 * MYR, .start_temperature = 10, .end_temperature = 10},
  };
  fission_Source sources[] = {{.stages = LIST(craton)}, {.stages = LIST(hills)}};

  // The granite's grains name no source, so they start blank.
  fission_Grain granite_grains[] = {{.mineral = 0, .rate = 120}, {.mineral = 0, .rate = 45}};
  fission_Grain sand_grains[] = {
    {.mineral = 0, .rate = 120, .source = {.is_some = true, .value = 0}},
    {.mineral = 0, .rate = 45, .source = {.is_some = true, .value = 1}},
  };
  fission_Sample samples[8];
  for (size_t i = 0; i < COUNT(samples); i++) {
    samples[i] = (fission_Sample){.depth = 300 + 800 * (int64_t)i, .grains = LIST(granite_grains)};
    if (samples[i].depth < SEDIMENT) samples[i].grains = (fission_GrainList)LIST(sand_grains);
  }

  fission_Study study = {
    .layers = LIST(layers),
    .events = LIST(events),
    .minerals = LIST(minerals),
    .samples = LIST(samples),
    .resolution = {.step = MYR / 2, .cell = 100},
    .reset_span = 10 * MYR,
    .sources = LIST(sources),
  };
  fission_ModelOrProblem made = fission_Model_new(&study);
  if (made.kind == fission_ModelOrProblem_failed) give_up(&made.failed);
  fission_Model *model = &made.ok;

  // fission_Model_run would do, but stepping lets us watch each sample's temperature.
  double peaks[COUNT(samples)] = {0};
  while (fission_Model_step(model)) {
    for (size_t i = 0; i < COUNT(samples); i++) {
      fission_PositionOrNoneOrProblem at = fission_Model_position(model, (int64_t)i);
      if (at.kind == fission_PositionOrNoneOrProblem_failed) give_up(&at.failed);
      if (at.ok.is_some && at.ok.value.celsius > peaks[i]) peaks[i] = at.ok.value.celsius;
    }
  }

  fission_Reading readings[COUNT(samples)];
  puts("  Depth   Peak   Bed age       Age   Length  Reset in          Remembers");
  for (size_t i = 0; i < COUNT(samples); i++) {
    fission_ReadingOrProblem read = fission_Model_read_on(model, (int64_t)i, &bins);
    if (read.kind == fission_ReadingOrProblem_failed) give_up(&read.failed);
    readings[i] = read.ok;
    print_row(samples[i].depth, peaks[i], &readings[i]);
  }

  printf("\nGrains at %d m, from the craton and from the hills:\n", (int)samples[0].depth);
  print_grains(&readings[0]);

  printf("\nTrack lengths at %d m, marked by the period that formed them:\n", (int)samples[1].depth);
  print_histogram(&readings[1]);

  for (size_t i = 0; i < COUNT(samples); i++) fission_drop_Reading(&readings[i]);
  fission_drop_Model(model);
}

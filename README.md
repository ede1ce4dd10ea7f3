# Tracks in a cooling crystal

This is a library for C that predicts what a fission-track laboratory would measure in a rock. Minerals
such as apatite collect tiny damage tracks at a steady rate, and heat shortens and erases them. So a
sample's tracks record when it was last hot, and you can test a geological history by comparing the
library's predictions with your measurements.

You give it a *study*, which has a column of rock, a history of burial and erosion, the minerals' fading
curves and some samples. It conducts heat through the column, adds tracks to each grain at each time step,
and shortens the older ones. For each sample it returns a *reading*, which has apparent ages, a histogram
of track lengths, the oldest period that the sample remembers, and when heat last reset it.

## Date a sample

This program dates an outcrop that lay 6 km down until erosion uncovered it, 20 million years ago.

```c
#include <stdio.h>
#include "fission.h"

int main(void) {
  fission_Rock rock = {.conductivity = 2.4, .heat_capacity = 2.4e6, .heat_production = 0};
  fission_Layer crust = {.thickness = 30000, .rock = rock};
  fission_Boundary mild = {.surface_temperature = 10, .heat_flow = 0.06};
  fission_Event events[] = {
    {.duration = 50000000, .motion = {.kind = fission_Motion_rest}, .boundary = mild},
    {.duration = 10000000, .motion = {.kind = fission_Motion_erode, .erode = 6000}, .boundary = mild},
    {.duration = 20000000, .motion = {.kind = fission_Motion_rest}, .boundary = mild},
  };

  // Durango apatite, from Laslett and others (1987). A list is a pointer, a size and a capacity,
  // and a capacity of 0 tells the library that the memory is yours.
  int64_t fresh_lengths[] = {15000, 16000, 17000};
  fission_Mineral apatite = {
    .curve = {.fan = fission_Fan_straight, .c0 = -4.87, .c1 = 0.000168, .c2 = -28.12,
              .alpha = 0.35, .beta = 2.7, .kappa = 1},
    .fresh_lengths = {fresh_lengths, 3, 0},
    .detection_limit = 7000,
    .standard_length = 14800,
  };

  // The grain forms 3,000 tracks in a million years, and is at the surface today.
  fission_Grain grain = {.mineral = 0, .rate = 3000};
  fission_Sample sample = {.depth = 0, .grains = {&grain, 1, 0}};
  fission_Study study = {
    .layers = {&crust, 1, 0},
    .events = {events, 3, 0},
    .minerals = {&apatite, 1, 0},
    .samples = {&sample, 1, 0},
    .resolution = {.step = 500000, .cell = 100},
    .reset_span = 10000000,
  };

  fission_ModelOrProblem model = fission_Model_new(&study);
  if (model.kind == fission_ModelOrProblem_failed) {
    fission_Text why = fission_describe(&model.failed);
    fprintf(stderr, "%.*s\n", (int)why.size, why.data);
    fission_drop_Text(&why);
    return 1;
  }
  fission_Model_run(&model.ok);

  // This reads sample 0 on bins of 1,000 nanometers. It fails only if there's no such sample.
  fission_Reading reading = fission_Model_read(&model.ok, 0, 1000).ok;
  printf("Age: %.1f million years\n", reading.age);
  if (reading.lengths.is_some) printf("Mean length: %.1f micrometers\n", reading.lengths.value.mean / 1e3);
  if (reading.reset.is_some) printf("Reset: %.1f million years ago\n", reading.reset.value.years / 1e6);

  fission_drop_Reading(&reading);
  fission_drop_Model(&model.ok);
}
```

Save it as outcrop.c in this folder. Then build the library and the program, and run it:

```sh
stet release fission.stet --lib c -o out
cc -O2 -iquote out outcrop.c out/fission_rt.c out/libfission.a -pthread -lm -o out/outcrop
out/outcrop
```

It prints:

```text
Age: 26.6 million years
Mean length: 15.0 micrometers
Reset: 26.7 million years ago
```

The rock is 80 million years old or more, but it kept no track until it cooled on its way up.

Times are in whole years, depths and thicknesses in whole meters, track lengths in nanometers and
temperatures in degrees Celsius. Apparent ages are in millions of years. The header out/fission.h
describes each field and its range. These are all of the calls:

| Call | What it does |
|-|-|
| `fission_Model_new` | It checks a study and starts its history, or returns a problem. |
| `fission_Model_run`, `fission_Model_step` | They go on to today, or by one time step. |
| `fission_Model_read` | It returns what a laboratory would measure in a sample, at any step. Its bins have the width that you give, and run from 0 to the longest track. |
| `fission_Model_read_on` | It does the same on your own bins, so that every histogram has one shape. |
| `fission_Model_position`, `fission_Model_years_left` | They give a sample's depth and temperature, and the time, for plots. |
| `fission_describe` | It puts a problem in words. |
| `fission_drop_Model`, `fission_drop_Reading`, `fission_drop_Text` | They free what you were given. |

**A number outside its range aborts the process.** For numbers that you haven't checked, also compile
out/fission_try.c, and call `fission_try_Model_new(NULL, &study, &made)`. That returns a status, and
`fission_stopped()` gives the reason. Every call has such a form.

For a larger example, build [hosts/c/borehole.c](hosts/c/borehole.c) in the same way. It drills into a
basin whose sand came from two older rocks, and prints [a table and a histogram](hosts/c/borehole.txt).

## Warnings

The library accepts each of these studies, and may surprise you.

- **A history that opens with lava starts with the whole crust hot.** A year's rest first avoids that.
- **A thin column gives other ages,** since it settles too quickly after an event. Give it the whole crust.
- **A reset span that's shorter than a step can give a false reset.** Keep it several steps long.
- **A source's stage of one year is held at its middle temperature,** so its hot end is missed.
- **Heat flow in milliwatts and heat production in microwatts give absurd temperatures.** Use W/m^2 and
  W/m^3.
- **Many grains of a low rate all round alike,** so they don't make up for few tracks.
- **Sudden beds are slow even when they're cold.** A hundred of 20 m, each laid in a year after a million
  years of rest, take 5,349 steps, where gradual ones take 200.

## What's proved

These hold for every study and at every step. The proofs say nothing about how hot a sample gets or how
far a track fades, so they'd also hold if tracks never faded, or were all erased at once. Ages, mean
lengths and the values of the measured shares aren't proved either. [The finer points](#the-finer-points)
explain periods, resets, sources and bins.

**Tracks**

- No step makes a track longer or brings an erased one back.
- Each grain has the rate and the mineral that the study gives it. It has formed its rate times its life
  in tracks, to the nearest one. Its life is its source's duration, if it has one, plus the time since
  its rock was laid down.
- A mineral's fresh lengths are put in the same order however you list them, with the middle one first
  and none lost or repeated. That takes Stet's own sorting on trust.

**Histograms**

- A histogram has a row for each event and each stage. It counts each detectable track once, in the bin
  of its length and the row of the period that formed it, and counts nothing else. It counts none until
  the sample is laid down.
- The bins of `fission_Model_read` start at 0 and cover every track. A track that's outside your own
  bins is counted in the nearest one.
- On your own bins, a histogram has the start and the width that you gave. Every row and the measured
  shares have the number of bins that you gave, and are all zeros if the sample has no detectable tracks.
- The choice of bins changes nothing in a reading but its histogram and its measured shares.

**Deposits and sources**

- A sample's rock is laid down in the first year from which the surface is never below it.
- Neither waiting to be laid down nor being laid down changes a grain's tracks.
- Once a sample is laid down, a reading says how long ago that was, and counts each grain's detectable
  inherited tracks.
- An inherited track belongs to the stage that formed it, in its own grain's source. No other track
  belongs to a stage, and a grain with no source inherits none.

**Resets and memories**

- If a reading reports a reset, the sample had formed a track by the reset's time. No track from before
  that time is detectable in that reading, or in any later one. A reading taken at the reset's own time
  may still have such tracks, since heat has the reset span to erase them.
- A reset's time is the end of one of the sample's steps, in the event that's named. That it's the right
  step, and that no reset is missed, is only tested.
- A sample with a detectable inherited track is never reported as reset.
- A sample remembers the period of its oldest detectable track, going by when that track's step began. A
  tie goes to the lowest period. The years remembered go back to a time within that period.
- Once it's laid down, a sample remembers nothing only if it has no detectable track.

**Refusals and crashes**

- No call aborts if its inputs are in the ranges that fission.h gives, unless memory runs out. Those
  ranges include at least one fresh length for every mineral, even one that no grain uses. An input
  outside them isn't refused with a problem: it aborts the process, unless you use a `fission_try_` call.
- Within those ranges, a study is refused if any of these is so, and never otherwise:
  - It has no layers or no events, lasts over 5 billion years, erodes its whole column, or passes a limit
    on size in NOTES.md.
  - A sample is below the column, has no grains, or names an unknown mineral or source.
  - A source has no stages, or lasts over 5 billion years together with the events.
  - A mineral fails the check that its longest fresh length outlasts a year at 0 C, whether or not a
    grain uses it. That the check fades the track rightly is only tested.
- A run always reaches today.

**fission.h lists one proved claim as "not proved":** that no call on a `fission_Model` lengthens a track.
Stet's header says that of any claim about all of a type's calls, and `stet prove --list-claims` shows
this one as proved. The header does list it as proved for `fission_Model_step` and `fission_Model_run`,
the only calls that change a model. A header from `stet build`, which runs no proofs, lists every claim
as not proved.

## What's only tested

- Temperatures are compared with exact solutions for layers, radioactive rock, a change at either end,
  burial, erosion and a sudden sheet of hot or cold rock. Those tests also show that they come from the
  study's own layers, rocks and boundaries.
- Ages and resets near lava and pulses of 100 to 8,000 years are compared with exact conduction. Tests
  also check that the cells matter less than 1% of the lava's heat, and that a grain anywhere in a flow
  loses its inherited tracks. The figures for other events were measured once.
- How far a track fades, and so which minerals are refused, is compared with the published formulas.
- Ages, mean lengths, measured shares, depths and the exact years remembered are only tested, and so is a
  reading's memory.
- Tests check that new tracks take the ordered fresh lengths in turn, across a deposit too, that 20 or
  more are within 0.15 of the list's shares, and that whole readings are identical for any order of the list.
- They check the number, lengths and temperatures of a stage's steps, and that sources change none of the
  model's steps or positions.
- They check that the reported reset is the latest step whose new track is erased within the span, however
  the events are divided and whatever the grains' rates, and that the span changes nothing else.
- They check that steps shorten for fast motion and sudden events as NOTES.md says, and that cells have
  the study's size, or thin toward the surface after a shock.
- They check which problem a refusal names, which of several comes first, and its words.
- Each of the warnings has a test, and test/hosts.sh runs the C callers and the program above.

Generated studies with several rocks, boundaries, minerals, sources and grains are also compared at
every step with a plain model, in tests/. It conducts heat on its own grid, works out a source's steps
for itself and follows each track by itself. Every part of a reading has to lie between its answers for
a column that's a tenth of a degree warmer and cooler, and so does a histogram on random bins. Through
the history it takes the same time steps as the library, so the error that those cause shows only
against the exact solutions, and where a short event is compared with the same one in 200 parts.

Nothing here has been compared with real samples or with another laboratory's program.

## What's checked at run time

Every call checks the ranges of the numbers that C passes in.

## The finer points

[NOTES.md](NOTES.md) has the rules that aren't given here, and what the model leaves out.

### Periods

A histogram has a row for each *formation period*, used or not, and a sample's memory names one. Each
event is a period, named by its index, so split an event in two if you want finer ones. Each stage of a
source is a period too. The first source's stages follow the events, then the second's, and so on, so a
higher period isn't always a later one.

### Resets

A study's `reset_span`, from 1 year to 5 billion, says how quickly heat has to erase a new track to count
as a reset. A time step resets a sample if, in every grain, its longest new track would be undetectable
by the end of that step, or of a later one that ends within the span. A reading's `reset` is the latest
such step. It gives the step's event, and how long ago the step ended, so shorten `step` for a finer time.

For the span, take the longest time that you'd still call one episode of heating. The examples use 10
million years, within which apatite loses its tracks at about 110 C. A span of 1 million needs about
125 C, and one of 100 million about 97 C. With a span that's as long as the history, a sample that slowly
loses its oldest tracks counts as reset too. The span changes nothing else in a reading.

### Minerals

A fading curve is the coefficients of a fanning Arrhenius fit, in the form of Laslett (1987) and Ketcham
(1999). A fit to `(1/r - 1)^alpha`, as in Ketcham (2007), is the same form with `beta = -1`,
`(c0 - 1) / alpha` for `c0` and `c1 / alpha` for `c1`. Set `kappa` to 1 if the fit has none.

A mistyped mineral is refused with `keeps_no_track` and its index, if a track of its longest fresh length
would be undetectable after a year at 0 C. That goes for one that no grain uses too. It catches only gross
slips, such as lengths in micrometers or the wrong sign on a curved fan's `c3`. A smaller slip still gives
wrong ages.

Tracks are whole, so a grain with few of them gives a coarse age. A higher rate gives a smoother one, and
takes no longer once every step forms a track. A grain's tracks are spread evenly over the fresh lengths,
whatever the order of that list.

### Sources

Sand arrives with the tracks that it formed in the rock that it came from. To model that, list `sources`
in the study, and set a grain's `source` to the index of one. A grain that names none is blank when its
rock is laid down, and the first column counts as laid down when the history starts.

```c
// 15 million years of cooling, and then 5 at the surface.
fission_Stage stages[] = {{15000000, 160, 10}, {5000000, 10, 10}};
fission_Source sources[] = {{.stages = {stages, 2, 0}}};
study.sources = (fission_SourceList){sources, 1, 0};
grain.source = (fission_IntOrNone){.is_some = true, .value = 0};
```

A source's stages are listed oldest first. Each has a duration, and a temperature at its start and at its
end. The grain is blank when the first begins, and the last ends when the sample's rock is laid down. So
one source can feed beds of different ages, and takes none of the history's steps. A source needs a stage,
and may last at most 5 billion years together with all of the events, even if no grain names it.

A sample reads as empty until it's laid down. From that moment its *inherited* tracks count in every
measurement, and `inherited_counts` says how many are detectable in each grain. `years_since_deposit` is
the bed's own age, or none until then. It's in years, where `grain_ages` are in millions. Heat in a source
erases tracks, but is never reported as a reset.

### Your own bins

To plot predictions over a measured histogram, read each sample on the laboratory's axis, at any step.

```c
// Eleven bins of 1 micrometer, from 7 to 18.
fission_Bins bins = {.start = 7000, .width = 1000, .count = 11};
fission_ReadingOrProblem read = fission_Model_read_on(model, sample, &bins);
```

`start` is from 0 to 1,000,000 nanometers, and needn't be a multiple of `width`. `width` and `count` are
each from 1 to 1,000,000. Bin `i` begins at `histogram.start + i * histogram.bin_width`, which is how to
label an axis, and `start` is 0 from `fission_Model_read`. A track on the edge between two bins is in the
higher one.

Every row has `count` bins, and so do the measured shares. They're all zeros if the sample has no tracks
or hasn't been laid down. Ages, mean lengths, deviations, memories and resets come from the tracks
themselves, and not from the bins.

**Tracks outside your bins aren't dropped.** The first bin also takes any that are shorter than its start,
and the last takes all the longer ones, in the counts and in the shares. No track is outside if the bins
start at or below the detection limit and end above the longest fresh length. To keep such tracks apart on
a narrower axis, ask for one more bin at each end, and don't plot those two.

### Accuracy

Halve `step` and `cell` to see whether they're fine enough. That doesn't test the steps in and just after
a sudden event, which are already shorter than `step`, or the cells near lava.

### Lava and pulses of heat

Lava is a burial with a hot surface, and a pulse is a rest with one. Any change of 40 degrees or more in
the surface's temperature is a *shock*, for which the library takes thin cells and short steps by itself.
A `cell` of up to 100 m is enough.

**At the edge of reset rock, one degree can change an age severalfold.** Under a pulse of 2,000 years at
1100 C, a sample at 625 m dates at 10 Ma, one at 640 m at 45 and one at 660 m at 70. So trust an age
there no more than you trust the lava's temperature and the rock's conductivity.

For that reason, accuracy is given in heat. An age lies between those that exact conduction gives if the
jump in surface temperature is larger and smaller by this much, give or take 0.5% of the age:

| The event lasts | Larger and smaller by |
|-|-|
| 100 years to 1 million | 1%, and under 0.4% if it erodes nothing |
| 10 to 99 years | 1% |
| 3 to 9 years | 2.5% |
| 1 or 2 years | 21%, since tracks take no step of under a year |

Those were measured with apatite in one rock, a `step` of 500,000 and cells of 10 to 100 m. The short
events were pulses and flows of 1 to 50 m, at 400 and 1100 C. Near 1 m of lava that took a year, the
reset rock ends a meter too soon. Three other kinds of event did worse than 1%:

- **One that lasts millions of years** needs a shorter `step`, like any slow change. At 100 C for 5 or 20
  million years, ages were up to 0.9% outside the range for 1%, and under 0.2% with a `step` of 125,000.
- **A jump of under 40 degrees** gets no special care. A million years that were 35 degrees warmer acted
  like a jump that's 4% smaller, and were within 1% with a `step` of 50,000.
- **A hot surface that erodes over 2 m a year** passes a sample too quickly for whole years. At 5 m a
  year, it acted like a jump that's 10% smaller.

**A grain in lava** loses its inherited tracks by the end of the step after it's laid down, and its
sample is reset. One that hasn't formed a track yet has nothing to reset. Whole years can't say how long
the top of a flow stays hot, so the rule is that **rock from a flow's last year spends the next year at
least as hot as it arrived.** That goes for any burial that's followed by a shock.

### Time and memory

**A run's time** grows with the number of grains, and with the square of the number of steps. A run of
200 grains over 1,000 steps takes about 3 seconds and 11 MB, however many fresh lengths there are. The
reset span costs a run nothing, since a reading looks for the reset in the sample's past temperatures,
which take 32 bytes for each step.

**A source's steps** cost a grain as much as the history's, so its time grows with the square of the two
counts together. That same run takes 1.4 times as long with a source of 200 steps, and four times as long
with one of 1,000. A stage takes about a step for each `step` of its duration, or for each 2 degrees that
it changes by, whichever is more. `fission_Model_new` takes each grain through its source separately, even
if others share it. A source that's much longer than the history costs the most: 4,900 million years in
steps of 500,000 take about a second for each grain, and half the `step` takes four times as long. A
source that no grain names costs only its rows in each histogram.

**A flow or a pulse** takes 150 to 300 steps, with the cooling after it. Its heat takes about 0.01 seconds
with a `cell` of 100 m, and 0.6 with one of 1 m in 30 km of rock. A study with no shock pays none of that.

**A reading's time** is about 20 nanoseconds times its grains, times their steps, times the fresh lengths.
For 200 grains and 1,000 steps, that's 0.015 seconds with three lengths, and 4 seconds with 1,000. Looking
for the reset is quick, unless the sample spent many steps losing its tracks just too slowly for the span.
At worst, that grows with the number of steps times the number in a span. With 200,000 steps, a tenth of a
degree short of a reset, it took 2.5 seconds.

**A reading's memory** is 8 bytes for each bin of each row and of the shares, some 30 more for each row,
and up to 64 for each grain. It doesn't depend on the steps or the fresh lengths, on either way of reading.
Empty rows count too, so a million bins for 100 periods take 800 MB, and about 0.6 seconds.

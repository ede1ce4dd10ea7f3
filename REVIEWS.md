# Reviews

## 2027-01-09, at f491b45

Two bugs, both seen through a C caller of the release build. Unless a case says otherwise, it has the
column, boundary, resolution, span, mineral and grain rate of the cases in TICKET.md.

### Bugs

**1. A thin lava flow falsely resets a sample, and README.md's check of accuracy confirms the answer.**

- Input: rest 50 Myr, erode 60 m in 1 Myr, bury 5 m in 1 year with the surface at 1100 degrees, and rest
  10 Myr. The sample is at 30 m, which is 25 m under the flow.
- Right answer: 62.8 Ma, no reset, and a memory of event 0. The exact solution for a half-space keeps
  the sample under 60 degrees, and the library agrees when its cells are fine.
- What it did:

  | `step` | `cell` | Peak | Age | Reset | Remembers |
  |-|-|-|-|-|-|
  | 500,000 | 100 | 406 C | 10.4309 Ma | event 2, 10 Myr ago | event 3 |
  | 250,000 | 50 | 422 C | 10.4309 Ma | event 2, 10 Myr ago | event 3 |
  | 125,000 | 25 | 119 C | 62.26 Ma | none | event 0 |
  | 125,000 | 1 | 53 C | 62.81 Ma | none | event 0 |

- A coarse cell may fairly be inexact. But README.md says to halve `step` and `cell` to see whether
  they're fine enough, and here that changes no digit of an age that's six times too young. Its only
  warning about lava is of rock that's too cool.
- With 80 m eroded, a flow of 2 m and the sample at 14 m, halving twice still gives 10.44 Ma and a reset.
  A cell of 1 m gives 61.55 Ma and none.

**2. A reading takes gigabytes if a mineral has a long list of fresh lengths.**

- Input: rest 500 Myr, which is 1,000 steps, with one sample of 200 grains at 0 m. The mineral has 1,000
  fresh lengths, 14000, 14004 and so on, as if from a laboratory's measurements. Read it on
  (7000, 1000, 11).
- Right answer: tens of megabytes. README.md gives 20 MB for 200 grains over 1,000 steps, and 8 bytes for
  each bin of each row of a reading, which is 88 bytes here. It says only that a reading's *time* grows
  with the list.
- What it did: the run took 3 seconds and 11 MB, and the one reading took 22 seconds and **6,145 MB**.
  With 100 lengths it took 624 MB, and with three 29 MB.

### For the owner to decide

README.md or NOTES.md gives each of these as a rule or a limit. Each could still mislead a user.

- **Tracks outside the given bins swell the end bins, and the reading doesn't say so.** This is NOTES.md's
  open question. Rest 100 Myr, with a detection limit of 2000 and the sample at 3800 m. On
  (7000, 1000, 11), the bin from 7 to 8 micrometers has 166,000 tracks and a share of 0.73. Only 26,000
  of them are that long, and their share is 0.16. Should a reading count the outside ones apart?
- **A history that opens with a lava flow starts with the whole crust at the lava's temperature.** Bury
  30 m in 1 year at 1100 degrees, and rest 10 Myr. A sample at 2000 m dates at 0.58 Ma, and is reset.
  With a year's rest at 10 degrees first, it dates at 9.3 Ma, and isn't. Should README.md warn of that?
- **A sample that was never warm is called reset if its fresh lengths are all under the detection limit.**
  Lengths typed in micrometers (16, 15 and 17) and 100 Myr at 10 degrees give a reset 0 years ago. Should
  such a mineral be refused?
- **A thin column gives other ages, without a warning.** Rest 50 Myr, bury 5000 m in 1, erode it in 1 and
  rest 10. A sample at 500 m dates at 43.8 Ma in a column of 1000 m, and at 56.4 in one of 30,000.
- **Nothing limits a histogram's size.** A million bins for 500 periods took 3.8 GB and 5 seconds.

### What else was tried, and found right

- 2,000 random outcrop studies, read at every step (about 65,000 readings), against a model written for
  this review that follows each track. They had four published curves, sources, events of one year, tied
  ages, spans from 1 year to 5 billion and both kinds of bins. Counts, memories and resets were the same,
  and so were ages, lengths and shares, to within 1e-7.
- 200 random layered histories against a separate heat solver. Today's temperatures were within 2 degrees
  in all but one, which was 3.5 off, and 0.1 with finer steps and cells. Some ages moved with the
  resolution, mostly those of samples that are hot today. In the one that was followed up, halving showed it.
- Numbers out of range, NaN, unknown kinds and empty lists, through the `fission_try_` calls. Bins at the
  ends of their ranges. Overwriting a study's layers, events and fresh lengths once its model is made, and
  running a model twice. Four threads reading one model, also under AddressSanitizer.
- A million grains at the highest rate, 10,000 events, and 50,000 steps on the edge of a reset.

## 2027-01-09, a second review, at 5dfc939

Two more bugs, both seen through a C caller of the release build, and both still there with a cell of
1 m. The code hasn't changed since the review above. Unless a case says otherwise, it has the settings
of the cases in TICKET.md.

### Bugs

**1. A grain inside a thin lava flow keeps all of its inherited tracks.**

- Input: rest 1 Myr, bury 100 m in 1 Myr, bury 2 m in 1 year with the surface at 1100 degrees, and rest
  10 Myr. The grain's source is 100 Myr at 10 degrees. The sample is at 1 m, in the middle of the flow.
- Right answer: 10.44 Ma, no inherited tracks, and a reset. The rock arrives at 1100 degrees, where the
  mineral's curve erases a track in under a second. The library gives that answer for a sample at 2 m or
  3 m, in the cooler ground under the flow.
- What it did: it kept all 300,000 inherited tracks, reported no reset, and remembered the source.

  | `step` | `cell` | Hottest `position` | Age |
  |-|-|-|-|
  | 500,000 | 100 | 691 C | 112.4 Ma |
  | 250,000 | 50 | 771 C | 108.6 Ma |
  | 125,000 | 1 | 964 C | 113.0 Ma |

- README.md warns that rock 10 m down can be too cool. Here the library itself reports the heat, and the
  tracks don't show it. With a cell of 1 m, a sample at 1 m gives 112 Ma in a flow of 5 m, and 100 Ma in
  one of 20 m.

**2. Near lava or a pulse of heat, an age can be four times too old, where README.md says up to 5%.**

- Input: rest 100 Myr, rest 2,000 years with the surface at 1100 degrees, and rest 10 Myr. The sample is
  at 630 m, and the cell is 10 m.
- Right answer: 10.2 Ma and a reset. The exact solution for a half-space peaks at 178.1 degrees, and
  leaves the longest old track at 6,700 nm, under the detection limit. The library agrees when the pulse
  and the 15,000 years after it are written as events of 10 years.
- What it did: 42.97 Ma, no reset, and a peak of 174.6 degrees. Halving `step` and `cell` twice gives
  42.97 Ma again. At 640 m it gives 63.9 Ma, where the short events give 44.6.
- Lava does the same. In place of the pulse, bury 50 m in 100 years at 1100 degrees, with the sample at
  175 m and a cell of 1 m. That gives 44.1 Ma and no reset. With the next 2,000 years as events of one
  year, it gives 10.4 Ma and a reset.
- The peaks are within README.md's 6%, and the large errors are in a narrow band at the edge of the reset
  rock: about 20 m for the pulse, and a few meters for the lava. But README.md says that halving doesn't
  test these steps, so its 5% is all that a user has to go by.

### For the owner to decide

Each of these follows from a rule or a limit in README.md or NOTES.md, and could still hurt a user.

- **Sudden beds are very slow, even cold ones.** Rest 1 Myr and bury 20 m in 1 year, 100 times over, with
  200 grains at 2000 m. That takes 5,349 steps and 66 seconds, and gives 91.6 Ma. Burying each bed over
  its million years takes 200 steps and 0.1 seconds, and gives 91.5. Should README.md's Speed say so?
- **Grains that share a source each pay for it.** 100 identical grains from a source of 2 billion years
  take 25 seconds in `fission_Model_new`, so a borehole of 20 such samples would take about 8 minutes.
- **More grains don't make up for few tracks,** since each grain rounds and takes its lengths alike.
  Rest 2 Myr, with 1,000 grains of rate 1 at 0 m, fresh lengths from 12000 to 20000 by 100, and a
  standard of 16000. They give 2.07 Ma and a deviation of 1004 nm. One grain of rate 1,000 has the same
  2,000 tracks, and gives 1.95 Ma and 2253 nm. After 400,000 years, the 1,000 grains have no track at all.
- **A span that's shorter than a step can give a false reset.** README.md's reason for a long span
  suggests only missed ones. Rest 1 Myr with the surface at 140 degrees, the sample at 0 m and a span of
  10,000 years. It's reset 0 years ago, though a track lasts over 100,000 years there. With a step of
  50,000 it isn't reset.
- **A stage of one year is held at its middle temperature.** After 100 Myr at 10 degrees, a source cools
  from 400 to 10 in a year. With 1 Myr of rest to follow, the grain dates at 81.7 Ma. If the cooling takes
  two years, it dates at 1.06.
- **Heat in the usual published units is accepted.** A heat flow of 60, meant as mW/m^2, puts a sample at
  100 m at 2,510 degrees. A heat production of 1, meant as microwatts, puts it at over a million. Both
  give an age of 0 and a reset, with no refusal.

### What else was tried, and found right

- 400 random layered studies, each also written another way: samples, grains and minerals reversed, each
  grain doubled, a layer cut in two, and a sample and an unused source added. All 1,600 pairs of readings
  agreed.
- The rule of 0.15, worked out apart from the library for every list of up to 699 different lengths and
  20 to 89 tracks. The worst gap was under 0.1.
- 20,000 models and 20,000 refusals in one process, with no leak. Four threads making their own models on
  stacks of 80 KB. Reading a model that had been moved into read-only memory. A caller with another
  rounding mode, or with floating-point traps on. Running out of memory under 583 different heap limits.
- 100,000 samples, 10,000 sources, 10,000 minerals and 30,000 layers, each in under 8 seconds.

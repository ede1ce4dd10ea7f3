# Reviews

## 2027-01-09, at f491b45

Two bugs, both seen through a C caller of the release build. Unless a case says otherwise, it has the
column, boundary, resolution, span, mineral and grain rate of the cases in TICKET.md.

### Bugs

**1. A thin lava flow falsely resets a sample, and README.md's check of accuracy confirms the answer.**

- Input: rest 50 Myr, erode 60 m in 1 Myr, bury 5 m in 1 year with the surface at 1100 degrees, and rest
  10 Myr. The sample is at 30 m, which is 25 m under the flow.
- Right answer: 62.8 Ma, no reset, and a memory of event 0. The exact solution for a half-space keeps
  the sample under 60 degrees, and the library agrees when its cells are fine.
- What it did:

  | `step` | `cell` | Peak | Age | Reset | Remembers |
  |-|-|-|-|-|-|
  | 500,000 | 100 | 406 C | 10.4309 Ma | event 2, 10 Myr ago | event 3 |
  | 250,000 | 50 | 422 C | 10.4309 Ma | event 2, 10 Myr ago | event 3 |
  | 125,000 | 25 | 119 C | 62.26 Ma | none | event 0 |
  | 125,000 | 1 | 53 C | 62.81 Ma | none | event 0 |

- A coarse cell may fairly be inexact. But README.md says to halve `step` and `cell` to see whether
  they're fine enough, and here that changes no digit of an age that's six times too young. Its only
  warning about lava is of rock that's too cool.
- With 80 m eroded, a flow of 2 m and the sample at 14 m, halving twice still gives 10.44 Ma and a reset.
  A cell of 1 m gives 61.55 Ma and none.

**2. A reading takes gigabytes if a mineral has a long list of fresh lengths.**

- Input: rest 500 Myr, which is 1,000 steps, with one sample of 200 grains at 0 m. The mineral has 1,000
  fresh lengths, 14000, 14004 and so on, as if from a laboratory's measurements. Read it on
  (7000, 1000, 11).
- Right answer: tens of megabytes. README.md gives 20 MB for 200 grains over 1,000 steps, and 8 bytes for
  each bin of each row of a reading, which is 88 bytes here. It says only that a reading's *time* grows
  with the list.
- What it did: the run took 3 seconds and 11 MB, and the one reading took 22 seconds and **6,145 MB**.
  With 100 lengths it took 624 MB, and with three 29 MB.

### For the owner to decide

README.md or NOTES.md gives each of these as a rule or a limit. Each could still mislead a user.

- **Tracks outside the given bins swell the end bins, and the reading doesn't say so.** This is NOTES.md's
  open question. Rest 100 Myr, with a detection limit of 2000 and the sample at 3800 m. On
  (7000, 1000, 11), the bin from 7 to 8 micrometers has 166,000 tracks and a share of 0.73. Only 26,000
  of them are that long, and their share is 0.16. Should a reading count the outside ones apart?
- **A history that opens with a lava flow starts with the whole crust at the lava's temperature.** Bury
  30 m in 1 year at 1100 degrees, and rest 10 Myr. A sample at 2000 m dates at 0.58 Ma, and is reset.
  With a year's rest at 10 degrees first, it dates at 9.3 Ma, and isn't. Should README.md warn of that?
- **A sample that was never warm is called reset if its fresh lengths are all under the detection limit.**
  Lengths typed in micrometers (16, 15 and 17) and 100 Myr at 10 degrees give a reset 0 years ago. Should
  such a mineral be refused?
- **A thin column gives other ages, without a warning.** Rest 50 Myr, bury 5000 m in 1, erode it in 1 and
  rest 10. A sample at 500 m dates at 43.8 Ma in a column of 1000 m, and at 56.4 in one of 30,000.
- **Nothing limits a histogram's size.** A million bins for 500 periods took 3.8 GB and 5 seconds.

### What else was tried, and found right

- 2,000 random outcrop studies, read at every step (about 65,000 readings), against a model written for
  this review that follows each track. They had four published curves, sources, events of one year, tied
  ages, spans from 1 year to 5 billion and both kinds of bins. Counts, memories and resets were the same,
  and so were ages, lengths and shares, to within 1e-7.
- 200 random layered histories against a separate heat solver. Today's temperatures were within 2 degrees
  in all but one, which was 3.5 off, and 0.1 with finer steps and cells. Some ages moved with the
  resolution, mostly those of samples that are hot today. In the one that was followed up, halving showed it.
- Numbers out of range, NaN, unknown kinds and empty lists, through the `fission_try_` calls. Bins at the
  ends of their ranges. Overwriting a study's layers, events and fresh lengths once its model is made, and
  running a model twice. Four threads reading one model, also under AddressSanitizer.
- A million grains at the highest rate, 10,000 events, and 50,000 steps on the edge of a reset.

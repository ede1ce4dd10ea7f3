# Notes

## Rules that must always hold
1. A track never lengthens, and an erased one never returns. That goes for inherited tracks too, and
   being laid down changes none.
2. Every track in a histogram belongs to exactly one bin and one formation period, and no detectable
   track is left out. An inherited track's period is a stage of its own grain's source, so a grain with
   no source has none.
3. A sample is called reset only when none of its earlier tracks remain detectable. Those are the ones
   that it inherited or formed before the reported time, and they stay undetectable ever after.
4. A sample remembers the period of its oldest detectable track, going by when that track's step began,
   and the years go back to then. A tie goes to the lowest period.
5. Tracks form at a steady rate, and only once the grain's source has begun or, if it has no source,
   once the sample's rock exists.
6. Ages and lengths follow from heat conduction and the study's fading curves. A history that can't
   happen, or a mineral that can't keep a track for one cold year, is refused and never given an answer.
7. A reset depends on the heat that reached the sample, and not on where the cells happen to fall.
   Dividing an event into equal parts changes it only as far as it changes the time steps.
8. Lists with the same fresh lengths in any order give identical readings.
9. Given bins settle the shape of a study's histograms, whatever the sample and the step. No choice of
   bins changes an age, a mean length, a deviation, a memory or a reset.
10. A reading's memory doesn't grow with the number of grains times the number of fresh lengths.
11. No call panics if its numbers are in their ranges.

## Other rules
These are the ones that SPEC.md and README.md don't give.

### Rock and heat
- Heat moves by conduction and with the rock. Rock doesn't compact or melt, and no water flows.
- Heat flow enters at the base of the first column, which moves with the rock.
- The column starts in balance with the first event's surface temperature and heat flow. Both jump to
  each later event's values as it begins.
- Burial and erosion go at a steady speed through their event.
- New rock arrives at its own event's surface temperature.
- A sample's depth is today's. One that's exactly on a contact belongs to the rock underneath.

### Time steps
- No step is shorter than a year. A step is at most a quarter longer than the one before, rounded up to
  a year, and moves the surface by at most one cell, unless a single year moves it further.
- An event gets at least a step for each 10 degrees that its surface temperature jumps by, and at least
  one for each 0.01 W/m^2 that its heat flow jumps by, up to 100.
- A stage's steps are equal to within a year, with the longer ones first. They're as few as keep every
  one within the study's step and within 2 degrees of change, though a single year may change by more.

### Shocks
- A shock's 40 degrees are measured from the surface temperature of any event since the last shock
  began, or since the history did. So the event that ends lava or a pulse of heat is a shock too.
- A shock's first step is one year. While a flow's last rock is held hot through that step, its position
  still gives the column's temperature.
- At a shock, and whenever there's erosion after one, cells are divided until none is thicker than 5 cm
  plus a twentieth of its base's depth. Rock that's laid down later has cells that thicken upward in the
  same way. Thin cells are joined again, up to the study's `cell`, once the heat has spread.
- After a shock, heat is conducted through each half of a step in up to 100 parts, which may be under a
  year. They're enough that none is over a hundredth of the time since the shock, or moves the surface by
  over a twentieth of how far heat spreads in it.

### Tracks
- A grain's first track takes the middle fresh length, or the shorter of the two middle ones. Then the
  longer and the shorter half of the list take turns, and each is dealt in the same way. Every entry is
  used once before any is used again.
- Once a grain has formed 20 tracks, the share of them that began at or below any length is within 0.15
  of that share of the list.
- A source's temperature changes at a steady speed through each stage, and may jump between stages.
  Tracks form and fade there by the usual rules. The rounding to whole tracks, and the turn through the
  fresh lengths, carry on when the grain is laid down.
- Tracks spend a step at the temperature of its middle, rounded up to a whole year, and new ones fade
  for half of it.
- The fraction of its length that a track keeps is rounded to a thousandth.
- At or above the temperature of a curve's fan origin, every track is erased at once.

### Readings
- Uranium isn't used up, so ages are linear in the number of tracks. Real ages of billions of years
  need a correction for that.
- Ages, mean lengths and measured shares weigh each detectable track by its length. Its angle to the
  crystal's axes isn't modeled. A histogram's counts aren't weighted.
- If only a bin width is given, a sample with no detectable track has no bins.
- Whether a step resets a sample goes by the fading alone, whether or not a grain formed a whole track in
  that step. But some grain has to have formed one by its end, if only in its source.
- A reset goes by the fading so far, so a later reading may name a step that an earlier one couldn't.

### Refusals
- A sample has at most a million grains, and a column is never more than 2^56 millimeters thick. Those
  limits keep counts and heights within 64 bits.
- A study with several faults is refused for the first, going through its layers, events, sources,
  samples and minerals in that order. Within a sample, its depth comes first, then its number of grains,
  their minerals and their sources. A grain's fault names its sample.

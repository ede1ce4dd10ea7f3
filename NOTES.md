# Notes

## Open question
How small a rise in the surface's temperature is still a "pulse of heat"? The ticket on lava wants ages
near a pulse to be right within 1% of its jump, and a study with no pulse to keep its speed, and doesn't
say where one ends and the other begins. Following a jump that closely takes about 50 more steps. So **a
change of 40 degrees or more is followed closely, and a smaller one counts as climate,** whose accuracy
depends on `step`. README.md gives the error that was measured there. Would you rather have another limit?

## Rules that must always hold
1. A track never lengthens, and an erased one never returns.
2. Every track in a histogram belongs to exactly one bin and one formation period, and no detectable
   track is left out.
3. A sample is called reset only when none of its earlier tracks remain detectable: no track that it
   formed before the reported time is detectable, then or ever after.
4. A sample remembers the period of its oldest detectable track, going by when that track's step began,
   and the years go back to then. A tie goes to the lowest period.
5. Tracks form at a steady rate, and only once the grain's source has begun or, if it has no source,
   once the sample's rock exists.
6. Ages and lengths follow from heat conduction and my fading curves. A history that can't happen is
   refused, and never given an answer.
7. No call panics if its numbers are in their ranges.
8. Lists with the same fresh lengths in any order give identical readings.
9. Dividing an event into equal parts changes a reset only as far as it changes the time steps.
10. An inherited track is counted in a stage of its own grain's source, and nowhere else. A grain with
    no source has none.
11. Being laid down changes no track. From then on, an inherited one never lengthens or returns.
12. A sample with a detectable inherited track is never called reset.
13. Histograms from one study that were read on the same given bins have the same shape, whatever the
    sample and the step.
14. The choice of bins changes no age, mean length, deviation, memory or reset.
15. Whether lava resets a sample depends on the heat that reached it, and not on where the cells happen
    to fall.
16. A reading's memory doesn't grow with the number of grains times the number of fresh lengths.
17. A mineral that can't keep a track for one cold year is never given an age.

## Other rules
- Each event is one formation period, and so is each stage of a source. A laboratory that wants finer
  periods splits one in two.
- Events keep their numbers as periods. The first source's stages follow them, then the second's, and
  so on. Every histogram has a row for each, used or not.
- A caller gives either a bin width or the bins themselves. With just a width, the bins run from 0 to the
  longest track's, so an empty sample has none. Given bins have a start, a width and a number, and every
  row and the measured shares have just that many, even if the sample is empty or isn't laid down yet.
- A track on the edge between two bins belongs to the higher one. One that's outside the given bins
  belongs to the nearest, in the counts and in the measured shares, with no refusal and no separate count.
- A fading curve is the coefficients of a fanning Arrhenius fit, and not a table of measured points.
- A grain starts blank when its source begins, or when its rock is laid down if it names no source. The
  first column counts as laid down when the history starts.
- A source ends when the sample's rock is laid down, so one source can feed beds of different ages.
- A source's temperature changes at a steady speed through each stage, and may jump between stages.
  Tracks form and fade there by the usual rules, and are the grain's inherited tracks.
- A stage is taken in steps that are equal to within a year, with the longer ones first. They're as few
  as keep every one within the study's step and within 2 degrees of change, but none is under a year, so
  a single year may change by more. They don't change the model's clock, its steps or any position.
- A grain has one life. The rounding to whole tracks, and the turn through the fresh lengths, carry on
  when it's laid down.
- A sample reads as empty until its rock is laid down. From that moment it shows its inherited tracks,
  even if no step has followed, and they count in every measurement.
- A reading gives how many of each grain's detectable tracks are inherited, and how many years ago the
  rock was laid down, or none if it hasn't been.
- Heat moves by conduction and with the rock. Rock doesn't compact or melt, and no water flows.
- Heat flow enters at the base of the first column, which moves with the rock. A thin column settles
  too quickly after an event, so give it the whole crust.
- The column starts in balance with the first event's surface temperature and heat flow. Both jump to
  each later event's values as it begins.
- Burial and erosion go at a steady speed through their event. Erosion has to leave some of the column.
- New rock arrives at its own event's surface temperature, so a hot burial is a lava flow.
- A sample's depth is today's. One that's exactly on a contact belongs to the rock underneath.
- A step moves the surface by at most one cell, unless a single year moves it further. A step is at
  most a quarter longer than the one before, rounded up to a year.
- An event gets at least a step for each 10 degrees that its surface temperature jumps by, and at least
  one for each 0.01 W/m^2 that its heat flow jumps by, up to 100.
- An event is a *shock* if its surface temperature is 40 degrees or more from that of any event since
  the last shock began, or since the history did. So lava or a pulse of heat is one, and so is the event
  that ends it.
- At a shock, and whenever there's erosion after one, cells are divided until none is thicker than 5 cm
  plus a twentieth of its base's depth. Rock that's laid down later has cells that thicken upward in the
  same way. Thin cells are joined again, up to the study's `cell`, once the heat has spread.
- A shock's first step is one year. Rock that was laid down in the year before spends that step at least
  as hot as it arrived, though its position gives the column's temperature.
- After a shock, heat is conducted through each half of a step in up to 100 parts, which may be under a
  year. They're enough that none is over a hundredth of the time since the shock, or moves the surface by
  over a twentieth of how far heat spreads in it. Tracks and positions still go by whole steps.
- No step is shorter than a year, and there's no setting for how steps grow.
- A grain uses each entry of its mineral's fresh lengths once before it uses any again. Its first track
  takes the middle entry by length, or the shorter of the two middle ones. Then the longer and the
  shorter half take turns, and each is dealt in the same way.
- Once a grain has formed 20 tracks, the share of them that began at or below any length is within 0.15
  of that share of the list.
- Tracks spend a step at the temperature of its middle, rounded up to a whole year, and new ones fade
  for half of it.
- The fraction of its length that a track keeps is rounded to a thousandth.
- At or above the temperature of a curve's fan origin, every track is erased at once.
- Uranium isn't used up, so ages are linear in the number of tracks. Real ages of billions of years
  need a correction for that.
- Ages, mean lengths and measured shares weigh each detectable track by its length. Its angle to the
  crystal's axes isn't modeled. A histogram's counts aren't weighted.
- A time step resets a sample if, in every grain, a track formed in that step with the mineral's longest
  fresh length is undetectable by the end of that step, or of a later one that ends no more than the
  reset span after it. That goes by the fading alone, whether or not the grain formed a whole track then.
- The sample must also have formed a track by the end of that step, in any grain, and every track that
  it had formed by then must be undetectable. Those are its earlier tracks, and they include the
  inherited ones.
- Only a step since the rock was laid down can reset a sample, so heat in a source never does.
- A reading gives the latest such step, going by the fading so far, so a later reading may name a step
  that an earlier one couldn't. The span changes nothing else in a reading.
- A study is refused if a year at 0 degrees leaves a mineral's longest fresh length undetectable, even if
  no grain uses it. The problem names the first such mineral, unless the study has some other fault too.
- A history lasts at most 5 billion years, and so does each source together with all of the events.
- A source that's longer than that, or has no stages, is refused even if no grain names it. So is a
  grain that names an unknown source. The problem names the source, or the grain's sample.
- A sample has at most a million grains, and a column is never more than 2^56 millimeters thick. Those
  limits keep counts and heights within 64 bits, and a study that passes one is refused.

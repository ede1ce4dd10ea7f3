# Notes

## Open questions
- **Earlier than what?** The spec calls a sample reset when none of its "earlier tracks" remain. Here
  a sample is reset *in a period* if it had formed tracks before that period, and none of those was
  detectable when the period ended. A sample that loses its oldest tracks and keeps others from
  before the heating isn't called reset. Its oldest remembered period shows the loss.
- **Should a reset depend on how the history is divided?** By the rule above, it does. A sample that
  spends 30 million years at 110 degrees loses all of its older tracks. It's called reset if that's one
  event, and isn't if it's thirty, since each keeps tracks from the one before. Losing tracks in
  the event that formed them doesn't count either. The alternative is to report the last period before
  which nothing is remembered, whenever the loss happened.
- **Can a cold period reset a sample?** Here it can, if it ends with no earlier track detectable, even
  though it erased none. After a lava flow, a grain that forms 10 tracks in a million years names a
  cold event 20,000 years later, where one that forms 1,000 names the event right after the flow. The
  alternative is to name the period in which the last earlier track was lost.

## Rules that must always hold
1. A track never lengthens, and an erased one never returns.
2. Every track in a histogram belongs to exactly one bin and one formation period, and no detectable
   track is left out.
3. A sample is called reset only when none of its earlier tracks remain detectable.
4. The oldest period that a sample remembers has a detectable track, and no older period has one.
5. Tracks form at a steady rate, and only once the sample's rock exists.
6. Ages and lengths follow from heat conduction and my fading curves. A history that can't happen is
   refused, and never given an answer.
7. No call panics if its numbers are in their ranges.
8. Lists with the same fresh lengths in any order give identical readings.

## Other rules
- Each event is one formation period. A laboratory that wants finer periods splits an event in two.
- A fading curve is the coefficients of a fanning Arrhenius fit, and not a table of measured points.
- Grains start blank: sediment when it's laid down, and the first column when the history starts. Real
  sand can inherit tracks from its source, so the ages of sediments that never got hot are lower bounds.
- Heat moves by conduction and with the rock. Rock doesn't compact or melt, and no water flows.
- Heat flow enters at the base of the first column, which moves with the rock. A thin column settles
  too quickly after an event, so give it the whole crust.
- The column starts in balance with the first event's surface temperature and heat flow. Both jump to
  each later event's values as it begins.
- Burial and erosion go at a steady speed through their event. Erosion has to leave some of the column.
- New rock arrives at its own event's surface temperature, so a hot burial is a lava flow.
- A sample's depth is today's. One that's exactly on a contact belongs to the rock underneath.
- A step moves the surface by at most one cell, unless a single year moves it further. A step is at
  most a quarter longer than the one before, rounded up to a year.
- An event gets at least a step for each 10 degrees that its surface temperature jumps by, and at least
  one for each 0.01 W/m^2 that its heat flow jumps by, up to 100.
- No step is shorter than a year, and there's no setting for how steps grow.
- A grain uses each entry of its mineral's fresh lengths once before it uses any again. Its first track
  takes the middle entry by length, or the shorter of the two middle ones. Then the longer and the
  shorter half take turns, and each is dealt in the same way.
- Once a grain has formed 20 tracks, the share of them that began at or below any length is within 0.15
  of that share of the list.
- Tracks spend a step at the temperature of its middle, and new ones fade for half of it.
- The fraction of its length that a track keeps is rounded to a thousandth.
- At or above the temperature of a curve's fan origin, every track is erased at once.
- Uranium isn't used up, so ages are linear in the number of tracks. Real ages of billions of years
  need a correction for that.
- Ages, mean lengths and measured shares weigh each detectable track by its length. Its angle to the
  crystal's axes isn't modeled. A histogram's counts aren't weighted.
- A reset is noted when its period ends, and the last one is reported. If a sample is still hot when
  its uplift begins, that's the uplift and not the burial. The first period can't reset a sample, since
  there are no earlier tracks.
- A history lasts at most 5 billion years.
- A sample has at most a million grains, and a column is never more than 2^56 millimeters thick. Those
  limits keep counts and heights within 64 bits, and a study that passes one is refused.

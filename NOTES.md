# Notes

## Open questions
- **Earlier than what?** The spec calls a sample reset when none of its "earlier tracks" remain. Here
  a sample is reset *in a period* if it had formed tracks before that period, and none of those was
  detectable when the period ended. A sample that loses its oldest tracks and keeps others from
  before the heating isn't called reset. Its oldest remembered period shows the loss.
- **What is a formation period?** Here each event of the history is one, so that the answers don't
  depend on the time step. A laboratory that wants finer periods splits an event in two.
- **What is a fading curve?** Here it's the coefficients of a fanning Arrhenius fit, as laboratories
  publish them, and not a table of measured points.
- **Do grains bring tracks with them?** Here they don't. Sediment starts blank when it's laid down,
  and so does the first column when the history starts. Real sand can inherit tracks from its source,
  so the ages of sediments that never got hot are lower bounds.

## Rules that must always hold
1. A track never lengthens, and an erased one never returns.
2. Every track in a histogram belongs to exactly one bin and one formation period, and no detectable
   track is left out.
3. A sample is called reset only when none of its earlier tracks remain detectable.
4. The oldest period that a sample remembers has a detectable track, and no older period has one.
5. Tracks form at a steady rate, and only once the sample's rock exists.
6. Ages and lengths follow from heat conduction and my fading curves. A history that can't happen is
   refused, and never given an answer.

# Tracks in a cooling crystal

A library for C that predicts fission-track ages. You give it a rock column, a history of burial and
erosion, fading curves and samples. It conducts heat through the column, adds a generation of tracks
to each grain at each time step, and shortens the older ones. For each sample it returns apparent
ages, a histogram by length and formation period, the oldest period that it remembers, and whether it
was reset.

## Build it and run the demo

```sh
stet release fission.stet --lib c -o out
cc -O2 -iquote out hosts/c/borehole.c out/fission_rt.c out/libfission.a -pthread -lm -o out/borehole
out/borehole
```

The demo drills into a basin that was filled and then uplifted. Its output begins:

```text
  Depth   Peak       Age   Length  Reset in  Remembers
  300 m   80 C   62.7 Ma  13.9 um  -         sand basin, 68 Ma
 1100 m   98 C   71.4 Ma  12.2 um  -         sand basin, 89 Ma
 1900 m  113 C   71.5 Ma   9.8 um  -         old land, 160 Ma
 2700 m  128 C   23.2 Ma  12.6 um  uplift    uplift, 28 Ma
```

## Call it

Start from [hosts/c/borehole.c](hosts/c/borehole.c). out/fission.h describes each field and its range.

| Call | What it does |
|-|-|
| `fission_Model_new` | Checks a study and starts its history, or returns a problem |
| `fission_Model_run`, `fission_Model_step` | Go on to today, or by one time step |
| `fission_Model_read` | Returns what a laboratory would measure in a sample, at any step |
| `fission_Model_position`, `fission_Model_years_left` | Give a sample's depth and temperature, and the time, for plots |
| `fission_describe` | Puts a problem in words |
| `fission_drop_Model`, `fission_drop_Reading`, `fission_drop_Text` | Free what you were given |

- **Units.** Times are whole years, depths and thicknesses whole meters, track lengths nanometers and
  temperatures degrees Celsius. Apparent ages are in millions of years.
- **Periods.** Each event is one formation period, named by its index.
- **Curves** are fanning Arrhenius fits in the form of Laslett (1987) and Ketcham (1999). A fit to
  `(1/r - 1)^alpha`, as in Ketcham (2007), is the same form with `beta = -1`, `(c0 - 1) / alpha` for
  `c0` and `c1 / alpha` for `c1`. Set `kappa` to 1 if the fit has none.
- **Tracks are whole.** A grain with few tracks gives a coarse age. A higher rate gives a smoother
  one, and takes no longer once every step forms a track.
- **A number outside its range aborts the process.** For numbers that you haven't checked, also compile
  out/fission_try.c, and call `fission_try_Model_new(NULL, &study, &made)`. That returns a status, and
  `fission_stopped()` gives the reason. Every call has such a form.
- **Speed.** Time grows with the number of grains, and with the square of the number of steps. 200
  grains over 1,000 steps take about 3 seconds and 20 MB. Halve `step` and `cell` to see whether
  they're fine enough.

[NOTES.md](NOTES.md) has the model's other rules, and what it leaves out.

## What's proved

These hold for every call that returns.

- No step makes a track longer or brings an erased one back. A track that's detectable after a step is
  new, or was detectable before it and at least as long.
- A histogram counts each of the sample's detectable tracks once, in the bin of its length and the row
  of the period that it's marked with, and counts nothing else.
- If a sample is reported as reset in a period, no track that's marked with an earlier one is detectable.
- The oldest remembered period has a detectable track, and no older one has. A sample remembers nothing
  only if it has no detectable track.
- A grain has formed as many tracks as its rate times its age, to the nearest one.

## What's only tested

- Temperatures, against exact solutions for layers, radioactive rock, a warmed surface, burial and erosion.
- How far a track fades, against the published formulas.
- Ages, when a sample's rock is laid down, and that tracks are marked with the right period. Generated
  histories are compared with a plain model that follows each track by itself.
- Mean lengths, measured shares, the years that a sample remembers, and the refusal of impossible studies.
- That no study makes a call panic, and that a run ends. Indexes and arithmetic that aren't proved safe
  are checked at run time, as are the ranges of what C passes in.
- The C callers, by test/hosts.sh.

Nothing here has been compared with real samples or with another laboratory's program.

# Tracks in a cooling crystal

A library for C that predicts fission-track ages. You give it a rock column, a history of burial and
erosion, fading curves and samples. It conducts heat through the column, adds a generation of tracks
to each grain at each time step, and shortens the older ones. For each sample it returns apparent
ages, a histogram by length and formation period, the oldest period that it remembers, and when it was
last reset.

## Build it and run the demo

```sh
stet release fission.stet --lib c -o out
cc -O2 -iquote out hosts/c/borehole.c out/fission_rt.c out/libfission.a -pthread -lm -o out/borehole
out/borehole
```

The demo drills into a basin that was filled and then uplifted. Its output begins:

```text
  Depth   Peak       Age   Length  Reset in          Remembers
  300 m   80 C   62.7 Ma  13.9 um  -                 sand basin, 68 Ma
 1100 m   98 C   71.4 Ma  12.2 um  -                 sand basin, 89 Ma
 1900 m  113 C   71.5 Ma   9.8 um  -                 old land, 160 Ma
 2700 m  128 C   23.2 Ma  12.6 um  uplift, 28 Ma     uplift, 28 Ma
```

## Call it

Start from [hosts/c/borehole.c](hosts/c/borehole.c). out/fission.h describes each field and its range.

| Call | What it does |
|-|-|
| `fission_Model_new` | Checks a study and starts its history, or returns a problem |
| `fission_Model_run`, `fission_Model_step` | Go on to today, or by one time step |
| `fission_Model_read` | Returns what a laboratory would measure in a sample, at any step |
| `fission_Model_position`, `fission_Model_years_left` | Give a sample's depth and temperature, and the time, for plots |
| `fission_describe` | Puts a problem in words |
| `fission_drop_Model`, `fission_drop_Reading`, `fission_drop_Text` | Free what you were given |

- **Units.** Times are whole years, depths and thicknesses whole meters, track lengths nanometers and
  temperatures degrees Celsius. Apparent ages are in millions of years.
- **Periods.** Each event is one formation period, named by its index.
- **Resets.** A study's `reset_span`, from 1 year to 5 billion, says how quickly heat has to erase a
  new track to count as a reset. A reading's `reset` is the latest time step whose longest new track
  would be lost that quickly in every grain. It gives the step's event, and how long ago the step ended.
  So its time is only as fine as the steps: shorten `step` for a finer one.
- **Choosing the span.** Take the longest time that you'd still call one episode of heating. The demo
  uses 10 million years, within which apatite loses its tracks at about 110 C. A span of 1 million needs
  about 125 C, and one of 100 million about 97 C. With a span that's as long as the history, a sample
  that slowly loses its oldest tracks counts as reset too. Keep the span several steps long, since the
  fading in a later step counts only if that step ends within it. It changes nothing else in a reading.
- **Curves** are fanning Arrhenius fits in the form of Laslett (1987) and Ketcham (1999). A fit to
  `(1/r - 1)^alpha`, as in Ketcham (2007), is the same form with `beta = -1`, `(c0 - 1) / alpha` for
  `c0` and `c1 / alpha` for `c1`. Set `kappa` to 1 if the fit has none.
- **Tracks are whole.** A grain with few tracks gives a coarse age. A higher rate gives a smoother
  one, and takes no longer once every step forms a track. A grain's tracks are spread evenly over the
  fresh lengths, from the middle one on, so the order of that list makes no difference.
- **A number outside its range aborts the process.** For numbers that you haven't checked, also compile
  out/fission_try.c, and call `fission_try_Model_new(NULL, &study, &made)`. That returns a status, and
  `fission_stopped()` gives the reason. Every call has such a form.
- **Speed.** Time grows with the number of grains, and with the square of the number of steps. 200
  grains over 1,000 steps take about 3 seconds and 20 MB. A reading's time also grows with the number
  of fresh lengths, but a run's hardly does. The reset span costs a run nothing, since a reading looks
  for the reset in the sample's past temperatures, which take 32 bytes for each step. That's quick,
  unless the sample spent many steps losing its tracks just too slowly for the span. At worst, a
  reading's time then grows with the number of steps times the number in a span. With 200,000 steps, a
  tenth of a degree short of a reset, one took 2.5 seconds.
- **Accuracy.** Halve `step` and `cell` to see whether they're fine enough. That doesn't test the steps
  in and just after a sudden event, which are already shorter than `step`. In trials, the rock near a
  lava flow or a pulse of heat peaked up to 6% too cool, which moved ages by up to 5%. A thin flow that
  lasts a year can be 40% too cool 10 m down, since no step is shorter than a year.

[NOTES.md](NOTES.md) has the model's other rules, and what it leaves out.

## What's proved

These hold for every study and at every step.

- No step makes a track longer or brings an erased one back. A track that's detectable after a step is
  new, or was detectable before it and at least as long.
- A histogram counts each of the sample's detectable tracks once, in the bin of its length and the row
  of the period that formed it, and counts nothing else.
- If a sample is reported as reset, it had formed a track by the reported time, and no track from before
  that time is detectable, then or ever after. The time is the end of one of its steps, in the event
  that's named. Which step that is, and that there's one to report, is only tested.
- The oldest remembered period has a detectable track, and no older one has. The years remembered go
  back to a time within that period, and never to before the sample's rock was laid down. A sample
  remembers nothing only if it has no detectable track.
- Each grain has the rate and the mineral that the study gives it. It has formed as many tracks as its
  rate times the time since its rock was laid down, to the nearest one.
- A mineral's fresh lengths are put in one order, whatever order they're given in. No entry is lost or
  repeated, and the middle one is first. That takes Stet's own sorting on trust.
- A sample's rock is laid down in the first year from which the surface is never below it.
- A study is refused if it has no layers or no events, lasts over 5 billion years, erodes its whole
  column, or passes a limit on size in NOTES.md. So is one with a sample that's below the column, has no
  grains or names an unknown mineral. No other study is refused.
- No call panics if its numbers are in their ranges, and a run always reaches today. Running out of
  memory isn't covered.

The proofs stop at floating point. They say nothing about how hot a sample gets or how far a track
fades, so they'd also hold if tracks never faded, or were all erased at once.

**fission.h lists one proved claim as "not proved".** That's the one on `fission_Model`, that no method
lengthens a track. Stet's header says that of every claim of the form `every pub method`, though
`stet prove --list-claims` shows this one as proved. It stays because it covers any method that's added
later. `fission_Model_step` and `fission_Model_run`, the only calls that change a model, each repeat it,
and the header lists it as proved there. That's the header from `stet release`. One from `stet build`
lists every claim as not proved, since a build runs no proofs.

## What's only tested

- Temperatures, and that the study's layers, rocks and boundaries are the ones that they come from.
  They're compared with exact solutions for layers, radioactive rock, a change at either end, burial,
  erosion and a sudden sheet of hot or cold rock.
- How far a track fades, against the published formulas.
- That new tracks take the ordered fresh lengths in turn, that 20 or more are within 0.15 of the list's
  shares, and that whole readings are identical for any order of the list.
- That the reported reset is the latest step whose new track is erased within the span, however the
  events are divided and whatever the grains' rates, and that the span changes nothing else.
- Ages, mean lengths, measured shares, depths and the exact years remembered.
- That steps shorten for fast motion and sudden events as NOTES.md says, and that cells have the study's
  size.
- Which problem a refusal names, and its words.
- The C callers, by test/hosts.sh.

Generated studies with several rocks, boundaries, minerals and grains are also compared at every step
with a plain model, in tests/. It conducts heat on its own grid and follows each track by itself. Every
part of a reading has to lie between its answers for a tenth of a degree warmer and cooler. It takes the
same time steps as the library, so the error that those cause shows only against the exact solutions,
and where a short event is compared with the same one in 200 parts.

Nothing here has been compared with real samples or with another laboratory's program.

## What's checked at run time

The ranges of the numbers that C passes in, on every call.

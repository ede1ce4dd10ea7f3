// When heat last reset a sample. That's judged by a trial track, which forms in some step with a
// mineral's longest fresh length. Trial tracks are only followed when a sample is read, so that a
// run doesn't have to fade one for every step.

import ./mineral { Kinetics }
import ./specimen { Specimen, Step, are_in_order }
import ./stated
import ./tracks { Tracks, detectable_tracks, no_track_lengthens_or_returns }
import ./units { Span, Years }

// A time step that reset a sample.
pub data Reset {
  // The index of the event that the step belongs to.
  period: Size,

  // How many years before the reading the step ended.
  years: Years,
}

// **Reset.** Whether the sample had formed a track by the end of this step, and all of its
// detectable tracks are from later.
pub spec fn Reset.is_of(self, specimen: Specimen) -> Bool {
  end = specimen.age - @years
  (any step in specimen.steps { step.period == @period and step.end == end })
    and (any crystal in specimen.crystals {
      crystal.rate * (crystal.source_years + end) >= stated.half_a_track
    })
    and every tracks in specimen.detectable_tracks() { tracks.formed_at >= end }
}

// Returns the latest step that reset a sample, given its oldest detectable tracks.
pub fn last_reset(specimen: Specimen, oldest: Tracks?, span: Span) -> Reset? {
  proved require every tracks in specimen.detectable_tracks() {
    oldest is some(first) and first.formed_at <= tracks.formed_at
  }

  claim if result is some(reset) { reset.is_of(specimen) }

  // Only the steps from the sample's first track until its oldest detectable one can have reset it.
  // An inherited track is older than every step, so it leaves none.
  earliest =
    specimen.crystals.min_by(crystal => crystal.first_track_at()) else panic("a sample has a grain")
  steps = specimen.steps[count_until(specimen.steps, earliest.first_track_at() - 1)..]
  var left = count_until(steps, oldest?.formed_at else specimen.age)

  while left > 0 {
    step = steps[left - 1]
    trial = steps[left - 1..count_until(steps, step.end + span)]
    keeper = specimen.crystals.first_where(crystal => outlasts(crystal.kinetics, trial))
      else return Reset { period: step.period, years: specimen.age - step.end }
    left = skip_back(keeper.kinetics, steps, left - 1, span)
  }

  none
}

// Returns how many steps have ended by an age.
fn count_until(steps: [Step], age: Int) -> Size {
  proved require are_in_order(steps)

  claim result <= steps.size and every i, step in steps { (i < result) == (step.end <= age) }

  steps.partition_point(step => step.end <= age)
}

// Whether a trial track from the first of some steps is still detectable after the last.
fn outlasts(kinetics: Kinetics, steps: [Step]) -> Bool {
  proved require steps.size > 0

  annealing = kinetics.annealing
  var fade = annealing.first_fade(annealing.exposure(steps[0].celsius, steps[0].years() / 2.0))
  var done = 1
  while kinetics.is_longest_detectable(fade) {
    step = steps.get(done) else return true
    fade = annealing.fade_further(fade, annealing.exposure(step.celsius, step.years()))
    done += 1
  }

  false
}

// Goes back from the first `count` steps past those whose trial tracks outlast the span in one
// mineral, and returns how many are left.
fn skip_back(kinetics: Kinetics, steps: [Step], count: Size, span: Span) -> Size {
  proved require are_in_order(steps) and count <= steps.size

  claim result <= count

  // An older trial track is never longer than a younger one. So if the first one of a stretch of
  // steps outlasts the span of the last, all of the stretch's outlast their own.
  var left = count, stretch = 1
  while left > 0 and stretch > 0 {
    from = max(0, left - stretch)
    if outlasts(kinetics, steps[from..count_until(steps, steps[left - 1].end + span)]) {
      (left, stretch) = (from, 2 * (left - from))
    } else {
      stretch = (left - from) / 2
    }
  }

  left
}

// **A reset lasts.** No track from before it is ever detectable again.
pub proof fn a_reset_lasts(reset: Reset, before: Specimen, after: Specimen) {
  require reset.is_of(before) and after.has_only_faded_since(before)

  claim every tracks in after.detectable_tracks() { tracks.formed_at >= before.age - reset.years }

  prove every i, crystal in after.crystals {
    every tracks in detectable_tracks(crystal) { tracks.formed_at >= before.age - reset.years }
  } by {
    prove before.crystals[i].age == before.age
    prove every was in detectable_tracks(before.crystals[i]) {
      was.formed_at >= before.age - reset.years
    }

    no_track_lengthens_or_returns(before.crystals[i], crystal)
  }
}

// One rock sample: when its grains start to record, and what they've been through.

import ./crystal { Crystal }
import ./history { Period, is_deposit }
import ./stated
import ./tracks { Tracks, count_of, detectable_tracks }
import ./units { Height, Years, max_grains, max_years }

// A time step as one sample spent it. `start` and `end` are the sample's ages.
pub data Step { period: Size, start: Years, end: Years, celsius: F64 }

pub fn Step.years(self) -> F64 { F64(@end - @start) }

pub spec fn are_in_order(steps: [Step]) -> Bool {
  every j in 0..steps.size {
    every i in 0..j { steps[i].end < steps[j].end }
  }
}

pub type Specimen {
  pub readonly height: Height,

  // When its rock is laid down, in years since the history began.
  pub readonly deposit: Years,

  // How many years it has spent since then. This isn't the apparent age that a reading gives.
  pub readonly age: Years = 0,
  pub readonly crystals: List<Crystal>,

  // Its steps since it was laid down, oldest first.
  pub readonly steps: List<Step> = [],
}
  claim 1 <= @crystals.size <= max_grains

  // Its grains have come to the end of their sources, and keep time with it.
  claim every crystal in @crystals { crystal.age == @age }

  // The steps are in order, and none is in the sample's future.
  claim are_in_order(@steps) and every step in @steps { step.end <= @age }

pub fn Specimen.new(height: Height, deposit: Years, take crystals: List<Crystal>) -> Specimen {
  require 1 <= crystals.size <= max_grains
  proved require every crystal in crystals { crystal.age == 0 }

  Specimen { height, deposit, crystals }
}

pub spec fn Specimen.has_only_faded_since(self, before: Specimen) -> Bool {
  @height == before.height
    and @deposit == before.deposit
    and @crystals.size == before.crystals.size
    and every i, was in before.crystals { @crystals[i].has_only_faded_since(was) }
}

// Whether the sample has been through a history until `time`. The sources' stages are the periods
// after the history's, up to `period_count`.
pub spec fn Specimen.has_lived(self, periods: [Period], period_count: Int, time: Int) -> Bool {
  is_deposit(periods, @height, @deposit)
    and @age == max(0, time - @deposit)
    and every crystal in @crystals {
      crystal.source_years + periods[periods.size - 1].end <= stated.most_years
        and every generation in crystal.generations {
          if generation.formed_at < 0 {
            periods.size <= generation.period < period_count
          } else {
            generation.period < periods.size
              and periods[generation.period].start <= @deposit + generation.formed_at
              and @deposit + generation.formed_at < periods[generation.period].end
          }
        }
    }
    and every step in @steps {
      step.period < periods.size
        and periods[step.period].start < @deposit + step.end <= periods[step.period].end
    }
}

// Holds the sample at one temperature until `time`, as a step of `period`. Nothing happens to it
// before it's laid down.
pub fn Specimen.hold_until(edit self, time: Years, celsius: F64, period: Size) {
  proved require every crystal in @crystals {
    time <= @deposit or crystal.age < time - @deposit <= max_years - crystal.source_years
  }

  claim @has_only_faded_since(old self)
  claim if time <= @deposit { identical(self, old self) }
  claim if time > @deposit { @age == time - @deposit }

  // The step is added to the sample's past.
  claim if time > @deposit {
    step = Step { period, start: old @age, end: time - @deposit, celsius }
    identical(@steps, old @steps + [step])
  }

  // New tracks are marked with the period.
  claim every i, was in old @crystals {
    every at in was.generations.size..@crystals[i].generations.size {
      generation = @crystals[i].generations[at]
      generation.period == period and generation.formed_at == was.age
    }
  }

  if time <= @deposit { return }
  age = time - @deposit
  @steps.push(Step { period, start: @age, end: age, celsius })
  for edit crystal in @crystals { crystal.grow_to(age, celsius, period) }
  @age = age
}

pub spec fn Specimen.detectable_tracks(self) -> [Tracks] { detectable_among(@crystals) }

// The detectable tracks of some grains.
pub spec fn detectable_among(crystals: [Crystal]) -> [Tracks] {
  // They're each grain's tracks, once, and no others.
  claim every tracks in result {
    any crystal in crystals { detectable_tracks(crystal).has(tracks) }
  }

  claim every crystal in crystals {
    every tracks in detectable_tracks(crystal) { result.has(tracks) }
  }

  claim count_of(result) == crystals.sum(crystal => count_of(detectable_tracks(crystal)))

  // They can be counted in 64 bits.
  claim count_of(result) <= stated.most_tracks_in_a_grain * crystals.size

  last = crystals.last() else return []
  detectable_among(crystals[..crystals.size - 1]) + detectable_tracks(last)
}

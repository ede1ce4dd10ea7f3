// How one grain's tracks form and shorten.

import ./fading { Annealing, Exposure, Fade }
import ./mineral { Kinetics }
import ./stated
import ./units { Age, TracksPerMyr, Years, max_years, years_per_myr }

// The tracks of one time step. A grain's tracks are numbered as they form, and these are the
// `count` that start at `first`. `formed_at` is the sample's age when the step began.
pub data Generation { period: Size, formed_at: Age, first: Size, count: Size, fade: Fade }

// A grain keeps time by its sample's age, so that tracks from different sources can be compared.
pub type Crystal {
  pub readonly kinetics: Frozen<Kinetics>,
  pub readonly rate: TracksPerMyr,

  // How long it records before its rock is laid down.
  pub readonly source_years: Years,
  pub readonly age: Age,
  pub readonly generations: List<Generation> = [],
}
  claim 0 <= @source_years + @age <= max_years

  // **Steady rate.** The generations add up to the rate times the grain's whole life, to the
  // nearest track.
  claim -stated.half_a_track
    < @generations.sum(each => each.count) * stated.one_track - @rate * (@source_years + @age)
    <= stated.half_a_track

  // No track is from the grain's future, so a track that forms later can't be taken for an old one.
  claim every generation in @generations { -@source_years <= generation.formed_at < @age }

// Makes a blank grain, some years before its rock is laid down.
pub fn Crystal.new(
  take kinetics: Frozen<Kinetics>,
  rate: TracksPerMyr,
  source_years: Years = 0,
) -> Crystal {
  Crystal { kinetics, rate, source_years, age: -source_years }
}

// **No track lengthens.** Each generation that the grain had is still there, with the same tracks,
// and has kept no more of their length.
pub spec fn Crystal.has_only_faded_since(self, before: Crystal) -> Bool {
  identical(@kinetics, before.kinetics)
    and @rate == before.rate
    and @source_years == before.source_years
    and @age >= before.age
    and @generations.size >= before.generations.size
    and every i, was in before.generations { has_only_faded(was, @generations[i]) }
    and every i in before.generations.size..@generations.size {
      @generations[i].formed_at >= before.age
    }
}

pub spec fn has_only_faded(was: Generation, now: Generation) -> Bool {
  now.period == was.period
    and now.formed_at == was.formed_at
    and now.first == was.first
    and now.count == was.count
    and now.fade.retained <= was.fade.retained
}

// Holds the grain at one temperature until it reaches a new age. Its tracks shorten, and it gains a
// generation that belongs to `period`.
pub fn Crystal.grow_to(edit self, age: Age, celsius: F64, period: Size) {
  require @age < age <= max_years - @source_years

  claim @has_only_faded_since(old self)
  claim @age == age and @rate == old @rate
  claim every i in (old @generations).size..@generations.size {
    @generations[i].period == period and @generations[i].formed_at == old @age
  }

  annealing = @kinetics.annealing
  years = F64(age - @age)
  fade_all(edit @generations, annealing, annealing.exposure(celsius, years))

  first = tracks_formed(@rate, @source_years + @age)
  count = tracks_formed(@rate, @source_years + age) - first
  if count > 0 {
    // New tracks form throughout the step, so on average they see half of it.
    fade = annealing.first_fade(annealing.exposure(celsius, years / 2.0))
    @generations.push(Generation { period, formed_at: @age, first, count, fade })
  }

  @age = age
}

fn fade_all(edit generations: [Generation], annealing: Annealing, exposure: Exposure) {
  claim every i, was in old generations { has_only_faded(was, generations[i]) }
  claim generations.sum(each => each.count) == (old generations).sum(each => each.count)

  for edit generation in generations {
    generation.fade = annealing.fade_further(generation.fade, exposure)
  }
}

// Rounding the total, and not each step's share, keeps short steps from losing tracks.
fn tracks_formed(rate: TracksPerMyr, years: Years) -> Size {
  (rate * years + years_per_myr / 2) / years_per_myr
}

// Returns the age at which the grain forms its first track.
pub fn Crystal.first_track_at(self) -> Age {
  claim every age: Int {
    (age >= result) == (@rate * (@source_years + age) >= stated.half_a_track)
  }

  (years_per_myr / 2).ceil_div(@rate) - @source_years
}

// Returns how many fresh lengths the grain's tracks take turns at.
pub fn Crystal.turns(self) -> Size { @kinetics.mineral.fresh_lengths.size }

// The tracks in one grain: how they form, how they shorten, and which of them can still be seen.

import ./dealing { deal }
import ./fading { Annealing, Curve, Exposure, Fade, whole }
import ./units { Age, Length, Nanometers, TracksPerMyr, Years, max_years, years_per_myr }

pub type FreshLengths = List<Nanometers> where it.size > 0

pub data Mineral {
  curve: Curve,

  // A grain's new tracks use each of these once before they use any again, so repeat a length to
  // make it more common. Their order makes no difference.
  fresh_lengths: FreshLengths,

  // A track that's shorter than this can't be seen, and counts as erased.
  detection_limit: Nanometers,

  // The mean track length in the laboratory's age standard. A grain whose tracks are all this long
  // gives its true age.
  standard_length: Nanometers,
}

// A mineral that's ready for all of its grains to share. Its fresh lengths are in the order that
// tracks take them, and `longest` is the longest of them.
pub data Kinetics { mineral: Mineral, annealing: Annealing, longest: Nanometers }

pub spec fn Kinetics.is_of(self, mineral: Mineral) -> Bool {
  identical(@mineral, Mineral { ..mineral, fresh_lengths: deal(mineral.fresh_lengths) })
    and is_permutation(@mineral.fresh_lengths, mineral.fresh_lengths)
    and identical(@annealing.curve, mineral.curve)
    and mineral.fresh_lengths.max() == @longest
}

pub fn Kinetics.new(mineral: Mineral) -> Kinetics {
  claim result.is_of(mineral)

  Kinetics {
    mineral: Mineral { ..mineral, fresh_lengths: deal(mineral.fresh_lengths) },
    annealing: Annealing.new(mineral.curve),
    longest: mineral.fresh_lengths.max() else panic("a mineral has a fresh length"),
  }
}

// Whether a track of the longest fresh length can be seen, once it has faded so far.
pub fn Kinetics.shows_longest(self, fade: Fade) -> Bool {
  @longest * fade.retained / whole >= @mineral.detection_limit
}

// Whether its longest track outlasts a year at 0 degrees. One that doesn't has been mistyped, and
// would make any rock look as if it had just been reset.
pub fn Kinetics.keeps_a_cold_track(self) -> Bool {
  @shows_longest(@annealing.first_fade(@annealing.exposure(celsius: 0.0, years: 1.0)))
}

// The tracks of one time step. A grain's tracks are numbered as they form, and these are the
// `count` that start at `first`. `formed_at` is the sample's age when the step began.
pub data Generation { period: Size, formed_at: Age, first: Size, count: Size, fade: Fade }

// The tracks of one generation that have the same length, in nanometers.
pub data Tracks { period: Size, formed_at: Age, length: Length, count: Size }

pub spec fn count_of(all: [Tracks]) -> Int { all.sum(tracks => tracks.count) }

// Whether they formed in the grain's source.
pub fn Tracks.is_inherited(self) -> Bool { @formed_at < 0 }

// A longer track is likelier to cross a polished surface or be reached by the etchant, so each
// measurement weighs a track by its length.
pub fn Tracks.weight(self) -> F64 { F64(@count) * F64(@length) }

// A grain keeps time by its sample's age, so that tracks from different sources can be compared.
pub type Crystal {
  pub readonly kinetics: Frozen<Kinetics>,
  pub readonly rate: TracksPerMyr,

  // How long it records before its rock is laid down.
  pub readonly source_years: Years,
  pub readonly age: Age,
  pub readonly generations: List<Generation> = [],
}
  claim 0 <= @source_years + @age <= max_years

  // **Steady rate.** The generations add up to the rate times the grain's whole life, to the
  // nearest track.
  claim -500_000
    < @generations.sum(each => each.count) * 1_000_000 - @rate * (@source_years + @age)
    <= 500_000

  // No track is from the grain's future, so a track that forms later can't be taken for an old one.
  claim every generation in @generations { -@source_years <= generation.formed_at < @age }

// Makes a blank grain, some years before its rock is laid down.
pub fn Crystal.new(
  take kinetics: Frozen<Kinetics>,
  rate: TracksPerMyr,
  source_years: Years = 0,
) -> Crystal {
  Crystal { kinetics, rate, source_years, age: -source_years }
}

// **No track lengthens.** Each generation that the grain had is still there, with the same tracks,
// and has kept no more of their length.
pub spec fn Crystal.has_only_faded_since(self, before: Crystal) -> Bool {
  identical(@kinetics, before.kinetics)
    and @rate == before.rate
    and @source_years == before.source_years
    and @age >= before.age
    and @generations.size >= before.generations.size
    and every i, was in before.generations { has_only_faded(was, @generations[i]) }
    and every i in before.generations.size..@generations.size {
      @generations[i].formed_at >= before.age
    }
}

pub spec fn has_only_faded(was: Generation, now: Generation) -> Bool {
  now.period == was.period
    and now.formed_at == was.formed_at
    and now.first == was.first
    and now.count == was.count
    and now.fade.retained <= was.fade.retained
}

// Holds the grain at one temperature until it reaches a new age. Its tracks shorten, and it gains a
// generation that belongs to `period`.
pub fn Crystal.grow_to(edit self, age: Age, celsius: F64, period: Size) {
  require @age < age <= max_years - @source_years

  claim @has_only_faded_since(old self)
  claim @age == age and @rate == old @rate
  claim every i in (old @generations).size..@generations.size {
    @generations[i].period == period and @generations[i].formed_at == old @age
  }

  annealing = @kinetics.annealing
  years = F64(age - @age)
  fade_all(edit @generations, annealing, annealing.exposure(celsius, years))

  first = tracks_formed(@rate, @source_years + @age)
  count = tracks_formed(@rate, @source_years + age) - first
  if count > 0 {
    // New tracks form throughout the step, so on average they see half of it.
    fade = annealing.first_fade(annealing.exposure(celsius, years / 2.0))
    @generations.push(Generation { period, formed_at: @age, first, count, fade })
  }

  @age = age
}

fn fade_all(edit generations: [Generation], annealing: Annealing, exposure: Exposure) {
  claim every i, was in old generations { has_only_faded(was, generations[i]) }
  claim generations.sum(each => each.count) == (old generations).sum(each => each.count)

  for edit generation in generations {
    generation.fade = annealing.fade_further(generation.fade, exposure)
  }
}

// Rounding the total, and not each step's share, keeps short steps from losing tracks.
fn tracks_formed(rate: TracksPerMyr, years: Years) -> Size {
  (rate * years + years_per_myr / 2) / years_per_myr
}

// Returns the age at which the grain forms its first track.
pub fn Crystal.first_track_at(self) -> Age {
  claim every age: Int {
    (age >= result) == (@rate * (@source_years + age) >= 500_000)
  }

  (years_per_myr / 2).ceil_div(@rate) - @source_years
}

// Counts the first `formed` tracks that are of one kind, by dealing the kinds out in turn.
spec fn numbered_of_kind(formed: Int, kinds: Int, kind: Int) -> Int {
  claim if formed >= 0 and 0 <= kind < kinds { result == (formed + kinds - 1 - kind) / kinds }

  if formed <= 0 or kinds <= 0 { return 0 }
  numbered_of_kind(formed - 1, kinds, kind) + Int((formed - 1) % kinds == kind)
}

// Returns a generation's tracks that began with the fresh length at index `kind`.
pub fn tracks_of_kind(generation: Generation, fresh_lengths: [Nanometers], kind: Size) -> Tracks {
  require kind < fresh_lengths.size

  claim result.period == generation.period and result.formed_at == generation.formed_at
  claim result.length == fresh_lengths[kind] * generation.fade.retained / 1000
  claim result.count
    == numbered_of_kind(generation.first + generation.count, fresh_lengths.size, kind)
      - numbered_of_kind(generation.first, fresh_lengths.size, kind)

  // Track n is of kind n % kinds, so (n + later_kinds) / kinds of the tracks before it are of this
  // one.
  kinds = fresh_lengths.size
  later_kinds = kinds - 1 - kind
  end = generation.first + generation.count
  Tracks {
    period: generation.period,
    formed_at: generation.formed_at,
    length: fresh_lengths[kind] * generation.fade.retained / whole,
    count: (end + later_kinds) / kinds - (generation.first + later_kinds) / kinds,
  }
}

// Returns how many fresh lengths the grain's mineral has.
pub fn Crystal.kinds(self) -> Size { @kinetics.mineral.fresh_lengths.size }

// Returns a generation's tracks of one kind, if it has any and they're long enough to see.
pub fn Crystal.detectable(self, generation: Generation, kind: Size) -> Tracks? {
  require kind < @kinds()

  mineral = @kinetics.mineral
  tracks = tracks_of_kind(generation, mineral.fresh_lengths, kind)
  if tracks.count > 0 and tracks.length >= mineral.detection_limit { tracks } else { none }
}

// A generation's detectable tracks of the first few kinds.
pub spec fn Crystal.seen_in(self, generation: Generation, few: Int) -> [Tracks] {
  claim every tracks in result {
    any kind in 0..min(few, @kinds()) { @detectable(generation, kind) == tracks }
  }

  claim if few <= @kinds() {
    every kind in 0..few {
      if @detectable(generation, kind) is some(tracks) { result.has(tracks) }
    }
  }

  if not 0 < few <= @kinds() { return [] }
  earlier = @seen_in(generation, few - 1)
  if @detectable(generation, few - 1) is some(last) { earlier + [last] } else { earlier }
}

// The detectable tracks of the first few generations.
pub spec fn Crystal.seen_before(self, few: Int) -> [Tracks] {
  spec done = @generations[..few.clamp(0, @generations.size)]

  claim if few <= @generations.size {
    count_of(result) == done.sum(each => count_of(@seen_in(each, @kinds())))
      and count_of(result) <= done.sum(each => each.count)
  }

  claim every tracks in result {
    any generation in done { @seen_in(generation, @kinds()).has(tracks) }
  }

  claim if few <= @generations.size {
    every generation in done {
      every tracks in @seen_in(generation, @kinds()) { result.has(tracks) }
    }
  }

  if not 0 < few <= @generations.size { return [] }
  proof seen_fit_generation(self, @generations[few - 1], @kinds())

  @seen_before(few - 1) + @seen_in(@generations[few - 1], @kinds())
}

// Going through the tracks never finds more than the highest rate forms in the longest time.
pub proof fn seen_can_be_counted(crystal: Crystal, at: Int, few: Int) {
  require 0 <= at < crystal.generations.size and 0 <= few <= crystal.kinds()

  claim count_of(crystal.seen_before(at)) + count_of(crystal.seen_in(crystal.generations[at], few))
    <= 5_000_000_000_000

  seen_fit_generation(crystal, crystal.generations[at], few)
}

// Counts the first `formed` tracks that are of the first few kinds.
spec fn numbered_below(formed: Int, kinds: Int, few: Int) -> Int {
  claim if formed >= 0 and 0 < kinds == few { result == formed }
  claim if few == 0 { result == 0 }

  if formed <= 0 or kinds <= 0 { return 0 }
  numbered_below(formed - 1, kinds, few) + Int((formed - 1) % kinds < few)
}

proof fn one_more_kind(formed: Int, kinds: Int, kind: Int) {
  claim numbered_below(formed, kinds, kind + 1)
    == numbered_below(formed, kinds, kind) + numbered_of_kind(formed, kinds, kind)

  if formed > 0 { one_more_kind(formed - 1, kinds, kind) }
}

// Each of a generation's tracks is of one kind, so no more can be seen than were formed.
proof fn seen_were_formed(crystal: Crystal, generation: Generation, few: Int) {
  spec kinds = crystal.kinetics.mineral.fresh_lengths.size
  spec end = generation.first + generation.count

  require 0 <= few <= kinds

  claim count_of(crystal.seen_in(generation, few))
    <= numbered_below(end, kinds, few) - numbered_below(generation.first, kinds, few)

  if few > 0 {
    seen_were_formed(crystal, generation, few - 1)
    one_more_kind(end, kinds, few - 1)
    one_more_kind(generation.first, kinds, few - 1)
  }
}

proof fn seen_fit_generation(crystal: Crystal, generation: Generation, few: Int) {
  require 0 <= few <= crystal.kinds()

  claim count_of(crystal.seen_in(generation, few)) <= generation.count
  decreases crystal.kinds() - few

  if few < crystal.kinds() {
    seen_fit_generation(crystal, generation, few + 1)
  } else {
    seen_were_formed(crystal, generation, few)
  }
}

// The tracks that a microscope would show, oldest first. Only claims may list them all, since there
// can be an entry for each step and each fresh length.
pub spec fn Crystal.detectable_tracks(self) -> [Tracks] {
  spec fresh = @kinetics.mineral.fresh_lengths
  spec limit = @kinetics.mineral.detection_limit

  // Only the grain's own detectable tracks are listed.
  claim every tracks in result {
    tracks.count > 0 and tracks.length >= limit and any generation in @generations {
      any kind in 0..fresh.size { tracks == tracks_of_kind(generation, fresh, kind) }
    }
  }

  // All of them are.
  claim every generation in @generations {
    every kind in 0..fresh.size {
      tracks = tracks_of_kind(generation, fresh, kind)
      if tracks.count > 0 and tracks.length >= limit { result.has(tracks) }
    }
  }

  // None is listed twice.
  claim count_of(result) == @generations.sum(each => count_of(@seen_in(each, fresh.size)))

  // No more are listed than were formed, which is at most the highest rate for the longest time.
  claim count_of(result) <= @generations.sum(each => each.count)
  claim count_of(result) <= 5_000_000_000_000

  @seen_before(@generations.size)
}

// **No track lengthens or returns,** as a microscope sees it. Whatever is detectable now is either
// new, or was detectable before and at least as long.
pub proof fn no_track_lengthens_or_returns(before: Crystal, after: Crystal) {
  require after.has_only_faded_since(before)

  claim every now in after.detectable_tracks() {
    now.formed_at >= before.age or any was in before.detectable_tracks() {
      was.period == now.period
        and was.formed_at == now.formed_at
        and was.count == now.count
        and was.length >= now.length
    }
  }
}

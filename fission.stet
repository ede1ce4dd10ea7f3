// Predicts the fission-track ages and track lengths of rock samples that are buried and uplifted.
// Build a Model from a Study, run it, and read each sample.

// A panic would abort a C caller, so each index, sum and `require` has to be proved.
must not panic

import ./src/column { Column, Layer }
import ./src/crystal { Crystal }
import ./src/heating { advance, celsius_in_step }
import ./src/histogram { Binning, Bins }
import ./src/history { Event, Period, Resolution, lay_out, time_of_deposit }
import ./src/history { can_happen, is_history, is_history_of, is_moment, surface_after }
import ./src/mineral { Kinetics, Mineral }
import ./src/problem { Problem }
import ./src/reading { Memory, Reading, measure, measure_nothing }
import ./src/reset { Reset }
import ./src/source { Origin, Source, lay_out_sources, stage_count }
import ./src/specimen { Specimen }
import ./src/stated
import ./src/tracks { Tracks, detectable_tracks }
import ./src/units {
  Height, Nanometers, Span, TracksPerMyr, Years, max_grains, millimeters_per_meter,
}

// `mineral` is an index into the study's minerals. `rate` is how many tracks form in a million
// years. `source` is an index into the study's sources, or none for a grain that starts blank.
pub data Grain { mineral: Size, rate: TracksPerMyr, source: Size? = none }

pub type Depth = Int where 0 <= it <= 1_000_000_000

// `depth` is where the sample is collected, in meters, when the history is over.
pub data Sample { depth: Depth, grains: List<Grain> }

pub data Study {
  // The column when the history begins, from the top down.
  layers: List<Layer>,

  // The history, oldest event first. The last one ends today.
  events: List<Event>,
  minerals: List<Mineral>,
  samples: List<Sample>,
  resolution: Resolution,

  // How quickly heat has to erase a new track to count as a reset, in years. A time step resets a
  // sample if, in every grain, a track that formed in it with the longest fresh length would be
  // undetectable within this long of its end.
  reset_span: Span,

  // Where grains were before their rock was laid down. As periods, the first source's stages follow
  // the events, then the second's, and so on.
  sources: List<Source> = [],
}

spec fn Study.first_surface(self) -> Int {
  stated.millimeters(@layers.sum(layer => layer.thickness))
}

spec fn Study.height_of(self, sample: Sample) -> Int {
  surface_after(@events, @first_surface()) - stated.millimeters(sample.depth)
}

// Whether the history can happen after each source, each mineral can keep a track, and each sample
// is in the column and has grains of known minerals and sources.
spec fn Study.is_possible(self) -> Bool {
  @layers.size > 0
    and @first_surface() <= stated.thickest_column
    and can_happen(@events, @first_surface())
    and (every source in @sources { source.can_precede(@events.sum(event => event.duration)) })
    and (every mineral in @minerals { Kinetics.new(mineral).keeps_a_cold_track() })
    and every sample in @samples { @can_have(sample) }
}

spec fn Study.can_have(self, sample: Sample) -> Bool {
  @height_of(sample) >= 0
    and 1 <= sample.grains.size <= stated.most_grains
    and every grain in sample.grains {
      grain.mineral < @minerals.size and if grain.source is some(index) { index < @sources.size }
    }
}

// Whether a period is the stage of a grain's own source that it was in at some age.
spec fn Study.was_in_stage(self, grain: Grain, period: Int, age: Int) -> Bool {
  grain.source is some(source)
    and source < @sources.size
    and @sources[source].was_in(period - @events.size - stage_count(@sources[..source]), age)
}

// Whether a crystal has been through a grain's source and no further, at the grain's rate.
spec fn Study.has_grown(self, grain: Grain, crystal: Crystal) -> Bool {
  crystal.rate == grain.rate
    and crystal.age == 0
    and match grain.source {
      none => crystal.source_years == 0
      some(source) => source < @sources.size and crystal.source_years == @sources[source].years()
    }
    and every generation in crystal.generations {
      @was_in_stage(grain, generation.period, generation.formed_at)
    }
}

// Whether a specimen is at a sample's depth, and has each of its grains, in order.
spec fn Study.describes(self, sample: Sample, specimen: Specimen) -> Bool {
  specimen.height == @height_of(sample)
    and specimen.crystals.size == sample.grains.size
    and every i, grain in sample.grains {
      @has_grown(grain, specimen.crystals[i])
        and grain.mineral < @minerals.size
        and specimen.crystals[i].kinetics.is_of(@minerals[grain.mineral])
    }
}

// Where a sample is at one moment, in meters below the surface, and how hot.
pub data Position { depth: F64, celsius: F64 }

// A study, at some moment of its history.
pub type Model {
  periods: List<Period>,

  // How many formation periods there are, counting the sources' stages.
  period_count: Size,
  resolution: Resolution,
  reset_span: Span,
  column: Column,
  specimens: List<Specimen>,

  // How many periods are over, and how many years.
  periods_done: Size = 0,
  time: Years = 0,
  last_step: Span,
}
  // The model is in the period that its time falls in, and the surface is where that period has it.
  claim is_history(@periods) and is_moment(@periods, @periods_done, @time, @column.surface)

  claim @periods.size <= @period_count

  // Each grain has recorded since its rock was laid down, and marked its tracks with their period.
  claim every specimen in @specimens { specimen.has_lived(@periods, @period_count, @time) }

  // No track lengthens, whatever is called. Stet's header lists any claim of this form as not
  // proved, even when it is, so `step` and `run` each repeat it.
  claim every pub method { @has_only_faded_since(old self) }

spec fn Model.has_only_faded_since(self, before: Model) -> Bool {
  identical(@periods, before.periods)
    and @period_count == before.period_count
    and @resolution == before.resolution
    and @reset_span == before.reset_span
    and @specimens.size == before.specimens.size
    and every i, was in before.specimens { @specimens[i].has_only_faded_since(was) }
}

spec fn Model.today(self) -> Int { @periods[@periods.size - 1].end }

spec fn Model.is_start_of(self, study: Study) -> Bool {
  @time == 0
    and is_history_of(@periods, study.events, study.first_surface())
    and @period_count == study.events.size + stage_count(study.sources)
    and @resolution == study.resolution
    and @reset_span == study.reset_span
    and @specimens.size == study.samples.size
    and every i, sample in study.samples { study.describes(sample, @specimens[i]) }
}

// Takes each grain through its source, and starts a study's history with the column in balance with
// the first event's boundary. The model keeps nothing that the study points to.
export fn Model.new(study: Study) -> Model fails Problem {
  // A study is refused if it's impossible, and only then.
  claim succeeds == study.is_possible()

  // The model has the study's events, resolution, reset span, sources, samples and grains.
  claim if succeeds { result.is_start_of(study) }

  if study.layers.is_empty() { fail :no_layers }
  var surface: Height = 0
  for at, layer in study.layers {
    invariant surface == stated.millimeters(study.layers[..at].sum(each => each.thickness))

    surface = Height.of(surface + layer.thickness * millimeters_per_meter) else fail :too_thick
  }

  periods = lay_out(study.events, surface)
  last = periods[periods.size - 1]
  (origins, period_count) = lay_out_sources(study.sources, periods.size, last.end)

  // A source can take a long time, so every sample is checked before any grain goes through one.
  for index, sample in study.samples {
    if sample.depth * millimeters_per_meter > last.last_surface { fail :below_column(index) }
    if sample.grains.is_empty() { fail :no_grains(index) }
    if sample.grains.size > max_grains { fail :too_many_grains(index) }
    if sample.grains.any(grain => grain.mineral >= study.minerals.size) {
      fail :unknown_mineral(index)
    }

    if sample.grains.any(grain => grain.source is some(source) and source >= origins.size) {
      fail :unknown_source(index)
    }
  }

  kinetics = study.minerals.map(mineral => Frozen.of(Kinetics.new(mineral)))
  if kinetics.find_where(each => not each.keeps_a_cold_track()) is some(index) {
    fail :keeps_no_track(index)
  }

  var specimens = List<Specimen>()
  for index, sample in study.samples {
    invariant specimens.size == index
    invariant every i in 0..index { study.describes(study.samples[i], specimens[i]) }

    height: Height = last.last_surface - sample.depth * millimeters_per_meter
    crystals = sample.grains.map(grain => study.grow(grain, kinetics[grain.mineral], origins))
    specimens.push(Specimen.new(height, time_of_deposit(periods, height), crystals))
  }

  column = Column.new(study.layers, study.resolution.cell, study.events[0].boundary)

  // The column and the history agree on where the surface starts.
  prove periods[0].has_surface(0, column.surface)

  Model {
    periods,
    period_count,
    resolution: study.resolution,
    reset_span: study.reset_span,
    column,
    specimens,
    last_step: study.resolution.step,
  }
}

// Returns a grain as it is when it's laid down.
fn Study.grow(self, grain: Grain, take kinetics: Frozen<Kinetics>, origins: [Origin]) -> Crystal {
  proved require if grain.source is some(source) {
    source < origins.size
      and origins[source].is_of(@sources, source, @events.size)
      and origins[source].first_period + origins[source].source.stages.size <= stated.largest_size
  }

  claim @has_grown(grain, result) and identical(result.kinetics, old kinetics)

  source = grain.source else return Crystal.new(kinetics, grain.rate)
  origins[source].grow(kinetics, grain.rate, @resolution.step)
}

// Takes one time step. Returns false, and does nothing, if the history was already over.
export fn Model.step(edit self) -> Bool {
  // No track lengthens.
  claim @has_only_faded_since(old self)

  // Being laid down changes no track, and nor does the wait for it.
  claim every i, was in old @specimens {
    if @time <= was.deposit { identical(@specimens[i], was) }
  }

  // Until today, each step takes some time, and stays within its period.
  claim result == (old @time < @today())
  claim if result {
    old @time < @time <= min(old @time + @resolution.step, @periods[old @periods_done].end)
  } else {
    identical(self, old self)
  }

  period = @periods.get(@periods_done) else return false
  end = period.end_of_step(@time, @last_step, @resolution)

  // The tracks spend the whole step at the temperature of its middle.
  middle = @time + (end - @time).ceil_div(2)
  advance(edit @column, period, @time, middle)
  for at, edit specimen in @specimens {
    invariant every i in 0..at { @specimens[i].has_lived(@periods, @period_count, end) }

    prove specimen.has_lived(@periods, @period_count, @time)

    celsius = celsius_in_step(specimen, @column, period, @time)
    specimen.hold_until(end, celsius, @periods_done)
  }

  if middle < end { advance(edit @column, period, middle, end) }

  // A period that's over leaves the surface where the next one starts.
  prove if end == period.end { @column.surface == period.last_surface }

  (@time, @last_step) = (end, end - @time)
  if end == period.end { @periods_done += 1 }
  true
}

// Takes all the steps that are left.
export fn Model.run(edit self) {
  // No track lengthens.
  claim @has_only_faded_since(old self)
  claim @time == @today()
  claim terminates

  while @step() {
    decreases @today() - @time
  }
}

// Returns how many years before today the model has got to.
export fn Model.years_left(self) -> Years {
  claim result == @today() - @time

  @periods[@periods.size - 1].end - @time
}

// Returns where a sample is now, or none if its rock hasn't been laid down yet.
export fn Model.position(self, sample: Size) -> Position? fails Problem {
  claim fails == (sample >= @specimens.size)
  claim if succeeds { (result is none) == (@time < @specimens[sample].deposit) }

  specimen = @specimens.get(sample) else fail :unknown_sample(sample)
  if @time < specimen.deposit { return none }

  // The sample has been laid down, so it's under the surface.
  spec period = @periods[min(@periods_done, @periods.size - 1)]

  prove period.covers(specimen.height, @time)
  prove period.has_surface(@time, @column.surface)

  Position {
    depth: F64(@column.surface - specimen.height) / F64(millimeters_per_meter),
    celsius: @column.temperature_at(specimen.height),
  }
}

// Returns the tracks that a reading measures: none until the sample is laid down, and then all of
// its detectable ones.
spec fn Model.tracks_to_measure(self, specimen: Specimen) -> [Tracks] {
  if @time < specimen.deposit { [] } else { specimen.detectable_tracks() }
}

// Whether this is the right reading of a sample now, on any bins.
spec fn Model.is_reading_of(self, specimen: Specimen, reading: Reading) -> Bool {
  reading.is_of(@tracks_to_measure(specimen))
    and reading.histogram.counts.size == @period_count
    and @has_deposit_of(specimen, reading)
    and (if reading.reset is some(reset) { @is_reset_of(specimen, reset) })
    and (if reading.memory is some(memory) { @is_memory_of(specimen, memory) })
}

// Once it's laid down, a reading says when that was, and counts each grain's inherited tracks.
spec fn Model.has_deposit_of(self, specimen: Specimen, reading: Reading) -> Bool {
  match reading.years_since_deposit {
    none => @time < specimen.deposit and reading.inherited_counts.all(count => count == 0)
    some(years) => years == @time - specimen.deposit and reading.counts_inherited(specimen.crystals)
  }
}

// A sample is called reset only if it had formed a track by then, and none of those is detectable.
// That time is within the period that it names. One with an inherited track is never called reset.
spec fn Model.is_reset_of(self, specimen: Specimen, reset: Reset) -> Bool {
  reset.is_of(specimen)
    and reset.period < @periods.size
    and @periods[reset.period].start < @time - reset.years <= @periods[reset.period].end
    and every tracks in specimen.detectable_tracks() { not tracks.is_inherited() }
}

// A memory goes back to the step of its oldest track. It names a source's stage if that's before
// the sample was laid down, and otherwise the event that it's within.
spec fn Model.is_memory_of(self, specimen: Specimen, memory: Memory) -> Bool {
  since = @time - memory.years
  memory.is_dated_by(specimen.detectable_tracks(), @time - specimen.deposit)
    and if since < specimen.deposit {
      @periods.size <= memory.period < @period_count
    } else {
      memory.period < @periods.size
        and @periods[memory.period].start <= since < @periods[memory.period].end
    }
}

// Returns what a laboratory would measure if it collected a sample now. Bins are in nanometers, and
// run from 0 to the longest track.
export fn Model.read(self, sample: Size, bin_width: Nanometers) -> Reading fails Problem {
  claim fails == (sample >= @specimens.size)
  claim if succeeds {
    @is_reading_of(@specimens[sample], result)
      and result.histogram.has_bins(:to_longest(bin_width), @tracks_to_measure(@specimens[sample]))
  }

  @read_by(sample, :to_longest(bin_width))
}

// Reads a sample on the caller's own bins. The first also takes any track that's shorter than its
// start, and the last takes all the longer ones.
export fn Model.read_on(self, sample: Size, bins: Bins) -> Reading fails Problem {
  claim fails == (sample >= @specimens.size)
  claim if succeeds {
    @is_reading_of(@specimens[sample], result)
      and result.histogram.has_bins(:given(bins), @tracks_to_measure(@specimens[sample]))
  }

  @read_by(sample, :given(bins))
}

fn Model.read_by(self, sample: Size, binning: Binning) -> Reading fails Problem {
  specimen = @specimens.get(sample) else fail :unknown_sample(sample)
  if @time < specimen.deposit {
    return measure_nothing(specimen.crystals.size, @period_count, binning)
  }

  measure(specimen, @period_count, binning, @reset_span)
}

// **Same shape.** Given bins settle a histogram's shape, whatever the sample and the step.
pub proof fn given_bins_give_one_shape(
  study: Study,
  start: Model,
  now: Model,
  sample: Size,
  bins: Bins,
) {
  require start.is_start_of(study) and now.has_only_faded_since(start)

  claim if now.read_on(sample, bins) returns reading {
    reading.histogram.counts.size == study.events.size + stage_count(study.sources)
      and reading.measured_shares.size == bins.count
      and every row in reading.histogram.counts { row.size == bins.count }
  }
}

// **Bins change nothing else,** whether they're given or only their width is.
pub proof fn bins_change_nothing_else(model: Model, sample: Size, bins: Bins, width: Nanometers) {
  claim if model.read_on(sample, bins) returns given
      and model.read(sample, width) returns by_width {
    given.is_rebinned(by_width)
  }
}

// **Inherited tracks.** At every moment, each is in the stage of its own grain's source that formed
// it, so a grain with no source has none. No other track is in any stage.
pub proof fn inherited_tracks_are_in_their_stages(study: Study, start: Model, now: Model) {
  require start.is_start_of(study) and now.has_only_faded_since(start)

  claim every at, sample in study.samples {
    every i, grain in sample.grains {
      every tracks in detectable_tracks(now.specimens[at].crystals[i]) {
        if tracks.is_inherited() {
          study.was_in_stage(grain, tracks.period, tracks.formed_at)
        } else {
          tracks.period < study.events.size
        }
      }
    }
  }
}

// Returns a problem in words.
export fn describe(problem: Problem) -> Text { "{problem}" }

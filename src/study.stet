// What a caller asks about, which studies are refused, and the specimens that the others begin
// with.

import ./column { Layer }
import ./crystal { Crystal }
import ./history { Event, Period, Resolution, lay_out, time_of_deposit }
import ./history { can_happen, is_history_of, surface_after }
import ./mineral { Kinetics, Mineral }
import ./problem { Problem }
import ./source { Origin, Source, lay_out_sources, stage_count }
import ./specimen { Specimen }
import ./stated
import ./units { Height, Span, TracksPerMyr, max_grains, millimeters_per_meter }

// `mineral` is an index into the study's minerals. `rate` is how many tracks form in a million
// years. `source` is an index into the study's sources, or none for a grain that starts blank.
pub data Grain { mineral: Size, rate: TracksPerMyr, source: Size? = none }

pub type Depth = Int where 0 <= it <= 1_000_000_000

// `depth` is where the sample is collected, in meters, when the history is over.
pub data Sample { depth: Depth, grains: List<Grain> }

pub data Study {
  // The column when the history begins, from the top down.
  layers: List<Layer>,

  // The history, oldest event first. The last one ends today.
  events: List<Event>,
  minerals: List<Mineral>,
  samples: List<Sample>,
  resolution: Resolution,

  // How quickly heat has to erase a new track to count as a reset, in years. A time step resets a
  // sample if, in every grain, a track that formed in it with the longest fresh length would be
  // undetectable within this long of its end.
  reset_span: Span,

  // Where grains were before their rock was laid down. As periods, the first source's stages follow
  // the events, then the second's, and so on.
  sources: List<Source> = [],
}

pub spec fn Study.first_surface(self) -> Int {
  stated.millimeters(@layers.sum(layer => layer.thickness))
}

spec fn Study.height_of(self, sample: Sample) -> Int {
  surface_after(@events, @first_surface()) - stated.millimeters(sample.depth)
}

// Whether the history can happen after each source, each mineral can keep a track, and each sample
// is in the column and has grains of known minerals and sources.
pub spec fn Study.is_possible(self) -> Bool {
  @layers.size > 0
    and @first_surface() <= stated.thickest_column
    and can_happen(@events, @first_surface())
    and (every source in @sources { source.can_precede(@events.sum(event => event.duration)) })
    and (every mineral in @minerals { Kinetics.new(mineral).keeps_a_cold_track() })
    and every sample in @samples { @can_have(sample) }
}

pub spec fn Study.can_have(self, sample: Sample) -> Bool {
  @height_of(sample) >= 0
    and 1 <= sample.grains.size <= stated.most_grains
    and every grain in sample.grains {
      grain.mineral < @minerals.size and if grain.source is some(index) { index < @sources.size }
    }
}

// Whether a period is the stage of a grain's own source that it was in at some age.
pub spec fn Study.was_in_stage(self, grain: Grain, period: Int, age: Int) -> Bool {
  grain.source is some(source)
    and source < @sources.size
    and @sources[source].was_in(period - @events.size - stage_count(@sources[..source]), age)
}

// Whether a crystal has been through a grain's source and no further, at the grain's rate.
spec fn Study.has_grown(self, grain: Grain, crystal: Crystal) -> Bool {
  crystal.rate == grain.rate
    and crystal.age == 0
    and match grain.source {
      none => crystal.source_years == 0
      some(source) => source < @sources.size and crystal.source_years == @sources[source].years()
    }
    and every generation in crystal.generations {
      @was_in_stage(grain, generation.period, generation.formed_at)
    }
}

// Whether a specimen is at a sample's depth, and has each of its grains, in order.
pub spec fn Study.describes(self, sample: Sample, specimen: Specimen) -> Bool {
  specimen.height == @height_of(sample)
    and specimen.crystals.size == sample.grains.size
    and every i, grain in sample.grains {
      @has_grown(grain, specimen.crystals[i])
        and grain.mineral < @minerals.size
        and specimen.crystals[i].kinetics.is_of(@minerals[grain.mineral])
    }
}

// An accepted study's events, sources and minerals, ready to use. `period_count` counts the stages
// too.
pub data Plan {
  periods: List<Period>,
  origins: List<Origin>,
  period_count: Size,
  kinetics: List<Frozen<Kinetics>>,
}

pub spec fn Plan.is_of(self, study: Study) -> Bool {
  is_history_of(@periods, study.events, study.first_surface())
    and @period_count == study.events.size + stage_count(study.sources)
    and @origins.size == study.sources.size
    and (every i, origin in @origins {
      origin.is_of(study.sources, i, study.events.size)
        and origin.first_period + origin.source.stages.size <= @period_count
        and origin.source.can_precede(@periods[@periods.size - 1].end)
    })
    and @kinetics.size == study.minerals.size
}

// This is apart from `is_of` because the prover can't read `Kinetics.is_of` in a `require`.
pub spec fn Plan.has_minerals_of(self, study: Study) -> Bool {
  @kinetics.size == study.minerals.size
    and every i, mineral in study.minerals { @kinetics[i].is_of(mineral) }
}

// Refuses a study for its first fault. Callers can tell the order of these checks, so keep it.
pub fn Study.accept(self) -> Plan fails Problem {
  claim succeeds == @is_possible()
  claim if succeeds { result.is_of(self) and result.has_minerals_of(self) }

  surface = stack_layers(@layers)
  periods = lay_out(@events, surface)
  last = periods[periods.size - 1]
  (origins, period_count) = lay_out_sources(@sources, periods.size, last.end)
  @check_samples(last.last_surface)
  kinetics = prepare_minerals(@minerals)
  Plan { periods, origins, period_count, kinetics }
}

// Returns the height of the first surface.
fn stack_layers(layers: [Layer]) -> Height fails Problem {
  spec total = stated.millimeters(layers.sum(layer => layer.thickness))

  claim succeeds == (layers.size > 0 and total <= stated.thickest_column)
  claim if succeeds { result == total }

  if layers.is_empty() { fail :no_layers }
  var surface: Height = 0
  for layer in layers {
    surface = Height.of(surface + layer.thickness * millimeters_per_meter) else fail :too_thick
  }

  surface
}

fn Study.check_samples(self, last_surface: Height) fails Problem {
  proved require last_surface == surface_after(@events, @first_surface())

  claim succeeds == every sample in @samples { @can_have(sample) }

  for index, sample in @samples {
    if sample.depth * millimeters_per_meter > last_surface { fail :below_column(index) }
    if sample.grains.is_empty() { fail :no_grains(index) }
    if sample.grains.size > max_grains { fail :too_many_grains(index) }
    if sample.grains.any(grain => grain.mineral >= @minerals.size) { fail :unknown_mineral(index) }

    if sample.grains.any(grain => grain.source is some(source) and source >= @sources.size) {
      fail :unknown_source(index)
    }
  }
}

fn prepare_minerals(minerals: [Mineral]) -> List<Frozen<Kinetics>> fails Problem {
  kinetics = minerals.map(mineral => Frozen.of(Kinetics.new(mineral)))
  if kinetics.find_where(each => not each.keeps_a_cold_track()) is some(index) {
    fail :keeps_no_track(index)
  }

  kinetics
}

// Returns each sample as it is when the history begins, with its grains at the end of their
// sources.
pub fn Study.specimens(self, plan: Plan) -> List<Specimen> {
  proved require plan.is_of(self) and every sample in @samples { @can_have(sample) }

  claim result.size == @samples.size
  claim every specimen in result { specimen.has_lived(plan.periods, plan.period_count, 0) }
  claim if plan.has_minerals_of(self) {
    every i, sample in @samples { @describes(sample, result[i]) }
  }

  @samples.map(sample => @specimen(sample, plan))
}

fn Study.specimen(self, sample: Sample, plan: Plan) -> Specimen {
  proved require plan.is_of(self) and @can_have(sample)

  claim result.has_lived(plan.periods, plan.period_count, 0)
  claim if plan.has_minerals_of(self) { @describes(sample, result) }

  last = plan.periods[plan.periods.size - 1]
  height: Height = last.last_surface - sample.depth * millimeters_per_meter
  crystals = sample.grains.map(grain => @grow(grain, plan.kinetics[grain.mineral], plan.origins))
  Specimen.new(height, time_of_deposit(plan.periods, height), crystals)
}

// Returns a grain as it is when it's laid down.
fn Study.grow(self, grain: Grain, take kinetics: Frozen<Kinetics>, origins: [Origin]) -> Crystal {
  proved require if grain.source is some(source) {
    source < origins.size
      and origins[source].is_of(@sources, source, @events.size)
      and origins[source].first_period + origins[source].source.stages.size <= stated.largest_size
  }

  claim @has_grown(grain, result) and identical(result.kinetics, old kinetics)

  source = grain.source else return Crystal.new(kinetics, grain.rate)
  origins[source].grow(kinetics, grain.rate, @resolution.step)
}

// The rock that a grain came from, and the tracks that it formed there.

import ./crystal { Crystal }
import ./history { even_step }
import ./mineral { Kinetics }
import ./problem { Problem }
import ./stated
import ./units { Span, SurfaceTemperature, TracksPerMyr, Years, max_years }

// One stretch of a source's past, whose duration is in years. Its temperature changes at a steady
// speed, in degrees Celsius. Each stage is one formation period.
pub data Stage {
  duration: Span,
  start_temperature: SurfaceTemperature,
  end_temperature: SurfaceTemperature,
}

// What a grain goes through before it's laid down, oldest stage first.
pub data Source { stages: List<Stage> }

pub spec fn Source.years(self) -> Int { @stages.sum(stage => stage.duration) }

// Whether it has a stage, and fits in the Earth's lifetime together with a history.
pub spec fn Source.can_precede(self, history_years: Int) -> Bool {
  @stages.size > 0 and @years() + history_years <= stated.most_years
}

// Whether a grain from this source was in one of its stages at some age.
pub spec fn Source.was_in(self, stage: Int, age: Int) -> Bool {
  0 <= stage < @stages.size
    and @stages[..stage].sum(each => each.duration) <= @years() + age
    and @years() + age < @stages[..stage].sum(each => each.duration) + @stages[stage].duration
}

pub spec fn stage_count(sources: [Source]) -> Int { sources.sum(source => source.stages.size) }

// A source in its place. Its stages are the periods from `first_period` on.
pub data Origin { source: Source, first_period: Size, years: Years }

pub spec fn Origin.is_of(self, sources: [Source], index: Int, event_count: Int) -> Bool {
  0 <= index < sources.size
    and identical(@source, sources[index])
    and @years == @source.years()
    and @first_period == event_count + stage_count(sources[..index])
}

// Returns an origin for each source, and how many periods there are with the events and the stages.
pub fn lay_out_sources(
  sources: [Source],
  event_count: Size,
  history_years: Years,
) -> (List<Origin>, Size) fails Problem {
  proved require event_count <= stated.longest_list

  claim succeeds == every source in sources { source.can_precede(history_years) }
  claim if succeeds {
    result.0.size == sources.size
      and result.1 == event_count + stage_count(sources)
      and every i, origin in result.0 {
        origin.is_of(sources, i, event_count)
          and origin.first_period + origin.source.stages.size <= result.1
      }
  }

  // Counting the stages in one list shows that their number fits, with no limit of our own.
  period_count = event_count + sources.flat_map(source => source.stages).size

  var origins = List<Origin>(), first_period = event_count
  for index, source in sources {
    invariant origins.size == index and first_period == event_count + stage_count(sources[..index])

    if source.stages.is_empty() { fail :no_stages(index) }
    var years: Years = 0
    for stage in source.stages {
      invariant history_years + years <= max_years

      if history_years + years + stage.duration > max_years { fail :source_too_long(index) }
      years += stage.duration
    }

    origins.push(Origin { source, first_period, years })
    first_period += source.stages.size
  }

  (origins, period_count)
}

// Returns a grain as it is when its source ends. No step there is longer than `step`.
pub fn Origin.grow(
  self,
  take kinetics: Frozen<Kinetics>,
  rate: TracksPerMyr,
  step: Span,
) -> Crystal {
  proved require @years == @source.years()
    and @first_period + @source.stages.size <= stated.largest_size

  claim identical(result.kinetics, old kinetics) and result.rate == rate
  claim result.source_years == @years and result.age == 0

  // Each track is marked with the stage that it formed in.
  claim every generation in result.generations {
    @source.was_in(generation.period - @first_period, generation.formed_at)
  }

  var crystal = Crystal.new(kinetics, rate, @years)
  for at, stage in @source.stages {
    invariant @years + crystal.age == @source.stages[..at].sum(each => each.duration)

    stage.hold(edit crystal, step, @first_period + at)
  }

  crystal
}

// Takes a grain through the stage.
fn Stage.hold(self, edit crystal: Crystal, step: Span, period: Size) {
  proved require crystal.age + @duration <= 0

  claim crystal.has_only_faded_since(old crystal) and crystal.age == old crystal.age + @duration
  claim every i in (old crystal).generations.size..crystal.generations.size {
    crystal.generations[i].period == period
  }

  start = crystal.age
  limit = @longest_step(step)
  var time: Years = 0
  while time < @duration {
    decreases @duration - time

    end = time + even_step(@duration - time, limit)

    // The tracks spend the whole step at the temperature of its middle.
    share = F64(time + end) / F64(2 * @duration)
    celsius = @start_temperature + (@end_temperature - @start_temperature) * share
    crystal.grow_to(start + end, celsius, period)
    time = end
  }
}

// The temperature changes by at most this much in a step, unless a single year changes it more.
const degrees_per_step = 2.0

fn Stage.longest_step(self, step: Span) -> Span {
  change = (@end_temperature - @start_temperature).abs()
  if change <= degrees_per_step { return step }
  (degrees_per_step * F64(@duration) / change).floor().to_int_clamped(1, step)
}

// The rock that a grain came from, and the tracks that it formed there.

import ./crystal { Crystal, Kinetics }
import ./history { even_step }
import ./problem { Problem }
import ./units { Span, SurfaceTemperature, TracksPerMyr, Years, max_years }

// One stretch of a source's past, whose duration is in years. Its temperature changes at a steady
// speed, in degrees Celsius. Each stage is one formation period.
pub data Stage {
  duration: Span,
  start_temperature: SurfaceTemperature,
  end_temperature: SurfaceTemperature,
}

// What a grain goes through before it's laid down, oldest stage first.
pub data Source { stages: List<Stage> }

pub spec fn Source.years(self) -> Int { @stages.sum(stage => stage.duration) }

// Whether it has a stage, and fits in the Earth's lifetime together with a history.
pub spec fn Source.can_precede(self, history_years: Int) -> Bool {
  @stages.size > 0 and @years() + history_years <= 5_000_000_000
}

// A source in its place. Its stages are the periods from `first_period` on.
pub data Origin { source: Source, first_period: Size, years: Years }

// Returns an origin for each source, and how many periods there are with the events and the stages.
pub fn lay_out_sources(
  sources: [Source],
  event_count: Size,
  history_years: Years,
) -> (List<Origin>, Size) fails Problem {
  var origins = List<Origin>(), first_period = event_count
  for index, source in sources {
    if source.stages.is_empty() { fail :no_stages(index) }
    var years: Years = 0
    for stage in source.stages {
      if history_years + years + stage.duration > max_years { fail :source_too_long(index) }
      years += stage.duration
    }

    origins.push(Origin { source, first_period, years })
    first_period += source.stages.size
  }

  (origins, first_period)
}

// Returns a grain as it is when its source ends. No step there is longer than `step`.
pub fn Origin.grow(
  self,
  take kinetics: Frozen<Kinetics>,
  rate: TracksPerMyr,
  step: Span,
) -> Crystal {
  var crystal = Crystal.new(kinetics, rate, @years)
  for at, stage in @source.stages { stage.hold(edit crystal, step, @first_period + at) }
  crystal
}

// Takes a grain through the stage.
fn Stage.hold(self, edit crystal: Crystal, step: Span, period: Size) {
  start = crystal.age
  limit = @longest_step(step)
  var time: Years = 0
  while time < @duration {
    end = time + even_step(@duration - time, limit)

    // The tracks spend the whole step at the temperature of its middle.
    share = F64(time + end) / F64(2 * @duration)
    celsius = @start_temperature + (@end_temperature - @start_temperature) * share
    crystal.grow_to(start + end, celsius, period)
    time = end
  }
}

// The temperature changes by at most this much in a step, unless a single year changes it more.
const degrees_per_step = 2.0

fn Stage.longest_step(self, step: Span) -> Span {
  change = (@end_temperature - @start_temperature).abs()
  if change <= degrees_per_step { return step }
  (degrees_per_step * F64(@duration) / change).floor().to_int_clamped(1, step)
}

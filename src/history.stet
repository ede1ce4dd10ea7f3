// Lays a list of burial and erosion events out in time, and says where the surface is at each
// moment.

import ./column { Boundary, Layer }
import ./problem { Problem }
import ./units { Height, Meters, Span, Years, max_years, millimeters_per_meter }

// What happens at the surface, at a steady speed.
pub type Motion = rest | bury(Layer) | erode(Meters)

// One stretch of the history, whose duration is in years. Each is one formation period.
pub data Event { duration: Span, motion: Motion, boundary: Boundary }

// How finely to work. A time step is at most `step` years, and no cell of rock is thicker than
// `cell` meters. Steps are shorter during and after a sudden event.
pub data Resolution { step: Span, cell: Meters }

// An event in its place. Times are in years since the history began.
pub data Period {
  event: Event,
  start: Years,
  end: Years,
  first_surface: Height,
  last_surface: Height,

  // How many degrees the surface's temperature changes by, either way, as the period begins.
  jump: F64,
} where start < end

// Returns a period for each event, for a column whose surface starts at the given height.
pub fn lay_out(events: [Event], surface: Height) -> List<Period> fails Problem {
  claim if succeeds { result.size == events.size and result.size > 0 }

  if events.is_empty() { fail :no_events }
  var periods = List<Period>(), start: Years = 0, first_surface = surface
  for index, event in events {
    end = Years.of(start + event.duration) else fail :too_long(index)
    last_surface = first_surface + rise(event.motion) * millimeters_per_meter
    if last_surface <= 0 { fail :erodes_whole_column(index) }
    before = periods.last()?.event else event
    jump = (event.boundary.surface_temperature - before.boundary.surface_temperature).abs()
    periods.push(Period { event, start, end, first_surface, last_surface, jump })
    (start, first_surface) = (end, last_surface)
  }

  periods
}

// Returns how many meters the surface rises.
fn rise(motion: Motion) -> Int {
  match motion {
    :rest => 0
    :bury(layer) => layer.thickness
    :erode(thickness) => -thickness
  }
}

pub fn Period.surface_at(self, time: Years) -> Height {
  require @start <= time <= @end

  @first_surface + (@last_surface - @first_surface) * (time - @start) / (@end - @start)
}

// A period gets a step for each this many degrees of its jump.
const degrees_per_step = 10.0

// Returns the longest step that follows the period's own changes. It moves the surface by at most
// one cell, unless a single year moves it further.
fn Period.longest_step(self, cell: Meters) -> Int {
  for_jump = @event.duration / (@jump / degrees_per_step).ceil().to_int_clamped(1, max_years)
  meters = rise(@event.motion).abs()
  max(1, if meters == 0 { for_jump } else { min(for_jump, @event.duration * cell / meters) })
}

// Returns when the step that begins at `time` ends. A step never crosses into the next period.
pub fn Period.end_of_step(self, time: Years, last_step: Span, resolution: Resolution) -> Years {
  require time < @end

  claim time < result <= @end and result - time <= resolution.step

  // Steps grow slowly, because the heat of a short event goes on spreading after it's over.
  limit =
    min(resolution.step, min(@longest_step(resolution.cell), last_step + last_step.ceil_div(4)))

  // Even steps leave no sliver at the end, which the next period would have to grow from.
  left = @end - time
  time + left.ceil_div(left.ceil_div(limit))
}

// Returns when the rock that ends up at a height was laid down, or 0 if it's in the first column.
// Other rock may have been there earlier, and been eroded. On a contact, it's the rock underneath.
pub fn time_of_deposit(periods: [Period], height: Height) -> Years {
  period = periods.last_where(each => each.first_surface < height) else return 0
  covered = (height - period.first_surface) * (period.end - period.start)
  period.start + covered.ceil_div(period.last_surface - period.first_surface)
}

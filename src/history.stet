// Lays a list of burial and erosion events out in time, and says where the surface is at each
// moment.

import ./column { Boundary, Layer }
import ./problem { Problem }
import ./units { Height, Meters, Span, Years, millimeters_per_meter }

// What happens at the surface, at a steady speed.
pub type Motion = rest | bury(Layer) | erode(Meters)

// One stretch of the history, whose duration is in years. Each is one formation period.
pub data Event { duration: Span, motion: Motion, boundary: Boundary }

// How finely to work. A time step is at most `step` years, and no cell of rock is thicker than
// `cell` meters. Steps are also kept short enough that the surface moves at most one cell, down to
// a year.
pub data Resolution { step: Span, cell: Meters }

// An event in its place. Times are in years since the history began.
pub data Period {
  event: Event,
  start: Years,
  end: Years,
  first_surface: Height,
  last_surface: Height,
} where start < end

// Returns a period for each event, for a column whose surface starts at the given height.
pub fn lay_out(events: [Event], surface: Height) -> List<Period> fails Problem {
  claim if succeeds { result.size == events.size and result.size > 0 }

  if events.is_empty() { fail :no_events }
  var periods = List<Period>(), start: Years = 0, first_surface = surface
  for index, event in events {
    end = Years.of(start + event.duration) else fail :too_long(index)
    last_surface = first_surface + rise(event.motion) * millimeters_per_meter
    if last_surface <= 0 { fail :erodes_whole_column(index) }
    periods.push(Period { event, start, end, first_surface, last_surface })
    (start, first_surface) = (end, last_surface)
  }

  periods
}

// Returns how many meters the surface rises.
fn rise(motion: Motion) -> Int {
  match motion {
    :rest => 0
    :bury(layer) => layer.thickness
    :erode(thickness) => -thickness
  }
}

pub fn Period.surface_at(self, time: Years) -> Height {
  require @start <= time <= @end

  @first_surface + (@last_surface - @first_surface) * (time - @start) / (@end - @start)
}

// Returns when the step that begins at `time` ends. A step never crosses into the next period.
pub fn Period.end_of_step(self, time: Years, resolution: Resolution) -> Years {
  require time < @end

  claim time < result <= @end and result - time <= resolution.step

  var years: Int = resolution.step
  meters = rise(@event.motion).abs()
  if meters > 0 {
    years = min(years, max(1, @event.duration * resolution.cell / meters))
  }

  min(time + years, @end)
}

// Returns when the rock that ends up at a height was laid down, or 0 if it's in the first column.
// Other rock may have been there earlier, and been eroded. On a contact, it's the rock underneath.
pub fn time_of_deposit(periods: [Period], height: Height) -> Years {
  period = periods.last_where(each => each.first_surface < height) else return 0
  covered = (height - period.first_surface) * (period.end - period.start)
  period.start + covered.ceil_div(period.last_surface - period.first_surface)
}

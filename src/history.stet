// Lays a list of burial and erosion events out in time, and says where the surface is at each
// moment.

import ./column { Boundary, Layer }
import ./problem { Problem }
import ./shock { Climate, Shock, first_step_years }
import ./stated
import ./units { Height, Meters, Span, Years, max_years, millimeters_per_meter }

// What happens at the surface, at a steady speed.
pub type Motion = rest | bury(Layer) | erode(Meters)

// One stretch of the history, whose duration is in years. Each is one formation period.
pub data Event { duration: Span, motion: Motion, boundary: Boundary }

// How finely to work. A time step is at most `step` years, and no cell of rock is thicker than
// `cell` meters. Steps are shorter during and after a sudden event, and cells are thinner near lava
// or a pulse of heat.
pub data Resolution { step: Span, cell: Meters }

// An event in its place. Times are in years since the history began.
pub data Period {
  event: Event,
  start: Years,
  end: Years,
  first_surface: Height,
  last_surface: Height,

  // How many steps it takes to follow the change of boundary that the period begins with.
  fewest_steps: Span,

  // The shock that it begins with, if there is one.
  shock: Shock?,
} where start < end

pub spec fn millimeters_added(event: Event) -> Int {
  match event.motion {
    :rest => 0
    :bury(layer) => stated.millimeters(layer.thickness)
    :erode(thickness) => -stated.millimeters(thickness)
  }
}

pub spec fn surface_after(events: [Event], surface: Int) -> Int {
  surface + events.sum(event => millimeters_added(event))
}

// Whether these events fit in the Earth's lifetime, and each leaves a column that a Height can
// measure.
pub spec fn can_happen(events: [Event], surface: Int) -> Bool {
  events.size > 0
    and events.sum(event => event.duration) <= stated.most_years
    and every i in 0..events.size {
      0 < surface_after(events[..i + 1], surface) <= stated.thickest_column
    }
}

// Whether the period does what its event says, and has some rock throughout.
pub spec fn Period.is_sound(self) -> Bool {
  @end == @start + @event.duration
    and @last_surface == @first_surface + millimeters_added(@event)
    and @first_surface > 0
    and @last_surface > 0
}

// Whether each period is sound, and takes over where the one before left off.
pub spec fn is_history(periods: [Period]) -> Bool {
  periods.size > 0
    and periods[0].start == 0
    and (every period in periods { period.is_sound() })
    and (every i in 1..periods.size {
      periods[i].start == periods[i - 1].end
        and periods[i].first_surface == periods[i - 1].last_surface
    })
    and every j in 0..periods.size {
      every i in 0..j { periods[i].end <= periods[j].start }
    }
}

pub spec fn is_history_of(periods: [Period], events: [Event], surface: Int) -> Bool {
  is_history(periods)
    and periods.size == events.size
    and (every i, period in periods { identical(period.event, events[i]) })
    and periods[0].first_surface == surface
    and periods[periods.size - 1].last_surface == surface_after(events, surface)
}

// Returns a period for each event, for a column whose surface starts at the given height.
pub fn lay_out(events: [Event], surface: Height) -> List<Period> fails Problem {
  require surface > 0

  claim succeeds == can_happen(events, surface)
  claim if succeeds { is_history_of(result, events, surface) }
  claim if succeeds {
    result[result.size - 1].end == events.sum(event => event.duration)
  }

  if events.is_empty() { fail :no_events }
  var periods = List<Period>(), start: Years = 0, first_surface = surface
  var climate = Climate.at(events[0].boundary.surface_temperature)
  for index, event in events {
    invariant start == events[..index].sum(each => each.duration)
    invariant first_surface == surface_after(events[..index], surface)
    invariant every i in 0..index {
      0 < surface_after(events[..i + 1], surface) <= stated.thickest_column
    }

    invariant periods.size == index
    invariant if index > 0 {
      is_history_of(periods, events[..index], surface) and periods[index - 1].end == start
    }

    end = Years.of(start + event.duration) else fail :too_long(index)
    last_surface = first_surface + rise(event.motion) * millimeters_per_meter
    if last_surface <= 0 { fail :erodes_whole_column(index) }
    if Height.of(last_surface) is none { fail :too_thick }
    before = periods.last()?.event else event
    periods.push(Period {
      event,
      start,
      end,
      first_surface,
      last_surface,
      fewest_steps: steps_for_jump(before.boundary, event.boundary),
      shock: climate.change_to(event.boundary.surface_temperature),
    })

    (start, first_surface) = (end, last_surface)
  }

  periods
}

// Returns how many meters the surface rises.
fn rise(motion: Motion) -> Int {
  match motion {
    :rest => 0
    :bury(layer) => layer.thickness
    :erode(thickness) => -thickness
  }
}

// Whether the surface has moved at a steady speed, in whole millimeters.
pub spec fn Period.has_surface(self, time: Int, surface: Int) -> Bool {
  moved = (surface - @first_surface) * (@end - @start)
  due = (@last_surface - @first_surface) * (time - @start)
  if @last_surface >= @first_surface {
    moved <= due < moved + (@end - @start)
  } else {
    moved - (@end - @start) < due <= moved
  }
}

pub fn Period.surface_at(self, time: Years) -> Height {
  proved require @is_sound() and @start <= time <= @end

  claim @has_surface(time, result)
  claim min(@first_surface, @last_surface) <= result <= max(@first_surface, @last_surface)

  @first_surface + (@last_surface - @first_surface) * (time - @start) / (@end - @start)
}

// Whether `done` periods are over at this time, and the surface is at this height.
pub spec fn is_moment(periods: [Period], done: Int, time: Int, surface: Int) -> Bool {
  if 0 <= done < periods.size {
    periods[done].start <= time < periods[done].end and periods[done].has_surface(time, surface)
  } else {
    done == periods.size > 0
      and time == periods[done - 1].end
      and surface == periods[done - 1].last_surface
  }
}

// A period gets a step for each this many degrees that the surface's temperature jumps by.
const degrees_per_step = 10.0

// It also gets one for each this many W/m^2 that the heat flow jumps by, which is about as many
// degrees at a depth of 2.5 km.
const heat_flow_per_step = 0.01

// This many steps follow any jump to within a percent of it. The range of heat flows would
// otherwise allow 100,000, and a run's time grows with their square.
const most_steps_for_heat_flow = 100

fn steps_for_jump(from: Boundary, to: Boundary) -> Span {
  for_surface = (to.surface_temperature - from.surface_temperature).abs() / degrees_per_step
  for_base = (to.heat_flow - from.heat_flow).abs() / heat_flow_per_step
  max(
    for_surface.ceil().to_int_clamped(1, max_years),
    for_base.ceil().to_int_clamped(1, most_steps_for_heat_flow),
  )
}

// Returns the longest step that follows the period's own changes. It moves the surface by at most
// one cell, unless a single year moves it further.
fn Period.longest_step(self, cell: Meters) -> Int {
  for_jump = @event.duration / @fewest_steps
  meters = rise(@event.motion).abs()
  max(1, if meters == 0 { for_jump } else { min(for_jump, @event.duration * cell / meters) })
}

// Returns the shock whose first step begins at `time`, if there is one.
pub fn Period.shock_at(self, time: Years) -> Shock? {
  if time == @start { @shock } else { none }
}

// Returns when the step that begins at `time` ends. A step never crosses into the next period.
pub fn Period.end_of_step(self, time: Years, last_step: Span, resolution: Resolution) -> Years {
  require time < @end

  claim time < result <= @end and result - time <= resolution.step

  // It's at most a quarter longer than the last step, rounded up to a year.
  claim 4 * (result - time - 1) < 5 * last_step

  // It moves the surface by at most one cell, unless it's a single year.
  claim result == time + 1
    or (result - time) * millimeters_added(@event).abs()
      <= stated.millimeters(resolution.cell) * @event.duration

  if @shock_at(time) is not none { return time + first_step_years }

  // Steps grow slowly, because the heat of a short event goes on spreading after it's over.
  limit =
    min(resolution.step, min(@longest_step(resolution.cell), last_step + last_step.ceil_div(4)))

  // Even steps leave no sliver at the end, which the next period would have to grow from.
  time + even_step(@end - time, limit)
}

// Returns the first of the fewest steps that take `left` years, are equal to within a year, and
// are no longer than `limit`.
pub fn even_step(left: Span, limit: Span) -> Span {
  claim result <= left and result <= limit

  left.ceil_div(left.ceil_div(limit))
}

// Whether a surface that moves at a steady speed is at or above a height.
pub spec fn Period.covers(self, height: Int, time: Int) -> Bool {
  (@last_surface - @first_surface) * (time - @start) >= (height - @first_surface) * (@end - @start)
}

// Whether the surface is at or above a height from `deposit` on, and was below it the year before.
pub spec fn is_deposit(periods: [Period], height: Int, deposit: Int) -> Bool {
  deposit <= periods[periods.size - 1].end and every period in periods {
    every time in max(period.start, deposit - 1)..=period.end {
      period.covers(height, time) == (time >= deposit)
    }
  }
}

// Returns when the rock that ends up at a height was laid down, or 0 if it's in the first column.
// Other rock may have been there earlier, and been eroded. On a contact, it's the rock underneath.
pub fn time_of_deposit(periods: [Period], height: Height) -> Years {
  proved require is_history(periods) and height <= periods[periods.size - 1].last_surface

  claim is_deposit(periods, height, result)

  index = periods.find_last_where(each => each.first_surface < height) else return 0
  deposit = periods[index].time_of_reaching(height)

  // An earlier period can reach only the year before the deposit, when the surface is still too
  // low.
  prove every i in 0..index {
    if periods[i].end >= deposit - 1 {
      i == index - 1
        and periods[i].end == deposit - 1
        and not periods[i].covers(height, periods[i].end)
    }
  }

  deposit
}

// Returns the first year in which a burial has reached a height.
fn Period.time_of_reaching(self, height: Height) -> Years {
  proved require @is_sound() and @first_surface < height <= @last_surface

  claim @start < result <= @end
  claim every time in @start..=@end { @covers(height, time) == (time >= result) }

  covered = (height - @first_surface) * (@end - @start)
  @start + covered.ceil_div(@last_surface - @first_surface)
}

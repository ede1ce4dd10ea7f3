// What a period does to the column, and how hot that makes a sample.

import ./column { Column }
import ./history { Period }
import ./specimen { Specimen }
import ./units { Years }

// Moves the surface and conducts heat, from one time in a period to a later one.
pub fn advance(edit column: Column, period: Period, from: Years, to: Years) {
  proved require period.is_sound() and period.start <= from < to <= period.end
  proved require period.has_surface(from, column.surface)

  claim period.has_surface(to, column.surface)

  if period.shock_at(from) is not none { column.brace_for_shock(from) }

  // After a shock, heat needs shorter steps than tracks do, and they may be under a year.
  (first, last) = (column.surface, period.surface_at(to))
  parts = column.parts_for(to - from, last)
  boundary = period.event.boundary
  for done in 0..parts {
    invariant column.surface == first + (last - first) * done / parts

    height = first + (last - first) * (done + 1) / parts
    match period.event.motion {
      :rest => {}
      :bury(layer) => column.bury_to(height, layer.rock, boundary.surface_temperature)
      :erode(_) => column.erode_to(height)
    }

    column.conduct(boundary, F64(to - from) / F64(parts))
  }
}

// Returns the temperature at which a sample spends the step that begins at `start`, given the
// column at the step's middle.
pub fn celsius_in_step(specimen: Specimen, column: Column, period: Period, start: Years) -> F64 {
  proved require column.surface > 0

  // Rock that's laid down later in the step is at the surface.
  celsius = column.temperature_at(min(specimen.height, column.surface))
  shock = period.shock_at(start) else return celsius
  shock.first_step_celsius(celsius, is_newly_laid: specimen.deposit == start)
}

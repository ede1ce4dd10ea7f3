// The plain model's rock. It calls none of the library's code, and has a grid of its own: even
// slabs with a temperature at their middle, where the library has one at each cell's base. Heights
// are in meters above the column's base, and times in years since the history began.

import ../src/column { Boundary, Rock }
import ../src/history { Event }
import ../src/study { Study }

pub const seconds_per_year = 365.25 * 86_400.0

// Every contact and every sample has to be at a multiple of this.
const slab_meters = 50.0

fn rise(event: Event) -> Int {
  match event.motion {
    :rest => 0
    :bury(layer) => layer.thickness
    :erode(meters) => -meters
  }
}

pub fn start_of(study: Study, period: Int) -> Int {
  study.events[..period].sum(event => event.duration)
}

// Returns the period of the year that ends at `time`.
pub fn period_ending(study: Study, time: Int) -> Int {
  var period = 0
  while start_of(study, period + 1) < time { period += 1 }
  period
}

pub fn surface_at(study: Study, time: Int) -> F64 {
  period = period_ending(study, time)
  event = study.events[period]
  F64(study.layers.sum(layer => layer.thickness) + study.events[..period].sum(rise))
    + F64(rise(event) * (time - start_of(study, period))) / F64(event.duration)
}

pub fn height_of(study: Study, sample: Int) -> F64 {
  surface_at(study, start_of(study, study.events.size)) - F64(study.samples[sample].depth)
}

// Returns the first year from which the surface is never below a sample.
pub fn deposit_of(study: Study, sample: Int) -> Int {
  height = height_of(study, sample)
  for period in reverse 0..study.events.size {
    var below = start_of(study, period), above = start_of(study, period + 1)
    if surface_at(study, below) >= height { continue }
    while above - below > 1 {
      middle = (below + above) / 2
      if surface_at(study, middle) < height { below = middle } else { above = middle }
    }

    return above
  }

  0
}

data Slab { rock: Rock, meters: F64, celsius: F64 }

// The resistance to heat between a slab's middle and either of its faces.
fn Slab.resistance(self) -> F64 { @meters / 2.0 / @rock.conductivity }

// The slabs are in order from the bottom up.
pub type PlainColumn { slabs: List<Slab>, surface_celsius: F64, time: Int }

pub fn PlainColumn.new(study: Study) -> PlainColumn {
  var column = PlainColumn { slabs: [], surface_celsius: 0.0, time: 0 }
  for layer in study.layers {
    slab = Slab { rock: layer.rock, meters: slab_meters, celsius: 0.0 }
    for _ in 0..layer.thickness / 50 { column.slabs.insert(0, slab) }
  }

  column.conduct(study.events[0].boundary, F64.infinity())
  column
}

// Goes on to a later time in the same period.
pub fn PlainColumn.go_to(edit self, study: Study, time: Int) {
  event = study.events[period_ending(study, time)]
  surface = surface_at(study, time)
  count = (surface / slab_meters).ceil().to_int_clamped(1, 1_000_000)
  if event.motion is :bury(layer) {
    celsius = event.boundary.surface_temperature
    @slabs.grow_to(count, Slab { rock: layer.rock, meters: slab_meters, celsius })
  }

  @slabs.truncate(count)
  for i, edit slab in @slabs {
    slab.meters = min(slab_meters, surface - F64(i) * slab_meters)
  }

  @conduct(event.boundary, F64(time - @time) * seconds_per_year)
  @time = time
}

// Each slab stores what it produces and what flows in, at the new temperatures T:
//
//     storage * (T[i] - celsius) = production + down * (T[i-1] - T[i]) + up * (T[i+1] - T[i])
//
// The Thomas algorithm turns each of those into T[i] = fixed[i] + share[i] * T[i+1].
fn PlainColumn.conduct(edit self, boundary: Boundary, seconds: F64) {
  var fixed = List<F64>(), share = List<F64>(), down = 0.0
  for i, slab in @slabs {
    up = 1.0 / (slab.resistance() + (@slabs.get(i + 1)?.resistance() else 0.0))
    storage = slab.rock.heat_capacity * slab.meters / seconds
    from_below = if i == 0 { boundary.heat_flow } else { down * fixed[i - 1] }
    diagonal = storage + up + down - down * (share.last() else 0.0)
    production = slab.rock.heat_production * slab.meters
    fixed.push((storage * slab.celsius + production + from_below) / diagonal)
    share.push(up / diagonal)
    down = up
  }

  @surface_celsius = boundary.surface_temperature
  for i in reverse 0..@slabs.size {
    @slabs[i].celsius = fixed[i] + share[i] * (@slabs.get(i + 1)?.celsius else @surface_celsius)
  }
}

// Rock that's yet to be laid down is at the surface's temperature.
pub fn PlainColumn.celsius_at(self, height: F64) -> F64 {
  index = (height / slab_meters).to_int_clamped(0, 1_000_000)
  above = @slabs.get(index) else return @surface_celsius
  below = @slabs[index - 1]
  (above.celsius * below.resistance() + below.celsius * above.resistance())
    / (above.resistance() + below.resistance())
}

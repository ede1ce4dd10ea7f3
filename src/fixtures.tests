// Values that the tests of several modules share.

import ./column { Boundary, Layer, Rock }
import ./crystal { Crystal }
import ./fading { Curve }
import ./history { Event }
import ./mineral { Kinetics, Mineral }
import ./source { Stage }
import ./tracks { Tracks, detectable }

// Durango apatite, from Laslett and others (1987).
pub const durango = Curve {
  fan: :straight,
  c0: -4.87,
  c1: 0.000168,
  c2: -28.12,
  c3: 0.0,
  alpha: 0.35,
  beta: 2.7,
}

// The most resistant apatite of Ketcham and others (1999), scaled to a common fluorapatite.
pub const fluorapatite = Curve {
  fan: :curved,
  c0: -19.844,
  c1: 0.38951,
  c2: -51.253,
  c3: -7.6423,
  alpha: -0.12327,
  beta: -11.988,
  rmr0: 0.79,
  kappa: 0.21,
}

pub const apatite = Mineral {
  curve: durango,
  fresh_lengths: [16_000, 15_000, 17_000],
  detection_limit: 7_000,
  standard_length: 14_800,
}

// Its tracks never fade, so its readings can be worked out by hand.
pub const unfading = Mineral { ..apatite, curve: Curve { ..durango, c0: -1000.0 } }

// With `mild`, this warms by 25 degrees in each kilometer. Its diffusivity is 1e-6 m^2/s.
pub const sandstone = Rock { conductivity: 2.4, heat_capacity: 2.4e6, heat_production: 0.0 }
pub const mild = Boundary { surface_temperature: 10.0, heat_flow: 0.06 }

pub const myr = 1_000_000

pub fn rest(duration: Int) -> Event { Event { duration, motion: :rest, boundary: mild } }

pub fn bury(thickness: Int, duration: Int) -> Event {
  Event { duration, motion: :bury(Layer { thickness, rock: sandstone }), boundary: mild }
}

pub fn erode(thickness: Int, duration: Int) -> Event {
  Event { duration, motion: :erode(thickness), boundary: mild }
}

// A rest with the surface at another temperature.
pub fn rest_at(surface_temperature: F64, duration: Int) -> Event {
  Event { ..rest(duration), boundary: Boundary { ..mild, surface_temperature } }
}

// A burial by hot rock.
pub fn lava(thickness: Int, duration: Int, surface_temperature: F64 = 1100.0) -> Event {
  Event { ..bury(thickness, duration), boundary: Boundary { ..mild, surface_temperature } }
}

// A stage of a source that warms or cools.
pub fn ramp(start_temperature: F64, end_temperature: F64, duration: Int) -> Stage {
  Stage { duration, start_temperature, end_temperature }
}

pub fn steady(celsius: F64, duration: Int) -> Stage { ramp(celsius, celsius, duration) }

// A blank grain, some years before its rock is laid down.
pub fn blank(mineral: Mineral, rate: Int = 100, source_years: Int = 0) -> Crystal {
  Crystal.new(Frozen.of(Kinetics.new(mineral)), rate, source_years)
}

// A grain of apatite that has spent some years in a source, as one step of a period.
pub fn from_source(celsius: F64, years: Int, rate: Int = 100, period: Size = 9) -> Crystal {
  var crystal = blank(apatite, rate, years)
  crystal.grow_to(0, celsius, period)
  crystal
}

// Lists all of a grain's detectable tracks, oldest first.
pub fn tracks_in(crystal: Crystal) -> List<Tracks> {
  crystal.generations.flat_map(generation => {
    List
      .filled_by(crystal.turns(), turn => turn)
      .filter_map(turn => detectable(crystal, generation, turn))
  })
}

// A shock is a large jump in the surface's temperature, as when lava or a pulse of heat begins or
// ends. These are the rules for what counts as one, and for how closely to follow its heat.

import ./units { Height, Span, millimeters_per_meter, seconds_per_year }

// A surface that changes by this many degrees is a shock. Following one closely takes time, which
// a history of ordinary climates is spared.
const shock_degrees = 40.0

pub data Shock { celsius_before: F64 }

// The range of the surface's temperatures since the last shock. Going by that, and not by the
// latest event alone, catches a large change that's written as many small ones.
pub type Climate { coldest: F64, hottest: F64, latest: F64 }

pub fn Climate.at(celsius: F64) -> Climate {
  Climate { coldest: celsius, hottest: celsius, latest: celsius }
}

// Takes in the next event's surface temperature, and returns the shock if it's one.
pub fn Climate.change_to(edit self, celsius: F64) -> Shock? {
  celsius_before = replace(edit @latest, celsius)
  (@coldest, @hottest) = (min(@coldest, celsius), max(@hottest, celsius))
  if @hottest - @coldest < shock_degrees { return none }
  (@coldest, @hottest) = (celsius, celsius)
  Shock { celsius_before }
}

// **A flow's last year.** Lava from that year may cool within days, and no step would see its heat.
// So a shock's first step is one year, and rock that's newly laid down spends that step at least as
// hot as it arrived.
pub const first_step_years = 1

// Returns the temperature at which rock spends the first step, given the column's.
pub fn Shock.first_step_celsius(self, celsius: F64, is_newly_laid: Bool) -> F64 {
  if is_newly_laid { max(celsius, @celsius_before) } else { celsius }
}

// What the latest shock has left in a column. Its heat has spread for `years`, and the cells get
// thinner toward the height `focus`.
pub data Aftermath { focus: Height, years: F64 }

// A cell's distance from the focus is at least this many times its thickness.
const distance_per_thickness = 20

// Returns how many millimeters thick a cell may be, given its base. The extra meter stops cells
// from thinning far below what a sample's depth, in whole meters, can show.
pub fn Aftermath.thickest_from(self, base: Height) -> Int {
  distance: Size = (base - @focus).abs()
  (distance + millimeters_per_meter) / distance_per_thickness
}

// Heat that has spread over some distance has this many details that matter.
const details_per_spread = 20.0

// Returns the finest detail that matters in heat that has spread for some years, in millimeters.
// The diffusivity is in m^2/s.
pub fn finest_detail(diffusivity: F64, years: F64) -> F64 {
  meters = (diffusivity * years * seconds_per_year).sqrt()
  meters * F64(millimeters_per_meter) / details_per_spread
}

// Conduction lags by a share of each part of time that it's taken in. If the time since a shock is
// this many times as long as a part, the shock's peak is about 0.2% too low.
const parts_since_shock = 100

// This limits what a very fast surface can cost.
const most_parts = 100

// Returns how many equal parts to conduct some years in, while the surface moves some millimeters.
pub fn Aftermath.parts_for(self, years: Span, millimeters: Int, diffusivity: F64) -> Int {
  // A part is short next to the time since the shock, and moves the surface by only a detail.
  for_time = F64(parts_since_shock * years) / (@years + F64(years))
  for_motion = (F64(millimeters) / finest_detail(diffusivity, F64(years))).powi(2)
  max(for_time, for_motion).ceil().to_int_clamped(1, most_parts)
}

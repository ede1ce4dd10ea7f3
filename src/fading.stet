// How heat shortens a track. Time and temperature add up to a dose, and a curve says how much of a
// track is left after each dose.

import ./units { kelvin_at_zero_celsius, seconds_per_year }

// Whether the lines of equal fading are straight or curved on a plot of ln t against 1/T.
pub type Fan = straight | curved

pub type Coefficient = F64 where -1e6 <= it <= 1e6
pub type Gain = F64 where 1e-12 <= it <= 1e6
pub type LogSeconds = F64 where -1e6 <= it <= 0.0
pub type Exponent = F64 where -100.0 <= it <= 100.0
pub type LostFraction = F64 where 0.0 <= it <= 0.99
pub type Kappa = F64 where 0.01 <= it <= 100.0

// A fanning Arrhenius fit. After t seconds at T kelvin, a track keeps the fraction r of its length:
//
//     (((1 - r^beta) / beta)^alpha - 1) / alpha = c0 + c1 (ln t - c2) / (h - c3)
//
// where h is 1/T for a straight fan, and ln(1/T) for a curved one. A mineral that fades sooner than
// the fitted one keeps ((r - rmr0) / (1 - rmr0))^kappa. For the fitted one, rmr0 is 0 and kappa
// is 1.
pub data Curve {
  fan: Fan,
  c0: Coefficient,
  c1: Gain,
  c2: LogSeconds,
  c3: Coefficient,
  alpha: Exponent,
  beta: Exponent,
  rmr0: LostFraction = 0.0,
  kappa: Kappa = 1.0,
}

pub const whole = 1000

// How much of its first length a track still has, in thousandths.
pub type Retained = Int where 0 <= it <= whole

// The state that all the tracks of one generation share. The dose is (ln t - c2) / (h - c3), for
// any t and T that would have faded them as far as their history has.
pub data Fade { dose: F64, retained: Retained }

// Some time at one temperature, in a curve's terms: `log_time` is ln t - c2, and `slope` is h - c3.
pub data Exposure { log_time: F64, slope: F64 }

// A curve that's ready to use. A track keeps more than k thousandths while its dose is below
// `limits[k]`, so fading only counts down, and rounding can't make a track grow.
pub type Annealing { pub readonly curve: Curve, limits: List<F64> } where limits.size == whole

pub fn Annealing.new(curve: Curve) -> Annealing {
  // The half makes lengths round to the nearest thousandth.
  limits = List.filled_by(whole, k => dose_that_leaves(curve, (F64(k) + 0.5) / F64(whole)))
  Annealing { curve, limits }
}

fn dose_that_leaves(curve: Curve, fraction: F64) -> F64 {
  fitted = curve.rmr0 + (1.0 - curve.rmr0) * fraction.pow(1.0 / curve.kappa)
  (box_cox(box_cox(fitted, curve.beta).abs(), curve.alpha) - curve.c0) / curve.c1
}

// Returns (x^power - 1) / power, or its limit if the power is too close to zero to divide by.
fn box_cox(x: F64, power: F64) -> F64 {
  if power.abs() < 1e-100 { x.ln() } else { (power * x.ln()).expm1() / power }
}

pub fn Annealing.exposure(self, celsius: F64, years: F64) -> Exposure {
  inverse = 1.0 / (celsius + kelvin_at_zero_celsius)
  h = match @curve.fan {
    :straight => inverse
    :curved => inverse.ln()
  }

  Exposure { log_time: (years * seconds_per_year).ln() - @curve.c2, slope: h - @curve.c3 }
}

// The dose grows without limit as the temperature nears that of the fan's origin, and the formula
// means nothing beyond it. No track survives there.
fn Exposure.erases_everything(self) -> Bool { @slope <= 0.0 }

const erased = Fade { dose: F64.infinity(), retained: 0 }

// Returns what's left of a new track after its first exposure.
pub fn Annealing.first_fade(self, exposure: Exposure) -> Fade {
  if exposure.erases_everything() { return erased }
  @count_down(whole, exposure.log_time / exposure.slope)
}

// Returns what's left after one more exposure. The fading so far counts as the time that it would
// have taken at the new temperature, and the new time is added to that.
pub fn Annealing.fade_further(self, fade: Fade, exposure: Exposure) -> Fade {
  claim result.retained <= fade.retained

  if fade.retained == 0 or exposure.erases_everything() { return erased }
  @count_down(
    fade.retained,
    log_of_sum(fade.dose * exposure.slope, exposure.log_time) / exposure.slope,
  )
}

// Returns ln(e^a + e^b), where either power alone might overflow.
fn log_of_sum(a: F64, b: F64) -> F64 { max(a, b) + (-(a - b).abs()).exp().log1p() }

fn Annealing.count_down(self, from: Retained, dose: F64) -> Fade {
  claim result.retained <= from

  var retained = from
  while retained > 0 and dose >= @limits[retained - 1] { retained -= 1 }
  Fade { dose, retained }
}

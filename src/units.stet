// The quantities that callers pass in. Each range is far wider than anything in real rock, and
// keeps NaN, infinities and overflow out of the arithmetic.

// This is longer than the Earth has existed.
pub const max_years = 5_000_000_000

// The time since something began.
pub type Years = Int where 0 <= it <= max_years

// How long something lasts.
pub type Span = Int where 1 <= it <= max_years

// The time since a sample's rock was laid down. It's negative while a grain is in its source.
pub type Age = Int where -max_years <= it <= max_years

pub const years_per_myr = 1_000_000
pub const seconds_per_year = 31_557_600.0
pub const kelvin_at_zero_celsius = 273.15

// A track's length. Those in real minerals are under 20,000.
pub type Nanometers = Int where 1 <= it <= 1_000_000

// What's left of a track's length.
pub type Length = Int where 0 <= it <= 1_000_000

// How many tracks a grain forms in a million years.
pub type TracksPerMyr = Int where 1 <= it <= 1_000_000_000

// At the highest rate and over the longest time, this many grains' tracks can still be counted in
// 64 bits.
pub const max_grains = 1_000_000

// How thick some rock is.
pub type Meters = Int where 1 <= it <= 1_000_000

// A height above the column's base, in millimeters. Whole numbers keep it exact whether the surface
// has reached a sample.
pub type Height = Size

pub const millimeters_per_meter = 1000

pub type SurfaceTemperature = F64 where -273.0 <= it <= 2000.0
pub type HeatFlow = F64 where 0.0 <= it <= 1000.0

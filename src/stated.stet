// The numbers that claims state. Only claims use them. The code has constants of its own, so that a
// slip in one of those fails a proof, and doesn't change the claim along with the code.

pub spec fn millimeters(meters: Int) -> Int { 1000 * meters }

// The limits on a study, which README.md and NOTES.md give. The column's is in millimeters.
pub const most_years = 5_000_000_000
pub const most_grains = 1_000_000
pub const thickest_column = 1 << 56

// A rate is in tracks for each million years, so a rate times some years is in millionths of a
// track.
pub const one_track = 1_000_000
pub const half_a_track = one_track / 2

// What the highest rate forms in the longest time.
pub const most_tracks_in_a_grain = 5_000_000_000_000

// A track's fading is in thousandths of its fresh length.
pub const whole_length = 1000

// Stet's own limits, on a list's number of items and on a Size.
pub const longest_list = 1 << 48
pub const largest_size = 1 << 56

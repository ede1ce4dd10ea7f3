import ./fixtures { durango, fluorapatite }

// Takes a new track through spells of (celsius, years), and returns the thousandths that are left.
fn left_after(curve: Curve, spells: [(F64, F64)]) -> Int {
  annealing = Annealing.new(curve)
  var fade = annealing.first_fade(annealing.exposure(spells[0].0, spells[0].1))
  for (celsius, years) in spells[1..] {
    fade = annealing.fade_further(fade, annealing.exposure(celsius, years))
  }

  fade.retained
}

fn durango_after(celsius: F64, years: F64) -> Int { left_after(durango, [(celsius, years)]) }

fn fluorapatite_after(celsius: F64, years: F64) -> Int {
  left_after(fluorapatite, [(celsius, years)])
}

// These were worked out separately, by solving each published formula for r.
test durango_after {
  20.0, 1.0   => 999
  20.0, 1e8   => 925
  60.0, 1e7   => 841
  100.0, 1e7  => 579
  115.0, 1e7  => 268
  150.0, 1e7  => 0
  300.0, 1e-4 => 825
}

test fluorapatite_after {
  20.0, 1.0   => 991
  20.0, 1e8   => 923
  60.0, 1e7   => 884
  100.0, 1e7  => 763
  115.0, 1e7  => 672
  150.0, 1e7  => 0
  300.0, 1e-4 => 890
}

test "the fit of Ketcham and others (2007) converts as README.md says" {
  alpha = 0.04672
  curve = Curve {
    fan: :curved,
    c0: (0.39528 - 1.0) / alpha,
    c1: 0.01073 / alpha,
    c2: -65.12969,
    c3: -7.91715,
    alpha,
    beta: -1.0,
  }

  expect left_after(curve, [(100.0, 1e7)]) == 841
}

test "ten short spells fade a track as far as one that's ten times as long" {
  curve = each(durango, fluorapatite)
  celsius = each(0.0, 60.0, 100.0)
  expect left_after(curve, [(celsius, 1e6); 10]) == left_after(curve, [(celsius, 1e7)])
}

test "cooling neither mends a track nor forgets its dose" {
  expect left_after(durango, [(100.0, 1e7), (0.0, 1e8)]) == durango_after(100.0, 1e7)
  expect left_after(durango, [(100.0, 1e7), (0.0, 1e8), (100.0, 1e7)]) == durango_after(100.0, 2e7)
  expect left_after(durango, [(200.0, 1e6), (0.0, 1e8)]) == 0
}

test "nothing survives at or beyond the fan's origin" {
  celsius = each(1800.0, 1811.2, 1900.0, 1e9)
  expect fluorapatite_after(celsius, 1.0) == 0
  expect left_after(fluorapatite, [(20.0, 1.0), (celsius, 1.0)]) == 0
}

test "an exponent of zero gives the formula's limit" {
  at_zero = left_after(Curve { ..durango, alpha: 0.0, beta: 0.0 }, [(80.0, 1e7)])
  expect 0 < at_zero < whole
  expect at_zero == left_after(Curve { ..durango, alpha: 1e-9, beta: -1e-9 }, [(80.0, 1e7)])
}

test "on any curve, a shorter track takes at least as large a dose" (curve: Curve) {
  limits = Annealing.new(curve).limits
  for k in 1..whole { expect limits[k - 1] >= limits[k] }
}

test "on any curve, a hotter spell leaves no more of a track" (curve: Curve, cool: u8, more: u16) {
  hot = F64(cool) + F64(more)
  expect left_after(curve, [(hot, 1e6), (hot, 1e6)]) <= left_after(curve, [(F64(cool), 1e6); 2])
}

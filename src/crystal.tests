import ./fixtures { apatite, blank, tracks_in }
import ./tracks { Tracks }

fn Crystal.count(self) -> Int { tracks_in(self).sum(tracks => tracks.count) }

test "new tracks take the fresh lengths in turn, and fade for half of their first step" {
  var crystal = blank(apatite, 2)
  crystal.grow_to(2_000_000, 60.0, 7)

  // A million years at 60 degrees leave 883 thousandths.
  expect tracks_in(crystal) == [
    Tracks { period: 7, formed_at: 0, length: 16 * 883, count: 2 },
    Tracks { period: 7, formed_at: 0, length: 17 * 883, count: 1 },
    Tracks { period: 7, formed_at: 0, length: 15 * 883, count: 1 },
  ]
}

test "steps that are too short for a whole track still add up" {
  var crystal = blank(apatite, 3)
  for step in 1..=1000 { crystal.grow_to(step * 10_000, 10.0, 0) }
  expect crystal.count() == 30
}

test "the highest rate over the longest time fits" {
  var crystal = blank(apatite, 1_000_000_000)
  crystal.grow_to(5_000_000_000, 0.0, 0)
  expect crystal.count() == 5_000_000_000_000
}

test "erased tracks don't return when the grain cools" {
  var crystal = blank(apatite, 100)
  crystal.grow_to(10_000_000, 20.0, 0)
  crystal.grow_to(11_000_000, 180.0, 1)
  expect crystal.count() == 0

  crystal.grow_to(50_000_000, -20.0, 2)
  expect crystal.count() == 3900
  expect tracks_in(crystal).all(tracks => tracks.period == 2)
}

test "a grain's tracks are the same wherever in its life it's laid down" (laid_down_after: u8) {
  source_years = Int(laid_down_after) * 10_000
  var whole_life = blank(apatite, 3), crystal = blank(apatite, 3, source_years)
  for step in 1..=20 {
    whole_life.grow_to(step * 140_000, 60.0, step)
    crystal.grow_to(step * 140_000 - source_years, 60.0, step)
  }

  expect tracks_in(crystal) == tracks_in(whole_life).map(tracks => {
    Tracks { ..tracks, formed_at: tracks.formed_at - source_years }
  })
}

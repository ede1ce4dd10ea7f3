import ./fading { Fade }
import ./fixtures { apatite, blank, tracks_in }
import ./mineral { Mineral }

test "a track at the detection limit is detectable, and one just under it isn't" {
  (detection_limit, count) = each((16 * 883, 3), (16 * 883 + 1, 1))
  var crystal = blank(Mineral { ..apatite, detection_limit }, 2)
  crystal.grow_to(2_000_000, 60.0, 0)
  expect tracks_in(crystal).sum(tracks => tracks.count) == count
}

test "a generation's turns are those of its tracks, one by one" (first: u8, count: u8, more: u8) {
  lengths: List<Nanometers> = List.filled(1 + Int(more), 16_000)
  fade = Fade { dose: 0.0, retained: whole }
  generation = Generation { period: 0, formed_at: 0, first, count, fade }
  var expected = List.filled(lengths.size, 0)
  for track in Int(first)..Int(first) + count { expected[track % lengths.size] += 1 }
  for turn, each in expected {
    expect tracks_of_turn(generation, lengths, turn).count == each
  }
}

import ./fixtures { apatite, blank, myr, tracks_in }

test "a sample that's laid down during a step only forms tracks for the rest of it" {
  var specimen = Specimen.new(0, 13 * myr, [blank(apatite, 100)])
  specimen.hold_until(10 * myr, 20.0, 0)
  specimen.hold_until(20 * myr, 20.0, 0)
  expect tracks_in(specimen.crystals[0]).sum(tracks => tracks.count) == 700
  expect specimen.age == 7 * myr
  expect specimen.steps == [Step { period: 0, start: 0, end: 7 * myr, celsius: 20.0 }]
}

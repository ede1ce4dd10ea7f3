// Compares whole studies with a plain model, at every step. The plain model is told when each step
// ends, and works out the rest from the study.

import ../fission { Model, Study }
import ./plain_heat { PlainColumn, deposit_of, height_of, start_of, surface_at }
import ./studies { varied_study }

// How many degrees the two models may differ by, since their grids do.
const tolerance = 0.1

fn expect_position(model: Model, study: Study, sample: Size, column: PlainColumn, time: Int) {
  position = model.position(sample) catch _ { panic("the study has this sample") }
  expect (position is none) == (time < deposit_of(study, sample))
  if position is some(found) {
    height = height_of(study, sample)
    expect found.depth.is_near(surface_at(study, time) - height, 0.001)
    expect found.celsius.is_near(column.celsius_at(height), tolerance)
  }
}

fn expect_agreement(study: Study) {
  var model = Model.new(study), column = PlainColumn.new(study), time = 0
  today = start_of(study, study.events.size)
  loop {
    for sample in 0..study.samples.size { expect_position(model, study, sample, column, time) }
    if not model.step() { break }

    end = today - model.years_left()
    column.go_to(study, (time + end + 1) / 2)
    column.go_to(study, end)
    time = end
  }

  expect time == today
}

test "a study agrees with the plain model" (seed: u64) { expect_agreement(varied_study(seed)) }

// The expected temperatures are exact solutions of the heat equation.

import ./fixtures { mild, sandstone }

const diffusivity = 1e-6

fn Column.at_depth(self, meters: Int) -> F64 { @temperature_at(@surface - meters * 1000) }

fn thick_sandstone() -> Column {
  Column.new([Layer { thickness: 40_000, rock: sandstone }], 100, mild)
}

test "a new column has the steady gradient of each layer, and keeps it" {
  shale = Rock { ..sandstone, conductivity: 1.2 }
  layers = [Layer { thickness: 1050, rock: shale }, Layer { thickness: 3000, rock: sandstone }]
  var column = Column.new(layers, each(7, 100, 1_000_000), mild)
  if each(false, true) { column.conduct(mild, 1000) }

  for (depth, celsius) in [(0, 10.0), (333, 26.65), (1050, 62.5), (2050, 87.5), (4050, 137.5)] {
    expect column.at_depth(depth).is_near(celsius, 1e-9)
  }
}

test "radioactive rock bends the gradient" {
  granite = Rock { conductivity: 3.0, heat_capacity: 2.3e6, heat_production: 3e-6 }
  column = Column.new([Layer { thickness: 10_000, rock: granite }], 100, mild)
  depth = each(500, 5000, 10_000)
  z = F64(depth)
  expect column.at_depth(depth).is_near(10.0 + (0.09 * z - 1.5e-6 * z * z) / 3.0, 1e-9)
}

test "a warmer surface spreads downward as an error function" {
  var column = thick_sandstone()
  for _ in 0..200 {
    column.conduct(Boundary { ..mild, surface_temperature: 30.0 }, 500)
  }

  reach = 2.0 * (diffusivity * 100_000.0 * seconds_per_year).sqrt()
  for depth in [200, 1000, 3000, 10_000] {
    z = F64(depth)
    expect column.at_depth(depth).is_near(10.0 + 0.025 * z + 20.0 * (z / reach).erfc(), 0.03)
  }
}

// The temperature in a half-space whose rock has moved down at a steady speed, in m/s. This is from
// Carslaw and Jaeger, Conduction of Heat in Solids, section 15.2.
fn under_moving_surface(z: F64, speed: F64, seconds: F64) -> F64 {
  moved = speed * seconds
  reach = 2.0 * (diffusivity * seconds).sqrt()
  mirrored = (z + moved) * (speed * z / diffusivity).exp() * ((z + moved) / reach).erfc()
  10.0 + 0.025 * (z - moved + (mirrored - (z - moved) * ((z - moved) / reach).erfc()) / 2.0)
}

test "fast burial carries cold rock down, and fast erosion brings hot rock up" {
  millimeters_a_step = each(15_000, -15_000)
  var column = thick_sandstone()
  for _ in 0..200 {
    height = column.surface + millimeters_a_step
    if millimeters_a_step > 0 {
      column.bury_to(height, sandstone, 10.0)
    } else {
      column.erode_to(height)
    }

    column.conduct(mild, 5000)
  }

  seconds = 1e6 * seconds_per_year
  for depth in [50, 1000, 3000, 8000] {
    exact = under_moving_surface(F64(depth), F64(millimeters_a_step) * 0.2 / seconds, seconds)
    expect column.at_depth(depth).is_near(exact, 0.15)
  }

  expect (column.at_depth(3000) - 85.0).abs() > 20.0
}

test "erosion uncovers the older rock, with its own conductivity" {
  var column = Column.new([Layer { thickness: 1000, rock: sandstone }], 100, mild)
  column.bury_to(1_250_000, Rock { ..sandstone, conductivity: 0.6 }, 10.0)
  column.erode_to(each(1_000_000, 950_000, 100_001))
  column.conduct(mild, 5_000_000_000)
  expect column.at_depth(100).is_near(12.5, 1e-3)
}

test "erosion leaves the rock underneath as hot as it was" {
  var column = thick_sandstone()
  column.erode_to(column.surface - 1_030_000)
  expect column.at_depth(0).is_near(35.75, 1e-9) and column.at_depth(20).is_near(36.25, 1e-9)
}

// The heat above 0 degrees, in J/m^2, with the temperature on a straight line through each cell.
fn Column.heat(self) -> F64 {
  var heat = 0.0
  for i, cell in @cells {
    top = @cells.get(i + 1)?.base else @surface
    mean = (@temperature_at(cell.base) + @temperature_at(top)) / 2.0
    heat += cell.rock.heat_capacity * F64(top - cell.base) / 1000.0 * mean
  }

  heat
}

test "a burial brings just the heat of its own rock, however coarse the cells are" (
  meters: u8,
  cell: u8,
  millimeters: u16,
  celsius: SurfaceTemperature,
) {
  rock = each(sandstone, Rock { ..sandstone, heat_capacity: 4e6 })
  var column =
    Column.new([Layer { thickness: 1 + Int(meters), rock: sandstone }], 1 + Int(cell), mild)

  // The burial goes on until it has started a cell. Short of that, the surface's new temperature
  // would also count as heat in the old top cell.
  top = column.cells[column.cells.size - 1]
  room = if rock == sandstone {
    top.base + 1000 * column.grid.cell_size - column.surface
  } else {
    0
  }

  added = room + 1 + millimeters

  expected = column.heat() + rock.heat_capacity * F64(added) / 1000.0 * celsius
  column.bury_to(column.surface + added, rock, celsius)
  expect column.heat().is_near(expected, 1.0)
}

test "a different rock starts a cell of its own, however little it differs" {
  rock = each(
    Rock { ..sandstone, conductivity: 2.5 },
    Rock { ..sandstone, heat_capacity: 2.5e6 },
    Rock { ..sandstone, heat_production: 1e-7 },
  )

  var column = Column.new([Layer { thickness: 30, rock: sandstone }], 100, mild)
  column.bury_to(50_000, rock, 10.0)
  expect column.cells.map(cell => (cell.base, cell.rock)) == [(0, sandstone), (30_000, rock)]
}

test "many thin deposits make few cells" {
  var column = Column.new([Layer { thickness: 1000, rock: sandstone }], 100, mild)
  for _ in 0..1000 { column.bury_to(column.surface + 500, sandstone, 10.0) }
  expect column.cells.size == 15
}

// Lays down 5 m of lava, and leaves it for some years.
fn Column.erupt(edit self, time: Years, years: F64) {
  @brace_for_shock(time)
  @bury_to(@surface + 5000, sandstone, 1100.0)
  @conduct(Boundary { ..mild, surface_temperature: 1100.0 }, 1)
  @brace_for_shock(time + 1)
  @conduct(mild, years)
}

test "a shock thins the cells toward the surface, even after erosion, and moves no heat or contact" {
  shale = Rock { ..sandstone, conductivity: 1.2 }
  layers = [Layer { thickness: 33, rock: shale }, Layer { thickness: 3000, rock: sandstone }]
  var column = Column.new(layers, each(7, 100, 5000), mild)
  heat = column.heat()
  column.brace_for_shock(0)
  expect column.heat().is_near(heat, 1.0)

  column.erode_to(column.surface - each(0, 20_000, 1_000_000))
  for i, cell in column.cells {
    thickness = column.top_of(i).0 - cell.base
    expect thickness <= min(1000 * column.grid.cell_size, 50 + (column.surface - cell.base) / 20)
    expect (cell.rock == shale) == (cell.base >= 3_000_000)
  }
}

test "heat is conducted in parts only after a shock, until that's long past and the surface is slow" {
  var column = thick_sandstone()
  expect column.parts_for(1, column.surface + 100_000) == 1

  column.brace_for_shock(0)
  expect column.parts_for(1, column.surface) == 100
  column.conduct(mild, 900)
  expect column.parts_for(100, column.surface) == 10

  // Heat spreads 5.6 m in a year.
  expect column.parts_for(1, column.surface + each(1000, -1000)) == 13
  expect column.parts_for(1, column.surface + 100) == 1
}

test "lava that has cooled leaves no thin cells behind" {
  var column = thick_sandstone()
  column.erupt(0, 100_000)
  after_one = column.cells.size
  for flow in 1..=100 { column.erupt(flow * 100_001, 100_000) }
  expect column.cells.size < after_one + 100
}

// The sandstone's top cell is a sliver of 1 m, which could join the one under it.
test "the first shock joins thin cells only if the history's heat has had time to spread" {
  shale = Rock { ..sandstone, conductivity: 1.2 }
  layers = [Layer { thickness: 300, rock: shale }, Layer { thickness: 1001, rock: sandstone }]
  years = each(1, 1_000_000)
  var column = Column.new(layers, 100, mild)
  column.brace_for_shock(years)
  expect column.cells.any(cell => cell.base == 1_000_000) == (years == 1)
}

test "no rock gets colder than the coldest surface, or overflows" (
  first: Layer,
  second: Layer,
  before: Boundary,
  after: Boundary,
  years: Span,
  film: u8,
) {
  var column = Column.new([first, second], 50_000, before)
  if each(false, true) { column.brace_for_shock(0) }
  column.bury_to(column.surface + film, second.rock, after.surface_temperature)
  column.conduct(after, F64(years))
  coldest = min(before.surface_temperature, after.surface_temperature)
  expect column.cells.all(cell => cell.celsius.is_finite() and cell.celsius >= coldest - 1e-9)
}

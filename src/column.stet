// Conducts heat through a column of rock. The grid is fixed to the rock, and only the surface
// moves, so buried or uplifted rock carries its heat with it.

import ./shock { Aftermath, finest_detail }
import ./stated
import ./units { HeatFlow, Height, Meters, Span, SurfaceTemperature, Years }
import ./units { millimeters_per_meter, seconds_per_year }

pub type Conductivity = F64 where 1e-3 <= it <= 1e3
pub type HeatCapacity = F64 where 1e3 <= it <= 1e9
pub type HeatProduction = F64 where 0.0 <= it <= 1.0

pub data Rock {
  // In W/(m K). Granite has about 3.
  conductivity: Conductivity,

  // In J/(m^3 K), which is density times specific heat. Granite has about 2.3e6.
  heat_capacity: HeatCapacity,

  // In W/m^3. Granite has about 2.5e-6.
  heat_production: HeatProduction,
}

// In m^2/s.
fn Rock.diffusivity(self) -> F64 { @conductivity / @heat_capacity }

pub data Layer { thickness: Meters, rock: Rock }

// What holds at the column's two ends.
pub data Boundary {
  // In degrees Celsius.
  surface_temperature: SurfaceTemperature,

  // The heat that enters through the base, in W/m^2. A typical continent has 0.06.
  heat_flow: HeatFlow,
}

// A cell reaches from its base to the next one's, or to the surface. `celsius` is at its base.
data Cell { base: Height, rock: Rock, celsius: F64 }

// How finely heat is followed. There's no aftermath until there's been a shock.
data Grid { cell_size: Meters, aftermath: Aftermath? = none }

// The cells are in order from the bottom up.
pub type Column {
  cells: List<Cell>,
  grid: Grid,
  pub readonly surface: Height,
  surface_celsius: F64,
}
  // The cells fill the column, and each has some thickness, so that nothing divides by zero.
  claim if @surface > 0 { @cells.size > 0 and @cells[0].base == 0 }
  claim every cell in @cells { cell.base < @surface }
  claim are_in_order(@cells)

spec fn are_in_order(cells: [Cell]) -> Bool {
  every j in 0..cells.size {
    every i in 0..j { cells[i].base < cells[j].base }
  }
}

// Makes a column that has had this boundary forever. The layers are in order from the top down.
pub fn Column.new(layers: [Layer], cell_size: Meters, boundary: Boundary) -> Column {
  proved require layers.size > 0
    and stated.millimeters(layers.sum(layer => layer.thickness)) <= stated.thickest_column

  claim result.surface == stated.millimeters(layers.sum(layer => layer.thickness))

  var column = Column { cells: [], grid: Grid { cell_size }, surface: 0, surface_celsius: 0.0 }
  for layer in reverse layers {
    column.fill_to(column.surface + layer.thickness * millimeters_per_meter, layer.rock, 0.0)
  }

  column.solve(boundary, per_second: 0.0)
  column
}

// Lays down rock of some temperature, until the surface is at a new height.
pub fn Column.bury_to(edit self, height: Height, rock: Rock, celsius: F64) {
  require 0 < @surface <= height

  top = @cells.size - 1
  (base_capacity, surface_capacity) = (@capacity_at(top), @capacity_at(top + 1))
  surface_celsius = @surface_celsius
  @fill_to(height, rock, celsius)

  // The ends of the old top cell now stand for some new rock too. Mixing the two keeps a thin hot
  // layer from passing for a whole cell of it, or for none.
  @cells[top].celsius =
    celsius + (@cells[top].celsius - celsius) * base_capacity / @capacity_at(top)
  if top + 1 < @cells.size {
    @cells[top + 1].celsius =
      celsius + (surface_celsius - celsius) * surface_capacity / @capacity_at(top + 1)
  }
}

fn Column.fill_to(edit self, height: Height, rock: Rock, celsius: F64) {
  require height >= @surface

  // The top cell fills up before another starts, so that short steps don't make many thin cells.
  var base: Int = @surface
  if @cells.last() is some(top) and top.rock == rock {
    base = max(base, top.base + @grid.thickest_from(top.base))
  }

  while base < height {
    @cells.push(Cell { base, rock, celsius })
    base += @grid.thickest_from(base)
  }

  (@surface, @surface_celsius) = (height, celsius)
}

// Returns how many millimeters thick a cell may be, given its base.
fn Grid.thickest_from(self, base: Height) -> Int {
  // It's never under the 5 cm that NOTES.md gives for a cell at the surface.
  claim 50 <= result <= stated.millimeters(@cell_size)

  size = @cell_size * millimeters_per_meter
  aftermath = @aftermath else return size
  min(size, aftermath.thickest_from(base))
}

// Gets ready for a shock, some years into the history. Its heat begins in a skin that's far thinner
// than a usual cell, which would smear it over rock that it never reaches.
pub fn Column.brace_for_shock(edit self, time: Years) {
  require @surface > 0

  // The heat that's already there has spread since the shock before, or for the whole history.
  @refine(@grid.aftermath?.years else F64(time))
  @grid.aftermath = Aftermath { focus: @surface, years: 0.0 }
}

// Makes the cells get thinner toward the surface. Thin ones from earlier shocks are joined again
// once their heat has spread, or else each lava flow would slow all the later steps.
fn Column.refine(edit self, spread_years: F64) {
  require @surface > 0

  claim @surface == old @surface

  // Setting the focus here, and not in the callers, spares the loop a test for it on each cell.
  @grid.aftermath = Aftermath { focus: @surface, years: spread_years }
  var cells = List<Cell>()
  for i, cell in @cells {
    invariant every each in cells { i > 0 and each.base < @top_of(i - 1).0 }

    top = @top_of(i).0
    if cells.last() is some(below)
        and below.rock == cell.rock
        and @can_reach(below, top, spread_years) {
      continue
    }

    cells.push(cell)
    var base = cell.base
    while top - base > @grid.thickest_from(base) {
      invariant base < top and every each in cells { each.base <= base }
      decreases top - base

      base += min(@grid.thickest_from(base), (top - base) / 2)
      cells.push(Cell { ..cell, base, celsius: @temperature_at(base) })
    }
  }

  @cells = cells
}

// Whether a cell could reach up to a height, and still follow heat that has spread for some years.
fn Column.can_reach(self, cell: Cell, top: Height, spread_years: F64) -> Bool {
  thickness = top - cell.base
  thickness <= @grid.thickest_from(cell.base)
    and F64(thickness) <= finest_detail(cell.rock.diffusivity(), spread_years)
}

// Returns the heat capacity that a cell's base stands for, in J/(m^2 K). That's half of the cell
// and half of the one below. The index after the last cell's means the surface.
fn Column.capacity_at(self, index: Size) -> F64 {
  require index <= @cells.size

  below = if index > 0 { @capacity_of(index - 1) } else { 0.0 }
  above = if index < @cells.size { @capacity_of(index) } else { 0.0 }
  (below + above) / 2.0
}

fn Column.capacity_of(self, index: Size) -> F64 {
  require index < @cells.size

  cell = @cells[index]
  cell.rock.heat_capacity * F64(@top_of(index).0 - cell.base) / F64(millimeters_per_meter)
}

// Removes the rock above a height.
pub fn Column.erode_to(edit self, height: Height) {
  require 0 < height <= @surface

  @surface_celsius = @temperature_at(height)
  @cells.truncate(@cells.partition_point(cell => cell.base < height))
  @surface = height

  // The surface would otherwise leave its thin cells behind, while the rock may still be hot.
  if @grid.aftermath is some(aftermath) { @refine(aftermath.years) }
}

// Returns how many equal parts to conduct some years in, while the surface moves to a height.
pub fn Column.parts_for(self, years: Span, height: Height) -> Int {
  require @surface > 0

  // NOTES.md allows up to 100 parts.
  claim 1 <= result <= 100

  aftermath = @grid.aftermath else return 1
  aftermath.parts_for(years, height - @surface, @cells[@cells.size - 1].rock.diffusivity())
}

pub fn Column.conduct(edit self, boundary: Boundary, years: F64) {
  @solve(boundary, per_second: 1.0 / (years * seconds_per_year))
  if edit @grid.aftermath is some(aftermath) { aftermath.years += years }
}

// Takes one backward Euler step, which is stable however long it is. `per_second` is one over its
// length, so zero gives the steady state. Half of each cell's capacity and production go to each of
// its ends.
fn Column.solve(edit self, boundary: Boundary, per_second: F64) {
  // On the way up, the heat that arrives at a cell's base from below is `supply - drain * T`, where
  // T is the new temperature there. This form of elimination never subtracts two large
  // conductances, so a very thin cell costs no accuracy.
  var supply: F64 = boundary.heat_flow, drain = 0.0
  var shares_of_above = List.filled(@cells.size, 0.0)
  for i in 0..@cells.size {
    (top, top_celsius) = @top_of(i)
    edit cell = @cells[i]
    meters = F64(top - cell.base) / F64(millimeters_per_meter)
    conductance = cell.rock.conductivity / meters
    storage = cell.rock.heat_capacity * meters / 2.0 * per_second
    production = cell.rock.heat_production * meters / 2.0

    supply += production + storage * cell.celsius
    drain += storage
    share = conductance / (conductance + drain)
    shares_of_above[i] = share
    cell.celsius = supply / (conductance + drain)

    supply = share * supply + production + storage * top_celsius
    drain = share * drain + storage
  }

  // On the way down, each base adds its share of the temperature above it.
  @surface_celsius = boundary.surface_temperature
  var above = @surface_celsius
  for i in reverse 0..@cells.size {
    @cells[i].celsius += shares_of_above[i] * above
    above = @cells[i].celsius
  }
}

// Returns the height and the temperature of a cell's top.
fn Column.top_of(self, index: Size) -> (Height, F64) {
  above = @cells.get(index + 1) else return (@surface, @surface_celsius)
  (above.base, above.celsius)
}

// Returns the temperature in degrees Celsius.
pub fn Column.temperature_at(self, height: Height) -> F64 {
  require @surface > 0 and height <= @surface

  index = @cells.partition_point(cell => cell.base <= height) - 1
  cell = @cells[index]
  (top, top_celsius) = @top_of(index)
  cell.celsius + (top_celsius - cell.celsius) * F64(height - cell.base) / F64(top - cell.base)
}

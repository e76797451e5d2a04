// Makes the island that a seed stands for.
import splitmix
import ./land { band_size, cell_of, lagoon_depth, stages, tile_width }

// A roughly round part of the island. Positions run from 0 to 1, eastward and southward.
table Feature | x: F64 | y: F64 | radius: F64 | roughness: F64 {
  lagoon      | 0.62   | 0.62   | 0.15        | 0.3
  coast       | 0.5    | 0.5    | 0.44        | 0.25
  hill        | 0.42   | 0.3    | 0.08        | 1.0
  wood        | 0.3    | 0.52   | 0.16        | 1.0
}

pub const lagoon_center = (Feature.lagoon.x, Feature.lagoon.y)

// Cells are made in runs of this many, from west to east.
const run_size = 64

pub fn generate(edit cells: [u8], side: Size, seed: u64) {
  require cells.size == side * side, side % run_size == 0

  positions = List.filled_by(side, at => F64(at) / F64(side))
  (relief, age) = (Noise.new(7, seed), Noise.new(11, ~seed))
  cells.parallel_chunks(band_size, (first, edit band) => {
    for at in 0..band_size by run_size {
      run = first_cells(positions, relief, age, (first + at) % side, (first + at) / side)
      for piece in 0..run_size by tile_width {
        band[land.offset_of(at + piece)..][..tile_width].copy_from(run[piece..piece + tile_width])
      }
    }
  })
}

// Starts with heather, and paints each feature that's near enough over it.
simd fn first_cells(
  positions: [F64],
  relief: Noise,
  age: Noise,
  column: Size,
  row: Size,
) -> [u8; run_size] {
  (xs, y) = (positions[column..column + run_size], positions[row])
  (reliefs, shares) = (relief.run(xs, y), age.run(xs, y))
  var ages = [u8(0); run_size], cells = [u8(0); run_size]
  for k in 0..run_size {
    ages[k] = u8((shares[k] * F64(stages)).to_int_clamped(0, stages - 1))
  }

  for k in 0..run_size { cells[k] = cell_of(:heather, ages[k]) }

  if Feature.wood.is_near(xs, y) {
    for k in 0..run_size {
      wood = Feature.wood.measure(xs[k], y, reliefs[k])
      cells[k] = if wood < 1.0 { cell_of(:pines, ages[k]) } else { cells[k] }
    }
  }

  if Feature.hill.is_near(xs, y) {
    for k in 0..run_size {
      hill = Feature.hill.measure(xs[k], y, reliefs[k])
      cells[k] = if hill < 1.0 { cell_of(:rock, 0) } else { cells[k] }
    }
  }

  for k in 0..run_size {
    coast = Feature.coast.measure(xs[k], y, reliefs[k])
    ashore = if coast > 0.88 { cell_of(:sand, 0) } else { cells[k] }
    cells[k] = if coast > 1.0 { cell_of(:sea, ages[k]) } else { ashore }
  }

  if Feature.lagoon.is_near(xs, y) {
    for k in 0..run_size {
      lagoon = Feature.lagoon.measure(xs[k], y, reliefs[k])
      bed = (lagoon * F64(lagoon_depth)).to_int_clamped(0, lagoon_depth - 1)
      cells[k] = if lagoon < 1.0 { cell_of(:lagoon, bed) } else { cells[k] }
    }
  }

  cells
}

// This is about 0 at the middle of the feature, and 1 at its edge.
inline fn Feature.measure(self, x: F64, y: F64, relief: F64) -> F64 {
  @distance(x, y) / @radius + (relief - 0.5) * @roughness
}

// Whether any of a run could be inside the feature, with a margin for rounding.
inline fn Feature.is_near(self, xs: [F64], y: F64) -> Bool {
  @measure(@x.clamp(xs[0], xs[run_size - 1]), y, 0.0) < 1.001
}

inline fn Feature.distance(self, x: F64, y: F64) -> F64 {
  ((x - @x) * (x - @x) + (y - @y) * (y - @y)).sqrt()
}

// A number from 0 to 1 that rises and falls about `scale` times across the island. It's blended
// between the corners of a grid.
type Noise { scale: F64, corners: [[F64; grid_size]; grid_size] }

const grid_size = 16

fn Noise.new(scale: Size, seed: u64) -> Noise {
  require scale < grid_size

  var corners = [[0.0; grid_size]; grid_size]
  for row in 0..=scale {
    for column in 0..=scale { corners[row][column] = corner(column, row, seed) }
  }

  Noise { scale: F64(scale), corners }
}

inline fn Noise.run(self, xs: [F64], y: F64) -> [F64; run_size] {
  require xs.size == run_size

  (top, down) = on_grid(y * @scale)
  var values = [0.0; run_size]

  // Each of the grid's squares that the run meets, usually one or two, takes over at its west edge.
  for left in on_grid(xs[0] * @scale).0..=on_grid(xs[run_size - 1] * @scale).0 {
    (north_west, north_east) = (@corners[top][left], @corners[top][left + 1])
    (south_west, south_east) = (@corners[top + 1][left], @corners[top + 1][left + 1])
    for k in 0..run_size {
      across = xs[k] * @scale - F64(left)
      value =
        blend(blend(north_west, north_east, across), blend(south_west, south_east, across), down)
      values[k] = if across >= 0.0 { value } else { values[k] }
    }
  }

  values
}

// Returns the grid's line before this position, and how far it is from there to the next.
fn on_grid(position: F64) -> (Size, F64) {
  line = position.to_int_clamped(0, 255)
  (line, position - F64(line))
}

fn corner(column: Size, row: Size, seed: u64) -> F64 {
  F64(splitmix.mix(seed +% u64(row * 256 + column)) >> 48) / 65536.0
}

inline fn blend(from: F64, to: F64, share: F64) -> F64 { from + (to - from) * share }

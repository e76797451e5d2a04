// The island written plainly, a cell at a time and row after row. Tests compare land.stet and
// terrain.stet with it.
import splitmix
import ./land { Ground, Stage, lagoon_depth, stages, tall_pine }
import ./terrain { lagoon_center }

pub fn cell_of(ground: Ground, stage: Stage) -> u8 { u8(Int(ground) * stages + stage) }

pub fn ground_of(cell: u8) -> Ground { Ground.all[Int(cell) / stages] }

pub fn stage_of(cell: u8) -> Stage { Int(cell) % stages }

pub fn generate(edit cells: [u8], side: Size, seed: u64) {
  require cells.size == side * side

  for row in 0..side {
    for column in 0..side {
      cells[row * side + column] = first_cell(F64(column) / F64(side), F64(row) / F64(side), seed)
    }
  }
}

fn first_cell(x: F64, y: F64, seed: u64) -> u8 {
  relief = noise(x, y, 7.0, seed)
  stage = (noise(x, y, 11.0, ~seed) * F64(stages)).to_int_clamped(0, stages - 1)

  // Each of these is 0 at the middle of its feature, and about 1 at the edge.
  lagoon = distance(x, y, lagoon_center) / 0.15 + (relief - 0.5) * 0.3
  coast = distance(x, y, (0.5, 0.5)) / 0.44 + (relief - 0.5) * 0.25
  hill = distance(x, y, (0.42, 0.3)) / 0.08 + (relief - 0.5)
  wood = distance(x, y, (0.3, 0.52)) / 0.16 + (relief - 0.5)

  if lagoon < 1.0 {
    return cell_of(:lagoon, (lagoon * F64(lagoon_depth)).to_int_clamped(0, lagoon_depth - 1))
  }

  if coast > 1.0 { return cell_of(:sea, stage) }
  if coast > 0.88 { return cell_of(:sand, 0) }
  if hill < 1.0 { return cell_of(:rock, 0) }
  cell_of(if wood < 1.0 { :pines } else { :heather }, stage)
}

fn distance(x: F64, y: F64, to: (F64, F64)) -> F64 {
  ((x - to.0) * (x - to.0) + (y - to.1) * (y - to.1)).sqrt()
}

// Returns a number from 0 to 1 that rises and falls about `scale` times across the island.
fn noise(x: F64, y: F64, scale: F64, seed: u64) -> F64 {
  (column, row) = (x * scale, y * scale)
  (left, top) = (column.to_int_clamped(0, 255), row.to_int_clamped(0, 255))
  across = column - F64(left)
  upper = blend(corner(left, top, seed), corner(left + 1, top, seed), across)
  lower = blend(corner(left, top + 1, seed), corner(left + 1, top + 1, seed), across)
  blend(upper, lower, row - F64(top))
}

fn corner(column: Size, row: Size, seed: u64) -> F64 {
  F64(splitmix.mix(seed +% u64(row * 256 + column)) >> 48) / 65536.0
}

fn blend(from: F64, to: F64, share: F64) -> F64 { from + (to - from) * share }

pub fn grow(edit cells: [u8], salt: u32) {
  for at in 0..cells.size {
    ground = ground_of(cells[at])
    if luck(at, salt) < ground.pace {
      cells[at] = cell_of(ground, (stage_of(cells[at]) + 1) % stages)
    }
  }
}

fn luck(at: Int, salt: u32) -> u8 {
  mixed = (u32.wrap(at) ^ salt) *% 0x9e37_79b1
  u8(((mixed ^ (mixed >> 15)) *% 0x85eb_ca6b) >> 24)
}

pub fn fell_tall_pines(edit cells: [u8]) {
  for edit cell in cells {
    if ground_of(cell) == :pines and stage_of(cell) >= tall_pine { cell = cell_of(:pines, 0) }
  }
}

// Stores these cells as land.stet does.
pub fn stored(plain: [u8]) -> List<u8> {
  var cells = List.filled(plain.size, u8(255))
  for number, cell in plain {
    cells[land.offset_of(number)] = land.cell_of(ground_of(cell), stage_of(cell))
  }

  cells
}

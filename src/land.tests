import random
import ./plain_land

fn island(seed: u64) -> List<u8> {
  var cells = List.filled(64 * 64, u8(0))
  generate(edit cells, 64, seed)
  cells
}

test "every island has each kind of ground, and sea all round it" (seed: u64) {
  cells = island(seed)
  for ground in Ground.all { expect cells.any(cell => ground_of(cell) == ground) }
  for at in 0..64 {
    for edge in [at, at * 64] { expect ground_of(cells[offset_of(edge)]) == :sea }
  }
}

// Stores the plain version's cells as this module does.
fn stored(plain: [u8]) -> List<u8> {
  var cells = List.filled(plain.size, u8(255))
  for number, cell in plain {
    cells[offset_of(number)] = cell_of(plain_land.ground_of(cell), plain_land.stage_of(cell))
  }

  cells
}

// Any cells at all, among enough sand that some tiles have one growing cell, or none.
test "growth and a gale match a plain version" (seed: u64, salt: u32) {
  var rng = random.new(seed)
  rarity = each(1, 40)
  var plain = List.filled_by(3 * band_size, _ => {
    ground = if rng.below(rarity) == 0 {
      Ground.all[rng.below(Ground.all.size)]
    } else {
      Ground.sand
    }

    plain_land.cell_of(ground, rng.below(stages))
  })

  var cells = stored(plain)
  for index in 0..3 {
    edit band = cells.chunk(index, band_size)
    grow(edit band, index * band_size, growing_tiles(band), salt, [])
  }

  plain_land.grow(edit plain, salt)
  expect cells == stored(plain)

  fell_tall_pines(edit cells)
  plain_land.fell_tall_pines(edit plain)
  expect cells == stored(plain)
}

test "a gale fells just the tall pines" {
  var cells = [cell_of(:pines, 9), cell_of(:pines, 10), cell_of(:heather, 20)]
  fell_tall_pines(edit cells)
  expect cells == [cell_of(:pines, 9), cell_of(:pines, 0), cell_of(:heather, 20)]
}

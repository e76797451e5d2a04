import random
import ./plain_land

// Any cells at all, among enough sand that some tiles have one growing cell, or none.
test "growth and a gale match a plain version" (seed: u64, salt: u32) {
  var rng = random.new(seed)
  rarity = each(1, 40)
  var plain = List.filled_by(3 * band_size, _ => {
    ground = if rng.below(rarity) == 0 {
      Ground.all[rng.below(Ground.all.size)]
    } else {
      Ground.sand
    }

    plain_land.cell_of(ground, rng.below(stages))
  })

  var cells = plain_land.stored(plain)
  for index in 0..3 {
    edit band = cells.chunk(index, band_size)
    grow(edit band, index * band_size, growing_tiles(band), salt, [])
  }

  plain_land.grow(edit plain, salt)
  expect cells == plain_land.stored(plain)

  fell_tall_pines(edit cells)
  plain_land.fell_tall_pines(edit plain)
  expect cells == plain_land.stored(plain)
}

test "a gale fells just the tall pines" {
  var cells = [cell_of(:pines, 9), cell_of(:pines, 10), cell_of(:heather, 20)]
  fell_tall_pines(edit cells)
  expect cells == [cell_of(:pines, 9), cell_of(:pines, 0), cell_of(:heather, 20)]
}

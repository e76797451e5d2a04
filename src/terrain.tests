import ./plain_land

fn island(seed: u64) -> List<u8> {
  var cells = List.filled(64 * 64, u8(0))
  generate(edit cells, 64, seed)
  cells
}

test "every island has each kind of ground, and sea all round it" (seed: u64) {
  cells = island(seed)
  for ground in land.Ground.all { expect cells.any(cell => land.ground_of(cell) == ground) }
  for at in 0..64 {
    for edge in [at, at * 64] { expect land.ground_of(cells[land.offset_of(edge)]) == :sea }
  }
}

// At 448 and 704, some cells fall exactly on a line of a noise's grid.
test "an island of any size matches a plain version" {
  side = each(64, 128, 448, 704)
  var cells = List.filled(side * side, u8(0)), plain = List.filled(side * side, u8(0))
  generate(edit cells, side, u64(side))
  plain_land.generate(edit plain, side, u64(side))
  expect cells == plain_land.stored(plain)
}

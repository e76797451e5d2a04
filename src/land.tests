fn island(seed: u64) -> List<u8> {
  var cells = List.filled(64 * 64, u8(0))
  generate(edit cells, 64, seed)
  cells
}

test "every island has each kind of ground, and sea all round it" (seed: u64) {
  cells = island(seed)
  for ground in Ground.all { expect cells.any(cell => ground_of(cell) == ground) }
  for at in 0..64 {
    for edge in [at, at * 64] { expect ground_of(cells[edge]) == :sea }
  }
}

test "growth matches a plain version" (kinds: List<(Ground, Stage)>, salt: u32) {
  var cells = kinds.map(((ground, stage)) => cell_of(ground, stage))
  grow(edit cells, salt)
  for at, (ground, stage) in kinds {
    expect ground_of(cells[at]) == ground
    expect stage_of(cells[at])
      == if luck(at, salt) < ground.pace { (stage + 1) % 32 } else { stage }
  }
}

test "a gale fells just the tall pines" {
  var cells = [cell_of(:pines, 9), cell_of(:pines, 10), cell_of(:heather, 20)]
  fell_tall_pines(edit cells)
  expect cells == [cell_of(:pines, 9), cell_of(:pines, 0), cell_of(:heather, 20)]
}

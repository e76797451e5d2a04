// Draws the island from a sample of its cells.
import ./land { Ground, Stage }
import ./terrain
import ./traveller { Place }
import ./world { World }

const columns = 64
const rows = 24

const legend = "  V vault   L lighthouse   H harbour   B beach   S sluice   @ you\n"
  + "  A i pines   _ fallen   . \" * heather   ^ hill   = lagoon   % mud   W wreck"

table glyph(ground: Ground, stage: Stage, is_under_water: Bool) -> u8 {
  :sea     | 0..=2   | _     => '~'
  :sea     | _       | _     => ' '
  :sand    | _       | _     => ':'
  :rock    | _       | _     => '^'
  :heather | 0..=11  | _     => '.'
  :heather | 12..=25 | _     => '"'
  :heather | _       | _     => '*'
  :pines   | 0..=2   | _     => '_'
  :pines   | 3..=9   | _     => 'i'
  :pines   | _       | _     => 'A'
  :lagoon  | _       | true  => '='
  :lagoon  | _       | false => '%'
}

pub fn draw(world: World, here: Place) -> Text {
  var grid = List.filled_by(rows, row => List.filled_by(columns, column => {
    cell = sample(world, column, row)
    stage = land.stage_of(cell)
    glyph(land.ground_of(cell), stage, stage < world.water())
  }))

  for place in Place.all {
    (column, row) = position(place, world)
    if place == here {
      grid[row][column - 1..column + 2].copy_from("[@]")
    } else if place != :lagoon {
      grid[row][column - 1..column + 2].copy_from("[{place.name[..1].upper_ascii()}]")
    } else if world.has(:ferry_wrecked) {
      grid[row][column - 1..column + 2].copy_from("[W]")
    }
  }

  grid.map(line => "  " + line.trim_end().utf8_lossy()).join("\n") + "\n\n" + legend
}

fn sample(world: World, column: Size, row: Size) -> u8 {
  world.cell(column * world.side / columns, row * world.side / rows)
}

// Each island has its own coast, so a place on the shore is found by walking out to it.
fn position(place: Place, world: World) -> (Int, Int) {
  lagoon = (to_grid(terrain.lagoon_center.0, columns), to_grid(terrain.lagoon_center.1, rows))
  match place {
    :vault => (27, 9)
    :lagoon => lagoon
    :lighthouse => shore(world, (36, 8), (1, -1))
    :harbour => shore(world, (32, 10), (1, 0))
    :beach => shore(world, (28, 13), (-2, 1))
    :sluice => shore(world, lagoon, (1, 1))
  }
}

fn to_grid(share: F64, size: Size) -> Int { (share * F64(size)).to_int_clamped(0, size - 1) }

// Returns the last point before the sea, or before the margin that a marker needs.
fn shore(world: World, from: (Int, Int), step: (Int, Int)) -> (Int, Int) {
  var at = from
  loop {
    next = (at.0 + step.0, at.1 + step.1)
    if not (1 <= next.0 < columns - 1 and 0 <= next.1 < rows) { return at }
    if land.ground_of(sample(world, next.0, next.1)) == :sea { return at }
    at = next
  }
}

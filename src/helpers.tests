// What the tests of several modules share.
import ./vault { Vault }
import ./world { World }

// Lets a night pass, and throws its backup away.
pub fn pass_night(edit world: World) {
  var vault = Vault.new(world.blocks())
  world.back_up_and_pass_night(edit vault, 1)
}

// Lets nights pass until this day. Unless it's given a world, it starts a small one.
pub fn world_on(day: u64, take from: World = World.new(1, 64)) -> World {
  while from.day() < day { pass_night(edit from) }
  from
}

// The files of a saved game, in the order that a folder lists them. Their names are spelled out
// here, so that a slip in save_folder.stet can't change the tests too.
pub table OwnFile | file_name: Str {
  a               | "A.tape"
  b               | "B.tape"
  c               | "C.tape"
  d               | "D.tape"
  e               | "E.tape"
  state           | "game.state"
  world           | "game.world"
}

// A script is the lines that a player types, with a comma and a space between them.
pub fn lines_of(script: Str) -> List<Text> {
  if script.is_empty() { [] } else { script.split_text(", ").map(line => "{line}") }
}

pub fn sleeps(nights: Size) -> Text { List.filled(nights, "sleep").join(", ") }

// The solution, in stages. These two end on day 16, eight nights from the wreck in a dry lagoon.
pub const to_open_sluice = "go beach, take crank, travel E, go harbour, read, go sluice, use crank"
pub const to_open_sluice_without_telegram = "go beach, take crank, travel E, go sluice, use crank"

pub const to_wreck = "{to_open_sluice}, {sleeps(8)}, go lagoon"

// These two end with the lamp lit on day 16, five nights from the rescue.
pub const from_wreck_to_lit_lamp = "open, take bulb, travel E, go lighthouse, use bulb"
pub const to_lit_lamp = "{to_wreck}, {from_wreck_to_lit_lamp}"

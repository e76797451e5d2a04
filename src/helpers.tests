import ./vault { Vault }
import ./world { World }

// Lets a night pass, and throws its backup away.
pub fn pass_night(edit world: World) {
  var vault = Vault.new(world.blocks())
  world.back_up_and_pass_night(edit vault, 1)
}

// Keeps a game in its folder: what goes in each file, and when it's written.
import bytes { Bytes }
import io
import ./game { Game, Progress }
import ./rotation { Night, Slot }
import ./save_folder { Part, SaveFolder, Unplayable, Version, index_name }
import ./tape { Framing, Tape }
import ./timeline { Percent }
import ./vault { Vault }
import ./world { Side, World }

// What's in the folder's index.
data Note { game_id: u64, side: Side, progress: Progress }
Note is Bytes { is_saved = true }

// What comes before the image in a tape's file, or the world's, which has no framing. The id and
// the night make it differ from another game's file, or an older one, even if the image is the
// same.
data Head { game_id: u64, tonight: Night, framing: Framing? }
Head is Bytes { is_saved = true }

pub type Save {
  folder: SaveFolder,
  game_id: u64,
  tonight: Night,  // The tapes of the nights before this one are in their files.
}

// Begins a save in a folder that has no game.
pub fn Save.start(take folder: SaveFolder) -> Save {
  folder.recover()
  Save { folder, game_id: Random.bytes(8).load_le64(0), tonight: 1 }
}

// The options that a game keeps, if they were given again.
pub data Given { seed: u64?, power_cuts: Percent? }

// An option that was given differently, and the game's own value for it.
pub type Mismatch = seed(u64) | power_cuts(Percent)

// Returns the game that's in the folder, and its save. A refusal comes before any change there.
pub fn Save.resume(take folder: SaveFolder, given: Given) -> (Save, Game) {
  claim never uses files except [files.read, SaveFolder.recover]
  claim before SaveFolder.recover(_) { Game.resume returned _ }
  claim if SaveFolder.recover called { succeeds or fails io.Error }

  note = bytes.try_decode<Note>(folder.note()) else fail Unplayable.damaged(index_name)
  live =
    take read_world(edit folder, note.side) else fail Unplayable.damaged(Part.world.file_name())
  (seed, power_cuts) = (live.seed(), note.progress.drive.power_cuts)
  if given.seed is some(asked) and asked != seed { fail Mismatch.seed(seed) }
  if given.power_cuts is some(asked) and asked != power_cuts {
    fail Mismatch.power_cuts(power_cuts)
  }

  var tapes: [Tape?; 5] = [none, none, none, none, none]
  for slot in Slot.all { tapes[Int(slot)] = read_tape(edit folder, slot) }
  game = Game.resume(note.progress, live, tapes)

  folder.recover()
  (Save { folder, game_id: note.game_id, tonight: note.progress.drive.tonight }, game)
}

fn read_world(edit folder: SaveFolder, side: Side) -> World? {
  contents = try folder.look_for(:world)
  World.of(side, take contents.image)
}

fn read_tape(edit folder: SaveFolder, slot: Slot) -> Tape? {
  contents = try folder.look_for(:tape(slot))
  head = try bytes.try_decode<Head>(contents.head)
  Tape.of(try head.framing, take contents.image)
}

// Makes the folder hold the game, whichever of the two has changed.
pub fn Save.record(edit self, game: Game) {
  @folder.check_in_place()
  (live, vault) = (game.timeline.world, game.timeline.vault)
  for slot in Slot.all {
    if @needs_tape_written(vault, slot) { @write_tape(vault, slot) }
  }

  world = Version(@head(vault.tonight, none), live.image)
  if not @folder.holds(:world, world) { @folder.write(:world, world) }

  @folder.commit(bytes.encode(Note {
    game_id: @game_id,
    side: live.side,
    progress: game.progress(),
  }))

  @tonight = vault.tonight
}

fn Save.needs_tape_written(self, vault: Vault, slot: Slot) -> Bool {
  // Its night has come since the last save.
  if rotation.last_turn(slot, vault.tonight) >= @tonight { return true }

  // It was damaged at the resume. Its file is left until its night, so that it can be put back.
  if vault.tapes[Int(slot)].is_damaged() { return false }

  // Its file has gone or changed during this sitting.
  not @folder.is_intact(:tape(slot))
}

fn Save.write_tape(edit self, vault: Vault, slot: Slot) {
  written = vault.tapes[Int(slot)]

  // The head is as it would be if the game had been saved just after the tape's own night.
  head = @head(rotation.last_turn(slot, vault.tonight) + 1, written.framing())
  @folder.write(:tape(slot), Version(head, written.image()))
}

fn Save.head(self, tonight: Night, take framing: Framing?) -> List<u8> {
  bytes.encode(Head { game_id: @game_id, tonight, framing })
}

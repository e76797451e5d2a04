// A simulated tape, which holds one image and is only ever written from front to back:
//
//   1 byte        the opening mark: 1 or 2, or 0 if the tape is blank, or 3 if it's damaged
//   a frame for each block of the image:
//     8 bytes     the night of the write
//     8 bytes     the day that the image shows
//     4 bytes     the block's index
//     4096 bytes  the block
//     4 bytes     the CRC-32C of the rest of the frame
//   1 byte        the closing mark, which repeats the opening one
//
// Numbers are little-endian. A write chooses the mark that the tape doesn't end with, so the two
// marks differ from its first byte until its last. That catches every interrupted write, even one
// that stops between two frames, and doesn't depend on a checksum's luck. The frames' own labels
// and checksums catch any other damage.
import crc
import parallel

pub const block_size = 4096
const header_size = 20
const checked_size = header_size + block_size
const frame_size = checked_size + 4
const blank_mark: u8 = 0
const damaged_mark: u8 = 3

// A frame has four bytes for its block's index.
const max_blocks = 1 << 32

pub data Label { night: u64, day: u64 }

// Why a tape can't be restored.
pub type Refusal = blank | torn | damaged

// A core takes this many frames at a time.
const batch_size = 8
const batch_bytes = batch_size * block_size

// All of a frame but its block.
pub data Seal { header: [u8; header_size] = [0; header_size], checksum: [u8; 4] = [0; 4] }

// In memory the blocks lie together in `contents`, so that each one starts on a cache line.
pub type Tape {
  pub readonly blocks: Size,
  opening_mark: u8 = blank_mark,
  seals: List<Seal>,
  contents: List<u8>,
  closing_mark: u8 = blank_mark,
} where 1 <= blocks <= max_blocks and seals.size == blocks and contents.size == blocks * block_size

pub fn Tape.new(blocks: Size) -> Tape {
  require 1 <= blocks <= max_blocks
  claim result.blocks == blocks and result.is_blank()

  Tape {
    blocks,
    seals: List.filled(blocks, Seal {}),
    contents: List.filled(blocks * block_size, u8(0)),
  }
}

// Stands in for a tape whose file was damaged. It has none of that file's bytes, and is refused
// until it's overwritten.
pub fn Tape.damaged(blocks: Size) -> Tape {
  require 1 <= blocks <= max_blocks
  claim result.blocks == blocks and result.is_damaged()

  Tape { ..Tape.new(blocks), opening_mark: damaged_mark, closing_mark: damaged_mark }
}

// All of a tape but its blocks.
pub data Framing { opening_mark: u8, seals: List<Seal>, closing_mark: u8 }

// The harm to avoid: some part of a tape that its file leaves out.
pub proof fn framing_and_image_are_whole_tape(tape: Tape, image: List<u8>) {
  require tape.holds(image)
  claim Tape.of(tape.framing(), image) == tape
}

pub fn Tape.framing(self) -> Framing {
  Framing { opening_mark: @opening_mark, seals: @seals, closing_mark: @closing_mark }
}

// Puts a tape together again from its `framing` and its `image`, if their sizes agree.
pub fn Tape.of(take framing: Framing, take image: List<u8>) -> Tape? {
  Framing { opening_mark, seals, closing_mark } = take framing
  blocks = seals.size
  if not 1 <= blocks <= max_blocks or image.size != blocks * block_size { return none }
  Tape { blocks, opening_mark, seals, contents: image, closing_mark }
}

// The number of bytes that a whole write puts on the tape.
pub fn Tape.length(self) -> Size { @blocks * frame_size + 2 }

pub spec fn Tape.is_torn(self) -> Bool { @opening_mark != @closing_mark }

pub spec fn Tape.is_blank(self) -> Bool { @opening_mark == blank_mark and not @is_torn() }

pub fn Tape.is_damaged(self) -> Bool {
  @opening_mark == damaged_mark and @closing_mark == damaged_mark
}

// Whether the marks are those of a finished write.
pub spec fn Tape.is_finished(self) -> Bool { not (@is_torn() or @is_blank() or @is_damaged()) }

// Whether the tape is as a finished write with this label leaves it.
pub spec fn Tape.is_sound(self, label: Label) -> Bool {
  @is_finished() and every index in 0..@blocks { @is_sealed(label, index) }
}

// Whether the tape is as its marks say: it's blank, torn, damaged or sound.
pub spec fn Tape.is_as_marked(self) -> Bool {
  if @label() returns label { @is_sound(label) }
}

spec fn Tape.is_sealed(self, label: Label, index: Int) -> Bool {
  require 0 <= index < @blocks

  seals_block(@seals[index], label, index, @contents[index * block_size..][..block_size])
}

spec fn seals_block(seal: Seal, label: Label, index: Int, block: [u8]) -> Bool {
  is_header(seal.header, label, index)
    and seal.checksum.load_le32(0) == crc.crc32c_of(crc.crc32c_of(0, seal.header), block)
}

spec fn is_header(header: [u8; header_size], label: Label, index: Int) -> Bool {
  header.load_le64(0) == label.night
    and header.load_le64(8) == label.day
    and header.load_le32(16) == index
}

// What the tape's frames carry.
pub fn Tape.image(self) -> [u8] { @contents[..] }

pub spec fn Tape.holds(self, image: [u8]) -> Bool { @image() == image }

// The harm to avoid: a tape that could pass for two different worlds.
pub proof fn holds_one_image(tape: Tape, saved: [u8], restored: [u8]) {
  require tape.holds(saved), tape.holds(restored)
  claim saved == restored
}

// Writes the image over whatever was here. Only the first `written` bytes reach the tape, so
// anything less than its length is a power failure.
//
// The blocks are shared among the cores. Once the drive has finished with a block, written or not,
// it calls `move_on(index, edit block, saved)`, which can change the block while it's still in the
// cache. `saved` is the block's place on the tape, so that it can prefetch what lies beyond.
pub fn Tape.write(
  edit self,
  label: Label,
  edit image: [u8],
  written: Size,
  move_on: pure fn(Size, edit [u8], [u8]),
) {
  require image.size == @blocks * block_size, 1 <= written <= @length()
  claim @blocks == old @blocks
  claim @is_torn() == (written < @length())
  claim if written == @length() { @holds(old image) and @is_sound(label) }

  spec length = @length()
  mark: u8 = if @closing_mark == 1 { 2 } else { 1 }
  @opening_mark = mark
  edit seals = @seals[..]
  edit contents = @contents[..]
  parallel.each_index(seals.size.ceil_div(batch_size), batch => {
    // Later batches are as they were at bedtime.
    invariant every at in batch * batch_bytes..image.size { image[at] == old image[at] }

    // Earlier ones are on the tape.
    invariant if written == length {
      every at in 0..min(batch * batch_bytes, image.size) { contents[at] == old image[at] }
    }

    write_batch(
      edit seals.chunk_up_to(batch, batch_size),
      edit contents.chunk_up_to(batch, batch_bytes),
      edit image.chunk_up_to(batch, batch_bytes),
      label,
      batch * batch_size,
      written,
      move_on,
    )
  })

  if written == @length() { @closing_mark = mark }
}

// Does `Tape.write`'s work for some frames in a row, starting with the one at index `first`.
fn write_batch(
  edit seals: [Seal],
  edit saved: [u8],
  edit live: [u8],
  label: Label,
  first: Size,
  written: Size,
  move_on: pure fn(Size, edit [u8], [u8]),
) {
  require saved.size == seals.size * block_size, live.size == saved.size
  claim if written > (first + seals.size) * frame_size { saved == old live }
  claim if written > (first + seals.size) * frame_size {
    every k in 0..seals.size {
      seals_block(seals[k], label, first + k, saved[k * block_size..][..block_size])
    }
  }

  for k in 0..seals.size {
    index = first + k
    edit place = saved.chunk(k, block_size)
    edit block = live.chunk(k, block_size)
    write_frame(
      edit seals[k],
      edit place,
      header_for(label, index),
      block,
      written - frame_start(index),
    )
    move_on(index, edit block, place)
  }
}

// Only the frame's first `powered` bytes are written, which may be none or all of it.
fn write_frame(
  edit seal: Seal,
  edit saved: [u8],
  header: [u8; header_size],
  block: [u8],
  powered: Int,
) {
  require saved.size == block_size, block.size == block_size
  claim if powered >= frame_size { saved == block }

  if powered >= frame_size {
    copy_block(edit saved, block)
    seal = Seal { header, checksum: checksum(header, block) }
  } else if powered > 0 {
    put(edit seal.header, header, powered)
    put(edit saved, block, powered - header_size)
    put(edit seal.checksum, checksum(header, block), powered - checked_size)
  }
}

// Writes as much of the piece as passes before the power fails.
fn put(edit place: [u8], piece: [u8], powered: Int) {
  if powered <= 0 { return }
  count = min(piece.size, powered)
  place[..count].copy_from(piece[..count])
}

// This uses wider vectors than `copy_from` does.
simd fn copy_block(edit to: [u8], from: [u8]) {
  require to.size == block_size, from.size == block_size
  claim to == from

  for line in 0..block_size / 64 {
    var row = [u8(0); 64]
    for k in 0..64 { row[k] = from[line * 64 + k] }
    for k in 0..64 { to[line * 64 + k] = row[k] }
  }
}

// Says what the tape holds, from its marks and its first frame's header alone.
pub fn Tape.label(self) -> Label fails Refusal {
  claim if @is_torn() { fails :torn }
  claim if @is_damaged() { fails :damaged }
  claim succeeds == @is_finished()
  claim every label: Label {
    if @is_sound(label) { succeeds and result == label }
  }

  if @opening_mark != @closing_mark { fail :torn }
  if @opening_mark == blank_mark { fail :blank }
  if @opening_mark == damaged_mark { fail :damaged }
  header = @seals[0].header
  Label { night: header.load_le64(0), day: header.load_le64(8) }
}

// Copies the tape over the image. It checks every frame first, so that a refusal leaves the image
// as it was without needing a spare copy of it.
pub fn Tape.restore(self, edit image: [u8]) fails Refusal {
  require image.size == @blocks * block_size
  claim if @is_torn() { fails :torn }
  claim if @is_damaged() { fails :damaged }
  claim if fails { image == old image } else { @holds(image) }
  claim succeeds == (@label() returns label and @is_sound(label))

  label = @label()
  if not @has_sound_frames(label) { fail :damaged }

  image.parallel_chunks(batch_bytes, (start, edit live) => {
    live.copy_from(@contents[start..start + live.size])
  })
}

pub fn Tape.passes_checks(self) -> Bool {
  claim result == @is_as_marked()

  label = @label() catch _ { return true }
  @has_sound_frames(label)
}

fn Tape.has_sound_frames(self, label: Label) -> Bool {
  claim result == every index in 0..@blocks { @is_sealed(label, index) }

  var verdicts = List.filled(@blocks, false)
  verdicts.parallel_chunks(batch_size, (first, edit batch) => {
    for k in 0..batch.size { batch[k] = @has_sound_frame(label, first + k) }
  })

  prove every index in 0..@blocks { verdicts[index] == @is_sealed(label, index) }
  not verdicts.has(false)
}

fn Tape.has_sound_frame(self, label: Label, index: Size) -> Bool {
  require index < @blocks
  claim result == @is_sealed(label, index)

  header = header_for(label, index)
  @seals[index] == Seal { header, checksum: checksum(header, @contents.chunk(index, block_size)) }
}

fn frame_start(index: Size) -> Size { 1 + index * frame_size }

fn header_for(label: Label, index: Size) -> [u8; header_size] {
  claim is_header(result, label, index)

  var header = [u8(0); header_size]
  header.store_le64(0, label.night)
  header.store_le64(8, label.day)
  header.store_le32(16, u32(index))
  header
}

fn checksum(header: [u8], block: [u8]) -> [u8; 4] {
  crc.crc32c(crc.crc32c(0, header), block).le_bytes()
}

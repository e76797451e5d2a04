// A simulated tape, which holds one image and is only ever written from front to back:
//
//   1 byte        the opening mark: 1 or 2, or 0 if the tape is blank
//   a frame for each block of the image:
//     8 bytes     the night of the write
//     8 bytes     the day that the image shows
//     4 bytes     the block's index
//     4096 bytes  the block
//     4 bytes     the CRC-32C of the rest of the frame
//   1 byte        the closing mark, which repeats the opening one
//
// Numbers are little-endian. A write chooses the mark that the tape doesn't end with, so the two
// marks differ from its first byte until its last. That catches every interrupted write, even one
// that stops between two frames, and doesn't depend on a checksum's luck. The frames' own labels
// and checksums catch any other damage.
import crc
import parallel

pub const block_size = 4096
const header_size = 20
const checked_size = header_size + block_size
const frame_size = checked_size + 4
const blank_mark: u8 = 0

pub data Label { night: u64, day: u64 }

// Why a tape can't be restored.
pub type Refusal = blank | torn | damaged

pub type Tape { pub readonly blocks: Size, bytes: List<u8> }
  where blocks >= 1 and bytes.size == blocks * frame_size + 2

pub fn Tape.new(blocks: Size) -> Tape {
  require blocks >= 1

  Tape { blocks, bytes: List.filled(blocks * frame_size + 2, blank_mark) }
}

// The number of bytes that a whole write puts on the tape.
pub fn Tape.length(self) -> Size { @bytes.size }

pub spec fn Tape.is_torn(self) -> Bool { @bytes[0] != @bytes[@bytes.size - 1] }

// Whether the tape's frames carry exactly this image.
pub spec fn Tape.holds(self, image: [u8]) -> Bool {
  image.size == @blocks * block_size
    and every index in 0..@blocks { frame_carries(@bytes, index, image) }
}

spec fn frame_carries(bytes: [u8], index: Int, image: [u8]) -> Bool {
  start = 1 + index * frame_size
  bytes.slice(start + header_size, start + checked_size)
    == image.slice(index * block_size, (index + 1) * block_size)
}

// The harm to avoid: a tape that could pass for two different worlds.
pub proof fn holds_one_image(tape: Tape, saved: [u8], restored: [u8]) {
  require tape.holds(saved), tape.holds(restored)
  claim saved == restored

  prove every at in 0..saved.size { saved[at] == restored[at] } by {
    // The byte's block is in one frame, which both images match.
    prove frame_carries(tape.bytes, at / block_size, saved)
  }
}

// Writes the image over whatever was here. Only the first `written` bytes reach the tape, so
// anything less than its length is a power failure.
//
// The blocks are shared among the cores. Once the drive has finished with a block, written or not,
// it calls `move_on(index, edit block, frame)`, which can change the block while it's still in the
// cache. That gets the block's frame so that it can prefetch the tape beyond it.
pub fn Tape.write(
  edit self,
  label: Label,
  edit image: [u8],
  written: Size,
  move_on: pure fn(Size, edit [u8], [u8]),
) {
  require image.size == @blocks * block_size, 1 <= written <= @length()
  tested claim @blocks == old @blocks
  tested claim @is_torn() == (written < @length())
  tested claim if written == @length() { @holds(old image) }

  last = @bytes.size - 1
  mark: u8 = if @bytes[last] == 1 { 2 } else { 1 }
  blocks = @blocks
  @bytes[0] = mark
  edit frames = @bytes[1..last]
  parallel.each_index(blocks, index => {
    edit frame = frames.chunk(index, frame_size)
    edit block = image.chunk(index, block_size)
    powered = (written - frame_start(index)).clamp(0, frame_size)
    if powered > 0 {
      write_frame(edit frame[..powered], header_for(label, index), block)
    }

    move_on(index, edit block, frame)
  })

  if written > last { @bytes[last] = mark }
}

fn write_frame(edit powered: [u8], header: [u8; header_size], block: [u8]) {
  put(edit powered, 0, header)
  put(edit powered, header_size, block)
  put(edit powered, checked_size, checksum(header, block).le_bytes())
}

// Says what the tape holds, from its marks and its first frame's header alone.
pub fn Tape.label(self) -> Label fails Refusal {
  claim if @is_torn() { fails :torn }

  opening = @bytes[0]
  if opening != @bytes[@bytes.size - 1] { fail :torn }
  if opening == blank_mark { fail :blank }
  Label { night: @bytes.load_le64(1), day: @bytes.load_le64(9) }
}

// Copies the tape over the image. It checks every frame first, so that a refusal leaves the image
// as it was without needing a spare copy of it.
pub fn Tape.restore(self, edit image: [u8]) fails Refusal {
  require image.size == @blocks * block_size
  claim if @is_torn() { fails :torn }
  tested claim if fails { image == old image } else { @holds(image) }

  label = @label()
  parallel.each_index(@blocks, index => {
    if not @has_sound_frame(label, index) { fail Refusal.damaged }
  })

  parallel.each_index(@blocks, index => image.chunk(index, block_size).copy_from(@block(index)))
}

fn Tape.has_sound_frame(self, label: Label, index: Size) -> Bool {
  start = frame_start(index)
  header = header_for(label, index)
  @bytes[start..start + header_size] == header[..]
    and @bytes.load_le32(start + checked_size) == checksum(header, @block(index))
}

fn Tape.block(self, index: Size) -> [u8] {
  start = frame_start(index)
  @bytes[start + header_size..start + checked_size]
}

fn frame_start(index: Size) -> Size { 1 + index * frame_size }

fn header_for(label: Label, index: Size) -> [u8; header_size] {
  var header = [u8(0); header_size]
  header.store_le64(0, label.night)
  header.store_le64(8, label.day)
  header.store_le32(16, u32(index))
  header
}

fn checksum(header: [u8], block: [u8]) -> u32 { crc.crc32c(crc.crc32c(0, header), block) }

// Writes as much of the piece as falls on the stretch of tape that passes before the power fails.
fn put(edit powered: [u8], at: Size, piece: [u8]) {
  if at >= powered.size { return }
  count = min(piece.size, powered.size - at)
  powered[at..at + count].copy_from(piece[..count])
}

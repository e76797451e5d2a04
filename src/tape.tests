import random

const monday = Label { night: 7, day: 3 }
const tuesday = Label { night: 9, day: 4 }

fn noise(seed: Int, blocks: Size = 2) -> List<u8> {
  var rng = random.new(seed)
  rng.bytes(blocks * block_size)
}

fn Tape.save(edit self, label: Label, image: [u8], written: Size) {
  var live = copy image
  @write(label, edit live, written, (_, edit _block, _) => {})
}

// The tape's bytes, from front to back.
fn Tape.bytes(self) -> List<u8> {
  var bytes: List<u8> = [@opening_mark]
  for index, seal in @seals {
    bytes.extend(seal.header)
    bytes.extend(@contents.chunk(index, block_size))
    bytes.extend(seal.checksum)
  }

  bytes + [@closing_mark]
}

// Flips a bit of the byte that's this far along the tape, in one of its frames.
fn Tape.flip(edit self, at: Size, bit: u8) {
  (index, offset) = ((at - 1) / frame_size, (at - 1) % frame_size)
  if offset < header_size {
    @seals[index].header[offset] ^= bit
  } else if offset < checked_size {
    @contents[index * block_size + offset - header_size] ^= bit
  } else {
    @seals[index].checksum[offset - checked_size] ^= bit
  }
}

fn tape_with(label: Label, image: [u8]) -> Tape {
  var tape = Tape.new(image.size / block_size)
  tape.save(label, image, tape.length())
  tape
}

// The format as its description gives it, built a field at a time.
fn plain_encoding(mark: u8, label: Label, image: [u8]) -> List<u8> {
  var bytes: List<u8> = [mark]
  for index in 0..image.size / 4096 {
    var frame = List<u8>()
    frame.put_le64(label.night)
    frame.put_le64(label.day)
    frame.put_le32(u32(index))
    frame.extend(image[index * 4096..(index + 1) * 4096])
    frame.put_le32(crc.crc32c(0, frame))
    bytes.extend(frame)
  }

  bytes + [mark]
}

test "a finished write restores exactly" (label: Label, seed: Int) {
  saved = noise(seed, each(1, 3, 8, 9))
  tape = tape_with(label, saved)
  var image = List.filled(saved.size, u8(0))
  tape.restore(edit image)
  expect image == saved and tape.label() == label
}

test "a blank tape is refused" {
  var image = noise(1)
  expect Tape.new(2).restore(edit image) fails :blank
  expect image == noise(1)
}

test "a damaged tape is refused until it's overwritten" {
  var tape = Tape.damaged(2), image = noise(1)
  expect tape.label() fails :damaged
  expect tape.restore(edit image) fails :damaged
  expect image == noise(1)

  tape.save(monday, noise(2), tape.length())
  tape.restore(edit image)
  expect image == noise(2)
}

test "a write that stops at any byte leaves the new era before it and the old one after" {
  (earlier, later) = (noise(1), noise(2))
  before = tape_with(monday, earlier)
  old_bytes = plain_encoding(1, monday, earlier)
  new_bytes = plain_encoding(2, tuesday, later)
  for written in 1..=before.length() {
    var tape = copy before
    tape.save(tuesday, later, written)
    expect tape.bytes()[..written] == new_bytes[..written]
    expect tape.bytes()[written..] == old_bytes[written..]
  }
}

// The hardest case is the same image and label again, where only the marks can differ.
test "a write that stops at any byte is refused" {
  (saved, live) = (noise(1), noise(2))
  before =
    each(Tape.new(2), Tape.damaged(2), tape_with(monday, saved), tape_with(tuesday, noise(3)))
  var image = copy live
  for written in 1..before.length() {
    var tape = copy before
    tape.save(monday, saved, written)
    expect tape.restore(edit image) fails :torn
  }

  expect image == live
}

test "after any series of writes, the tape restores just if the last one finished" (
  cuts: List<u16?>,
) {
  var tape = Tape.new(2), image = noise(0)
  for night, cut in cuts {
    saved = noise(night + 1)
    written = if cut is some(n) { 1 + Int(n) % (tape.length() - 1) } else { tape.length() }
    tape.save(Label { night: u64(night), day: 1 }, saved, written)
    if cut is none {
      tape.restore(edit image)
      expect image == saved
    } else {
      expect tape.restore(edit image) fails :torn
    }
  }
}

test "a flipped bit in any frame is refused" {
  var tape = tape_with(monday, noise(1)), image = noise(2)
  for at in 1..tape.length() - 1 {
    bit = u8(1) << (at % 8)
    tape.flip(at, bit)
    expect tape.restore(edit image) fails :damaged
    tape.flip(at, bit)
  }

  expect image == noise(2)
}

test "a sound frame from another era, or in the wrong place, is refused" {
  var tape = tape_with(monday, noise(1)), image = noise(2)
  other = tape_with(tuesday, noise(3))
  (source, index) = each((other, 1), (copy tape, 0))
  tape.seals[1] = source.seals[index]
  tape.contents.chunk(1, block_size).copy_from(source.contents.chunk(index, block_size))
  expect tape.restore(edit image) fails :damaged
}

test "each block moves on once, after it's written, wherever the power fails" (cut: u16) {
  saved = noise(1, 10)
  var tape = Tape.new(10), image = copy saved
  written = each(tape.length(), 1 + Int(cut) % tape.length())
  tape.write(monday, edit image, written, (index, edit block, _) => {
    for edit byte in block { byte +%= u8(index + 1) }
  })

  expect tape.bytes()[..written] == plain_encoding(1, monday, saved)[..written]
  expect image == List.filled_by(saved.size, at => saved[at] +% u8(at / block_size + 1))
}

test "damage is refused in any batch of frames" {
  var tape = tape_with(monday, noise(1, 9)), image = noise(2, 9)
  tape.flip(frame_start(each(0..9)) + 100, 1)
  expect tape.restore(edit image) fails :damaged
  expect image == noise(2, 9)
}

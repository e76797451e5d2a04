fn image_of(night: Int) -> List<u8> {
  List.filled_by(tape.block_size, i => u8.wrap(i * night + night))
}

fn Vault.save(edit self, day: u64, take image: List<u8>, written: Size) {
  @back_up(day, edit image, written, (_, edit block, _) => block.fill(0))
}

fn Vault.back_up_whole(edit self, day: u64) { @save(day, image_of(@tonight), @write_length()) }

test "the tapes hold several recent days and few distant ones" {
  var vault = Vault.new(1)
  expect Slot.all.all(slot => vault.day_on(slot) is none)
  for day in 1..=31 { vault.back_up_whole(u64(day)) }
  expect Slot.all.filter_map(slot => vault.day_on(slot)) == [31, 30, 28, 24, 16]
  expect vault.find_day(24) == :d and vault.find_day(29) is none
}

test "of two tapes that hold the same day, the newer is found" {
  var vault = Vault.new(1)
  for _ in 0..2 { vault.back_up_whole(5) }
  expect vault.find_day(5) == :b
  vault.back_up_whole(5)
  expect vault.find_day(5) == :a
}

test "a power failure costs the era on tonight's tape, and no other" (cuts: List<u16?>) {
  var vault = Vault.new(1), image = image_of(0)
  for day in 1..=16 { vault.back_up_whole(u64(day)) }
  var nights: List<Int?> = [15, 14, 12, 8, 16]  // The night that each tape should give back.
  for cut in cuts {
    (before, night, slot) = (vault.tapes, vault.tonight, vault.next_slot())
    length = vault.write_length()
    written = if cut is some(n) { 1 + Int(n) % (length - 1) } else { length }
    vault.save(u64(night), image_of(night), written)
    nights[Int(slot)] = if cut is none { night } else { none }

    for other in Slot.all {
      if other != slot { expect vault.tapes[Int(other)] == before[Int(other)] }
      if nights[Int(other)] is some(saved) {
        vault.restore(other, edit image)
        expect image == image_of(saved) and vault.find_day(u64(saved)) == other
      } else {
        expect vault.restore(other, edit image) fails :torn
        expect vault.day_on(other) is none
      }
    }
  }
}

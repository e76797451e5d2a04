// The five tapes and the drive's night counter. None of this is part of the world, so a jump leaves
// it as it is: the rotation carries on, and tapes from an abandoned future can still be visited.
import ./rotation { Night, Slot }
import ./tape { Label, Refusal, Tape }

pub type Vault { pub readonly tonight: Night, pub readonly tapes: [Tape; 5] }
  claim every slot: Slot { @tapes[Int(slot)].is_as_marked() }

pub fn Vault.new(blocks: Size) -> Vault {
  require blocks >= 1

  // Copying one blank tape would touch all their memory on one core, which is slower.
  Vault {
    tonight: 1,
    tapes: [
      Tape.new(blocks),
      Tape.new(blocks),
      Tape.new(blocks),
      Tape.new(blocks),
      Tape.new(blocks),
    ],
  }
}

pub fn Vault.of(tonight: Night, take tapes: [Tape; 5]) -> Vault {
  proved require every slot: Slot { tapes[Int(slot)].is_as_marked() }

  Vault { tonight, tapes }
}

pub fn Vault.next_slot(self) -> Slot { rotation.slot_for(@tonight) }

// The number of bytes in a whole write of tonight's tape.
pub fn Vault.write_length(self) -> Size { @tapes[Int(@next_slot())].length() }

// Makes tonight's backup, of which the first `written` bytes reach the tape. A night that's cut
// short still uses up its turn, since a retry on another tape would cost a second era.
// `Tape.write` describes `move_on`.
pub fn Vault.back_up(
  edit self,
  day: u64,
  edit image: [u8],
  written: Size,
  move_on: pure fn(Size, edit [u8], [u8]),
) {
  spec slot = old @next_slot()
  claim @tonight == old @tonight + 1
  claim @tapes[Int(slot)].is_torn() == (written < old @write_length())
  claim if written == old @write_length() {
    @tapes[Int(slot)].holds(old image)
      and @label(slot) returns label
      and label.night == old @tonight
      and label.day == day
  }

  claim every other: Slot {
    if other != slot { @tapes[Int(other)] == old @tapes[Int(other)] }
  }

  label = Label { night: u64(@tonight), day }
  @tapes[Int(@next_slot())].write(label, edit image, written, move_on)
  @tonight += 1
}

// Whether each tape whose turn hasn't come since `before` is untouched.
pub spec fn Vault.keeps_idle_tapes(self, before: Vault) -> Bool {
  @tonight >= before.tonight and every slot: Slot {
    if @tonight <= before.tonight + rotation.nights_until(slot, before.tonight) {
      @tapes[Int(slot)] == before.tapes[Int(slot)]
    }
  }
}

pub fn Vault.label(self, slot: Slot) -> Label fails Refusal { @tapes[Int(slot)].label() }

pub fn Vault.restore(self, slot: Slot, edit image: [u8]) fails Refusal {
  // Every tape that's listed under a day is accepted, and no other.
  claim succeeds == (@day_on(slot) is not none)
  claim if fails { image == old image } else { @tapes[Int(slot)].holds(image) }

  @tapes[Int(slot)].restore(edit image)
}

// Returns the day that survives on this tape, if one does.
pub fn Vault.day_on(self, slot: Slot) -> u64? {
  claim (result is not none) == @tapes[Int(slot)].is_finished()
  claim if @label(slot) returns label { result == label.day }

  label = @label(slot) catch _ { return none }
  label.day
}

pub fn Vault.damaged_slots(self) -> List<Slot> {
  Slot.all.filter(slot => @tapes[Int(slot)].is_damaged())
}

// Whether no other tape has a later backup of this tape's day.
pub spec fn Vault.is_newest(self, slot: Slot) -> Bool {
  @label(slot) returns chosen and every other: Slot {
    if @label(other) returns label and label.day == chosen.day { label.night <= chosen.night }
  }
}

// Finds the tape that holds this day. After a jump several can, and then it's the newest.
pub fn Vault.find_day(self, day: u64) -> Slot? {
  claim if result is some(slot) {
    @day_on(slot) == day and @is_newest(slot)
  } else {
    every slot: Slot { @day_on(slot) != day }
  }

  var found: Slot? = none, newest = u64(0)
  for slot in Slot.all {
    label = @label(slot) catch _ { continue }
    if label.day == day and label.night >= newest { (found, newest) = (slot, label.night) }
  }

  found
}

// The Tower of Hanoi rotation. Night n uses the tape whose disc moves on the puzzle's nth move:
//
//   night  1 2 3 4 5 6 7 8 9 10 11 12 13 14 15 16
//   tape   A B A C A B A D A B  A  C  A  B  A  E

pub type Night = Int where it >= 1

// A tape is first written on `first_night`, and again every `period` nights. E also takes the turns
// of all the larger discs, so it comes round as often as D.
pub table Slot | letter: Str | first_night: Int | period: Int {
  a            | "A"         | 1                | 2
  b            | "B"         | 2                | 4
  c            | "C"         | 4                | 8
  d            | "D"         | 8                | 16
  e            | "E"         | 16               | 16
}

spec fn is_turn_of(slot: Slot, night: Int) -> Bool {
  night % slot.period == slot.first_night % slot.period
}

pub fn slot_for(night: Night) -> Slot {
  // Each night is the turn of exactly one tape, and that's the one that's chosen.
  claim every slot: Slot { (result == slot) == is_turn_of(slot, night) }

  match u64(night).trailing_zeros() {
    0 => :a
    1 => :b
    2 => :c
    3 => :d
    else => :e
  }
}

// Returns how many nights pass before this tape is overwritten, which is 0 if it's tonight's.
pub fn nights_until(slot: Slot, tonight: Night) -> Int {
  claim 0 <= result < slot.period and is_turn_of(slot, tonight + result)

  (slot.first_night - tonight).floor_mod(slot.period)
}

// Returns the last night before tonight that was this tape's turn, which is below 1 if none was.
pub fn last_turn(slot: Slot, tonight: Night) -> Int {
  claim tonight - slot.period <= result < tonight
  claim if result >= 1 { is_turn_of(slot, result) }

  tonight + nights_until(slot, tonight) - slot.period
}

// The harm to avoid: a backup that's overwritten before its tape's period is up.
pub proof fn no_tape_is_reused_early(night: Night, later: Night) {
  require night < later
  claim if slot_for(later) == slot_for(night) { later - night >= slot_for(night).period }
}

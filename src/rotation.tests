// Solves the puzzle, and lists the disc that each move takes. The smallest is 0.
fn hanoi_moves(discs: Int) -> List<Int> {
  if discs == 0 { return [] }
  smaller = hanoi_moves(discs - 1)
  smaller + [discs - 1] + smaller
}

test "the first sixteen nights" {
  expect List.filled_by(16, i => slot_for(i + 1).letter).join("") == "ABACABADABACABAE"
}

test "the tapes follow the moves of the real puzzle" {
  for move, disc in hanoi_moves(10) { expect Int(slot_for(move + 1)) == min(disc, 4) }
}

test "the countdown ends on the tape's next turn" (slot: Slot, nights_slept: u32) {
  tonight = Int(nights_slept) + 1
  wait = nights_until(slot, tonight)
  expect slot_for(tonight + wait) == slot
  for sooner in 0..wait { expect slot_for(tonight + sooner) != slot }
}

test "a tape's last turn is the latest night that used it" (slot: Slot, nights_slept: u16) {
  tonight = Int(nights_slept) + 1
  last = last_turn(slot, tonight)
  for night in max(last, 1)..tonight { expect (slot_for(night) == slot) == (night == last) }
}

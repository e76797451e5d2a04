import ./rotation

fn main() {
  for night in 1..=16 {
    Console.print("night {night}: tape {rotation.slot_for(night).letter}")
  }
}

import ./helpers { pass_night }

fn small(seed: u64, power_cuts: Percent) -> Timeline {
  Timeline.new(Setup { seed, power_cuts, side: 64 })
}

test "the story opens with four days on tape, and the night of the storm lost" (seed: u64) {
  vault = small(seed, 100).vault
  expect Slot.all.map(slot => vault.day_on(slot)) == [21, 18, none, 8, 16]
  expect vault.label(:c) fails :torn
}

test "the power fails about as often as it's asked to" {
  (percent, fewest, most) = each((0, 0, 0), (25, 70, 130), (100, 400, 400))
  var timeline = small(1, percent), failures = 0
  for _ in 0..400 { failures += Int(timeline.sleep().torn_at is not none) }
  expect fewest <= failures <= most
}

type Step = sleep | travel(Slot) | change(world.Fact, Bool)

// The model keeps a whole copy of the world for each tape, or none for a torn one.
test "agrees with a model that keeps copies of the world" (seed: u64, steps: List<Step>) {
  var timeline = small(seed, 30), live = World.new(seed, 64), night = 1
  var copies: List<World?> = [none, none, none, none, none]
  for _ in 1..22 {
    copies[model_tape(night)] = if night == 20 { none } else { live }
    pass_night(edit live)
    night += 1
  }

  for step in steps {
    match step {
      :sleep => {
        backup = timeline.sleep()
        expect Int(backup.slot) == model_tape(night) and backup.day == live.day()
        expect backup.replaced == copies[model_tape(night)]?.day()
        copies[model_tape(night)] = if backup.torn_at is none { live } else { none }
        pass_night(edit live)
        night += 1
      }
      :travel(slot) => if copies[Int(slot)] is some(saved) {
        timeline.travel(slot)
        live = saved
      } else {
        expect timeline.travel(slot) fails :torn
      }
      :change(fact, is_so) => {
        timeline.set(fact, is_so)
        live.set(fact, is_so)
      }
    }

    expect timeline.world == live
  }
}

fn model_tape(night: Int) -> Int { Int("ABACABADABACABAE"[(night - 1) % 16] - 'A') }

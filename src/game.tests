fn small(seed: u64 = 1, power_cuts: timeline.Percent = 0) -> Game {
  Game.new(Setup { seed, power_cuts, side: 64 })
}

// Plays commands that are separated by commas, and returns the reply to the last.
fn Game.enter(edit self, lines: Str) -> Text {
  var reply = ""
  for line in lines.split(',') {
    reply = @play(command.parse(line) else panic("no such command"))
  }

  reply
}

test "the rack at the start" {
  var game = small()
  expect game.enter("tapes") == """
      Tape  Holds      Written    Reused           Next overwritten
      A     day 21     night 21   every 2 nights   tomorrow night
      B     day 18     night 18   every 4 nights   TONIGHT
      C     (torn)                every 8 nights   in 6 nights
      D     day 8      night 8    every 16 nights  in 2 nights
      E     day 16     night 16   every 16 nights  in 10 nights
    """
}

test "only a day that's on a tape can be reached" {
  for day in 0..40 {
    var game = small()
    _ = game.enter("travel {day}")
    expect Int(game.timeline.world.day()) == if day is 8 | 16 | 18 | 21 { day } else { 22 }
  }
}

test "the rotation carries on after a jump, and the future that was left can be visited" {
  var game = small()
  expect game.enter("travel e, sleep")
    .contains("Day 16 is safe on tape B. Its copy of day 18 is gone.")
  expect game.enter("travel a").contains("evening of day 21")
}

test "a power failure is reported, and its tape is refused" {
  var game = small(power_cuts: 100)
  expect game.enter("sleep").contains("Tape B stops half-written, and day 22 is not saved.")
  before = game.timeline.world
  expect game.enter("travel b").contains("Tape B is torn")
  expect game.enter("travel 18").contains("on none of the tapes")
  expect game.enter("travel 22").contains("on none of the tapes")
  expect game.timeline.world == before
}

test "the same place in two eras" {
  var game = small()
  expect game.enter("talk").contains("nobody here")
  expect game.enter("lighthouse, talk").contains("One bulb")
  expect game.enter("travel 16, look").starts_with("The vault.")
  expect game.enter("lighthouse, talk").contains("Dark since winter")
}

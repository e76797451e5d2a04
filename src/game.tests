import ./helpers {
  lines_of, sleeps, to_lit_lamp, to_open_sluice, to_open_sluice_without_telegram, to_wreck,
}

fn small(seed: u64 = 1, power_cuts: timeline.Percent = 0) -> Game {
  Game.new(Setup { seed, power_cuts, side: 64 })
}

// Plays a script, and returns the reply to its last line.
fn Game.enter(edit self, script: Str) -> Text {
  var reply = ""
  for text in lines_of(script) {
    line = Line(text)
    if line.order is none { panic("no such command") }
    reply = @play(line)
  }

  reply
}

test "the rack at the start" {
  var game = small()
  expect game.enter("tapes") == """
      Tape  Holds   Written   Reused           Next overwritten
      A     day 21  night 21  every 2 nights   tomorrow night
      B     day 18  night 18  every 4 nights   TONIGHT
      C     (torn)            every 8 nights   in 6 nights
      D     day 8   night 8   every 16 nights  in 2 nights
      E     day 16  night 16  every 16 nights  in 10 nights
    """
}

test "only a day that's on a tape can be reached" {
  for day in 0..40 {
    var game = small()
    _ = game.enter("travel {day}")
    expect Int(game.timeline.world.day()) == if day is 8 | 16 | 18 | 21 { day } else { 22 }
  }
}

test "the rotation carries on after a jump, and the future that was left can be visited" {
  var game = small()
  expect game.enter("travel e, sleep")
    .contains("Day 16 is safe on tape B. Its copy of day 18 is gone.")
  expect game.enter("travel a").contains("evening of day 21")
}

test "a power failure is reported, and its tape is refused" {
  var game = small(power_cuts: 100)
  expect game.enter("sleep").contains("Tape B stops half-written, and day 22 is not saved.")
  before = game.timeline.world
  expect game.enter("travel b").contains("Tape B is torn")
  expect game.enter("travel 18").contains("on none of the tapes")
  expect game.enter("travel 22").contains("on none of the tapes")
  expect game.timeline.world == before
}

test "the same place in two eras" {
  var game = small()
  expect game.enter("talk").contains("nobody here")
  expect game.enter("lighthouse, talk").contains("One bulb")
  expect game.enter("travel 16, look").starts_with("The vault.")
  expect game.enter("lighthouse, talk").contains("Dark since winter")
}

test "the puzzle can be solved whatever the power does" (seed: u64, power_cuts: timeline.Percent) {
  var game = small(seed, power_cuts)
  _ = game.enter("{to_lit_lamp}, {sleeps(4)}")
  expect not game.traveller.has_saved_ferry
  expect game.enter("sleep").contains("You have saved the Petrel")
  expect game.traveller.has_saved_ferry
  expect game.enter("harbour").contains("the Petrel rides at the quay")
}

test "the crank is only there after the storm, and only works before it" {
  var game = small()
  expect game.enter("sluice, use crank") == "You have no crank."
  expect game.enter("travel e, beach, take crank") == "There's no crank in reach."
  expect game.enter("travel a, beach, take crank, use crank").contains("nothing here")
  expect game.enter("sluice, use crank").contains("too late")
  expect game.enter("{sleeps(5)}, lagoon, open") == "There's no strongbox in reach."
}

test "the bag travels, and the world forgets what was done after its backup" {
  var game = small()
  expect game.enter("beach, take crank, take crank") == "There's no crank in reach."
  expect game.enter("travel a, beach").contains("uncovered an iron crank")
  expect game.enter("take crank").contains("already in your bag")
  expect game.enter("travel e, sluice, use crank, sleep, travel e, sluice").contains("is shut")
  expect game.enter("travel b, sluice").contains("stands open")
}

test "the strongbox needs a dry lagoon and the telegram's number" {
  var game = small()
  expect game.enter("harbour, read") == "There's nothing here to read."
  _ = game.enter("{to_open_sluice_without_telegram}, {sleeps(7)}, lagoon")
  expect game.enter("open") == "There's no strongbox in reach."
  expect game.enter("sleep, open").contains("four digits")
  expect game.enter("open 99").contains("the lid holds")
  expect game.enter("take bulb") == "There's no bulb in reach."

  _ = game.enter("sleep, travel e, harbour, read")
  code = game.traveller.noted_code else panic("the telegram was read")
  expect game.enter("bag").contains("strongbox, {code}")
  expect game.enter("travel 24, lagoon, open {code}").contains("The lid lifts")
}

test "a dry lagoon has no strongbox before the Petrel has sailed" {
  var game = small()
  _ = game.enter("{to_open_sluice_without_telegram}, sleep, sleep")
  expect game.enter("go lagoon") == "The lagoon. Shining mud, and a few surprised crabs."
  expect game.enter("open") == "There's no strongbox in reach."
}

test "the sluice stays shut on the days after the storm" {
  var game = small()
  expect game.enter("go beach, take crank, sleep, go sluice, use crank")
    == "The crank spins on the sheared gears. You're too late."
  expect game.enter("look").contains("is shut for good")
}

test "the crank is still under the sand on the day of the storm" {
  var game = small()
  expect game.enter("travel 18, sleep, sleep, go beach, take crank") == "There's no crank in reach."
}

fn Game.reply_to(self, script: Str) -> Text {
  var trial = copy self
  trial.enter(script)
}

// The claims cover what a step changes. This covers what the player is told, as the days go by.
test "each step is offered just at its place and in its time" {
  (is_open, is_lit) = (each(false, true), each(false, true))
  var game = small()
  _ = game.enter("travel d")
  game.timeline.set(:sluice_open, is_open)
  game.timeline.set(:lamp_lit, is_lit)
  for day in 8..=40 {
    var with_crank = copy game
    with_crank.traveller.bag.add(:crank)
    for place in traveller.Place.all {
      expect game.reply_to("{place.name}, read").contains("COMBINATION")
        == (place == :harbour and 15 <= day <= 20)
      expect game.reply_to("{place.name}, take crank").starts_with("You take")
        == (place == :beach and day > 20)
      expect with_crank.reply_to("{place.name}, use crank").starts_with("The gate grinds open")
        == (place == :sluice and day <= 20 and not is_open)
      expect (game.reply_to("{place.name}, open") != "There's no strongbox in reach.")
        == (place == :lagoon and day >= 24 and is_open and not is_lit)
    }

    _ = game.timeline.sleep()
  }
}

test "a lamp that's lit after the storm saves nobody, and gives its bulb back" {
  var game = small()
  _ = game.enter(to_wreck)
  expect game.enter("open, take bulb, take bulb") == "There's no bulb in reach."
  expect game.enter("lighthouse, use bulb").contains("too late")
  expect game.enter("sleep, use bulb") == "You have no bulb."
  expect not game.traveller.has_saved_ferry
  expect game.enter("take bulb, look").contains("empty socket")
  expect game.traveller.bag.has(:bulb)
}

// Wins the game, on the morning of day 21.
const to_rescue = "{to_lit_lamp}, {sleeps(5)}"

test "a lamp that's lit again after the rescue doesn't wait for the storm" {
  var game = small()
  _ = game.enter(to_rescue)
  expect game.enter("take bulb, use bulb") == "The bulb clicks home, and the lamp blazes out again."
}

test "overwriting the last early day needs saying twice" {
  var game = small()
  _ = game.enter(sleeps(10))
  expect game.enter("sleep") == advice.warning
  expect game.enter("look, sleep") == advice.warning
  expect game.timeline.vault.tonight == 32
  expect game.enter("sleep").ends_with(advice.no_way_back)
  expect game.enter("hint") == advice.no_way_back
  expect game.enter("sleep").contains("Day 34 breaks")
}

test "leaving an early day that's on no tape needs saying twice" {
  var game = small(15, 50)  // With this seed, only tape C is whole after night 32.
  _ = game.enter("{to_lit_lamp}, {sleeps(2)}")
  expect game.enter("sleep").contains("Tape E stops half-written")
  expect game.enter("travel e").contains("is torn")
  leave = each("travel c", "travel 22")
  expect game.enter(leave) == advice.warning
  expect game.enter(leave).ends_with(advice.no_way_back)
}

test "a slow player can keep an early day by sleeping in it" {
  var game = small()
  _ = game.enter("{sleeps(10)}, travel e, sleep, travel a, {sleeps(15)}")
  expect game.timeline.vault.day_on(:e) == 16
}

type Move = sleep(u8) | travel(Slot)

test "the game is never lost without a warning" (seed: u64, moves: List<Move>) {
  var game = small(seed, 50), orders = List<Text>(), previous = ""
  for move in moves {
    match move {
      :sleep(nights) => orders.grow_by(Int(nights) % 12, "sleep")
      :travel(slot) => orders.push("travel {slot.letter}")
    }
  }

  for order in orders {
    reply = game.enter(order)
    days =
      Slot.all.filter_map(slot => game.timeline.vault.day_on(slot)) + [game.timeline.world.day()]
    if days.all(day => day > 20) {
      expect previous == advice.warning and reply.ends_with(advice.no_way_back)
      return
    }

    previous = reply
  }
}

test "the hints lead through the puzzle" {
  var game = small()
  for (commands, clue) in [
    ("look", "beach"),
    ("travel e", "the sand hides"),
    ("travel a, beach, take crank", "opened before the storm"),
    ("travel e", "Use the crank"),
    ("sluice, use crank", "harbour"),
    ("harbour, read", "let her sink"),
    (sleeps(5), "until the lagoon is dry"),
    (sleeps(3), "Open the strongbox"),
    ("lagoon, open, take bulb", "a day before the storm"),
    ("travel e", "lighthouse"),
    ("lighthouse, use bulb", "Sleep until the storm has passed"),
    (sleeps(5), "You've saved"),
  ] {
    expect game.enter("{commands}, hint").contains(clue)
  }
}

test "the hints rescue a player who strays" {
  var game = small()
  _ = game.enter("{to_open_sluice_without_telegram}, {sleeps(8)}")
  expect game.enter("hint").contains("Ewan's telegram")
  _ = game.enter("sleep, travel e, harbour, read, travel 24, lagoon, open")
  expect game.enter("open") == "The strongbox is already open."
  expect game.enter("look").contains("packed in straw")
  expect game.enter("take bulb, lighthouse, use bulb, hint").contains("Take the bulb out again")
  expect game.enter("talk").contains("It's too late")

  // The emptied box goes on tape, and then the bulb is left in a past that's on no tape.
  _ = game.enter("take bulb, sleep, travel e, lighthouse, use bulb, travel 24")
  expect game.enter("hint").contains("You left the bulb in another time")
}

test "a hint doesn't send the player back to an empty wreck" {
  var game = small()
  _ = game.enter(to_wreck)
  _ = game.enter("open, take bulb, sleep, travel e, lighthouse, use bulb, travel 24")
  expect game.enter("lagoon, take bulb") == "There's no bulb in reach."
  expect game.enter("hint").contains("Travel")
}

test "a player who knew the combination isn't sent away from the open strongbox" {
  var game = small(2)
  _ = game.enter("{to_open_sluice_without_telegram}, {sleeps(8)}, lagoon")
  expect game.enter("open 4730").contains("The lid lifts")
  expect game.enter("hint").contains("Take the bulb")
}

test "looking around changes nothing" {
  var game = small()
  before = game.timeline
  (order, words) =
    each(("map", "[@]"), ("help", "travel E"), ("bag", "empty"), ("tapes", "TONIGHT"))
  expect game.enter(order).contains(words)
  expect game.timeline.world == before.world and game.timeline.vault == before.vault
}

const route_by_d = "go beach, take crank, travel D, go sluice, use crank"

// This route reuses all five tapes before the storm, and the power may fail on every one of those
// nights. Tape E still has to hold an early day, so that the night of the storm is safe to sleep.
test "the long way round, by tape D, keeps a way back" {
  var game = small(11, each(50, 100))
  _ = game.enter("{route_by_d}, {sleeps(12)}")
  expect game.timeline.world.day() == 20 and game.timeline.vault.day_on(:e) == 18
  expect game.enter("sleep").contains("Day 21 breaks")
  expect game.enter("travel e").contains("evening of day 18")
}

test "the power is spared only when the way back depends on it" {
  var game = small(power_cuts: 100), finished = List<Int>()
  _ = game.enter(route_by_d)
  for _ in 0..18 {
    night = game.timeline.vault.tonight
    if game.enter("sleep").contains("is safe on tape") { finished.push(night) }
  }

  expect finished == [32]
}

// A copy of the timeline that's never spared shows on which nights the power would fail.
test "a backup is finished by hand just when the power would have failed, and the luck is kept" {
  (seed, power_cuts) = (u64(each(1..=4)), each(0, 50, 100))
  var game = small(seed, power_cuts)
  _ = game.enter(each("travel d", "{sleeps(10)}, travel e"))
  var unspared = copy game.timeline
  for _ in 0..32 {
    if game.timeline.world.day() > 20 { _ = game.enter("travel {game.early_tapes()[0].letter}") }
    tonight = game.timeline.vault.next_slot()
    is_needed =
      not game.early_tapes().any(slot => slot != tonight and slot.period >= tonight.period)
    would_fail = unspared.sleep().torn_at is not none
    reply = game.enter("sleep")
    expect reply.contains("you finish it by hand") == (would_fail and is_needed)
    expect reply.contains("The power fails!") == (would_fail and not is_needed)
    expect reply.contains("is safe on tape") == (is_needed or not would_fail)
  }
}

test "the power is never spared once the ferry is saved" {
  var game = small(power_cuts: 100)
  _ = game.enter(to_wreck)
  _ = game.enter(
    "open, take bulb, travel e, sleep, sleep, sleep, lighthouse, use bulb, {sleeps(2)}"
  )
  expect game.traveller.has_saved_ferry

  // Tape E has day 18, with the lamp dark, and its turn comes after 13 more nights.
  expect game.early_tapes() == [Slot.e]
  for _ in 0..14 {
    expect game.enter("travel e, sleep").contains("The power fails!")
  }

  expect game.early_tapes().is_empty()
}

fn Game.early_tapes(self) -> List<Slot> {
  Slot.all.filter(slot => @timeline.vault.day_on(slot) is some(day) and day <= 20)
}

// Lives a day as a player who knows the puzzle would. Returns false if the game warned against any
// of it.
fn Game.work_a_day(edit self) -> Bool {
  errands = "beach, take crank, harbour, read, sluice, use crank, lagoon, open, take bulb, "
    + "lighthouse, take bulb"
  _ = @enter(errands)
  tonight = @timeline.vault.next_slot()
  is_last = not @early_tapes().any(slot => slot != tonight and slot.period >= tonight.period)
  if @timeline.world.day() > 20 and (@traveller.bag.has(:bulb) or is_last) {
    slot = @early_tapes().last() else panic("the game is lost")
    if @enter("travel {slot.letter}") == advice.warning { return false }
    _ = @enter(errands)
  }

  if @timeline.world.day() <= 20 { _ = @enter("use bulb") }
  @enter("sleep") != advice.warning
}

type Stray = move(Move) | errand(traveller.Place, traveller.Item, is_used: Bool) | work_a_day(u8)

// Does anything at all, except ignore a warning.
fn Game.stray(edit self, stray: Stray) {
  match stray {
    :move(:sleep(nights)) => for _ in 0..Int(nights) % 12 { _ = @enter("sleep, look") }
    :move(:travel(slot)) => _ = @enter("travel {slot.letter}, look")
    :errand(place, item, is_used) =>
      _ = @enter("{place.name}, {if is_used { "use" } else { "take" }} {item.name}")
    :work_a_day(days) => for _ in 0..Int(days) % 12 {
      if not @traveller.has_saved_ferry { expect @work_a_day() }
    }
  }
}

// At worst it takes 16 nights to get an early day onto D or E, 16 each to fetch the crank and the
// bulb, and 13 to go from day 8 to the storm.
const nights_to_win = 61

fn Game.expect_win(edit self) {
  for _ in 0..nights_to_win {
    if not @traveller.has_saved_ferry { expect @work_a_day() }
  }

  expect @traveller.has_saved_ferry
}

test "a player who heeds the warnings can still win, whatever the luck" (
  seed: u64,
  strays: List<Stray>,
) {
  var game = small(seed, each(50, 90, 100))
  for stray in strays { game.stray(stray) }
  game.expect_win()
}

test "the game can be won from each tape, after any delay, if the power always fails" {
  var game = small(power_cuts: 100)
  _ = game.enter("travel {each("a", "b", "d", "e")}")
  for _ in 0..each(0..24) { _ = game.enter("sleep, look") }
  game.expect_win()
}

test "the game can be won when the only early day is on the tape that's reused most" {
  var game = small(9, 90)  // With this seed, the backups of nights 28 and 31 finish.
  _ = game.enter("{sleeps(9)}, travel e, sleep, travel c, sleep")
  expect game.early_tapes() == [Slot.a]
  expect game.enter("sleep") == advice.warning

  // Each longer-lived tape takes an early day as its turn comes.
  _ = game.enter("travel a, {sleeps(4)}")
  expect game.early_tapes().has(:b) and game.early_tapes().has(:c)
  game.expect_win()
}

// What a player would type on reading this hint. A jump is to the longest-lived early day.
fn Game.advised_commands(self, hint: Str) -> Text {
  go_back = "travel {(@early_tapes().last() else Slot.e).letter}"
  readings: List<(Text, Text)> = [
    ("Try the beach", "beach, take crank"),
    ("Use the crank", "sluice, use crank"),
    ("From day 15", if @timeline.world.day() < 15 { "sleep" } else { "harbour, read" }),
    ("Use the bulb", "lighthouse, use bulb"),
    ("Take the bulb out", "lighthouse, take bulb"),
    ("Take the bulb to a day before", go_back),
    ("Travel", go_back),
    ("telegram was at the harbour, before", go_back),
    ("Open the strongbox", "lagoon, open, take bulb"),
    ("Take the bulb from the wreck", "lagoon, take bulb"),
    ("watch the tapes", "sleep"),
    ("the storm will uncover", "sleep"),
    ("let her sink", "sleep"),
    ("Sleep until the storm", "sleep"),
  ]

  (readings.first_where(((words, _)) => hint.contains(words)) else panic("a new hint")).1
}

fn Game.can_get_bulb_today(self) -> Bool {
  var trial = copy self
  _ = trial.enter("lagoon, open, take bulb, lighthouse, take bulb")
  trial.traveller.bag.has(:bulb)
}

// Does just what the hints say. Each has to change something, none may lead to a warning or pass
// over a bulb that could be had today, and together they have to win.
fn Game.expect_win_by_hints(edit self) {
  for _ in 0..200 {
    if @traveller.has_saved_ferry { return }
    before = copy self
    hint = @enter("hint")
    expect @enter(@advised_commands(hint)) != advice.warning
    expect @timeline.world != before.timeline.world or @enter("bag") != before.traveller.inventory()
    if before.timeline.world.day() > 20 and before.can_get_bulb_today() {
      expect @traveller.bag.has(:bulb)
    }
  }

  expect @traveller.has_saved_ferry
}

// Seed 2's combination is 4730. The sleeps at the wreck put each stage of its opening on a tape.
const slow_solution = "{to_open_sluice_without_telegram}, {sleeps(8)}, lagoon, "
  + "open 4730, sleep, take bulb, sleep, travel e, lighthouse, use bulb, sleep"

test "the hints lead to a win from any point of the solution, and any jump from there" {
  var game = small(2)
  if each(false, true) { _ = game.enter("travel e, harbour, read, travel a") }
  steps = lines_of(slow_solution)
  for step in steps[..each(0..=steps.size)] { _ = game.enter(step) }
  _ = game.enter(each("look", "travel a", "travel b", "travel c", "travel d", "travel e"))
  game.expect_win_by_hints()
}

test "the hints lead to a win from each early day, wherever the rotation stands" {
  var game = small()
  _ = game.enter("beach, take crank, travel d")
  for _ in 0..each(0..=12) { _ = game.enter("sleep") }

  // Reliving one day moves the rotation on, and leaves that day on each tape that it passes.
  day = game.timeline.world.day()
  for _ in 0..each(0..16) { _ = game.enter("sleep, travel {day}") }
  game.expect_win_by_hints()
}

test "the hints lead to a win from wherever a player strays, whatever the luck" (
  seed: u64,
  strays: List<Stray>,
) {
  var game = small(seed, each(0, 50, 100))
  for stray in strays { game.stray(stray) }
  game.expect_win_by_hints()
}

// What each command that takes no time would say, in every place, with these facts and a full bag.
fn Game.replies_with(self, facts: [world.Fact]) -> List<Text> {
  var game = copy self, replies = List<Text>()
  for fact in facts { game.timeline.set(fact) }
  for item in traveller.Item.all { game.traveller.bag.add(item) }
  for place in traveller.Place.all {
    for line in lines_of("look, talk, read, open, take crank, use crank, take bulb, use bulb") {
      var trial = copy game
      replies.push(trial.enter("{place.name}, {line}"))
    }
  }

  replies
}

test "nothing is said of the storm or the ferry both before the storm and after it" {
  var game = small()
  _ = game.enter("travel e, {sleeps(4)}")
  chosen = each(0..32)
  facts = world.Fact.all.filter(fact => fact != :ferry_wrecked and (chosen >> Int(fact)) & 1 == 1)
  before = game.replies_with(facts)

  // The ferry is saved or wrecked, and either way the lamp can be lit or dark afterward.
  game.timeline.set(:lamp_lit, each(false, true))
  _ = game.enter("sleep")
  game.timeline.set(:lamp_lit, false)
  for reply in game.replies_with(facts) {
    if ["storm", "ferry", "Petrel"].any(word => reply.contains(word)) {
      expect not before.has(reply)
    }
  }
}

// This player's early day is day 15, which is nine nights from a dry lagoon.
test "the hints don't send the player back for ever, just before the lagoon is dry" {
  var game = small(2, 50)
  _ = game.enter("travel d")
  game.expect_win_by_hints()
}

// Takes the game apart, as a save does, and puts it together again without the `missing` tapes.
fn Game.resumed(self, missing: [Slot] = []) -> Game {
  var found: [Tape?; 5] = [none, none, none, none, none]
  for slot in Slot.all {
    kept = @timeline.vault.tapes[Int(slot)]
    if not missing.has(slot) { found[Int(slot)] = Tape.of(kept.framing(), kept.image()) }
  }

  world = World.of(64, @timeline.world.image) else panic("the image is the right size")
  Game.resume(@progress(), world, found)
}

test "a game that's resumed at each turn goes as one that never stopped" (
  seed: u64,
  strays: List<Stray>,
) {
  var steady = small(seed, 50), restarted = copy steady
  for stray in strays {
    steady.stray(stray)
    restarted = restarted.resumed()
    restarted.stray(stray)
    expect restarted.timeline.world == steady.timeline.world
    expect restarted.timeline.vault == steady.timeline.vault
    expect restarted.traveller == steady.traveller
  }
}

test "a warning ends with its sitting" {
  var game = small()
  expect game.enter(sleeps(11)) == advice.warning
  expect game.resumed().reply_to("sleep") == advice.warning
}

test "a damaged tape's day is gone until its usual night" {
  var game = small().resumed(missing: [:b])
  expect game.enter("tapes").contains("  B     (damaged)            every 4 nights   TONIGHT")
  expect game.enter("travel b")
    == "Tape B fails its checks. The drive refuses it, and you stay where you are."
  expect game.enter("travel 18").contains("on none of the tapes")
  expect game.enter("sleep").contains("Day 22 is safe on tape B.\n")
  expect game.enter("travel b").contains("evening of day 22")
}

test "a warning doesn't count on a damaged tape" {
  expect small().resumed(missing: [:d]).reply_to("sleep").contains("Day 23 breaks")
  expect small().resumed(missing: [:d, :e]).reply_to("sleep") == advice.warning
}

test "a backup is spared when the other ways back are damaged" {
  var game = small(power_cuts: 100)
  _ = game.enter("travel e")
  expect game.resumed(missing: [:d]).reply_to("sleep").contains("The power fails!")
  expect game.resumed(missing: [:d, :e]).reply_to("sleep").contains("you finish it by hand")
}

test "a hint doesn't count on a damaged tape" {
  var game = small()
  _ = game.enter("{to_open_sluice}, {sleeps(6)}")
  expect game.resumed(missing: [:d]).reply_to("hint").starts_with("Sleep until the lagoon is dry")
  expect game.resumed(missing: [:d, :e]).reply_to("hint").starts_with("Your way back needs")
}

test "a tape that the drive couldn't have written is damaged" {
  game = small()
  whole = game.timeline.vault.tapes[Int(Slot.e)]
  var changed = copy whole.image(), mislabeled = copy whole, short = Tape.new(1)
  changed[5000] ^= 1
  var image = copy whole.image(), one_block = copy whole.image()[..tape.block_size]
  mislabeled.write(
    tape.Label { night: 16, day: 17 },
    edit image,
    whole.length(),
    (_, edit _block, _) => {},
  )
  short.write(whole.label(), edit one_block, short.length(), (_, edit _block, _) => {})

  forged: Tape? = each(Tape.of(whole.framing(), changed), mislabeled, short)
  resumed = Game.resume(game.progress(), game.timeline.world, [none, none, none, whole, forged])
  expect resumed.timeline.vault.label(:e) fails :damaged
  expect resumed.timeline.vault.day_on(:d) == 16
}

test "damage that would lose the game is refused, unless it's won or lost already" {
  early = [Slot.b, Slot.d, Slot.e]
  expect small().resumed(missing: early) fails Stranded { damaged: [:b, :d, :e] }

  var in_early_day = small(), won = small(), lost = small()
  _ = in_early_day.enter("travel e")
  _ = won.enter(to_rescue)
  _ = lost.enter(sleeps(12))
  for game in [in_early_day, won, lost] {
    expect game.resumed(missing: Slot.all).is_lost() == game.is_lost()
  }
}

test "a game that resumes with damaged tapes can still be won, whatever the luck" (
  seed: u64,
  strays: List<Stray>,
  missing: List<Slot>,
) {
  var game = small(seed, each(50, 100))
  for stray in strays { game.stray(stray) }
  has_way_back =
    game.timeline.world.day() <= 20 or game.early_tapes().any(slot => not missing.has(slot))
  if has_way_back or game.traveller.has_saved_ferry {
    game = game.resumed(missing)
    game.expect_win()
  } else {
    expect game.resumed(missing) fails Stranded { .. }
  }
}

test "a long sleep stops with a warning before the night that would lose the game" {
  var game = small()
  expect game.reply_to("sleep 10").ends_with("Day 32 breaks with the wind in the west.")
  reply = game.enter("sleep {each(11, 12, 100)}")
  expect reply == "{small().reply_to("sleep 10")}\n\n{advice.warning}"
  expect game.timeline.vault.tonight == 32 and not game.is_lost()
  expect game.enter("travel e").contains("evening of day 16")
}

test "a long sleep that's typed again after its warning loses the game, and sleeps on" {
  var game = small()
  _ = game.enter("sleep 12")
  reply = game.enter(" SLEEP  12")
  expect reply.count(advice.no_way_back) == 1 and not reply.contains(advice.warning)
  expect reply.contains("Day 33 breaks on a flat, bright sea.\n\n{advice.no_way_back}\n\n  A [")
  expect game.timeline.vault.tonight == 34 and game.is_lost()
}

test "a long sleep's warning is confirmed by no other words, and by no earlier line" {
  var game = small()
  _ = game.enter("sleep 12")
  lines = each("sleep", "sleep 2", "wait 12", "sleep 012", "sleep 0, sleep 12", "look, sleep 12")
  expect game.enter(lines) == advice.warning

  // The same words twice running aren't enough, without the warning between.
  expect small().reply_to(each("sleep 6, sleep 6", "sleep 10, sleep 10")).ends_with(advice.warning)
  expect small().reply_to("{sleeps(11)}, sleep 1") == advice.warning
}

test "help has the long sleep" {
  expect small()
    .reply_to("help")
    .contains("sleep 8         sleep several nights in a row, up to 100")
}

// Types sleep for each night, as a player who stops at a warning would. Returns all the replies.
fn Game.sleep_singly(edit self, nights: Size) -> Text {
  var replies = List<Text>()
  while replies.size < nights and replies.last() != advice.warning { replies.push(@enter("sleep")) }
  replies.join("\n\n")
}

fn expect_as_single_sleeps(game: Game, nights: command.Nights) {
  var long = copy game, singly = copy game
  reply = long.enter("sleep {nights}")
  expect reply == singly.sleep_singly(nights) and not long.is_lost()
  expect_same_game(long, singly)
  if reply.ends_with(advice.warning) {
    left = nights - (singly.timeline.vault.tonight - game.timeline.vault.tonight)
    expect long.enter("sleep {nights}") == singly.sleep_singly(left) and long.is_lost()
    expect_same_game(long, singly)
  }
}

fn expect_same_game(game: Game, other: Game) {
  expect game.timeline.world == other.timeline.world and game.timeline.vault == other.timeline.vault
  expect game.traveller == other.traveller
  var luck = copy game.timeline.drive().power, other_luck = copy other.timeline.drive().power
  expect luck.float() == other_luck.float()
}

test "a long sleep is as many single sleeps, from wherever a player strays" (
  seed: u64,
  strays: List<Stray>,
  nights: command.Nights,
) {
  var game = small(seed, each(0, 50, 100))
  for stray in strays { game.stray(stray) }
  expect_as_single_sleeps(game, nights)
}

// From day 8, the luck decides which backups are spared, and on which night the warning comes.
test "a long sleep is as many single sleeps, from each early day and whatever is damaged" {
  var game = small(u64(each(1..=3)), each(0, 50, 100))
  _ = game.enter(each("travel b", "travel d", "travel e"))
  if each(false, true) { game = game.resumed(missing: Slot.all) }
  expect_as_single_sleeps(game, each(1, 12, 100))
}

type Bedtime = asked_sleep | other_sleep | look | new_sitting

// From the start, the night that would lose the game is the eleventh.
test "each sleep takes just its own nights, whatever comes between a warning and its repeat" {
  asked = each(1, 6, 10, 12)
  var game = small(), slept = 0, owed: (Text, Int)? = none
  for _ in 0..4 {
    (bedtime, last_owed) = (each(Bedtime.all), owed.take())
    match bedtime {
      :look => _ = game.enter("look")
      :new_sitting => game = game.resumed()
      :asked_sleep | :other_sleep => {
        words = if bedtime == :asked_sleep { "sleep {asked}" } else { "z {asked}" }
        _ = game.enter(words)
        if last_owed is some((warned_of, left)) and warned_of == words {
          slept += left
        } else if slept <= 10 < slept + asked {
          (owed, slept) = ((words, slept + asked - 10), 10)
        } else {
          slept += asked
        }
      }
    }

    expect game.timeline.world.day() == 22 + slept and game.has_warned() == (owed is not none)
  }
}

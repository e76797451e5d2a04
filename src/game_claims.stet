// The terms that the claims on a game use, and the lemmas about it. Nothing here runs in a game.
part of game

// These state rule 6 of NOTES.md without way_back.stet, so that a slip there can't change the
// claims too.
spec fn Game.is_early(self) -> Bool { @timeline.world.day() <= storm_day }

spec fn Game.has_early_day(self, slot: Slot) -> Bool {
  @timeline.vault.day_on(slot) is some(day) and day <= storm_day
}

spec fn Game.is_before_rescue(self) -> Bool {
  not @traveller.has_saved_ferry and @is_early() and not @timeline.world.has(:lamp_lit)
}

spec fn Game.depends_on_tonight(self) -> Bool {
  tonight = @timeline.vault.next_slot()
  @is_before_rescue() and every slot: Slot {
    if slot != tonight and slot.period >= tonight.period { not @has_early_day(slot) }
  }
}

spec fn Game.is_hopeless(self) -> Bool {
  not @traveller.has_saved_ferry
    and not @is_early()
    and every slot: Slot { not @has_early_day(slot) }
}

// Whether the command's next turn overwrites the last early day with a later one, or leaves it
// unsaved.
spec fn Game.would_give_up(self, order: Command) -> Bool {
  vault = @timeline.vault
  is_unsaved = @is_early() and every slot: Slot { not @has_early_day(slot) }
  not @traveller.has_saved_ferry and match order {
    :sleep(_) => not @is_early()
      and every slot: Slot { @has_early_day(slot) == (slot == vault.next_slot()) }
    :travel(slot) => is_unsaved and vault.day_on(slot) is not none
    :travel_to_day(day) => is_unsaved and any slot: Slot { vault.day_on(slot) == day }
    else => false
  }
}

// The harm to avoid: a warning that comes when there's no choice left. The player can sleep safely,
// or else jump safely to the early day on tonight's tape, where a sleep is always safe.
pub proof fn there_is_a_safe_way_on(game: Game) {
  spec tonight = game.timeline.vault.next_slot()
  claim if game.would_give_up(:sleep(1)) {
    game.has_early_day(tonight) and not game.would_give_up(:travel(tonight))
  }

  claim if game.is_early() { not game.would_give_up(:sleep(1)) }
}

spec fn Game.is_confirmed_by(self, line: Line) -> Bool {
  @warned_of is some(warning) and warning.words == line.words()
}

// How many nights of this line's sleep came before the warning that it confirms, if there is one.
spec fn Game.nights_before_warning(self, line: Line) -> Size {
  if @is_confirmed_by(line) and @warned_of is some(warning) { warning.nights_before } else { 0 }
}

// What each turn that's obeyed does to the tapes and the calendar. Only a sleep touches a tape,
// and only a sleep or a jump changes the day.
spec fn is_outcome(order: Command, before: Timeline, after: Timeline) -> Bool {
  if order is :sleep(_) { return after.follows_night(before) }
  after.vault == before.vault and match order {
    :travel(slot) => if before.vault.day_on(slot) is none {
      after.world == before.world
    } else {
      before.has_saved(after.world, slot)
    }
    :travel_to_day(day) => if every slot: Slot { before.vault.day_on(slot) != day } {
      after.world == before.world
    } else {
      after.world.day() == day and any slot: Slot {
        before.has_saved(after.world, slot) and before.vault.is_newest(slot)
      }
    }
    :pick_up(_) | :use(_) | :open_box(_) => after.world.day() == before.world.day()
    else => after.world == before.world
  }
}

spec fn Game.scene(self) -> Scene { Scene { traveller: @traveller, world: @timeline.world } }

spec fn Game.follows_turn(self, before: Game, line: Line, turn: Size, reply: Str) -> Bool {
  opaque
  before.imagine_turn(line, turn) is some((turned, told))
    and identical(self, turned)
    and reply == told
}

// Whether this is the very game, down to its luck, that a single sleep for each night since
// `before` would leave. Only the warning may differ.
spec fn Game.follows_single_sleeps(self, before: Game) -> Bool {
  opaque
  nights = @timeline.vault.tonight - before.timeline.vault.tonight
  nights >= 0
    and before.after_nights(nights) is some(singly)
    and identical(Game { ..self, warned_of: none }, singly)
}

spec fn Game.after_nights(self, nights: Int) -> Game? {
  if nights <= 0 { return Game { ..self, warned_of: none } }
  (try @after_nights(nights - 1)).imagine_night()
}

proof fn one_more_night(start: Game, evening: Game, morning: Game) {
  require evening.follows_single_sleeps(start), morning.follows_single_sleeps(evening)
  require morning.timeline.vault.tonight <= evening.timeline.vault.tonight + 1
  claim morning.follows_single_sleeps(start)
}

proof fn idle_tapes_stay_untouched(start: Timeline, evening: Timeline, morning: Timeline) {
  require evening.vault.keeps_idle_tapes(start.vault)
  require morning.vault == evening.vault or morning.follows_night(evening)
  claim morning.vault.keeps_idle_tapes(start.vault)
}

// The harm to avoid: a sleep and its confirmation that together take more nights than were asked
// for, or fewer.
pub proof fn confirmed_sleep_takes_nights_asked(game: Game, line: Line, again: Line) {
  require not game.is_confirmed_by(line), again.words() == line.words(), again.order == line.order
  claim if line.order is some(:sleep(asked))
      and game.imagine_line(line) is some(warned)
      and warned.has_warned()
      and warned.imagine_line(again) is some(woken) {
    woken.timeline.vault.tonight == game.timeline.vault.tonight + asked
  }
}

// These three let a claim imagine what a call would make of a copy of the game. Each is none if
// that call never returns. The proofs don't go through if they're spec functions.
fn Game.imagine_line(self, line: Line) -> Game? {
  var game = self
  _ = game.play(line)
  game
}

fn Game.imagine_turn(self, line: Line, turn: Size) -> (Game, Text)? {
  var game = self
  reply = game.take_turn(line, turn)
  (game, reply)
}

fn Game.imagine_night(self) -> Game? {
  var game = self
  _ = game.sleep()
  game
}

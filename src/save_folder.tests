import file_details
import system { FakeDisk }
import ./helpers { OwnFile }

with Fs, Disk, FileInfo, FileControl = FakeDisk.new()

// Opens the folder, and makes it ready for a save.
fn take_up() -> SaveFolder {
  var folder = SaveFolder.open("game")
  folder.recover()
  folder
}

// Resumes as a sitting does. Returns the folder's note and its parts, on one line.
fn found(path: Path = "game") -> Text {
  var folder = SaveFolder.open(path), pieces: List<Text> = [folder.note().utf8_lossy()]
  for part in parts {
    contents = folder.look_for(part)
    pieces.push(if contents is some(it) { (it.head + it.image).utf8_lossy() } else { "-" })
  }

  folder.recover()
  pieces.join(" ")
}

// What's found in a copy that's made as `cp game/* backup/` would.
fn found_in_copy() -> Text {
  io.make_folders("game")
  io.make_folders("backup")
  for name in io.list_names("game") {
    if not name.starts_with(".") { io.copy_file("game/{name}", "backup/{name}") }
  }

  found("backup")
}

// Saves this edition of the note, and of each of these parts whose file doesn't have it already.
fn SaveFolder.save(edit self, edition: Int, changed: [Part]) {
  image = "{edition}"
  for part in changed {
    version = Version(copy part.file_name()[..1].bytes, image)
    if not @holds(part, version) { @write(part, version) }
  }

  @commit("note{edition}".into_bytes())
}

// Does that in a sitting of its own.
fn save(edition: Int, changed: [Part]) {
  var folder = take_up()
  folder.save(edition, changed)
}

const night: List<Part> = [:tape(:b), :world]

const nothing = " - - - - - -"
const first = "note1 A1 B1 C1 D1 E1 g1"
const second = "note2 A1 B2 C1 D1 E1 g2"

const own_names: List<Text> = OwnFile.all.map(file => "{file.file_name}")

test "what's saved is found again" {
  expect found() == nothing and not SaveFolder.open("game").has_game()
  save(1, parts)
  expect found() == first and SaveFolder.open("game").has_game()
  save(2, night)
  expect found() == second and io.list_names("game") == own_names
}

test "a save that changes nothing writes nothing" {
  save(1, parts)
  Fs.free_bytes = 0
  save(1, parts)
  expect save(2, []) fails io.Error { reason: :full, .. }
}

// What the folder should hold without a save and with it, and whether that save returned.
data Attempt { before: Text, after: Text, is_done: Bool }

// Tries a folder's first save, or else a night's, just after `set_fault`.
fn attempt_each_save(set_fault: fn()) -> Attempt {
  is_first = each(true, false)
  if not is_first { save(1, parts) }
  (before, after) = if is_first { (nothing, first) } else { (first, second) }

  set_fault()
  var is_done = true
  (if is_first { save(1, parts) } else { save(2, night) }) catch _ { is_done = false }
  Attempt { before, after, is_done }
}

// The test of power failures shows that no save makes more changes to the disk than this.
const most_changes = 48

fn attempt_each_save_with_a_failing_change() -> Attempt {
  attempt = attempt_each_save(() => { Disk.failing_changes = [each(0..most_changes)] })
  Disk.failing_changes = []
  attempt
}

fn Attempt.may_leave(self, now: Str) -> Bool { now == @after or (now == @before and not @is_done) }

fn expect_no_drafts(now: Str) {
  expect io.list_names("game") == if now == nothing { [] } else { own_names }
}

test "a save is all or nothing, wherever it's stopped and wherever the recovery is" {
  attempt = attempt_each_save_with_a_failing_change()

  Disk.power_loss_after = each(0..8)
  seen: Text? = found() catch _ { none }
  Disk.restart(each(0..4))

  (copied, now) = (found_in_copy(), found())
  expect copied == now and attempt.may_leave(now)
  if seen is some(earlier) { expect now == earlier }
  expect_no_drafts(now)
}

test "a save is all or nothing, wherever the power fails" {
  cut = each(0..=most_changes)
  attempt = attempt_each_save(() => { Disk.power_loss_after = cut })
  Disk.restart(each(0..10))

  if attempt.is_done { expect io.list_names("game") == own_names }
  expect found_in_copy() == found()
  expect attempt.may_leave(found())
  expect attempt.is_done or cut < most_changes
}

test "a save that an earlier version left with hidden drafts is all or nothing too" {
  _ = attempt_each_save_with_a_failing_change()
  expected = found_in_copy()
  for name in io.list_names("game") {
    if not own_names.has(name) { io.rename("game/{name}", "game/.{name}") }
  }

  expect found() == expected
  expect_no_drafts(expected)
}

test "the hidden drafts of earlier versions are known by their names" {
  io.make_folders("game")
  io.save("game/.five-tapes-draft.game.state", "cut short")
  expect found() == nothing and io.list_names("game").is_empty()

  save(1, parts)
  io.rename("game/game.world", "game/.five-tapes-draft.game.world")
  expect found() == first and io.list_names("game") == own_names
}

test "a recovery keeps a part's only good copy, even if nobody has looked for that part" {
  save(1, parts)
  io.rename("game/game.world", "game/five-tapes-draft.game.world")
  var folder = SaveFolder.open("game")
  if each(false, true) { _ = folder.look_for(:tape(:a)) }
  folder.recover()
  _ = take folder
  expect io.list_names("game") == own_names and found() == first
}

test "a part with any byte changed, added or taken away is damaged, and no other part is" {
  save(1, parts)
  io.save("game/B.tape", each("C1", "B0", "B", "B11", ""))
  expect found() == "note1 A1 - C1 D1 E1 g1"
  io.save("game/B.tape", "B1")
  expect found() == first
}

test "an index with any byte changed, added or taken away is refused" {
  save(1, parts)
  whole = io.read("game/game.state")
  for at in 0..whole.size {
    var changed = copy whole
    changed[at] ^= u8(1) << (at % 8)
    for wrong in [changed, copy whole[..at], whole + [0]] {
      Fs.files["game/game.state"] = wrong
      expect found() fails Unplayable.damaged("game.state")
    }
  }

  io.remove("game/game.state")
  expect found() fails Unplayable.damaged("game.state")
}

test "a folder in a tape's place is damage, and is only replaced if it's empty" {
  save(1, parts)
  io.remove("game/B.tape")
  io.make_folders("game/B.tape/inside")
  expect save(2, night) fails io.Error { reason: :not_empty, .. }
  expect found() == "note1 A1 - C1 D1 E1 g1"

  io.remove("game/B.tape/inside")
  save(2, night)
  expect found() == second
}

test "a link, an empty folder or an unreadable file that takes a file's place is replaced" {
  save(1, parts)
  var folder = take_up()
  name = each("B.tape", "game.state")
  io.copy_file("game/{name}", "game/spare")
  match each(0..3) {
    0 => file_details.chmod("game/{name}", 0)
    1 => {
      io.remove("game/{name}")
      io.make_folders("game/{name}")
    }
    else => {
      io.remove("game/{name}")
      file_details.make_symlink("spare", "game/{name}")
    }
  }

  folder.save(1, [:tape(:b)])
  _ = take folder
  expect found() == first
}

test "a draft that turns up during a sitting doesn't stop a save" {
  save(1, parts)
  var folder = take_up()
  for name in all_draft_names { io.save("game/{name}", "from another save") }
  folder.save(2, night)
  _ = take folder
  expect found() == second
}

test "other files are refused with no game, and left alone beside one" {
  io.make_folders("game")
  name = each(
    "letter.txt",
    "B.tape.new",
    ".hidden",
    ".five-tapes-draft.letter",
    "five-tapes-draft.letter",
  )
  io.save("game/{name}", "Dear Maud")
  expect found() fails Unplayable.no_game

  io.remove("game/{name}")
  save(1, parts)
  io.save("game/{name}", "Dear Maud")
  save(2, night)
  expect found() == second and io.read_text("game/{name}") == "Dear Maud"
}

test "a folder that's open is in use" {
  held = SaveFolder.open("game")
  expect found() fails Unplayable.in_use
  _ = take held
  expect found() == nothing
}

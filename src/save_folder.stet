// The folder that a game is kept in. A save changes all of its files or none, however it's stopped.
//
// Each tape has a file, and so has the world. These are the parts. The index, game.state, has a
// fingerprint of each part, and a note with the rest of the game. A save takes three steps, and
// each is on the disk before the next begins:
//
//   1. Each part that has changed, in the game or on the disk, is written to a draft, and so is the
//      index.
//   2. The index's draft is renamed into place. This is the moment at which the game moves on.
//   3. The parts' drafts are renamed into place.
//
// So a part is whichever of its file and its draft the index vouches for. If neither, it's damaged.
import bytes { Bytes }
import crc
import io
import ./rotation { Slot }

pub type Part = tape(Slot) | world

const parts = Slot.all.map(slot => Part.tape(slot)) + [Part.world]

pub fn Part.file_name(self) -> Text {
  match self {
    :tape(slot) => "{slot.letter}.tape"
    :world => "game.world"
  }
}

pub const index_name = "game.state"

// No file of the player's is likely to have such a name. It mustn't be hidden, since a draft can be
// a part's only good copy, and `cp game/*` has to take it.
fn draft_name(name: Str) -> Text { "five-tapes-draft.{name}" }

// The names that a draft may be found under. Earlier versions hid theirs.
fn possible_draft_names(name: Str) -> List<Text> { [draft_name(name), ".{draft_name(name)}"] }

const all_draft_names =
  parts.flat_map(part => possible_draft_names(part.file_name())) + possible_draft_names(index_name)

// A part's file has a short head, and then a large image that's never copied in memory.
pub data Contents { head: List<u8>, image: List<u8> }

data Fingerprint { head_size: Size, image_size: Size, sum: u64 }

// This mustn't be the tapes' own CRC, which would be the same for all sound frames.
fn fingerprint(head: [u8], image: [u8]) -> Fingerprint {
  sum = crc.crc64(crc.crc64(0, head), image)
  Fingerprint { head_size: head.size, image_size: image.size, sum }
}

// What a part's file should have. It borrows the image, and works out the fingerprint just once.
pub type Version { head: List<u8>, image: [u8], fingerprint: Fingerprint }

pub fn Version.new(take head: List<u8>, image: [u8]) -> Version {
  Version { fingerprint: fingerprint(head, image), head, image }
}

// Its file has a CRC-64 of its bytes, and then those.
data Index { fingerprints: Map<Part, Fingerprint> = Map(), note: List<u8> = [] }
Index is Bytes { is_saved = true }

// An index takes a few hundred bytes, so a file that's larger than this isn't worth reading.
const max_index_size = 65_536

// Why the game can't be played in this folder. Nothing in it has been changed.
pub type Unplayable = in_use | no_game | damaged(file_name: Text)

pub type SaveFolder {
  path: Path,
  folder: io.Folder,
  lock: io.Lock,
  index: Index,
  looked_for: Set<Part> = Set(),  // Until a part is here, any of its drafts may be its only copy.
  // The name of the draft that has each part, if that isn't yet in its own file.
  pending_renames: Map<Part, Text> = Map(),
}

// Takes the folder for this run alone, and makes it if it's missing. It changes nothing inside.
pub fn SaveFolder.open(path: Path) -> SaveFolder {
  folder = io.Folder.open_or_create(path)
  lock = folder.lock(wait: 0s) catch io.Error { reason: :busy, .. } { fail Unplayable.in_use }
  index = read_index(folder)
  SaveFolder { path, folder, lock, index }
}

fn read_index(folder: io.Folder) -> Index {
  stat = folder.stat(index_name) else return index_of_new_game(folder)
  if stat.kind != :file or stat.size > max_index_size { fail Unplayable.damaged(index_name) }
  decode_index(folder.read(index_name)) else fail Unplayable.damaged(index_name)
}

// A first start that was cut short leaves only drafts.
fn index_of_new_game(folder: io.Folder) -> Index {
  names = folder.list_names()
  if parts.any(part => names.has(part.file_name())) { fail Unplayable.damaged(index_name) }
  if not names.all(name => all_draft_names.has(name)) { fail Unplayable.no_game }
  Index {}
}

fn decode_index(saved: [u8]) -> Index? {
  sum = try saved.le64(0)
  if sum == crc.crc64(0, saved[8..]) { bytes.try_decode<Index>(saved[8..]) } else { none }
}

pub fn SaveFolder.has_game(self) -> Bool { not @index.fingerprints.is_empty() }

// The note that came with the last save.
pub fn SaveFolder.note(self) -> [u8] { @index.note[..] }

// Returns what was last saved for this part, or none if it's damaged. If that's found in a draft,
// the draft's rename is left pending for `recover`.
pub fn SaveFolder.look_for(edit self, part: Part) -> Contents? {
  expected = try @index.fingerprints.get(part)
  var found = load_if_intact(@folder, part.file_name(), expected)
  for draft in possible_draft_names(part.file_name()) {
    if found is not none { break }
    found = load_if_intact(@folder, draft, expected)
    if found is not none { @pending_renames[part] = draft }
  }

  @looked_for.add(part)
  found
}

// A resume needs the contents, so this reads the whole file into memory.
fn load_if_intact(folder: io.Folder, name: Str, expected: Fingerprint) -> Contents? {
  file = try open_if_sized(folder, name, expected)
  head = try file.read_exact(0, expected.head_size)
  image = try file.read_exact(expected.head_size, expected.image_size)
  if fingerprint(head, image) == expected { Contents { head, image } } else { none }
}

// A save only asks whether the file is intact, and has no room for a spare copy, so this holds one
// piece at a time. It still reads every byte, since a change can keep a file's size and time.
fn check_without_loading(folder: io.Folder, name: Str, expected: Fingerprint) -> Bool {
  file = open_if_sized(folder, name, expected) else return false
  var sum = u64(0)
  file.read_with(piece => { sum = crc.crc64(sum, piece) })
  sum == expected.sum
}

fn open_if_sized(folder: io.Folder, name: Str, expected: Fingerprint) -> io.File? {
  stat = try folder.stat(name)
  if stat.kind != :file or stat.size != expected.head_size + expected.image_size { return none }
  folder.open(name)
}

// Fails if the folder has been removed, moved or replaced, since a resume wouldn't find a save
// there.
pub fn SaveFolder.check_in_place(self) {
  is_in_place =
    io.stat(@path) is some(found) and @folder.stat() is some(held) and found.is_same_file(held)
  if not is_in_place { fail io.error(@path, :missing) }
}

// Whether the part's file is as it was last saved. One that can't be read back isn't.
pub fn SaveFolder.is_intact(self, part: Part) -> Bool {
  expected = @index.fingerprints.get(part) else return false
  check_without_loading(@folder, part.file_name(), expected) catch _ { false }
}

fn SaveFolder.has_intact_index(self) -> Bool {
  found = read_index(@folder) catch _ { return false }
  found == @index
}

// Finishes or clears away a save that was cut short. It keeps each draft that's a part's only good
// copy, whether or not the caller has looked for that part.
pub fn SaveFolder.recover(edit self) {
  for part in parts {
    if not @looked_for.has(part) { _ = @look_for(part) }
  }

  @folder.sync()  // The last run may have been killed in step 2.
  @finish_renames()
  @remove_all_drafts()
}

fn SaveFolder.remove_all_drafts(self) {
  for name in @folder.list_names() {
    if all_draft_names.has(name) { @folder.remove(name, durable: false) }
  }
}

// Whether this is the version that was last saved, and the part's file still has it.
pub fn SaveFolder.holds(self, part: Part, version: Version) -> Bool {
  @index.fingerprints.get(part) == version.fingerprint and @is_intact(part)
}

// Adds a part to the next save.
pub fn SaveFolder.write(edit self, part: Part, version: Version) {
  @write_draft(part.file_name(), version.head, version.image)
  @index.fingerprints[part] = version.fingerprint
  @pending_renames[part] = draft_name(part.file_name())
}

// Saves the note and the parts that were written, all together. It's on the disk when this returns.
pub fn SaveFolder.commit(edit self, take note: List<u8>) {
  if @pending_renames.is_empty() and note == @index.note and @has_intact_index() { return }
  @index.note = note
  encoded = bytes.encode(@index)
  @write_draft(index_name, crc.crc64(0, encoded).le_bytes(), encoded)
  if not @pending_renames.is_empty() { @folder.sync() }

  @folder.rename(draft_name(index_name), index_name, durable: false)
  @folder.sync()

  @finish_renames()
}

fn SaveFolder.write_draft(self, name: Str, head: [u8], body: [u8]) {
  {
    file = create_replacement(@folder, name)
    file.add(head)
    file.add(body)
    file.sync()
  } catch e {
    // This ends the save in step 1, so its drafts are no use, and they may be as large as the game.
    // The first failure is the one to report, and a resume tries again to remove them.
    @remove_all_drafts() catch _ {}
    fail e
  }
}

// Makes an empty draft that can be renamed over whatever has this name.
fn create_replacement(folder: io.Folder, name: Str) -> io.File {
  kind = folder.stat(name)?.kind
  if kind == :folder { folder.remove(name) }  // Or the rename would fail, after the save was made.
  folder.remove(draft_name(name), durable: false)  // A copy of another save may have brought one.

  // The new file takes the old one's permissions, unless a resume couldn't then read it.
  is_like_old = kind == :file and is_readable(folder, name)
  folder.create_new(draft_name(name), replacing: if is_like_old { name } else { none })
}

fn is_readable(folder: io.Folder, name: Str) -> Bool {
  _ = folder.open(name) catch io.Error { reason: :denied, .. } { return false }
  true
}

fn SaveFolder.finish_renames(edit self) {
  if @pending_renames.is_empty() { return }
  for part, draft in @pending_renames { @folder.rename(draft, part.file_name(), durable: false) }

  @folder.sync()
  @pending_renames.clear()
}

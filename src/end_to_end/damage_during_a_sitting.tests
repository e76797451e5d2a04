// Files that go or change while the game is being played.
import io
import server/scenarios { main_host, write_file }
import ../helpers { OwnFile }
import ../main {
  damage_in, files, flipped, put_back, sitting, start_sitting, type_until_prompt, with_small_tool,
  with_tool,
}

test "a game whose files are removed or replaced during a sitting still resumes" with scenarios {
  with_tool(() => {
    _ = sitting("look", "--save game --seed 1 --power-cuts 0")
    older = files()
    run = start_sitting()
    type_until_prompt(run, "sleep 3\n", 2)
    removed: Str? = each("game/game.world", "game/E.tape", none)
    if removed is some(name) { scenarios.remove_file(name) } else { put_back(older) }
    run.type_text("go beach\nquit\n")
    expect run.wait_for_exit(10s) == 0 and run.stderr() == ""

    resumed = sitting("travel e")
    expect damage_in(resumed).is_empty()
    expect resumed.stdout.contains("[day 25, beach] > In the vault, you thread tape E.")
  })
}

fn path_of(file: OwnFile) -> Text { "game/{file.file_name}" }

// Something that happens to the folder. An `age` picks one of the sitting's earlier moments.
type Mishap =
  | removed(OwnFile)
  | emptied(OwnFile)
  | lengthened(OwnFile)
  | bit_flipped(OwnFile, from_end: u16)
  | swapped(OwnFile, other: OwnFile)
  | older_file(OwnFile, age: u8)
  | older_save(age: u8)

// A file that's changed in place keeps its modification time, as after `cp -p`.
fn Mishap.befall(self, edit folder: Map<Text, List<u8>>, earlier: [Map<Text, List<u8>>]) {
  latest = earlier[earlier.size - 1]
  match self {
    :removed(file) => _ = folder.swap_remove(path_of(file))
    :emptied(file) => folder[path_of(file)] = []
    :lengthened(file) => folder[path_of(file)] = latest[path_of(file)] + [0]
    :bit_flipped(file, from_end) => {
      size = latest[path_of(file)].size
      folder[path_of(file)] = flipped(latest[path_of(file)], size - 1 - Int(from_end) % size)
    }
    :swapped(file, other) => folder[path_of(file)] = latest[path_of(other)]
    :older_file(file, age) =>
      folder[path_of(file)] = earlier[Int(age) % earlier.size][path_of(file)]
    :older_save(age) => for name, contents in earlier[Int(age) % earlier.size] {
      folder[name] = contents
    }
  }
}

table Move   | line: Str {
  look       | "look"
  nonsense   | "xyzzy"
  walk       | "beach"
  take_crank | "take crank"
  jump       | "travel e"
  sleep      | "sleep"
  long_sleep | "sleep 12"
}

data Step { mishaps: List<Mishap>, move: Move }
type Steps = List<Step> where it.size <= 6

fn disturb(mishaps: [Mishap], earlier: [Map<Text, List<u8>>]) {
  main_host().edit_disk((edit disk) => {
    for mishap in mishaps { mishap.befall(edit disk.files, earlier) }
  })
}

// Plays a sitting. Returns what it printed, and its files at the opening, each reply and the end.
fn watched_sitting(
  steps: [Step],
  last_mishaps: [Mishap],
  is_quit: Bool,
) -> (Text, List<Map<Text, List<u8>>>) {
  run = start_sitting()
  var moments: List<Map<Text, List<u8>>> = [files()]
  for step in steps {
    disturb(step.mishaps, moments)
    type_until_prompt(run, "{step.move.line}\n", moments.size + 1)
    moments.push(files())
  }

  disturb(last_mishaps, moments)
  if is_quit { run.type_text("quit\n") } else { run.close_input() }
  expect run.wait_for_exit(10s) == 0 and run.stderr() == ""
  (run.stdout(), moments + [files()])
}

test "at each reply and at the end, the files are as if nothing had happened to them" (
  steps: Steps,
  last_mishaps: List<Mishap>,
  is_quit: Bool,
) with scenarios {
  with_small_tool(() => {
    _ = sitting("")
    (output, moments) =
      watched_sitting(steps.map(step => Step { ..step, mishaps: [] }), [], is_quit)
    put_back(moments[0])
    expect watched_sitting(steps, last_mishaps, is_quit) == (output, moments)
  })
}

test "a tape that was damaged at the resume is left alone, and only until its night"
    with scenarios {
  with_small_tool(() => {
    _ = sitting("")
    write_file("game/A.tape", "not a tape")
    run = start_sitting()
    scenarios.remove_file("game/game.state")
    type_until_prompt(run, "sleep\n", 2)
    expect files()["game/A.tape"] == "not a tape".bytes

    type_until_prompt(run, "sleep\n", 3)
    right = files()
    scenarios.remove_file("game/A.tape")
    type_until_prompt(run, "look\n", 4)
    expect files() == right
  })
}

type Loss = removed | moved | replaced | full_disk

test "a sitting whose files can't be written again stops, with no reply" with scenarios {
  with_small_tool(() => {
    run = start_sitting()
    (shown, saved) = (run.stdout(), files())
    loss = each(Loss.all)
    main_host()
      .run_function(
        () => match loss {
          :removed => io.remove_tree("game")
          :moved | :replaced => io.rename("game", "elsewhere")
          :full_disk => io.remove("game/E.tape")
        } catch _ {
          panic("the disk is sound")
        }
      )

    if loss == :replaced { put_back(saved) }
    if loss == :full_disk { main_host().edit_disk((edit disk) => disk.free_bytes = 0) }
    before = files()
    run.type_text(each("look\n", "sleep\n", "quit\n", ""))
    run.close_input()
    expect run.wait_for_exit(10s) == 1 and run.stdout() == shown and files() == before
  })
}

// Sleeping several nights with one command: what it prints, its warning, and how it's saved.
import server/scenarios { main_host, write_file }
import ../advice
import ../helpers { from_wreck_to_lit_lamp, sleeps, to_open_sluice }
import ../main {
  files, put_back, replies_in, sitting, transcript, unwrapped, with_small_tool, with_tool,
}

test "a long sleep reports each night, whatever the power does" with scenarios {
  with_tool(() => {
    expect sitting("sleep 3, tapes, travel 23", "--seed 1 --power-cuts 0")
      == transcript("three_nights")
    expect sitting("wait 2, Z 1,   SLEEP   3 , tapes", "--seed 2 --power-cuts 100")
      == transcript("six_torn_nights")
  })
}

test "a count that's out of range, or isn't a count, sleeps no night" with scenarios {
  with_tool(() => {
    lines = "sleep 0, wait 101, sleep 99999999999999999999999, sleep -1, sleep soon, sleep 2 3, "
      + "sleep day 25, sleep to day 25, tapes, sleep 1"
    expect sitting(lines, "--seed 1 --power-cuts 0") == transcript("no_such_sleep")
  })
}

// This is `to_lit_lamp`, with one long sleep in place of its eight single ones.
const to_lit_lamp_quickly = "{to_open_sluice}, sleep 8, go lagoon, {from_wreck_to_lit_lamp}"

// What a game prints for `nights` single sleeps after this script, with a blank line between them.
fn single_nights(after: Str, nights: Size, options: Str) -> Text {
  replies_in(sitting("{after}, {sleeps(nights)}", options), after).join("\n")
}

test "the ferry is saved with two long sleeps" with scenarios {
  with_tool(() => {
    options = "--seed 3 --power-cuts 50"
    run = sitting("{to_lit_lamp_quickly}, sleep 5, tapes", options)
    expect replies_in(run, after: to_open_sluice)[0] == single_nights(to_open_sluice, 8, options)

    replies = replies_in(run, after: to_lit_lamp_quickly)
    expect replies[0] == single_nights(to_lit_lamp_quickly, 5, options)
    expect replies[0].contains("You have saved the Petrel.")
    expect replies[1] == """
        Tape  Holds   Written   Reused           Next overwritten
        A     (torn)            every 2 nights   TONIGHT
        B     (torn)            every 4 nights   in 3 nights
        C     (torn)            every 8 nights   tomorrow night
        D     (torn)            every 16 nights  in 5 nights
        E     day 18  night 32  every 16 nights  in 13 nights

      """
  })
}

test "a long sleep that's confirmed sleeps only the nights that were left" with scenarios {
  with_tool(() => {
    expect sitting("sleep 12, sleep 12, tapes", "--seed 1 --power-cuts 0")
      == transcript("twelve_nights")
  })
}

test "once its warning is confirmed or ended, the same words are a new sleep" with scenarios {
  with_tool(() => {
    lines = "wait 11, ,   WAIT   11 , wait 11, tapes"
    expect sitting(lines, "--seed 2 --power-cuts 50") == transcript("confirmed_then_new_sleep")
    expect sitting("sleep 12, tapes, sleep 12, sleep 12", "--seed 1 --power-cuts 0")
      == transcript("warning_ended_by_tapes")
  })
}

test "a sleep that's warned of before its first night has all of them left" with scenarios {
  with_tool(() => {
    expect sitting("sleep 12, z 3, z 3, tapes", "--seed 3 --power-cuts 100")
      == transcript("warned_before_first_night")
  })
}

test "a pipe's next line confirms a long sleep, and its last nights are saved" with scenarios {
  with_tool(() => {
    expect sitting("sleep 8, sleep 8, sleep 8", "--save game --seed 1 --power-cuts 0")
      == transcript("three_sleeps_from_a_pipe")
    expect sitting("tapes, hint, quit") == transcript("lost_and_resumed")
  })
}

test "in a new sitting, the words that were warned of are a new sleep" with scenarios {
  with_tool(() => {
    expect sitting("sleep 13", "--save game --seed 4 --power-cuts 12")
      == transcript("warned_and_left")
    expect sitting("sleep 13, sleep 13, tapes") == transcript("warned_afresh")
  })
}

test "the nights before a long sleep's warning are saved, and the warning isn't" with scenarios {
  with_tool(() => {
    expect unwrapped(sitting("sleep 12", "--save game --seed 1").stdout).contains(advice.warning)
    run = sitting("sleep 12")
    expect unwrapped(run.stdout).ends_with("[day 32, vault] > {advice.warning} [day 32, vault] >")
  })
}

test "a long sleep goes on past the rescue, and every tape that it wrote is saved" with scenarios {
  set_time_limit(120s)
  with_tool(() => {
    options = "--seed 5 --power-cuts 12"
    run = sitting("{to_lit_lamp_quickly}, sleep 100, tapes", "--save game {options}")
    replies = replies_in(run, after: to_lit_lamp_quickly)
    expect replies[0] == single_nights(to_lit_lamp_quickly, 100, options)
    expect sitting("tapes, travel e, map, sleep 2") == transcript("after_a_hundred_nights")
    expect transcript("after_a_hundred_nights").stdout.contains(replies[1])

    write_file("game/B.tape", "not a tape\n")
    expect sitting("tapes, sleep 4, tapes") == transcript("damaged_tape_slept_over")
    expect sitting("tapes, travel b") == transcript("damaged_tape_good_again")
  })
}

test "a long sleep leaves the very files that single sleeps would" with scenarios {
  with_small_tool(() => {
    _ = sitting("travel e")
    before = files()
    nights = each(1, 2, 3, 11)
    _ = sitting(sleeps(nights))
    singly = files()

    put_back(before)
    _ = sitting("sleep {nights}")
    expect files() == singly and singly != before
  })
}

test "a long sleep that the disk has no room for isn't answered, and leaves nothing"
    with scenarios {
  with_tool(() => {
    _ = sitting("travel e", "--save game --seed 1")
    before = files()
    main_host().edit_disk((edit disk) => disk.free_bytes = 6_000_000)  // The five tapes fit.
    run = sitting("sleep 11")
    expect run.exit_code == 1 and run.stderr.contains("the disk is full")
    expect run.stdout.ends_with("left off.\n\n[day 16, vault] > ")
    expect files() == before
  })
}

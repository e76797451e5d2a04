// What the player is told when the program can't go on, and the exit code that goes with it.
import io
import system
import ./game { Stranded }
import ./save { Mismatch }
import ./save_folder { Part, Unplayable }

pub type Complaint { exit_code: u8, reason: LogLine }

// Prints the complaint on standard error, and returns its exit code.
pub fn Complaint.report(self) -> u8 { io.report(@exit_code, "five-tapes: {@reason}") }

// This exits with 2, as any other wrong option does.
pub fn of_mismatch(mismatch: Mismatch) -> Complaint {
  (option, kept) = match mismatch {
    :seed(seed) => ("--seed", "{seed}")
    :power_cuts(percent) => ("--power-cuts", "{percent}")
  }

  in_own_words(2, "this game's {option} is {kept}, and can't be changed")
}

pub fn of_unplayable(folder: Str, unplayable: Unplayable) -> Complaint {
  reason = match unplayable {
    :in_use => "{folder} is in use by another run"
    :no_game => "{folder} has files in it, but no game"
    :damaged(name) => "{folder}/{name} is damaged or missing, so the game can't resume"
  }

  in_own_words(1, reason)
}

pub fn of_stranded(folder: Str, stranded: Stranded) -> Complaint {
  files = stranded.damaged.map(slot => "{folder}/{Part.tape(slot).file_name()}").join(", ")
  advice = "To resume, put back a good copy."
  in_own_words(1, "your last way back is on a damaged tape. {advice} Damaged: {files}")
}

// The library has already worded this one.
pub fn of_io_error(error: io.Error) -> Complaint { Complaint { exit_code: 1, reason: "{error}" } }

// A LogLine would otherwise take the text for data, and put it in quotes.
fn in_own_words(exit_code: u8, reason: Str) -> Complaint {
  Complaint { exit_code, reason: system.unquoted_line(reason) }
}

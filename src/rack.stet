// What the player is told about the tapes.
import unicode
import ./rotation { Slot }
import ./tape { Refusal }
import ./timeline { Backup }
import ./vault { Vault }

const bar_width = 32

const finished_by_hand =
  "The lights go out, but your way back needs this backup, so you finish it by hand."

pub fn listing(vault: Vault) -> Text {
  var rows: List<List<Text>> = [["Tape", "Holds", "Written", "Reused", "Next overwritten"]]
  for slot in Slot.all {
    (holds, written) = contents(vault, slot)
    next = match rotation.nights_until(slot, vault.tonight) {
      0 => "TONIGHT"
      1 => "tomorrow night"
      wait => "in {wait} nights"
    }

    rows.push([slot.letter, holds, written, "every {slot.period} nights", next])
  }

  unicode.format_table(rows, []).lines().map(line => "  {line}").join("\n")
}

fn contents(vault: Vault, slot: Slot) -> (Text, Text) {
  label = vault.label(slot) catch refusal { return ("({refusal.name})", "") }
  ("day {label.day}", "night {label.night}")
}

pub fn backup_report(backup: Backup, blocks: Size) -> Text {
  letter = backup.slot.letter
  lost = if backup.replaced is some(day) { " Its copy of day {day} is gone." } else { "" }
  rescue = if backup.is_finished_by_hand { "{finished_by_hand} " } else { "" }
  done = backup.torn_at
    else return "  {letter} [{"#".repeat(bar_width)}] {blocks}/{blocks} blocks\n"
      + "{rescue}Day {backup.day} is safe on tape {letter}.{lost}"

  bar = ("#".repeat(done * bar_width / blocks) + "/").pad_end(bar_width, '.')
  "  {letter} [{bar}] {done}/{blocks} blocks\n"
    + "The power fails! Tape {letter} stops half-written, and day {backup.day} is not saved.{lost}"
}

pub fn refusal_report(slot: Slot, refusal: Refusal) -> Text {
  reason = match refusal {
    :blank => "is blank"
    :torn => "is torn: it starts in one era and ends in another"
    :damaged => "fails its checks"
  }

  "Tape {slot.letter} {reason}. The drive refuses it, and you stay where you are."
}

// A file that holds the whole diary.
import json { Json }
import ./round { Round }

data Backup { golf_rounds: List<Round> }
Backup is Json

pub fn write(rounds: [Round]) -> Text { json.encode(Backup { golf_rounds: rounds }) }

// None if any part of it is damaged, or breaks a rule of the diary.
pub fn read(text: Str) -> List<Round>? { json.try_decode<Backup>(text)?.golf_rounds }

// Restoring only adds, so an old backup can't undo what she has logged since.
pub fn missing_rounds(backed_up: [Round], present: [Round]) -> List<Round> {
  claim every round in result {
    backed_up.has(round) and every other in present { other.id != round.id }
  }

  var missing = List<Round>()
  for round in backed_up {
    if present.any(it => it.id == round.id) or missing.any(it => it.id == round.id) { continue }
    missing.push(round)
  }

  missing
}

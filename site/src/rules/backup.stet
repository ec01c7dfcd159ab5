// A file that holds the whole diary.
import json { Json }
import ./round { Round }

data Backup { golf_rounds: List<Round> }
Backup is Json

pub fn write(rounds: [Round]) -> Text { json.encode(Backup { golf_rounds: rounds }) }

// None if any part of it can't be read, or breaks a rule of the diary.
pub fn read(text: Str) -> List<Round>? { json.try_decode<Backup>(text)?.golf_rounds }

pub proof fn reads_back(rounds: [Round]) { claim read(write(rounds)) == rounds }

// Restoring only adds, so an old backup can't undo what she has logged since.
pub fn missing_rounds(backed_up: [Round], present: [Round]) -> List<Round> {
  claim every round in result {
    backed_up.has(round) and every other in present { other.id != round.id }
  }

  // No round in the file is left out, and none is added twice.
  claim every round in backed_up {
    present.any(other => other.id == round.id) or result.any(added => added.id == round.id)
  }

  claim every later in 0..result.size {
    every earlier in 0..later { result[earlier].id != result[later].id }
  }

  var missing = List<Round>()
  for round in backed_up {
    if present.any(it => it.id == round.id) or missing.any(it => it.id == round.id) { continue }
    missing.push(round)
  }

  missing
}

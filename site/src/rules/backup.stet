// A file that holds the whole diary.
import json { Json }
import ./plan { Plan }
import ./round { Round }

// A backup from before there were plans has none.
pub data Backup { golf_rounds: List<Round>, practice_plans: List<Plan> = [] }
Backup is Json

pub fn write(rounds: [Round], plans: [Plan]) -> Text {
  json.encode(Backup { golf_rounds: rounds, practice_plans: plans })
}

// None if any part of it can't be read, or breaks a rule of the diary.
pub fn read(text: Str) -> Backup? { json.try_decode<Backup>(text) }

pub proof fn reads_back(rounds: [Round], plans: [Plan]) {
  claim read(write(rounds, plans))?.golf_rounds == rounds
  claim read(write(rounds, plans))?.practice_plans == plans
}

// Restoring only adds, so an old backup can't undo what she has logged or changed since.
pub fn missing<T: Equal + Copy + Owned>(
  backed_up: [T],
  present: [T],
  id_of: pure fn(T) -> Text,
) -> List<T> {
  claim every item in result {
    backed_up.has(item) and every other in present { id_of(other) != id_of(item) }
  }

  // Nothing in the file is left out, and nothing is added twice.
  claim every item in backed_up {
    present.any(other => id_of(other) == id_of(item))
      or result.any(added => id_of(added) == id_of(item))
  }

  claim every later in 0..result.size {
    every earlier in 0..later { id_of(result[earlier]) != id_of(result[later]) }
  }

  var found = List<T>()
  for item in backed_up {
    id = id_of(item)
    if present.any(it => id_of(it) == id) or found.any(it => id_of(it) == id) { continue }
    found.push(item)
  }

  found
}

// A file that holds the whole diary.
import json { Json }
import ./plan { Plan }
import ./round { Round }

// A backup from before there were plans has none.
pub data Backup { golf_rounds: List<Round>, practice_plans: List<Plan> = [] }
Backup is Json

pub fn write(rounds: [Round], plans: [Plan]) -> Text {
  json.encode(Backup { golf_rounds: rounds, practice_plans: plans })
}

// None if any part of it can't be read, or breaks a rule of the diary.
pub fn read(text: Str) -> Backup? { json.try_decode<Backup>(text) }

pub proof fn reads_back(rounds: [Round], plans: [Plan]) {
  claim read(write(rounds, plans))?.golf_rounds == rounds
  claim read(write(rounds, plans))?.practice_plans == plans
}

// Restoring only adds, so an old backup can't undo what she has logged or changed since.
pub fn Backup.missing_from(self, rounds: [Round], plans: [Plan]) -> Backup {
  claim are_missing(result.golf_rounds, @golf_rounds, rounds, round => round.id)
  claim are_missing(result.practice_plans, @practice_plans, plans, plan => plan.id)

  Backup {
    golf_rounds: missing(@golf_rounds, rounds, round => round.id),
    practice_plans: missing(@practice_plans, plans, plan => plan.id),
  }
}

// Each that's found is in the file and not the diary. None is left out, and none is added twice.
spec fn are_missing<T: Equal>(
  found: [T],
  backed_up: [T],
  present: [T],
  id_of: fn(T) -> Text,
) -> Bool {
  every item in found {
    backed_up.has(item) and every other in present { id_of(other) != id_of(item) }
  }
    and every item in backed_up {
      present.any(other => id_of(other) == id_of(item))
        or found.any(added => id_of(added) == id_of(item))
    }
    and every later in 0..found.size {
      every earlier in 0..later { id_of(found[earlier]) != id_of(found[later]) }
    }
}

fn missing<T: Equal + Copy + Owned>(
  backed_up: [T],
  present: [T],
  id_of: pure fn(T) -> Text,
) -> List<T> {
  claim are_missing(result, backed_up, present, id_of)

  var found = List<T>()
  for item in backed_up {
    id = id_of(item)
    if present.any(it => id_of(it) == id) or found.any(it => id_of(it) == id) { continue }
    found.push(item)
  }

  found
}

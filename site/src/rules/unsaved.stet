// A round or a plan that this tab has changed, and may not have saved. A copy is none where there's
// no such record, as after a deletion.
pub data Unsaved<T> {
  saved: T?,            // What was saved when this tab last looked.
  sent: List<T?> = [],  // The copies that it has tried to save since.
  mine: T?,             // The copy that it shows, and will save.
}

// Takes in the copy that's saved now. Returns true if that cost this tab a change.
pub fn Unsaved.catch_up<T: Equal + Copy + Owned>(edit self, found: T?) -> Bool {
  from found

  spec is_from_elsewhere = found != old @saved and not (old @sent).has(found)

  // Another tab's copy always wins, and nothing else takes her changes away.
  claim @mine == if is_from_elsewhere { found } else { old @mine }

  // She's told whenever she loses a change, and only then.
  claim result == (old @mine != old @saved and @mine != old @mine)
  claim @saved == found and @sent.is_empty()

  var is_dropped = false
  if found != @saved and not @sent.has(found) {
    is_dropped = @mine != @saved and @mine != found
    @mine = found
  }

  (@saved, @sent) = (found, [])
  is_dropped
}

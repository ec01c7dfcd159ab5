// Saved records, where a change that couldn't be saved gives way to another tab's later save.
//
// `storage.records` keeps such a change, and includes it in its next save whatever has been saved
// since. It can't be told to forget one. So after a failure, it's given nothing more until each of
// those records has been read again, and then it's given the saved copy of any that has changed.
import json { Json }
import storage
import ./rules/unsaved { Unsaved }

// A record whose unsaved changes were dropped. If it's deleted, this is the copy that was lost.
pub data Dropped<T> { record: T, is_deleted: Bool }

// `name` is that of `records`, which nothing else may change.
pub helper shelf<T: Json + Equal + Copy + Owned>(
  records: storage.records<T>,
  name: Str,
  on.drop: Dropped<T>,
) {
  var unsaved = Map<Text, Unsaved<T>>()
  var is_save_waiting = false
  var is_read_refused = false

  live other_tabs = storage.watch("{name}/", on.outside_change: if @is_behind { catch_up() })
  live is_behind = records.has_failed or @is_save_waiting

  pub live all = with_changes(records.all, @unsaved)
  pub live unreadable_count = records.unreadable.size
  pub live is_loading = records.is_loading
  pub live is_unavailable = records.is_unavailable or (@is_behind and @is_read_refused)

  task forget_saved {
    run while records.is_saved and not @is_save_waiting and not @unsaved.is_empty()

    @unsaved.clear()
  }

  // None deletes the record.
  pub fn set(key: Str, take record: T?) {
    @unsaved.get_or_insert(key, Unsaved { saved: records.all.get(key), mine: none }).mine = record
    if not @is_behind { return send(key) }

    @is_save_waiting = true
    catch_up()
  }

  fn send(key: Str) {
    mine = copy @unsaved[key].mine
    @unsaved[key].sent.push(mine)
    if mine is some(record) { records.set(key, record) } else { records.remove(key) }
  }

  action catch_up() {
    restart if running

    copies = await read_saved<T>(name, @unsaved.keys()) else {
      @is_read_refused = true
      return
    }

    for key, found in copies {
      before = copy @unsaved.get(key) else continue
      if @unsaved[key].catch_up(found) and (found else before.mine) is some(record) {
        on.drop(Dropped { record, is_deleted: found is none })
      }
    }

    @is_read_refused = false
    if @is_save_waiting {
      @is_save_waiting = false
      for key in @unsaved.keys() { send(key) }
    }
  }
}

fn with_changes<T: Copy + Owned>(
  take records: Map<Text, T>,
  unsaved: Map<Text, Unsaved<T>>,
) -> Map<Text, T> {
  for key, change in unsaved { put(edit records, key, change.mine) }
  records
}

// None deletes the record.
pub fn put<T: Copy + Owned>(edit records: Map<Text, T>, key: Str, take record: T?) {
  if record is some(kept) { records[key] = kept } else { _ = records.swap_remove(key) }
}

// What's saved under each of these keys, or none if the browser refuses to say. A damaged record is
// left out, since it's no copy to show in place of hers.
fn read_saved<T: Json + Copy + Owned>(name: Str, take keys: List<Text>) -> Map<Text, T?>? {
  files = Map.of(try await Storage.files("{name}/"), entry => entry)
  var copies = Map<Text, T?>()
  for key in keys {
    if files.get("{name}/{key}") is some(file) {
      bytes = try await Files.read_bytes(file)
      if json.try_decode<T>(bytes.utf8_lossy()) is some(record) { copies[key] = record }
    } else {
      copies[key] = none
    }
  }

  copies
}

// The rounds, or the plans, that the page is showing: her own, or the sample's. A change goes to
// whichever of the two that is.
import json { Json }
import widgets/toasts
import ./shelf { put, shelf }

// An action keeps the arguments that it began with. So Undo goes by `is_sample` as it was at the
// deletion, while `is_unavailable` is a function, which gives it the latest answer.
pub helper collection<T: Json + Equal + Copy + Owned>(
  own: shelf<T>,
  sample: Map<Text, T>,
  is_sample: Bool,
  is_unavailable: fn() -> Bool,
) {
  // The sample can be changed like any diary, but is never saved.
  pub var samples = sample

  pub fn get(id: Str) -> T? {
    if is_sample { @samples.get(id) } else { own.all.get(id) }
  }

  // Whether her diary or the sample has this record, whichever of them is showing.
  pub fn exists(id: Str) -> Bool { own.all.has(id) or @samples.has(id) }

  // None deletes the record.
  pub fn set(id: Str, take record: T?) {
    if is_sample { put(edit @samples, id, record) } else { own.set(id, record) }
  }

  // Does nothing if the change fails, or if the record has gone, as it may have in another tab.
  pub fn change<E>(id: Str, make_change: fn(edit T) fails E) fails E {
    var record = get(id) else return
    make_change(edit record)
    set(id, record)
  }

  // Undo puts the record back where it came from, whichever is showing by then. It only adds what
  // her diary is known to lack, and otherwise tells her why it didn't.
  pub action delete(id: Text, record: T, short_name: Text, full_name: Text) {
    overlap if running

    set(id, none)
    if not await toasts.show_with_button("Deleted the {short_name}.", "Undo") { return }

    if is_sample {
      @samples[id] = record
    } else if is_unavailable() {
      toasts.show("Your diary can't be read, so the {full_name} wasn't brought back.", kind: :error)
    } else if own.all.has(id) {
      toasts.show("The {full_name} is already in your diary.")
    } else {
      own.set(id, record)
    }
  }
}

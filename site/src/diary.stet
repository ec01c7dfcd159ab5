// Her rounds, which are saved in the browser, and the sample that stands in until she has some.
import storage
import time { Date }
import widgets/toasts
import ./rules/backup
import ./rules/course { copy_pars }
import ./rules/hole { Change, Ending }
import ./rules/round { Length, Par, Round, blank_round, in_order }
import ./rules/sample
import ./rules/shorthand
import ./rules/shot { Surface }

// Each round is a record of its own, so two tabs can work on different rounds at once.
live saved = storage.records<Round>("rounds")

// The sample can be changed like any diary, but is never saved.
var samples = Map.of(sample.sample_season(), round => (round.id, round))
var is_sample_chosen = false

pub live is_loading = @saved.is_loading

// The browser refused the latest read, so `own_rounds` may lack rounds, or have old copies of them.
pub live is_unavailable = @saved.is_unavailable

pub live unreadable_count = @saved.unreadable.size
pub live own_rounds = in_order(@saved.all.values())
pub live is_empty = not @is_unavailable and @saved.all.is_empty()
pub live is_sample = @is_sample_chosen or @is_empty

// No screen is drawn from a diary that may be out of date, or a change there could be saved over
// something newer.
pub live can_be_shown = not @is_loading and (@is_sample or not @is_unavailable)

// The rounds that the page is showing, oldest first.
pub live rounds = if @is_sample { in_order(@samples.values()) } else { @own_rounds }

pub fn show_sample(is_shown: Bool) { @is_sample_chosen = is_shown }

// A new round is always her own, even while the sample is showing. Returns its id.
pub fn start_round(course: Str, date: Date, length: Length) -> Text {
  id = "{Clock.now().ms()}-{Random.below(1_000_000)}"
  var round = blank_round(id, course, date, length)
  copy_pars(edit round, @own_rounds)
  @saved.set(id, round)
  @is_sample_chosen = false
  id
}

pub fn find(id: Str) -> Round? {
  if @is_sample { @samples.get(id) } else { @saved.all.get(id) }
}

// Whether her diary or the sample has this round, whichever of them is showing.
pub fn exists(id: Str) -> Bool { @saved.all.has(id) or @samples.has(id) }

// Does nothing if the round has gone, as it may have in another tab.
pub fn change_round<E>(id: Str, change: fn(edit Round) fails E) fails E {
  if not @is_sample {
    @saved.change(id, change)
  } else if edit @samples.get(id) is some(round) {
    change(edit round)
  }
}

// Where a hole is in the diary.
pub data HoleId { round: Text, position: Size }

pub fn change_hole(id: HoleId, change: Change) {
  change_round(id.round, round => _ = round.holes[id.position].play.apply(change))
}

pub fn log_line(id: HoleId, line: Str, first_surface: Surface, button: Ending) {
  change_round(
    id.round,
    round => shorthand.log_line(edit round.holes[id.position].play, line, first_surface, button),
  )
}

pub fn choose_par(id: HoleId, par: Par?) {
  change_round(id.round, round => round.holes[id.position].chosen_par = par)
}

// Returns false, and changes nothing, if the round has more holes logged than `length` allows.
pub fn set_details(id: Str, course: Str, date: Date, length: Length) -> Bool {
  var fits = true
  change_round(id, round => {
    fits = round.resize(length)
    if fits { (round.course, round.date) = (course, date) }
  })

  fits
}

pub action delete_round(round: Round) {
  overlap if running

  was_sample = copy @is_sample
  if was_sample { _ = @samples.swap_remove(round.id) } else { @saved.remove(round.id) }
  if await toasts.show_with_button("Deleted the round at {round.course}.", "Undo") {
    if was_sample { @samples[round.id] = round } else { @saved.set(round.id, round) }
  }
}

// Returns how many rounds were added, or none if there's no telling which are missing.
pub fn restore(backed_up: [Round]) -> Int? {
  if @is_unavailable { return none }

  missing = backup.missing_rounds(backed_up, @own_rounds)
  for round in missing { @saved.set(round.id, round) }
  @is_sample_chosen = false
  missing.size
}

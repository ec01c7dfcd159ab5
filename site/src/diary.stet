// Her rounds and plans, which are saved in the browser, and the sample that stands in until she has
// a round.
import locale
import storage
import time { Date }
import widgets/toasts
import ./collection { collection }
import ./rules/area { Area }
import ./rules/backup { Backup }
import ./rules/course { copy_pars }
import ./rules/hole { Change }
import ./rules/plan { Plan, latest_first }
import ./rules/practice { Percent }
import ./rules/round { LastPutts, Length, Par, Round, blank_round, in_order }
import ./rules/sample
import ./rules/shorthand { Closing }
import ./rules/shot { Surface }
import ./shelf { shelf }

// Each round and plan is a record of its own, so two tabs can work on different ones at once.
live round_records = storage.records<Round>("rounds")
live plan_records = storage.records<Plan>("plans")

// Every change goes through these, so that an older copy is never saved over a newer one.
live saved_rounds =
  shelf(@round_records, "rounds", on.drop: tell_dropped(name_round(value.record), value.is_deleted))

live saved_plans =
  shelf(@plan_records, "plans", on.drop: tell_dropped(name_plan(value.record), value.is_deleted))

live sample_rounds = Map.of(sample.sample_season(), round => (round.id, round))
live sample_plans = Map.of([sample.sample_plan], plan => (plan.id, plan))
var is_sample_chosen = false

pub live is_loading = @saved_rounds.is_loading or @saved_plans.is_loading

// The browser refused the latest read, so some of her rounds or plans may be missing or out of
// date.
pub live is_unavailable = @saved_rounds.is_unavailable or @saved_plans.is_unavailable

pub live unreadable_count = @saved_rounds.unreadable_count
pub live unreadable_plan_count = @saved_plans.unreadable_count
pub live own_rounds = in_order(@saved_rounds.all.values())
pub live own_plans = latest_first(@saved_plans.all.values())
pub live has_own_data = not (@own_rounds.is_empty() and @own_plans.is_empty())
pub live is_empty = not @is_unavailable and @saved_rounds.all.is_empty()
pub live is_sample = @is_sample_chosen or @is_empty

// No screen is drawn from a diary that may be out of date, or a change there could be saved over
// something newer.
pub live can_be_shown = not @is_loading and (@is_sample or not @is_unavailable)

live shown_rounds = collection(@saved_rounds, @sample_rounds, @is_sample, () => @is_unavailable)
live shown_plans = collection(@saved_plans, @sample_plans, @is_sample, () => @is_unavailable)

// The rounds that the page is showing, oldest first.
pub live rounds = if @is_sample { in_order(@shown_rounds.samples.values()) } else { @own_rounds }

pub live plans = if @is_sample { latest_first(@shown_plans.samples.values()) } else { @own_plans }

pub fn show_sample(is_shown: Bool) { @is_sample_chosen = is_shown }

fn new_id() -> Text { "{Clock.now().ms()}-{Random.below(1_000_000)}" }

// A new round is always her own, even while the sample is showing. Returns its id.
pub fn start_round(course: Str, date: Date, length: Length) -> Text {
  id = new_id()
  var round = blank_round(id, course, date, length)
  copy_pars(edit round, @own_rounds)
  @saved_rounds.set(id, round)
  @is_sample_chosen = false
  id
}

pub fn find(id: Str) -> Round? { @shown_rounds.get(id) }

// Whether her diary or the sample has this round, whichever of them is showing.
pub fn exists(id: Str) -> Bool { @shown_rounds.exists(id) }

// Where a hole is in the diary.
pub data HoleId { round: Text, position: Size }

pub fn change_hole(id: HoleId, change: Change) {
  @shown_rounds.change(id.round, round => _ = round.holes[id.position].play.apply(change))
}

pub fn log_line(id: HoleId, line: Str, first_surface: Surface, button: Closing) {
  @shown_rounds.change(
    id.round,
    round => shorthand.log_line(edit round.holes[id.position].play, line, first_surface, button),
  )
}

pub fn give_last_putts(id: Str, typing_on: Size?) -> LastPutts {
  var putts = LastPutts {}
  @shown_rounds.change(id, round => putts = round.give_last_putts(typing_on))
  putts
}

pub fn choose_par(id: HoleId, par: Par?) {
  @shown_rounds.change(id.round, round => round.holes[id.position].chosen_par = par)
}

// Returns false, and changes nothing, if the round has more holes logged than `length` allows.
pub fn set_details(id: Str, course: Str, date: Date, length: Length) -> Bool {
  var fits = true
  @shown_rounds.change(id, round => {
    fits = round.resize(length)
    if fits { (round.course, round.date) = (course, date) }
  })

  fits
}

pub fn delete_round(round: Round) {
  @shown_rounds.delete(round.id, round, "round at {round.course}", name_round(round))
}

// A plan belongs to the season that's showing.
pub fn start_plan(area: Area, mended: Percent, start: Date) {
  plan = Plan { id: new_id(), area, mended, start }
  @shown_plans.set(plan.id, plan)
}

// Returns false, and changes nothing, if the day is before the plan's start.
pub fn set_last_day(id: Str, day: Date?) -> Bool {
  var is_allowed = true
  @shown_plans.change(id, plan => is_allowed = plan.set_last_day(day))
  is_allowed
}

pub fn delete_plan(plan: Plan) {
  @shown_plans.delete(plan.id, plan, "{plan.area.label.lower_ascii()} plan", name_plan(plan))
}

// Returns what was added, or none if there's no telling what's missing.
pub fn restore(backed_up: Backup) -> Backup? {
  if @is_unavailable { return none }

  missing = backed_up.missing_from(@own_rounds, @own_plans)
  for round in missing.golf_rounds { @saved_rounds.set(round.id, round) }
  for plan in missing.practice_plans { @saved_plans.set(plan.id, plan) }
  @is_sample_chosen = false
  missing
}

// She's in the other tab when this happens, so the message stays until she dismisses it.
fn tell_dropped(name: Str, is_deleted: Bool) {
  deed = if is_deleted { "deleted" } else { "changed" }
  toasts.show(
    "Another tab {deed} the {name}, so your unsaved changes to it were dropped.",
    kind: :warning,
    duration: 0s,
  )
}

fn name_round(round: Round) -> Text { "round at {round.course} on {locale.date(round.date)}" }

fn name_plan(plan: Plan) -> Text {
  "{plan.area.label.lower_ascii()} plan from {locale.date(plan.start)}"
}

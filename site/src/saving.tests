// An older copy of a round or a plan never replaces the one that's saved.
import random
import test_tabs { BrowserTab, css, open_tab, wait }
import ./helpers { log, marks, open_diary, open_plans, restore_from, saved_round, set_last_day }
import ./rules/backup
import ./rules/helpers as golf
import ./rules/round { Round }

with test_tabs

const four = "380t 140r 12g 2g in"
const not_saved = "Your changes couldn't be saved on this device."

fn heath(lines: [Str]) -> Round { Round { ..golf.round_of(lines), id: "heath" } }

fn oak() -> Round {
  Round { ..golf.round_of([], day: 2), id: "oak", course: "Oak" }
}

fn messages(tab: BrowserTab) -> List<Text> { tab.texts(css(".toast > :not(button)")) }

// It goes by the page's own links, since a reload would lose what's unsaved.
fn go_to(tab: BrowserTab, course: Str) {
  tab.click("Rounds")
  tab.click(course)
}

fn card(tab: BrowserTab, course: Str) -> Text {
  go_to(tab, course)
  marks(tab)
}

fn log_hole(tab: BrowserTab, number: Int, line: Str) {
  tab.click("Hole {number}")
  log(tab, line)
  wait(1s)
}

fn delete_round(tab: BrowserTab) {
  tab.click("More for this round")
  tab.click("Delete this round")
  wait(1s)
}

// A tab that couldn't save Heath's second hole. There's room again now.
fn fail_at_heath() -> BrowserTab {
  tab = open_diary([heath(["140t 15g 2g in"]), oak()], "/?screen=rounds&round=heath")
  tab.set_storage_full(true)
  log_hole(tab, 2, "140t 3g in")
  expect tab.is_visible(not_saved)
  tab.set_storage_full(false)
  tab
}

test "a tab that failed to save a round drops its changes once another has saved it" {
  set_time_limit(120s)
  (first_hole, expected) = each((2, "3 4 4 4 4 4 4 4 4"), (3, "3  4 4 4 4 4 4 4"))
  first = fail_at_heath()
  if first_hole == 3 { first.click("Dismiss") }
  second = open_tab("/?screen=rounds&round=heath")
  for hole in first_hole..=9 { log_hole(second, hole, four) }
  expect marks(first) == expected

  // She may not look at this tab for a long time.
  wait(1h)
  go_to(first, "Oak")
  log_hole(first, 1, "140t in")
  expect messages(first) == [
    "Another tab changed the round at Heath on Mar 1, 2026, so your unsaved changes to it were dropped.",
  ]
  expect messages(second) == [] and not first.is_visible(not_saved)
  for tab in [first, second] {
    expect card(tab, "Heath") == expected and card(tab, "Oak") == "1"
    tab.reload()
    expect card(tab, "Heath") == expected and card(tab, "Oak") == "1"
  }
}

test "a change that failed is saved with the next, if no other tab has changed its round" {
  first = fail_at_heath()
  second = open_tab("/?screen=rounds&round=oak")
  is_oak_changed = each(false, true)
  if is_oak_changed { log_hole(second, 2, four) }
  go_to(first, "Oak")
  log_hole(first, 1, "140t in")
  expect messages(first) == []
  first.reload()
  expect card(first, "Heath") == "3 2"
  expect card(first, "Oak") == if is_oak_changed { "1 4" } else { "1" }
}

test "a round that another tab has deleted stays deleted, and the other changes are saved" {
  first = fail_at_heath()
  first.set_storage_full(true)
  go_to(first, "Oak")
  log_hole(first, 1, "140t in")
  first.set_storage_full(false)
  delete_round(open_tab("/?screen=rounds&round=heath"))
  expect messages(first) == [
    "Another tab deleted the round at Heath on Mar 1, 2026, so your unsaved changes to it were dropped.",
  ]

  log_hole(first, 2, four)
  first.reload()
  expect card(first, "Oak") == "1 4" and first.stored_file("rounds/heath") is none
}

test "on a phone, the notice of the failed save doesn't cover what she's told" {
  first = fail_at_heath()
  first.resize(390, 740)
  log_hole(open_tab("/?screen=rounds&round=heath"), 2, four)
  wait(1s)
  (toast, notice) =
    (first.bounding_box(css(".toast")), first.bounding_box(css("[role=alert]", showing: not_saved)))
  expect toast.y >= 0.0 and toast.y + toast.height <= notice.y
}

test "a deletion that a tab never heard of is found before it tries its save again" {
  first = fail_at_heath()
  second = open_tab("/?screen=rounds&round=heath")
  second.set_storage_full(true)
  delete_round(second)
  second.set_storage_full(false)
  expect marks(first) == "3 2"

  go_to(first, "Oak")
  log_hole(first, 1, "140t in")
  expect saved_round(first, "heath") is none and saved_round(first, "oak")?.count_finished() == 1
  expect messages(first).size == 1
}

test "a tab that failed to save a plan drops its changes once another has saved it" {
  first = open_plans(golf.season(), [golf.plan_from(4)])
  first.set_storage_full(true)
  set_last_day(first, "2026-06-05")
  wait(1s)
  first.set_storage_full(false)
  set_last_day(open_tab("/?screen=progress"), "2026-06-07")
  wait(1s)
  expect messages(first) == [
    "Another tab changed the putting plan from Jun 4, 2026, so your unsaved changes to it were dropped.",
  ]

  first.click("Practice")
  helpers.start_plan(first, "2026-06-02")
  wait(1s)
  first.reload()
  expect first.texts(css(".dates")) == ["Jun 4, 2026 to Jun 7, 2026", "From Jun 2, 2026"]
}

test "a plan that another tab has deleted stays deleted, and her next plan is saved" {
  first = open_plans([golf.putting_round(1, 0)], [golf.plan_from(2)])
  first.set_storage_full(true)
  set_last_day(first, "2026-06-05")
  wait(1s)
  first.set_storage_full(false)
  open_tab("/?screen=progress").click("Delete")
  wait(1s)
  expect first.count(css(".plan")) == 0
  expect messages(first) == [
    "Another tab deleted the putting plan from Jun 2, 2026, so your unsaved changes to it were dropped.",
  ]

  first.click("Practice")
  helpers.start_plan(first, "2026-06-03", area: "Driving")
  wait(1s)
  first.reload()
  expect first.texts(css(".plan h3")) == ["Driving"]
}

test "Undo brings a round back, unless she has restored it since" {
  tab = open_diary([heath([four, four]), oak()], "/?screen=rounds&round=heath")
  delete_round(tab)
  is_restored = each(true, false)
  if is_restored {
    restore_from(tab, backup.write([heath(List.filled(9, four[..]))], []).bytes)
  }

  tab.click("Undo")
  expect messages(tab).has("The round at Heath on Mar 1, 2026 is already in your diary.")
    == is_restored

  wait(1s)
  for _ in 0..2 {
    expect card(tab, "Heath") == if is_restored { "4 4 4 4 4 4 4 4 4" } else { "4 4" }
    if is_restored { expect tab.texts(css(".round-score strong")) == ["36"] }
    tab.reload()
  }
}

test "Undo leaves a plan that another tab has restored since" {
  first = open_plans(golf.season(), [golf.plan_from(4)])
  first.click("Delete")
  wait(1s)
  restored = backup.write([], [golf.plan_from(4, last_day: 7)])
  restore_from(open_tab("/?screen=rounds"), restored.bytes)
  first.click("Undo")
  expect messages(first).has("The putting plan from Jun 4, 2026 is already in your diary.")
  wait(1s)
  first.reload()
  expect first.texts(css(".dates")) == ["Jun 4, 2026 to Jun 7, 2026"]
}

type Course = heath | oak
type Deed = log | delete | undo | restore
data Move { is_second_tab: Bool, course: Course, deed: Deed, is_full: Bool }

// What a tab should have, going by the rules in README.md. A deleted round is none.
data TabModel { unsaved: Map<Text, Round?> = Map(), deleted: Round? = none, times_told: Int = 0 }

fn TabModel.sees(self, id: Str, saved: Map<Text, Round?>) -> Round? {
  if @unsaved.has(id) { @unsaved[id] } else { saved[id] }
}

fn saved_rounds(tab: BrowserTab) -> Map<Text, Round?> {
  Map.of(Course.all, course => (Text(course.name), saved_round(tab, course.name)))
}

fn round_at(course: Course, line: Str) -> Round {
  Round { ..golf.round_of([line]), id: course.name, course: course.name }
}

// Returns whether she changed anything. Each shot has its own distance, so no two copies are alike.
fn make(
  move: Move,
  distance: Int,
  tab: BrowserTab,
  edit model: TabModel,
  saved: Map<Text, Round?>,
) -> Bool {
  id = move.course.name
  match (move.deed, model.sees(id, saved)) {
    (:log, some(round)) => {
      go_to(tab, id)
      log(tab, "{distance}f")
      var longer = round
      _ = longer.holes[0].play.apply(:add(golf.hole_of("{distance}f").shots[0]))
      model.unsaved[id] = longer
    }
    (:delete, some(round)) => {
      wait(11s)  // Any earlier Undo has gone by then.
      go_to(tab, id)
      delete_round(tab)
      (model.unsaved[id], model.deleted) = (none, round)
    }
    (:undo, _) if tab.is_visible("Undo") => {
      tab.click("Undo")
      round = model.deleted.take() else panic("nothing was deleted")
      if model.sees(round.id, saved) is not none { return false }
      model.unsaved[round.id] = round
    }
    (:restore, none) => {
      tab.click("Rounds")
      restore_from(tab, backup.write([round_at(move.course, "{distance}t")], []).bytes)
      model.unsaved[id] = round_at(move.course, "{distance}t")
    }
    else => return false
  }

  true
}

// A move in a page is slow, so there are a few long runs in place of hundreds of short ones.
fn draw_moves(seed: Int) -> List<Move> {
  deeds: List<Deed> = [:log, :log, :log, :delete, :undo, :undo, :restore, :restore]
  var rng = random.new(seed)
  List.filled_by(40, _ => Move {
    is_second_tab: rng.below(2) == 0,
    course: Course.all[rng.below(2)],
    deed: deeds[rng.below(deeds.size)],
    is_full: rng.below(2) == 0,
  })
}

test "whatever two tabs do, and whichever saves fail, the saved copy wins" {
  set_time_limit(120s)
  moves = draw_moves(seed: each(0..8))

  // The third round keeps the sample away.
  first = open_diary(Course.all.map(course => round_at(course, "140t")) + [golf.round_of([])])
  tabs = [first, open_tab("/")]
  var models = [TabModel {}, TabModel {}], saved = saved_rounds(first)
  for position, move in moves {
    (acting, other) = if move.is_second_tab { (1, 0) } else { (0, 1) }
    for tab in tabs { tab.set_storage_full(move.is_full) }
    has_changed = make(move, position + 1, tabs[acting], edit models[acting], saved)
    wait(1s)

    for id, round in copy models[acting].unsaved {
      // Storage that's full may still take a deletion.
      is_deleted = round is none and saved_round(first, id) is none
      if not has_changed or (move.is_full and not is_deleted) { continue }
      _ = models[acting].unsaved.swap_remove(id)
      if round == saved[id] { continue }

      lost = models[other].unsaved.swap_remove(id) else saved[id]
      if lost != saved[id] and lost != round { models[other].times_told += 1 }
      saved[id] = round

      // It has no room to announce that, which a test above covers.
      if move.is_full {
        for tab in tabs { tab.store_file("rounds/{id}", none) }
        wait(1s)
      }
    }

    expect saved_rounds(first) == saved
    for number, tab in tabs {
      tab.click("Rounds")
      tab.click("Download a backup")
      shown = backup.read(tab.downloads().last()?.text() else "")?.golf_rounds else []
      for id, _ in saved {
        expect shown.first_where(round => round.id == id) == models[number].sees(id, saved)
      }

      expect messages(tab).count(it => it.ends_with("were dropped.")) == models[number].times_told
    }
  }
}

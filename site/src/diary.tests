// Her own rounds are kept, and the sample never gets in among them.
import test_tabs { css, open_tab, wait }
import ./helpers { cells, log, marks, open_diary, open_plans, open_round, saved_round }
import ./rules/helpers as golf

with test_tabs

test "a change to the sample shows, and is gone after a reload" {
  tab = open_tab("/?screen=rounds&round=sample-1")
  before = marks(tab)
  tab.click("Reopen the hole")
  expect marks(tab).starts_with("…")
  wait(1s)
  tab.reload()
  expect marks(tab) == before and saved_round(tab, "sample-1") is none
}

test "the sample's hunch isn't saved as hers" {
  tab = open_tab("/")
  tab.type("What do you blame?", "Bunkers")
  expect tab.value("What do you blame?") == "bunkers"
  helpers.start_round(tab, "Heath")
  tab.click("Practice")
  expect tab.value("What do you blame?") == ""
}

test "a round that's started from the sample is her own, and takes nothing from it" {
  tab = open_diary([golf.round_of([])], "/?screen=rounds")
  tab.click("Look at the sample season")
  expect tab.texts(css(".sample-notice p"))
    == ["This is a sample season. Changes to it aren't saved."]
  helpers.start_round(tab, "Gorse Hill")
  expect tab.texts(css("h1")) == ["Gorse Hill"] and tab.count(css(".sample-notice, dialog")) == 0
  expect tab.attribute("Distance to the hole", "placeholder") == "Distance to the hole"
}

test "with no diary, the sample invites her to log a round, and has nowhere to go back to" {
  tab = open_tab("/?screen=rounds")
  expect tab.has_text(css(".sample-notice"), "Log where each of your own shots started")
  expect tab.count(css(".sample-notice button, .alert, a.end")) == 0
}

test "a par that she chose in the sample isn't copied to her own round" {
  tab = open_tab("/?screen=rounds&round=sample-1")
  tab.type("Par", "Par 6")
  helpers.start_round(tab, "Gorse Hill")
  expect tab.value("Par") == ""
}

test "Progress goes by the dates of her rounds, and not the order that they were saved in" {
  played = [4, 1, 3, 2].map(day => Round {
    ..golf.round_of(List.filled(6, "140t in"[..]), day: day),
    id: "saved-{day % 4}",
  })

  tab = open_diary(played, "/?screen=progress")
  expect tab.texts(css("article:last-child text"))[3..] == ["Mar 1, 2026", "Mar 4, 2026"]
}

test "two tabs log different rounds at the same time, and both are kept" {
  first =
    open_diary([golf.round_of([]), golf.round_of([], day: 2)], "/?screen=rounds&round=round-1")
  second = open_tab("/?screen=rounds&round=round-2")
  log(first, "140t+1")
  log(second, "380t")
  log(first, "9g in")
  log(second, "90f x")
  wait(1s)
  expect saved_round(first, "round-1") == golf.round_of(["140t+1 9g in"])
  expect saved_round(first, "round-2") == golf.round_of(["380t 90f x"], day: 2)
}

test "a hole that she picked up on in one tab can't be finished from another" {
  first = open_round(["140t"])
  second = open_tab("/?screen=rounds&round=round-1")
  second.type("Distance to the hole", "9g in")
  first.click("I picked up")
  wait(1s)
  expect marks(second) == "✕" and second.count(css(".shot-form")) == 0
  expect saved_round(second, "round-1") == golf.round_of(["140t x"])
}

test "the sample's courses aren't offered as hers" {
  tab = open_tab("/")
  tab.click("Log a round")
  tab.type("Course", "Gorse")
  expect tab.count(css("dialog [role=option]")) == 0
}

test "going Back from the sample to her own round doesn't say that it may have been deleted" {
  tab = open_round(["140t in"])
  tab.click("Rounds")
  tab.click("Look at the sample season")
  tab.back()
  tab.back()
  expect tab.texts(css("h1")) == ["That round is in your own diary"]
  tab.click("Back to my diary")
  expect tab.texts(css("h1")) == ["Heath"] and marks(tab) == "1"
}

test "a round is said to be missing only if it has gone, whichever season is showing" {
  id = each("round-1", "sample-1", "gone")
  tab = open_diary([golf.round_of([])], "/?screen=rounds&round={id}")
  tab.click("Rounds")
  if each(false, true) {
    tab.click("Look at the sample season")
    tab.back()
  }

  tab.back()
  expect tab.address().ends_with(id)
  expect (tab.texts(css("h1")) == ["That round isn't here"]) == (id == "gone")
}

test "Undo puts her round back in her diary, even while the sample is showing" {
  played = [golf.round_of([]), golf.round_of([], day: 2)]
  tab = open_diary(played, "/?screen=rounds&round=round-1")
  tab.click("More for this round")
  tab.click("Delete this round")
  expect cells(tab, 2) == ["Mar 2, 2026"]
  tab.click("Look at the sample season")
  tab.click("Undo")
  tab.click("Rounds")
  expect cells(tab, 1).size == 14

  tab.click("Back to my diary")
  expect cells(tab, 2) == ["Mar 2, 2026", "Mar 1, 2026"]
  wait(1s)
  tab.reload()
  expect cells(tab, 2) == ["Mar 2, 2026", "Mar 1, 2026"]
}

test "Undo puts the sample's round back in the sample, even while her diary is showing" {
  tab = open_diary([golf.round_of([]), golf.round_of([], day: 2)], "/?screen=rounds")
  tab.click("Look at the sample season")
  tab.click("Rounds")
  tab.click(css("tbody tr:first-child a"))
  tab.click("More for this round")
  tab.click("Delete this round")
  expect cells(tab, 1).size == 13

  tab.click("Back to my diary")
  tab.click("Undo")
  expect cells(tab, 2) == ["Mar 2, 2026", "Mar 1, 2026"]
  tab.click("Look at the sample season")
  tab.click("Rounds")
  expect cells(tab, 1).size == 14
}

test "the sample has a plan that's improving" {
  tab = open_tab("/?screen=progress")
  expect tab.texts(css(".plan :is(h3, .badge)")) == ["Short game", "Improving"]
}

test "the sample's plans can be changed, and are never saved or mixed with hers" {
  set_time_limit(120s)
  tab = open_plans(golf.season(), [golf.plan_from(4)])
  tab.click("Rounds")
  tab.click("Look at the sample season")
  tab.click("Progress")
  helpers.set_last_day(tab, "2026-09-01")
  tab.click("Practice")
  helpers.start_plan(tab, "2026-05-01")
  expect tab.texts(css(".dates")) == ["Jun 15, 2026 to Sep 1, 2026", "From May 1, 2026"]

  // Undo puts a plan back where it came from, whichever season is showing by then.
  tab.click(css(".plan:first-child button", text: "Delete"))
  tab.click("Back to my diary")
  tab.click("Undo")
  expect tab.texts(css(".dates")) == ["From Jun 4, 2026"]
  tab.click("Rounds")
  tab.click("Look at the sample season")
  tab.click("Progress")
  expect tab.count(css(".plan")) == 2
  tab.click("Rounds")
  tab.click("Download a backup")
  expect backup.read(tab.downloads()[0].text())?.practice_plans == [golf.plan_from(4)]

  wait(1s)
  tab.reload()
  tab.click("Look at the sample season")
  tab.click("Progress")
  expect tab.texts(css(".dates")) == ["From Jun 15, 2026"]
  tab.click("Back to my diary")
  expect tab.texts(css(".dates")) == ["From Jun 4, 2026"]
}

test "her first round takes neither a plan nor the choice from the sample" {
  tab = open_tab("/?screen=progress")
  tab.click("Learn from rounds since Jun 15, 2026")
  helpers.start_plan(tab, "2026-05-01")
  helpers.start_round(tab, "Heath")
  tab.click("Progress")
  expect tab.count(css(".plan")) == 0
  tab.click("Practice")
  expect tab.value("Learn from") == "everything"
}

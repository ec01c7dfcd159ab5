import test_tabs { css, open_tab, role }
import ../helpers { cells, open_diary, start_round }
import ../rules/helpers as golf

with test_tabs

const bogey = "380t 140r+1 12g 2g in"

test "the newest round is first, and only a finished one has a score" {
  finished = golf.round_of(List.filled(9, bogey[..]), day: 2)
  unfinished = golf.round_of([bogey, bogey, "380t+2 200w x"], day: 9)
  tab = open_diary([finished, unfinished], "/?screen=rounds")
  expect cells(tab, 2) == ["Mar 9, 2026", "Mar 2, 2026"]
  expect cells(tab, 3) == ["2 finished, 1 picked up, 6 to log", "9 finished"]
  expect cells(tab, 4) == ["4", "9"]
  expect cells(tab, 5) == ["–", "+9"]
  expect cells(tab, 6) == ["–", "45"]
}

test "her first round replaces the sample, and outlasts a reload" {
  tab = open_tab("/?screen=rounds")
  expect tab.is_visible("This is a sample season.") and cells(tab, 1).size == 14
  start_round(tab, "  Old Heath ", holes: "9")
  tab.visit("/?screen=rounds")
  expect not tab.is_visible("This is a sample season.")
  expect cells(tab, 1) == ["Old Heath"]
  expect cells(tab, 3) == ["0 finished, 9 to log"]
}

test "a round needs a course, and a date that has come" {
  tab = open_tab("/?screen=rounds")
  start_round(tab, " ")
  expect tab.texts(css("dialog [role=alert]")) == ["Give the course's name."]
  tab.type("Course", "Heath")
  for (date, problem) in [
    ("", "Give the date that you played."),
    ("2999-01-01", "That date hasn't come yet."),
  ] {
    tab.type("Date", date)
    tab.click("Start")
    expect tab.texts(css("dialog [role=alert]")) == [problem]
  }

  tab.click("Cancel")
  expect tab.is_visible("This is a sample season.")
}

test "the courses that she has played are offered" {
  tab = open_diary([golf.round_of([], day: 1), golf.round_of([], day: 2)])
  tab.click("Log a round")
  tab.type("Course", "hea")
  tab.click(role(:option, "Heath"))
  expect tab.value("Course") == "Heath"
}

test "of two rounds on one day, the later is first, and its course is offered first" {
  later = Round { ..golf.round_of(List.filled(8, bogey[..])), id: "round-1b", course: "Moor Heath" }
  tab = open_diary([later, golf.round_of([])], "/?screen=rounds")
  expect cells(tab, 1) == ["Moor Heath", "Heath"] and cells(tab, 3)[0] == "8 finished, 1 to log"
  tab.click("Log a round")
  tab.type("Course", "hea")
  expect tab.texts(role(:option)).filter(it => it.contains("Heath")) == ["Moor Heath", "Heath"]
}

test "her oldest round can be reached when they don't fit on one page" {
  rounds = List.filled_by(30, index => golf.round_of([], day: index + 1))
  tab = open_diary(rounds, "/?screen=rounds")
  expect not cells(tab, 2).has("Mar 1, 2026")
  tab.click("Next page")
  expect cells(tab, 2).last() == "Mar 1, 2026"
}

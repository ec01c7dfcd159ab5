import json
import test_tabs { BrowserTab, css, open_tab, role, wait }
import ../helpers { open_diary, plan_lines }
import ../rules/area { Area }
import ../rules/helpers as golf
import ../rules/plan { Plan }

with test_tabs

fn nine_holes(line: Str, day: Int) -> Round { golf.round_of(List.filled(9, line), day: day) }

test "a golfer who stops three-putting sees it in the words, the figures and the chart" {
  (poor, good) = ("140t 15g 5g 2g in", "140t 15g 2g in")
  rounds = [nine_holes(good, 9), nine_holes(poor, 1), nine_holes(good, 7), nine_holes(poor, 3)]
  tab = open_diary(rounds, "/?screen=progress")
  expect tab.texts(css("h1")) == ["Improving: putting."]
  expect tab.has_text(css("hgroup"), "Your last 2 rounds against the 2 before them.")
  expect tab.texts(css(".badge")).join(", ")
    == "Too few shots, Too few shots, No clear change, Too few shots, Too few shots, Improving"

  // The guesses' scale is 1.191. From 2 feet she needs 38.238 / 38, from 5 feet
  // (18 × 2.006 + 3.191) / 20, and from 15 feet (36 + 18 × 2.971 + 4.382) / 38, or 2.47. So three
  // putts lose 0.53 a hole, and two gain 0.47.
  expect tab.texts(css(".change"))[5] == "+18.00 a round, from −9.54 to +8.46"

  // The chart's limit is 10 strokes, so each is 6 units, up from a zero at 72.
  heights = [1, 2, 3, 4].map(
    nth => tab.attribute(css("article:last-child circle:nth-of-type({nth})"), "cy") else ""
  )
  expect tab.attribute(css("article:last-child circle:first-of-type"), "cx") == "64"
  expect heights.join(" ") == "129 129 21 21"
  expect tab.attribute(css("article:last-child .earlier"), "d") == "M32 129H168"
  expect tab.attribute(css("article:last-child .recent"), "d") == "M176 21H312"
  expect tab.attribute(css("article:last-child circle:first-of-type"), "data-tip")
    == "Heath, Mar 1, 2026: −9.54"
  expect tab.texts(css("article:last-child text"))
    == ["+10", "0", "−10", "Mar 1, 2026", "Mar 9, 2026"]
  expect [1, 2, 3]
      .map(nth => tab.attribute(css("article:last-child text:nth-of-type({nth})"), "y") else "")
      .join(" ")
    == "16 76 136"
}

test "with too few rounds, it says how many are needed" {
  tab = open_diary(
    [nine_holes("140t in", 1), golf.round_of(["140t in"], day: 2)],
    "/?screen=progress",
  )
  expect tab.is_visible("It needs 4 rounds of 6 holes or more, and you have 1.")
}

test "the sample has a part that's improving" {
  expect open_tab("/?screen=progress").texts(css("h1")) == ["Improving: short game."]
}

test "one part can be improving while another is slipping" {
  (before, after) = ("140t 15g 5g 2g in", "140t+1 15g 2g in")
  rounds = [
    nine_holes(before, 1),
    nine_holes(before, 2),
    nine_holes(after, 3),
    nine_holes(after, 4),
  ]
  expect open_diary(rounds, "/?screen=progress").texts(css("h1"))
    == ["Improving: putting. Slipping: approach."]
}

test "rounds that are alike show no change, and of five the middle one counts as earlier" {
  rounds = List.filled_by(5, index => nine_holes("140t 15g 2g in", index + 1))
  tab = open_diary(rounds + [golf.round_of(["140t 15g 2g in"], day: 9)], "/?screen=progress")
  expect tab.texts(css("h1")) == ["Nothing has clearly changed yet."]
  expect tab.has_text(css("hgroup"), "Your last 2 rounds against the 3 before them.")
  expect tab.texts(css("article h2")).join(", ")
    == "Driving, Long game, Approach, Short game, Bunkers, Putting"

  // Five dots share the 288 units from 28 to 316, and the last two are shaded.
  shade = css("article:last-child .recent-half")
  expect tab.count(css("article:last-child circle")) == 5
  expect ["x", "width"].map(name => tab.attribute(shade, name)?.to_float()?.round() else 0.0)
    == [201.0, 115.0]
}

test "a golfer who starts three-putting is told that she's slipping" {
  (poor, good) = ("140t 15g 5g 2g in", "140t 15g 2g in")
  rounds = [nine_holes(good, 1), nine_holes(good, 2), nine_holes(poor, 3), nine_holes(poor, 4)]
  tab = open_diary(rounds, "/?screen=progress")
  expect tab.texts(css("h1")) == ["Slipping: putting."]
  expect tab.texts(css(".badge.danger")) == ["Slipping"]
  expect tab.texts(css(".change"))[5] == "−18.00 a round, from +8.46 to −9.54"
}

// Opens Progress on a round a day, each with this many three-putts.
fn open_progress(three_putts: [Int], holes: Int = 18) -> BrowserTab {
  rounds = List.filled_by(
    three_putts.size,
    index => golf.putting_round(index + 1, three_putts[index], holes: holes),
  )
  open_diary(rounds, "/?screen=progress")
}

test "four fewer three-putts a round, over four rounds, could be luck" {
  tab = open_progress([6, 6, 2, 2])
  expect tab.texts(css(".change"))[5] == "+4.00 a round, from −2.22 to +1.78"
  expect tab.texts(css(".badge"))[5] == "No clear change"
  expect tab.texts(css("h1")) == ["Nothing has clearly changed yet."]
}

test "five fewer three-putts a round are a change, and so are five more" {
  (three_putts, change, verdict) =
    each(([7, 7, 2, 2], "+5.00", "Improving"), ([2, 2, 7, 7], "−5.00", "Slipping"))
  tab = open_progress(three_putts)
  expect tab.texts(css(".change strong"))[5] == change and tab.texts(css(".badge"))[5] == verdict
}

test "drives that she loses and picks up after count against her driving" {
  (kept, lost) = ("380t 140r x", "380t+1 x")
  rounds = [nine_holes(kept, 1), nine_holes(kept, 2), nine_holes(lost, 3), nine_holes(lost, 4)]
  tab = open_diary(rounds, "/?screen=progress")
  expect tab.texts(css("h1")) == ["Slipping: driving."]

  // From the tee t = (18 × 4.7 + 18 × (2 + t) + 10.2) / 38, or 6.54. So a drive that's kept in
  // play gains 1.84, and one that's lost loses 2.
  expect tab.texts(css(".change"))[0] == "−69.12 a round, from +33.12 to −36.00"
}

test "the keyboard finds out each dot's round and figure, with one stop for each chart" {
  (poor, good) = ("140t 15g 5g 2g in", "140t 15g 2g in")
  rounds = [nine_holes(poor, 1), nine_holes(poor, 3), nine_holes(good, 7), nine_holes(good, 9)]
  tab = open_diary(rounds, "/?screen=progress")
  tab.focus("Log a round")
  for _ in Area.all { tab.press("tab") }

  var told = List<Text>()
  for key in ["left", "right", "right", "right", "right", "left"] {
    tab.press(key)
    wait(1s)
    told.extend(tab.texts(role(:tooltip)))
  }

  expect told == [
    "Heath, Mar 9, 2026: +8.46",
    "Heath, Mar 1, 2026: −9.54",
    "Heath, Mar 3, 2026: −9.54",
    "Heath, Mar 7, 2026: +8.46",
    "Heath, Mar 9, 2026: +8.46",
    "Heath, Mar 7, 2026: +8.46",
  ]
}

// Thirty rounds, a week apart. She misses 12 greens in each of the first twenty and 3 in each of
// the rest, and those holes go one way in each ten rounds.
fn thirty_rounds(missed_greens: [Str]) -> List<Round> {
  List.filled_by(30, index => {
    missed = List.filled(if index < 20 { 12 } else { 3 }, missed_greens[index / 10])
    lines = missed + List.filled(18 - missed.size, "140t 15g 2g in"[..])
    date = golf.june(1).plus_days(7 * index) else panic("it's in 2026")
    Round { ..golf.round_of(lines), id: "week-{index + 1}", date }
  })
}

fn worsening_chips() -> List<Round> {
  thirty_rounds(["140t 15r 2g in", "140t 15r 15g 2g in", "140t 15r 30g 5g 2g in"])
}

test "chipping that she mended long ago isn't blamed once she has fewer chips to play" {
  rounds = thirty_rounds(["140t 15r 15g 2g in", "140t 15r 5g in", "140t 15r 2g in"])
  tab = open_diary(rounds, "/?screen=progress")
  expect tab.texts(css("h1")) == ["Nothing has clearly changed yet."]
  expect tab.texts(css(".badge"))[3] == "No clear change"
  expect tab.texts(css(".change"))[3] == "+0.03 a round, from 0.00 to +0.03"
  expect tab.has_text(css("header hgroup"), "against a game learned from just these 20 rounds")
}

test "chipping that has got worse is slipping, as a plan over the same rounds says" {
  rounds = worsening_chips()
  plan = Plan { ..golf.plan_from(1), area: :short_game, start: rounds[20].date }
  tab = helpers.open_plans(rounds, [plan])
  expect tab.texts(css("h1")) == ["Improving: approach. Slipping: short game."]
  expect tab.texts(css(".change"))[2..4]
    == ["+10.71 a round, from −5.28 to +5.43", "−4.53 a round, from +2.28 to −2.25"]
  expect plan_lines(tab)[3] == "−4.53 a round, from +2.28 to −2.25"
}

// The six charts' words, and the height of each of their twenty dots.
fn charts(tab: BrowserTab) -> List<Text> {
  heights = List.filled_by(6 * 20, dot => {
    tab.attribute(css("#dot-{Area.all[dot / 20].name}-{dot % 20}"), "cy") else panic("it has none")
  })

  tab.texts(css("h1, .trends article")) + heights
}

test "older rounds, short rounds and her choice of rounds change nothing on the charts" {
  set_time_limit(120s)
  rounds = worsening_chips()
  tab = open_diary(rounds, "/?screen=progress")
  before = charts(tab)

  for round in rounds[..10] { tab.store_file("rounds/{round.id}", none) }
  tab.reload()
  expect charts(tab) == before

  for day in 1..=3 {
    short = Round {
      ..golf.round_of(List.filled(5, "140t 15r 15r 15r 15g 2g in"[..]), day: day),
      date: rounds[29].date.plus_days(day) else panic("it's in 2026"),
    }

    tab.store_file("rounds/{short.id}", json.encode(short).bytes)
  }

  tab.reload()
  expect charts(tab) == before

  tab.click("Practice")
  tab.type("Learn from", "My last 5 rounds")
  expect tab.texts(css(".chosen")) == ["That's 5 of your 23 rounds."]
  tab.click("Progress")
  expect charts(tab) == before
}

test "a chart is read out to the nearest tenth, while its dots keep their hundredths" {
  // The last round loses 2.74 on 7 holes, which is 7.046 on 18.
  tab = open_progress([0, 0, 2, 4], holes: 7)
  expect tab.attribute(css("#dot-putting-3"), "data-tip") == "Heath, Jun 4, 2026: −7.05"
  expect tab.attribute(css("article:last-child svg[role=group]"), "aria-label")
    == "Strokes gained in each round: 3.2, 3.2, −1.9, −7.0"
}

test "over the same rounds of uneven lengths, a chart and a plan differ only in their verdicts" {
  rounds = [
    golf.putting_round(1, 7),
    golf.putting_round(2, 4, holes: 9),
    golf.putting_round(3, 3),
    golf.putting_round(4, 1, holes: 7),
  ]
  tab = helpers.open_plans(rounds, [golf.plan_from(3)])
  change = "+4.45 a round, from −2.47 to +1.98"
  expect tab.texts(css(".trends .change"))[5] == change
  expect tab.texts(css(".trends .badge"))[5] == "No clear change"
  expect [0, 1, 2, 3].map(dot => tab.attribute(css("#dot-putting-{dot}"), "data-tip") else "") == [
    "Heath, Jun 1, 2026: −2.14",
    "Heath, Jun 2, 2026: −3.14",
    "Heath, Jun 3, 2026: +1.86",
    "Heath, Jun 4, 2026: +2.29",
  ]
  expect tab.attribute(css("article:last-child svg[role=group]"), "aria-label")
    == "Strokes gained in each round: −2.1, −3.1, 1.9, 2.3"

  expect plan_lines(tab) == [
    "Putting",
    "Improving",
    "From Jun 3, 2026",
    change,
    "You hoped to save 1.2 a round, by fixing 20% of your misses.",
    "2 rounds",
    "Missed 22 of 65",
    "2 rounds",
    "Missed 8 of 54",
  ]
}

// Every screen has to agree with the scores that she can check for herself.
import test_tabs { BrowserTab, css, wait }
import ./helpers { log, marks, open_diary, open_round, read_strokes, usual_18 }
import ./rules/gains { Strokes, total }
import ./rules/helpers as golf

with test_tabs

// These nine holes come to 53.
const card: List<Str> = [
  "335t 190r 90r 25s 30g 6g 2g in",
  "142t 40r 12r 18g 4g in",
  "440t 290f 160f 60r 10f 8g 2g in",
  "310t 210w 140f 15s 45g 5g in",
  "362t+1 240r 120r 30f 9g 1g in",
  "118t 18s 8r 3g in",
  "295t 150f 70f 22g 3g in",
  "470t 340r 230f 110s 35r 14g 2g in",
  "348t 180f 45r 12g 2g in",
]

test "one round is her usual game, on the first screen and hole by hole" {
  tab = open_diary([golf.round_of(card)])
  expect usual_18(tab) == "106.0"

  tab.visit("/?screen=rounds&round=round-1")
  expect read_strokes(tab, ".round-gain")[0].abs() <= 0.09
  var usually_taken = List<Strokes>()
  for hole in 1..=9 {
    tab.click("Hole {hole}")
    usually_taken.push(read_strokes(tab, ".ledger dd")[0])
  }

  expect 52.91 <= total(usually_taken) <= 53.09
}

test "six rounds that are alike are each her usual game, and practice would better it" {
  set_time_limit(120s)
  tab = open_diary(List.filled_by(6, index => golf.round_of(card, day: index + 1)))
  expect usual_18(tab) == "106.0" and read_strokes(tab, ".stats dd")[1] < 106.00
  for day in 1..=6 {
    tab.visit("/?screen=rounds&round=round-{day}")
    expect read_strokes(tab, ".round-gain")[0].abs() <= 0.09
  }

  // Progress scales each part's recent gain to 18 holes, which is twice the card.
  tab.visit("/?screen=progress")
  gains = read_strokes(tab, ".change")
  expect gains.size == 6 and total(gains).abs() <= 0.18
}

test "a good player's four holes are scaled to 18" {
  lines = ["335t 90f 9g in", "142t 15g 2g in", "440t 190f 25g 3g in", "310t 60r 5g in"]
  expect usual_18(open_diary([golf.round_of(lines)])) == "58.5"
}

test "a hole in one is all that's known of her game, and yet nothing takes under one stroke" {
  tab = open_diary([golf.round_of(["140t in"])])
  expect usual_18(tab) == "18.0"
  tab.visit("/?screen=rounds&round=round-1")
  expect tab.texts(css(".ledger dd")) == ["1.00", "1", "0.00"]

  tab.click("Hole 2")
  log(tab, "380t 140r 12g x")
  tab.click("Situations")
  on_map = read_strokes(tab, ".map button")
  expect on_map.size == 4 and on_map.all(strokes => strokes >= 1.00)
}

test "one hole that isn't finished has no score, and leaves her usual 18 near her average" {
  (line, mark) = each(("335t 190r 90r x", "✕"), ("335t 190r 90r", "…"))
  tab = open_diary([golf.round_of(card), golf.round_of([line], day: 2)])
  expect 104.00 <= read_strokes(tab, ".stats dd")[0] <= 110.00
  expect tab.texts(css(".stats dd"))[3] == "54"  // The card's 52 shots, and two of these three.
  tab.visit("/?screen=rounds&round=round-2")
  expect marks(tab) == mark and tab.count(css(".ledger")) == 0
}

test "until a hole is finished, her usual 18 holes rests on the starting guesses" {
  expect usual_18(open_diary([golf.round_of(["335t 190r 90r x"])])) == "92.3"
}

test "her average is rounded to the nearest tenth, however close it is to the next" {
  // 59 strokes on 11 holes make 96.545 on 18, and 41 on 8 make exactly 92.25.
  (fives, sixes, expected) = each((7, 4, "96.5"), (7, 1, "92.3"))
  (five, six) = ("380t 140f 15g 5g 2g in", "380t+1 140f 15g 5g 2g in")
  lines = List.filled(fives, five[..]) + List.filled(sixes, six[..])
  expect usual_18(open_diary([golf.round_of(lines)])) == expected
}

// Opens Practice on a round of twelve finished holes, and then six that are each `line`.
fn open_twelve_and(line: Str) -> BrowserTab {
  twelve = List.filled(9, "380t 140f 12g 2g in"[..]) + List.filled(3, "380t 140f 12g 5g 1g in"[..])
  open_diary([golf.round_of(twelve + List.filled(6, line))])
}

fn ranked(tab: BrowserTab, area: Str, part: Str) -> Text {
  position = tab.texts(css(".ranking h3")).find(area) else panic("{area} isn't ranked")
  tab.texts(css(".ranking {part}"))[position]
}

test "drives that she lost before picking up count as if she had played them again" {
  (line, gains) = each(("380t+1 x", "−2.00"), ("380t+1 380t x", "−2.00 –"))
  tab = open_twelve_and(line)
  expect tab.texts(css("h1")) == ["Start here. Practice your driving."]
  expect ranked(tab, "Driving", ".saving") == "4.2" and ranked(tab, "Putting", ".saving") == "0.4"
  expect ranked(tab, "Driving", ".evidence").starts_with("You've missed 6 of 18,")
  expect usual_18(tab) == "91.9"

  tab.visit("/?screen=rounds&round=round-1&hole=13")
  expect tab.texts(css(".shots .gained")).join(" ") == gains
  expect marks(tab).ends_with("5 ✕ ✕ ✕ ✕ ✕ ✕") and tab.count(css(".ledger")) == 0
  expect tab.texts(css(".round-score")) == ["No score. 51 strokes on 12 finished holes."]
  expect tab.texts(css(".area-gains strong"))[0] == "−0.84"
}

fn expect_six_drives_left_out(tab: BrowserTab) {
  tab.visit("/")
  expect ranked(tab, "Driving", ".evidence").starts_with("You've missed 0 of 12,")
  expect usual_18(tab) == "76.5"
  tab.visit("/?screen=rounds&round=round-1&hole=13")
  expect tab.texts(css(".shots .gained")) == ["–"]
}

test "a last drive is left out if it had no penalty, or if its hole is still open" {
  expect_six_drives_left_out(open_twelve_and(each("380t x", "380t+1")))
}

test "reopening a hole leaves out its lost drive again, since she may yet log where it went" {
  set_time_limit(120s)
  tab = open_twelve_and("380t+1 x")
  tab.visit("/?screen=rounds&round=round-1")
  for hole in 13..=18 {
    tab.click("Hole {hole}")
    tab.click("Reopen the hole")
  }

  wait(1s)
  expect_six_drives_left_out(tab)
}

test "a last shot with two penalties loses three strokes, and is a miss" {
  // With no hole finished, the guesses are 5.10 and 3.70. From the rough r = (3 + r + 7.4) / 3, or
  // 5.20, and from the tee it's (1 + 5.2 + 10.2) / 3.
  tab = open_round(["380t 140r+2 x"])
  expect tab.texts(css(".shots .gained")) == ["−0.73", "−3.00"]
  tab.click("Situations")
  expect tab.texts(css(".map [aria-label='Tee, 331–390 yd']")) == ["5.47"]
  expect tab.texts(css(".map [aria-label='Rough, 101–150 yd']")) == ["5.20"]
  tab.click("Practice")
  expect ranked(tab, "Approach", ".evidence").starts_with("You've missed 1 of 1,")
}

const freak = "2g+4 2g+4 2g+4 in"

test "a freak hole doesn't make impossible figures of situations that it has no shot from" {
  tab = open_diary([golf.round_of([freak, "380t 140r 12g x"])])
  expect usual_18(tab) == "210.0"

  // At a scale of 2, the guesses are 3.0, 6.4 and 9.2. From the rough that's (1 + 3 + 12.8) / 3,
  // and from the tee (1 + 5.6 + 18.4) / 3.
  tab.click("Situations")
  places = ["Green, 1–3 ft", "Green, 11–20 ft", "Rough, 101–150 yd", "Tee, 331–390 yd"]
  expect places.flat_map(place => tab.texts(css(".map [aria-label='{place}']")))
    == ["1–3 ft 15.00", "11–20 ft 3.00", "5.60", "8.33"]
}

test "a freak hole that's all she has played is still her average" {
  expect usual_18(open_diary([golf.round_of([freak])])) == "270.0"
}

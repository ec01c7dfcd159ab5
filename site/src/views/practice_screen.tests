import test_tabs { BrowserTab, css, open_tab }
import ../helpers { open_diary, start_round }
import ../rules/helpers as golf

with test_tabs

// Six greens are hit, one of them with a single putt, and three are missed.
fn open_practice() -> BrowserTab {
  lines =
    ["140t 2g in"] + List.filled(5, "140t 2g 2g in"[..]) + List.filled(3, "140t 15s 2g in"[..])
  open_diary([golf.round_of(lines)])
}

// A scale of 0.842 makes the guesses 1.084, 2.683 and 3.146. From 2 feet, 9 of 14 putts went in, so
// p = (14 + 5p + 2.168) / 16, or 1.470. From the sand it's (3 + 3p + 5.367) / 5, or 2.555, and from
// the tee (9 + 6p + 3 × 2.555 + 6.293) / 11, which is her 26 strokes over 9 holes.
test "the figures match a diary that was worked out by hand" {
  tab = open_practice()

  // Fixing a fifth of the misses makes p 16.168 / 12, which saves 0.122 × 7.8 / 11 on each hole.
  // It also moves 0.6 of 11 tee shots from the sand to the green, which is 1.085 better.
  expect tab.texts(css(".ranking h3"))[..2] == ["Putting", "Approach"]
  expect tab.texts(css(".saving")) == ["1.6", "1.1", "0.0", "0.0", "0.0", "0.0"]
  expect tab.texts(css(".stats dd")) == ["52.0", "49.3", "1", "26"]
  expect tab.has_text(
    css(".best"),
    "You've missed 5 of 14, or 10.0 a round. Costliest: Green, 1–3 ft.",
  )
  expect tab.attribute(css(".ranking li:nth-child(2) .bar"), "style") == "width: 68%;"
  expect tab.is_visible("This is only a first impression until you've logged 54 holes.")
}

test "a larger gain saves more" {
  tab = open_practice()
  tab.type("Share of misses to fix", "50")
  expect tab.texts(css(".saving"))[..2] == ["3.5", "2.7"]
  expect tab.has_text(css(".lead"), "Fixing 50% of your misses there would save about 3.5 strokes")

  // Then p is 16.168 / 13.5, the sand 2.392, and the tee (9 + 7.5p + 1.5 × 2.392 + 6.293) / 11.
  expect tab.texts(css(".stats > div"))[1].starts_with("With 50% fewer misses")
  expect tab.texts(css(".stats dd"))[..2] == ["52.0", "45.6"]
  tab.reload()
  expect tab.value("Share of misses to fix") == "50" and tab.texts(css(".effort strong")) == ["50%"]
}

test "her hunch is answered and remembered, and the sample's isn't taken for hers" {
  tab = open_practice()
  expect tab.texts(css("h1")) == ["Start here. Practice your putting."]
  tab.type("What do you blame?", "Approach")
  tab.reload()
  expect tab.texts(css("h1")) == ["You blame your approach shots. Practice your putting."]
  expect tab.has_text(css(".lead"), "The same gain in your approach shots would save 1.1.")
  expect tab.texts(css(".name:has(.badge) h3")) == ["Approach"]
}

test "the costliest situation opens on the map" {
  tab = open_practice()
  tab.click("Tee, 101–150 yd")
  expect tab.texts(css(".details h2")) == ["Tee, 101–150 yd"]
}

test "a diary with no shots gives no advice and no figures" {
  tab = open_tab("/")
  start_round(tab, "Heath")
  tab.click("Practice")
  expect tab.texts(css("h1")) == ["It's too soon to say."]
  expect tab.count(css(".stats, .ranking")) == 0
}

test "the advice, its check and the map's first choice all go by the share that she has chosen" {
  // Each putt that's mended leaves fewer to mend, so the larger gain puts approach shots ahead.
  lines =
    ["140t 2g in"] + List.filled(8, "140t 2g 2g in"[..]) + List.filled(9, "140t 15s 2g in"[..])
  tab = open_diary(List.filled_by(4, index => golf.round_of(lines, day: index + 1)))
  expect tab.texts(css("h1")) == ["Start here. Practice your putting."]
  tab.type("Share of misses to fix", "50")
  expect tab.texts(css("h1")) == ["Start here. Practice your approach shots."]
  expect tab.texts(css(".best h3")) == ["Approach"]
    and tab.has_text(css(".confidence"), "It holds up")
  expect tab.texts(css(".stats dd"))[2] == "4"
  tab.click("Situations")
  expect tab.texts(css(".details h2")) == ["Tee, 101–150 yd"]
}

test "advice that only half of her rounds give is a close call" {
  wild = List.filled(8, "140t 15r 15g 2g in"[..]) + ["140t 15g 2g in"]
  shaky = List.filled(2, "140t 15g 5g 2g in"[..]) + List.filled(7, "140t 15g 2g in"[..])
  tab = open_diary(
    List.filled_by(6, day => golf.round_of(if day % 2 == 0 { wild } else { shaky }, day: day + 1))
  )
  expect tab.has_text(css(".confidence"), "It's a close call")
}

test "with one hole and no misses, no part of the game is marked as the best to practice" {
  tab = open_diary([golf.round_of(["140t 2g in"])])
  expect tab.texts(css("h1")) == ["It's too soon to say."]
  expect tab.texts(css(".stats dd")) == ["36.0", "36.0", "1", "2"]
  expect tab.texts(css(".saving")) == List.filled(6, "0.0") and tab.count(css(".best")) == 0
  expect tab.texts(css(".name small"))[0] == "Tee shots on holes over 200 yards"
  expect tab.texts(css(".evidence")).count(it => it == "You haven't logged any of these yet.") == 4
}

test "every hunch is answered by its own name" {
  tab = open_practice()
  for (choice, name) in [
    ("Driving", "driving"), ("Long game", "long game"), ("Short game", "short game"),
    ("Bunkers", "bunker play"),
  ] {
    tab.type("What do you blame?", choice)
    expect tab.texts(css("h1")) == ["You blame your {name}. Practice your putting."]
  }
}

test "the sample's figures are its own" {
  tab = open_tab("/")
  expect tab.texts(css(".stats dd"))[2] == "14" and tab.has_text(css(".confidence"), "It holds up")
}

test "what's said of a miss is true of the shots that are counted as misses" {
  // The drive of 130 yards is one, and so is the penalty that she picked up after. The drive of 5
  // yards gets into the next band, another finds the green, and the last hole is still open.
  lines = ["600t 470f x", "335t 330f x", "250t 30g x", "380t+1 x", "380t+1"]
  tab = open_diary([golf.round_of(lines)])
  driving = css(".ranking li", showing: "Tee shots on holes over 200 yards")
  expect tab.has_text(driving, "You've missed 2 of 4")
  expect tab.has_text(
    driving,
    "A miss is a drive that finds neither fairway nor green, or doesn't reach a nearer band of distances.",
  )
  expect tab.has_text(
    css("main"),
    "A penalty counts as a miss, unless it's on the last shot of a hole that you're still logging.",
  )
}

const two_putts = "140t 15g 2g in"
const three_putts = "140t 15g 5g 2g in"

test "a saving is shown to the nearest tenth, however close it is to the next" {
  // These save 0.647 and 1.446.
  (good, saving, totals) = each((6, "0.6", "60.0 59.4"), (3, "1.4", "66.0 64.6"))
  lines = List.filled(good, two_putts[..]) + List.filled(9 - good, three_putts[..])
  tab = open_diary([golf.round_of(lines)])
  expect tab.texts(css(".lead strong")) == ["{saving} strokes a round"]
  expect tab.texts(css(".saving"))[0] == saving
    and tab.texts(css(".stats dd"))[..2].join(" ") == totals
  helpers.start_plan(tab, "2026-03-02")
  expect tab.texts(css(".hope strong")) == [saving]
}

test "her score with fewer misses is to the nearest tenth" {
  // It's 67.5 less 1.0516.
  tab = open_diary([golf.round_of([two_putts, three_putts, three_putts, "140t 15r 15g 2g in"])])
  expect tab.texts(css(".stats dd"))[..2] == ["67.5", "66.4"]
}

test "an estimate of her usual 18 holes is to the nearest tenth" {
  // It's 73.6455.
  expect helpers.usual_18(open_diary([golf.round_of([two_putts, three_putts, "380t 140r x"])]))
    == "73.6"
}

test "a part whose saving shows as 0.0 is neither advised nor marked as the best" {
  // Putting saves 0.0494 and 0.0346.
  (good, last) = each((1, "380t 140r x"), (10, two_putts))
  tab = open_diary([golf.round_of(List.filled(good, two_putts[..]) + [three_putts, last])])
  tab.type("Share of misses to fix", "5")
  expect tab.texts(css(".saving")) == List.filled(6, "0.0")
  expect tab.texts(css("h1")) == ["It's too soon to say."] and tab.count(css(".best")) == 0
}

test "two parts that save exactly the same are both marked, and the first is advised" {
  // Each saves exactly 0.45.
  lines = ["380t", "380t+1", "380f", "380f+1"].map(first => "{first} 140f 12g 2g in")
  tab = open_diary([golf.round_of(lines.map(line => line[..]))])
  expect tab.texts(css(".best h3")) == ["Driving", "Long game"]
  expect tab.texts(css(".best .saving")) == ["0.5", "0.5"]
  expect tab.texts(css("h1")) == ["Start here. Practice your driving."]
  expect tab.texts(css(".stats dd"))[..2] == ["81.0", "80.1"]
}

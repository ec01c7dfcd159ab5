import random
import test_tabs { css }
import ../helpers { cells, open_diary, open_round, read_strokes }
import ../rules/gains { Strokes, total }
import ../rules/helpers as golf

with test_tabs

test "each hole's button says its number, its par and how it ended" {
  tab = open_round(["380t+1 9g in", "140t 9g x", "480t"], hole: 2)
  expect tab.texts(css(".hole-number")).join(" ") == "1 2 3 4 5 6 7 8 9"
  expect tab.texts(css(".scorecard small"))[..3] == ["Par 4", "Par 3", "Par 5"]
  expect [1, 2, 3].map(hole => tab.attribute("Hole {hole}", "aria-description") else "").join(", ")
    == "Scored 3, Picked up, Still to log"
  expect tab.texts(css(".scorecard [aria-pressed=true] .hole-number")) == ["2"]
}

// A hole as she would write it on a paper card, with figures that the page had no part in.
data PaperHole {
  line: Text,
  shots: Int,
  penalties: Int = 0,
  last_penalties: Int = 0,
  par: Int,
  ending: Text,
}

fn invent_hole(edit rng: random.Rng, ending: Str) -> PaperHole {
  (tee, par) = [("150t", 3), ("380t", 4), ("500t", 5)][rng.below(3)]
  var hole = PaperHole { line: "", shots: 1 + rng.below(6), par, ending }
  for shot in 0..hole.shots {
    penalties = if rng.chance(0.25) { 1 + rng.below(4) } else { 0 }
    place = if shot == 0 { tee } else { "{1 + rng.below(200)}{Char("frswg"[rng.below(5)])}" }
    hole.line += "{place}+{penalties} "
    hole.penalties += penalties
    hole.last_penalties = penalties
  }

  hole.line += ending
  hole
}

test "every screen of a round adds up to what's on a paper card" {
  set_time_limit(120s)
  (seed, endings) = each((1, "in,in,in"), (2, "in,in,x"), (3, "in,x,"), (4, ",in,in"))
  var rng = random.new(seed), card = List<PaperHole>()
  for position in 0..9 {
    card.push(invent_hole(edit rng, endings.split(',').list()[position % 3]))
  }

  // Her other round keeps this one's gains from coming to zero.
  rounds = [golf.round_of(card.map(hole => hole.line[..])), golf.round_of(["380t 9g in"], day: 2)]
  tab = open_diary(rounds, "/?screen=rounds&round=round-1")
  var gained: Strokes = 0.00
  for position, hole in card {
    tab.click("Hole {position + 1}")
    (gains, mark) = (read_strokes(tab, ".gained:not(.muted)"), tab.texts(css(".mark"))[position])
    sum = total(gains)
    gained += sum
    if hole.ending == "in" {
      score = hole.shots + hole.penalties
      taken = Strokes.units(100 * score)
      expect mark == "{score}" and gains.size == hole.shots
      expect read_strokes(tab, ".ledger dd") == [sum + taken, taken, sum]
    } else {
      expect mark == (if hole.ending == "x" { "✕" } else { "…" })
      expect tab.count(css(".ledger")) == 0
      if hole.ending == "x" and hole.last_penalties > 0 {
        expect gains.size == hole.shots and gains.last()?.units == -100 * (1 + hole.last_penalties)
      } else {
        expect gains.size == hole.shots - 1
      }
    }
  }

  expect read_strokes(tab, ".round-gain") == [gained]
  expect total(read_strokes(tab, ".area-gains strong")) == gained

  finished = card.filter(hole => hole.ending == "in")
  strokes = finished.sum(hole => hole.shots + hole.penalties)
  over = strokes - finished.sum(hole => hole.par)
  (heading, listed) = if finished.size == 9 {
    ("{strokes} +{over}", "{strokes} +{over}")
  } else {
    ("No score. {strokes} strokes on {finished.size} finished holes.", "– –")
  }

  expect tab.texts(css(".round-score")) == [heading]
  tab.visit("/?screen=rounds")
  expect "{cells(tab, 6)[1]} {cells(tab, 5)[1]}" == listed
  expect cells(tab, 4)[1] == "{card.sum(hole => hole.penalties)}"
}

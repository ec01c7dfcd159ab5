// What the page has learned from the rounds, and the questions that she asks of it.
import json { Json }
import storage
import ./diary
import ./rules/area { Area }
import ./rules/practice { Game, Percent }
import ./rules/trend

data Questions { mended: Percent = 20, hunch: Area? = none }
Questions is Json

live saved = storage.slot("questions", Questions {})

// The sample's golfer has a hunch of her own.
var sample_hunch: Area? = Area.putting

pub live game = Game(diary.rounds)
pub live yardstick = @game.yardstick
pub live trends = trend.trends(diary.rounds, @yardstick)

// The share of her misses that she hopes to mend.
pub live mended = @saved.value.mended

// The part of the game that she blames.
pub live hunch = if diary.is_sample { @sample_hunch } else { @saved.value.hunch }

pub fn set_mended(percent: Percent) { @saved.change(it => it.mended = percent) }

pub fn set_hunch(area: Area?) {
  if diary.is_sample { @sample_hunch = area } else { @saved.change(it => it.hunch = area) }
}

// What the page has learned from the rounds, and the questions that she asks of it.
import json { Json }
import storage
import ./diary
import ./rules/area { Area }
import ./rules/choice { Choice }
import ./rules/game { Game }
import ./rules/practice { Percent }
import ./rules/trend

data Questions { mended: Percent = 20, hunch: Area? = none }
Questions is Json

live saved = storage.slot("questions", Questions {})
live saved_choice = storage.slot("choice", Choice.all)

// The sample's golfer has a hunch and a choice of her own.
var sample_hunch: Area? = Area.putting
var sample_choice = Choice.all

pub live choice = if diary.is_sample { @sample_choice } else { @saved_choice.value }
pub live chosen = @choice.pick(diary.rounds)
pub live is_any_left_out = @chosen.size < diary.rounds.size

pub live game = Game(@chosen)
pub live yardstick = @game.yardstick
pub live is_choice_empty = @choice != :all and @game.holes_played() == 0

// Progress ignores the choice.
pub live trends = trend.trends(diary.rounds)

// The share of her misses that she hopes to mend.
pub live mended = @saved.value.mended

// The part of the game that she blames.
pub live hunch = if diary.is_sample { @sample_hunch } else { @saved.value.hunch }

pub fn set_mended(percent: Percent) { @saved.change(it => it.mended = percent) }

pub fn choose(chosen: Choice) {
  if diary.is_sample { @sample_choice = chosen } else { @saved_choice.set(chosen) }
}

pub fn set_hunch(area: Area?) {
  if diary.is_sample { @sample_hunch = area } else { @saved.change(it => it.hunch = area) }
}

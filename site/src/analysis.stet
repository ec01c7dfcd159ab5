// What the page has learned from the rounds, and the questions that she asks of it.
import ./diary
import ./rules/area { Area }
import ./rules/gains { Yardstick }
import ./rules/practice { Game, Percent }
import ./rules/trend

pub live game = Game(diary.rounds)
pub live yardstick = Yardstick(@game.forecast)
pub live trends = trend.trends(diary.rounds, @yardstick)

// The share of her misses that she hopes to mend.
pub var mended: Percent = 20

// The part of the game that she blames.
pub var hunch: Area? = Area.putting

pub fn set_mended(percent: Percent) { @mended = percent }

pub fn set_hunch(area: Area?) { @hunch = area }

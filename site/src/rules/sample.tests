import ./area { Area }
import ./gains { Yardstick }
import ./practice { Game, confidence }
import ./trend { trends }

test "the analysis finds the habits that the sample's golfer was given" {
  rounds = sample_season()
  game = Game(rounds)
  expect game.best_practice(20) == Area.approach
  expect confidence(rounds, :approach, 20) == :consistent

  verdicts = trends(rounds, Yardstick(game.forecast)).map(trend => trend.verdict)
  expect verdicts[Int(Area.short_game)] == :improving
  expect verdicts[Int(Area.driving)] == :slipping
  expect verdicts[Int(Area.putting)] == :steady
}

test "the sample shows an abandoned hole" {
  expect sample_season().any(round => round.count_abandoned() > 0)
}

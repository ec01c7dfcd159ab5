import ./chain { learn }
import ./helpers { AnyHole, putting_round, round_of }

// Against the starting guesses, two putts from 15 feet gain nothing, and three lose a stroke.
fn trend_in(area: Area, three_putts: [Int]) -> Trend {
  rounds = comparable(three_putts.map(count => putting_round(1, count, holes: 9)))
  trend(rounds, area, Yardstick(learn([]).forecast()))
}

test "fewer three-putts are an improvement, counted over 18 holes" {
  expect trend_in(:putting, [9, 8, 7, 1, 0]) == Trend {
    area: :putting,
    dots: [
      Dot { shown: -18.00, spoken: -18.0 },
      Dot { shown: -16.00, spoken: -16.0 },
      Dot { shown: -14.00, spoken: -14.0 },
      Dot { shown: -2.00, spoken: -2.0 },
      Dot { shown: 0.00, spoken: 0.0 },
    ],
    shift: Shift { earlier: -16.00, recent: -1.00 },
    verdict: :improving,
  }
}

expect trend_in(:putting, [0, 1, 8, 9]).verdict == :slipping
expect trend_in(:approach, [9, 8, 1, 0]).verdict == :steady
expect trend_in(:bunkers, [9, 8, 1, 0]).verdict == :too_few

test "a change that luck could explain isn't called one" {
  lucky = trend_in(:putting, [4, 4, 3, 3])
  expect (lucky.shift.change(), lucky.verdict) == (2.00, Verdict.steady)
}

test "only the latest twenty rounds of six holes or more are compared" {
  short = round_of(List.filled(5, "140t in"[..]))
  long = putting_round(1, 0, holes: 9)
  expect trends([long, short, long, long]).is_empty()
  expect trend_in(:putting, [9] + List.filled(20, 0)).dots
    == List.filled(20, Dot { shown: 0.00, spoken: 0.0 })
}

test "a round of just six holes is compared" {
  expect comparable([round_of(List.filled(6, "140t in"[..]))]).size == 1
}

// Shots over 18 holes whose gains, in hundredths, are alternately over and under `mean`.
fn spell_of(shots: Int, mean: Int, spread: Int) -> Spell {
  gains = List.filled_by(
    shots,
    shot => Strokes.units(mean + if shot % 2 == 0 { spread } else { -spread }),
  )
  Spell { gains, holes: 18 }
}

test "a change needs ten shots in each half, 2.7 standard errors and a quarter of a stroke" {
  expect judge(spell_of(9, 0, 0), spell_of(10, 100, 0), least_errors) == :too_few
  expect judge(spell_of(10, 0, 0), spell_of(9, 100, 0), least_errors) == :too_few

  // Each half's variance is 10, so 2.7 times the standard error is 12.07.
  expect judge(spell_of(10, 0, 100), spell_of(10, each(120, -120), 100), least_errors) == :steady
  expect judge(spell_of(10, 0, 100), spell_of(10, 121, 100), least_errors) == :improving
  expect judge(spell_of(10, 0, 100), spell_of(10, -121, 100), least_errors) == :slipping

  // With no spread, these are changes of 0.2 and 0.3.
  expect judge(spell_of(10, 0, 0), spell_of(10, 2, 0), least_errors) == :steady
  expect judge(spell_of(10, 0, 0), spell_of(10, 3, 0), least_errors) == :improving
}

fn repeated(hole: AnyHole, times: Int) -> Round { round_of(List.filled(times, hole.line()[..])) }

test "Progress is that of a diary with only the rounds that it compares" (
  older: AnyHole,
  short: AnyHole,
  halves: [AnyHole; 2],
) {
  // Each begins with a shot, so that every hole counts toward the six.
  compared = List.filled_by(20, index => {
    line = "380t {halves[index / 10].line()}"
    round_of(List.filled(6, line[..]))
  })

  diary = [repeated(older, 9)] + compared[..15] + [repeated(short, 5)] + compared[15..]
  expect trends(diary) == trends(compared) and trends(diary).size == 6
}

import ./chain { learn }
import ./helpers { round_of }

// Against the starting guesses, two putts from 15 feet gain nothing, and three lose a stroke.
fn nine_holes(three_putts: Int) -> Round {
  round_of(List.filled_by(9, hole => if hole < three_putts {
    "140t 15g 5g 2g in"
  } else {
    "140t 15g 2g in"
  }))
}

fn trend_in(area: Area, three_putts: [Int]) -> Trend {
  trends(three_putts.map(nine_holes), Yardstick(learn([]).forecast()))[Int(area)]
}

test "fewer three-putts are an improvement, counted over 18 holes" {
  expect trend_in(:putting, [9, 8, 7, 1, 0]) == Trend {
    area: :putting,
    by_round: [-18.00, -16.00, -14.00, -2.00, 0.00],
    earlier: -16.00,
    recent: -1.00,
    verdict: :improving,
  }
}

expect trend_in(:putting, [0, 1, 8, 9]).verdict == :slipping
expect trend_in(:approach, [9, 8, 1, 0]).verdict == :steady
expect trend_in(:bunkers, [9, 8, 1, 0]).verdict == :too_few

test "a change that luck could explain isn't called one" {
  lucky = trend_in(:putting, [4, 4, 3, 3])
  expect (lucky.change(), lucky.verdict) == (2.00, Verdict.steady)
}

test "only the latest twenty rounds of six holes or more are compared" {
  short = round_of(List.filled(5, "140t in"[..]))
  expect trends(
    [nine_holes(0), short, nine_holes(0), nine_holes(0)],
    Yardstick(learn([]).forecast()),
  ).is_empty()
  expect trend_in(:putting, [9] + List.filled(20, 0)).by_round == List.filled(20, Strokes.units(0))
}

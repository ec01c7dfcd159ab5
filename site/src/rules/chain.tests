import ./helpers { AnyHole, is_near, place, round_of, rounds_of }
import ./situation { situation_of }

test "with no shots, every situation has its starting guess" {
  forecast = learn([]).forecast()
  for situation in all_situations { expect forecast.from(situation) == starting_guess(situation) }
}

test "strokes are learned through the situations that follow" {
  forecast = learn([round_of(["15g 2g in", "15g+1 2g in"])]).forecast()

  // Two putts went in, beside a guess of 1.1 that counts twice: (2 + 2.2) / 4.
  expect is_near(forecast.from(place("2g")), 1.05)

  // Three strokes led to two of those tap-ins, beside a guess of 2: (3 + 2.1 + 4) / 4.
  expect is_near(forecast.from(place("15g")), 2.275)
}

test "a bunker that she never got out of costs more than the guess, and isn't taken as holed" {
  forecast = learn([round_of(["10s 10s 10s x"])]).forecast()

  // Two shots stayed in it, beside a guess of 3, so s = (2 + 2s + 6) / 4.
  expect is_near(forecast.from(place("10s")), 4.0)
}

test "with enough rounds, the forecast from the tee is her average score" {
  round = round_of(["380t 140f 15g 2g in", "380t+1 140r 15s 15g 2g in"])
  expect (learn(List.filled(2000, round)).forecast().from(place("380t")) - 5.0).abs() < 0.005
}

test "leads are merged across penalties, and the most common comes first" {
  chain = learn([round_of(["380t 140f x", "380t 140r x", "380t+2 130r x", "380t x"])])
  expect chain.shots_from(place("380t")) == 3
  expect chain.leads_from(place("380t")) == [
    Lead { to: :at(place("140r")), shots: 2, penalties: 2 },
    Lead { to: :at(place("140f")), shots: 1, penalties: 0 },
  ]
}

// Averages over the logged shots again and again until the figures settle. It uses neither steps
// nor equations.
fn slow_forecast(rounds: [Round]) -> List<F64> {
  var strokes = all_situations.map(starting_guess)
  loop {
    var totals = all_situations.map(situation => 2.0 * starting_guess(situation))
    var weights = List.filled(situation_count, 2.0)
    for hole in rounds.flat_map(round => round.holes.map(it => it.play)) {
      for position, shot in hole.shots {
        next = hole.shots.get(position + 1)
        if next is none and hole.ending != :holed { continue }
        remaining = next.map(it => strokes[situation_of(it).index()]) else 0.0
        totals[situation_of(shot).index()] += 1.0 + F64(shot.penalties) + remaining
        weights[situation_of(shot).index()] += 1.0
      }
    }

    settled = List.filled_by(situation_count, index => totals[index] / weights[index])
    if all_situations.all(it => (settled[it.index()] - strokes[it.index()]).abs() < 1e-10) {
      return settled
    }

    strokes = settled
  }
}

test "the forecast matches a slow model, and is never under one stroke" (holes: List<AnyHole>) {
  rounds = rounds_of(holes)
  (forecast, expected) = (learn(rounds).forecast(), slow_forecast(rounds))
  for situation in all_situations {
    expect is_near(forecast.from(situation), expected[situation.index()])
    expect forecast.from(situation) >= 1.0
  }
}

import ./helpers { AnyHole, WildHole, diary_of, is_near, place, round_of }
import ./hole { Hole }
import ./situation { situation_of }

test "with no shots, every situation has its starting guess" {
  forecast = learn([]).forecast()
  for situation in all_situations { expect forecast.from(situation) == starting_guess(situation) }
}

test "strokes are learned through the situations that follow" {
  forecast = learn([round_of(["15g 2g in", "15g+1 2g in"])]).forecast()

  // A scale of 10/7 makes the guesses of 1.1 and 2 into 8/7 and 17/7, and each counts twice.
  // Two putts went in, so from 2 feet it's (2 + 16/7) / 4.
  expect is_near(forecast.from(place("2g")), 15.0 / 14.0)

  // Three strokes led to two of those tap-ins, so it's (3 + 15/7 + 34/7) / 4, which is her average.
  expect is_near(forecast.from(place("15g")), 2.5)

  // Where she has never been, there's only the guess, which was 3.
  expect is_near(forecast.from(place("10s")), 1.0 + 2.0 * 10.0 / 7.0)
}

test "one lucky or unlucky shot among many isn't taken as usual" {
  usual = List.filled(17, "380t 140f 15g 2g in"[..])
  from_sand = learn([round_of(usual + [each("380t 140s in", "380t 140s+4 15g 2g in")])])
    .forecast()
    .from(place("140s"))

  // She took 1 or 7 from there, and takes 3 from the fairway.
  expect 2.0 < from_sand < 5.0
}

test "a bunker that she never got out of costs more than the guess, and isn't taken as holed" {
  forecast = learn([round_of(["10s 10s 10s x"])]).forecast()

  // Two shots stayed in it, beside a guess of 3, so s = (2 + 2s + 6) / 4.
  expect is_near(forecast.from(place("10s")), 4.0)
}

test "with enough rounds, the forecast from the tee is her average score" {
  round = round_of(["380t 140f 15g 2g in", "380t+1 140r 15s 15g 2g in"])
  expect (learn(List.filled(2000, round)).forecast().from(place("380t")) - 5.0).abs() < 0.005
}

test "leads are merged across penalties, and the most common comes first" {
  chain = learn([round_of(["380t 140f x", "380t 140r x", "380t+2 130r x", "380t x"])])
  expect chain.shots_from(place("380t")) == 3
  expect chain.leads_from(place("380t")) == [
    Lead { to: :at(place("140r")), shots: 2, penalties: 2 },
    Lead { to: :at(place("140f")), shots: 1, penalties: 0 },
  ]
}

fn has_finished_from(situation: Situation, holes: [Hole]) -> Bool {
  holes.any(hole => hole.ending == :holed and hole.shots.any(it => situation_of(it) == situation))
}

// Averages over the logged shots again and again until the figures settle. It uses neither steps
// nor equations.
fn slow_strokes(holes: [Hole], scale: F64) -> List<F64> {
  guesses = all_situations.map(situation => {
    own_scale = if has_finished_from(situation, holes) { scale } else { min(scale, 2.0) }
    1.0 + own_scale * (starting_guess(situation) - 1.0)
  })

  var strokes = guesses
  loop {
    var totals = guesses.map(guess => 2.0 * guess)
    var weights = List.filled(situation_count, 2.0)
    for hole in holes {
      for position, shot in hole.shots {
        var next = hole.shots.get(position + 1)
        if next is none and hole.ending == :abandoned and shot.penalties > 0 { next = shot }
        if next is none and hole.ending != :holed { continue }
        remaining = next.map(it => strokes[situation_of(it).index()]) else 0.0
        totals[situation_of(shot).index()] += 1.0 + F64(shot.penalties) + remaining
        weights[situation_of(shot).index()] += 1.0
      }
    }

    settled = List.filled_by(situation_count, index => totals[index] / weights[index])
    if all_situations.all(it => (settled[it.index()] - strokes[it.index()]).abs() < 1e-10) {
      return settled
    }

    strokes = settled
  }
}

// Searches by halves for the scale at which her finished holes need the strokes that she took.
fn slow_forecast(rounds: [Round]) -> List<F64> {
  holes = rounds.flat_map(round => round.holes.map(it => it.play))
  finished = holes.filter(hole => hole.ending == :holed)
  if finished.is_empty() { return slow_strokes(holes, 1.0) }

  taken = finished.sum(hole => hole.shots.sum(shot => 1 + shot.penalties))

  // The least guess is 1.1, so this scale makes every guess more than all of her strokes.
  var low = 0.0, high = 10.0 * F64(taken)
  while high - low > 1e-8 {
    middle = (low + high) / 2.0
    strokes = slow_strokes(finished, middle)
    needed = finished.sum(hole => strokes[situation_of(hole.shots[0]).index()])
    if needed < F64(taken) { low = middle } else { high = middle }
  }

  slow_strokes(holes, low)
}

test "the forecast matches a slow model, and is never under one stroke" (holes: List<AnyHole>) {
  rounds = diary_of(holes.map(it => it.logged()))
  (forecast, expected) = (learn(rounds).forecast(), slow_forecast(rounds))
  for situation in all_situations {
    expect is_near(forecast.from(situation), expected[situation.index()])
    expect forecast.from(situation) >= 1.0
  }
}

type FewHoles = List<WildHole> where it.size <= 12

test "the forecast matches the slow model for any shots, penalties and endings" (wild: FewHoles) {
  holes = wild.map(it => it.logged())
  rounds = diary_of(holes)
  (forecast, expected) = (learn(rounds).forecast(), slow_forecast(rounds))
  for situation in all_situations {
    // The model's error grows with the figure, and a hole of many shots makes that large.
    expect is_near(forecast.from(situation) / expected[situation.index()], 1.0)
  }
}

test "however she has scored, a situation with no shot needs under twice its starting guess" (
  wild: List<WildHole>,
) {
  chain = learn(diary_of(wild.map(it => it.logged())))
  forecast = chain.forecast()
  for situation in all_situations.filter(it => chain.shots_from(it) == 0) {
    expect forecast.from(situation) < 2.0 * starting_guess(situation)
  }
}

test "the holes that she didn't finish have no say in the guesses' scale" (wild: List<WildHole>) {
  holes = wild.map(it => it.logged())
  finished = holes.filter(hole => hole.ending == :holed)
  expect learn(diary_of(holes)).guess_scale == learn(diary_of(finished)).guess_scale
}

test "the map shows a ball going in once for each finished hole" (wild: List<WildHole>) {
  holes = wild.map(it => it.logged())
  chain = learn(diary_of(holes))
  leads = all_situations.flat_map(situation => chain.leads_from(situation))
  expect leads.filter(lead => lead.to == :holed).sum(lead => lead.shots)
    == holes.count(hole => hole.ending == :holed)
}

test "the map shows every penalty on the holes that she has ended, once" (wild: List<WildHole>) {
  holes = wild.map(it => it.logged()).filter(hole => hole.ending != :open)
  chain = learn(diary_of(holes))
  for situation in all_situations {
    shots = holes.flat_map(hole => hole.shots.filter(shot => situation_of(shot) == situation))
    expect chain.leads_from(situation).sum(lead => lead.penalties)
      == shots.sum(shot => shot.penalties)
  }
}

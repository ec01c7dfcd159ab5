// A round of nine or eighteen holes, and its totals.
import json { Json }
import time { Date }
import ./hole { Ending, Hole }
import ./shot { Shot }

pub type Par = Int where 3 <= it <= 6

// A place on the scorecard. Its par is none until she chooses one.
pub data CardHole { play: Hole = Hole(), chosen_par: Par? = none }

pub data Round { id: Text, course: Text, date: Date, holes: List<CardHole> }
  where holes.size == 9 or holes.size == 18

pub Round is Json

pub table Length | holes: Size {
  nine           | 9
  eighteen       | 18
}

pub fn blank_round(id: Str, course: Str, date: Date, length: Length) -> Round {
  claim result.holes.size == length.holes
  claim every hole in result.holes { not hole.play.is_started() }

  Round { id, course, date, holes: List.filled(length.holes, CardHole {}) }
}

// Par is only for the scorecard, so until she chooses one, the hole's length is a good enough
// guide.
pub fn CardHole.par(self) -> Par? {
  claim if @chosen_par is not none { result == @chosen_par }
  claim (result is none) == (@chosen_par is none and @play.shots.is_empty())

  if @chosen_par is some(par) { return par }
  first = try @play.shots.first()
  if first.distance <= 230 { 3 } else if first.distance <= 440 { 4 } else { 5 }
}

pub fn CardHole.over_par(self) -> Int? {
  claim (result is none) == (@play.ending != :holed)
  claim if result is some(over) { over == shots_and_penalties(self) - (@par() else 0) }

  (try @play.score()) - (try @par())
}

spec fn shots_and_penalties(hole: CardHole) -> Int {
  hole.play.shots.size + hole.play.shots.sum(shot => shot.penalties)
}

spec fn holes_that_are(ending: Ending, round: Round) -> [CardHole] {
  round.holes.filter(hole => hole.play.ending == ending)
}

pub fn Round.count_finished(self) -> Int {
  claim result == holes_that_are(:holed, self).size

  @holes.count(hole => hole.play.is_finished())
}

pub fn Round.count_abandoned(self) -> Int {
  claim result == holes_that_are(:abandoned, self).size

  @holes.count(hole => hole.play.ending == :abandoned)
}

pub fn Round.count_open(self) -> Int {
  claim result == holes_that_are(:open, self).size

  // Every hole is counted, and only once.
  claim @count_finished() + @count_abandoned() + result == @holes.size

  @holes.count(hole => hole.play.ending == :open)
}

// The strokes on the holes that she finished, which leaves out those on any other.
pub fn Round.finished_strokes(self) -> Int {
  claim result == holes_that_are(:holed, self).sum(shots_and_penalties)

  @holes.sum(hole => hole.play.score() else 0)
}

// The same holes, against their pars.
pub fn Round.over_par(self) -> Int {
  claim result
    == holes_that_are(:holed, self).sum(shots_and_penalties)
      - holes_that_are(:holed, self).sum(hole => hole.par() else 0)

  @holes.sum(hole => hole.over_par() else 0)
}

// A round has a score only if every one of its holes was finished.
pub fn Round.score(self) -> Int? {
  claim (result is none) == any hole in @holes { hole.play.ending != :holed }
  claim if result is some(score) { score == @holes.sum(hole => hole.play.strokes()) }

  if not @holes.all(hole => hole.play.is_finished()) { return none }
  @holes.sum(hole => hole.play.strokes())
}

// The position of the first hole that's still to be logged, looking from `start` and wrapping
// round.
pub fn Round.next_open(self, start: Size) -> Size? {
  claim (result is none) == every hole in @holes { hole.play.ending != :open }
  claim if result is some(position) { @holes[position].play.ending == :open }

  for offset in 0..@holes.size {
    position = (start + offset) % @holes.size
    if @holes[position].play.ending == :open { return position }
  }

  none
}

// What became of a round's holes whose last shot was on the green.
pub data LastPutts {
  finished: List<Size> = [],       // The positions of those that were given a putt.
  held_open: Size? = none,         // The one that was left because she's typing on it.
  is_any_picked_up: Bool = false,  // Whether one was left because she had picked up.
}

// Gives the next putt on each open hole whose last shot is on the green. It leaves out the hole
// that she's typing on, which has shots still to come.
pub fn Round.give_last_putts(edit self, typing_on: Size?) -> LastPutts {
  spec before = old @holes

  // It names just those holes, in order, and changes nothing but them.
  claim every position: Size {
    result.finished.has(position)
      == (position < before.size and position != typing_on and is_open_on_green(before[position]))
  }

  claim every later in 1..result.finished.size {
    result.finished[later - 1] < result.finished[later]
  }

  claim identical(self, Round { ..old self, holes: @holes }) and @holes.size == before.size
  claim every position, hole in before {
    if position != typing_on and is_open_on_green(hole) {
      has_putt_given(hole, @holes[position])
    } else {
      @holes[position] == hole
    }
  }

  // A hole that she abandoned is never finished for her, and no score that she has is changed.
  claim every position, hole in before {
    if hole.play.ending != :open { @holes[position] == hole }
  }

  // It gives a reason for leaving a hole only where that's what kept it from its putt.
  claim every position: Size {
    (result.held_open == position)
      == (position < before.size and position == typing_on and is_open_on_green(before[position]))
  }

  claim result.is_any_picked_up
    == any hole in before { hole.play.ending == :abandoned and ends_on_green(hole) }

  var putts = LastPutts {}
  for position in 0..@holes.size {
    edit play = @holes[position].play
    if not play.is_last_shot_on_green() { continue }

    match play.ending {
      :open if position == typing_on => putts.held_open = position
      :open => if play.apply(:give_putt) { putts.finished.push(position) }
      :abandoned => putts.is_any_picked_up = true
      :holed => {}
    }
  }

  putts
}

spec fn is_open_on_green(hole: CardHole) -> Bool {
  hole.play.ending == :open and ends_on_green(hole)
}

spec fn ends_on_green(hole: CardHole) -> Bool {
  shots = hole.play.shots
  shots.size > 0 and shots[shots.size - 1].surface == :green
}

spec fn has_putt_given(before: CardHole, after: CardHole) -> Bool {
  after.play.shots == before.play.shots + [Shot { surface: :green, distance: 2, penalties: 0 }]
    and after.play.ending == :holed
    and after.chosen_par == before.chosen_par
}

// Oldest first. An id begins with the time at which the round was added, so it settles a tie.
pub fn in_order(take rounds: List<Round>) -> List<Round> {
  claim is_permutation(result, old rounds)
  claim every later in 1..result.size { result[later - 1].date <= result[later].date }

  rounds.sort_by(round => (round.date, round.id[..]))
  rounds
}

// The last `count` of these rounds, or all if there are fewer.
pub fn latest(rounds: [Round], count: Size) -> List<Round> { rounds[max(0, rounds.size - count)..] }

// Returns false, rather than drop a hole that she has started to log.
pub fn Round.resize(edit self, length: Length) -> Bool {
  claim if result { @holes.size == length.holes } else { identical(self, old self) }
  claim every position, hole in old @holes {
    if hole.play.is_started() { @holes.get(position) == hole }
  }

  // It's refused only for that reason, it invents no hole, and the rest of the round stays.
  claim result
    == every position, hole in old @holes { position < length.holes or not hole.play.is_started() }
  claim every position, hole in @holes { hole == ((old @holes).get(position) else CardHole {}) }
  claim identical(self, Round { ..old self, holes: @holes })

  if length.holes >= @holes.size {
    @holes = @holes + List.filled(length.holes - @holes.size, CardHole {})
  } else {
    if @holes[length.holes..].any(hole => hole.play.is_started()) { return false }
    @holes.truncate(length.holes)
  }

  true
}

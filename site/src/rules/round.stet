// A round of nine or eighteen holes, and its totals.
import json { Json }
import time { Date }
import ./hole { Hole }

pub type Par = Int where 3 <= it <= 6

// A place on the scorecard. Its par is none until she chooses one.
pub data CardHole { play: Hole = Hole(), chosen_par: Par? = none }

pub data Round { id: Text, course: Text, date: Date, holes: List<CardHole> }
  where holes.size == 9 or holes.size == 18

pub Round is Json

pub table Length | holes: Size {
  nine           | 9
  eighteen       | 18
}

pub fn blank_round(id: Str, course: Str, date: Date, length: Length) -> Round {
  Round { id, course, date, holes: List.filled(length.holes, CardHole {}) }
}

// Par is only for the scorecard, so until she chooses one, the hole's length is a good enough
// guide.
pub fn CardHole.par(self) -> Par? {
  if @chosen_par is some(par) { return par }
  first = try @play.shots.first()
  if first.distance <= 230 { 3 } else if first.distance <= 440 { 4 } else { 5 }
}

pub fn CardHole.over_par(self) -> Int? {
  claim if not @play.is_finished() { result is none }

  (try @play.score()) - (try @par())
}

pub fn Round.count_finished(self) -> Int { @holes.count(hole => hole.play.is_finished()) }

pub fn Round.count_abandoned(self) -> Int { @holes.count(hole => hole.play.ending == :abandoned) }

pub fn Round.count_open(self) -> Int { @holes.count(hole => hole.play.ending == :open) }

// The strokes on the holes that she finished, which leaves out those on any other.
pub fn Round.finished_strokes(self) -> Int { @holes.sum(hole => hole.play.score() else 0) }

// The same holes, against their pars.
pub fn Round.over_par(self) -> Int { @holes.sum(hole => hole.over_par() else 0) }

// A round has a score only if every one of its holes was finished.
pub fn Round.score(self) -> Int? {
  claim (result is none) == any hole in @holes { hole.play.ending != :holed }
  claim if result is some(score) { score == @holes.sum(hole => hole.play.strokes()) }

  if not @holes.all(hole => hole.play.is_finished()) { return none }
  @holes.sum(hole => hole.play.strokes())
}

// The position of the first hole that's still to be logged, looking from `start` and wrapping
// round.
pub fn Round.next_open(self, start: Size) -> Size? {
  for offset in 0..@holes.size {
    position = (start + offset) % @holes.size
    if @holes[position].play.ending == :open { return position }
  }

  none
}

// Oldest first. An id begins with the time at which the round was added, so it settles a tie.
pub fn in_order(take rounds: List<Round>) -> List<Round> {
  claim is_permutation(result, old rounds)

  rounds.sort_by(round => (round.date, round.id[..]))
  rounds
}

// Returns false, rather than drop a hole that she has started to log.
pub fn Round.resize(edit self, length: Length) -> Bool {
  claim if result { @holes.size == length.holes } else { identical(self, old self) }
  claim every position, hole in old @holes {
    if hole.play.is_started() { @holes.get(position) == hole }
  }

  if length.holes >= @holes.size {
    @holes = @holes + List.filled(length.holes - @holes.size, CardHole {})
  } else {
    if @holes[length.holes..].any(hole => hole.play.is_started()) { return false }
    @holes.truncate(length.holes)
  }

  true
}

// A hole's shots, and how it ended. Its score is never stored, so it can't disagree with them.
import json { Json }
import ./shot { Shot }

pub type Ending = open | holed | abandoned

pub type Hole { pub readonly shots: List<Shot> = [], pub readonly ending: Ending = :open }
  // The ball can't be in the cup before it has been hit.
  claim if @ending == :holed { @shots.size > 0 }
  // Nothing finishes a hole that she abandoned, even a method that's added later.
  claim every method {
    if old @ending == :abandoned { @ending != :holed }
  }

pub Hole is Json

pub fn Hole.new() -> Hole { Hole {} }

pub fn Hole.is_finished(self) -> Bool { @ending == :holed }

pub fn Hole.is_started(self) -> Bool {
  claim result == (self != Hole {})

  @ending != :open or not @shots.is_empty()
}

pub fn Hole.is_last_shot_on_green(self) -> Bool { @shots.last()?.surface == :green }

// The strokes that are logged so far, which aren't a score until the ball is holed.
pub fn Hole.strokes(self) -> Int {
  claim result == @shots.size + @shots.sum(shot => shot.penalties)

  var total = 0
  for shot in @shots { total += shot.strokes() }
  total
}

pub fn Hole.score(self) -> Int? {
  claim (result is none) == (@ending != :holed)
  claim if result is some(score) { score == @shots.size + @shots.sum(shot => shot.penalties) }

  if @is_finished() { @strokes() } else { none }
}

// The stroke that she takes without playing it, when her partner says "that's good".
const given_putt = Shot { surface: :green, distance: 2 }

pub type Change =
  | add(Shot)
  | correct(position: Int, shot: Shot)
  | insert(position: Int, shot: Shot)
  | remove(position: Int)
  | hole_out
  | give_putt
  | abandon
  | reopen

// Returns false if the change makes no sense for this hole, as when it's sent twice.
pub fn Hole.apply(edit self, change: Change) -> Bool {
  claim result or identical(self, old self)

  // The only way to finish a hole is to hole out, or be given the putt, while it's open.
  claim if @ending == :holed and old @ending != :holed {
    change is :hole_out | :give_putt and old @ending == :open
  }

  // A given putt costs exactly one stroke, and the shots before it stay as she logged them.
  claim if result and change == :give_putt {
    @score() == old @strokes() + 1 and @shots[..@shots.size - 1] == old @shots
  }

  // An abandoned hole stays abandoned until she asks to reopen it.
  claim if old @ending == :abandoned and change != :reopen { @ending == :abandoned }

  // Every change that makes sense is made, and it leaves the other shots as they were.
  claim result == makes_sense(change, old self)
  claim if result { @shots == shots_after(change, old @shots) }
  claim if result { @ending == ending_after(change, old self) }

  match change {
    :add(shot) if @ending == :open => @shots.push(shot)
    :correct(position, shot) if 0 <= position < @shots.size => @shots[position] = shot
    :insert(position, shot) if 0 <= position < @shots.size => @shots.insert(position, shot)
    :remove(position) if 0 <= position < @shots.size => {
      // Without the shot that went in, nothing says that the one before it did.
      if @ending == :holed and position == @shots.size - 1 { @ending = :open }
      _ = @shots.remove(position)
    }
    :hole_out if @ending == :open and not @shots.is_empty() => @ending = :holed
    :give_putt if @ending == :open and not @shots.is_empty() => {
      @shots.push(given_putt)
      @ending = :holed
    }
    :abandon if @ending == :open => @ending = :abandoned
    :reopen if @ending != :open => @ending = :open
    else => return false
  }

  true
}

spec fn makes_sense(change: Change, hole: Hole) -> Bool {
  match change {
    :add(_) | :abandon => hole.ending == :open
    :hole_out | :give_putt => hole.ending == :open and hole.shots.size > 0
    :reopen => hole.ending != :open
    :correct(position, _) | :insert(position, _) | :remove(position) =>
      0 <= position < hole.shots.size
  }
}

spec fn shots_after(change: Change, shots: [Shot]) -> [Shot] {
  match change {
    :add(shot) => shots + [shot]
    :give_putt => shots + [Shot { surface: :green, distance: 2, penalties: 0 }]
    :correct(at, shot) if 0 <= at < shots.size => shots[..at] + [shot] + shots[at + 1..]
    :insert(at, shot) if 0 <= at < shots.size => shots[..at] + [shot] + shots[at..]
    :remove(at) if 0 <= at < shots.size => shots[..at] + shots[at + 1..]
    else => shots
  }
}

spec fn ending_after(change: Change, hole: Hole) -> Ending {
  match change {
    :hole_out | :give_putt => :holed
    :abandon => :abandoned
    :reopen => :open
    :remove(at) if hole.ending == :holed and at + 1 == hole.shots.size => :open
    else => hole.ending
  }
}

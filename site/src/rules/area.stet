// The parts of the game that can be practiced, and what counts as a miss in each.
import ./situation { Situation }
import ./step { Step }

pub table Area | label: Str   | covers: Str {
  driving      | "Driving"    | "Tee shots on holes over 200 yards"
  long_game    | "Long game"  | "Any other shot from over 150 yards"
  approach     | "Approach"   | "Shots from 51 to 150 yards"
  short_game   | "Short game" | "Chips and pitches from 50 yards or less"
  bunkers      | "Bunkers"    | "Shots from sand at 50 yards or less"
  putting      | "Putting"    | "Every shot on the green"
}

pub fn area_of(situation: Situation) -> Area {
  yards = situation.longest()
  match situation.surface {
    :green => :putting
    :tee if yards > 200 => :driving
    _ if yards > 150 => :long_game
    _ if yards > 50 => :approach
    :sand => :bunkers
    else => :short_game
  }
}

// This puts `is_miss` in words. Any shot that costs a penalty is a miss too.
pub table describe_miss(area: Area) -> Str {
  :driving    => "a drive that finds neither fairway nor green, or doesn't reach a nearer band of distances"
  :long_game  => "a long shot that finds neither fairway nor green, or doesn't reach a nearer band of distances"
  :approach   => "an approach that ends off the green"
  :short_game => "a chip that isn't on the green within 10 feet, or 20 feet from beyond 20 yards"
  :bunkers    => "a bunker shot that doesn't leave a putt of 20 feet or less"
  :putting    => "a putt of 10 feet or less that stays out, or a longer one left over 3 feet away"
}

pub fn is_miss(step: Step) -> Bool {
  if step.penalties > 0 { return true }
  :at(next) = step.to else return false

  is_good = match area_of(step.from) {
    :driving | :long_game =>
      next.surface == :green or (next.surface == :fairway and next.band < step.from.band)
    :approach => next.surface == :green
    :short_game => is_putt_within(next, if step.from.longest() > 20 { 20 } else { 10 })
    :bunkers => is_putt_within(next, 20)
    :putting => step.from.longest() > 10 and is_putt_within(next, 3)
  }

  not is_good
}

fn is_putt_within(situation: Situation, feet: Int) -> Bool {
  situation.surface == :green and situation.longest() <= feet
}

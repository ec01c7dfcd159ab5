// How far to trust the advice.
import ./area { Area }
import ./game { Game }
import ./practice { Percent, best_practice }
import ./round { Round }
import ./step { count_played }

pub const holes_for_confidence = 54

pub type Confidence = too_early | mixed | consistent

// Deals the rounds into two piles in turn, and asks whether each pile alone gives the same advice.
pub fn confidence_in(rounds: [Round], advice: Area, mended: Percent) -> Confidence {
  played = rounds.filter(round => count_played(round) > 0)
  if played.sum(count_played) < holes_for_confidence { return :too_early }

  var piles = [List<Round>(), List<Round>()]
  for position, round in played { piles[position % 2].push(round) }
  if piles.all(pile => best_practice(Game(pile), mended) == advice) { :consistent } else { :mixed }
}

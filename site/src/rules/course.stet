// What earlier rounds say about a course, which saves her from typing it again.
import unicode
import ./round { Round }
import ./shot { Distance }

// Her other rounds at this one's course, newest first, from rounds that are oldest first.
fn other_visits(round: Round, rounds: [Round]) -> List<Round> {
  name = unicode.name_key(round.course)
  rounds.filter(it => it.id != round.id and unicode.name_key(it.course) == name).reversed()
}

pub fn copy_pars(edit round: Round, rounds: [Round]) {
  visits = other_visits(round, rounds)
  for position in 0..round.holes.size {
    pars = visits.filter_map(visit => (try visit.holes.get(position)).chosen_par)
    round.holes[position].chosen_par = pars.first()
  }
}

// How long a hole was when she last teed off on it.
pub fn known_length(round: Round, position: Size, rounds: [Round]) -> Distance? {
  for visit in other_visits(round, rounds) {
    if visit.holes.get(position)?.play.shots.first() is some(shot) and shot.surface == :tee {
      return shot.distance
    }
  }

  none
}

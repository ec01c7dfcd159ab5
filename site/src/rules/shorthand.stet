// Reads what she types to log shots: one distance, or a whole hole such as "380t 140r+1 12g in".
import ./hole { Change, Hole }
import ./shot { Distance, Penalties, Shot, Surface }

pub type Mistake = empty | bad_word(Text) | bad_distance | out_of_order

// Where the next shot probably starts, which is used when she types no letter.
pub fn likely_surface(hole: Hole) -> Surface {
  last = hole.shots.last() else return :tee
  if last.surface == :green or (last.distance <= 150 and last.penalties == 0) {
    :green
  } else {
    :fairway
  }
}

// Logs all of the line or none of it. `first_surface` is for a first shot that has no letter.
pub fn log_line(edit hole: Hole, line: Str, first_surface: Surface) {
  claim if fails { identical(hole, old hole) }

  words = line.lower_ascii().replace(",", " ")
  if words.is_blank() { fail Mistake.empty }

  var draft = hole, surface = first_surface
  for word in words.words() {
    if not draft.apply(read_word(word, surface)) { fail Mistake.out_of_order }
    surface = likely_surface(draft)
  }

  hole = draft
}

fn read_word(word: Str, usual: Surface) -> Change {
  match word {
    "in" => :hole_out
    "x" => :abandon
    else => :add(read_shot(word, usual))
  }
}

fn read_shot(word: Str, usual: Surface) -> Shot {
  (place, extra) = word.cut('+')
  penalties = read_penalties(extra else "0") else fail Mistake.bad_word(word)
  (digits, surface) = split_letter(place) else (place, usual)
  number = digits.parse_digits(10) else fail Mistake.bad_word(word)
  Shot { surface, distance: Distance.of(number) else fail Mistake.bad_distance, penalties }
}

fn read_penalties(digits: Str) -> Penalties? { Penalties.of(try digits.parse_digits(10)) }

fn split_letter(place: Str) -> (Str, Surface)? {
  for surface in Surface.all {
    if place.strip_suffix(letter(surface)) is some(digits) { return (digits, surface) }
  }

  none
}

// The tee has the t, so the trees take a w, for woods.
pub table letter(surface: Surface) -> Str {
  :tee     => "t"
  :fairway => "f"
  :rough   => "r"
  :sand    => "s"
  :trees   => "w"
  :green   => "g"
}

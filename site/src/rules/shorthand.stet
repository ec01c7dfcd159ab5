// Reads what she types to log shots: one distance, or a whole hole such as "380t 140r+1 12g in".
import ./hole { Change, Ending, Hole }
import ./shot { Distance, Penalties, Shot, Surface }

pub type Mistake = empty | bad_word(Text) | bad_distance | comma_in_number | out_of_order

// How a line's last word, or a button, leaves the hole.
pub type Closing = open | holed | given | abandoned

// Where the next shot probably starts, which is used when she types no letter.
pub fn likely_surface(hole: Hole) -> Surface {
  last = hole.shots.last() else return :tee
  if last.surface == :green or (last.distance <= 150 and last.penalties == 0) {
    :green
  } else {
    :fairway
  }
}

// Logs all of the line or none of it. `first_surface` is for a first shot that has no letter.
// `button` is the ending that she asked for by pressing one, which comes after the line.
pub fn log_line(edit hole: Hole, line: Str, first_surface: Surface, button: Closing = :open) {
  spec typed = line.lower_ascii().replace(",", " ").word_list()
  spec before = old hole
  spec closing = if button == :open { closing_of(typed) } else { button }

  claim if fails { identical(hole, old hole) }
  claim succeeds == (is_good_line(typed, button, before) and not splits_a_number(line))
  claim if succeeds { has_shots_of(typed, first_surface, closing, before, hole) }
  claim if succeeds { hole.ending == ending_of(closing) }

  // Picking up never finishes a hole, whatever else she has typed.
  claim if before.ending != :holed and (button == :abandoned or typed.has("x")) {
    hole.ending != :holed
  }

  if has_comma_between_digits(line) { fail Mistake.comma_in_number }

  text = line.lower_ascii().replace(",", " ")
  words = text.words().list()
  if words.is_empty() and button == :open { fail Mistake.empty }

  var draft = hole, surface = first_surface
  for position, word in words {
    // The words so far are well formed, and the draft holds just what they say.
    invariant is_good_start(typed[..position], before)
    invariant has_shots_of(
      typed[..position],
      first_surface,
      closing_of(typed[..position]),
      before,
      draft,
    )
    invariant draft.ending
      == if position == 0 { before.ending } else { ending_of(closing_of(typed[..position])) }
    invariant if position == 0 { surface == first_surface }

    if not draft.apply(read_word(word, surface)) { fail Mistake.out_of_order }
    surface = likely_surface(draft)
  }

  if button == :holed and not draft.apply(:hole_out) { fail Mistake.out_of_order }
  if button == :given and not draft.apply(:give_putt) { fail Mistake.out_of_order }
  if button == :abandoned and not draft.apply(:abandon) { fail Mistake.out_of_order }
  hole = draft
}

fn has_comma_between_digits(line: Str) -> Bool {
  for at in 1..line.size - 1 {
    if line[at] == ',' and line[at - 1].is_digit() and line[at + 1].is_digit() { return true }
  }

  false
}

fn read_word(word: Str, usual: Surface) -> Change {
  match word {
    "in" => :hole_out
    "given" => :give_putt
    "x" => :abandon
    else => :add(read_shot(word, usual))
  }
}

fn read_shot(word: Str, usual: Surface) -> Shot {
  claim succeeds == is_shot(word)
  claim if succeeds { spells(word, usual, result) }

  (place, extra) = word.cut('+')
  penalties = read_penalties(extra else "0") else fail Mistake.bad_word(word)
  (digits, surface) = split_letter(place) else (place, usual)
  number = digits.parse_digits(10) else fail Mistake.bad_word(word)
  Shot { surface, distance: Distance.of(number) else fail Mistake.bad_distance, penalties }
}

fn read_penalties(digits: Str) -> Penalties? { Penalties.of(try digits.parse_digits(10)) }

fn split_letter(place: Str) -> (Str, Surface)? {
  for surface in Surface.all {
    if place.strip_suffix(letter(surface)) is some(digits) { return (digits, surface) }
  }

  none
}

// The tee has the t, so the trees take a w, for woods.
pub table letter(surface: Surface) -> Str {
  :tee     => "t"
  :fairway => "f"
  :rough   => "r"
  :sand    => "s"
  :trees   => "w"
  :green   => "g"
}

// What the shorthand means. This is for the claims, and shares nothing with the code above.

spec fn is_good_line(words: [[u8]], button: Closing, hole: Hole) -> Bool {
  hole.ending == :open and is_good_start(words, hole) and match button {
    :open => words.size > 0
    :holed | :given => closing_of(words) == :open and hole.shots.size + words.size > 0
    :abandoned => closing_of(words) == :open
  }
}

// "2,5" may be one number or two, so there's no telling how many shots she meant.
spec fn splits_a_number(line: [u8]) -> Bool {
  any at in 1..line.size - 1 {
    line[at] == ',' and '0' <= line[at - 1] <= '9' and '0' <= line[at + 1] <= '9'
  }
}

// Only the last word can end the hole, and the ball can't go in, or be given, before it's hit.
spec fn is_good_start(words: [[u8]], hole: Hole) -> Bool {
  (words.size == 0 or hole.ending == :open) and every position, word in words {
    is_shot(word)
      or (position == words.size - 1
        and (word == "x" or ((word == "in" or word == "given") and hole.shots.size + position > 0)))
  }
}

spec fn closing_of(words: [[u8]]) -> Closing {
  last = words.last() else return :open
  if last == "in" {
    :holed
  } else if last == "given" {
    :given
  } else if last == "x" {
    :abandoned
  } else {
    :open
  }
}

spec fn ending_of(closing: Closing) -> Ending {
  match closing {
    :open => :open
    :holed | :given => :holed
    :abandoned => :abandoned
  }
}

// The earlier shots are still there, and are followed by one for each word that isn't the ending,
// and then by the putt if it was given.
spec fn has_shots_of(
  words: [[u8]],
  first_surface: Surface,
  closing: Closing,
  before: Hole,
  after: Hole,
) -> Bool {
  count = if closing_of(words) == :open { words.size } else { words.size - 1 }
  after.shots.size == before.shots.size + count + (if closing == :given { 1 } else { 0 })
    and (closing != :given
      or after.shots.last() == Shot { surface: :green, distance: 2, penalties: 0 })
    and after.shots[..before.shots.size] == before.shots
    and every position in 0..count {
      shot = after.shots[before.shots.size + position]
      spells(words[position], if position == 0 { first_surface } else { shot.surface }, shot)
    }
}

spec fn is_shot(word: [u8]) -> Bool {
  1 <= (distance_in(word) else 0) <= 999 and 0 <= (penalties_in(word) else -1) <= 4
}

spec fn spells(word: [u8], usual: Surface, shot: Shot) -> Bool {
  distance_in(word) == Int(shot.distance)
    and penalties_in(word) == Int(shot.penalties)
    and (surface_in(word.cut('+').0) else usual) == shot.surface
}

spec fn distance_in(word: [u8]) -> Int? {
  place = word.cut('+').0
  place[..place.size - if surface_in(place) is none { 0 } else { 1 }].parse_digits(10)
}

spec fn penalties_in(word: [u8]) -> Int? {
  if word.cut('+').1 is some(digits) { digits.parse_digits(10) } else { 0 }
}

spec fn surface_in(place: [u8]) -> Surface? {
  match try place.last() {
    't' => :tee
    'f' => :fairway
    'r' => :rough
    's' => :sand
    'w' => :trees
    'g' => :green
    else => none
  }
}

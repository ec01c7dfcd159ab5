import ./helpers { AnyHole, hole_of, round_of }

const bogey = "380t 140r+1 12g 2g in"

test "a finished round's score is the sum of its holes" {
  round = round_of(List.filled(8, bogey[..]) + ["150t 4g in"])
  expect (round.score(), round.over_par()) == (some(42), 7)
}

test "one abandoned hole leaves the round without a score" {
  round = round_of(List.filled(8, bogey[..]) + ["150t 20s 20s x"])
  expect round.score() is none
  expect (round.count_finished(), round.count_abandoned(), round.count_open()) == (8, 1, 0)
  expect (round.finished_strokes(), round.over_par()) == (40, 8)
}

test "par goes by the hole's length until it's chosen" {
  pars = ["230", "231", "440", "441"].map(line => CardHole { play: hole_of(line) }.par() else 0)
  expect pars == [3, 4, 4, 5]
  expect CardHole { play: hole_of("420"), chosen_par: 5 }.par() == 5
  expect CardHole {}.par() is none
}

test "the next open hole skips those that have ended, and wraps round" {
  round = round_of(["380"] + List.filled(6, bogey[..]) + ["x", bogey])
  expect round.next_open(3) == 0
  expect round_of(["380", bogey, "x"]).next_open(1) == 3
  expect round_of(List.filled(9, bogey[..])).next_open(0) is none
}

test "the last putt is given on each open hole that's on the green, however far out, and only once" {
  others = ["140t 15g in", "140t 30r", "140t 15g 10r", "140t 15g x", "140t 15g+1 x", "x"]
  var round = round_of(["140t 999g"] + others + ["1g+1"])
  given = round_of(["140t 999g 2g in"] + others + ["1g+1 2g in"])
  expect round.give_last_putts(none) == LastPutts { finished: [0, 7], is_any_picked_up: true }
    and round == given
  expect round.give_last_putts(none) == LastPutts { is_any_picked_up: true } and round == given
}

test "the hole that she's typing on is named only if it would have been given its putt" {
  (line, held_open) = each(("140t 15g", some(1)), ("140t 30r", none), ("140t 15g in", none))
  var round = round_of(["140t 30r x", line])
  expect round.give_last_putts(1) == LastPutts { held_open }
  expect round == round_of(["140t 30r x", line])
}

test "giving the last putts is the same as typing 2g in on those holes" (
  holes: [(AnyHole, Bool); 9],
  typing_on: Size?,
) {
  var typed = List<Text>(), in_full = List<Text>(), positions = List<Size>()
  for position, (hole, is_open) in holes {
    line = if is_open { hole.line().cut_last(' ').0 } else { hole.line() }
    is_given = is_open and position != typing_on and hole.shots[hole.size - 1].0 is :lag | :tap_in
    typed.push(line)
    in_full.push(if is_given { "{line} 2g in" } else { line })
    if is_given { positions.push(position) }
  }

  var round = round_of(typed.map(line => line[..]))
  expect round.give_last_putts(typing_on).finished == positions
  expect round == round_of(in_full.map(line => line[..]))
}

test "rounds are ordered by their dates, and not by when they were entered" {
  rounds = in_order([round_of([], day: 20), round_of([], day: 3), round_of([], day: 11)])
  expect rounds.map(round => round.date.day) == [3, 11, 20]
}

test "a round is cut to nine holes unless a later one has a shot, or was picked up" {
  nine = List.filled(9, bogey[..])
  var round = round_of(nine)
  expect round.resize(:eighteen) and round.count_open() == 9
  expect round.resize(:nine) and round == round_of(nine)

  var longer = round_of(nine + [each("380t", "x")])
  expect not longer.resize(:nine) and longer.holes.size == 18
}

test "two rounds on one day are in the order that they were added" {
  rounds =
    in_order([Round { ..round_of([]), id: "1700-9" }, Round { ..round_of([]), id: "1600-9" }])
  expect rounds.map(round => round.id).join(" ") == "1600-9 1700-9"
}

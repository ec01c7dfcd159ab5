import ./helpers { round_of }

test "a hole's length comes from the latest other round there that has its tee shot" {
  today = Round { ..round_of(["999t"], day: 9), course: "HEATH" }
  elsewhere = Round { ..round_of(["100t", "100t", "100t"], day: 8), course: "Moor" }
  rounds = [round_of(["380t", "140t"], day: 1), round_of(["372t", "90f"], day: 2), elsewhere, today]
  expect [0, 1, 2, 12].map(position => known_length(today, position, rounds) else 0)
    == [372, 140, 0, 0]
}

test "a hole's length is its first shot's" {
  expect known_length(round_of([], day: 2), 0, [round_of(["380t+1 360t 9g in"])]) == 380
}

test "each par is the one that she chose there most recently" {
  var first = round_of([], day: 1), second = round_of([], day: 2), today = round_of([], day: 3)
  first.holes[0].chosen_par = 4
  first.holes[1].chosen_par = 3
  second.holes[0].chosen_par = 5
  copy_pars(edit today, [first, second])
  expect today.holes[..3].map(hole => hole.chosen_par else 0) == [5, 3, 0]
}

import ./helpers { round_of }

test "a hole's length comes from the latest other round there that has its tee shot" {
  today = Round { ..round_of(["999t"], day: 9), course: "HEATH" }
  elsewhere = Round { ..round_of(["100t", "100t", "100t"], day: 8), course: "Moor" }
  rounds = [round_of(["380t", "140t"], day: 1), round_of(["372t", "90f"], day: 2), elsewhere, today]
  expect [0, 1, 2, 12].map(position => known_length(today, position, rounds) else 0)
    == [372, 140, 0, 0]
}

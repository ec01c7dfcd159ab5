import ./helpers { AnyHole, round_of, rounds_of }

test "any diary reads back from its backup" (holes: List<AnyHole>) {
  expect read(write(rounds_of(holes))) == rounds_of(holes)
}

test "a file that breaks a rule is refused" {
  text = write([round_of(["140t in"])])
  (old_part, new_part) = each(
    ("140", "0"),
    ("tee", "lake"),
    ("2026-03-01", "2026-02-30"),
    ("open", "holed"),
    ("golf_rounds", "rounds"),
  )
  expect read(text.replace(old_part, new_part)) is none
}

test "a round that's already there, or is in the file twice, isn't added again" {
  (first, second) = (round_of([], day: 1), round_of([], day: 2))
  expect missing_rounds([first, second, second], [round_of(["140t in"], day: 1)]) == [second]
}

import ./helpers { AnyHole, diary_of, plan_from, round_of }

test "any diary reads back from its backup" (holes: List<AnyHole>, plans: List<Plan>) {
  rounds = diary_of(holes.map(it => it.logged()))
  expect read(write(rounds, plans)) == Backup { golf_rounds: rounds, practice_plans: plans }
}

test "a file that breaks a rule is refused" {
  text = write([round_of(["140t in"])], [plan_from(4, last_day: 5)])
  (old_part, new_part) = each(
    ("140", "0"),
    ("tee", "lake"),
    ("2026-03-01", "2026-02-30"),
    ("open", "holed"),
    ("golf_rounds", "rounds"),
    ("2026-06-05", "2026-06-03"),
    ("putting", "luck"),
    (`"mended":20`, `"mended":101`),
  )
  expect read(text.replace(old_part, new_part)) is none
}

test "a round that's already there, or is in the file twice, isn't added again" {
  (first, second) = (round_of([], day: 1), round_of([], day: 2))
  expect missing([first, second, second], [round_of(["140t in"], day: 1)], round => round.id)
    == [second]
}

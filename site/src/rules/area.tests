import ./helpers { hole_of, place }
import ./step { steps_of }

fn areas(line: Str) -> List<Area> { line.words().list().map(word => area_of(place(word))) }

fn begins_with_miss(line: Str) -> Bool { is_miss(steps_of(hole_of(line))[0]) }

test "each part of the game begins and ends where its description says" {
  expect areas("201t 999t") == [:driving, :driving]
  expect areas("200t 151t 151s 400f") == List.filled(4, Area.long_game)
  expect areas("150t 150f 51s 51w") == List.filled(4, Area.approach)
  expect areas("50f 50r 1w") == List.filled(3, Area.short_game)
  expect areas("50s 1g 200g") == [:bunkers, :putting, :putting]
}

test "these shots are good ones" {
  line = each(
    "380t 160f",
    "250t 30g",
    "220f 40f",
    "120r 60g",
    "20r 10g",
    "21r 20g",
    "15s 20g",
    "11g 3g",
    "2g in",
    "90f in",
  )
  expect not begins_with_miss(line)
}

test "these shots are misses" {
  line = each(
    "380t 160r",
    "380t 340f",
    "380t+1 160f",
    "220f 40s",
    "120r 5f",
    "20r 11g",
    "21r 21g",
    "30r 3f",
    "15s 21g",
    "11g 4g",
    "10g 1g",
  )
  expect begins_with_miss(line)
}

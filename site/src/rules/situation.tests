test "each situation is listed at its index" {
  expect all_situations.size == situation_count
  for index, situation in all_situations { expect situation.index() == index }
}

test "every distance on every surface is inside its situation's band" {
  for surface in Surface.all {
    for distance in 1..=999 {
      situation = situation_of(Shot { surface, distance })
      expect situation.surface == surface
      expect situation.shortest() <= distance <= situation.longest()
    }
  }
}

expect situation_of(Shot { surface: :sand, distance: 20 }).label() == "Sand, 1–20 yd"
expect situation_of(Shot { surface: :green, distance: 20 }).label() == "Green, 11–20 ft"
expect situation_of(Shot { surface: :green, distance: 41 }).label() == "Green, 41+ ft"

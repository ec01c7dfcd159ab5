import ./helpers { green_hit, green_missed, round_of, three_putted }

test "advice is consistent only if there are enough holes, and both piles of rounds give it" {
  wild = round_of(List.filled(8, green_missed[..]) + [green_hit])
  shaky = round_of(List.filled(2, three_putted[..]) + List.filled(7, green_hit[..]))
  expect confidence_in(List.filled(5, wild), :approach, 20) == :too_early
  expect confidence_in(List.filled(6, wild), :approach, 20) == :consistent
  expect confidence_in([wild, shaky, wild, shaky, wild, shaky], :approach, 20) == :mixed
}

test "a blank round isn't dealt to a pile, and a round of one hole counts toward the 54" {
  wild = round_of(List.filled(8, green_missed[..]) + [green_hit])
  spaced = List.filled(6, wild).flat_map(round => [round, round_of([])])
  expect confidence_in(spaced, :approach, 20) == :consistent

  short = [round_of(List.filled(8, green_missed[..])), round_of([green_hit])]
  expect confidence_in(List.filled(5, wild) + short, :approach, 20) == :consistent
}

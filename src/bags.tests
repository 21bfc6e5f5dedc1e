test "a bag has to weigh something" {
  expect Bag.of(Kg(0)) is none and Bag.of(Kg(0.001)) is not none
}

test "only an exact number of bags is counted" {
  expect count_bags(500, 12.5) == 40
  expect count_bags(0, 12.5) == 0
  expect count_bags(0.3, 0.1) == 3
  expect count_bags(max_weight, 0.001) == 1_000_000_000_000_000
  expect count_bags(each(499.999, 500.001, 12.499), 12.5) is none
}

test "a weight rounds down to the bags that it fills" {
  expect round_down(each(480, 480.001, 519.999), 40) == 480
  expect round_down(39.999, 40) == 0
}

test "a weight rounds up to the bags that hold it, and to at least one" {
  expect round_up(each(100.001, 125), 25) == 125
  expect round_up(each(0, 0.001, 25), 25) == 25
  expect round_up(max_weight, 700_000_000_000) == 1_400_000_000_000
}

test "without a bag, nothing is rounded" (kg: Weight) {
  expect round_down(kg, none) == kg and round_up(kg, none) == kg
}

test "a least size for a fixed side is ignored" {
  expect Sizing.width(120).length_to_reach(200, 60) == 60
  expect Sizing.height(60).length_to_reach(140, 100) == 140
}

test "a shorter side reaches its least size by being rounded up" {
  expect Sizing.proportions(3, 2).length_to_reach(100, 80) == 119
  expect Sizing.proportions(2, 3).length_to_reach(80, 100) == 119
  expect Sizing.proportions(3, 2).length_to_reach(121, 80) == 121
}

test "a least size is out of reach if the other side would pass a million" {
  expect Sizing.proportions(1, 2).length_to_reach(500_000, 1) == 999_999
  expect Sizing.proportions(1, 2).length_to_reach(500_001, 1) is none
  expect Sizing.proportions(1_000_000, 1).length_to_reach(1, 2) is none
  expect Sizing.proportions(7, 7).length_to_reach(1_000_000, 1_000_000) == 1_000_000
}

test "every shape reaches a least size of 1" (sizing: Sizing) {
  expect sizing.length_to_reach(1, 1) == 1
}

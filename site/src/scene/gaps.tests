const bench = Band { top: 400, bottom: 500 }

test "a message goes in the lowest gap that it fits" {
  expect lowest_gap(60, 568, []) == 508
  expect lowest_gap(68, 568, [bench]) == 500
  expect lowest_gap(69, 568, [bench]) == 331
  expect lowest_gap(69, 568, [Band { top: 300, bottom: 332 }, bench]) == 231
}

test "a message that fits nowhere has no gap" {
  expect lowest_gap(401, 568, [bench]) is none
  expect lowest_gap(569, 568, []) is none
}

test "a box's neighbors are the nearest different readings, past any bad ones" {
  readings: Readings = [1, none, 3, 3, none, 3, 2]
  expect around(readings, each(2, 3, 5)) == Neighbors { before: 1, own: 3, after: 2 }
  expect around(readings, 0) == Neighbors { before: none, own: 1, after: 3 }
  expect around(readings, 6) == Neighbors { before: 3, own: 2, after: none }
}

test "a box is just at its reading, unless the readings run backward there" {
  readings: Readings = [1, 2, 4, 3]
  expect around(readings, 1).stretch() == Stretch { low: 2, high: 2 }
  expect around(readings, 2).stretch() == Stretch { low: 2, high: 4 }
  expect around(readings, 3).stretch() == Stretch { low: 3, high: miles.highest_reading }
}

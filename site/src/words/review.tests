test "each opinion has its own stretch of sleep" {
  for (expected, from, to) in [
    (Opinion.sleepless, 0, 0),
    (:sneeze, 1, 179),
    (:half_a_night, 180, 299),
    (:slept_worse, 300, 419),
    (:not_bad, 420, 494),
    (:persimmon, 495, 600),
  ] {
    expect opinion(from) == expected and opinion(to) == expected
  }
}

test "the map names its hottest and coolest places" {
  expect landmarks([30, 95, 20, 50]) == [
    Landmark { name: "Mount Cinder", along: 1, degrees: 95 },
    Landmark { name: "Cape Goosebump", along: 2, degrees: 20 },
  ]
  expect landmarks([30, 40]).size == 1
}

test "a place's name changes where her feelings do, and once more at 90°" {
  for (name, from, to) in [
    ("The Frozen Wastes", 0, 14),
    ("Cape Goosebump", 15, 27),
    ("The Pleasant Plains", 28, 46),
    ("Dumpling Bay", 47, 57),
    ("The Toasted Hills", 58, 89),
    ("Mount Cinder", 90, 999),
  ] {
    expect name_for(from) == name and name_for(to) == name
  }
}

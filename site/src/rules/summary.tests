import ./harvest { harvest_of }
import ./sketch { street_of }

test "a row of four homes adds up as it does by hand" {
  // Five zucchini leave the gardener, and the grump adds two. The family eats three and passes on
  // four, with two cucumbers, and gets three tomatoes back.
  trips = harvest_of(street_of("G|U|F|P\n=======\n.|.|.|."))
  expect tally(trips) == Tally { eaten: 8, preserved: 6, composted: 0 }
  paths = friendly_paths(trips)
  expect paths.size == 3 and paths[(0, 1)] == 5 and paths[(1, 2)] == 7 and paths[(2, 3)] == 9
  expect most_regifted(trips)?.stops == [0, 1, 2, 3]
}

test "gifts that are composted wear no path, but can be the most regifted" {
  trips = harvest_of(street_of("U|U\n===\n.|."))
  expect tally(trips) == Tally { composted: 4 }
  expect friendly_paths(trips).size == 0
  expect most_regifted(trips)?.stops == [0, 1]
}

test "a zucchini wins a tie against a tomato that was picked first" {
  expect most_regifted(harvest_of(street_of("P|G\n===\n.|.")))?.stops == [1, 0]
}

test "the first picked wins a tie between zucchini, or between other crops" {
  expect most_regifted(harvest_of(street_of("U|U\n===\nU|U")))?.stops == [0, 1]
  expect most_regifted(harvest_of(street_of("S|P\n===\n.|.")))?.bed.crop == :pumpkin
  expect most_regifted(harvest_of(street_of("P|S\n===\n.|.")))?.bed.crop == :tomato
}

test "nothing is the most regifted if nothing was given" {
  expect most_regifted(harvest_of(street_of("G#P\n===\n.|."))) is none
}

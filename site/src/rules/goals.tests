import ./harvest { harvest_of }
import ./sketch { street_of }

test "each goal is met at its figure, and missed just past it" {
  // The pickler jars four of the seven spare zucchini. Of her three tomatoes, the gardener eats
  // one.
  trips = harvest_of(street_of("G|U|P\n=====\n.|.|."))
  expect each(Goal.compost(5), Goal.jars(4), Goal.paths(2), Goal.prize(2)).is_met(trips)
  expect not each(Goal.compost(4), Goal.jars(5), Goal.paths(3), Goal.prize(3)).is_met(trips)
}

test "neither a composted zucchini nor a tomato wins the prize" {
  expect Goal.prize(1).measure(harvest_of(street_of("U|U|U\n=====\nB|S|."))) == 0
}

test "each goal is worded with its own figure" {
  expect Goal.compost(0).wording() == "Compost nothing at all"
  expect Goal.compost(2).wording() == "Compost 2 or fewer"
  expect Goal.jars(9).wording() == "Preserve 9 or more"
  expect Goal.paths(10).wording() == "Wear 10 friendly paths"
  expect Goal.prize(3).wording() == "Find a kitchen for a zucchini that has changed hands 3 times"
}

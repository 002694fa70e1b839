import ./harvest { harvest_of }
import ./sketch { street_of }

test "each goal is met at its figure, and missed just past it" {
  // The pickler jars four of the seven spare zucchini. Of her three tomatoes, the gardener eats
  // one.
  trips = harvest_of(street_of("G|U|P\n=====\n.|.|."))
  expect each(Goal.compost(5), Goal.jars(4), Goal.paths(2), Goal.prize(2)).is_met(trips)
  expect not each(Goal.compost(4), Goal.jars(5), Goal.paths(3), Goal.prize(3)).is_met(trips)
}

test "neither a composted zucchini nor a tomato wins the prize" {
  expect Goal.prize(1).measure(harvest_of(street_of("U|U|U\n=====\nB|S|."))) == 0
}

import ./sample_streets { random_street }
import ./sketch { street_of }

test "the nearest home tends a plot, and the lower number wins a tie" {
  expect tender_of(street_of("G|z|P|.\n=======\n.|.|.|."), 1) == 0
  expect tender_of(street_of("G#z|P|.\n=======\n.|.|.|."), 1) == 2
  expect tender_of(street_of("G+.+z|P\n=======\n.|.|.|."), 2) == 3
}

test "the beds take turns, and a plot that's out of reach yields nothing" {
  order = ripening_order(beds_of(street_of("U|t\n===\nz|.")))
  expect order.map(bed => bed.lot) == [0, 1, 0, 1, 1, 1]
  expect order.all(bed => bed.grower == 0)
}

test "each bed ripens its whole yield, and no more" (seed: u32) {
  beds = beds_of(random_street(seed))
  order = ripening_order(beds)
  expect beds.all(bed => order.count(it => it == bed) == bed.yield)
  expect order.size == beds.sum(bed => bed.yield)
}

// Streets for tests that try many of them.
import random
import ./households { Crop, Household }
import ./street { Grid, Lot, Street }

// A street of any size, which may be crowded or sparse, with few gates or many.
pub fn random_street(seed: u32) -> Street {
  var rng = random.new(seed)
  rows = 2 + rng.below(3)
  grid = Grid { columns: 2 + rng.below(5), rows, lane_row: 1 + rng.below(rows - 1) }
  (crowding, openness) = (2 + rng.below(8), 1 + rng.below(6))
  var street = Street(grid)
  for lot in 0..grid.size() {
    others: List<Lot> = [
      :lawn,
      :lawn,
      :plot(:zucchini),
      :plot(Crop.all[rng.below(4)]),
      :tree,
      :pond,
    ]
    house = Lot.house(Household.all[rng.below(Household.all.size)])
    street.set_lot(
      lot,
      if rng.below(10) < crowding { house } else { others[rng.below(others.size)] },
    )
  }

  for edge in grid.edges() {
    roll = rng.below(10)
    if roll < openness { street.add_gate(edge) }
    if roll == 9 and not grid.crosses_lane(edge) { street.add_hedge(edge) }
  }

  street
}

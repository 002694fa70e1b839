// Saved streets and links have to give the same harvest tomorrow, so the figures that README.md
// lists are fixed. Don't rewrite one here to make a test pass.
import ./beds { plot_yield }

// Its crop, its yield, whether it preserves, and its appetites for zucchini, tomatoes, cucumbers
// and pumpkins.
table fixed_figures(household: Household) -> (Crop, Int, Bool, List<Int>) {
  :gardener    => (:zucchini, 6, false, [1, 1, 0, 0])
  :family      => (:cucumber, 3, false, [3, 3, 1, 1])
  :pickler     => (:tomato, 3, true, [4, 0, 3, 0])
  :baker       => (:tomato, 2, false, [3, 0, 0, 3])
  :sauce_maker => (:pumpkin, 2, true, [1, 5, 0, 0])
  :goat_keeper => (:pumpkin, 3, false, [2, 2, 2, 2])
  :grump       => (:zucchini, 2, false, [0, 0, 0, 0])
}

test "every household grows, wants and keeps what it always has" {
  household = Household.all[each(0..Household.all.size)]
  crops: List<Crop> = [:zucchini, :tomato, :cucumber, :pumpkin]
  appetites = crops.map(crop => appetite(household, crop))
  expect (household.grows, household.yield, household.preserves, appetites)
    == fixed_figures(household)
}

test "a plot yields what it always has" { expect plot_yield == 4 }

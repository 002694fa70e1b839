// What a street grows. Each home has a bed of its own, and each plot is one more.
import ./households { Crop }
import ./neighbors { routes_from }
import ./street { Street }

pub const plot_yield = 4

// `grower` is the home that picks it.
pub data Bed { lot: Int, grower: Int, crop: Crop, yield: Int }

// A plot is tended by the nearest home that can reach it, and a tie goes to the lower number.
pub fn tender_of(street: Street, plot: Int) -> Int? {
  routes = routes_from(street, plot)
  street.homes().filter(home => routes.has(home)).min_by(home => (routes[home].size, home))
}

// A plot that nobody can reach yields nothing, and is left out.
pub fn beds_of(street: Street) -> List<Bed> {
  var beds = List<Bed>()
  for lot, content in street.lots {
    if content is :house(household) {
      beds.push(Bed { lot, grower: lot, crop: household.grows, yield: household.yield })
    }

    if content is :plot(crop) and tender_of(street, lot) is some(grower) {
      beds.push(Bed { lot, grower, crop, yield: plot_yield })
    }
  }

  beds
}

// The bed of each vegetable, in the order that they ripen. The beds take turns, one vegetable at a
// time, so that the end of the street doesn't find every kitchen full.
pub fn ripening_order(beds: [Bed]) -> List<Bed> {
  var order = List<Bed>()
  for round in 0..(beds.map(bed => bed.yield).max() else 0) {
    order.append(beds.filter(bed => bed.yield > round))
  }

  order
}

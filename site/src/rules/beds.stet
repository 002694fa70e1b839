// What a street grows. Each home has a bed of its own, and each plot is one more.
import ./households { Crop }
import ./neighbors { Route, routes_from }
import ./rights_of_way { can_reach, leads }
import ./street { Street }

pub const plot_yield = 4

// `grower` is the home that picks it.
pub data Bed { lot: Int, grower: Int, crop: Crop, yield: Int }

// A plot is tended by the nearest home that can reach it, and a tie goes to the lower number.
pub fn tender_of(street: Street, plot: Int) -> Int? {
  claim match result {
    some(home) => is_nearest(street, plot, home)
    none => every home: Int { not (street.is_home(home) and can_reach(street, plot, home)) }
  }

  routes = routes_from(street, plot)
  within_reach = street.homes().filter(home => routes.has(home))
  nearest = try within_reach.min_by(home => (routes[home].size, home))
  prove every home: Int {
    within_reach.has(home) == (street.is_home(home) and routes.has(home))
  }

  prove is_best_route(street, plot, nearest, routes[nearest])
  nearest
}

pub spec fn is_nearest(street: Street, plot: Int, home: Int) -> Bool {
  street.is_home(home) and any route: Route { is_best_route(street, plot, home, route) }
}

// This route to a home beats every route from the plot to another.
pub spec fn is_best_route(street: Street, plot: Int, home: Int, route: Route) -> Bool {
  leads(street, route, plot, home) and every rival: Int {
    every other: Route {
      if rival != plot and street.is_home(rival) and leads(street, other, plot, rival) {
        route.size < other.size or (route.size == other.size and home <= rival)
      }
    }
  }
}

pub spec fn grows_on(street: Street, bed: Bed) -> Bool {
  match street.lots.get(bed.lot) {
    some(:house(household)) =>
      bed.grower == bed.lot and bed.crop == household.grows and bed.yield == household.yield
    some(:plot(crop)) =>
      is_nearest(street, bed.lot, bed.grower) and bed.crop == crop and bed.yield == plot_yield
    else => false
  }
}

// A plot that nobody can reach yields nothing, and is left out.
pub fn beds_of(street: Street) -> List<Bed> {
  claim every bed: Bed { result.has(bed) == grows_on(street, bed) }
  claim is_in_street_order(result)

  var beds = List<Bed>()
  for lot, content in street.lots {
    invariant every bed: Bed { beds.has(bed) == (bed.lot < lot and grows_on(street, bed)) }

    if content is :house(household) {
      beds.push(Bed { lot, grower: lot, crop: household.grows, yield: household.yield })
    }

    if content is :plot(crop) and tender_of(street, lot) is some(grower) {
      beds.push(Bed { lot, grower, crop, yield: plot_yield })
    }
  }

  beds
}

pub spec fn is_in_street_order(beds: [Bed]) -> Bool {
  every later in 0..beds.size {
    every sooner in 0..later { beds[sooner].lot < beds[later].lot }
  }
}

// The bed of each vegetable, in the order that they ripen. The beds take turns, one vegetable at a
// time, so that the end of the street doesn't find every kitchen full.
pub fn ripening_order(beds: [Bed]) -> List<Bed> {
  proved require is_in_street_order(beds)
  claim every bed: Bed {
    pickings(result, bed) == if beds.has(bed) { max(bed.yield, 0) } else { 0 }
  }

  claim takes_turns(result)

  var order = List<Bed>()
  for round in 0..(beds.map(bed => bed.yield).max() else 0) {
    invariant every bed: Bed {
      pickings(order, bed) == if beds.has(bed) { bed.yield.clamp(0, round) } else { 0 }
    }

    invariant takes_turns(order) and every k in 0..order.size { round_of(order, k) < round }

    proof one_of_each(beds, round)
    proof one_more_round(order, beds.filter(bed => bed.yield > round), round)
    order.append(beds.filter(bed => bed.yield > round))
  }

  order
}

pub spec fn pickings(picked: [Bed], bed: Bed) -> Int { picked.count(it => it == bed) }

// No bed gives its second vegetable until all have given their first, and so on. Each round goes
// from the lowest lot to the highest.
pub spec fn takes_turns(picked: [Bed]) -> Bool {
  every k in 1..picked.size {
    (last_round, round) = (round_of(picked, k - 1), round_of(picked, k))
    last_round < round or (last_round == round and picked[k - 1].lot < picked[k].lot)
  }
}

// How many its bed had given before this vegetable.
pub spec fn round_of(picked: [Bed], k: Int) -> Int {
  opaque

  bed = picked.get(k) else return 0
  pickings(picked[..k], bed)
}

proof fn one_more_round(order: [Bed], ripe: [Bed], round: Int) {
  require takes_turns(order) and every k in 0..order.size { round_of(order, k) < round }
  require is_in_street_order(ripe) and every bed in ripe { pickings(order, bed) == round }
  claim takes_turns(order + ripe)
  claim every k in 0..order.size + ripe.size { round_of(order + ripe, k) <= round }

  prove every k in order.size..order.size + ripe.size { round_of(order + ripe, k) == round }
}

proof fn one_of_each(beds: [Bed], round: Int) {
  require is_in_street_order(beds)
  claim every bed: Bed {
    pickings(beds.filter(it => it.yield > round), bed) == Int(beds.has(bed) and bed.yield > round)
  }
}

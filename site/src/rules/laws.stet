// The rules of giving, which `harvest_of` is proved to keep. None of this runs. It's worded from
// the trips alone, so that it shares no bookkeeping with the code that it judges.
import ./harvest { Neighborhood, Trip }
import ./households { Crop, Household, appetite }
import ./rights_of_way { adjoin }
import ./street { Street }

// A neighborhood has just the street's households, and just the pairs of them that adjoin.
pub spec fn describes(area: Neighborhood, street: Street) -> Bool {
  (every lot: Int { area.households.get(lot) == resident(street, lot) })
    and every pair: (Int, Int) { area.adjoining.has(pair) == adjoin(street, pair.0, pair.1) }
}

pub spec fn resident(street: Street, lot: Int) -> Household? {
  if street.lots.get(lot) is some(:house(household)) { household } else { none }
}

// Every trip is lawful, and nobody is left holding more than they can use.
pub spec fn are_kept(area: Neighborhood, trips: [Trip]) -> Bool {
  (every k in 0..trips.size { is_lawful(area, trips[..k], trips[k]) }) and every home: Int {
    every crop: Crop { unmet_after(area, trips, home, crop) >= 0 }
  }
}

// How many more of a crop a home could use, once these trips are over.
pub spec fn unmet_after(area: Neighborhood, trips: [Trip], home: Int, crop: Crop) -> Int {
  household = area.households.get(home) else return 0
  appetite(household, crop) - kept_by(trips, home, crop)
}

pub spec fn kept_by(trips: [Trip], home: Int, crop: Crop) -> Int {
  trips.count(
    trip => trip.fate != :composted and trip.stops.last() == home and trip.bed.crop == crop
  )
}

// `earlier` has the trips that were over before this one began.
pub spec fn is_lawful(area: Neighborhood, earlier: [Trip], trip: Trip) -> Bool {
  trip.stops[0] == trip.bed.grower
    and never_returns(trip.stops)
    and has_lawful_gifts(area, earlier, trip.bed.crop, trip.stops)
    and ends_lawfully(area, earlier, trip)
}

// Nobody passes a vegetable to a household that has already had it.
pub spec fn never_returns(stops: [Int]) -> Bool {
  every later in 0..stops.size {
    every sooner in 0..later { stops[sooner] != stops[later] }
  }
}

// People only give what they can't use, and each giver chooses the hungriest neighbor.
pub spec fn has_lawful_gifts(
  area: Neighborhood,
  earlier: [Trip],
  crop: Crop,
  stops: [Int],
) -> Bool {
  every i in 1..stops.size {
    unmet_after(area, earlier, stops[i - 1], crop) <= 0
      and is_hungriest(area, earlier, crop, stops[i - 1], stops[..i], stops[i])
  }
}

// Of those who may receive it, `chosen` has the greatest unmet appetite. A tie goes to the lowest
// house number.
pub spec fn is_hungriest(
  area: Neighborhood,
  earlier: [Trip],
  crop: Crop,
  giver: Int,
  had_it: [Int],
  chosen: Int,
) -> Bool {
  hunger = unmet_after(area, earlier, chosen, crop)
  may_receive(area, giver, had_it, chosen) and every other: Int {
    if may_receive(area, giver, had_it, other) {
      rival = unmet_after(area, earlier, other, crop)
      rival < hunger or (rival == hunger and chosen <= other)
    }
  }
}

pub spec fn may_receive(area: Neighborhood, giver: Int, had_it: [Int], home: Int) -> Bool {
  area.households.has(home) and area.adjoining.has((giver, home)) and not had_it.has(home)
}

pub spec fn is_dead_end(area: Neighborhood, giver: Int, had_it: [Int]) -> Bool {
  every home: Int { not may_receive(area, giver, had_it, home) }
}

// Whoever wants a vegetable keeps it. It's composted only if there's nobody left to give it to.
pub spec fn ends_lawfully(area: Neighborhood, earlier: [Trip], trip: Trip) -> Bool {
  holder = trip.stops[trip.stops.size - 1]
  is_wanted = unmet_after(area, earlier, holder, trip.bed.crop) > 0
  match trip.fate {
    :eaten => is_wanted and area.households.get(holder)?.preserves == false
    :preserved => is_wanted and area.households.get(holder)?.preserves == true
    :composted => not is_wanted and is_dead_end(area, holder, trip.stops)
  }
}

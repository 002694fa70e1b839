// The harvest. Each vegetable goes from hand to hand until someone wants it, or until there's
// nobody left to give it to. Its trip is over before the next one is picked.
import ./beds { Bed, beds_of, grows_on, ripening_order, takes_turns }
import ./households { Crop, Household, appetite }
import ./laws
import ./neighbors { neighbors_of }
import ./rights_of_way { adjoin }
import ./street { Street }

pub type Fate = eaten | preserved | composted

// `stops` has each home that held the vegetable, beginning with its grower.
pub data Trip { bed: Bed, stops: List<Int>, fate: Fate } where stops.size >= 1

pub fn Trip.last_stop(self) -> Int {
  claim @stops.last() == result

  @stops[@stops.size - 1]
}

pub fn Trip.passes(self) -> Int { @stops.size - 1 }
pub fn Trip.found_kitchen(self) -> Bool { @fate != :composted }

// All that a harvest needs to know about a street.
pub data Neighborhood { households: Map<Int, Household>, adjoining: Set<(Int, Int)> }

pub fn Neighborhood.new(street: Street) -> Neighborhood {
  claim laws.describes(result, street)

  var area = Neighborhood { households: Map(), adjoining: Set() }
  for home in 0..street.lots.size {
    invariant every lot: Int {
      area.households.get(lot) == if lot < home { laws.resident(street, lot) } else { none }
    }

    invariant every pair: (Int, Int) {
      area.adjoining.has(pair) == (pair.0 < home and adjoin(street, pair.0, pair.1))
    }

    area.households[home] = street.household(home) else continue
    neighbors = neighbors_of(street, home)
    for at, other in neighbors {
      invariant every pair: (Int, Int) {
        area.adjoining.has(pair)
          == if pair.0 == home {
            neighbors[..at].has(pair.1)
          } else {
            pair.0 < home and adjoin(street, pair.0, pair.1)
          }
      }

      area.adjoining.add((home, other))
    }
  }

  area
}

// How many more of a crop a home could use, once these trips are over.
pub fn unmet(area: Neighborhood, trips: [Trip], home: Int, crop: Crop) -> Int {
  claim result == laws.unmet_after(area, trips, home, crop)

  household = area.households.get(home) else return 0
  var wanted = appetite(household, crop)
  for trip in trips {
    if trip.found_kitchen() and trip.last_stop() == home and trip.bed.crop == crop { wanted -= 1 }
  }

  wanted
}

// This is the harvest that the page shows.
pub fn harvest_of(street: Street) -> List<Trip> {
  // Each bed's whole yield makes a trip, and nothing else does.
  claim every bed: Bed {
    result.count(trip => trip.bed == bed) == if grows_on(street, bed) { bed.yield } else { 0 }
  }

  claim takes_turns(result.map(trip => trip.bed))

  // The rules of giving are kept among the street's own households and neighbors.
  claim any area: Neighborhood { laws.describes(area, street) and laws.are_kept(area, result) }

  // Whatever those rules say, a vegetable never jumps a hedge or comes back.
  claim every trip in result {
    street.is_home(trip.stops[0])
      and laws.never_returns(trip.stops)
      and every i in 1..trip.stops.size { adjoin(street, trip.stops[i - 1], trip.stops[i]) }
  }

  // So these hold of every street, and not only of those where the harvest finishes.
  claim terminates
  claim never panics

  harvest(Neighborhood(street), ripening_order(beds_of(street)))
}

// `picked` has the bed of each vegetable, in order.
pub fn harvest(area: Neighborhood, picked: [Bed]) -> List<Trip> {
  // Every vegetable makes exactly one trip, and so has exactly one fate.
  claim result.size == picked.size and every k in 0..result.size { result[k].bed == picked[k] }
  claim every k in 0..result.size { laws.is_lawful(area, result[..k], result[k]) }

  // Nobody is left holding more than they can use.
  claim every home: Int {
    every crop: Crop { laws.unmet_after(area, result, home, crop) >= 0 }
  }

  var trips = List<Trip>()
  for bed in picked {
    trip = travel(area, trips, bed)
    trips.push(trip)
  }

  trips
}

fn travel(area: Neighborhood, earlier: [Trip], bed: Bed) -> Trip {
  claim result.bed == bed and laws.is_lawful(area, earlier, result)

  // No vegetable goes round the street forever.
  claim terminates

  var stops: List<Int> = [bed.grower]
  var holder = bed.grower
  while unmet(area, earlier, holder, bed.crop) <= 0 {
    invariant stops.size >= 1 and stops[0] == bed.grower and stops[stops.size - 1] == holder

    // The trip so far has kept the rules, and each pass leaves one home fewer to try.
    invariant laws.never_returns(stops) and laws.has_lawful_gifts(area, earlier, bed.crop, stops)
    decreases area.households.keys().count(home => not stops.has(home))

    holder = choose_neighbor(area, earlier, bed.crop, holder, stops)
      else return Trip { bed, stops, fate: :composted }

    stops.push(holder)
  }

  Trip { bed, stops, fate: if area.households[holder].preserves { :preserved } else { :eaten } }
}

fn choose_neighbor(
  area: Neighborhood,
  earlier: [Trip],
  crop: Crop,
  giver: Int,
  had_it: [Int],
) -> Int? {
  claim match result {
    some(chosen) => laws.is_hungriest(area, earlier, crop, giver, had_it, chosen)
    none => laws.is_dead_end(area, giver, had_it)
  }

  area.households.keys()
    .filter(home => area.adjoining.has((giver, home)) and not had_it.has(home))
    .min_by(home => (-unmet(area, earlier, home, crop), home))
}

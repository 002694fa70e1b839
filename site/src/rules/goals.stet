// What a summer asks of the player. Each goal that's met wins a ribbon.
import ./harvest { Trip }
import ./summary { friendly_paths, tally }

pub type Goal =
  | compost(at_most: Int)
  | jars(at_least: Int)
  | paths(at_least: Int)
  | prize(passes: Int)

pub fn Goal.wording(self) -> Text {
  match self {
    :compost(0) => "Compost nothing at all"
    :compost(at_most) => "Compost {at_most} or fewer"
    :jars(at_least) => "Preserve {at_least} or more"
    :paths(at_least) => "Wear {at_least} friendly paths"
    :prize(passes) => "Find a kitchen for a zucchini that has changed hands {passes} times"
  }
}

// The figure that the goal is about.
pub fn Goal.measure(self, trips: [Trip]) -> Int {
  claim match self {
    :compost(_) => result == trips.count(trip => trip.fate == :composted)
    :jars(_) => result == trips.count(trip => trip.fate == :preserved)
    :paths(_) => result == friendly_paths(trips).size
    :prize(_) => is_best_entry(trips, result)
  }

  match self {
    :compost(_) => tally(trips).composted
    :jars(_) => tally(trips).preserved
    :paths(_) => friendly_paths(trips).size
    :prize(_) => {
      entries = trips.filter(trip => trip.bed.crop == :zucchini and trip.found_kitchen())
      entries.map(trip => trip.passes()).max() else 0
    }
  }
}

// The most passes of any zucchini that found a kitchen, or 0 if none did.
pub spec fn is_best_entry(trips: [Trip], passes: Int) -> Bool {
  (every trip in trips {
    if is_entry(trip) { trip.stops.size - 1 <= passes }
  }) and (passes == 0 or any trip in trips { is_entry(trip) and trip.stops.size - 1 == passes })
}

pub spec fn is_entry(trip: Trip) -> Bool { trip.bed.crop == :zucchini and trip.fate != :composted }

pub fn Goal.is_met(self, trips: [Trip]) -> Bool {
  // Each of these says what the goal's wording does.
  claim result == match self {
    :compost(at_most) => trips.count(trip => trip.fate == :composted) <= at_most
    :jars(at_least) => trips.count(trip => trip.fate == :preserved) >= at_least
    :paths(at_least) => friendly_paths(trips).size >= at_least
    :prize(passes) => passes <= 0
      or any trip in trips { is_entry(trip) and trip.stops.size > passes }
  }

  match self {
    :compost(limit) => @measure(trips) <= limit
    :jars(target) | :paths(target) | :prize(target) => @measure(trips) >= target
  }
}

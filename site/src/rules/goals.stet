// What a summer asks of the player. Each goal that's met wins a ribbon.
import ./harvest { Trip }
import ./summary { friendly_paths, tally }

pub type Goal =
  | compost(at_most: Int)
  | jars(at_least: Int)
  | paths(at_least: Int)
  | prize(passes: Int)

pub fn Goal.wording(self) -> Text {
  match self {
    :compost(0) => "Compost nothing at all"
    :compost(at_most) => "Compost {at_most} or fewer"
    :jars(at_least) => "Preserve {at_least} or more"
    :paths(at_least) => "Wear {at_least} friendly paths"
    :prize(passes) => "Find a kitchen for a zucchini that has changed hands {passes} times"
  }
}

// The figure that the goal is about.
pub fn Goal.measure(self, trips: [Trip]) -> Int {
  match self {
    :compost(_) => tally(trips).composted
    :jars(_) => tally(trips).preserved
    :paths(_) => friendly_paths(trips).size
    :prize(_) => {
      entries = trips.filter(trip => trip.bed.crop == :zucchini and trip.found_kitchen())
      entries.map(trip => trip.passes()).max() else 0
    }
  }
}

pub fn Goal.is_met(self, trips: [Trip]) -> Bool {
  match self {
    :compost(limit) => @measure(trips) <= limit
    :jars(target) | :paths(target) | :prize(target) => @measure(trips) >= target
  }
}

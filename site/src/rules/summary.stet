// What a summer's trips add up to.
import ./harvest { Fate, Trip }

pub data Tally { eaten: Int = 0, preserved: Int = 0, composted: Int = 0 }

pub fn Tally.of(self, fate: Fate) -> Int {
  match fate {
    :eaten => @eaten
    :preserved => @preserved
    :composted => @composted
  }
}

pub fn tally(trips: [Trip]) -> Tally {
  // Everything harvested is counted once, under its own fate.
  claim result.eaten + result.preserved + result.composted == trips.size
  claim result.eaten == trips.count(trip => trip.fate == :eaten)
  claim result.preserved == trips.count(trip => trip.fate == :preserved)
  claim result.composted == trips.count(trip => trip.fate == :composted)
  claim every fate: Fate { result.of(fate) == trips.count(trip => trip.fate == fate) }

  var counts = Tally {}
  for trip in trips {
    match trip.fate {
      :eaten => counts.eaten += 1
      :preserved => counts.preserved += 1
      :composted => counts.composted += 1
    }
  }

  counts
}

// How many gifts passed between each pair of homes on their way to a kitchen. The lower home comes
// first. A gift that ends on a compost heap wears no path.
pub fn friendly_paths(trips: [Trip]) -> Map<(Int, Int), Int> {
  claim every pair: (Int, Int) { (result.get(pair) else 0) == welcome_gifts(trips, pair) }

  // Two ribbons count the paths, so none may be listed twice, or listed without being worn.
  claim every pair, gifts in result { pair.0 <= pair.1 and gifts > 0 }

  var wear = Map<(Int, Int), Int>()
  for trip in trips {
    if not trip.found_kitchen() { continue }
    for i in 1..trip.stops.size {
      (giver, taker) = (trip.stops[i - 1], trip.stops[i])
      wear.get_or_insert((min(giver, taker), max(giver, taker)), 0) += 1
    }
  }

  wear
}

// How often a vegetable that found a kitchen passed between these two homes, in either direction.
pub spec fn welcome_gifts(trips: [Trip], pair: (Int, Int)) -> Int {
  trips.sum(trip => if trip.fate == :composted { 0 } else { passes_between(trip.stops, pair) })
}

pub spec fn passes_between(stops: [Int], pair: (Int, Int)) -> Int {
  if pair.0 > pair.1 { return 0 }
  range_list(1, stops.size)
    .count(i => (stops[i - 1], stops[i]) == pair or (stops[i], stops[i - 1]) == pair)
}

// The vegetable that changed hands most often. A tie goes to a zucchini, and then to the first
// picked.
pub fn most_regifted(trips: [Trip]) -> Trip? {
  claim (result is none) == (every trip in trips { trip.stops.size == 1 })
  claim if result is some(winner) {
    trips.has(winner) and every trip in trips { trip.stops.size <= winner.stops.size }
  }

  claim if result is some(winner) {
    any k in 0..trips.size { trips[k] == winner and wins_its_ties(trips, k) }
  }

  winner = try trips.min_by(trip => (-trip.passes(), trip.bed.crop != :zucchini))
  if winner.passes() > 0 { winner } else { none }
}

pub spec fn wins_its_ties(trips: [Trip], k: Int) -> Bool {
  winner = trips.get(k) else return false
  is_zucchini = winner.bed.crop == :zucchini
  every other, rival in trips {
    if rival.stops.size == winner.stops.size {
      if (rival.bed.crop == :zucchini) == is_zucchini { k <= other } else { is_zucchini }
    }
  }
}

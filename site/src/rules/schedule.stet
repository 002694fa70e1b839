// When each trip is shown. The harvest takes one vegetable at a time, which would be slow to watch,
// so trips overlap wherever that can't make a giver seem to ignore a hungry neighbor.
//
// Time is in beats. It takes one to pick a vegetable, and one to pass it on.
import ./harvest { Neighborhood, Trip }

pub data Showing { trip: Trip, start: Int }

pub fn Showing.end(self) -> Int { @start + @trip.stops.size }

pub fn schedule(area: Neighborhood, trips: [Trip]) -> List<Showing> {
  // What's shown is just what was harvested.
  claim result.map(showing => showing.trip) == trips

  var showings = List<Showing>()
  for trip in trips {
    var start = 0
    for earlier in showings { start = max(start, earliest_start(area, trip, earlier)) }
    showings.push(Showing { trip, start })
  }

  showings
}

fn earliest_start(area: Neighborhood, trip: Trip, earlier: Showing) -> Int {
  if trip.bed.crop != earlier.trip.bed.crop { return 0 }

  // A crop's trips end in order, so the signs count down as they did in the harvest.
  var start = earlier.end() + 1 - trip.stops.size
  if trip.bed.grower == earlier.trip.bed.grower { start = max(start, earlier.start + 1) }
  if not earlier.trip.found_kitchen() { return start }

  // This trip mustn't come near the earlier one's kitchen until that has been served.
  kitchen = earlier.trip.last_stop()
  near = trip.stops.find_where(stop => stop == kitchen or area.adjoining.has((stop, kitchen)))
  if near is some(index) { max(start, earlier.end() - 1 - index) } else { start }
}

pub fn begun_by(showings: [Showing], beat: Int) -> List<Trip> {
  showings.filter(it => it.start <= beat).map(it => it.trip)
}

pub fn over_by(showings: [Showing], beat: Int) -> List<Trip> {
  showings.filter(it => it.end() <= beat).map(it => it.trip)
}

// The last vegetable gets one more beat, in which to be eaten.
pub fn last_beat(showings: [Showing]) -> Int { (showings.map(it => it.end()).max() else 0) + 1 }

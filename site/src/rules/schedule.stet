// When each trip is shown. The harvest takes one vegetable at a time, which would be slow to watch,
// so trips overlap wherever that can't make a giver seem to ignore a hungry neighbor.
//
// Time is in beats. It takes one to pick a vegetable, and one to pass it on.
import ./harvest { Neighborhood, Trip }
import ./households { Crop }
import ./laws { kept_by }

pub data Showing { trip: Trip, start: Int }

pub fn Showing.end(self) -> Int { @start + @trip.stops.size }

pub fn schedule(area: Neighborhood, trips: [Trip]) -> List<Showing> {
  // What's shown is just what was harvested.
  claim result.map(showing => showing.trip) == trips
  claim every later in 0..result.size {
    every sooner in 0..later { waits_for(area, result[later], result[sooner]) }
  }

  var showings = List<Showing>()
  for trip in trips {
    var start = 0
    for earlier in showings { start = max(start, earliest_start(area, trip, earlier)) }
    showings.push(Showing { trip, start })
  }

  showings
}

// A crop's trips end in order, and none is passed on at or beside a kitchen that's still expecting
// an earlier one.
pub spec fn waits_for(area: Neighborhood, later: Showing, sooner: Showing) -> Bool {
  if later.trip.bed.crop != sooner.trip.bed.crop { return true }
  served = sooner.start + sooner.trip.stops.size
  kitchen = sooner.trip.last_stop()
  served < later.start + later.trip.stops.size and every i, giver in later.trip.stops {
    if sooner.trip.fate != :composted
        and (giver == kitchen or area.adjoining.has((giver, kitchen))) {
      served <= later.start + i + 1
    }
  }
}

fn earliest_start(area: Neighborhood, trip: Trip, earlier: Showing) -> Int {
  claim every beat: Int {
    if beat >= result { waits_for(area, Showing { trip, start: beat }, earlier) }
  }

  if trip.bed.crop != earlier.trip.bed.crop { return 0 }

  // A crop's trips end in order, so the signs count down as they did in the harvest.
  var start = earlier.end() + 1 - trip.stops.size
  if trip.bed.grower == earlier.trip.bed.grower { start = max(start, earlier.start + 1) }
  if not earlier.trip.found_kitchen() { return start }

  // This trip mustn't come near the earlier one's kitchen until that has been served.
  kitchen = earlier.trip.last_stop()
  near = trip.stops.find_where(stop => stop == kitchen or area.adjoining.has((stop, kitchen)))
  if near is some(index) { max(start, earlier.end() - 1 - index) } else { start }
}

pub fn begun_by(showings: [Showing], beat: Int) -> List<Trip> {
  showings.filter(it => it.start <= beat).map(it => it.trip)
}

pub fn over_by(showings: [Showing], beat: Int) -> List<Trip> {
  claim identical(
    result,
    showings.filter(it => it.start + it.trip.stops.size <= beat).map(it => it.trip),
  )

  showings.filter(it => it.end() <= beat).map(it => it.trip)
}

// The last vegetable gets one more beat, in which to be eaten.
pub fn last_beat(showings: [Showing]) -> Int {
  // So the closing tally leaves nothing out.
  claim over_by(showings, result) == showings.map(it => it.trip)

  (showings.map(it => it.end()).max() else 0) + 1
}

// On the beat when trip `k` makes a pass, the signs of the giver and of each neighbor have counted
// down by just the trips that came before it. So they show the appetites that the giver went by.
pub proof fn signs_agree(
  area: Neighborhood,
  trips: [Trip],
  k: Int,
  pass: Int,
  beat: Int,
  home: Int,
) {
  require 0 <= k < trips.size and 1 <= pass < trips[k].stops.size

  spec giver = trips[k].stops[pass - 1]
  spec crop = trips[k].bed.crop

  require home == giver or area.adjoining.has((giver, home))

  claim if schedule(area, trips) returns showings and beat == showings[k].start + pass {
    kept_by(over_by(showings, beat), home, crop) == kept_by(trips[..k], home, crop)
  }

  if schedule(area, trips) returns showings and beat == showings[k].start + pass {
    just_the_earlier_are_counted(showings, k, beat, home, crop)
  }
}

proof fn just_the_earlier_are_counted(
  showings: [Showing],
  k: Int,
  beat: Int,
  home: Int,
  crop: Crop,
) {
  require 0 <= k <= showings.size
  require every at, it in showings {
    if it.trip.fate != :composted and it.trip.stops.last() == home and it.trip.bed.crop == crop {
      (it.start + it.trip.stops.size <= beat) == (at < k)
    }
  }

  spec over = showings.filter(it => it.start + it.trip.stops.size <= beat)
  claim kept_by(over.map(it => it.trip), home, crop)
    == kept_by(showings.map(it => it.trip)[..k], home, crop)

  last = showings.size - 1
  if last >= 0 {
    just_the_earlier_are_counted(showings[..last], min(k, last), beat, home, crop)
  }
}

import ./harvest { harvest_of, unmet }
import ./neighbors { neighbors_of }
import ./sample_streets { random_street }

test "each gift goes to the neighbor whose sign is highest as it's thrown" (seed: u32) {
  street = random_street(seed)
  area = Neighborhood(street)
  showings = schedule(area, harvest_of(street))
  around = List.filled_by(street.lots.size, lot => neighbors_of(street, lot))
  over = List.filled_by(last_beat(showings), beat => over_by(showings, beat))
  for showing in showings {
    (stops, crop) = (showing.trip.stops, showing.trip.bed.crop)
    for i in 1..stops.size {
      seen = over[showing.start + i]
      choices = around[stops[i - 1]].filter(home => not stops[..i].has(home))
      expect unmet(area, seen, stops[i - 1], crop) == 0
      expect choices.min_by(home => (-unmet(area, seen, home, crop), home)) == stops[i]
    }
  }
}

test "every trip is over by the last beat" (seed: u32) {
  street = random_street(seed)
  showings = schedule(Neighborhood(street), harvest_of(street))
  expect over_by(showings, last_beat(showings)) == harvest_of(street)
}

import ./sample_streets { random_street }
import ./sketch { street_of }

// The stops and the fate of each vegetable from one lot.
fn trips_from(sketch: Str, lot: Int) -> List<Text> {
  harvest_of(street_of(sketch))
    .filter(trip => trip.bed.lot == lot)
    .map(trip => "{trip.stops.map(stop => "{stop}").join(" ")} {trip.fate.name}")
}

test "the hungrier neighbor gets each gift, and the lower number wins a tie" {
  // The baker wants three zucchini, and the pickler four.
  expect trips_from("B|G|P\n=====\n.|.|.", 1)
    == ["1 eaten", "1 2 preserved", "1 0 eaten", "1 2 preserved", "1 0 eaten", "1 2 preserved"]
}

test "an unwanted zucchini keeps traveling" {
  expect trips_from("U|U|U|P\n=======\n.|.|.|.", 0) == ["0 1 2 3 preserved", "0 1 2 3 preserved"]
}

test "a dead end composts it, since it can't go back" {
  expect trips_from("U|U|U|P\n=======\n.|.|.|.", 1) == ["1 0 composted", "1 0 composted"]
}

test "it goes round a ring only once" {
  expect trips_from("U|U\n+=+\nU|U", 0) == ["0 1 3 2 composted", "0 1 3 2 composted"]
}

test "a household with no neighbors composts its own surplus" {
  expect trips_from("F|.\n===\n.|.", 0) == ["0 eaten", "0 composted", "0 composted"]
}

test "a plot's vegetables set out from the home that tends it" {
  expect trips_from("p|B\n===\n.|.", 0) == ["1 eaten", "1 eaten", "1 eaten", "1 composted"]
}

test "an empty street harvests nothing" { expect harvest_of(street_of(".|z\n===\n.|.")).is_empty() }

test "on any street, gifts pass between neighbors, and are composted only at dead ends" (
  seed: u32,
) {
  street = random_street(seed)
  around = List.filled_by(street.lots.size, lot => neighbors_of(street, lot))
  for trip in harvest_of(street) {
    for i in 1..trip.stops.size { expect around[trip.stops[i - 1]].has(trip.stops[i]) }
    expect trip.found_kitchen() or around[trip.last_stop()].all(home => trip.stops.has(home))
  }
}

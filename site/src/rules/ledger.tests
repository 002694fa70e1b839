import ./sample_streets { random_street }
import ./sketch { street_of }

test "composted rows come first, and then each part goes by its first vegetable" {
  // The gardener keeps the first zucchini that's picked, and the pickler is out of reach.
  rows = Ledger(street_of("G|z|.|P\n=======\n.|.|.|.")).rows
  expect rows.map(
    row => "{row.trip.bed.lot} {row.trip.fate.name} {row.turns.map(it => "{it}").join(" ")}"
  ) == ["1 composted 1 4 7 10", "3 composted 2 5 8", "0 composted 3 6 9 11 12", "0 eaten 0"]
}

test "an empty street has no rows" { expect Ledger(street_of(".|z\n===\n.|.")).rows.is_empty() }

test "on any street, vegetables share a row just when their lot, stops and fate are the same" (
  seed: u32,
) {
  street = random_street(seed)
  var expected = Map<(Int, List<Int>, Fate), List<Int>>()
  for is_composted in [true, false] {
    for turn, trip in harvest_of(street) {
      if (trip.fate == :composted) != is_composted { continue }
      expected.get_or_insert((trip.bed.lot, trip.stops, trip.fate), []).push(turn)
    }
  }

  rows = Ledger(street).rows
  expect rows.map(row => row.turns) == expected.values()
  expect rows.map(row => (row.trip.bed.lot, row.trip.stops, row.trip.fate)) == expected.keys()
}

import ./neighbors { neighbors_of }
import ./sample_streets { random_street }
import ./sketch { street_of }
import ./snapshot { gardens_of }

// The verdict on the first vegetable from one lot.
fn verdict_from(sketch: Str, lot: Int) -> Verdict? {
  ledger = Ledger(street_of(sketch))
  verdict_on(ledger, ledger.trips.find_where(trip => trip.bed.lot == lot) else panic("no bed"))
}

test "room that's used up later in the summer is no room" {
  expect verdict_from("U|U|U|B\n=======\n.|.|.|.", 1) == :no_room
}

test "a vegetable that found a kitchen has no verdict" {
  expect verdict_from("U|U|U|B\n=======\n.|.|.|.", 0) is none
}

test "room that's cut off is no way, and every home that has some is named" {
  expect verdict_from("U|U#P\n=====\nB|.|.", 0) == :no_way([2, 3])
}

test "the nearest room is named, and then the lowest number" {
  // The sauce maker's pumpkin goes up to the grump at lot 2, and the bakers are past other grumps.
  expect verdict_from(".|.|U|.|.\n====+====\nB|U|S|U|B", 7)
    == :last_chance(0, Rescue { home: 5, gifts: 2 })
  expect verdict_from(".|.|.|U|.|.\n======+====\nB|U|U|S|U|B", 9)
    == :last_chance(0, Rescue { home: 11, gifts: 2 })
}

test "the latest stop is named, even if an earlier one was nearer to room" {
  // The pumpkin goes 3, 2, 1, 0. The baker at lot 5 is two gifts from its grower.
  expect verdict_from("U|U|U|S|U|B\n==+========\n.|U|U|B|.|.", 3)
    == :last_chance(2, Rescue { home: 9, gifts: 3 })
}

// The fewest gifts from `start` to each home that can be reached, by shortening ways until none can
// be.
fn distances(around: [List<Int>], start: Int, avoided: [Int]) -> Map<Int, Int> {
  var gifts = Map.of([start], home => (home, 0)), is_settled = false
  while not is_settled {
    is_settled = true
    for giver in gifts.keys() {
      for taker in around[giver] {
        if avoided.has(taker) or (gifts.get(taker) is some(known) and known <= gifts[giver] + 1) {
          continue
        }

        gifts[taker] = gifts[giver] + 1
        is_settled = false
      }
    }
  }

  gifts
}

test "on any street, the verdict is the best of all the chances that the closing signs show" (
  seed: u32,
) {
  street = random_street(seed)
  ledger = Ledger(street)
  around = List.filled_by(street.lots.size, lot => neighbors_of(street, lot))
  signs = gardens_of(street, ledger.trips, ledger.trips)
  for row in ledger.rows.filter(it => it.trip.fate == :composted) {
    trip = row.trip
    roomy = street.homes().filter(home => signs[home].wanted[trip.bed.crop] > 0)
    var chances = List<(Int, Int, Int)>()
    for stop, holder in trip.stops {
      for home, gifts in distances(around, holder, trip.stops) {
        if roomy.has(home) { chances.push((-stop, gifts, home)) }
      }
    }

    expected: Verdict = match chances.min() {
      some((stop, gifts, home)) => :last_chance(-stop, Rescue { home, gifts })
      none if roomy.is_empty() => :no_room
      none => :no_way(roomy)
    }

    for turn in row.turns { expect verdict_on(ledger, turn) == expected }
    joined = distances(around, trip.bed.grower, [])
    expect (expected is :last_chance(_, _)) == roomy.any(home => joined.has(home))
  }
}

// What might have saved a composted vegetable. "Room" is appetite for its crop that's still unmet
// when the summer ends.
import ./harvest { Neighborhood, Trip, unmet }
import ./households { Crop }
import ./laws { is_lawful, may_receive, unmet_after }
import ./ledger { Ledger }
import ./street { is_ascending }

part proofs/verdict

// A home with room, and how many gifts away it was.
pub data Rescue { home: Int, gifts: Size }

// `stop` is a place in the trip's stops, and not a lot.
pub type Verdict = no_room | last_chance(stop: Int, rescue: Rescue) | no_way(homes: List<Int>)

// It's none for a vegetable that found a kitchen.
pub fn verdict_on(ledger: Ledger, turn: Int) -> Verdict? {
  require 0 <= turn < ledger.trips.size
  claim (result is none) == (ledger.trips[turn].fate != :composted)
  claim if result is some(verdict) { is_just(verdict, ledger, ledger.trips[turn]) }
  claim terminates

  trip = ledger.trips[turn]
  if trip.found_kitchen() { return none }
  roomy = homes_with_room(ledger, trip.bed.crop)
  if roomy.is_empty() { return :no_room }
  for stop in reverse 0..trip.stops.size {
    if nearest_of(roomy, ledger.area, trip.stops, trip.stops[stop]) is some(rescue) {
      return :last_chance(stop, rescue)
    }
  }

  :no_way(roomy)
}

fn homes_with_room(ledger: Ledger, crop: Crop) -> List<Int> {
  claim is_ascending(result)
    and every home: Int { result.has(home) == has_room(ledger, home, crop) }

  ledger.street.homes().filter(home => unmet(ledger.area, ledger.trips, home, crop) > 0)
}

// The search spreads out from `start` by one gift at a time, and never enters a home in `visited`.
fn nearest_of(wanted: [Int], area: Neighborhood, visited: [Int], start: Int) -> Rescue? {
  claim every home in wanted {
    every gifts: Int {
      if could_pass(area, visited, start, home, gifts) {
        result is some(best) and (best.gifts, best.home) <= (gifts, home)
      }
    }
  }

  claim if result is some(best) {
    wanted.has(best.home) and could_pass(area, visited, start, best.home, best.gifts)
  }

  claim terminates

  var reached: List<Int> = [start], gifts = 0
  loop {
    invariant gifts >= 0 and every home: Int {
      reached.has(home) == could_pass(area, visited, start, home, gifts)
    }

    invariant every home in wanted {
      every fewer in 0..gifts { not could_pass(area, visited, start, home, fewer) }
    }

    decreases area.households.keys().count(home => not reached.has(home))

    if reached.filter(home => wanted.has(home)).min() is some(home) {
      return Rescue { home, gifts }
    }

    next = area.households.keys().filter(
      home => not reached.has(home)
        and not visited.has(home)
        and reached.any(giver => area.adjoining.has((giver, home)))
    )
    proof one_gift_farther(area, visited, start, gifts, reached, next)
    if next.is_empty() {
      proof goes_no_farther(area, visited, start, gifts)
      return none
    }

    reached.append(next)
    gifts += 1
  }
}

pub spec fn has_room(ledger: Ledger, home: Int, crop: Crop) -> Bool {
  unmet_after(ledger.area, ledger.trips, home, crop) > 0
}

// This many gifts, or fewer, could take a vegetable from one home to another, with none of them
// made to a home in `avoided`.
pub spec fn could_pass(area: Neighborhood, avoided: [Int], from: Int, to: Int, gifts: Int) -> Bool {
  if gifts < 0 { return false }
  from == to or any giver: Int {
    could_pass(area, avoided, from, giver, gifts - 1) and may_receive(area, giver, avoided, to)
  }
}

// From this stop, gifts could have taken it to that room, through homes that it never visited.
pub spec fn is_chance(ledger: Ledger, trip: Trip, stop: Int, home: Int, gifts: Int) -> Bool {
  0 <= stop < trip.stops.size
    and has_room(ledger, home, trip.bed.crop)
    and could_pass(ledger.area, trip.stops, trip.stops[stop], home, gifts)
}

pub spec fn is_just(verdict: Verdict, ledger: Ledger, trip: Trip) -> Bool {
  match verdict {
    :no_room => every home: Int { not has_room(ledger, home, trip.bed.crop) }

    // No later stop had a chance, and this one had none that's nearer, or as near and lower.
    :last_chance(last, best) => is_chance(ledger, trip, last, best.home, best.gifts)
      and every stop: Int {
        every home: Int {
          every gifts: Int {
            if is_chance(ledger, trip, stop, home, gifts) {
              stop < last or (stop == last and (best.gifts, best.home) <= (gifts, home))
            }
          }
        }
      }

    :no_way(homes) => homes.size > 0
      and is_ascending(homes)
      and (every home: Int { homes.has(home) == has_room(ledger, home, trip.bed.crop) })
      and every stop: Int {
        every home: Int {
          every gifts: Int { not is_chance(ledger, trip, stop, home, gifts) }
        }
      }
  }
}

// A last chance is named just when the grower is joined, through adjoining homes, to a home with
// room. So keeping to the homes that the vegetable never visited misses nothing.
pub proof fn last_chance_just_when_joined(ledger: Ledger, turn: Int) {
  require 0 <= turn < ledger.trips.size and ledger.trips[turn].fate == :composted

  spec trip = ledger.trips[turn]
  spec is_joined = any home: Int {
    has_room(ledger, home, trip.bed.crop)
      and any gifts: Int { could_pass(ledger.area, [], trip.bed.grower, home, gifts) }
  }

  claim if verdict_on(ledger, turn) returns verdict {
    (verdict is some(:last_chance(_, _))) == is_joined
  }

  // Nor is the player ever sent to a home that turned the vegetable down.
  claim if verdict_on(ledger, turn) returns some(:last_chance(_, rescue)) {
    rescue.gifts >= 1 and not trip.stops.has(rescue.home)
  }

  // Whoever held a composted vegetable had no room then, and room never grows.
  prove is_lawful(ledger.area, ledger.trips[..turn], trip)
  prove every stop in 0..trip.stops.size { not has_room(ledger, trip.stops[stop], trip.bed.crop) }

  prove every home: Int {
    every gifts: Int {
      if could_pass(ledger.area, [], trip.stops[0], home, gifts) {
        any stop in 0..trip.stops.size {
          could_pass(ledger.area, trip.stops, trip.stops[stop], home, gifts)
        }
      }
    }
  } by {
    leaves_from_a_stop(ledger.area, trip.stops, home, gifts)
  }

  if verdict_on(ledger, turn) returns some(:last_chance(stop, rescue)) {
    (grower, holder) = (trip.bed.grower, trip.stops[stop])
    prove is_chance(ledger, trip, stop, rescue.home, rescue.gifts)
    prove not trip.stops.has(rescue.home)
    prove rescue.gifts >= 1
    reaches_its_stop(ledger.area, trip.stops, stop)
    goes_on(ledger.area, trip.stops, grower, holder, stop, rescue.home, rescue.gifts)
  }
}

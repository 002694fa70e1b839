// Why each of a vegetable's holders did what they did.
import ./harvest { Trip, unmet }
import ./laws { is_hungriest, unmet_after }
import ./ledger { Ledger }
import ./rights_of_way { adjoin }

// `wanted` is their unmet appetite at that moment, or none if they'd already had the vegetable.
pub data Neighbor { home: Int, wanted: Int? }

pub type Reason = only_one_left | hungriest | tie
pub type Deed = gave(taker: Int, reason: Reason) | kept(room_left: Int) | composted

// The neighbors of the home at one of a vegetable's stops, lowest first.
pub fn neighbors_at(ledger: Ledger, turn: Int, stop: Int) -> List<Neighbor> {
  require 0 <= turn < ledger.trips.size and 0 <= stop < ledger.trips[turn].stops.size
  claim are_neighbors_at(result, ledger, turn, stop)

  trip = ledger.trips[turn]
  ledger.street.homes()
    .filter(home => ledger.area.adjoining.has((trip.stops[stop], home)))
    .map(home => Neighbor {
      home,
      wanted: if trip.stops[..stop].has(home) {
        none
      } else {
        unmet(ledger.area, ledger.trips[..turn], home, trip.bed.crop)
      },
    })
}

// The list has just those who adjoin the holder, with the appetites that the rules of giving go by.
pub spec fn are_neighbors_at(listed: [Neighbor], ledger: Ledger, turn: Int, stop: Int) -> Bool {
  trip = ledger.trips[turn]
  (every home: Int {
    (any it in listed { it.home == home }) == adjoin(ledger.street, trip.stops[stop], home)
  })
    and (every later in 0..listed.size {
      every sooner in 0..later { listed[sooner].home < listed[later].home }
    })
    and every it in listed {
      match it.wanted {
        none => trip.stops[..stop].has(it.home)
        some(wanted) => not trip.stops[..stop].has(it.home)
          and wanted == unmet_after(ledger.area, ledger.trips[..turn], it.home, trip.bed.crop)
      }
    }
}

pub fn deed_at(ledger: Ledger, turn: Int, stop: Int) -> Deed {
  require 0 <= turn < ledger.trips.size and 0 <= stop < ledger.trips[turn].stops.size

  spec made = ledger.trips[turn]
  spec is_last = stop == made.stops.size - 1

  // What's said of the holder is borne out by the neighbors that are listed beside it.
  claim if neighbors_at(ledger, turn, stop) returns listed {
    match result {
      :gave(taker, reason) =>
        not is_last and taker == made.stops[stop + 1] and is_reason(reason, listed, taker)
      :kept(room_left) => is_last
        and made.fate != :composted
        and room_left >= 0
        and room_left
          == unmet_after(ledger.area, ledger.trips[..turn + 1], made.stops[stop], made.bed.crop)
      :composted => is_last and made.fate == :composted and every it in listed { it.wanted is none }
    }
  }

  trip = ledger.trips[turn]
  if stop < trip.passes() {
    taker = trip.stops[stop + 1]
    hunger = unmet(ledger.area, ledger.trips[..turn], taker, trip.bed.crop)
    prove is_hungriest(
      ledger.area,
      ledger.trips[..turn],
      trip.bed.crop,
      trip.stops[stop],
      trip.stops[..stop + 1],
      taker,
    )
    return :gave(taker, reason_for(neighbors_at(ledger, turn, stop), taker, hunger))
  }

  if not trip.found_kitchen() { return :composted }
  :kept(unmet(ledger.area, ledger.trips[..turn + 1], trip.last_stop(), trip.bed.crop))
}

fn reason_for(neighbors: [Neighbor], taker: Int, hunger: Int) -> Reason {
  proved require any it in neighbors { it.home == taker and it.wanted == hunger }
  proved require every it in neighbors {
    if it.wanted is some(wanted) { wanted < hunger or (wanted == hunger and taker <= it.home) }
  }

  claim is_reason(result, neighbors, taker)

  if neighbors.all(it => it.home == taker or it.wanted is none) { return :only_one_left }
  if neighbors.any(it => it.home != taker and it.wanted == hunger) { :tie } else { :hungriest }
}

// Just one of the three reasons can be true of a taker.
pub spec fn is_reason(reason: Reason, listed: [Neighbor], taker: Int) -> Bool {
  has_rival = any it in listed { it.home != taker and it.wanted is not none }
  any chosen in listed {
    chosen.home == taker and chosen.wanted is some(hunger) and match reason {
      :only_one_left => not has_rival
      :hungriest => has_rival and every it in listed {
        if it.home != taker and it.wanted is some(wanted) { wanted < hunger }
      }
      :tie => (any it in listed { it.home != taker and it.wanted == hunger })
        and every it in listed {
          if it.wanted is some(wanted) {
            wanted < hunger or (wanted == hunger and taker <= it.home)
          }
        }
    }
  }
}

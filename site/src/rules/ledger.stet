// The ledger of one harvest. A vegetable's turn is its place in the picking, counting from 0.
import ./beds { grows_on }
import ./harvest { Fate, Neighborhood, Trip, harvest_of }
import ./laws
import ./street { Street, is_ascending }

// The vegetables that made the same trip, by their turns.
pub data Row { trip: Trip, turns: List<Int> } where turns.size >= 1

// It keeps its own copy of the street, so it stays true while the player builds.
pub type Ledger {
  pub readonly street: Street,
  pub readonly area: Neighborhood,
  pub readonly trips: List<Trip>,
  pub readonly rows: List<Row>,
}
  claim laws.describes(@area, @street) and laws.are_kept(@area, @trips)
  claim are_rows_of(@rows, @trips)

pub fn Ledger.new(street: Street) -> Ledger {
  claim identical(result.street, street) and result.trips == harvest_of(street)

  // A lot has one bed, so two trips are the same if their lot, stops and fate are.
  claim every one in result.trips {
    every other in result.trips { one.bed.lot != other.bed.lot or one.bed == other.bed }
  }

  trips = harvest_of(street)
  prove every trip in trips {
    trips.count(it => it.bed == trip.bed) > 0 and grows_on(street, trip.bed)
  }

  Ledger { street, area: Neighborhood(street), rows: rows_of(trips), trips }
}

// The rows of the vegetables that grew or stopped on a lot.
pub fn Ledger.rows_at(self, lot: Int) -> List<Row> {
  claim every row in result { @rows.has(row) }
  claim every turn, trip in @trips {
    (any row in result { row.turns.has(turn) }) == (trip.bed.lot == lot or trip.stops.has(lot))
  }

  prove every turn in 0..@trips.size {
    any row in @rows { row.turns.has(turn) }
  }

  @rows.filter(row => row.trip.bed.lot == lot or row.trip.stops.has(lot))
}

pub fn rows_of(trips: [Trip]) -> List<Row> {
  claim are_rows_of(result, trips)

  var rows = List<Row>()
  for turn, trip in trips {
    invariant has_each_once(rows, trips[..turn]) and adds_up(rows, trips[..turn])
    invariant every later in 0..rows.size {
      every sooner in 0..later { rows[sooner].trip != rows[later].trip }
    }

    if rows.find_where(row => row.trip == trip) is some(at) {
      rows[at].turns.push(turn)
    } else {
      rows.push(Row { trip, turns: [turn] })
    }
  }

  rows.sorted_by(row => (row.trip.found_kitchen(), row.turns[0]))
}

pub spec fn are_rows_of(rows: [Row], trips: [Trip]) -> Bool {
  has_each_once(rows, trips) and adds_up(rows, trips) and is_in_order(rows)
}

// Each vegetable is in just one row, and a row has just those that made its trip, in picking order.
pub spec fn has_each_once(rows: [Row], trips: [Trip]) -> Bool {
  (every turn in 0..trips.size { rows.count(row => row.turns.has(turn)) == 1 })
    and every row in rows {
      is_ascending(row.turns) and every turn: Int {
        row.turns.has(turn) == (0 <= turn < trips.size and trips[turn] == row.trip)
      }
    }
}

pub spec fn adds_up(rows: [Row], trips: [Trip]) -> Bool {
  rows.sum(row => row.turns.size) == trips.size and every fate: Fate {
    rows.sum(row => if row.trip.fate == fate { row.turns.size } else { 0 })
      == trips.count(trip => trip.fate == fate)
  }
}

// Composted rows come first, and each part goes by its rows' first vegetables.
pub spec fn is_in_order(rows: [Row]) -> Bool {
  every i in 1..rows.size {
    (above, below) = (rows[i - 1], rows[i])
    if (above.trip.fate == :composted) == (below.trip.fate == :composted) {
      above.turns[0] <= below.turns[0]
    } else {
      above.trip.fate == :composted
    }
  }
}

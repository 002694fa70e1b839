// How each lot looks at one moment of the summer.
import ./beds { Bed, beds_of, grows_on }
import ./harvest { Fate, Neighborhood, Trip, unmet }
import ./households { Crop, appetite }
import ./laws { kept_by, resident }
import ./street { Street }
import ./summary { Tally, tally }

// `ended` counts the vegetables whose trips ended here.
pub data Garden { ripening: Int, wanted: Map<Crop, Int>, ended: Tally }

// One for each lot, when the trips in `begun` have set out and those in `over` have ended.
pub fn gardens_of(street: Street, begun: [Trip], over: [Trip]) -> List<Garden> {
  claim result.size == street.lots.size

  // A vegetable leaves its own bed, and is counted where its trip ends.
  claim every bed: Bed {
    if grows_on(street, bed) {
      result[bed.lot].ripening + begun.count(trip => trip.bed.lot == bed.lot) == bed.yield
    }
  }

  claim every lot, garden in result {
    every fate: Fate {
      garden.ended.of(fate) == over.count(trip => trip.stops.last() == lot and trip.fate == fate)
    }
  }

  // A sign shows the household's appetite, less what it has kept so far.
  claim every lot, garden in result {
    every crop: Crop {
      if resident(street, lot) is some(household) {
        garden.wanted.get(crop) == appetite(household, crop) - kept_by(over, lot, crop)
      }
    }
  }

  area = Neighborhood(street)
  beds = beds_of(street)
  List.filled_by(street.lots.size, lot => Garden {
    ripening: (beds.first_where(bed => bed.lot == lot)?.yield else 0)
      - begun.count(trip => trip.bed.lot == lot),
    wanted: Map.of(Crop.all, crop => (crop, unmet(area, over, lot, crop))),
    ended: tally(over.filter(trip => trip.last_stop() == lot)),
  })
}

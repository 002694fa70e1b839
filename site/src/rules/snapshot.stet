// How each lot looks at one moment of the summer.
import ./beds { beds_of }
import ./harvest { Neighborhood, Trip, unmet }
import ./households { Crop }
import ./street { Street }
import ./summary { Tally, tally }

// `ended` counts the vegetables whose trips ended here.
pub data Garden { ripening: Int, wanted: Map<Crop, Int>, ended: Tally }

// One for each lot, when the trips in `begun` have set out and those in `over` have ended.
pub fn gardens_of(street: Street, begun: [Trip], over: [Trip]) -> List<Garden> {
  area = Neighborhood(street)
  beds = beds_of(street)
  List.filled_by(street.lots.size, lot => Garden {
    ripening: (beds.first_where(bed => bed.lot == lot)?.yield else 0)
      - begun.count(trip => trip.bed.lot == lot),
    wanted: Map.of(Crop.all, crop => (crop, unmet(area, over, lot, crop))),
    ended: tally(over.filter(trip => trip.last_stop() == lot)),
  })
}

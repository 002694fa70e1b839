// Where a traveling vegetable is, and how large, at any moment of its trip.
import math { pi }
import ../rules/harvest { Trip }
import ../rules/households { Crop }
import ../rules/neighbors { Links, route_between, routes_from }
import ../rules/street { Street }
import ./layout { Layout, Point }

// A vegetable spends this much of each beat in the air, and the rest swelling in someone's arms.
const share_in_air = 0.65
const toss_height = 46.0

// Only zucchini grow on the way.
pub fn scale_after(crop: Crop, passes: F64) -> F64 {
  if crop == :zucchini { 1.0 + 0.62 * passes } else { 1.0 }
}

// The points that a vegetable passes in each beat. The first leg is from its bed to its grower.
pub fn legs_of(layout: Layout, street: Street, links: Links, trip: Trip) -> List<List<Point>> {
  bed = trip.bed
  picking: List<Point> = if bed.lot == bed.grower {
    [layout.center(bed.lot).moved(58.0, -48.0), layout.doorstep(bed.lot)]
  } else {
    routes_from(street, bed.lot)[bed.grower].map(lot => layout.doorstep(lot))
  }

  var legs: List<List<Point>> = [picking]
  for i in 1..trip.stops.size {
    legs.push(
      route_between(links, trip.stops[i - 1], trip.stops[i]).map(lot => layout.doorstep(lot))
    )
  }

  legs
}

// `at` is on the ground, and the vegetable is `height` above it. `tilt` is in degrees.
pub data Pose { at: Point, height: F64 = 0.0, tilt: F64 = 0.0, scale: F64, passes: Int }

// `age` is the number of beats since the vegetable was picked.
pub fn pose_at(legs: [List<Point>], crop: Crop, age: F64) -> Pose {
  leg = age.floor().to_int_clamped(0, legs.size - 1)
  within = age - F64(leg)
  flown = (within / share_in_air).clamp(0.0, 1.0)
  swollen = ((within - share_in_air) / (1.0 - share_in_air)).clamp(0.0, 1.0)
  vanished = (within - 1.0).clamp(0.0, 1.0)
  Pose {
    at: partway(legs[leg], flown),
    height: (flown * pi).sin() * toss_height,
    tilt: (flown * 2.0 * pi).sin() * 16.0,
    scale: scale_after(crop, max(F64(leg - 1) + swollen, 0.0)) * (1.0 - vanished * vanished),
    passes: if flown < 1.0 { max(leg - 1, 0) } else { leg },
  }
}

// The point that's this share of the way along a line of two or more points.
pub fn partway(points: [Point], share: F64) -> Point {
  steps = share * F64(points.size - 1)
  step = steps.floor().to_int_clamped(0, points.size - 2)
  points[step].toward(points[step + 1], steps - F64(step))
}

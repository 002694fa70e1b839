// One vegetable's route, drawn over the street.
import math { pi }
import ../rules/harvest { Trip }
import ../rules/neighbors { links }
import ../rules/street { Street }
import ./flight { legs_of }
import ./layout { Layout, Point, line_through }

// Stops have letters, since the houses already have numbers.
pub fn stop_letter(index: Int) -> Text { "{Char(u8(65 + index))}" }

// `street` is the one that the trip was made on, which needn't be the one that's under the drawing.
pub view Trail(layout: Layout, street: Street, trip: Trip) {
  live is_from_plot = trip.bed.lot != trip.bed.grower

  // The first leg is the picking, which is only worth showing if it begins on another lot.
  live legs = copy legs_of(layout, street, links(street), trip)[if @is_from_plot { 0 } else { 1 }..]

  <g class="trail">
    for i, leg in @legs key i { <path class="edging" d={line_through(leg)}/> }
    for i, leg in @legs key i {
      <path class="way" class.picking={i == 0 and @is_from_plot} d={line_through(leg)}/>
    }
    for i, leg in @legs key i {
      for step in 1..leg.size { <Arrow from={leg[step - 1]} to={leg[step]}/> }
    }
    for i, stop in trip.stops key stop {
      <g class="letter" transform="translate({layout.doorstep(stop).pair()})">
        <circle r="20"/>
        <text y="9">{stop_letter(i)}</text>
      </g>
    }
  </g>
}

// It's short of halfway, so a way that's walked there and back shows both of its arrows.
view Arrow(from: Point, to: Point) {
  degrees = (to.y - from.y).atan2(to.x - from.x) * 180.0 / pi

  <path
    class="arrow"
    d="M-15 -18 l33 18 l-33 18 l7 -18z"
    transform="translate({from.toward(to, 0.36).pair()}) rotate({degrees.to_fixed(0)})"
  />
}

// A frame round a lot that a verdict names. Its tag is beside the lot's number, where it hides no
// gate or hedge.
pub view VerdictFrame(layout: Layout, lot: Int, label: Str) {
  <g class="verdict-frame" transform="translate({layout.center(lot).pair()})">
    <rect class="frame" x="-86" y="-86" width="172" height="172" rx="14"/>
    <rect class="tag" x="-53" y="-86" width="139" height="30" rx="12"/>
    <text x="17" y="-64">{label}</text>
  </g>
}

// The final map, which traces one vegetable's trip.
import ../rules/harvest { Trip }
import ../rules/neighbors { links, route_between }
import ../rules/street { Street, address }
import ../scene/boundaries { BoundaryArt }
import ../scene/flight { scale_after }
import ../scene/gardens { Plot }
import ../scene/ground { Pond, Tree }
import ../scene/houses { House }
import ../scene/layout { Layout, Point, lane_width, line_through }
import ../scene/trail { stop_letter }
import ../scene/vegetables { Gift }

// How far a vegetable reaches from its center, before it's scaled.
const half_width = 22.0
const half_height = 17.0

pub view TripMap(layout: Layout, street: Street, trip: Trip) {
  live all_links = links(street)

  // A giant at the foot of the street needs more paper.
  (last_at, last_scale) = sighting_of(layout, trip, trip.passes())
  size = Point { ..layout.size(), y: max(layout.size().y, last_at.y + half_height * last_scale) }

  <svg
    class="map"
    viewBox="0 0 {size.pair()}"
    role="img"
    aria-label="A map of the trip from {trip.stops.map(address).join(" to ")}"
  >
    <Backdrop layout={layout} street={street} visited={trip.stops + [trip.bed.lot]}/>
    for i, stop in trip.stops key stop {
      <Sighting layout={layout} trip={trip} passes={i}/>
    }
    <Homes layout={layout} street={street} visited={trip.stops}/>
    for i in 1..trip.stops.size {
      route = route_between(@all_links, trip.stops[i - 1], trip.stops[i])
      <path class="leg" d={line_through(route.map(lot => layout.center(lot).moved(44.0, 0.0)))}/>
    }
    for i, stop in trip.stops key stop {
      <g class="stop" transform="translate({layout.center(stop).moved(44.0, 0.0).pair()})">
        <circle r="21"/>
        <text y="9">{stop_letter(i)}</text>
      </g>
    }
  </svg>
}

// Where the vegetable is drawn at one stop, and at what scale. All but the last are drawn small, or
// they'd hide the street.
fn sighting_of(layout: Layout, trip: Trip, passes: Int) -> (Point, F64) {
  is_last = passes == trip.passes()
  growth = if is_last { F64(min(passes, 9)) } else { F64(passes).sqrt() * 0.8 }
  scale = scale_after(trip.bed.crop, growth) * 1.1
  center = layout.center(trip.stops[passes])

  // A large one is nudged away from the map's sides, and the last lies clear of the house's foot.
  x = center.x.clamp(half_width * scale, layout.size().x - half_width * scale)
  drop = if is_last { max(52.0, (8.0 + half_height * scale).ceil()) } else { 52.0 }
  (Point { x, y: center.y + drop }, scale)
}

view Sighting(layout: Layout, trip: Trip, passes: Int) {
  (at, scale) = sighting_of(layout, trip, passes)

  <g
    class="sighting"
    data-stop={stop_letter(passes)}
    transform="translate({at.x} {at.y}) scale({scale.to_fixed(2)})"
  >
    <Gift crop={trip.bed.crop} passes={passes}/>
  </g>
}

view Backdrop(layout: Layout, street: Street, visited: List<Int>) {
  <path d={layout.lane()} stroke="#dcc99b" stroke-width={lane_width - 16.0}/>
  <g class="faded">
    for i, edge in street.grid.edges() key i {
      <BoundaryArt layout={layout} edge={edge} boundary={street.boundary(edge)}/>
    }
  </g>
  for lot, content in street.lots key lot {
    <g class.faded={not visited.has(lot)} transform="translate({layout.center(lot).pair()})">
      match content {
        :lawn | :house(_) => {}
        :tree => <Tree/>
        :pond => <Pond/>
        :plot(crop) => <Plot crop={crop} ripening={0}/>
      }
    </g>
  }
}

// The houses and the lots' numbers go over the vegetables, so that no giant can hide one.
view Homes(layout: Layout, street: Street, visited: List<Int>) {
  for lot, content in street.lots key lot {
    if content is :tree | :pond { continue }
    <g data-map-lot={lot + 1} transform="translate({layout.center(lot).pair()})">
      if content is :house(household) {
        <g class="home" class.faded={not visited.has(lot)} transform="translate(-24 8)">
          <House household={household}/>
        </g>
      }
      <g class="lot-number" transform="translate(-68 -70)">
        <circle r="21"/>
        <text y="10">{lot + 1}</text>
      </g>
    </g>
  }
}

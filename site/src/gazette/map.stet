// The final map, which traces one vegetable's trip.
import ../rules/harvest { Trip }
import ../rules/neighbors { links, route_between }
import ../rules/street { Street, address }
import ../scene/boundaries { BoundaryArt }
import ../scene/flight { scale_after }
import ../scene/gardens { Plot }
import ../scene/ground { Pond, Tree }
import ../scene/houses { House }
import ../scene/layout { Layout, lane_width, line_through }
import ../scene/vegetables { Gift }

pub view TripMap(layout: Layout, street: Street, trip: Trip) {
  live all_links = links(street)

  <svg
    class="map"
    viewBox="0 0 {layout.size().pair()}"
    role="img"
    aria-label="A map of the trip from {trip.stops.map(address).join(" to ")}"
  >
    <Backdrop layout={layout} street={street} visited={trip.stops + [trip.bed.lot]}/>
    for i, stop in trip.stops key stop {
      <Sighting layout={layout} trip={trip} passes={i}/>
    }
    for i in 1..trip.stops.size {
      route = route_between(@all_links, trip.stops[i - 1], trip.stops[i])
      <path class="leg" d={line_through(route.map(lot => layout.center(lot).moved(44.0, 0.0)))}/>
    }
    for i, stop in trip.stops key stop {
      <g class="stop" transform="translate({layout.center(stop).moved(44.0, 0.0).pair()})">
        <circle r="21"/>
        <text y="9">{stop_letter(i)}</text>
      </g>
    }
  </svg>
}

// The vegetable as it was at one stop. All but the last are drawn small, or they'd hide the street.
view Sighting(layout: Layout, trip: Trip, passes: Int) {
  growth = if passes == trip.passes() { F64(min(passes, 9)) } else { F64(passes).sqrt() * 0.8 }
  scale = scale_after(trip.bed.crop, growth) * 1.1
  center = layout.center(trip.stops[passes])

  // A large one is nudged away from the map's edges.
  x = center.x.clamp(22.0 * scale, layout.size().x - 22.0 * scale)
  y = min(center.y + 52.0, layout.size().y - 14.0 * scale)

  <g
    class="sighting"
    data-stop={stop_letter(passes)}
    transform="translate({x} {y}) scale({scale.to_fixed(2)})"
  >
    <Gift crop={trip.bed.crop} passes={passes}/>
  </g>
}

// Stops have letters, since the houses already have numbers.
pub fn stop_letter(index: Int) -> Text { "{Char(u8(65 + index))}" }

view Backdrop(layout: Layout, street: Street, visited: List<Int>) {
  <path d={layout.lane()} stroke="#dcc99b" stroke-width={lane_width - 16.0}/>
  <g class="faded">
    for i, edge in street.grid.edges() key i {
      <BoundaryArt layout={layout} edge={edge} boundary={street.boundary(edge)}/>
    }
  </g>
  for lot, content in street.lots key lot {
    <g class.faded={not visited.has(lot)} transform="translate({layout.center(lot).pair()})">
      match content {
        :lawn => {}
        :tree => <Tree/>
        :pond => <Pond/>
        :plot(crop) => <Plot crop={crop} ripening={0}/>
        :house(household) => <g transform="translate(-24 8)"><House household={household}/></g>
      }
    </g>
  }
}

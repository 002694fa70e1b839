// The lines that join one lot to another.
import ../rules/beds { beds_of }
import ../rules/harvest { Trip }
import ../rules/neighbors { links, routes_from }
import ../rules/street { Street }
import ../rules/summary { friendly_paths }
import ./layout { Layout, line_through }

fn line_along(layout: Layout, route: [Int]) -> Text {
  line_through(route.map(lot => layout.doorstep(lot)))
}

// Stepping stones join each pair of neighbors, and a hose joins each plot to the home that tends
// it.
pub view Connections(layout: Layout, street: Street) {
  for bed in beds_of(street) key bed.lot {
    if bed.lot == bed.grower { continue }
    <path
      class="hose"
      transform="translate(-14 -12)"
      d={line_along(layout, routes_from(street, bed.lot)[bed.grower])}
    />
  }
  for i, route in links(street).values() key i {
    <path class="stones" d={line_along(layout, route)}/>
  }
}

// A path grows wider with each gift that passes along it to a kitchen.
pub view FriendlyPaths(layout: Layout, street: Street, trips: List<Trip>) {
  live all_links = links(street)

  for pair, gifts in friendly_paths(trips) {
    line = line_along(layout, @all_links[pair])
    width = 7.0 + 6.0 * F64(gifts).sqrt()
    <path class="friendly" d={line} stroke-width={width.to_fixed(0)}/>
    <path class="footprints" d={line}/>
  }
}

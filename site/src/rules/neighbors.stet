// Who adjoins whom. People walk through gates, over lawns and plots, and can reach across one fence
// on the way. Hedges, trees, ponds, the lane and other people's houses all stop them.
import ./street { Edge, Street }

// The lots on the way from one lot to another, including both.
pub type Route = List<Int>

type Walk { route: Route, fences: Int }

// The shortest route to each lot that can be reached from this one.
pub fn routes_from(street: Street, start: Int) -> Map<Int, Route> {
  var routes = Map<Int, Route>()

  // A lot may be worth visiting twice, since a longer way there may have saved its fence.
  var visited = Set.of([(start, 0), (start, 1)])
  var waiting = Deque<Walk>()
  waiting.push_back(Walk { route: [start], fences: 0 })
  while waiting.pop_front() is some(walk) {
    for longer in extend(street, walk) {
      lot = longer.end()
      if visited.has((lot, longer.fences)) { continue }
      visited.add((lot, longer.fences))
      if not routes.has(lot) { routes[lot] = longer.route }
      if street.household(lot) is none { waiting.push_back(longer) }
    }
  }

  routes
}

fn Walk.end(self) -> Int { @route[@route.size - 1] }

// Each way that a walk can go on by one more lot.
fn extend(street: Street, walk: Walk) -> List<Walk> {
  var walks = List<Walk>()
  for next in street.grid.around(walk.end()) {
    boundary = street.boundary(Edge(walk.end(), next))
    if boundary is :hedge | :lane or street.lots[next] is :tree | :pond { continue }
    fences = if boundary == :fence { walk.fences + 1 } else { walk.fences }
    if fences <= 1 { walks.push(Walk { route: walk.route + [next], fences }) }
  }

  walks
}

// The homes that adjoin this one, lowest first. A lot that isn't a home has no neighbors.
pub fn neighbors_of(street: Street, home: Int) -> List<Int> {
  if street.household(home) is none { return [] }
  routes = routes_from(street, home)
  street.homes().filter(other => routes.has(other))
}

// The route between each pair of neighbors, by their lots, with the lower one first.
pub type Links = Map<(Int, Int), Route>

pub fn links(street: Street) -> Links {
  var found: Links = Map()
  for home in street.homes() {
    for other, route in routes_from(street, home) {
      if home < other and street.household(other) is not none { found[(home, other)] = route }
    }
  }

  found
}

// Two neighbors use the same route in both directions, so that they wear a single path.
pub fn route_between(all: Links, from: Int, to: Int) -> Route {
  route = all.get((min(from, to), max(from, to))) else panic("those homes don't adjoin")
  if from < to { route } else { route.reversed() }
}

// Who adjoins whom. People walk through gates, over lawns and plots, and can reach across one fence
// on the way. Hedges, trees, ponds, the lane and other people's houses all stop them.
import ./rights_of_way {
  adjoin, adjoining_is_mutual, between, fences_on, is_clear, is_shortest, is_step, leads,
  routes_go_both_ways,
}
import ./street { Edge, Street }

part proofs/neighbors

// The lots on the way from one lot to another, including both.
pub type Route = List<Int>

type Walk { route: Route, fences: Int }

// The shortest route to each lot that can be reached from this one.
pub fn routes_from(street: Street, start: Int) -> Map<Int, Route> {
  require street.lots.get(start) is some(:lawn | :plot(_) | :house(_))
  claim every lot, route in result { lot != start and leads(street, route, start, lot) }

  // No lot is missed, and nor is a shorter way to one.
  claim every lot: Int {
    every route: Route {
      if lot != start and leads(street, route, start, lot) {
        result.has(lot) and result[lot].size <= route.size
      }
    }
  }

  claim terminates
  claim never panics

  var routes = Map<Int, Route>()

  // A lot may be worth visiting twice, since a longer way there may have saved its fence.
  var visited = Set.of([(start, 0), (start, 1)])
  var waiting = Deque<Walk>()
  waiting.push_back(Walk { route: [start], fences: 0 })
  spec var lengths = Lengths().with_entry((start, 0), 1)
  while waiting.pop_front() is some(walk) {
    invariant is_all_sound(street, start, routes, waiting.items())
    invariant records_agree(start, lengths, visited, routes)
    invariant is_shortest_first(waiting.items(), lengths)
    invariant is_explored_but_for(street, start, lengths, waiting.items())
    decreases waiting.size + visits_left(street, visited)

    spec work_left = waiting.size + visits_left(street, visited)
    onward = extend(street, walk)
    for at, longer in onward {
      invariant is_all_sound(street, start, routes, waiting.items())
      invariant records_agree(start, lengths, visited, routes)
      invariant waiting.size + visits_left(street, visited) <= work_left

      // Until every step from it has been tried, this walk is as good as still at the front.
      invariant is_shortest_first([walk] + waiting.items(), lengths)
      invariant is_explored_but_for(street, start, lengths, [walk] + waiting.items())
      invariant every tried in onward[..at] {
        is_matched(lengths, tried.end(), tried.fences, walk.route.size + 1)
      }

      lot = longer.end()
      if visited.has((lot, longer.fences)) { continue }
      proof one_more_visit(street, start, lengths, walk, waiting.items(), longer)
      prove if routes.get(lot) is some(route) { route.size <= longer.route.size }
      spec lengths = lengths.with_entry((lot, longer.fences), longer.route.size)

      spec visited_before = visited
      visited.add((lot, longer.fences))
      proof one_visit_fewer(street, visited_before, visited, (lot, longer.fences))
      if not routes.has(lot) { routes[lot] = longer.route }
      if street.household(lot) is none { waiting.push_back(longer) }
    }

    proof one_walk_fewer(street, start, lengths, walk, waiting.items())
  }

  proof no_route_is_missed(street, start, lengths)
  routes
}

fn Walk.end(self) -> Int { @route[@route.size - 1] }

// Each way that a walk can go on by one more lot.
fn extend(street: Street, walk: Walk) -> List<Walk> {
  proved require walk.route.size >= 1 and may_go_on(street, walk.route[0], walk)
  claim every longer in result {
    is_sound(street, walk.route[0], longer) and longer.route.size == walk.route.size + 1
  }

  claim every next: Int {
    fences = walk.fences + Int(between(street, walk.end(), next) == :fence)
    if is_step(street, walk.end(), next) and fences <= 1 {
      any longer in result { longer.end() == next and longer.fences == fences }
    }
  }

  var walks = List<Walk>()
  for next in street.grid.around(walk.end()) {
    boundary = street.boundary(Edge(walk.end(), next))
    if boundary is :hedge | :lane or street.lots[next] is :tree | :pond { continue }
    fences = if boundary == :fence { walk.fences + 1 } else { walk.fences }
    if fences <= 1 { walks.push(Walk { route: walk.route + [next], fences }) }
  }

  walks
}

// The homes that adjoin this one, lowest first. A lot that isn't a home has no neighbors.
pub fn neighbors_of(street: Street, home: Int) -> List<Int> {
  claim every other: Int { result.has(other) == adjoin(street, home, other) }

  if street.household(home) is none { return [] }
  routes = routes_from(street, home)
  street.homes().filter(other => routes.has(other))
}

// The route between each pair of neighbors, by their lots, with the lower one first.
pub type Links = Map<(Int, Int), Route>

pub fn links(street: Street) -> Links {
  claim every pair, route in result { is_link(street, pair, route) }
  claim every low: Int {
    every high: Int {
      if low < high and adjoin(street, low, high) { result.has((low, high)) }
    }
  }

  var found: Links = Map()
  homes = street.homes()
  for at, home in homes {
    invariant every pair, route in found { is_link(street, pair, route) }
    invariant has_links_of(street, homes[..at], found)

    routes = routes_from(street, home)
    for other, route in routes {
      invariant every pair, kept in found { is_link(street, pair, kept) }
      invariant has_links_of(street, homes[..at], found)
      invariant every high: Int {
        if home < high and adjoin(street, home, high) { found.has((home, high)) or _rest.has(high) }
      }

      if home < other and street.household(other) is not none { found[(home, other)] = route }
    }
  }

  found
}

pub spec fn is_link(street: Street, pair: (Int, Int), route: Route) -> Bool {
  opaque

  (low, high) = pair
  low < high and adjoin(street, low, high) and is_shortest(street, route, low, high)
}

// Two neighbors use the same route in both directions, so that they wear a single path.
pub fn route_between(all: Links, from: Int, to: Int) -> Route {
  route = all.get((min(from, to), max(from, to))) else panic("those homes don't adjoin")
  if from < to { route } else { route.reversed() }
}

// A gift between any two neighbors has a route to be drawn along, in whichever direction it goes.
pub proof fn every_gift_has_a_route(street: Street, giver: Int, taker: Int) {
  require adjoin(street, giver, taker)
  claim if links(street) returns all {
    route_between(all, giver, taker) returns _
      and leads(street, route_between(all, giver, taker), giver, taker)
  }

  adjoining_is_mutual(street, giver, taker)
  if links(street) returns all and taker < giver {
    routes_go_both_ways(street, all[(taker, giver)], taker, giver)
  }
}

// Where people may walk, which the search in neighbors.stet is proved to find. None of this runs.
// It judges a whole route at once, and knows nothing of how one is found.
import ./street { Boundary, Edge, Street }

// Two homes adjoin if any route at all leads from one to the other.
pub spec fn adjoin(street: Street, home: Int, other: Int) -> Bool {
  street.is_home(home) and street.is_home(other) and can_reach(street, home, other)
}

pub spec fn can_reach(street: Street, from: Int, to: Int) -> Bool {
  from != to and any route: List<Int> { leads(street, route, from, to) }
}

pub spec fn is_shortest(street: Street, route: [Int], from: Int, to: Int) -> Bool {
  leads(street, route, from, to) and every other: List<Int> {
    if leads(street, other, from, to) { route.size <= other.size }
  }
}

// A route goes a step at a time, through nobody's house, and over one fence at most.
pub spec fn leads(street: Street, route: [Int], from: Int, to: Int) -> Bool {
  route.size >= 1
    and route[0] == from
    and route[route.size - 1] == to
    and (every i in 1..route.size { is_step(street, route[i - 1], route[i]) })
    and (every i in 1..route.size - 1 { not street.is_home(route[i]) })
    and fences_on(street, route) <= 1
}

// A step is through a gate or over a fence, so never through a hedge or over the open lane.
pub spec fn is_step(street: Street, from: Int, to: Int) -> Bool {
  street.grid.are_side_by_side(from, to)
    and is_clear(street, from)
    and is_clear(street, to)
    and between(street, from, to) is :gate | :fence
}

pub spec fn is_clear(street: Street, lot: Int) -> Bool {
  street.lots.get(lot) is some(:lawn | :plot(_) | :house(_))
}

pub spec fn fences_on(street: Street, route: [Int]) -> Int {
  claim result >= 0

  if route.size < 2 { return 0 }
  last = route.size - 1
  fences_on(street, route[..last]) + Int(between(street, route[last - 1], route[last]) == :fence)
}

pub spec fn between(street: Street, one: Int, other: Int) -> Boundary {
  street.boundary(
    if one < other { Edge { low: one, high: other } } else { Edge { low: other, high: one } }
  )
}

// Whoever can give to a neighbor can be given to by them, and the way back is the same route.
pub proof fn routes_go_both_ways(street: Street, route: List<Int>, from: Int, to: Int) {
  require leads(street, route, from, to)
  claim leads(street, route.reversed(), to, from)

  same_fences_backward(street, route, route.reversed())
}

pub proof fn adjoining_is_mutual(street: Street, home: Int, other: Int) {
  require adjoin(street, home, other)
  claim adjoin(street, other, home)

  prove every route: List<Int> {
    if leads(street, route, home, other) { can_reach(street, other, home) }
  } by {
    routes_go_both_ways(street, route, home, other)
  }
}

proof fn same_fences_backward(street: Street, route: [Int], back: [Int]) {
  require back.size == route.size and every i, lot in back { lot == route[route.size - 1 - i] }
  claim fences_on(street, back) == fences_on(street, route)

  prove every n in 1..=route.size {
    fences_on(street, back[..n]) + fences_on(street, route[..route.size + 1 - n])
      == fences_on(street, route)
  }
}

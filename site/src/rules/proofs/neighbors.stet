// Why the search in `routes_from` finds the shortest route to every lot that has one.
//
// A visit is a lot, and how many fences were crossed on the way. Each visit is either waiting, or
// has had every step from it tried. So once nothing waits, the search has kept up with any route,
// step for step.
part of neighbors

// The size of the route that made each visit. Only the proof keeps this.
type Lengths = SpecMap<(Int, Int), Int>

spec fn is_sound(street: Street, start: Int, walk: Walk) -> Bool {
  end = walk.route.last() else return false
  leads(street, walk.route, start, end)
    and is_clear(street, end)
    and walk.fences == fences_on(street, walk.route)
}

spec fn may_go_on(street: Street, start: Int, walk: Walk) -> Bool {
  is_sound(street, start, walk) and (walk.route.size == 1 or not street.is_home(walk.end()))
}

spec fn is_all_sound(street: Street, start: Int, routes: Map<Int, Route>, waiting: [Walk]) -> Bool {
  (every walk in waiting { may_go_on(street, start, walk) })
    and every lot, route in routes { lot != start and leads(street, route, start, lot) }
}

// The route that's kept for a lot is as long as the shorter of the visits to it.
spec fn records_agree(
  start: Int,
  lengths: Lengths,
  visited: Set<(Int, Int)>,
  routes: Map<Int, Route>,
) -> Bool {
  lengths.get((start, 0)) == 1
    and (every visit: (Int, Int) {
      visited.has(visit) == (lengths.has(visit) or visit == (start, 1))
    })
    and (every lot, route in routes {
      lengths.get((lot, 0)) == route.size or lengths.get((lot, 1)) == route.size
    })
    and every visit, length in lengths {
      visit.0 == start or (routes.get(visit.0) is some(route) and route.size <= length)
    }
}

// Walks wait in order of length, and no visit is more than a step ahead of any of them.
spec fn is_shortest_first(waiting: [Walk], lengths: Lengths) -> Bool {
  opaque

  every sooner, walk in waiting {
    (every later in sooner..waiting.size { 0 <= waiting[later].route.size - walk.route.size <= 1 })
      and every _, length in lengths { length <= walk.route.size + 1 }
  }
}

// The search has got to this lot with no more fences than these, and in no more steps.
spec fn is_matched(lengths: Lengths, lot: Int, fences: Int, length: Int) -> Bool {
  (lengths.get((lot, 0)) is some(open) and open <= length)
    or (fences == 1 and lengths.get((lot, 1)) is some(fenced) and fenced <= length)
}

spec fn is_explored(
  street: Street,
  start: Int,
  lengths: Lengths,
  visit: (Int, Int),
  length: Int,
) -> Bool {
  (lot, fences) = visit
  if lot != start and street.is_home(lot) { return true }
  every next: Int {
    crossed = fences + Int(between(street, lot, next) == :fence)
    if is_step(street, lot, next) and crossed <= 1 {
      is_matched(lengths, next, crossed, length + 1)
    }
  }
}

spec fn is_explored_but_for(street: Street, start: Int, lengths: Lengths, waiting: [Walk]) -> Bool {
  opaque

  every visit, length in lengths {
    is_explored(street, start, lengths, visit, length)
      or any walk in waiting { makes(walk, visit, length) }
  }
}

spec fn makes(walk: Walk, visit: (Int, Int), length: Int) -> Bool {
  walk.route.last() == visit.0 and walk.fences == visit.1 and walk.route.size == length
}

proof fn one_more_visit(
  street: Street,
  start: Int,
  lengths: Lengths,
  walk: Walk,
  waiting: [Walk],
  longer: Walk,
) {
  require longer.route.size == walk.route.size + 1 and longer.end() != start
  require not lengths.has((longer.end(), longer.fences))
  require is_shortest_first([walk] + waiting, lengths)
  require is_explored_but_for(street, start, lengths, [walk] + waiting)

  spec grown = lengths.with_entry((longer.end(), longer.fences), longer.route.size)
  spec behind = if street.is_home(longer.end()) { waiting } else { waiting + [longer] }
  claim every _, length in lengths { length <= longer.route.size }
  claim is_shortest_first([walk] + behind, grown)
  claim is_explored_but_for(street, start, grown, [walk] + behind)

  prove every visit, length in lengths {
    if is_explored(street, start, lengths, visit, length) {
      is_explored(street, start, grown, visit, length)
    }
  }
}

proof fn one_walk_fewer(street: Street, start: Int, lengths: Lengths, walk: Walk, waiting: [Walk]) {
  require walk.route.size >= 1
  require is_explored(street, start, lengths, (walk.end(), walk.fences), walk.route.size)
  require is_shortest_first([walk] + waiting, lengths)
  require is_explored_but_for(street, start, lengths, [walk] + waiting)
  claim is_shortest_first(waiting, lengths) and is_explored_but_for(street, start, lengths, waiting)
}

proof fn no_route_is_missed(street: Street, start: Int, lengths: Lengths) {
  require lengths.get((start, 0)) == 1 and is_explored_but_for(street, start, lengths, [])
  claim every lot: Int {
    every route: Route {
      if leads(street, route, start, lot) {
        is_matched(lengths, lot, fences_on(street, route), route.size)
      }
    }
  } by {
    keeps_up_with(street, start, lengths, route, lot)
  }
}

proof fn keeps_up_with(street: Street, start: Int, lengths: Lengths, route: [Int], lot: Int) {
  require lengths.get((start, 0)) == 1 and is_explored_but_for(street, start, lengths, [])
  require leads(street, route, start, lot)
  claim is_matched(lengths, lot, fences_on(street, route), route.size)

  last = route.size - 1
  if last > 0 {
    keeps_up_with(street, start, lengths, route[..last], route[last - 1])
  }
}

// The search ends, since a lot has only two visits to be made.
spec fn visits_left(street: Street, visited: Set<(Int, Int)>) -> Int {
  opaque

  claim result >= 0

  lots = range_list(0, street.lots.size)
  lots.count(lot => not visited.has((lot, 0))) + lots.count(lot => not visited.has((lot, 1)))
}

proof fn one_visit_fewer(
  street: Street,
  sooner: Set<(Int, Int)>,
  later: Set<(Int, Int)>,
  made: (Int, Int),
) {
  require 0 <= made.0 < street.lots.size and 0 <= made.1 <= 1 and not sooner.has(made)
  require every visit: (Int, Int) { later.has(visit) == (sooner.has(visit) or visit == made) }
  claim visits_left(street, later) < visits_left(street, sooner)

  lots = range_list(0, street.lots.size)
  if made.1 == 0 {
    count_differs_at(lots, made.0, lot => not sooner.has((lot, 0)), lot => not later.has((lot, 0)))
  } else {
    count_differs_at(lots, made.0, lot => not sooner.has((lot, 1)), lot => not later.has((lot, 1)))
  }
}

// How far `links` has got.
spec fn has_links_of(street: Street, homes: [Int], found: Links) -> Bool {
  every low in homes {
    every high: Int {
      if low < high and adjoin(street, low, high) { found.has((low, high)) }
    }
  }
}

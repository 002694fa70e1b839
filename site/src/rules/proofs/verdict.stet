// Why the search in `nearest_of` misses no home, and why any way from the grower is a last chance.
part of verdict

proof fn more_gifts_will_do(area: Neighborhood, avoided: [Int], from: Int, gifts: Int) {
  claim every to: Int {
    if could_pass(area, avoided, from, to, gifts) { could_pass(area, avoided, from, to, gifts + 1) }
  }

  if gifts >= 0 { more_gifts_will_do(area, avoided, from, gifts - 1) }
}

proof fn one_gift_farther(
  area: Neighborhood,
  avoided: [Int],
  from: Int,
  gifts: Int,
  reached: [Int],
  next: [Int],
) {
  require gifts >= 0
  require every home: Int {
    reached.has(home) == could_pass(area, avoided, from, home, gifts)
  }

  require every home: Int {
    next.has(home)
      == (not reached.has(home)
        and any giver in reached { may_receive(area, giver, avoided, home) })
  }

  claim every home: Int {
    (reached.has(home) or next.has(home)) == could_pass(area, avoided, from, home, gifts + 1)
  }

  more_gifts_will_do(area, avoided, from, gifts)
}

// Once one more gift reaches nobody new, no number of them will.
proof fn goes_no_farther(area: Neighborhood, avoided: [Int], from: Int, gifts: Int) {
  require gifts >= 0 and every to: Int {
    could_pass(area, avoided, from, to, gifts + 1) == could_pass(area, avoided, from, to, gifts)
  }

  claim every to: Int {
    every more: Int {
      if could_pass(area, avoided, from, to, more) { could_pass(area, avoided, from, to, gifts) }
    }
  } by {
    stays_within(area, avoided, from, gifts, more)
  }
}

proof fn stays_within(area: Neighborhood, avoided: [Int], from: Int, gifts: Int, more: Int) {
  require gifts >= 0 and every to: Int {
    could_pass(area, avoided, from, to, gifts + 1) == could_pass(area, avoided, from, to, gifts)
  }

  claim every to: Int {
    if could_pass(area, avoided, from, to, more) { could_pass(area, avoided, from, to, gifts) }
  }

  if more >= 0 { stays_within(area, avoided, from, gifts, more - 1) }
}

// A way from the grower has a last home that's one of the stops, and avoids them all from there.
proof fn leaves_from_a_stop(area: Neighborhood, stops: [Int], to: Int, gifts: Int) {
  require stops.size >= 1
  claim if could_pass(area, [], stops[0], to, gifts) {
    any stop in 0..stops.size { could_pass(area, stops, stops[stop], to, gifts) }
  }

  if gifts >= 0 {
    prove every giver: Int {
      if could_pass(area, [], stops[0], giver, gifts - 1) {
        any stop in 0..stops.size { could_pass(area, stops, stops[stop], giver, gifts - 1) }
      }
    } by {
      leaves_from_a_stop(area, stops, giver, gifts - 1)
    }
  }
}

proof fn reaches_its_stop(area: Neighborhood, stops: [Int], stop: Int) {
  require 0 <= stop < stops.size
  require every i in 1..stops.size { may_receive(area, stops[i - 1], [], stops[i]) }
  claim could_pass(area, [], stops[0], stops[stop], stop)

  if stop > 0 { reaches_its_stop(area, stops, stop - 1) }
}

// Two ways that meet make one.
proof fn goes_on(
  area: Neighborhood,
  avoided: [Int],
  from: Int,
  middle: Int,
  first_gifts: Int,
  to: Int,
  gifts: Int,
) {
  require could_pass(area, [], from, middle, first_gifts)
  claim if could_pass(area, avoided, middle, to, gifts) {
    could_pass(area, [], from, to, first_gifts + gifts)
  }

  if gifts > 0 {
    prove every giver: Int {
      if could_pass(area, avoided, middle, giver, gifts - 1) {
        could_pass(area, [], from, giver, first_gifts + gifts - 1)
      }
    } by {
      goes_on(area, avoided, from, middle, first_gifts, giver, gifts - 1)
    }

    more_gifts_will_do(area, [], from, first_gifts + gifts - 1)
  }
}

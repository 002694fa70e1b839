import ./almanac { county_fair, grumps_row, over_the_fence, plot_thickens, summers }
import ./building { Kit }
import ./sketch { street_of, write }
import ./street { Edge }

fn pressed(summer: Summer, sketch: Str) -> Text {
  street = summer.read_street(sketch) else panic("that street couldn't have been built")
  write(nudge(summer, street, spot_to_nudge(summer, street) else panic("that's the answer")))
}

test "a piece comes from the tray, and the one in its way goes back there" {
  expect pressed(over_the_fence, ".|G|U|P|.\n=========\n*|S|B|.|~")
    == ".|G|U|F|.\n=========\n*|S|B|.|~"
}

test "a piece that's on the wrong lot is moved, and trades places with the one in its way" {
  expect pressed(over_the_fence, "F|G|U|.|.\n=========\n*|S|B|.|~")
    == ".|G|U|F|.\n=========\n*|S|B|.|~"
  expect pressed(over_the_fence, "F|G|U|P|.\n=========\n*|S|B|.|~")
    == "P|G|U|F|.\n=========\n*|S|B|.|~"
}

test "of several like it, the first that's out of place is moved" {
  expect pressed(plot_thickens, "*|.|P|K|z\n- - - - -\n.|.|F|.|~\n=========\n.|B|z|z|*")
    == "*|.|P|K|z\n- - - - -\n.|.|F|z|~\n=========\n.|B|.|z|*"
}

test "a hedge that's in the way of a gate from the lane goes to the tray" {
  expect pressed(grumps_row, "U|P|U|B|U\n- # - - -\nS|G|~|F#t\n==+===+==\n*|K|U|.|*")
    == "U|P|U|B|U\n- # - - -\nS|G|~|F+t\n======+==\n*|K|U|.|*"
}

test "spare gates and hedges are taken away together, by their lower lot and then their higher" {
  summer = county_fair
  kit = Kit { ..summer.kit, tray: summer.kit.tray + [Piece.gate, Piece.hedge] }
  roomy = Summer { ..summer, kit }
  var street = copy summer.answer
  street.add_gate(Edge(2, 7))
  street.add_hedge(Edge(3, 4))
  street.add_hedge(Edge(2, 3))
  for edge in [Edge(2, 3), Edge(2, 7), Edge(3, 4)] {
    expect spot_to_nudge(roomy, street) == Spot.edge(edge)
    street = nudge(roomy, street, :edge(edge))
  }

  expect street == summer.answer and spot_to_nudge(roomy, street) is none
}

// Puts the tray's pieces on free spots, by a draw for each. Some are left in the tray, and half go
// where the answer has a piece, so that they're often right or in the way.
fn scattered(summer: Summer, draws: [u8]) -> Street {
  var street = copy summer.kit.bare
  spots = spots_of(street.grid)
  for i, piece in summer.kit.tray {
    draw = Int(draws[i])
    free = spots.filter(spot => {
      summer.kit.check_fit(piece, spot) catch _ { return false }
      piece_at(street, spot) is none
        and (draw % 2 == 0 or piece_at(summer.answer, spot) is not none)
    })

    if draw % 7 == 0 or free.is_empty() { continue }
    street = summer.kit.put(street, Held { piece }, free[draw / 2 % free.size])
  }

  street
}

// The order that README.md gives, worded apart from the code that it checks.
fn rank(answer: Street, spot: Spot) -> (Bool, Bool, Int, Int) {
  is_taken_away = piece_at(answer, spot) is none
  match spot {
    :lot(lot) => (is_taken_away, false, lot, lot)
    :edge(edge) => (is_taken_away, true, edge.low, edge.high)
  }
}

test "from any street, presses go in order, disturb nothing that's right, and end at the answer" (
  draws: [u8; 15],
) {
  for summer in summers.filter(it => not it.is_free()) {
    (answer, spots) = (summer.answer, spots_of(summer.answer.grid))
    var street = scattered(summer, draws)
    while street != answer {
      right = spots.filter(it => piece_at(street, it) == piece_at(answer, it))
      spot = spot_to_nudge(summer, street) else panic("the neighbor gave up")
      expect spots.filter(it => not right.has(it)).min_by(it => rank(answer, it)) == spot

      // A household or a plot is never just taken away.
      expect spot is :edge(_) or piece_at(answer, spot) is not none
      street = nudge(summer, street, spot)
      expect (right + [spot]).all(it => piece_at(street, it) == piece_at(answer, it))
      expect summer.kit.allows(street)
    }

    expect spot_to_nudge(summer, street) is none
  }
}

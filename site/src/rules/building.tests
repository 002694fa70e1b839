import ./sketch { street_of, write }
import ./street { Edge }

const pickler = Piece.house(:pickler)
const baker = Piece.house(:baker)

fn small_kit() -> Kit {
  Kit { bare: street_of("G#.|.\n=====\n*|.|."), tray: [pickler, baker, :gate, :gate, :hedge] }
}

test "a new piece sends the one in its way back to the tray" {
  kit = small_kit()
  street = kit.put(street_of("G#P|.\n=====\n*|.|."), Held { piece: baker }, :lot(1))
  expect write(street) == "G#B|.\n=====\n*|.|."
  expect kit.left(street, pickler) == 1 and kit.left(street, baker) == 0
  expect kit.left(street, :hedge) == 1
}

test "a moved piece trades places with the one in its way" {
  street = street_of("G#P|B\n=====\n*|.|.")
  held = Held { piece: baker, from: Spot.lot(2) }
  expect write(small_kit().put(street, held, :lot(1))) == "G#B|P\n=====\n*|.|."
  expect small_kit().put(street, held, :lot(2)) == street
}

test "each mistake has its own refusal" {
  kit = small_kit()
  street = street_of("G#P#.\n==+==\n*|.|.")
  expect kit.put(street, Held { piece: baker }, :lot(each(0, 3))) fails Refusal.was_here
  expect kit.put(street, Held { piece: :gate }, :edge(Edge(0, 1))) fails Refusal.was_here
  expect kit.put(street, Held { piece: baker }, :edge(Edge(4, 5))) fails Refusal.needs_lot
  expect kit.put(street, Held { piece: :gate }, :lot(2)) fails Refusal.needs_edge
  expect kit.put(street, Held { piece: pickler }, :lot(2)) fails Refusal.none_left

  gate_on_lane = Held { piece: :gate, from: Spot.edge(Edge(1, 4)) }
  expect kit.put(street, gate_on_lane, :edge(Edge(1, 2))) fails Refusal.hedge_on_lane
}

test "a piece can't be moved from where it no longer is" {
  street = street_of("G#P|.\n=====\n*|.|.")
  held = Held { piece: baker, from: Spot.lot(each(1, 2)) }
  expect small_kit().put(street, held, :lot(4)) fails Refusal.has_moved
}

test "a kit doesn't allow a street that has been tampered with" {
  expect not small_kit().allows(
    street_of(
      each(
        ".#G|.\n=====\n*|.|.",
        "G|.|.\n=====\n*|.|.",
        "G#.|.\n=====\n.|.|.",
        "G#.|~\n=====\n*|.|.",
        "G#P|P\n=====\n*|.|.",
        "G#.\n===\n*|.",
      )
    )
  )
}

type Step = add(piece: u8, to: u8) | move(from: u8, to: u8) | remove(from: u8)

test "no run of steps leads to a street that the kit doesn't allow" (steps: List<Step>) {
  kit = small_kit()
  spots = spots_of(kit.bare.grid)
  var street = kit.bare
  for step in steps {
    (held, to) = match step {
      :add(piece, to) => (Held { piece: all_pieces[Int(piece) % all_pieces.size] }, to)
      :move(from, to) => {
        spot = spots[Int(from) % spots.size]
        (Held { piece: piece_at(street, spot) else continue, from: spot }, to)
      }
      :remove(from) => {
        street = kit.remove(street, spots[Int(from) % spots.size])
        continue
      }
    }

    street = kit.put(street, held, spots[Int(to) % spots.size]) catch _ { continue }
  }

  expect kit.allows(street)
}

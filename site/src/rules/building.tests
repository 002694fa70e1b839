import ./almanac { summers }
import ./sketch { street_of, write }
import ./street { Edge }

const pickler = Piece.house(:pickler)
const baker = Piece.house(:baker)

fn small_kit() -> Kit {
  Kit { bare: street_of("G#.|.\n=====\n*|.|."), tray: [pickler, baker, :gate, :gate, :hedge] }
}

test "a new piece sends the one in its way back to the tray" {
  kit = small_kit()
  street = kit.put(street_of("G#P|.\n=====\n*|.|."), Held { piece: baker }, :lot(1))
  expect write(street) == "G#B|.\n=====\n*|.|."
  expect kit.left(street, pickler) == 1 and kit.left(street, baker) == 0
  expect kit.left(street, :hedge) == 1
}

test "a moved piece trades places with the one in its way" {
  street = street_of("G#P|B\n=====\n*|.|.")
  held = Held { piece: baker, from: Spot.lot(2) }
  expect write(small_kit().put(street, held, :lot(1))) == "G#B|P\n=====\n*|.|."
  expect small_kit().put(street, held, :lot(2)) == street
}

test "each mistake has its own refusal" {
  kit = small_kit()
  street = street_of("G#P#.\n==+==\n*|.|.")
  expect kit.put(street, Held { piece: baker }, :lot(each(0, 3))) fails Refusal.was_here
  expect kit.put(street, Held { piece: :gate }, :edge(Edge(0, 1))) fails Refusal.was_here
  expect kit.put(street, Held { piece: baker }, :edge(Edge(4, 5))) fails Refusal.needs_lot
  expect kit.put(street, Held { piece: :gate }, :lot(2)) fails Refusal.needs_edge
  expect kit.put(street, Held { piece: pickler }, :lot(2)) fails Refusal.none_left

  gate_on_lane = Held { piece: :gate, from: Spot.edge(Edge(1, 4)) }
  expect kit.put(street, gate_on_lane, :edge(Edge(1, 2))) fails Refusal.hedge_on_lane
}

test "a piece can't be moved from where it no longer is" {
  street = street_of("G#P|.\n=====\n*|.|.")
  held = Held { piece: baker, from: Spot.lot(each(1, 2)) }
  expect small_kit().put(street, held, :lot(4)) fails Refusal.has_moved
}

test "a kit doesn't allow a street that has been tampered with" {
  expect not small_kit().allows(
    street_of(
      each(
        ".#G|.\n=====\n*|.|.",
        "G|.|.\n=====\n*|.|.",
        "G#.|.\n=====\n.|.|.",
        "G#.|~\n=====\n*|.|.",
        "G#P|P\n=====\n*|.|.",
        "G#.\n===\n*|.",
      )
    )
  )
}

type Step = add(piece: u8, to: u8) | move(from: u8, to: u8) | remove(from: u8)

// A plain model, in which each piece is either in the tray or on one spot.
data Model { tray: List<Piece>, placed: Map<Spot, Piece> = Map() }

fn Model.put(edit self, held: Held, to: Spot) {
  if held.from == to { return }
  if held.from is some(from) {
    _ = @placed.swap_remove(from)
    if @placed.get(to) is some(other) { @placed[from] = other }
  } else {
    @remove(to)
    _ = @tray.remove(@tray.find(held.piece) else panic("that piece wasn't in the tray"))
  }

  @placed[to] = held.piece
}

fn Model.remove(edit self, spot: Spot) {
  if @placed.swap_remove(spot) is some(piece) { @tray.push(piece) }
}

// An even choice is among the likely ones, or on a large street most steps would do nothing.
fn choose<T: Copy>(choice: u8, likely: [T], all: [T]) -> T {
  among = if choice % 2 == 0 and not likely.is_empty() { likely } else { all }
  among[Int(choice / 2) % among.size]
}

test "after each step with any kit, every piece is where a plain model has it" (steps: List<Step>) {
  kits = [small_kit()] + summers.map(summer => summer.kit)
  for kit in kits {
    spots = spots_of(kit.bare.grid)
    var street = copy kit.bare, model = Model { tray: kit.tray }
    for spot in spots { model.placed[spot] = piece_at(street, spot) else continue }
    fixed = model.placed.keys()
    for step in steps {
      taken = model.placed.keys().filter(spot => not fixed.has(spot))
      match step {
        :add(piece, to) => {
          held = Held {
            piece: choose(piece, all_pieces.filter(it => kit.tray.has(it)), all_pieces),
          }

          try_put(kit, edit street, edit model, held, spots[Int(to) % spots.size])
        }
        :move(from, to) => {
          spot = choose(from, taken, spots)
          held = Held { piece: piece_at(street, spot) else continue, from: spot }
          try_put(kit, edit street, edit model, held, choose(to, taken, spots))
        }
        :remove(from) => {
          spot = choose(from, taken, spots)
          street = kit.remove(street, spot)
          if not fixed.has(spot) { model.remove(spot) }
        }
      }

      expect kit.allows(street)
      expect spots.all(spot => piece_at(street, spot) == model.placed.get(spot))
      expect all_pieces.all(piece => kit.left(street, piece) == model.tray.count(it => it == piece))
    }
  }
}

fn try_put(kit: Kit, edit street: Street, edit model: Model, held: Held, to: Spot) {
  street = kit.put(street, held, to) catch _ { return }
  model.put(held, to)
}

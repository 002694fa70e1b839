// Dragging a piece, from the tray or from the street. Nothing changes until it's dropped.
import page
import ../rules/building { Held }
import ../rules/dropping { spot_taken }
import ../rules/pieces { Spot }
import ../scene/layout { Point }
import ../words/descriptions { describe_removal }
import ./game
import ./hand
import ./messages
import ./screen

// A press that moves fewer pixels than this is a click.
const slack = 8.0

data Grip { piece: Held, pointer_id: Int, origin: Point }

var grip: Grip? = none
var was_dragged = false

// While a piece is being dragged, these are its place in the window and the spot that it's over.
pub var pointer: Point? = none
pub var target: Spot? = none

fn position(event: PointerEvent) -> Point { Point { x: event.client_x, y: event.client_y } }

// `piece` is none if the press was on something that doesn't move.
pub fn begin(piece: Held?, event: PointerEvent) {
  cancel()
  @was_dragged = false
  if event.button == 0 and piece is some(held) {
    @grip = Grip { piece: held, pointer_id: event.id, origin: position(event) }
  }
}

pub fn follow(event: PointerEvent) {
  gripped = @grip else return
  if gripped.pointer_id != event.id { return }
  if @pointer is none {
    if gripped.origin.distance(position(event)) < slack { return }

    // The keyboard may have moved the piece since it was pressed.
    if gripped.piece.from is some(from) and hand.movable_at(from) != gripped.piece {
      return cancel()
    }

    hand.pick_up(gripped.piece)
    @was_dragged = true
  }

  @pointer = position(event)
  @target = spot_under(position(event))
}

pub fn drop(event: PointerEvent) {
  if @grip?.pointer_id == event.id { end_at(@target) }
}

// A piece that's dropped off the street, where `place` is none, goes back to the tray.
pub fn end_at(place: Spot?) {
  if @pointer is not none and hand.held is some(piece) {
    was = game.street
    if place is some(spot) { _ = hand.place(piece, spot) } else { hand.put_back() }

    // A swipe that was meant to scroll is a drag too, so no piece goes without a word.
    if game.street != was and spot_taken(was, piece, place) is some(taken) {
      messages.announce(describe_removal("You", was, taken))
    }
  }

  cancel()
}

pub fn cancel() {
  if @pointer is not none { hand.let_go() }
  @grip = none
  @pointer = none
  @target = none
}

// A browser ends a drag with a click on the place where it began, which has to be ignored. A click
// from the keyboard has no count.
pub fn is_real_click(event: PointerEvent) -> Bool { event.click_count == 0 or not @was_dragged }

fn spot_under(at: Point) -> Spot? {
  // On a phone, the tray floats over part of the street.
  if at.y >= (try page.rect(".tray")).y { return none }

  board = try page.rect("#board")
  scale = screen.layout.size().x / board.width
  point = Point { x: (at.x - board.x) * scale, y: (at.y - board.y) * scale }
  if not screen.layout.contains(point) { return none }
  if hand.has_edge_piece {
    Spot.edge(try screen.layout.nearest_edge(point))
  } else {
    Spot.lot(try screen.layout.nearest_lot(point))
  }
}

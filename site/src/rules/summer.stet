// A summer is one puzzle, or the free street that has no goals.
import ./beds { tender_of }
import ./building { Kit }
import ./goals { Goal }
import ./harvest { Trip }
import ./pieces { Piece, all_pieces }
import ./rights_of_way { can_reach }
import ./sketch
import ./street { Street }

pub data Summer {
  // Saved games and shared links use the id, so it mustn't change.
  key id: Text,
  title: Text,
  story: Text,
  hint: Text,
  kit: Kit,
  goals: List<Goal>,
  // A street that wins every ribbon. With no goals, it's an example to start from.
  answer: Street,
} where kit.allows(answer)

pub fn Summer.is_free(self) -> Bool { @goals.is_empty() }

pub fn Summer.opening(self) -> Street {
  if @is_free() { @answer } else { @kit.bare }
}

// Reads a sketch from outside the page. It's none unless the player could have built that street.
pub fn Summer.read_street(self, text: Str) -> Street? {
  claim if result is some(street) { @kit.could_build(street) }

  // Nor is any such street refused, which would lose a saved one.
  claim if sketch.parse(text) is some(street) and @kit.could_build(street) { result == street }

  street = try sketch.parse(text)
  if @kit.allows(street) { street } else { none }
}

pub fn Summer.ribbons(self, trips: [Trip]) -> Int {
  claim result + @goals.count(goal => not goal.is_met(trips)) == @goals.size

  @goals.count(goal => goal.is_met(trips))
}

// A reason that a street can't be harvested yet.
pub type Chore = nobody_home | unplaced(List<Piece>) | out_of_reach(plot: Int)

// What has to be done before the harvest, if anything. A puzzle can't be made easier by leaving a
// surplus in the tray or out of reach.
pub fn Summer.chore(self, street: Street) -> Chore? {
  claim (result is none) == @is_ready(street)

  if street.homes().is_empty() { return Chore.nobody_home }
  if @is_free() { return none }

  unplaced = all_pieces.filter(piece => not piece.goes_on_edge() and @kit.left(street, piece) > 0)
  if unplaced.size > 0 { return Chore.unplaced(unplaced) }

  for lot, content in street.lots {
    if content is :plot(_) and tender_of(street, lot) is none { return Chore.out_of_reach(lot) }
  }

  none
}

pub spec fn Summer.is_ready(self, street: Street) -> Bool {
  is_all_placed = every piece: Piece { piece is :gate | :hedge or @kit.left(street, piece) <= 0 }
  is_all_tended = every lot, content in street.lots {
    if content is :plot(_) {
      any home: Int { street.is_home(home) and can_reach(street, lot, home) }
    }
  }

  (any home: Int { street.is_home(home) })
    and (@goals.is_empty() or (is_all_placed and is_all_tended))
}

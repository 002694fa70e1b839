// The things that a player does which touch more than one part of the state.
import ../rules/summer { Summer }
import ./game
import ./hand

// Nothing that refers to the street may outlast a change to it.
fn tidy_up() { hand.let_go() }

pub fn open(summer: Summer) {
  tidy_up()
  game.open(summer)
}

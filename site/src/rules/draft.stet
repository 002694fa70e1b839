// A summer's street as the player has it so far. The page keeps its street in one of these, so no
// handler can show or save a street that couldn't have been built.
import ./building { Held }
import ./pieces { Spot }
import ./street { Street }
import ./summer { Summer }

// `street` is shown, and `own` is saved. They differ only while a friend's street or an answer is
// on show.
pub type Draft {
  pub readonly summer: Summer,
  pub readonly street: Street,
  pub readonly own: Street,
}
  claim @summer.kit.could_build(@street) and @summer.kit.could_build(@own)

// A saved street is ignored if it doesn't fit its summer, as when a puzzle has been redesigned.
pub fn Draft.new(summer: Summer, saved_sketch: Str) -> Draft {
  street = summer.read_street(saved_sketch) else summer.opening()
  Draft { summer, street, own: street }
}

pub fn Draft.put(self, held: Held, spot: Spot) -> Draft {
  claim succeeds == @summer.kit.is_fair(@street, held, spot)
  claim if succeeds and @summer.kit.put(@street, held, spot) returns built {
    result.is_edit_of(self, built)
  }

  @rebuilt(@summer.kit.put(@street, held, spot))
}

pub fn Draft.remove(self, spot: Spot) -> Draft {
  claim result.is_edit_of(self, @summer.kit.remove(@street, spot))

  @rebuilt(@summer.kit.remove(@street, spot))
}

pub fn Draft.cleared(self) -> Draft {
  claim result.is_edit_of(self, @summer.kit.bare)

  @rebuilt(@summer.kit.bare)
}

pub fn Draft.showing(self, shared: Street) -> Draft {
  require @summer.kit.allows(shared)
  claim result.is_look_from(self, shared)

  Draft { ..self, street: shared }
}

fn Draft.rebuilt(self, street: Street) -> Draft {
  proved require @summer.kit.could_build(street)

  Draft { summer: @summer, street, own: street }
}

// What the player builds is both shown and saved, and replaces no street but the one on show.
pub spec fn Draft.is_edit_of(self, was: Draft, built: Street) -> Bool {
  identical(@summer, was.summer)
    and identical(@street, built)
    and identical(@own, built)
    and every other: Street {
      if was.keeps(other) and other != was.street { @keeps(other) }
    }
}

// The player could still get this street after a reload. A summer's opening and its bare street
// need no saving.
pub spec fn Draft.keeps(self, street: Street) -> Bool {
  street == @own or street == @summer.kit.bare or street == @summer.opening()
}

// Looking at somebody else's street never costs you your own.
pub spec fn Draft.is_look_from(self, was: Draft, shown: Street) -> Bool {
  identical(@summer, was.summer) and identical(@street, shown) and identical(@own, was.own)
}

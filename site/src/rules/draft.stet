// A summer's street as the player has it so far. The page keeps its street in one of these, so no
// handler can show or save a street that couldn't have been built.
import ./building { Held }
import ./harvest { Trip }
import ./nudge { nudge, spot_to_nudge }
import ./pieces { Spot }
import ./street { Street }
import ./summer { Summer }

// `street` is shown, and `own` is saved. They differ only while a friend's street or an answer is
// on show. Changing that makes it the player's own, and the one that they had is set aside.
pub type Draft {
  pub readonly summer: Summer,
  pub readonly street: Street,
  pub readonly own: Street,
  pub readonly set_aside: List<Street>,
}
  claim @summer.kit.could_build(@street) and @summer.kit.could_build(@own)
  claim every other in @set_aside { @summer.kit.could_build(other) }

// A saved street is ignored if it doesn't fit its summer, as when a puzzle has been redesigned.
pub fn Draft.new(summer: Summer, saved_sketch: Str, sketches_aside: [Text]) -> Draft {
  street = summer.read_street(saved_sketch) else summer.opening()
  set_aside = sketches_aside.filter_map(text => summer.read_street(text))
  Draft { summer, street, own: street, set_aside }
}

pub fn Draft.saves_same_as(self, other: Draft) -> Bool {
  @own == other.own and @set_aside == other.set_aside
}

// A street that's the same as one of the player's is theirs, however it came to be on show.
pub fn Draft.is_players(self) -> Bool {
  claim result == @owns(@street)

  @street == @own or @set_aside.has(@street)
}

// Keeps what the street on show has won with `trips`. `ribbons` has the most that one harvest has
// won in each summer, by its id.
pub fn Draft.award(self, trips: [Trip], edit ribbons: Map<Text, Int>) {
  spec met = @summer.goals.count(goal => goal.is_met(trips))
  claim if @owns(@street) {
    ribbons.get(@summer.id) == max((old ribbons).get(@summer.id) else 0, met)
  }

  // Somebody else's street wins nothing, no summer gains from another's, and no ribbon is lost.
  claim if not @owns(@street) { identical(ribbons, old ribbons) }
  claim every id: Text { id == @summer.id or ribbons.get(id) == (old ribbons).get(id) }
  claim every id, had in old ribbons { (ribbons.get(id) else 0) >= had }

  if not @is_players() { return }
  ribbons[@summer.id] = max(ribbons.get(@summer.id) else 0, @summer.ribbons(trips))
}

pub fn Draft.put(self, held: Held, spot: Spot) -> Draft {
  claim succeeds == @summer.kit.is_fair(@street, held, spot)
  claim if succeeds and @summer.kit.put(@street, held, spot) returns built {
    result.is_edit_of(self, built)
  }

  @rebuilt(@summer.kit.put(@street, held, spot))
}

pub fn Draft.remove(self, spot: Spot) -> Draft {
  claim result.is_edit_of(self, @summer.kit.remove(@street, spot))

  @rebuilt(@summer.kit.remove(@street, spot))
}

pub fn Draft.nudged(self) -> Draft {
  claim match spot_to_nudge(@summer, @street) {
    some(spot) => result.is_edit_of(self, nudge(@summer, @street, spot))
    none => identical(result, self)
  }

  spot = spot_to_nudge(@summer, @street) else return self
  @rebuilt(nudge(@summer, @street, spot))
}

pub fn Draft.cleared(self) -> Draft {
  claim result.is_edit_of(self, @summer.kit.bare)

  @rebuilt(@summer.kit.bare)
}

pub fn Draft.showing(self, shared: Street) -> Draft {
  require @summer.kit.allows(shared)
  claim result.is_look_from(self, shared)

  Draft { ..self, street: shared }
}

// Goes on to the next of the player's streets. They come round in turn.
pub fn Draft.switched(self) -> Draft {
  require not @set_aside.is_empty()
  claim result.is_edit_of(self, @set_aside[0])
  claim every other: Street { result.keeps(other) == @keeps(other) }

  next = @set_aside[0]
  Draft { ..self, street: next, own: next, set_aside: copy @set_aside[1..] + @own_if_built() }
}

fn Draft.rebuilt(self, street: Street) -> Draft {
  proved require @summer.kit.could_build(street)
  claim result.is_edit_of(self, street)

  set_aside = if @own == @street { @set_aside } else { @own_if_built() + @set_aside }
  Draft { summer: @summer, street, own: street, set_aside }
}

// The player's own street, unless they've made nothing of it.
fn Draft.own_if_built(self) -> List<Street> {
  if @own == @summer.kit.bare or @own == @summer.opening() { [] } else { [@own] }
}

// What the player builds is both shown and saved, and replaces no street but the one on show. No
// other street becomes theirs.
pub spec fn Draft.is_edit_of(self, was: Draft, built: Street) -> Bool {
  identical(@summer, was.summer)
    and identical(@street, built)
    and identical(@own, built)
    and (every other: Street {
      if was.keeps(other) and other != was.street { @keeps(other) }
    })
    and every other: Street {
      if @owns(other) { other == built or was.owns(other) }
    }
}

pub spec fn Draft.owns(self, street: Street) -> Bool { street == @own or @set_aside.has(street) }

// The player could still get this street after a reload. A summer's opening and its bare street
// need no saving.
pub spec fn Draft.keeps(self, street: Street) -> Bool {
  @owns(street) or street == @summer.kit.bare or street == @summer.opening()
}

// Looking at somebody else's street never costs you your own.
pub spec fn Draft.is_look_from(self, was: Draft, shown: Street) -> Bool {
  identical(@summer, was.summer)
    and identical(@street, shown)
    and identical(@own, was.own)
    and identical(@set_aside, was.set_aside)
}

// What the browser remembers between visits.
import json { Json }
import storage
import ../rules/almanac { summer_with_id, summers }
import ../rules/sketch
import ../rules/street { Street }
import ../rules/summer { Summer }

// Each summer goes by its id.
data Progress {
  current: Text = "",
  sketches: Map<Text, Text> = Map(),
  ribbons: Map<Text, Int> = Map(),
}

Progress is Json

live saved = storage.slot("too-many-zucchini", Progress {})

pub fn last_summer() -> Summer { summer_with_id(@saved.value.current) else summers[0] }

pub fn save_summer(summer: Summer) { @saved.change(it => it.current = summer.id) }

// A saved street is ignored if it doesn't fit its summer, as when a puzzle has been redesigned.
pub fn last_street(summer: Summer) -> Street {
  text = @saved.value.sketches.get(summer.id) else return summer.opening()
  summer.read_street(text) else summer.opening()
}

pub fn save_street(summer: Summer, street: Street) {
  @saved.change(it => it.sketches[summer.id] = sketch.write(street))
}

// The most that one harvest has won.
pub fn ribbons(summer: Summer) -> Int { @saved.value.ribbons.get(summer.id) else 0 }

pub fn award(summer: Summer, won: Int) {
  @saved.change(it => it.ribbons[summer.id] = max(it.ribbons.get(summer.id) else 0, won))
}

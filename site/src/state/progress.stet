// What the browser remembers between visits.
import json { Json }
import storage
import ../rules/almanac { summer_with_id, summers }
import ../rules/draft { Draft }
import ../rules/harvest { Trip }
import ../rules/sketch
import ../rules/summer { Summer }
import ./moves

// Each summer goes by its id.
data Progress {
  current: Text = "",
  sketches: Map<Text, Text> = Map(),
  set_aside: Map<Text, List<Text>> = Map(),
  ribbons: Map<Text, Int> = Map(),
}

Progress is Json

live saved = storage.slot("too-many-zucchini", Progress {}, on.outside_change: moves.catch_up())

pub fn last_summer() -> Summer { summer_with_id(@saved.value.current) else summers[0] }

pub fn save_summer(summer: Summer) { @saved.change(it => it.current = summer.id) }

pub fn last_draft(summer: Summer) -> Draft {
  Draft(
    summer,
    @saved.value.sketches.get(summer.id) else "",
    @saved.value.set_aside.get(summer.id) else [],
  )
}

pub fn save_draft(changed: Draft) {
  @saved.change(it => {
    it.sketches[changed.summer.id] = sketch.write(changed.own)
    it.set_aside[changed.summer.id] = changed.set_aside.map(sketch.write)
  })
}

// The most that one harvest has won.
pub fn ribbons(summer: Summer) -> Int { @saved.value.ribbons.get(summer.id) else 0 }

pub fn award(harvested: Draft, trips: [Trip]) {
  @saved.change(it => harvested.award(trips, edit it.ribbons))
}

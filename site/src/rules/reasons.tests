import ./households { Crop, appetite }
import ./neighbors { neighbors_of }
import ./sample_streets { random_street }
import ./sketch { street_of }

test "a tie is only between the hungriest, and whoever has had it is no rival" {
  // The first zucchini from lot 1 has the pickler, and two bakers who want less, to choose from.
  ledger = Ledger(street_of("B|U|B\n- - -\n.|P|.\n=====\n.|.|."))
  expect ledger.trips[1].stops == [1, 4] and deed_at(ledger, 1, 0) == :gave(4, :hungriest)
  expect deed_at(ledger, 1, 1) == :kept(3)
  expect ledger.trips[5].stops == [1, 0] and deed_at(ledger, 5, 0) == :gave(0, :tie)

  // The baker's tomato goes on from the grump, whose other two neighbors want none.
  expect neighbors_at(ledger, 0, 1).map(it => it.wanted) == [none, some(0), some(0)]
}

test "on any street, the reasons are those of a harvest that's counted down by hand" (seed: u32) {
  street = random_street(seed)
  ledger = Ledger(street)
  around = List.filled_by(street.lots.size, lot => neighbors_of(street, lot))
  var room = Map<(Int, Crop), Int>()
  for home, household in ledger.area.households {
    for crop in Crop.all { room[(home, crop)] = appetite(household, crop) }
  }

  for turn, trip in ledger.trips {
    var had_it = Set<Int>()
    for stop, holder in trip.stops {
      had_it.add(holder)
      listed = around[holder].map(home => Neighbor {
        home,
        wanted: if had_it.has(home) { none } else { room[(home, trip.bed.crop)] },
      })

      left = listed.filter(it => it.wanted is not none).sorted_by(it => -(it.wanted else 0))
      expected: Deed = if room[(holder, trip.bed.crop)] > 0 {
        room[(holder, trip.bed.crop)] -= 1
        :kept(room[(holder, trip.bed.crop)])
      } else {
        match left {
          [] => :composted
          [only] => :gave(only.home, :only_one_left)
          else =>
            :gave(left[0].home, if left[0].wanted == left[1].wanted { :tie } else { :hungriest })
        }
      }

      expect neighbors_at(ledger, turn, stop) == listed and deed_at(ledger, turn, stop) == expected
    }
  }
}

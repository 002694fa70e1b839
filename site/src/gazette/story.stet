// The Gazette's words, most of which are about the summer's most regifted vegetable.
import ../rules/harvest { Trip }
import ../rules/households { Crop, Household }
import ../rules/street { Street, address }

const names: List<Text> = [
  "Gerald", "Doris", "Big Lou", "Mildred", "Clarence", "Bertha", "Norman", "Agnes", "Humphrey",
  "Maude", "Otis",
]

// The same trip always gets the same name, so a friend who opens a link meets the same zucchini.
fn name_of(trip: Trip) -> Text { names[(trip.stops.sum() + trip.last_stop()) % names.size] }

fn pounds_after(passes: Int) -> Int { 1 + passes * passes }

pub fn headline(trip: Trip) -> Text {
  times: Text = match trip.passes() {
    1 => "Once"
    2 => "Twice"
    else => "{trip.passes()} Times"
  }

  "{name_of(trip)} the {trip.bed.crop.title} Changes Hands {times}"
}

pub fn subheading(trip: Trip) -> Text {
  ending = if trip.found_kitchen() { "Finds a kitchen" } else { "Laid to rest on the heap" }
  place = "{ending} at {address(trip.last_stop())}"
  if trip.bed.crop != :zucchini { return place }
  "{place}, weighing {pounds_after(trip.passes())} pounds. “The size of {likeness(trip.passes())},” say witnesses."
}

table likeness(passes: Int) -> Str {
  0..=1   => "a rolling pin"
  2       => "a baseball bat"
  3..=4   => "a dachshund"
  5..=6   => "a cello"
  7..=9   => "a canoe"
  10..=14 => "a station wagon"
  else    => "a small blimp"
}

// Says where the dead ends were, which is what a player needs to know for the next try.
pub fn compost_notice(trips: [Trip]) -> Text? {
  var heaps = Map<(Int, Crop), Int>()
  for trip in trips.filter(it => not it.found_kitchen()).sorted_by(it => it.last_stop()) {
    heaps.get_or_insert((trip.last_stop(), trip.bed.crop), 0) += 1
  }

  if heaps.size == 0 { return none }
  heaps.map((heap, count) => "{heap.1.counted(count)} at {address(heap.0)}").join(", ") + "."
}

pub data Entry { who: Text, what: Text }

// One entry for each stop.
pub fn diary(street: Street, trip: Trip) -> List<Entry> {
  var entries = List<Entry>()
  for i, stop in trip.stops {
    household = street.household(stop) else panic("a gift stopped where nobody lives")
    alike_before = trip.stops[..i].count(other => street.household(other) == household)
    what: Text = if i < trip.passes() {
      "“{excuse(household, alike_before % 3)}”"
    } else if trip.found_kitchen() {
      recipe(household, trip.bed.crop)
    } else {
      "Had nobody left to give it to, and composted it after dark."
    }

    entries.push(Entry { who: "{household.title}, {address(stop)}", what })
  }

  entries
}

table excuse(household: Household, turn: Int) -> Str {
  :gardener    | 0 => "I only planted the one seed."
  :gardener    | 1 => "How kind! I have forty."
  :gardener    | _ => "I think that's one of mine."
  :family      | 0 => "The children have learned to spot it in brownies."
  :family      | _ => "We took a vote."
  :pickler     | 0 => "There isn't a jar for it."
  :pickler     | _ => "Even the bathtub is full of brine."
  :baker       | 0 => "It won't fit in the oven."
  :baker       | _ => "Not everything can be a muffin."
  :sauce_maker | 0 => "Not in my sauce."
  :sauce_maker | _ => "My mother would never forgive me."
  :goat_keeper | 0 => "The goat said no. The goat ate my hat."
  :goat_keeper | _ => "It's frightening the goat."
  :grump       | 0 => "Get that thing off my lawn."
  :grump       | 1 => "There's nobody home."
  :grump       | _ => "You'll be hearing from my lawyer."
}

table recipe(household: Household, crop: Crop) -> Str {
  :family      | _        => "Had it for dinner, and then for three more dinners."
  :pickler     | _        => "Pickled it, and will be giving it back at Christmas."
  :baker       | :pumpkin => "Baked it in a pie, which was gone by noon."
  :baker       | _        => "Baked it into loaves, which were gone by noon."
  :sauce_maker | _        => "Simmered it all Sunday, and bottled it."
  :goat_keeper | _        => "Turned away for a moment. The goat regrets nothing."
  _            | _        => "Ate it standing up, in the garden."
}

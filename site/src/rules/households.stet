// What grows on the street, and who is there to want it. The figures are fixed, since saved streets
// and links have to give the same harvest tomorrow.

pub table Crop | title: Str | one: Str   | many: Str {
  zucchini     | "Zucchini" | "zucchini" | "zucchini"
  tomato       | "Tomato"   | "tomato"   | "tomatoes"
  cucumber     | "Cucumber" | "cucumber" | "cucumbers"
  pumpkin      | "Pumpkin"  | "pumpkin"  | "pumpkins"
}

// A number of these in words, such as "3 tomatoes".
pub fn Crop.counted(self, count: Int) -> Text { count.with_noun(@one, @many) }

// A household that preserves puts all that it keeps in jars, and any other eats it.
pub table Household | title: Str      | grows: Crop | yield: Int | preserves: Bool {
  gardener          | "Keen gardener" | :zucchini   | 6          | false
  family            | "Large family"  | :cucumber   | 3          | false
  pickler           | "Pickler"       | :tomato     | 3          | true
  baker             | "Baker"         | :tomato     | 2          | false
  sauce_maker       | "Sauce maker"   | :pumpkin    | 2          | true
  goat_keeper       | "Goat keeper"   | :pumpkin    | 3          | false
  grump             | "Grump"         | :zucchini   | 2          | false
}

// How many of a crop a household can use in one summer.
pub table appetite(household: Household, crop: Crop) -> Int {
  :gardener    | :zucchini or :tomato  => 1
  :family      | :zucchini or :tomato  => 3
  :family      | _                     => 1
  :pickler     | :zucchini             => 4
  :pickler     | :cucumber             => 3
  :baker       | :zucchini or :pumpkin => 3
  :sauce_maker | :zucchini             => 1
  :sauce_maker | :tomato               => 5
  :goat_keeper | _                     => 2
  _            | _                     => 0
}

// Everyone on this street grows too much of something.
claim every household: Household { household.yield > appetite(household, household.grows) }

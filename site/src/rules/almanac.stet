// The summers, in the order that they're played. sketch.stet says how to read their streets.
import ./building { Kit }
import ./pieces { all_pieces }
import ./sketch { street_of }
import ./summer { Summer }

pub const summers: List<Summer> = [
  over_the_fence,
  plot_thickens,
  across_the_lane,
  good_hedges,
  shortcut,
  county_fair,
  grumps_row,
  great_glut,
  own_street,
]

pub fn summer_with_id(id: Str) -> Summer? { summers.first_where(summer => summer.id == id) }

pub fn summer_after(summer: Summer) -> Summer? {
  summers.get((try summers.find_where(other => other.id == summer.id)) + 1)
}

// This is more of each piece than any street has room for.
const plenty = 99

pub const over_the_fence = Summer {
  id: "fence",
  title: "Over the Fence",
  story: "The gardener has too many zucchini, and the grump next door wants none of them. Move "
    + "two new households in, so that the surplus finds a kitchen.",
  hint: "A grump keeps nothing, but does pass things on. Make one unbroken row of neighbors, "
    + "and remember that the newcomers have surpluses too.",
  kit: Kit {
    bare: street_of("""
      .|G|U|.|.
      =========
      *|S|B|.|~
      """),
    tray: [:house(:family), :house(:pickler)],
  },
  goals: [:compost(2), :compost(0), :prize(3)],
  answer: street_of("""
    .|G|U|F|P
    =========
    *|S|B|.|~
    """),
}

pub const plot_thickens = Summer {
  id: "plot",
  title: "The Plot Thickens",
  story: "Somebody bought three packets of zucchini seed. Each plot is picked by the nearest "
    + "household that can reach it, so mind who gets the glut.",
  hint: "Neither side of the lane can use twelve zucchini. The baker would love some pumpkins, "
    + "and has tomatoes to trade.",
  kit: Kit {
    bare: street_of("""
      *|.|P|.|.
      - - - - -
      .|.|.|.|~
      =========
      .|B|.|.|*
      """),
    tray: [
      :house(:family), :house(:sauce_maker), :house(:goat_keeper), :plot(:zucchini),
      :plot(:zucchini), :plot(:zucchini),
    ],
  },
  goals: [:compost(3), :compost(0), :jars(9)],
  answer: street_of("""
    *|.|P|K|z
    - - - - -
    .|.|F|z|~
    =========
    z|B|S|.|*
    """),
}

pub const across_the_lane = Summer {
  id: "lane",
  title: "Across the Lane",
  story: "Nobody can throw a zucchini across the lane, though several have tried. A gate on the "
    + "lane makes neighbors of the homes that face each other.",
  hint: "Cross the lane once to get round the apple tree, and once more to come back. For the "
    + "prize, make a single chain of all seven homes.",
  kit: Kit {
    bare: street_of("""
      G|U|*|.|S
      =========
      ~|.|.|P|.
      """),
    tray: [:house(:family), :house(:baker), :house(:grump), :gate, :gate],
  },
  goals: [:compost(2), :compost(0), :prize(6)],
  answer: street_of("""
    G|U|*|B|S
    ==+=====+
    ~|.|F|P|U
    """),
}

pub const good_hedges = Summer {
  id: "hedges",
  title: "Good Hedges",
  story: "There are kitchens enough here, but the gifts keep wandering into dead ends. Watch one"
    + " harvest, and then plant hedges to steer them.",
  hint: "When no neighbor is hungry, a gift goes to the lowest house number. That leads "
    + "straight to the grumps at No. 2 and No. 3, by way of No. 4.",
  kit: Kit {
    bare: street_of("""
      *|U|U|S|G
      - - - - -
      .|.|B|F|U
      ====+====
      *|.|P|K|~
      """),
    tray: [:hedge, :hedge],
  },
  goals: [:compost(2), :compost(0), :prize(4)],
  answer: street_of("""
    *|U|U|S#G
    - - - # -
    .|.|B|F|U
    ====+====
    *|.|P|K|~
    """),
}

pub const shortcut = Summer {
  id: "shortcut",
  title: "The Shortcut",
  story: "Four households have settled as far from each other as they could. People will walk "
    + "through gates and over lawns, and can reach across one fence on the way.",
  hint: "One gate and one fence will join two homes that have a lawn between them. For the "
    + "jars, get the tomatoes to the sauce maker before the family sees them.",
  kit: Kit {
    bare: street_of("""
      G|.|.|.|P
      - - - - -
      *|.|~|.|*
      =========
      U|.|.|.|B
      """),
    tray: [:house(:family), :house(:sauce_maker), :gate, :gate, :gate, :gate, :gate, :gate],
  },
  goals: [:compost(3), :compost(0), :jars(10)],
  answer: street_of("""
    G+.|.|.+P
    - - - - -
    *|.|~|S|*
    ==+===+==
    U+.|F|.|B
    """),
}

pub const county_fair = Summer {
  id: "fair",
  title: "The County Fair",
  story: "A zucchini grows each time it's regifted, and the fair has a prize for the biggest one"
    + " that anybody cooks. Send it the long way round.",
  hint: "The winner has to visit all eight homes, and find the last one still hungry. Keep the "
    + "pickler for the end, and hedge off the shortcuts.",
  kit: Kit {
    bare: street_of("""
      G|.|.|.|*
      - - - - -
      .|.|U|.|.
      =========
      ~|.|.|.|P
      """),
    tray: [
      :house(:family), :house(:baker), :house(:sauce_maker), :house(:goat_keeper), :house(:grump),
      :plot(:zucchini), :gate, :hedge, :hedge,
    ],
  },
  goals: [:compost(3), :compost(0), :prize(7)],
  answer: street_of("""
    G#F|U|.|*
    - - - - -
    B|K|U|S|.
    ======+==
    ~|.|.|z|P
    """),
}

pub const grumps_row = Summer {
  id: "grumps",
  title: "Grumps' Row",
  story: "Four grumps, all growing zucchini out of spite. This summer, you're going to make them"
    + " the best-connected people in town.",
  hint: "There are fourteen zucchini and room for just fourteen. Put a kitchen between each "
    + "pair of grumps, and leave no grump at a dead end.",
  kit: Kit {
    bare: street_of("""
      U|.|U|.|U
      - - - - -
      .|G|~|.|.
      =========
      *|.|U|.|*
      """),
    tray: [
      :house(:family), :house(:pickler), :house(:baker), :house(:sauce_maker), :house(:goat_keeper),
      :plot(:tomato), :gate, :gate, :hedge, :hedge,
    ],
  },
  goals: [:compost(3), :compost(0), :paths(10)],
  answer: street_of("""
    U|P|U|B|U
    - # - - -
    S|G|~|F+t
    ======+==
    *|K|U|.|*
    """),
}

pub const great_glut = Summer {
  id: "glut",
  title: "The Great Glut",
  story: "It rained all June and shone all July. Twenty-eight zucchini are coming, and the "
    + "street has room for exactly twenty-eight.",
  hint: "Join everyone up first, and then see where the compost heaps appear. A long chain with"
    + " a big appetite at its end grows the biggest zucchini.",
  kit: Kit {
    bare: street_of("""
      G|.|.|*|.|G
      - - - - - -
      z|.|.|.|.|.
      ===========
      .|.|U|.|.|z
      - - - - - -
      ~|.|.|.|G|*
      """),
    tray: [
      :house(:family), :house(:family), :house(:pickler), :house(:pickler), :house(:baker),
      :house(:baker), :house(:sauce_maker), :house(:goat_keeper), :house(:goat_keeper), :gate,
      :gate, :gate, :hedge, :hedge, :hedge,
    ],
  },
  goals: [:compost(0), :paths(14), :prize(10)],
  answer: street_of("""
    G+.|F|*|B|G
    - + - - - -
    z|.|B|S|P#F
    ==+========
    .|P|U|K|K|z
    - - - - - -
    ~|.|.|.|G|*
    """),
}

pub const own_street = Summer {
  id: "free",
  title: "Your Own Street",
  story: "There are no goals here, and no end of pieces. Build the friendliest street in the "
    + "county, or grow the largest zucchini that it has ever seen.",
  hint: "Try a street of nothing but grumps, with a gate at one end of the lane.",
  kit: Kit {
    bare: street_of("""
      .|.|.|.|.|*
      - - - - - -
      .|.|.|.|.|.
      ===========
      .|.|.|.|.|.
      - - - - - -
      ~|.|.|.|.|.
      """),
    tray: all_pieces.flat_map(piece => List.filled(plenty, piece)),
  },
  goals: [],
  answer: street_of("""
    .|G|U|z#.|*
    - - - - - -
    t|S|B|.#.|.
    ==+=+======
    U+z|G|U|P|F
    - - - - - -
    ~|P|F|K|.|.
    """),
}

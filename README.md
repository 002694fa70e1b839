# Too Many Zucchini

A puzzle about a street where everyone grows too much of something. Place households, plots, gates
and hedges so that every surplus finds a kitchen, and then press **Harvest!** to watch the gifts go
over the fences. An unwanted zucchini keeps traveling, and grows at every stop. Gifts that find a
kitchen wear friendly paths, and the local paper maps the summer's most regifted vegetable.

There are eight summers with three ribbons each, and a free street with no goals. Drag a piece from
the tray, or choose it and then its place, with a mouse, a finger or the keyboard. Drag it off the
street to put it back. A harvest can be paused, hurried or wound to any moment. Streets and ribbons
are kept in the browser, and the paper's **Copy link** passes a street to a friend.

It's written in Stet, whose pages are experimental. It has only been tried in Chromium.

    stet run --watch    # serves the page, and prints its address
    stet test           # runs the tests
    stet prove          # proves the claims
    stet release        # writes site/dist, to be served at the top of a site

## The rules

**Proved,** for any street (`site/src/rules/laws.stet`):

- Nobody passes a vegetable to a household that has already had it, and every trip ends.
- Of the adjoining neighbors who haven't had it, each giver chooses the one with the greatest unmet
  appetite for that crop. A tie goes to the lowest house number.
- People give only what they can't use, and nobody keeps more than their appetite.
- A vegetable is composted only if its holder doesn't want it and has nobody left to give it to.
- Each bed's whole yield is picked just once, and nothing else is. A plot belongs to the nearest
  home that can reach it, or to the lowest number in a tie. The beds take turns.
- Everything picked is counted exactly once, as eaten, preserved or composted.
- No vegetable changed hands more often than the one that's chosen as the most regifted. A tie goes
  to a zucchini, and then to the first picked.
- Two homes have a friendly path just when a gift passed between them on its way to a kitchen, and
  its wear is the number of such gifts.
- Each goal is met just when its wording says. The prize is for a zucchini that found a kitchen.
- Two homes adjoin just when there's a way between them with at most one fence, going through gates
  and over lawns and plots. Hedges, trees, ponds, houses and the lane are in the way, though a gate
  crosses the lane. Adjoining is mutual, and each pair has a shortest route for its gifts.
- Every kind of household grows more of something than it can use.

**Only tested:**

- What may be placed where, and that all 24 ribbons can be won.
- That the signs on screen agree with each giver's choice, although trips are shown overlapping.
- All that the page draws and does, including the map, dragging, saving and links.

## Where the brief was silent

- "Already had it" means that very vegetable, and not another of its kind.
- An appetite is for one crop, and lasts the whole summer. A giant zucchini still counts as one.
- A neighbor with no appetite is still given things, which is how a zucchini gets to travel. Every
  crop travels in this way, but only zucchini grow.
- A puzzle can't be harvested until every household and plot is placed, and every plot is in reach.
  Gates and hedges may be left over.
- Every summer is open from the start. It keeps the most ribbons that one harvest has won, even if
  the street came from a hint or a link.
- A shared street replaces your saved one only when you change it, and Undo brings yours back. If
  two tabs change the same summer, the later change is the one that's saved.

## The code

In `site/src`, `rules/` has the rules and the puzzles, with no vars or views. `state/` has the vars,
`scene/` the drawings, `views/` the page, and `gazette/` the newspaper. The page tests are beside
`app.stet`.

The page uses Stet's look, icons, dialog, toasts, tooltips, shortcuts and undo. It leaves out two
parts that might have fitted. extra/sortable reorders lists, while these pieces go on a map's lots
and edges. extra/zoomable pans by dragging, which here moves a piece, so on a phone the street turns
to run down the page instead.

# Too Many Zucchini

A puzzle about a street where everyone grows too much of something. Place households, plots, gates
and hedges so that every surplus finds a kitchen, and then press **Harvest!** to watch the gifts go
over the fences. An unwanted zucchini keeps traveling, and grows at every stop. Gifts that find a
kitchen wear friendly paths, and the local paper maps the summer's most regifted vegetable. A
ledger then says why each vegetable went where it did.

There are eight summers with three ribbons each, and a free street with no goals. Drag a piece from
the tray, or choose it and then its place, with a mouse, a finger or the keyboard. Drag it off the
street to put it back. If you're stuck, a neighbor will place one piece for you. A harvest can be
paused, hurried or wound to any moment. Streets and ribbons are kept in the browser, and the paper's
**Copy link** passes a street to a friend.

It's written in Stet, whose pages are experimental. It has only been tried in Chromium.

    stet run --watch    # serves the page, and prints its address
    stet test           # runs the tests
    stet prove          # proves the claims
    stet release        # writes site/dist, to be served at the top of a site

## The figures

These are fixed, since saved streets and links have to give the same harvest tomorrow. A change to
any one of them fails `rules/households.tests`. The last four columns are appetites.

| Household     | Grows       | What it keeps is | Zucchini | Tomatoes | Cucumbers | Pumpkins |
|---------------|-------------|------------------|---------:|---------:|----------:|---------:|
| Keen gardener | 6 zucchini  | eaten            |        1 |        1 |         0 |        0 |
| Large family  | 3 cucumbers | eaten            |        3 |        3 |         1 |        1 |
| Pickler       | 3 tomatoes  | preserved        |        4 |        0 |         3 |        0 |
| Baker         | 2 tomatoes  | eaten            |        3 |        0 |         0 |        3 |
| Sauce maker   | 2 pumpkins  | preserved        |        1 |        5 |         0 |        0 |
| Goat keeper   | 3 pumpkins  | eaten            |        2 |        2 |         2 |        2 |
| Grump         | 2 zucchini  | eaten            |        0 |        0 |         0 |        0 |

A plot of any crop yields 4.

## The rules

The claims are in `site/src/rules`, where `laws.stet` words the rules of giving, and
`rights_of_way.stet` who adjoins whom.

**Proved of the harvest,** for any street:

- It always finishes, without a panic.
- Two homes adjoin just when there's a way between them with at most one fence, going through gates
  and over lawns and plots. Hedges, trees, ponds, houses and the lane are in the way, though a gate
  crosses the lane. Adjoining is mutual, and the route that's kept for a pair is a shortest one.
- Each bed's whole yield is picked just once, and nothing else is. The beds take turns, lowest
  number first. A plot belongs to the nearest home that can reach it, or to the lowest number in a
  tie, and yields nothing if none can.
- Nobody passes a vegetable to a household that has already had it.
- Of the adjoining neighbors who haven't had it, each giver chooses the one with the greatest unmet
  appetite for that crop. A tie goes to the lowest house number.
- People give only what they can't use, and nobody keeps more than their appetite.
- A vegetable is composted only if its holder doesn't want it and has nobody left to give it to.
- Every kind of household grows more of something than it can use.

**Proved of the results,** for any trips:

- Everything picked is counted exactly once, as eaten, preserved or composted. Each lot counts the
  vegetables whose trips ended there, and each sign's figure is the appetite that's left.
- No vegetable changed hands more often than the one that's chosen as the most regifted. A tie goes
  to a zucchini, and then to the first picked.
- Two homes have a friendly path just when a gift passed between them on its way to a kitchen, and
  its wear is the number of such gifts.
- A goal is met just when the compost is within its limit, or the jars, paths or passes reach its
  target. The prize counts only a zucchini that found a kitchen.
- Awarding a harvest of your own street leaves its summer with a ribbon for each goal that's met, or
  with as many as it had, if that's more. A street that isn't yours changes no ribbons. No award
  lowers a summer's count, or touches another's.
- Several vegetables travel at once. Even so, as each gift sets off, the signs of the giver and
  their neighbors have the appetites that decided it. Every trip is over when the harvest ends.

**Proved of the ledger,** for any street:

- It's of that street's own harvest. Every vegetable is in exactly one row, with just those that had
  the same lot, stops and fate. The rows add up to the tally, fate by fate, and are in the order
  that's given below.
- Looking up a lot finds just the vegetables that grew or stopped there.
- A stop lists just the holder's neighbors, each with their appetite at that moment, or as having
  had the vegetable already.
- What's said at a stop is true: why that neighbor was chosen, how much room a kitchen had left, or
  that there was nobody left to give it to.
- Just the composted vegetables get a verdict, and it's the one that's defined below, with the right
  stop, home and number of gifts, or with all the homes that have room.
- A last chance is named just when the grower is joined, through adjoining homes, to a home with
  room. That home is never one that the vegetable visited.

**Proved of building,** for any summer:

- Placing, moving and removing never lose or invent a piece, shift a fixed one, or touch another
  spot. A piece that's in the way goes to where the new one came from.
- A move is accepted just when the piece is there to be taken, and it and any piece that it swaps
  with suit their new spots. No street has a hedge on the lane.
- The street on show, and each of your own, could always have been built from the summer's tray.
- Placing, moving, removing or clearing changes the street on show, and makes just the result yours.
- Looking at an answer or a friend's street doesn't make it yours, or change any that are.
- A change loses none of your other streets, and nor does switching among them, unless one is bare
  or just as the summer opens. That switching comes round to each is only tested.
- A street from a save or a link is accepted just when it could have been built. Reading it from the
  saved text or the link is only tested.
- A puzzle is ready to harvest just when somebody lives there, every household and plot is placed,
  and every plot is in reach.

**Proved of a neighbor's help,** for any summer, and any street that could be built in it:

- Unless the street already is the answer, a press puts the first wrong spot right, and is never
  refused. Missing pieces come before spare ones, and lots before gates and hedges, lowest first.
- The piece comes from the tray, or if none is left, from the first spot where it's misplaced. One
  that's in its way trades places with it, or goes to the tray if it can't. Nothing else changes.
- A spot that's already right is never touched.
- Each press leaves fewer wrong spots, so pressing over and over ends at the answer. That the answer
  wins its ribbons is only tested.
- A press that changes the street makes it yours and keeps your others, as your own move would.

**Proved of messages:**

- When a dropped piece is accepted, or dragged off, the piece that's named is just the one that the
  street has fewer of. That the page then says so, and in which words, is only tested.
- Given the strips of the window to keep clear of, the place that's chosen for a message is in the
  window and touches none of them. It's the lowest such place, and is found whenever there is one.
  Measuring the page, and that there's room, are only tested. These claims are in `scene/gaps.stet`.

**Where the proofs stop.**

- They cover what the rules work out, and not the page around them. So it's only tested that a
  control calls the right rule, that the result is drawn, saved and loaded, and that Undo and Redo
  work.
- Only the harvest is proved never to panic. The other rules hold as long as their code doesn't.
- They take the figures above as given, and a test holds those fixed.

**Checked on every call:** that a move names a spot on the street, that a route starts from a lawn,
a plot or a home, and that a summer's answer or a shared street could have been built.

**Only tested:**

- After every event in the page tests: a piece in hand is still where it was picked up, no harvest
  runs on a street that isn't ready, a finished harvest shows all of its street's trips, one of
  your own street has left you its ribbons, and each tab builds on the street that's saved. A
  finished harvest has its own ledger, and the chosen row is one that's listed.
- How the ledger is worded and drawn, the count for a pressed lot, when it comes and goes, and that
  reading it changes no street or ribbon.
- That the ledger leaves the goals and the tray in view, in four windows from 320 by 568 up, and
  that a finger and the keyboard can read it on a street of 132 vegetables.
- That the page shows the harvest and the schedule of its own street, and awards that harvest only
  once it's over. That putting a piece down where it was doesn't count as a change.
- That every summer's whole tray is in view, at ten widths from 320 pixels up.
- That each puzzle's first screen has its goals and the start of its street, in five windows from
  320 by 568 up. A phone that's held sideways is too short for both.
- That one Undo takes back a neighbor's press, that it ends a harvest, and that a household or a
  plot is never just taken away. The neighbor's message and mark, and that the mark is in view and
  the button keeps the keyboard, in three windows under 900 pixels.
- That from 900 pixels wide, clicks in one place only ask for pieces, on your street or a friend's,
  before, during and after a harvest, in 24 drawn windows.
- That each of four ways to another puzzle opens on its goals, under no message, in five windows
  from 320 by 568 up.
- That there's one message about a piece, clear of the tray, **Harvest!** and the mark, in drawn
  windows from 320 by 568 up. That drawn drags tell of just the pieces that leave the street.
- That a link which can't be copied is whole and in the window, apart from the words before it. That
  one click selects it was only tried by hand.
- That a link or an answer is only shown, and that the streets set aside come back after a reload.
- That a street reads back from its saved text or its link, and that old saves and links still open.
- That all 24 ribbons can be won, and how each goal and refusal is worded.
- All else that the page draws and does, including the signs, the paths, the growing zucchini, the
  map, dragging, the keyboard, undo and saving.

## The ledger

When a harvest ends, a ledger says why each vegetable went where it did. It's beside the street, or
below it under 900 pixels, and a button in the Gazette leads to it.

- Vegetables with the same lot, stops and fate share a row. Composted rows come first, and each part
  goes by its rows' first turns in the picking.
- Pressing a lot on the harvested street leaves only the rows that grew or stopped there.
- Choosing a row draws its route, and explains its vegetables one at a time. Each giver's stop has
  every neighbor's unmet appetite at that moment, or "already had it", and one reason: the only one
  left, the hungriest, or the lowest number in a tie. A kitchen says what room it had left, and a
  composter that every neighbor had had it, or that there were none.
- A composted vegetable gets one verdict, where "room" is appetite for its crop that's still unmet
  when the summer ends. **No room:** no home has any. **Last chance:** the latest stop from which
  gifts could have taken it to room, through homes that it never visited, with the home that's the
  fewest gifts away, or the lowest number in a tie. **No way:** there's room, but no such stop.
- **Rearrange** keeps it as "Last harvest", with all its rows and the chosen route. It goes on
  describing the street that was harvested, and says so whenever the street on show differs. It goes
  at the next **Harvest!**, on leaving the summer, or on a reload.
- Reading it changes no street and no ribbon.

The Gazette's map has lot numbers, and its last vegetable lies clear of the house where it ended.

## A neighbor's help

In each puzzle, the opened hint has **Place one piece for me**. Your Own Street doesn't.

- A press finds the first spot where the answer has a piece that the street on show doesn't, and
  puts that piece there. Lots come first, lowest number first. Gates and hedges follow together, by
  the lower of their lot numbers, and then by the higher.
- Once all the answer's pieces are in place, a press takes away the first gate or hedge that the
  answer doesn't have, in the same order.
- A brief message says what was done. The spot is marked for a moment, and brought into view,
  except by a click from 900 pixels wide. The hint stays open, and the keyboard stays on the button.
- From 900 pixels wide, the hint is at the foot of the notebook, and opens upward. A click never
  moves its button or scrolls the page, so another in the same place asks for the next piece.
- The change is a move of the player's own. It's saved, it makes a shown street yours, and the
  street can still win. Made during a harvest, it first ends that harvest, as **Rearrange** does.
- If the street already is the answer, a press says so and changes nothing. A harvest goes on, a
  piece stays in hand, and an answer that's only shown doesn't become yours.
- Pressing over and over always ends at the answer. A press never disturbs a piece that's where the
  answer has it, and one Undo takes back all that it changed.

The ticket didn't say where the piece comes from. It comes from the tray while there's one left, and
otherwise from the first spot that has one where the answer doesn't. As in any move, a piece that's
in the way goes to where the new one came from. But a hedge can't go on the lane, so one that would
have to goes to the tray.

The mark lasts three seconds.

## Messages

- What became of a piece is *news*, and so is a link that's copied or opened. There's one piece of
  news at a time, so one × leaves none. A press on it reaches whatever is under it.
- A swipe that starts on a movable piece drags it, so scroll from anywhere else. Whenever a drag
  takes a piece off the street, the news says so, as in "You took away the keen gardener at No. 15."
  That includes a piece that another from the tray is dropped on, and one that's put back in
  mid-drag.
- News appears as low in the window as it can while covering none of the tray, **Harvest!**, the
  marked spot, the hint, the goals or the Gazette's buttons. It doesn't move when the page is
  scrolled afterward, so it also keeps off the window's foot, where the hint's buttons come to.
  Older messages are dismissed if there's no room for them. If there's still none, as on a phone
  that's held sideways, it goes at the top.
- If the browser refuses the clipboard, **Copy link** shows the whole link, placed as news is, and
  one click on it selects it. It lasts half a minute, or until you go to another summer.
- Messages that are still up when another summer opens are placed as news is, clear of its goals.
- From 900 pixels wide, while the hint is open or there's a ledger, all messages keep off the
  notebook.

## Where the brief was silent

- "Already had it" means that very vegetable, and not another of its kind.
- An appetite is for one crop, and lasts the whole summer. A giant zucchini still counts as one.
- A neighbor with no appetite is still given things, which is how a zucchini gets to travel. Every
  crop travels in this way, but only zucchini grow.
- A puzzle can't be harvested until every household and plot is placed, and every plot is in reach.
  Gates and hedges may be left over.
- Every summer is open from the start. It keeps the most ribbons that one harvest has won.
- A summer opens at the top of the page, however you came to it. So does a reload, since another tab
  may have moved on to another summer.
- Ribbons are for your own street. An answer or a friend's street is harvested and judged as usual,
  but adds no ribbon, and the goals say why. A street that's the same as one of yours, saved or set
  aside, is yours. Ribbons that were saved before this rule stay.
- Changing a shown street makes it yours, and it can then win. The game doesn't try to tell copying
  from building, so an answer wins if you copy it, or move a piece away and back.
- The tray never scrolls: its pieces shrink, and then go on to another row. Under 900 pixels wide,
  the goals are above the street, and the hint is below it.
- A harvest that's left partway has no ledger. One that has ended keeps it through **Watch again**
  or winding back, and so does a **Harvest!** that's refused. **Try another way** is a Rearrange.
- Pressing a lot or a row a second time undoes the first press. A chosen row is let go if pressing a
  lot hides it. Stepping past a row's last vegetable comes round to its first.
- From 900 pixels up, the ledger is a column between the street and the goals, and both of those
  narrow to make room. At any width, its rows scroll by themselves.
- **Clear** doesn't ask first. A brief message says that Undo brings the street back.
- A shared street or an answer replaces your saved one only when you change it. Yours is then set
  aside, and **Switch to my other street** goes through that summer's streets in turn. To be rid of
  one, clear it and switch.
- Undo lasts until you reload or leave the summer. Stepping onto a shared street by Undo or Redo
  leaves yours as the saved one.
- Tabs that are on the same summer show each other's changes. A change in one tab ends what the
  others can undo.
- Two rare losses are accepted. A browser that's killed can lose its last minute of saves, and if
  two tabs save in the same instant, one's change can be lost.

## The code

In `site/src`, `rules/` has the rules and the puzzles, with no vars or views. `state/` has the vars,
`scene/` the drawings, `views/` the page, `gazette/` the newspaper, and `ledger/` the ledger. The
page tests are beside `app.stet`. The long proofs, that the searches for routes and for a last
chance miss nothing, and that a neighbor's help ends at the answer, are in `rules/proofs/`.

The page uses Stet's look, icons, dialog, toasts, tooltips, shortcuts, undo and data table. It
leaves out three parts that might have fitted. extra/sortable reorders lists, while these pieces go
on a map's lots and edges. extra/zoomable pans by dragging, which here moves a piece, so on a phone
the street turns to run down the page instead. extra/panes would let the ledger be resized, but a
divider could then squeeze the goals out of view. Links are read without Stet's router, which would
scroll a newly opened puzzle back to where the last one was left.

# Too Many Zucchini

Too Many Zucchini is a puzzle about a street where everyone grows too much of something. At harvest,
people hand their spare vegetables over the fence, and a zucchini that nobody wants keeps traveling,
and grows at every stop. You arrange households, plots, gates and hedges so that every gift finds a
kitchen. There are eight puzzles, called summers, with three ribbons each. A ninth, Your Own Street,
has no goals and no end of pieces.

## Run it, and play a first summer

The game is a web page with no server, written in Stet. Run these from the top of the project.

    stet run --watch    # serves the page, and prints its address
    stet test           # runs the tests, which need Chromium and take about seven minutes
    stet prove          # proves the claims
    stet release        # writes site/dist, to be served at the top of a site

Open the address. The first summer is Over the Fence, where the gardener at No. 2 has five zucchini
too many, and the grump at No. 3 wants none of them.

1. Drag the **Large family** from the tray to No. 4.
2. Drag the **Pickler** to No. 5.
3. Press **Harvest!** and watch, or press **Results** to skip to the end.

The grump passes every zucchini on. The family eats three, and the last four go to the pickler's
jars. The local paper, the Gazette, then reports **10 eaten, 8 preserved and 0 composted**, under
the headline "Mildred the Zucchini Changes Hands 3 Times". That wins all three ribbons. Press **Read
the ledger** to see why each vegetable went where it did, or **Next summer** to go on.

## The rules

### What people grow and want

Each household grows one crop, and always more than it can use. The last four columns are its
appetites. An appetite is for one crop, and lasts the whole summer.

| Household     | Grows       | What it keeps is | Zucchini | Tomatoes | Cucumbers | Pumpkins |
|---------------|-------------|------------------|---------:|---------:|----------:|---------:|
| Keen gardener | 6 zucchini  | eaten            |        1 |        1 |         0 |        0 |
| Large family  | 3 cucumbers | eaten            |        3 |        3 |         1 |        1 |
| Pickler       | 3 tomatoes  | preserved        |        4 |        0 |         3 |        0 |
| Baker         | 2 tomatoes  | eaten            |        3 |        0 |         0 |        3 |
| Sauce maker   | 2 pumpkins  | preserved        |        1 |        5 |         0 |        0 |
| Goat keeper   | 3 pumpkins  | eaten            |        2 |        2 |         2 |        2 |
| Grump         | 2 zucchini  | eaten            |        0 |        0 |         0 |        0 |

A plot of any crop yields 4. These figures are fixed, since saved streets and links have to give the
same harvest tomorrow.

### Who is a neighbor

Two homes are neighbors when there's a way between them that crosses at most one fence. People walk
through gates, and over lawns and plots, and they take a shortest way. Hedges, trees, ponds, houses
and the lane are in the way, though a gate crosses the lane.

A plot is picked by the nearest home that can reach it in the same manner, or by the lowest house
number in a tie. It yields nothing if no home can.

### How a harvest works

Each home's garden and each plot is a bed. The beds take turns to give one vegetable, lowest number
first, until all are bare. Each vegetable starts with the home that picked it, and makes its whole
trip before the next is picked:

1. If its holder still has an appetite for that crop, they keep it, and it's eaten or preserved.
2. Otherwise they give it to the neighbor with the greatest unmet appetite for that crop, leaving
   out anyone who has already had that very vegetable. A tie goes to the lowest house number. Even a
   neighbor with no appetite is given things, which is how a zucchini gets to travel.
3. If there's nobody left to give it to, it's composted.

So everything that's picked is counted once, as eaten, preserved or composted, on the lot where its
trip ended. Every crop travels like this, but only zucchini grow, and a giant still counts as one.

The page shows several trips at once. Each home's sign has the appetite that's left, and as a gift
sets off, the signs of the giver and their neighbors have the figures that decided it. You can pause
a harvest, hurry it or wind it to any moment. **Rearrange** takes you back to building, and the
Gazette's **Try another way** does the same.

A gift that finds a kitchen wears a friendly path between each two homes that passed it, and each
such gift wears that path more. At the end, the Gazette maps the vegetable that changed hands most
often. A tie goes to a zucchini, and then to the first picked. The map has lot numbers, and its last
vegetable lies clear of the house where it ended.

### Building

- Drag a piece from the tray, or choose it and then its place, with a mouse, a finger or the
  keyboard. Drag it off the street to put it back. A swipe that starts on a movable piece drags it,
  so scroll from anywhere else.
- Households and plots go on lawns, and gates and hedges go between lots. A hedge can't go on the
  lane, and whatever was there first stays.
- A piece that's in the way goes to where the new one came from. The move is refused if either
  doesn't suit its new spot. Putting a piece down where it was isn't a change.
- Somebody has to live on a street before it's harvested. In a puzzle, every household and plot also
  has to be placed, and every plot in reach. Gates and hedges may be left over.
- **Clear** doesn't ask first, but says that Undo brings the street back. Undo lasts until you
  reload or leave the summer.

### Goals and ribbons

- A goal sets a limit on compost, or a target for jars, for friendly paths, or for the times that
  one zucchini changes hands. That zucchini has to find a kitchen.
- When a harvest of your own street is over, it wins a ribbon for each goal that's met. A summer
  keeps the most that one harvest has won, and a saved ribbon is never taken away. Every summer is
  open from the start.
- An answer or a friend's street is harvested and judged as usual, but adds no ribbon, and the goals
  say why.

### Your streets, links and tabs

- The browser keeps your streets and ribbons. The Gazette's **Copy link** passes a street to a
  friend. A street from a save or a link opens only if it could have been built from its tray.
- An answer or a friend's street is only shown, even if you step onto it by Undo or Redo. Changing
  it makes it yours, and a street that's the same as one of yours is yours too. So an answer can win
  if you copy it, or move a piece away and back.
- When a shown street becomes yours, the one that you had is set aside, unless it's bare or just as
  the summer opens. **Switch to my other street** goes through that summer's streets in turn. To be
  rid of one, clear it and switch.
- Tabs that are on the same summer show each other's changes. A change in one tab ends what the
  others can undo.

### The ledger

When a harvest ends, a ledger says why each vegetable went where it did. Reading it changes no
street and no ribbon.

- Vegetables with the same lot, stops and fate share a row. Composted rows come first, and each part
  goes by its rows' first turns in the picking.
- Pressing a lot on the harvested street leaves only the rows that grew or stopped there, and lets
  go of a chosen row that this hides. Pressing a lot or a row again undoes the first press.
- Choosing a row draws its route, and explains its vegetables one at a time, coming round to the
  first after the last. Each giver's stop has every neighbor's unmet appetite at that moment, or
  "already had it", and one reason: the only one left, the hungriest, or the lowest number in a tie.
  A kitchen says what room it had left. A composter says that every neighbor had had it, or that
  there were none.
- A composted vegetable gets one of three verdicts, where *room* is appetite for its crop that's
  still unmet when the summer ends.
  - **No room** means that no home has any.
  - **Last chance** names the latest stop from which gifts could have taken it to room, through
    homes that it never visited. It also names the home with room that's the fewest gifts away, or
    the lowest number in a tie.
  - **No way** means that there's room, but no such stop.
- **Rearrange** keeps the ledger as "Last harvest", with all its rows and the chosen route. It goes
  on describing the street that was harvested, and says so whenever the street on show differs.
- It lasts through **Watch again**, winding back, and a **Harvest!** that's refused. It goes at the
  next harvest, on leaving the summer, or on a reload. A harvest that's left partway has none.

### A neighbor's help

Each puzzle's hint has **Place one piece for me**, beside **Show me an answer**. Your Own Street has
only an example.

- A press finds the first spot where the answer has a piece that the street on show doesn't, and
  puts that piece there. Lots come first, lowest number first. Gates and hedges follow together, by
  the lower of their lot numbers, and then by the higher. Once all are in place, a press takes away
  the first gate or hedge that the answer doesn't have.
- The piece comes from the tray while there's one left, and otherwise from the first spot that has
  one where the answer doesn't. A piece in its way is traded as in any move, but a hedge that would
  have to go on the lane goes to the tray.
- A press never disturbs a piece that's where the answer has it, so pressing over and over ends at
  the answer.
- The change is a move of your own. It's saved, it makes a shown street yours, the street can still
  win, and one Undo takes it all back. During a harvest, it first ends that as **Rearrange** does.
- A message says what was done, and the spot is in a *spotlight* for three seconds. The spot is
  brought into view, except by a click in a wide window. The hint stays open, and the keyboard stays
  on the button.
- If the street already is the answer, a press says so and changes nothing. A harvest goes on, a
  piece stays in hand, and an answer that's only shown doesn't become yours.

### The window

A window is *wide* from 900 pixels, and *narrow* below that.

- In a wide window, the story and the goals are in a notebook beside the street. The hint is at its
  foot, and opens upward. A click never moves the neighbor's button or scrolls the page, so another
  in the same place asks for the next piece. The ledger is a column between the street and the
  notebook, and both of those shrink to make room.
- In a narrow window, the goals are above the street, and the ledger and the hint are below it. If
  the window is also upright and under 700 pixels wide, the street runs down the page.
- The tray never scrolls. Its pieces shrink, and then go on to another row. The ledger's rows scroll
  by themselves.
- A summer opens at the top of the page, however you came to it, and even on a reload.

### Messages

There are four sorts of message, and the newest is on top.

- *News* says what became of a piece, or that a link was opened or copied. There's one piece of news
  at a time, and a press on it reaches whatever is under it. Any drag that takes a piece off the
  street is news, as in "You took away the keen gardener at No. 15." That includes a piece that
  another from the tray is dropped on, and one that's put back in mid-drag.
- A *link* is shown whole if the browser refuses the clipboard, and one click selects it. There's
  one at a time, and it lasts half a minute, or until you go to another summer.
- A *notice* follows Clear, and a *warning* says why something was refused. These stack up.

News and links appear as low in the window as they can while covering none of the tray,
**Harvest!**, the spotlight, the hint, the notebook's goals or a dialog's buttons. They don't move
when the page is scrolled, so they also keep off the window's foot, where the hint's buttons come
to. Older messages are dismissed if there's no room for them, and if there's still none, the message
goes at the top. Any that are up when another summer opens are placed in the same way. In a wide
window, all messages keep off the notebook while the hint is open or there's a ledger.

### Known limits

- Stet's pages are experimental, and this one has only been tried in Chromium.
- A browser that's killed can lose its last minute of saves. If two tabs save in the same instant,
  one's change can be lost.
- Clear can lose a street for good. Leaving the summer, or a move in another tab, ends the Undo,
  though the message may still offer it.
- Ctrl+Z ends a harvest even when there's nothing to undo.
- **Show me an answer** gives no message and doesn't scroll, so on a phone it can seem to do
  nothing.
- **Switch to my other street** can lead to the same street, if you change a shown one to match
  yours.
- A drag ignores scrolling until the mouse moves again, so a piece can land on the lot that was
  under it before.
- In a narrow window, bringing the spotlight into view moves the neighbor's button. A second tap in
  the same place can then press something else, such as **Harvest!**
- A phone that's held sideways is too short to show both the goals and the start of the street, and
  the neighbor's message can hide the piece that it's about.

## What is proved, and what is only tested

### Proved

These hold for any street that they apply to.

- **The harvest** always finishes without a panic, and keeps the three steps above. Neighbors, their
  shortest ways and the picker of each plot are as described, and being neighbors is mutual. Each
  bed's whole yield is picked once, in turn, and nothing else is. Nobody keeps more than their
  appetite, and every kind of household grows more than it can use.
- **The results** count every vegetable once, in the tally and on its lot. The signs, the friendly
  paths, the most regifted vegetable and the judging of each goal follow their rules. Though trips
  overlap on the page, the signs agree with each gift as it sets off, and every trip is over by the
  end.
- **An award** for your own street leaves its summer with the ribbons that were won, or those that
  it had if that's more. Somebody else's street changes none, and no award touches another summer's.
- **The ledger** is of its own street's harvest. Every vegetable is in just one row, the rows are
  grouped and ordered as above, and they add up to the tally. Looking up a lot finds just what grew
  or stopped there. Each stop has the right neighbors, appetites and reason. Just the composted
  vegetables get a verdict, and it's the one that's defined above.
- **Building** never loses or invents a piece, shifts a fixed one or touches another spot. A move is
  accepted just when the piece is there to be taken, and it and any piece that it swaps with suit
  their new spots. No street has a hedge on the lane, and a puzzle is ready to harvest just when the
  rule says so.
- **Your streets,** and the one on show, could always have been built from the tray, and a street
  from a save or a link is accepted just when it could have been. A change makes just its result
  yours, and looking at a street changes none of yours. Neither a change nor a switch loses another
  of your streets, unless that one is bare or just as the summer opens.
- **A neighbor's press** puts the first wrong spot right, takes its piece from where the rule says,
  changes nothing else and is never refused. It never touches a spot that's right, and leaves fewer
  that are wrong, so presses end at the answer. It makes the street yours, and keeps your others.
- **For messages,** the piece that a drag is found to take away is just the one that the street has
  fewer of. Given the strips of the window to keep clear of, the place that's chosen is the lowest
  in the window that touches none, and is found whenever there is one.

Only the harvest is proved never to panic, so the rest holds as long as its code doesn't. Four
things are checked on every call instead of proved: that a move names a spot on the street, that a
route starts from a lawn, a plot or a home, and that an answer and a shared street could have been
built.

### Only tested

The proofs cover what the rules work out, and not the page around them. So these are only tested:

- Each control calls the right rule, and its result is drawn and worded correctly. That includes
  dragging, the keyboard, Undo and Redo, and when a ledger, a message or the spotlight comes and
  goes.
- The page shows and awards the harvest of its own street, and only awards one that's over. Some
  such rules are checked after every event in the page tests, as the `tested claim`s in `state/`.
- A street reads back from its saved text or its link, old saves and links still open, tabs keep in
  step, and switching comes round to each of your streets.
- The figures in the table haven't changed, and the answers win all 24 ribbons. The neighbor never
  just takes a household or a plot away.
- The page fits, is measured correctly and has room for its messages, in a sample of windows from
  320 by 568 up. The goals, the tray, the neighbor's button and the spotlight stay in view and
  uncovered as described.

That one click selects a link to copy has only been tried by hand.

## Where things are

All of the code is in `site/src`, and the page begins in `app.stet`.

| Folder     | What it holds |
|------------|---------------|
| `rules/`   | The rules and their claims, with no vars or views. `almanac.stet` has the summers, `households.stet` the figures, and `proofs/` the long proofs. |
| `state/`   | The vars, and what changes them. `moves.stet` has the moves that touch several of them, and every message goes through `messages.stet`. |
| `words/`   | What the page says about pieces and spots. |
| `scene/`   | The drawings and their geometry, including where a message fits, which is proved in `gaps.stet`. |
| `views/`   | The parts of the page, each with its style sheet. |
| `gazette/` | The newspaper. |
| `ledger/`  | The ledger's panel and its explanations. |

`rules/laws.stet` words the rules of giving, and `rules/rights_of_way.stet` who is a neighbor. They
and the tests' models are written apart from the code that they check, so don't merge them with it.

A rule's tests are beside its file. The page tests are beside `app.stet`, in files that are named
for their subjects, such as `ribbons.tests` and `neighbor_button.tests`. They share the steps in
`helpers.tests`. To run one file, use `stet test site/src/ribbons.tests`.

The page uses Stet's look, icons, dialog, toasts, tooltips, shortcuts, undo and data table. It
leaves out four parts that might have fitted:

- extra/sortable reorders lists, while these pieces go on a map's lots and edges.
- extra/zoomable pans by dragging, which here moves a piece.
- extra/panes would let the ledger be resized, but could then squeeze the goals out of view.
- The router would scroll a newly opened puzzle back to where the last one was left.

# Reviews

## 2027-01-08, of fff576f

**Tried,** on the built page in Chromium, with a mouse, touch and keys, from 320 by 568 to 1920 by
1080:

- 159 random streets, against a model written for this review. The tallies, the ledger's rows, the
  verdicts that were sampled and the most regifted vegetable all agreed.
- 463 presses of **Place one piece for me**, from 64 random streets in the eight puzzles. Each move,
  message and save was right, as was each Undo and Redo that was sampled. All 64 ended at the answer
  and met its three goals.
- Broken and huge links, a save cut short, full storage, two tabs, Back to a page that another tab
  had built on, and switching among three streets after a reload. None found a bug.

### Bugs

**1. After a harvest, a second click on "Place one piece for me" gives away the whole answer.**

- *Input:* the ticket's case 4, with a mouse, at 1440 by 900. Harvest Good Hedges with no hedges,
  close the Gazette, and open the hint. Click the middle of **Place one piece for me**. Wait a
  second, and click again without moving the mouse. Then harvest.
- *Right:* the second click places the hedge between No. 4 and No. 9, as a move of the player's own,
  and the harvest wins three ribbons. That's what happens if **Try another way** is pressed first.
  The button is there to be pressed over and over, by a player who doesn't want the whole answer.
- *Seen:* the first click moves both buttons up by 27 pixels, so the second presses **Show me an
  answer**. Both hedges show, but only the first is saved, and no message says that an answer is on
  show. The harvest gives 18, 7 and 0, and "No ribbon was kept, since this isn't your own street."
- The second click also showed the answer at 1280 by 720, 1280 by 800, 1440 by 800, 1536 by 730,
  1920 by 950 and 1920 by 1080. In Across the Lane, with the family at No. 4, the baker at No. 7 and
  the grump at No. 8, it gave away all that was left of the puzzle.

**2. If the browser won't copy, the link that's offered instead runs off the screen.**

- *Input:* deny the site the clipboard. Harvest Good Hedges, and press the Gazette's **Copy link**.
- *Right:* the whole link can be read and selected, since the message asks the player to copy it.
- *Seen:* "Copy this link: …" doesn't wrap. At 1440 by 900 it spills out of its box, over other text
  and off the window. At 390 by 800, over half of it is off the screen. In both, the button that
  dismisses it is off the screen too. A triple click does select the link, and the words before it.

### For the owner to decide

Each of these was seen. README.md accepts the first two.

- **Clear can lose a street for good.** Clear, go to another summer and come back: Undo is disabled,
  while the message still says "Undo brings it back". A move on that summer in a second tab ends the
  Undo too. Should a cleared street be set aside?
- **Two rare losses.** A move that was made just before the browser was killed was gone. Of two tabs
  that saved at once, in different summers, one lost its move. At 30 ms apart, both were kept.
- **Under 900 pixels, a second tap can miss the neighbor's button,** since showing the spot scrolls
  the page. At 800 by 1100, the steps of bug 1 put **Harvest!** under the finger, and the second tap
  starts a harvest and discards the ledger.
- **On a phone held sideways, the message hides the piece that it's about.** At 844 by 340, the
  fifth press in Grumps' Row has 63% of its mark covered, and the message outlasts the mark.
- **Ctrl+Z ends a harvest even when there's nothing to undo,** and the Undo button is disabled.

## 2027-01-08, second review, of 348529b

The code is as it was for the review above, so its two bugs stand.

**Tried,** on the built page in Chromium, with a mouse, emulated touch and keys:

- 685 random drags, in four summers and six windows from 320 by 568 to 1440 by 900. Each placed,
  swapped, removed or refused just what it should, and each street came back after a reload. Escape,
  the right button or a second finger in the middle of a drag did no harm.
- All 194 beats of the eight answers and the example, wound forward and back. At each, every vegetable
  was in a bed, in the air or on a pile, and the piles, signs and tally agreed.
- Streets of 22 grumps and of 22 gardeners, which played at 60 frames a second, and their maps.
- 3,000 random presses, drags, scrolls and keys, with no panic.
- Double clicks in the Gazette, a harvest that ends under **How to play**, 132 Undos in a row, dark
  mode, forced colors, a link with a tracking query, and blocked storage, which gives a warning.

I found no wrong harvest, and no lost street or ribbon.

### Bugs

**1. On a phone, "Next summer" opens the new puzzle with its title, story and goals off the screen.**

- *Input:* at 390 by 664, with nothing saved, put the large family at No. 4 and the pickler at No. 5.
  Press **Harvest!**, and then the Gazette's **Next summer**.
- *Right:* The Plot Thickens opens on its goals. README.md says that "each puzzle's first screen has
  its goals and the start of its street", and this button is the usual way to the next puzzle. The
  story is also where this puzzle says who picks a plot.
- *Seen:* the page is scrolled 242 pixels down. The title, the story and both compost goals are above
  the window, and only "Preserve 9 or more" shows, at its top edge. It's the same at 360 by 640, 375
  by 667, 390 by 800 and 412 by 915. At 320 by 568, no goal shows.
- If the hint's answer was harvested instead, no goal showed in any of puzzles 2 to 8, at 320 by 568,
  360 by 640, 390 by 664 or 390 by 800.

**2. Dismissing the neighbor's message brings back an older one.** This is a small one.

- *Input:* in The Great Glut, press **Place one piece for me** three times, under a second apart.
  Then press the message's ×.
- *Right:* no message is left. README.md says that "only the neighbor's latest message shows".
- *Seen:* "A neighbor put the baker at No. 9." gives way to "A neighbor put the baker at No. 5.", as
  if another piece had been placed. A second × brings up the large family at No. 3, and it takes a
  third to be rid of them.

### For the owner to decide

Each of these was seen.

- **On a phone, a swipe to scroll can remove a house.** At 390 by 800, in Your Own Street, swipe up
  250 pixels from No. 15. The page stays still, and the gardener is dragged off the street, with no
  message. Undo brings it back. Movable pieces stand on 15 of that street's 24 lots.
- **"Show me an answer" can seem to do nothing.** It gives no message, and doesn't bring the street
  into view as the button beside it does. In The Great Glut, 34 pixels of the street show at 320 by
  568, and none at 844 by 340.
- **A drop ignores scrolling until the mouse moves again.** At 800 by 600, in The Great Glut, drag a
  baker over No. 2, turn the wheel until No. 8 is under it, and let go. It lands at No. 2.
- **"My other street" can be the same street.** In Good Hedges, ask for one piece, show the answer,
  and put back the hedge between No. 4 and No. 9. **Switch to my other street** appears, and pressing
  it changes nothing.

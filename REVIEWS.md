# Reviews

## 2027-01-08, of fff576f

**Tried,** on the built page in Chromium, with a mouse, touch and keys, from 320 by 568 to 1920 by
1080:

- 159 random streets, against a model written for this review. The tallies, the ledger's rows, the
  verdicts that were sampled and the most regifted vegetable all agreed.
- 463 presses of **Place one piece for me**, from 64 random streets in the eight puzzles. Each move,
  message and save was right, as was each Undo and Redo that was sampled. All 64 ended at the answer
  and met its three goals.
- Broken and huge links, a save cut short, full storage, two tabs, Back to a page that another tab
  had built on, and switching among three streets after a reload. None found a bug.

### Bugs

**1. After a harvest, a second click on "Place one piece for me" gives away the whole answer.**

- *Input:* the ticket's case 4, with a mouse, at 1440 by 900. Harvest Good Hedges with no hedges,
  close the Gazette, and open the hint. Click the middle of **Place one piece for me**. Wait a
  second, and click again without moving the mouse. Then harvest.
- *Right:* the second click places the hedge between No. 4 and No. 9, as a move of the player's own,
  and the harvest wins three ribbons. That's what happens if **Try another way** is pressed first.
  The button is there to be pressed over and over, by a player who doesn't want the whole answer.
- *Seen:* the first click moves both buttons up by 27 pixels, so the second presses **Show me an
  answer**. Both hedges show, but only the first is saved, and no message says that an answer is on
  show. The harvest gives 18, 7 and 0, and "No ribbon was kept, since this isn't your own street."
- The second click also showed the answer at 1280 by 720, 1280 by 800, 1440 by 800, 1536 by 730,
  1920 by 950 and 1920 by 1080. In Across the Lane, with the family at No. 4, the baker at No. 7 and
  the grump at No. 8, it gave away all that was left of the puzzle.

**2. If the browser won't copy, the link that's offered instead runs off the screen.**

- *Input:* deny the site the clipboard. Harvest Good Hedges, and press the Gazette's **Copy link**.
- *Right:* the whole link can be read and selected, since the message asks the player to copy it.
- *Seen:* "Copy this link: …" doesn't wrap. At 1440 by 900 it spills out of its box, over other text
  and off the window. At 390 by 800, over half of it is off the screen. In both, the button that
  dismisses it is off the screen too. A triple click does select the link, and the words before it.

### For the owner to decide

Each of these was seen. README.md accepts the first two.

- **Clear can lose a street for good.** Clear, go to another summer and come back: Undo is disabled,
  while the message still says "Undo brings it back". A move on that summer in a second tab ends the
  Undo too. Should a cleared street be set aside?
- **Two rare losses.** A move that was made just before the browser was killed was gone. Of two tabs
  that saved at once, in different summers, one lost its move. At 30 ms apart, both were kept.
- **Under 900 pixels, a second tap can miss the neighbor's button,** since showing the spot scrolls
  the page. At 800 by 1100, the steps of bug 1 put **Harvest!** under the finger, and the second tap
  starts a harvest and discards the ledger.
- **On a phone held sideways, the message hides the piece that it's about.** At 844 by 340, the
  fifth press in Grumps' Row has 63% of its mark covered, and the message outlasts the mark.
- **Ctrl+Z ends a harvest even when there's nothing to undo,** and the Undo button is disabled.

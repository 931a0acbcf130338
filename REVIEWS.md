# Reviews

## 2027-01-08: an independent review

**What I tried.** I read the spec, the code and the claims, and then played the page in Chromium and
in the simulated browser.

- The walls, sides and stamp that Chromium shows for 98 plans of 2 to 26 plots all match a separate
  solver that works in fractions.
- Hints found a garden from each of 200 nine-plot plans, with neither or either one already known.
- An album of 300 gardens, full storage, 26 strips on a phone, the keys alone, and double clicks on
  Remove, on Scramble and in a puzzle's garden lost nothing.
- Two tabs, reloads, other ways to pack a garden, and doing what the page says found the bugs below.

### Bugs, worst first

All four have since been fixed.

1. **Place one pulls a right answer apart.** In Brooks's 112 × 75, place twelve pieces his mother's
   way, given here as side (across, down): 42 (0, 0), 31 (42, 0), 39 (73, 0), 20 (42, 31),
   11 (62, 31), 3 (73, 39), 36 (76, 39), 33 (0, 42), 9 (33, 42), 14 (62, 42), 24 (33, 51) and
   5 (57, 51). The hole that's left is just the size of the 19. **Place one** should put it there,
   since the page says "Any way that fits will do". Instead nine pieces were left after one press
   and six after two, with no undo. Of 300 gardens that hints led to, 147 have a block of plots that
   can be turned over, and so more than one answer.
2. **A second tab wipes a half-done puzzle.** Open the 33 × 32 puzzle in two tabs. Place six pieces
   in the first and close it. Place the 1 in the second, and reload. A half-done puzzle is kept, so
   the six should be there. Only the 1 was.
3. **A reload swaps a sketch for another tab's.** Open the garden in two tabs. Press **Split down**
   eight times in the first, and **Start afresh** in the second. Reload the first. It should still
   show its 509 × 334 garden, since each tab has its own sketch and a sketch outlasts a reload. It
   showed 1 × 1 with nothing to undo, and the 18 plots were gone for good.
4. **The way out of a full garden doesn't work.** In 33 × 32, place the 14, 15 and 10 from the top
   left and the 9 at the bottom right, and pick up the 18. The page says "There's no room left for
   that one. Click a plot in the garden to take it back." So a click on the 14 should take it back.
   It stayed, and the page said "A plot has to fit snugly in a corner".

### For the owner to decide

I tried each of these. They're as the author meant them, or the spec is silent.

The owner has since decided all but the hand-edited album, and README.md has the rules as they are
now.

- **Should a second arrangement of the same squares go in the album?** The spec says that successful
  plans do. Brooks's mother's way is approved, but isn't kept and the page doesn't say why, because
  the album has those squares already. The other choice is to keep every arrangement that isn't a
  turn or a mirror of another.
- **Should a plan be approved when its fences slide past each other?** The garden is a true one, but
  some plots end up with other neighbors than the player drew. The page says so. Most large gardens
  that hints lead to are like this. The other choice is to refuse them, and name those plots.
- **Should a puzzle have an undo?** Its **Scramble** button is next to **Place one**, and empties a
  half-done puzzle at one click, for good.
- **Should a replaced sketch outlast a reload?** **Start afresh** and **Sketch from it** can be
  undone only until then. Likewise, if two tabs are closed, only the sketch that changed last is
  kept.
- **Should Place one take back as few pieces as it can?** If a player has begun another answer and
  has one piece wrong, it still goes back to the garden's own answer, and may take back right ones.
- A hint gives up on a rare 26-plot plan. It says so, and says what to try.
- An album that's edited by hand to hold a code twice shows it twice, and that can win "The pair".
  I found no way to get there by playing.
- The sketch's keys aren't heard while the focus is in the header, as after a click on the shed.
- While a piece is aimed with the arrow keys, Enter places it, even if the focus has moved to
  another of the puzzle's buttons.

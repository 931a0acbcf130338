# Reviews

## 2027-01-08: an independent review

**What I tried.** I read the spec, the code and the claims, and then played the page in Chromium and
in the simulated browser.

- The walls, sides and stamp that Chromium shows for 98 plans of 2 to 26 plots all match a separate
  solver that works in fractions.
- Hints found a garden from each of 200 nine-plot plans, with neither or either one already known.
- An album of 300 gardens, full storage, 26 strips on a phone, the keys alone, and double clicks on
  Remove, on Scramble and in a puzzle's garden lost nothing.
- Two tabs, reloads, other ways to pack a garden, and doing what the page says found the bugs below.

### Bugs, worst first

All four have since been fixed.

1. **Place one pulls a right answer apart.** In Brooks's 112 × 75, place twelve pieces his mother's
   way, given here as side (across, down): 42 (0, 0), 31 (42, 0), 39 (73, 0), 20 (42, 31),
   11 (62, 31), 3 (73, 39), 36 (76, 39), 33 (0, 42), 9 (33, 42), 14 (62, 42), 24 (33, 51) and
   5 (57, 51). The hole that's left is just the size of the 19. **Place one** should put it there,
   since the page says "Any way that fits will do". Instead nine pieces were left after one press
   and six after two, with no undo. Of 300 gardens that hints led to, 147 have a block of plots that
   can be turned over, and so more than one answer.
2. **A second tab wipes a half-done puzzle.** Open the 33 × 32 puzzle in two tabs. Place six pieces
   in the first and close it. Place the 1 in the second, and reload. A half-done puzzle is kept, so
   the six should be there. Only the 1 was.
3. **A reload swaps a sketch for another tab's.** Open the garden in two tabs. Press **Split down**
   eight times in the first, and **Start afresh** in the second. Reload the first. It should still
   show its 509 × 334 garden, since each tab has its own sketch and a sketch outlasts a reload. It
   showed 1 × 1 with nothing to undo, and the 18 plots were gone for good.
4. **The way out of a full garden doesn't work.** In 33 × 32, place the 14, 15 and 10 from the top
   left and the 9 at the bottom right, and pick up the 18. The page says "There's no room left for
   that one. Click a plot in the garden to take it back." So a click on the 14 should take it back.
   It stayed, and the page said "A plot has to fit snugly in a corner".

### For the owner to decide

I tried each of these. They're as the author meant them, or the spec is silent.

The owner has since decided all but the hand-edited album, and README.md has the rules as they are
now.

- **Should a second arrangement of the same squares go in the album?** The spec says that successful
  plans do. Brooks's mother's way is approved, but isn't kept and the page doesn't say why, because
  the album has those squares already. The other choice is to keep every arrangement that isn't a
  turn or a mirror of another.
- **Should a plan be approved when its fences slide past each other?** The garden is a true one, but
  some plots end up with other neighbors than the player drew. The page says so. Most large gardens
  that hints lead to are like this. The other choice is to refuse them, and name those plots.
- **Should a puzzle have an undo?** Its **Scramble** button is next to **Place one**, and empties a
  half-done puzzle at one click, for good.
- **Should a replaced sketch outlast a reload?** **Start afresh** and **Sketch from it** can be
  undone only until then. Likewise, if two tabs are closed, only the sketch that changed last is
  kept.
- **Should Place one take back as few pieces as it can?** If a player has begun another answer and
  has one piece wrong, it still goes back to the garden's own answer, and may take back right ones.
- A hint gives up on a rare 26-plot plan. It says so, and says what to try.
- An album that's edited by hand to hold a code twice shows it twice, and that can win "The pair".
  I found no way to get there by playing.
- The sketch's keys aren't heard while the focus is in the header, as after a click on the shed.
- While a piece is aimed with the arrow keys, Enter places it, even if the focus has moved to
  another of the puzzle's buttons.

## 2027-01-09: an independent review, after Redraw

**What I tried.** I read the spec, the ticket, the code and the claims, and then played the released
page in Chromium.

- Redraw on 508 plans of 9 to 26 plots, 246 of them with vanished plots. The sides matched a
  separate solver that works in fractions, no square moved, and the note always went. The new sketch
  had the garden's neighbors, but for the corners below.
- Two tabs that won at once, reloads, garbled links and saves, dragging, the largest garden's
  puzzle, and double clicks on Redraw, Remove and Next commission lost nothing.
- Some 7,000 random clicks on all the screens, with up to 26 plots, caused no error or long pause.
- The browser's Back button kept the album, the medals, a puzzle and an attempt with its help up to
  date. It didn't do so for the sketch.

### Bugs, worst first

It has since been fixed.

1. **Back shows an old sketch, and the next flip saves it over the newer one.** Open the garden in a
   new browser. In the same tab, go by the address bar to a puzzle's link, such as
   `/pack/A0022B2043C4081D4173E7184F0216G1223H1336I3355J5374K5465L6486M3566`. Click **Garden**, and
   press **Split down** eight times, which makes 509 × 334. Press the browser's Back twice. It
   should show 509 × 334, since a tab has one sketch of its own, and a reload at this point does
   show it. It showed the opening 101 × 94, with nothing to undo. Now flip left of Ada and Hugo,
   Undo, and press Forward twice. That shows 509 × 334 again, which should outlast a reload. A
   reload gave 101 × 94, and the 18 plots were gone for good, with no warning.

### For the owner to decide

I tried each of these. README.md names all but the second.

The owner has since decided them all, and README.md has the rules and limits as they are now.

- **Should a half-done puzzle be found again after Redraw?** Flip right of Edith and Jun, and then
  below Greta and Dev. Press **Scramble it** and place four pieces. Go to the garden, press Redraw,
  and press **Scramble it** again. It's the same 65 × 47, but empty, and so is the album's
  **Scramble**. The four pieces are kept at the first puzzle's address, but after a reload no button
  leads there.
- **Should "Put it back" say when it can't?** Have 65 × 32 in the album, and the same squares
  another way in the sketch. Remove the album's, make an edit in the sketch and undo it, and press
  **Put it back** while it's still offered. The notice goes and says nothing, but the removed
  arrangement isn't back, since the sketch's has taken its place.
- **Should a commission have Redraw?** The ticket asks for it wherever the note shows. In
  Commission 1, flip above Ada and Bram. The note shows, with a reason in place of the button. So
  the sketch stays misleading there.
- **Should the page say when Redraw can't match the garden?** Redraw the saved sketch
  `A3364B5063C4053D3143E2234F0224G1132H0112I0041`. Greta and Femi then share a fence in the sketch,
  but only a corner in the garden. The ticket says "exactly", and nothing on the page explains it.
- **Should a crowded sketch be readable on a phone?** At 390 × 800, after Redraw in the ticket's
  26-plot case, the smallest side is written 4 pixels high, and posts touch a few others. Every post
  can still be pressed.

## 2027-01-09: a second review, of touch, settings and the page's advice

**What I tried.** I read the code, and then played the released page in Chromium where the last
review hadn't. I didn't try its bug again, and no code has changed since.

- Four puzzles of 10 to 26 pieces, each by clicks, drags, taps and a dragging finger. All were
  packed, but for one tap that went astray, as below. Two fingers at once, and Back, Enter or a
  right click during a drag, did no harm.
- On a phone, a tap hit the right post or plot everywhere in six sketches of 10 to 26 plots.
- All twelve commissions by their hints. Each was met in par, and a separate solver that works in
  fractions agreed that the garden met the wish.
- Thirty of the sketch's hints each led to a new garden in the flips that it promised. A hint for
  26 strips took under 3 seconds, and an album of 500 large gardens opened in 2.
- Restarting the browser, jumping through its history between two puzzles or two commissions, and
  putting back seven removed gardens lost nothing. With storage blocked, the page plays on and says
  that it can't save. Odd addresses, Caps Lock and dark mode were fine.

### Bugs, worst first

I found no lost work, wrong side, wrong verdict or error. This one is small, and has since been
fixed.

1. **Flipping a corner doesn't always free a hemmed-in plot.** In the opening sketch, choose Femi
   and press **Remove**. The page says "Femi's plot is hemmed in. Flip one of its corners first."
   Flip right of Femi and Ines, which is one of those corners, and press **Remove** again. The plot
   should go, or else the advice should have said what would free it. It stayed, with the same
   words. Femi's other three corners do work, but none of the four frees Bram in the saved sketch
   `A0435B2233C2041D4061E1023F0334G2162H3255I5265J0013`.

### For the owner to decide

I tried each of these. README.md names only the second.

The owner has since decided them all, and README.md has the rules and limits as they are now.

- **Should Redraw be offered whenever the sketch has other neighbors than the garden?** Flip left
  of Ines and Jun, which makes 99 × 76. The sketch has Greta by Ines and Femi by Hugo. The garden
  has neither, but has Ada by Ines and Femi by Jun. There's no note and no Redraw. The same goes for
  8 of the 18 first flips, and for the opening sketch, where the ticket asks for no note.
- **Should Place one say when it gives up on a right answer?** Open
  `/pack/A1044B40a2Ca0d1Da1c2Ec1d3F4274G7295H92c3I93b5Jb3d7K1429L2458M5466N6475O6586P85b7Q5688R87daS2839T388aU193aV001a`,
  and place 112 (0, 0), 50 (174, 0), 42 (112, 70) and 37 (154, 75). **Place one** moves the 50 to
  (112, 0) without a word, as if it had been wrong. After Undo, I finished the puzzle round those four.
- **Should small pieces be easier to tap into place?** At 390 × 800 by touch, open
  `/pack/A0419B0154C0081D5267E7389F2546G4557H1638I3647J3778K6283L1426M1879N2455O5182P6377`, press
  **Place one** 13 times and pick up the 20. Its five gold dots are at most 7 pixels apart, and a
  tap on any of them puts it in the same wrong corner. A mouse reaches all five. In a 26-piece
  puzzle, a tap on one dot went to another that was 17 pixels away.
- **Should a rosette stay won?** Remove the album's only garden, and "Peace at last" goes too. A
  commission's medal stays.
- **Should the gold post be marked by more than gold?** With forced colors, as in Windows' high
  contrast, it's white like the others and only a little larger. In a commission, that hint has
  still cost the gold medal.

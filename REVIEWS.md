# Reviews

## 2027-01-08, of d1a68bb

**No bug was found.**

### What was tried

All of it was on the built page, in Chromium.

- The ticket's cases for the "Water G7 today" buttons, and the buttons by mouse, touch and keyboard. A double click or a double tap pressed just one. Their longest preview fitted in eleven windows, from 320 to 1,920 pixels wide.
- Random games on all three lands, of 3,426 moves in all, with sluices, Undo and reloads. After each move, what the page showed was compared with a separate model: the 1,440 minutes, the branches, the routes, who waits, the promise to dry plots, the harvest and the preview's totals. They agreed throughout, including for 430 allowed presses and 94 refused ones.
- An oasis of 99 channels, whose round still took 12 seconds. Keys behind a dialog, dragging the map with a tool in hand, and a reload during a round.
- Two tabs, storage that's full or blocked, and saves that were cut short, doubled, deeply nested or edited.

### For the owner to decide

These aren't counted as bugs, since each follows README.md or the page warns of it. Moves are written as in the ticket: d digs, h builds a house, p plants a palm, and b, r and m sow. Each list starts from a new camp Under the Cliff, with 1,000 baskets.

1. **Every button can be on, and every press refused.** The ticket says that a press gives a full turn, and names no refusal. It happened on 29 of the random games' 255 dawns with a shortage. Should such buttons be off, or marked? Touch gets no preview, so there the player has to try each one.
   - After `mC4 mD2 mE6 dD7 mG4 mE3 dF5 hB5 mE5 mC7 dE7 hH9 dF7 dG7 mG8 hF8 mE8 mF6 mD8 mG6 dG5 dH5 mH7`, skip to dawn. All seven buttons are refused, since yesterday's dry plots leave no room. The brief's guarantee requires that.
2. **A press or some work can be refused although there's water for it.** The keeper tries just one order, and the player is told "Save water elsewhere first." Should the keeper try another?
   - After `dE3 hB11 mF5 dD7 mF3 mG4 mE6 pC6 dC7 bC6 dE7 mC6 pG4 pF5 rC4 dF7 dB7 mB8 hK11 dF6 dG6 dA7 bF5 hA11 mA8 dH6 mD2 dH7 mF5 dG5 dI7 dF8 hI6 mJ7 pB8 hG11 dI8 dG8 dJ8 dK8 mF9 dL8 mG9 mK7 pA8 mJ9 bL9 mH5 mC4`, all seven buttons are refused, though no plot is owed. Those seven plots would fit in today (1,305 minutes), and the other ten in tomorrow (1,436).
   - On day 1 of the oasis in item 1, `mH6` is refused. C6, F3, F6, G4, G6, G8, H6 and H7 would fit in one day (1,355 minutes), and the rest in another (1,414).
3. **A replaced game can't be got back.** After "New oasis", which warns of this, Undo does nothing. A damaged save is gone after one move and a reload, unless it was downloaded from the notice. Should the last one be kept?
4. **If two tabs save at the same instant, one move is lost with no notice.** With a different button pressed in each tab in the same millisecond, that happened ten times in ten, and the tabs then agreed. One player could hardly do it by hand.

One small thing isn't in README.md. On the map, the hint for a refused change of crop can be longer than its box. At 1,024 by 768, its third line was mostly hidden. A click gives the whole reason.

## 2027-01-08, of dd5671b

**No bug was found.** This review looked where the one above didn't, and that one's questions are still open.

### What was tried

All of it was on the built page, in Chromium.

- The drawing. In 8,326 random steps by mouse and keyboard on the three lands, 2,673 of which changed the game, it was compared with the save and the squares' descriptions: the channels, arrows, gates, lit route, palms, houses and drops, the board, the list of turns and the goal's counts. So were the running water and the rising baskets, at 1,848 moments of a round. They agreed throughout.
- The last goal, met while each dialog was open. The first version's save, an oasis of one plot, the highest count of baskets, and 1,000 days without a reload. A round of 28 plots still took 12 seconds with the processor slowed six times.
- Leaving in a round and coming Back, with and without play in another tab. Storage that fills and is then freed, a frozen tab, and a browser that's killed.
- Taps that slide, are held or are canceled, two fingers, a pen, the other mouse buttons, and a phone that's turned. Held keys, Caps Lock, Ctrl and Alt, and the keys after the focused button goes.
- Dark mode and forced colors. Whether each square can be clicked, on each land in 18 windows at three sizes of text. Only L12 couldn't, under a zoom button, at 320 by 568 with 24-pixel text.

### For the owner to decide

These aren't counted as bugs, since the page warns of the first, the browser causes the second, and README.md allows the third. Moves are written as above, and x clears.

1. **The warning that the game can't be saved comes just once.** Pass a day, fill the browser's storage, sow `bE3`, and dismiss "Your changes couldn't be saved on this device." Skip 20 days. The page shows day 22 and 425 baskets with no warning, and a reload gives day 2 and 55. Should a sign stay for as long as the game is unsaved? If room is freed first, the next move saves it all.
2. **A browser that's killed can lose the latest play, with no notice.** I skipped a day each second up to day 32, and killed Chromium. The game opened on day 1. In another try, nothing was lost. `stet doc PAGES.saving` puts the loss at up to a minute, and README.md doesn't mention it. Is that acceptable?
3. **Clearing a plot and sowing it again gives up its promised water.** After the moves that the ticket's cases start with, skip to dawn, so that G7 is owed. Then `xG7 mG7` leaves melons at G7 dry for a second day. The promise only holds "while the plot stands", and neither preview says that it's lost. Should the hint say so?

Three small things aren't in README.md.

- In a short, narrow window, Tab can go to a button that's wholly behind the bar with "Open the spring". At 960 by 540, that hid both of the ticket's "Water … today" buttons. The preview showed, and Enter worked.
- Undo goes back at most 100 steps in a morning.
- On a phone's zoomed map, a finger that slid 12 pixels both moved the map and built on the square. At 20 pixels, it only moved the map.

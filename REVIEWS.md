# Reviews

## 2027-01-08, at 468431c

One small bug, in where a click counts. I found no wrong rope, route, score or supply, no panic, and no way to lose a game by playing it. A point is meters east and south of the fence's northwest corner.

### Bug: a click on the grass outside the fence takes up a piece

- **Input:** on field 1, pitch Jun's dome at (6.75, 3.5). Lay a board along the north fence, from (10, 0) to (12, 0.5). Press T, and click the long grass outside the fence at (11, -0.5), half a meter from the board.
- **Right answer:** nothing is taken up. README.md says "A click has to be on the piece", and the ticket's case 6 says that a click on bare grass takes up nothing. A click at (11, 0.9), which is nearer to the board but inside the fence, rightly does nothing.
- **What it did:** it took up the board and saved the move, and the tray went from 0 boards left to 1. Undo can reverse it, so the harm is small.

### For the owner to decide

- **Should the mouse change the chosen piece on its way to the panel?** With Jun's dome as above, place a windbreak from (6, 5.5) to (8, 6) and a board from (13, 5.5) to (13.5, 7.5). Press T and point at the windbreak, for "Gain 2 stars". Move straight to Take it up, and press it. The pointer crosses the board, so the board is taken up and the windbreak stays. The mark and the panel do change on the way, and Undo reverses it. But README.md says that a piece stays chosen so that you can go on to the forecast or the button, and that holds only if no other piece is in the way.
- **Should the page say when it can't open a save?** A save that's cut short, has an unknown kind of move or has one illegal move opens as an empty Friday with no message, and the next move replaces it. I had to edit saves by hand to see this. A player could meet it if the page were rolled back to before Take up, or a rule were made stricter.

### What I tried

All of it was on the built page, in headless Chromium.

- **The rules, proved or not.** I played random weekends by mouse and keys, 31 of them to the end, on fields drawn from eight, with up to 18 tents. That was 687 pitches, 331 placings, 263 takings up, 292 Undos, 59 reloads and 2,107 refusals. A throwaway model agreed on whether each move was allowed, on each preview's gain, on each camper's pull, hold, ropes, walk and stars, and on the supply and the totals. It took its shapes, tables and wind formula from the code, so it doesn't check those.
- **Doing things twice.** Double clicks and double taps on the buttons that pitch, place, take up, send away, pass the night or start again, a double click on a piece with the processor slowed 20 times, a held Enter, and shortcuts while a dialog is open.
- **Saves.** Two tabs, with one taking up a piece or letting night fall while the other was choosing. A frozen tab, Back, storage that refuses to save, a save from before gear, 3,000 takings up, and starting again after a finished weekend.
- **Edges.** A night with no tents, a night with 18, odd field numbers, and a finger 0.4 m from a stake on screens from 320 to 844 pixels wide.

## 2027-01-08, at bc1286e

A second review, of what the one above left out. I found three bugs, all in the controls, and no wrong score, lost game or panic. The code hasn't changed since that review, and its bug is still there.

### Bug 1: on a small phone held sideways, a swipe can't reach any button

- **Input:** open the page on a touch screen of 667 by 375, 740 by 360 or 640 by 360 pixels. Touch (9.75, 2.25) to aim Jun's dome, and swipe up to get to Pitch here.
- **Right answer:** the player can get to the button, with the tent still where they aimed it. README.md says "drag the tent, and press Rotate or Pitch here", and a finger has no other way to pitch.
- **What it did:** the page opened already scrolled so that the field filled the screen, with no title, panel or button in sight. A swipe with one finger didn't scroll it, even from the 8 pixel margin at either side. Two fingers did scroll, but they also moved the tent: at 667 by 375 its walk went from 3.0 m to 9.1 m. Upright, or at 844 by 390, there's room to swipe outside the field. I saw this with Chromium's touch emulation, and not on a real phone.

### Bug 2: a double click on Start or Cancel pitches a tent

- **Input:** in a window of 1280 by 800, press Field 1, type 3, and double-click Start. The clicks can be 50, 150 or 300 ms apart.
- **Right answer:** an empty field 3, with Sami's ridge tent in hand, as after a single click. The player hasn't yet seen the field, let alone chosen a spot.
- **What it did:** it pitched Sami's tent at (14.25, 8), behind where the button had been, saved that, and went on to "arrival 2 of 6". A double click on Cancel pitches the waiting tent in the game that's under way, and so does one on the field outside either dialog. It needs open ground under the pointer, and at this size field 1 has a tree behind both buttons. Undo reverses it, if it's noticed before nightfall.

### Bug 3: at night, a touch on the last tent gives another camper's review

- **Input:** on field 1, on a phone of 390 by 844, touch (15.5, 0.5) and pitch Jun's dome. Touch (9.75, 2.25) and pitch Wren's ridge tent. Send the other four away, let night fall, and touch Wren's tent at (9.75, 2.25).
- **Right answer:** Wren speaks. The page says "Point at a tent … to hear from a camper and follow their route."
- **What it did:** it went on showing Jun's review, even after a second touch. A touch at (9.75, 2.75) brought up Wren's, and after that the first spot worked too. Only the half-meter cell where the tent was aimed is affected, so the harm is small.

### For the owner to decide

- **Should a pinch leave the tent where it is?** Pinching the field zooms in, but also moves the held tent to a finger. The dome aimed at (9.75, 2.25) went from a walk of 3.0 m to 4.4 m, so zooming in to check a pitch loses it.
- **Should a stylus only aim, as a finger does?** It pitches as soon as it touches, like a mouse, so one that can't hover gives no preview.

### What I tried

- **The wind,** whose formula the review above took from the code. In a throwaway test I tried every two shapes, up to 3.5 m apart each way, in all eight winds, for 95,944 cases. Turning the whole scene never changed the pull, a neighbor never raised it, and one that was wholly downwind gave no shelter. A windbreak's shelter fades evenly, and ends at 5 m as the Rules say.
- **The ticket's seven cases,** on the built page in headless Chromium, as was all that follows. The holds, walks, supply and stars that I read off agreed with the ticket.
- **The guest book and the finale.** Sorting 18 campers by each column, typing shortcuts into its sort menu, a worse score after a better one, a weekend of no stars, and Next field from 9999.
- **Keys.** Caps Lock, Shift, Alt, Ctrl+Shift+Z, and shortcuts after the focused button becomes disabled. On a Russian layout Ctrl+Z works and the S key doesn't.
- **The picture.** Windows from 100 to 3,840 pixels wide, resizing at night, dark mode and reduced motion. With 17 tents a windbreak's preview took at most 0.12 s, and 100 s of a full night showed no growth in memory.

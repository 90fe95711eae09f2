# Reviews

## 2027-01-08, at 468431c

One small bug, in where a click counts. I found no wrong rope, route, score or supply, no panic, and no way to lose a game by playing it. A point is meters east and south of the fence's northwest corner.

### Bug: a click on the grass outside the fence takes up a piece

- **Input:** on field 1, pitch Jun's dome at (6.75, 3.5). Lay a board along the north fence, from (10, 0) to (12, 0.5). Press T, and click the long grass outside the fence at (11, -0.5), half a meter from the board.
- **Right answer:** nothing is taken up. README.md says "A click has to be on the piece", and the ticket's case 6 says that a click on bare grass takes up nothing. A click at (11, 0.9), which is nearer to the board but inside the fence, rightly does nothing.
- **What it did:** it took up the board and saved the move, and the tray went from 0 boards left to 1. Undo can reverse it, so the harm is small.

### For the owner to decide

- **Should the mouse change the chosen piece on its way to the panel?** With Jun's dome as above, place a windbreak from (6, 5.5) to (8, 6) and a board from (13, 5.5) to (13.5, 7.5). Press T and point at the windbreak, for "Gain 2 stars". Move straight to Take it up, and press it. The pointer crosses the board, so the board is taken up and the windbreak stays. The mark and the panel do change on the way, and Undo reverses it. But README.md says that a piece stays chosen so that you can go on to the forecast or the button, and that holds only if no other piece is in the way.
- **Should the page say when it can't open a save?** A save that's cut short, has an unknown kind of move or has one illegal move opens as an empty Friday with no message, and the next move replaces it. I had to edit saves by hand to see this. A player could meet it if the page were rolled back to before Take up, or a rule were made stricter.

### What I tried

All of it was on the built page, in headless Chromium.

- **The rules, proved or not.** I played random weekends by mouse and keys, 31 of them to the end, on fields drawn from eight, with up to 18 tents. That was 687 pitches, 331 placings, 263 takings up, 292 Undos, 59 reloads and 2,107 refusals. A throwaway model agreed on whether each move was allowed, on each preview's gain, on each camper's pull, hold, ropes, walk and stars, and on the supply and the totals. It took its shapes, tables and wind formula from the code, so it doesn't check those.
- **Doing things twice.** Double clicks and double taps on the buttons that pitch, place, take up, send away, pass the night or start again, a double click on a piece with the processor slowed 20 times, a held Enter, and shortcuts while a dialog is open.
- **Saves.** Two tabs, with one taking up a piece or letting night fall while the other was choosing. A frozen tab, Back, storage that refuses to save, a save from before gear, 3,000 takings up, and starting again after a finished weekend.
- **Edges.** A night with no tents, a night with 18, odd field numbers, and a finger 0.4 m from a stake on screens from 320 to 844 pixels wide.

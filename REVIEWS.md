# Reviews

## 2027-01-09, at ebea162

I found five bugs. The first stops a loader from tapping, and the rest are small. None lost a saved load or put a wrong total on the board.

Unless it says otherwise, each case is a scene with the crew of src/quarry.tests. The day shift began at 9:00, T1 carries 40 t, Fran is the foreman, Lou is the loader, Cy is at the crusher and Sam is at the stockpile.

### Bugs, worst first

**1. With no signal, one press on a link takes the board away until the signal returns.**
- *Input:* Lou has the board open, loses the signal, and presses "Reports". On a phone that's in the bar at the bottom, right under the trucks. Lou then presses "Go to the board", or "Board", or the browser's Back.
- *Right answer:* the board comes back as it last was, and Lou goes on tapping. NOTES.md says that with no signal a tap is kept, any truck can be tapped, and the board says when it was last up to date. README.md asks only that the page stay open, and it did.
- *What it did:* each way back shows "The server can't be reached. Please try again.", with no trucks and no count of waiting taps. It stayed so until the signal returned, so no loading in that time can be marked, and each of those trips becomes a query. Taps that were already kept did get through. A query's link and Lou's own name do the same, and so does any of them while the server is down.

**2. On a patchy signal, a kept tap that added nothing is dropped, and its maker isn't told.**
- *Input:* T1 and T2 are on the road. At 9:08, with no signal, Cy taps T1, and Sam marks T1 in at the stockpile. Cy taps T2 30 seconds later. The signal returns for Cy's first tap, but requests for the second are lost for 30 seconds (`:lost_request`, with `only:` T2's id).
- *Right answer:* Cy is told "Already marked: T1 at 9:08 AM", as on a steady signal. Rule 14 says that a kept tap is never dropped without its maker being told.
- *What it did:* Cy's board said "2 taps waiting for a signal.", then "1 tap waiting for a signal.", and then "1 kept tap got through." No message named T1.

**3. A report times a haul to a tap that was owned up to as wrong.**
- *Input:* Lou marks T1 out at 9:00. At 9:01:30 Cy marks it in by mistake and owns up. It really arrives at 9:09:30, and Cy marks it in again. Fran settles the first query to the crusher, and voids the second as the same trip.
- *Right answer:* that load has no haul time, as for any load with no real arrival. Its maker has said that the 9:01 tap was for another truck.
- *What it did:* the list has 1 under "Haul minutes", and "Truck by truck" gives T1's usual time as 1 min. The download has such a time too. The model in src/whole_shifts.tests expects the same.

**4. With over 200 queries, "Settle ticked" can be used with nothing ticked.**
- *Input:* there are 203 queries. Fran ticks one, and that load is then voided by a single ruling.
- *Right answer:* the button is disabled, as the ticket and NOTES.md say, and as it is with fewer queries.
- *What it did:* the button stays enabled, and opens "Settle 0 loads, 0 t". That can't be saved.

**5. A reason that shows as nothing is accepted.**
- *Input:* Fran voids a load, and the reason is just U+2800, the blank Braille cell that people paste to get past a required field.
- *Right answer:* it's refused, as U+200B and U+3164 are. Rule 6 asks for a reason that everyone can read, and NOTES.md refuses one that's all invisible.
- *What it did:* the load is voided with that reason. A truck can also be added as "T1" and that character, beside T1.

### For the owner to decide

README.md or NOTES.md allows each of these. I tried them, and each could hurt.
- **A haul of over an hour can count twice, with no question.** Lou marks T1 out at 9:00, and it's held up. Cy taps it in at 10:05 with no signal. Lou loads it again at 10:20, and then Cy's tap gets through. That's two queries for one trip. "Tick all" and one save make it 80 t.
- **A kept loading can count a trip that the foreman has already counted.** Lou taps T1 at 9:00 with no signal. Cy marks it in at 9:08 and Sam at 9:11, and Fran settles Sam's query. When Lou's tap gets through it delivers Cy's: 80 t for one trip, and no query is left to show it.
- **A real load can vanish into a voided one.** Fran voids T1's 9:00 load at 9:05, as broken down. Lou misses its next loading, and Cy taps it in at 9:40 with no signal. That mark goes in the voided load's history: 0 t delivered, and no query.
- **A phone whose clock goes back loses loads, and not just their times.** With no signal, Lou taps T1 three times, 20 minutes apart. The page is closed, the clock is put back three hours, and the page is opened with a signal. There's one load, and Lou is told that the other two were "already marked". A phone that goes flat may restart with such a clock.
- **A truck that was parked at the time can count with no ruling.** T1 is parked from 9:00 to 9:20. Kept taps from 9:10 and 9:18 get through once it's unparked, and deliver 40 t. Rule 12 reads as if that would be a query.

### What held
- **On the built server:** a stranger, a viewer, the loader and the crusher trying a foreman's calls, and a call from another site. Two foremen saving overlapping lists at once, 40 times. Six live and kept marks of one arrival at once, 26 times. A kill during a save of 200 loads, and then the same save again, 12 times. Reasons of 200 and 201 characters, absurd waits, inviting a member again, and two foremen demoting each other at once.
- **Settling ticked queries:** no signal, lost, late and repeated requests, lost replies and a full disk. Back, a reload and a link each clear the ticks. Also 620 queries, and 14 pairs on a small phone.
- **The rest:** a restart with the server's clock set back 30 hours, a tap from a device that thought it was 1970, either side of the two minutes for a repeat, 45 shifts' reports, formulas and quotes in the download, still lines at 20 widths through a whole shift, and random steps in Chromium.

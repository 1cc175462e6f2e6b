# Reviews

## 2027-01-09, at ebea162

I found five bugs. The first stops a loader from tapping, and the rest are small. None lost a saved load or put a wrong total on the board.

Unless it says otherwise, each case is a scene with the crew of src/quarry.tests. The day shift began at 9:00, T1 carries 40 t, Fran is the foreman, Lou is the loader, Cy is at the crusher and Sam is at the stockpile.

### Bugs, worst first

**1. With no signal, one press on a link takes the board away until the signal returns.**
- *Input:* Lou has the board open, loses the signal, and presses "Reports". On a phone that's in the bar at the bottom, right under the trucks. Lou then presses "Go to the board", or "Board", or the browser's Back.
- *Right answer:* the board comes back as it last was, and Lou goes on tapping. NOTES.md says that with no signal a tap is kept, any truck can be tapped, and the board says when it was last up to date. README.md asks only that the page stay open, and it did.
- *What it did:* each way back shows "The server can't be reached. Please try again.", with no trucks and no count of waiting taps. It stayed so until the signal returned, so no loading in that time can be marked, and each of those trips becomes a query. Taps that were already kept did get through. A query's link and Lou's own name do the same, and so does any of them while the server is down.

**2. On a patchy signal, a kept tap that added nothing is dropped, and its maker isn't told.**
- *Input:* T1 and T2 are on the road. At 9:08, with no signal, Cy taps T1, and Sam marks T1 in at the stockpile. Cy taps T2 30 seconds later. The signal returns for Cy's first tap, but requests for the second are lost for 30 seconds (`:lost_request`, with `only:` T2's id).
- *Right answer:* Cy is told "Already marked: T1 at 9:08 AM", as on a steady signal. Rule 14 says that a kept tap is never dropped without its maker being told.
- *What it did:* Cy's board said "2 taps waiting for a signal.", then "1 tap waiting for a signal.", and then "1 kept tap got through." No message named T1.

**3. A report times a haul to a tap that was owned up to as wrong.**
- *Input:* Lou marks T1 out at 9:00. At 9:01:30 Cy marks it in by mistake and owns up. It really arrives at 9:09:30, and Cy marks it in again. Fran settles the first query to the crusher, and voids the second as the same trip.
- *Right answer:* that load has no haul time, as for any load with no real arrival. Its maker has said that the 9:01 tap was for another truck.
- *What it did:* the list has 1 under "Haul minutes", and "Truck by truck" gives T1's usual time as 1 min. The download has such a time too. The model in src/whole_shifts.tests expects the same.

**4. With over 200 queries, "Settle ticked" can be used with nothing ticked.**
- *Input:* there are 203 queries. Fran ticks one, and that load is then voided by a single ruling.
- *Right answer:* the button is disabled, as the ticket and NOTES.md say, and as it is with fewer queries.
- *What it did:* the button stays enabled, and opens "Settle 0 loads, 0 t". That can't be saved.

**5. A reason that shows as nothing is accepted.**
- *Input:* Fran voids a load, and the reason is just U+2800, the blank Braille cell that people paste to get past a required field.
- *Right answer:* it's refused, as U+200B and U+3164 are. Rule 6 asks for a reason that everyone can read, and NOTES.md refuses one that's all invisible.
- *What it did:* the load is voided with that reason. A truck can also be added as "T1" and that character, beside T1.

### For the owner to decide

README.md or NOTES.md allows each of these. I tried them, and each could hurt.
- **A haul of over an hour can count twice, with no question.** Lou marks T1 out at 9:00, and it's held up. Cy taps it in at 10:05 with no signal. Lou loads it again at 10:20, and then Cy's tap gets through. That's two queries for one trip. "Tick all" and one save make it 80 t.
- **A kept loading can count a trip that the foreman has already counted.** Lou taps T1 at 9:00 with no signal. Cy marks it in at 9:08 and Sam at 9:11, and Fran settles Sam's query. When Lou's tap gets through it delivers Cy's: 80 t for one trip, and no query is left to show it.
- **A real load can vanish into a voided one.** Fran voids T1's 9:00 load at 9:05, as broken down. Lou misses its next loading, and Cy taps it in at 9:40 with no signal. That mark goes in the voided load's history: 0 t delivered, and no query.
- **A phone whose clock goes back loses loads, and not just their times.** With no signal, Lou taps T1 three times, 20 minutes apart. The page is closed, the clock is put back three hours, and the page is opened with a signal. There's one load, and Lou is told that the other two were "already marked". A phone that goes flat may restart with such a clock.
- **A truck that was parked at the time can count with no ruling.** T1 is parked from 9:00 to 9:20. Kept taps from 9:10 and 9:18 get through once it's unparked, and deliver 40 t. Rule 12 reads as if that would be a query.

### What held
- **On the built server:** a stranger, a viewer, the loader and the crusher trying a foreman's calls, and a call from another site. Two foremen saving overlapping lists at once, 40 times. Six live and kept marks of one arrival at once, 26 times. A kill during a save of 200 loads, and then the same save again, 12 times. Reasons of 200 and 201 characters, absurd waits, inviting a member again, and two foremen demoting each other at once.
- **Settling ticked queries:** no signal, lost, late and repeated requests, lost replies and a full disk. Back, a reload and a link each clear the ticks. Also 620 queries, and 14 pairs on a small phone.
- **The rest:** a restart with the server's clock set back 30 hours, a tap from a device that thought it was 1970, either side of the two minutes for a repeat, 45 shifts' reports, formulas and quotes in the download, still lines at 20 widths through a whole shift, and random steps in Chromium.

## 2027-01-09, a second review, at a4dad80

I looked where the first review didn't, and found four more bugs. The first stops a quarry with no mail relay from getting started. The others tell an operator the wrong thing about a tap. The code hasn't changed, so the five above still stand. The crew is the same as above.

### Bugs, worst first

**1. With no mail relay, nobody can be invited to a server that's online.**
- *Input:* start the built server as "Putting it online" in README.md says, with `HOSTS=nas.lan STET_BEHIND_PROXY=none SMTP=log`. Fran signs in and invites Lou.
- *Right answer:* Lou's link is in the log. README.md says "if you have no relay, set SMTP=log and pass on the links from the log".
- *What it did:* it refused, with "This site can't send email yet." The log says that SMTP=log "is only for development on this machine". An invitation is the only way to get an operator, and a foreman can't tap, so no load can be marked. It's the same with `STET_BEHIND_PROXY=https`, and with MAIL_FROM and SITE_URL set. It works only while other machines can't reach the server.

**2. An operator is told that a tap wasn't saved and to try again, when it was kept.**
- *Input:* the line dies with no sign, or the server goes down. Lou taps T1, and taps T2 five seconds later. In a scene, that's `kill()` and then the two taps. I saw it at gaps of 1 to 8 seconds, and on the built server in Chromium.
- *Right answer:* only "2 taps waiting for a signal.", as when the taps are 12 seconds apart. NOTES.md says that such taps are kept, and that none of this covers a line.
- *What it did:* a bar also says "That wasn't saved, because the server can't be reached. Please try again." It names no truck, and is still there ten minutes after both taps have got through. With nine trucks on a 360 by 740 screen, it covers T6's line and button. If Lou does as it says and taps T2 again after two minutes, one trip becomes a load on the road and a query.

**3. The next tap wipes the warning that owning up may have failed, and the wrong load stays counted.**
- *Input:* T1 and T2 are on the road. At 9:03 Cy marks T1 in by mistake and owns up, but the page's writes are lost for 50 seconds (`:lost_request(1000)`). The board says "This may or may not have been saved. Please check." The line recovers, and Cy taps T2, as the question said to: "Then tap the truck that you meant".
- *Right answer:* the warning stays until Cy dismisses it, as it does if Cy taps nothing, or else Cy is told that it wasn't saved. There are only five minutes in which to try again.
- *What it did:* the tap removed the warning, and the board said only "T2 marked as arrived at 9:04 AM." T1 stayed delivered, with no query, so 40 t that hadn't arrived was counted.

**4. On a steady signal too, a kept tap that added nothing can be dropped without its maker being told.**
- *Input:* at 9:08, with no signal, Cy taps T1, and Sam marks it in at the stockpile. Cy switches to another app, the signal returns, and Cy looks at the board five minutes later. Or the tap goes while Cy's page is on "Reports", and Cy presses "Board" five minutes later.
- *Right answer:* "Already marked: T1 at 9:08 AM", as Cy is told after two minutes away. Rule 14 says that a kept tap is never dropped without its maker being told.
- *What it did:* the board said only "Tap a truck as it arrives at the crusher." This breaks the same rule as bug 2 of the first review, but no request is lost.

### For the owner to decide

README.md or NOTES.md allows each of these, or is silent. I tried them, and each could hurt.
- **One wrong tap can make a trip count three times, with no question.** Lou marks T1 out at 9:00. At 9:03 Lou taps it again by mistake, says yes, and owns up. Cy marks it in at 9:08. That's three queries and no pair. "Tick all" takes in the wrong tap too, and one save makes 120 t of 40.
- **A wrong tap with no signal can't be taken back in time to stop a double count.** T1 is on the road. With no signal, Cy taps it by mistake at 9:03, and again when it comes at 9:08. Once they get through, the first has delivered the load and the second is a query. If Cy doesn't own up within five minutes of that, Fran is shown no other load, and settling the query makes 80 t.
- **A real arrival can be taken for one from 20 minutes before.** Cy marks T1 in at 9:08, and locks the phone. Lou loads it at 9:20. At 9:28 Cy unlocks the phone and taps before the board has caught up, which takes seconds on a slow line. Nothing shows that it's behind, and the answer is "Cy already marked T1 at 9:08 AM, so your tap added nothing." The load stays on the road unless Cy taps again.
- **Today's load can go to yesterday's shift.** T1's last arrival on Monday is missed, and so is its first loading on Tuesday. Cy's tap on Tuesday asks nothing, and delivers Monday's load with a haul of 1,450 minutes. Tuesday has 0 t, and there's no query.
- **A kept loading can give the day's tonnes to the night.** Lou taps T1 at 9:55 with no signal, Fran hands over at 10:00, and Cy marks it in at 10:03. When Lou's tap gets through, the night has 40 t and the day none. With a signal it's the other way round, and no ruling can move a load.
- **Signing out with taps waiting gives no warning.** Lou does so with one waiting, and signs in again the next morning. By then it's refused as too old, and nobody else knew of it. With no signal, one press on "Sign out" also ends all tapping until the signal returns.
- **A very slow line sends only the first tap.** With a round trip of 11 seconds, Lou's first tap was saved and shown on the board, but the other two stayed waiting for as long as the line was that slow, which was over three minutes.
- **Queries a week apart have the same name.** Both are "T1, 40 t, Mon 9:00 AM", in the list and in "Settle ticked", though they belong to different shifts.
- **A wall screen of 1920 by 1080 shows only seven trucks,** so an eighth can be overdue out of sight.

### What held
- **On the built server:** an upgrade from the release before kept taps, with an old page still open. A second server on the same data, and a data file cut in half, which it warns of. Restarts with ADMIN_EMAIL set to a demoted foreman, an operator or someone invited. With 100 trucks, 15,000 loads in one shift and nearly 5,000 queries, the board, the lists and the report each took under 0.1 s.
- **Kept taps in Chromium:** plain HTTP under a local name, a browser that's killed seconds after a tap, a sign-out with no signal and then another operator on that device, and connections that die for good.
- **In scenes:** kept taps with a hidden page, and with a full or failing disk. A change of job under an open board, the end of a 30-day session, and handing over after a change of plan. Numbers such as "2,000", "1,5" and "7:30" in the plan, an address invited again in capitals, searching and sorting a shift's loads, and the download in four languages and another time zone.
- **Two blemishes:** a truck's name can be all invisible (U+3164), and a long link in a handover note makes the report scroll sideways on a phone.

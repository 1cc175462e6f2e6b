# Notes

A *mark* is an operator's tap on a load. The *ends* of a trip are the face and the tipping points,
which count as one end. A *ruling* is a foreman's settling or voiding of a load. A *wrong tap* is a
mark that its maker has owned up to. A *kept tap* is one that waits on its device to be sent.

## Rules that must always hold

| Who | Sees | Does |
|-|-|-|
| A visitor | Only the sign-in form | Nothing. Nobody joins without a foreman's invitation |
| A viewer, such as the office or a wall screen | The board, the reports and every load's history | Nothing |
| The loader | The same | Marks trucks leaving the face |
| The crusher or stockpile operator | The same | Marks trucks arriving at their own tipping point |
| A foreman | The same, and the crew's email addresses | Settles and voids loads, runs shifts, and keeps the fleet and the crew |

1. Each load is in exactly one state: on the road, delivered, queried or voided.
2. A load counts only once the loader and a tipping point have both marked it, or a foreman has
   settled it as delivered.
3. Two people marking the same departure or arrival count it once.
4. A truck has at most one load on the road. If it's loaded again with no arrival marked, its earlier
   trip becomes a query.
5. Operators mark only their own station, and own up only to their own marks. A foreman doesn't mark.
6. Only a foreman settles or voids a load, and always with a reason that everyone can read. Neither
   a kept tap nor owning up overturns a ruling.
7. Nothing is rubbed out. A load is never deleted, its truck, tonnes and shift never change, and its
   history only grows, with each line in the name of whoever did it.
8. A new load weighs its truck's payload when the tap reaches the server, and belongs to the shift
   that was running at the tap's time. Between shifts the loader can't load, and for less than an
   hour an arrival with no loading belongs to the shift that has just ended.
9. A load that starts between shifts, or on a truck that's parked when the tap reaches the server,
   starts as a query, and counts only if a foreman settles it.
10. Only a foreman changes the fleet, the shifts or the crew.
11. At most one shift runs at a time, and a shift that has ended is never reopened or replanned.
12. The foreman is warned before counting the second load of a pair, even if one save counts both.
13. One save of ticked queries rules on all of its loads or on none, and touches no other load. Each
    gets the ruling once, however often the save is sent.
14. A kept tap takes effect at most once, however often it's sent. It's never called unsaved, and
    never dropped without its maker being told.
15. With no signal, an operator whose page is open can always get back to tapping. Nobody who has
    signed out sees the board.
16. Only a foreman is shown an invitation's link, and it never opens the account of someone who has
    joined.

## Other rules

### Tapping
- An arrival that the loader never marked becomes a query.
- With a signal, an arrival can't be marked on a load that's queried or voided. A truck that's on the
  road can be marked in however late, even between shifts.
- A tap asks first if it loads a truck that's still on the road, or marks in one that has no load on
  the road. The second question names whoever has marked that truck in within the last hour.
- An operator can't undo a wrong tap. For five minutes after it reaches the server they can send its
  load to the queries, if it's on the road or delivered and nothing else has happened to it.
  "Wrong truck?" lists every such mark of theirs, newest first, on any device. Picking one asks first.

### Repeats within two minutes
A *repeat* adds nothing, and its maker is told so. A wrong tap doesn't make another tap a repeat.
- With a signal, an arrival is a repeat if the truck's latest load came in less than two minutes
  away, even if the foreman has ruled on it since. Settling a load that's on the road as delivered
  counts as its coming in. If the loader has marked the truck out in between, the tap asks first, and
  a yes counts it as another load.
- A kept tap is a repeat if the same end has a mark on that truck less than two minutes away.

### Parked trucks
- A truck is parked, and never deleted. It keeps its line while it has a load on the road, and for
  five minutes after the end of the last trip that it began before it was parked.
- The loader's tap on a parked truck is refused, unless it was kept.
- Whenever an arrival with no loading can be marked, a tipping point can pick any parked truck from
  below the trucks' lines. It stays parked, and no line moves.

### Kept taps
- A tap is kept if there's no signal, if it gets no answer in ten seconds or the session has ended,
  or if others are waiting. It then asks no questions, and any truck can be tapped.
- Kept taps outlast a reload, a closed page and a sign-out. They're sent oldest first, within a minute
  of the signal's return, while the page is open under their maker's sign-in.
- The operator sees how many are waiting, and each truck's line shows its own.
- A kept tap's time is the server's clock less how long it waited, and is never in the future.
  That's its mark's time everywhere, and the history also shows when it got through.
- It's matched against that truck's marks in order of time, in whatever shifts, leaving out wrong
  taps. At a tie, a loading comes first. The first of these that fits is used:
  1. It's refused if it waited 12 hours or more, if its maker no longer works that station, or if
     it's a loading made while no shift ran.
  2. It's a repeat.
  3. A loading joins the load of the next mark, and an arrival that of the previous mark, if that
     load has only the other end's mark and no wrong tap. The marks must be less than an hour
     apart, unless the load is on the road. The load is then delivered, as marked at both ends. But
     if it's under a ruling or rule 9, the mark only goes in its history and that end's tally.
  4. Otherwise it starts a load, or is refused if rule 8 gives it no shift. An arrival starts as a
     query. So does a loading whose truck has a later mark or is parked, and that touches no other
     load. Any other loading goes on the road.
- Each such query says why it's one, and is as new as its getting through.

### The notice
- One notice names each tap that didn't mark its truck, or may not have, and says why. That includes
  a tap that the device had no room to keep. Refused kept taps come first and kept repeats last, each
  with its time. Other taps that failed in the same way are counted by truck.
- It stays on every screen until it's dismissed, even if that truck is then marked. A reload clears
  only the taps that weren't kept. Every truck can be tapped while it shows, so a long one scrolls.

### Rulings
- A foreman can rule on a load in any state, even after its shift has ended, and can correct an
  earlier ruling with a new one. A reason that's all invisible is refused.
- Queries stay open until they're settled, whichever shift they're from.
- On the page of all queries, a foreman can tick any of them, or all that are listed, which is the
  newest 200. Nobody else sees ticks.
- A query that comes in later isn't ticked. A tick lasts while its load stays a query, even if newer
  ones push it off the page. A load that's delivered and then called a wrong tap is a new query.
  Leaving the page clears the ticks.
- "Settle ticked" needs at least one tick. It lists those loads, with their number and tonnes, and
  takes one verdict and one reason.
- That list stays as it was shown. If a load on it has gained any line since, nothing is saved. The
  foreman is told which loads, by the names that they were listed under, and the last thing that
  happened to each. The list then has those that are still queries, and the verdict and reason stay.

### Pairs, and the question before counting
- Two loads are a *pair* when they're one truck's, one straight after the other, in whatever shifts,
  first marked less than an hour apart, and one has only the loader's mark and the other only a
  tipping point's. Neither a wrong tap nor a ruling is a mark here. A loading that was a wrong tap is
  still a load, and parts those on either side of it.
- A ruling on one load or several shows each load that pairs with them and is queried or delivered,
  with its state and history, and says that they may be one trip.
- Settling as delivered asks first, even as a correction, if the other load of a pair is delivered or
  in the same save. A yes counts them all, and voiding never asks. If such a pair arose too late for
  the page to ask, nothing is saved, the foreman is told, and the next try asks.
- Settling ticked loads as delivered also asks if one has a wrong tap. It's one question, which opens
  at its top and says that a wrong tap can split one trip into two queries. It has a line for each
  such load and who owned up, and then one for each pair. A no keeps the ticks and the reason.

### The board
- Trucks are in the order of their names, so that none moves under a thumb, and no message moves or
  covers a line. During a shift they move only when the foreman adds, parks, unparks or renames a
  truck, or a parked one leaves.
- A truck's loads are in the order of their first marks. Its line shows the one that's on the road,
  or else the one with its newest mark. At a tie, the load that was saved later comes later.
- A truck is overdue once it has been on the road for more whole minutes than its shift's haul time.
  Its line is at its boldest at twice that time.
- The board shows the newest four queries, and links to the page of them all when there are two or
  more. It shows the newest three rulings made since the shift began.
- With no signal, or while the server is down, everyone's board says when it was last up to date. It
  comes back from any screen of an open page, as it last was and with its waiting taps.
- All times are by the server's clock, so setting that back lengthens whatever is being timed. A
  truck's next load still comes last, and kept taps are matched only with the loads from that one on.
- The page is black on white even on a device in dark mode.

### Shifts and reports
- A shift starts when the foreman starts it, and runs until they end it, even past its planned hours.
- The target is spread evenly over the planned hours, by the whole minute. Once those hours are up or
  the shift has ended, the whole target is due.
- The tonnes on the haul road include an earlier shift's. A handover note stays on the board until
  the next shift ends.
- In a report, a station's tally has every load that it tapped, even a wrong tap or one that was later
  voided. A load that the foreman settled is reported as settled, even if both ends had marked it.
- A load goes in the hour when it was first marked, and a truck's usual haul time is the median. Old
  reports show a truck's present name.

### The fleet and the crew
- Payloads and targets are whole tonnes. No two trucks share a name, whatever its case, and however
  many spaces or invisible characters it has.
- An invitation's link is never shown where mail can be sent, even if the relay is down just then.
  Where it's shown, it stays on the screen until the foreman invites someone else or leaves, or that
  person joins or is withdrawn, and it can't be shown again.
- Everyone has to sign in again after 30 days, even on a wall screen.

# Notes

## Open questions
None.

## Rules that must always hold

| Who | Sees | Does |
|-|-|-|
| A visitor | Only the sign-in form | Nothing. Nobody joins without a foreman's invitation |
| A viewer, such as the office or a wall screen | The board, the reports and every load's history | Nothing |
| The loader | The same | Marks trucks leaving the face |
| The crusher or stockpile operator | The same | Marks trucks arriving at their own tipping point |
| A foreman | The same, and the crew's email addresses | Settles and voids loads, runs shifts, and keeps the fleet and the crew |

1. Each load is in exactly one state: on the road, delivered, queried or voided.
2. A load counts only once the loader and a tipping point have both marked it, or a foreman has
   settled it as delivered.
3. Two people marking the same arrival count it once.
4. A truck has at most one load on the road. If it's loaded again with no arrival marked, its earlier
   trip becomes a query.
5. Operators mark only their own station.
6. Only a foreman settles or voids a load, and always with a reason that everyone can read.
7. Nothing is rubbed out. A load is never deleted, its truck, tonnes and shift never change, and its
   history only grows, with each line in the name of whoever did it.
8. A new load belongs to the running shift, and weighs its truck's payload at that moment. For
   less than an hour after a shift ends, while none is running, an arrival with no loading belongs
   to the shift that has just ended. The loader can't load between shifts, or load a parked truck.
   A kept tap goes by the shift at its own time, even one that has since ended, and by the payload
   when it gets through. A kept loading of a truck that's parked by then is a query.
9. Only a foreman changes the fleet, the shifts or the crew.
10. At most one shift runs at a time, and a shift that has ended is never reopened or replanned.
11. The foreman is warned before counting the second load of a pair, even if one save counts both.
12. A load that starts between shifts, or on a parked truck, starts as a query, and counts only if a
    foreman settles it.
13. An operator can own up only to their own marks.
14. A kept tap takes effect at most once, however often it's sent. It's never called unsaved, and
    never dropped without its maker being told.
15. A kept tap never overturns a foreman's ruling, and nor does owning up.
16. One save of ticked queries rules on all of its loads or on none, and touches no other load.
17. Each of those loads gets the ruling once, with the reason, however often the save is sent.
18. With no signal, an operator whose page is open can always get back to tapping. Nobody who has
    signed out sees the board.
19. Only a foreman is shown an invitation's link, and it never opens the account of someone who has
    joined.

## Settling several queries at once
- On the page of all queries, a foreman can tick any of them, or all that are listed, which is the
  newest 200. Nobody else sees ticks. The board links to that page whenever there are two or more.
- A query that comes in later isn't ticked. A tick lasts while its load stays a query, even if newer
  ones push it off the page. A load that's delivered and then called a wrong tap is a new query.
  Leaving the page clears the ticks.
- "Settle ticked" needs at least one tick. It lists those loads, with their number and tonnes, and
  takes one verdict and one reason, as for a single load. Each load gets that ruling in the foreman's
  name, and stays in its own shift.
- The list stays as it was shown. If a load on it has gained any line since, even a kept mark that
  leaves it a query, nothing is saved. The foreman is told which loads, by the names that they were
  listed under, and the last thing that happened to each. The list then has those that are still
  queries, and the verdict and the reason stay as they were.
- The list shows each load's pairs, as a single ruling does. Settling as delivered asks first if
  both of a pair are listed, or if one is and the other is delivered. One question names all such
  pairs, and a yes counts them all. Voiding never asks. If there has come to be another such pair
  since the list was shown, nothing is saved, the foreman is told which load, and the next try asks.
- It also asks first if a listed load has a mark that was called a wrong tap. That's the same one
  question, with a line for each such load and who owned up, and then one for each pair. It says that
  a wrong tap can split one trip into two queries, and it opens at its top. A no saves nothing, and
  keeps the ticks and the reason. A ruling on a single load doesn't ask about wrong taps.

## Kept taps
- A tap is *kept* on the device if there's no signal, if it gets no answer in ten seconds or the
  session has ended, or if others are waiting. Kept taps outlast a reload, a closed page and a
  sign-out. They're sent by themselves, oldest first, within a minute of the signal's return, while
  the page is open under their maker's sign-in. A device with no room to keep one says so.
- The operator sees how many are waiting, and each truck's line shows its own. A tap that's going to
  be kept asks no questions, and any truck can be tapped, since the board may be behind. With no
  signal, everyone's board says when it was last up to date. None of this moves or covers a line.
- With no signal, or while the server is down, the board comes back from any screen of an open page,
  as it last was and with its waiting taps. Reloading needs a signal, as do the reports, the page of
  all queries and a load's page.
- A kept tap's time is the server's clock less how long it waited, and is never in the future.
  That's its mark's time everywhere, and the history also shows when it got through.
- It's matched against that truck's marks in order of time, in whatever shifts, leaving out wrong
  taps. At a tie, a loading comes first. The first of these that fits is used:
  1. It's refused if it waited 12 hours or more, if its maker no longer works that station, or if
     it's a loading made while no shift ran.
  2. It's a repeat, and adds nothing, if the same end has a mark less than two minutes away. The two
     tipping points are one end.
  3. A loading joins the load of the next mark, and an arrival that of the previous mark, if that
     load has only the other end's mark and no wrong tap. The marks must be less than an hour
     apart, unless the load is on the road. It keeps its shift and tonnes, and is delivered, as
     marked at both ends. But if a foreman has ruled on it, or it started between shifts or parked,
     the mark only goes in its history and that end's tally.
  4. Otherwise it starts a load, in the shift that would have taken it at its time, or is refused
     if there's none. An arrival starts as a query. So does a loading whose truck has a later mark
     or is now parked, and that touches no other load. Any other loading goes on the road, and
     makes a query of the trip before, if that's still on the road.
- Each such query says why it's one, and is as new as its getting through.
- The notice of lost taps names each refused tap, with its time and the reason, and then each repeat,
  with its time, as already marked. It keeps them until it's dismissed, even through a reload.
- The five minutes for owning up run from when a kept tap gets through. One that leaves its load a
  query can't be owned up to. Rulings and owning up need a signal.
- A truck that's parked when a tap gets through counts as parked, even if it wasn't at the tap's time.
- A truck's loads are in the order of their first marks. Its line shows the one that's on the road,
  or else the one with its newest mark. At a tie, the load that was saved later comes later. If the
  server's clock is set back, the next load still comes last, and kept taps are then matched only
  with the loads from that one on.

## Other rules
- Payloads and targets are whole tonnes. No two trucks share a name, whatever its case, and
  however many spaces or invisible characters it has. A reason that's all invisible is refused.
- A truck is parked, and never deleted. A parked truck keeps its line while it has a load on the
  road, and for five minutes after the end of the last trip that it began before it was parked.
- Whenever an arrival with no loading can be marked, a tipping point can pick any parked truck, from
  below the trucks' lines. It stays parked, and no line moves. That and a mark between shifts ask the
  usual question, and follow the two-minute rule for repeats.
- Trucks keep their places on the board, in the order of their names, so that none moves under a
  thumb.
- The fleet may change during a shift. Adding, parking, unparking or renaming a truck moves the lines
  below it, as does a parked truck leaving.
- Old reports show a truck's present name.
- A shift starts when the foreman starts it, and runs until they end it, even past its planned hours.
- The target is spread evenly over the planned hours, by the whole minute. Once those hours are up or
  the shift has ended, the whole target is due.
- A truck is overdue once it has been on the road for more whole minutes than its shift's haul time.
  Its line is at its boldest at twice that time. All times are by the server's clock, so setting
  that back lengthens whatever is being timed, such as the five minutes for a wrong tap.
- A foreman doesn't tap for an operator. They can move someone else to that station, or settle the
  load with a reason.
- Taps that are lost or refused share one notice. It names each truck, counts repeated taps, and says
  whether it wasn't marked or may not have been, and why. It stays on every screen until it's
  dismissed, even if that truck is then marked. A reload clears the taps that weren't kept. Every
  truck can still be tapped while it shows, so a very long one scrolls.
- Two people marking the same departure count it once. Loading a truck that's still on the road asks
  first.
- An arrival that the loader never marked becomes a query. Less than two minutes from the arrival of
  that truck's latest load, it's taken to be the same arrival, even if the foreman has ruled on that
  load since. Settling a load that's on the road as delivered counts as its arrival here, and a mark
  that was called a wrong tap doesn't.
- Marking in a truck that has no load on the road asks first, and names whoever has marked it in
  within the last hour. So does marking one in again inside two minutes, when the loader has marked
  it out in between. A yes then counts that as another load.
- Unless it was kept, an arrival can't be marked on a load that's queried or voided. That's the
  foreman's to settle.
- An operator can't undo a wrong tap. For five minutes they can send it to the queries, if nothing
  else has happened to that load. "Wrong truck?" lists every such mark of theirs, newest first, by
  truck and time, for the whole five minutes and on any device. Picking one asks first.
- A foreman can settle or void a load in any state, even after its shift has ended, and can correct
  an earlier ruling with a new one.
- Two loads are a *pair* when they're one truck's, one straight after the other, in whatever shifts,
  first marked less than an hour apart, and one has only the loader's mark and the other only a
  tipping point's. A mark that was called a wrong tap is no mark here, and a ruling isn't a mark.
  A loading that was a wrong tap is still a load, and parts those on either side of it.
- A ruling shows each load that pairs with this one and is queried or delivered, with its state and
  history, and says that they may be one trip. If one is delivered, settling this one as delivered
  asks first, even as a correction, and a yes counts both. Voiding never asks. If the other was
  delivered too late for the page to ask, the ruling is refused, and the next try asks.
- Between shifts nothing new is loaded, but trucks that are on the road can still be marked in,
  however late.
- Queries stay open until they're settled, whichever shift they're from. The board shows the newest
  four, and the newest three rulings made since the shift began.
- A load that's on the road at handover belongs to the shift that loaded it.
- The tonnes on the haul road include an earlier shift's. A handover note stays on the board until
  the next shift ends.
- A load that the foreman has settled as delivered counts with one mark. It's reported as settled,
  even if both ends had marked it.
- In a report, a station's tally has every load that it tapped, even one that was later voided. A
  load goes in the hour when it was first marked, and a truck's usual haul time is the median.
- If a mail setting is missing or wrong, an invitation's link is shown to the foreman who made it, at
  the address by which they reached the server. It's never shown where mail can be sent, even if the
  relay is down just then. It stays on the screen until they invite someone else or leave, or that
  person joins or is withdrawn, and it can't be shown again.
- Everyone has to sign in again after 30 days, even on a wall screen.
- The page is black on white even on a device in dark mode.

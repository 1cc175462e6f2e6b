# Face to Crusher Tally

A quarry's shared shift scoreboard. The loader taps a truck as it leaves the face, the crusher or the stockpile taps it as it arrives, and then the load counts. A trip with only one mark goes to the foreman as a query, to settle or void with a reason. On the page of all queries, a foreman can tick several and give them one ruling, which asks first if it would count a wrong tap or what may be one trip twice. Each shift's report sets the two tallies side by side. NOTES.md has the rules.

    ADMIN_NAME=Fran ADMIN_EMAIL=fran@example.com ADMIN_PASSWORD=… stet run

Open http://127.0.0.1:8080 and sign in as that first foreman. Add the trucks, invite the crew and start a shift. `stet run` prints each invitation's link in place of mailing it. With no settings the server starts too, but nobody can sign in. `stet test` runs the tests, which need Node 22.15 or later and Chromium.

## Taps with no signal

A tap that can't get through is *kept* on the device, and is sent by itself when the signal returns. The server gives it the time at which it was made, and matches it with the truck's other marks by the four rules in NOTES.md. One notice names each tap that's refused or was already marked, until it's dismissed.

**The match is a guess** from times alone, so it has limits:
- A loading and the next arrival are taken for one trip if they're under an hour apart, or however far apart if the load is still on the road. If the arrival of one trip and the loading of the next were both missed, or either tap was on the wrong truck, two halves join and count as one load.
- One trip whose marks are an hour or more apart stays two queries, and the foreman isn't warned that they're one. So does a trip with another mark between its two, or whose load has had a wrong tap, though those may still be a pair.
- One end's taps under two minutes apart are one mark, even for two real loads. Two minutes or more apart they're two, even for one load, and nobody is asked. The spare one becomes a query, unless it finds another half to join.
- A guess is never revisited. When taps conflict, which of them joins, and so the tipping point and the haul time, can depend on which device gets through first.
- A kept mark can count a load with no warning, even if the foreman has already settled another load for that trip.
- The payload, and whether the truck is parked, are those when the tap gets through.
- The wait is the device's word. A clock that's steadily wrong does no harm. One that's put forward during the wait makes the tap too early, and one that's put back makes it too late if the page has also been reopened. A slow request makes it later by as long as it takes.

The page has to be open to send, and can't be opened or reloaded with no signal. While it's open, the board comes back from any screen. It's held in memory only, so it goes at a sign-out. Taps are lost if the browser's data is cleared, and nobody else can see that they're waiting. A connection that dies with no sign takes up to 40 seconds to notice, and until then a tap may ask its usual question, and is tried for ten seconds.

## What's proved, and what's only tested

The proofs are about the server, apart from one about the page's kept taps. "Where the proofs stop", below, applies to every rule here. A *mark* is an operator's tap on a load, and a *ruling* is a foreman's settling or voiding it.

**Proved of every change,** and checked again at each save (src/state.stet and src/load_rules.stet):
- A load is delivered in only three ways: a foreman settles it, a tipping point marks it while it's on the road, or a kept tap supplies the mark that it lacks and it has had no wrong tap. It's marked as arriving at most once.
- Operators mark only their own station. Only a foreman settles or voids a load, and always with a reason. After that, only a foreman can change its state.
- No load is deleted, and its truck, tonnes and shift never change. Its history only grows, in the name of whoever acted. Its one state is worked out from its history.
- A new load weighs its truck's payload. It's in the running shift, or if there's none, in the last one, less than an hour after that ended.
- A load that a kept tap starts is in a shift that was running at the tap's time or, for an arrival, had ended less than an hour before. That no later shift had begun by then is only tested.
- Nothing in a history is dated in the future, or 12 hours or more before it was saved. A tap that took effect is never forgotten.
- A load that starts between shifts or on a parked truck starts as a query, and only a foreman can count it. For a kept tap, that means a truck that's parked when the tap gets through.
- Only a foreman changes trucks or shifts, and a shift that has ended stays as it was.

**Proved of a tap that's made with a signal** (src/marks.stet). One that's refused or is a repeat changes nothing, and nor does one that has already taken effect.
- The loader's tap adds a load just when their screen shows the truck's latest load, the truck isn't parked and a shift is running. Any trip that the truck had on the road becomes a query, and no other load is touched.
- A second tap for that departure is a repeat if its screen hadn't yet shown the first. If it had, only the page's question stops it from adding a load.
- A tipping point's first tap on a load that's on the road delivers that load alone, and a second is a repeat. A tap on a queried or voided load is refused.
- An arrival with no loading is a repeat if the truck's latest load came in less than two minutes away. That means that it was marked in, and not by a wrong tap, or was settled as delivered while on the road.
- Any other arrival with no loading adds one query, just when the screen shows the truck's latest load, the truck isn't on the road, and a shift is running or ended less than an hour ago. The truck may be parked.
- An operator can call their own mark a wrong tap for five minutes after it's saved, if it left the load on the road or delivered and nothing has happened to that load since. They're offered just those loads. That list's order and times are only tested.

**Proved of a kept tap** (src/kept_taps.stet):
- Once it has taken effect, even as an ordinary tap, sending it again changes nothing, and is answered as marked. One that's refused or is a repeat changes nothing.
- When it's first answered as marked, one of that truck's loads has gained its maker's mark for that station, timed at the server's clock less the tap's wait. That it marks *only one* load is only tested.
- It's refused as too old just when it waited 12 hours or more. A younger one is refused for its station just when its maker doesn't work there.
- It leaves every ruling as it was.
- When the page sends one, it removes it from the device only if the server answered that it was marked (site/src/sending.stet). That the notice then names any other is only tested.
- The rest of the match is only tested: which taps are repeats, which load a tap joins, when it starts a load and in what state, and that it isn't refused when there's a shift for it.

**Proved of a ruling on one load** (src/rulings.stet):
- It adds the foreman's verdict, tipping point and reason to that load, and changes nothing else. One that's refused changes nothing.
- It's accepted just when nothing has happened to the load since the foreman was shown it and, unless it voids the load, they've been warned of each delivered load that pairs with it. So two foremen, or a screen that's behind, can't settle both of a pair unawares.

**Proved of one ruling on several queries** (src/rulings.stet):
- Each of its loads gains the ruling once, with the verdict, the reason and the foreman's name, or else nothing changes at all. It touches no other load.
- It's saved just when it has at least one load, each is still a query, and nothing has happened to any since they were listed. Unless it voids them, the foreman must also have been warned of each pair whose other load is delivered or in the same save.
- It never touches a load that has been ruled on, so sending it again adds nothing.
- If the answer lists the loads that have changed, it has just those. That a refusal comes with that list is only tested.

**Proved of the shifts and the fleet** (src/shifts.stet and src/fleet.stet):
- A shift starts just when none is running. The running one can always be ended, and a handover starts the next with the plan that was given. A truck can always be parked or unparked.
- None of these touches a load, and nor does adding a truck, editing one or changing a shift's plan. That those three are accepted, and that an edit saves what was typed, is only tested.

**Proved of invitations** (src/people.stet): a request for a link to pass on by hand is refused unless the mail settings were found to be unusable. The rest of what's said of those links is only tested.

**Proved of the figures that the server sends:**
- On the board, "delivered" is the newest shift's delivered loads, "on the road" is every shift's loads that are on the road, and "ahead" or "behind" is delivered less what's due. What's due is the target spread evenly by the whole minute, and is all of it once the shift has ended.
- A shift's report counts each of its loads once, under its own state, and has the right tonnes for each tipping point.
- The report's two tallies have just the loads that each end tapped, including wrong taps and voided loads. Each load is in the right row, and the rows' tonnes add up to the totals.
- A shift's list has each of its loads once, with its tonnes, its state, its tipping point and the foreman's reason. A load's own page is sent every step of its history, with each reason.
- A ruling's dialog is sent just the loads that pair with its own and are queried or delivered, each with its state. Their histories are only tested.

**Proved of single calculations.** That the truck lines and the hourly chart use them rightly is only tested.
- A truck's *latest* load is the one on the road, or else the one with its newest mark. Of two whose marks tie, it's the one that was saved later.
- A truck is overdue just when its whole minutes on the road are more than the haul time, so with a haul time of 10 it's overdue from 11.
- As time passes under one plan, the tonnes due never fall, and a truck never gets less overdue.
- Splitting loads by hour loses no tonnes. Which hour each goes in is only tested.

**Where the proofs stop:**
- **One trip can still count twice.** The proofs are about loads, and can't tell that two loads were one trip. An arrival can become a second load if it's tapped again after two minutes, or after the loader has marked the truck out again. With a signal, the page asks first and names the earlier mark.
- **The proved warning is only of a *pair*:** one truck's loads, one straight after the other, first marked less than an hour apart, with only the loader's mark on one and only a tipping point's on the other. There's no such warning if a trip's marks are an hour or more apart, if either load has both marks, if the same end marked both, or if another load comes between them, even a wrong tap. A pair can also be two real trips. The question about ticked loads that have a wrong tap is the page's alone, and is only tested. It names those loads, and not the other queries that a wrong tap may have split off.
- **The order of a truck's loads is only partly proved.** "Latest" and "straight after" go by the times of the marks, plus an allowance in case the server's clock has been set back. That those are put together rightly is only tested, even if the clock never has been.
- **They end at the server's reply.** They take the page's word for what its screen showed, that the foreman was warned and said yes, and how long a tap waited. The ticks, the questions, keeping and sending taps, and the download are all the page's work.
- **They trust Stet's libraries** to keep the tables and indexes, to give later rows higher ids, and to say who is calling and in what role. That a save is whole after a crash, and that a page which lost the answer is told that it was saved, are only tested.
- **They say nothing of a call that panics,** or of a save that the disk refuses. That a kept tap gets an answer at all is only tested, as it is for the board, the lists, a load's page and a ruling's dialog.
- **The rules are about changes,** so they don't cover rows that another release saved.

**Checked at each save, and tested:** a truck has at most one load on the road, at most one shift runs, no two trucks share a name, and only a foreman sets someone else's name.

**Only tested:** everything that the page shows and sends, the truck lines and that they stay still, the list of parked trucks, that a reason can be seen, the lists of queries and their tonnes, the newest rulings, the list of shifts, haul times and the totals by truck, which truck and which person are named beside a load or a mark, the notice of lost taps, the board with no signal and the way back to it, that a kept tap is never called unsaved, who can read what, and accounts, invitations and the crew. That only foremen can learn an email address is tested by playing a scene with two different addresses, and comparing what everyone else is sent. It isn't proved, since the addresses are in the library's accounts and not in this app's tables.

The tests include people acting at once, lost replies and crashes. src/whole_shifts.tests generates shifts with every kind of tap and ruling, kept taps of many ages, screens and lists that are behind, parking, new payloads, handovers and restarts, and compares each answer, the pairs, the board and the reports with a plain model.

## Finding your way
- src/ is the server. Start with load.stet, load_rules.stet and marks.stet. kept_taps.stet and matching.stet place a kept tap. access.stet says who may do what.
- site/ is the page, which starts in site/src/app.stet. Its keeping.stet stores taps, and sending.stet sends them. ticking.stet and several_rulings.stet settle queries together, and counting_question.stet asks first. share/ has what both sides use: the roles, a load's steps and how text shows.
- No table is private, since the whole crew may read the whole tally. Only foremen see email addresses. Any foreman can demote or disable another.
- The tables are extra/data_table, and the dialogs, toasts and icons are Stet's too. widgets/relative_time was left out because it goes by the device's clock, and overdue times have to go by the server's. The notice of lost taps isn't a toast, because even one toast covers a truck's line on a phone. For the same reason the board takes over Stet's notices about a bad connection. Kept taps use `Storage` directly, since a sign-out erases `storage.records`, and two tabs can lose each other's changes to a `storage.slot`. Parked trucks are plain buttons and not a menu, to be one large tap in gloves. The truck lines aren't a data table because each is one line of type and one large button, in an order that never changes. The ticks are extra/data_table's `Selection`, but the queries and the ticked loads are plain lists, since each is a sentence or a history and has no columns. The question about them is an `AlertDialog`, since `dialog.confirm` has no list, and a long one opens at its end.

## Putting it online
Stet's pages are experimental.

For a hosting service, run `stet release --verify --target x86_64-linux-gnu` and then `stet deploy docker`, which adds a Dockerfile and out/backup. Ship everything in out/, and give it these settings. `stet doc DEPLOY BACKUPS` has the rest.
- HOST=0.0.0.0 serves other machines, and PORT is 8080 by default. HOSTS lists the names that people call it by, separated by commas, such as notes.example.com or a router's nas.lan or nas.fritz.box. The server refuses any other, apart from an address or a local name such as localhost.
- STET_BEHIND_PROXY=https says that a proxy in front of it handles TLS. With no proxy, as on a local network, set it to `none`. Passwords and cookies then travel unencrypted.
- DATA is the folder that it saves in, which has to be on a disk that lasts. After the first start, set DATA_THERE=1, so that it won't start empty if that disk is missing. Back it up with `out/backup --from FOLDER --to NEW_FOLDER`, and never with cp.
- Every load, and the id of each tap, stays in memory for good. A server with 50,000 of them used about 100 MB.
- ADMIN_EMAIL and ADMIN_PASSWORD add a foreman, whose name is ADMIN_NAME or else "Foreman". Use an address that's yours, since its mail can reset the password. If no foreman can sign in, a new address adds another.
- SMTP is the mail relay's HOST:PORT, and SMTP_LOGIN is user:password@HOST if it needs a login. MAIL_FROM is the sender's address, and SITE_URL is where a mail's links lead.
- If you have no relay, set SMTP=log or leave it unset, and see below.

### With no mail relay
A foreman who invites someone is shown a link, to pass on by hand. So they are if a mail setting is wrong, and the log then says which. The link has the address by which the foreman reached the server, so use one that the crew can reach too. It works once, within a week. Inviting that person again replaces it, and withdrawing the invitation ends it. There's never one for someone who has joined. With SMTP=log on a server that only its own machine can reach, links are printed in the log instead.

**The foreman could use the link first,** and then act under that person's name and job. The person would find only that their link doesn't work.

**A forgotten password can't be reset without mail.** A foreman disables that account, and invites the person again under another email address. No mail goes to it, so it can be made up, as in lou2@quarry.lan. Their earlier marks keep their name, but taps that were still waiting on their device are never sent. If the only foreman forgets theirs, restart with a new ADMIN_EMAIL and ADMIN_PASSWORD, which adds another.

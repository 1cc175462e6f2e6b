# Face to Crusher Tally

A quarry's shared shift scoreboard. The loader taps a truck as it leaves the face, the crusher or the stockpile taps it as it arrives, and then the load counts. A trip with only one mark goes to the foreman as a query, to settle or void with a reason. On the page of all queries, a foreman can tick several and give them one ruling. Each shift's report sets the two tallies side by side. NOTES.md has the rules.

    ADMIN_NAME=Fran ADMIN_EMAIL=fran@example.com ADMIN_PASSWORD=… stet run

Open http://127.0.0.1:8080 and sign in as that first foreman. Add the trucks, invite the crew and start a shift. `stet run` prints each invitation's link in place of mailing it. With no settings the server starts too, but nobody can sign in. `stet test` runs the tests, which need Node 22.15 or later and Chromium.

## Taps with no signal

A tap that can't get through is *kept* on the device, and is sent by itself when the signal returns. The server gives it the time at which it was made, and matches it with the truck's other marks by the four rules in NOTES.md. One notice names each tap that's refused.

**The match is a guess** from times alone, so it has limits:
- A loading and the next arrival are taken for one trip if they're under an hour apart, or however far apart if the load is still on the road. If the arrival of one trip and the loading of the next were both missed, or either tap was on the wrong truck, two halves join and count as one load.
- One trip whose marks are an hour or more apart stays two queries, and the foreman isn't warned that they're one. So does a trip with another mark between its two, or whose load has had a wrong tap, though those may still be a pair.
- One end's taps under two minutes apart are one mark, even for two real loads. Two minutes or more apart they're two, even for one load, and nobody is asked. The spare one becomes a query, unless it finds another half to join.
- A guess is never revisited. When taps conflict, which of them joins, and so the tipping point and the haul time, can depend on which device gets through first.
- A kept mark can count a load with no warning, even if the foreman has already settled another load for that trip.
- The payload, and whether the truck is parked, are those when the tap gets through.
- The wait is the device's word. A clock that's steadily wrong does no harm. One that's put forward during the wait makes the tap too early, and one that's put back makes it too late if the page has also been reopened. A slow request makes it later by as long as it takes.

The page has to be open to send, and can't be opened with no signal. Taps are lost if the browser's data is cleared, and nobody else can see that they're waiting. A connection that dies with no sign takes up to 40 seconds to notice, and until then a tap may ask its usual question, and is tried for ten seconds.

## What's proved, and what's only tested

**Proved for every mutation,** and checked again at each save (src/state.stet and src/load_rules.stet):
- A load becomes delivered only by a foreman's ruling, by a tipping point's mark while it's on the road, or by a kept mark from the end that it lacks, if it has no wrong tap. It's marked as arriving at most once.
- Operators mark only their own station. Only a foreman settles or voids a load, and always with a reason. Nobody else changes the state of a load that has been ruled on, whether by a kept tap or by owning up.
- No load is deleted, and its truck, tonnes and shift never change. Its history only grows, in the name of whoever acted. Its one state is worked out from its history.
- A new load is its truck's payload. It's in the running shift, or if there's none, in the last one, less than an hour after that ended. A kept tap's is in a shift that was running at its time or, for an arrival, had ended less than an hour before. That no later shift had begun by then is only tested.
- A line's time is never in the future, and is less than 12 hours before it was saved. The id of a tap that took effect is never forgotten.
- A load that starts between shifts or on a parked truck starts as a query, and only a foreman can count it.
- Only a foreman changes trucks or shifts, and a shift that has ended stays as it was.

**Proved of each mark and ruling** (src/marks.stet and src/rulings.stet). Each says just when it's accepted, so refusing a valid one breaks the proof. One that's refused or is a repeat changes nothing. A mark that's accepted saves its tap's id, and one whose id has been saved is refused, whatever follows below.
- A loader's mark adds a load just when their screen has the truck's latest one, the truck isn't parked and a shift is running. The trip that the truck had on the road becomes a query, and no other load is touched. A second mark of that departure is a repeat if its screen hasn't seen the first. If it has, only the page's question stands between that and a new load.
- At the operator's own station, the first mark of an arrival delivers that load alone, and a second is a repeat. A queried or voided load is refused.
- An arrival with no loading is a repeat if the truck's latest load was marked in, or was settled as delivered while on the road, less than two minutes away, and that wasn't called a wrong tap. Otherwise it adds one query just when the screen has the truck's latest load, the truck isn't on the road, and a shift is running or ended less than an hour ago. The truck may be parked.
- An operator can query a load until the server's clock is five minutes past the saving of their mark, while their own loading or delivery is its last line. The list that they're sent has just those loads. Its order, trucks and times are only tested.
- A ruling is accepted on any load whose whole history the foreman has seen, except that one which settles a load has to name each delivered load that pairs with it. So two foremen, or a screen that's behind, can't count both of a pair unawares. That the page names such a load only after a yes is only tested.
- A ruling adds the foreman's verdict, tipping point and reason to that load, and changes nothing else.

**Proved of one ruling on several queries** (src/rulings.stet):
- It adds one line to each of its loads, with the verdict, the reason and the foreman's name, or else changes nothing at all. It touches no other load.
- It's saved just when it has at least one load, each is a query whose whole history the foreman has seen, and, unless it voids them, each names every load that pairs with it and is delivered or in the same save. If any isn't as it was listed, the answer has just those.
- It never touches a load that has been ruled on, so sending it again adds nothing.
- That a save is whole after a crash, and that a page which lost the answer is told that it was saved, are the store's work, and are only tested. So is all that the page does: the ticks, the list and its tonnes, naming the loads at fault, and that it names a pair to the server only after a yes.

**Proved of a kept tap** (src/kept_taps.stet):
- It takes effect at most once. If its id has been saved, by an earlier try or as an ordinary mark, it changes nothing and is answered as marked. One that's refused or is a repeat changes nothing.
- If it's new and is answered as marked, one of that truck's loads ends in its maker's mark for that station, timed at the server's clock less its wait.
- It's refused for its age just when it waited 12 hours or more, and otherwise for its station just when its maker doesn't work there.
- It leaves every ruling as it was.
- The rest of the match is only tested: which taps are repeats, which load one joins, when it starts a load and in what state, and that one with a shift to go to isn't refused. So is all that the device does, including that it keeps a tap until its maker has been told.

**Proved of the shifts and the fleet** (src/shifts.stet and src/fleet.stet):
- A shift starts just when none is running. The running one can always be ended, and a handover starts the next with the plan that was given. A truck can always be parked or unparked.
- None of these touches a load, and nor does adding or editing a truck, or replanning. That those three are accepted, and that an edit saves what was typed, is only tested.

**Proved of the server's answers,** from the saved loads to the reply:
- The board's three figures. Delivered is the newest shift's delivered loads, on the road is every shift's loads that are on the road, and ahead or behind is delivered less what's due. What's due is the target spread evenly by the whole minute, and is all of it once the shift has ended.
- A shift's report counts each of its loads once, under its own state, and has the right tonnes for each tipping point. The two tallies have just the loads that each end marked. Each load is on the right line, and the lines' tonnes add up to the totals.
- A shift's list has each of its loads once, with the tonnes that it was marked with, its state, its tipping point and the foreman's reason. A load's own page is sent every step of its history, with each reason.
- A ruling's dialog is sent just the loads that pair with its own and are queried or delivered, each with its state. Their histories are only tested.

**Proved of single functions:**
- A truck's "latest" load is the one on the road, or else the one with its newest mark. Of two whose marks tie, it's the one that was saved later.
- As minutes pass under one plan, the tonnes due never fall, and nor does a truck's lateness, which begins after exactly the haul time.
- Splitting loads by hour loses no tonnes. Which hour each goes in is only tested.

**Where the proofs stop:**
- They're about loads, and can't tell that two loads were one trip. That can happen if an arrival is tapped again after two minutes, or after the loader has marked the truck out again. The page then asks first and names the earlier mark, which is only tested.
- The foreman is warned only of a *pair*: one truck's loads, one straight after the other, first marked less than an hour apart, with only the loader's mark on one and only a tipping point's on the other. One trip can still be settled twice with no warning if its marks are an hour or more apart, if either load has both marks, if the same end marked both, or if another load comes between them, even a wrong tap. A pair can also be two real trips.
- They take the store's word for its tables and indexes, and for giving later rows higher ids, which is what the "newest" shift and "saved later" mean above. A truck's loads are in the order of their first marks. That a new load comes last after the clock is set back is only tested. They trust the library to say who is calling, and in what role.
- They say nothing of a call that panics, or of a save that the disk refuses. That the board, the list, a load's page, a ruling's dialog, the list of ticked loads and an operator's recent marks answer at all is only tested.
- The rules are about changes, so they don't cover rows that another release saved.
- They end at the server's reply. The page isn't proved, and nor is the download, which the page writes.

**Checked at each save, and tested:** a truck has at most one load on the road, at most one shift runs, no two trucks share a name, and only a foreman sets someone else's name.

**Only tested:** everything that the page shows and sends, the truck lines and that they stay still, the list of parked trucks, that a reason can be seen, the queries column, the newest rulings, the list of shifts, haul times and the totals by truck, the names beside marks, the notice of lost taps, the board with no signal, who can read what, and accounts and the crew. That only foremen can learn an email address is tested by playing a scene with two different addresses, and comparing what everyone else is sent. It isn't proved, since the addresses are in the library's accounts and not in this app's tables.

The tests include people acting at once, lost replies and crashes. src/whole_shifts.tests generates shifts with every kind of tap and ruling, kept taps of many ages, screens and lists that are behind, parking, new payloads, handovers and restarts, and compares each answer, the pairs, the board and the reports with a plain model.

## Finding your way
- src/ is the server. Start with load.stet, load_rules.stet and marks.stet. kept_taps.stet and matching.stet place a kept tap. access.stet says who may do what.
- site/ is the page, which starts in site/src/app.stet. Its keeping.stet stores taps, and sending.stet sends them. ticking.stet and several_rulings.stet settle queries together. share/ has what both sides use: the roles, a load's steps and how text shows.
- No table is private, since the whole crew may read the whole tally. Only foremen see email addresses. Any foreman can demote or disable another.
- The tables are extra/data_table, and the dialogs, toasts and icons are Stet's too. widgets/relative_time was left out because it goes by the device's clock, and overdue times have to go by the server's. The notice of lost taps isn't a toast, because even one toast covers a truck's line on a phone. For the same reason the board takes over Stet's notices about a bad connection. Kept taps use `Storage` directly, since a sign-out erases `storage.records`, and two tabs can lose each other's changes to a `storage.slot`. Parked trucks are plain buttons and not a menu, to be one large tap in gloves. The truck lines aren't a data table because each is one line of type and one large button, in an order that never changes. The ticks are extra/data_table's `Selection`, but the queries and the ticked loads are plain lists, since each is a sentence or a history and has no columns.

## Putting it online
Stet's pages are experimental.

For a hosting service, run `stet release --verify --target x86_64-linux-gnu` and then `stet deploy docker`, which adds a Dockerfile and out/backup. Ship everything in out/, and give it these settings. `stet doc DEPLOY BACKUPS` has the rest.
- HOST=0.0.0.0 serves other machines, and PORT is 8080 by default. HOSTS lists the names that people call it by, separated by commas, such as notes.example.com or a router's nas.lan or nas.fritz.box. The server refuses any other, apart from an address or a local name such as localhost.
- STET_BEHIND_PROXY=https says that a proxy in front of it handles TLS. With no proxy, as on a local network, set it to `none`. Passwords and cookies then travel unencrypted.
- DATA is the folder that it saves in, which has to be on a disk that lasts. After the first start, set DATA_THERE=1, so that it won't start empty if that disk is missing. Back it up with `out/backup --from FOLDER --to NEW_FOLDER`, and never with cp.
- Every load, and the id of each tap, stays in memory for good. A server with 50,000 of them used about 100 MB.
- ADMIN_EMAIL and ADMIN_PASSWORD add a foreman, whose name is ADMIN_NAME or else "Foreman". Use an address that's yours, since its mail can reset the password. If no foreman can sign in, a new address adds another.
- SMTP is the mail relay's HOST:PORT, and SMTP_LOGIN is user:password@HOST if it needs a login. MAIL_FROM is the sender's address, and SITE_URL is where a mail's links lead. Nobody can be invited without mail, so if you have no relay, set SMTP=log and pass on the links from the log.

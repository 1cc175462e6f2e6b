# Face to Crusher Tally

A quarry's shared shift scoreboard. The loader taps a truck as it leaves the face, the crusher or the stockpile taps it as it arrives, and then the load counts. A trip with only one mark goes to the foreman as a query, to settle or void with a reason. Each shift's report sets the two tallies side by side. NOTES.md has the rules.

    ADMIN_NAME=Fran ADMIN_EMAIL=fran@example.com ADMIN_PASSWORD=… stet run

Open http://127.0.0.1:8080 and sign in as that first foreman. Add the trucks, invite the crew and start a shift. `stet run` prints each invitation's link in place of mailing it. With no settings the server starts too, but nobody can sign in. `stet test` runs the tests, which need Node 22.15 or later and Chromium.

A tap needs a connection. The page keeps trying for 30 seconds, and then one notice names each truck that wasn't marked.

## What's proved, and what's only tested

**Proved for every mutation,** and checked again at each save (src/state.stet and src/load_rules.stet):
- A load becomes delivered only by a tipping point's mark straight after the loader's, or by a foreman's ruling. It's marked as arriving at most once.
- Operators mark only their own station. Only a foreman settles or voids a load, or changes one that's queried or voided, and always with a reason.
- No load is deleted, and its truck, tonnes and shift never change. Its history only grows, in the name of whoever acted. Its one state is worked out from the last line.
- A new load is its truck's payload. It's in the running shift, or if there's none, in the last one, less than an hour after that ended.
- A load that starts between shifts or on a parked truck starts as a query, so only a foreman can count it.
- Only a foreman changes trucks or shifts, and a shift that has ended stays as it was.

**Proved of each mark and ruling** (src/marks.stet and src/rulings.stet). Each says just when it's accepted, so refusing a valid one breaks the proof. One that's refused or is a repeat changes nothing.
- A loader's mark adds a load just when their screen has the truck's latest one, the truck isn't parked and a shift is running. The trip that the truck had on the road becomes a query, and no other load is touched. A second mark of that departure is a repeat if its screen hasn't seen the first. If it has, only the page's question stands between that and a new load.
- At the operator's own station, the first mark of an arrival delivers that load alone, and a second is a repeat. A queried or voided load is refused.
- An arrival with no loading is a repeat if the truck's latest load was marked in, or was settled as delivered while on the road, less than two minutes away, and that wasn't called a wrong tap. Otherwise it adds one query just when the screen has the truck's latest load, the truck isn't on the road, and a shift is running or ended less than an hour ago. The truck may be parked.
- An operator can query a load until the server's clock is five minutes past their mark, while their own loading or delivery is its last line. The list that they're sent has just those loads. Its order, trucks and times are only tested.
- A ruling is accepted on any load whose whole history the foreman has seen, except that one which settles a load has to name each delivered load that pairs with it. So two foremen, or a screen that's behind, can't count both of a pair unawares. That the page names such a load only after a yes is only tested.
- A ruling adds the foreman's verdict, tipping point and reason to that load, and changes nothing else.

**Proved of the shifts and the fleet** (src/shifts.stet and src/fleet.stet):
- A shift starts just when none is running. The running one can always be ended, and a handover starts the next with the plan that was given. A truck can always be parked or unparked.
- None of these touches a load, and nor does adding or editing a truck, or replanning. That those three are accepted, and that an edit saves what was typed, is only tested.

**Proved of the server's answers,** from the saved loads to the reply:
- The board's three figures. Delivered is the newest shift's delivered loads, on the road is every shift's loads that are on the road, and ahead or behind is delivered less what's due. What's due is the target spread evenly by the whole minute, and is all of it once the shift has ended.
- A shift's report counts each of its loads once, under its own state, and has the right tonnes for each tipping point. The two tallies have just the loads that each end marked. Each load is on the right line, and the lines' tonnes add up to the totals.
- A shift's list has each of its loads once, with the tonnes that it was marked with, its state, its tipping point and the foreman's reason. A load's own page is sent every step of its history, with each reason.
- A ruling's dialog is sent just the loads that pair with its own and are queried or delivered, each with its state. Their histories are only tested.

**Proved of single functions:**
- As minutes pass under one plan, the tonnes due never fall, and nor does a truck's lateness, which begins after exactly the haul time.
- Splitting loads by hour loses no tonnes. Which hour each goes in is only tested.

**Where the proofs stop:**
- They're about loads, and can't tell that two loads were one trip. That can happen if an arrival is tapped again after two minutes, or after the loader has marked the truck out again. The page then asks first and names the earlier mark, which is only tested.
- The foreman is warned only of a *pair*: one truck's loads, one straight after the other, first marked less than an hour apart, with only the loader's mark on one and only a tipping point's on the other. One trip can still be settled twice with no warning if its marks are an hour or more apart, if either load has both marks, if the same end marked both, or if another load comes between them, even a wrong tap. A pair can also be two real trips.
- They take the store's word for its tables and indexes, and for giving later rows higher ids, which is what "latest" and "newest" mean above. They trust the library to say who is calling, and in what role.
- They say nothing of a call that panics, or of a save that the disk refuses. That the board, the list, a load's page, a ruling's dialog and an operator's recent marks answer at all is only tested.
- The rules are about changes, so they don't cover rows that another release saved.
- They end at the server's reply. The page isn't proved, and nor is the download, which the page writes.

**Checked at each save, and tested:** a truck has at most one load on the road, at most one shift runs, no two trucks share a name, and only a foreman sets someone else's name.

**Only tested:** everything that the page shows and sends, the truck lines and that they stay still, the list of parked trucks, that a reason can be seen, the queries column, the newest rulings, the list of shifts, haul times and the totals by truck, the names beside marks, the notice of lost taps, who can read what, and accounts and the crew. That only foremen can learn an email address is tested by playing a scene with two different addresses, and comparing what everyone else is sent. It isn't proved, since the addresses are in the library's accounts and not in this app's tables.

The tests include people acting at once, lost replies and crashes. src/whole_shifts.tests generates shifts with every kind of tap and ruling, screens that are behind, parking, new payloads, handovers and restarts, and compares each answer, the pairs, the board and the reports with a plain model.

## Finding your way
- src/ is the server. Start with load.stet, load_rules.stet and marks.stet. access.stet says who may do what.
- site/ is the page, which starts in site/src/app.stet. share/ has what both sides use: the roles, a load's steps and how text shows.
- No table is private, since the whole crew may read the whole tally. Only foremen see email addresses. Any foreman can demote or disable another.
- The tables are extra/data_table, and the dialogs, toasts and icons are Stet's too. widgets/relative_time was left out because it goes by the device's clock, and overdue times have to go by the server's. The notice of lost taps isn't a toast, because even one toast covers a truck's line on a phone. Parked trucks are plain buttons and not a menu, to be one large tap in gloves. The truck lines aren't a data table because each is one line of type and one large button, in an order that never changes.

## Putting it online
Stet's pages are experimental.

For a hosting service, run `stet release --verify --target x86_64-linux-gnu` and then `stet deploy docker`, which adds a Dockerfile and out/backup. Ship everything in out/, and give it these settings. `stet doc DEPLOY BACKUPS` has the rest.
- HOST=0.0.0.0 serves other machines, and PORT is 8080 by default. HOSTS lists the names that people call it by, separated by commas, such as notes.example.com or a router's nas.lan or nas.fritz.box. The server refuses any other, apart from an address or a local name such as localhost.
- STET_BEHIND_PROXY=https says that a proxy in front of it handles TLS. With no proxy, as on a local network, set it to `none`. Passwords and cookies then travel unencrypted.
- DATA is the folder that it saves in, which has to be on a disk that lasts. After the first start, set DATA_THERE=1, so that it won't start empty if that disk is missing. Back it up with `out/backup --from FOLDER --to NEW_FOLDER`, and never with cp.
- Every load stays in memory for good. A server with 50,000 of them used about 100 MB.
- ADMIN_EMAIL and ADMIN_PASSWORD add a foreman, whose name is ADMIN_NAME or else "Foreman". Use an address that's yours, since its mail can reset the password. If no foreman can sign in, a new address adds another.
- SMTP is the mail relay's HOST:PORT, and SMTP_LOGIN is user:password@HOST if it needs a login. MAIL_FROM is the sender's address, and SITE_URL is where a mail's links lead. Nobody can be invited without mail, so if you have no relay, set SMTP=log and pass on the links from the log.

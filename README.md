# Face to Crusher Tally

A quarry's shared shift scoreboard. The loader taps a truck as it leaves the face, the crusher or the stockpile taps it as it arrives, and then the load counts. A trip with only one mark goes to the foreman as a query, to settle or void with a reason. Each shift's report sets the two tallies side by side. NOTES.md has the rules.

    ADMIN_NAME=Fran ADMIN_EMAIL=fran@example.com ADMIN_PASSWORD=… stet run

Open http://127.0.0.1:8080 and sign in as that first foreman. Add the trucks, invite the crew and start a shift. `stet run` prints each invitation's link in place of mailing it. With no settings the server starts too, but nobody can sign in. `stet test` runs the tests, which need Node 22.15 or later and Chromium.

A tap needs a connection. The page keeps trying for 30 seconds, and then names the truck that wasn't marked.

## What's proved, and what's only tested

**Proved for every mutation,** and checked again at each save (src/state.stet and src/load_rules.stet):
- A load becomes delivered only by a tipping point's mark straight after the loader's, or by a foreman's ruling. It's marked as arriving at most once.
- Operators mark only their own station. Only a foreman settles or voids a load, or changes one that's queried or voided, and always with a reason.
- No load is deleted, and its truck, tonnes and shift never change. Its history only grows, in the name of whoever acted. Its one state is worked out from the last line.
- A new load is a working truck's payload, in a shift that hasn't ended.
- Only a foreman changes trucks or shifts, and a shift that has ended stays as it was.

**Proved of single functions:**
- At the operator's own station, the first mark of an arrival is accepted and delivers that load alone. A second mark of that load changes nothing.
- When a loading is saved, the trip that was found on the road in that truck becomes a query. Finding it is only tested.
- A ruling that's saved has the foreman's own reason, and delivers or voids the load as they chose.
- Adding up loads by state loses none and counts none twice. Choosing which loads to add up is only tested.
- The tonnes due stay between none and the target. As minutes pass under one plan they never fall, and nor does a truck's lateness, which begins after exactly the haul time.

**Checked at each save, and tested:** a truck has at most one load on the road, and at most one shift runs.

**Only tested:** everything that the page shows, the reports' sums, who can read what, accounts, and telling a second tap from a new departure or an unloaded arrival. The tests include people acting at once, lost replies, crashes, and generated shifts that are compared with a plain model.

## Finding your way
- src/ is the server. Start with load.stet, load_rules.stet and marks.stet. access.stet says who may do what.
- site/ is the page, which starts in site/src/app.stet. share/ has the roles and a load's steps, which both sides use.
- No table is private, since the whole crew may read the whole tally. Only foremen see email addresses. Any foreman can demote or disable another.
- The tables are extra/data_table, and the dialogs, toasts and icons are Stet's too. widgets/relative_time was left out because it goes by the device's clock, and overdue times have to go by the server's. The truck lines aren't a data table because each is one line of type and one large button, in an order that never changes.

## Putting it online
Stet's pages are experimental.

For a hosting service, run `stet release --verify --target x86_64-linux-gnu` and then `stet deploy docker`, which adds a Dockerfile and out/backup. Ship everything in out/, and give it these settings. `stet doc DEPLOY BACKUPS` has the rest.
- HOST=0.0.0.0 serves other machines, and PORT is 8080 by default. HOSTS lists the names that people call it by, separated by commas, such as notes.example.com or a router's nas.lan or nas.fritz.box. The server refuses any other, apart from an address or a local name such as localhost.
- STET_BEHIND_PROXY=https says that a proxy in front of it handles TLS. With no proxy, as on a local network, set it to `none`. Passwords and cookies then travel unencrypted.
- DATA is the folder that it saves in, which has to be on a disk that lasts. After the first start, set DATA_THERE=1, so that it won't start empty if that disk is missing. Back it up with `out/backup --from FOLDER --to NEW_FOLDER`, and never with cp.
- ADMIN_EMAIL and ADMIN_PASSWORD add a foreman, whose name is ADMIN_NAME or else "Foreman". Use an address that's yours, since its mail can reset the password. If no foreman can sign in, a new address adds another.
- SMTP is the mail relay's HOST:PORT, and SMTP_LOGIN is user:password@HOST if it needs a login. MAIL_FROM is the sender's address, and SITE_URL is where a mail's links lead. Nobody can be invited without mail, so if you have no relay, set SMTP=log and pass on the links from the log.

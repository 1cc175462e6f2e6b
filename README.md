# Face to Crusher Tally

At the end of a shift, the loader's tally and the crusher's never agree. This web app gives a quarry one tally that both of them keep. The loader taps a truck as it leaves the face, the crusher or the stockpile taps it as it arrives, and then the load counts. A trip with only one mark goes to the foreman as a *query*, to settle or void with a reason that everyone can read.

The board shows the tonnes delivered, on the haul road, and ahead of or behind target. Each shift has a report that sets the two tallies side by side. A tap that's made with no signal is *kept* on the device, and is sent when the signal returns. SPEC.md has the owner's brief, and NOTES.md has the rules.

## Running it

Start the server from this folder, and wait until it says `ready`:

    ADMIN_NAME=Fran ADMIN_EMAIL=fran@example.com ADMIN_PASSWORD=limestone-haul-road stet run

1. Open http://127.0.0.1:8080, and sign in as `fran@example.com` with `limestone-haul-road`. Fran is the first foreman.
2. Press **Fleet**. Enter `T1` with a payload of `40`, and press **Add truck**.
3. Press **Shift**, and then **Start shift**.
4. Press **Crew**. Invite `Lou` at `lou@example.com` as a Loader, and then `Cy` at `cy@example.com` with the job Crusher. No mail is sent. The terminal prints each one's link instead, just after `mail: not sent`.
5. Open Lou's link, and choose a password such as `loader-at-the-face`. Press **Sign in with it**, which signs Fran out, and sign in as `lou@example.com`.
6. Press **Mark out** on T1's line. The board shows 40 t on the road.
7. Open Cy's link, choose a password in the same way, and sign in as `cy@example.com`.
8. Press **Mark in** on T1's line. The load counts, and the board shows 40 t delivered.

The server saves in the folder data/, so delete that to start again. Before a real crew uses it, read "Putting it online" below.

## What's proved, and what's only tested

**It's proved that the server keeps an honest book.** A load counts only if both ends have marked it or a foreman has settled it. Nobody marks for another station, nothing is rubbed out, and the three big figures add up from the loads in the book.

**It isn't proved that the book matches what the trucks did.** One trip can still be entered as two loads. What the screens show, which load a kept tap joins, and who can sign in are only tested.

### Proved
These hold for every change that the server saves:
- A load is delivered only by both ends' marks or by a foreman, and it's marked as arriving at most once.
- Operators mark only their own station. Only a foreman settles or voids a load, always with a reason, and only a foreman can overturn that.
- No load is deleted, and its truck, tonnes and shift never change. Its history only grows, in the name of whoever acted.
- A new load weighs its truck's payload. Its shift was running at the time, or had ended less than an hour before.
- A load that starts between shifts or on a parked truck is a query, which only a foreman can count.
- Only a foreman changes trucks or shifts, and a shift that has ended stays as it was.

These hold for what the crew does:
- For a tap with a signal, it's proved when it's accepted and what it saves. A second tap on a load that has arrived adds nothing, and a screen that's behind can't start a load. Loading a truck that's still on the road makes a query of its earlier trip.
- An operator can own up to a mark just if it's their own, it was saved within five minutes, it left the load on the road or delivered, and nothing has happened to that load since.
- A kept tap takes effect at most once, is timed by how long it waited, and never changes a ruling. When the page sends one, it drops it only if the server says that it was marked.
- A ruling is saved on all of the loads that the foreman chose or on none, and touches no other. It's refused if one of them has changed since it was shown, or if it would count both loads of a *pair* without a warning. A pair is two loads that look like the halves of one trip, and NOTES.md defines it.
- A shift starts just when none is running, and the running one can always be ended. No change to a shift or a truck touches a load.
- An invitation's link is given out to pass on by hand only if the mail settings were found to be unusable.

These hold for the figures that the server sends:
- On the board, "delivered" is the newest shift's delivered loads, and "on the road" is the loads on the road from every shift. "Ahead" or "behind" is the delivered tonnes less the share of the target that's due.
- A report counts each of its shift's loads once, under the right state and tipping point. Each end's tally has just the loads that it tapped, and the rows add up to the totals.
- A shift's list has each of its loads once, and a load's own page has every step of its history.

### Only tested
- Everything else that the page shows, asks or sends is only tested. That includes the questions, the notice, the download and the board with no signal.
- Matching a kept tap is only tested: whether it's a repeat, which load it joins or starts, and that it marks only one.
- The truck lines, the lists of queries, haul times, and the totals by hour and by truck are only tested. So are the names beside a load or a mark.
- Accounts, invitations and who can read what are only tested.
- Each save checks that a truck has at most one load on the road, that at most one shift runs, and that no two trucks share a name. Those aren't proved.

The tests include people acting at once, lost replies and crashes. They also play generated shifts against a plain model of the rules.

### Where the proofs stop
- They take the page's word for what its screen showed, that the foreman was warned, and how long a tap waited.
- Some rely on the order of a truck's loads. That this follows rightly from the times of the marks is only tested.
- They trust Stet's libraries to store the rows and to say who is calling.
- They say nothing of a call that crashes, a save that the disk refuses, or rows that another release saved.

## Known limits

**A trip can be miscounted.**
- An arrival that's tapped again after two minutes, or after the truck's next loading, can become a second load. A kept tap never asks first.
- The foreman is warned only of a pair. There's no warning if a trip's marks are an hour or more apart, or if another load comes between them.
- A ruling on a single load doesn't ask about wrong taps, and the question about ticked loads doesn't name the other queries that one split off.
- If one trip's arrival and the next one's loading are both missed, or a tap is on the wrong truck, two halves can count as one load, even for yesterday's shift.
- A tap on a phone that has just woken can be taken for the truck's previous arrival, which leaves its load on the road.
- If owning up may have failed, the next tap wipes that warning, and the wrong load can stay counted.
- A report times a haul to an arrival even if that was owned up to as a wrong tap.

**A kept tap is placed by its time alone, and that guess is never revisited.**
- One end's kept taps are one mark if they're under two minutes apart, even for two real loads, and are otherwise two.
- When kept taps conflict, the tipping point and the haul time can depend on which device gets through first.
- A kept tap can count a trip with no warning, even if the foreman has already settled another load for it.
- A kept arrival can vanish into the history of a load that was voided within the hour before, and leave no query.
- A kept loading from just before a handover can give its tonnes to the next shift, and no ruling can move them.
- A wrong tap can't be owned up to until it gets through, so it and the right tap can both end up counted.
- The payload and parking are those when the tap gets through, so a truck that was parked at the time can count with no ruling.
- A device whose clock changes during the wait can mistime its taps. If it goes back while the page is closed, real loads can be taken for repeats.
- A slow request times its tap late. If each answer takes over ten seconds, only the first waiting tap is sent.

**The page can do only so much with no signal.**
- It has to be open to send, and it can't be opened or reloaded. Reports, rulings, a load's page and owning up all need a signal.
- Waiting taps are lost if the browser's data is cleared, and nobody else can see that they're waiting.
- Signing out gives no warning that taps are waiting. With no signal, it also ends all tapping until the signal returns.
- A connection that dies with no sign takes up to 40 seconds to notice.

**Some screens have faults.**
- On a phone, the notice about taps covers "Last up to date at".
- A shift's hours take only one decimal, so 7.5 is accepted and 7.25 isn't.
- With over 200 queries, "Settle ticked" can stay enabled with nothing ticked. It then saves nothing.
- Queries from the same time a week apart have the same name.
- A wall screen of 1920 by 1080 shows only seven trucks.
- A long link in a handover note makes a report scroll sideways on a phone.
- The blank Braille character, U+2800, is accepted as a reason, and can make two trucks' names look alike.
- A truck's name can be made only of invisible characters.

**Foremen are trusted.**
- Any foreman can demote or disable another.
- A foreman who passes on an invitation's link could use it first, and then act under that person's name.

## Putting it online

Stet's pages are experimental. For a hosting service, run `stet release --verify --target x86_64-linux-gnu` and then `stet deploy docker`. Ship everything in out/, and give it these settings. `stet doc DEPLOY BACKUPS` has the rest.
- ADMIN_EMAIL and ADMIN_PASSWORD add a foreman, whose name is ADMIN_NAME or else "Foreman". Use an address and a password of your own. If no foreman can sign in, a new address adds another.
- HOST=0.0.0.0 serves other machines, and PORT is 8080 by default. HOSTS lists the names that people call the server by, separated by commas, such as tally.example.com or nas.lan.
- STET_BEHIND_PROXY=https says that a proxy in front of it handles TLS. With no proxy, as on a local network, set it to `none`. Passwords and cookies then travel unencrypted.
- DATA is the folder that it saves in, which has to be on a disk that lasts. After the first start, set DATA_THERE=1, so that it won't start empty if that disk is missing. Back it up with `out/backup --from FOLDER --to NEW_FOLDER`, and never with cp.
- SMTP is the mail relay's HOST:PORT, and SMTP_LOGIN is user:password@HOST if it needs a login. MAIL_FROM is the sender's address, and SITE_URL is where a mail's links lead.

Every load stays in memory for good. A server with 50,000 of them used about 100 MB.

### With no mail relay
Leave SMTP unset, or set it to `log`. A foreman who invites someone is then shown a link to pass on by hand. That also happens if a mail setting is wrong, and the log says which. With SMTP=log on a server that only its own machine can reach, links are printed in the log instead.

That link has the address by which the foreman reached the server, so use one that the crew can reach too. It works once, within a week. Inviting that person again replaces it, and withdrawing the invitation ends it.

A forgotten password can't be reset without mail. A foreman disables that account, and invites the person under another address, which can be made up, as in lou2@quarry.lan. Their earlier marks keep their name, but taps that were still waiting on their device are never sent.

## Working on it

The server is in src/, the page is in site/, and share/ has what both use. AGENTS.md says where to find the code and the tests for each subject. `stet prove` checks the proofs, and `stet test` runs the tests, which need Node 22.15 or later and Chromium.

The tables, ticks, dialogs, toasts and icons are Stet's own parts. These were left out:
- widgets/relative_time goes by the device's clock, and overdue times have to go by the server's.
- A toast, or Stet's bar about a bad connection, would cover a truck's line on a phone. So the board has its own notice.
- A sign-out erases `storage.records`, and two tabs can lose each other's changes to a `storage.slot`. So kept taps use `Storage` directly.
- A menu of parked trucks wouldn't be one large tap in gloves, so they're plain buttons.
- extra/data_table doesn't suit the truck lines or the queries, since each is a sentence with no columns.
- `dialog.confirm` has no list, and a long one opens at its end. So the question about ticked loads is an `AlertDialog`.

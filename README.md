# Tool Passes

At a house building charity, beginners may only use saws and scaffolds while a trained leader watches them. Tool Passes is a web app that gives a volunteer a pass only while such a leader can see them. When a leader steps away, it reshuffles the crews, and lists whoever is left unwatched under "Tools down".

- **Volunteers** request a pass for a tool in an area, from their phone. It tells them whom to work with, to wait, or to put their tool down. They can switch it to another tool or area in one step.
- **Leaders** check in to an area, move and check out, and see first whom that would stop or hand over. They can close an area, as for rain.
- **Coordinators** record the tools, the leaders, the areas and which are in sight of each other. They also switch anyone's pass, reopen areas, close the day and read the log. They can add a walk-in, who has a name but no account, and act for them.
- **A shared screen** can show /wall, which groups people by area. Sign it in as a volunteer, since passers-by can use its account.

NOTES.md has the rules.

## Trying it

In a fresh checkout, this starts an empty site with one admin, and saves its data in data/.

    ADMIN_EMAIL=admin@example.com ADMIN_PASSWORD=try-the-saw-today stet run --watch

1. Open http://127.0.0.1:8081, and sign in with that address and password.
2. Under **Tools**, press "Start with the usual five".
3. Under **People**, use "Add a walk-in" to add Lena, and then Ann.
4. Under **Leaders**, press "Add a leader". Choose Lena and the Circular saw, and press "Save".
5. On the **Board**, press "Check in" beside Lena.
6. Press "Give a pass". Choose Ann and the Circular saw, and press "Add to the line". Her pass is covered, so she appears in Lena's crew.
7. Press "Check out" on Lena's crew. It warns that Ann has to stop. Press "Check out now", and Ann is listed under **Tools down**.
8. Press "Tool is down". Ann's pass is now paused, and is covered again when Lena next checks in.

Anyone else can press "Create an account", and joins as a volunteer by giving a mailed code, which `stet run` prints. Admins give out roles, and can demote or disable each other. The server also starts with no settings, but has no admin until it's given those two.

## Limits

**Work may go on when it should stop.**
- A page gets no news while its own press is unanswered, so a pass can stay green for about 11 seconds.
- A switch that's held up by a poor signal still goes through if its holder has started work meanwhile. A walk-in then loses their cover, and nobody is told to stop them.
- A check-in or a request that's held up still goes through after the day is closed. A leader who has gone home can then cover passes.
- A new pass, even from a request that was held up, silences an alarm that may not have been seen.
- Someone who is disabled while working is only told that their session has ended, and isn't listed under "Tools down".
- A leader gets no warning that their 12 hours are ending. An hour after their crew is stopped, a pass that's as old leaves "Tools down", though nobody has confirmed that the tool is down.
- A press of Close on an area that's already closed leaves no trace on the board or in the log, so a coordinator may go on to reopen it.
- The wall display gives no alarm to whoever has signed it in, and doesn't scroll by itself. At 1920 by 1080 it has room for about 20 rows, each of which is a leader or the paused people in one area, or for 36 names under "Tools down".

**Names can mislead.**
- Two people can have names that look alike, such as "Ann" with a Latin A and with a Cyrillic А, or "O'Neil" and "O’Neil". So can two whose Turkish names differ only in case, such as "Işık" and "IŞIK".
- Two areas, or two tools, can have names that differ only by a doubled, no-break or zero-width space.
- Someone can join as "Time limit", and the log then gives their doings the same cause as the clock's.

**The log and the server's memory can fall short.**
- Sorted oldest first, the Log screen tells each change backward, so "Covered" comes before "Requested".
- The log keeps 80 MB, not counting its oldest entry. That's 300,000 ordinary entries with names of up to 30 letters, or about 50,000 with the longest names in emoji, which take about half of a 256 MB server. Beyond that the oldest go, and the Log screen says from when it's complete. Each account has a daily limit, but a flood from many accounts can push old entries out.
- Anyone can join, and can then use up memory with calls that change nothing, since the daily limit doesn't count those. Seven accounts ran a 256 MB server short in about two minutes.
- A server that's short of memory lets nobody sign in, and refuses a check-out or a closing that would stop a large crew, whose passes then stay covered. It stopped a crew of 10, but not one of 50.

## What's proved, and what's only tested

To check a change, run `stet prove --thorough` and `stet test --thorough --scripts`. The tests need Node 22.15 or later, and Chromium, as `chromium` on the PATH or in CHROME_PATH. If you've changed the log, also run `stet build` and slow/full_log.sh.

**These are proved of every change that's saved,** whichever call or job makes it.
- No leader is over their limit. Each covered pass is in an open area, and its leader is checked in, may supervise its tool, and stands in that area or one in sight of it.
- A pass is paused only if no such crews could cover it along with the earlier passes that are covered. Nobody jumps the line, and a pass never changes its holder, tool or area.
- An open pass that loses its cover goes under "Tools down", and can't be switched from there. Only its holder, a leader or a coordinator can confirm that the tool is down.
- If another person ends or switches a pass that's covered or under "Tools down", an alarm is saved for its holder. It stays for an hour, unless they remove it or get a new pass.
- Only a coordinator changes the tools, the leaders, the areas or what's in sight, though a leader who is checked in may close an area. Only a coordinator gives someone else a pass, checks them in or moves them.
- Only its leader or a coordinator can end a shift within its 12 hours, which a move doesn't restart. Only its holder, its leader or a coordinator can end a pass that's covered, under 12 hours old, or within an hour of its last stop.
- A leader who is checked in holds no pass. No pass, shift or leader's record names something that's gone, and there are from 1 to 20 areas.
- Nobody is given a name that counts as the same as another listed person's.
- No entry of the log is changed. Only the oldest go, and only while the log is counted as holding 80 MB.

**These are proved of particular calls.**
- A switch is accepted just when the pass is open and isn't under "Tools down", the caller is its holder or a coordinator, and the tool and the area exist, though the daily limit or a shortage of room may still refuse it. It gives the chosen tool and area, and costs nobody else their pass or their place.
- An End or a Return only ends the pass that it names. If that has gone, it's refused just when an open pass is recorded as having been switched from it.
- Each move to another area and each accepted press of Close is counted, and a move or a reopening is refused unless it names the latest count.
- The board's query gives every open pass, in order and with its saved status.
- The log makes no difference to the five queries that a volunteer or a leader can use, and only the coordinators' query can read an entry.

The proofs are about calls that finish, and end at the server's reply. They take Stet's word for its store and for who is calling. They don't cover memory or the disk, and a server that has run short of either can refuse any change. The log can't fill 256 MB, but a flood of accounts could, as could an estimated 200,000 saves in a day, which Stet remembers for retries.

**Three rules are only checked on every change,** which isn't saved if it breaks one. Nobody holds two passes, only a coordinator sets someone else's name, and an account keeps to its daily limit.

**All the rest is only tested.**
- The proofs rest on some jobs that are only tested. Those are saving the right times and counts, deciding which names count as the same, and writing, measuring and trimming the log.
- The matching is compared with a model that tries every plan, to see that it finishes and moves as few people as it can.
- Random days, with one area and with three, are compared with a model of the whole site after every step. That covers who is refused, calls that arrive late, the crews, the alarms, the log, the previews and "Ready now".
- Other tests try calls at the same moment, lost replies, crashes, data from earlier releases, a site of 400 volunteers, a full log and full memory. They also check that a visitor sees nothing, that only admins give out roles, and that only coordinators see an email address.
- Everything that the page shows is only tested, including when a pass is green or red, on a slow or dead line, and after a restored backup. No browser but Chromium has been tried, and neither the buzz nor waking from sleep has been tried on a real phone.

## Reading the code

The server is in src/. Start at state.stet, which has the data.
- every_change.stet has the steps that end each change. One of them is supervision.stet's reshuffle, for which matching.stet decides who watches whom.
- enforcement.stet then applies the rules, which are written apart from that code, in change_rules.stet, site_rules.stet and order_check.stet. promises.stet says what has to be true of the saved crews.
- access.stet says who may do what, and forecast.stet tries a change on a copy, for the previews.

The page is in site/src/. There own_status.stet decides what someone is told about their own pass, including when it's green or red. It relies on news.stet to keep the newest reply, and on connection.stet to keep asking the server.

The tests are the .tests files in src/, each named for its subject. src/random_days/ plays the random days against site_model.tests, and the scripts in test/ run the built server.

The page uses Stet's look, data tables, dialogs, menus, comboboxes, toasts, tooltips and icons. It leaves out extra/sortable, since nobody may reorder the line or the crews by hand; tabs and panes, since each screen has an address and has to fit a phone; and shortcuts, since most people here have no keyboard. A press that didn't count is told in its row, since a toast could cover the button.

## Putting it online
Stet's pages are experimental, and `stet doc KNOWN.pages` lists their known bugs.

For a hosting service, run `stet release --verify --target x86_64-linux-gnu` and then `stet deploy docker`, which adds a Dockerfile and out/backup. Ship everything in out/, and give it these settings. `stet doc DEPLOY BACKUPS` has the rest.
- HOST=0.0.0.0 serves other machines, and PORT is 8080 by default. HOSTS lists the names that people call it by, separated by commas, such as notes.example.com or a router's nas.lan or nas.fritz.box. The server refuses any other, apart from an address or a local name such as localhost.
- STET_BEHIND_PROXY=https says that a proxy in front of it handles TLS. With no proxy, as on a local network, set it to `none`. Passwords and cookies then travel unencrypted.
- DATA is the folder that it saves in, which has to be on a disk that lasts. After the first start, set DATA_THERE=1, so that it won't start empty if that disk is missing. Back it up with `out/backup --from FOLDER --to NEW_FOLDER`, and never with cp.
- ADMIN_EMAIL and ADMIN_PASSWORD add an admin. Use an address that's yours, since its mail can reset the password. If no admin can sign in, a new address adds another.
- SMTP is the mail relay's HOST:PORT, and SMTP_LOGIN is user:password@HOST if it needs a login. MAIL_FROM is the sender's address, and SITE_URL is where a mail's links lead.

**Back up before an upgrade,** since a start cuts an earlier release's log to 80 MB, and an earlier release refuses the new data. A new release's first start also tests the saved rows, which takes about 300 MB more for each million entries. If the machine hasn't that much, copy the `skip-invariants:` line that the server prints into DATA/state.through, and remove it once the server has started.

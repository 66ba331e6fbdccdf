# Tool Passes

A building site's board, which gives volunteers tool passes only while a qualified leader can see them, and reshuffles the crews when a leader steps away.

- **Volunteers** request a pass for a tool in an area, from their phone. It tells them whom to work with, to wait, or to put their tool down. They can switch it to another tool or area in one step.
- **Leaders** check in to an area, move and check out, and see first whom that would stop or hand over. They can close an area, as for rain.
- **Coordinators** record the tools, the leaders, the areas and which are in sight of each other. They also act for people who have no phone, switch anyone's pass, reopen areas, close the day, and read the log.
- **A shared screen** can show /wall, which groups people by area. Sign it in as a volunteer, since passers-by can use its account.

NOTES.md has the rules.

## Limits

**Someone may not be told to stop.**
- A page gets no news while its own press is unanswered, so a pass can stay green for about 11 seconds.
- A switch that's held up by a poor signal still goes through if its holder has started work meanwhile. A walk-in then loses their cover, and nobody is told to stop them.
- A check-in or a request that's held up still goes through after the day is closed. A leader who has gone home can then cover passes.
- A new pass, even from a request that was held up, silences an alarm that may not have been seen.
- Someone who is disabled while working is only told that their session has ended, and isn't listed under "Tools down".
- A leader gets no warning that their 12 hours are ending. An hour after their crew is stopped, a pass that's as old leaves "Tools down", though nobody has confirmed that the tool is down.
- A press of Close on an area that's already closed leaves no trace on the board or in the log, so a coordinator may go on to reopen it.
- The wall display gives no alarm to whoever has signed it in, and doesn't scroll by itself. At 1920 by 1080 it has room for about 20 rows, each of which is a leader or the paused people in one area, or for 36 names under "Tools down".
- For two seconds after a name leaves "Tools down", a press where its button was confirms nobody else, and the board says that it didn't count. Buttons elsewhere still work at once.

**Names can mislead.**
- Two people can have names that look alike, such as "Ann" with a Latin A and with a Cyrillic А, or "O'Neil" and "O’Neil". So can two whose Turkish names differ only in case, such as "Işık" and "IŞIK".
- Two areas, or two tools, can have names that differ only by a doubled, no-break or zero-width space.
- Someone can join as "Time limit", and the log then gives their doings the same cause as the clock's.

**The log and the server's memory can fall short.**
- Sorted oldest first, the Log screen tells each change backward, so "Covered" comes before "Requested".
- The log keeps 80 MB, not counting its oldest entry. That's 300,000 ordinary entries with names of up to 30 letters, or about 50,000 with the longest names in emoji, which take about half of a 256 MB server. Beyond that the oldest go, and the Log screen says from when it's complete. Each account has a daily limit, but a flood from many accounts can push old entries out.
- Anyone can join, and can then use up memory with calls that change nothing, since the daily limit doesn't count those. Seven accounts ran a 256 MB server short in about two minutes.
- A server that's short of memory lets nobody sign in, and refuses a check-out or a closing that would stop a large crew, whose passes then stay covered. It stopped a crew of 10, but not one of 50.

## Starting it

    ADMIN_EMAIL=you@example.com ADMIN_PASSWORD=… stet run --watch

Open http://127.0.0.1:8081, sign in, and list the tools, the leaders and any areas. Others join with a mailed code, which `stet run` prints. The server also starts with no settings, but has no admin until it's given those two. Admins give out roles, and can demote or disable each other.

To check a change, run `stet prove --thorough` and `stet test --thorough --scripts`. The tests need Node 22.15 or later, and Chromium, as `chromium` on the PATH or in CHROME_PATH. If you've changed the log, also run `stet build` and slow/full_log.sh.

## How sure the rules are

**Proved of every change,** whichever call or job makes it
- In the saved crews, no leader is over their limit, and each covered pass is in an open area. Its leader is checked in, may supervise its tool, and is in that area or one that's marked as in sight of it. Sight goes both ways.
- A pass is paused only if no such crews at all, with the leaders where they stand, could cover it along with the earlier passes that are covered.
- A pass that loses its cover goes under "Tools down", unless it has been ended or switched. Only its holder, a leader or a coordinator can confirm that the tool is down. A pass can't be switched while it's listed there.
- If another person ends or switches a pass that's covered or under "Tools down", an alarm is saved for its holder. A walk-in has no phone to show it on.
- An alarm stays for an hour, unless its holder removes it or gets a new pass. That a coordinator's later switch leaves it on is only tested, as is removing it.
- Nobody jumps the line. A pass never changes its holder, tool or area, and a new one goes to the back, even after a switch.
- A move doesn't restart a shift's 12 hours.
- No entry of the log is ever changed. Only the oldest go, and only while the log is counted as holding 80 MB. That the right entries are written, that the count is right, and that enough are dropped are only tested.
- Nobody is given a name that counts as the same as another listed person's. Which names count as the same is only tested.
- A leader who is checked in holds no pass, and no pass, shift or leader's record names a person, a tool or an area that's gone. There are from 1 to 20 areas.
- Only a coordinator can change the tools or the leaders, request or switch a pass for someone else, or check someone else in or move them. Until its 12 hours are up, a shift can only be ended by its leader or a coordinator.
- Only a coordinator can change the areas or what's in sight, or reopen an area. The only other person who can close one is a leader who is checked in.
- Only its holder, its leader or a coordinator can end a pass that's covered, under 12 hours old, or within an hour of its last stop.

Those hours run from the times that are saved for a check-in, a request, a switch or a stop. That the right times are saved is only tested.

The server still checks all of that on every change, and it's proved that none of those checks refuses one. The checks of the rows are also proved to say just what their rules do, and the server won't start on rows from another release that fail them.

**Proved of a switch**
- It's refused, and changes nothing, if the pass has ended or is under "Tools down", the caller is neither its holder nor a coordinator, or the tool or the area has been removed. Otherwise it's accepted, unless the caller has reached the daily limit or the server is short of room.
- An accepted switch replaces the pass with one for the chosen tool and area, and nobody else loses their pass or their place in line. Picking what they already have keeps the pass.
- The rest is only tested: that "Ready now" is shown exactly when the person would be working at once, that nobody else has to stop, that a crash or the daily limit leaves no half-made switch, and the log entry.

**Proved of late calls**
- Each move to another area is counted. A move is refused unless it names the shift's start and its latest count.
- Each accepted press of Close closes the area, and is counted. A reopening is refused unless it names the latest count.
- Those are how a move or a reopening that was held up gets refused. That the page sends the counts that it showed, and that nothing resets them, are only tested.
- An End or a Return never ends a pass other than the one that it names. If that one has gone, it changes nothing, and is refused exactly when an open pass is recorded as having been switched from it. Each switch carries that record on, with the old number added, and no change edits it. That a request starts with none is only tested.
- Nothing is proved about a late check-in, or a switch that arrives after its holder has started work. Limits has a bug in each of those.

**Proved of what's sent**
- The board's query gives every open pass, in order and with its saved status and area.
- The log makes no difference to the five queries that a volunteer or a leader can use, or to their refusals. Only the coordinators' query can read an entry, though other code can ask for its size.

**Where the proofs stop**
- They're about calls that finish. That the matching always does, with no panic, is only tested.
- They take the store's word for its tables, and the server library's for who is calling.
- They don't cover memory or the disk. A server that has run short of either can refuse any change, even a check-out or a closing. The log can't fill 256 MB, but a flood of accounts could, as could an estimated 200,000 saves in a day, which Stet remembers for retries.
- They end at the server's reply, so what the page draws is only tested.

**Only checked on every change,** which isn't saved if the check fails
- Nobody holds two passes, only a coordinator sets someone else's name, and an account keeps to its daily limit of changes.

**Only tested**
- That the matching moves as few people as it can, against a model that tries every plan.
- Random days against a model of the whole site, with one area and with three. People check in and out, move, close areas, request, switch, end and confirm passes, and dismiss alarms, while a coordinator changes and removes leaders, changes what's in sight, reopens areas, removes people and closes the day, and the 12 hours run out. Some check-ins, moves, reopenings, switches, ends and confirmations arrive late. Each step has to be accepted or refused as the rules say. The board, the number of moves, the log, the alarms, each preview and each tool's outlook in each area, for a request and before each switch, then have to agree with the model. Later news of a pass or an alarm has to come with a higher revision.
- Requests and switches at the same moment, lost replies, crashes, restarts, a site of 400 volunteers in 20 areas, and a small crew's check-out and a closing when memory is full.
- That moves count toward the daily limit and closings don't, and that a late mark of "in sight" is refused.
- That a server with 256 MB refuses no work while its log is filled twice over, and that all of the log can then be read.
- That a new name can be read, that two areas can't share one, and that names, crews and logs from earlier releases still open.
- That a visitor sees nothing, that only admins give out roles, and that no reply to anyone but a coordinator gives away an email address, nor a mutation's the log.
- That a slow reply never takes back a stop, that a half-loaded page is never green, and that open pages follow a server that has restarted or gone back to a backup. Scripts try those in Chromium, on the built server.
- That the alarm is in view wherever a screen is scrolled to, and hides no control, and the two seconds after a name leaves "Tools down". No browser but Chromium has been tried.
- All else that the page shows, including that a busy site fits the wall display, and the answer from the server that sets off its title and its buzz. Neither the buzz nor waking from sleep has been tried on a real phone.

## Reading the code

Start at src/state.stet, which has the data and its rules. src/promises.stet says what has to be true of the saved crews. src/matching.stet decides who watches whom, src/supervision.stet applies that after every change, and src/site_rules.stet and src/order_check.stet check the result without it. src/forecast.stet tries a change on a copy, for the previews. src/access.stet says who may do what, and src/log_limit.stet keeps the log to its size. The screens are in site/src/, where news.stet keeps the newest reply, by the counts in src/revisions.stet, and connection.stet decides whether a pass may be green.

The page uses Stet's look, data tables, dialogs, menus, comboboxes, toasts, tooltips and icons. It leaves out extra/sortable, since nobody may reorder the line or the crews by hand; tabs and panes, since each screen has an address and has to fit a phone; and shortcuts, since most people here have no keyboard. A press that didn't count is told in its row, since a toast could cover the button.

## Putting it online
Stet's pages are experimental, and `stet doc KNOWN.pages` lists their known bugs.

For a hosting service, run `stet release --verify --target x86_64-linux-gnu` and then `stet deploy docker`, which adds a Dockerfile and out/backup. Ship everything in out/, and give it these settings. `stet doc DEPLOY BACKUPS` has the rest.
- HOST=0.0.0.0 serves other machines, and PORT is 8080 by default. HOSTS lists the names that people call it by, separated by commas, such as notes.example.com or a router's nas.lan or nas.fritz.box. The server refuses any other, apart from an address or a local name such as localhost.
- STET_BEHIND_PROXY=https says that a proxy in front of it handles TLS. With no proxy, as on a local network, set it to `none`. Passwords and cookies then travel unencrypted.
- DATA is the folder that it saves in, which has to be on a disk that lasts. After the first start, set DATA_THERE=1, so that it won't start empty if that disk is missing. Back it up with `out/backup --from FOLDER --to NEW_FOLDER`, and never with cp.
- ADMIN_EMAIL and ADMIN_PASSWORD add an admin. Use an address that's yours, since its mail can reset the password. If no admin can sign in, a new address adds another.
- SMTP is the mail relay's HOST:PORT, and SMTP_LOGIN is user:password@HOST if it needs a login. MAIL_FROM is the sender's address, and SITE_URL is where a mail's links lead.

**Back up before an upgrade,** since a start cuts an earlier release's log to 80 MB, and an earlier release refuses the new data. A new release's first start also tests the saved rows, which takes about 300 MB more for each million entries. If the machine hasn't that much, copy the `skip-invariants:` line that the server prints into DATA/state.through, and remove it once the server has started.

# Tool Passes

A building site's board, which gives volunteers tool passes only while a qualified leader can watch them, and reshuffles the crews when a leader steps away.

- **Volunteers** request a pass from their phone. It tells them whom to work with, to wait, or to put their tool down.
- **Leaders** check in and out, and see first whom their leaving would stop or move.
- **Coordinators** record the tools and leaders, act for people who have no phone, close the day, and read the log.
- **A shared screen** can show /wall. Sign it in as a volunteer, since passers-by can use its account.

NOTES.md has the rules.

## Limits

- **The log keeps 80 MB,** not counting its oldest entry. That's 320,000 ordinary entries with names of up to 30 letters, or over 50,000 with names of 100 emoji, which take about half of a 256 MB server. Beyond that the oldest go, and the Log screen says from when it's complete. Each account has a daily limit, but **a flood from many accounts can push old entries out.**
- **Names are compared letter by letter,** so a look-alike from another alphabet isn't caught. "Ann" with a Cyrillic А counts as a different name.

## Starting it

    ADMIN_EMAIL=you@example.com ADMIN_PASSWORD=… stet run --watch

Open http://127.0.0.1:8081, sign in, and list the tools and the leaders. Others join with a mailed code, which `stet run` prints. The server also starts with no settings, but has no admin until it's given those two. Admins give out roles, and can demote or disable each other.

To check a change, run `stet prove --thorough` and `stet test --thorough --scripts`. The tests need Node 22.15 or later, and Chromium. If you've changed the log, also run `stet build` and slow/full_log.sh.

## How sure the rules are

**Proved of every change,** whichever call or job makes it
- In the saved crews, no leader is over their limit, and each covered pass has a leader who is checked in and may supervise its tool.
- A pass is paused only if no such crews at all could cover it along with the earlier passes that are covered.
- A pass that loses its cover, and hasn't ended, is marked to stop. Only a change by its holder, a leader or a coordinator can make it merely paused.
- Nobody jumps the line, a pass never changes its holder or tool.
- If someone else ends a pass that's covered or marked to stop, an alarm is saved for its holder. Only they, a new pass of theirs or the end of its hour can remove it. That those do remove it is only tested.
- No entry of the log is ever changed. One only goes if it's older than all that stay, and the saved count of the log's size is still 80 MB. Keeping that count, and dropping enough, are only tested.
- Nobody is given a name that counts as the same as another listed person's. Which names count as the same is only tested.
- A leader who is checked in holds no pass, and no pass, shift or leader's record names a person or a tool that's gone.
- Only a coordinator can change the tools or the leaders, request a pass for someone else, or check someone else in. Until its 12 hours are up, a shift can only be ended by its leader or a coordinator.
- Only its holder, its leader or a coordinator can end a pass that's covered, under 12 hours old, or within an hour of the time that's saved for its last stop. Saving the right time is only tested.

The server still checks all of that on every change, and it's proved that none of those checks refuses one. The checks of the rows are also proved to say just what their rules do, and the server won't start on rows from another release that fail them.

**Proved of what's sent**
- The board's query gives every open pass, in order and with its saved status.
- The log makes no difference to the three queries that a volunteer or a leader can use, or to their refusals. Only the coordinators' query can read an entry, though other code can ask for its size.

**Where the proofs stop**
- They're about calls that finish. That the matching always does, with no panic, is only tested.
- They take the store's word for its tables, and the server library's for who is calling.
- They don't cover memory or the disk. A server that has run short of either can refuse a check-out. The log can't fill 256 MB, but see the open questions in NOTES.md.
- They end at the server's reply, so what the page draws is only tested.

**Only checked on every change,** which isn't saved if the check fails
- Nobody holds two passes, only a coordinator sets someone else's name, and an account keeps to its daily limit of changes.

**Only tested**
- That the matching moves as few people as it can, against a model that tries every plan.
- Random days against a model of the whole site. People check in and out, request, end and confirm passes, and dismiss alarms, while a coordinator changes and removes leaders, removes people and closes the day, and the 12 hours run out. Some check-ins and confirmations arrive late. Each step has to be accepted or refused as the rules say. The board, the number of moves, the log, the alarms, a check-out's preview and each tool's room then have to agree with the model.
- Requests at the same moment, lost replies, crashes, restarts, a site of 400 volunteers, and a small crew's check-out when memory is full.
- That a server with 256 MB refuses no work while its log is filled twice over, and that all of the log can then be read.
- That a new name can be read, and that names and logs from earlier releases still open.
- That a visitor sees nothing, that only admins give out roles, and that no reply to anyone but a coordinator gives away an email address, nor a mutation's the log.
- All that the page shows, and the answer from the server that sets off its title and its buzz. Neither the buzz nor waking from sleep has been tried on a real phone.

## Reading the code

Start at src/state.stet, which has the data and its rules. src/promises.stet says what has to be true of the saved crews. src/matching.stet decides who watches whom, src/supervision.stet applies that after every change, and src/site_rules.stet and src/order_check.stet check the result without it. src/access.stet says who may do what, and src/log_limit.stet keeps the log to its size. The screens are in site/src/.

The page uses Stet's look, data tables, dialogs, menus, comboboxes, toasts, tooltips and icons. It leaves out extra/sortable, since nobody may reorder the line or the crews by hand; tabs and panes, since each screen has an address and has to fit a phone; and shortcuts, since most people here have no keyboard.

## Putting it online
Stet's pages are experimental, and `stet doc KNOWN.pages` lists their known bugs.

For a hosting service, run `stet release --verify --target x86_64-linux-gnu` and then `stet deploy docker`, which adds a Dockerfile and out/backup. Ship everything in out/, and give it these settings. `stet doc DEPLOY BACKUPS` has the rest.
- HOST=0.0.0.0 serves other machines, and PORT is 8080 by default. HOSTS lists the names that people call it by, separated by commas, such as notes.example.com or a router's nas.lan or nas.fritz.box. The server refuses any other, apart from an address or a local name such as localhost.
- STET_BEHIND_PROXY=https says that a proxy in front of it handles TLS. With no proxy, as on a local network, set it to `none`. Passwords and cookies then travel unencrypted.
- DATA is the folder that it saves in, which has to be on a disk that lasts. After the first start, set DATA_THERE=1, so that it won't start empty if that disk is missing. Back it up with `out/backup --from FOLDER --to NEW_FOLDER`, and never with cp.
- ADMIN_EMAIL and ADMIN_PASSWORD add an admin. Use an address that's yours, since its mail can reset the password. If no admin can sign in, a new address adds another.
- SMTP is the mail relay's HOST:PORT, and SMTP_LOGIN is user:password@HOST if it needs a login. MAIL_FROM is the sender's address, and SITE_URL is where a mail's links lead.

**Back up before an upgrade,** since a start cuts an earlier release's log to 80 MB. A new release's first start also tests the saved rows, which takes about 300 MB more for each million entries. If the machine hasn't that much, copy the `skip-invariants:` line that the server prints into DATA/state.through, and remove it once the server has started.

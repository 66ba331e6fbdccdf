# Tool Passes

A building site's board, which gives volunteers tool passes only while a qualified leader can watch them, and reshuffles the crews when a leader steps away.

- **Volunteers** request a pass from their phone. It tells them whom to work with, to wait, or to put their tool down.
- **Leaders** check in and out, and see first whom their leaving would stop or move.
- **Coordinators** record the tools and leaders, act for people who have no phone, close the day, and read the log.
- **A shared screen** can show /wall. Sign it in as a volunteer, since passers-by can use its account.

NOTES.md has the rules.

## Starting it

    ADMIN_EMAIL=you@example.com ADMIN_PASSWORD=… stet run --watch

Open http://127.0.0.1:8081, sign in, and list the tools and the leaders. Others join with a mailed code, which `stet run` prints. The server also starts with no settings, but has no admin until it's given those two. Admins give out roles, and can demote or disable each other.

To check a change, run `stet prove --thorough` and `stet test --thorough --scripts`. The tests need Node 22.15 or later, and Chromium.

## How sure the rules are

**Proved**
- Whatever leaders and passes the matching is given, its plan puts no leader over their limit, and puts each covered pass with a leader who may supervise its tool.
- It pauses a pass only if no such plan at all covers it along with the earlier passes that are covered.
- No call lets anyone jump the line, changes a pass's holder or tool, or rewrites the log.
- Only a coordinator can change the tools or the leaders, request a pass for someone else, or check someone else in. Until its 12 hours are up, a shift can only be ended by its leader or a coordinator, and a pass by its holder, its leader or a coordinator.

**Checked on every change,** which isn't saved if the check fails
- The saved crews are within their limits, and their leaders are qualified and checked in. Feeding the saved rows to the matching, and saving its answer, isn't proved.
- The passes that are covered are those that the matching chooses.
- Nobody holds two passes or leads while holding one, and a volunteer can't say that another's tool is down.

**Only tested**
- That the matching finishes, and moves as few people as it can, against a model that tries every plan.
- That the server gives it the passes in order, over random days, against a model that does no matching.
- Requests at the same moment, lost replies, crashes, restarts, the 12-hour limit, and a site of 400 volunteers.
- That only coordinators see the log and email addresses, what the log says, and all that the page shows. The buzz hasn't been tried on a real phone.

## Reading the code

Start at src/state.stet, which has the data and its rules. src/matching.stet decides who watches whom, src/fairness.stet says what it promises, and src/supervision.stet applies it after every change. src/access.stet says who may do what. The screens are in site/src/.

The page uses Stet's look, data tables, dialogs, menus, comboboxes, toasts, tooltips and icons. It leaves out extra/sortable, since nobody may reorder the line or the crews by hand; tabs and panes, since each screen has an address and has to fit a phone; and shortcuts, since most people here have no keyboard.

## Putting it online
Stet's pages are experimental, and `stet doc KNOWN.pages` lists their known bugs.

For a hosting service, run `stet release --verify --target x86_64-linux-gnu` and then `stet deploy docker`, which adds a Dockerfile and out/backup. Ship everything in out/, and give it these settings. `stet doc DEPLOY BACKUPS` has the rest.
- HOST=0.0.0.0 serves other machines, and PORT is 8080 by default. HOSTS lists the names that people call it by, separated by commas, such as notes.example.com or a router's nas.lan or nas.fritz.box. The server refuses any other, apart from an address or a local name such as localhost.
- STET_BEHIND_PROXY=https says that a proxy in front of it handles TLS. With no proxy, as on a local network, set it to `none`. Passwords and cookies then travel unencrypted.
- DATA is the folder that it saves in, which has to be on a disk that lasts. After the first start, set DATA_THERE=1, so that it won't start empty if that disk is missing. Back it up with `out/backup --from FOLDER --to NEW_FOLDER`, and never with cp.
- ADMIN_EMAIL and ADMIN_PASSWORD add an admin. Use an address that's yours, since its mail can reset the password. If no admin can sign in, a new address adds another.
- SMTP is the mail relay's HOST:PORT, and SMTP_LOGIN is user:password@HOST if it needs a login. MAIL_FROM is the sender's address, and SITE_URL is where a mail's links lead.

# Reviews

Fixed since these were written: the first review's bug 3, the second's bugs 1 to 3, and the second press of "Tool is down". The owner has decided that someone who is only waiting gets no alarm. The rest are open.

## 2027-01-08, after switching was added

**Tried, and found right**
- 3,000 rounds of random calls on the built server, up to four at once, against a separate matching, with six kills and restarts. That included 2,678 previewed switches: "Ready now" was always exact, none stopped anyone else, and each under Tools down was refused.
- A stranger's calls, pass numbers that don't exist, joining with an invited address, two quick picks in the Switch dialog, a stop on top of a switch's alarm, and the dialog on a phone that's offline.
- 1,000 passes and 100 leaders in 20 areas, all in sight of each other. A switch, its preview and a check-out each took about 0.3 s, and a move's preview 4.6 s.

### Bugs, worst first
The first three were seen through the page, in scenes. "Held up" means that the tab was offline for a few seconds around the press.

**1. A held-up switch takes a working walk-in's cover, and nobody is told to stop her.**
- Input: Di, a walk-in, waits for Saw. A coordinator presses Switch and picks Scaffold, and that's held up. Lena, who may only supervise Saw, checks in, so Di works with Lena. The switch arrives 10 seconds later.
- Right answer: it's refused, or someone is told to see that Di's saw is down. NOTES.md says that whoever "switches one that's in use, is asked to see that the tool is down", and Di has no phone for an alarm.
- What it did: the dialog only said "The new pass goes to the back of the line." The switch was accepted with no notice. Di is listed as Paused for Scaffold, Lena has "Nobody to watch yet", and there's no Tools down.

**2. A held-up check-in brings a leader back after the day is closed.**
- Input: Lena presses Check in, and that's held up. A coordinator checks her in from the board, and then closes the day. Her press arrives. Ann then requests Saw.
- Right answer: the check-in is refused, and Ann waits. NOTES.md says that a check-in is refused "if the leader has checked out since", and that closing the day "checks every leader out".
- What it did: the log has Checked in, Checked out and Checked in for Lena, who gets no notice. Ann is covered by a leader who has been sent home.

**3. Returning or ending a pass does nothing, and says nothing, if a switch gets there first.**
- Input: Lena's limit is 1, and Ann works with her on Saw. Ann picks Scaffold in the Switch dialog, and that's held up, or its reply is lost. She presses Cancel, and then "Return my pass" on the Saw pass that her phone still shows. The signal comes back, and Bo requests Saw.
- Right answer: Ann has no pass and Bo works, or else Ann is told that her pass wasn't returned, as a late switch is told.
- What it did: no message. Ann holds a green pass for Scaffold, which no clock ends while it's covered, and Bo waits behind her.
- It's the same if Ann gives up a waiting pass, held up, while a coordinator switches it. And if Lena's "End pass" for Ann is held up while Ann switches, Ann goes on working with no alarm, and Lena gets no message.

**4. Two areas, or two tools, can have names that look exactly alike.**
- Input: add the area "North wall", and then "North  wall" with two spaces. A no-break space does it too, as does a zero-width space at the end. It's the same for tools.
- Right answer: the second is refused, as "north wall" is, since NOTES.md says that two can't share a name. Nobody can tell which of them to choose or to close.
- What it did: it accepted each, and the Areas screen lists them all as "North wall".

### For the owner to decide
These look deliberate, or are gaps that README.md or NOTES.md names. Each was tried, and could hurt someone.
- **Someone who is waiting isn't told that their pass was switched or ended.** Ann waits for Saw at Yard, and a coordinator switches her to Scaffold at Roof. Her phone turns green with "Work with Lena", and only the ticket's top line shows that it's no longer the saw. Rule 14 allows that, but a later line of NOTES.md says that anyone "whose pass is ended or switched for them" is told, in the title and by a buzz.
- **Giving a new pass silences an alarm that may not have been seen.** A coordinator ends Ann's pass while she's working, and gives her one that has to wait. Her phone says "Please wait" in place of "Put your tool down", and she isn't under Tools down. Rule 14 allows that, though a switch with the same effect keeps the alarm.
- **A server that's short of memory refuses to stop a large crew.** With 96 MB, filled as test/full.sh does, a move, the check-out of a leader of 50, and the closing of her area were refused in 4 runs of 4, so their passes stayed covered. A crew of 10 could be checked out, and 190 switches all got through.
- **Strangers can use up memory with calls that change nothing.** Anyone can join, and the daily limit doesn't count those calls. Seven accounts made 629,000 in about two minutes, and a 256 MB server then began to refuse theirs for lack of room. Others' work was accepted once they stopped.
- **The wall display can hide people who must stop.** When a leader of 50 checks out, 36 of the names under Tools down fit on a 1920 by 1080 screen.
- **A name can mislead.** "Аnn" with a Cyrillic А could join beside "Ann". A leader could also join as "Time limit", and the log then gave a pass that they ended the same cause as one that the clock ends.

## 2027-01-08, a second review of the same code

This one looked where the first didn't: at the built page in Chromium on a slow line, and at accounts, the Log screen, the clock and the data folder. The code hasn't changed, so the four bugs above are still open.

**Tried, and found right**
- Two admins demoting each other at once, 300 times. A coordinator inviting or removing an invited admin or a member, and an expired invitation sent again.
- Double clicks on "Tool is down" and "Check in", limits of 0, 51 and 1.5, and the choice of area after a reload. The question "End Ann's pass?" closes with a notice if her pass moves, and a check-out with no signal says that it failed.
- A wall display whose board is slow or never comes, which catches up or warns within 9 seconds. The Log screen on days when the clocks change, in three zones.
- A restart after removing Main site, a second server on the same data, and a data folder reached through a link. A damaged data file stops the start. One that lacks its last 20 bytes loses the last change, and the server's log says so.
- 400 volunteers and 40 leaders in 20 areas, with each volunteer fetching the board every few seconds. Nothing was refused, and a check-out took 0.02 s.

### Bugs, worst first
The first four were seen in Chromium, on the built server. For the first two, a proxy held back some replies. In the first three, Ann works with Lena on Saw.

**1. If the signal goes while the page is loading, the pass stays green, with no warning.**
- Input: Ann opens the board on a phone that hasn't cached the page's scripts, as with a new release or a cleared cache. The document arrives, and every later request hangs. Lena checks out.
- Right answer: NOTES.md says that a page that has lost touch "says so within 15 seconds, and stops telling its holder to work".
- What it did: 200 seconds later it still showed a green "Work with Lena", with nothing to say that it was out of date. If the requests fail at once, it adds "This page did not load fully", and stays green. /wall, loaded that way, still had Ann in Lena's crew after 30 seconds, with no warning. With the scripts cached, the warning came in time.

**2. A slow reply turns "Put your tool down" back into a green "Work with Lena".**
- Input: Ann has the board open, and the replies to her phone's new requests start taking 1.5 seconds. Lena checks out 0.2 seconds after one of the page's regular refreshes. Word of that comes at once, over the connection that was already open, and so overtakes the refresh's replies.
- Right answer: the pass stays red. NOTES.md says that it "only turns green again when the server says that it's covered", and the server's latest word is that she must stop.
- What it did: it went red, and then green again for 1.7 seconds, with the alarm gone from the title and no warning. With replies that take 6 seconds, it was green for 6. If the signal went just after the check-out, it was green for 12.5 seconds, and then said only "Check with a leader".
- It's the same when Lena ends Ann's pass, and Tools down vanishes briefly from the wall display too. It didn't happen when Chromium slowed every connection alike.

**3. Someone who has scrolled down the board sees no alarm.**
- Input: five other leaders are away. Ann scrolls to the foot of the board on a 390 by 664 phone. Lena checks out, or ends Ann's pass.
- Right answer: "Put your tool down" comes into view, as it does on the other screens. NOTES.md says that she's "told on the board", as well as in the title and by a buzz.
- What it did: nothing in view told her to stop. Her red pass and Tools down were both above the top of the screen, and the red bar at the foot wasn't shown. That leaves the title, and a buzz that not every phone can give.

**4. Sorted oldest first, the log tells each change backward.**
- Input: Lena checks in, Ann and Bo request Saw, and Lena checks out. A coordinator opens the Log, and clicks Time.
- Right answer: the usual order reversed, so that Requested comes before Covered, and Checked out before Told to stop. That's how someone would read it after an accident.
- What it did: Ann is Covered and then Requested, as is Bo, and people are Told to stop before Lena has Checked out.

**5. Two Turkish names that differ only in case can both be listed.**
- Input: add the walk-ins "Işık" and "IŞIK", or "ipek" and "İPEK".
- Right answer: the second is refused, since NOTES.md says that names "count as the same if they differ only in case".
- What it did: it accepted both. It did refuse "WEISS" beside "Weiß".

### For the owner to decide
These look deliberate, or are gaps that README.md or NOTES.md names. Each was tried, and could hurt someone.
- **A press of Close can leave no trace.** Lena is asked "Close Roof?", and someone else closes it first. A coordinator opens Reopen, Lena presses "Close now", and the coordinator presses "Reopen now". Roof reopens and work starts again. The coordinator's screen never changed, and the log has nothing from Lena. A reopening is only refused if its last press came before hers.
- **A second press of "Tool is down" confirms the next person.** Their button takes the first one's place, and presses 0.6 seconds apart confirmed two people. Nothing asks first, and nobody can put someone back under Tools down.
- **A held-up request silences an alarm, and outlasts the day.** Ann's request is held up, so a coordinator gives her a pass, and then closes the day while she works. Her request arrives, and her phone says "Please wait" in place of "Put your tool down". She's in the line again, though the day is closed.
- **The wall display gives no alarm.** If Ann has /wall open on her own phone when Lena ends her pass, her name just goes, and the title doesn't change.
- **Someone who is disabled while working is never told to stop.** Their phone only says that their session has ended, and they aren't under Tools down.
- **A leader gets no warning that their 12 hours are ending.** Their card says nothing a minute before, and then their crew has to stop. An hour later, a pass that's as old leaves Tools down, though nobody has confirmed that the tool is down.
- **Nobody can sign in to a server that's short of memory.** With 96 MB, filled as test/full.sh does, the admin's sign-in got a 503. So a leader or a coordinator who is signed out can't check out or close an area.
- **"O'Neil" and "O’Neil" count as different people,** though a phone's keyboard may type either apostrophe.

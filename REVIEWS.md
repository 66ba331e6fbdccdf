# Reviews

## 2027-01-08, after switching was added

**Tried, and found right**
- 3,000 rounds of random calls on the built server, up to four at once, against a separate matching, with six kills and restarts. That included 2,678 previewed switches: "Ready now" was always exact, none stopped anyone else, and each under Tools down was refused.
- A stranger's calls, pass numbers that don't exist, joining with an invited address, two quick picks in the Switch dialog, a stop on top of a switch's alarm, and the dialog on a phone that's offline.
- 1,000 passes and 100 leaders in 20 areas, all in sight of each other. A switch, its preview and a check-out each took about 0.3 s, and a move's preview 4.6 s.

### Bugs, worst first
The first three were seen through the page, in scenes. "Held up" means that the tab was offline for a few seconds around the press.

**1. A held-up switch takes a working walk-in's cover, and nobody is told to stop her.**
- Input: Di, a walk-in, waits for Saw. A coordinator presses Switch and picks Scaffold, and that's held up. Lena, who may only supervise Saw, checks in, so Di works with Lena. The switch arrives 10 seconds later.
- Right answer: it's refused, or someone is told to see that Di's saw is down. NOTES.md says that whoever "switches one that's in use, is asked to see that the tool is down", and Di has no phone for an alarm.
- What it did: the dialog only said "The new pass goes to the back of the line." The switch was accepted with no notice. Di is listed as Paused for Scaffold, Lena has "Nobody to watch yet", and there's no Tools down.

**2. A held-up check-in brings a leader back after the day is closed.**
- Input: Lena presses Check in, and that's held up. A coordinator checks her in from the board, and then closes the day. Her press arrives. Ann then requests Saw.
- Right answer: the check-in is refused, and Ann waits. NOTES.md says that a check-in is refused "if the leader has checked out since", and that closing the day "checks every leader out".
- What it did: the log has Checked in, Checked out and Checked in for Lena, who gets no notice. Ann is covered by a leader who has been sent home.

**3. Returning or ending a pass does nothing, and says nothing, if a switch gets there first.**
- Input: Lena's limit is 1, and Ann works with her on Saw. Ann picks Scaffold in the Switch dialog, and that's held up, or its reply is lost. She presses Cancel, and then "Return my pass" on the Saw pass that her phone still shows. The signal comes back, and Bo requests Saw.
- Right answer: Ann has no pass and Bo works, or else Ann is told that her pass wasn't returned, as a late switch is told.
- What it did: no message. Ann holds a green pass for Scaffold, which no clock ends while it's covered, and Bo waits behind her.
- It's the same if Ann gives up a waiting pass, held up, while a coordinator switches it. And if Lena's "End pass" for Ann is held up while Ann switches, Ann goes on working with no alarm, and Lena gets no message.

**4. Two areas, or two tools, can have names that look exactly alike.**
- Input: add the area "North wall", and then "North  wall" with two spaces. A no-break space does it too, as does a zero-width space at the end. It's the same for tools.
- Right answer: the second is refused, as "north wall" is, since NOTES.md says that two can't share a name. Nobody can tell which of them to choose or to close.
- What it did: it accepted each, and the Areas screen lists them all as "North wall".

### For the owner to decide
These look deliberate, or are gaps that README.md or NOTES.md names. Each was tried, and could hurt someone.
- **Someone who is waiting isn't told that their pass was switched or ended.** Ann waits for Saw at Yard, and a coordinator switches her to Scaffold at Roof. Her phone turns green with "Work with Lena", and only the ticket's top line shows that it's no longer the saw. Rule 14 allows that, but a later line of NOTES.md says that anyone "whose pass is ended or switched for them" is told, in the title and by a buzz.
- **Giving a new pass silences an alarm that may not have been seen.** A coordinator ends Ann's pass while she's working, and gives her one that has to wait. Her phone says "Please wait" in place of "Put your tool down", and she isn't under Tools down. Rule 14 allows that, though a switch with the same effect keeps the alarm.
- **A server that's short of memory refuses to stop a large crew.** With 96 MB, filled as test/full.sh does, a move, the check-out of a leader of 50, and the closing of her area were refused in 4 runs of 4, so their passes stayed covered. A crew of 10 could be checked out, and 190 switches all got through.
- **Strangers can use up memory with calls that change nothing.** Anyone can join, and the daily limit doesn't count those calls. Seven accounts made 629,000 in about two minutes, and a 256 MB server then began to refuse theirs for lack of room. Others' work was accepted once they stopped.
- **The wall display can hide people who must stop.** When a leader of 50 checks out, 36 of the names under Tools down fit on a 1920 by 1080 screen.
- **A name can mislead.** "Аnn" with a Cyrillic А could join beside "Ann". A leader could also join as "Time limit", and the log then gave a pass that they ended the same cause as one that the clock ends.

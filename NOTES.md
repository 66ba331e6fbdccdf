# Notes

## Open questions for the owner
None.

## Rules that always hold
Supervision
1. No leader ever watches more people than their limit, even when two volunteers ask at once.
2. A pass is only covered if its area is open. Its leader is checked in, may supervise its tool, and is in that area or one in sight of it.
3. Passes are covered in the order requested. One is paused only if no reshuffling among the leaders, where they stand, can cover it without displacing an earlier pass.
4. Nobody jumps the line. A new pass goes to the back, and a pass never changes its holder, its tool, its area or its place.
5. Nobody holds two passes, and a leader who is checked in holds none. So nobody watches themselves.

Who may see and do what

6. A visitor who isn't signed in sees nothing of the site.
7. A **volunteer** sees the board, and requests, switches and returns their own pass.
8. A **leader** is anyone whom a coordinator has recorded as one. They also check themselves in and out, move to another area, end a pass that they're watching, and confirm that anyone's tool is down. While they're checked in, they can close any area.
9. A **coordinator** may do all of that for anyone. Only coordinators change the tools, the leaders, the areas and what's in sight, reopen an area, close the day, and see the log or anyone's email address.
10. An **admin** is a coordinator who also gives out roles.
11. No entry in the log is ever changed. The log has a fixed size, and only its oldest entries go, only to make room. So its size never causes a check-out, a closing, the end of a pass, or word that a tool is down to be refused.

Stopping

12. Someone who loses their cover is listed under "Tools down" until it's confirmed that their tool is down, they're covered again, or their pass ends. That goes for a move, a closing, a reopening and a change of sight too.
13. A pass that's in use is only ended by a person, and never by the clock.
14. If another person ends a pass that's covered or under "Tools down", its holder is told to put their tool down. That lasts until they dismiss it, they get a new pass, or an hour goes by. Another person's switch ends a pass too, and the pass that it gives doesn't end the alarm.

Names

15. Nobody can take another listed person's name, even when two ask at once. Names that were saved before this rule stay, and block nobody's work.

Areas

16. A site has from 1 to 20 areas. One can't be removed while a pass or a checked-in leader is in it.
17. Sight goes both ways, and isn't passed along to a third area.
18. A move is one step. Whoever stays covered is never stopped in between, and the shift's 12 hours don't restart. The board never sends anyone to another area by itself.

Switching

19. A switch ends a pass and gives its holder a new one, at the back of the line. It's saved whole or not at all, and one that's refused leaves the pass as it was.
20. Someone under "Tools down" can't be switched until their tool is confirmed down.
21. If nothing else changes meanwhile, a tool shows "Ready now" exactly when switching to it would have the person working at once.
22. A late End or Return never ends a different pass, and is never silently lost to a switch.

Screens

23. Once a screen has shown that someone must stop, older news never takes that back.
24. A page that hasn't heard from the server for 15 seconds shows no green pass, even if half loaded.

## Other rules that a user would notice
- Anyone who confirms an email address becomes a volunteer, and there's no limit on accounts. share/joining.stet switches to invitations only.
- A check-in that's forgotten ends after 12 hours. So does a pass, but never while it's covered, or within an hour of losing its cover.
- A reshuffle moves as few people to another leader as it can.
- Requesting, switching or returning a pass, or checking in, never stops anyone else's work. Closing an area stops nobody outside it.
- When a leader checks out, the person who has to stop may be in another crew, if theirs is the later pass.
- A paused pass keeps its place, and is covered again without anyone asking.
- A press can be held up by a poor signal. So word that a tool is down is refused if there has been another stop since, and a check-in if the leader has checked out since, or is in another area. Dismissing the alarm for one pass doesn't dismiss a later pass's.
- For the same reason, a move is refused if the leader has moved or checked out since, a reopening if anyone has pressed Close since, and marking two areas as in sight if they've been marked as out of sight since.
- A switch is refused if that pass has ended or been switched since, or if the tool or the area has been removed.
- An End or a Return of a pass that has been switched is refused, with a message, while its holder still has the pass that one or more switches gave them. Once that has ended too, the press does nothing and says nothing, even if they've requested another.
- A check-out or a move is never refused for the sake of those being watched. The leader is first shown whom it would stop or hand over, and a coordinator is shown the same before a reopening.
- A new or upgraded site has one area, "Main site". While there's only one, nobody is asked to choose, and the board only names it when it's closed.
- With several areas, a request or a check-in has to say which. None is chosen beforehand. A check-in or a move shows how many people would start and stop for each.
- A tool's outlook and its count of people waiting are for the chosen area. A waiting person is told the first that applies: the area is closed, no leader for the tool is in sight, or those leaders are full.
- "You're number 2 in line" counts those waiting for the same tool in the same area. With several areas, it names the area.
- A switch offers the same choice as a request, starting from the pass's own area. Picking a tool switches at once, and the new pass has its own number and its own 12 hours. Picking what they already have changes nothing, and is "Ready now" just if they're working.
- A switch's outlooks and counts of people waiting are as they'd be once the old pass had gone. For someone who has reached the daily limit, the other tools say to ask a coordinator instead.
- A new area is open, and in sight of no other. A change of sight takes effect at once.
- Passes in a closed area keep their places, and new requests there wait. A leader can check in or move to it, and covers the open areas in sight. Closing the day reopens nothing.
- Someone under "Tools down" isn't also listed or counted as Paused. Their pass can be ended from there.
- The wall display groups people by area, under the list of Tools down. A leader is listed where they stand, and also wherever they're watching someone.
- In 24 hours, someone who isn't a coordinator can request or switch a pass, check in, move or change their name 200 times in all. After that they have to ask a coordinator, or for a move are told to check out instead. Returning a pass, checking out, closing an area and confirming that a tool is down are never limited.
- A server that's short of memory refuses new work, which includes a leader's move, but still saves the end of a pass, that a tool is down, and a check-out or a closing that stops a small crew. Switches get through for a little longer than requests, and are then refused, whatever their outlook said.
- Changing a leader's tools or limit takes effect at once, even while they're checked in.
- A limit is from 1 to 50 people.
- Two tools can't share a name, and nor can two areas. A tool can't be removed while someone has a pass for it, and removing it takes it off every leader's list.
- Disabling or removing someone ends their pass, checks them out, and takes them off the list of leaders. They're signed out, so they see no alarm.
- A page that has lost touch with the server says so within 15 seconds, and stops telling its holder to work. Time that a phone spends asleep counts toward those. A pass only turns green again when the server says that it's covered.
- While a page is loading, a covered pass says "Checking your pass", and isn't green. If loading takes over 3 seconds, the page also says that it may be out of date.
- If the server goes back to a backup, an open page follows it within a few seconds, though its news is older.
- Someone who must stop, or who has an alarm by rule 14, is told on the board or any other screen in the header, in the page's title, and by a buzz if their browser allows it. "Put your tool down" stays at the top of the screen, however far they scroll. A locked phone gets nothing, so others are asked to go and tell them.
- Someone who is working gets the alarm when a coordinator switches their pass, even if the new tool is ready. Someone who is only waiting gets none when their pass is switched or ended.
- A coordinator can add a walk-in, who has a name but no account, and act for them.
- Closing the day checks every leader out and ends every pass. The coordinator is first told who is still working.
- A pass that ends leaves the board at once, so whoever ends someone else's, or switches one that's in use, is asked to see that the tool is down.
- People's names count as the same if they differ only in case, in spaces at either end, in the length of a run of spaces, or in characters that can't be seen. Walk-ins, and people who are invited or disabled, are listed too.
- A new name, of a person, a tool or an area, needs a visible character. It can't have a line break or any other control character, which includes those that reverse the direction of text.
- Someone who is joining only learns that a name is taken once they give the right code, and can then choose another.
- An admin who is added at a start is called "Admin", or "Admin 2" and so on if that's taken.
- Anyone can change their own name. Inviting someone again replaces their name and role. The log records each change of a person's name, but not of a tool's or an area's.
- The log records leaders' moves, closings, reopenings and changes of sight, and each new entry about a pass or a shift names its area. Pressing Close on an area that's already closed adds no entry.
- A switch is one entry in the log, with the old and the new tool, area and number, in place of "Pass ended" and "Requested".
- A day of over 4,000 entries, or fewer with very long names, opens a part at a time. Searching, filtering and sorting then cover just that part.

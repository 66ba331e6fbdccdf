# Notes

README.md's Limits say where these rules fall short of what someone might expect.

## Rules that always hold
Supervision
1. No leader ever watches more people than their limit, even when two volunteers ask at once.
2. A pass is only covered if its area is open. Its leader is checked in, may supervise its tool, and is in that area or one in sight of it.
3. Passes are covered in the order requested. One is paused only if no reshuffling among the leaders, where they stand, can cover it without displacing an earlier pass.
4. Nobody jumps the line. A new pass goes to the back, and a pass never changes its holder, its tool, its area or its place.
5. Nobody holds two passes, and a leader who is checked in holds none. So nobody watches themselves.

Who may see and do what

6. A visitor who isn't signed in sees nothing of the site.
7. A **volunteer** sees the board, and requests, switches and returns their own pass.
8. A **leader** is anyone whom a coordinator has recorded as one. They also check themselves in and out, move to another area, end a pass that they're watching, and confirm that anyone's tool is down. While they're checked in, they can close any area.
9. A **coordinator** may do all of that for anyone. Only coordinators change the tools, the leaders, the areas and what's in sight, reopen an area, close the day, and see the log or anyone's email address.
10. An **admin** is a coordinator who also gives out roles.

The log

11. No entry in the log is ever changed. The log has a fixed size, and only its oldest entries go, only to make room. So on a server with 256 MB, its size never causes a check-out, a closing, the end of a pass, or word that a tool is down to be refused.

Stopping

12. Someone who loses their cover, for any reason, is listed under "Tools down" until it's confirmed that their tool is down, they're covered again, or their pass ends.
13. A covered pass is only ended by a person, and never by the clock.
14. If another person ends or switches a pass that's covered or under "Tools down", an alarm is saved for its holder, even if the new tool is ready. Someone who is only waiting gets none. It lasts until they dismiss it, they get a new pass other than by another person's switch, or an hour goes by.

Names

15. Nobody can take a name that counts as the same as another listed person's, even when two ask at once. Names that an earlier release saved stay, and block nobody's work.

Areas

16. A site has from 1 to 20 areas. One can't be removed while a pass or a checked-in leader is in it.
17. Sight goes both ways, and isn't passed along to a third area.
18. A move is one step. Whoever stays covered is never stopped in between, and the shift's 12 hours don't restart. The board never sends anyone to another area by itself.

Switching

19. A switch ends a pass and gives its holder a new one, at the back of the line, with its own number and its own 12 hours. It's saved whole or not at all. It's refused, and leaves the pass as it was, while the holder is under "Tools down", or if the tool or the area has been removed.
20. If nothing else changes meanwhile, and the server isn't short of memory, a tool shows "Ready now" exactly when switching to it would have the person working at once.

A poor signal

21. A press that was held up never ends or switches a different pass, or dismisses a later alarm. An End or a Return of a pass that has since been switched is refused, with a message, while its holder still has the pass that one or more switches gave them. Once that has ended too, the press does nothing and says nothing, even if they've requested another.
22. Once a screen has shown that someone must stop, older news never takes that back. The exception is a server that has gone back to a backup, which an open page follows within a few seconds.
23. A page that hasn't heard from the server for 15 seconds says so and shows no green pass, even if it's half loaded or the phone was asleep. A pass only turns green when the server says that it's covered. While the page is loading, a covered pass says "Checking your pass", and the warning waits 3 seconds.

## Other rules that a user would notice
Crews
- A reshuffle moves as few people to another leader as it can. A paused pass is covered again without anyone asking.
- Requesting, switching or returning a pass, or checking in, never stops anyone else's work. Closing an area stops nobody outside it.
- When a leader checks out, the person who has to stop may be in another crew, if theirs is the later pass.
- A check-out or a move is never refused for the sake of those being watched. A coordinator is first shown whom a reopening would stop or hand over, as a leader is for those two.
- A leader's limit is from 1 to 50 people. A change to it, or to their tools, takes effect at once, even while they're checked in.
- A check-in that's forgotten ends after 12 hours. So does a pass, but never while it's covered, or within an hour of losing its cover.
- Closing the day checks every leader out and ends every pass. The coordinator is first told who is still working.

Stopping
- Once a signed-in page hears that its reader is under "Tools down" or has an alarm, it shows "Put your tool down" at the top of the board and of every other screen in the header, however far that's scrolled. It's also the page's title, and the phone buzzes if its browser allows that. A locked phone or a walk-in gets nothing, so others are asked to go and tell them.
- A pass that ends leaves the board at once. So whoever ends someone else's, or switches one that their page shows as in use, is asked to see that the tool is down.
- For two seconds after a name leaves "Tools down", a press where its button was confirms nobody else, and the board says that it didn't count. Buttons elsewhere still work at once.
- Someone under "Tools down" isn't also listed or counted as Paused. Their pass can be ended from there.

Areas and tools
- A new or upgraded site has one area, "Main site". While there's only one, nobody is asked to choose, and the board only names it when it's closed.
- With several areas, a request or a check-in has to say which. None is chosen beforehand. A check-in or a move shows how many people would start and stop for each.
- A new area is open, and in sight of no other. A change of sight takes effect at once.
- An area stays closed until it's reopened, even on another day. Its passes keep their places, and new requests there wait. A leader can check in or move to it, and covers the open areas in sight.
- A tool can't be removed while someone has a pass for it, and removing it takes it off every leader's list.
- On the wall display, "Tools down" comes above the areas. A leader is listed where they stand, and also wherever they're watching someone.

Requesting and switching
- A tool's outlook and its count of people waiting are for the chosen area. A waiting person is told the first that applies: the area is closed, no leader for the tool is in sight, or those leaders are full.
- "You're number 2 in line" counts those waiting for the same tool in the same area. With several areas, it names the area.
- A switch offers the same choice as a request, starting from the pass's own area, with the outlooks and counts as they'd be once the old pass had gone. Picking a tool switches at once. Picking what they already have changes nothing, and is "Ready now" just if they're working.

Presses that are held up
- Each of these is refused if, between the press and its arrival, the following has happened.
  - Word that a tool is down: there has been another stop.
  - A check-in: the leader has left by "Check out", or is checked in at another area.
  - A move: the leader has moved or checked out.
  - A switch: the pass has ended or been switched.
  - A reopening: anyone's press of Close has arrived.
  - Marking two areas as in sight: they've been marked as out of sight.

The daily limit, and memory
- In 24 hours, someone who isn't a coordinator can request or switch a pass, check in, move or change their name 200 times in all. After that they have to ask a coordinator, which a switch's other tools say in place of their outlooks, or for a move are told to check out instead. Returning a pass, checking out, closing an area and confirming that a tool is down never count.
- A server that's short of memory refuses new work, which includes a leader's move. From someone who is already signed in, it still saves the end of a pass, that a tool is down, and a check-out or a closing that stops a small crew. Switches get through for a little longer than requests.

People and names
- There's no limit on accounts. share/joining.stet switches to invitations only.
- Disabling or removing someone ends their pass, checks them out, takes them off the list of leaders, and signs them out.
- People's names count as the same if they differ only in case (apart from the Turkish İ and ı), in spaces at either end, in the length of a run of spaces, or in characters that can't be seen. Walk-ins, and people who are invited or disabled, are listed too.
- Two tools can't share a name, and nor can two areas. There only spaces at either end, which aren't saved, and case are ignored, with the same exception.
- A new name, of a person, a tool or an area, needs a visible character. It can't have a line break or any other control character, which includes those that reverse the direction of text.
- Someone who is joining only learns that a name is taken once they give the right code, and can then choose another.
- An admin who is added at a start is called "Admin", or "Admin 2" and so on if that's taken.
- Anyone can change their own name. Inviting someone again replaces their name and role.

The log
- It records leaders' moves, closings, reopenings, changes of sight, and each change of a person's name, but not of a tool's or an area's. Each new entry about a pass or a shift names its area. A switch is one entry, with the old and the new tool, area and number.
- A day of over 4,000 entries, or fewer with very long names, opens a part at a time. Searching, filtering and sorting then cover just that part.

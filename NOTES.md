# Notes

## Open questions
Each says what the app does today.
- **Should a facilitator's "Needs this" flags go once a member has read a talk or watched its replay?** They don't, though the secretariat's do. A flag that went with no new mark would tell the facilitator that the member had read or watched, which rule 20 and "Who sees what" forbid. So a facilitator may fetch in someone who has already caught up, and their register says so.
- **Should a refusal that may be the relay's own trouble show as "Reminder refused"?** It doesn't. A relay can answer 554 or "550 5.7.1" for spam, but also for a spent quota or a wrong setting, which pass. So that reminder keeps waiting with no label, and the refusal is only logged. Only an answer that the address or the message is bad, such as "550 no such user" or a full mailbox, counts as for good.

## Rules that must always hold
**Catching up**
1. A member is caught up on a topic only once they've attended or read a talk from every viewpoint that's listed for it. Watching a talk's replay at a screening counts as attending it. A viewpoint with no talk yet counts as unheard.
2. The talk that's offered for a missed viewpoint presents that viewpoint, has ended, and is the shortest that has. A talk ends at its start plus its listed length, on the Irish clock.

**Records**

3. Only a member can tick or untick their own reading. So no correction to attendance ever erases it, whoever makes it.
4. Only the secretariat, or a facilitator at the member's table, can mark a member's attendance. Nobody marks their own.
5. Nobody has attended or read a talk that hasn't begun, and a talk can be ticked off only once it has ended.
6. A talk that someone has attended, watched or read can't be deleted, or moved to a time that's still to come.
7. Only a correction takes a mark away from someone on the roll, apart from their absence from a talk that's deleted or put off. So leaving, a new role or a new table costs nobody their record. Withdrawing an invitation takes that person off the roll, and their marks go too. All of that holds for marks at replays as well.
8. "Mark the rest present" never credits a member who joined on a later day than the talk, or who changed table, was brought back or became a member once it had ended. That holds whoever presses, even on a page that was drawn earlier.

**The programme and the roll**

9. Only the secretariat changes the programme and its screenings, invites people, gives roles, seats people at tables, and sets, changes or clears a "Joined on" day.
10. A topic has at least two viewpoints, and every talk presents one that's listed for its topic. A talk's viewpoint changes only to one that the secretariat chose.
11. Correcting an address loses no mark, and is never a way into an account whose invitation has been accepted.

**Mail**

12. Nothing from a member's record is mailed until they've accepted their invitation.
13. Sending one topic's reminders never costs anyone another topic's.
14. Different reminders have different Message-IDs, or a mailbox would hide the second.
15. A member has at most one reminder waiting for a topic. One that's still needed goes, is still waiting or is shown as refused.

**Screenings**

16. A screening replays one or more different talks of its own topic, each of which ends by its start. So a talk that's in one can't be deleted, moved to another topic or changed to end later than that.
17. A screening credits a member only with the talks whose replays the secretariat has marked them at, and no replay can be marked before it begins.
18. Nothing done to a screening changes a talk's own register or anyone's reading, and no change to those erases a replay that was watched.
19. While anyone is marked at a replay, its screening can't be deleted, or changed so as to drop that replay or move it to a time that's still to come.
20. Nothing that a facilitator is shown depends on who watched a replay, and nothing that a member is shown depends on who else did.

**Flags on a talk's register**

21. Until a talk ends, every member on its register who has missed its viewpoint is flagged, whoever is looking.
22. A flag changes no mark, and has no effect on who is caught up.

**Who sees what**

| | The programme, with its screenings | Attendance | Reading, replays watched, and who is caught up | The roll, with addresses |
|-|-|-|-|-|
| A visitor | No | No | No | No |
| A member | Yes | Their own | Their own | No |
| A facilitator | Yes | Their own table's | No | No |
| The secretariat | Yes | Everyone's | Everyone's | Yes |

## Other rules
**Catching up**
- Every time is Irish time, wherever the reader is.
- A member is "behind" if a viewpoint that they haven't heard has a talk that has ended. If all the viewpoints that they haven't heard are still to come, they're neither behind nor caught up.
- An unheard viewpoint with no ended talk is still to come, and the member is shown its next talk. If one is under way, their record says that it's being given now.
- Unless one of a viewpoint's talks ends by the discussion's start, the board, the discussion's page and the programme warn of it. Nobody counts as behind on it until one has ended.
- A member who hasn't been marked counts as not having attended. They and the secretariat are told that marks are missing.
- If the talk that's offered has no transcript link, the record and the reminder follow it with the shortest ended talk on that viewpoint that has one, and the member can tick off either. Minutes to read, the secretariat's figures and a screening's suggested talks go by the first alone.
- Of two talks that are equally short, the one that was listed first is offered.
- A tick that's already made still counts, and can be unticked, even if the talk is then lengthened.

**Attendance**
- A talk can be marked from its start, and Present counts at once.
- Pressing a mark again clears it, and the latest mark stands. "Mark the rest present" never replaces one, and leaves out anyone whose mark is still being saved.
- A member who moves table takes their marks along, and only their new facilitator or the secretariat can correct them. If their old facilitator's page still has them among "the rest", that press is refused and marks nobody.
- Someone whom rule 8 leaves out for a change stays "Not marked", counts as still to mark, and can be marked singly. If only they are left, there's no button to mark the rest.
- Getting a first table, losing one, and moving away and back all count as changing table. Being invited doesn't, nor does a move to the table where they already sit.
- With no mark for a talk that starts before their "Joined on" day, a member shows as "Joined later" on its register and their record, and no screen counts that mark as missing. They still have to hear every viewpoint, and can be marked singly.
- Changing a "Joined on" day alters no mark or tick.
- Until a talk ends, and before it begins too, its register shows "Needs this" beside each member who has missed its viewpoint: one of that viewpoint's talks has ended, and they've heard none of them. That includes late joiners and those who haven't accepted. Once the talk has ended, it flags nobody.
- A flag goes once they've heard the viewpoint, and comes back if that's undone. An absence leaves it. A facilitator's flags go by attendance alone, so for them only a Present mark clears one.
- The Attendance page says how many flags the reader's register has for each talk, as "3 need this" or "1 needs this", and nothing if it has none.
- A flag doesn't move a member up the register, and "Mark the rest present" treats them like any other.

**The programme**
- A topic has one discussion at a time. For a second, the secretariat moves the date, and everyone's record carries over.
- A discussion counts as coming up until the end of its day. After that, attendance and reading can still be recorded, but reminders can't be sent.
- Adding a viewpoint, or moving a talk to another, changes who is caught up at once. Everyone who heard that talk is credited with its new viewpoint, with no warning.
- In a talk's form, choosing its saved topic again restores its saved viewpoint. Choosing any other topic leaves the viewpoint unchosen, and saving is refused until one is chosen.
- One member's tick stops a talk from being put off or deleted, even if it never took place. The secretariat can't overrule it, even once that member has left.
- Deleting a talk or putting it off clears its absences. A viewpoint or a topic that has talks can't be removed.
- A transcript's link has to be a valid web address, with no name or password in it. An older link that isn't one counts as no link.

**Screenings**
- A screening has a start and a place, which is up to 100 characters and not blank. It may be listed before its talks are given, or after it was held.
- Its talks are replayed in order and back to back, each for its listed length. Changing a talk's length moves the replays after it. Their marks stay and still count, even if that replay is then still to come.
- A refused change to a talk names its screening by time and place. If several are in the way, it names the one listed first.
- "Plan a screening" starts with the talk that's offered for each missed viewpoint. The viewpoint that most members have missed comes first, and ties go in the topic's order.
- Until a screening begins, the discussion's page says how many of those who are behind now would no longer be if they watched all of it, and warns if it ends after the discussion starts. That number includes anyone who would be left with only viewpoints that are still to come.
- Its register lists every member who hasn't left, by name, including late joiners and those who haven't accepted. It shows "Needs this" at each replay whose viewpoint they've missed, until they've heard that viewpoint.
- Someone who has left or changed role isn't on its register, though their mark still stops the screening from being deleted. The refusal names them, and the secretariat makes them a member again to clear it.
- Each replay is marked as watched or not, from its own start, and a mark can be cleared at any time. "Mark all begun" marks a member at every replay that has begun when the server gets the press.
- A record says "Heard at a screening", and its list of every talk gives the time of each replay that was watched. For a talk that was heard in several ways, the room comes first, then a screening, then reading. If several of a viewpoint's talks were heard, it shows the one listed first.
- For each missed viewpoint, the record and the reminder give the next replay of any of its talks that hasn't begun, even if that's after the discussion. A tie goes to the screening listed first. The shortest talk is offered as well.

**The roll**
- Nobody joins by themselves. The secretariat invites everyone, so everyone needs an email address. They needn't accept their invitation to be marked present.
- An invitation lasts a week, and a pasted list is invited whole or not at all. Inviting is refused if mail isn't set up, or can't go to that address.
- Both forms for inviting start with today as the "Joined on" day, which can be changed or cleared. A pasted list has one day for everyone on it. People who were invited before their form had a day have none. The day has no effect on anyone but a member.
- The secretariat can correct the address of anyone whose invitation hasn't been accepted. They keep their details and marks, an invitation goes to the new address, and every earlier link stops working. So until someone accepts, the secretariat could take their place by giving an address of their own.
- A correction is refused, changing nothing, if inviting the new address would be. That includes the address that they already have.
- If a stranger at a mistyped address accepts the invitation, they have that member's account and get their reminders. The address can't then be corrected, so the secretariat marks them as having left, invites the right address and marks the member again.
- Someone who never accepted and is marked as having left has to be brought back before their address can be corrected.
- Someone who has left can't sign in and isn't counted. Their record is kept in case they come back.

**Reminders**
- A topic's reminders go to everyone who is behind on it and has accepted their invitation, at most once an hour. Only they are in the number that's reported as emailed.
- A member who hasn't accepted still counts as behind, and the discussion's page shows "Can't be emailed" beside them. If only such members are behind, sending is refused, saying why, and doesn't start the hour's wait.
- If the relay refuses a reminder for good, the discussion's page shows "Reminder refused" beside that member until that topic's reminders are next sent, even if they catch up first. They're still in the number that was reported as emailed.
- A reminder waits however long the relay is down, and says what's true when it goes. It's dropped if by then the member isn't behind, has left or is off the roll, or the discussion's day has passed.

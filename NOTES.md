# Notes

## Rules that must always hold
**Catching up**

1. A member is caught up on a topic only once they've attended or read a talk from every viewpoint that's listed for it. Watching a talk's replay at a screening counts as attending it. A viewpoint with no talk yet counts as unheard.
2. The talk that's offered for a missed viewpoint presents that viewpoint, has ended, and is the shortest that has. A talk ends at its start plus its listed length, on the Irish clock.

**The programme**

3. Only the secretariat changes the programme, which includes its screenings.
4. A topic has at least two viewpoints, and every talk presents one that's listed for its topic. A talk's viewpoint changes only to one that the secretariat chose.
5. A talk that someone has attended, watched or read can't be deleted, or moved to a time that's still to come.

**Attendance**

6. Only the secretariat, or a facilitator at the member's table, can mark a member's attendance, and only for a talk that has begun. Nobody marks their own.
7. Only a correction takes a mark away from someone on the roll, apart from their absence from a talk that's deleted or put off. So leaving, or a new role, table, address or "Joined on" day, costs nobody their record. Withdrawing an invitation takes that person off the roll, and their marks go too. All of that holds for marks at replays as well.
8. "Mark the rest present" never replaces a mark, and never credits a member who *joined later* or was *placed later*. That holds whoever presses, even on a page that was drawn earlier.
   - They joined later if the talk starts before their "Joined on" day.
   - They were placed later if, once the talk had ended, they changed table, were brought back or became a member. Getting a first table, losing one, and moving away and back all count. Being invited doesn't, nor does a move to the table where they already sit.
9. Until a talk ends, every member on its register who has missed its viewpoint is flagged, whoever is looking. A flag changes no mark, and has no effect on who is caught up.

**Reading**

10. Only a member can tick or untick their own reading. So no correction to attendance ever erases it, whoever makes it.
11. A talk can be ticked off only once it has ended.

**Screenings**

12. A screening replays one or more different talks of its own topic, each of which ends by its start. So a talk that's in one can't be deleted, moved to another topic or changed to end later than that.
13. A screening credits a member only with the talks whose replays the secretariat has marked them at, and no replay can be marked before it begins.
14. Nothing done to a screening changes a talk's own register or anyone's reading, and no change to those erases a replay that was watched.
15. While anyone is marked at a replay, its screening can't be deleted, or changed so as to drop that replay or move it to a time that's still to come.

**The roll**

16. Only the secretariat invites people, gives roles, seats people at tables, and sets, changes or clears a "Joined on" day.
17. Correcting an address is never a way into an account whose invitation has been accepted.

**Mail**

18. Nothing from a member's record is mailed until they've accepted their invitation.
19. A member has at most one reminder waiting for a topic. One that's still needed goes, is still waiting or is shown as refused, and sending one topic's reminders never costs anyone another topic's.
20. Different reminders have different Message-IDs, or a mailbox would hide the second.

**Who sees what**

21. Nothing that anyone is shown depends on what this table keeps from them.

| | The programme, with its screenings | Attendance | Reading, replays watched, and who is caught up | The roll, with addresses |
|-|-|-|-|-|
| A visitor | No | No | No | No |
| A member | Yes | Their own | Their own | No |
| A facilitator | Yes | Their own table's | No | No |
| The secretariat | Yes | Everyone's | Everyone's | Yes |

## Other rules
**Catching up**
- Every time is Irish time, wherever the reader is.
- A member has *missed* a viewpoint if one of its talks has ended and they've heard none of them. They're *behind* on a topic if they've missed any of its viewpoints.
- An unheard viewpoint with no ended talk is still to come. The member is shown its next talk, or that one is being given now. Someone who has only such viewpoints left is neither behind nor caught up.
- If the talk that's offered has no transcript link, the record and the reminder follow it with a second: the shortest ended talk on that viewpoint that has one. The member can tick off either, but every figure and suggestion goes by the first.
- For each missed viewpoint, the record and the reminder also give the next replay of any of its talks that hasn't begun, even if that's after the discussion.
- A tie goes to whichever was listed first. That settles equally short talks, replays at the same time, which of several heard talks a record shows, and which screening a refusal names.
- A record says how a viewpoint was heard. For a talk that was heard in several ways, the room comes first, then a screening, then reading. Its list of every talk gives the time of each replay that was watched.
- A tick that's already made still counts, and can be unticked, even if the talk is then lengthened.

**The programme**
- A topic has one discussion at a time. For a second, the secretariat moves the date, and everyone's record carries over.
- A discussion counts as coming up until the end of its day. After that, attendance and reading can still be recorded, but reminders can't be sent.
- Unless one of a viewpoint's talks ends by the discussion's start, the board, the discussion's page and the programme warn of it.
- Adding a viewpoint, or moving a talk to another, changes who is caught up at once. Everyone who heard that talk is credited with its new viewpoint, with no warning.
- In a talk's form, choosing its saved topic again restores its saved viewpoint. Choosing any other topic leaves the viewpoint unchosen, and saving is refused until one is chosen.
- One member's tick stops a talk from being put off or deleted, even if it never took place. The secretariat can't overrule it, even once that member has left.
- Deleting a talk or putting it off clears its absences. A viewpoint or a topic that has talks can't be removed.
- A transcript's link has to be a valid web address, with no name or password in it. An older link that isn't valid is hidden on the page, and counts as no link in picking the second talk, but a reminder still prints it.

**Attendance**
- Present counts at once, even while the talk is being given. Pressing a mark again clears it, and the latest mark stands.
- A member with no mark counts as not having attended. They're *still to mark*, and they and the secretariat are told so, unless they joined later. In that case the register and their record say "Joined later".
- A member who moves table takes their marks along, and only their new facilitator or the secretariat can correct them.
- "Mark the rest present" also leaves out anyone whose mark is still being saved. Those whom rule 8 leaves out can be marked singly, and if only they are left, there's no button. If a facilitator's page still has a member who has moved away among "the rest", the press is refused and marks nobody.
- A flag reads "Needs this". It's there before the talk begins too, for late joiners and those who haven't accepted as well, and it doesn't move anyone up the register. It goes when the talk ends or they hear the viewpoint, and comes back if that's undone.
- A facilitator's flags go by attendance alone, since one that went with no new mark would give away a tick or a replay. So they may fetch in someone who has already caught up, and their register says so.
- The Attendance page says how many flags the reader's register has for each talk, as "3 need this" or "1 needs this", and nothing if it has none.

**Screenings**
- A screening has a start and a place, which is up to 100 characters and not blank. It may be listed before its talks are given, or after it was held.
- Changing a talk's length moves the replays after it. Their marks stay and still count, even if that replay is then still to come.
- If a screening stops a change to a talk, the refusal names it by time and place.
- "Plan a screening" starts with the talk that's offered for each missed viewpoint. The viewpoint that most members have missed comes first, and ties go in the topic's order.
- Until a screening begins, the discussion's page says how many of those who are behind now would no longer be if they watched all of it, and warns if it ends after the discussion starts.
- Its register lists every member who hasn't left, by name, including late joiners and those who haven't accepted. It shows "Needs this" at each replay whose viewpoint they've missed.
- Someone who has left or changed role isn't on its register, though their mark still stops the screening from being deleted. The refusal names them, and the secretariat makes them a member again to clear it.
- A mark at a replay can be cleared at any time. "Mark all begun" goes by which replays have begun when the server gets the press.

**The roll**
- Nobody joins by themselves. The secretariat invites everyone, so everyone needs an email address. They needn't accept their invitation to be marked present.
- An invitation lasts a week, and a pasted list is invited whole or not at all. Inviting is refused if mail isn't set up, or can't go to that address.
- Both forms for inviting start with today as the "Joined on" day, which can be changed or cleared. A pasted list has one day for everyone on it. The day has no effect on anyone but a member.
- The secretariat can correct the address of anyone whose invitation hasn't been accepted. An invitation goes to the new address, and every earlier link stops working. So until someone accepts, the secretariat could take their place by giving an address of their own.
- A correction is refused, changing nothing, if inviting the new address would be, as it is for the address that they already have. Someone who is marked as having left has to be brought back first.
- A stranger at a mistyped address who accepts the invitation gets whatever role was invited, even the secretariat's, and any reminders for that account. The address can't then be corrected, so the secretariat marks them as having left, invites the right address and marks the member again.
- Someone who has left can't sign in and isn't counted. Their record is kept in case they come back.

**Reminders**
- A topic's reminders can be sent at most once an hour.
- A member who hasn't accepted still counts as behind, and the discussion's page shows "Can't be emailed" beside them. If only such members are behind, sending is refused, saying why, and doesn't start the hour's wait.
- A reminder waits however long the relay is down, and says what's true when it goes. It's dropped if by then the member isn't behind, has left or is off the roll, or the discussion's day has passed.
- If the relay answers that the address or the message is bad, as with "550 no such user" or a full mailbox, the discussion's page shows "Reminder refused" beside that member. That stays until the topic's reminders are next sent, even if they catch up first.
- An answer that may be the relay's own trouble, such as 554 or "550 5.7.1", is only logged, and the reminder keeps waiting with no label. It can mean spam, but also a spent quota or a wrong setting, which pass.

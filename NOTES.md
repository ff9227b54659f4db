# Notes

## Open questions
The brief leaves these open. Each says what the app does today.
- **May a member tick off a talk before it's given,** as when a paper goes out in advance? No, since the brief speaks of transcripts.
- **Is a talk that's still to come "the shortest talk that would fill the gap"?** No. A member is offered the shortest that has been given, since they can read it now. If none has, they're shown the next one, and haven't missed anything yet.
- **May a facilitator see who at their table is behind?** No, since that would show what a member has read.
- **Can a topic be discussed twice?** It has one discussion at a time. For a second, the secretariat moves the date, and everyone's record carries over.
- **What about a member who has no email address?** Everyone needs one to be on the roll. They needn't accept their invitation to be marked present, but nobody else can tick off their reading.

Each of these can do harm as it stands, so they need the owner's answer before a release.
- **How is a mistyped address put right?** Only by withdrawing the invitation and inviting again, which loses every mark made so far. The secretariat could instead be allowed to change an address until its invitation is accepted.
- **Should a reminder go to an address whose invitation was never accepted?** It does, since that member can't look for themselves. If the address is wrong, a stranger reads their name and what they've missed. Reminders could instead wait until the address is confirmed.
- **May one member's tick stop a talk from being put off or deleted?** It does, even if the talk never took place or was listed with the wrong year, and only that member can untick it. If they've left, nobody can. The secretariat could instead overrule it, which would erase a member's reading.
- **Is a member behind if a viewpoint's only talk comes after the discussion?** No. They're told that there's nothing to read, and the secretariat gets a warning but counts nobody. They could instead be counted, or be allowed to read the paper in advance.
- **Has a talk been given once it begins, or once it ends?** Once it begins, so it can be offered and ticked off while the speaker is still talking. It could instead wait for its listed length.
- **Who marks earlier talks for someone who joins late or changes table?** Their present facilitator, who may not have seen them. "Mark the rest present" includes them, even for a talk from before they joined. Late joiners could instead start as absent.
- **Should a talk that was heard be free to move to another viewpoint?** It is, so that a slip can be corrected. Everyone who heard it is then credited with that viewpoint, with no warning. The secretariat could instead be asked to confirm.

## Rules that must always hold
**Catching up**
1. A member is caught up on a topic only once they've attended or read a talk from every viewpoint that's listed for it. A viewpoint with no talk yet counts as unheard.
2. The talk that's offered for a missed viewpoint presents that viewpoint, has begun, and is the shortest that has.

**Records**

3. Only a member can tick or untick their own reading. So no correction to attendance ever erases it, whoever makes it.
4. Only the secretariat, or a facilitator at the member's table, can mark a member's attendance. Nobody marks their own.
5. Nobody has attended or read a talk that hasn't begun.
6. A talk that someone has attended or read can't be deleted, or moved to a time that's still to come.
7. Only a correction takes a mark away from someone on the roll, apart from their absence from a talk that's deleted or put off. So leaving, a new role or a new table costs nobody their record. Withdrawing an invitation takes that person off the roll, and their marks go too.

**The programme and the roll**

8. Only the secretariat changes the programme, invites people, gives roles and seats people at tables.
9. A topic has at least two viewpoints, and every talk presents one that's listed for its topic.

**Who sees what**

| | The programme | Attendance | Reading, and who is caught up | The roll, with addresses |
|-|-|-|-|-|
| A visitor | No | No | No | No |
| A member | Yes | Their own | Their own | No |
| A facilitator | Yes | Their own table's | No | No |
| The secretariat | Yes | Everyone's | Everyone's | Yes |

## Other rules
- Nobody joins by themselves. The secretariat invites everyone.
- Every time is Irish time, wherever the reader is.
- A member is "behind" if a viewpoint that they haven't heard has a talk that has begun. If all the viewpoints that they haven't heard are still to come, they're neither behind nor caught up.
- A member who hasn't been marked counts as not having attended. They and the secretariat are told that marks are missing.
- Of two talks that are equally short, the one that was listed first is offered.
- Adding a viewpoint, or moving a talk to another, changes who is caught up at once.
- A discussion counts as coming up until the end of its day. After that, attendance and reading can still be recorded, but reminders can't be sent.
- A topic's reminders go to everyone who is behind on it, at most once an hour.
- A reminder that's held up says what's true when it goes. It's dropped if by then the member isn't behind, has left or is off the roll, or the discussion's day has passed.
- Pressing a mark again clears it, and the latest mark stands. "Mark the rest present" never replaces one, and leaves out anyone whose mark is still being saved.
- A member who moves table takes their marks along, and only their new facilitator or the secretariat can correct them.
- Deleting a talk or putting it off clears its absences. A viewpoint or a topic that has talks can't be removed.
- Someone who has left can't sign in and isn't counted. Their record is kept in case they come back.
- An invitation lasts a week, and a pasted list is invited whole or not at all. Inviting is refused if mail isn't set up, or can't go to that address.
- A transcript's link has to be a valid web address, with no name or password in it.

# Reviews

## 9 January 2027, at 5ef71b8
**No bug found.**

### What was tried
All on the built server with a fake mail relay, by its calls and in Chromium, apart from a few scenes for the long waits and the bad networks.
- **Who sees what:** a visitor, a member and another table's facilitator calling for what isn't theirs. Pages left open through a move, a demotion and leaving. A facilitator's and a member's open page, which were sent nothing when someone else ticked a talk or watched a replay.
- **At once, twice and after a crash:** ticks, absences and "Mark the rest present" together, then a kill. Two people sending reminders, removing each other or editing one talk. Double clicks, a reload in a half-filled form, and leaving a register while a mark was offline, late or unanswered.
- **Time:** flags and their number on open pages as a talk begins and ends, flags in summer time, the years 0 and 9999, and an invitation that was five weeks old.
- **Mail:** busy and refused addresses among good ones, a kill with reminders waiting, long outages, line breaks in a title and a 1,900-character link.
- **The roll:** sixteen odd pasted lists, moving people who were ticked on different pages, and starting with ADMIN_EMAIL set to a member's, an invitee's or a removed admin's address.
- **Size:** 1,000 members, 12 topics and 120 talks. All 1,000 invitations arrived, and the board, the registers and the plan each took about 50 ms or less.

### For the owner to decide
Each of these was seen and could hurt someone, but NOTES.md allows it or an owner might want it. The worst comes first.
1. **"Mark all present" can credit a member with a talk that they weren't at.** A replacement from a pasted list has no joining day, so last week's registers reopen for them. One press on each of two registers made them "Caught up", having heard nothing. The same happened to a member who had just moved from another table, and to one who had left and come back. Someone who joins in the afternoon is credited with that morning's talks too.
2. **A reminder can be lost while the page says that it was sent.** With the relay down for 80 hours, neither of two reminders ever went, though both members were still behind and the discussion was four days off. After 60 hours they did go. An address that the relay refuses also counts as emailed. The page says only "Last sent", and NOTES.md gives neither as a reason for dropping one.
3. **A stranger at a mistyped address gets whatever role was invited.** NOTES.md speaks of a member's account. One who accepted an invitation for the secretariat had that role at once, and listed the whole roll with its addresses.
4. **The secretariat can tick off reading as a member who hasn't accepted.** Correcting Di's address to their own, accepting and ticking two talks made her "Caught up". Nothing went to her first address.
5. **One tick can fix a wrong date for good.** A talk on 14 March that was typed as 2026 shows as "Sat 14 March", with no year, and counts as ended. Once a member had ticked it off, moving it to 2027 was refused, even after that member had left.
6. **Moving a talk to another viewpoint changes who is caught up, with no warning.** One save took a member from "Caught up" to "One side only".
7. **There's no warning if a viewpoint's only talk runs into the discussion.** With an hour's talk at 13:59 and the discussion at 14:00, the board said "0 of 3 to catch up". A screening that ends that late does get a warning.
8. **A facilitator is told to fetch someone who has already read the talk.** This is the open question in NOTES.md. Ann ticked off B, and was still flagged on Fay's register for D, but not on the secretariat's.
9. **Marking an invitee as having left ends their link, even once they're brought back.** They show as "Invited" again, and nothing says that they need a new invitation.
10. **On People, a new search clears the ticks.** Finding and ticking two members by name, and then "Move to a table", moved only the second. The dialog did say "Move 1 person".

## 9 January 2027, a second look, at 6505bf3
**No bug found.**

### What was tried
What the first review didn't cover, on the built server with a fake mail relay, by its calls and in Chromium.
- **Forms:** two people editing one topic's viewpoints or one screening's talks, the programme reordering under an open dialog, typing left over from another topic, dragging a screening's talks by mouse and by keyboard, and viewpoints with nearly the same name.
- **Accounts:** a dozen odd addresses, with each that was accepted followed through to signing in. Sending again, withdrawing and repeating an invitation for the secretariat or a facilitator. A reset link for someone who then left, and a restart after the first admin was demoted.
- **A shared device:** Back and a second tab after signing out, and a session that ended during a tick or a mark. Someone else who then signed in didn't get the tick.
- **The venue:** 120 members accepting, signing in and waiting for changes from one network address. Taps while an earlier mark was held up. A lost reply followed by a correction and a restart, and a register left open through an 80-second outage.
- **Upgrading:** data saved by ac2ec66 and f9b6251 kept its marks, ticks, sessions and invitation links. From f9b6251, a waiting reminder still went, and a page that was left open could still mark.
- **Phones:** the secretariat's screens at 320 and 390 pixels with 99 members, how far buttons move after a tap (about 7 pixels), and searching and paging a screening's register with Irish names.

Backing up and restoring weren't tried, since `stet deploy` needs a tool that this copy of Stet lacks.

### For the owner to decide
These are in addition to the ten above. Each was seen, and the worst comes first.
1. **A member can be sent to a transcript that has no link, when another on that viewpoint has one.** B (30 minutes) had a link, and C (10 minutes) had none. Ann's reminder named C with no link, and said to tick it off once read. Her record offered C with just "I've read it". B's link is only under "Every talk on this topic" and on the programme.
2. **Changing a talk's topic and changing it back loses its viewpoint.** In "Edit the talk" for a talk on Against, choosing Wind and then Peat again left the viewpoint at For, and Save filed it there. The form does show For, but nothing points it out, and everyone who heard the talk is then credited with the other side (6 above).
3. **An invitation that the relay refuses looks like one that arrived.** With the relay answering "no such user", the page said "The invitation is on its way", and People showed "Invited". So the secretariat can't tell a dead address from a member who hasn't got round to it.
4. **A reminder can offer a replay that comes too late.** For a discussion on 16 January, the reminder and the record both offered a screening on 21 January, and neither pointed out that it's after the discussion. NOTES.md allows it.
5. **A slip in a talk's date erases its absences, with no warning.** Ann was marked absent, and nobody was yet marked present. Saving the talk with next month's date and then putting it right left her unmarked, where "Mark all present" would include her.
6. **"Mark as having left" doesn't ask first.** One click in the menu, just under "Edit their details", signed Bo out. Withdrawing an invitation does ask. For an invitee, the same click ends their link (9 above).
7. **Reminders can be sent after the discussion, on its day.** Three hours after one began, Ann was mailed "Before we discuss…". NOTES.md allows it.

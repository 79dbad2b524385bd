# Notes

## What must always hold
1. At no moment is a trainee on a shift without someone who is qualified for its job. For any time
   that's still to come, that companion has to be a member still, and still qualified.
2. At no moment does a shift have more people than places, or anyone have two stints.
3. An accepted swap moves the shift and its credit together, exactly once. A swap that has been
   answered or has lapsed is never changed or lost, even if its shifts are deleted.
4. A period's quotas add up to its credit, in proportion to authors, and never change once it opens.
5. A booking is in an open period. Until its shift starts, its credit is booked to its member's
   institute, and someone who has left holds no such shift.
6. Once a shift has started, who gets its credit changes only by a correction. So an institute keeps
   what it has earned, whoever joins, leaves or moves.
7. No correction is ever changed or lost. Each one's `before` is the crew that it replaced, and the
   latest's `after` is what the report counts.
8. A shift never gives more than its credit times its places, and gives exactly that if every place
   is filled throughout.
9. No shift longer than 192 hours can be added, and no shift's times can be changed to span more.
10. New times never change who holds any shift, or what it's worth. Once anyone has been told that a
    shift has started, its times never change.
11. Members act only for themselves, and leaders only for their own institute. Only the coordinator
    sets credit, opens periods and makes corrections.
12. A token gives nobody more than they may do today, though whoever issued it may still know it. So
    it never gains a higher role or another institute, and it ends when the leader whom it came from
    stops leading, however often it has been replaced. Once it has ended it's refused, even in a
    request that was still arriving.
13. A swap is shown only to its two members and the coordinator. A correction's reason is shown only
    to the coordinator, the members in its crews, and the serving leaders of those crews' institutes.

## Other rules
These are the ones that neither SPEC.md nor README.md gives.

### Requests
- A member whom the caller may not act for gets 404, and a role that may never use a route gets 403.
- New times or a correction with several faults get 400 or 404 before any 409. For new times,
  `shift_started` for the shift itself comes next, even if they're its own, and `overlap` comes last.
  In a correction, two stints of one member at once get `overlap`, even if the shift is also too full
  or a trainee is alone.
- A write that takes no body takes `{}` with any spacing and content type, but not white space alone.
- Names that differ in case are different names.

### Members
- A leader can't edit, remove or issue a token for another leader.
- A move to another institute ends the member's token, and their role as leader. Reappointing a
  leader brings back no token.
- Leaving, or losing a qualification, cancels the member's shifts that it affects and that haven't
  started.
- Someone who has left is in no list of members, but keeps their id and their qualifications, and the
  coordinator can bring them back by moving them.

### Periods and shifts
- A shift has to start during its period, and may end after it. Periods may overlap.
- A period's credit is that of every place on its shifts that haven't started when it opens. It can't
  open with no such shift, or with no authors.
- Only a shift's credit and times can be edited. While someone holds it, it can't be repriced or deleted.
- A shift of over 192 hours, stored before there was a limit, gets 200 for its own times.
- One member's shifts may follow each other with no rest between them.
- A trainee earns as much as someone qualified.
- A quota isn't a limit, and there's none on a member's claims or proposals.

### Swaps
- A swap may cross jobs and periods. Each shift's credit stays in its own period.
- A swap is checked when it's proposed, and again when it's accepted, by its shifts' times as they are
  then. If it's refused then, it stays pending, even if its shift has started.
- A pending swap never stands in the way of new times.
- A pending swap lapses when either member gives up the shift that it would take from them, or a
  correction leaves them out of it altogether. Putting them back doesn't revive it.
- Swaps are numbered in order, so a member can tell roughly how many others there have been.

### Stints and companions
- A move or a change of level can't be backdated, and one at the very instant that a stint starts
  comes too late for it. So a stint that starts before its member was added gets `member_left`, and
  one that starts before their level was entered gets `not_trained`.
- Someone who is brought back or qualified again during their stint counts as a companion again.
- If an older build left a trainee alone on a shift that's under way, a change that takes no companion
  from them still works. Any correction of that shift has to give them company, or end their stint.

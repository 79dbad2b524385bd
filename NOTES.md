# Notes

## What must always hold
1. At no moment is a trainee on a shift without someone who is qualified for its job.
2. An accepted swap moves the shift and its credit together, exactly once.
3. A period's quotas add up to its credit, in proportion to authors, and never change once it opens.
4. Credit that an institute has earned stays with it, whoever joins, leaves or moves.
5. At no moment does a shift have more people than places, or anyone have two stints.
6. Members act only for themselves, leaders only for their own institute, and only the coordinator
   sets credit and opens periods.
7. A booking is in an open period. Until its shift starts, its credit is booked to its member's
   institute, and someone who has left holds no such shift.
8. A swap is shown only to its two members and the coordinator.
9. A member's token that has ended is refused, even in a request that was still arriving.
10. A token never gains a higher role or another institute, since its issuer may still know it.
11. Someone who no longer leads an institute can't act as another member by any token that came from
    them, however often it has been replaced.
12. No shift longer than 192 hours can be added, and no shift's times can be changed to span more.
13. A swap that has been answered or has lapsed is never lost or changed, and accepting it again
    moves nothing.
14. Once a shift has started, who gets its credit changes only by a correction, which only the
    coordinator makes.
15. No correction is ever changed or lost. Each one's `before` is the crew that it replaced, and the
    latest's `after` is what the report counts.
16. A shift never gives more than its credit times its places, and gives exactly that if every place
    is filled throughout.
17. Changing a shift's times never changes who holds any shift, what it's worth, or any quota.
18. Once anyone has been told that a shift has started, its times never change.
19. Nothing leaves a trainee, for any time still to come, without a companion who is still a member
    and still qualified.
20. A correction's reason is shown only to the coordinator, the members in its crews, and the serving
    leaders of those crews' institutes.

## Other rules
- Leaders say which of their members are authors, and so can the coordinator.
- A serving leader may issue their members' tokens, and so can act as them, and see their swaps and
  the reasons that they can read.
- A member who moves can still read the reasons of their corrections. Their new leader isn't shown
  them, and whoever leads the institute that the stint names is.
- A leader can't edit, remove or issue a token for another leader.
- Ending a token changes no shift, swap or credit. Reappointing a leader brings back no token.
- A request that's refused, or that leaves a leader's role and institute as they were, ends none of
  the tokens that came from them.
- A member whom the caller may not act for gets 404, and a role that may never use a route gets 403.
- A write that takes no body takes `{}` with any spacing and content type, but not white space alone.
- Names that differ in case are different names.
- A shift has to start during its period, and may end after it. Periods may overlap.
- Only a shift's credit and times can be edited. To change anything else, delete it and add another.
  While someone holds it, it can't be repriced or deleted, but its times can change.
- A shift of over 192 hours, stored before there was a limit, gets 200 for its own times. Any other
  times for it have to fit in 192 hours.
- New times get `overlap` if any of the shift's holders has another stint during them (rule 5).
- New times with several faults get 400 or 404 before any 409. A shift that has started then gets
  `shift_started`, even for its own times, and `overlap` comes last.
- New times that pass their last check before the old start take effect, even if their commit ends
  just after it. A request that would be refused for that start waits for them, and goes by them.
- A pending swap never stands in the way of new times. If they make it clash with its taker's other
  shifts, it stays pending, and accepting it gets `overlap`.
- Unless a shift is corrected, whoever holds it when it starts has earned its credit when it ends.
- A trainee earns as much as someone qualified.
- A move or a change of level at the very instant that a stint starts comes too late for that stint.
- Neither can be backdated. A stint that starts before its member was added gets `member_left`, and
  one that starts before their level was entered gets `not_trained`.
- A correction with several faults gets 400 or 404 before any 409. Two stints of one member at once
  get `overlap`, even if the shift is also too full or a trainee is alone.
- One member's shifts may follow each other with no rest between them.
- A period's credit is that of every place on its shifts that haven't started when it opens. Shifts
  that are added, deleted, repriced or given new times afterward don't change it.
- A period can't open with no such shift, or with no authors.
- A quota isn't a limit, and there's none on a member's claims or proposals.
- Leaving, or losing a qualification, cancels the member's shifts that it affects and that haven't
  started. Someone who has left keeps their qualifications, and the coordinator can bring them back.
- Removing or disqualifying a trainee's only companion is refused, until the trainee has other company,
  is taken off the shift, or has finished their stint.
- Someone who is brought back or qualified again during their stint counts as a companion again.
- If an older build left a trainee alone on a shift that's under way, a change that takes no companion
  from them still works. Any correction of that shift has to give them company, or end their stint.
- A move to another institute ends the member's token, and their role as leader.
- Booked credit follows a member who moves. It goes to their institute as of the shift's start.
- Swaps are numbered in order, so a member can tell roughly how many others there have been.
- A swap is checked when it's proposed, and again when it's accepted. If it's refused then, it stays
  pending, even if its shift has started.
- A pending swap lapses when either member gives up the shift that it would take from them, or a
  correction leaves them out of it altogether. Putting them back doesn't revive it.
- A swap may cross jobs and periods. Each shift's credit stays in its own period.
- Deleting a shift leaves its swaps. They're shown and listed to the same people, with the same status
  and shift ids, and answering one again gets the same reply as before.

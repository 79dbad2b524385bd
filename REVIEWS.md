# Reviews

## 2027-01-06, independent review
I read the spec, the code and the claims, and then sent requests to the running server: odd names,
times, credits and cursors, repeats, requests that straddle a shift's start or a token's end, and
each gap that NOTES.md names. For size, I used 200 institutes, 3,000 members and 6,000 shifts, with
200 clients at once. I found nothing wrong in crews, swaps, quotas or the report.

### Bugs, both since fixed
1. **A token that has ended can take its account back.** Send the headers of
   `POST /members/1/token` with member 1's token, and hold back the body. Have the member replace
   that token, or the coordinator move them, and then send the body. That should get 401, since
   README.md says that the last token ends. It got 201 and a new token, which locked the member out.
   A request can be held for about 3 s, so a client that always keeps one waiting won 10 times in 10.
   In the same way, someone who had been removed read a member who was added afterward.
2. **A leader can act as another leader, even after being removed.** Lee issues Ann's token. The
   coordinator makes Ann a leader, and removes Lee. Lee sends `DELETE /members/:id` with the token
   that he issued. That should get 401, since a leader has no say over another leader. It got 204.

### Claims
Four planted slips left every claim true. Three were in answering a swap, and new claims now refuse
them. The fourth treated every trainee as qualified. Only the database and the tests check that,
as README.md now says.

### For the owner to decide
SPEC.md doesn't settle these, so they're as they were. I tried each.

*The owner has since decided: 1, 3 and 8 led to rules 11, 12 and 13 in NOTES.md, and the rest stand.*

1. **A former leader still knows the tokens that they issued to ordinary members,** and can act as
   them until those are replaced. Ending an institute's tokens when a leader goes would stop that,
   but would lock all of its members out until they got new ones.
2. **A leader can read a member's swaps, or answer them,** by issuing that member a new token. The
   member only notices that theirs has stopped working. The coordinator could issue all tokens instead.
3. **A shift can't be corrected once it has started.** One whose end was decades away gave its holder
   `overlap` for every other shift, and the coordinator could neither delete it nor take them off it.
   A longest allowed shift would catch such a slip when it's typed.
4. **Nothing limits claims or proposals.** One member took 2,000 shifts. Removing a member who had
   140,000 pending swaps took 15 s, of the 30 s that a request may have.
5. **A trainee's only companion can't be removed or disqualified,** and keeps their token, until the
   trainee is taken off the shift. If the trainee is from another institute, the leader can't do that.
6. **Credit needs no attendance.** A member who was removed during a shift still earned all of it.
7. **A leader can lower their institute's quota,** by unmarking its authors before a period opens.
8. **Deleting a shift erases its accepted swaps.** After an exchange, the other shift stayed moved,
   with no record of why, and repeating the acceptance got 404.
9. **`CERN` and `cern` are two institutes,** and neither can be renamed or deleted.

## 2027-01-07, independent review, after corrections and new times
**I found no bug.** I read the spec, the ticket, the code and the claims, and tried these on the
running server:
- New times that are earlier, later, at each limit, far off or malformed, with repeats and strangers.
  New times together with swaps, moves, corrections and the report. Odd reasons, names and credits.
- 200 institutes, 3,000 members, 13,000 shifts, 30,000 bookings and 6,000 corrections. New times for
  100 holders took 0.1 s. Elsewhere, a full page of 200-stint corrections took 0.4 s.
- 7,160 mixed writes from 32 clients. Afterward no trainee was alone, no shift overfull and nobody
  on two at once, and the report added up. 27 got 503: 22 of the 100 changes of level, and 5 new times.
- Killing the server amid new times and acceptances, and sending them all again. Each counted once.
- Upgrading a database from before the 192-hour limit, token sources and corrections. The gaps that
  README.md and NOTES.md give for old shifts, tokens and stand-ins are just as they say.

### For the owner to decide
Each follows from a rule or a gap that's written down, but could hurt someone. I saw each.

*The owner has since decided: 1 and 2 led to rules 19 and 18 in NOTES.md, README.md gives 3, and the
rest stand.*

1. **A trainee's only companion can be disqualified or removed during a shift.** Ann and the trainee
   Tim hold one that has started. Revoking Ann's qualification gets 204, and so does removing her. She
   stays on its crew as `qualified`, for up to 192 hours, and nothing shows that Tim is alone. Levels
   count as of a stint's start, but NOTES.md says that this is refused, and makes no exception.
2. **A shift can be postponed just after it has started,** by a request that was already under way.
   Send new times for a shift with 100 holders 30 ms before its start. 5 ms after the start, a holder's
   cancellation gets 409 `shift_started`, and then the new times get 200 (10 tries in 10). That bends
   rule 18 for as long as the request runs, about 0.1 s. Holding back the body doesn't stretch it.
3. **Paging through shifts can miss one, with no warning,** since they're listed by start. Of four
   shifts, read the first two. The coordinator makes the fourth the earliest, and the first the latest.
   The next page, which is the last, has the third and the first again. The fourth is never shown.
4. **A swap can be accepted for other times than were offered.** Ann offers Bo a shift, which is then
   stretched to 192 hours for the same credit. Bo's acceptance gets 200, and neither the swap nor the
   shift shows that it changed. The ticket asks for the swap to stay pending.
5. **A mistyped start can't be undone once it has passed.** Tomorrow's shift was given a start that
   was moments away. Putting it back and deleting it then got `shift_started`. Only a correction is left.
6. **A period's last shift can't slip past the period's end.** It gets `outside_period`, as the ticket
   asks, and a period's end can't be changed. So it still has to be emptied and added to another period.
7. **A stand-in who was added to the service after a stint began can't be credited for it.** The
   correction gets `member_left`, even if they really worked it.

### Claims
In a copy, I planted eight slips at once, and every claim was still proved:
- Saving new times also set the credit to 0.
- The check for a started shift, and the one for overlaps, each let most shifts through.
- A claim was made for another member, and a corrected stint was given to another.
- Every stint was stored with the whole shift's credit.
- A crew was checked against 100 places, and not its shift's.
- Quotas were stored for the wrong institutes.

These are left to the database and the tests, and README.md now says so.

## 2027-01-07, another independent review, where the last didn't look
**I found no bug.** I read the spec, the ticket and the code, and tried these on the running server:
- About 37,000 random requests on the real clock, against a model of my own. Shifts lasted seconds,
  so they started and ended amid claims, swaps, corrections, moves and changes of role or token. Each
  request succeeded just when it should, and crews, swaps, filtered lists, tokens and reports agreed.
- Three copies starting at once on an empty database, and then losing their connections to it at
  random, often at a commit. 800 writes were retried until they worked, through 149 replies of "may
  have been done". Each counted once. A 20 s outage got 503, and then needed no restart.
- Idempotency keys that were shared, reused, sent 20 times at once, or repeated after a demotion.
- 240 races across two copies, such as removing a companion as a trainee claims, accepting a swap as
  its taker leaves, issuing a token as its leader is demoted, and opening a period as it's deleted.
- Odd patches, methods, queries and years, and paging through 450 shifts with tied starts.
- Opening a period for 2,000 institutes (0.3 s), removing the holder of 1,100 shifts (1.7 s), and
  changing rosters while 64 clients claimed and cancelled (no 503).
- A new coordinator's token, a dump and restore, README.md's first example and `stet release`.

### For the owner to decide
None breaks a written rule, but each could hurt someone. I saw each.

*The owner has since decided: 3 led to rule 20 in NOTES.md, 6 and 9 are fixed, README.md gives 8, and
the rest stand.*

1. **A period's quotas can be far from the credit on offer, and the report doesn't say so.** A shift
   worth 5.00 started before its period opened, so the quotas added up to only the other shift's 1.00.
   A correction then gave CERN the 5.00, against a quota of 0.50. The other way round, deleting a
   shift after the opening leaves its credit owed, though nobody can earn it.
2. **A correction can't record that a trainee really was alone.** If Ann never came, a crew of just
   Tim gets `trainee_alone`. So either Ann keeps credit that she didn't earn, or Tim loses his too.
3. **Everyone who is signed in can read a correction's reason, which can never be edited.** A member
   of another institute read "Ann has migraine". README.md's own example gives an illness.
4. **Two people who traded simultaneous shifts can't be corrected directly.** Each correction gets
   `overlap`. It works if one is first taken off their shift, but that crew, which never was, stays on record.
5. **Someone who has left is in no roster,** even the coordinator's. Bringing them back takes their
   id, which has to be remembered, found on an old shift or swap, or guessed.
6. **A leader who tries to claim for a member books themselves.** Lee sent `POST /shifts/4/crew` with
   `{"member_id": 1}`, and got 201 for his own place. Routes that take a body refuse an unknown field.
7. **A member who replaces their token and loses the reply is locked out.** The retry gets 401, and a
   leader or the coordinator has to issue another.
8. **Deleting a period that hasn't opened deletes all of its shifts,** even those that have started.
   One request took 20,000. Neither README.md nor NOTES.md says so.
9. **`/healthz` gets 200 while the database is out of reach,** though other requests get 503. A load
   balancer would go on using a copy that has lost its connection.

# Reviews

## 2027-01-06, independent review
I read the spec, the code and the claims, and then sent requests to the running server: odd names,
times, credits and cursors, repeats, requests that straddle a shift's start or a token's end, and
each gap that NOTES.md names. For size, I used 200 institutes, 3,000 members and 6,000 shifts, with
200 clients at once. I found nothing wrong in crews, swaps, quotas or the report.

### Bugs, both since fixed
1. **A token that has ended can take its account back.** Send the headers of
   `POST /members/1/token` with member 1's token, and hold back the body. Have the member replace
   that token, or the coordinator move them, and then send the body. That should get 401, since
   README.md says that the last token ends. It got 201 and a new token, which locked the member out.
   A request can be held for about 3 s, so a client that always keeps one waiting won 10 times in 10.
   In the same way, someone who had been removed read a member who was added afterward.
2. **A leader can act as another leader, even after being removed.** Lee issues Ann's token. The
   coordinator makes Ann a leader, and removes Lee. Lee sends `DELETE /members/:id` with the token
   that he issued. That should get 401, since a leader has no say over another leader. It got 204.

### Claims
Four planted slips left every claim true. Three were in answering a swap, and new claims now refuse
them. The fourth treated every trainee as qualified. Only the database and the tests check that,
as README.md now says.

### For the owner to decide
SPEC.md doesn't settle these, so they're as they were. I tried each.

*The owner has since decided: 1, 3 and 8 led to rules 11, 12 and 13 in NOTES.md, and the rest stand.*

1. **A former leader still knows the tokens that they issued to ordinary members,** and can act as
   them until those are replaced. Ending an institute's tokens when a leader goes would stop that,
   but would lock all of its members out until they got new ones.
2. **A leader can read a member's swaps, or answer them,** by issuing that member a new token. The
   member only notices that theirs has stopped working. The coordinator could issue all tokens instead.
3. **A shift can't be corrected once it has started.** One whose end was decades away gave its holder
   `overlap` for every other shift, and the coordinator could neither delete it nor take them off it.
   A longest allowed shift would catch such a slip when it's typed.
4. **Nothing limits claims or proposals.** One member took 2,000 shifts. Removing a member who had
   140,000 pending swaps took 15 s, of the 30 s that a request may have.
5. **A trainee's only companion can't be removed or disqualified,** and keeps their token, until the
   trainee is taken off the shift. If the trainee is from another institute, the leader can't do that.
6. **Credit needs no attendance.** A member who was removed during a shift still earned all of it.
7. **A leader can lower their institute's quota,** by unmarking its authors before a period opens.
8. **Deleting a shift erases its accepted swaps.** After an exchange, the other shift stayed moved,
   with no record of why, and repeating the acceptance got 404.
9. **`CERN` and `cern` are two institutes,** and neither can be renamed or deleted.

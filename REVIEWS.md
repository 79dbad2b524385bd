# Reviews

## 2027-01-06, independent review
I read the spec, the code and the claims, and then sent requests to the running server: odd names,
times, credits and cursors, repeats, requests that straddle a shift's start or a token's end, and
each gap that NOTES.md names. For size, I used 200 institutes, 3,000 members and 6,000 shifts, with
200 clients at once. I found nothing wrong in crews, swaps, quotas or the report.

### Bugs
1. **A token that has ended can take its account back.** Send the headers of
   `POST /members/1/token` with member 1's token, and hold back the body. Have the member replace
   that token, or the coordinator move them, and then send the body. That should get 401, since
   README.md says that the last token ends. It got 201 and a new token, which locked the member out.
   A request can be held for about 3 s, so a client that always keeps one waiting won 10 times in 10.
   In the same way, someone who had been removed read a member who was added afterward.
2. **A leader can act as another leader, even after being removed.** Lee issues Ann's token. The
   coordinator makes Ann a leader, and removes Lee. Lee sends `DELETE /members/:id` with the token
   that he issued. That should get 401, since a leader has no say over another leader. It got 204.

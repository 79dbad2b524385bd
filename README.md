# Detector Shift Credits

Institutes that share a physics detector have to staff its control room. This HTTP service, which keeps
its data in Postgres, shares that work out. A coordinator schedules the shifts of a period, and says
what credit each is worth. Each institute then owes a quota of that credit, in proportion to its
authors. Members claim and swap shifts to earn it, and a report shows how each institute stands. The
service refuses anything that would leave a trainee on a shift without someone qualified.

[NOTES.md](NOTES.md) lists what must always hold, and the finer rules.

## Running it
You need Stet, and Postgres 14 or later. These commands choose the coordinator's token and print it,
and then serve http://127.0.0.1:8080 on a development database:

```sh
export COORDINATOR_TOKEN=$(openssl rand -hex 16)
echo $COORDINATOR_TOKEN
stet run
```

For real use, `stet release` builds the server into out/. It takes its database from `DATABASE_URL`,
and creates the tables itself. `HOST` and `PORT` say where it listens, and several copies can share
one database. If yours is already in use, read [Upgrading](#upgrading) first.

## An example
This needs bash, curl 7.82 or later, jq, and a server whose database is still empty. Open another
shell, and set `COORDINATOR_TOKEN` there to the token that was printed.

The coordinator adds two institutes, a job and three members. Ann and Bo are qualified for the job,
and Tim is a trainee. Each gets a token.

```sh
api() { curl -s -H "Authorization: Bearer $1" "127.0.0.1:${PORT:-8080}$2" "${@:3}"; echo; }
C=$COORDINATOR_TOKEN
api $C /institutes --json '{"name": "CERN"}'
api $C /institutes --json '{"name": "DESY"}'
api $C /jobs --json '{"name": "Shift leader"}'
api $C /members --json '{"name": "Ann", "institute_id": 1, "is_author": true}'
api $C /members --json '{"name": "Tim", "institute_id": 1, "is_author": true}'
api $C /members --json '{"name": "Bo", "institute_id": 2, "is_author": true}'
api $C /members/1/qualifications/1 -X PUT --json '{"level": "qualified"}'
api $C /members/2/qualifications/1 -X PUT --json '{"level": "trainee"}'
api $C /members/3/qualifications/1 -X PUT --json '{"level": "qualified"}'
ANN=$(api $C /members/1/token -X POST | jq -r .token)
TIM=$(api $C /members/2/token -X POST | jq -r .token)
BO=$(api $C /members/3/token -X POST | jq -r .token)
```

The coordinator drafts a period with one shift of two places, and opens it, which fixes the quotas.
Ann and Tim then claim the places.

```sh
api $C /periods --json '{"name": "Run 9", "starts_at": "2020-01-01T00:00:00Z", "ends_at": "2050-01-01T00:00:00Z"}'
api $C /shifts --json '{"period_id": 1, "job_id": 1, "places": 2, "credit": 1.5,
  "starts_at": "2040-01-01T00:00:00Z", "ends_at": "2040-01-01T08:00:00Z"}'
api $C /periods/1/open -X POST
api $ANN /shifts/1/crew -X POST
api $TIM /shifts/1/crew -X POST
```

Ann can't cancel now, because Tim would be alone.

```sh
api $ANN /shifts/1/crew/1 -X DELETE
```
```json
{"error":"That would leave a trainee on shift 1 with nobody qualified.","code":"trainee_alone"}
```

So she offers her place to Bo as a swap. When he accepts, its credit moves to DESY, as the report shows.

```sh
api $ANN /swaps --json '{"recipient_id": 3, "offered_shift_id": 1}'
api $BO /swaps/1/accept -X POST
api $ANN /periods/1/report | grep -o '{"institute_id[^}]*}'
```
```json
{"id":1,"proposer_id":1,"recipient_id":3,"offered_shift_id":1,"wanted_shift_id":null,"status":"pending"}
{"id":1,"proposer_id":1,"recipient_id":3,"offered_shift_id":1,"wanted_shift_id":null,"status":"accepted"}
{"institute_id":1,"name":"CERN","authors":2,"quota":2.00,"earned":0.00,"booked":1.50,"outstanding":0.50}
{"institute_id":2,"name":"DESY","authors":1,"quota":1.00,"earned":0.00,"booked":1.50,"outstanding":-0.50}
```

The coordinator brings the shift forward, so that it starts in a few seconds. Ann turns up in Bo's
place after all, so once it has started, the coordinator corrects its crew.

```sh
api $C /shifts/1/times -X PUT --json "$(jq -n '{starts_at: (now + 5 | todate), ends_at: (now + 8 * 3600 | todate)}')"
sleep 6
api $C /shifts/1/corrections --json '{"reason": "The logbook shows Ann in place of Bo",
  "crew": [{"member_id": 1}, {"member_id": 2}]}'
api $ANN /periods/1/report | grep -o '{"institute_id[^}]*}'
```
```json
{"institute_id":1,"name":"CERN","authors":2,"quota":2.00,"earned":0.00,"booked":3.00,"outstanding":-1.00}
{"institute_id":2,"name":"DESY","authors":1,"quota":1.00,"earned":0.00,"booked":0.00,"outstanding":1.00}
```

## How it works

### Credit and quotas
A shift is one job for a span of time, of 192 hours at most. It has 1 to 100 places, and a credit of
0 to 10,000, in hundredths. Each place earns that credit for its holder's institute. The credit is
*booked* until the shift ends, and then it's *earned*. If the holder moves to another institute before
the shift starts, the credit goes with them.

Opening a period divides its credit among the institutes by how many of their members are authors.
Each share is rounded down to a hundredth, and the spare hundredths go to the largest remainders, or
in a tie to the institute that was added first. Nothing that happens afterward changes a quota.

A shift's `crew` is a list of *stints*, by member id and then time. Each has a `shift_id`, `member_id`,
`institute_id`, `level`, `starts_at`, `ends_at` and `credit`. A place that was claimed is one stint for
the whole shift, and nobody can have two stints at once.

### Trainees
A trainee is whoever a crew lists as one, and needs a qualified companion throughout their stint. A
claim, cancellation, swap, removal, change of level or correction that would leave them without one
gets 409 `trainee_alone`.

Time that has passed goes by each stint's level. For time that's still to come, a companion also has
to be a member still, and still qualified for the job. So before you remove or disqualify a trainee's
last companion during a shift, correct it, to bring in a stand-in or end the trainee's stint. Someone
who goes during a shift stays on its crew until it's corrected.

### Changing a shift
Until a shift starts, the coordinator can give it new times, even if it's held. It keeps its crew,
credit and swaps, and from then on it's listed, starts and is earned by the new times. Sending its own
times again gets 200. Other times have to end after they start, by 192 hours at most, or they get 400.
Each request changes one shift, so to postpone several in a row that share a holder, begin with the last.

| 409 for new times | When |
|-|-|
| `shift_started` | The shift has started, or its new start isn't in the future. |
| `outside_period` | Its new start isn't in its period. |
| `overlap` | One of its holders has another stint during the new times. |

New times that are under way as the shift starts either get `shift_started`, or take effect before any
other request is refused for that start. But **a read doesn't wait for new times that are being
committed,** so for as long as their commit takes, it can show the old ones.

Once a shift has started, it changes only by a correction, in which the coordinator replaces its whole
crew with who really worked it. A stint may have its own `starts_at` and `ends_at`, which default to
the shift's. It has to lie within the shift, and end after it starts. A member may have several, and
those that touch aren't merged. Each has the institute and level that its member had when it started,
whatever has happened since.

A place's credit accrues evenly. A stint gets what has accrued at its end less what had at its start,
each rounded down to a hundredth. So if a place worth 1.50 changes hands after three of its eight
hours, the first member gets 0.56 and the second 0.94, and the first is free for other shifts from then.

| 409 for a correction | When |
|-|-|
| `not_started` | The shift or a stint starts in the future. A stint may end there. |
| `period_not_open` | The shift's period was never opened. |
| `member_left`, `not_trained` | When a stint started, its member had no institute, or no level for the job. |
| `shift_full` | At some moment there are more people than places. |
| `trainee_alone` | At some moment a trainee has no companion. |
| `overlap` | A member would have two stints at once, on this shift or any other. |
| `unchanged` | The crew is already just that. |

A correction has an `id`, `shift_id`, `reason` and `made_at`, and the crews `before` and `after`. Anyone
who is signed in can list them, oldest first. The `reason` is shown only to the coordinator, the members
in either crew wherever they are now, and the serving leaders of an institute that either crew names.
Everyone else gets `null` for it. A reason can never be edited or deleted, so leave personal matters,
such as health, out of it.

### Tokens and leaders
The coordinator's token is a setting, and the coordinator isn't a member. Each institute's leaders
maintain its roster, and can issue its members' tokens. So **a serving leader can read what their member
can, by issuing that member's token,** and can act as them too. That includes their swaps, and the
reasons of their corrections.

A token comes from the coordinator, or from the leader who issued it for another member. One that a
member gets for themselves comes from whoever their last one came from. When a leader is demoted, moved
or removed, every token that came from them ends at once. Other tokens keep working, and so does a
demoted leader's own. A member whose token has ended gets 401, until a serving leader or the coordinator
issues them a new one.

## Routes
Send a token as `Authorization: Bearer …`. In this table, "leader" means a leader of that member's
institute, or the coordinator.

| Route | Who | Body or query |
|-|-|-|
| `GET /institutes`, `/jobs`, `/periods`, `/periods/:id` | Anyone signed in | |
| `POST /institutes`, `/jobs` | Coordinator | `name` |
| `GET /me` | A member | |
| `GET /members`, `/members/:id` | Anyone signed in | `?institute_id=` |
| `POST /members` | Leader | `name`, `institute_id`, `is_author` |
| `PATCH /members/:id` | Leader | `name` or `is_author` |
| `DELETE /members/:id` | Leader | |
| `POST /members/:id/token` | That member, or leader | It ends the last token, and shows the new one once |
| `PUT /members/:id/role` | Coordinator | `role`: `member` or `leader`. A new leader's token ends, so issue them another |
| `PUT /members/:id/institute` | Coordinator | `institute_id` |
| `GET /members/:id/qualifications` | Anyone signed in | |
| `PUT`, `DELETE /members/:id/qualifications/:job_id` | Coordinator | `level`: `trainee` or `qualified` |
| `POST /periods` | Coordinator | `name`, `starts_at`, `ends_at` |
| `POST /periods/:id/open` | Coordinator | |
| `DELETE /periods/:id` | Coordinator, until it opens | It deletes all of the period's shifts too, even those that have started |
| `GET /periods/:id/report` | Anyone signed in | |
| `GET /shifts`, `/shifts/:id` | Anyone signed in | `?period_id=`, `job_id`, `member_id` |
| `POST /shifts` | Coordinator | `period_id`, `job_id`, `starts_at`, `ends_at`, `places`, `credit` |
| `PUT /shifts/:id/credit` | Coordinator | `credit` |
| `PUT /shifts/:id/times` | Coordinator | `starts_at`, `ends_at` |
| `DELETE /shifts/:id` | Coordinator | |
| `POST /shifts/:id/crew` | A member, to claim a place | |
| `DELETE /shifts/:id/crew/:member_id` | That member, or leader, to cancel it | |
| `POST /shifts/:id/corrections` | Coordinator | `reason` of 1 to 500 characters, `crew` of 0 to 200 stints |
| `GET /corrections` | Anyone signed in | `?shift_id=`, `period_id`, and `institute_id` for one in either crew |
| `POST /swaps` | A member | `recipient_id`, `offered_shift_id`, and for an exchange `wanted_shift_id` |
| `GET /swaps`, `/swaps/:id` | Its two members, or coordinator | `?status=` `pending`, `accepted`, `declined`, `withdrawn` or `lapsed` |
| `POST /swaps/:id/accept`, `/decline` | Its recipient | |
| `POST /swaps/:id/withdraw` | Its proposer | |
| `GET /healthz` | Anyone, with no token | It gets 503 unless this copy's database answers within 2 s |

- A list is `{"items": […], "next": …}`, with up to 200 items. Pass `next` as `?after=` for more.
  Shifts are listed by their start, so paging through them can miss or repeat one whose times change
  meanwhile.
- A write that takes no body gets 400, and changes nothing, if it's sent anything but an empty one or `{}`.
- A refusal by a rule is a 409, with a `code` such as `trainee_alone`, `shift_full` or `overlap`.
- Repeating a swap's answer returns the swap, and changes nothing. To retry another write safely,
  send an `Idempotency-Key` header. Issuing a token ignores that.

## Upgrading
The server upgrades its database as it starts. Shifts of over 192 hours that were stored before there
was a limit work like any other. If your build is from before any of the three changes below, **stop all
of its copies first.** They won't start on the upgraded database, but any that are still running do harm.

1. **Tokens record whom they came from.** Older copies don't record that. Tokens from before the upgrade
   count as the coordinator's, and so do those that members replace them with. They don't end when a
   leader goes, even if that leader knows them. So if someone who led an institute before the upgrade
   goes, or has already gone, issue new tokens to all of its members.
2. **Shifts can be corrected.** Older copies ignore corrections. The service only knows each member's
   past institutes and levels from this upgrade onward. A stint that starts before then goes by its
   member's original booking on that shift, or else by how they stood at the upgrade. So a stand-in who
   moved between the shift and the upgrade earns for their new institute, and one who had left by the
   upgrade gets `member_left`.
3. **A correction's reason is private,** however long ago it was made. Older copies show it to everyone.

## What is proved, and what is only tested
`stet prove` checks the proofs, and `stet test --scripts` runs the tests.

### Proved
These hold for every input.
- **Crews.** No claim, cancellation, swap or change of level leaves a trainee with nobody qualified,
  or a shift with more people than places. The other holders stay as they were. The rules for a crew
  refuse nothing else, except taking a shift that you already hold, or giving up one that you don't.
- **Bookings.** No route changes a booking without passing those rules. Each place that changes is
  saved, and no other.
- **Swaps.** Proposing, declining or withdrawing a swap moves nothing. Only its recipient's acceptance
  does, and only while it's pending. That succeeds only if it marks the swap as accepted, and hands
  over each of its shifts once. The giver's place goes to the taker, and its credit to the taker's
  institute.
- **Corrected crews.** No route saves a correction unless its crew has passed a check: at no moment
  does it have a trainee alone, more people than places, or one member twice. That check refuses
  nothing else.
- **Companions.** Given who is still a member and qualified, the check on the rest of a shift finds
  every moment at which a trainee has none of them in a qualified stint, and objects to nothing else.
  A level can only be changed inside the function that's meant to make that check. But it isn't proved
  that the check is made on the right shifts, or that each removal and correction makes it.
- **Corrected credit.** Each stint gets the credit described above, which is never negative. Together they
  get no more than the shift's credit times its places, and exactly that if every place is always filled.
- **New times.** The shift that's passed on to be saved has the times that were sent, and nothing
  else changed. New times span 192 hours at most. The checks for a started shift, before and after
  it's written, and for each holder's overlaps are never skipped, but it isn't proved that they give
  the right answer.
- **Quotas.** They add up to the period's credit, and each is less than a hundredth from its exact
  share. The spare hundredths go to the largest remainders, with ties settled in order. No quota is
  negative, no authors means no quota, and more authors never means a smaller one.

Reading and storing aren't proved. The proofs take it on trust that each rule is given the right
members, levels, places and totals, and that its answer is stored unchanged. The database checks much
of that, and the rest is only tested.

### Checked by the database
These are checked at each commit, whichever route or program writes. src/database_rules.stet has them.
- At no moment is a trainee alone, a shift overfull, or anyone on two stints, whether booked or
  corrected. Until its shift starts, a booking has its member's level for that job.
- No correction, removal or change of level leaves a trainee without a companion for the rest of a
  shift that's under way. One transaction that both removes and disqualifies someone would get past
  this, but no route does both.
- A correction is of a shift that has started, in an open period. Its stints lie within the shift, and
  have the credit described above. Neither it nor the crew that it replaced is ever changed or deleted.
- A swap begins as pending, and keeps its terms. While it's pending, each giver has their booking.
  The commit that accepts it leaves each taker holding that place, and its giver not. Once it has
  been answered or has lapsed, it isn't changed. It's never deleted, even if its shifts are.
- A period opens with the credit of its upcoming shifts, and a quota for each institute that has
  authors on its roster. The quotas add up to that credit, and each is less than a hundredth from
  its exact share. None is added, changed or deleted afterward.
- A booking is in an open period. Until its shift starts, it names its member's institute, and
  someone who has left has none.
- No shift of over 192 hours is added, and no new times span more. No start is moved into the past.
- A shift that's held changes only its times. Once it has started, neither it nor its bookings change.
- A member's token ends when they become a leader, move or leave.
- A token that's recorded as coming from a leader lasts only while they lead its member's institute.

"Upcoming" and "started" go by when the database began work on the request. So one that's under way
as its shift starts can still succeed. New times are checked again just before they're committed.

### Only tested
- Fair requests succeed, and the report's sums are right.
- What's stored is what was asked for, with the right member on the right shift at the right times.
- A request that's under way as a shift starts doesn't count on a companion who has just gone, or take
  away a stand-in who has just come.
- New times agree with any request that's refused because the shift has started.
- A shift starts in its period, whether it's new or has new times.
- A shift that nobody holds keeps its credit when it gets new times.
- A stint has the institute and level that its member had when it started, and doesn't start in the future.
- A correction's `before` is the crew that it replaced, shifts and the report go by the latest `after`,
  and it lapses the right swaps.
- The spare hundredths are stored as they were worked out, with a tie going to the institute that was
  added first.
- Each role can do only what the table of routes says, an ended token is refused at once, and no reply
  has a token's hash.
- The right source is recorded for each token, and a leader's going ends only the tokens that came from them.
- A swap is shown only to its two members and the coordinator, though its id is no secret. A correction's
  reason is shown only to those listed above. Neither is hidden from a leader who issues the member's token.
- Every write refuses a body that it doesn't understand.
- `/healthz` follows the database's loss and return within 10 seconds.

The tests include races, crashes and lost replies. They call every route as every role, compare the
server with plain models, and search for a request that breaks a rule, with 16 of that search's 128
seeds. The scripts in test/ race two real copies of the server, send the largest corrections, and run
the example above.

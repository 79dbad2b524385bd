# Detector Shift Credits

An HTTP service on Postgres where the institutes that share a detector claim and swap its shifts.
Each institute owes a quota of credit in proportion to its authors, and a trainee is never left
alone. [NOTES.md](NOTES.md) has the finer rules.

## Running it
It needs Stet and Postgres 14 or later. This serves http://127.0.0.1:8080, on a development database:

    export COORDINATOR_TOKEN=$(openssl rand -hex 16)
    stet run

`stet release` builds it into out/. That takes its database from `DATABASE_URL` and creates the
tables itself. `HOST` and `PORT` say where it listens, and several copies can share one database.

In another shell with the same token, set up a period, claim a shift and read the report:

    api() { curl -s -H "Authorization: Bearer $1" "127.0.0.1:8080$2" "${@:3}"; echo; }
    C=$COORDINATOR_TOKEN
    api $C /institutes --json '{"name": "CERN"}'
    api $C /members --json '{"name": "Ann", "institute_id": 1, "is_author": true}'
    api $C /jobs --json '{"name": "Shift leader"}'
    api $C /members/1/qualifications/1 -X PUT --json '{"level": "qualified"}'
    api $C /periods --json '{"name": "Run 9", "starts_at": "2040-01-01T00:00:00Z", "ends_at": "2040-07-01T00:00:00Z"}'
    api $C /shifts --json '{"period_id": 1, "job_id": 1, "places": 2, "credit": 1.5,
      "starts_at": "2040-01-01T00:00:00Z", "ends_at": "2040-01-01T08:00:00Z"}'
    api $C /periods/1/open -X POST
    ANN=$(api $C /members/1/token -X POST | jq -r .token)
    api $ANN /shifts/1/crew -X POST
    api $ANN /periods/1/report

The report has a line for each institute:

    {"institute_id":1,"name":"CERN","authors":1,"quota":3.00,"earned":0.00,"booked":1.50,"outstanding":1.50}

## Credit and quotas
A shift is one job for a span of time. It has 1 to 100 places, and each earns the shift's credit
(0 to 10,000, in hundredths) for its holder's institute. That's *booked* until the shift ends, and
then *earned*. A new shift may last 192 hours at most, and a longer one gets 400. Longer ones that
were stored before there was a limit work like any other.

Opening a period divides its credit among the institutes by how many of their members are authors.
Each share is rounded down to a hundredth, and the spare hundredths go to the largest remainders,
or in a tie to the institute that was added first.

## Changing a shift's times
Until a shift starts, the coordinator can give it new times, even if it's held:

    api $C /shifts/1/times -X PUT --json '{"starts_at": "2040-01-01T02:00:00Z", "ends_at": "2040-01-01T10:00:00Z"}'

The reply is the shift and its crew. It keeps its crew, credit and swaps, and no quota changes. From
then on it's listed, starts and is earned by the new times. Sending its own times again gets 200.
Other times have to end after they start, by 192 hours at most, or they get 400. These get 409:

| Code | When |
|-|-|
| `shift_started` | The shift has started, or its new start isn't in the future |
| `outside_period` | Its new start isn't in its period |
| `overlap` | One of its holders has another stint during the new times |

New times that are under way as the shift starts either get `shift_started`, or take effect before any
other request is refused for that start. Once a request has been refused for it, the times are final.

Each request changes one shift. So to postpone several in a row that share a holder, begin with the last.

## Correcting a shift
Once a shift has started, the coordinator can replace its whole crew with who really worked it:

    api $C /shifts/1/corrections --json '{"reason": "Ann fell ill", "crew": [
      {"member_id": 1, "ends_at": "2040-01-01T05:00:00Z"},
      {"member_id": 2, "starts_at": "2040-01-01T05:00:00Z"}]}'

A crew is a list of *stints*. A stint's times default to the shift's, and it has to lie within the
shift and end after it starts. A member may have several, and those that touch aren't merged. Every
shift's `crew` lists its stints by member id and then time, each with `shift_id`, `member_id`,
`institute_id`, `level`, `starts_at`, `ends_at` and `credit`. An uncorrected place is one whole stint.

A place's credit accrues evenly. A stint gets what has accrued at its end less what had at its start,
each rounded down to a hundredth, so above Ann gets 0.56 and her stand-in 0.94. That's booked until
the shift ends, and quotas don't change. Claims and swaps overlap by stints, so Ann is free from 05:00.

A correction has an `id`, `shift_id`, `reason` and `made_at`, and the crews `before` and `after`.
Anyone signed in can list them, oldest first. **The `reason` is shown only to the coordinator, the
members in either crew, and the serving leaders of an institute that either crew names.** Everyone else
gets `null` for it, however long ago the correction was made. When you upgrade from a build that
showed it to everyone, stop its copies first. They won't start on the upgraded database.

These get 409:

| Code | When |
|-|-|
| `not_started` | The shift or a stint starts in the future. A stint may end there |
| `period_not_open` | The shift's period was never opened |
| `member_left`, `not_trained` | When a stint started, its member had no institute, or no level for the job |
| `shift_full` | At some moment there are more people than places |
| `trainee_alone` | At some moment a trainee has nobody qualified beside them, or from now on no companion (below) |
| `overlap` | A member would have two stints at once, on this shift or any other |
| `unchanged` | The crew is already just that |

A stint has the institute and level that its member had when it started, whatever has happened since.
**The service only knows that from the upgrade that added corrections onward.** A stint that starts
before then goes by its member's original booking on that shift, or else by how they stood at the
upgrade. So a stand-in who moved between the shift and the upgrade earns for their new institute, and
one who had left by the upgrade gets `member_left`. When you upgrade, stop the older copies of the
server first, since they ignore corrections. They won't start on the upgraded database.

## A trainee's companion during a shift
For the part of a shift that's still to come, someone is a companion only if their stint is
`qualified`, they're still a member, and they're still qualified for the job. A trainee is whoever the
crew lists as one. A removal or a change of level that takes away a trainee's last companion for any
of that part gets 409 `trainee_alone`, and so does a correction that leaves a trainee without one
there. So first correct the shift, to bring in a stand-in or end the trainee's stint.

Time that has passed goes by each stint's start. Once a shift has started, its crew and credit change
only by a correction, so someone who goes during it stays on its crew.

## Routes
Send a token as `Authorization: Bearer …`. The coordinator's is the setting above, and the
coordinator isn't a member. "Leader" means the leader of that member's institute, or the coordinator.

| Route | Who | Body or query |
|-|-|-|
| `GET /institutes`, `/jobs`, `/periods`, `/periods/:id` | Anyone signed in | |
| `POST /institutes`, `/jobs` | Coordinator | `name` |
| `GET /me` | A member | |
| `GET /members`, `/members/:id` | Anyone signed in | `?institute_id=` |
| `POST /members` | Leader | `name`, `institute_id`, `is_author` |
| `PATCH /members/:id` | Leader | `name` or `is_author` |
| `DELETE /members/:id` | Leader | |
| `POST /members/:id/token` | That member, or leader | It ends the last token, and shows the new one once |
| `PUT /members/:id/role` | Coordinator | `role`: `member` or `leader`. A new leader's token ends, so issue them another |
| `PUT /members/:id/institute` | Coordinator | `institute_id` |
| `GET /members/:id/qualifications` | Anyone signed in | |
| `PUT`, `DELETE /members/:id/qualifications/:job_id` | Coordinator | `level`: `trainee` or `qualified` |
| `POST /periods` | Coordinator | `name`, `starts_at`, `ends_at` |
| `POST /periods/:id/open` | Coordinator | |
| `DELETE /periods/:id` | Coordinator, until it opens | It deletes all of the period's shifts too, even those that have started |
| `GET /periods/:id/report` | Anyone signed in | |
| `GET /shifts`, `/shifts/:id` | Anyone signed in | `?period_id=`, `job_id`, `member_id` |
| `POST /shifts` | Coordinator | `period_id`, `job_id`, `starts_at`, `ends_at`, `places`, `credit` |
| `PUT /shifts/:id/credit` | Coordinator | `credit` |
| `PUT /shifts/:id/times` | Coordinator | `starts_at`, `ends_at` |
| `DELETE /shifts/:id` | Coordinator | |
| `POST /shifts/:id/crew` | A member, to claim a place | |
| `DELETE /shifts/:id/crew/:member_id` | That member, or leader, to cancel it | |
| `POST /shifts/:id/corrections` | Coordinator | `reason` of 1 to 500 characters, `crew` of 0 to 200 stints |
| `GET /corrections` | Anyone signed in | `?shift_id=`, `period_id`, and `institute_id` for one in either crew |
| `POST /swaps` | A member | `recipient_id`, `offered_shift_id`, and for an exchange `wanted_shift_id` |
| `GET /swaps`, `/swaps/:id` | Its two members, or coordinator | `?status=` `pending`, `accepted`, `declined`, `withdrawn` or `lapsed` |
| `POST /swaps/:id/accept`, `/decline` | Its recipient | |
| `POST /swaps/:id/withdraw` | Its proposer | |
| `GET /healthz` | Anyone, with no token | It gets 503 unless this copy's database answers within 2 s |

- A list is `{"items": […], "next": …}`, with up to 200 items. Pass `next` as `?after=` for more.
  Shifts are listed by their start, so paging through them can miss or repeat one whose times change
  meanwhile.
- A write that takes no body gets 400, and changes nothing, if it's sent anything but an empty one or `{}`.
- A refusal by a rule is a 409, with a `code` such as `trainee_alone`, `shift_full` or `overlap`.
- Repeating a swap's answer returns the swap, and changes nothing. To retry another write safely,
  send an `Idempotency-Key` header. Issuing a token ignores that.

## When a leader goes
A token comes from the coordinator, or from the leader who issued it for another member. One that a
member gets for themselves comes from whoever their last one came from. When a leader is demoted,
moved or removed, every token that came from them ends at once. Other tokens keep working, and so
does a demoted leader's own.

Members whose tokens have ended get 401. Have a serving leader or the coordinator issue each of them
a new one, by `POST /members/:id/token`.

**Tokens that were issued before the service recorded their source count as the coordinator's,** and
so do those that members replace them with. They don't end when a leader goes, even if that leader
knows them. So if someone who led an institute before that upgrade goes, or has already gone, issue
new tokens to all of its members. When you upgrade, stop the older copies of the server first, since
they don't record a source. They won't start on the upgraded database.

## How sure we are
**Proved,** for every input:
- **Crews.** No claim, cancellation, swap or change of level leaves a trainee with nobody qualified,
  or a shift with more people than places. The other holders stay as they were. The rules for a crew
  refuse nothing else, except taking a shift that you already hold, or giving up one that you don't.
- **Bookings.** No route changes a booking without passing those rules. Each place that changes is
  saved, and no other.
- **Swaps.** Proposing, declining or withdrawing a swap moves nothing. Only its recipient's acceptance
  does, and only while it's pending. That succeeds only if it marks the swap as accepted, and hands
  over each of its shifts once. The giver's place goes to the taker, and its credit to the taker's
  institute.
- **Corrected crews.** No route saves a correction unless its crew has passed a check: at no moment
  does it have a trainee alone, more people than places, or one member twice. That check refuses
  nothing else.
- **Companions.** Given who is still a member and qualified, the check on the rest of a shift finds
  every moment at which a trainee has none of them in a qualified stint, and objects to nothing else.
  It isn't proved that each route makes that check.
- **Corrected credit.** Each stint gets the credit described above, which is never negative. Together they
  get no more than the shift's credit times its places, and exactly that if every place is always filled.
- **New times.** The shift that's passed on to be saved has the times that were sent, and nothing
  else changed. New times span 192 hours at most. The checks for a started shift, before and after
  it's written, and for each holder's overlaps are never skipped, but it isn't proved that they give
  the right answer.
- **Quotas.** They add up to the period's credit, and each is less than a hundredth from its exact
  share. The spare hundredths go to the largest remainders, with ties settled in order. No quota is
  negative, no authors means no quota, and more authors never means a smaller one.

**Reading and storing aren't proved.** The proofs take it on trust that each rule is given the right
members, levels, places and totals, and that its answer is stored unchanged. The database checks much
of that, and the rest is only tested.

**Checked by the database at each commit,** whichever route or program writes:
- At no moment is a trainee alone, a shift overfull, or anyone on two stints, whether booked or
  corrected. Until its shift starts, a booking has its member's level for that job.
- No correction, removal or change of level leaves a trainee without a companion for the rest of a
  shift that's under way. One transaction that both removes and disqualifies someone would get past
  this, but no route does both.
- A correction is of a shift that has started, in an open period. Its stints lie within the shift, and
  have the credit described above. Neither it nor the crew that it replaced is ever changed or deleted.
- A swap begins as pending, and keeps its terms. While it's pending, each giver has their booking.
  The commit that accepts it leaves each taker holding that place, and its giver not. Once it has
  been answered or has lapsed, it isn't changed. It's never deleted, even if its shifts are.
- A period opens with the credit of its upcoming shifts, and a quota for each institute that has
  authors on its roster. The quotas add up to that credit, and each is less than a hundredth from
  its exact share. None is added, changed or deleted afterward.
- A booking is in an open period. Until its shift starts, it names its member's institute, and
  someone who has left has none.
- No shift of over 192 hours is added, and no new times span more. No start is moved into the past.
- A shift that's held changes only its times. Once it has started, neither it nor its bookings change.
- A member's token ends when they become a leader, move or leave.
- A token that's recorded as coming from a leader lasts only while they lead its member's institute.

"Upcoming" and "started" go by when the database began work on the request. So one that's under way
as its shift starts can still succeed. New times are checked again just before they're committed.

**Only tested:**
- That fair requests succeed, and that the report's sums are right.
- That what's stored is what was asked for: the right member on the right shift, at the right times.
- That a request which is under way as a shift starts doesn't count on a companion who has just gone,
  or take away a stand-in who has just come.
- That new times agree with any request that's refused because the shift has started. A read doesn't
  wait for them, so for as long as their commit takes, it can show the old times.
- That a shift starts in its period, whether it's new or has new times.
- That a shift which nobody holds keeps its credit when it gets new times.
- That a stint has the institute and level that its member had when it started, and doesn't start in
  the future.
- That a correction's `before` is the crew that it replaced, that shifts and the report go by the
  latest `after`, and that it lapses the right swaps.
- That `/healthz` follows the database's loss and return within 10 seconds.
- That every write refuses a body that it doesn't understand.
- Who may do what, that an ended token is refused at once, and that no reply has a token's hash.
- That the right source is recorded for each token, and that a leader's going ends no other tokens
  than those above.
- That a swap is shown only to its two members and the coordinator. But a leader can see a member's
  swaps by issuing their token, and a swap's id is no secret (NOTES.md).
- That a correction's reason is shown only to those listed above. But a leader can read what one of
  their members can, by issuing that member's token.
- That the spare hundredths are stored as they were worked out, with a tie going to the institute
  that was added first.

The tests include races, crashes and lost replies, every route as every role, comparisons with
plain models, a search for a request that breaks a rule (16 of its 128 seeds), test/rush.py,
which runs two real copies of the server, and test/largest_corrections.py.

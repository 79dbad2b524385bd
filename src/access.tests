// These tests find each route by themselves, including any that are added later.
import server/access_test { Customer }
import server/request_search
import server/scenarios { TestClient }
import server/test_db
import ./scenes {
  add_institute, add_job, add_leader, add_member, add_period, add_shift, answer_swap, claim_shift,
  coordinator, correct_to, go_to_hour, new_correction, new_shift, next_hour, offer, open_period,
  qualify, remove, retime, with_server, works,
}

with scenarios

// An institute whose members hold shifts, and have swaps pending.
fn set_up_institute(name: Str) -> Customer {
  (institute, job, period) = (add_institute(name), add_job(name), add_period(name, from: -24))
  leader = add_leader("{name} leader", institute)
  (member, trainee) =
    (add_member("{name} member", institute), add_member("{name} trainee", institute))
  leaver = add_leader("{name} leaver", institute)
  _ = add_leader("{name} deputy", institute)
  for qualified in [leader, member] { _ = qualify(qualified, job, :qualified) }
  _ = qualify(trainee, job, :trainee)

  shifts = [0, 8, 16, 24].map(hour => add_shift(period, job, hour))
  draft = add_period("{name} draft")
  spare = add_shift(draft, job, 0)
  _ = coordinator().put("/shifts/{spare}/credit", `{"credit":2}`)
  _ = coordinator().delete("/shifts/{add_shift(draft, job, 8)}")
  _ = coordinator().delete("/periods/{add_period("{name} mistake")}")
  _ = open_period(period)
  for i in 0..3 { _ = claim_shift(member, shifts[i]) }
  _ = claim_shift(trainee, shifts[0])
  _ = answer_swap(leader, offer(member, leader, shifts[2]), "accept")
  _ = answer_swap(member, offer(member, leader, shifts[0]), "withdraw")
  _ = answer_swap(leader, offer(member, leader, shifts[0]), "decline")
  _ = offer(member, leader, shifts[0])
  _ = offer(leader, member, shifts[2], shifts[1])
  expect retime(shifts[0], 1h, 8h).status() == 200

  hour = next_hour()
  started = coordinator().post("/shifts", new_shift(period, job, hour, hours: 1)).int_at("id")
  go_to_hour(hour)
  for crew in [[works(member), works(trainee)], [works(leader), works(trainee)]] {
    expect correct_to(started, crew).status() == 201
  }

  // This also ends the leader's time as the trainee's only companion.
  illness = new_correction([works(leader)], reason: "The {name} trainee fell ill")
  expect coordinator().post("/shifts/{started}/corrections", illness).status() == 201

  _ = remove(leaver)
  _ = qualify(member, add_job("{name} second job"), :trainee)
  _ = add_institute("{name} partner")
  for list in [
    "/corrections",
    "/institutes",
    "/jobs",
    "/members",
    "/members/{member.id}/qualifications",
    "/periods",
  ] {
    _ = member.client.get("{list}?after={member.client.get("{list}?limit=1").text_at("next")}")
  }

  people: List<TestClient> = [leader.client, member.client, trainee.client]
  Customer {
    people,
    staff: [coordinator()],
    staff_only: [
      "POST /institutes",
      "POST /jobs",
      "POST DELETE /periods/*",
      "POST /shifts",
      "DELETE /shifts/:id",
      "PUT /shifts/:id/credit",
      "PUT /shifts/:id/times",
      "POST /shifts/:id/corrections",
      "PUT /members/:id/role",
      "PUT /members/:id/institute",
      "PUT DELETE /members/:member_id/qualifications/:job_id",
    ],
    never_changes: [
      // These are the coordinator's, even through a route that `staff_only` doesn't list.
      (people, "select * from institute order by id"),
      (people, "select * from job order by id"),
      (people, "select * from qualification order by 1, 2"),
      (people, "select * from period order by id"),
      (people, "select * from quota order by 1, 2"),
      (people, "select * from shift order by id"),
      (people, "select * from correction order by id"),
      (people, "select * from stint order by correction_id, member_id, starts_at"),
      (people, "select * from level_change order by id"),
      (people, "select id from member where role = 'leader' and id <> {leader.id} order by id"),
      (
        [leader.client],
        "select member::text from member where institute_id <> {institute} order by id",
      ),
      ([leader.client], "select * from booking where institute_id <> {institute} order by 1, 2"),
      ([member.client], "select member::text from member where id <> {member.id} order by id"),
      ([member.client], "select id, name, institute_id, role, is_author from member order by id"),
      ([trainee.client], "select * from booking where member_id <> {trainee.id} order by 1, 2"),
      (
        [trainee.client],
        "select * from swap where {trainee.id} not in (proposer_id, recipient_id) order by id",
      ),
    ],
    never_sees: [
      ([member.client], "select reason from correction where reason like '%fell ill'"),
      (
        people + [coordinator()],
        "select encode(token_hash, 'hex') from member where token_hash is not null",
      ),
      (
        people + [coordinator()],
        "select encode(token_hash, 'base64') from member where token_hash is not null",
      ),
    ],
    refused: [(leaver.client, "/* except /healthz")],
  }
}

// The whole collaboration sees its rosters, shifts, corrections and reports, so only the roles are
// tested on those. Any other route, including a new one, also has to keep one institute's records
// from another.
const shared_routes: List<Text> = [
  "/corrections",
  "/institutes/*",
  "/jobs/*",
  "/members/*",
  "/periods/*",
  "/shifts/*",
  "POST /swaps",             // A swap may be proposed to anyone.
  "POST /swaps/:id/accept",  // The test can't set this up twice. swaps.tests has outsiders try it.
]

test "no route lets a role do more than it may" {
  set_time_limit(10m)
  exceptions = shared_routes.map(routes => access_test.Exception.shared(routes))
  access_test.run(with_server, set_up_institute, exceptions, read_rows: test_db.rows)
}

// All 128 seeds take over 20 minutes on four cores, which is too long for the gate. To run them
// after a large change, remove the `where`.
type Seed = request_search.Seed where it < 16

test "no sequence of requests breaks a rule of the database, or gets a 500" (seed: Seed) {
  set_time_limit(10m)
  request_search.run(with_server, seed, name => {
    Customer { people: [coordinator()] + set_up_institute(name).people }
  })
}

// Helpers for the tests that run the real server beside an empty database, on a simulated network
// and clock. The clock starts on 2027-03-01, just after 09:00 UTC.
import json { Json }
import sql
import time
import server/db { Db, Schema }
import server/scenarios {
  Reply, TestClient, anonymous, as_user, becomes_true, checkpoint, move_clock, start,
}
import server/test_db
import ./access { Role }
import ./credits { Credit }
import ./crews { Level }
import ./database
import ./main

const coordinator_token: Str = "the-coordinator's-token-for-tests"

pub fn with_server(scene: fn()) {
  test_db.run(
    main.main,
    database.Migrations.steps,
    settings: ["COORDINATOR_TOKEN={coordinator_token}"],
    scene,
  )
}

// The database has `old_rows`, from a build that had only `old_steps`. At that hour the old build
// makes its `changes`, and is then replaced by this one.
pub fn with_upgrade(
  old_steps: [db.Step],
  old_rows: [Sql],
  hour: Int = -12,
  changes: [Sql] = [],
  scene: fn(),
) {
  test_db.run(
    main.main,
    old_steps,
    autostart: false,
    settings: ["COORDINATOR_TOKEN={coordinator_token}"],
    inserts: old_rows,
    () => {
      go_to_hour(hour)
      with db.Pool = db.new_pool(), Db = test_db.of_scene() {
        for change in changes { _ = db.execute(db.unchecked(change)) }
      }

      start([])
      expect becomes_true(1m, () => anonymous().get("/healthz").end is :status(200))
      scene()
    },
  )
}

pub fn with_token(name: Str, token: Str) -> TestClient {
  as_user(name).with_header("authorization", "Bearer {token}")
}

pub fn coordinator() -> TestClient { with_token("coordinator", coordinator_token) }

// The code of a 409.
pub fn refusal(reply: Reply) -> Text {
  expect reply.status() == 409
  reply.text_at("code")
}

// A refusal's status and message, and its code if it's a 409.
pub fn in_full(reply: Reply) -> Text {
  code = if reply.status() == 409 { " {reply.text_at("code")}" } else { "" }
  "{reply.status()}{code}: {reply.text_at("error")}"
}

// The ids on the first page of a list.
pub fn listed(client: TestClient, path: Str) -> List<Int> {
  page = client.get(path)
  List.filled_by(page.int_at("items.size"), i => page.int_at("items.{i}.id"))
}

pub fn named(name: Str) -> Text { json.object().put("name", name).finish() }

pub fn add_institute(name: Str) -> Int {
  coordinator().post("/institutes", named(name)).int_at("id")
}

// A member, and a client who is signed in as them.
pub data Colleague { id: Int, client: TestClient }

pub fn new_member(name: Str, institute_id: Int, is_author: Bool = true) -> Text {
  json.object()
    .put("name", name)
    .put("institute_id", institute_id)
    .put("is_author", is_author)
    .finish()
}

pub fn sign_in_as(name: Str, id: Int) -> Colleague {
  token = coordinator().post("/members/{id}/token", "").text_at("token")
  Colleague { id, client: with_token(name, token) }
}

// Returns the member, signed in with a new token that `issuer` asked for.
pub fn issue_token(issuer: TestClient, member: Colleague) -> Colleague {
  token = issuer.post("/members/{member.id}/token", "").text_at("token")
  Colleague { id: member.id, client: with_token("member {member.id}", token) }
}

pub fn set_role(member: Colleague, role: Role) -> Reply {
  coordinator().put("/members/{member.id}/role", json.object().put("role", role).finish())
}

// The coordinator does it, unless someone else is named.
pub fn remove(member: Colleague, by: Colleague? = none) -> Reply {
  client = if by is some(remover) { remover.client } else { coordinator() }
  client.delete("/members/{member.id}")
}

pub fn add_member(name: Str, institute_id: Int, is_author: Bool = true) -> Colleague {
  added = coordinator().post("/members", new_member(name, institute_id, is_author))
  sign_in_as(name, added.int_at("id"))
}

pub fn add_leader(name: Str, institute_id: Int) -> Colleague {
  leader = add_member(name, institute_id)
  expect set_role(leader, :leader).status() == 200
  sign_in_as(name, leader.id)
}

pub fn add_job(name: Str) -> Int { coordinator().post("/jobs", named(name)).int_at("id") }

pub fn qualify(member: Colleague, job_id: Int, level: Level) -> Reply {
  body = json.object().put("level", level).finish()
  coordinator().put("/members/{member.id}/qualifications/{job_id}", body)
}

// Tests count hours from the first midnight of the scene.
pub fn at_hour(hour: Int) -> Moment {
  midnight = time.parse("2027-03-02T00:00:00Z") else panic("that's a time")
  midnight + 1h * hour
}

pub fn go_to_hour(hour: Int) { move_clock(at_hour(hour) - Moment.from_ms(checkpoint().at)) }

pub fn next_hour() -> Int { (checkpoint().at - at_hour(0).ms()).floor_div(1h.ms()) + 1 }

// Adds a draft that ends 30 days after hour 0.
pub fn add_period(name: Str, from: Int = 0) -> Int {
  body =
    json.object().put("name", name).put("starts_at", at_hour(from)).put("ends_at", at_hour(30 * 24))
  coordinator().post("/periods", body.finish()).int_at("id")
}

pub fn new_shift(
  period_id: Int,
  job_id: Int,
  hour: Int,
  hours: Int = 8,
  places: Int = 2,
  credit: Credit = 1,
) -> Text {
  json.object()
    .put("period_id", period_id)
    .put("job_id", job_id)
    .put("starts_at", at_hour(hour))
    .put("ends_at", at_hour(hour + hours))
    .put("places", places)
    .put("credit", credit)
    .finish()
}

pub fn add_shift(
  period_id: Int,
  job_id: Int,
  hour: Int,
  places: Int = 2,
  credit: Credit = 1,
) -> Int {
  coordinator()
    .post("/shifts", new_shift(period_id, job_id, hour, places: places, credit: credit))
    .int_at("id")
}

// The times are counted from hour 0.
pub fn new_times(from: Duration, to: Duration) -> Text {
  json.object().put("starts_at", at_hour(0) + from).put("ends_at", at_hour(0) + to).finish()
}

pub fn retime(shift_id: Int, from: Duration, to: Duration) -> Reply {
  coordinator().put("/shifts/{shift_id}/times", new_times(from, to))
}

pub fn open_period(id: Int) -> Reply { coordinator().post("/periods/{id}/open", "") }

// Sends a statement straight to the database, as a faulty route or another program might, and
// returns whether the named rule stopped it.
pub fn database_refuses(statement: Sql, rule: Str) -> Bool {
  with db.Pool = db.new_pool(), Db = test_db.of_scene() {
    _ = db.execute(db.unchecked(statement)) catch e { return "{e}".contains(rule) }
    false
  }
}

// ## The scene
// It's an open period with two shifts of two places each, worth 6 credits in all. Ids are given out
// in the order of these fields, so the night is shift 1, CERN is institute 1, and Bo is member 4.

pub data Spring {
  period: Int,
  job: Int,
  night: Int,      // Hours 0 to 8, for 1 credit.
  day: Int,        // Hours 8 to 16, for 2 credits.
  cern: Int,       // It has three authors, and so owes 4.5.
  desy: Int,       // It has one, and owes 1.5.
  ann: Colleague,  // Qualified, at CERN.
  tim: Colleague,  // A trainee at CERN.
  lee: Colleague,  // CERN's leader, who isn't trained.
  bo: Colleague,   // Qualified, at DESY.
  cy: Colleague,   // Qualified, at DESY, and not an author.
}

// The period begins at `first_hour`.
pub fn with_spring(first_hour: Int = -24, scene: fn(Spring)) {
  with_server(() => scene(set_up_spring(first_hour)))
}

pub fn with_ann_on_night(scene: fn(Spring)) {
  with_spring(s => {
    expect claim_shift(s.ann, s.night).status() == 201
    scene(s)
  })
}

// Ann and Tim hold the night, which has a third place. So CERN owes 5.25, and DESY 1.75.
pub fn with_trainee_on_night(scene: fn(Spring)) {
  with_server(() => {
    s = set_up_spring(night_places: 3)
    for member in [s.ann, s.tim] { expect claim_shift(member, s.night).status() == 201 }
    scene(s)
  })
}

pub fn set_up_spring(first_hour: Int = -24, night_places: Int = 2) -> Spring {
  (period, job) = (add_period("Spring", from: first_hour), add_job("Trigger"))
  (cern, desy) = (add_institute("CERN"), add_institute("DESY"))
  spring = Spring {
    period,
    job,
    night: add_shift(period, job, 0, places: night_places, credit: 1),
    day: add_shift(period, job, 8, credit: 2),
    cern,
    desy,
    ann: add_member("ann", cern),
    tim: add_member("tim", cern),
    lee: add_leader("lee", cern),
    bo: add_member("bo", desy),
    cy: add_member("cy", desy, is_author: false),
  }

  for member in [spring.ann, spring.bo, spring.cy] { _ = qualify(member, job, :qualified) }
  _ = qualify(spring.tim, job, :trainee)
  expect open_period(period).status() == 200
  spring
}

// ## Claims, swaps and corrections

pub fn claim_shift(member: Colleague, shift_id: Int) -> Reply {
  member.client.post("/shifts/{shift_id}/crew", "")
}

pub fn cancel(member: Colleague, shift_id: Int) -> Reply {
  member.client.delete("/shifts/{shift_id}/crew/{member.id}")
}

// The ids of those who hold the shift, in order.
pub fn crew_of(shift_id: Int) -> List<Int> {
  shift = coordinator().get("/shifts/{shift_id}")
  List.filled_by(shift.int_at("crew.size"), i => shift.int_at("crew.{i}.member_id"))
}

// A line from the report for each institute: its name, quota, earned credit and booked credit.
pub fn standings(period_id: Int) -> List<Text> {
  report = coordinator().get("/periods/{period_id}/report")
  List.filled_by(report.int_at("institutes.size"), i => {
    amounts = ["quota", "earned", "booked"].map(field => report.json_at("institutes.{i}.{field}"))
    "{report.text_at("institutes.{i}.name")} {amounts.join(" ")}"
  })
}

pub fn move_member(member: Colleague, institute_id: Int) -> Reply {
  coordinator()
    .put("/members/{member.id}/institute", json.object().put("institute_id", institute_id).finish())
}

pub fn unqualify(member: Colleague, job_id: Int) -> Reply {
  coordinator().delete("/members/{member.id}/qualifications/{job_id}")
}

pub fn propose(from: Colleague, to: Colleague, offered: Int, wanted: Int? = none) -> Reply {
  terms = json.object()
    .put("recipient_id", to.id)
    .put("offered_shift_id", offered)
    .put("wanted_shift_id", wanted)
  from.client.post("/swaps", terms.finish())
}

// Returns the id of a new swap.
pub fn offer(from: Colleague, to: Colleague, offered: Int, wanted: Int? = none) -> Int {
  propose(from, to, offered, wanted).int_at("id")
}

pub fn answer_swap(member: Colleague, swap_id: Int, answer: Str) -> Reply {
  member.client.post("/swaps/{swap_id}/{answer}", "")
}

pub data Worked { member_id: Int, starts_at: Moment?, ends_at: Moment? }
pub Worked is Json

// A stint for a correction, with its times counted from hour 0.
pub fn works(member: Colleague, from: Duration? = none, to: Duration? = none) -> Worked {
  Worked {
    member_id: member.id,
    starts_at: from.map(offset => at_hour(0) + offset),
    ends_at: to.map(offset => at_hour(0) + offset),
  }
}

pub fn new_correction(crew: [Worked], reason: Str = "As in the logbook") -> Text {
  json.object().put("reason", reason).put("crew", crew).finish()
}

pub fn correct_to(shift_id: Int, crew: [Worked]) -> Reply {
  coordinator().post("/shifts/{shift_id}/corrections", new_correction(crew))
}

// A line for each stint in that list: its member, level, times of day, credit and institute.
pub fn stints_in(reply: Reply, list: Str) -> List<Text> {
  List.filled_by(reply.int_at("{list}.size"), i => {
    at = "{list}.{i}"
    times = ["starts_at", "ends_at"].map(field => "{reply.text_at("{at}.{field}")[11..16]}")
    who = "{reply.int_at("{at}.member_id")} {reply.text_at("{at}.level")}"
    "{who} {times.join("-")} {reply.json_at("{at}.credit")} for {reply.int_at("{at}.institute_id")}"
  })
}

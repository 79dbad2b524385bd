import json
import sql
import server/scenarios { Reply }
import ./scenes {
  add_institute, add_job, add_leader, add_period, coordinator, correct_to, go_to_hour, new_shift,
  refusal, with_server, add_member, answer_swap, cancel, claim_shift, offer, open_period, qualify,
  standings, with_spring, with_upgraded_server, add_shift, database_refuses, works,
}

with scenarios

test "the coordinator schedules shifts, which are listed in order of time" {
  with_server(() => {
    (spring, summer, job) = (add_period("Spring"), add_period("Summer"), add_job("Trigger"))
    for (period, hour) in [(spring, 32), (summer, 28), (spring, 24)] {
      expect coordinator().post("/shifts", new_shift(period, job, hour)).status() == 201
    }

    first = coordinator().get("/shifts?period_id={spring}&limit=1")
    expect first.text_at("items.0.starts_at") == "2027-03-03T00:00:00.000Z"
    expect coordinator()
        .get("/shifts?period_id={spring}&after={first.text_at("next")}")
        .int_at("items.0.id")
      == 1
    expect coordinator().get("/shifts?job_id={job}").int_at("items.size") == 3
    expect coordinator().get("/shifts?job_id=99").int_at("items.size") == 0
  })
}

test "a shift has to start in its period and in the future, and end after that" {
  with_server(() => {
    (period, job) = (add_period("Spring"), add_job("Trigger"))
    for hour in [-1, 30 * 24] {
      expect refusal(coordinator().post("/shifts", new_shift(period, job, hour)))
        == "outside_period"
    }

    expect coordinator().post("/shifts", new_shift(period, job, 30 * 24 - 1)).status() == 201
    expect coordinator().post("/shifts", new_shift(period, job, 0, hours: 0)).status() == 400
    expect coordinator().post("/shifts", new_shift(period, job, 0, places: 0)).status() == 400
    expect coordinator().post("/shifts", new_shift(period, 99, 0)).status() == 404

    go_to_hour(1)
    expect refusal(coordinator().post("/shifts", new_shift(period, job, 0))) == "shift_started"
  })
}

test "only the coordinator sets a shift's credit or deletes it, and only until it starts" {
  with_server(() => {
    (period, job) = (add_period("Spring"), add_job("Trigger"))
    lee = add_leader("lee", add_institute("CERN"))
    for hour in [0, 8] {
      _ = coordinator().post("/shifts", new_shift(period, job, hour))
    }

    expect lee.client.put("/shifts/1/credit", `{"credit":9}`).status() == 403
    expect coordinator().put("/shifts/1/credit", `{"credit":1.5}`).json_at("credit") == "1.50"
    for credit in ["-1", "0.001", "10000.01"] {
      expect coordinator().put("/shifts/1/credit", "\{\"credit\":{credit}}").status() == 400
    }

    go_to_hour(0)
    expect refusal(coordinator().put("/shifts/1/credit", `{"credit":9}`)) == "shift_started"
    expect refusal(coordinator().delete("/shifts/1")) == "shift_started"
    expect coordinator().delete("/shifts/2").status() == 204
    expect coordinator().get("/shifts/2").status() == 404
  })
}

// ## How long a shift may last

fn post_shift_until(ends_at: Str) -> Reply {
  body = json.object()
    .put("period_id", 1)
    .put("job_id", 1)
    .put("starts_at", "2040-01-01T00:00:00Z")
    .put("ends_at", ends_at)
    .put("places", 1)
    .put("credit", 1)
  coordinator().post("/shifts", body.finish())
}

test "a new shift may last 192 hours, and no longer" {
  with_server(() => {
    _ = add_job("Trigger")
    _ = coordinator().post(
      "/periods",
      `{"name":"Run 9","starts_at":"2040-01-01T00:00:00Z","ends_at":"2040-02-01T00:00:00Z"}`,
    )
    expect post_shift_until("2040-01-09T00:00:00Z").status() == 201
    for ends_at in [
      "2040-01-09T00:00:01Z",
      "2040-01-09T00:00:00.000001Z",
      "2040-01-09T00:00:00-01:00",
      "2400-01-01T08:00:00Z",
      "9999-12-31T23:59:59Z",
    ] {
      reply = post_shift_until(ends_at)
      expect reply.status() == 400 and reply.contains("192 hours")
    }

    expect coordinator().get("/shifts?period_id=1").int_at("items.size") == 1
  })
}

test "the database refuses a new shift of over 192 hours" {
  with_server(() => {
    _ = add_shift(add_period("Spring"), add_job("Trigger"), 0)
    expect database_refuses(
      "insert into shift values (2, 1, 1, '2027-03-02Z', '2027-03-10 00:00:00.000001Z', 1, 1)",
      "new_shift_is_short_enough",
    )
  })
}

test "a longer shift that was already stored can be repriced, claimed, swapped and deleted" {
  old_rows: List<Sql> = [
    "insert into job (name) values ('Trigger')",
    "insert into period (name, starts_at, ends_at) values ('Run 9', '2040-01-01Z', '2040-02-01Z')",
    """
      insert into shift (period_id, job_id, starts_at, ends_at, places, credit)
      values (1, 1, '2040-01-01Z', '2400-01-01Z', 1, 1)
      """,
  ]
  with_upgraded_server(old_rows, () => {
    cern = add_institute("CERN")
    (ann, bo) = (add_member("ann", cern), add_member("bo", cern))
    for member in [ann, bo] { _ = qualify(member, 1, :qualified) }

    expect coordinator().put("/shifts/1/credit", `{"credit":2}`).status() == 200
    expect open_period(1).status() == 200
    expect claim_shift(ann, 1).status() == 201
    expect answer_swap(bo, offer(ann, bo, 1), "accept").status() == 200
    expect standings(1) == ["CERN 2.00 0.00 2.00"]
    expect bo.client.get("/shifts").text_at("items.0.ends_at") == "2400-01-01T00:00:00.000Z"
    expect cancel(bo, 1).status() == 204
    expect coordinator().delete("/shifts/1").status() == 204
  })
}

// ## What the database refuses of new times

test "the database lets a held shift's times change, within the rules, and nothing else of it" {
  with_spring(s => {
    _ = (add_period("Summer"), add_job("Magnet"))
    _ = qualify(s.ann, 2, :qualified)
    for shift in [s.day, add_shift(s.period, s.job, 24)] { _ = claim_shift(s.ann, shift) }
    go_to_hour(1)
    expect correct_to(s.night, [works(s.ann)]).status() == 201

    refused: List<(Sql, Text)> = [
      ("period_id = 2", "held_shift_keeps_all_but_times"),
      ("job_id = 2", "held_shift_keeps_all_but_times"),
      ("places = 3", "held_shift_keeps_all_but_times"),
      ("credit = 2, ends_at = '2027-03-03 16:00Z'", "held_shift_keeps_all_but_times"),
      ("starts_at = '2027-03-01 22:00Z', ends_at = '2027-03-01 23:00Z'", "new_start_is_in_future"),
      ("ends_at = '2027-03-11 00:00:00.000001Z'", "new_times_are_short_enough"),
      ("starts_at = '2027-03-02 15:59Z'", "new_times_overlap_no_stint"),
      (
        "starts_at = '2027-03-02 07:59Z', ends_at = '2027-03-02 08:00Z'",
        "new_times_overlap_no_stint",
      ),
    ]
    for (change, rule) in refused {
      expect database_refuses("update shift set {change} where id = 3", rule)
    }

    expect not database_refuses("update shift set starts_at = '2027-03-02 16:00Z' where id = 3", "")
  })
}

import server/scenarios
import ./scenes {
  add_institute, add_job, add_leader, add_period, coordinator, go_to_hour, new_shift, refusal,
  with_server,
}

with scenarios

test "the coordinator schedules shifts, which are listed in order of time" {
  with_server(() => {
    (spring, summer, job) = (add_period("Spring"), add_period("Summer"), add_job("Trigger"))
    for (period, hour) in [(spring, 32), (summer, 28), (spring, 24)] {
      expect coordinator().post("/shifts", new_shift(period, job, hour)).status() == 201
    }

    first = coordinator().get("/shifts?period_id={spring}&limit=1")
    expect first.text_at("items.0.starts_at") == "2027-03-03T00:00:00.000Z"
    expect coordinator()
        .get("/shifts?period_id={spring}&after={first.text_at("next")}")
        .int_at("items.0.id")
      == 1
    expect coordinator().get("/shifts?job_id={job}").int_at("items.size") == 3
    expect coordinator().get("/shifts?job_id=99").int_at("items.size") == 0
  })
}

test "a shift has to start in its period and in the future, and end after that" {
  with_server(() => {
    (period, job) = (add_period("Spring"), add_job("Trigger"))
    for hour in [-1, 30 * 24] {
      expect refusal(coordinator().post("/shifts", new_shift(period, job, hour)))
        == "outside_period"
    }

    expect coordinator().post("/shifts", new_shift(period, job, 30 * 24 - 1)).status() == 201
    expect coordinator().post("/shifts", new_shift(period, job, 0, hours: 0)).status() == 400
    expect coordinator().post("/shifts", new_shift(period, job, 0, places: 0)).status() == 400
    expect coordinator().post("/shifts", new_shift(period, 99, 0)).status() == 404

    go_to_hour(1)
    expect refusal(coordinator().post("/shifts", new_shift(period, job, 0))) == "shift_started"
  })
}

test "only the coordinator sets a shift's credit or deletes it, and only until it starts" {
  with_server(() => {
    (period, job) = (add_period("Spring"), add_job("Trigger"))
    lee = add_leader("lee", add_institute("CERN"))
    for hour in [0, 8] {
      _ = coordinator().post("/shifts", new_shift(period, job, hour))
    }

    expect lee.client.put("/shifts/1/credit", `{"credit":9}`).status() == 403
    expect coordinator().put("/shifts/1/credit", `{"credit":1.5}`).json_at("credit") == "1.50"
    for credit in ["-1", "0.001", "10000.01"] {
      expect coordinator().put("/shifts/1/credit", "\{\"credit\":{credit}}").status() == 400
    }

    go_to_hour(0)
    expect refusal(coordinator().put("/shifts/1/credit", `{"credit":9}`)) == "shift_started"
    expect refusal(coordinator().delete("/shifts/1")) == "shift_started"
    expect coordinator().delete("/shifts/2").status() == 204
    expect coordinator().get("/shifts/2").status() == 404
  })
}

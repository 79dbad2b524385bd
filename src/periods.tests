import server/scenarios
import ./scenes { Spring, add_job, add_period, coordinator, go_to_hour, new_shift, with_server }

with scenarios

test "a draft is deleted along with its shifts" {
  with_server(() => {
    period = add_period("Spring")
    _ = coordinator().post("/shifts", new_shift(period, add_job("Trigger"), 0))
    expect coordinator().get("/periods/{period}").json_at("opened_at") == "null"

    expect coordinator().delete("/periods/{period}").status() == 204
    expect coordinator().get("/periods").int_at("items.size") == 0
    expect coordinator().get("/shifts").int_at("items.size") == 0
  })
}

test "a draft can be deleted even if one of its shifts has started" {
  with_server(() => {
    period = add_period("Spring")
    _ = coordinator().post("/shifts", new_shift(period, add_job("Trigger"), 0))
    go_to_hour(1)
    expect coordinator().delete("/periods/{period}").status() == 204
  })
}

fn post_period(starts_at: Str, ends_at: Str) -> scenarios.Reply {
  body = json.object().put("name", ends_at).put("starts_at", starts_at).put("ends_at", ends_at)
  coordinator().post("/periods", body.finish())
}

test "a period has to end after it starts, and may be far away" {
  with_server(() => {
    expect post_period("2027-04-01T00:00:00Z", "2027-04-01T01:00:00+01:00").status() == 400
    expect post_period("2027-04-01T00:00:00Z", "2027-04-01T00:00:00.0000001Z").status() == 400
    expect post_period("0000-01-01T00:00:00Z", "9999-12-31T23:59:59Z").status() == 201
    expect coordinator().get("/periods").text_at("items.0.ends_at") == "9999-12-31T23:59:59.000Z"
  })
}

import server/scenarios
import ./scenes { add_institute, add_job, add_leader, coordinator, named, refusal, with_server }

with scenarios

test "the coordinator adds jobs, each under a name of its own" {
  with_server(() => {
    lee = add_leader("lee", add_institute("CERN"))
    _ = add_job("Shift leader")
    expect refusal(coordinator().post("/jobs", named("Shift leader"))) == "name_taken"
    expect lee.client.get("/jobs").text_at("items.0.name") == "Shift leader"
  })
}

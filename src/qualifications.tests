import server/scenarios
import ./scenes {
  add_institute, add_job, add_leader, coordinator, named, qualify, refusal, with_server,
}

with scenarios

test "the coordinator grants, raises and revokes a qualification" {
  with_server(() => {
    (lee, job) = (add_leader("lee", add_institute("CERN")), add_job("Shift leader"))
    path = "/members/{lee.id}/qualifications"
    expect refusal(coordinator().post("/jobs", named("Shift leader"))) == "name_taken"
    expect lee.client.get("/jobs").text_at("items.0.name") == "Shift leader"

    expect qualify(lee, job, :trainee).status() == 200
    expect lee.client.get(path).json_at("items") == `[{"job_id":1,"level":"trainee"}]`
    expect qualify(lee, job, :qualified).status() == 200
    expect lee.client.get(path).json_at("items") == `[{"job_id":1,"level":"qualified"}]`
    expect qualify(lee, 99, :qualified).status() == 404

    expect coordinator().delete("{path}/{job}").status() == 204
    expect coordinator().delete("{path}/{job}").status() == 404
    expect lee.client.get(path).json_at("items") == "[]"
  })
}

test "not even a leader can qualify themselves" {
  with_server(() => {
    (lee, job) = (add_leader("lee", add_institute("CERN")), add_job("Shift leader"))
    reply = lee.client.put("/members/{lee.id}/qualifications/{job}", `{"level":"qualified"}`)
    expect reply.status() == 403
  })
}

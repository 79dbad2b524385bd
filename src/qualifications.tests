import server/scenarios
import ./scenes {
  add_institute, add_job, add_leader, add_shift, cancel, claim_shift, crew_of, database_refuses,
  go_to_hour, qualify, refusal, unqualify, with_server, with_spring,
}

with scenarios

test "the coordinator grants, raises and revokes a qualification" {
  with_server(() => {
    (lee, job) = (add_leader("lee", add_institute("CERN")), add_job("Shift leader"))
    path = "/members/{lee.id}/qualifications"

    expect qualify(lee, job, :trainee).status() == 200
    expect lee.client.get(path).json_at("items") == `[{"job_id":1,"level":"trainee"}]`
    expect qualify(lee, job, :qualified).status() == 200
    expect lee.client.get(path).json_at("items") == `[{"job_id":1,"level":"qualified"}]`
    expect qualify(lee, 99, :qualified).status() == 404

    expect unqualify(lee, job).status() == 204
    expect unqualify(lee, job).status() == 404
    expect lee.client.get(path).json_at("items") == "[]"
  })
}

test "not even a leader can qualify themselves" {
  with_server(() => {
    (lee, job) = (add_leader("lee", add_institute("CERN")), add_job("Shift leader"))
    reply = lee.client.put("/members/{lee.id}/qualifications/{job}", `{"level":"qualified"}`)
    expect reply.status() == 403
  })
}

test "a trainee's only companion keeps their qualification, until the trainee has one too" {
  with_spring(s => {
    for member in [s.ann, s.tim] { _ = claim_shift(member, s.night) }
    expect refusal(qualify(s.ann, s.job, :trainee)) == "trainee_alone"
    expect refusal(unqualify(s.ann, s.job)) == "trainee_alone"

    expect qualify(s.tim, s.job, :qualified).status() == 200
    expect qualify(s.ann, s.job, :trainee).status() == 200
    expect refusal(cancel(s.tim, s.night)) == "trainee_alone"
  })
}

test "revoking a qualification cancels only that job's upcoming shifts" {
  with_spring(s => {
    magnet = add_job("Magnet")
    other = add_shift(s.period, magnet, 16)
    _ = qualify(s.ann, magnet, :qualified)
    for shift in [s.night, s.day, other] { _ = claim_shift(s.ann, shift) }

    go_to_hour(4)
    expect unqualify(s.ann, s.job).status() == 204
    expect crew_of(s.night) == [s.ann.id] and crew_of(s.day) == [] and crew_of(other) == [s.ann.id]
  })
}

test "the database refuses a booking and a qualification that disagree" {
  with_spring(s => {
    _ = claim_shift(s.ann, s.night)
    expect database_refuses(
      "insert into booking values (2, 2, 1, 'qualified')",
      "booking_has_members_level",
    )
    expect database_refuses(
      "update qualification set level = 'trainee'",
      "new_level_reaches_bookings",
    )
    _ = claim_shift(s.tim, s.night)
    expect database_refuses("update booking set level = 'qualified'", "booking_keeps_members_level")
    expect database_refuses("delete from qualification", "revoking_ends_bookings")
  })
}

test "the database refuses to pass a qualification on, which would leave its bookings behind" {
  with_spring(s => {
    for member in [s.ann, s.tim] { _ = claim_shift(member, s.night) }
    expect database_refuses(
      "update qualification set member_id = 3 where member_id = 1",
      "qualification_stays_put",
    )
  })
}

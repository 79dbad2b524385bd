import server/scenarios
import ./scenes {
  add_institute, add_member, add_period, add_shift, cancel, claim_shift, go_to_hour, open_period,
  qualify, refusal, standings, with_spring,
}

with scenarios

test "credit is booked until its shift ends, and then it's earned" {
  with_spring(s => {
    expect standings(s.period) == ["CERN 4.50 0.00 0.00", "DESY 1.50 0.00 0.00"]
    for member in [s.bo, s.tim] { _ = claim_shift(member, s.night) }
    for member in [s.bo, s.cy] { _ = claim_shift(member, s.day) }
    expect standings(s.period) == ["CERN 4.50 0.00 1.00", "DESY 1.50 0.00 5.00"]

    go_to_hour(7)
    _ = cancel(s.cy, s.day)
    expect standings(s.period) == ["CERN 4.50 0.00 1.00", "DESY 1.50 0.00 3.00"]

    go_to_hour(8)
    report = s.tim.client.get("/periods/{s.period}/report")
    expect report.json_at("institutes.0")
      == `{"institute_id":1,"name":"CERN","authors":3,`
        + `"quota":4.50,"earned":1.00,"booked":0.00,"outstanding":3.50}`
    expect report.json_at("institutes.1")
      == `{"institute_id":2,"name":"DESY","authors":1,`
        + `"quota":1.50,"earned":1.00,"booked":2.00,"outstanding":-1.50}`
  })
}

test "each period has its own report, and a later institute owes nothing in an earlier one" {
  with_spring(s => {
    ike = add_member("ike", add_institute("IHEP"))
    _ = qualify(ike, s.job, :qualified)
    _ = claim_shift(ike, s.night)

    summer = add_period("Summer")
    shift = add_shift(summer, s.job, 48, credit: 5)
    expect refusal(ike.client.get("/periods/{summer}/report")) == "period_not_open"
    _ = open_period(summer)
    _ = claim_shift(s.bo, shift)

    expect standings(s.period)
      == ["CERN 4.50 0.00 0.00", "DESY 1.50 0.00 0.00", "IHEP 0.00 0.00 1.00"]
    expect standings(summer)
      == ["CERN 6.00 0.00 0.00", "DESY 2.00 0.00 5.00", "IHEP 2.00 0.00 0.00"]
  })
}

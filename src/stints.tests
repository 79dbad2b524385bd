import server/scenarios
import ./scenes { claim_shift, with_spring }

with scenarios

test "an uncorrected place is one stint for the whole shift" {
  with_spring(s => {
    for member in [s.bo, s.ann] { _ = claim_shift(member, s.night) }
    shift = s.tim.client.get("/shifts/{s.night}")
    expect shift.json_at("crew.0")
      == `{"shift_id":1,"member_id":1,"institute_id":1,"level":"qualified",`
        + `"starts_at":"2027-03-02T00:00:00.000Z","ends_at":"2027-03-02T08:00:00.000Z","credit":1.00}`
    expect shift.int_at("crew.1.member_id") == s.bo.id
    expect s.tim.client.get("/shifts").json_at("items.0.crew") == shift.json_at("crew")
  })
}

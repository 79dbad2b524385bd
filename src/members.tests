import tasks
import server/scenarios
import ./scenes {
  add_institute, add_leader, add_member, cancel, claim_shift, coordinator, crew_of,
  database_refuses, go_to_hour, move_member, new_member, refusal, remove, standings, with_server,
  with_spring,
}

with scenarios

test "a leader adds and edits their own institute's members" {
  with_server(() => {
    cern = add_institute("CERN")
    lee = add_leader("lee", cern)
    _ = add_member("bo", add_institute("DESY"))

    id = lee.client.post("/members", new_member("ann", cern)).int_at("id")
    edited = lee.client.patch("/members/{id}", `{"is_author":false}`)
    expect edited.body == `{"id":3,"name":"ann","institute_id":1,"role":"member","is_author":false}`
    expect lee.client.get("/members/{id}").body == edited.body
    expect lee.client.get("/members").int_at("items.size") == 3
    expect lee.client.get("/members?institute_id={cern}").int_at("items.size") == 2
    expect lee.client.get("/institutes").int_at("items.size") == 2
    expect coordinator().post("/members", new_member("tim", 99)).status() == 404
  })
}

test "a leader can't reach another institute's members, or another leader" {
  with_server(() => {
    (cern, desy) = (add_institute("CERN"), add_institute("DESY"))
    lee = add_leader("lee", cern)
    expect lee.client.post("/members", new_member("spy", desy)).status() == 403
    for other in [add_member("bo", desy), add_leader("liz", cern)] {
      expect lee.client.patch("/members/{other.id}", `{"is_author":false}`).status() == 404
      expect remove(other, by: lee).status() == 404
      expect lee.client.post("/members/{other.id}/token", "").status() == 404
    }
  })
}

test "only the coordinator appoints leaders, and only leaders maintain a roster" {
  with_server(() => {
    cern = add_institute("CERN")
    (lee, ann) = (add_leader("lee", cern), add_member("ann", cern))
    expect lee.client.put("/members/{ann.id}/role", `{"role":"leader"}`).status() == 403
    expect lee.client.patch("/members/{ann.id}", `{"role":"leader"}`).status() == 400
    expect ann.client.patch("/members/{ann.id}", `{"is_author":false}`).status() == 403

    expect scenes.set_role(lee, :member).status() == 200
    expect lee.client.post("/members", new_member("tim", cern)).status() == 403
  })
}

test "someone who leaves gives up their upcoming shifts, and their institute keeps what they earned" {
  with_spring(s => {
    for shift in [s.night, s.day] { _ = claim_shift(s.ann, shift) }
    go_to_hour(4)
    expect remove(s.ann, by: s.lee).status() == 204
    expect s.ann.client.get("/me").status() == 401
    expect coordinator().post("/members/{s.ann.id}/token", "").status() == 404
    expect crew_of(s.night) == [s.ann.id] and crew_of(s.day) == []

    go_to_hour(16)
    expect move_member(s.ann, s.desy).status() == 200
    expect standings(s.period) == ["CERN 4.50 1.00 0.00", "DESY 1.50 0.00 0.00"]
  })
}

test "a trainee's only companion can't be removed" {
  with_spring(s => {
    for shift in [s.night, s.day] { _ = claim_shift(s.ann, shift) }
    _ = claim_shift(s.tim, s.day)
    expect refusal(remove(s.ann, by: s.lee)) == "trainee_alone"
    expect s.ann.client.get("/me").status() == 200 and crew_of(s.night) == [s.ann.id]

    _ = cancel(s.tim, s.day)
    expect remove(s.ann, by: s.lee).status() == 204
  })
}

test "someone who changes institutes takes only their upcoming shifts along" {
  with_spring(s => {
    for shift in [s.night, s.day] { _ = claim_shift(s.ann, shift) }
    go_to_hour(4)
    expect move_member(s.ann, s.desy).int_at("institute_id") == s.desy
    expect standings(s.period) == ["CERN 4.50 0.00 1.00", "DESY 1.50 0.00 2.00"]

    go_to_hour(16)
    expect move_member(s.ann, s.cern).status() == 200
    expect standings(s.period) == ["CERN 4.50 1.00 0.00", "DESY 1.50 2.00 0.00"]
  })
}

test "a member claims a shift just as they're removed" {
  with_spring(s => {
    (_, removed) = simulate(only: [], () => {
      tasks.all(() => claim_shift(s.ann, s.night), () => remove(s.ann, by: s.lee))
    })

    expect removed.status() == 204 and crew_of(s.night) == []
  })
}

test "a member claims a shift just as they move, and its credit goes to their new institute" {
  with_spring(s => {
    (claimed, moved) = simulate(only: [], () => {
      tasks.all(
        () => claim_shift(s.ann, s.night).status(),
        () => move_member(s.ann, s.desy).status(),
      )
    })

    // The move ends the member's token.
    expect moved == 200 and claimed is 201 | 401
    booked = if claimed == 201 { "1.00" } else { "0.00" }
    expect standings(s.period) == ["CERN 4.50 0.00 0.00", "DESY 1.50 0.00 {booked}"]
  })
}

test "the database refuses an upcoming booking for any institute but its member's" {
  with_spring(s => {
    _ = claim_shift(s.ann, s.night)
    expect database_refuses(
      "insert into booking values (2, 1, 2, 'qualified')",
      "booking_has_members_institute",
    )
    expect database_refuses(
      "update booking set institute_id = 2",
      "booking_keeps_members_institute",
    )
    expect database_refuses(
      "update member set institute_id = 2",
      "moving_or_leaving_reaches_bookings",
    )
  })
}

test "the database refuses an upcoming shift for someone who has left" {
  with_spring(s => {
    _ = claim_shift(s.ann, s.night)
    expect database_refuses(
      "update member set institute_id = null, token_hash = null",
      "moving_or_leaving_reaches_bookings",
    )
    _ = remove(s.cy)
    expect database_refuses(
      "insert into booking values (2, 5, 2, 'qualified')",
      "booking_has_members_institute",
    )
  })
}

import server/scenarios { served_routes }
import server/test_db
import ./scenes {
  add_period, add_shift, claim_shift, coordinator, crew_of, offer, qualify, with_trainee_on_night,
}

with scenarios

test "a claim that has a body is refused, and books nobody" {
  with_trainee_on_night(s => {
    _ = qualify(s.lee, s.job, :qualified)
    for body in [`{"member_id":1}`, `{`, `[]`] {
      expect s.lee.client.post("/shifts/2/crew", body).status() == 400
    }

    expect crew_of(2) == []
    expect s.lee.client.post("/shifts/2/crew", "").status() == 201
    expect s.bo.client.post("/shifts/2/crew", `{}`, each(:json, :form, :text)).status() == 201
    expect crew_of(2) == [s.lee.id, s.bo.id]
  })
}

test "an acceptance, a cancellation, a new token or an opening that has a body changes nothing" {
  with_trainee_on_night(s => {
    _ = qualify(s.lee, s.job, :qualified)
    for member in [s.lee, s.bo] { _ = claim_shift(member, 2) }
    swap = offer(s.lee, s.cy, 2)
    expect s.cy.client.post("/swaps/{swap}/accept", `{"accept":false}`).status() == 400
    expect s.cy.client.get("/swaps/{swap}").text_at("status") == "pending"

    expect s.bo.client.call("DELETE", "/shifts/2/crew/{s.bo.id}", `{"x":1}`).status() == 400
    expect crew_of(2) == [s.lee.id, s.bo.id]

    expect s.ann.client.post("/members/{s.ann.id}/token", `{"expires":1}`).status() == 400
    expect s.ann.client.get("/me").status() == 200

    summer = add_period("Summer")
    _ = add_shift(summer, 1, 48)
    expect coordinator().post("/periods/{summer}/open", `{"dry_run":true}`).status() == 400
    expect coordinator().get("/periods/{summer}").json_at("opened_at") == "null"
  })
}

// This finds each route by itself, including any that are added later.
test "no write does anything with a body that it doesn't understand" {
  with_trainee_on_night(s => {
    writes = served_routes().filter(((method, _)) => method != "GET" and method != "HEAD")
    expect writes.has(("POST", "/shifts/:shift_id/crew"))

    before = test_db.read_rows()
    var careless = List<Text>()
    for (method, pattern) in writes {
      path =
        pattern.split('/').map(part => if part.starts_with(":") { "1" } else { "{part}" }).join("/")
      for body in [`{"dry_run":true}`, `{`, `{}{}`, `[]`, `null`, `false`, `"{}"`, ` `] {
        var reply = coordinator().call(method, path, body)
        if reply.status() == 403 { reply = s.lee.client.call(method, path, body) }
        if reply.status() != 400 { careless.push_unique("{method} {pattern}") }
      }
    }

    expect careless == []
    expect test_db.read_rows() == before
  })
}

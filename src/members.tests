import server/scenarios
import ./scenes {
  add_institute, add_leader, add_member, coordinator, new_member, with_server, with_token,
}

with scenarios

test "a leader adds and edits their own institute's members" {
  with_server(() => {
    cern = add_institute("CERN")
    lee = add_leader("lee", cern)
    _ = add_member("dan", add_institute("DESY"))

    id = lee.client.post("/members", new_member("ann", cern)).int_at("id")
    edited = lee.client.patch("/members/{id}", `{"is_author":false}`)
    expect edited.body == `{"id":3,"name":"ann","institute_id":1,"role":"member","is_author":false}`
    expect lee.client.get("/members/{id}").body == edited.body
    expect lee.client.get("/members").int_at("items.size") == 3
    expect lee.client.get("/members?institute_id={cern}").int_at("items.size") == 2
    expect lee.client.get("/institutes").int_at("items.size") == 2
    expect coordinator().post("/members", new_member("bo", 99)).status() == 404
  })
}

test "a leader can't reach another institute's members, or another leader" {
  with_server(() => {
    (cern, desy) = (add_institute("CERN"), add_institute("DESY"))
    lee = add_leader("lee", cern)
    expect lee.client.post("/members", new_member("spy", desy)).status() == 403
    for other in [add_member("dan", desy), add_leader("liz", cern)] {
      expect lee.client.patch("/members/{other.id}", `{"is_author":false}`).status() == 404
      expect lee.client.post("/members/{other.id}/token", "").status() == 404
    }
  })
}

test "only the coordinator appoints leaders, and only leaders maintain a roster" {
  with_server(() => {
    cern = add_institute("CERN")
    (lee, ann) = (add_leader("lee", cern), add_member("ann", cern))
    expect lee.client.put("/members/{ann.id}/role", `{"role":"leader"}`).status() == 403
    expect lee.client.patch("/members/{ann.id}", `{"role":"leader"}`).status() == 400
    expect ann.client.patch("/members/{ann.id}", `{"is_author":false}`).status() == 403

    expect coordinator().put("/members/{lee.id}/role", `{"role":"member"}`).status() == 200
    expect lee.client.post("/members", new_member("bo", cern)).status() == 403
  })
}

test "a member replaces only their own token, which ends the last one" {
  with_server(() => {
    cern = add_institute("CERN")
    (ann, bo) = (add_member("ann", cern), add_member("bo", cern))
    expect ann.client.post("/members/{bo.id}/token", "").status() == 404

    token = ann.client.post("/members/{ann.id}/token", "").text_at("token")
    expect ann.client.get("/me").status() == 401
    expect with_token("ann", token).get("/me").text_at("name") == "ann"
    expect coordinator().get("/me").status() == 403
  })
}

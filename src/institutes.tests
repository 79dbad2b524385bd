import server/scenarios { anonymous }
import ./scenes { coordinator, named, refusal, with_server, with_token }

with scenarios

test "the coordinator adds institutes, each under a name of its own" {
  with_server(() => {
    added = coordinator().post("/institutes", named("CERN"))
    expect added.status() == 201 and added.body == `{"id":1,"name":"CERN"}`
    expect refusal(coordinator().post("/institutes", named("CERN"))) == "name_taken"
    expect coordinator().post("/institutes", named("")).status() == 400
  })
}

test "a stranger is turned away" {
  with_server(() => {
    for stranger in [anonymous(), with_token("eve", "a-token-that-nobody-issued")] {
      expect stranger.post("/institutes", named("CERN")).status() == 401
    }
  })
}

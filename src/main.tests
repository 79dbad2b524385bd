import server/scenarios { anonymous, becomes_true, set_peer }
import ./scenes { coordinator, with_server }

with scenarios

fn health() -> Int { anonymous().get("/healthz").status() }

test "a copy is healthy only while it can reach its database" {
  with_server(() => {
    expect health() == 200

    set_peer("sql", :down)
    expect becomes_true(10s, () => health() == 503)
    expect coordinator().get("/jobs").status() == 503

    set_peer("sql", :ok)
    expect becomes_true(10s, () => health() == 200 and coordinator().get("/jobs").status() == 200)
  })
}

import tasks
import server/scenarios { anonymous, becomes_true, checkpoint, set_peer, silence_connections, wait }
import ./scenes { coordinator, with_server }

with scenarios

fn health() -> Int { anonymous().get("/healthz").status() }

test "a copy is healthy only while it can reach its database" {
  with_server(() => {
    expect health() == 200

    set_peer("sql", :down)
    expect becomes_true(10s, () => health() == 503)
    expect coordinator().get("/jobs").status() == 503

    set_peer("sql", :ok)
    expect becomes_true(10s, () => health() == 200 and coordinator().get("/jobs").status() == 200)
  })
}

type Outage = refused | dropped | stalled | crawling

fn seconds_until(status: Int) -> Int {
  began = checkpoint().at
  expect becomes_true(1m, () => health() == status)
  (checkpoint().at - began).ceil_div(1000)
}

test "however the database is lost, and however busy the copy is, /healthz follows in 10 seconds" {
  (outage, clients) = (each(Outage.all), each(0, 40))
  with_server(() => {
    _ = tasks.map_index(clients, _ => coordinator().get("/jobs"))
    expect health() == 200
    set_peer("sql", match outage {
      :refused => :down
      :dropped => :drop
      :stalled => :stall
      :crawling => :slow(1m)
    })

    _ = tasks.all(
      () => tasks.map_index(clients, _ => coordinator().get("/jobs")),
      () => {
        expect seconds_until(503) <= 10
        wait(each(0s, 20s))
        expect health() == 503
        set_peer("sql", :ok)
        expect seconds_until(200) <= 10
      },
    )
  })
}

// As after a failover, when a proxy keeps the old connections open.
test "/healthz recovers in 10 seconds if all of its connections have gone silent" {
  with_server(() => {
    _ = tasks.map_index(40, _ => coordinator().get("/jobs"))
    silence_connections("sql")
    wait(1s)
    expect seconds_until(200) <= 9
  })
}

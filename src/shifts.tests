import json
import sql
import tasks
import time
import server/db { Db }
import server/scenarios { Reply, move_clock, set_peer, wait }
import server/test_db
import ./database
import ./scenes {
  Spring, add_institute, add_job, add_leader, add_member, add_period, add_shift, answer_swap,
  at_hour, cancel, claim_shift, coordinator, correct_to, database_refuses, go_to_hour, in_full,
  move_member, new_shift, new_times, offer, open_period, propose, qualify, refusal, remove, retime,
  standings, stints_in, unqualify, with_server, with_spring, with_trainee_on_night, with_upgrade,
  works,
}

with scenarios

test "the coordinator schedules shifts, which are listed in order of time" {
  with_server(() => {
    (spring, summer, job) = (add_period("Spring"), add_period("Summer"), add_job("Trigger"))
    for (period, hour) in [(spring, 32), (summer, 28), (spring, 24)] {
      expect coordinator().post("/shifts", new_shift(period, job, hour)).status() == 201
    }

    first = coordinator().get("/shifts?period_id={spring}&limit=1")
    expect first.text_at("items.0.starts_at") == "2027-03-03T00:00:00.000Z"
    expect coordinator()
        .get("/shifts?period_id={spring}&after={first.text_at("next")}")
        .int_at("items.0.id")
      == 1
    expect coordinator().get("/shifts?job_id={job}").int_at("items.size") == 3
    expect coordinator().get("/shifts?job_id=99").int_at("items.size") == 0
  })
}

test "a shift has to start in its period and in the future, and end after that" {
  with_server(() => {
    (period, job) = (add_period("Spring"), add_job("Trigger"))
    for hour in [-1, 30 * 24] {
      expect refusal(coordinator().post("/shifts", new_shift(period, job, hour)))
        == "outside_period"
    }

    expect coordinator().post("/shifts", new_shift(period, job, 30 * 24 - 1)).status() == 201
    expect coordinator().post("/shifts", new_shift(period, job, 0, hours: 0)).status() == 400
    expect coordinator().post("/shifts", new_shift(period, job, 0, places: 0)).status() == 400
    expect coordinator().post("/shifts", new_shift(period, 99, 0)).status() == 404

    go_to_hour(1)
    expect refusal(coordinator().post("/shifts", new_shift(period, job, 0))) == "shift_started"
  })
}

test "only the coordinator sets a shift's credit or deletes it, and only until it starts" {
  with_server(() => {
    (period, job) = (add_period("Spring"), add_job("Trigger"))
    lee = add_leader("lee", add_institute("CERN"))
    for hour in [0, 8] {
      _ = coordinator().post("/shifts", new_shift(period, job, hour))
    }

    expect lee.client.put("/shifts/1/credit", `{"credit":9}`).status() == 403
    expect coordinator().put("/shifts/1/credit", `{"credit":1.5}`).json_at("credit") == "1.50"
    for credit in ["-1", "0.001", "10000.01"] {
      expect coordinator().put("/shifts/1/credit", "\{\"credit\":{credit}}").status() == 400
    }

    go_to_hour(0)
    expect refusal(coordinator().put("/shifts/1/credit", `{"credit":9}`)) == "shift_started"
    expect refusal(coordinator().delete("/shifts/1")) == "shift_started"
    expect coordinator().delete("/shifts/2").status() == 204
    expect coordinator().get("/shifts/2").status() == 404
  })
}

// ## How long a shift may last

fn post_shift_until(ends_at: Str) -> Reply {
  body = json.object()
    .put("period_id", 1)
    .put("job_id", 1)
    .put("starts_at", "2040-01-01T00:00:00Z")
    .put("ends_at", ends_at)
    .put("places", 1)
    .put("credit", 1)
  coordinator().post("/shifts", body.finish())
}

test "a new shift may last 192 hours, and no longer" {
  with_server(() => {
    _ = add_job("Trigger")
    _ = coordinator().post(
      "/periods",
      `{"name":"Run 9","starts_at":"2040-01-01T00:00:00Z","ends_at":"2040-02-01T00:00:00Z"}`,
    )
    expect post_shift_until("2040-01-09T00:00:00Z").status() == 201
    for ends_at in [
      "2040-01-09T00:00:01Z",
      "2040-01-09T00:00:00.000001Z",
      "2040-01-09T00:00:00-01:00",
      "2400-01-01T08:00:00Z",
      "9999-12-31T23:59:59Z",
    ] {
      reply = post_shift_until(ends_at)
      expect reply.status() == 400 and reply.contains("192 hours")
    }

    expect coordinator().get("/shifts?period_id=1").int_at("items.size") == 1
  })
}

test "the database refuses a new shift of over 192 hours" {
  with_server(() => {
    _ = add_shift(add_period("Spring"), add_job("Trigger"), 0)
    expect database_refuses(
      "insert into shift values (2, 1, 1, '2027-03-02Z', '2027-03-10 00:00:00.000001Z', 1, 1)",
      "new_shift_is_short_enough",
    )
  })
}

const rows_with_long_shift: List<Sql> = [
  "insert into job (name) values ('Trigger')",
  "insert into period (name, starts_at, ends_at) values ('Run 9', '2040-01-01Z', '2040-02-01Z')",
  """
    insert into shift (period_id, job_id, starts_at, ends_at, places, credit)
    values (1, 1, '2040-01-01Z', '2400-01-01Z', 1, 1)
    """,
]

test "a longer shift that was already stored can be repriced, claimed, swapped and deleted" {
  with_upgrade(database.before_token_sources, rows_with_long_shift, () => {
    cern = add_institute("CERN")
    (ann, lee) = (add_member("ann", cern), add_member("lee", cern))
    for member in [ann, lee] { _ = qualify(member, 1, :qualified) }

    expect coordinator().put("/shifts/1/credit", `{"credit":2}`).status() == 200
    expect open_period(1).status() == 200
    expect claim_shift(ann, 1).status() == 201
    expect answer_swap(lee, offer(ann, lee, 1), "accept").status() == 200
    expect standings(1) == ["CERN 2.00 0.00 2.00"]
    expect lee.client.get("/shifts").text_at("items.0.ends_at") == "2400-01-01T00:00:00.000Z"
    expect cancel(lee, 1).status() == 204
    expect coordinator().delete("/shifts/1").status() == 204
  })
}

// ## Changing a shift's times

const booked_for_cern: List<Text> = ["CERN 5.25 0.00 2.00", "DESY 1.75 0.00 0.00"]
const earned_by_cern: List<Text> = ["CERN 5.25 2.00 0.00", "DESY 1.75 0.00 0.00"]

fn shown(shift_id: Int) -> Reply { coordinator().get("/shifts/{shift_id}") }

test "a shift takes its crew and credit to its new times, and is listed and earned by them" {
  with_trainee_on_night(_ => {
    expect standings(1) == booked_for_cern
    changed = retime(1, 10h, 20h)
    expect changed.status() == 200 and changed.body == shown(1).body
    expect stints_in(changed, "crew")
      == ["1 qualified 10:00-20:00 1.00 for 1", "2 trainee 10:00-20:00 1.00 for 1"]

    again = retime(1, 10h, 20h)
    expect again.status() == 200 and again.body == changed.body
    expect coordinator().get("/shifts").int_at("items.0.id") == 2
    expect standings(1) == booked_for_cern

    go_to_hour(19)
    move_clock(59m)
    expect standings(1) == booked_for_cern
    go_to_hour(20)
    expect standings(1) == earned_by_cern
  })
}

test "a postponed shift's swap can be accepted after its old start" {
  with_trainee_on_night(s => {
    swap = offer(s.ann, s.bo, 1)
    expect retime(1, 10h, 18h).status() == 200
    expect s.bo.client.get("/swaps/{swap}").text_at("status") == "pending"

    go_to_hour(9)
    expect refusal(correct_to(1, [works(s.bo)])) == "not_started"
    expect answer_swap(s.bo, swap, "accept").status() == 200
    expect standings(1) == ["CERN 5.25 0.00 1.00", "DESY 1.75 0.00 1.00"]
  })
}

test "a shift that's brought forward starts at its new time, and then keeps its times" {
  with_trainee_on_night(s => {
    expect retime(1, -6h, -2h).status() == 200
    go_to_hour(-6)
    for reply in [cancel(s.tim, 1), retime(1, 0h, 8h), retime(1, -6h, -1h), retime(1, -6h, -2h)] {
      expect refusal(reply) == "shift_started"
    }

    go_to_hour(-2)
    expect standings(1) == earned_by_cern
  })
}

test "a correction divides the credit by the shift's new length" {
  with_trainee_on_night(s => {
    _ = retime(1, 10h, 20h)
    go_to_hour(21)
    expect correct_to(1, [works(s.ann, to: 13h), works(s.bo, from: 13h)]).status() == 201
    expect standings(1) == ["CERN 5.25 0.30 0.00", "DESY 1.75 0.70 0.00"]
  })
}

test "new times have to suit a new shift, and those that are refused change nothing" {
  with_trainee_on_night(s => {
    go_to_hour(-12)
    before = shown(1).body
    expect s.lee.client.put("/shifts/1/times", new_times(10h, 18h)).status() == 403
    expect retime(99, 10h, 18h).status() == 404
    for field in ["starts_at", "ends_at"] {
      body = json.object().put(field, at_hour(4)).finish()
      expect coordinator().put("/shifts/1/times", body).status() == 400
    }

    for to in [9h, 10h, 202h + 1us] { expect retime(1, 10h, to).status() == 400 }
    expect refusal(retime(1, -13h, -5h)) == "shift_started"
    expect refusal(retime(1, 720h, 728h)) == "outside_period"

    for (hour, hours) in [(10, 0), (10, 193), (-12, 8), (-13, 193), (-25, 8), (720, 193)] {
      changed = retime(1, 1h * hour, 1h * (hour + hours))
      added = coordinator().post("/shifts", new_shift(1, 1, hour, hours))
      expect (changed.status(), changed.body) == (added.status(), added.body)
    }

    expect shown(1).body == before
    for hours in [8h, 192h] { expect retime(1, 719h, 719h + hours).status() == 200 }
    expect standings(1) == booked_for_cern
  })
}

test "a shift's times can change whether it's held, free or in a draft" {
  with_trainee_on_night(_ => {
    expect retime(1, 1h, 9h).status() == 200
    expect refusal(coordinator().put("/shifts/1/credit", `{"credit":2}`)) == "shift_held"
    expect refusal(coordinator().delete("/shifts/1")) == "shift_held"
    for id in [2, add_shift(add_period("Draft"), 1, 8)] {
      changed = retime(id, 9h, 17h)
      expect changed.status() == 200 and changed.json_at("crew") == "[]"
      expect shown(id).text_at("starts_at") == "2027-03-02T09:00:00.000Z"
    }
  })
}

test "new times may touch each holder's other shifts, in any period, but not overlap them" {
  with_trainee_on_night(s => {
    other = add_shift(add_period("Other"), 1, 16)
    _ = open_period(2)
    for member in [s.bo, each(s.ann, s.tim)] { expect claim_shift(member, other).status() == 201 }

    before = shown(1).body
    for (from, to) in [(0h, 16h + 1us), (24h - 1us, 30h), (18h, 19h), (10h, 30h)] {
      expect refusal(retime(1, from, to)) == "overlap"
    }

    expect shown(1).body == before
    for from in [8h, 24h] { expect retime(1, from, from + 8h).status() == 200 }
    expect claim_shift(s.ann, add_shift(1, 1, 0)).status() == 201
    expect refusal(claim_shift(s.ann, add_shift(1, 1, 31))) == "overlap"
  })
}

test "new times overlap a corrected shift by its stints, and not by its bookings" {
  with_trainee_on_night(s => {
    of_bo = add_shift(1, 1, 16)
    _ = (claim_shift(s.ann, 2), claim_shift(s.bo, of_bo))
    go_to_hour(4)
    expect correct_to(1, [works(s.ann)]).status() == 201
    expect correct_to(1, [works(s.ann, to: 3h), works(s.bo, from: 3h)]).status() == 201
    expect retime(2, 5h, 13h).status() == 200
    expect refusal(retime(of_bo, 5h, 13h)) == "overlap"
  })
}

test "a swap that new times make clash stays pending, and works once they don't" {
  with_trainee_on_night(s => {
    _ = claim_shift(s.bo, 2)
    swap = offer(s.ann, s.bo, 1)
    expect retime(1, 1h, 9h).status() == 200
    expect refusal(answer_swap(s.bo, swap, "accept")) == "overlap"
    expect retime(2, 9h, 17h).status() == 200
    expect answer_swap(s.bo, swap, "accept").status() == 200
  })
}

test "a longer shift that was already stored keeps its own times, or gets ones within the limit" {
  with_upgrade(database.before_token_sources, rows_with_long_shift, () => {
    expect put_times("2040-01-01", "2400-01-01").status() == 200
    expect put_times("2040-01-02", "2400-01-01").status() == 400
    expect put_times("2040-01-01", "2040-01-10").status() == 400
    expect put_times("2040-01-01", "2040-01-09").status() == 200
    expect put_times("2040-01-01", "2400-01-01").status() == 400
  })
}

fn put_times(first_day: Str, last_day: Str) -> Reply {
  body =
    json.object().put("starts_at", "{first_day}T00:00:00Z").put("ends_at", "{last_day}T00:00:00Z")
  coordinator().put("/shifts/1/times", body.finish())
}

// ## Which of several faults is reported

fn post_shift(period_id: Int, job_id: Int, hour: Int, hours: Int = 8) -> Reply {
  coordinator().post("/shifts", new_shift(period_id, job_id, hour, hours))
}

test "bad times and an unknown shift, period or job are reported in a fixed order" {
  with_trainee_on_night(_ => {
    expect retime(99, 0h, 193h).status() == 404
    expect retime(99, 8h, 0h).status() == 400
    expect in_full(post_shift(99, 1, 0, hours: 193)) == "400: may last 192 hours at most"
    expect in_full(post_shift(99, 99, 0)) == "404: No such period."
    expect in_full(post_shift(1, 99, 721)) == "404: No such job."
  })
}

test "a shift that's too long is reported before an idempotency key that was already used" {
  with_trainee_on_night(_ => {
    client = coordinator().with_header("idempotency-key", "k")
    expect client.post("/shifts", new_shift(1, 1, 0)).status() == 201
    expect client.post("/shifts", new_shift(1, 1, 0, hours: 193)).status() == 400
  })
}

test "new times are refused for their length, the old start, the period, the new start, and an overlap" {
  with_trainee_on_night(s => {
    _ = retime(2, 24h, 32h)
    expect claim_shift(s.ann, 2).status() == 201
    go_to_hour(0)
    move_clock(1m)
    expect retime(1, 0h, 193h).status() == 400
    expect in_full(retime(1, 721h, 729h)) == "409 shift_started: Shift 1 has started."
    expect refusal(retime(2, -48h, 4h)) == "outside_period"
    expect in_full(retime(2, -1h, 4h))
      == "409 shift_started: A new shift has to start in the future."
    expect refusal(retime(2, 4h, 12h)) == "overlap"
  })
}

// ## New times in races and failures

// Putting the clock back stands for a transaction that began before the shift did.
test "a shift isn't postponed once a holder has left, moved or changed level after its start" {
  with_trainee_on_night(s => {
    _ = qualify(s.tim, 1, :qualified)
    go_to_hour(0)
    changed = match each(0..4) {
      0 => remove(s.ann)
      1 => move_member(s.ann, 2)
      2 => qualify(s.ann, 1, :trainee)
      else => unqualify(s.ann, 1)
    }

    expect changed.status() < 300
    go_to_hour(-1)
    expect refusal(retime(1, 10h, 18h)) == "shift_started"
    expect database_refuses(
      "update shift set starts_at = '2027-03-02 01:00Z' where id = 1",
      "new_times_keep_bookings_true",
    )
  })
}

// Sends new times for shift 1 `lead` before its start, and Tim's cancellation `lag` after it. The
// database is slow, so each takes a while. Returns whether the shift was postponed.
fn postpone_at_the_start(lead: Duration, lag: Duration) -> Bool {
  var is_postponed = false
  with_trainee_on_night(s => {
    set_peer("sql", :slow(10ms))
    go_to_hour(0)
    move_clock(-lead)
    (changed, canceled) = tasks.all(
      () => retime(1, 24h, 32h),
      () => {
        wait(lead + lag)
        cancel(s.tim, 1)
      },
    )

    is_postponed = changed.status() == 200
    if is_postponed {
      expect canceled.status() == 204
    } else {
      expect refusal(changed) == "shift_started"
    }

    expect shown(1).text_at("starts_at") == time.format(at_hour(if is_postponed { 24 } else { 0 }))
  })

  is_postponed
}

test "new times that are under way as the shift starts agree with a cancellation just afterward" {
  _ = postpone_at_the_start(30ms, 5ms)
}

test "new times and a cancellation agree, wherever in their work the start falls" {
  set_time_limit(120s)
  _ = postpone_at_the_start(20ms * each(1..12), each(-20ms, 5ms))
}

// Each request whose answer depends on whether a shift has started.
type Latecomer =
  | claim_place
  | cancel
  | propose
  | accept
  | reprice
  | delete
  | retime
  | correct
  | open

test "no request takes a shift to have started while its new times are being committed" {
  set_time_limit(120s)
  latecomer = each(Latecomer.all)
  with_trainee_on_night(s => {
    (unheld, draft) = (add_shift(1, 1, 0), add_period("Draft"))
    _ = add_shift(draft, 1, 0)
    swap = offer(s.ann, s.bo, 1)
    go_to_hour(0)
    move_clock(-500ms)
    (_, reply) = tasks.all(
      () => with db.Pool = db.new_pool(), Db = test_db.of_scene() {
        db.transaction_no_retry(tx => {
          _ = tx.execute_and_count(
            db.unchecked(
              "update shift set starts_at = starts_at + interval '1 day', ends_at = ends_at + interval '1 day'"
            )
          )
          wait(1s)
        })
      },
      () => {
        wait(600ms)
        match latecomer {
          :claim_place => claim_shift(s.bo, unheld)
          :cancel => cancel(s.tim, 1)
          :propose => propose(s.tim, s.bo, 1)
          :accept => answer_swap(s.bo, swap, "accept")
          :reprice => coordinator().put("/shifts/{unheld}/credit", `{"credit":2}`)
          :delete => coordinator().delete("/shifts/{unheld}")
          :retime => retime(1, 48h, 56h)
          :correct => correct_to(1, [works(s.ann), works(s.tim)])
          :open => open_period(draft)
        }
      },
    )

    if latecomer is :correct {
      expect refusal(reply) == "not_started"
    } else {
      expect reply.status() < 300
    }
  })
}

test "new times that wait for the shift's lock until after its start are refused" {
  with_trainee_on_night(_ => {
    go_to_hour(0)
    move_clock(-500ms)
    (_, changed) = tasks.all(
      () => with db.Pool = db.new_pool(), Db = test_db.of_scene() {
        db.transaction_no_retry(tx => {
          _ = tx.execute_and_count(db.unchecked("select id from shift for share"))
          wait(1s)
        })
      },
      () => {
        wait(100ms)
        retime(1, 24h, 32h)
      },
    )

    expect refusal(changed) == "shift_started"
  })
}

test "new times that are sent five seconds before the start work" {
  expect postpone_at_the_start(5s, 5ms)
}

test "a postponed shift follows its holders' moves and levels until its new start" {
  with_trainee_on_night(s => {
    _ = move_member(s.tim, 2)
    _ = qualify(s.ann, add_job("Magnet"), :trainee)
    expect retime(1, 10h, 18h).status() == 200

    go_to_hour(9)
    expect refusal(qualify(s.ann, 1, :trainee)) == "trainee_alone"
    _ = (qualify(s.tim, 1, :qualified), move_member(s.ann, 2))
    expect stints_in(retime(1, 11h, 19h), "crew")
      == ["1 qualified 11:00-19:00 1.00 for 2", "2 qualified 11:00-19:00 1.00 for 2"]
  })
}

test "a shift is put at a time just as its holder gets another one then" {
  set_time_limit(120s)
  rival = each(Rival.all)
  with_trainee_on_night(s => {
    (mine, other) = (add_shift(1, 1, 48), add_shift(1, 1, if rival is :retime { 24 } else { 10 }))
    _ = claim_shift(s.bo, mine)
    if rival is :retime { _ = claim_shift(s.bo, other) }
    if rival is :accept { _ = (claim_shift(s.ann, other), offer(s.ann, s.bo, other)) }
    if rival is :correct { go_to_hour(10) }

    (first, second) = simulate(only: [], () => {
      tasks.all(
        () => retime(mine, 12h, 20h),
        () => match rival {
          :claim_place => claim_shift(s.bo, other)
          :accept => answer_swap(s.bo, 1, "accept")
          :correct => correct_to(other, [works(s.bo)])
          :retime => retime(other, 10h, 18h)
        },
      )
    })

    is_changed = first.status() == 200
    expect refusal(if is_changed { second } else { first }) == "overlap"
    expect is_changed or second.status() < 300
    expect shown(mine).contains("T12:00") == is_changed
  })
}

type Rival = claim_place | accept | correct | retime

test "a shift is claimed just as it's put at the time of the claimant's other one" {
  with_trainee_on_night(s => {
    (changed, claimed) = simulate(only: [], () => {
      tasks.all(() => retime(2, 7h, 15h), () => claim_shift(s.ann, 2))
    })

    is_changed = changed.status() == 200
    expect refusal(if is_changed { claimed } else { changed }) == "overlap"
    expect stints_in(shown(2), "crew")
      == if is_changed { [] } else { ["1 qualified 08:00-16:00 2.00 for 1"] }
  })
}

test "whatever fails, a shift has both new times or neither, and a retry gives it them" {
  set_time_limit(120s)
  with_trainee_on_night(_ => {
    before = shown(1).body
    reply = simulate(() => retime(1, 10h, 20h))
    after = shown(1).body
    retried = retime(1, 10h, 20h)

    expect retried.status() == 200 and standings(1) == booked_for_cern
    expect after == retried.body or (after == before and reply.end is not :status(200))
  })
}

// ## What the database refuses of new times

test "the database lets a held shift's times change, within the rules, and nothing else of it" {
  with_spring(s => {
    _ = (add_period("Summer"), add_job("Magnet"))
    _ = qualify(s.ann, 2, :qualified)
    for shift in [s.day, add_shift(s.period, s.job, 24)] { _ = claim_shift(s.ann, shift) }
    go_to_hour(1)
    expect correct_to(s.night, [works(s.ann)]).status() == 201

    refused: List<(Sql, Text)> = [
      ("period_id = 2", "held_shift_keeps_all_but_times"),
      ("job_id = 2", "held_shift_keeps_all_but_times"),
      ("places = 3", "held_shift_keeps_all_but_times"),
      ("credit = 2, ends_at = '2027-03-03 16:00Z'", "held_shift_keeps_all_but_times"),
      ("starts_at = '2027-03-01 22:00Z', ends_at = '2027-03-01 23:00Z'", "new_start_is_in_future"),
      ("ends_at = '2027-03-11 00:00:00.000001Z'", "new_times_are_short_enough"),
      ("starts_at = '2027-03-02 15:59Z'", "new_times_overlap_no_stint"),
      (
        "starts_at = '2027-03-02 07:59Z', ends_at = '2027-03-02 08:00Z'",
        "new_times_overlap_no_stint",
      ),
    ]
    for (change, rule) in refused {
      expect database_refuses("update shift set {change} where id = 3", rule)
    }

    expect not database_refuses("update shift set starts_at = '2027-03-02 16:00Z' where id = 3", "")
  })
}

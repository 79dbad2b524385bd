import tasks
import server/scenarios { TestClient, anonymous }
import server/test_db
import server/two_worlds
import ./scenes {
  Colleague, add_shift, answer_swap, cancel, claim_shift, coordinator, crew_of, database_refuses,
  go_to_hour, listed, offer, propose, qualify, refusal, remove, set_up_spring, standings,
  with_server, with_spring,
}

with scenarios

test "an exchange moves both shifts and their credit, and a second acceptance moves nothing" {
  with_spring(s => {
    _ = claim_shift(s.ann, s.night)
    _ = claim_shift(s.bo, s.day)
    id = offer(s.ann, s.bo, s.night, s.day)
    expect standings(s.period) == ["CERN 4.50 0.00 1.00", "DESY 1.50 0.00 2.00"]

    for _ in 0..2 {
      expect answer_swap(s.bo, id, "accept").text_at("status") == "accepted"
      expect crew_of(s.night) == [s.bo.id] and crew_of(s.day) == [s.ann.id]
      expect standings(s.period) == ["CERN 4.50 0.00 2.00", "DESY 1.50 0.00 1.00"]
    }
  })
}

test "an old acceptance doesn't move a shift that has since come back" {
  with_spring(s => {
    _ = claim_shift(s.ann, s.night)
    id = offer(s.ann, s.bo, s.night)
    _ = answer_swap(s.bo, id, "accept")
    _ = answer_swap(s.ann, offer(s.bo, s.ann, s.night), "accept")
    expect answer_swap(s.bo, id, "accept").status() == 200
    expect crew_of(s.night) == [s.ann.id]
  })
}

test "only its two members answer a swap, and the first answer is final" {
  with_spring(s => {
    _ = claim_shift(s.ann, s.night)
    id = offer(s.ann, s.bo, s.night)
    expect refusal(propose(s.ann, s.bo, s.night)) == "already_proposed"
    expect answer_swap(s.ann, id, "accept").status() == 403
    expect answer_swap(s.bo, id, "withdraw").status() == 403
    expect answer_swap(s.tim, id, "accept").status() == 404
    expect s.lee.client.get("/swaps/{id}").status() == 404
    expect coordinator().get("/swaps?status=pending").int_at("items.size") == 1

    expect answer_swap(s.bo, id, "decline").text_at("status") == "declined"
    expect refusal(answer_swap(s.bo, id, "accept")) == "swap_closed"
    again = offer(s.ann, s.bo, s.night)
    expect answer_swap(s.ann, again, "withdraw").text_at("status") == "withdrawn"
    expect refusal(answer_swap(s.bo, again, "accept")) == "swap_closed"
    expect s.bo.client.get("/swaps").int_at("items.size") == 2
    expect s.bo.client.get("/swaps?status=pending").int_at("items.size") == 0
    expect database_refuses(
      "update swap set status = 'pending' where id = 1",
      "swap_is_answered_once",
    )
  })
}

test "a swap can't leave a trainee alone, on either side" {
  with_spring(s => {
    for member in [s.ann, s.tim] { _ = claim_shift(member, s.night) }
    _ = claim_shift(s.bo, s.day)
    expect refusal(propose(s.bo, s.tim, s.day)) == "trainee_alone"
    expect refusal(propose(s.tim, s.bo, s.night, s.day)) == "trainee_alone"
    expect answer_swap(s.bo, offer(s.ann, s.bo, s.night, s.day), "accept").status() == 200
  })
}

test "a swap is checked again when it's accepted, and a refusal moves neither shift" {
  with_spring(s => {
    for member in [s.ann, s.tim] { _ = claim_shift(member, s.night) }
    for member in [s.cy, s.bo] { _ = claim_shift(member, s.day) }
    id = offer(s.tim, s.bo, s.night, s.day)
    _ = cancel(s.cy, s.day)
    expect refusal(answer_swap(s.bo, id, "accept")) == "trainee_alone"
    expect crew_of(s.night) == [s.ann.id, s.tim.id] and crew_of(s.day) == [s.bo.id]

    _ = claim_shift(s.cy, s.day)
    go_to_hour(0)
    expect refusal(answer_swap(s.bo, id, "accept")) == "shift_started"
  })
}

test "a swap needs shifts that its members hold, and are trained and free to take" {
  with_spring(s => {
    late = add_shift(s.period, s.job, 4)
    _ = claim_shift(s.ann, s.night)
    _ = claim_shift(s.bo, late)
    expect refusal(propose(s.cy, s.ann, s.day)) == "not_held"
    expect refusal(propose(s.ann, s.cy, s.night, s.day)) == "not_held"
    expect refusal(propose(s.ann, s.cy, s.night, s.night)) == "not_held"
    expect refusal(propose(s.ann, s.ann, s.night)) == "already_held"
    expect refusal(propose(s.ann, s.lee, s.night)) == "not_trained"
    expect refusal(propose(s.ann, s.bo, s.night)) == "overlap"
    _ = remove(s.cy)
    expect refusal(propose(s.ann, s.cy, s.night)) == "member_left"

    // Two shifts that overlap can still be exchanged.
    expect answer_swap(s.bo, offer(s.ann, s.bo, s.night, late), "accept").status() == 200
  })
}

test "a swap lapses when either place is given up, even if it's claimed again" {
  with_spring(s => {
    _ = claim_shift(s.ann, s.night)
    _ = claim_shift(s.bo, s.day)
    for (member, shift) in [(s.ann, s.night), (s.bo, s.day)] {
      id = offer(s.ann, s.bo, s.night, s.day)
      _ = cancel(member, shift)
      _ = claim_shift(member, shift)
      expect refusal(answer_swap(s.bo, id, "accept")) == "swap_closed"
      expect s.ann.client.get("/swaps/{id}").text_at("status") == "lapsed"
    }
  })
}

test "a swap that's accepted twice at once moves its shifts once" {
  with_spring(s => {
    _ = claim_shift(s.ann, s.night)
    _ = claim_shift(s.bo, s.day)
    id = offer(s.ann, s.bo, s.night, s.day)
    statuses =
      simulate(only: [], () => tasks.map_index(2, _ => answer_swap(s.bo, id, "accept").status()))
    expect statuses == [200, 200]
    expect standings(s.period) == ["CERN 4.50 0.00 2.00", "DESY 1.50 0.00 1.00"]
  })
}

test "a shift that's offered to two members, who accept at once, goes to one" {
  with_spring(s => {
    _ = claim_shift(s.ann, s.night)
    takers = [s.cy, s.bo]
    ids = takers.map(taker => offer(s.ann, taker, s.night))
    statuses = simulate(
      only: [],
      () => tasks.map_index(2, i => answer_swap(takers[i], ids[i], "accept").status()),
    )
    expect statuses.sorted() == [200, 409]
    expect crew_of(s.night) == [if statuses[0] == 200 { s.cy.id } else { s.bo.id }]
  })
}

test "both qualified members of a crew hand over to trainees at once" {
  with_spring(s => {
    _ = qualify(s.lee, s.job, :trainee)
    shift = add_shift(s.period, s.job, 16, places: 3)
    for member in [s.ann, s.cy] { _ = claim_shift(member, shift) }
    (to_tim, to_lee) = (offer(s.ann, s.tim, shift), offer(s.cy, s.lee, shift))
    (first, second) = simulate(only: [], () => {
      tasks.all(
        () => answer_swap(s.tim, to_tim, "accept"),
        () => answer_swap(s.lee, to_lee, "accept"),
      )
    })

    expect refusal(if first.status() == 200 { second } else { first }) == "trainee_alone"
    expect crew_of(shift)
      == if first.status() == 200 { [s.tim.id, s.cy.id] } else { [s.ann.id, s.lee.id] }
  })
}

test "whatever fails, an exchange is whole or absent, and a retry completes it" {
  set_time_limit(120s)
  with_spring(s => {
    _ = claim_shift(s.ann, s.night)
    _ = claim_shift(s.bo, s.day)
    id = offer(s.ann, s.bo, s.night, s.day)
    reply = simulate(() => answer_swap(s.bo, id, "accept"))

    is_accepted = s.ann.client.get("/swaps/{id}").text_at("status") == "accepted"
    if reply.end is :status(200) { expect is_accepted }
    expect crew_of(s.night) + crew_of(s.day)
      == if is_accepted { [s.bo.id, s.ann.id] } else { [s.ann.id, s.bo.id] }

    expect answer_swap(s.bo, id, "accept").status() == 200
    expect standings(s.period) == ["CERN 4.50 0.00 2.00", "DESY 1.50 0.00 1.00"]
  })
}

test "a proposal that's repeated under its idempotency key isn't made again, even once it's closed" {
  with_spring(s => {
    _ = claim_shift(s.ann, s.night)
    ann = Colleague { id: s.ann.id, client: s.ann.client.with_header("idempotency-key", "k") }
    id = offer(ann, s.bo, s.night)
    _ = answer_swap(s.bo, id, "decline")
    expect offer(ann, s.bo, s.night) == id
    expect s.bo.client.get("/swaps").int_at("items.size") == 1
  })
}

// Ann offers Bo shift 1 for his shift 2. She's member 1, at institute 1, and he's 4, at 2.
fn with_pending_exchange(scene: fn()) {
  with_spring(s => {
    _ = claim_shift(s.ann, s.night)
    _ = claim_shift(s.bo, s.day)
    _ = offer(s.ann, s.bo, s.night, s.day)
    scene()
  })
}

test "the database refuses an acceptance that leaves either side where it was" {
  with_pending_exchange(() => {
    expect database_refuses(
      """
        with given as (delete from booking where shift_id = 1),
          taken as (insert into booking values (1, 4, 2, 'qualified'))
        update swap set status = 'accepted'
        """,
      "acceptance_moves_wanted_shift",
    )
    expect database_refuses(
      """
        with given as (delete from booking where shift_id = 2),
          taken as (insert into booking values (2, 1, 1, 'qualified'))
        update swap set status = 'accepted'
        """,
      "acceptance_moves_offered_shift",
    )
  })
}

test "the database refuses an acceptance that copies a place, or gives it to someone else" {
  with_pending_exchange(() => {
    expect database_refuses(
      """
        with given as (delete from booking where shift_id = 2),
          taken as (insert into booking values (1, 4, 2, 'qualified'), (2, 1, 1, 'qualified'))
        update swap set status = 'accepted'
        """,
      "acceptance_moves_offered_shift",
    )
    expect database_refuses(
      """
        with given as (delete from booking),
          taken as (insert into booking values (1, 4, 2, 'qualified'), (2, 5, 2, 'qualified'))
        update swap set status = 'accepted'
        """,
      "acceptance_moves_wanted_shift",
    )
  })
}

test "the database refuses a swap that moves the shifts and leaves their credit behind" {
  with_pending_exchange(() => {
    expect database_refuses(
      """
        with given as (delete from booking),
          taken as (insert into booking values (1, 4, 1, 'qualified'), (2, 1, 2, 'qualified'))
        update swap set status = 'accepted'
        """,
      "booking_has_members_institute",
    )
  })
}

test "the database refuses a swap that stays pending without its places, or changes its terms" {
  with_pending_exchange(() => {
    expect database_refuses("delete from booking where shift_id = 1", "pending_swap_has_its_places")
    expect database_refuses("delete from booking where shift_id = 2", "pending_swap_has_its_places")
    expect database_refuses("update swap set wanted_shift_id = null", "swap_keeps_its_terms")
    expect database_refuses(
      "insert into swap values (2, 4, 1, 1, null, 'accepted')",
      "swap_begins_pending",
    )
  })
}

// ## A swap outlasts its shifts

test "an accepted swap stays when its shifts are deleted, and accepting it again moves nothing" {
  with_spring(s => {
    _ = claim_shift(s.ann, s.night)
    _ = claim_shift(s.cy, s.day)
    id = offer(s.ann, s.cy, s.night, s.day)
    accepted = answer_swap(s.cy, id, "accept").body
    expect accepted.contains(`"offered_shift_id":1,"wanted_shift_id":2,"status":"accepted"`)
    _ = cancel(s.cy, s.night)
    report = standings(s.period)

    expect coordinator().delete("/shifts/{s.night}").status() == 204
    expect coordinator().get("/shifts/{s.night}").status() == 404
    for client in [s.ann.client, s.cy.client, coordinator()] {
      expect client.get("/swaps/{id}").body == accepted
    }

    expect s.bo.client.get("/swaps/{id}").status() == 404
    again = answer_swap(s.cy, id, "accept")
    expect again.status() == 200 and again.body == accepted
    expect crew_of(s.day) == [s.ann.id] and standings(s.period) == report

    _ = cancel(s.ann, s.day)
    expect coordinator().delete("/shifts/{s.day}").status() == 204
    expect s.ann.client.get("/swaps/{id}").body == accepted
  })
}

test "declined, withdrawn and lapsed swaps stay when their shift is deleted, and stay closed" {
  with_spring(s => {
    _ = claim_shift(s.ann, s.night)
    declined = offer(s.ann, s.cy, s.night)
    _ = answer_swap(s.cy, declined, "decline")
    withdrawn = offer(s.ann, s.cy, s.night)
    _ = answer_swap(s.ann, withdrawn, "withdraw")
    lapsed = offer(s.ann, s.bo, s.night)
    _ = cancel(s.ann, s.night)
    expect coordinator().delete("/shifts/{s.night}").status() == 204

    expect listed(s.ann.client, "/swaps") == [declined, withdrawn, lapsed]
    for (id, status, recipient) in [
      (declined, "declined", s.cy),
      (withdrawn, "withdrawn", s.cy),
      (lapsed, "lapsed", s.bo),
    ] {
      expect listed(s.ann.client, "/swaps?status={status}") == [id]
      expect refusal(answer_swap(recipient, id, "accept")) == "swap_closed"
    }

    expect answer_swap(s.cy, declined, "decline").text_at("status") == "declined"
    expect answer_swap(s.ann, withdrawn, "withdraw").text_at("status") == "withdrawn"
  })
}

test "the database refuses to delete a swap" {
  with_spring(s => {
    _ = claim_shift(s.ann, s.night)
    _ = answer_swap(s.cy, offer(s.ann, s.cy, s.night), "accept")
    expect database_refuses("delete from swap", "swap_is_kept")
  })
}

// ## Who sees a swap

test "a member lists only their own swaps, and a leader doesn't list their members'" {
  with_spring(s => {
    _ = claim_shift(s.ann, s.night)
    _ = claim_shift(s.bo, s.day)
    ann_to_bo = offer(s.ann, s.bo, s.night)
    bo_to_cy = offer(s.bo, s.cy, s.day)
    ann_to_cy = offer(s.ann, s.cy, s.night)
    _ = answer_swap(s.cy, bo_to_cy, "decline")

    expect listed(coordinator(), "/swaps") == [ann_to_bo, bo_to_cy, ann_to_cy]
    expect listed(s.ann.client, "/swaps") == [ann_to_bo, ann_to_cy]
    expect listed(s.bo.client, "/swaps") == [ann_to_bo, bo_to_cy]
    expect listed(s.cy.client, "/swaps") == [bo_to_cy, ann_to_cy]
    expect listed(s.bo.client, "/swaps?status=pending") == [ann_to_bo]
    expect listed(s.ann.client, "/swaps?status=declined") == []
    for outsider in [s.lee, s.tim] { expect listed(outsider.client, "/swaps") == [] }
  })
}

const swap_lists: List<Text> = ["/swaps?limit=1", "/swaps?status=pending", "/swaps?status=declined"]

// Swaps are numbered in order, so proposing one shows how many there have been.
test "nobody else can tell that two members have a swap, except from a later swap's id" {
  set_time_limit(10m)
  two_worlds.run(
    with_server,
    worlds => {
      s = set_up_spring()
      _ = qualify(s.tim, s.job, :qualified)
      _ = claim_shift(s.ann, s.night)
      _ = claim_shift(s.bo, s.day)
      _ = claim_shift(s.tim, s.night)
      _ = offer(s.tim, s.bo, s.night)
      id = worlds
        .secretly(
          owner: s.ann.client,
          outsiders: [s.tim.client, s.lee.client, anonymous()],
          () => propose(s.ann, s.bo, s.night, s.day),
        )
        .int_at("id")
      worlds.also_get(swap_lists + ["/swaps/{id}"])
    },
    except: ["POST /swaps"],
  )
}

test "a third member can't tell what a swap's terms are, even by proposing their own" {
  set_time_limit(10m)
  two_worlds.run(with_server, worlds => {
    s = set_up_spring()
    _ = qualify(s.tim, s.job, :qualified)
    _ = claim_shift(s.ann, s.night)
    _ = claim_shift(s.bo, s.day)
    _ = claim_shift(s.tim, s.night)
    _ = worlds.secretly_either(
      owner: s.ann.client,
      outsiders: [s.tim.client],
      () => propose(s.ann, s.bo, s.night, s.day),
      () => propose(s.ann, s.cy, s.night),
    )
    _ = propose(s.tim, s.bo, s.night, s.day)
    worlds.also_get(swap_lists)
  })
}

// The access test can't run its queries around this route.
test "a proposal adds one swap, in its sender's name, and changes nothing else" {
  with_spring(s => {
    _ = claim_shift(s.ann, s.night)
    _ = claim_shift(s.bo, s.day)
    _ = offer(s.bo, s.cy, s.day)
    before = test_db.read_rows()

    forged = `{"proposer_id":1,"recipient_id":5,"offered_shift_id":1}`
    expect s.lee.client.post("/swaps", forged).status() == 400
    expect refusal(propose(s.lee, s.cy, s.night)) == "not_held"
    expect coordinator().post("/swaps", `{"recipient_id":5,"offered_shift_id":1}`).status() == 403
    expect test_db.read_rows() == before

    _ = offer(s.ann, s.bo, s.night, s.day)
    after = test_db.read_rows()
    expect after.filter(row => before.has(row)) == before
    expect after.filter(row => not before.has(row)).map(row => "{row.table} {row.value}") == [
      `swap {"id":2,"proposer_id":1,"recipient_id":4,`
        + `"offered_shift_id":1,"wanted_shift_id":2,"status":"pending"}`,
    ]
  })
}

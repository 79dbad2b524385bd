import json
import sql
import tasks
import server/scenarios { Reply, TestClient, anonymous }
import ./scenes {
  Colleague, add_institute, add_leader, add_member, add_period, add_shift, answer_swap, cancel,
  claim_shift, coordinator, correct_to, crew_of, database_refuses, go_to_hour, in_full, listed,
  move_member, new_correction, new_shift, offer, open_period, propose, qualify, refusal, remove,
  retime, set_role, sign_in_as, standings, stints_in, unqualify, with_ann_on_night,
  with_trainee_on_night, works,
}

with scenarios

fn crew_now(shift_id: Int) -> List<Text> {
  stints_in(coordinator().get("/shifts/{shift_id}"), "crew")
}

test "a correction gives a no-show's credit to their stand-in, or to nobody" {
  with_ann_on_night(s => {
    go_to_hour(9)
    made = correct_to(1, [works(s.bo)])
    expect made.status() == 201 and made.int_at("id") == 1 and made.int_at("shift_id") == 1
    expect made.text_at("reason") == "As in the logbook"
    expect made.text_at("made_at").starts_with("2027-03-02T09:00")
    expect stints_in(made, "before") == ["1 qualified 00:00-08:00 1.00 for 1"]
    expect stints_in(made, "after") == ["4 qualified 00:00-08:00 1.00 for 2"]
    expect standings(1) == ["CERN 4.50 0.00 0.00", "DESY 1.50 1.00 0.00"]
    expect listed(s.cy.client, "/shifts?member_id={s.bo.id}") == [1]
    expect listed(s.cy.client, "/shifts?member_id={s.ann.id}") == []
    expect refusal(correct_to(1, [works(s.bo)])) == "unchanged"

    expect correct_to(1, []).json_at("before") == made.json_at("after")
    expect standings(1) == ["CERN 4.50 0.00 0.00", "DESY 1.50 0.00 0.00"]
    expect crew_now(1) == [] and refusal(correct_to(1, [])) == "unchanged"
    expect listed(s.cy.client, "/corrections?shift_id=1") == [1, 2]
    expect listed(s.cy.client, "/corrections?shift_id=1&institute_id={s.cern}") == [1]
  })
}

test "a place can be split, and a trainee's companions can take turns" {
  with_ann_on_night(s => {
    go_to_hour(9)
    others = [works(s.tim), works(s.ann, to: 1h), works(s.ann, from: 2h)]
    expect correct_to(1, others + [works(s.bo, 1h, 2h)]).status() == 201
    expect crew_now(1) == [
      "1 qualified 00:00-01:00 0.12 for 1",
      "1 qualified 02:00-08:00 0.75 for 1",
      "2 trainee 00:00-08:00 1.00 for 1",
      "4 qualified 01:00-02:00 0.13 for 2",
    ]
    expect standings(1) == ["CERN 4.50 1.87 0.00", "DESY 1.50 0.13 0.00"]
    expect refusal(correct_to(1, others + [works(s.bo, 1h + 1s, 2h)])) == "trainee_alone"
    expect refusal(correct_to(1, others + [works(s.bo, 1h - 1s, 2h)])) == "shift_full"
    expect refusal(correct_to(1, [works(s.bo, 1h, 2h)] + others.reversed())) == "unchanged"
  })
}

test "stints that touch aren't merged" {
  with_ann_on_night(s => {
    go_to_hour(9)
    expect refusal(correct_to(1, [works(s.ann, 0h, 8h)])) == "unchanged"
    halves = [works(s.ann, from: 4h + 1us), works(s.ann, to: 4h + 1us)]
    expect stints_in(correct_to(1, halves), "after")
      == ["1 qualified 00:00-04:00 0.50 for 1", "1 qualified 04:00-08:00 0.50 for 1"]
    expect s.ann.client.get("/shifts/1").text_at("crew.0.ends_at") == "2027-03-02T04:00:00.000001Z"
    expect refusal(correct_to(1, halves)) == "unchanged"
    expect listed(s.ann.client, "/shifts?member_id={s.ann.id}") == [1]
  })
}

test "a stint goes by how its member stood when it started" {
  with_ann_on_night(s => {
    eve = add_member("eve", s.desy)
    _ = remove(s.cy)
    go_to_hour(9)
    _ = move_member(s.cy, s.desy)
    for member in [s.tim, eve] { _ = qualify(member, 1, :qualified) }
    _ = move_member(s.bo, s.cern)
    _ = unqualify(s.bo, 1)
    _ = remove(s.bo)

    go_to_hour(10)
    expect refusal(correct_to(1, [works(s.cy)])) == "member_left"
    expect refusal(correct_to(1, [works(eve)])) == "not_trained"
    expect refusal(correct_to(1, [works(s.tim)])) == "trainee_alone"
    expect stints_in(correct_to(1, [works(s.bo), works(s.tim)]), "after")
      == ["2 trainee 00:00-08:00 1.00 for 1", "4 qualified 00:00-08:00 1.00 for 2"]
    expect standings(1) == ["CERN 4.50 1.00 0.00", "DESY 1.50 1.00 0.00"]
  })
}

test "someone who moves during a week on call earns for each institute in turn" {
  with_ann_on_night(s => {
    week = new_shift(1, 1, 24, hours: 192, places: 1, credit: 10_000)
    id = coordinator().post("/shifts", week).int_at("id")
    go_to_hour(34)
    _ = move_member(s.bo, s.cern)
    go_to_hour(216)
    crew = [works(s.bo, to: 88h), works(s.cy, 88h, 152h), works(s.bo, from: 152h)]
    expect stints_in(correct_to(id, crew), "after") == [
      "4 qualified 00:00-16:00 3333.33 for 2",
      "4 qualified 08:00-00:00 3333.34 for 1",
      "5 qualified 16:00-08:00 3333.33 for 2",
    ]
  })
}

test "a correction that's refused changes nothing" {
  with_ann_on_night(s => {
    in_draft = add_shift(add_period("Draft"), 1, 0)
    expect refusal(correct_to(1, [works(s.bo)])) == "not_started"
    expect refusal(correct_to(1, [])) == "not_started"

    go_to_hour(9)
    expect s.lee.client.post("/shifts/1/corrections", new_correction([])).status() == 403
    expect correct_to(99, []).status() == 404
    expect correct_to(1, [works(Colleague { ..s.bo, id: 99 })]).status() == 404
    for body in [
      new_correction([], reason: ""),
      new_correction([], reason: "e".repeat(501)),
      json.object().put("reason", "No crew").finish(),
      new_correction(List.filled_by(201, i => works(s.bo, 1m * i, 1m * (i + 1)))),
      new_correction([works(s.bo, to: 8h + 1s)]),
      new_correction([works(s.bo, from: -1s)]),
      new_correction([works(s.bo, from: 8h)]),
      new_correction([works(s.bo, 3h, 3h)]),
    ] {
      expect coordinator().post("/shifts/1/corrections", body).status() == 400
    }

    expect refusal(correct_to(1, [works(s.ann, to: 5h), works(s.ann, from: 4h)])) == "overlap"
    expect refusal(correct_to(in_draft, [works(s.bo)])) == "period_not_open"
    expect listed(s.cy.client, "/corrections") == []
    expect standings(1) == ["CERN 4.50 1.00 0.00", "DESY 1.50 0.00 0.00"]
  })
}

test "a claim and a correction each say in their own words that there's no room" {
  with_trainee_on_night(s => {
    _ = claim_shift(s.bo, 1)
    expect in_full(claim_shift(s.cy, 1)) == "409 shift_full: Shift 1 has no free place."

    go_to_hour(2)
    crew = [works(s.ann), works(s.tim), works(s.bo)]
    expect in_full(correct_to(1, crew + [works(s.cy)]))
      == "409 shift_full: Shift 1 would have more people than places."
    expect in_full(correct_to(1, crew + [works(s.bo)]))
      == "409 overlap: A member would have two stints at once on shift 1."
  })
}

test "a correction is refused for a stint's times, its member, the start, and then the period" {
  with_trainee_on_night(s => {
    _ = retime(2, 24h, 32h)
    stranger = Colleague { ..s.bo, id: 99 }
    expect correct_to(2, [works(stranger)]).status() == 404
    expect correct_to(2, [works(stranger, to: 33h)]).status() == 400

    in_draft = add_shift(add_period("Draft"), 1, 0)
    expect refusal(correct_to(in_draft, [works(s.tim)])) == "not_started"
    go_to_hour(2)
    expect refusal(correct_to(in_draft, [works(s.tim)])) == "period_not_open"
  })
}

test "corrections are listed as they were made, in pages, and by filters that combine" {
  with_ann_on_night(s => {
    summer = add_period("Summer")
    later = add_shift(summer, 1, 8)
    _ = open_period(summer)
    go_to_hour(9)
    made = [
      correct_to(later, [works(s.bo)]),
      correct_to(1, [works(s.cy, from: 4h), works(s.bo), works(s.cy, to: 2h)]),
      correct_to(later, [works(s.ann)]),
      correct_to(later, []),
      correct_to(1, []),
    ]

    items = "[{made.map(reply => reply.body).join(",")}]"
    expect coordinator().get("/corrections").json_at("items") == items
    expect s.tim.client.get("/corrections").json_at("items")
      == items.replace(`"As in the logbook"`, "null")
    next = coordinator().get("/corrections?limit=2").text_at("next")
    expect coordinator().get("/corrections?after={next}").json_at("items.0") == made[2].body
    expect listed(s.tim.client, "/corrections?period_id={summer}") == [1, 3, 4]
    expect listed(s.tim.client, "/corrections?institute_id={s.cern}") == [2, 3, 4]
    expect listed(s.tim.client, "/corrections?institute_id={s.desy}&period_id={summer}") == [1, 3]
    expect listed(s.tim.client, "/corrections?shift_id=1&period_id={summer}") == []
    expect anonymous().get("/corrections").status() == 401
  })
}

// ## Who reads a reason

fn reasons_shown_to(client: TestClient) -> List<Text> {
  page = client.get("/corrections")
  List.filled_by(page.int_at("items.size"), i => page.json_at("items.{i}.reason"))
}

test "a reason is for the coordinator, the members of both crews, and their institutes' leaders" {
  with_trainee_on_night(s => {
    (kim, di) = (add_leader("kim", s.desy), add_leader("di", add_institute("IHEP")))
    (illness, logbook) = (`"Ann has migraine"`, `"As in the logbook"`)
    go_to_hour(9)
    body = new_correction([works(s.bo), works(s.tim)], reason: "Ann has migraine")
    made = coordinator().post("/shifts/1/corrections", body)
    expect made.json_at("reason") == illness
    for client in [
      coordinator(),
      s.ann.client,
      s.bo.client,
      s.tim.client,
      s.lee.client,
      kim.client,
    ] {
      expect client.get("/corrections").json_at("items.0") == made.body
    }

    for outsider in [s.cy, di] {
      for filter in ["", "shift_id=1", "period_id=1", "institute_id=1", "institute_id=2"] {
        expect outsider.client.get("/corrections?{filter}").json_at("items.0")
          == made.body.replace(illness, "null")
      }
    }

    expect correct_to(1, [works(s.bo)]).status() == 201
    expect reasons_shown_to(s.ann.client) == [illness, "null"]
    expect reasons_shown_to(s.lee.client) == [illness, logbook]
    expect set_role(s.lee, :member).status() == 200
    expect reasons_shown_to(s.lee.client) == ["null", "null"]
  })
}

test "a member who moves still reads their reasons, and their new leader doesn't" {
  with_trainee_on_night(s => {
    di = add_leader("di", add_institute("IHEP"))
    go_to_hour(9)
    _ = correct_to(1, [])
    expect move_member(s.ann, 3).status() == 200
    for reader in [sign_in_as("ann", s.ann.id), s.lee] {
      expect reasons_shown_to(reader.client) == [`"As in the logbook"`]
    }

    expect reasons_shown_to(di.client) == ["null"]
  })
}

test "a member reads their institute's reasons only while they lead it" {
  with_trainee_on_night(s => {
    go_to_hour(2)
    expect correct_to(1, [works(s.bo), works(s.tim)]).status() == 201
    expect reasons_shown_to(s.cy.client) == ["null"]

    expect set_role(s.cy, :leader).status() == 200
    expect reasons_shown_to(sign_in_as("cy", s.cy.id).client) == [`"As in the logbook"`]

    expect move_member(s.cy, 1).status() == 200
    expect reasons_shown_to(sign_in_as("cy", s.cy.id).client) == ["null"]
  })
}

// ## Claims and swaps

test "someone who has been relieved is free for the rest of the shift, and their stand-in isn't" {
  with_ann_on_night(s => {
    next = add_shift(1, 1, 6)
    go_to_hour(4)
    expect refusal(correct_to(1, [works(s.ann, to: 5h), works(s.bo, from: 5h)])) == "not_started"
    expect correct_to(1, [works(s.ann, to: 3h), works(s.bo, from: 3h)]).status() == 201
    expect standings(1) == ["CERN 4.50 0.00 0.37", "DESY 1.50 0.00 0.63"]

    expect claim_shift(s.ann, next).status() == 201
    expect refusal(claim_shift(s.bo, next)) == "overlap"
    expect refusal(propose(s.ann, s.bo, next)) == "overlap"
    expect refusal(correct_to(1, [works(s.ann)])) == "overlap"

    go_to_hour(8)
    expect standings(1) == ["CERN 4.50 0.37 1.00", "DESY 1.50 0.63 0.00"]
    expect refusal(correct_to(next, [works(s.bo, from: 8h - 1s)])) == "overlap"
    expect correct_to(next, [works(s.bo, from: 8h)]).status() == 201
    expect correct_to(1, [works(s.ann)]).status() == 201
  })
}

fn status_of(swap_id: Int) -> Text { coordinator().get("/swaps/{swap_id}").text_at("status") }

test "a pending swap lapses once its giver is left out altogether, and an accepted one stays" {
  with_ann_on_night(s => {
    first = offer(s.ann, s.bo, 1)
    _ = answer_swap(s.bo, first, "accept")
    second = offer(s.bo, s.cy, 1)

    go_to_hour(9)
    expect correct_to(1, [works(s.bo, to: 4h)]).status() == 201 and status_of(second) == "pending"
    expect correct_to(1, [works(s.ann)]).status() == 201 and status_of(second) == "lapsed"
    expect status_of(first) == "accepted" and answer_swap(s.bo, first, "accept").status() == 200
    expect standings(1) == ["CERN 4.50 1.00 0.00", "DESY 1.50 0.00 0.00"]
  })
}

test "a correction lapses a swap that wants its shift, and leaves those of other shifts" {
  with_ann_on_night(s => {
    (of_ann, of_bo) = (add_shift(1, 1, 24), add_shift(1, 1, 48))
    _ = claim_shift(s.ann, of_ann)
    _ = claim_shift(s.bo, of_bo)
    (wanting, other) = (offer(s.bo, s.ann, of_bo, 1), offer(s.ann, s.cy, of_ann))

    go_to_hour(9)
    expect correct_to(1, []).status() == 201 and correct_to(1, [works(s.ann)]).status() == 201
    expect status_of(wanting) == "lapsed" and status_of(other) == "pending"
  })
}

// ## Races and failures

test "of corrections that race, each replaces the one before, and a repeat changes nothing" {
  with_ann_on_night(s => {
    go_to_hour(9)
    rivals = [s.bo, each(s.bo, s.cy)]
    replies = simulate(only: [], () => tasks.map_index(2, i => correct_to(1, [works(rivals[i])])))
    made = replies.filter(reply => reply.status() == 201).sorted_by(reply => reply.int_at("id"))
    expect stints_in(made[0], "before") == ["1 qualified 00:00-08:00 1.00 for 1"]
    if rivals[1].id == s.bo.id {
      expect refusal(replies[if replies[0].status() == 201 { 1 } else { 0 }]) == "unchanged"
    } else {
      expect made[1].json_at("before") == made[0].json_at("after")
    }

    expect crew_now(1) == stints_in(made[made.size - 1], "after")
  })
}

test "a member is put on a shift just as they claim, or are put on, another at that time" {
  is_claim = each(true, false)
  with_ann_on_night(s => {
    other = add_shift(1, 1, if is_claim { 6 } else { 2 })
    go_to_hour(4)
    (first, second) = simulate(only: [], () => {
      tasks.all(
        () => correct_to(1, [works(s.bo)]),
        () => if is_claim { claim_shift(s.bo, other) } else { correct_to(other, [works(s.bo)]) },
      )
    })

    expect refusal(if first.status() == 201 { second } else { first }) == "overlap"
    expect listed(s.bo.client, "/shifts?member_id={s.bo.id}")
      == [if first.status() == 201 { 1 } else { other }]
  })
}

test "whatever fails, a correction is whole or absent, and a retry makes it once" {
  set_time_limit(120s)
  with_ann_on_night(s => {
    swap = offer(s.ann, s.cy, 1)
    go_to_hour(9)
    (client, body) =
      (coordinator().with_header("idempotency-key", "k"), new_correction([works(s.bo)]))
    reply = simulate(() => client.post("/shifts/1/corrections", body))

    is_made = listed(s.cy.client, "/corrections").size == 1
    if reply.end is :status(201) { expect is_made }
    expect crew_of(1) == [if is_made { s.bo.id } else { s.ann.id }]
    expect status_of(swap) == if is_made { "lapsed" } else { "pending" }

    expect client.post("/shifts/1/corrections", body).status() == 201
    expect listed(s.cy.client, "/corrections").size == 1 and crew_of(1) == [s.bo.id]
  })
}

// ## What the database refuses

test "the database refuses to change, lose or add to a correction" {
  with_ann_on_night(s => {
    go_to_hour(9)
    _ = correct_to(1, [works(s.bo)])
    _ = correct_to(1, [])
    go_to_hour(10)
    refused: List<(Sql, Text)> = [
      ("update correction set reason = 'Other'", "correction_is_fixed"),
      ("delete from correction where id = 2", "correction_is_kept"),
      ("update stint set institute_id = 1", "stint_is_fixed"),
      ("delete from stint", "stint_is_kept"),
      ("insert into correction values (0, 1, 'First', now())", "correction_comes_last"),
      (
        "insert into stint select 2, 1, 5, 2, level, starts_at, ends_at, credit from stint",
        "stint_comes_with_correction",
      ),
    ]
    for (statement, rule) in refused { expect database_refuses(statement, rule) }
  })
}

// Corrects shift 1. Each row is a stint's member, level, first and last hours, and credit.
fn forged_correction(rows: Sql) -> Sql {
  """
    with made as (insert into correction values (9, 1, 'Forged', now()))
    insert into stint
    select 9, 1, who, 1, level, starts_at + a * interval '1 hour', starts_at + b * interval '1 hour', amount
    from shift, (values {rows}) crew (who, level, a, b, amount) where shift.id = 1
    """
}

test "the database refuses a correction that breaks a rule" {
  with_ann_on_night(s => {
    (booked, corrected, upcoming) = (add_shift(1, 1, 7), add_shift(1, 1, 7), add_shift(1, 1, 14))
    _ = claim_shift(s.bo, booked)
    expect database_refuses(
      forged_correction("(1, 'qualified', 0, 8, 1)"),
      "correction_is_of_started_shift",
    )

    go_to_hour(9)
    _ = correct_to(corrected, [works(s.cy)])
    refused: List<(Sql, Text)> = [
      ("(1, 'qualified', 0, 1, 0.13)", "stint_earns_what_accrued"),
      ("(1, 'qualified', 0, 16, 2)", "stint_earns_what_accrued"),
      (
        "(1, 'qualified', 0, 8, 1), (4, 'qualified', 0, 4, 0.5), (5, 'qualified', 2, 4, 0.25)",
        "stint_has_a_place",
      ),
      ("(2, 'trainee', 0, 8, 1)", "trainees_stint_is_paired"),
      ("(2, 'trainee', 0, 8, 1), (1, 'qualified', 0, 4, 0.5)", "trainees_stint_is_paired"),
      ("(1, 'qualified', 0, 8, 1), (1, 'qualified', 4, 8, 0.5)", "one_stint_at_a_time"),
      ("(4, 'qualified', 0, 8, 1)", "one_stint_at_a_time"),
      ("(5, 'qualified', 0, 8, 1)", "one_stint_at_a_time"),
    ]
    for (rows, rule) in refused { expect database_refuses(forged_correction(rows), rule) }
    expect database_refuses(
      "insert into booking values ({upcoming}, 5, 2, 'qualified')",
      "booking_overlaps_no_stint",
    )
  })
}

// Putting the clock back stands for a transaction that began before the shift did.
test "a corrected shift stays as it was booked, even for a request that thinks it hasn't started" {
  with_ann_on_night(s => {
    unheld = add_shift(1, 1, 0)
    go_to_hour(0)
    expect correct_to(1, [works(s.ann, to: 1h)]).status() == 201
    expect correct_to(unheld, [works(s.cy)]).status() == 201

    go_to_hour(-1)
    for reply in [
      claim_shift(s.bo, 1),
      cancel(s.ann, 1),
      propose(s.ann, s.bo, 1),
      coordinator().put("/shifts/{unheld}/credit", `{"credit":0}`),
      coordinator().delete("/shifts/{unheld}"),
    ] {
      expect refusal(reply) == "shift_started"
    }

    refused: List<(Sql, Text)> = [
      ("insert into booking values (1, 4, 2, 'qualified')", "booking_begins_uncorrected"),
      ("update booking set level = level", "booking_changes_uncorrected"),
      ("delete from booking", "booking_ends_uncorrected"),
      ("update shift set credit = 0 where id = {unheld}", "corrected_shift_is_fixed"),
    ]
    for (statement, rule) in refused { expect database_refuses(statement, rule) }
  })
}

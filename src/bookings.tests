import tasks
import server/scenarios
import ./scenes {
  add_job, add_period, add_shift, cancel, claim_shift, coordinator, crew_of, database_refuses,
  go_to_hour, refusal, with_spring,
}

with scenarios

test "a trainee can only claim beside someone qualified, who then can't cancel first" {
  with_spring(s => {
    expect refusal(claim_shift(s.tim, s.night)) == "trainee_alone"
    expect claim_shift(s.ann, s.night).status() == 201
    expect claim_shift(s.tim, s.night).text_at("level") == "trainee"
    expect refusal(cancel(s.ann, s.night)) == "trainee_alone"
    expect refusal(coordinator().delete("/shifts/{s.night}/crew/{s.ann.id}")) == "trainee_alone"
    expect crew_of(s.night) == [s.ann.id, s.tim.id]

    expect cancel(s.tim, s.night).status() == 204 and cancel(s.ann, s.night).status() == 204
    expect refusal(cancel(s.ann, s.night)) == "not_held"
  })
}

test "a claim needs an open period, training for that job and a free place" {
  with_spring(s => {
    expect refusal(claim_shift(s.ann, add_shift(add_period("Draft"), s.job, 48)))
      == "period_not_open"
    expect refusal(claim_shift(s.ann, add_shift(s.period, add_job("Magnet"), 48))) == "not_trained"
    expect claim_shift(s.ann, s.night).status() == 201
    expect refusal(claim_shift(s.ann, s.night)) == "already_held"
    expect claim_shift(s.cy, s.night).status() == 201
    expect refusal(claim_shift(s.bo, s.night)) == "shift_full"
  })
}

test "a member's shifts may touch, but not overlap" {
  with_spring(s => {
    expect claim_shift(s.ann, s.night).status() == 201
    expect refusal(claim_shift(s.ann, add_shift(s.period, s.job, 7))) == "overlap"
    expect claim_shift(s.ann, s.day).status() == 201
    expect s.ann.client.get("/shifts?member_id={s.ann.id}").int_at("items.size") == 2
  })
}

test "a place is canceled only by its holder, their leader or the coordinator" {
  with_spring(s => {
    for member in [s.ann, s.bo] { _ = claim_shift(member, s.night) }
    expect s.tim.client.delete("/shifts/{s.night}/crew/{s.ann.id}").status() == 404
    expect s.lee.client.delete("/shifts/{s.night}/crew/{s.bo.id}").status() == 404
    expect s.lee.client.delete("/shifts/{s.night}/crew/{s.ann.id}").status() == 204
    expect coordinator().delete("/shifts/{s.night}/crew/{s.bo.id}").status() == 204
  })
}

test "a shift that's held keeps its credit, and one that has started keeps its crew" {
  with_spring(s => {
    _ = claim_shift(s.ann, s.night)
    expect refusal(coordinator().put("/shifts/{s.night}/credit", `{"credit":0}`)) == "shift_held"
    expect refusal(coordinator().delete("/shifts/{s.night}")) == "shift_held"

    go_to_hour(0)
    expect refusal(cancel(s.ann, s.night)) == "shift_started"
    expect refusal(claim_shift(s.cy, s.night)) == "shift_started"
  })
}

test "three members race for two places" {
  with_spring(s => {
    rivals = [s.ann, s.cy, s.bo]
    statuses =
      simulate(only: [], () => tasks.map_index(3, i => claim_shift(rivals[i], s.night).status()))
    expect statuses.sorted() == [201, 201, 409] and crew_of(s.night).size == 2
  })
}

test "a trainee claims just as their companion cancels" {
  with_spring(s => {
    _ = claim_shift(s.ann, s.night)
    (claimed, canceled) = simulate(only: [], () => {
      tasks.all(() => claim_shift(s.tim, s.night).status(), () => cancel(s.ann, s.night).status())
    })

    expect (claimed, canceled) == (201, 409) or (claimed, canceled) == (409, 204)
    expect crew_of(s.night).size == if claimed == 201 { 2 } else { 0 }
  })
}

test "a member claims two overlapping shifts at once" {
  with_spring(s => {
    both = [s.night, add_shift(s.period, s.job, 4)]
    statuses =
      simulate(only: [], () => tasks.map_index(2, i => claim_shift(s.ann, both[i]).status()))
    expect statuses.sorted() == [201, 409]
  })
}

test "the database refuses a bad crew, and any change to credit that's being earned" {
  with_spring(s => {
    for member in [s.ann, s.tim] { _ = claim_shift(member, s.night) }
    _ = add_shift(s.period, s.job, 4)
    expect database_refuses("delete from booking where level = 'qualified'", "trainee_is_paired")
    expect database_refuses("insert into booking values (1, 5, 2, 'qualified')", "crew_fits")
    expect database_refuses(
      "insert into booking values (3, 1, 1, 'qualified')",
      "booking_overlaps_no_stint",
    )
    expect database_refuses("update booking set shift_id = 2", "booking_changes_before_start")
    expect database_refuses("update shift set credit = 7", "held_shift_keeps_all_but_times")

    go_to_hour(8)
    expect database_refuses(
      "insert into booking values (2, 5, 2, 'qualified')",
      "booking_begins_before_start",
    )
    expect database_refuses("update booking set institute_id = 2", "booking_changes_before_start")
    expect database_refuses("delete from booking", "booking_ends_before_start")
  })
}

test "the database refuses a booking in a period that hasn't opened" {
  with_spring(s => {
    _ = add_shift(add_period("Draft"), s.job, 48)
    expect database_refuses(
      "insert into booking values (3, 1, 1, 'qualified')",
      "booking_is_in_open_period",
    )
  })
}

test "the database refuses to free earned credit by postponing or deleting its shift" {
  with_spring(s => {
    _ = claim_shift(s.ann, s.night)
    go_to_hour(8)
    expect database_refuses(
      """
        with freed as (delete from booking)
        update shift set starts_at = starts_at + '1 day', ends_at = ends_at + '1 day' where id = 1
        """,
      "started_shift_is_fixed",
    )
    expect database_refuses("delete from shift where id = 2", "started_shift_is_kept")
  })
}

import tasks
import server/scenarios
import server/test_db
import ./scenes {
  Spring, add_institute, add_job, add_leader, add_member, add_period, add_shift, coordinator,
  database_refuses, go_to_hour, new_member, open_period, refusal, with_server,
}

with scenarios

// Each is "institute: authors: credit".
fn stored_quotas() -> List<Text> {
  test_db.rows("""
    select concat_ws(': ', name, authors, credit) from quota join institute on id = institute_id
    order by period_id, id
    """)
    .map(cells => cells[0] else "null")
}

// CERN has two authors and DESY has one. The period's places are worth 10 credits.
fn draft_period() -> Int {
  (cern, desy) = (add_institute("CERN"), add_institute("DESY"))
  for (name, institute) in [("ann", cern), ("tim", cern), ("bo", desy)] {
    _ = add_member(name, institute)
  }

  _ = add_member("student", desy, is_author: false)

  (period, job) = (add_period("Spring"), add_job("Trigger"))
  _ = add_shift(period, job, 0, places: 1, credit: 1)
  _ = add_shift(period, job, 8, places: 2, credit: 4.5)
  period
}

test "opening a period divides the credit of all its places by authors" {
  with_server(() => {
    period = draft_period()
    expect add_leader("lee", 1).client.post("/periods/{period}/open", "").status() == 403
    expect open_period(period).json_at("total_credit") == "10.00"
    expect stored_quotas() == ["CERN: 3: 7.50", "DESY: 1: 2.50"]
  })
}

test "in a tie, the spare hundredth goes to the institute that was added first" {
  with_server(() => {
    institutes = ["IHEP", "DESY", "CERN"].map(name => add_institute(name))
    for institute in institutes.reversed() { _ = add_member("author {institute}", institute) }
    period = add_period("Spring")
    _ = add_shift(period, add_job("Trigger"), 0, places: 1, credit: 1)
    _ = open_period(period)
    expect stored_quotas() == ["IHEP: 1: 0.34", "DESY: 1: 0.33", "CERN: 1: 0.33"]
  })
}

test "a shift that started before its period opened is owed by nobody" {
  with_server(() => {
    period = draft_period()
    go_to_hour(1)
    expect open_period(period).json_at("total_credit") == "9.00"
  })
}

test "a period needs a shift and an author" {
  with_server(() => {
    period = add_period("Spring")
    expect refusal(open_period(period)) == "no_shifts"
    _ = add_shift(period, add_job("Trigger"), 0)
    _ = add_member("student", add_institute("CERN"), is_author: false)
    expect refusal(open_period(period)) == "no_authors"
  })
}

test "later authors, shifts and credit leave an open period's quotas alone" {
  with_server(() => {
    period = draft_period()
    _ = open_period(period)
    _ = add_member("ike", add_institute("IHEP"))
    expect coordinator().patch("/members/1", `{"is_author":false}`).status() == 200
    expect coordinator().put("/shifts/1/credit", `{"credit":50}`).status() == 200
    expect coordinator().delete("/shifts/2").status() == 204
    _ = add_shift(period, 1, 16)

    expect refusal(open_period(period)) == "period_open"
    expect refusal(coordinator().delete("/periods/{period}")) == "period_open"
    expect stored_quotas() == ["CERN: 2: 6.67", "DESY: 1: 3.33"]
  })
}

test "a period that's opened twice at once gets one set of quotas" {
  with_server(() => {
    period = draft_period()
    statuses = simulate(only: [], () => tasks.map_index(2, _ => open_period(period).status()))
    expect statuses.sorted() == [200, 409]
    expect stored_quotas() == ["CERN: 2: 6.67", "DESY: 1: 3.33"]
  })
}

test "an author who joins just as a period opens is counted in full, or not at all" {
  with_server(() => {
    period = draft_period()
    statuses = simulate(only: [], () => {
      tasks.all(
        () => open_period(period).status(),
        () => coordinator().post("/members", new_member("eve", 2)).status(),
      )
    })

    expect statuses == (200, 201)
    expect stored_quotas() == ["CERN: 2: 6.67", "DESY: 1: 3.33"]
      or stored_quotas() == ["CERN: 2: 5.00", "DESY: 2: 5.00"]
  })
}

test "the database refuses any change to an open period's quotas" {
  with_server(() => {
    _ = open_period(draft_period())
    _ = add_institute("IHEP")
    expect database_refuses("update quota set credit = 5", "quota_is_fixed")
    expect database_refuses("insert into quota values (1, 3, 1, 1)", "quotas_add_up")
    expect database_refuses("with q as (delete from quota) delete from period", "quota_is_kept")
    expect database_refuses("update period set opened_at = now()", "period_opens_once")
  })
}

test "the database refuses a late quota, even one of 0 that keeps the sum and the proportions" {
  with_server(() => {
    _ = draft_period()
    for id in [1, 2] { _ = coordinator().put("/shifts/{id}/credit", `{"credit":0}`) }
    _ = open_period(1)
    _ = add_member("ike", add_institute("IHEP"))
    expect database_refuses("insert into quota values (1, 3, 1, 0)", "quota_comes_with_opening")
  })
}

test "the database refuses an opening that gets the shares, the authors or the credit wrong" {
  with_server(() => {
    _ = draft_period()
    expect database_refuses(
      """
        with added as (insert into quota values (1, 1, 2, 6.68), (1, 2, 1, 3.32))
        update period set opened_at = now(), total_credit = 10
        """,
      "quotas_are_in_proportion",
    )
    expect database_refuses(
      """
        with added as (insert into quota values (1, 1, 2, 5), (1, 2, 2, 5))
        update period set opened_at = now(), total_credit = 10
        """,
      "opening_counts_authors",
    )
    expect database_refuses(
      """
        with added as (insert into quota values (1, 1, 2, 10))
        update period set opened_at = now(), total_credit = 10
        """,
      "opening_counts_authors",
    )
    expect database_refuses(
      """
        with added as (insert into quota values (1, 1, 2, 6), (1, 2, 1, 3))
        update period set opened_at = now(), total_credit = 9
        """,
      "opening_counts_credit",
    )
    expect database_refuses(
      """
        with added as (insert into quota values (2, 1, 1, 10))
        insert into period values (2, 'Summer', now(), now() + '1 day', now(), 10)
        """,
      "period_begins_as_draft",
    )
    expect open_period(1).status() == 200
  })
}

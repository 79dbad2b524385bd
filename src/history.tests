import sql
import server/db { Db }
import server/scenarios
import server/test_db
import ./database
import ./scenes {
  Spring, add_job, add_member, at_hour, correct_to, go_to_hour, move_member, qualify, refusal,
  remove, sign_in_as, standings, stints_in, unqualify, with_spring, with_upgrade, works,
}

with scenarios

// How the member stood for shift 1 at each of these hours, or the code of the refusal.
fn standing_at(member_id: Int, hours: [Int]) -> List<Text> {
  with db.Pool = db.new_pool(), Db = test_db.of_scene() {
    hours.map(hour => db.snapshot(tx => {
      shift = error.found(tx.find<Shift>(access.shifts(), 1))
      holder = holder_at(edit tx, member_id, shift, at_hour(hour)) catch e { return "{e.code}" }
      "{holder.level} at {holder.institute_id}"
    }))
  }
}

test "every change of a member's institute or level is remembered" {
  with_spring(s => {
    go_to_hour(1)
    eve = add_member("eve", s.cern)
    _ = qualify(eve, add_job("Magnet"), :qualified)
    go_to_hour(3)
    _ = qualify(eve, s.job, :trainee)
    go_to_hour(5)
    _ = qualify(eve, s.job, :qualified)
    _ = move_member(eve, s.desy)
    go_to_hour(7)
    _ = remove(eve)
    go_to_hour(9)
    _ = move_member(eve, s.cern)
    go_to_hour(11)
    _ = unqualify(eve, s.job)

    expect standing_at(eve.id, [0, 2, 4, 6, 8, 10, 12]) == [
      "member_left",
      "not_trained",
      "trainee at 1",
      "qualified at 2",
      "member_left",
      "qualified at 1",
      "not_trained",
    ]
  })
}

// ## Before the history began

// Ann, of CERN, holds a shift from hour 0 to 8. Bo is at DESY, and both are qualified.
const old_rows: List<Sql> = [
  "insert into institute values (1, 'CERN'), (2, 'DESY')",
  "insert into member values (default, 'ann', 1, 'member', true), (default, 'bo', 2, 'member', true)",
  "insert into job values (1, 'Trigger')",
  "insert into qualification values (1, 1, 'qualified'), (2, 1, 'qualified')",
  "insert into period values (1, 'Spring', '2027-03-02Z', '2027-04-01Z')",
  "insert into shift values (1, 1, 1, '2027-03-02Z', '2027-03-02 08:00Z', 2, 1)",
  """
    with quotas as (insert into quota values (1, 1, 1, 1), (1, 2, 1, 1))
    update period set opened_at = now(), total_credit = 2
    """,
  "insert into booking values (1, 1, 1, 'qualified')",
]

const move_ann: Sql = "update member set institute_id = 2 where id = 1"

test "a stint from before the upgrade goes by its member's booking, or else by the upgrade" {
  with_upgrade(database.before_history, old_rows, hour: 9, changes: [move_ann], () => {
    (ann, bo) = (sign_in_as("ann", 1), sign_in_as("bo", 2))
    expect standings(1) == ["CERN 1.00 1.00 0.00", "DESY 1.00 0.00 0.00"]
    expect stints_in(bo.client.get("/shifts/1"), "crew") == ["1 qualified 00:00-08:00 1.00 for 1"]

    _ = move_member(bo, 1)
    expect correct_to(1, [works(bo)]).status() == 201
    expect correct_to(1, [works(ann, to: 3h), works(bo, from: 3h)]).status() == 201
    expect standings(1) == ["CERN 1.00 0.37 0.00", "DESY 1.00 0.63 0.00"]
    expect refusal(correct_to(1, [works(add_member("eve", 1))])) == "member_left"
  })
}

test "on a shift that spans the upgrade, only the stints from before it go by the booking" {
  demote_ann: Sql = "update qualification set level = 'trainee' where member_id = 1"
  with_upgrade(database.before_history, old_rows, hour: 3, changes: [move_ann, demote_ann], () => {
    (ann, bo) = (sign_in_as("ann", 1), sign_in_as("bo", 2))
    go_to_hour(9)
    made = correct_to(1, [works(ann, 2h, 4h), works(ann, from: 4h), works(bo, from: 4h)])
    expect stints_in(made, "after") == [
      "1 qualified 02:00-04:00 0.25 for 1",
      "1 trainee 04:00-08:00 0.50 for 2",
      "2 qualified 04:00-08:00 0.50 for 2",
    ]
  })
}

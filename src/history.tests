import server/db { Db }
import server/scenarios
import server/test_db
import ./scenes {
  add_job, add_member, at_hour, coordinator, go_to_hour, move_member, qualify, unqualify,
  with_spring,
}

with scenarios

// How the member stood for shift 1 at each of these hours, or the code of the refusal.
fn standing_at(member_id: Int, hours: [Int]) -> List<Text> {
  with db.Pool = db.new_pool(), Db = test_db.of_scene() {
    hours.map(hour => db.snapshot(tx => {
      shift = error.found(tx.find<Shift>(access.shifts(), 1))
      holder = holder_at(edit tx, member_id, shift, at_hour(hour)) catch e { return "{e.code}" }
      "{holder.level} at {holder.institute_id}"
    }))
  }
}

test "every change of a member's institute or level is remembered" {
  with_spring(s => {
    go_to_hour(1)
    cy = add_member("cy", s.cern)
    _ = qualify(cy, add_job("Magnet"), :qualified)
    go_to_hour(3)
    _ = qualify(cy, s.job, :trainee)
    go_to_hour(5)
    _ = qualify(cy, s.job, :qualified)
    _ = move_member(cy, s.desy)
    go_to_hour(7)
    _ = coordinator().delete("/members/{cy.id}")
    go_to_hour(9)
    _ = move_member(cy, s.cern)
    go_to_hour(11)
    _ = unqualify(cy, s.job)

    expect standing_at(cy.id, [0, 2, 4, 6, 8, 10, 12]) == [
      "member_left",
      "not_trained",
      "trainee at 1",
      "qualified at 2",
      "member_left",
      "qualified at 1",
      "not_trained",
    ]
  })
}

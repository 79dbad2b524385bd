import sql
import tasks
import server/scenarios { Reply, anonymous, move_clock, wait }
import ./database
import ./scenes {
  Colleague, Spring, add_job, cancel, claim_shift, coordinator, correct_to, crew_of,
  database_refuses, go_to_hour, in_full, move_member, propose, qualify, refusal, remove, stints_in,
  unqualify, with_control_room, with_upgrade, works,
}

with scenarios

// Ways for a member to stop counting as a companion.
type Loss = revoked | demoted | removed

fn Loss.befall(self, member: Colleague) -> Reply {
  match self {
    :revoked => unqualify(member, 1)
    :demoted => qualify(member, 1, :trainee)
    :removed => remove(member)
  }
}

// What CERN and DESY have earned.
fn earned() -> List<Text> {
  report = coordinator().get("/periods/1/report")
  List.filled_by(2, i => report.json_at("institutes.{i}.earned"))
}

test "a trainee's only companion stays a member, and qualified, until their shift ends" {
  with_control_room(c => {
    _ = claim_shift(c.ann, 2)
    go_to_hour(2)
    for loss in Loss.all { expect refusal(loss.befall(c.ann)) == "trainee_alone" }
    expect refusal(remove(c.ann, by: c.lee)) == "trainee_alone"
    expect remove(c.ann, by: c.kim).status() == 404
    expect c.ann.client.get("/members/1/qualifications").text_at("items.0.level") == "qualified"
    expect crew_of(2) == [c.ann.id]

    expect qualify(c.ann, 1, :qualified).status() == 200
    expect move_member(c.ann, 2).status() == 200
    go_to_hour(8)
    expect remove(c.ann).status() == 204
    expect earned() == ["2.00", "0.00"]
  })
}

test "someone who has lost their standing stays on the crew, but is a companion only for the past" {
  loss = each(Loss.all)
  with_control_room(c => {
    _ = claim_shift(c.bo, 1)
    go_to_hour(2)
    before = coordinator().get("/shifts/1").body
    expect loss.befall(c.ann).status() == if loss is :demoted { 200 } else { 204 }
    expect coordinator().get("/shifts/1").body == before
    expect refusal(unqualify(c.bo, 1)) == "trainee_alone"
    expect refusal(correct_to(1, [works(c.ann), works(c.tim)])) == "trainee_alone"

    go_to_hour(9)
    expect stints_in(correct_to(1, [works(c.ann), works(c.tim)]), "after")
      == ["1 qualified 00:00-08:00 1.00 for 1", "2 trainee 00:00-08:00 1.00 for 1"]
    expect earned() == ["2.00", "0.00"]
  })
}

test "a companion can go once a stand-in covers all the rest of the trainee's stint" {
  with_control_room(c => {
    go_to_hour(2)
    expect correct_to(1, [works(c.ann), works(c.tim), works(c.bo, to: 4h)]).status() == 201
    expect refusal(remove(c.ann)) == "trainee_alone"
    expect correct_to(1, [works(c.tim), works(c.ann, to: 2h), works(c.cy, from: 2h)]).status()
      == 201
    expect remove(c.ann).status() == 204
    expect refusal(remove(c.cy)) == "trainee_alone"

    go_to_hour(8)
    expect earned() == ["1.25", "0.75"]
  })
}

test "a companion can go once the trainee's stint has ended" {
  with_control_room(c => {
    go_to_hour(2)
    expect correct_to(1, [works(c.ann), works(c.tim, to: 3h)]).status() == 201
    move_clock(59m)
    expect refusal(unqualify(c.ann, 1)) == "trainee_alone"
    go_to_hour(3)
    expect unqualify(c.ann, 1).status() == 204
  })
}

test "a trainee is whoever the crew lists as one, even if they've since qualified or left" {
  with_control_room(c => {
    go_to_hour(2)
    expect qualify(c.tim, 1, :qualified).status() == 200
    expect refusal(remove(c.ann)) == "trainee_alone"
    expect remove(c.tim).status() == 204
    expect refusal(remove(c.ann)) == "trainee_alone"
  })
}

fn alone_on(shift_id: Int) -> Text {
  "409 trainee_alone: That would leave a trainee on shift {shift_id} with nobody qualified."
}

test "whatever would leave a trainee alone gets the same refusal, which names a shift under way first" {
  with_control_room(c => {
    expect in_full(claim_shift(c.tim, 2)) == alone_on(2)
    for member in [c.ann, c.tim] { expect claim_shift(member, 2).status() == 201 }

    go_to_hour(2)
    for loss in Loss.all { expect in_full(loss.befall(c.ann)) == alone_on(1) }
    expect in_full(correct_to(1, [works(c.tim)])) == alone_on(1)
    expect correct_to(1, [works(c.bo), works(c.tim)]).status() == 201
    expect in_full(remove(c.ann)) == alone_on(2)
  })
}

test "a trainee's only companion can gain and lose a level for another job" {
  with_control_room(c => {
    magnet = add_job("Magnet")
    go_to_hour(2)
    expect qualify(c.ann, magnet, :qualified).status() == 200
    expect qualify(c.ann, magnet, :trainee).status() == 200
    expect unqualify(c.ann, magnet).status() == 204
    expect unqualify(c.ann, magnet).status() == 404
    expect refusal(remove(c.ann)) == "trainee_alone"
  })
}

test "someone who is brought back during their stint is a companion again" {
  with_control_room(c => {
    _ = claim_shift(c.bo, 1)
    go_to_hour(2)
    expect remove(c.ann).status() == 204
    expect refusal(remove(c.bo)) == "trainee_alone"
    expect move_member(c.ann, 2).status() == 200
    expect remove(c.bo).status() == 204

    go_to_hour(8)
    expect earned() == ["2.00", "1.00"]
  })
}

// ## What the database refuses

test "the database refuses to leave a trainee alone for the rest of a shift" {
  is_corrected = each(false, true)
  with_control_room(c => {
    _ = claim_shift(c.bo, 1)
    go_to_hour(2)
    if is_corrected {
      expect correct_to(1, [works(c.ann), works(c.tim, to: 5h), works(c.bo)]).status() == 201
    }

    expect remove(c.bo).status() == 204
    refused: List<(Sql, Text)> = [
      (
        "update member set institute_id = null, token_hash = null where id = 1",
        "leaving_keeps_company",
      ),
      ("update qualification set level = 'trainee' where member_id = 1", "new_level_keeps_company"),
      ("delete from qualification where member_id = 1", "new_level_keeps_company"),
      (
        """
          with made as (insert into correction values (9, 1, 'Forged', now()))
          insert into stint
          select 9, 1, member_id, institute_id, level, starts_at, ends_at, credit
          from booking join shift on shift.id = shift_id where member_id <> 1
          """,
        "correction_keeps_company",
      ),
    ]
    for (statement, rule) in refused { expect database_refuses(statement, rule) }
  })
}

// ## Races

test "of a trainee's two companions who go at once, one is refused" {
  set_time_limit(120s)
  loss = each(Loss.all)
  with_control_room(c => {
    _ = claim_shift(c.bo, 1)
    go_to_hour(2)
    (first, second) =
      simulate(only: [], () => tasks.all(() => loss.befall(c.ann), () => remove(c.bo)))
    expect refusal(if first.status() < 300 { second } else { first }) == "trainee_alone"
    expect first.status() < 300 or second.status() == 204
  })
}

// Putting the clock back stands for a transaction that began before the shift did.
test "a request that thinks the shift hasn't started can't rely on a companion who has since gone" {
  loss = each(Loss.all)
  with_control_room(c => {
    _ = (claim_shift(c.bo, 1), qualify(c.cy, 1, :trainee))
    go_to_hour(0)
    expect loss.befall(c.ann).status() < 300

    go_to_hour(-1)
    for reply in [cancel(c.bo, 1), propose(c.bo, c.cy, 1), loss.befall(c.bo)] {
      expect refusal(reply) == "trainee_alone"
    }
  })
}

test "a request that thinks the shift hasn't started can't take away its stand-in" {
  with_control_room(c => {
    go_to_hour(0)
    expect correct_to(1, [works(c.cy), works(c.tim)]).status() == 201
    go_to_hour(-1)
    for loss in Loss.all { expect refusal(loss.befall(c.cy)) == "trainee_alone" }
  })
}

test "a cancellation that's under way as the shift starts can't count on a companion who then goes" {
  set_time_limit(120s)
  lead = each(10ms, 20ms, 30ms, 40ms)
  with_control_room(c => {
    _ = claim_shift(c.bo, 1)
    go_to_hour(0)
    move_clock(-lead)
    (canceled, removed) = simulate(only: [], () => {
      tasks.all(
        () => cancel(c.bo, 1),
        () => {
          wait(lead)
          remove(c.ann)
        },
      )
    })

    expect [canceled.status(), removed.status()].sorted() == [204, 409]
  })
}

// ## A trainee whom an older build left alone

// Ann, Tim and Bo hold a shift from hour 0 to 8. Tim is a trainee, and the rest are qualified.
const old_rows: List<Sql> = [
  "insert into institute values (1, 'CERN')",
  "insert into member select id, 'someone', 1, 'member', true from generate_series(1, 4) id",
  "insert into job values (1, 'Trigger')",
  "insert into qualification select id, 1, case id when 2 then 'trainee' else 'qualified' end from member",
  "insert into period values (1, 'Spring', '2027-03-02Z', '2027-04-01Z')",
  "insert into shift values (1, 1, 1, '2027-03-02Z', '2027-03-02 08:00Z', 4, 1)",
  """
    with quotas as (insert into quota values (1, 1, 4, 4))
    update period set opened_at = now(), total_credit = 4
    """,
  "insert into booking select 1, member_id, 1, level from qualification where member_id <= 3",
]

fn old_member(id: Int) -> Colleague { Colleague { id, client: anonymous() } }

test "a trainee who is already alone is no reason to refuse a change that takes no companion" {
  losses: List<Sql> = [
    "update qualification set level = 'trainee' where member_id = 1",
    "update member set institute_id = null where id = 3",
  ]
  with_upgrade(database.before_companions, old_rows, hour: 1, changes: losses, () => {
    (ann, tim, bo, cy) = (old_member(1), old_member(2), old_member(3), old_member(4))
    expect qualify(ann, 1, :trainee).status() == 200
    for reply in [remove(ann), unqualify(ann, 1), unqualify(bo, 1), remove(tim)] {
      expect reply.status() == 204
    }

    expect refusal(correct_to(1, [works(tim), works(ann), works(cy, to: 4h)])) == "trainee_alone"
    expect correct_to(1, [works(tim), works(cy)]).status() == 201
    expect refusal(remove(cy)) == "trainee_alone"
  })
}

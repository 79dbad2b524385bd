import sql
import tasks
import server/scenarios { Reply, anonymous, move_clock, wait }
import ./database
import ./scenes {
  Colleague, Spring, add_job, add_leader, add_shift, cancel, claim_shift, coordinator, correct_to,
  crew_of, database_refuses, go_to_hour, in_full, move_member, propose, qualify, refusal, remove,
  retime, stints_in, unqualify, with_trainee_on_night, with_upgrade, works,
}

with scenarios

// Ways for a member to stop counting as a companion.
type Loss = revoked | demoted | removed

fn Loss.befall(self, member: Colleague) -> Reply {
  match self {
    :revoked => unqualify(member, 1)
    :demoted => qualify(member, 1, :trainee)
    :removed => remove(member)
  }
}

// What CERN and DESY have earned.
fn earned() -> List<Text> {
  report = coordinator().get("/periods/1/report")
  List.filled_by(2, i => report.json_at("institutes.{i}.earned"))
}

test "a trainee's only companion stays a member, and qualified, until their shift ends" {
  with_trainee_on_night(s => {
    (kim, tomorrow) = (add_leader("kim", s.desy), add_shift(s.period, s.job, 24))
    _ = claim_shift(s.ann, tomorrow)
    go_to_hour(2)
    for loss in Loss.all { expect refusal(loss.befall(s.ann)) == "trainee_alone" }
    expect refusal(remove(s.ann, by: s.lee)) == "trainee_alone"
    expect remove(s.ann, by: kim).status() == 404
    expect s.ann.client.get("/members/1/qualifications").text_at("items.0.level") == "qualified"
    expect crew_of(tomorrow) == [s.ann.id]

    expect qualify(s.ann, 1, :qualified).status() == 200
    expect move_member(s.ann, 2).status() == 200
    go_to_hour(8)
    expect remove(s.ann).status() == 204
    expect earned() == ["2.00", "0.00"]
  })
}

test "someone who has lost their standing stays on the crew, but is a companion only for the past" {
  loss = each(Loss.all)
  with_trainee_on_night(s => {
    _ = claim_shift(s.bo, 1)
    go_to_hour(2)
    before = coordinator().get("/shifts/1").body
    expect loss.befall(s.ann).status() == if loss is :demoted { 200 } else { 204 }
    expect coordinator().get("/shifts/1").body == before
    expect refusal(unqualify(s.bo, 1)) == "trainee_alone"
    expect refusal(correct_to(1, [works(s.ann), works(s.tim)])) == "trainee_alone"

    go_to_hour(9)
    expect stints_in(correct_to(1, [works(s.ann), works(s.tim)]), "after")
      == ["1 qualified 00:00-08:00 1.00 for 1", "2 trainee 00:00-08:00 1.00 for 1"]
    expect earned() == ["2.00", "0.00"]
  })
}

test "a companion can go once a stand-in covers all the rest of the trainee's stint" {
  with_trainee_on_night(s => {
    go_to_hour(2)
    expect correct_to(1, [works(s.ann), works(s.tim), works(s.bo, to: 4h)]).status() == 201
    expect refusal(remove(s.ann)) == "trainee_alone"
    expect correct_to(1, [works(s.tim), works(s.ann, to: 2h), works(s.cy, from: 2h)]).status()
      == 201
    expect remove(s.ann).status() == 204
    expect refusal(remove(s.cy)) == "trainee_alone"

    go_to_hour(8)
    expect earned() == ["1.25", "0.75"]
  })
}

test "a companion can go once the trainee's stint has ended" {
  with_trainee_on_night(s => {
    go_to_hour(2)
    expect correct_to(1, [works(s.ann), works(s.tim, to: 3h)]).status() == 201
    move_clock(59m)
    expect refusal(unqualify(s.ann, 1)) == "trainee_alone"
    go_to_hour(3)
    expect unqualify(s.ann, 1).status() == 204
  })
}

test "a trainee is whoever the crew lists as one, even if they've since qualified or left" {
  with_trainee_on_night(s => {
    go_to_hour(2)
    expect qualify(s.tim, 1, :qualified).status() == 200
    expect refusal(remove(s.ann)) == "trainee_alone"
    expect remove(s.tim).status() == 204
    expect refusal(remove(s.ann)) == "trainee_alone"
  })
}

fn alone_on(shift_id: Int) -> Text {
  "409 trainee_alone: That would leave a trainee on shift {shift_id} with nobody qualified."
}

test "whatever would leave a trainee alone gets the same refusal, which names a shift under way first" {
  with_trainee_on_night(s => {
    _ = retime(2, 24h, 32h)
    expect in_full(claim_shift(s.tim, 2)) == alone_on(2)
    for member in [s.ann, s.tim] { expect claim_shift(member, 2).status() == 201 }

    go_to_hour(2)
    for loss in Loss.all { expect in_full(loss.befall(s.ann)) == alone_on(1) }
    expect in_full(correct_to(1, [works(s.tim)])) == alone_on(1)
    expect correct_to(1, [works(s.bo), works(s.tim)]).status() == 201
    expect in_full(remove(s.ann)) == alone_on(2)
  })
}

test "a trainee's only companion can gain and lose a level for another job" {
  with_trainee_on_night(s => {
    magnet = add_job("Magnet")
    go_to_hour(2)
    expect qualify(s.ann, magnet, :qualified).status() == 200
    expect qualify(s.ann, magnet, :trainee).status() == 200
    expect unqualify(s.ann, magnet).status() == 204
    expect unqualify(s.ann, magnet).status() == 404
    expect refusal(remove(s.ann)) == "trainee_alone"
  })
}

test "someone who is brought back during their stint is a companion again" {
  with_trainee_on_night(s => {
    _ = claim_shift(s.bo, 1)
    go_to_hour(2)
    expect remove(s.ann).status() == 204
    expect refusal(remove(s.bo)) == "trainee_alone"
    expect move_member(s.ann, 2).status() == 200
    expect remove(s.bo).status() == 204

    go_to_hour(8)
    expect earned() == ["2.00", "1.00"]
  })
}

// ## What the database refuses

test "the database refuses to leave a trainee alone for the rest of a shift" {
  is_corrected = each(false, true)
  with_trainee_on_night(s => {
    _ = claim_shift(s.bo, 1)
    go_to_hour(2)
    if is_corrected {
      expect correct_to(1, [works(s.ann), works(s.tim, to: 5h), works(s.bo)]).status() == 201
    }

    expect remove(s.bo).status() == 204
    refused: List<(Sql, Text)> = [
      (
        "update member set institute_id = null, token_hash = null where id = 1",
        "leaving_keeps_company",
      ),
      ("update qualification set level = 'trainee' where member_id = 1", "new_level_keeps_company"),
      ("delete from qualification where member_id = 1", "new_level_keeps_company"),
      (
        """
          with made as (insert into correction values (9, 1, 'Forged', now()))
          insert into stint
          select 9, 1, member_id, institute_id, level, starts_at, ends_at, credit
          from booking join shift on shift.id = shift_id where member_id <> 1
          """,
        "correction_keeps_company",
      ),
    ]
    for (statement, rule) in refused { expect database_refuses(statement, rule) }
  })
}

// ## Races

test "of a trainee's two companions who go at once, one is refused" {
  set_time_limit(120s)
  loss = each(Loss.all)
  with_trainee_on_night(s => {
    _ = claim_shift(s.bo, 1)
    go_to_hour(2)
    (first, second) =
      simulate(only: [], () => tasks.all(() => loss.befall(s.ann), () => remove(s.bo)))
    expect refusal(if first.status() < 300 { second } else { first }) == "trainee_alone"
    expect first.status() < 300 or second.status() == 204
  })
}

// Putting the clock back stands for a transaction that began before the shift did.
test "a request that thinks the shift hasn't started can't rely on a companion who has since gone" {
  loss = each(Loss.all)
  with_trainee_on_night(s => {
    _ = (claim_shift(s.bo, 1), qualify(s.cy, 1, :trainee))
    go_to_hour(0)
    expect loss.befall(s.ann).status() < 300

    go_to_hour(-1)
    for reply in [cancel(s.bo, 1), propose(s.bo, s.cy, 1), loss.befall(s.bo)] {
      expect refusal(reply) == "trainee_alone"
    }
  })
}

test "a request that thinks the shift hasn't started can't take away its stand-in" {
  with_trainee_on_night(s => {
    go_to_hour(0)
    expect correct_to(1, [works(s.cy), works(s.tim)]).status() == 201
    go_to_hour(-1)
    for loss in Loss.all { expect refusal(loss.befall(s.cy)) == "trainee_alone" }
  })
}

test "a cancellation that's under way as the shift starts can't count on a companion who then goes" {
  set_time_limit(120s)
  lead = each(10ms, 20ms, 30ms, 40ms)
  with_trainee_on_night(s => {
    _ = claim_shift(s.bo, 1)
    go_to_hour(0)
    move_clock(-lead)
    (canceled, removed) = simulate(only: [], () => {
      tasks.all(
        () => cancel(s.bo, 1),
        () => {
          wait(lead)
          remove(s.ann)
        },
      )
    })

    expect [canceled.status(), removed.status()].sorted() == [204, 409]
  })
}

// ## A trainee whom an older build left alone

// The scene's members, and its night with a fourth place. Ann, Tim and Bo hold that.
const old_rows: List<Sql> = [
  "insert into institute values (1, 'CERN'), (2, 'DESY')",
  """
    insert into member values (1, 'ann', 1, 'member', true), (2, 'tim', 1, 'member', true),
      (4, 'bo', 2, 'member', true), (5, 'cy', 2, 'member', false)
    """,
  "insert into job values (1, 'Trigger')",
  "insert into qualification select id, 1, case id when 2 then 'trainee' else 'qualified' end from member",
  "insert into period values (1, 'Spring', '2027-03-02Z', '2027-04-01Z')",
  "insert into shift values (1, 1, 1, '2027-03-02Z', '2027-03-02 08:00Z', 4, 1)",
  """
    with quotas as (insert into quota values (1, 1, 2, 2.67), (1, 2, 1, 1.33))
    update period set opened_at = now(), total_credit = 4
    """,
  "insert into booking values (1, 1, 1, 'qualified'), (1, 2, 1, 'trainee'), (1, 4, 2, 'qualified')",
]

fn old_member(id: Int) -> Colleague { Colleague { id, client: anonymous() } }

test "a trainee who is already alone is no reason to refuse a change that takes no companion" {
  losses: List<Sql> = [
    "update qualification set level = 'trainee' where member_id = 1",
    "update member set institute_id = null where id = 4",
  ]
  with_upgrade(database.before_companions, old_rows, hour: 1, changes: losses, () => {
    (ann, tim, bo, cy) = (old_member(1), old_member(2), old_member(4), old_member(5))
    expect qualify(ann, 1, :trainee).status() == 200
    for reply in [remove(ann), unqualify(ann, 1), unqualify(bo, 1), remove(tim)] {
      expect reply.status() == 204
    }

    expect refusal(correct_to(1, [works(tim), works(ann), works(cy, to: 4h)])) == "trainee_alone"
    expect correct_to(1, [works(tim), works(cy)]).status() == 201
    expect refusal(remove(cy)) == "trainee_alone"
  })
}

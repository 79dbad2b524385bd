// The tokens that came from a leader end when that leader stops leading.
import tasks
import server/scenarios
import ./scenes {
  Colleague, add_leader, add_member, claim_shift, coordinator, crew_of, issue_token, move_member,
  offer, qualify, refusal, set_role, standings, with_spring, with_token,
}

with scenarios

fn try_tokens(members: [Colleague]) -> List<Int> {
  members.map(member => member.client.get("/me").status())
}

fn replace_own(member: Colleague) -> Colleague { issue_token(member.client, member) }

test "removing a leader ends the tokens that came from them, and changes no shift, swap or credit" {
  with_spring(s => {
    kim = add_leader("kim", s.cern)
    ann = issue_token(s.lee.client, s.ann)
    bo = replace_own(replace_own(issue_token(s.lee.client, s.bo)))
    _ = claim_shift(ann, s.night)
    swap = offer(ann, bo, s.night)

    expect coordinator().delete("/members/{s.lee.id}").status() == 204
    expect try_tokens([ann, bo]) == [401, 401]
    expect crew_of(s.night) == [ann.id]
    expect coordinator().get("/swaps/{swap}").text_at("status") == "pending"
    expect standings(s.period) == ["CERN 4.50 0.00 2.00", "DESY 1.50 0.00 0.00"]
    expect try_tokens([issue_token(kim.client, ann)]) == [200]
  })
}

test "demoting or moving a leader ends the tokens that came from them for good" {
  is_moved = each(false, true)
  with_spring(s => {
    ann = issue_token(s.lee.client, s.ann)
    lee = replace_own(s.lee)
    reply = if is_moved { move_member(lee, s.desy) } else { set_role(lee, :member) }
    expect reply.status() == 200
    expect try_tokens([ann, lee]) == [401, if is_moved { 401 } else { 200 }]

    expect move_member(lee, s.cern).status() == 200 and set_role(lee, :leader).status() == 200
    expect try_tokens([ann]) == [401]
  })
}

test "a token from the coordinator or another leader outlasts whoever issued an earlier one" {
  with_spring(s => {
    kim = add_leader("kim", s.cern)
    for member in [s.ann, s.bo] { _ = issue_token(s.lee.client, member) }
    cy = issue_token(s.lee.client, add_member("cy", s.cern))
    ann = replace_own(issue_token(coordinator(), s.ann))
    bo = issue_token(kim.client, s.bo)

    expect coordinator().delete("/members/{s.lee.id}").status() == 204
    expect try_tokens([ann, bo, cy]) == [200, 200, 401]
  })
}

test "a request that's refused, or that leaves a leader as they were, ends no token" {
  with_spring(s => {
    ann = issue_token(s.lee.client, s.ann)
    expect set_role(s.lee, :leader).status() == 200 and try_tokens([ann]) == [200]
    expect move_member(s.lee, s.cern).status() == 200 and try_tokens([ann]) == [200]
    expect move_member(s.lee, 99).status() == 404 and try_tokens([ann]) == [200]

    _ = qualify(s.lee, s.job, :qualified)
    for member in [s.lee, s.tim] { _ = claim_shift(member, s.night) }
    expect refusal(coordinator().delete("/members/{s.lee.id}")) == "trainee_alone"
    expect try_tokens([ann]) == [200]
  })
}

test "a token that's issued or replaced just as its leader is demoted doesn't outlast them" {
  set_time_limit(120s)
  with_spring(s => {
    bo = issue_token(s.lee.client, s.bo)
    (issued, replaced, demoted) = simulate(only: [], () => {
      tasks.all(
        () => s.lee.client.post("/members/{s.ann.id}/token", ""),
        () => bo.client.post("/members/{bo.id}/token", ""),
        () => set_role(s.lee, :member),
      )
    })

    expect demoted.status() == 200 and try_tokens([bo]) == [401]
    expect issued.status() is 201 | 404 and replaced.status() is 201 | 401
    expect try_tokens([s.ann]) == [if issued.status() == 201 { 401 } else { 200 }]
    for reply in [issued, replaced].filter(reply => reply.status() == 201) {
      expect with_token("lee", reply.text_at("token")).get("/me").status() == 401
    }
  })
}

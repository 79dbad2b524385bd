// When a member's token ends, and when it doesn't.
import sql
import tasks
import server/scenarios { Reply, TestClient, wait }
import ./access { Role }
import ./database
import ./scenes {
  Colleague, Spring, add_institute, add_leader, add_member, claim_shift, coordinator, crew_of,
  database_refuses, issue_token, move_member, offer, qualify, refusal, remove, set_role, sign_in_as,
  standings, with_server, with_spring, with_token, with_upgrade,
}

with scenarios

fn try_tokens(members: [Colleague]) -> List<Int> {
  members.map(member => member.client.get("/me").status())
}

fn replace_own(member: Colleague) -> Colleague { issue_token(member.client, member) }

// ## A member's own changes

test "a leader can't act as a new leader with the token that they issued them" {
  with_server(() => {
    cern = add_institute("CERN")
    (lee, ann, tim) = (add_leader("lee", cern), add_member("ann", cern), add_member("tim", cern))
    lee_as_ann = issue_token(lee.client, ann)
    expect set_role(ann, :leader).status() == 200
    expect remove(lee).status() == 204

    expect remove(tim, by: lee_as_ann).status() == 401
    expect remove(tim, by: sign_in_as("ann", ann.id)).status() == 204
  })
}

test "a token outlasts any change of role but a promotion" {
  with_server(() => {
    lee = add_leader("lee", add_institute("CERN"))
    for role in [Role.leader, Role.member, Role.member] {
      expect set_role(lee, role).status() == 200
      expect lee.client.get("/me").text_at("role") == role.name
    }
  })
}

test "a member replaces only their own token, which ends the last one" {
  with_server(() => {
    cern = add_institute("CERN")
    (ann, tim) = (add_member("ann", cern), add_member("tim", cern))
    expect ann.client.post("/members/{tim.id}/token", "").status() == 404

    token = ann.client.post("/members/{ann.id}/token", "").text_at("token")
    expect ann.client.get("/me").status() == 401
    expect with_token("ann", token).get("/me").text_at("name") == "ann"
    expect coordinator().get("/me").status() == 403
  })
}

test "a request that's still arriving can't use a token that has been replaced to get another" {
  with_server(() => {
    ann = add_member("ann", add_institute("CERN"))
    thief = ann.client.with_slow_body(2s)
    (stolen, replaced) = tasks.all(
      () => thief.post("/members/{ann.id}/token", `{}`),
      () => {
        wait(500ms)
        ann.client.post("/members/{ann.id}/token", "")
      },
    )

    expect stolen.status() == 401
    expect with_token("ann", replaced.text_at("token")).get("/me").status() == 200
  })
}

test "a move ends a member's token and leadership, unless it's to where they are" {
  with_spring(s => {
    expect s.lee.client.put("/members/{s.ann.id}/institute", `{"institute_id":2}`).status() == 403
    expect move_member(s.lee, s.cern).text_at("role") == "leader"
    expect s.lee.client.get("/me").status() == 200

    expect move_member(s.lee, s.desy).status() == 200
    expect s.lee.client.get("/me").status() == 401
    expect sign_in_as("lee", s.lee.id).client.get("/me").text_at("role") == "member"
  })
}

test "the database refuses to let a token gain a role or another institute" {
  with_server(() => {
    _ = add_member("ann", add_institute("CERN"))
    _ = add_institute("DESY")
    expect database_refuses("update member set role = 'leader'", "token_gains_no_rights")
    expect database_refuses("update member set institute_id = 2", "token_gains_no_rights")
  })
}

// ## When the leader whom it came from goes

test "removing a leader ends the tokens that came from them, and changes no shift, swap or credit" {
  with_spring(s => {
    kim = add_leader("kim", s.cern)
    ann = issue_token(s.lee.client, s.ann)
    tim = replace_own(replace_own(issue_token(s.lee.client, s.tim)))
    _ = qualify(tim, s.job, :qualified)
    _ = claim_shift(ann, s.night)
    swap = offer(ann, tim, s.night)

    expect remove(s.lee).status() == 204
    expect try_tokens([ann, tim]) == [401, 401]
    expect crew_of(s.night) == [ann.id]
    expect coordinator().get("/swaps/{swap}").text_at("status") == "pending"
    expect standings(s.period) == ["CERN 4.50 0.00 1.00", "DESY 1.50 0.00 0.00"]
    expect try_tokens([issue_token(kim.client, ann)]) == [200]
  })
}

test "demoting or moving a leader ends the tokens that came from them for good" {
  is_moved = each(false, true)
  with_spring(s => {
    ann = issue_token(s.lee.client, s.ann)
    lee = replace_own(s.lee)
    reply = if is_moved { move_member(lee, s.desy) } else { set_role(lee, :member) }
    expect reply.status() == 200
    expect try_tokens([ann, lee]) == [401, if is_moved { 401 } else { 200 }]

    expect move_member(lee, s.cern).status() == 200 and set_role(lee, :leader).status() == 200
    expect try_tokens([ann]) == [401]
  })
}

test "a token from the coordinator or another leader outlasts whoever issued an earlier one" {
  with_spring(s => {
    kim = add_leader("kim", s.cern)
    for member in [s.ann, s.tim] { _ = issue_token(s.lee.client, member) }
    eve = issue_token(s.lee.client, add_member("eve", s.cern))
    ann = replace_own(issue_token(coordinator(), s.ann))
    tim = issue_token(kim.client, s.tim)

    expect remove(s.lee).status() == 204
    expect try_tokens([ann, tim, eve]) == [200, 200, 401]
  })
}

test "a request that's refused, or that leaves a leader as they were, ends no token" {
  with_spring(s => {
    ann = issue_token(s.lee.client, s.ann)
    expect set_role(s.lee, :leader).status() == 200 and try_tokens([ann]) == [200]
    expect move_member(s.lee, s.cern).status() == 200 and try_tokens([ann]) == [200]
    expect move_member(s.lee, 99).status() == 404 and try_tokens([ann]) == [200]

    _ = qualify(s.lee, s.job, :qualified)
    for member in [s.lee, s.tim] { _ = claim_shift(member, s.night) }
    expect refusal(remove(s.lee)) == "trainee_alone"
    expect try_tokens([ann]) == [200]
  })
}

test "a token that's issued or replaced just as its leader is demoted doesn't outlast them" {
  set_time_limit(120s)
  with_spring(s => {
    tim = issue_token(s.lee.client, s.tim)
    (issued, replaced, demoted) = simulate(only: [], () => {
      tasks.all(
        () => s.lee.client.post("/members/{s.ann.id}/token", ""),
        () => tim.client.post("/members/{tim.id}/token", ""),
        () => set_role(s.lee, :member),
      )
    })

    expect demoted.status() == 200 and try_tokens([tim]) == [401]
    expect issued.status() is 201 | 404 and replaced.status() is 201 | 401
    expect try_tokens([s.ann]) == [if issued.status() == 201 { 401 } else { 200 }]
    for reply in [issued, replaced].filter(reply => reply.status() == 201) {
      expect with_token("lee", reply.text_at("token")).get("/me").status() == 401
    }
  })
}

test "a leader who removes themselves ends the tokens that came from them" {
  with_spring(s => {
    ann = issue_token(s.lee.client, s.ann)
    expect remove(s.lee, by: s.lee).status() == 204
    expect try_tokens([ann, s.tim]) == [401, 200]
  })
}

test "the database refuses to let a token outlast the leader whom it came from" {
  with_spring(s => {
    _ = issue_token(s.lee.client, s.ann)
    statements: List<Sql> = [
      "update member set role = 'member' where name = 'lee'",
      "update member set institute_id = 2, token_hash = null where name = 'lee'",
      "update member set institute_id = null, token_hash = null where name = 'lee'",
      "update member set token_source_id = 1 where name = 'tim'",
    ]
    for statement in statements {
      expect database_refuses(statement, "token_source_still_leads")
    }
  })
}

test "a token from before sources were recorded counts as the coordinator's" {
  old_rows: List<Sql> = [
    "insert into institute (name) values ('CERN')",
    """
      insert into member (name, institute_id, role, is_author, token_hash)
      values ('ann', 1, 'member', true, sha256(repeat('a', 64)::bytea)), ('lee', 1, 'leader', true, null)
      """,
  ]
  with_upgrade(database.before_token_sources, old_rows, () => {
    ann = Colleague { id: 1, client: with_token("ann", "a".repeat(64)) }
    expect coordinator().delete("/members/2").status() == 204
    expect try_tokens([ann]) == [200]
  })
}

// ## A token ends at once

// Ways for Ann's token to end.
type Ending =
  | replaced_by_her
  | replaced_by_coordinator
  | promoted
  | moved
  | removed
  | removed_and_brought_back
  | issuer_demoted
  | issuer_moved
  | issuer_removed

fn Ending.happen(self, s: Spring) -> Reply {
  match self {
    :replaced_by_her => s.ann.client.post("/members/{s.ann.id}/token", "")
    :replaced_by_coordinator => coordinator().post("/members/{s.ann.id}/token", "")
    :promoted => set_role(s.ann, :leader)
    :moved => move_member(s.ann, s.desy)
    :removed => remove(s.ann)
    :removed_and_brought_back => {
      _ = Ending.removed.happen(s)
      move_member(s.ann, s.cern)
    }
    :issuer_demoted => set_role(s.lee, :member)
    :issuer_moved => move_member(s.lee, s.desy)
    :issuer_removed => remove(s.lee)
  }
}

// One for each route that a member or a leader may use. Ann is member 1.
const requests_of_ann: List<(Text, Text, Text)> = [
  ("GET", "/corrections", `{}`),
  ("GET", "/institutes", `{}`),
  ("GET", "/jobs", `{}`),
  ("GET", "/me", `{}`),
  ("GET", "/members", `{}`),
  ("GET", "/members/1", `{}`),
  ("GET", "/members/1/qualifications", `{}`),
  ("GET", "/periods", `{}`),
  ("GET", "/periods/1", `{}`),
  ("GET", "/periods/1/report", `{}`),
  ("GET", "/shifts", `{}`),
  ("GET", "/shifts/1", `{}`),
  ("GET", "/swaps", `{}`),
  ("GET", "/swaps/1", `{}`),
  ("POST", "/members", `{"name":"eve","institute_id":1,"is_author":true}`),
  ("PATCH", "/members/2", `{"is_author":false}`),
  ("DELETE", "/members/2", `{}`),
  ("POST", "/members/1/token", `{}`),
  ("POST", "/shifts/2/crew", `{}`),
  ("DELETE", "/shifts/1/crew/1", `{}`),
  ("POST", "/swaps", `{"recipient_id":5,"offered_shift_id":1}`),
  ("POST", "/swaps/1/withdraw", `{}`),
  ("POST", "/swaps/2/accept", `{}`),
  ("POST", "/swaps/2/decline", `{}`),
]

test "however a token ends, no route serves a request that was still arriving with it" {
  ending = each(Ending.all)
  with_spring(s => {
    _ = claim_shift(s.ann, s.night)
    _ = claim_shift(s.bo, s.day)
    _ = offer(s.ann, s.bo, s.night)
    _ = offer(s.bo, s.ann, s.day)

    is_from_lee = ending is :issuer_demoted | :issuer_moved | :issuer_removed
    ann = if is_from_lee { issue_token(s.lee.client, s.ann) } else { s.ann }
    slow = ann.client.with_slow_body(2s)
    (replies, ended) = tasks.all(
      () => tasks.map(requests_of_ann, ((method, path, body)) => slow.call(method, path, body)),
      () => {
        wait(500ms)
        ending.happen(s)
      },
    )

    expect ended.status() < 300
    for i, request in requests_of_ann { expect (request, replies[i].status()) == (request, 401) }
  })
}

// ## Any history of tokens and leaders

type Who = ann | tim | lee | kim

type Step =
  | issue_by_coordinator(Who)
  | issue(by: Who, to: Who)
  | replace(Who)
  | set_leader(Who, Bool)
  | move_to(Who, is_cern: Bool)
  | remove_by_coordinator(Who)
  | remove(by: Who, who: Who)

type Steps = List<Step> where it.size <= 12

// A `source` of none is the coordinator.
data Token { holder: Who, source: Who?, member: Colleague, works: Bool = true }

// A plain model, written from README.md and NOTES.md. It keeps every token that there has been,
// oldest first.
data History { tokens: List<Token>, institutes: List<Int?>, leaders: Set<Who> }

fn History.latest(self, who: Who) -> Token {
  @tokens.last_where(token => token.holder == who) else panic("everyone starts with a token")
}

fn History.end_own(edit self, who: Who) {
  for edit token in @tokens {
    if token.holder == who { token.works = false }
  }
}

fn History.may_act_for(self, by: Who, who: Who) -> Bool {
  leads_them =
    @leaders.has(by) and not @leaders.has(who) and @institutes[Int(by)] == @institutes[Int(who)]
  @latest(by).works and (by == who or leads_them)
}

fn History.issue(edit self, client: TestClient, to: Who, source: Who?, is_allowed: Bool) {
  id = @latest(to).member.id
  reply = client.post("/members/{id}/token", "")
  if not is_done(reply, is_allowed) { return }
  @end_own(to)
  member = Colleague { id, client: with_token(to.name, reply.text_at("token")) }
  @tokens.push(Token { holder: to, source, member })
}

fn History.relocate(edit self, who: Who, institute: Int?) {
  if @institutes[Int(who)] == institute { return }
  @institutes[Int(who)] = institute
  _ = @leaders.swap_remove(who)
  @end_own(who)
}

// Expects a request to be carried out just when it's allowed.
fn is_done(reply: Reply, is_allowed: Bool) -> Bool {
  expect if is_allowed { reply.status() < 300 } else { reply.status() is 401 | 403 | 404 }
  is_allowed
}

fn History.act(edit self, s: Spring, step: Step) {
  match step {
    :issue_by_coordinator(to) => @issue(coordinator(), to, none, @institutes[Int(to)] is not none)
    :issue(by, to) => {
      own = @latest(by)
      source = if by == to { own.source } else { some(by) }
      @issue(own.member.client, to, source, @may_act_for(by, to))
    }
    :replace(who) => @act(s, :issue(who, who))
    :set_leader(who, is_leader) => {
      reply = set_role(@latest(who).member, if is_leader { :leader } else { :member })
      if not is_done(reply, @institutes[Int(who)] is not none) { return }
      if not is_leader {
        _ = @leaders.swap_remove(who)
      } else if not @leaders.has(who) {
        @leaders.add(who)
        @end_own(who)
      }
    }
    :move_to(who, is_cern) => {
      institute = if is_cern { s.cern } else { s.desy }
      expect move_member(@latest(who).member, institute).status() == 200
      @relocate(who, institute)
    }
    :remove_by_coordinator(who) => {
      reply = remove(@latest(who).member)
      if is_done(reply, @institutes[Int(who)] is not none) { @relocate(who, none) }
    }
    :remove(by, who) => {
      reply = remove(@latest(who).member, by: @latest(by).member)
      if is_done(reply, @leaders.has(by) and @may_act_for(by, who)) { @relocate(who, none) }
    }
  }

  // However it came about, no token outlasts the leadership that it came from.
  for edit token in @tokens {
    if token.source is some(source) and not @leaders.has(source) { token.works = false }
  }
}

test "after any history, just the tokens that should still work do" (steps: Steps) {
  set_time_limit(5m)
  with_spring(s => {
    members = [s.ann, s.tim, s.lee, add_leader("kim", s.cern)]
    var history = History {
      tokens: Who.all.map(who => Token { holder: who, source: none, member: members[Int(who)] }),
      institutes: Who.all.map(_ => some(s.cern)),
      leaders: Set.of([Who.lee, Who.kim]),
    }

    opening: List<Step> = [:issue(:lee, :ann), :issue(:kim, :tim)]
    for step in opening + steps {
      history.act(s, step)
      expect try_tokens(history.tokens.map(token => token.member))
        == history.tokens.map(token => if token.works { 200 } else { 401 })
    }
  })
}

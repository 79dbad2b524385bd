// The tokens that came from a leader end when that leader stops leading.
import sql
import tasks
import server/scenarios { Reply, TestClient }
import ./database
import ./scenes {
  Colleague, Spring, add_leader, add_member, claim_shift, coordinator, crew_of, database_refuses,
  issue_token, move_member, offer, qualify, refusal, remove, set_role, standings, with_spring,
  with_token, with_upgrade,
}

with scenarios

fn try_tokens(members: [Colleague]) -> List<Int> {
  members.map(member => member.client.get("/me").status())
}

fn replace_own(member: Colleague) -> Colleague { issue_token(member.client, member) }

test "removing a leader ends the tokens that came from them, and changes no shift, swap or credit" {
  with_spring(s => {
    kim = add_leader("kim", s.cern)
    ann = issue_token(s.lee.client, s.ann)
    bo = replace_own(replace_own(issue_token(s.lee.client, s.bo)))
    _ = claim_shift(ann, s.night)
    swap = offer(ann, bo, s.night)

    expect remove(s.lee).status() == 204
    expect try_tokens([ann, bo]) == [401, 401]
    expect crew_of(s.night) == [ann.id]
    expect coordinator().get("/swaps/{swap}").text_at("status") == "pending"
    expect standings(s.period) == ["CERN 4.50 0.00 2.00", "DESY 1.50 0.00 0.00"]
    expect try_tokens([issue_token(kim.client, ann)]) == [200]
  })
}

test "demoting or moving a leader ends the tokens that came from them for good" {
  is_moved = each(false, true)
  with_spring(s => {
    ann = issue_token(s.lee.client, s.ann)
    lee = replace_own(s.lee)
    reply = if is_moved { move_member(lee, s.desy) } else { set_role(lee, :member) }
    expect reply.status() == 200
    expect try_tokens([ann, lee]) == [401, if is_moved { 401 } else { 200 }]

    expect move_member(lee, s.cern).status() == 200 and set_role(lee, :leader).status() == 200
    expect try_tokens([ann]) == [401]
  })
}

test "a token from the coordinator or another leader outlasts whoever issued an earlier one" {
  with_spring(s => {
    kim = add_leader("kim", s.cern)
    for member in [s.ann, s.bo] { _ = issue_token(s.lee.client, member) }
    cy = issue_token(s.lee.client, add_member("cy", s.cern))
    ann = replace_own(issue_token(coordinator(), s.ann))
    bo = issue_token(kim.client, s.bo)

    expect remove(s.lee).status() == 204
    expect try_tokens([ann, bo, cy]) == [200, 200, 401]
  })
}

test "a request that's refused, or that leaves a leader as they were, ends no token" {
  with_spring(s => {
    ann = issue_token(s.lee.client, s.ann)
    expect set_role(s.lee, :leader).status() == 200 and try_tokens([ann]) == [200]
    expect move_member(s.lee, s.cern).status() == 200 and try_tokens([ann]) == [200]
    expect move_member(s.lee, 99).status() == 404 and try_tokens([ann]) == [200]

    _ = qualify(s.lee, s.job, :qualified)
    for member in [s.lee, s.tim] { _ = claim_shift(member, s.night) }
    expect refusal(remove(s.lee)) == "trainee_alone"
    expect try_tokens([ann]) == [200]
  })
}

test "a token that's issued or replaced just as its leader is demoted doesn't outlast them" {
  set_time_limit(120s)
  with_spring(s => {
    bo = issue_token(s.lee.client, s.bo)
    (issued, replaced, demoted) = simulate(only: [], () => {
      tasks.all(
        () => s.lee.client.post("/members/{s.ann.id}/token", ""),
        () => bo.client.post("/members/{bo.id}/token", ""),
        () => set_role(s.lee, :member),
      )
    })

    expect demoted.status() == 200 and try_tokens([bo]) == [401]
    expect issued.status() is 201 | 404 and replaced.status() is 201 | 401
    expect try_tokens([s.ann]) == [if issued.status() == 201 { 401 } else { 200 }]
    for reply in [issued, replaced].filter(reply => reply.status() == 201) {
      expect with_token("lee", reply.text_at("token")).get("/me").status() == 401
    }
  })
}

test "a leader who removes themselves ends the tokens that came from them" {
  with_spring(s => {
    ann = issue_token(s.lee.client, s.ann)
    expect remove(s.lee, by: s.lee).status() == 204
    expect try_tokens([ann, s.bo]) == [401, 200]
  })
}

test "the database refuses to let a token outlast the leader whom it came from" {
  with_spring(s => {
    _ = issue_token(s.lee.client, s.ann)
    statements: List<Sql> = [
      "update member set role = 'member' where name = 'lee'",
      "update member set institute_id = 2, token_hash = null where name = 'lee'",
      "update member set institute_id = null, token_hash = null where name = 'lee'",
      "update member set token_source_id = 1 where name = 'bo'",
    ]
    for statement in statements {
      expect database_refuses(statement, "token_source_still_leads")
    }
  })
}

test "a token from before sources were recorded counts as the coordinator's" {
  old_rows: List<Sql> = [
    "insert into institute (name) values ('CERN')",
    """
      insert into member (name, institute_id, role, is_author, token_hash)
      values ('ann', 1, 'member', true, sha256(repeat('a', 64)::bytea)), ('lee', 1, 'leader', true, null)
      """,
  ]
  with_upgrade(database.before_token_sources, old_rows, () => {
    ann = Colleague { id: 1, client: with_token("ann", "a".repeat(64)) }
    expect coordinator().delete("/members/2").status() == 204
    expect try_tokens([ann]) == [200]
  })
}

// ## Any history of tokens and leaders

type Who = ann | bo | lee | kim

type Step =
  | issue_by_coordinator(Who)
  | issue(by: Who, to: Who)
  | replace(Who)
  | set_leader(Who, Bool)
  | move_to(Who, is_cern: Bool)
  | remove_by_coordinator(Who)
  | remove(by: Who, who: Who)

type Steps = List<Step> where it.size <= 12

// A `source` of none is the coordinator.
data Token { holder: Who, source: Who?, member: Colleague, works: Bool = true }

// A plain model, written from NOTES.md. It keeps every token that there has been, oldest first.
data History { tokens: List<Token>, institutes: List<Int?>, leaders: Set<Who> }

fn History.latest(self, who: Who) -> Token {
  @tokens.last_where(token => token.holder == who) else panic("everyone starts with a token")
}

fn History.end_own(edit self, who: Who) {
  for edit token in @tokens {
    if token.holder == who { token.works = false }
  }
}

fn History.may_act_for(self, by: Who, who: Who) -> Bool {
  leads_them =
    @leaders.has(by) and not @leaders.has(who) and @institutes[Int(by)] == @institutes[Int(who)]
  @latest(by).works and (by == who or leads_them)
}

fn History.issue(edit self, client: TestClient, to: Who, source: Who?, is_allowed: Bool) {
  id = @latest(to).member.id
  reply = client.post("/members/{id}/token", "")
  if not is_done(reply, is_allowed) { return }
  @end_own(to)
  member = Colleague { id, client: with_token(to.name, reply.text_at("token")) }
  @tokens.push(Token { holder: to, source, member })
}

fn History.relocate(edit self, who: Who, institute: Int?) {
  if @institutes[Int(who)] == institute { return }
  @institutes[Int(who)] = institute
  _ = @leaders.swap_remove(who)
  @end_own(who)
}

// Expects a request to be carried out just when it's allowed.
fn is_done(reply: Reply, is_allowed: Bool) -> Bool {
  expect if is_allowed { reply.status() < 300 } else { reply.status() is 401 | 403 | 404 }
  is_allowed
}

fn History.act(edit self, s: Spring, step: Step) {
  match step {
    :issue_by_coordinator(to) => @issue(coordinator(), to, none, @institutes[Int(to)] is not none)
    :issue(by, to) => {
      own = @latest(by)
      source = if by == to { own.source } else { some(by) }
      @issue(own.member.client, to, source, @may_act_for(by, to))
    }
    :replace(who) => @act(s, :issue(who, who))
    :set_leader(who, is_leader) => {
      reply = set_role(@latest(who).member, if is_leader { :leader } else { :member })
      if not is_done(reply, @institutes[Int(who)] is not none) { return }
      if not is_leader {
        _ = @leaders.swap_remove(who)
      } else if not @leaders.has(who) {
        @leaders.add(who)
        @end_own(who)
      }
    }
    :move_to(who, is_cern) => {
      institute = if is_cern { s.cern } else { s.desy }
      expect move_member(@latest(who).member, institute).status() == 200
      @relocate(who, institute)
    }
    :remove_by_coordinator(who) => {
      reply = remove(@latest(who).member)
      if is_done(reply, @institutes[Int(who)] is not none) { @relocate(who, none) }
    }
    :remove(by, who) => {
      reply = remove(@latest(who).member, by: @latest(by).member)
      if is_done(reply, @leaders.has(by) and @may_act_for(by, who)) { @relocate(who, none) }
    }
  }

  // However it came about, no token outlasts the leadership that it came from.
  for edit token in @tokens {
    if token.source is some(source) and not @leaders.has(source) { token.works = false }
  }
}

test "after any history, just the tokens that should still work do" (steps: Steps) {
  set_time_limit(5m)
  with_spring(s => {
    members = [s.ann, s.bo, s.lee, add_leader("kim", s.cern)]
    var history = History {
      tokens: Who.all.map(who => Token { holder: who, source: none, member: members[Int(who)] }),
      institutes: Who.all.map(_ => some(s.cern)),
      leaders: Set.of([Who.lee, Who.kim]),
    }

    opening: List<Step> = [:issue(:lee, :ann), :issue(:kim, :bo)]
    for step in opening + steps {
      history.act(s, step)
      expect try_tokens(history.tokens.map(token => token.member))
        == history.tokens.map(token => if token.works { 200 } else { 401 })
    }
  })
}

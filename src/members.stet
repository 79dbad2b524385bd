// Each institute's roster, and its members' tokens.
import error
import json { Json }
import sql { Row }
import server/auth
import server/db { Page, Tx }
import server/http { Created }
import server/row
import server/row_ids { Id }
import server/verbs { Verbs }
import ./access { Coordinator, Member, Members, Role, User }
import ./api { Name, NoBody, Paging }
import ./companions
import ./institutes

pub fn add_routes(edit router: http.Router<access.Bearer>) {
  router.query("GET /me", show_self)
  router.query("GET /members", list_members)
  router.query("GET /members/:id", show_member)
  router.change("POST /members", create_member)
  router.change("PATCH /members/:id", edit_member)
  router.change("PUT /members/:id/role", set_role)
  router.change("PUT /members/:id/institute", transfer)
  router.change("DELETE /members/:id", remove_member)

  // A token is never stored, so a retry can't be sent the same one. It gets a new one.
  router.change("POST /members/:id/token", replace_token, key: :ignored)
}

// Someone who has left has no institute.
pub data Person { id: Id<Members>, name: Text, institute_id: Int?, role: Role, is_author: Bool }
pub Person is Json { writes_null = true }
pub Person is Row

// Fails with 404 if there's no such member.
pub fn find(edit tx: Tx, id: Int) -> Person { error.found(tx.find<Person>(access.members(), id)) }

fn show_self(me: Member, edit tx: Tx) -> Person { find(edit tx, me.id) }

fn show_member(_: User, edit tx: Tx, id: Int) -> Person { find(edit tx, id) }

data Filter is http.Query { institute_id: Int? = none }

fn list_members(_: User, edit tx: Tx, filter: Filter, paging: Paging) -> Page<Person> {
  var rows = access.members().where("institute_id is not null")
  if filter.institute_id is some(id) { rows = rows.where("institute_id = {id}") }
  tx.page<Person>(rows, "id", paging.page())
}

data NewMember is Json { name: Name, institute_id: Int, is_author: Bool }

fn create_member(user: User, edit tx: Tx, new: NewMember) -> Created<Person> {
  roster = access.roster_to_join(user, new.institute_id)
  institutes.require_known(edit tx, new.institute_id)
  Created(row.required(tx.execute_one<Person>("""
    insert into {roster} (name, institute_id, role, is_author)
    values ({new.name}, {new.institute_id}, {Role.member}, {new.is_author}) returning *
    """)))
}

data Details is Json, Row { name: Name, is_author: Bool }

fn edit_member(user: User, edit tx: Tx, id: Int, patch: http.Patch<Details>) -> Person {
  roster = access.roster_of(user)
  current = error.found(tx.one<Details>("select name, is_author from {roster} where id = {id}"))
  details = patch.applied_to(current)
  row.required(tx.execute_one<Person>("""
    update {roster} set name = {details.name}, is_author = {details.is_author}
    where id = {id} returning *
    """))
}

data NewRole is Json { role: Role }

// A new leader's token ends, because another leader may have issued it, and so may still know it.
fn set_role(coordinator: Coordinator, edit tx: Tx, id: Int, new: NewRole) -> Person {
  is_promotion = new.role is :leader and find(edit tx, id).role is :member
  if new.role is :member {
    end_tokens_from(edit tx, access.members_for(coordinator), id)
  }

  error.found(tx.execute_one<Person>("""
    update {access.members_for(coordinator)}
    set role = {new.role}, token_hash = case when {is_promotion} then null else token_hash end
    where id = {id} and institute_id is not null returning *
    """))
}

data Transfer is Json { institute_id: Int }

// Moves a member, or brings back one who has left. Their token ends, because their old leader may
// have issued it, and so may still know it.
fn transfer(coordinator: Coordinator, edit tx: Tx, id: Int, to: Transfer) -> Person {
  institutes.require_known(edit tx, to.institute_id)
  member = find(edit tx, id)
  if member.institute_id == to.institute_id { return member }

  companions.change_member(edit tx, id, :moved, same => {
    same.must_change("""
      update {access.members_for(coordinator)}
      set institute_id = {to.institute_id}, role = {Role.member}, token_hash = null where id = {id}
      """)
    end_tokens_from(edit same, access.members_for(coordinator), id)
  })

  find(edit tx, id)
}

// The row stays, since past shifts name it.
fn remove_member(user: User, edit tx: Tx, id: Int, _body: NoBody) {
  companions.change_member(edit tx, id, :removed, same => {
    same.must_change("""
      update {access.roster_of(user)} set institute_id = null, role = {Role.member}, token_hash = null
      where id = {id} and institute_id is not null
      """)
    end_tokens_from(edit same, access.roster_of(user), id)
  })
}

// For someone who no longer leads, if they ever did. The tokens that came from a leader are all on
// that leader's own roster, since a token ends when its member moves or is promoted.
fn end_tokens_from(edit tx: Tx, roster: sql.Writable<Members, sql.Everyone>, source_id: Int) {
  tx.execute("""
    update {roster} set token_hash = null, token_source_id = null where token_source_id = {source_id}
    """)
}

// The member's last token stops working.
fn replace_token(user: User, edit tx: Tx, id: Int, _body: NoBody) -> http.Response {
  token = auth.new_token()
  tx.must_change("""
    update {access.represented_by(user)}
    set token_hash = {token.hash}, token_source_id = {access.token_source(user, id)}
    where id = {id} and institute_id is not null
    """)
  http.json_with_token(201, "token", token)
}

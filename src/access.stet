// Who is calling, and which rows they may reach. A statement takes each table from one of these
// functions, so a handler can't forget a test of the caller's role.

import error
import json { Json }
import keys
import sql { Row }
import server/auth
import server/db { Tx }
import server/http { SignedIn, Staff }
import server/row_ids
import server/tables
import server/verbs
import ./stints { Stint }

// ## Callers

// In order of rank, since the library knows a role by its number.
pub type Role = member | leader
pub Role is Json
pub Role is Row

// Whose token a request came with.
pub type Bearer = coordinator | member(MemberToken)

pub type MemberToken { member_id: Int, hash: [u8; 32] }

fn Bearer.account_id(self) -> Text {
  match self {
    :coordinator => "coordinator"
    :member(token) => "{token.member_id}"
  }
}

// The coordinator outranks every member, but isn't one, and belongs to no institute.
pub type Coordinator = Staff<Bearer>

pub const coordinator_rank = Role.all.size

data Membership is Row { id: Int, institute_id: Int, role: Role, token_source_id: Int? }

// The coordinator's token is a setting. A member's is stored, as its hash.
pub fn sign_in(request: http.SignInRequest, coordinator_token: keys.Key) -> auth.SignIn<Bearer> {
  proof = auth.verify_key("COORDINATOR_TOKEN", request.bearer(), coordinator_token) catch e {
    return auth.key_unavailable(e)
  }

  if proof is not none {
    return auth.by_proof_lookup_with_id(
      proof,
      _ => :found(Bearer.coordinator, coordinator_rank),
      bearer => bearer.account_id(),
    )
  }

  auth.by_hash_with_id(request.bearer(), hash => find_bearer(hash), bearer => bearer.account_id())
}

data TokenOwner is Row { id: Int, role: Role }

fn find_bearer(hash: [u8; 32]) -> auth.LookupResult<Bearer> {
  found = Members.whole().find_by_token<TokenOwner>("token_hash", hash) else return :unknown
  :found(:member(MemberToken { member_id: found.id, hash }), Int(found.role))
}

// A request is signed in before its body has arrived, and its token may have ended since. So this
// looks for it again, in the request's own transaction.
fn membership_of(edit tx: Tx, token: MemberToken) -> Membership {
  tx.one<Membership>("""
    select id, institute_id, role, token_source_id from {Members.rows()}
    where id = {token.member_id} and token_hash = {token.hash} and institute_id is not null
    """)
    else fail error.new(401, "That token has ended.")
}

type Identity = coordinator | member(Membership)

// The coordinator or a member.
pub check User { identity: Identity }

pub User is verbs.Caller<Bearer> {
  checks = ["coordinator or current member"]
  fn admit(take by: SignedIn<Bearer>, _given: (), edit tx: Tx) -> User {
    :member(token) = by.id else return User { identity: :coordinator }
    User { identity: :member(membership_of(edit tx, token)) }
  }
}

pub fn as_user(_: Coordinator) -> User { User { identity: :coordinator } }

// A member, acting for themselves.
pub check Member { pub readonly id: Int }

pub Member is verbs.Caller<Bearer> {
  checks = ["current member"]
  fn admit(take by: SignedIn<Bearer>, _given: (), edit tx: Tx) -> Member {
    :member(token) = by.id else fail error.forbidden("The coordinator isn't a member.")
    Member { id: membership_of(edit tx, token).id }
  }
}

// ## Institutes

pub type Institutes {}
Institutes is tables.Shared { name = "institute" }

pub Institutes is row_ids.Table {
  Key = Int
  fn column() -> row_ids.Column { Institutes.whole().ids_in("id") }
}

pub fn institutes() -> sql.Rows<Institutes> { Institutes.rows().read_only() }

pub fn institutes_for(_: Coordinator) -> sql.Writable<Institutes, sql.Everyone> {
  Institutes.rows()
}

// ## Members

pub type Members {}
Members is tables.Shared { name = "member" }

pub Members is row_ids.Table {
  Key = Int
  fn column() -> row_ids.Column { Members.whole().ids_in("id") }
}

pub fn members() -> sql.Rows<Members> { Members.rows().read_only() }

pub fn members_for(_: Coordinator) -> sql.Writable<Members, sql.Everyone> { Members.rows() }

// The members whom the user may edit and remove. A leader has their own institute's, apart
// from its other leaders.
pub fn roster_of(user: User) -> sql.Writable<Members, sql.Everyone> {
  :member(me) = user.identity else return Members.rows()
  if me.role is not :leader { fail error.forbidden("Only a leader maintains a roster.") }
  Members.rows()
    .where("institute_id = {me.institute_id} and (role = {Role.member} or id = {me.id})")
}

// For adding a member to this institute.
pub fn roster_to_join(user: User, institute_id: Int) -> sql.Writable<Members, sql.Everyone> {
  if user.identity is :member(me) and me.institute_id != institute_id {
    fail error.forbidden("That isn't your institute.")
  }

  roster_of(user).restrict_to("institute_id = {institute_id}")
}

// The members for whom the user may act: their roster, or else just themselves.
pub fn represented_by(user: User) -> sql.Writable<Members, sql.Everyone> {
  if user.identity is :member(me) and me.role is :member {
    return Members.rows().where("id = {me.id}")
  }

  roster_of(user)
}

// Returns the leader whom a token comes from if the user issues it for this member, or none for the
// coordinator. Whoever knew a member's last token could be the one replacing it, so that keeps its
// source.
pub fn token_source(user: User, member_id: Int) -> Int? {
  :member(me) = user.identity else return none
  if me.id == member_id { me.token_source_id } else { me.id }
}

// ## Jobs and qualifications

pub type Jobs {}
Jobs is tables.Shared { name = "job" }

pub Jobs is row_ids.Table {
  Key = Int
  fn column() -> row_ids.Column { Jobs.whole().ids_in("id") }
}

pub fn jobs() -> sql.Rows<Jobs> { Jobs.rows().read_only() }

pub fn jobs_for(_: Coordinator) -> sql.Writable<Jobs, sql.Everyone> { Jobs.rows() }

pub type Qualifications {}
Qualifications is tables.Shared { name = "qualification" }

pub fn qualifications() -> sql.Rows<Qualifications> { Qualifications.rows().read_only() }

pub fn qualifications_for(_: Coordinator) -> sql.Writable<Qualifications, sql.Everyone> {
  Qualifications.rows()
}

// ## Members' history
// Only the database's own triggers write these.

pub type History {}
History is tables.Shared { name = "history" }

pub fn history() -> sql.Rows<History> { History.rows().read_only() }

pub type InstituteChanges {}
InstituteChanges is tables.Shared { name = "institute_change" }

pub fn institute_changes() -> sql.Rows<InstituteChanges> { InstituteChanges.rows().read_only() }

pub type LevelChanges {}
LevelChanges is tables.Shared { name = "level_change" }

pub fn level_changes() -> sql.Rows<LevelChanges> { LevelChanges.rows().read_only() }

// ## Periods, quotas and shifts

pub type Periods {}
Periods is tables.Shared { name = "period" }

pub Periods is row_ids.Table {
  Key = Int
  fn column() -> row_ids.Column { Periods.whole().ids_in("id") }
}

pub fn periods() -> sql.Rows<Periods> { Periods.rows().read_only() }

pub fn periods_for(_: Coordinator) -> sql.Writable<Periods, sql.Everyone> { Periods.rows() }

pub type Quotas {}
Quotas is tables.Shared { name = "quota" }

pub fn quotas() -> sql.Rows<Quotas> { Quotas.rows().read_only() }

pub fn quotas_for(_: Coordinator) -> sql.Writable<Quotas, sql.Everyone> { Quotas.rows() }

pub type Shifts {}

Shifts is tables.Shared {
  name = "shift"
  fixed = ["period_id", "job_id", "places"]
}

pub fn shifts() -> sql.Rows<Shifts> { Shifts.rows().read_only() }

pub fn shifts_for(_: Coordinator) -> sql.Writable<Shifts, sql.Everyone> { Shifts.rows() }

// ## Bookings

pub type Bookings {}

Bookings is tables.Shared {
  name = "booking"
  fixed = ["shift_id", "member_id"]
}

pub fn bookings() -> sql.Rows<Bookings> { Bookings.rows().read_only() }

// package.stet lets only bookings.stet call this.
pub fn bookings_to_save() -> sql.Writable<Bookings, sql.Everyone> { Bookings.rows() }

// ## Corrections

pub type Corrections {}
Corrections is tables.Shared { name = "correction" }

pub Corrections is row_ids.Table {
  Key = Int
  fn column() -> row_ids.Column { Corrections.whole().ids_in("id") }
}

pub fn corrections() -> sql.Rows<Corrections> { Corrections.rows().read_only() }

pub fn corrections_for(_: Coordinator) -> sql.Writable<Corrections, sql.Everyone> {
  Corrections.rows()
}

// A correction's reason is only for those who are concerned with its crew, before or after it.
pub fn is_concerned_with(user: User, crew: [Stint]) -> Bool {
  :member(me) = user.identity else return true
  crew.any(stint => {
    stint.member_id == me.id or (me.role is :leader and stint.institute_id == me.institute_id)
  })
}

pub type Stints {}
Stints is tables.Shared { name = "stint" }

// Those of every correction, even one that has been replaced. `stints.current` has today's crews.
pub fn stints() -> sql.Rows<Stints> { Stints.rows().read_only() }

pub fn stints_for(_: Coordinator) -> sql.Writable<Stints, sql.Everyone> { Stints.rows() }

// ## Swaps

pub type Swaps {}

Swaps is tables.Shared {
  name = "swap"
  fixed = ["proposer_id", "recipient_id", "offered_shift_id", "wanted_shift_id"]
}

fn swaps_naming(member_id: Int) -> sql.Writable<Swaps, sql.Everyone> {
  Swaps.rows().where_any(["proposer_id = {member_id}", "recipient_id = {member_id}"])
}

pub fn swaps_of(member: Member) -> sql.Writable<Swaps, sql.Everyone> { swaps_naming(member.id) }

pub fn swaps_seen_by(user: User) -> sql.Rows<Swaps> {
  :member(me) = user.identity else return Swaps.rows().read_only()
  swaps_naming(me.id).read_only()
}

// The swaps that would take this shift from this member.
pub fn swaps_of_place(shift_id: Int, member_id: Int) -> sql.Writable<Swaps, sql.Everyone> {
  Swaps.rows().where_any([
    "proposer_id = {member_id} and offered_shift_id = {shift_id}",
    "recipient_id = {member_id} and wanted_shift_id = {shift_id}",
  ])
}

// Corrections. The coordinator replaces the crew of a shift that has started with who really worked
// it. The bookings and the earlier corrections stay as they were, as the record of what it
// replaced.
import error
import json { Json }
import sql { Row }
import server/db { Page, Tx }
import server/http { Created }
import server/row
import server/row_ids { Id }
import server/verbs { Verbs }
import ./access { Coordinator, Corrections, User }
import ./api { Paging }
import ./companions
import ./history
import ./members
import ./periods
import ./rotas { Refusal, Rota }
import ./shifts { Shift }
import ./starts
import ./stints { Stint }
import ./swaps

pub fn add_routes(edit router: http.Router<access.Bearer>) {
  router.query("GET /corrections", list_corrections)
  router.change("POST /shifts/:id/corrections", correct)
}

// This isn't Json, since its reason is private.
data Correction is Row { id: Id<Corrections>, shift_id: Int, reason: Text, made_at: Moment }

data CrewedCorrection {
  id: Id<Corrections>,
  shift_id: Int,
  reason: Text?,  // This is none if the caller may not read it.
  made_at: Moment,
  before: List<Stint>,
  after: List<Stint>,
}

CrewedCorrection is Json { writes_null = true }

fn Correction.shown_to(
  self,
  user: User,
  take before: List<Stint>,
  take after: List<Stint>,
) -> CrewedCorrection {
  is_concerned = access.is_concerned_with(user, before) or access.is_concerned_with(user, after)
  reason: Text? = if is_concerned { @reason } else { none }
  CrewedCorrection { id: @id, shift_id: @shift_id, reason, made_at: @made_at, before, after }
}

data SavedStint is Row { correction_id: Id<Corrections>, stint: Stint }

// ## Listing them

data Filter is http.Query {
  shift_id: Int? = none,
  period_id: Int? = none,
  institute_id: Int? = none,
}

fn list_corrections(
  user: User,
  edit tx: Tx,
  filter: Filter,
  paging: Paging,
) -> Page<CrewedCorrection> {
  var rows = access.corrections()
  if filter.shift_id is some(id) { rows = rows.where("shift_id = {id}") }
  if filter.period_id is some(id) {
    rows = rows.where(
      "shift_id in (select shift.id from {access.shifts()} where shift.period_id = {id})"
    )
  }

  if filter.institute_id is some(id) {
    rows = rows.where("""
      id in (
        select stint.correction_id from {crews_before()} stint where stint.institute_id = {id}
        union all
        select stint.correction_id from {crews_after()} stint where stint.institute_id = {id})
      """)
  }

  page = tx.page<Correction>(rows, "id", paging.page())
  ids = page.items.map(correction => correction.id)
  before = by_correction(edit tx, crews_before(), ids)
  after = by_correction(edit tx, crews_after(), ids)
  items = page.items.map(correction => {
    correction.shown_to(user, before.get(correction.id) else [], after.get(correction.id) else [])
  })

  Page { items, next: page.next }
}

// A shift's first correction replaced its bookings, and each later one replaced the one before.
fn crews_before() -> sql.Rows<SavedStint> {
  """
    select correction.id as correction_id, booked.*
    from {access.corrections()}
    join {stints.as_booked(access.shifts())} booked on booked.shift_id = correction.shift_id
    where not exists (
      select 1 from {access.corrections()} earlier
      where earlier.shift_id = correction.shift_id and earlier.id < correction.id)
    union all
    select correction.id, stint.shift_id, stint.member_id, stint.institute_id, stint.level,
      stint.starts_at, stint.ends_at, stint.credit
    from {access.corrections()}
    join {access.stints()} on stint.correction_id = (
      select max(earlier.id) from {access.corrections()} earlier
      where earlier.shift_id = correction.shift_id and earlier.id < correction.id)
    """
}

fn crews_after() -> sql.Rows<SavedStint> { "select * from {access.stints()}" }

fn by_correction(
  edit tx: Tx,
  rows: sql.Rows<SavedStint>,
  ids: [Id<Corrections>],
) -> Map<Id<Corrections>, List<Stint>> {
  found = tx.all<SavedStint>(
    "select * from {rows} where correction_id = any({ids}) order by member_id, starts_at"
  )
  var crews = Map<Id<Corrections>, List<Stint>>()
  for saved in found {
    crews.get_or_insert(saved.correction_id, []).push(saved.stint)
  }

  crews
}

// ## Making one

type Reason = Text where 1 <= it.char_count() <= 500, "must have 1 to 500 characters"

data NewStint is Json { member_id: Int, starts_at: Moment? = none, ends_at: Moment? = none }

type NewCrew = List<NewStint> where it.size <= 200, "may have 200 stints at most"

data NewCorrection is Json { reason: Reason, crew: NewCrew }

fn correct(
  coordinator: Coordinator,
  edit tx: Tx,
  id: Int,
  new: NewCorrection,
) -> Created<CrewedCorrection> {
  shift = shifts.find(edit tx, id)
  wanted = new.crew.map(stint => stint.within(shift))
  for stint in wanted { _ = members.find(edit tx, stint.member_id) }

  starts.require_started(edit tx, shift, wanted.map(stint => stint.starts_at))
  periods.require_open(edit tx, shift.period_id)
  rota = plan(edit tx, shift, wanted)
  before = stints.on_shifts(edit tx, [id])
  if rota.crew == before {
    fail error.conflict("Shift {id} already has that crew.", code: "unchanged")
  }

  correction = save(coordinator, edit tx, rota, new.reason)
  for member_id in members_of(before).difference(members_of(rota.crew)) {
    swaps.lapse(edit tx, id, member_id)
  }

  Created(correction.shown_to(access.as_user(coordinator), before, rota.crew))
}

fn members_of(crew: [Stint]) -> Set<Int> { Set.of(crew.map(stint => stint.member_id)) }

data WantedStint { member_id: Int, starts_at: Moment, ends_at: Moment }

fn NewStint.within(self, shift: Shift) -> WantedStint {
  (starts_at, ends_at) = (@starts_at else shift.starts_at, @ends_at else shift.ends_at)
  if not (shift.starts_at <= starts_at < ends_at <= shift.ends_at) {
    fail error.bad_request("A stint has to lie within its shift, and end after it starts.")
  }

  WantedStint { member_id: @member_id, starts_at, ends_at }
}

// Fails with 409 if the rules refuse the crew.
fn plan(edit tx: Tx, shift: Shift, wanted: [WantedStint]) -> Rota {
  var crew = List<Stint>()
  for stint in wanted {
    holder = history.holder_at(edit tx, stint.member_id, shift, stint.starts_at)
    crew.push(rotas.new_stint(shift, stint.member_id, holder, stint.starts_at, stint.ends_at))
  }

  rota = Rota.of(shift, crew) catch refusal { fail explain(refusal, shift.id) }
  for stint in rota.crew {
    stints.require_free(edit tx, stint.member_id, shift.id, stint.starts_at, stint.ends_at)
  }

  companions.require_in_correction(edit tx, rota)
  rota
}

fn explain(refusal: Refusal, shift_id: Int) -> error.Error {
  error.conflict(
    match refusal {
      :overlap => "A member would have two stints at once on shift {shift_id}."
      :shift_full => "Shift {shift_id} would have more people than places."
      :trainee_alone => return companions.trainee_alone(shift_id)
    },
    code: "{refusal}",
  )
}

fn save(coordinator: Coordinator, edit tx: Tx, rota: Rota, reason: Str) -> Correction {
  correction = row.required(tx.execute_one<Correction>("""
    insert into {access.corrections_for(coordinator)} (shift_id, reason, made_at)
    values ({rota.shift.id}, {reason}, now()) returning *
    """))
  rows = rota.crew.map(stint => SavedStint { correction_id: correction.id, stint })
  _ = tx.insert_all(access.stints_for(coordinator), rows)
  correction
}

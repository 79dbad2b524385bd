// Corrections. The coordinator replaces the crew of a shift that has started with who really worked
// it. The bookings and the earlier corrections stay as they were, as the record of what it
// replaced.
import error
import format
import json { Json }
import sql { Row }
import server/db { Tx }
import server/http { Created }
import server/row
import server/row_ids { Id }
import server/verbs { Verbs }
import ./access { Coordinator, Corrections }
import ./history
import ./members
import ./periods
import ./rotas { Refusal, Rota }
import ./shifts { Shift }
import ./stints { Stint }
import ./swaps

pub fn add_routes(edit router: http.Router<access.Bearer>) {
  router.change("POST /shifts/:id/corrections", correct)
}

data Correction is Json, Row { id: Id<Corrections>, shift_id: Int, reason: Text, made_at: Moment }

data CrewedCorrection is Json {
  correction: format.Flat<Correction>,
  before: List<Stint>,
  after: List<Stint>,
}

type Reason = Text where 1 <= it.char_count() <= 500, "must have 1 to 500 characters"

data NewStint is Json { member_id: Int, starts_at: Moment? = none, ends_at: Moment? = none }

type NewCrew = List<NewStint> where it.size <= 200, "may have 200 stints at most"

data NewCorrection is Json { reason: Reason, crew: NewCrew }

fn correct(
  coordinator: Coordinator,
  edit tx: Tx,
  id: Int,
  new: NewCorrection,
) -> Created<CrewedCorrection> {
  shift = shifts.find(edit tx, id)
  wanted = new.crew.map(stint => stint.within(shift))
  for stint in wanted { _ = members.find(edit tx, stint.member_id) }

  last_start = wanted.map(stint => stint.starts_at).max() else shift.starts_at
  if not shifts.has_come(edit tx, last_start) {
    fail error.conflict("The shift and each of its stints must have started.", code: "not_started")
  }

  periods.require_open(edit tx, shift.period_id)
  rota = plan(edit tx, shift, wanted)
  before = stints.on_shifts(edit tx, [id])
  if rota.crew == before {
    fail error.conflict("Shift {id} already has that crew.", code: "unchanged")
  }

  correction = save(coordinator, edit tx, rota, new.reason)
  for member_id in members_of(before).difference(members_of(rota.crew)) {
    swaps.lapse(edit tx, id, member_id)
  }

  Created(CrewedCorrection { correction: format.Flat(correction), before, after: rota.crew })
}

fn members_of(crew: [Stint]) -> Set<Int> { Set.of(crew.map(stint => stint.member_id)) }

data WantedStint { member_id: Int, starts_at: Moment, ends_at: Moment }

fn NewStint.within(self, shift: Shift) -> WantedStint {
  (starts_at, ends_at) = (@starts_at else shift.starts_at, @ends_at else shift.ends_at)
  if not (shift.starts_at <= starts_at < ends_at <= shift.ends_at) {
    fail error.bad_request("A stint has to lie within its shift, and end after it starts.")
  }

  WantedStint { member_id: @member_id, starts_at, ends_at }
}

// Fails with 409 if the rules refuse the crew.
fn plan(edit tx: Tx, shift: Shift, wanted: [WantedStint]) -> Rota {
  var crew = List<Stint>()
  for stint in wanted {
    holder = history.holder_at(edit tx, stint.member_id, shift, stint.starts_at)
    crew.push(rotas.new_stint(shift, stint.member_id, holder, stint.starts_at, stint.ends_at))
  }

  rota = Rota.of(shift, crew) catch refusal { fail explain(refusal, shift.id) }
  for stint in rota.crew {
    stints.require_free(edit tx, stint.member_id, shift.id, stint.starts_at, stint.ends_at)
  }

  rota
}

fn explain(refusal: Refusal, shift_id: Int) -> error.Error {
  error.conflict(
    match refusal {
      :overlap => "A member would have two stints at once on shift {shift_id}."
      :shift_full => "Shift {shift_id} would have more people than places."
      :trainee_alone => "That would leave a trainee on shift {shift_id} with nobody qualified."
    },
    code: "{refusal}",
  )
}

data SavedStint is Row { correction_id: Id<Corrections>, stint: Stint }

fn save(coordinator: Coordinator, edit tx: Tx, rota: Rota, reason: Str) -> Correction {
  correction = row.required(tx.execute_one<Correction>("""
    insert into {access.corrections_for(coordinator)} (shift_id, reason, made_at)
    values ({rota.shift.id}, {reason}, now()) returning *
    """))
  rows = rota.crew.map(stint => SavedStint { correction_id: correction.id, stint })
  _ = tx.insert_all(access.stints_for(coordinator), rows)
  correction
}

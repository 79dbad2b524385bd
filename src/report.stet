// Every institute's quota for a period, beside the credit that it has earned and booked.
import json { Json }
import sql { Row }
import server/db { Tx }
import server/http
import server/verbs { Verbs }
import ./access { User }
import ./credits { Credit }
import ./periods { Period }
import ./stints

pub fn add_routes(edit router: http.Router<access.Bearer>) {
  router.query("GET /periods/:id/report", show_report)
}

data Standing is Json, Row {
  institute_id: Int,
  name: Text,
  authors: Int,  // When the period opened.
  quota: Credit,
  earned: Credit,       // From shifts that have ended.
  booked: Credit,       // From shifts that haven't.
  outstanding: Credit,  // This is negative once the institute has more than it owes.
}

data Report is Json { period: Period, institutes: List<Standing> }

// Credit goes by each stint's institute, and never by where its member is today. An institute
// that had no authors when the period opened has no quota's row, and owes nothing.
fn show_report(_: User, edit tx: Tx, id: Int) -> Report {
  periods.require_open(edit tx, id)
  shifts = access.shifts().where("period_id = {id}")
  institutes = tx.all<Standing>("""
    select *, quota - earned - booked as outstanding from (
      select institute.id as institute_id, institute.name,
        coalesce(quota.authors, 0) as authors, coalesce(quota.credit, 0) as quota,
        coalesce(held.earned, 0) as earned, coalesce(held.booked, 0) as booked
      from {access.institutes()}
      left join {access.quotas()} on quota.institute_id = institute.id and quota.period_id = {id}
      left join (
        select stint.institute_id,
          sum(stint.credit) filter (where shift.ends_at <= now()) as earned,
          sum(stint.credit) filter (where shift.ends_at > now()) as booked
        from {stints.current(shifts)} stint join {shifts} on shift.id = stint.shift_id
        group by stint.institute_id
      ) held on held.institute_id = institute.id
    ) standing order by institute_id
    """)
  Report { period: periods.find(edit tx, id), institutes }
}

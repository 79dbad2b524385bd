// What each institute owes in a period. That's fixed when the period opens.
import error
import sql { Row }
import server/db { Tx }
import server/http
import server/row
import server/verbs { Verbs }
import ./access { Coordinator }
import ./api { NoBody }
import ./credits { Credit }
import ./periods { Period }
import ./starts

pub fn add_routes(edit router: http.Router<access.Bearer>) {
  router.change("POST /periods/:id/open", open)
}

data Authorship is Row { institute_id: Int, authors: Int }
data Quota is Row { period_id: Int, institute_id: Int, authors: Int, credit: Credit }

fn open(coordinator: Coordinator, edit tx: Tx, id: Int, _body: NoBody) -> Period {
  periods.require_draft(edit tx, id)

  // Nobody could claim a shift that has already started, so nobody owes its credit.
  claimable = starts.upcoming_in(edit tx, id)
  total = row.required(tx.one<Credit?>("select sum(credit * places) from {claimable}"))
    else fail error.conflict("That period has no shifts to claim.", code: "no_shifts")

  institutes = tx.all<Authorship>("""
    select institute_id, count(*) as authors from {access.members()}
    where is_author and institute_id is not null group by institute_id order by institute_id
    """)
  shares = credits.apportion(total, institutes.map(institute => institute.authors))
    else fail error.conflict("No institute has an author.", code: "no_authors")

  var quotas = List<Quota>()
  for i, institute in institutes {
    quotas.push(Quota {
      period_id: id,
      institute_id: institute.institute_id,
      authors: institute.authors,
      credit: shares[i],
    })
  }

  _ = tx.insert_all(access.quotas_for(coordinator), quotas)
  row.required(tx.execute_one<Period>("""
    update {access.periods_for(coordinator)} set opened_at = now(), total_credit = {total}
    where id = {id} returning *
    """))
}

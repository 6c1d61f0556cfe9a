// Where a district's representatives receive the possible grievances from each review.
import error
import format
import json { Json }
import sql { Row }
import server/db { Page, Tx }
import server/http
import server/verbs { Verbs }
import ./access { Editor, Login, Officer }
import ./api { Paging }
import ./rules/grievances { Grievance }
import ./rules/names { Code }

pub fn add_routes(edit router: http.Router<Login>) {
  router.query("GET /districts/:district/grievances", list_grievances)
}

data NewGrievance is Row { district_code: Code, review_id: Int, grievance: Grievance }

// A large review's rows wouldn't all fit in a request's memory at once.
const rows_per_insert = 1000

pub fn deliver(edit tx: Tx, editor: Editor, review_id: Int, found: [Grievance]) {
  // The inbox shows the newest first, so they're added last to first.
  for batch in reverse found.chunks(rows_per_insert).list() {
    _ = tx.insert_all(
      editor.grievances(),
      batch.reversed().map(grievance => {
        NewGrievance { district_code: editor.district.code, review_id, grievance }
      }),
    )
  }
}

data Received is Json, Row { id: Int, review_id: Int, grievance: format.Flat<Grievance> }
data Filter is http.Query { review_id: Int? = none }

fn list_grievances(
  officer: Officer,
  edit tx: Tx,
  filter: Filter,
  paging: Paging,
) -> Page<Received> {
  var rows = officer.district.grievances()
  if filter.review_id is some(id) {
    // An empty list would say that the review found nothing wrong.
    _ = error.found(tx.one<Int>("select id from {officer.district.reviews()} where id = {id}"))
    rows = rows.where("review_id = {id}")
  }

  tx.page<Received>(rows, "id desc", paging.page())
}

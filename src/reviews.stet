// Staff submit a district's proposal, and the service reviews it against the contract. A review is
// saved as it was made, so that it's still evidence after the records have changed.
import error
import json { Json }
import sql { Row }
import time { Date }
import server/db { Page, Tx }
import server/http { Created }
import server/row
import server/verbs { Verbs }
import ./access { Editor, Login, Officer }
import ./api { Paging }
import ./inbox
import ./rosters
import ./rules/comparison { Comparison }
import ./rules/proposal { Proposal }
import ./rules/review { Findings }

pub fn add_routes(edit router: http.Router<Login>) {
  router.query("GET /districts/:district/reviews", list_reviews)
  router.change("DELETE /districts/:district/reviews/:id", remove_review)
  router.with(api.whole_district, group => {
    group.change_after("POST /districts/:district/reviews", examine, save_review)
    group.query("GET /districts/:district/reviews/:id", show_review)
  })
}

data Summary is Json, Row { id: Int, made_at: Moment, effective_on: Date, possible_grievances: Int }

fn list_reviews(officer: Officer, edit tx: Tx, paging: Paging) -> Page<Summary> {
  tx.page<Summary>(officer.district.reviews(), "id desc", paging.page())
}

// This takes seconds in the largest districts, so it holds neither a transaction nor the core that
// serves requests. A review is of the records at one moment, so a later edit can't make it wrong.
fn examine(
  editor: Editor,
  take _key: http.CallKey,
  request: http.Request,
  proposed: Proposal,
) -> Findings {
  // The proposal is judged as it was sent, on its own district's records and its own date.
  claim before review.of(judged_on, judged) {
    judged == proposed and any rosters.load(_, district, day) returned loaded {
      loaded == judged_on and district.code == editor.district.code and day == proposed.effective_on
    }
  }

  claim if succeeds {
    any review.of(_, _) returned findings { findings == result }
  }

  roster = db.snapshot(tx => rosters.load(edit tx, editor.district, proposed.effective_on))
  request.compute(() => {
    review.of(roster, proposed) catch e {
      fail api.unprocessable(e.code, "{e.mistake.complaint}", code: "{e.mistake}")
    }
  })
}

fn save_review(editor: Editor, edit tx: Tx, findings: Findings) -> Created<Summary> {
  // A review isn't saved without delivering all of its grievances.
  claim if succeeds {
    inbox.deliver(review_id: result.value.id, found: findings.found) returned _
  }

  Findings { proposed, compared, found } = findings
  saved = row.required(tx.execute_one<Summary>("""
    insert into {editor.reviews()}
      (district_code, effective_on, proposal, comparison, possible_grievances)
    values ({editor.district.code}, {proposed.effective_on}, {json.AsText(proposed)},
      {json.AsText(compared)}, {found.size})
    returning id, made_at, effective_on, possible_grievances
    """))

  inbox.deliver(edit tx, editor, saved.id, found)
  Created(saved)
}

data Review is Json, Row {
  id: Int,
  made_at: Moment,
  proposal: json.AsText<Proposal>,
  comparison: json.AsText<Comparison>,
}

fn show_review(officer: Officer, edit tx: Tx, id: Int) -> Review {
  error.found(tx.find<Review>(officer.district.reviews(), id))
}

fn remove_review(editor: Editor, edit tx: Tx, id: Int) {
  tx.must_change("delete from {editor.reviews()} where id = {id}")
}

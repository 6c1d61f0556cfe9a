// Staff enter each position, with what it requires and who holds it.
import error
import json { Json }
import server/db { Page, Tx }
import server/http
import server/verbs { Verbs }
import ./access { District, Editor, Login, Officer }
import ./api { Paging }
import ./credentials
import ./rules/names { Code, Name }
import ./rules/roster { Position }

pub fn add_routes(edit router: http.Router<Login>) {
  router.query("GET /districts/:district/positions", list_positions)
  router.change("PUT /districts/:district/positions/:position", save_position)
  router.change("DELETE /districts/:district/positions/:position", remove_position)
}

fn list_positions(officer: Officer, edit tx: Tx, paging: Paging) -> Page<Position> {
  tx.page<Position>(officer.district.positions(), "code", paging.page())
}

data PositionForm is Json {
  school: Name,
  title: Name,
  requires: List<Code>,
  holder: Code??,  // A vacancy needs an explicit null, so that an oversight can't make one.
}

fn save_position(editor: Editor, edit tx: Tx, position: Code, form: PositionForm) {
  holder = error.check_field("holder", form.holder, "is needed, and is null for a vacancy")
  if holder is some(teacher) { check_holder(edit tx, editor.district, teacher, position) }
  requires = Set.of(form.requires).keys()
  credentials.refuse_unknown(edit tx, requires)

  tx.execute("""
    insert into {editor.positions()} (district_code, code, school, title, requires, holder)
    values ({editor.district.code}, {position}, {form.school}, {form.title}, {requires}::text[],
      {holder})
    on conflict (district_code, code) do update set school = excluded.school,
      title = excluded.title, requires = excluded.requires, holder = excluded.holder
    """)
}

// The table's keys refuse these too, but wouldn't say why.
fn check_holder(edit tx: Tx, district: District, teacher: Code, position: Code) {
  if tx.one<Code>("select code from {district.teachers()} where code = {teacher}") is none {
    fail api.unprocessable(teacher, "isn't one of the district's teachers", code: "unknown_teacher")
  }

  if held_by(edit tx, district, teacher) is some(held) and held != position {
    fail error.conflict("That teacher holds another position.", code: "holds_position")
  }
}

pub fn held_by(edit tx: Tx, district: District, teacher: Code) -> Code? {
  tx.one<Code>("select code from {district.positions()} where holder = {teacher}")
}

fn remove_position(editor: Editor, edit tx: Tx, position: Code) {
  tx.must_change("delete from {editor.positions()} where code = {position}")
}

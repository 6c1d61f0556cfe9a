// Staff enter each teacher's service history, credentials and layoffs.
import error
import json { Json }
import sql { Row }
import time { Date }
import server/db { Page, Tx }
import server/http
import server/verbs { Verbs }
import ./access { District, Editor, Login, Officer }
import ./api { Paging }
import ./credentials as catalog
import ./positions
import ./rules/layoff { Layoff, SeparateLayoffs }
import ./rules/names { Code, Name }
import ./rules/service { Appointment }
import ./rules/teacher { HeldCredential, Teacher }

pub fn add_routes(edit router: http.Router<Login>) {
  router.query("GET /districts/:district/teachers", list_teachers)
  router.query("GET /districts/:district/teachers/:teacher", show_teacher)
  router.change("PUT /districts/:district/teachers/:teacher", save_teacher)
  router.change("DELETE /districts/:district/teachers/:teacher", remove_teacher)
}

data TeacherRow is Json, Row { code: Code, name: Name, lottery_number: Int?, leaves_on: Date? }
data AppointmentRow is Row { district_code: Code, teacher_code: Code, appointment: Appointment }
data CredentialRow is Row { district_code: Code, teacher_code: Code, held: HeldCredential }
data LayoffRow is Row { district_code: Code, teacher_code: Code, period: Layoff }

fn TeacherRow.with_history(
  self,
  take appointments: List<Appointment>,
  take credentials: List<HeldCredential>,
  take layoffs: List<Layoff>,
) -> Teacher {
  Teacher {
    code: @code,
    name: @name,
    lottery_number: @lottery_number,
    leaves_on: @leaves_on,
    appointments,
    credentials,
    layoffs,
  }
}

fn list_teachers(officer: Officer, edit tx: Tx, paging: Paging) -> Page<TeacherRow> {
  tx.page<TeacherRow>(officer.district.teachers(), "code", paging.page())
}

fn show_teacher(officer: Officer, edit tx: Tx, teacher: Code) -> Teacher {
  load(edit tx, officer.district, teacher)
}

fn load(edit tx: Tx, district: District, code: Code) -> Teacher {
  found = error.found(tx.one<TeacherRow>("select * from {district.teachers()} where code = {code}"))
  appointments = tx.all<Appointment>(
    "select * from {district.appointments()} where teacher_code = {code} order by first_day, last_day"
  )
  credentials = tx.all<HeldCredential>(
    "select * from {district.held_credentials()} where teacher_code = {code} order by code, valid_from"
  )
  layoffs = tx.all<Layoff>(
    "select * from {district.layoffs()} where teacher_code = {code} order by first_day"
  )

  found.with_history(appointments, credentials, layoffs)
}

// In the order of their codes' bytes, whatever the database's locale.
pub fn load_all(edit tx: Tx, district: District) -> List<Teacher> {
  var by_code = Map<Code, Teacher>()
  for found in tx.all<TeacherRow>("select * from {district.teachers()}") {
    by_code[found.code] = found.with_history([], [], [])
  }

  for found in tx.all<AppointmentRow>("select * from {district.appointments()}") {
    edit owner = by_code.get(found.teacher_code) else panic("an appointment has a teacher")
    owner.appointments.push(found.appointment)
  }

  for found in tx.all<CredentialRow>("select * from {district.held_credentials()}") {
    edit owner = by_code.get(found.teacher_code) else panic("a held credential has a teacher")
    owner.credentials.push(found.held)
  }

  for found in tx.all<LayoffRow>("select * from {district.layoffs()}") {
    edit owner = by_code.get(found.teacher_code) else panic("a layoff has a teacher")
    owner.layoffs.push(found.period)
  }

  // They're moved and sorted in place, since a large district's copies wouldn't fit in a request.
  var loaded = List<Teacher>()
  for _, one in take by_code { loaded.push(one) }
  loaded.sort_by(one => one.code[..])
  loaded
}

data TeacherForm is Json {
  name: Name,
  lottery_number: Int? = none,
  leaves_on: Date? = none,
  appointments: List<Appointment>,
  credentials: List<HeldCredential>,
  layoffs: SeparateLayoffs? = none,
}

// By the record, the teacher was already away for good when one of their appointments began. So no
// day of it would ever count, and a position that they hold would pass for a vacancy.
spec fn TeacherForm.hides_return(self) -> Bool {
  any appointment in @appointments {
    eve = appointment.first_day.day_number() - 1
    (@leaves_on is some(last) and last.day_number() <= eve)
      or any period in (@layoffs else []) { period.last_day is none and period.covers(eve) }
  }
}

// This is a rule of the form and not of `Teacher`, so that older records can still be loaded.
fn TeacherForm.refuse_hidden_return(self) {
  claim succeeds == not @hides_return()

  for appointment in @appointments {
    begins = appointment.first_day
    if @leaves_on is some(left) and begins > left {
      fail conflicting_dates(
        "An appointment begins on {begins}, but leaves_on is {left}. If the teacher came back, "
          + "remove leaves_on, and end their earlier appointment by that day. "
          + "Otherwise correct the wrong date."
      )
    }

    for period in (@layoffs else []) {
      if period.last_day is none and begins > period.first_day {
        fail conflicting_dates(
          "An appointment begins on {begins}, but the layoff from {period.first_day} has no end. "
            + "If the teacher came back, give the layoff a last_day, the day before their return. "
            + "Otherwise correct the wrong date."
        )
      }
    }
  }
}

fn conflicting_dates(message: Str) -> error.Error {
  api.unlogged_refusal(400, code: "conflicting_dates", message: message)
}

// Replaces the whole of the teacher's record.
fn save_teacher(editor: Editor, edit tx: Tx, teacher: Code, form: TeacherForm) {
  claim if succeeds { not form.hides_return() }

  form.refuse_hidden_return()
  catalog.refuse_unknown(edit tx, form.credentials.map(held => held.code))
  district_code = editor.district.code
  tx.execute("""
    insert into {editor.teachers()} (district_code, code, name, lottery_number, leaves_on)
    values ({district_code}, {teacher}, {form.name}, {form.lottery_number}, {form.leaves_on})
    on conflict (district_code, code) do update set name = excluded.name,
      lottery_number = excluded.lottery_number, leaves_on = excluded.leaves_on
    """)

  tx.execute("delete from {editor.appointments()} where teacher_code = {teacher}")
  _ = tx.insert_all(
    editor.appointments(),
    form.appointments.map(appointment => {
      AppointmentRow { district_code, teacher_code: teacher, appointment }
    }),
  )

  tx.execute("delete from {editor.held_credentials()} where teacher_code = {teacher}")
  _ = tx.insert_all(
    editor.held_credentials(),
    form.credentials.map(held => { CredentialRow { district_code, teacher_code: teacher, held } }),
  )

  tx.execute("delete from {editor.layoffs()} where teacher_code = {teacher}")
  _ = tx.insert_all(
    editor.layoffs(),
    (form.layoffs else []).map(period => LayoffRow {
      district_code,
      teacher_code: teacher,
      period,
    }),
  )
}

fn remove_teacher(editor: Editor, edit tx: Tx, teacher: Code) {
  if positions.held_by(edit tx, editor.district, teacher) is not none {
    fail error.conflict("That teacher still holds a position.", code: "holds_position")
  }

  tx.must_change("delete from {editor.teachers()} where code = {teacher}")
}

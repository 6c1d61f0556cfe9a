// The proofs start from a district's records and end at its grievances. This covers the rest of the
// way: what the server answers has to be what the rules give for the records that were sent to it.
import json
import keys
import random
import server/scenarios
import ./rules/contract { TieBreaker }
import ./rules/grievances { Grievance }
import ./rules/layoff { Layoff }
import ./rules/names { Code }
import ./rules/proposal { Proposal, Reassignment }
import ./rules/recall
import ./rules/review
import ./rules/service { Appointment }
import ./rules/standing
import ./rules/teacher { HeldCredential, Teacher }
import ./scene { add_credentials, admin, put_position, sign_up, with_server }

with scenarios
with Keys, KeyChecks = scene.secrets()

// In the order of their bytes, which most locales would change.
const codes: List<Code> = ["10", "9", "B", "_c", "a", "a-1"]
const subjects: List<Code> = ["art", "esl", "math"]

data Records { terms: Contract, teachers: List<Teacher>, positions: List<Position> }

// These are close together, so that credentials lapse and teachers tie on the day in question.
fn drawn_day(edit rng: random.Rng) -> Date {
  Date.of(2027, 6, 27 + rng.below(4)) else panic("June has 30 days")
}

fn drawn_teacher(code: Code, edit rng: random.Rng) -> Teacher {
  var one = Teacher { code, name: "Teacher {code}", appointments: [], credentials: [] }
  if rng.below(5) > 0 { one.lottery_number = rng.below(3) }
  if rng.below(4) == 0 { one.leaves_on = drawn_day(edit rng) }
  for _ in 0..rng.below(3) {
    first_day = drawn_day(edit rng)
    one.appointments.push(Appointment {
      first_day,
      last_day: [none, some(first_day)][rng.below(2)],
    })
  }

  if rng.below(4) == 0 {
    first_day = drawn_day(edit rng)
    one.layoffs.push(Layoff {
      first_day,
      last_day: [none, none, some(first_day)][rng.below(3)],
      declined: codes.filter(_ => rng.below(4) == 0),
    })
  }

  for subject in subjects {
    match rng.below(5) {
      0 => {}
      1 => one.credentials.push(HeldCredential { code: subject, valid_from: drawn_day(edit rng) })
      2 => one.credentials.push(HeldCredential { code: subject, valid_until: drawn_day(edit rng) })
      else => one.credentials.push(HeldCredential { code: subject })
    }
  }

  one
}

fn drawn_records(district: Str, edit rng: random.Rng) -> Records {
  var tie_breakers = TieBreaker.all.map(one => one), holders = copy codes
  rng.shuffle(edit tie_breakers)
  rng.shuffle(edit holders)
  var records = Records {
    terms: Contract {
      allows_displacement: rng.below(4) > 0,
      tie_breakers: copy tie_breakers[..rng.below(4)],
      recall_months: if rng.below(4) > 0 { 24 } else { none },
      own_school_first: rng.below(2) == 0,
    },
    teachers: [],
    positions: [],
  }

  for at, code in codes {
    records.teachers.push(drawn_teacher(code, edit rng))
    records.positions.push(Position {
      code,
      school: "{district} {["High", "high"][rng.below(2)]}",
      title: "Teacher",
      requires: subjects.filter(_ => rng.below(3) == 0),
      holder: if rng.below(4) > 0 { holders[at] } else { none },
    })
  }

  records
}

// The server refuses an appointment that begins after a leaving date, or during an endless layoff.
fn fit_to_save(take records: Records) -> Records {
  for edit one in records.teachers {
    var ends = one.layoffs.filter(period => period.last_day is none).map(period => period.first_day)
    if one.leaves_on is some(last) { ends.push(last) }
    one.appointments.retain(worked => ends.all(end => worked.first_day <= end))
  }

  records
}

// They're sent last to first, so that the database doesn't happen to keep them in order.
fn enter(district: Str, records: Records) {
  body = json.object().put("name", district).put("contract", records.terms).finish()
  expect admin().put("/districts/{district}", body).status() == 204
  for one in reverse records.teachers {
    form = json.object()
      .put("name", one.name)
      .put("lottery_number", one.lottery_number)
      .put("leaves_on", one.leaves_on)
      .put("appointments", one.appointments)
      .put("credentials", one.credentials)
      .put("layoffs", one.layoffs)
    expect admin().put("/districts/{district}/teachers/{one.code}", form.finish()).status() == 204
  }

  for one in reverse records.positions {
    expect put_position(
      district,
      one.code,
      one.requires.map(code => code[..]),
      one.holder.map(code => code[..]),
      one.school,
    ).status() == 204
  }
}

fn drawn_proposal(records: Records, edit rng: random.Rng) -> Proposal {
  var proposed = Proposal { effective_on: drawn_day(edit rng), cuts: [], layoffs: [] }
  var free = List<Code>(), moves = List<Reassignment>()
  for one in records.positions {
    if rng.below(3) == 0 { proposed.cuts.push(one.code) } else { free.push(one.code) }
  }

  for teacher in records.positions.filter_map(one => one.holder) {
    record =
      records.teachers.first_where(one => one.code == teacher) else panic("they're on record")
    if not record.can_hold_position(proposed.effective_on) { continue }

    match rng.below(3) {
      0 => proposed.layoffs.push(teacher)
      1 => if free.pop() is some(position) { moves.push(Reassignment { teacher, position }) }
      else => {}
    }
  }

  if rng.below(2) == 0 { proposed.reassignments = moves }
  proposed
}

test "the server's lists, review and grievances are those of the records that were entered" (
  seed: u64,
) {
  set_time_limit(2m)
  var rng = random.new(seed)
  records = fit_to_save(drawn_records("north", edit rng))
  others = fit_to_save(drawn_records("south", edit rng))
  proposed = drawn_proposal(records, edit rng)
  roster = Roster(records.terms, records.teachers, records.positions, proposed.effective_on)
  expected = review.of(roster, proposed)

  with_server(() => {
    add_credentials()
    enter("north", records)
    enter("south", others)
    rae = sign_up("rae", :representative, "north")
    expect rae.get("/districts/north/seniority?as_of={proposed.effective_on}").json_at("teachers")
      == json.encode(roster.teachers)
    expect rae.get("/districts/north/recall?as_of={proposed.effective_on}").json_at("teachers")
      == json.encode(recall.list(roster))

    id = admin().post("/districts/north/reviews", json.encode(proposed)).int_at("id")
    expect rae.get("/districts/north/reviews/{id}").json_at("comparison")
      == json.encode(expected.compared)
    received = rae.get("/districts/north/grievances").json_at("items")
    expect json.decode<List<Grievance>>(received) == expected.found
  })
}

// The record of a teacher who isn't due to leave, to end an appointment that's still running, or to
// begin or end a layoff.
fn without_plans(take one: Teacher, today: Date) -> Teacher {
  if one.leaves_on is some(last) and last > today { one.leaves_on = none }
  for edit worked in one.appointments {
    if worked.last_day is some(last) and last >= today { worked.last_day = none }
  }

  one.layoffs.retain(period => period.first_day <= today)
  for edit period in one.layoffs {
    if period.last_day is some(last) and last >= today { period.last_day = none }
  }

  one
}

test "no standing depends on who is due to leave, be laid off or come back after its date" (
  seed: u64,
) {
  var rng = random.new(seed)
  (records, today) = (drawn_records("north", edit rng), drawn_day(edit rng))
  staying = records.teachers.map(one => without_plans(one, today))
  planned = Roster(records.terms, records.teachers, records.positions, today)
  unplanned = Roster(records.terms, staying, records.positions, today)
  for member in 0..codes.size {
    expect standing.of(planned, member) == standing.of(unplanned, member)
  }
}

test "own_school_first changes no seniority list, recall list or standing" (seed: u64) {
  var rng = random.new(seed)
  (records, today) = (drawn_records("north", edit rng), drawn_day(edit rng))
  Records { terms, teachers, positions } = records
  on = Roster(Contract { ..terms, own_school_first: true }, teachers, positions, today)
  off = Roster(Contract { ..terms, own_school_first: false }, teachers, positions, today)
  expect on.teachers == off.teachers and recall.list(on) == recall.list(off)
  for member in 0..codes.size { expect standing.of(on, member) == standing.of(off, member) }
}

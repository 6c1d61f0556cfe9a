// Whom a district proposes to hire for its vacancies.
import ./names { Code }
import ./proposal { Unworkable }
import ./roster { Roster, indexes }

// An outsider needs an explicit null, so that an oversight can't make one.
pub data Hire { position: Code, teacher: Code?? }
  where teacher is not none, "needs a teacher, which is null for an outsider"

pub fn Hire.insider(self) -> Code? { try @teacher }

// A hire in terms of a roster's indexes. An outsider has none.
pub data PlannedHire { position: Size, teacher: Size? }

// `positions` and `teachers` are those that the rest of the proposal names.
pub fn plan(
  roster: Roster,
  hires: [Hire],
  positions: [Code],
  teachers: [Code],
) -> List<PlannedHire> {
  claim succeeds == are_workable(roster, hires, positions, teachers)
  claim if succeeds {
    are_planned_as(roster, hires, result) and fit(roster, result)
  }

  if hires.is_empty() { return [] }
  position_at = indexes(roster.positions.map(position => position.code))
  teacher_at = indexes(roster.teachers.map(teacher => teacher.code))
  var named_positions = Set.of(positions), named_teachers = Set.of(teachers)
  var planned = List<PlannedHire>()
  for at, hire in hires {
    invariant are_workable(roster, hires[..at], positions, teachers)
    invariant every code: Code {
      named_positions.has(code)
        == (positions.has(code) or any earlier in 0..at { hires[earlier].position == code })
    }

    invariant every code: Code {
      named_teachers.has(code)
        == (teachers.has(code)
          or any earlier in 0..at { hires[earlier].teacher == some(some(code)) })
    }

    position = find_vacancy(roster, position_at, edit named_positions, hire.position)
    teacher: Size? = match hire.insider() {
      some(code) => find_recruit(roster, teacher_at, edit named_teachers, code)
      none => none
    }

    planned.push(PlannedHire { position, teacher })
  }

  planned.sorted_by(hire => roster.positions[hire.position].code[..])
}

fn find_vacancy(
  roster: Roster,
  index_of: Map<Code, Size>,
  edit named: Set<Code>,
  code: Code,
) -> Size {
  position = index_of.get(code) else fail Unworkable { mistake: :unknown_position, code }
  if not named.add(code) { fail Unworkable { mistake: :position_listed_twice, code } }
  if roster.staffing.holder_of[position] is not none {
    fail Unworkable { mistake: :not_vacant, code }
  }

  position
}

fn find_recruit(
  roster: Roster,
  index_of: Map<Code, Size>,
  edit named: Set<Code>,
  code: Code,
) -> Size {
  teacher = index_of.get(code) else fail Unworkable { mistake: :unknown_teacher, code }
  if not named.add(code) { fail Unworkable { mistake: :teacher_listed_twice, code } }
  if roster.staffing.position_of[teacher] is not none {
    fail Unworkable { mistake: :holds_position, code }
  }

  if roster.has_left[teacher] { fail Unworkable { mistake: :has_left, code } }
  teacher
}

// Each hire gives a vacancy to an outsider, or to a teacher who has no position and hasn't left.
// Nothing else in the proposal names either of them.
pub spec fn are_workable(
  roster: Roster,
  hires: [Hire],
  positions: [Code],
  teachers: [Code],
) -> Bool {
  every at, hire in hires {
    names_vacancy(roster, hire.position)
      and not positions.has(hire.position)
      and (every earlier in 0..at { hires[earlier].position != hire.position })
      and if hire.teacher is some(some(code)) {
        names_recruit(roster, code)
          and not teachers.has(code)
          and every earlier in 0..at { hires[earlier].teacher != hire.teacher }
      } else {
        true
      }
  }
}

spec fn names_vacancy(roster: Roster, code: Code) -> Bool {
  any at, position in roster.positions {
    position.code == code and roster.staffing.holder_of[at] is none
  }
}

spec fn names_recruit(roster: Roster, code: Code) -> Bool {
  any at, teacher in roster.teachers {
    teacher.code == code and roster.staffing.position_of[at] is none and not roster.has_left[at]
  }
}

pub spec fn are_planned_as(roster: Roster, hires: [Hire], planned: [PlannedHire]) -> Bool {
  (every hire in hires {
    any one in planned { stands_for(one, roster, hire) }
  })
    and every one in planned {
      any hire in hires { stands_for(one, roster, hire) }
    }
}

spec fn stands_for(one: PlannedHire, roster: Roster, hire: Hire) -> Bool {
  is_same_position = every at, position in roster.positions {
    (position.code == hire.position) == (at == one.position)
  }

  is_same_position and match one.teacher {
    some(at) => hire.teacher is some(some(code)) and roster.teachers.get(at)?.code == some(code)
    none => hire.teacher is not some(some(_))
  }
}

// They hire nobody who holds a position, and are in the order of their positions' codes.
pub spec fn fit(roster: Roster, planned: [PlannedHire]) -> Bool {
  (every one in planned {
    one.position < roster.positions.size
      and not (one.teacher is some(at) and roster.staffing.position_of.get(at) is not some(none))
  })
    and every at, one in planned {
      every earlier in 0..at {
        roster.positions[planned[earlier].position].code <= roster.positions[one.position].code
      }
    }
}

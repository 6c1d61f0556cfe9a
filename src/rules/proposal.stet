// What a district proposes to do.
import json { Json }
import time { Date }
import ./names { Code }
import ./roster { Roster, indexes }
import ./staffing { Staffing }

pub data Proposal is Json {
  effective_on: Date,   // Seniority and credentials are judged on this day.
  cuts: List<Code>,     // Positions.
  layoffs: List<Code>,  // Teachers.

  // It's none if the district hasn't said where the teachers that it keeps will go.
  reassignments: List<Reassignment>? = none,
}

pub data Reassignment { teacher: Code, position: Code }

// A proposal in terms of a roster's indexes. It can be carried out, but may break the contract.
pub data Plan {
  is_cut: List<Bool>,
  is_laid_off: List<Bool>,
  staffing: Staffing?,  // Who would hold what, if the district has said.
}

// Why a proposal can't be carried out at all, and the teacher or the position at fault.
pub data Unworkable { mistake: Mistake, code: Code }

pub table Mistake       | complaint: Literal {
  unknown_position      | "isn't one of the district's positions"
  unknown_teacher       | "isn't one of the district's teachers"
  holds_no_position     | "holds no position"
  teacher_listed_twice  | "is laid off or reassigned more than once"
  position_listed_twice | "is cut or filled more than once"
}

pub fn Proposal.plan(self, roster: Roster) -> Plan {
  var lookup = Lookup {
    teachers: indexes(roster.teachers.map(teacher => teacher.code)),
    positions: indexes(roster.positions.map(position => position.code)),
  }

  var is_cut = List.filled(roster.positions.size, false)
  for code in @cuts { is_cut[lookup.position(code)] = true }

  var staffing = roster.staffing.without(is_cut)
  var is_laid_off = List.filled(roster.teachers.size, false)
  for code in @layoffs {
    teacher = lookup.teacher(code, roster)
    is_laid_off[teacher] = true
    if staffing.position_of[teacher] is some(position) { staffing.vacate(position) }
  }

  reassignments = @reassignments else return Plan { is_cut, is_laid_off, staffing: none }
  for move in reassignments {
    teacher = lookup.teacher(move.teacher, roster)
    staffing.assign(teacher, lookup.position(move.position))
  }

  Plan { is_cut, is_laid_off, staffing }
}

// Finds teachers and positions by their codes, and lets a proposal name each only once.
type Lookup {
  teachers: Map<Code, Size>,
  positions: Map<Code, Size>,
  named_teachers: Set<Size> = Set(),
  named_positions: Set<Size> = Set(),
}

fn Lookup.position(edit self, code: Code) -> Size {
  position = @positions.get(code) else fail Unworkable { mistake: :unknown_position, code }
  if not @named_positions.add(position) {
    fail Unworkable { mistake: :position_listed_twice, code }
  }

  position
}

fn Lookup.teacher(edit self, code: Code, roster: Roster) -> Size {
  teacher = @teachers.get(code) else fail Unworkable { mistake: :unknown_teacher, code }
  if roster.staffing.position_of[teacher] is none {
    fail Unworkable { mistake: :holds_no_position, code }
  }

  if not @named_teachers.add(teacher) { fail Unworkable { mistake: :teacher_listed_twice, code } }
  teacher
}

// A district on one date: its seniority list, its positions, and who holds each of them.
import json { Json }
import sql { Row }
import time { Date }
import ./contract { Contract }
import ./layoff { RecallRight }
import ./names { Code, Name }
import ./seniority { MissingRecord, Ranked }
import ./staffing { Staffing }
import ./teacher as records

pub data Position is Json, Row {
  code: Code,
  school: Name,
  title: Name,
  requires: List<Code>,  // Credentials, all of which a teacher needs in order to claim it.
  holder: Code?,         // A vacancy has none.
}

pub type Roster {
  pub readonly teachers: List<Ranked>,
  pub readonly positions: List<Position>,
  pub readonly staffing: Staffing,
  pub readonly allows_displacement: Bool,
  pub readonly own_school_first: Bool,
  pub readonly missing_records: Map<Int, MissingRecord>,  // By rank.
  pub readonly recall_rights: List<RecallRight?>,         // Each teacher's.
  pub readonly has_left: List<Bool>,                      // Likewise.
}
  claim seniority.is_most_senior_first(@teachers) and seniority.service_comes_first(@teachers)
  claim @staffing.position_of.size == @teachers.size and @staffing.holder_of.size == @positions.size
  claim holders_are_on_record(@teachers, @positions, @staffing)
  claim @has_left.size == @teachers.size
  claim @recall_rights.size == @teachers.size and every teacher, right in @recall_rights {
    right is none or @staffing.position_of[teacher] is none
  }

// Each position is held by the teacher that its record names, and is vacant if that names nobody.
spec fn holders_are_on_record(
  teachers: [Ranked],
  positions: [Position],
  staffing: Staffing,
) -> Bool {
  opaque
  staffing.holder_of.size == positions.size and every at, position in positions {
    match staffing.holder_of[at] {
      some(teacher) => teacher < teachers.size and position.holder == some(teachers[teacher].code)
      none => position.holder is none
    }
  }
}

// The positions are the stored ones, except that each is vacant if its holder has left or is laid
// off.
spec fn are_as_of(
  teachers: [records.Teacher],
  stored: [Position],
  day: Date,
  positions: [Position],
) -> Bool {
  positions.size == stored.size and every at, position in stored {
    is_vacated = any one in teachers { position.holder == some(one.code) and one.is_away(day) }
    positions[at]
      == Position { ..position, holder: if is_vacated { none } else { position.holder } }
  }
}

pub fn Roster.new(
  terms: Contract,
  teachers: [records.Teacher],
  take positions: List<Position>,
  as_of: Date,
) -> Roster {
  claim result.teachers == seniority.rank(teachers, terms.tie_breakers, as_of)
  claim are_as_of(teachers, old positions, as_of, result.positions)
  claim result.allows_displacement == terms.allows_displacement
  claim result.own_school_first == terms.own_school_first

  // A teacher who has left or is laid off has no position, and so the contract's outcome never
  // gives them one (guarantees.stet).
  claim every one in teachers {
    every at, entry in result.teachers {
      if entry.code == one.code and one.is_away(as_of) { result.staffing.position_of[at] is none }
    }
  }

  // Each teacher's own record says whether they've left, and which recall right they have.
  claim every one in teachers {
    every at, entry in result.teachers {
      if entry.code == one.code {
        result.has_left[at] == one.is_gone(as_of)
          and one.is_due(result.recall_rights[at], terms.recall_months, as_of)
      }
    }
  }

  ranked = seniority.rank(teachers, terms.tie_breakers, as_of)
  missing_records = seniority.missing_records(ranked, teachers, terms.tie_breakers, as_of)
  vacate_for_absentees(edit positions, teachers, as_of)
  staffing = staffing_on_record(ranked, positions)
  record_of = find_records(ranked, teachers)
  Roster {
    teachers: ranked,
    positions,
    staffing,
    allows_displacement: terms.allows_displacement,
    own_school_first: terms.own_school_first,
    missing_records,
    recall_rights: record_of.map(at => teachers[at].recall_right(terms.recall_months, as_of)),
    has_left: record_of.map(at => teachers[at].has_left(as_of)),
  }
}

// Where each entry's record is among the teachers.
fn find_records(ranked: [Ranked], teachers: [records.Teacher]) -> List<Size> {
  claim result.size == ranked.size and every at, place in result {
    place < teachers.size
      and every other, one in teachers { (one.code == ranked[at].code) == (other == place) }
  }

  index_of = indexes(teachers.map(one => one.code))
  ranked.map(entry => index_of.get(entry.code) else panic("each entry is made from a record"))
}

fn vacate_for_absentees(edit positions: List<Position>, teachers: [records.Teacher], day: Date) {
  claim are_as_of(teachers, old positions, day, positions)

  absentees = Set.of(teachers.filter_map(one => {
    if one.can_hold_position(day) { none } else { some(one.code) }
  }))

  for edit position in positions {
    if position.holder is some(code) and absentees.has(code) { position.holder = none }
  }
}

// The tables' keys rule out both of these panics.
fn staffing_on_record(teachers: [Ranked], positions: [Position]) -> Staffing {
  claim result.position_of.size == teachers.size and result.holder_of.size == positions.size
  claim holders_are_on_record(teachers, positions, result)

  index_of = indexes(teachers.map(teacher => teacher.code))
  var held = Staffing.empty(teachers.size, positions.size)
  for at, position in positions {
    invariant every done, holder in held.holder_of {
      match holder {
        some(teacher) => done < at and positions[done].holder == some(teachers[teacher].code)
        none => done >= at or positions[done].holder is none
      }
    }

    code = position.holder else continue
    teacher = index_of.get(code) else panic("a holder is one of the district's teachers")
    if held.position_of[teacher] is not none { panic("a teacher holds at most one position") }
    held.assign(teacher, at)
  }

  held
}

// Where each code is in the list. The tables' keys rule out a repeat.
pub fn indexes(codes: [Code]) -> Map<Code, Size> {
  claim every at, code in codes { result.get(code) == some(at) }
  claim every code, at in result { at < codes.size and codes[at] == code }

  var found = Map<Code, Size>()
  for at, code in codes {
    if found.has(code) { panic("a district uses each code once") }
    found[code] = at
  }

  found
}

pub fn Roster.is_qualified(self, teacher: Size, position: Size) -> Bool {
  claim result == @has_every_credential(teacher, position)

  held = @teachers[teacher].credentials
  @positions[position].requires.all(credential => held.has(credential))
}

pub spec fn Roster.has_every_credential(self, teacher: Int, position: Int) -> Bool {
  0 <= teacher < @teachers.size
    and 0 <= position < @positions.size
    and every credential in @positions[position].requires {
      @teachers[teacher].credentials.has(credential)
    }
}

pub fn Roster.missing_credentials(self, teacher: Size, position: Size) -> List<Code> {
  held = @teachers[teacher].credentials
  @positions[position].requires.filter(credential => not held.has(credential))
}

// It's false of two teachers who are tied.
pub fn Roster.outranks(self, teacher: Size, other: Size) -> Bool {
  @teachers[teacher].rank < @teachers[other].rank
}

pub fn Roster.may_displace(self, teacher: Size, other: Size) -> Bool {
  @allows_displacement and @outranks(teacher, other)
}

// Goes through `count` options, best first, each of which may give a position. It picks the first
// that the teacher can fill at their own school, if the contract says so, or else the first that
// they can fill anywhere.
pub fn Roster.choose_position(
  self,
  teacher: Size,
  count: Size,
  option: fn(Size) -> Size?,
) -> Size? {
  own = if @own_school_first { @staffing.position_of[teacher] } else { none }
  for first in 0..count {
    fallback = option(first) else continue
    if not @can_fill(teacher, fallback) { continue }
    school = @positions[own else return fallback].school
    for later in first..count {
      position = option(later) else continue
      if @positions[position].school == school and @can_fill(teacher, position) { return position }
    }

    return fallback
  }

  none
}

// The teacher's own school decides between two positions, if the contract says so and just one is
// there.
pub spec fn Roster.is_as_good(
  self,
  teacher: Int,
  position: Int,
  other: Int,
  by_default: Bool,
) -> Bool {
  is_own = @is_at_own_school(teacher, position)
  if @own_school_first and is_own != @is_at_own_school(teacher, other) {
    is_own
  } else {
    by_default
  }
}

pub spec fn Roster.is_at_own_school(self, teacher: Int, position: Int) -> Bool {
  @staffing.position_of.get(teacher) is some(some(own))
    and 0 <= position < @positions.size
    and @positions[own].school == @positions[position].school
}

// The first position that's vacant in `now`, isn't cut, and suits the teacher.
pub fn Roster.suitable_vacancy(self, now: Staffing, is_cut: [Bool], teacher: Size) -> Size? {
  claim match result {
    some(position) => @is_suitable_vacancy(now, is_cut, teacher, position)
      and every earlier in 0..position { not @is_suitable_vacancy(now, is_cut, teacher, earlier) }
    none => every position in 0..is_cut.size {
      not @is_suitable_vacancy(now, is_cut, teacher, position)
    }
  }

  for position, holder in now.holder_of {
    if holder is none and not is_cut[position] and @is_qualified(teacher, position) {
      return position
    }
  }

  none
}

pub spec fn Roster.is_suitable_vacancy(
  self,
  now: Staffing,
  is_cut: [Bool],
  teacher: Int,
  position: Int,
) -> Bool {
  0 <= position < is_cut.size
    and not is_cut[position]
    and position < now.holder_of.size
    and now.holder_of[position] is none
    and @has_every_credential(teacher, position)
}

pub fn Roster.has_lost_position(self, now: Staffing, teacher: Size) -> Bool {
  @staffing.position_of[teacher] is not none and now.position_of[teacher] is none
}

pub fn Roster.has_taken_vacancy(self, now: Staffing, teacher: Size) -> Bool {
  now.position_of[teacher] is some(position) and @staffing.holder_of[position] is none
}

// Only a teacher with a recall right can have declined a vacancy.
pub fn Roster.has_declined_any(self, teacher: Size) -> Bool {
  @recall_rights[teacher] is some(right) and not right.declined.is_empty()
}

// The teacher is qualified for the position, and hasn't declined it.
pub fn Roster.can_fill(self, teacher: Size, position: Size) -> Bool {
  claim result == @is_able_and_willing(teacher, position)

  @is_qualified(teacher, position)
    and not (@recall_rights[teacher] is some(right)
      and right.declined.has(@positions[position].code))
}

pub spec fn Roster.is_able_and_willing(self, teacher: Int, position: Int) -> Bool {
  @has_every_credential(teacher, position)
    and not (@recall_rights[teacher] is some(right)
      and right.declined.has(@positions[position].code))
}

pub fn Roster.can_claim_on_recall(self, teacher: Size, position: Size) -> Bool {
  claim result == @has_recall_claim(teacher, position)

  @recall_rights[teacher] is not none
    and @staffing.holder_of[position] is none
    and @can_fill(teacher, position)
}

pub spec fn Roster.has_recall_claim(self, teacher: Int, position: Int) -> Bool {
  @has_every_credential(teacher, position)
    and @staffing.holder_of[position] is none
    and @recall_rights[teacher] is some(right)
    and not right.declined.has(@positions[position].code)
}

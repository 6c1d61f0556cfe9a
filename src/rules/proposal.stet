// What a district proposes to do.
import json { Json }
import time { Date }
import ./hiring { Hire, PlannedHire }
import ./names { Code }
import ./roster { Roster, indexes }
import ./staffing { Staffing }

pub data Proposal is Json {
  effective_on: Date,   // Seniority and credentials are judged on this day.
  cuts: List<Code>,     // Positions.
  layoffs: List<Code>,  // Teachers.

  // It's none if the district hasn't said where the teachers that it keeps will go.
  reassignments: List<Reassignment>? = none,

  hires: List<Hire>? = none,
}

pub data Reassignment { teacher: Code, position: Code }

// A proposal in terms of a roster's indexes. It can be carried out, but may break the contract.
pub data Plan {
  is_cut: List<Bool>,
  is_laid_off: List<Bool>,
  staffing: Staffing?,  // Who would hold what, if the district has said. It leaves out the hires.
  hires: List<PlannedHire>,
}

// Why a proposal can't be carried out at all, and the teacher or the position at fault.
pub data Unworkable { mistake: Mistake, code: Code }

pub table Mistake       | complaint: Literal {
  unknown_position      | "isn't one of the district's positions"
  unknown_teacher       | "isn't one of the district's teachers"
  holds_no_position     | "holds no position"
  holds_position        | "already holds a position"
  has_left              | "has left the district"
  not_vacant            | "isn't a vacancy"
  teacher_listed_twice  | "is laid off, reassigned or hired more than once"
  position_listed_twice | "is cut or filled more than once"
}

// It names each position and each teacher at most once. They're all the district's, and each
// teacher who is laid off or reassigned holds a position.
pub spec fn Proposal.is_workable(self, roster: Roster) -> Bool {
  moves = @reassignments else []
  positions = @cuts + moves.map(move => move.position)
  teachers = @layoffs + moves.map(move => move.teacher)
  names_positions(roster, positions)
    and names_holders(roster, teachers)
    and hiring.are_workable(roster, @hires else [], positions, teachers)
}

spec fn names_positions(roster: Roster, codes: [Code]) -> Bool {
  codes.all_distinct(code => code) and every code in codes {
    any position in roster.positions { position.code == code }
  }
}

spec fn names_holders(roster: Roster, codes: [Code]) -> Bool {
  codes.all_distinct(code => code) and every code in codes {
    any at, teacher in roster.teachers {
      teacher.code == code and roster.staffing.position_of[at] is not none
    }
  }
}

// The plan has the cuts, the layoffs, the moves and the hires that are proposed, and no others.
pub spec fn Proposal.is_planned_as(self, roster: Roster, plan: Plan) -> Bool {
  plan.is_cut == roster.positions.map(position => @cuts.has(position.code))
    and plan.is_laid_off == roster.teachers.map(teacher => @layoffs.has(teacher.code))
    and hiring.are_planned_as(roster, @hires else [], plan.hires)
    and hiring.fit(roster, plan.hires)
    and match plan.staffing {
      some(after) =>
        @reassignments is some(moves) and is_left_by(roster, @cuts, @layoffs, moves, after)
      none => @reassignments is none
    }
}

// A teacher has a position if they're reassigned to it, or if it was theirs and neither is named.
spec fn is_left_by(
  roster: Roster,
  cuts: [Code],
  layoffs: [Code],
  moves: [Reassignment],
  after: Staffing,
) -> Bool {
  after.position_of.size == roster.teachers.size
    and after.holder_of.size == roster.positions.size
    and every t, teacher in roster.teachers {
      every p, position in roster.positions {
        is_moved_there = any move in moves {
          move.teacher == teacher.code and move.position == position.code
        }

        is_left_there = roster.staffing.position_of[t] == some(p)
          and not cuts.has(position.code)
          and not layoffs.has(teacher.code)
          and every move in moves {
            move.teacher != teacher.code and move.position != position.code
          }

        (after.position_of[t] == some(p)) == (is_moved_there or is_left_there)
      }
    }
}

// Whoever has a position under the plan had one before, and isn't laid off.
pub spec fn Plan.places_only_the_kept(self, roster: Roster) -> Bool {
  after = @staffing else return true
  every teacher, held in after.position_of {
    if held is not none {
      @is_laid_off.get(teacher) is some(false)
        and roster.staffing.position_of.get(teacher) is some(some(_))
    }
  }
}

pub fn Proposal.plan(self, roster: Roster) -> Plan {
  claim succeeds == @is_workable(roster)
  claim if succeeds {
    @is_planned_as(roster, result) and result.places_only_the_kept(roster)
  }

  moves = @reassignments else []
  position_codes = @cuts + moves.map(move => move.position)
  teacher_codes = @layoffs + moves.map(move => move.teacher)
  positions = find_positions(roster, position_codes)
  teachers = find_holders(roster, teacher_codes)
  hires = hiring.plan(roster, @hires else [], position_codes, teacher_codes)
  is_cut = marks(roster.positions.size, positions[..@cuts.size])
  is_laid_off = marks(roster.teachers.size, teachers[..@layoffs.size])
  if @reassignments is none { return Plan { is_cut, is_laid_off, staffing: none, hires } }

  staffing =
    carry_out(roster, is_cut, is_laid_off, teachers[@layoffs.size..], positions[@cuts.size..])
  Plan { is_cut, is_laid_off, staffing, hires }
}

fn find_positions(roster: Roster, codes: [Code]) -> List<Size> {
  claim succeeds == names_positions(roster, codes)
  claim if succeeds {
    are_places_of(codes, roster.positions.map(position => position.code), result)
  }

  find_each(
    codes,
    roster.positions.map(position => position.code),
    :unknown_position,
    :position_listed_twice,
  )
}

fn find_holders(roster: Roster, codes: [Code]) -> List<Size> {
  claim succeeds == names_holders(roster, codes)
  claim if succeeds {
    are_places_of(codes, roster.teachers.map(teacher => teacher.code), result)
  }

  found = find_each(
    codes,
    roster.teachers.map(teacher => teacher.code),
    :unknown_teacher,
    :teacher_listed_twice,
  )
  for at, teacher in found {
    if roster.staffing.position_of[teacher] is none {
      fail Unworkable { mistake: :holds_no_position, code: codes[at] }
    }
  }

  found
}

// Each code is at its place among the known ones, and nowhere else.
spec fn are_places_of(codes: [Code], known: [Code], places: [Size]) -> Bool {
  places.size == codes.size and every at, place in places {
    place < known.size and every other, code in known { (code == codes[at]) == (other == place) }
  }
}

fn find_each(
  codes: [Code],
  known: [Code],
  if_unknown: Mistake,
  if_repeated: Mistake,
) -> List<Size> {
  claim succeeds == (codes.all_distinct(code => code) and every code in codes { known.has(code) })
  claim if succeeds { are_places_of(codes, known, result) }

  index_of = indexes(known)
  var found = List<Size>(), is_named = List.filled(known.size, false)
  for at, code in codes {
    invariant are_places_of(codes[..at], known, found)
    invariant is_named.size == known.size
      and every place in 0..known.size { is_named[place] == found.has(place) }

    place = index_of.get(code) else fail Unworkable { mistake: if_unknown, code }
    if is_named[place] { fail Unworkable { mistake: if_repeated, code } }
    is_named[place] = true
    found.push(place)
  }

  found
}

fn marks(size: Size, places: [Size]) -> List<Bool> {
  claim result.size == size and every place in 0..size { result[place] == places.has(place) }

  var is_marked = List.filled(size, false)
  for place in places { is_marked[place] = true }
  is_marked
}

// Each of the movers goes to the destination that's at the same place in its list.
fn carry_out(
  roster: Roster,
  is_cut: [Bool],
  is_laid_off: [Bool],
  movers: [Size],
  destinations: [Size],
) -> Staffing {
  require is_cut.size == roster.positions.size and is_laid_off.size == roster.teachers.size
  require movers.size == destinations.size
  proved require movers.all_distinct(one => one) and destinations.all_distinct(one => one)
  claim has_carried_out(roster, is_cut, is_laid_off, movers, destinations, result)

  var staffing = roster.staffing.without(List.filled_by(is_cut.size, position => {
    is_cut[position]
      or (roster.staffing.holder_of[position] is some(holder) and is_laid_off[holder])
  }))

  for at, mover in movers {
    invariant has_carried_out(
      roster,
      is_cut,
      is_laid_off,
      movers[..at],
      destinations[..at],
      staffing,
    )

    staffing.assign(mover, destinations[at])
  }

  staffing
}

// The movers are at their destinations. Anyone else has their own position, unless they're laid
// off, or it's cut or given to a mover.
spec fn has_carried_out(
  roster: Roster,
  is_cut: [Bool],
  is_laid_off: [Bool],
  movers: [Size],
  destinations: [Size],
  after: Staffing,
) -> Bool {
  is_cut.size == roster.positions.size
    and is_laid_off.size == roster.teachers.size
    and movers.size == destinations.size
    and after.position_of.size == roster.teachers.size
    and after.holder_of.size == roster.positions.size
    and (every at, mover in movers {
      mover < roster.teachers.size and after.position_of[mover] == some(destinations[at])
    })
    and every teacher, held in roster.staffing.position_of {
      movers.has(teacher)
        or after.position_of[teacher]
          == if held is some(own)
              and not is_cut[own]
              and not is_laid_off[teacher]
              and not destinations.has(own) {
                held
              } else {
                none
              }
    }
}

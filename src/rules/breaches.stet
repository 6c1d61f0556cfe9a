// The ways in which a district's plan may wrong one teacher. `lawful` is who would hold what if the
// contract were followed.
import ./grounds
import ./hiring { PlannedHire }
import ./proposal { Plan }
import ./hire_moves { Way }
import ./roster { Roster }
import ./seniority
import ./staffing { Staffing }

pub type Breach =
  | contract_keeps_teacher(position: Size)
  | vacancy_not_offered(position: Size)
  | junior_kept(junior: Size, position: Size?)
  | displaced_without_right(newcomer: Size, position: Size)
  | displaced_despite_vacancy(newcomer: Size, vacancy: Size)
  | missing_credential(position: Size)
  | left_without_position
  | tie_unresolved(colleague: Size, position: Size)
  | recall_passed_over(PlannedHire)
  | room_not_made(first: PlannedHire, end: PlannedHire)
  | tied_on_recall(colleague: Size, position: Size)
  | hired_without_credential(position: Size)

// The first teacher of each rank whom the plan keeps. They're found once for a whole review, since
// thousands of teachers may share a rank.
pub fn find_first_kept(roster: Roster, plan: Plan) -> Map<Int, Size> {
  proved require plan.is_laid_off.size == roster.teachers.size
  claim are_first_kept(roster, plan, result)

  is_kept = List.filled_by(roster.teachers.size, teacher => {
    roster.staffing.position_of[teacher] is not none and not plan.is_laid_off[teacher]
  })

  seniority.first_of_each_rank(roster.teachers, is_kept)
}

spec fn are_first_kept(roster: Roster, plan: Plan, by_rank: Map<Int, Size>) -> Bool {
  (every rank, first in by_rank { grounds.is_first_kept(roster, plan, rank, first) })
    and every at, teacher in roster.teachers {
      if grounds.is_kept(roster, plan, at) { by_rank.has(teacher.rank) }
    }
}

pub fn against(
  roster: Roster,
  lawful: Staffing,
  plan: Plan,
  first_kept: Map<Int, Size>,
  ways: [Way],
  teacher: Size,
) -> List<Breach> {
  proved require grounds.all_fit(roster, lawful, plan) and teacher < roster.teachers.size
  proved require are_first_kept(roster, plan, first_kept)
  proved require hire_moves.are_ways(roster, plan.hires, ways)

  // Each breach that's found is real, and one is found on each ground that has a real one.
  claim every one in result { grounds.is_real(one, roster, lawful, plan, teacher) }
  claim every breach: Breach {
    if grounds.is_real(breach, roster, lawful, plan, teacher) {
      any one in result { grounds.of(one) == grounds.of(breach) }
    }
  }

  var found = in_displacement(roster, lawful, plan, teacher)
  if plan.is_laid_off[teacher] {
    found.append(in_layoff(roster, lawful, plan, teacher))
    if in_tie(roster, first_kept, teacher) is some(breach) { found.push(breach) }
  } else if in_placement(roster, plan, teacher) is some(breach) {
    found.push(breach)
  }

  if in_hiring(roster, plan.hires, ways, teacher) is some(breach) { found.push(breach) }
  found
}

fn in_displacement(roster: Roster, lawful: Staffing, plan: Plan, teacher: Size) -> List<Breach> {
  proved require grounds.all_fit(roster, lawful, plan) and teacher < roster.teachers.size

  proposed = plan.staffing else return []
  position = roster.staffing.position_of[teacher] else return []
  newcomer = proposed.holder_of[position] else return []
  if newcomer == teacher { return [] }

  // Only a teacher who has lost their own position has a right to anyone else's.
  has_to_move = roster.staffing.position_of[newcomer] is some(left)
    and (plan.is_cut[left] or proposed.holder_of[left] is not none)

  var found = List<Breach>()
  if not (has_to_move and roster.may_displace(newcomer, teacher)) {
    found.push(:displaced_without_right(newcomer, position))
  }

  if vacancy_for(roster, lawful, plan, newcomer) is some(vacancy) {
    found.push(:displaced_despite_vacancy(newcomer, vacancy))
  }

  found
}

fn in_placement(roster: Roster, plan: Plan, teacher: Size) -> Breach? {
  proposed = try plan.staffing
  former = try roster.staffing.position_of[teacher]
  position = proposed.position_of[teacher] else return :left_without_position
  if position == former or roster.is_qualified(teacher, position) { return none }
  :missing_credential(position)
}

fn in_layoff(roster: Roster, lawful: Staffing, plan: Plan, teacher: Size) -> List<Breach> {
  proved require grounds.all_fit(roster, lawful, plan) and teacher < roster.teachers.size

  var found = List<Breach>()
  if lawful.position_of[teacher] is some(position) { found.push(:contract_keeps_teacher(position)) }
  if unused_vacancy(roster, plan, teacher) is some(position) {
    found.push(:vacancy_not_offered(position))
  }

  if junior_kept(roster, lawful, plan, teacher) is some(breach) { found.push(breach) }
  found
}

fn in_tie(roster: Roster, first_kept: Map<Int, Size>, teacher: Size) -> Breach? {
  colleague = try first_kept.get(roster.teachers[teacher].rank)
  position = roster.staffing.position_of[colleague] else panic("whoever is kept has a position")
  :tie_unresolved(colleague, position)
}

fn in_hiring(roster: Roster, hires: [PlannedHire], ways: [Way], teacher: Size) -> Breach? {
  proved require hiring.fit(roster, hires) and teacher < roster.teachers.size
  proved require hire_moves.are_ways(roster, hires, ways)
  claim if result is some(found) { grounds.is_done_by_hires(found, roster, hires, teacher) }
  claim every breach: Breach {
    if grounds.is_done_by_hires(breach, roster, hires, teacher) {
      result is some(found) and grounds.of(found) == grounds.of(breach)
    }
  }

  if roster.staffing.position_of[teacher] is not none { return none }
  if hires.any(hire => hire.teacher == teacher) {
    unsuitable = try hires.first_where(hire => {
      hire.teacher == teacher and not roster.is_qualified(teacher, hire.position)
    })

    return :hired_without_credential(unsuitable.position)
  }

  passed_over = hires.first_where(hire => {
    hire_moves.comes_before(roster, teacher, hire)
      and roster.can_claim_on_recall(teacher, hire.position)
  })

  if passed_over is some(hire) { return :recall_passed_over(hire) }
  if hire_moves.find_for(roster, hires, ways, teacher) is some((first, end)) {
    return :room_not_made(first, end)
  }

  for hire in hires {
    if hire.teacher is some(colleague)
        and roster.teachers[colleague].rank == roster.teachers[teacher].rank
        and roster.can_claim_on_recall(teacher, hire.position) {
      return :tied_on_recall(colleague, hire.position)
    }
  }

  none
}

fn unused_vacancy(roster: Roster, plan: Plan, teacher: Size) -> Size? {
  roster.suitable_vacancy(try plan.staffing, plan.is_cut, teacher)
}

// A vacancy that the plan leaves unused, that the contract gives to this teacher, or that the plan
// gives to their junior. The contract may never move someone whom the plan does.
fn vacancy_for(roster: Roster, lawful: Staffing, plan: Plan, teacher: Size) -> Size? {
  proved require grounds.all_fit(roster, lawful, plan) and teacher < roster.teachers.size
  proved require plan.staffing is not none
  claim match result {
    some(vacancy) => grounds.could_have_had(roster, lawful, plan, teacher, vacancy)
    none => every vacancy: Size {
      not grounds.could_have_had(roster, lawful, plan, teacher, vacancy)
    }
  }

  if unused_vacancy(roster, plan, teacher) is some(unused) { return unused }
  if lawful.position_of[teacher] is some(position) and roster.staffing.holder_of[position] is none {
    return position
  }

  vacancy_given_to_junior(roster, try plan.staffing, teacher)
}

fn vacancy_given_to_junior(roster: Roster, proposed: Staffing, teacher: Size) -> Size? {
  for position, holder in roster.staffing.holder_of {
    if holder is none
        and proposed.holder_of[position] is some(junior)
        and roster.outranks(teacher, junior)
        and roster.is_qualified(teacher, position) {
      return position
    }
  }

  none
}

// Finds the least senior colleague whom the district keeps in work that the teacher could claim.
fn junior_kept(roster: Roster, lawful: Staffing, plan: Plan, teacher: Size) -> Breach? {
  proved require grounds.all_fit(roster, lawful, plan) and teacher < roster.teachers.size
  claim match result {
    some(breach) => breach is :junior_kept(junior, position)
      and grounds.could_replace(roster, lawful, plan, teacher, junior, position)
    none => every junior: Size {
      every position: Size? {
        not grounds.could_replace(roster, lawful, plan, teacher, junior, position)
      }
    }
  }

  for junior in reverse teacher + 1..roster.teachers.size {
    if plan.is_laid_off[junior] or not roster.outranks(teacher, junior) { continue }
    if planned_position(roster, lawful, plan, junior) is some(position) {
      is_newcomer = roster.staffing.holder_of[position] != junior
      if (is_newcomer or roster.allows_displacement) and roster.is_qualified(teacher, position) {
        return :junior_kept(junior, position)
      }
    } else if roster.has_lost_position(lawful, junior) and could_stand_in(roster, teacher, junior) {
      return :junior_kept(junior, none)
    }
  }

  none
}

// Where a teacher whom the district keeps would work. A bare layoff list doesn't say, so they're
// taken to stay where they are, unless that's cut, or the contract moves them elsewhere to make way
// for someone whom the district also keeps.
fn planned_position(roster: Roster, lawful: Staffing, plan: Plan, teacher: Size) -> Size? {
  if plan.staffing is some(proposed) { return proposed.position_of[teacher] }
  position = try roster.staffing.position_of[teacher]
  is_moved = lawful.position_of[teacher] is some(given)
    and given != position
    and lawful.holder_of[position] is some(newcomer)
    and not plan.is_laid_off[newcomer]
  if plan.is_cut[position] or is_moved { none } else { position }
}

// Whether the teacher is qualified for the position that the other held, or for any that the other
// is.
fn could_stand_in(roster: Roster, teacher: Size, other: Size) -> Bool {
  if roster.staffing.position_of[other] is some(held) and roster.is_qualified(teacher, held) {
    return true
  }

  roster.teachers[other].credentials.all(code => roster.teachers[teacher].credentials.has(code))
}

// When each ground for a grievance applies, in the terms that the claims use. `lawful` is who would
// hold what if the contract were followed.
import ./breaches { Breach }
import ./grievances { Ground }
import ./guarantees { fits }
import ./hiring { PlannedHire }
import ./proposal { Plan }
import ./roster { Roster }
import ./staffing { Staffing }

pub spec fn all_fit(roster: Roster, lawful: Staffing, plan: Plan) -> Bool {
  fits(roster, plan.is_cut, lawful)
    and plan.is_laid_off.size == roster.teachers.size
    and hiring.fit(roster, plan.hires)
    and (if plan.staffing is some(proposed) { fits(roster, plan.is_cut, proposed) } else { true })
}

// Whether the plan does this wrong to the teacher, with just the colleague and position it names.
pub spec fn is_real(
  breach: Breach,
  roster: Roster,
  lawful: Staffing,
  plan: Plan,
  teacher: Int,
) -> Bool {
  if not (all_fit(roster, lawful, plan) and 0 <= teacher < roster.teachers.size) { return false }
  (own, is_laid_off) = (roster.staffing.position_of[teacher], plan.is_laid_off[teacher])
  match breach {
    :contract_keeps_teacher(position) =>
      is_laid_off and lawful.position_of[teacher] == some(position)
    :vacancy_not_offered(position) => is_laid_off
      and plan.staffing is some(proposed)
      and roster.is_suitable_vacancy(proposed, plan.is_cut, teacher, position)
    :junior_kept(junior, position) =>
      is_laid_off and could_replace(roster, lawful, plan, teacher, junior, position)
    :displaced_without_right(newcomer, position) => own == some(position)
      and is_displaced_by(roster, plan, teacher, newcomer)
      and not (roster.allows_displacement
        and is_senior(roster, newcomer, teacher)
        and loses_position(roster, plan, newcomer))
    :displaced_despite_vacancy(newcomer, vacancy) => is_displaced_by(
      roster, plan, teacher, newcomer,
    ) and could_have_had(roster, lawful, plan, newcomer, vacancy)
    :missing_credential(position) => not is_laid_off
      and own is some(former)
      and former != position
      and plan.staffing is some(proposed)
      and proposed.position_of[teacher] == some(position)
      and not roster.has_every_credential(teacher, position)
    :left_without_position => not is_laid_off
      and own is not none
      and plan.staffing is some(proposed)
      and proposed.position_of[teacher] is none
    :tie_unresolved(colleague, position) => is_laid_off
      and is_first_kept(roster, plan, roster.teachers[teacher].rank, colleague)
      and roster.staffing.position_of[colleague] == some(position)
    :recall_passed_over(_)
      | :room_not_made(_, _)
      | :tied_on_recall(_, _)
      | :hired_without_credential(_) => is_done_by_hires(breach, roster, plan.hires, teacher)
  }
}

pub spec fn of(breach: Breach) -> Ground {
  match breach {
    :contract_keeps_teacher(_) => :contract_keeps_teacher
    :vacancy_not_offered(_) => :vacancy_not_offered
    :junior_kept(_, _) => :junior_kept
    :displaced_without_right(_, _) => :displaced_without_right
    :displaced_despite_vacancy(_, _) => :displaced_despite_vacancy
    :missing_credential(_) | :hired_without_credential(_) => :missing_credential
    :left_without_position => :left_without_position
    :tie_unresolved(_, _) | :tied_on_recall(_, _) => :tie_unresolved
    :recall_passed_over(_) | :room_not_made(_, _) => :recall_passed_over
  }
}

pub spec fn applies(
  ground: Ground,
  roster: Roster,
  lawful: Staffing,
  plan: Plan,
  teacher: Int,
) -> Bool {
  any breach: Breach {
    is_real(breach, roster, lawful, plan, teacher) and of(breach) == ground
  }
}

spec fn is_senior(roster: Roster, teacher: Int, other: Int) -> Bool {
  roster.teachers.get(teacher) is some(a)
    and roster.teachers.get(other) is some(b)
    and a.rank < b.rank
}

// They hold a position, which may be cut, and aren't on the layoff list.
pub spec fn is_kept(roster: Roster, plan: Plan, teacher: Int) -> Bool {
  roster.staffing.position_of.get(teacher) is some(some(_))
    and plan.is_laid_off.get(teacher) is some(false)
}

// Of those who have this rank and are kept, they're the first by employee number.
pub spec fn is_first_kept(roster: Roster, plan: Plan, rank: Int, teacher: Int) -> Bool {
  first = roster.teachers.get(teacher) else return false
  first.rank == rank and is_kept(roster, plan, teacher) and every at, other in roster.teachers {
    if other.rank == rank and is_kept(roster, plan, at) { first.code <= other.code }
  }
}

// If anyone of a laid-off teacher's rank is kept, one of them is the first.
pub proof fn tie_is_a_breach(
  roster: Roster,
  lawful: Staffing,
  plan: Plan,
  teacher: Int,
  equal: Size,
) {
  require all_fit(roster, lawful, plan) and plan.is_laid_off.get(teacher) is some(true)
  require is_kept(roster, plan, equal)
    and roster.teachers[equal].rank == roster.teachers[teacher].rank
  claim applies(:tie_unresolved, roster, lawful, plan, teacher)

  first = first_kept_among(roster, plan, equal, roster.teachers.size)
  if roster.staffing.position_of[first] is some(held) {
    prove is_real(:tie_unresolved(first, held), roster, lawful, plan, teacher)
  }
}

// The first by employee number of one who is kept, and their kept equals among the first `count`.
spec fn first_kept_among(roster: Roster, plan: Plan, kept: Size, count: Int) -> Size {
  require is_kept(roster, plan, kept) and count <= roster.teachers.size
  decreases count
  claim is_kept(roster, plan, result) and roster.teachers[result].rank == roster.teachers[kept].rank
  claim every at, other in roster.teachers {
    if at < count and other.rank == roster.teachers[kept].rank and is_kept(roster, plan, at) {
      roster.teachers[result].code <= other.code
    }
  }

  if count <= 0 { return kept }
  (first, last) = (first_kept_among(roster, plan, kept, count - 1), count - 1)
  is_rival =
    is_kept(roster, plan, last) and roster.teachers[last].rank == roster.teachers[kept].rank
  if is_rival and roster.teachers[last].code < roster.teachers[first].code { last } else { first }
}

spec fn is_displaced_by(roster: Roster, plan: Plan, teacher: Int, newcomer: Int) -> Bool {
  newcomer != teacher
    and roster.staffing.position_of.get(teacher) is some(some(own))
    and plan.staffing is some(proposed)
    and proposed.holder_of.get(own) is some(some(holder))
    and holder == newcomer
}

spec fn loses_position(roster: Roster, plan: Plan, teacher: Int) -> Bool {
  roster.staffing.position_of.get(teacher) is some(some(own))
    and plan.staffing is some(proposed)
    and (plan.is_cut.get(own) is some(true)
      or (proposed.holder_of.get(own) is some(some(holder)) and holder != teacher))
}

// The plan leaves the vacancy unused or gives it to a junior, or the contract gives it to the
// teacher.
pub spec fn could_have_had(
  roster: Roster,
  lawful: Staffing,
  plan: Plan,
  teacher: Int,
  vacancy: Int,
) -> Bool {
  proposed = plan.staffing else return false
  if roster.is_suitable_vacancy(proposed, plan.is_cut, teacher, vacancy) { return true }
  if roster.staffing.holder_of.get(vacancy) is not some(none) { return false }
  (lawful.position_of.get(teacher) is some(some(given)) and given == vacancy)
    or (proposed.holder_of.get(vacancy) is some(some(junior))
      and is_senior(roster, teacher, junior)
      and roster.has_every_credential(teacher, vacancy))
}

// The junior is kept in a position that the teacher could claim. If their position isn't known, the
// contract would lay them off, and the teacher is qualified for the position that they held, or has
// every credential that they have.
pub spec fn could_replace(
  roster: Roster,
  lawful: Staffing,
  plan: Plan,
  teacher: Int,
  junior: Int,
  position: Size?,
) -> Bool {
  if not (all_fit(roster, lawful, plan) and is_senior(roster, teacher, junior)) { return false }
  if plan.is_laid_off[junior] or position != workplace(roster, lawful, plan, junior) {
    return false
  }

  own = roster.staffing.position_of[junior]
  match position {
    some(known) => roster.has_every_credential(teacher, known)
      and (roster.allows_displacement or own != position)
    none => own is some(held)
      and lawful.position_of[junior] is none
      and (roster.has_every_credential(teacher, held)
        or every code in roster.teachers[junior].credentials {
          roster.teachers[teacher].credentials.has(code)
        })
  }
}

// With a bare layoff list, a teacher who is kept is presumed to stay in their position, unless it's
// cut or the contract moves them to make way for someone who is also kept.
spec fn workplace(roster: Roster, lawful: Staffing, plan: Plan, teacher: Int) -> Size? {
  require all_fit(roster, lawful, plan) and 0 <= teacher < roster.teachers.size

  if plan.staffing is some(proposed) { return proposed.position_of[teacher] }
  own = roster.staffing.position_of[teacher] else return none
  makes_way = lawful.holder_of[own] is some(newcomer)
    and newcomer != teacher
    and not plan.is_laid_off[newcomer]
    and lawful.position_of[teacher] is not none
  if plan.is_cut[own] or makes_way { none } else { own }
}

// ## Hires
// These depend on nothing else in the plan, and no other ground depends on its hires.

pub spec fn is_done_by_hires(
  breach: Breach,
  roster: Roster,
  hires: [PlannedHire],
  teacher: Int,
) -> Bool {
  is_hired = any hire in hires { hire.teacher is some(hired) and hired == teacher }
  match breach {
    :recall_passed_over(first) => not is_hired
      and hires.has(first)
      and passes_over(roster, first, teacher)
      and every hire in hires {
        if passes_over(roster, hire, teacher) { is_no_later(roster, first, hire) }
      }
    :room_not_made(first, end) => not is_hired
      and (every hire in hires { not passes_over(roster, hire, teacher) })
      and is_first_to_make_room(roster, hires, first, end, teacher)
    :tied_on_recall(colleague, position) => {
      first = PlannedHire { position, teacher: colleague }
      not is_hired
        and hires.has(first)
        and favors_equal(roster, first, teacher)
        and (every hire in hires { not passes_over(roster, hire, teacher) })
        and not has_room(roster, hires, teacher)
        and every hire in hires {
          if favors_equal(roster, hire, teacher) { is_no_later(roster, first, hire) }
        }
    }
    :hired_without_credential(position) => not roster.has_every_credential(teacher, position)
      and any hire in hires {
        hire.position == position and hire.teacher is some(hired) and hired == teacher
      }
    else => false
  }
}

pub spec fn passes_over(roster: Roster, hire: PlannedHire, teacher: Int) -> Bool {
  roster.has_recall_claim(teacher, hire.position) and is_behind(roster, hire, teacher)
}

// The vacancy goes to an outsider, someone with no recall right or the teacher's junior.
pub spec fn is_behind(roster: Roster, hire: PlannedHire, teacher: Int) -> Bool {
  hired = hire.teacher else return true
  roster.recall_rights.get(hired) is some(none) or is_senior(roster, teacher, hired)
}

// Whoever is hired for the one vacancy can claim the other on recall.
pub spec fn could_move(roster: Roster, from: PlannedHire, to: PlannedHire) -> Bool {
  from.teacher is some(hired) and roster.has_recall_claim(hired, to.position)
}

pub spec data Moves { count: Int }

// Starting with `from`, each hire moves to the vacancy of another, until one takes that of someone
// who is behind the teacher. That's `end`.
pub spec fn moves_end_at(
  roster: Roster,
  hires: [PlannedHire],
  from: PlannedHire,
  end: PlannedHire,
  teacher: Int,
  count: Int,
) -> Bool {
  decreases count

  if is_behind(roster, from, teacher) { return from == end }
  count > 0 and any next in hires {
    could_move(roster, from, next) and moves_end_at(roster, hires, next, end, teacher, count - 1)
  }
}

pub spec fn could_end_at(
  roster: Roster,
  hires: [PlannedHire],
  from: PlannedHire,
  end: PlannedHire,
  teacher: Int,
) -> Bool {
  any moves: Moves { moves_end_at(roster, hires, from, end, teacher, moves.count) }
}

// The teacher can claim the hire's vacancy, and some number of moves would free it for them.
pub spec fn could_make_room(
  roster: Roster,
  hires: [PlannedHire],
  hire: PlannedHire,
  teacher: Int,
) -> Bool {
  roster.has_recall_claim(teacher, hire.position)
    and any end in hires { could_end_at(roster, hires, hire, end, teacher) }
}

pub spec fn has_room(roster: Roster, hires: [PlannedHire], teacher: Int) -> Bool {
  any hire in hires { could_make_room(roster, hires, hire, teacher) }
}

pub spec fn is_first_to_make_room(
  roster: Roster,
  hires: [PlannedHire],
  first: PlannedHire,
  end: PlannedHire,
  teacher: Int,
) -> Bool {
  hires.has(first)
    and hires.has(end)
    and roster.has_recall_claim(teacher, first.position)
    and could_end_at(roster, hires, first, end, teacher)
    and every hire in hires {
      if could_make_room(roster, hires, hire, teacher) { is_no_later(roster, first, hire) }
    }
}

pub spec fn favors_equal(roster: Roster, hire: PlannedHire, teacher: Int) -> Bool {
  roster.has_recall_claim(teacher, hire.position)
    and hire.teacher is some(hired)
    and roster.teachers.get(hired)?.rank == roster.teachers.get(teacher)?.rank
}

spec fn is_no_later(roster: Roster, hire: PlannedHire, other: PlannedHire) -> Bool {
  roster.positions.get(hire.position) is some(a)
    and roster.positions.get(other.position) is some(b)
    and a.code <= b.code
}

// The teacher isn't hired, though those who are could make room for them.
pub spec fn is_denied_room(roster: Roster, hires: [PlannedHire], teacher: Int) -> Bool {
  has_room(roster, hires, teacher)
    and every hire in hires { not (hire.teacher is some(hired) and hired == teacher) }
}

// Whoever is denied room is passed over, in one way or the other.
pub proof fn room_is_a_breach(roster: Roster, lawful: Staffing, plan: Plan, teacher: Int) {
  require all_fit(roster, lawful, plan) and is_denied_room(roster, plan.hires, teacher)
  claim applies(:recall_passed_over, roster, lawful, plan, teacher)

  hires = plan.hires
  if hires.find_where(hire => passes_over(roster, hire, teacher)) is some(at) {
    prove is_real(:recall_passed_over(hires[at]), roster, lawful, plan, teacher)
  } else if hires.find_where(hire => could_make_room(roster, hires, hire, teacher)) is some(at)
      and hires.find_where(hire => could_end_at(roster, hires, hires[at], hire, teacher))
        is some(end) {
    prove is_real(:room_not_made(hires[at], hires[end]), roster, lawful, plan, teacher)
  }
}

// If any hire passes a teacher over or favors their equal, one is the first to.
pub proof fn one_hire_is_first(roster: Roster, lawful: Staffing, plan: Plan, teacher: Int) {
  require all_fit(roster, lawful, plan)
  require every hire in plan.hires { not (hire.teacher is some(hired) and hired == teacher) }
  require any hire in plan.hires {
    passes_over(roster, hire, teacher) or favors_equal(roster, hire, teacher)
  }

  claim any breach: Breach { is_real(breach, roster, lawful, plan, teacher) }

  if plan.hires.find_where(hire => passes_over(roster, hire, teacher)) is some(at) {
    prove is_real(:recall_passed_over(plan.hires[at]), roster, lawful, plan, teacher)
  } else if has_room(roster, plan.hires, teacher) {
    room_is_a_breach(roster, lawful, plan, teacher)
  } else if plan.hires.find_where(hire => favors_equal(roster, hire, teacher)) is some(at)
      and plan.hires[at].teacher is some(equal) {
    prove is_real(:tied_on_recall(equal, plan.hires[at].position), roster, lawful, plan, teacher)
  }
}

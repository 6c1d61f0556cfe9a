// What a review promises, in a teacher's terms, and why each promise follows from the grounds. It's
// all for the claims. `lawful` is who would hold what if the contract were followed, and `found` is
// the review's grievances.
import ./breaches { Breach }
import ./grievances { Grievance, Ground }
import ./grounds
import ./guarantees
import ./hiring { Hire }
import ./names { Code }
import ./proposal { Plan, Proposal }
import ./roster { Roster }
import ./staffing { Staffing }

pub spec fn are_kept(
  roster: Roster,
  proposed: Proposal,
  plan: Plan,
  lawful: Staffing,
  found: [Grievance],
) -> Bool {
  tells_whom_the_contract_keeps(roster, proposed, lawful, found)
    and tells_whose_equal_is_kept(roster, proposed, found)
    and tells_whose_junior_is_spared(roster, proposed, plan, lawful, found)
    and tells_who_loses_a_vacancy(roster, proposed, found)
    and tells_who_is_denied_room(roster, plan, found)
    and misses_no_broken_rule(roster, plan, found)
    and accuses_nobody_wrongly(roster, plan, lawful, found)
}

// ## The promises

spec fn is_told(found: [Grievance], teacher: Code, ground: Ground) -> Bool {
  any one in found { one.teacher == teacher and one.ground == ground }
}

// Nobody on the layoff list whom the contract would keep goes without a grievance.
spec fn tells_whom_the_contract_keeps(
  roster: Roster,
  proposed: Proposal,
  lawful: Staffing,
  found: [Grievance],
) -> Bool {
  every at, teacher in roster.teachers {
    if proposed.layoffs.has(teacher.code) and lawful.position_of.get(at) is some(some(_)) {
      is_told(found, teacher.code, :contract_keeps_teacher)
    }
  }
}

// Nor does anyone who is laid off while a colleague of their own rank is kept.
spec fn tells_whose_equal_is_kept(roster: Roster, proposed: Proposal, found: [Grievance]) -> Bool {
  every teacher in roster.teachers {
    every at, colleague in roster.teachers {
      if proposed.layoffs.has(teacher.code)
          and colleague.rank == teacher.rank
          and roster.staffing.position_of[at] is not none
          and not proposed.layoffs.has(colleague.code) {
        is_told(found, teacher.code, :tie_unresolved)
      }
    }
  }
}

// Nor does anyone who is laid off ahead of a junior whose work they could have done, when the
// contract has no place for that junior and the district doesn't say where they'll go.
spec fn tells_whose_junior_is_spared(
  roster: Roster,
  proposed: Proposal,
  plan: Plan,
  lawful: Staffing,
  found: [Grievance],
) -> Bool {
  every at, teacher in roster.teachers {
    every other, junior in roster.teachers {
      if proposed.layoffs.has(teacher.code)
          and teacher.rank < junior.rank
          and not proposed.layoffs.has(junior.code)
          and roster.staffing.position_of[other] is some(held)
          and roster.has_every_credential(at, held)
          and lawful.position_of.get(other) is some(none)
          and not (plan.staffing is some(after) and after.position_of.get(other) is some(some(_))) {
        is_told(found, teacher.code, :junior_kept)
      }
    }
  }
}

// Nor does anyone who isn't hired while a vacancy that they can claim on recall is filled, unless
// it goes to a senior who has a recall right too.
spec fn tells_who_loses_a_vacancy(roster: Roster, proposed: Proposal, found: [Grievance]) -> Bool {
  every at, teacher in roster.teachers {
    if loses_vacancy_to_hire(roster, proposed.hires else [], at) {
      any one in found { one.teacher == teacher.code }
    }
  }
}

spec fn loses_vacancy_to_hire(roster: Roster, hires: [Hire], at: Int) -> Bool {
  teacher = roster.teachers.get(at) else return false
  (every hire in hires { hire.teacher != some(some(teacher.code)) }) and any hire in hires {
    can_claim = any vacancy, position in roster.positions {
      position.code == hire.position and roster.has_recall_claim(at, vacancy)
    }

    can_claim and every other, colleague in roster.teachers {
      if hire.teacher == some(some(colleague.code)) {
        roster.recall_rights[other] is none or colleague.rank >= teacher.rank
      }
    }
  }
}

// Nor does anyone who isn't hired while those who are could make room for them.
spec fn tells_who_is_denied_room(roster: Roster, plan: Plan, found: [Grievance]) -> Bool {
  every at, teacher in roster.teachers {
    if grounds.is_denied_room(roster, plan.hires, at) {
      is_told(found, teacher.code, :recall_passed_over)
    }
  }
}

// A district can't break a rule unnoticed, if it says where everyone goes.
spec fn misses_no_broken_rule(roster: Roster, plan: Plan, found: [Grievance]) -> Bool {
  after = plan.staffing else return true
  not found.is_empty() or wrongs_nobody(roster, plan.is_cut, after)
}

spec fn wrongs_nobody(roster: Roster, is_cut: [Bool], after: Staffing) -> Bool {
  guarantees.newcomers_are_qualified(roster, is_cut, after)
    and guarantees.only_seniors_displace(roster, is_cut, after)
    and guarantees.displacements_stem_from_cuts(roster, is_cut, after)
    and guarantees.vacancies_come_first(roster, is_cut, after)
    and guarantees.no_junior_gets_their_vacancy(roster, is_cut, after)
    and guarantees.layoffs_are_a_last_resort(roster, is_cut, after, roster.teachers.size)
}

// Nor is a district that follows the contract, and hires nobody, accused of anything. It may only
// have a tie to settle.
spec fn accuses_nobody_wrongly(
  roster: Roster,
  plan: Plan,
  lawful: Staffing,
  found: [Grievance],
) -> Bool {
  not follows(roster, plan, lawful) or every one in found { one.ground is :tie_unresolved }
}

// The plan lays off just those whom the contract does, and moves teachers as it does if it says.
// It hires nobody.
spec fn follows(roster: Roster, plan: Plan, lawful: Staffing) -> Bool {
  grounds.all_fit(roster, lawful, plan)
    and plan.hires.is_empty()
    and (plan.staffing is none or plan.staffing == some(lawful))
    and every teacher, own in roster.staffing.position_of {
      plan.is_laid_off[teacher] == (own is not none and lawful.position_of[teacher] is none)
    }
}

// ## Why they hold
// Each wrong above is a breach, and every breach has its grievance.

pub proof fn follow_from_grounds(
  roster: Roster,
  proposed: Proposal,
  plan: Plan,
  lawful: Staffing,
  found: [Grievance],
) {
  require proposed.is_planned_as(roster, plan) and plan.places_only_the_kept(roster)
  require grounds.all_fit(roster, lawful, plan)
  require guarantees.only_cuts_are_emptied(roster, plan.is_cut, lawful)
  require wrongs_nobody(roster, plan.is_cut, lawful)
  require grievances.reports_every_ground(roster, lawful, plan, found, roster.teachers.size)
  require every one in found { grievances.is_well_founded(one, roster, lawful, plan) }
  claim are_kept(roster, proposed, plan, lawful, found)

  prove tells_whom_the_contract_keeps(roster, proposed, lawful, found) by {
    prove every at, kept_in in lawful.position_of {
      if plan.is_laid_off[at] and kept_in is some(position) {
        grounds.is_real(:contract_keeps_teacher(position), roster, lawful, plan, at)
      }
    }
  }

  prove tells_whose_equal_is_kept(roster, proposed, found) by {
    prove every at, teacher in roster.teachers {
      every other, colleague in roster.teachers {
        if plan.is_laid_off[at]
            and colleague.rank == teacher.rank
            and grounds.is_kept(roster, plan, other) {
          grounds.applies(:tie_unresolved, roster, lawful, plan, at)
        }
      }
    } by {
      grounds.tie_is_a_breach(roster, lawful, plan, at, other)
    }
  }

  prove tells_whose_junior_is_spared(roster, proposed, plan, lawful, found) by {
    // A junior whom the contract lays off is taken to stay in their position, or has no known one.
    prove every at, teacher in roster.teachers {
      every junior, held in roster.staffing.position_of {
        if grounds.is_real(:junior_kept(junior, held), roster, lawful, plan, at)
            or grounds.is_real(:junior_kept(junior, none), roster, lawful, plan, at) {
          is_told(found, teacher.code, :junior_kept)
        }
      }
    }
  }

  prove tells_who_loses_a_vacancy(roster, proposed, found) by {
    hires = proposed.hires else []
    prove every at in 0..roster.teachers.size {
      if loses_vacancy_to_hire(roster, hires, at) {
        any breach: Breach { grounds.is_real(breach, roster, lawful, plan, at) }
      }
    } by {
      losing_is_a_breach(roster, lawful, plan, hires, at)
    }
  }

  prove tells_who_is_denied_room(roster, plan, found) by {
    prove every at in 0..roster.teachers.size {
      if grounds.is_denied_room(roster, plan.hires, at) {
        grounds.applies(:recall_passed_over, roster, lawful, plan, at)
      }
    } by {
      grounds.room_is_a_breach(roster, lawful, plan, at)
    }
  }

  if found.is_empty() and plan.staffing is some(after) {
    silence_is_earned(roster, lawful, plan, after)
  }
}

proof fn losing_is_a_breach(roster: Roster, lawful: Staffing, plan: Plan, hires: [Hire], at: Int) {
  require grounds.all_fit(roster, lawful, plan) and hiring.are_planned_as(roster, hires, plan.hires)
  claim if loses_vacancy_to_hire(roster, hires, at) {
    any breach: Breach { grounds.is_real(breach, roster, lawful, plan, at) }
  }

  if loses_vacancy_to_hire(roster, hires, at) {
    grounds.one_hire_is_first(roster, lawful, plan, at)
  }
}

// Each way of breaking a guarantee is a breach.
proof fn silence_is_earned(roster: Roster, lawful: Staffing, plan: Plan, after: Staffing) {
  require grounds.all_fit(roster, lawful, plan) and plan.staffing == some(after)
  require plan.places_only_the_kept(roster)
  require every teacher in 0..roster.teachers.size {
    every breach: Breach { not grounds.is_real(breach, roster, lawful, plan, teacher) }
  }

  claim wrongs_nobody(roster, plan.is_cut, after)

  prove every position, holder in after.holder_of {
    if holder is some(teacher) {
      not grounds.is_real(:missing_credential(position), roster, lawful, plan, teacher)
        and if roster.staffing.holder_of[position] is some(was) {
          not grounds.is_real(
            :displaced_without_right(teacher, position),
            roster,
            lawful,
            plan,
            was,
          )
            and every vacancy in 0..plan.is_cut.size {
              not grounds.is_real(
                :displaced_despite_vacancy(teacher, vacancy),
                roster,
                lawful,
                plan,
                was,
              )
            }
        } else {
          true
        }
    }
  }

  prove every teacher in 0..roster.teachers.size {
    not grounds.is_real(:left_without_position, roster, lawful, plan, teacher)
      and every position, holder in after.holder_of {
        match holder {
          some(kept) =>
            not grounds.is_real(:junior_kept(kept, position), roster, lawful, plan, teacher)
          none => not grounds.is_real(:vacancy_not_offered(position), roster, lawful, plan, teacher)
        }
      }
  }
}

// Reviews a proposal against the contract. Its claims join up those of the other rules, so they go
// from the proposal as it was sent to the grievances.
import ./breaches { Breach }
import ./comparison { Comparison }
import ./displacement
import ./grievances { Grievance }
import ./grounds
import ./guarantees
import ./hiring { Hire }
import ./proposal { Plan, Proposal }
import ./roster { Roster }
import ./staffing { Staffing }

pub data Findings { proposed: Proposal, compared: Comparison, found: List<Grievance> }

pub fn of(roster: Roster, proposed: Proposal) -> Findings {
  claim succeeds == proposed.is_workable(roster)
  claim if succeeds { result.proposed == proposed }

  // The findings have just the grievances that apply, and show each side's layoffs.
  claim if succeeds
      and proposed.plan(roster) returns plan
      and displacement.follow_cuts(roster, plan.is_cut) returns lawful {
    everyone = roster.teachers.size
    grievances.reports_every_ground(roster, lawful, plan, result.found, everyone)
      and (every one in result.found { grievances.is_well_founded(one, roster, lawful, plan) })
      and comparison.shows_layoffs(roster, lawful, plan, result.compared.outcomes, everyone)
  }

  // Nobody on the layoff list whom the contract would keep goes without a grievance.
  claim if succeeds
      and proposed.plan(roster) returns plan
      and displacement.follow_cuts(roster, plan.is_cut) returns lawful {
    every at, teacher in roster.teachers {
      if proposed.layoffs.has(teacher.code) and lawful.position_of[at] is not none {
        any one in result.found {
          one.teacher == teacher.code and one.ground is :contract_keeps_teacher
        }
      }
    }
  }

  // Nor does anyone who is laid off while a colleague of their own rank is kept.
  claim if succeeds {
    every teacher in roster.teachers {
      every at, colleague in roster.teachers {
        if proposed.layoffs.has(teacher.code)
            and colleague.rank == teacher.rank
            and roster.staffing.position_of[at] is not none
            and not proposed.layoffs.has(colleague.code) {
          any one in result.found { one.teacher == teacher.code }
        }
      }
    }
  }

  // Nor does anyone who is laid off ahead of a junior whose work they could have done, when the
  // contract has no place for that junior and the district doesn't say where they'll go.
  claim if succeeds
      and proposed.plan(roster) returns plan
      and displacement.follow_cuts(roster, plan.is_cut) returns lawful {
    every at, teacher in roster.teachers {
      every other, junior in roster.teachers {
        if proposed.layoffs.has(teacher.code)
            and teacher.rank < junior.rank
            and not proposed.layoffs.has(junior.code)
            and roster.staffing.position_of[other] is some(held)
            and roster.has_every_credential(at, held)
            and lawful.position_of[other] is none
            and not (plan.staffing is some(after) and after.position_of[other] is not none) {
          any one in result.found { one.teacher == teacher.code and one.ground is :junior_kept }
        }
      }
    }
  }

  // Nor does anyone who isn't hired while a vacancy that they can claim on recall is filled, unless
  // it goes to a senior who has a recall right too.
  claim if succeeds and proposed.hires is some(hires) {
    every at, teacher in roster.teachers {
      if is_left_waiting(roster, hires, at) {
        any one in result.found { one.teacher == teacher.code }
      }
    }
  }

  // Nor does anyone who isn't hired while those who are could make room for them.
  claim if succeeds and proposed.plan(roster) returns plan {
    every at, teacher in roster.teachers {
      if grounds.is_left_out(roster, plan.hires, at) {
        any one in result.found {
          one.teacher == teacher.code and one.ground is :recall_passed_over
        }
      }
    }
  }

  // A district can't break a rule unnoticed, if it says where everyone goes.
  claim if succeeds
      and result.found.is_empty()
      and proposed.plan(roster) returns plan
      and plan.staffing is some(after) {
    wrongs_nobody(roster, plan.is_cut, after)
  }

  // Nor is a district that follows the contract, and hires nobody, accused of anything. It may only
  // have a tie to settle.
  claim if succeeds
      and proposed.plan(roster) returns plan
      and displacement.follow_cuts(roster, plan.is_cut) returns lawful
      and follows(roster, plan, lawful) {
    every one in result.found { one.ground is :tie_unresolved }
  }

  plan = proposed.plan(roster)
  lawful = displacement.follow_cuts(roster, plan.is_cut)
  found = grievances.find(roster, lawful, plan)
  proof if found.is_empty() and plan.staffing is some(after) {
    silence_is_earned(roster, lawful, plan, after)
  }

  prove every at in 0..roster.teachers.size {
    if is_left_waiting(roster, proposed.hires else [], at) {
      any breach: Breach { grounds.is_real(breach, roster, lawful, plan, at) }
    }
  } by {
    waiting_is_a_breach(roster, lawful, plan, proposed.hires else [], at)
  }

  prove every at in 0..roster.teachers.size {
    if grounds.is_left_out(roster, plan.hires, at) {
      any breach: Breach {
        grounds.is_real(breach, roster, lawful, plan, at)
          and grounds.of(breach) is :recall_passed_over
      }
    }
  } by {
    grounds.room_is_a_breach(roster, lawful, plan, at)
  }

  // A junior whom the contract lays off is taken to stay in their position, or has no known one.
  prove every at in 0..roster.teachers.size {
    every junior, held in roster.staffing.position_of {
      if plan.is_laid_off[at]
          and roster.teachers[at].rank < roster.teachers[junior].rank
          and not plan.is_laid_off[junior]
          and held is some(position)
          and roster.has_every_credential(at, position)
          and lawful.position_of[junior] is none
          and not (plan.staffing is some(after) and after.position_of[junior] is not none) {
        grounds.is_real(:junior_kept(junior, held), roster, lawful, plan, at)
          or grounds.is_real(:junior_kept(junior, none), roster, lawful, plan, at)
      }
    }
  }

  proof if follows(roster, plan, lawful) { following_is_blameless(roster, lawful, plan) }
  Findings { proposed, compared: comparison.compare(roster, lawful, plan), found }
}

spec fn is_left_waiting(roster: Roster, hires: [Hire], at: Int) -> Bool {
  teacher = roster.teachers.get(at) else return false
  (every hire in hires { hire.teacher != some(some(teacher.code)) }) and any hire in hires {
    can_claim = any vacancy, position in roster.positions {
      position.code == hire.position and roster.has_recall_claim(at, vacancy)
    }

    can_claim and every other, colleague in roster.teachers {
      if hire.teacher == some(some(colleague.code)) {
        roster.recall_rights[other] is none or colleague.rank >= teacher.rank
      }
    }
  }
}

spec fn wrongs_nobody(roster: Roster, is_cut: [Bool], after: Staffing) -> Bool {
  guarantees.newcomers_are_qualified(roster, is_cut, after)
    and guarantees.only_seniors_displace(roster, is_cut, after)
    and guarantees.displacements_stem_from_cuts(roster, is_cut, after)
    and guarantees.vacancies_come_first(roster, is_cut, after)
    and guarantees.no_junior_gets_their_vacancy(roster, is_cut, after)
    and guarantees.layoffs_are_a_last_resort(roster, is_cut, after, roster.teachers.size)
}

// The plan lays off just those whom the contract does, and moves teachers as it does if it says.
// It hires nobody.
spec fn follows(roster: Roster, plan: Plan, lawful: Staffing) -> Bool {
  grounds.all_fit(roster, lawful, plan)
    and plan.hires.is_empty()
    and (plan.staffing is none or plan.staffing == some(lawful))
    and every teacher, own in roster.staffing.position_of {
      plan.is_laid_off[teacher] == (own is not none and lawful.position_of[teacher] is none)
    }
}

proof fn waiting_is_a_breach(roster: Roster, lawful: Staffing, plan: Plan, hires: [Hire], at: Int) {
  require grounds.all_fit(roster, lawful, plan) and hiring.are_planned_as(roster, hires, plan.hires)
  claim if is_left_waiting(roster, hires, at) {
    any breach: Breach { grounds.is_real(breach, roster, lawful, plan, at) }
  }

  if is_left_waiting(roster, hires, at) { grounds.one_hire_is_first(roster, lawful, plan, at) }
}

// Each way of breaking a guarantee is a breach.
proof fn silence_is_earned(roster: Roster, lawful: Staffing, plan: Plan, after: Staffing) {
  require grounds.all_fit(roster, lawful, plan) and plan.staffing == some(after)
  require every teacher, held in after.position_of {
    if held is not none {
      not plan.is_laid_off[teacher] and roster.staffing.position_of[teacher] is not none
    }
  }

  require every teacher in 0..roster.teachers.size {
    every breach: Breach { not grounds.is_real(breach, roster, lawful, plan, teacher) }
  }

  claim wrongs_nobody(roster, plan.is_cut, after)

  prove every position, holder in after.holder_of {
    if holder is some(teacher) {
      not grounds.is_real(:missing_credential(position), roster, lawful, plan, teacher)
        and if roster.staffing.holder_of[position] is some(was) {
          not grounds.is_real(
            :displaced_without_right(teacher, position),
            roster,
            lawful,
            plan,
            was,
          )
            and every vacancy in 0..plan.is_cut.size {
              not grounds.is_real(
                :displaced_despite_vacancy(teacher, vacancy),
                roster,
                lawful,
                plan,
                was,
              )
            }
        } else {
          true
        }
    }
  }

  prove every teacher in 0..roster.teachers.size {
    not grounds.is_real(:left_without_position, roster, lawful, plan, teacher)
      and every position, holder in after.holder_of {
        match holder {
          some(kept) =>
            not grounds.is_real(:junior_kept(kept, position), roster, lawful, plan, teacher)
          none => not grounds.is_real(:vacancy_not_offered(position), roster, lawful, plan, teacher)
        }
      }
  }
}

proof fn following_is_blameless(roster: Roster, lawful: Staffing, plan: Plan) {
  require follows(roster, plan, lawful) and wrongs_nobody(roster, plan.is_cut, lawful)
  require guarantees.only_cuts_are_emptied(roster, plan.is_cut, lawful)
  claim every teacher in 0..roster.teachers.size {
    every breach: Breach {
      if grounds.is_real(breach, roster, lawful, plan, teacher) { breach is :tie_unresolved(_, _) }
    }
  }
}

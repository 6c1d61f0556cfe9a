// Sets the contract's outcome beside the district's, teacher by teacher.
import json { Json }
import ./names { Code }
import ./proposal { Plan }
import ./roster { Roster }
import ./seniority { Ranked }
import ./staffing { Staffing }

pub data Comparison {
  // One for each teacher whom either side moves or lays off. The most senior is first, so a teacher
  // comes after whoever displaced them under the contract.
  outcomes: List<Outcome>,

  // Each group of teachers who share a rank, if any of them is in `outcomes`.
  unresolved_ties: List<List<Code>>,
}

pub Comparison is Json

pub data Outcome {
  teacher: Ranked,
  position: Code,
  by_contract: Fate,
  by_district: Fate,
  agrees: Bool,
}

pub type Fate =
  | stays
  | takes_vacancy(Vacancy)
  | displaces(Displacement)
  | laid_off
  | kept  // The district doesn't lay them off, and hasn't said where they'll work.

pub Fate is Json { tag = :member("action") }

pub data Vacancy { position: Code }
pub data Displacement { position: Code, colleague: Code }

pub fn compare(roster: Roster, lawful: Staffing, plan: Plan) -> Comparison {
  claim shows_layoffs(roster, lawful, plan, result.outcomes, roster.teachers.size)

  var outcomes = List<Outcome>()
  for teacher, held in roster.staffing.position_of {
    position = held else continue
    by_contract = fate_in(roster, lawful, teacher) else :laid_off
    by_district = proposed_fate(roster, plan, teacher)

    // A bare layoff list only says who goes, so that's all it can disagree about.
    agrees = if plan.staffing is none {
      (by_contract is :laid_off) == (by_district is :laid_off)
    } else {
      by_contract == by_district
    }

    if agrees and by_contract is :stays { continue }
    outcomes.push(Outcome {
      teacher: roster.teachers[teacher],
      position: roster.positions[position].code,
      by_contract,
      by_district,
      agrees,
    })
  }

  unresolved_ties = ties_among(roster, outcomes)
  Comparison { outcomes, unresolved_ties }
}

// Each of the first `count` teachers whom either side lays off is shown, with which side does. It's
// a disagreement if only one does.
pub spec fn shows_layoffs(
  roster: Roster,
  lawful: Staffing,
  plan: Plan,
  outcomes: [Outcome],
  count: Int,
) -> Bool {
  every at, teacher in roster.teachers {
    by_contract = lawful.position_of.get(at) is some(none)
    by_district = plan.is_laid_off.get(at) is some(true)
    if at < count and roster.staffing.position_of[at] is not none and (by_contract or by_district) {
      any one in outcomes {
        one.teacher == teacher
          and (one.by_contract is :laid_off) == by_contract
          and (one.by_district is :laid_off) == by_district
          and one.agrees == (by_contract == by_district)
      }
    }
  }
}

fn proposed_fate(roster: Roster, plan: Plan, teacher: Size) -> Fate {
  if plan.is_laid_off[teacher] { return :laid_off }
  proposed = plan.staffing else return :kept
  fate_in(roster, proposed, teacher) else :kept
}

// It's none if the teacher has no position afterward.
fn fate_in(roster: Roster, after: Staffing, teacher: Size) -> Fate? {
  at = try after.position_of[teacher]
  position = roster.positions[at].code
  holder = roster.staffing.holder_of[at] else return :takes_vacancy(Vacancy { position })
  if holder == teacher { return :stays }
  :displaces(Displacement { position, colleague: roster.teachers[holder].code })
}

fn ties_among(roster: Roster, outcomes: [Outcome]) -> List<List<Code>> {
  ranks = Set.of(outcomes.map(outcome => outcome.teacher.rank))
  var ties = List<List<Code>>()
  for tied in roster.teachers.chunks_by(teacher => teacher.rank) {
    if tied.size > 1 and ranks.has(tied[0].rank) { ties.push(tied.map(teacher => teacher.code)) }
  }

  ties
}

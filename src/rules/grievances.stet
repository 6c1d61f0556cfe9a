// Possible grievances, worded for a representative.
import json { Json }
import sql { Row }
import ./breaches { Breach }
import ./grounds
import ./hiring { PlannedHire }
import ./names { Code }
import ./proposal { Plan }
import ./hire_moves
import ./roster { Roster }
import ./staffing { Staffing }

pub type Ground =
  | contract_keeps_teacher
  | vacancy_not_offered
  | junior_kept
  | displaced_without_right
  | displaced_despite_vacancy
  | missing_credential
  | left_without_position
  | tie_unresolved
  | recall_passed_over

pub Ground is Json
pub Ground is Row

pub data Grievance is Json, Row {
  ground: Ground,
  teacher: Code,
  position: Code? = none,
  colleague: Code? = none,
  explanation: Text,
}

// The most senior teacher's come first.
pub fn find(roster: Roster, lawful: Staffing, plan: Plan) -> List<Grievance> {
  proved require grounds.all_fit(roster, lawful, plan)
  claim reports_every_ground(roster, lawful, plan, result, roster.teachers.size)
  claim every one in result { is_well_founded(one, roster, lawful, plan) }

  first_kept = breaches.find_first_kept(roster, plan)
  ways = hire_moves.find_ways(roster, plan.hires)
  var found = List<Grievance>()
  for teacher in 0..roster.teachers.size {
    invariant reports_every_ground(roster, lawful, plan, found, teacher)
    invariant every one in found { is_well_founded(one, roster, lawful, plan) }

    wrongs = breaches.against(roster, lawful, plan, first_kept, ways, teacher)
    found.append(wrongs.map(breach => describe(roster, teacher, breach)))
  }

  found
}

// Each of the first `count` teachers has a grievance on each ground that applies to them.
pub spec fn reports_every_ground(
  roster: Roster,
  lawful: Staffing,
  plan: Plan,
  found: [Grievance],
  count: Int,
) -> Bool {
  every at, teacher in roster.teachers {
    every breach: Breach {
      if at < count and grounds.is_real(breach, roster, lawful, plan, at) {
        any one in found {
          one.teacher == teacher.code and one.ground == grounds.of(breach)
        }
      }
    }
  }
}

pub spec fn is_well_founded(one: Grievance, roster: Roster, lawful: Staffing, plan: Plan) -> Bool {
  any at in 0..roster.teachers.size {
    any breach: Breach {
      grounds.is_real(breach, roster, lawful, plan, at) and states(one, roster, at, breach)
    }
  }
}

// The grievance names the breach's teacher and ground, and its colleague and position.
spec fn states(one: Grievance, roster: Roster, at: Int, breach: Breach) -> Bool {
  (colleague, position): (Size?, Size?) = match breach {
    :contract_keeps_teacher(post) | :vacancy_not_offered(post) | :missing_credential(post) =>
      (none, post)
    :displaced_without_right(other, post) | :displaced_despite_vacancy(other, post) => (other, post)
    :junior_kept(other, post) => (other, post)
    :left_without_position => (none, none)
    :tie_unresolved(other, post) | :tied_on_recall(other, post) => (other, post)
    :recall_passed_over(hire) | :room_not_made(hire, _) => (hire.teacher, hire.position)
    :hired_without_credential(post) => (none, post)
  }

  one.ground == grounds.of(breach)
    and roster.teachers.get(at)?.code == some(one.teacher)
    and one.colleague
      == (if colleague is some(named) { roster.teachers.get(named)?.code } else { none })
    and one.position
      == (if position is some(named) { roster.positions.get(named)?.code } else { none })
}

fn describe(roster: Roster, at: Size, breach: Breach) -> Grievance {
  claim states(result, roster, at, breach)

  (ground, colleague, position) = particulars(breach)
  Grievance {
    ground,
    teacher: roster.teachers[at].code,
    position: position.map(named => roster.positions[named].code),
    colleague: colleague.map(named => roster.teachers[named].code),
    explanation: "{person(roster, at)} {complaint(roster, at, breach)}",
  }
}

// A grievance's ground, and the colleague and the position that it names.
fn particulars(breach: Breach) -> (Ground, Size?, Size?) {
  match breach {
    :contract_keeps_teacher(position) => (:contract_keeps_teacher, none, position)
    :vacancy_not_offered(position) => (:vacancy_not_offered, none, position)
    :junior_kept(junior, position) => (:junior_kept, junior, position)
    :displaced_without_right(newcomer, position) => (:displaced_without_right, newcomer, position)
    :displaced_despite_vacancy(newcomer, vacancy) => (:displaced_despite_vacancy, newcomer, vacancy)
    :missing_credential(position) | :hired_without_credential(position) =>
      (:missing_credential, none, position)
    :left_without_position => (:left_without_position, none, none)
    :tie_unresolved(equal, position) | :tied_on_recall(equal, position) =>
      (:tie_unresolved, equal, position)
    :recall_passed_over(hire) | :room_not_made(hire, _) =>
      (:recall_passed_over, hire.teacher, hire.position)
  }
}

// The rest of an explanation, which begins with the teacher.
fn complaint(roster: Roster, at: Size, breach: Breach) -> Text {
  match breach {
    :contract_keeps_teacher(position) =>
      "is laid off, but under the contract would hold {post(roster, position)}."
    :vacancy_not_offered(position) =>
      "is laid off, but could fill {post(roster, position)}, which is left vacant."
    :junior_kept(junior, _) => "is laid off, but could take the place of {person(roster, junior)}."
    :displaced_without_right(newcomer, _) =>
      "is displaced by {person(roster, newcomer)}, {why_not_allowed(roster, newcomer, at)}."
    :displaced_despite_vacancy(newcomer, vacancy) => "is displaced by {person(roster, newcomer)}, "
      + "who could fill the vacancy in {post(roster, vacancy)}."
    :missing_credential(position) => "is moved to {unsuitable_post(roster, at, position)}."
    :hired_without_credential(position) => "is hired for {unsuitable_post(roster, at, position)}."
    :left_without_position =>
      "loses their position, but is neither reassigned nor on the layoff list."
    :tie_unresolved(equal, _) =>
      "is laid off, while {person(roster, equal)} is kept. {about_tie(roster, at)}"
    :tied_on_recall(equal, _) =>
      "is laid off, while {person(roster, equal)} is recalled. {about_tie(roster, at)}"
    :recall_passed_over(hire) => passed_over_for(roster, hire)
    :room_not_made(hire, end) => passed_over_for(roster, hire)
      + " Hired colleagues could free it by changing vacancies, until one takes "
      + "{post(roster, end.position)}, which goes to {recruit(roster, end.teacher)}."
  }
}

fn person(roster: Roster, at: Size) -> Text {
  teacher = roster.teachers[at]
  "{teacher.name} (rank {teacher.rank}, {teacher.service_days.with_noun("day", "days")})"
}

fn recruit(roster: Roster, hired: Size?) -> Text {
  at = hired else return "an outsider"
  who = person(roster, at)
  if roster.recall_rights[at] is none { "{who}, who has none" } else { who }
}

fn post(roster: Roster, at: Size) -> Text {
  position = roster.positions[at]
  "position {position.code} ({position.title} at {position.school})"
}

fn unsuitable_post(roster: Roster, teacher: Size, at: Size) -> Text {
  "{post(roster, at)}, but lacks {roster.missing_credentials(teacher, at).join(" and ")}"
}

fn passed_over_for(roster: Roster, hire: PlannedHire) -> Text {
  "has a recall right, but {post(roster, hire.position)} goes to {recruit(roster, hire.teacher)}."
}

fn why_not_allowed(roster: Roster, newcomer: Size, displaced: Size) -> Str {
  if not roster.allows_displacement { return "but the contract allows no displacement" }
  if not roster.outranks(newcomer, displaced) { return "who isn't more senior" }
  "whose own position is neither cut nor given to anyone else"
}

fn about_tie(roster: Roster, tied: Size) -> Text {
  "The tie has to be settled.{what_is_missing(roster, tied)}"
}

// A further sentence, if a missing record left the teacher's tie standing.
fn what_is_missing(roster: Roster, tied: Size) -> Text {
  missing = roster.missing_records.get(roster.teachers[tied].rank) else return ""
  owner = roster.teachers[missing.teacher]
  record = match missing.needed_by {
    :earlier_hire => "hire date"
    :more_credentials => "list of credentials"
    :lower_lottery_number => "lottery number"
  }

  " The {record} of {owner.name} (employee {owner.code}) is missing."
}

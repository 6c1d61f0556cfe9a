// Works out who holds which position once some are cut, if the contract is followed.
import ./guarantees {
  fits, layoffs_are_a_last_resort, newcomers_are_qualified, only_cuts_are_emptied,
  only_seniors_displace, vacancies_come_first,
}
import ./roster { Roster }
import ./staffing { Staffing }

// A teacher who had a position, and has none in the result, is laid off.
pub fn follow_cuts(roster: Roster, is_cut: [Bool]) -> Staffing {
  require is_cut.size == roster.positions.size
  claim only_cuts_are_emptied(roster, is_cut, result)
  claim newcomers_are_qualified(roster, is_cut, result)
  claim only_seniors_displace(roster, is_cut, result)
  claim vacancies_come_first(roster, is_cut, result)
  claim layoffs_are_a_last_resort(roster, is_cut, result, roster.teachers.size)

  var now = roster.staffing.without(is_cut)

  // Whoever is displaced is further down the list, so one pass follows every chain to its end.
  for teacher in 0..roster.teachers.size {
    invariant is_lawful_so_far(roster, is_cut, now, teacher)

    if roster.has_lost_position(now, teacher) { place(roster, is_cut, edit now, teacher) }
  }

  now
}

// The guarantees hold, and only the first `count` teachers have moved.
spec fn is_lawful_so_far(roster: Roster, is_cut: [Bool], now: Staffing, count: Int) -> Bool {
  only_cuts_are_emptied(roster, is_cut, now)
    and newcomers_are_qualified(roster, is_cut, now)
    and only_seniors_displace(roster, is_cut, now)
    and vacancies_come_first(roster, is_cut, now)
    and layoffs_are_a_last_resort(roster, is_cut, now, count)
    and every position, holder in now.holder_of {
      if holder is some(teacher) and holder != roster.staffing.holder_of[position] {
        teacher < count
      }
    }
}

fn place(roster: Roster, is_cut: [Bool], edit now: Staffing, teacher: Size) {
  proved require is_lawful_so_far(roster, is_cut, now, teacher)
  proved require teacher < roster.teachers.size and now.position_of[teacher] is none
  claim is_lawful_so_far(roster, is_cut, now, teacher + 1)

  found =
    roster.suitable_vacancy(now, is_cut, teacher) else least_senior_claim(roster, now, teacher)
  if found is some(position) { now.assign(teacher, position) }
}

// The position of the least senior colleague whom the teacher may displace, and could replace.
fn least_senior_claim(roster: Roster, now: Staffing, teacher: Size) -> Size? {
  for colleague in reverse teacher + 1..roster.teachers.size {
    position = now.position_of[colleague] else continue
    if roster.may_displace(teacher, colleague) and roster.is_qualified(teacher, position) {
      return position
    }
  }

  none
}

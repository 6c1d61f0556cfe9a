// Works out who holds which position once some are cut, if the contract is followed.
import ./guarantees {
  fits, layoffs_are_a_last_resort, newcomers_are_qualified, only_cuts_are_emptied,
  only_seniors_displace, vacancies_come_first, vacancies_go_in_list_order,
  no_junior_gets_their_vacancy, only_the_displaced_move, the_least_senior_is_displaced,
  own_school_comes_first, is_lawful_so_far, is_fair_so_far,
}
import ./resharing
import ./roster { Roster }
import ./staffing { Staffing }
import ./vacancies

// A teacher who had a position, and has none in the result, is laid off.
pub fn follow_cuts(roster: Roster, is_cut: [Bool]) -> Staffing {
  require is_cut.size == roster.positions.size
  claim only_cuts_are_emptied(roster, is_cut, result)
  claim newcomers_are_qualified(roster, is_cut, result)
  claim only_seniors_displace(roster, is_cut, result)
  claim vacancies_come_first(roster, is_cut, result)
  claim no_junior_gets_their_vacancy(roster, is_cut, result)
  claim vacancies_go_in_list_order(roster, is_cut, result, roster.teachers.size)
  claim only_the_displaced_move(roster, is_cut, result)
  claim the_least_senior_is_displaced(roster, is_cut, result)
  claim own_school_comes_first(roster, is_cut, result)
  claim layoffs_are_a_last_resort(roster, is_cut, result, roster.teachers.size)

  // Whatever the ranks and tie breakers say, nobody loses their job to someone who has served less.
  claim every position, holder in result.holder_of {
    if holder is some(teacher) and roster.staffing.holder_of[position] is some(was) {
      roster.teachers[teacher].service_days >= roster.teachers[was].service_days
    }
  }

  var now = roster.staffing.without(is_cut)
  var is_open = List.filled_by(is_cut.size, position => {
    not is_cut[position] and roster.staffing.holder_of[position] is none
  })

  // Whoever is displaced is further down the list, so one pass follows every chain to its end.
  for teacher in 0..roster.teachers.size {
    // The guarantees hold after each teacher's turn, and so they hold at the end.
    invariant is_lawful_so_far(roster, is_cut, now, teacher)
    invariant none_is_owed(roster, is_cut, is_open, now, teacher)
    invariant is_fair_so_far(roster, is_cut, now, teacher)

    if roster.has_lost_position(now, teacher) {
      place(roster, is_cut, edit is_open, edit now, teacher)
    }
  }

  if roster.own_school_first { resharing.by_school(roster, is_cut, now) } else { now }
}

// Each open position was a vacancy, and suits none of the first `count` teachers who needed a
// vacancy and got none. So giving it to someone else wrongs nobody. Any other vacancy is filled.
spec fn none_is_owed(
  roster: Roster,
  is_cut: [Bool],
  is_open: [Bool],
  now: Staffing,
  count: Int,
) -> Bool {
  fits(roster, is_cut, now) and is_open.size == is_cut.size and every position in 0..is_open.size {
    if is_open[position] {
      not is_cut[position]
        and roster.staffing.holder_of[position] is none
        and every teacher, held in now.position_of {
          if teacher < count
              and held != roster.staffing.position_of[teacher]
              and roster.has_every_credential(teacher, position) {
            held is some(taken) and roster.staffing.holder_of[taken] is none
          }
        }
    } else {
      is_cut[position] or now.holder_of[position] is not none
    }
  }
}

fn place(
  roster: Roster,
  is_cut: [Bool],
  edit is_open: List<Bool>,
  edit now: Staffing,
  teacher: Size,
) {
  proved require is_lawful_so_far(roster, is_cut, now, teacher)
  proved require none_is_owed(roster, is_cut, is_open, now, teacher)
  proved require teacher < roster.teachers.size and now.position_of[teacher] is none
  proved require is_fair_so_far(roster, is_cut, now, teacher)
  proved require roster.staffing.position_of[teacher] is not none
  claim is_lawful_so_far(roster, is_cut, now, teacher + 1)
  claim is_fair_so_far(roster, is_cut, now, teacher + 1)
  claim none_is_owed(roster, is_cut, is_open, now, teacher + 1)

  if vacancies.give_one(roster, edit is_open, edit now, teacher) { return }

  // Everyone who has taken a vacancy is higher on the list.
  prove every vacancy in 0..is_cut.size {
    if roster.is_suitable_vacancy(roster.staffing, is_cut, teacher, vacancy) {
      now.holder_of[vacancy] is some(given) and given < teacher
    }
  }

  if choose_junior(roster, now, teacher) is some(position) { now.assign(teacher, position) }
}

// The position of the least senior colleague whom the teacher may displace and could replace, at
// their own school if the contract prefers one there.
fn choose_junior(roster: Roster, now: Staffing, teacher: Size) -> Size? {
  proved require now.position_of.size == roster.teachers.size and teacher < roster.teachers.size
  proved require now.holder_of.size == roster.positions.size
  proved require roster.staffing.position_of[teacher] is not none
  claim if result is some(chosen) { could_claim(roster, now, teacher, chosen) }
  claim every other in 0..roster.positions.size {
    if could_claim(roster, now, teacher, other) {
      result is some(chosen)
        and now.holder_of[chosen] is some(displaced)
        and now.holder_of[other] is some(spared)
        and roster.is_as_good(teacher, chosen, other, by_default: displaced >= spared)
    }
  }

  last = roster.teachers.size - 1
  roster.choose_position(teacher, last - teacher, from_end => {
    colleague = last - from_end
    position = try now.position_of[colleague]
    if roster.may_displace(teacher, colleague) { position } else { none }
  })
}

spec fn could_claim(roster: Roster, now: Staffing, teacher: Size, position: Int) -> Bool {
  roster.allows_displacement
    and now.holder_of.get(position) is some(some(junior))
    and teacher < junior < roster.teachers.size
    and roster.teachers[teacher].rank < roster.teachers[junior].rank
    and roster.has_every_credential(teacher, position)
}

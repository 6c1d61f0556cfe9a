// Has the vacancies shared again by school, once every turn is taken. The search in schools.stet
// isn't proved, so its answer is checked here. `placed` is who holds what before it, and `shared`
// is its answer.
import ./guarantees { fits, is_fair_so_far, is_lawful_so_far }
import ./roster { Roster }
import ./schools
import ./staffing { Staffing }

pub fn by_school(roster: Roster, is_cut: [Bool], placed: Staffing) -> Staffing {
  proved require is_lawful_so_far(roster, is_cut, placed, roster.teachers.size)
  proved require is_fair_so_far(roster, is_cut, placed, roster.teachers.size)
  claim is_lawful_so_far(roster, is_cut, result, roster.teachers.size)
  claim is_fair_so_far(roster, is_cut, result, roster.teachers.size)

  shared = schools.keep_teachers_at_own(roster, is_cut, placed)
  if not only_trades_vacancies(roster, is_cut, placed, shared) {
    panic("the same teachers have vacancies, and each is qualified for theirs")
  }

  // No sharing can fail this, or room could have been made for the teacher who went without.
  if not passes_nobody_over(roster, placed, shared) {
    panic("a vacancy that suits a teacher who got none is still held by someone above them")
  }

  prove every position, holder in shared.holder_of {
    if is_cut[position] or roster.staffing.holder_of[position] is not none {
      holder == placed.holder_of[position]
    }
  }

  shared
}

// Whoever has moved went from one vacancy to another that suits them.
fn only_trades_vacancies(
  roster: Roster,
  is_cut: [Bool],
  placed: Staffing,
  shared: Staffing,
) -> Bool {
  proved require fits(roster, is_cut, placed)
  claim if result {
    fits(roster, is_cut, shared) and every teacher, held in shared.position_of {
      held == placed.position_of[teacher]
        or (roster.has_taken_vacancy(placed, teacher)
          and held is some(vacancy)
          and roster.is_suitable_vacancy(roster.staffing, is_cut, teacher, vacancy))
    }
  }

  for teacher, held in shared.position_of {
    if held == placed.position_of[teacher] { continue }
    vacancy = held else return false
    is_vacancy = roster.staffing.holder_of[vacancy] is none and not is_cut[vacancy]
    if not (is_vacancy
        and roster.is_qualified(teacher, vacancy)
        and roster.has_taken_vacancy(placed, teacher)) {
      return false
    }
  }

  shared.position_of.size == placed.position_of.size and shared.holder_of.size == is_cut.size
}

// A teacher may go without only if each vacancy that suits them is held by someone above them. That
// was so in `placed`, so this looks only at those for whom a trade could have changed it.
fn passes_nobody_over(roster: Roster, placed: Staffing, shared: Staffing) -> Bool {
  proved require placed.position_of.size == roster.teachers.size
  proved require placed.holder_of.size == roster.positions.size
  claim if result {
    every vacancy, holder in placed.holder_of {
      every teacher in 0..roster.teachers.size {
        if holder is some(senior)
            and senior < teacher
            and went_without(roster, placed, teacher)
            and roster.has_every_credential(teacher, vacancy) {
          shared.holder_of.get(vacancy) is some(some(given)) and given < teacher
        }
      }
    }
  }

  for vacancy, holder in placed.holder_of {
    senior = holder else continue

    // The vacancy used to be with someone above these teachers, and now it isn't. They run from
    // just below its old holder down to its new one, or to the end of the list if it's now empty.
    last_overtaken = shared.holder_of[vacancy] else roster.teachers.size - 1
    for teacher in senior + 1..last_overtaken + 1 {
      if went_without(roster, placed, teacher) and roster.is_qualified(teacher, vacancy) {
        return false
      }
    }
  }

  true
}

// They lost their position, and got no vacancy.
fn went_without(roster: Roster, now: Staffing, teacher: Size) -> Bool {
  now.position_of[teacher] != roster.staffing.position_of[teacher]
    and not roster.has_taken_vacancy(now, teacher)
}

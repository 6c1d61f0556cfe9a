// What the contract guarantees, in the terms that the claims use. In each, `now` is who holds what
// after the cuts, and the roster has who held what before them.
import ./roster { Roster }
import ./staffing { Staffing }

pub spec fn fits(roster: Roster, is_cut: [Bool], now: Staffing) -> Bool {
  is_cut.size == roster.positions.size
    and now.holder_of.size == roster.positions.size
    and now.position_of.size == roster.teachers.size
}

// A position that's cut is empty, and no other is emptied.
pub spec fn only_cuts_are_emptied(roster: Roster, is_cut: [Bool], now: Staffing) -> Bool {
  fits(roster, is_cut, now) and every position, holder in now.holder_of {
    if is_cut[position] {
      holder is none
    } else {
      holder is not none or roster.staffing.holder_of[position] is none
    }
  }
}

pub spec fn newcomers_are_qualified(roster: Roster, is_cut: [Bool], now: Staffing) -> Bool {
  fits(roster, is_cut, now) and every position, holder in now.holder_of {
    if holder is some(teacher) and holder != roster.staffing.holder_of[position] {
      roster.has_every_credential(teacher, position)
    }
  }
}

pub spec fn only_seniors_displace(roster: Roster, is_cut: [Bool], now: Staffing) -> Bool {
  fits(roster, is_cut, now) and every position, holder in now.holder_of {
    if holder is some(teacher)
        and roster.staffing.holder_of[position] is some(was)
        and was != teacher {
      roster.allows_displacement and roster.teachers[teacher].rank < roster.teachers[was].rank
    }
  }
}

// Nobody is displaced except to make room for a teacher whose own position was cut, or went to
// someone more senior still. So every chain of displacements begins at a cut.
pub spec fn displacements_stem_from_cuts(roster: Roster, is_cut: [Bool], now: Staffing) -> Bool {
  fits(roster, is_cut, now) and every position, holder in now.holder_of {
    if holder is some(teacher)
        and roster.staffing.holder_of[position] is some(was)
        and was != teacher {
      roster.staffing.position_of[teacher] is some(own)
        and (is_cut[own]
          or (now.holder_of[own] is some(senior)
            and roster.teachers[senior].rank < roster.teachers[teacher].rank))
    }
  }
}

// No vacancy is left over that suits a teacher who displaced someone.
pub spec fn vacancies_come_first(roster: Roster, is_cut: [Bool], now: Staffing) -> Bool {
  fits(roster, is_cut, now) and every position, holder in now.holder_of {
    if holder is some(teacher)
        and roster.staffing.holder_of[position] is some(was)
        and was != teacher {
      every other in 0..is_cut.size {
        if not is_cut[other] and now.holder_of[other] is none {
          not roster.has_every_credential(teacher, other)
        }
      }
    }
  }
}

// If a teacher displaced someone, each vacancy that suited them went to a senior or an equal.
pub spec fn no_junior_gets_their_vacancy(roster: Roster, is_cut: [Bool], now: Staffing) -> Bool {
  fits(roster, is_cut, now) and every position, holder in now.holder_of {
    if holder is some(teacher)
        and roster.staffing.holder_of[position] is some(was)
        and was != teacher {
      every vacancy in 0..is_cut.size {
        if roster.is_suitable_vacancy(roster.staffing, is_cut, teacher, vacancy) {
          now.holder_of[vacancy] is some(given)
            and roster.teachers[given].rank <= roster.teachers[teacher].rank
        }
      }
    }
  }
}

// If a teacher loses their position and gets no vacancy, each that suited them went to someone
// higher on the list. That's what settles a tie.
pub spec fn vacancies_go_in_list_order(
  roster: Roster,
  is_cut: [Bool],
  now: Staffing,
  count: Int,
) -> Bool {
  fits(roster, is_cut, now) and every teacher, held in now.position_of {
    has_vacancy = held is some(position) and roster.staffing.holder_of[position] is none
    if teacher < count and held != roster.staffing.position_of[teacher] and not has_vacancy {
      every vacancy in 0..is_cut.size {
        if roster.is_suitable_vacancy(roster.staffing, is_cut, teacher, vacancy) {
          now.holder_of[vacancy] is some(given) and given < teacher
        }
      }
    }
  }
}

// Whoever is given a position had one of their own, which was cut or taken from them.
pub spec fn only_the_displaced_move(roster: Roster, is_cut: [Bool], now: Staffing) -> Bool {
  fits(roster, is_cut, now) and every teacher, held in now.position_of {
    if held != roster.staffing.position_of[teacher] {
      roster.staffing.position_of[teacher] is some(own)
        and (is_cut[own] or (now.holder_of[own] is some(senior) and senior < teacher))
    }
  }
}

// Nobody is displaced while someone lower on the list stays in a position that would have done.
// If the contract keeps the newcomer at their own school, only a position there would have.
pub spec fn the_least_senior_is_displaced(roster: Roster, is_cut: [Bool], now: Staffing) -> Bool {
  fits(roster, is_cut, now) and every position, holder in now.holder_of {
    if holder is some(teacher)
        and roster.staffing.holder_of[position] is some(was)
        and was != teacher {
      every other, junior in roster.staffing.holder_of {
        if junior is some(lower)
            and lower > was
            and not is_cut[other]
            and roster.has_every_credential(teacher, other)
            and (roster.is_at_own_school(teacher, other)
              or not (roster.own_school_first and roster.is_at_own_school(teacher, position))) {
          now.holder_of[other] is some(senior) and senior < teacher
        }
      }
    }
  }
}

// If the contract says so, a teacher displaces someone at another school only when each position
// that suits them at their own ends up with a senior or an equal.
pub spec fn own_school_comes_first(roster: Roster, is_cut: [Bool], now: Staffing) -> Bool {
  fits(roster, is_cut, now) and every position, holder in now.holder_of {
    if roster.own_school_first
        and holder is some(teacher)
        and roster.staffing.holder_of[position] is some(was)
        and was != teacher
        and not roster.is_at_own_school(teacher, position) {
      every other in 0..is_cut.size {
        if not is_cut[other]
            and roster.is_at_own_school(teacher, other)
            and roster.has_every_credential(teacher, other) {
          now.holder_of[other] is some(kept)
            and roster.teachers[kept].rank <= roster.teachers[teacher].rank
        }
      }
    }
  }
}

// If one of the first `count` teachers is laid off, every position that suits them is filled. A
// junior has one only if it wasn't a vacancy, and the contract allows no displacement.
pub spec fn layoffs_are_a_last_resort(
  roster: Roster,
  is_cut: [Bool],
  now: Staffing,
  count: Int,
) -> Bool {
  fits(roster, is_cut, now) and every teacher, held in now.position_of {
    if teacher < count and held is none and roster.staffing.position_of[teacher] is not none {
      every position, holder in now.holder_of {
        if not is_cut[position] and roster.has_every_credential(teacher, position) {
          holder is some(kept)
            and (roster.teachers[kept].rank <= roster.teachers[teacher].rank
              or (not roster.allows_displacement and roster.staffing.holder_of[position] == holder))
        }
      }
    }
  }
}

// ## After each turn
// Teachers take their turns in the order of the list, and these gather the guarantees above.

// Nobody is wronged, and only the first `count` teachers have moved.
pub spec fn is_lawful_so_far(roster: Roster, is_cut: [Bool], now: Staffing, count: Int) -> Bool {
  only_cuts_are_emptied(roster, is_cut, now)
    and newcomers_are_qualified(roster, is_cut, now)
    and only_seniors_displace(roster, is_cut, now)
    and vacancies_come_first(roster, is_cut, now)
    and layoffs_are_a_last_resort(roster, is_cut, now, count)
    and every position, holder in now.holder_of {
      if holder is some(teacher) and holder != roster.staffing.holder_of[position] {
        teacher < count
      }
    }
}

// The right teachers have moved, in the right order.
pub spec fn is_fair_so_far(roster: Roster, is_cut: [Bool], now: Staffing, count: Int) -> Bool {
  vacancies_go_in_list_order(roster, is_cut, now, count)
    and only_the_displaced_move(roster, is_cut, now)
    and the_least_senior_is_displaced(roster, is_cut, now)
    and own_school_comes_first(roster, is_cut, now)
}

// ## The recall list
// In each, `offers` is who is offered what.

pub spec fn only_claims_are_offered(roster: Roster, offers: Staffing) -> Bool {
  offers.holder_of.size == roster.positions.size
    and offers.position_of.size == roster.teachers.size
    and every teacher, offer in offers.position_of {
      if offer is some(vacancy) { roster.has_recall_claim(teacher, vacancy) }
    }
}

// If one of the first `count` teachers is offered nothing, each vacancy that they can claim is
// offered to someone higher on the list.
pub spec fn offers_go_in_list_order(roster: Roster, offers: Staffing, count: Int) -> Bool {
  every teacher, offer in offers.position_of {
    every vacancy, holder in offers.holder_of {
      if teacher < count and offer is none and roster.has_recall_claim(teacher, vacancy) {
        holder is some(given) and given < teacher
      }
    }
  }
}

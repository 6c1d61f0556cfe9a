// Gives out vacancies, a teacher at a time, so that as many as possible get one. Say Ann can teach
// math or art, and Bo only math. If Ann has been given the math vacancy, moving her to the art one
// makes room for Bo. A review and the recall list both share vacancies in this way.
//
// In each function, `is_open` marks the vacancies that may still change hands.
import ./chains { Move, Search }
import ./names { Code }
import ./roster { Roster }
import ./staffing { Staffing }

// Gives the teacher an open vacancy, moving colleagues to others if that's the only way. If there's
// no way, it closes those that they could fill, so that none is ever freed for a junior.
pub fn give_one(
  roster: Roster,
  edit is_open: List<Bool>,
  edit now: Staffing,
  teacher: Size,
) -> Bool {
  proved require fit(roster, is_open, now)
  proved require teacher < roster.teachers.size and now.position_of[teacher] is none
  claim fit(roster, is_open, now)
  claim if result {
    is_open == old is_open
      and now.position_of[teacher] is not none
      and only_open_ones_change_hands(roster, is_open, old now, now, teacher)
  } else {
    now == old now and every vacancy, was_open in old is_open {
      if was_open and roster.is_able_and_willing(teacher, vacancy) {
        now.holder_of[vacancy] is not none and not is_open[vacancy]
      } else {
        is_open[vacancy] == was_open
      }
    }
  }

  // The search goes through every vacancy that's been given, so it's only made if none is free.
  if choose_free(roster, is_open, now, teacher) is some(vacancy) {
    now.assign(teacher, vacancy)
    return true
  }

  if find_chain(roster, is_open, now, teacher) is some(chain) {
    follow_chain(roster, is_open, edit now, teacher, chain)
    return true
  }

  for vacancy in 0..is_open.size {
    if is_open[vacancy] and roster.can_fill(teacher, vacancy) { is_open[vacancy] = false }
  }

  false
}

pub spec fn fit(roster: Roster, is_open: [Bool], now: Staffing) -> Bool {
  is_open.size == roster.positions.size
    and now.holder_of.size == roster.positions.size
    and now.position_of.size == roster.teachers.size
}

// Whoever has moved went to an open vacancy that they can fill. All but the newcomer came from one.
pub spec fn only_open_ones_change_hands(
  roster: Roster,
  is_open: [Bool],
  before: Staffing,
  after: Staffing,
  newcomer: Int,
) -> Bool {
  fit(roster, is_open, before)
    and fit(roster, is_open, after)
    and (every position, holder in after.holder_of {
      is_open[position] or holder == before.holder_of[position]
    })
    and every teacher, held in after.position_of {
      held == before.position_of[teacher]
        or (held is some(to)
          and is_open[to]
          and roster.is_able_and_willing(teacher, to)
          and (teacher == newcomer
            or (before.position_of[teacher] is some(from) and is_open[from])))
    }
}

// The first free vacancy that the contract prefers, or else the first of all.
fn choose_free(roster: Roster, is_open: [Bool], now: Staffing, teacher: Size) -> Size? {
  proved require fit(roster, is_open, now)
  claim if result is some(chosen) { is_free_for(roster, is_open, now, teacher, chosen) }
  claim every other in 0..is_open.size {
    if is_free_for(roster, is_open, now, teacher, other) {
      result is some(chosen)
        and roster.is_as_good(teacher, chosen, other, by_default: chosen <= other)
    }
  }

  roster.choose_position(teacher, is_open.size, vacancy => {
    if now.holder_of[vacancy] is none and is_open[vacancy] { vacancy } else { none }
  })
}

spec fn is_free_for(
  roster: Roster,
  is_open: [Bool],
  now: Staffing,
  teacher: Int,
  vacancy: Int,
) -> Bool {
  is_open.get(vacancy) is some(true)
    and now.holder_of.get(vacancy) is some(none)
    and roster.is_able_and_willing(teacher, vacancy)
}

// The shortest chain of moves among the open vacancies that ends with the teacher taking one.
fn find_chain(roster: Roster, is_open: [Bool], now: Staffing, teacher: Size) -> List<Move>? {
  var unreached = List<Size>()
  for vacancy in 0..is_open.size {
    if is_open[vacancy] { unreached.push(vacancy) }
  }

  var search = Search(teacher), is_reached = List.filled(is_open.size, false)

  // Once someone who declined nothing has looked, nobody with their credentials can reach more.
  var exhausted = Set<List<Code>>()
  var at: Size = 0
  while at < search.size() {
    (mover, found_before) = (search.mover(at), search.size())
    credentials = roster.teachers[mover].credentials
    if not exhausted.has(credentials) {
      if not roster.has_declined_any(mover) { exhausted.add(credentials) }
      for vacancy in unreached {
        if not roster.can_fill(mover, vacancy) { continue }
        holder = now.holder_of[vacancy] else return search.chain_from(at, vacancy, now)
        search.add(holder, makes_way_for: at)
        is_reached[vacancy] = true
      }
    }

    if search.size() > found_before { unreached.retain(vacancy => not is_reached[vacancy]) }
    at += 1
  }

  none
}

// The search isn't proved, so each move is checked here.
fn follow_chain(roster: Roster, is_open: [Bool], edit now: Staffing, teacher: Size, chain: [Move]) {
  proved require fit(roster, is_open, now)
  proved require teacher < roster.teachers.size and now.position_of[teacher] is none
  claim only_open_ones_change_hands(roster, is_open, old now, now, teacher)
  claim now.position_of[teacher] is not none

  for move in chain {
    may_leave =
      move.teacher == teacher or (now.position_of[move.teacher] is some(from) and is_open[from])
    is_free = is_open[move.to] and now.holder_of[move.to] is none
    if not (may_leave and is_free and roster.can_fill(move.teacher, move.to)) {
      panic("each move is from one open vacancy to a free one that the mover can fill")
    }

    now.assign(move.teacher, move.to)
  }

  if now.position_of[teacher] is none { panic("a chain ends with the teacher's own move") }
}

// How a district's hires could make room for a teacher with a recall right. Say Ann can teach math
// or art, and Bo only math. If Ann is hired for math and an outsider for art, moving her to art
// would recall Bo in place of the outsider.
import ./grounds { Moves, could_end_at, could_move, is_behind, moves_end_at }
import ./hire_index { HireIndex }
import ./hiring { PlannedHire }
import ./roster { Roster }

// Starting with one hire, colleagues could each move to the vacancy of the `next`. `furthest` is
// the latest place in line of anyone whom they could reach.
pub data Way { next: Size, furthest: Size }

// A hire's place on the seniority list. Outsiders, and those with no recall right, come after it.
fn place_in_line(roster: Roster, hire: PlannedHire) -> Size {
  if hire.teacher is some(hired) and roster.recall_rights.get(hired) is some(some(_)) {
    return hired
  }

  roster.teachers.size
}

fn is_ahead_of(roster: Roster, teacher: Size, place: Size) -> Bool {
  place >= roster.teachers.size or roster.outranks(teacher, place)
}

// Whether a teacher with a recall right has first call, ahead of whoever is hired.
pub fn comes_before(roster: Roster, teacher: Size, hire: PlannedHire) -> Bool {
  proved require teacher < roster.teachers.size
  proved require not (hire.teacher is some(hired) and hired >= roster.teachers.size)
  claim result == is_behind(roster, hire, teacher)

  is_ahead_of(roster, teacher, place_in_line(roster, hire))
}

// Each hire's way. They're found once for a whole review, since thousands of teachers may be
// waiting. The search works backward: whoever could move to a hire's vacancy gets as far as that
// hire does.
pub fn find_ways(roster: Roster, hires: [PlannedHire]) -> List<Way> {
  proved require hiring.fit(roster, hires)
  claim are_ways(roster, hires, result)

  var ways = List.filled_by(hires.size, at => {
    Way { next: at, furthest: place_in_line(roster, hires[at]) }
  })

  // The last in line is taken first, so that no way is changed twice.
  var pending = List.filled_by(hires.size, at => Size(at)).sorted_by(at => ways[at].furthest)
  var index = HireIndex(roster, hires)
  while pending.pop() is some(next) {
    invariant can_be_followed(roster, hires, ways) and miss_no_move(roster, hires, ways, pending)
    invariant every at in pending { at < hires.size }
    invariant index.is_true_of(roster, hires, ways)

    way = Way { next, furthest: ways[next].furthest }
    movers = index.find_movers(roster, hires, ways, way)
    pass_on(roster, hires, way, movers, edit ways, edit pending)
  }

  ways
}

// Gives the way to each of the movers, whose own vacancies then have to be looked at again.
fn pass_on(
  roster: Roster,
  hires: [PlannedHire],
  way: Way,
  movers: [Size],
  edit ways: List<Way>,
  edit pending: List<Size>,
) {
  proved require can_be_followed(roster, hires, ways)
  proved require way.next < hires.size and ways[way.next].furthest == way.furthest
  proved require every at in movers {
    at < hires.size
      and could_move(roster, hires[at], hires[way.next])
      and ways[at].furthest < way.furthest
  }

  claim can_be_followed(roster, hires, ways)
  claim only_get_further(old ways, old pending, ways, pending)
  claim every at in movers { ways[at] == way }

  for count, at in movers {
    invariant every other, one in ways {
      one == if movers[..count].has(other) { way } else { (old ways)[other] }
    }

    ways[at] = way
    pending.push(at)
  }
}

pub spec fn are_ways(roster: Roster, hires: [PlannedHire], ways: [Way]) -> Bool {
  can_be_followed(roster, hires, ways) and miss_no_move(roster, hires, ways, [])
}

// A way that gets further than its own hire begins with a move that could be made.
spec fn can_be_followed(roster: Roster, hires: [PlannedHire], ways: [Way]) -> Bool {
  ways.size == hires.size and every at, way in ways {
    own = place_in_line(roster, hires[at])
    way.furthest == own
      or (way.furthest > own
        and way.next < hires.size
        and could_move(roster, hires[at], hires[way.next])
        and ways[way.next].furthest >= way.furthest)
  }
}

// No other move would get any further, unless it's to a vacancy that's still pending.
spec fn miss_no_move(roster: Roster, hires: [PlannedHire], ways: [Way], pending: [Size]) -> Bool {
  ways.size == hires.size and every from, hire in hires {
    every to, other in hires {
      if could_move(roster, hire, other) and not pending.has(to) {
        ways[from].furthest >= ways[to].furthest
      }
    }
  }
}

// Each way that has changed gets further than it did, and is pending.
spec fn only_get_further(was: [Way], was_pending: [Size], ways: [Way], pending: [Size]) -> Bool {
  ways.size == was.size
    and (every at in was_pending { pending.has(at) })
    and (every at in pending { was_pending.has(at) or at < ways.size })
    and every at, way in ways {
      way == was[at] or (way.furthest > was[at].furthest and pending.has(at))
    }
}

// The first hire whose vacancy could be freed for the teacher, and one where the moves could end.
pub fn find_for(
  roster: Roster,
  hires: [PlannedHire],
  ways: [Way],
  teacher: Size,
) -> (PlannedHire, PlannedHire)? {
  proved require hiring.fit(roster, hires) and teacher < roster.teachers.size
  proved require are_ways(roster, hires, ways)
  claim match result {
    some((first, end)) => grounds.is_first_to_make_room(roster, hires, first, end, teacher)
    none => not grounds.has_room(roster, hires, teacher)
  }

  prove every first, hire in hires {
    if grounds.could_make_room(roster, hires, hire, teacher) {
      is_ahead_of(roster, teacher, ways[first].furthest)
    }
  } by {
    prove every end in hires {
      every moves: Moves {
        if moves_end_at(roster, hires, hire, end, teacher, moves.count) {
          is_ahead_of(roster, teacher, ways[first].furthest)
        }
      }
    } by {
      way_gets_as_far(roster, hires, ways, teacher, first, end, moves.count)
    }
  }

  for first, hire in hires {
    if is_ahead_of(roster, teacher, ways[first].furthest)
        and roster.can_claim_on_recall(teacher, hire.position) {
      return (hire, follow(roster, hires, ways, teacher, first))
    }
  }

  none
}

// Follows a hire's way as far as the first who is behind the teacher.
fn follow(
  roster: Roster,
  hires: [PlannedHire],
  ways: [Way],
  teacher: Size,
  first: Size,
) -> PlannedHire {
  proved require hiring.fit(roster, hires) and teacher < roster.teachers.size and first < hires.size
  proved require can_be_followed(roster, hires, ways)
  proved require is_ahead_of(roster, teacher, ways[first].furthest)
  claim hires.has(result) and could_end_at(roster, hires, hires[first], result, teacher)

  var at = first
  while not comes_before(roster, teacher, hires[at]) {
    invariant at < hires.size and is_ahead_of(roster, teacher, ways[at].furthest)
    invariant every end in hires {
      if could_end_at(roster, hires, hires[at], end, teacher) {
        could_end_at(roster, hires, hires[first], end, teacher)
      }
    }

    proof one_more_move(roster, hires, hires[at], hires[ways[at].next], teacher)
    at = ways[at].next
  }

  hires[at]
}

proof fn some_moves(
  roster: Roster,
  hires: [PlannedHire],
  from: PlannedHire,
  end: PlannedHire,
  teacher: Size,
  moves: Moves,
) {
  require moves_end_at(roster, hires, from, end, teacher, moves.count)
  claim could_end_at(roster, hires, from, end, teacher)
}

proof fn one_more_move(
  roster: Roster,
  hires: [PlannedHire],
  from: PlannedHire,
  next: PlannedHire,
  teacher: Size,
) {
  require hires.has(next)
    and could_move(roster, from, next)
    and not is_behind(roster, from, teacher)
  claim every end in hires {
    if could_end_at(roster, hires, next, end, teacher) {
      could_end_at(roster, hires, from, end, teacher)
    }
  }

  prove every end in hires {
    every moves: Moves {
      if moves_end_at(roster, hires, next, end, teacher, moves.count) {
        could_end_at(roster, hires, from, end, teacher)
      }
    }
  } by {
    some_moves(roster, hires, from, end, teacher, Moves { count: max(moves.count, 0) + 1 })
  }
}

// If any moves from a hire end behind the teacher, so does that hire's way.
proof fn way_gets_as_far(
  roster: Roster,
  hires: [PlannedHire],
  ways: [Way],
  teacher: Size,
  from: Size,
  end: PlannedHire,
  count: Int,
) {
  require are_ways(roster, hires, ways) and teacher < roster.teachers.size and from < hires.size
  require moves_end_at(roster, hires, hires[from], end, teacher, count)
  decreases count
  claim is_ahead_of(roster, teacher, ways[from].furthest)

  if not is_behind(roster, hires[from], teacher)
      and hires.find_where(next => {
        could_move(roster, hires[from], next)
          and moves_end_at(roster, hires, next, end, teacher, count - 1)
      }) is some(to) {
    way_gets_as_far(roster, hires, ways, teacher, to, end, count - 1)
  }
}

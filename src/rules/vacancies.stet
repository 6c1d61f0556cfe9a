// Shares out vacancies so that as many teachers as possible get one. Say Ann can teach math or art,
// and Bo only math. If Ann has been given the math vacancy, moving her to the art one saves Bo from
// displacing someone.
import ./names { Code, Name }
import ./roster { Roster }
import ./staffing { Staffing }

pub data Shift { teacher: Size, to: Size }

// The fewest moves among the open positions that free one which suits `teacher`, in the order to
// make them. It's empty if one is free already, or none can be freed. A vacancy that a teacher on
// recall has declined doesn't suit them. If the contract keeps teachers at their own school, more
// moves are better than sending someone away from theirs.
pub fn shifts_to_make_room(
  roster: Roster,
  is_open: [Bool],
  now: Staffing,
  teacher: Size,
) -> List<Shift> {
  fewest = search(roster, is_open, now, teacher, may_send_away: true)
  sends_away = fewest.any(shift => {
    school_kept(roster, now, shift.teacher) is not none
      and not roster.is_preferred(shift.teacher, shift.to)
  })

  if not sends_away { return fewest }
  gentler = search(roster, is_open, now, teacher, may_send_away: false)
  if gentler.is_empty() { fewest } else { gentler }
}

// The teacher's own school, if the contract prefers it and they have a position there.
fn school_kept(roster: Roster, now: Staffing, teacher: Size) -> Name? {
  position = try now.position_of[teacher]
  if roster.is_preferred(teacher, position) { roster.positions[position].school } else { none }
}

fn search(
  roster: Roster,
  is_open: [Bool],
  now: Staffing,
  teacher: Size,
  may_send_away: Bool,
) -> List<Shift> {
  var unreached = List<Size>()
  for position in 0..is_open.size {
    if is_open[position] { unreached.push(position) }
  }

  // Many teachers may have to stay at their schools, so they don't each look through the district.
  var open_at = Map<Name, List<Size>>()
  if not may_send_away {
    open_at = unreached.group_by(at => roster.positions[at].school)
  }

  var wanted_by = Map<Size, Size>(), movers = Deque<Size>()
  var tried_at = Map<Name?, Set<List<Code>>>()  // None stands for every school.
  movers.push_back(teacher)
  while movers.pop_front() is some(mover) {
    only_school = if may_send_away { none } else { school_kept(roster, now, mover) }

    // A second teacher with the same credentials can't reach anything new at the same schools,
    // unless the first had declined it.
    credentials = roster.teachers[mover].credentials
    edit tried = tried_at.get_or_insert(only_school, Set())
    if tried.has(credentials) { continue }
    has_declined_any = roster.recall_rights[mover] is some(right) and not right.declined.is_empty()
    if not has_declined_any { tried.add(credentials) }

    choices = match only_school {
      some(school) => (open_at.get(school) else panic("the mover holds an open position there"))[..]
      none => unreached[..]
    }

    var reached = List<Size>()
    for position in choices {
      if not roster.is_qualified(mover, position) or wanted_by.has(position) { continue }
      if has_declined_any and roster.has_declined(mover, position) { continue }
      reached.push(position)
      if now.holder_of[position] is none and not roster.own_school_first { break }
    }

    if reached.is_empty() { continue }
    if roster.own_school_first { reached.sort_by(at => not roster.is_preferred(mover, at)) }
    for position in reached {
      wanted_by[position] = mover
      holder = now.holder_of[position] else return trace_back(now, wanted_by, position)
      movers.push_back(holder)
    }

    unreached.retain(position => not wanted_by.has(position))
  }

  []
}

// Each shift frees the position that the next one fills. They end at the teacher who has none.
fn trace_back(now: Staffing, wanted_by: Map<Size, Size>, vacancy: Size) -> List<Shift> {
  var shifts = List<Shift>(), free = vacancy
  loop {
    teacher = wanted_by.get(free) else panic("the search reached each position on the way")
    left = now.position_of[teacher] else return shifts
    shifts.push(Shift { teacher, to: free })
    free = left
  }
}

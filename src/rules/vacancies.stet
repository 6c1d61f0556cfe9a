// Shares out vacancies so that as many teachers as possible get one. Say Ann can teach math or art,
// and Bo only math. If Ann has been given the math vacancy, moving her to the art one saves Bo from
// displacing someone.
import ./names { Code }
import ./roster { Roster }
import ./staffing { Staffing }

pub data Shift { teacher: Size, to: Size }

// The fewest moves among the open positions that free one which suits `teacher`, in the order to
// make them. It's empty if one is free already, or none can be freed. A vacancy that a teacher on
// recall has declined doesn't suit them.
pub fn shifts_to_make_room(
  roster: Roster,
  is_open: [Bool],
  now: Staffing,
  teacher: Size,
) -> List<Shift> {
  var unreached = List<Size>()
  for position in 0..is_open.size {
    if is_open[position] { unreached.push(position) }
  }

  var wanted_by = Map<Size, Size>(), movers = Deque<Size>(), tried = Set<List<Code>>()
  movers.push_back(teacher)
  while movers.pop_front() is some(mover) {
    // A second teacher with the same credentials can't reach anything new, unless the first had
    // declined it.
    credentials = roster.teachers[mover].credentials
    if tried.has(credentials) { continue }
    has_declined_any = roster.recall_rights[mover] is some(right) and not right.declined.is_empty()
    if not has_declined_any { tried.add(credentials) }

    reached_before = wanted_by.size
    for position in unreached {
      if not roster.is_qualified(mover, position) { continue }
      if has_declined_any and roster.has_declined(mover, position) { continue }
      wanted_by[position] = mover
      holder = now.holder_of[position] else return trace_back(now, wanted_by, position)
      movers.push_back(holder)
    }

    if wanted_by.size > reached_before { unreached.retain(position => not wanted_by.has(position)) }
  }

  []
}

// Each shift frees the position that the next one fills. They end at the teacher who has none.
fn trace_back(now: Staffing, wanted_by: Map<Size, Size>, vacancy: Size) -> List<Shift> {
  var shifts = List<Shift>(), free = vacancy
  loop {
    teacher = wanted_by.get(free) else panic("the search reached each position on the way")
    left = now.position_of[teacher] else return shifts
    shifts.push(Shift { teacher, to: free })
    free = left
  }
}

import sim
import tasks
import ./sample

test "a roster lists the most senior first, and links each teacher to their position" {
  roster = sample.district(["p0: bo 10", "p1", "p2: ann 20"]).roster
  expect roster.teachers.map(teacher => teacher.code) == ["ann", "bo"]
  expect roster.staffing.position_of == [some(2), some(0)]
  expect roster.staffing.holder_of == [some(1), none, some(0)]
}

test "a vacancy suits a teacher only if it isn't cut, and they hold all that it requires" {
  given = sample.district(["p0: ann 20 math art", "cut p1 math", "p2 math esl", "p3 art math"])
  expect given.roster.suitable_vacancy(given.roster.staffing, given.is_cut, 0) == 3
}

test "a teacher may displace a junior if the contract allows it, and never an equal" {
  lines = ["p0: ann 20", "p1: bo 20", "p2: cy 10"]
  roster = sample.district(lines).roster
  expect roster.may_displace(0, 2) and not roster.may_displace(2, 0)
  expect not roster.may_displace(0, 1) and not roster.may_displace(1, 0)
  expect not sample.district(lines, allows_displacement: false).roster.may_displace(0, 2)
}

// Otherwise one of the two positions would look vacant, and could be given to someone else.
test "records that contradict each other never make a roster" {
  sim.allow_panics(1)
  terms = Contract { allows_displacement: true, tie_breakers: [] }
  ann = records.Teacher { code: "ann", name: "Ann", appointments: [], credentials: [] }
  own = Position { code: "p0", school: "Elm", title: "Teacher", requires: [], holder: "ann" }
  (copies_of_ann, positions_held) = each((1, 2), (2, 1), (0, 1))
  expect tasks.isolated(() => {
    Roster(
      terms,
      List.filled(copies_of_ann, ann),
      List.filled(positions_held, own),
      Date.from_day_number(0),
    ).teachers.size
  }) fails tasks.StopReport { .. }
}

// Shares vacancies again among those who have taken one, to keep teachers at their own schools. Say
// Ann of Pine has the only vacancy at Elm, and Bo of Elm has one at Oak. If they swap, Bo stays at
// his school and Ann is no worse off.
import ./chains { Move, Search }
import ./names { Code, Name }
import ./roster { Roster }
import ./staffing { Staffing }

// In the list's order, each stays at their school if everyone can still have a vacancy, and each
// who has stayed so far still does. Nobody moves, except to bring someone back to their school.
pub fn keep_teachers_at_own(roster: Roster, is_cut: [Bool], placed: Staffing) -> Staffing {
  everyone = List.filled_by(roster.teachers.size, teacher => Size(teacher))
  takers = everyone.filter(teacher => roster.has_taken_vacancy(placed, teacher))
  var sharing = Sharing(roster, is_cut, placed)
  for teacher in takers { sharing.confine(roster, teacher, none) }
  for teacher in takers {
    own = roster.staffing.position_of[teacher] else panic("they've lost a position")
    held = sharing.now.position_of[teacher] else panic("they still have a vacancy")
    sharing.confine(roster, teacher, roster.positions[own].school)
    if not (sharing.may_take(roster, teacher, held) or sharing.bring_back(roster, teacher, held)) {
      sharing.confine(roster, teacher, none)
    }
  }

  sharing.now
}

// There may be a search for each of thousands of teachers, so a search looks only once at vacancies
// that are alike, and at teachers who are. In each field, a school of none is the whole district.
type Sharing {
  now: Staffing,

  // A group has the vacancies at one school that require the same credentials. It's filed under
  // that school, and then under the first of those credentials.
  groups: List<List<Size>> = [],
  groups_at: Map<Name?, Map<Code?, List<Size>>> = Map(),

  // Teachers are of one kind if they're confined to the same school, and have the same credentials.
  confined_to: List<Name?>,
  kind_of: List<Size>,
  kinds: Map<(Name?, List<Code>), Size> = Map(),

  // Each vacancy is in a pool. Those who hold a pool's vacancies can only trade with each other, so
  // a search stays in one. They all begin in pool 0, and each that's split off takes the next
  // number.
  pool_of: List<Size>,
  last_pool: Size = 0,
}

fn Sharing.new(roster: Roster, is_cut: [Bool], placed: Staffing) -> Sharing {
  var alike = Map<(Name?, List<Code>), List<Size>>()
  for at, position in roster.positions {
    if is_cut[at] or roster.staffing.holder_of[at] is not none { continue }
    alike.get_or_insert((position.school, position.requires), []).push(at)
    alike.get_or_insert((none, position.requires), []).push(at)
  }

  var sharing = Sharing {
    now: placed,
    confined_to: List.filled(roster.teachers.size, none),
    kind_of: List.filled(roster.teachers.size, 0),
    pool_of: List.filled(roster.positions.size, 0),
  }

  for (school, requires), group in alike {
    edit filed = sharing.groups_at.get_or_insert(school, Map())
    filed.get_or_insert(requires.first(), []).push(sharing.groups.size)
    sharing.groups.push(group)
  }

  sharing
}

// From now on the teacher may take a vacancy only at that school.
fn Sharing.confine(edit self, roster: Roster, teacher: Size, school: Name?) {
  unused = @kinds.size
  @kind_of[teacher] = @kinds.get_or_insert((school, roster.teachers[teacher].credentials), unused)
  @confined_to[teacher] = school
}

fn Sharing.may_take(self, roster: Roster, teacher: Size, vacancy: Size) -> Bool {
  not (@confined_to[teacher] is some(school) and school != roster.positions[vacancy].school)
    and roster.is_qualified(teacher, vacancy)
}

// The groups whose vacancies the teacher may take.
fn Sharing.groups_for(self, roster: Roster, teacher: Size) -> List<Size> {
  filed = @groups_at.get(@confined_to[teacher]) else return []
  var found = copy filed.get(none) else []
  for credential in roster.teachers[teacher].credentials {
    for group in filed.get(credential) else continue {
      if roster.is_qualified(teacher, @groups[group][0]) { found.push(group) }
    }
  }

  found
}

// Gives the teacher a vacancy at their school, in place of the one that they hold. Returns false if
// their colleagues can't make way.
fn Sharing.bring_back(edit self, roster: Roster, teacher: Size, held: Size) -> Bool {
  match @find_chain(roster, teacher, held) {
    :found(chain) => {
      for move in chain { @now.assign(move.teacher, move.to) }
      true
    }
    :dead_end(searched) => {
      @split_pool(@pool_of[held], searched)
      false
    }
  }
}

type SearchResult = found(List<Move>) | dead_end(groups: List<Size>)

// A chain's first move is to a free vacancy, or to the one that the teacher is giving up.
fn Sharing.find_chain(self, roster: Roster, teacher: Size, held: Size) -> SearchResult {
  pool = @pool_of[held]
  var search = Search(teacher), searched = List<Size>()
  var is_searched = List.filled(@groups.size, false), is_queued = List.filled(@kinds.size, false)
  var at: Size = 0
  while at < search.size() {
    found_before = search.size()
    for group in @groups_for(roster, search.mover(at)) {
      if is_searched[group] { continue }
      is_searched[group] = true
      searched.push(group)
      for vacancy in @groups[group] {
        if @pool_of[vacancy] != pool { continue }
        holder = @now.holder_of[vacancy] else return :found(search.chain_from(at, vacancy, @now))
        if is_queued[@kind_of[holder]] { continue }
        is_queued[@kind_of[holder]] = true
        search.add(holder, makes_way_for: at)
      }
    }

    for newest in found_before..search.size() {
      if @may_take(roster, search.mover(newest), held) {
        return :found(search.chain_from(newest, held, @now))
      }
    }

    at += 1
  }

  :dead_end(searched)
}

// Those who hold the pool's vacancies in these groups have nowhere else to go, and never will. So
// those vacancies become a pool of their own, which searches from outside it can skip.
fn Sharing.split_pool(edit self, pool: Size, groups: [Size]) {
  @last_pool += 1
  for group in groups {
    for vacancy in @groups[group] {
      if @pool_of[vacancy] == pool { @pool_of[vacancy] = @last_pool }
    }
  }
}

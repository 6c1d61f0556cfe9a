// Finds the hires who could move to a vacancy. The search in hire_moves.stet asks that for each of
// thousands of vacancies, so this has two shortcuts that save looking through every hire each time.
import ./grounds { could_move }
import ./hire_moves { Way }
import ./hiring { PlannedHire }
import ./names { Code }
import ./roster { Roster }

pub type HireIndex {
  everyone: List<Size>,
  holders: Map<Code, List<Size>>,  // By credential.

  // Many vacancies require the same credentials, and one look does for them all. Every hire who has
  // one of these lists of credentials already gets as far as its place in line.
  settled: Map<List<Code>, Size>,
}

pub fn HireIndex.new(roster: Roster, hires: [PlannedHire]) -> HireIndex {
  proved require hiring.fit(roster, hires)
  claim result.lists_all(roster, hires) and result.settled.is_empty()

  everyone = List.filled_by(hires.size, at => Size(at))
  HireIndex { everyone, holders: by_credential(roster, hires), settled: Map() }
}

// The hires who could take the way, and would get further by it. The caller has to give it to them.
pub fn HireIndex.find_movers(
  edit self,
  roster: Roster,
  hires: [PlannedHire],
  ways: [Way],
  way: Way,
) -> List<Size> {
  proved require hiring.fit(roster, hires) and @is_true_of(roster, hires, ways)
  proved require way.next < hires.size
  claim every at in result { at < hires.size }
  claim every at, hire in hires {
    result.has(at)
      == (could_move(roster, hire, hires[way.next]) and ways[at].furthest < way.furthest)
  }

  // Once they have it, the index is true again.
  claim @is_true_of(roster, hires, range_list(0, ways.size)
    .map(at => if result.has(at) { way } else { ways[at] }))

  vacancy = hires[way.next].position
  requires = roster.positions[vacancy].requires
  if @settled.get(requires) is some(place) and place >= way.furthest { return [] }

  var movers = List<Size>(), is_declined = false
  candidates = @candidates(requires)
  for count, at in candidates {
    invariant every one in movers {
      one < hires.size
        and could_move(roster, hires[one], hires[way.next])
        and ways[one].furthest < way.furthest
    }

    invariant every done in candidates[..count] {
      if hires[done].teacher is some(colleague)
          and roster.has_every_credential(colleague, vacancy)
          and (not is_declined or roster.has_recall_claim(colleague, vacancy)) {
        ways[done].furthest >= way.furthest or movers.has(done)
      }
    }

    if ways[at].furthest >= way.furthest { continue }
    colleague = hires[at].teacher else continue
    if not roster.is_qualified(colleague, vacancy) { continue }
    if roster.can_claim_on_recall(colleague, vacancy) {
      movers.push(at)
    } else {
      is_declined = true
    }
  }

  // Someone who has declined this vacancy may still take another that's like it.
  if not is_declined { @settled[requires] = way.furthest }
  movers
}

// Whoever is qualified holds each of the credentials, so the holders of any one include them all.
// The rarest has the fewest others to rule out.
fn HireIndex.candidates(self, requires: [Code]) -> [Size] {
  rarest = requires.min_by(code => @holders.get(code)?.size else 0) else return @everyone
  @holders.get(rarest) else return []
}

// The hires who hold each credential.
fn by_credential(roster: Roster, hires: [PlannedHire]) -> Map<Code, List<Size>> {
  proved require hiring.fit(roster, hires)
  claim are_holders(roster, hires, result, hires.size)

  var holders = Map<Code, List<Size>>()
  for at, hire in hires {
    invariant are_holders(roster, hires, holders, at)

    colleague = hire.teacher else continue
    credentials = roster.teachers[colleague].credentials
    for done, code in credentials {
      invariant are_holders(roster, hires, holders, at)
      invariant every earlier in credentials[..done] {
        holders.get(earlier) is some(listed) and listed.has(at)
      }

      holders.get_or_insert(code, []).push(at)
    }
  }

  holders
}

// Each of the first `count` hires is listed under every credential that they hold.
spec fn are_holders(
  roster: Roster,
  hires: [PlannedHire],
  holders: Map<Code, List<Size>>,
  count: Int,
) -> Bool {
  (every _, listed in holders {
    every at in listed { at < hires.size }
  })
    and every at, hire in hires {
      if at < count and hire.teacher is some(hired) and roster.teachers.get(hired) is some(one) {
        every code in one.credentials { holders.get(code) is some(listed) and listed.has(at) }
      }
    }
}

spec fn HireIndex.lists_all(self, roster: Roster, hires: [PlannedHire]) -> Bool {
  are_holders(roster, hires, @holders, hires.size)
    and @everyone.size == hires.size
    and every at, listed in @everyone { listed == at }
}

// It lists every hire, and those whom it takes as settled do get that far.
pub spec fn HireIndex.is_true_of(self, roster: Roster, hires: [PlannedHire], ways: [Way]) -> Bool {
  @lists_all(roster, hires)
    and ways.size == hires.size
    and every vacancy, position in roster.positions {
      every at, hire in hires {
        if @settled.get(position.requires) is some(place)
            and hire.teacher is some(colleague)
            and roster.has_every_credential(colleague, vacancy) {
          ways[at].furthest >= place
        }
      }
    }
}

// Compares the breaches that are found with a plain model of README.md's grounds, on drawn
// proposals. The model goes by codes and the proposal as it was sent, and doesn't use its plan.
import random
import ./displacement
import ./grievances { Ground }
import ./hiring { Hire }
import ./names { Code }
import ./proposal { Proposal, Reassignment }
import ./recall
import ./review
import ./roster { Position }
import ./sample { Sample }
import ./seniority { Ranked }

data Model {
  teachers: List<Ranked>,
  positions: List<Position>,
  allows_displacement: Bool,
  proposed: Proposal,
  by_contract: Map<Code, Code>,  // Each position's teacher.
}

fn Model.new(given: Sample, proposed: Proposal, lawful: Staffing) -> Model {
  Roster { teachers, positions, allows_displacement, .. } = given.roster
  var by_contract = Map<Code, Code>()
  for at, holder in lawful.holder_of {
    if holder is some(teacher) { by_contract[positions[at].code] = teachers[teacher].code }
  }

  Model { teachers, positions, allows_displacement, proposed, by_contract }
}

fn suits(position: Position, teacher: Ranked) -> Bool {
  Set.of(teacher.credentials).has_all(Set.of(position.requires))
}

fn Model.named(self, code: Code?) -> Ranked? { @teachers.first_where(one => one.code == code) }

fn Model.contract_keeps(self, code: Code) -> Bool { @by_contract.values().has(code) }

fn Model.is_on_the_job(self, code: Code) -> Bool { @positions.any(one => one.holder == code) }

// Who works in the position if the proposal is carried out.
fn Model.worker(self, position: Position) -> Ranked? {
  if @proposed.cuts.has(position.code) { return none }
  if @proposed.reassignments is some(moves) {
    if moves.first_where(move => move.position == position.code) is some(move) {
      return @named(move.teacher)
    }

    if moves.any(move => move.teacher == position.holder) { return none }
  } else if @by_contract.get(position.code) is some(newcomer) and position.holder is some(holder) {
    if newcomer != holder and @contract_keeps(holder) and not @proposed.layoffs.has(newcomer) {
      return none
    }
  }

  if @proposed.layoffs.has(try position.holder) { none } else { @named(position.holder) }
}

fn Model.work_of(self, teacher: Ranked) -> Position? {
  @positions.first_where(position => @worker(position) == teacher)
}

fn Model.has_unused_vacancy(self, teacher: Ranked) -> Bool {
  @positions.any(position => {
    not @proposed.cuts.has(position.code) and @worker(position) is none and suits(position, teacher)
  })
}

fn Model.could_have_had_vacancy(self, teacher: Ranked) -> Bool {
  @has_unused_vacancy(teacher) or @positions.any(position => {
    goes_to_junior = @worker(position) is some(given) and given.rank > teacher.rank
    position.holder is none
      and suits(position, teacher)
      and (goes_to_junior or @by_contract.get(position.code) == teacher.code)
  })
}

fn Model.could_have_stayed(self, mover: Ranked) -> Bool {
  @positions.any(position => {
    position.holder == mover.code
      and not @proposed.cuts.has(position.code)
      and @worker(position) is none
  })
}

fn Model.could_replace(self, teacher: Ranked, junior: Ranked) -> Bool {
  if junior.rank <= teacher.rank or @proposed.layoffs.has(junior.code) { return false }
  if @work_of(junior) is some(position) {
    return suits(position, teacher) and (@allows_displacement or position.holder != junior.code)
  }

  held = @positions.first_where(position => position.holder == junior.code) else return false
  not @contract_keeps(junior.code)
    and (suits(held, teacher) or Set.of(teacher.credentials).has_all(Set.of(junior.credentials)))
}

fn Model.has_ground(self, teacher: Ranked, ground: Ground) -> Bool {
  own = @positions.first_where(position => position.holder == teacher.code) else return false
  is_laid_off = @proposed.layoffs.has(teacher.code)
  is_complete = @proposed.reassignments is not none
  newcomer = if @worker(own) == teacher { none } else { @worker(own) }
  match ground {
    :contract_keeps_teacher => is_laid_off and @contract_keeps(teacher.code)
    :junior_kept => is_laid_off and @teachers.any(junior => @could_replace(teacher, junior))
    :vacancy_not_offered => is_complete and is_laid_off and @has_unused_vacancy(teacher)
    :displaced_without_right => newcomer is some(one)
      and (one.rank >= teacher.rank or not @allows_displacement or @could_have_stayed(one))
    :displaced_despite_vacancy => newcomer is some(one) and @could_have_had_vacancy(one)
    :missing_credential =>
      @work_of(teacher) is some(given) and given != own and not suits(given, teacher)
    :left_without_position => is_complete and not is_laid_off and @work_of(teacher) is none
    :tie_unresolved => is_laid_off and @teachers.any(other => {
      other.rank == teacher.rank
        and @is_on_the_job(other.code)
        and not @proposed.layoffs.has(other.code)
    })
    :recall_passed_over => false
  }
}

// Each teacher is laid off, moved anywhere or not mentioned, with no regard for the contract.
fn drawn_proposal(given: Sample, edit rng: random.Rng) -> Proposal {
  var proposed = given.propose("", none), moves = List<Reassignment>()
  var free = given.roster.positions.map(one => one.code).filter(code => not proposed.cuts.has(code))
  rng.shuffle(edit free)
  for position in given.roster.positions {
    teacher = position.holder else continue
    match rng.below(4) {
      0 => proposed.layoffs.push(teacher)
      1 | 2 => if free.pop() is some(code) { moves.push(Reassignment { teacher, position: code }) }
      else => {}
    }
  }

  if rng.below(3) > 0 { proposed.reassignments = moves }
  proposed
}

test "the grievances against a drawn proposal are the ones that its grounds call for" (seed: u64) {
  // These proposals hire nobody. The next test has hires.
  var rng = random.new(seed), seen = Set.of([Ground.recall_passed_over])
  while seen.size < Ground.all.size {
    given = sample.busy(edit rng)
    proposed = drawn_proposal(given, edit rng)
    lawful = displacement.follow_cuts(given.roster, given.is_cut)
    model = Model(given, proposed, lawful)

    var expected = List<Text>()
    for teacher in model.teachers {
      for ground in Ground.all {
        if not model.has_ground(teacher, ground) { continue }
        expected.push("{teacher.code} {ground.name}")
        seen.add(ground)
      }
    }

    found = grievances.find(given.roster, lawful, proposed.plan(given.roster))
    expect found.map(one => "{one.teacher} {one.ground.name}").sorted() == expected.sorted()
  }
}

// Some of the vacancies that the proposal doesn't name go to outsiders, or to anyone who has no
// position.
fn drawn_hires(given: Sample, proposed: Proposal, edit rng: random.Rng) -> List<Hire> {
  Roster { teachers, positions, .. } = given.roster
  named = proposed.cuts + (proposed.reassignments else []).map(move => move.position)
  var idle = teachers.map(one => one.code).filter(code => positions.all(one => one.holder != code))
  rng.shuffle(edit idle)
  var hires = List<Hire>()
  for position in positions {
    if position.holder is not none or named.has(position.code) or rng.below(4) == 0 { continue }
    teacher = if rng.below(5) == 0 { none } else { idle.pop() }
    hires.push(Hire { position: position.code, teacher: some(teacher) })
  }

  rng.shuffle(edit hires)
  hires
}

// The rank by which a hire has a claim. Anyone with a recall right is ahead of those who have none.
fn rank_on_recall(given: Sample, hire: Hire) -> Int {
  on_recall = recall.list(given.roster).map(entry => entry.teacher.value)
  on_recall.first_where(one => one.code == hire.insider())?.rank else Int.max_value()
}

// The positions of the hires whom the teacher is ahead of, and could replace by taking `vacancy`.
// It follows no moves, and tries every way of fitting the other hires into the rest.
fn could_give_way(given: Sample, hires: [Hire], teacher: Ranked, vacancy: Code) -> List<Code> {
  filled = hires.map(hire => hire.position)
  hires
    .filter(dropped => rank_on_recall(given, dropped) > teacher.rank)
    .map(dropped => dropped.position)
    .filter(freed => {
      choices = hires.filter(hire => hire.position != freed).map(hire => {
        claims = hire.insider().map(code => given.recall_claims(code)) else []
        filled.filter(code => code == hire.position or claims.has(code))
      })

      sample.can_all_fit(choices, [vacancy])
    })
}

// The ground, colleague and position of the one grievance that the hires give the teacher.
fn owed_for_hires(given: Sample, hires: [Hire], teacher: Ranked) -> (Ground, Code?, Code?)? {
  if hires.first_where(hire => hire.insider() == teacher.code) is some(own) {
    is_qualified =
      given.roster.positions.any(one => one.code == own.position and suits(one, teacher))
    return if is_qualified { none } else { (:missing_credential, none, own.position) }
  }

  claims = given.recall_claims(teacher.code)
  wanted = hires.filter(hire => claims.has(hire.position)).sorted_by(hire => hire.position[..])
  passed_over = wanted.first_where(hire => rank_on_recall(given, hire) > teacher.rank)
    else wanted.first_where(hire => {
      not could_give_way(given, hires, teacher, hire.position).is_empty()
    })

  if passed_over is some(hire) { return (:recall_passed_over, hire.insider(), hire.position) }
  tied = try wanted.first_where(hire => rank_on_recall(given, hire) == teacher.rank)
  (:tie_unresolved, tied.insider(), tied.position)
}

test "drawn hires add the grievances that they call for, and change nothing else" (seed: u64) {
  var rng = random.new(seed), seen = Set<Ground>()
  while seen.size < 3 {
    given = sample.after_layoffs(edit rng)
    proposed = drawn_proposal(given, edit rng)
    hires = drawn_hires(given, proposed, edit rng)
    before = review.of(given.roster, proposed)
    after = review.of(given.roster, Proposal { ..proposed, hires })
    expect after.compared == before.compared
    expect after.found.filter(one => before.found.has(one)) == before.found

    var expected = List<(Code, (Ground, Code?, Code?))>()
    for teacher in given.roster.teachers {
      owed = owed_for_hires(given, hires, teacher) else continue
      seen.add(owed.0)
      expected.push((teacher.code, owed))
    }

    added = after.found.filter(one => not before.found.has(one))
    expect added.map(one => (one.teacher, (one.ground, one.colleague, one.position))) == expected
  }
}

test "a teacher is passed over just if the hires could be shared so that they replace a junior" (
  seed: u64,
) {
  var rng = random.new(seed), needed_moves = 0
  while needed_moves < 3 {
    given = sample.after_mass_layoff(edit rng)
    hires = drawn_hires(given, given.propose("", none), edit rng)
    found = review.of(given.roster, Proposal { ..given.propose("", none), hires }).found
    for teacher in given.roster.teachers {
      own = found.filter(one => one.teacher == teacher.code)
      owed = owed_for_hires(given, hires, teacher)
      expect own.size <= 1
      expect own.first().map(one => (one.ground, one.colleague, one.position)) == owed

      (:recall_passed_over, _, some(vacancy)) = owed else continue
      ends = could_give_way(given, hires, teacher, vacancy)
      expect ends.any(code => own[0].explanation.contains("position {code} "))
      if not ends.has(vacancy) { needed_moves += 1 }
    }
  }
}

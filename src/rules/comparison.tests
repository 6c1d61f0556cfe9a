import ./displacement
import ./sample

fn compared(lines: [Str], layoffs: Str, moves: Str?) -> Comparison {
  given = sample.district(lines)
  lawful = displacement.follow_cuts(given.roster, given.is_cut)
  compare(given.roster, lawful, given.propose(layoffs, moves).plan(given.roster))
}

// Under the contract, Ann displaces Bo, who is laid off.
fn outcomes(layoffs: Str, moves: Str?) -> List<Outcome> {
  compared(
    ["cut p0: ann 90 math", "p1 math: bo 50", "p2 art: cy 30 esl", "p3 esl"],
    layoffs,
    moves,
  ).outcomes
}

fn disagreements(layoffs: Str, moves: Str?) -> List<Code> {
  outcomes(layoffs, moves).filter(one => not one.agrees).map(one => one.teacher.code)
}

test "a bare layoff list is compared on who goes" {
  [ann, bo] = outcomes("bo", none) else panic("two teachers are affected")
  expect ann.by_contract == :displaces(Displacement { position: "p1", colleague: "bo" })
  expect ann.by_district == :kept and ann.agrees and ann.position == "p0"
  expect bo.by_contract == :laid_off and bo.by_district == :laid_off and bo.agrees
  expect disagreements("ann", none) == ["ann", "bo"]
  expect disagreements("bo cy", none) == ["cy"]
}

test "reassignments are compared position by position" {
  expect disagreements("bo", "ann p1").is_empty()
  expect disagreements("bo", "ann p3") == ["ann"]
  expect disagreements("bo", "ann p1, cy p3") == ["cy"]
  expect disagreements("bo", "ann p2") == ["ann", "cy"]
}

test "a tie is reported if it touches a teacher who is affected" {
  lines = ["cut p0: ann 50", "p1: bo 50", "p2: cy 90", "p3: di 90"]
  expect compared(lines, "ann", none).unresolved_ties == [sample.codes("ann bo")]
}

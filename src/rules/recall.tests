import random
import ./sample

fn offered(lines: [Str]) -> Text {
  list(sample.district(lines).roster)
    .map(entry => "{entry.teacher.value.code} {entry.offer else "-"}")
    .join(", ")
}

test "only a laid-off teacher is on the recall list, and they displace nobody" {
  expect offered([]) == ""
  expect offered([": ann 90 laid-off", ": bo 50", "p0: cy 10"]) == "ann -"
}

test "each teacher is offered the first vacancy that's left, in the list's order" {
  expect offered([": bo 50 laid-off", ": cy 50 laid-off", "p0: ann 90 laid-off", "p1"])
    == "ann p0, bo p1, cy -"
}

test "a senior makes room for a colleague who has the same credentials, but has declined more" {
  expect offered([": ann 90 laid-off", ": bo 50 laid-off p1", "p0", "p1"]) == "ann p1, bo p0"
}

test "nobody is moved to a vacancy that they declined" {
  expect offered([": ann 90 laid-off p1", ": bo 50 laid-off p1", "p0", "p1"]) == "ann p0, bo -"
}

test "a teacher gets an offer whenever any sharing with their seniors would allow it" (seed: u64) {
  var rng = random.new(seed)
  for _ in 0..10 {
    given = sample.after_layoffs(edit rng)
    var seated = List<List<Code>>(), taken = Set<Code>()
    for entry in list(given.roster) {
      choices = given.recall_claims(entry.teacher.value.code)
      expect (entry.offer is not none) == sample.can_all_fit(seated + [choices], [])
      offer = entry.offer else continue
      expect choices.has(offer) and not taken.has(offer)
      taken.add(offer)
      seated.push(choices)
    }
  }
}

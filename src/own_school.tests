// What a review does under a contract that keeps teachers at their own school.
import keys
import server/scenarios { Reply }
import ./scene {
  add_east, add_teacher, admin, by_contract, grounds_in_east, outcomes, propose_in_east,
  put_position, saved_review, with_server,
}

with scenarios
with Keys, KeyChecks = scene.secrets()

fn add_position(code: Str, school: Str, holder: Str?, requires: Str = "math") {
  expect put_position("east", code, [requires], holder, school).status() == 204
}

fn with_a_at_elm(steps: fn()) {
  with_server(() => {
    add_east(own_school_first: true)
    add_teacher("east", "A", since: "2010-09-01")
    add_position("P1", "Elm", "A")
    steps()
  })
}

fn add_juniors_at_elm_and_oak() {
  for (code, since, position, school) in [
    ("B", "2015-09-01", "P2", "Elm"),
    ("C", "2020-09-01", "P3", "Elm"),
    ("D", "2022-09-01", "P4", "Oak"),
  ] {
    add_teacher("east", code, since)
    add_position(position, school, code)
  }
}

fn cut_p1(layoffs: [Str] = []) -> Reply { propose_in_east(["P1"], layoffs) }

test "a teacher takes the first vacancy at their own school, if the contract says so" {
  with_a_at_elm(() => {
    for (code, school) in [("V3", "Elm"), ("V2", "Elm"), ("V1", "Oak")] {
      add_position(code, school, none)
    }

    expect by_contract("east", cut_p1()) == ["A takes V2"]
    left_out = `{"name":"East","contract":{"allows_displacement":true,"tie_breakers":[]}}`
    expect admin().put("/districts/east", left_out).status() == 204
    expect by_contract("east", cut_p1()) == ["A takes V1"]
    add_east(own_school_first: false)
    expect by_contract("east", cut_p1()) == ["A takes V1"]
  })
}

test "a school's name has to match exactly" {
  with_a_at_elm(() => {
    add_position("V1", "Oak", none)
    add_position("V2", "elm", none)
    add_position("V3", "Elm ", none)
    expect by_contract("east", cut_p1()) == ["A takes V1"]
  })
}

test "a teacher displaces the least senior junior at their own school, if the contract says so" {
  with_a_at_elm(() => {
    add_juniors_at_elm_and_oak()
    expect by_contract("east", cut_p1())
      == ["A displaces C from P3", "C displaces D from P4", "D laid_off"]
    add_east(own_school_first: false)
    expect by_contract("east", cut_p1()) == ["A displaces D from P4", "D laid_off"]
  })
}

test "of tied juniors at a teacher's own school, the first by employee number stays" {
  with_a_at_elm(() => {
    add_juniors_at_elm_and_oak()
    add_teacher("east", "E", since: "2020-09-01")
    add_position("P0", "Elm", "E")
    expect by_contract("east", cut_p1())
      == ["A displaces E from P0", "E displaces D from P4", "D laid_off"]
  })
}

test "sending a teacher to another school is a disagreement, and no grievance" {
  with_a_at_elm(() => {
    add_juniors_at_elm_and_oak()
    review = admin().post(
      "/districts/east/reviews",
      `{"effective_on":"2027-09-01","cuts":["P1"],"layoffs":["D"],`
        + `"reassignments":[{"teacher":"A","position":"P4"}]}`,
    )
    expect outcomes("east", review).map(one => "{one.teacher.code} {one.agrees}")
      == ["A false", "C false", "D true"]
    expect grounds_in_east(review).is_empty()
  })
}

test "a displaced teacher looks first at their own school too" {
  with_a_at_elm(() => {
    add_teacher("east", "B", since: "2015-09-01", holds: ["math", "art"])
    add_teacher("east", "C", since: "2020-09-01", holds: ["art"])
    add_teacher("east", "D", since: "2022-09-01", holds: ["art"])
    add_position("P2", "Oak", "B")
    add_position("P3", "Oak", "C", requires: "art")
    add_position("P4", "Pine", "D", requires: "art")
    expect by_contract("east", cut_p1())
      == ["A displaces B from P2", "B displaces C from P3", "C displaces D from P4", "D laid_off"]
    add_east(own_school_first: false)
    expect by_contract("east", cut_p1())
      == ["A displaces B from P2", "B displaces D from P4", "D laid_off"]
  })
}

test "staying at a school can change whom the contract lays off, and so who has a grievance" {
  with_a_at_elm(() => {
    add_teacher("east", "A", since: "2010-09-01", holds: ["math", "art"])
    add_teacher("east", "C", since: "2020-09-01")
    add_teacher("east", "D", since: "2022-09-01", holds: ["art"])
    add_position("P3", "Elm", "C")
    add_position("P4", "Oak", "D", requires: "art")
    expect by_contract("east", cut_p1()) == ["A displaces C from P3", "C laid_off"]
    expect grounds_in_east(cut_p1(layoffs: ["C"])).is_empty()
    expect grounds_in_east(cut_p1(layoffs: ["D"])) == ["D contract_keeps_teacher - P4"]
  })
}

test "a teacher leaves a vacancy to a junior of its school, if another serves them as well" {
  with_a_at_elm(() => {
    add_teacher("east", "B", since: "2015-09-01")
    add_position("P1", "Pine", "A")
    add_position("P2", "Elm", "B")
    add_position("V1", "Elm", none)
    add_position("V2", "Oak", none)
    expect by_contract("east", propose_in_east(["P1", "P2"], [])) == ["A takes V2", "B takes V1"]
    add_east(own_school_first: false)
    expect by_contract("east", propose_in_east(["P1", "P2"], [])) == ["A takes V1", "B takes V2"]
  })
}

test "two teachers aren't sent to each other's schools" {
  with_a_at_elm(() => {
    add_teacher("east", "A", since: "2010-09-01", holds: ["math", "art"])
    add_teacher("east", "B", since: "2015-09-01")
    add_teacher("east", "C", since: "2020-09-01")
    add_position("P1", "Pine", "A")
    add_position("P2", "Elm", "B")
    add_position("P3", "Oak", "C")
    add_position("V1", "Elm", none)
    add_position("V2", "Oak", none)
    add_position("V3", "Oak", none, requires: "art")
    review = admin().post(
      "/districts/east/reviews",
      `{"effective_on":"2027-09-01","cuts":["P1","P2","P3"],"layoffs":[],"reassignments":[`
        + `{"teacher":"A","position":"V3"},{"teacher":"B","position":"V1"},`
        + `{"teacher":"C","position":"V2"}]}`,
    )
    expect by_contract("east", review) == ["A takes V3", "B takes V1", "C takes V2"]
    expect outcomes("east", review).all(one => one.agrees) and grounds_in_east(review).is_empty()
  })
}

test "a senior stays at their school, even if that sends two juniors from theirs" {
  with_a_at_elm(() => {
    expect admin().put("/credentials/music", `{"name":"Music"}`).status() == 204
    add_teacher("east", "A", since: "2010-09-01", holds: ["math", "art"])
    add_teacher("east", "B", since: "2015-09-01", holds: ["math", "music"])
    add_teacher("east", "C", since: "2020-09-01", holds: ["art", "music"])
    add_position("P2", "Elm", "B")
    add_position("P3", "Oak", "C", requires: "music")
    add_position("V1", "Elm", none)
    add_position("V2", "Oak", none, requires: "music")
    add_position("V3", "Pine", none, requires: "art")
    review = propose_in_east(["P1", "P2", "P3"], [])
    expect by_contract("east", review) == ["A takes V1", "B takes V2", "C takes V3"]
    expect grounds_in_east(review).is_empty()
  })
}

test "a saved review reads the same after own_school_first is turned on" {
  with_a_at_elm(() => {
    add_juniors_at_elm_and_oak()
    add_east(own_school_first: false)
    review = cut_p1()
    before = saved_review("east", review).body
    add_east(own_school_first: true)
    expect saved_review("east", review).body == before
  })
}

test "the recall list ignores schools" {
  with_a_at_elm(() => {
    add_teacher("east", "A", since: "2010-09-01", layoffs: scene.on_layoff)
    add_position("P0", "Oak", none)
    for own_school_first in [true, false] {
      add_east(recall_months: 24, own_school_first: own_school_first)
      expect admin().get("/districts/east/recall?as_of=2027-09-01").text_at("teachers.0.offer")
        == "P0"
    }
  })
}

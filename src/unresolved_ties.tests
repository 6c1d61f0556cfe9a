// What a representative is told when a tie decides who is laid off.
import keys
import server/scenarios
import ./scene {
  add_east, add_teacher, admin, grievances_in_east, grounds_in_east, propose_in_east, with_server,
}

with scenarios
with Keys, KeyChecks = scene.secrets()

test "a tie is a grievance until the missing lottery number is entered" {
  with_server(() => {
    add_east(has_lottery: true)
    add_teacher("east", "A", position: "P1", lottery_number: 1)
    add_teacher("east", "B", position: "P2", lottery_number: 2)
    add_teacher("east", "C", position: "P3")
    review = propose_in_east(["P1"], ["A"])
    expect grounds_in_east(review) == ["A tie_unresolved B P2"]
    expect grievances_in_east(review)[0].explanation
      == "A of east (rank 1, 2,557 days) is laid off, while B of east (rank 1, 2,557 days) is kept. "
        + "The tie has to be settled. The lottery number of C of east (employee C) is missing."

    add_teacher("east", "C", position: "P3", lottery_number: 3)
    expect grounds_in_east(propose_in_east(["P1"], ["A"]))
      == ["A contract_keeps_teacher - P3", "A junior_kept C P3"]
  })
}

test "a tie is a grievance whichever teacher is laid off, unless both are" {
  with_server(() => {
    add_east()
    add_teacher("east", "A", since: "2000-09-01", position: "P1")
    add_teacher("east", "B", position: "P2")
    add_teacher("east", "C", position: "P3")
    expect grounds_in_east(propose_in_east(["P1"], ["C"])) == ["C tie_unresolved B P2"]
    expect grounds_in_east(propose_in_east(["P1"], ["B"]))
      == ["B contract_keeps_teacher - P2", "B tie_unresolved C P3"]
    expect grounds_in_east(propose_in_east(["P2", "P3"], ["B", "C"])).is_empty()
  })
}

// Nobody has served yet, or has a lottery number. 9 and 10 have no appointment and no position.
test "a tie's explanation names the first teacher who lacks what the first tie breaker needs" {
  with_server(() => {
    add_east()
    terms = `{"name":"East","contract":{"allows_displacement":true,`
      + `"tie_breakers":["more_credentials","earlier_hire","lower_lottery_number"]}}`
    expect admin().put("/districts/east", terms).status() == 204
    add_teacher("east", "0", since: "2028-09-01", position: "P1")
    add_teacher("east", "1", since: "2028-09-01", position: "P2")
    for code in ["9", "10"] {
      unhired = `{"name":"Newcomer","appointments":[],"credentials":[{"code":"math"}]}`
      expect admin().put("/districts/east/teachers/{code}", unhired).status() == 204
    }

    [only] = grievances_in_east(propose_in_east(["P1"], ["0"])) else panic("there's one grievance")
    expect only.explanation.ends_with(
      "settled. The hire date of Newcomer (employee 10) is missing."
    )
  })
}

test "a colleague who has left isn't kept, though their missing number still leaves a tie" {
  with_server(() => {
    add_east(has_lottery: true)
    add_teacher("east", "A", position: "P1", leaves_on: "2027-09-01")
    add_teacher("east", "B", position: "P2", lottery_number: 1)
    add_teacher("east", "C", position: "P3", lottery_number: 2)
    expect grounds_in_east(propose_in_east(["P1", "P2", "P3"], ["B", "C"])).is_empty()

    review = propose_in_east(["P1", "P2"], ["B"])
    expect grounds_in_east(review) == ["B tie_unresolved C P3"]
    expect grievances_in_east(review)[0].explanation.ends_with("(employee A) is missing.")
  })
}

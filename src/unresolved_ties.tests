// What a representative is told when a tie decides who is laid off.
import keys
import server/scenarios
import ./scene { add_east, add_to_east, grounds_in_east, propose_in_east, with_server }

with scenarios
with Keys, KeyChecks = scene.secrets()

test "a tie is a grievance until the missing lottery number is entered" {
  with_server(() => {
    add_east(has_lottery: true)
    add_to_east("A", "P1", lottery_number: 1)
    add_to_east("B", "P2", lottery_number: 2)
    add_to_east("C", "P3")
    review = propose_in_east(["P1"], ["A"])
    expect grounds_in_east(review) == ["A tie_unresolved B P2"]

    add_to_east("C", "P3", lottery_number: 3)
    expect grounds_in_east(propose_in_east(["P1"], ["A"]))
      == ["A contract_keeps_teacher - P3", "A junior_kept C P3"]
  })
}

test "a tie is a grievance whichever teacher is laid off, unless both are" {
  with_server(() => {
    add_east()
    add_to_east("A", "P1", since: 2000)
    add_to_east("B", "P2")
    add_to_east("C", "P3")
    expect grounds_in_east(propose_in_east(["P1"], ["C"])) == ["C tie_unresolved B P2"]
    expect grounds_in_east(propose_in_east(["P1"], ["B"]))
      == ["B contract_keeps_teacher - P2", "B tie_unresolved C P3"]
    expect grounds_in_east(propose_in_east(["P2", "P3"], ["B", "C"])).is_empty()
  })
}

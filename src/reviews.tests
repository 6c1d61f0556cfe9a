import keys
import tasks
import server/scenarios { kill, start }
import ./scene {
  add_district, add_east, add_staffed_district, add_teacher, admin, by_contract, grounds_in_east,
  propose_in_east, put_position, saved_review, with_server, wrongful_layoff,
}

with scenarios
with Keys, KeyChecks = scene.secrets()

const path: Str = "/districts/north/reviews"

const chain: List<Text> = [
  "ann displaces bo from math-2",
  "bo displaces cy from art-1",
  "cy laid_off",
]

const no_chain: List<Text> = ["ann takes esl-1"]

test "a review follows the displacements, and outlasts a restart and changes to the records" {
  with_server(() => {
    add_staffed_district("north")
    review = admin().post(path, wrongful_layoff)
    expect by_contract("north", review) == chain

    expect put_position("north", "esl-1", ["math"], none).status() == 204
    kill()
    start([])
    expect by_contract("north", review) == chain
    expect saved_review("north", review).json_at("proposal") == wrongful_layoff
    expect by_contract("north", admin().post(path, wrongful_layoff)) == no_chain
  })
}

test "a review and its grievances outlast the teacher and the position that they're about" {
  with_server(() => {
    add_east(recall_months: 24)
    add_teacher("east", "A", since: "2010-09-01", position: "P1")
    add_teacher("east", "B", since: "2015-09-01", position: "P2")
    review = propose_in_east(["P1"], ["A"])
    expect grounds_in_east(review) == ["A contract_keeps_teacher - P2", "A junior_kept B P2"]

    inbox = "/districts/east/grievances"
    before = (saved_review("east", review).body, admin().get(inbox).body)
    expect admin().delete("/districts/east/positions/P1").status() == 204
    expect admin().delete("/districts/east/teachers/A").status() == 204
    expect (saved_review("east", review).body, admin().get(inbox).body) == before
  })
}

// The other tests decode these, and so wouldn't notice a change to their JSON.
test "a review shows each fate as an action, with any position and colleague" {
  with_server(() => {
    add_staffed_district("north")
    displaced = saved_review("north", admin().post(path, wrongful_layoff))
    expect displaced.json_at("comparison.outcomes.0.by_contract")
      == `{"action":"displaces","position":"math-2","colleague":"bo"}`
    expect displaced.json_at("comparison.outcomes.2.by_contract") == `{"action":"laid_off"}`

    expect put_position("north", "art-2", ["art"], none).status() == 204
    moved = saved_review("north", admin().post(path, wrongful_layoff.replace("math-1", "art-1")))
    expect moved.json_at("comparison.outcomes.0.by_contract") == `{"action":"stays"}`
    expect moved.json_at("comparison.outcomes.1.by_contract")
      == `{"action":"takes_vacancy","position":"art-2"}`
  })
}

test "a review goes by the district's own contract" {
  with_server(() => {
    add_staffed_district("north")
    add_district("north", allows_displacement: false)
    expect by_contract("north", admin().post(path, wrongful_layoff)) == ["ann laid_off"]
  })
}

test "a proposal that names an unknown teacher is refused, and says which" {
  with_server(() => {
    add_staffed_district("north")
    refusal = admin().post(path, wrongful_layoff.replace("ann", "zed"))
    expect refusal.status() == 422 and refusal.text_at("code") == "unknown_teacher"
    expect refusal.text_at("error") == "zed: isn't one of the district's teachers"
    expect admin().get(path).int_at("items.size") == 0
  })
}

test "a review that's made during an edit sees the records before it or after it" {
  with_server(() => {
    add_staffed_district("north")
    replies = tasks.map_index(2, i => {
      if i == 0 {
        admin().post(path, wrongful_layoff)
      } else {
        put_position("north", "esl-1", ["math"], none)
      }
    })

    outcomes = by_contract("north", replies[0])
    expect replies[1].status() == 204 and (outcomes == chain or outcomes == no_chain)
  })
}

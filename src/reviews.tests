import keys
import tasks
import server/scenarios { kill, start }
import ./scene {
  add_district, add_staffed_district, admin, put_position, with_server, wrongful_layoff,
}

with scenarios
with Keys, KeyChecks = scene.secrets()

const path: Str = "/districts/north/reviews"

fn contract_outcomes(id: Int) -> List<Text> {
  review = admin().get("{path}/{id}")
  List.filled_by(review.int_at("comparison.outcomes.size"), at => {
    review.json_at("comparison.outcomes.{at}.by_contract")
  })
}

const chain: List<Text> = [
  `{"action":"displaces","position":"math-2","colleague":"bo"}`,
  `{"action":"displaces","position":"art-1","colleague":"cy"}`,
  `{"action":"laid_off"}`,
]

const no_chain: List<Text> = [`{"action":"takes_vacancy","position":"esl-1"}`]

test "a review follows the displacements, and outlasts a restart and changes to the records" {
  with_server(() => {
    add_staffed_district("north")
    id = admin().post(path, wrongful_layoff).int_at("id")
    expect contract_outcomes(id) == chain

    expect put_position("north", "esl-1", ["math"], none).status() == 204
    kill()
    start([])
    expect contract_outcomes(id) == chain
    expect admin().get("{path}/{id}").json_at("proposal") == wrongful_layoff
    expect contract_outcomes(admin().post(path, wrongful_layoff).int_at("id")) == no_chain
  })
}

test "a review goes by the district's own contract" {
  with_server(() => {
    add_staffed_district("north")
    add_district("north", allows_displacement: false)
    expect contract_outcomes(admin().post(path, wrongful_layoff).int_at("id"))
      == [`{"action":"laid_off"}`]
  })
}

test "a proposal that names an unknown teacher is refused, and says which" {
  with_server(() => {
    add_staffed_district("north")
    refusal = admin().post(path, wrongful_layoff.replace("ann", "zed"))
    expect refusal.status() == 422 and refusal.text_at("code") == "unknown_teacher"
    expect refusal.text_at("error") == "zed: isn't one of the district's teachers"
    expect admin().get(path).int_at("items.size") == 0
  })
}

test "a review that's made during an edit sees the records before it or after it" {
  with_server(() => {
    add_staffed_district("north")
    replies = tasks.map_index(2, i => {
      if i == 0 {
        admin().post(path, wrongful_layoff)
      } else {
        put_position("north", "esl-1", ["math"], none)
      }
    })

    outcomes = contract_outcomes(replies[0].int_at("id"))
    expect replies[1].status() == 204 and (outcomes == chain or outcomes == no_chain)
  })
}

import keys
import server/scenarios { anonymous }
import ./scene { admin, with_server }

with scenarios
with Keys, keys.KeyChecks = scene.secrets()

const north: Str =
  `{"name":"North","contract":{"allows_displacement":true,"tie_breakers":["earlier_hire"]}}`

test "staff enter a district, and strangers can't" {
  with_server(() => {
    expect anonymous().put("/districts/north", north).status() == 401
    expect admin().put("/districts/north", north).status() == 204
  })
}

test "a contract can't have an unknown or repeated tie breaker" {
  with_server(() => {
    for wrong in [`"coin_toss"`, `"earlier_hire","earlier_hire"`] {
      expect admin().put("/districts/north", north.replace(`"earlier_hire"`, wrong)).status() == 400
    }
  })
}

import keys
import server/scenarios { anonymous }
import ./scene { add_district, admin, sign_up, with_server }

with scenarios
with Keys, keys.KeyChecks = scene.secrets()

const north: Str =
  `{"name":"North","contract":{"allows_displacement":true,"tie_breakers":["earlier_hire"]}}`

test "staff enter a district, and strangers can't" {
  with_server(() => {
    expect anonymous().put("/districts/north", north).status() == 401
    expect admin().put("/districts/north", north).status() == 204
  })
}

test "a contract can't have an unknown or repeated tie breaker" {
  with_server(() => {
    for wrong in [`"coin_toss"`, `"earlier_hire","earlier_hire"`] {
      expect admin().put("/districts/north", north.replace(`"earlier_hire"`, wrong)).status() == 400
    }
  })
}

fn north_with_recall(months: Int) -> Text {
  north.replace(`]}}`, `],"recall_months":` + "{months}}}")
}

test "a contract's recall months are from 1 to 120, and are shown while they're set" {
  with_server(() => {
    for months in [0, 121] {
      expect admin().put("/districts/north", north_with_recall(months)).status() == 400
    }

    for months in [1, 120] {
      expect admin().put("/districts/north", north_with_recall(months)).status() == 204
      expect admin().get("/districts").int_at("items.0.contract.recall_months") == months
    }

    expect admin().put("/districts/north", north).status() == 204
    expect not admin().get("/districts").contains("recall_months")
  })
}

test "own_school_first is true or false, and is shown only while it's true" {
  off = `{"allows_displacement":false,"tie_breakers":[]}`
  on = `{"allows_displacement":false,"tie_breakers":[],"own_school_first":true}`
  with_server(() => {
    for (sent, status, shown) in [
      (on, 204, on),
      (`{"allows_displacement":false,"tie_breakers":[],"own_school_first":"yes"}`, 400, on),
      (`{"allows_displacement":false,"tie_breakers":[],"own_school_first":false}`, 204, off),
      (on, 204, on),
      (off, 204, off),
    ] {
      body = `{"name":"North","contract":` + sent + "}"
      expect admin().put("/districts/north", body).status() == status
      expect admin().get("/districts").json_at("items.0.contract") == shown
    }
  })
}

test "staff see every district, and a representative sees theirs as it was last entered" {
  with_server(() => {
    for code in ["north", "south"] { add_district(code) }
    expect admin().put("/districts/north", north).status() == 204
    expect admin().get("/districts").int_at("items.size") == 2

    seen = sign_up("rae", :representative, "north").get("/districts")
    expect seen.int_at("items.size") == 1
    expect seen.json_at("items.0.contract")
      == `{"allows_displacement":true,"tie_breakers":["earlier_hire"]}`
  })
}

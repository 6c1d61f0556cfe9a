import json
import keys
import tasks
import server/scenarios
import ./scene { add_credentials, add_district, admin, with_server }

with scenarios
with Keys, KeyChecks = scene.secrets()

const path: Str = "/districts/north/teachers/ann"

// Each list is given as JSON, which needn't be valid for its field. A none is left out.
fn record(
  appointments: Str = "[]",
  credentials: Str = "[]",
  leaves_on: Str? = none,
  layoffs: Str? = none,
) -> Text {
  var fields: List<Text> = [
    `"name":"Ann"`,
    `"appointments":` + appointments,
    `"credentials":` + credentials,
  ]
  if leaves_on is some(day) { fields.push(`"leaves_on":` + json.quote(day)) }
  if layoffs is some(periods) { fields.push(`"layoffs":` + periods) }
  "\{{fields.join(",")}}"
}

fn with_district(steps: fn()) {
  with_server(() => {
    add_district("north")
    add_credentials()
    steps()
  })
}

test "a teacher's record is entered, replaced whole and removed" {
  with_district(() => {
    history = `[{"first_day":"2010-09-01","last_day":"2015-06-30"},{"first_day":"2014-09-01"}]`
    math = `[{"code":"math","valid_until":"2030-06-30"}]`
    expect admin().put(path, record(`[{"first_day":"2001-09-01"}]`, `[{"code":"art"}]`)).status()
      == 204
    expect admin().put(path, record(history, math)).status() == 204

    saved = admin().get(path)
    expect saved.json_at("appointments") == history and saved.json_at("credentials") == math
    expect admin().get("/districts/north/teachers").json_at("items")
      == `[{"code":"ann","name":"Ann"}]`
    expect admin().delete(path).status() == 204 and admin().get(path).status() == 404
  })
}

test "a leaving date is shown with the record, until the record is saved without it" {
  with_district(() => {
    for day in ["2027-06-30", "9999-12-31"] {
      expect admin().put(path, record(leaves_on: day)).status() == 204
      expect admin().get(path).text_at("leaves_on") == day
      expect admin().get("/districts/north/teachers").text_at("items.0.leaves_on") == day
    }

    expect admin().put(path, record()).status() == 204
    expect admin().get(path).body
      == `{"code":"ann","name":"Ann","appointments":[],"credentials":[]}`
  })
}

test "layoffs are shown with the record, earliest first, until it's saved without them" {
  with_district(() => {
    earlier = `{"first_day":"2027-07-01","last_day":"2027-08-31","declined":["V9","V1"]}`
    later = `{"first_day":"2027-09-01"}`
    for without in [record(), record(layoffs: "[]"), record(layoffs: "null")] {
      expect admin().put(path, record(layoffs: "[{later},{earlier}]")).status() == 204
      expect admin().get(path).json_at("layoffs") == "[{earlier},{later}]"
      expect admin().put(path, without).status() == 204
      expect not admin().get(path).contains("layoffs")
    }

    expect admin().put(path, record(layoffs: "[{later}]")).status() == 204
    expect admin().delete(path).status() == 204
  })
}

test "layoffs that overlap or run backwards are refused" {
  with_district(() => {
    for wrong in [
      `{"first_day":"2027-07-01","last_day":"2027-06-30"}`,
      `{"first_day":"2027-07-01","last_day":"2027-08-31"},{"first_day":"2027-08-31"}`,
      `{"first_day":"2030-01-01","last_day":"2030-01-01"},{"first_day":"2027-07-01"}`,
      `{"first_day":"2027-07-01"},{"first_day":"2027-07-01"}`,
      `{"first_day":"0000-01-01"}`,
      `{"first_day":"2027-07-01","declined":["not a code"]}`,
    ] {
      expect admin().put(path, record(layoffs: "[{wrong}]")).status() == 400
    }

    expect admin().get(path).status() == 404
  })
}

test "two districts can use the same employee number" {
  with_district(() => {
    add_district("south")
    expect admin().put(path, record(`[{"first_day":"2001-09-01"}]`)).status() == 204
    expect admin().put("/districts/south/teachers/ann", record()).status() == 204
    expect admin().delete("/districts/south/teachers/ann").status() == 204
    expect admin().get(path).int_at("appointments.size") == 1
  })
}

test "a record with impossible dates or an unknown credential is refused" {
  with_district(() => {
    for wrong in [
      record(`[{"first_day":"2020-01-02","last_day":"2020-01-01"}]`),
      record(`[{"first_day":"2021-02-29"}]`),
      record(`[{"first_day":"0000-01-01"}]`),
      record(leaves_on: "2027-06-31"),
      record(leaves_on: "0000-01-01"),
      record(credentials: `[{"code":"math","valid_until":"0000-01-01"}]`),
      record(credentials: `[{"code":"math","valid_from":"2020-01-02","valid_until":"2020-01-01"}]`),
    ] {
      expect admin().put(path, wrong).status() == 400
    }

    misspelled = admin().put(path, record(credentials: `[{"code":"Math"}]`))
    expect misspelled.status() == 422
      and misspelled.text_at("error") == "Math: isn't a known credential"
    expect admin().put("/districts/nowhere/teachers/ann", record()).status() == 404
    expect admin().get(path).status() == 404
  })
}

test "records that are saved at the same time aren't mixed" {
  with_district(() => {
    histories = [`[{"first_day":"2001-09-01"}]`, `[{"first_day":"2002-09-01"}]`]
    held = [`[{"code":"art"}]`, `[{"code":"math"}]`]
    expect tasks.map_index(2, i => admin().put(path, record(histories[i], held[i])).status())
      == [204, 204]

    saved = admin().get(path)
    expect [0, 1].any(i => {
      saved.json_at("appointments") == histories[i] and saved.json_at("credentials") == held[i]
    })
  })
}

// She left in 2005, and came back in 2010.
const returned: Str =
  `[{"first_day":"2000-09-01","last_day":"2005-06-30"},{"first_day":"2010-09-01"}]`

fn days_served() -> Int {
  admin().get("{path}/standing?as_of=2027-09-01").int_at("teacher.service_days")
}

test "a return is refused while an old leaving date or an open layoff would hide it" {
  with_district(() => {
    ended = record(returned, layoffs: `[{"first_day":"2005-07-01","last_day":"2010-08-31"}]`)
    expect admin().put(path, ended).status() == 204 and days_served() == 7974

    stored = admin().get(path).body
    left = record(returned, leaves_on: "2005-06-30")
    laid_off = record(returned, layoffs: `[{"first_day":"2005-07-01"}]`)
    for (hiding, words) in [
      (left, ["2010-09-01", "2005-06-30", "remove leaves_on"]),
      (laid_off, ["2010-09-01", "2005-07-01", "a last_day"]),
    ] {
      refusal = admin().put(path, hiding)
      expect refusal.status() == 400 and words.all(one => refusal.text_at("error").contains(one))
      expect admin().get(path).body == stored
    }

    left_that_day = record(returned, leaves_on: "2010-09-01")
    expect admin().put(path, left_that_day).status() == 204 and days_served() == 1765
    laid_off_that_day = record(returned, layoffs: `[{"first_day":"2010-09-01"}]`)
    expect admin().put(path, laid_off_that_day).status() == 204 and days_served() == 1764
  })
}

test "a refusal names the first hidden return that was sent, and keeps its dates out of the log" {
  with_district(() => {
    since = scenarios.checkpoint()
    two_returns = `[{"first_day":"2015-09-01"},{"first_day":"2010-09-01"}]`
    refusal = admin().put(path, record(two_returns, leaves_on: "2005-06-30"))
    expect refusal.status() == 400
    expect refusal.body
      == `{"error":"An appointment begins on 2015-09-01, but leaves_on is 2005-06-30. `
        + `If the teacher came back, remove leaves_on, and end their earlier appointment by that `
        + `day. Otherwise correct the wrong date.","code":"conflicting_dates"}`
    expect since.was_logged("/districts/:district/teachers/:teacher")
    expect not since.was_logged("2015-09-01") and not since.was_logged("2005-06-30")
  })
}

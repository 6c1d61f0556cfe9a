import keys
import sql { Sql }
import server/scenarios
import server/test_db
import ./main
import ./scene { admin }

with scenarios
with Keys, KeyChecks = scene.secrets()

test "a database from before leaving dates keeps its records, reviews and grievances" {
  test_db.run(
    main.main,
    Migrations.steps[..10],
    inserts: [
      "insert into district values ('north', 'North', true, array[]::text[])",
      "insert into teacher values ('north', 'ann', 'Ann', 7)",
      "insert into appointment values ('north', 'ann', '2027-01-01', null)",
      "insert into school_position values ('north', 'p1', 'Elm', 'Art', array[]::text[], 'ann')",
      """
        insert into review (district_code, effective_on, proposal, comparison)
        values ('north', '2027-06-30',
          '\{"effective_on":"2027-06-30","cuts":[],"layoffs":["ann"]}',
          '\{"outcomes":[],"unresolved_ties":[]}')
        """,
      """
        insert into grievance (district_code, review_id, ground, teacher, explanation)
        values ('north', 1, 'contract_keeps_teacher', 'ann', 'As it was.')
        """,
    ],
    () => {
      expect admin().get("/districts/north/teachers").json_at("items")
        == `[{"code":"ann","name":"Ann","lottery_number":7}]`
      standing = admin().get("/districts/north/teachers/ann/standing")
      expect standing.int_at("teacher.service_days") == 60
      expect standing.text_at("position.code") == "p1"
      expect admin().get("/districts/north/reviews/1").text_at("proposal.layoffs.0") == "ann"
      expect admin().get("/districts/north/grievances").text_at("items.0.explanation")
        == "As it was."

      expect not admin().get("/districts/north/reviews/1").contains("hires")
      expect not admin().get("/districts/north/teachers/ann").contains("layoffs")
      expect not admin().get("/districts").contains("recall_months")
      expect not admin().get("/districts").contains("own_school_first")
      expect admin().get("/districts/north/recall").json_at("teachers") == "[]"
    },
  )
}

test "a return that was saved under an old leaving date or an open layoff is answered as it was" {
  absence: Sql = each(
    "update teacher set leaves_on = '2005-06-30'",
    "insert into layoff (district_code, teacher_code, first_day) values ('north', 'ann', '2005-07-01')",
  )
  test_db.run(
    main.main,
    Migrations.steps,
    inserts: [
      "insert into district values ('north', 'North', true, array[]::text[])",
      "insert into teacher values ('north', 'ann', 'Ann', 7)",
      "insert into appointment values ('north', 'ann', '2000-09-01', '2005-06-30')",
      "insert into appointment values ('north', 'ann', '2010-09-01', null)",
      "insert into school_position values ('north', 'p1', 'Elm', 'Art', array[]::text[], 'ann')",
      absence,
    ],
    () => {
      expect admin().get("/districts/north/teachers/ann").int_at("appointments.size") == 2
      standing = admin().get("/districts/north/teachers/ann/standing?as_of=2027-09-01")
      expect standing.int_at("teacher.service_days") == 1764
      expect standing.text_at("vacancies.0.code") == "p1"
    },
  )
}

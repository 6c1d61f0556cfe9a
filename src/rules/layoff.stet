// A period for which a teacher is laid off, and the recall right that it gives them.
import json { Json }
import sql { Row }
import time { Date }
import ./contract { RecallMonths }
import ./names { Code }
import ./service

// Both days are included. A layoff has no last day until the teacher is back.
pub data Layoff is Json, Row {
  first_day: Date,
  last_day: Date? = none,
  declined: List<Code>? = none,  // Positions, which needn't exist.
} where service.is_in_order(first_day, last_day), "can't end before it begins"

pub type SeparateLayoffs = List<Layoff> where are_separate(it), "can't overlap"

fn are_separate(layoffs: [Layoff]) -> Bool {
  in_order = layoffs.sorted_by(one => one.first_day)
  every at in 1..in_order.size {
    in_order[at - 1].last_day is some(last) and last < in_order[at].first_day
  }
}

pub fn Layoff.includes(self, day: Date) -> Bool {
  claim result == @covers(day.day_number())

  @first_day <= day <= (@last_day else day)
}

pub spec fn Layoff.covers(self, day: Int) -> Bool {
  @first_day.day_number() <= day and not (@last_day is some(last) and last.day_number() < day)
}

pub spec fn is_laid_off(layoffs: [Layoff], day: Int) -> Bool {
  any one in layoffs { one.covers(day) }
}

// First call on any vacancy that the teacher is qualified for and hasn't declined.
pub data RecallRight { until: Date, declined: Set<Code> }

pub fn Layoff.recall_right(self, months: RecallMonths) -> RecallRight {
  claim @gives(result, months)

  RecallRight { until: @recall_until(months), declined: Set.of(@declined else []) }
}

pub spec fn Layoff.gives(self, right: RecallRight, months: Int) -> Bool {
  (every day: Date { (day <= right.until) == @is_recent(months, day) })
    and every code: Code { right.declined.has(code) == (@declined else []).has(code) }
}

const end_of_calendar = Date { year: 9999, month: 12, day: 31 }

pub fn Layoff.recall_until(self, months: RecallMonths) -> Date {
  claim every day: Date { (day <= result) == @is_recent(months, day) }

  // A right that outlasts the calendar holds on every date that can be asked about.
  lapses_on = @first_day.plus_months(months) else return end_of_calendar
  lapses_on.plus_days(-1) else panic("a right lapses after the layoff's first day")
}

// Fewer than that many whole months have passed since it began. A month that's too short for its
// first day's number is complete on its last day.
pub spec fn Layoff.is_recent(self, months: Int, day: Date) -> Bool {
  apart = (day.year - @first_day.year) * 12 + day.month - @first_day.month
  is_complete = day.day >= @first_day.day or day.day == time.days_in_month(day.year, day.month)
  apart < months or (apart == months and not is_complete)
}

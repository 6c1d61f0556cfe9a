// A period for which a teacher is laid off.
import json { Json }
import sql { Row }
import time { Date }
import ./names { Code }
import ./service

// Both days are included. A layoff has no last day until the teacher is back.
pub data Layoff is Json, Row {
  first_day: Date,
  last_day: Date? = none,
  declined: List<Code>? = none,  // Positions, which needn't exist.
} where service.is_in_order(first_day, last_day), "can't end before it begins"

pub type SeparateLayoffs = List<Layoff> where are_separate(it), "can't overlap"

fn are_separate(layoffs: [Layoff]) -> Bool {
  in_order = layoffs.sorted_by(one => one.first_day)
  every at in 1..in_order.size {
    in_order[at - 1].last_day is some(last) and last < in_order[at].first_day
  }
}

pub fn Layoff.includes(self, day: Date) -> Bool {
  claim result == @covers(day.day_number())

  @first_day <= day <= (@last_day else day)
}

pub spec fn Layoff.covers(self, day: Int) -> Bool {
  @first_day.day_number() <= day and not (@last_day is some(last) and last.day_number() < day)
}

pub spec fn is_laid_off(layoffs: [Layoff], day: Int) -> Bool {
  any one in layoffs { one.covers(day) }
}

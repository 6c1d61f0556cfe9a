// How long a teacher has served.
import json { Json }
import sql { Row }
import time { Date, DayNumber }
import ./layoff { Layoff, is_laid_off }

// Both days are included. An appointment that hasn't ended has no last day.
pub data Appointment is Json, Row { first_day: Date, last_day: Date? }
  where is_in_order(first_day, last_day), "can't end before it begins"

pub fn is_in_order(first: Date?, last: Date?) -> Bool {
  not (first is some(begins) and last is some(ends) and ends < begins)
}

const earliest_day: DayNumber = -719_528

spec fn is_employed(appointments: [Appointment], day: Int) -> Bool {
  any appointment in appointments {
    appointment.first_day.day_number() <= day
      and (if appointment.last_day is some(last) { day <= last.day_number() } else { true })
  }
}

// The days up to and including `as_of` on which the teacher had at least one appointment, and
// wasn't laid off.
pub spec fn served(appointments: [Appointment], layoffs: [Layoff], as_of: Date) -> Int {
  opaque
  range_list(earliest_day, as_of.day_number() + 1).count(day => {
    is_employed(appointments, day) and not is_laid_off(layoffs, day)
  })
}

pub fn days_served(appointments: [Appointment], layoffs: [Layoff], as_of: Date) -> Int {
  claim result == served(appointments, layoffs, as_of)

  appointed = appointments.map(one => span_of(one.first_day, one.last_day, as_of))
  laid_off =
    layoffs.map(one => span_of(one.first_day, one.last_day, as_of)).sorted_by(span => span.start)
  either = (appointed + laid_off).sorted_by(span => span.start)
  limit = as_of.day_number() + 1
  proof leaving_out(appointments, layoffs, either, laid_off, limit)
  days_covered(either, limit) - days_covered(laid_off, limit)
}

// The days of an appointment or a layoff, less those of a layoff, are the days of service.
proof fn leaving_out(
  appointments: [Appointment],
  layoffs: [Layoff],
  either: [Span],
  laid_off: [Span],
  limit: Int,
) {
  require every day in earliest_day..limit { covers(laid_off, day) == is_laid_off(layoffs, day) }
  require every day in earliest_day..limit {
    covers(either, day) == (is_employed(appointments, day) or covers(laid_off, day))
  }

  decreases limit - earliest_day
  claim range_list(earliest_day, limit).count(day => {
    is_employed(appointments, day) and not is_laid_off(layoffs, day)
  })
    == range_list(earliest_day, limit).count(day => covers(either, day))
      - range_list(earliest_day, limit).count(day => covers(laid_off, day))

  if limit > earliest_day {
    leaving_out(appointments, layoffs, either, laid_off, limit - 1)
  }
}

// The days in `start..end`, of which there may be none.
data Span { start: DayNumber, end: Int }

fn span_of(first: Date, last: Date?, as_of: Date) -> Span {
  last_day = min((last else as_of).day_number(), as_of.day_number())
  Span { start: first.day_number(), end: last_day + 1 }
}

spec fn covers(spans: [Span], day: Int) -> Bool {
  any span in spans { span.start <= day < span.end }
}

fn days_covered(spans: [Span], limit: Int) -> Int {
  proved require every i in 0..spans.size {
    every j in 0..i { spans[j].start <= spans[i].start }
  }

  proved require every span in spans { span.end <= limit }
  claim result == range_list(earliest_day, limit).count(day => covers(spans, day))

  var total = 0, counted_to: Int = earliest_day
  for at, span in spans {
    // The total is right for the spans so far, and `counted_to` is where the latest of them ends.
    invariant total == range_list(earliest_day, limit).count(day => covers(spans[..at], day))
    invariant every done in spans[..at] { done.end <= counted_to }
    invariant counted_to == earliest_day or any done in spans[..at] { done.end == counted_to }

    start = max(span.start, counted_to)
    proof adding_days(spans[..at], spans[..at + 1], start, span.end, limit)
    if start < span.end { total += span.end - start }
    counted_to = max(counted_to, span.end)
  }

  total
}

// If the days in `start..end` are all that's new, a count of days grows by their number.
proof fn adding_days(was: [Span], now: [Span], start: Int, end: Int, limit: Int) {
  require earliest_day <= start
  require every day in earliest_day..limit {
    if start <= day < end {
      covers(now, day) and not covers(was, day)
    } else {
      covers(now, day) == covers(was, day)
    }
  }

  decreases limit - earliest_day
  claim range_list(earliest_day, limit).count(day => covers(now, day))
    == range_list(earliest_day, limit).count(day => covers(was, day))
      + max(min(end, limit) - start, 0)

  if limit > earliest_day { adding_days(was, now, start, end, limit - 1) }
}

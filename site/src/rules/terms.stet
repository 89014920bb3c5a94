// When a program may be shown. The rules count in day numbers, and people see dates.
import json { Json }
import time { Date }
import ./spans { Span }

// Every day that has a date, from the year 0 through the year 9999.
pub const all_time = Span { from: -719_528, to: 2_932_897 }

// A term includes both its first day and its last. One with no last day runs in perpetuity.
pub data Term is Json { first: Date, last: Date? } where first <= (last else first)

pub fn Term.days(self) -> Span {
  claim all_time.from <= result.from < result.to <= all_time.to
  claim every date: Date {
    result.has(date.day_number()) == (@first <= date <= (@last else date))
  }

  to = if @last is some(last) { last.day_number() + 1 } else { all_time.to }
  Span { from: @first.day_number(), to }
}

pub fn from_days(days: Span) -> Term {
  require all_time.from <= days.from < days.to <= all_time.to
  claim result.days() == days

  last: Date? = if days.to < all_time.to { Date.from_day_number(days.to - 1) } else { none }
  Term { first: Date.from_day_number(days.from), last }
}

// From the start of one year through the end of another.
pub fn years(first: time.Year, last: time.Year?) -> Term {
  require first <= (last else first)

  Term {
    first: Date { year: first, month: 1, day: 1 },
    last: last.map(year => Date { year, month: 12, day: 31 }),
  }
}

expect years(1970, 1970).days() == Span { from: 0, to: 365 }
expect years(2024, 2024).days().size() == 366
expect from_days(years(1970, none).days()).last is none

// Cuts the calendar into days, weeks, months, quarters or years.
import time { Date }

pub table Unit | adjective: Str | needs_day: Bool {
  day          | "daily"        | true
  week         | "weekly"       | true
  month        | "monthly"      | false
  quarter      | "quarterly"    | false
  year         | "yearly"       | false
}

// Periods are numbered in calendar order, with none skipped.
pub fn Unit.period_of(self, date: Date) -> Int {
  match self {
    :day => date.day_number()
    // Day 0 was a Thursday, so the Thursday of week n is day 7n.
    :week => (date.day_number() + 3).floor_div(7)
    :month => 12 * date.year + date.month - 1
    :quarter => 4 * date.year + (date.month - 1) / 3
    :year => date.year
  }
}

pub fn Unit.label(self, period: Int) -> Text {
  match self {
    :day => "{Date.from_day_number(period)}"
    :week => {
      (year, week) = Date.from_day_number(7 * period).iso_week()
      "{year}-W{week.zero_pad(2)}"
    }
    :month => "{period / 12}-{(period % 12 + 1).zero_pad(2)}"
    :quarter => "{period / 4}-Q{period % 4 + 1}"
    :year => "{period}"
  }
}

spec fn share_a_period(one: Date, other: Date, unit: Unit) -> Bool {
  same_year = one.year == other.year
  match unit {
    :day => one == other
    :week => one.day_number() - one.weekday() == other.day_number() - other.weekday()
    :month => same_year and one.month == other.month
    :quarter => same_year and one.month.ceil_div(3) == other.month.ceil_div(3)
    :year => same_year
  }
}

// Two dates get one number just if they're in one period, and a later date never gets a lower one.
pub proof fn numbers_follow_the_calendar(unit: Unit, one: Date, other: Date) {
  claim (unit.period_of(one) == unit.period_of(other)) == share_a_period(one, other, unit)
  claim if one <= other { unit.period_of(one) <= unit.period_of(other) }
}

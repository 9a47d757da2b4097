// How long a rule lasts, and whether it's in force. Nothing has to run for a rule to lapse, since
// its standing is worked out from the date and the residents whenever someone asks.
import time { Date }
import ../share/term_lengths { renewal_days }

pub type Months = Int where 1 <= it <= 12

// A rule with no replacement was repealed.
pub data Retirement { day: Date, replacement_id: Text? }

// `lapses` is the first day that the term doesn't cover. `starts` is in the future if the rule was
// renewed early, and the term before covers the days until then. The supporters are the ids of
// those who voted for this term. If it's voted down or retired, it keeps its dates.
pub data Term {
  months: Months,
  starts: Date,
  lapses: Date,
  supporters: List<Text>,
  voted_down_on: Date? = none,
  retirement: Retirement? = none,
}

pub type Standing = in_force | lost_support | lapsed | voted_down(day: Date) | retired(Retirement)

pub fn Term.standing(self, residents: [Text], today: Date) -> Standing {
  spec stayed = @supporters.count(id => residents.has(id))
  spec left = @supporters.count(id => not residents.has(id))
  spec is_ended = @voted_down_on is not none or @retirement is not none

  // A rule is in force just while it hasn't been voted down or retired, its term hasn't run out and
  // more than half of its supporters are here. `next` sees to it that the term has begun, or that
  // the one before is still running.
  claim (result is :in_force)
    == (not is_ended and today < @lapses and stayed * 2 > @supporters.size)
  claim (result is :lapsed) == (not is_ended and today >= @lapses)
  claim every day: Date {
    (result == :voted_down(day)) == (@voted_down_on == some(day) and @retirement is none)
  }

  claim every ending: Retirement {
    (result == :retired(ending)) == (@retirement == some(ending))
  }

  // Nobody is bound by a rule whose supporters are as much gone as here.
  claim if left >= stayed { result is not :in_force }

  if @retirement is some(ending) { return :retired(ending) }
  if @voted_down_on is some(day) { return :voted_down(day) }
  if today >= @lapses { return :lapsed }
  if @spare_supporters(residents) >= 0 { :in_force } else { :lost_support }
}

// How many more supporters could move out without ending the rule. It's negative if too many have.
pub fn Term.spare_supporters(self, residents: [Text]) -> Int {
  @supporters.count(id => residents.has(id)) - (@supporters.size / 2 + 1)
}

// This counts today, so it's 1 on the term's last day.
pub fn Term.days_left(self, today: Date) -> Int { time.days_between(today, @lapses) }

pub fn Term.last_day(self) -> Date {
  @lapses.plus_days(-1) else panic("a term has at least one day")
}

pub fn Term.is_due(self, residents: [Text], today: Date) -> Bool {
  claim result
    == (@standing(residents, today) is not :in_force or time.days_between(today, @lapses) <= 14)

  @standing(residents, today) is not :in_force or @days_left(today) <= renewal_days
}

// Whether a vote that passed today would only confirm the rule, and not renew it.
pub fn is_too_early_to_renew(latest: Term?, today: Date) -> Bool {
  latest is some(running) and running.days_left(today) > renewal_days
}

// The term that a rule has after passing a vote today. `previous` is none for a new rule.
pub fn next(previous: Term?, take supporters: List<Text>, today: Date) -> Term {
  spec is_confirmed = previous is some(it) and time.days_between(today, it.lapses) > 14

  claim result.supporters == old supporters and result.voted_down_on is none

  // With more than 14 days left, the term keeps its length and its dates.
  claim if is_confirmed and previous is some(earlier) {
    result.months == earlier.months
      and result.starts == earlier.starts
      and result.lapses == earlier.lapses
  }

  // A new rule lasts one month, and each renewal doubles its term, up to a year. A renewal starts
  // when the term before ends, or today if that's over.
  claim if previous is none { result.months == 1 and result.starts == today }
  claim if not is_confirmed and previous is some(earlier) {
    result.months == min(2 * earlier.months, 12)
      and result.starts == if today >= earlier.lapses { today } else { earlier.lapses }
  }

  claim is_confirmed or result.has_its_length()

  // A rule can't be hurried: its term stays as it is, or runs out before the next one starts.
  claim if previous is some(earlier) and result.starts < earlier.lapses {
    result.months == earlier.months
      and result.starts == earlier.starts
      and result.lapses == earlier.lapses
  }

  // No term is backdated, and one only waits to start if the term before covers the days between.
  claim is_confirmed or result.starts >= today
  claim if result.starts > today {
    previous is some(earlier)
      and (result.starts == earlier.lapses or result.starts == earlier.starts)
  }

  // A rule that has just passed is never out of time, and never has less than it had.
  claim today < result.lapses
  claim if previous is some(earlier) and earlier.has_its_length() {
    result.lapses >= earlier.lapses
  }

  // Renewals can't be piled up, since none waits more than two weeks to start.
  claim if not (previous is some(earlier) and time.days_between(today, earlier.starts) > 14) {
    time.days_between(today, result.starts) <= 14
  }

  if previous is some(earlier) and is_too_early_to_renew(previous, today) {
    return Term { ..earlier, supporters, voted_down_on: none }
  }

  months = if previous is some(earlier) { min(earlier.months * 2, 12) } else { 1 }
  starts = if previous is some(earlier) and today < earlier.lapses { earlier.lapses } else { today }
  lapses = starts.plus_months(months) else panic("the calendar ends in the year 9999")
  Term { months, starts, lapses, supporters }
}

pub fn Term.has_its_length(self) -> Bool { @starts.plus_months(@months) == some(@lapses) }

import time { Date }

// The lengths of a rule's terms in months, from its first. The last one repeats.
pub const term_lengths: List<Int> = [1, 2, 4, 8, 12]

// A rule that's in force can be put to a vote once it has this many days left. A vote that passes
// any earlier only confirms the rule.
pub const renewal_days = 14

// The day from which a vote can be called on a rule that stays in force through `last_day`.
pub fn due_from(last_day: Date) -> Date {
  last_day.plus_days(1 - renewal_days) else panic("no term ends as the calendar begins")
}

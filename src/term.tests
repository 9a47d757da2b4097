import ../share/term_lengths { term_lengths }
import ./samples { date }

fn march(supporters: List<Text>) -> Term { next(none, supporters, date("2027-03-01")) }

fn span(term: Term) -> Text { "{term.starts} to {term.lapses}" }

test "a new rule is in force through the last day of its month" {
  term = march(["ann"])
  expect term.standing(["ann"], date(each("2027-03-01", "2027-03-31"))) is :in_force
  expect term.standing(["ann"], date(each("2027-04-01", "9999-12-31"))) is :lapsed
  expect term.days_left(date("2027-03-31")) == 1
}

test "a month that starts on the 31st ends with February" {
  expect span(next(none, ["ann"], date("2027-01-31"))) == "2027-01-31 to 2027-02-28"
  expect span(next(none, ["ann"], date("2028-01-31"))) == "2028-01-31 to 2028-02-29"
}

test "exactly half of the supporters isn't enough, and newcomers don't make up for them" {
  (term, today) = (march(["ann", "bo", "cy", "di"]), date("2027-03-02"))
  expect term.standing(["di", "ann", "cy"], today) is :in_force
  expect term.standing(["ann", "bo", "ed", "flo"], today) is :lost_support
  expect term.standing([], today) is :lost_support
  expect term.standing([], date("2027-04-01")) is :lapsed
  expect march([]).standing(["ann"], today) is :lost_support
}

test "renewals double the term up to a year, as the page's ladder shows" {
  var term = march(["ann"]), lengths: List<Int> = [1]
  for _ in 0..5 {
    term = next(term, ["ann"], term.lapses)
    lengths.push(term.months)
  }

  expect lengths == [1, 2, 4, 8, 12, 12] and lengths[..5] == term_lengths
  expect span(term) == "2029-06-01 to 2030-06-01"
}

test "a renewal on time follows on, a late one starts that day, and an early vote isn't one" {
  term = march(["ann"])
  on_time = date(each("2027-03-18", "2027-03-31", "2027-04-01"))
  expect span(next(term, ["bo"], on_time)) == "2027-04-01 to 2027-06-01"
  expect span(next(term, ["bo"], date("2027-03-17"))) == "2027-03-01 to 2027-04-01"
  expect span(next(term, ["bo"], date("2027-09-09"))) == "2027-09-09 to 2027-11-09"
}

test "a fresh vote before a year has begun doesn't shorten that year" {
  year = Term {
    months: 12,
    starts: date("2027-04-01"),
    lapses: date("2028-04-01"),
    supporters: ["ann"],
  }

  expect span(next(year, ["bo"], date("2027-03-25"))) == "2027-04-01 to 2028-04-01"
}

test "a rule is due in its last 14 days, or as soon as its supporters have left" {
  term = march(["ann"])
  expect not term.is_due(["ann"], date("2027-03-17"))
  expect term.is_due(["ann"], date(each("2027-03-18", "2027-08-01")))
  expect term.is_due(["bo"], date("2027-03-02"))
}

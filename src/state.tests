// These tests break each rule in `State.rules` on purpose. The mutations never do, so nothing else
// would notice if a rule were weakened or removed.
import ./rule { OpenVote, adopted, up_for_renewal, wording }
import ./term

const march_1 = Date { year: 2027, month: 3, day: 1 }
const today = Date { year: 2027, month: 3, day: 21 }
const everyone: List<Text> = ["ann", "bo", "cy"]

// Ann, Bo and Cy live here. Sam, the steward, doesn't.
fn sample_house() -> State {
  var house = State {}
  for id in everyone { house.residents.insert(id, march_1) }
  var renewed = up_for_renewal(:yes)
  close_renewal(edit renewed)
  house.book.insert("proposed", proposal_by("ann"))
  house.book.insert("due", Private(row_owner, adopted()))
  house.book.insert("winning", Private(row_owner, up_for_renewal(:yes)))
  house.book.insert("losing", Private(row_owner, up_for_renewal(:no)))
  house.book.insert("renewed", Private(row_owner, renewed))
  house.comments.insert(("due", "1"), comment_by("ann"))
  house
}

fn is_allowed(user_id: Str, make_edit: fn(edit State)) -> Bool {
  before = sample_house()
  role = if user_id == "sam" { Role.steward } else { Role.member }
  var after = copy before, tx = saved_state.fake_tx(user_id, today.start_of_day(), role.rank())
  make_edit(edit after)
  saved_state.run_rules(before, after, edit tx)
  tx.broken_rule is none
}

fn may_edit(user_id: Str, rule_id: Str, make_edit: fn(edit Rule)) -> Bool {
  var saved = contents(sample_house().book.get(rule_id), private_rows.read_as(row_owner)) else never
  make_edit(edit saved)
  is_allowed(user_id, db => db.book.put(rule_id, Private(row_owner, saved)))
}

fn proposal_by(id: Str) -> Private<Rule> {
  Private(row_owner, Rule(wording("No drums"), id, today))
}

fn comment_by(author_id: Str) -> Private<Comment> {
  Private(row_owner, Comment { author_id, written: today.start_of_day(), text: "Agreed." })
}

fn close_renewal(edit saved: Rule) { _ = saved.close(2, "sam", everyone, today) }

test "only a steward can set someone else's name" {
  expect is_allowed(each("ann", "sam"), db => db.names.put("ann", "Ann"))
  expect not is_allowed("bo", db => db.names.put("ann", "Ann"))
}

test "only a steward changes who lives here" {
  expect is_allowed("sam", db => db.residents.put("di", march_1))
  expect not is_allowed(each("ann", "di"), db => db.residents.put("di", march_1))
  expect not is_allowed("ann", db => db.residents.remove("bo"))
}

test "only a steward changes the house's settings" {
  expect is_allowed("sam", db => { db.house.time_zone = "Asia/Tokyo" })
  expect not is_allowed("ann", db => { db.house.time_zone = "Asia/Tokyo" })
}

test "only its author adds or removes a comment" {
  expect is_allowed("ann", db => db.comments.remove(("due", "1")))
  expect not is_allowed(each("bo", "sam"), db => db.comments.remove(("due", "1")))
  expect not is_allowed("bo", db => db.comments.put(("due", "2"), comment_by("ann")))
}

test "a rule's words and its closed votes never change" {
  expect not may_edit("ann", "proposed", it => { it.wording.title = "No violins" })
  expect not may_edit("sam", "due", it => it.closed_votes[0].tally.yes.push("cy"))
  expect not is_allowed("sam", db => db.book.remove("due"))
}

test "only a resident opens a vote, on a rule that's new or due" {
  expect is_allowed("bo", db => db.book.put("new", proposal_by("bo")))
  expect not is_allowed(each("bo", "sam"), db => db.book.put("new", proposal_by("sam")))

  called = OpenVote { caller_id: "bo", called_on: today }
  expect may_edit("bo", "due", it => { it.open_vote = called })
  expect not may_edit("bo", "renewed", it => { it.open_vote = called })
}

test "only current residents vote, each for themselves" {
  expect may_edit("bo", "winning", it => it.cast(2, "bo", :no))
  expect not may_edit(each("ann", "sam"), "winning", it => it.cast(2, "bo", :no))
  outsider = each("sam", "mal")
  expect not may_edit(outsider, "winning", it => it.cast(2, outsider, :no))
  expect not may_edit("cy", "losing", it => {
    it.open_vote = OpenVote { caller_id: "cy", called_on: today }
  })
}

test "only a steward closes a vote, though a proposer may withdraw" {
  expect may_edit("sam", each("winning", "losing"), it => close_renewal(edit it))
  expect not may_edit("ann", each("winning", "losing"), it => close_renewal(edit it))
  expect not may_edit("sam", "losing", it => { it.open_vote = none })
  expect may_edit("ann", "proposed", it => it.withdraw(everyone, today))
  expect not may_edit("bo", "proposed", it => it.withdraw(everyone, today))
}

test "each new term uses up an open vote" {
  expect not may_edit("sam", each("renewed", "winning"), it => {
    it.term = term.next(it.term, ["bo", "cy"], today)
  })
}

// Whether a steward may close a rule's renewal and give it this term.
fn may_grant(rule_id: Str, months: term.Months, first_day: Str, supporters: List<Text>) -> Bool {
  starts = term.date(first_day)
  may_edit("sam", rule_id, it => {
    close_renewal(edit it)
    it.term = term.Term {
      months,
      starts,
      lapses: starts.plus_months(months) else never,
      supporters,
    }
  })
}

test "a renewal doubles a term once, and doesn't put off its start" {
  expect may_grant("winning", 2, "2027-04-01", ["bo", "cy"])
  expect not may_grant("winning", each(1, 4), "2027-04-01", ["bo", "cy"])
  expect not may_grant("winning", 2, "2027-06-01", ["bo", "cy"])
}

test "a term's supporters are the residents who passed it" {
  expect not may_grant("winning", 2, "2027-04-01", everyone)
  expect not may_grant("losing", 2, "2027-04-01", [])
}

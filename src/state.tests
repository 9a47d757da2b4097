// These tests break each rule in `State.rules` on purpose. The mutations never do, so nothing else
// would notice if a rule were weakened or removed. Each names the rule that has to refuse, since
// another might refuse the same change.
import ./motion { ClosedMotion, Motion, OpenMotion }
import ./rule { ClosedVote, OpenVote }
import ./samples { adopted, date, up_for_renewal, with_motion, wording }
import ./term { Retirement, Term }

const march_1 = Date { year: 2027, month: 3, day: 1 }
const today = Date { year: 2027, month: 3, day: 21 }
const everyone: List<Text> = ["ann", "bo", "cy"]

const ann_out = Move {
  name: "Annie",
  direction: :moved_out,
  day: today,
  steward_id: "sam",
  steward_name: "Sam",
}

// Ann, Bo and Cy live here. Di and Sam, the steward, don't.
fn sample_house() -> State {
  var house = State {}
  for id in everyone { house.residents.insert(id, march_1) }
  house.names.insert("ann", "Annie")
  house.names.insert("sam", "Sam")
  house.moves.insert(("ann", 1), Private(row_owner, Move {
    ..ann_out,
    direction: :moved_in,
    day: march_1,
  }))

  var renewed = up_for_renewal(:yes), voted_down = unwanted()
  close_renewal(edit renewed)
  close_renewal(edit voted_down)

  // A fresh vote was called while Bo and Cy were away, before the renewed term had started.
  var reopened = copy renewed, popular = Rule(wording("No gongs"), "bo", today)
  reopened.call_vote("ann", ["ann"], today)
  for id in ["bo", "cy"] {
    reopened.cast(3, id, :yes)
    popular.cast(1, id, :yes)
  }

  var kept = with_motion(amendment, :no), repealed = with_motion(:repeal(""), :yes)
  close_motion(edit repealed)
  withdraw_motion(edit kept)

  house.book.insert("reopened", Private(row_owner, reopened))
  house.book.insert("popular", Private(row_owner, popular))
  house.book.insert("proposed", proposal_by("ann"))
  house.book.insert("left behind", proposal_by("di"))
  house.book.insert("due", Private(row_owner, adopted()))
  house.book.insert("winning", Private(row_owner, up_for_renewal(:yes)))
  house.book.insert("losing", Private(row_owner, up_for_renewal(:no)))
  house.book.insert("renewed", Private(row_owner, renewed))
  house.book.insert("unwanted", Private(row_owner, unwanted()))
  house.book.insert("voted down", Private(row_owner, voted_down))
  house.add_rule("amending", with_motion(amendment, :yes))
  house.add_rule("repealing", with_motion(:repeal("Too strict."), :yes))
  house.add_rule("keeping", with_motion(:repeal("Too strict."), :no))
  house.add_rule("kept", kept)
  house.add_rule("repealed", repealed)
  house.comments.insert(("due", "1"), comment_by("ann"))
  house.comments.insert(("due", "0"), comment_by("di"))
  house
}

// The name of the first rule that the change breaks, or none if it's allowed.
fn refusal(user_id: Str, day: Date = today, make_edit: fn(edit State)) -> Text? {
  before = sample_house()
  role = if user_id == "sam" { Role.steward } else { Role.member }
  var after = copy before, tx = saved_state.fake_tx(user_id, day.start_of_day(), role.rank())
  make_edit(edit after)
  saved_state.run_rules(before, after, edit tx)
  tx.broken_rule.map(it => Text(it.text()))
}

fn steward_tx() -> saved_state.Tx {
  saved_state.fake_tx("sam", today.start_of_day(), Role.steward.rank())
}

fn edit_refusal(user_id: Str, rule_id: Str, day: Date = today, make_edit: fn(edit Rule)) -> Text? {
  var saved = contents(sample_house().book.get(rule_id), private_rows.read_as(row_owner)) else never
  make_edit(edit saved)
  refusal(user_id, day: day, db => db.book.put(rule_id, Private(row_owner, saved)))
}

fn proposal_by(id: Str) -> Private<Rule> {
  Private(row_owner, Rule(wording("No drums"), id, today))
}

fn comment_by(author_id: Str) -> Private<Comment> {
  Private(row_owner, Comment { author_id, written: today.start_of_day(), text: "Agreed." })
}

fn close_renewal(edit saved: Rule) { _ = saved.close(2, "sam", everyone, today) }

test "only an admin gives a role" {
  giver = each(Role.member, Role.steward, Role.admin)
  var tx = saved_state.fake_tx("sam", today.start_of_day(), giver.rank())
  ann = members.add_account(edit tx, "ann", members.no_password(), database)
  members.set_role(edit tx, ann.id, Role.steward.rank(), members.allowed_by_app(), database)
  saved_state.run_rules(sample_house(), sample_house(), edit tx)
  broken = tx.broken_rule.map(it => Text(it.text()))
  expect if giver is :admin { broken is none } else { broken == "only an admin gives a role" }
}

test "only a steward can set someone else's name" {
  expect refusal(each("ann", "sam"), db => db.names.put("ann", "Ann")) is none
  expect refusal("bo", db => db.names.put("ann", "Ann"))
    == "only a steward can set someone else's name"
}

test "nobody's name is removed" {
  expect refusal(each("ann", "sam"), db => db.names.remove("ann")) == "nobody's name is removed"
}

test "only a steward changes who lives here" {
  broken = "only a steward changes who lives here"
  expect refusal("sam", db => db.move_in("di", steward_tx())) is none
  expect refusal(each("ann", "di"), db => db.residents.put("di", march_1)) == broken
  expect refusal("ann", db => db.residents.remove("bo")) == broken
  expect refusal("ann", db => db.departures.put("bo", march_1)) == broken
}

test "a listed move is never altered or removed" {
  (broken, user_id) = ("a listed move is never altered or removed", each("ann", "sam"))
  expect refusal(user_id, db => db.moves.remove(("ann", 1))) == broken
  expect refusal(user_id, db => db.moves.put(("ann", 1), Private(row_owner, ann_out))) == broken
}

// A steward moves Ann out, and lists this under each of these keys.
fn listing_refusal(keys: List<(Text, Int)>, move: Move) -> Text? {
  refusal("sam", db => {
    db.residents.remove("ann")
    for key in keys { db.moves.insert(key, Private(row_owner, move)) }
  })
}

test "each move is listed once, and nothing else is" {
  broken = "each move is listed once, and nothing else is"
  expect listing_refusal([("ann", 2)], ann_out) is none
  expect listing_refusal([], ann_out) == broken
  expect listing_refusal([("ann", 2), (each("ann", "bo"), 3)], ann_out) == broken
  expect refusal("sam", db => db.residents.put("di", today)) == broken
  expect refusal("sam", db => db.moves.put(("ann", 2), Private(row_owner, ann_out))) == broken
}

test "a move is listed last, with its name, direction, day and steward" {
  broken = "a move is listed last, with its name, direction, day and steward"
  expect listing_refusal([("ann", each(0, 3))], ann_out) == broken
  for wrong in [
    Move { ..ann_out, name: "Bo" },
    Move { ..ann_out, direction: :moved_in },
    Move { ..ann_out, day: march_1 },
    Move { ..ann_out, steward_id: "ann" },
    Move { ..ann_out, steward_name: "Annie" },
  ] {
    expect listing_refusal([("ann", 2)], wrong) == broken
  }
}

test "only a steward changes the house's settings" {
  expect refusal("sam", db => { db.house.time_zone = "Asia/Tokyo" }) is none
  expect refusal("ann", db => { db.house.time_zone = "Asia/Tokyo" })
    == "only a steward changes the house's settings"
}

test "the house's date doesn't go back once a rule has been proposed" {
  expect refusal("sam", db => { db.house.time_zone = "America/Chicago" })
    == "the house's date doesn't go back once a rule has been proposed"
}

test "only its author adds a comment, and only they or a steward remove it" {
  broken = "only its author adds a comment, and only they or a steward remove it"
  expect refusal("ann", db => db.comments.remove(("due", "1"))) is none
  expect refusal("sam", db => db.comments.remove(("due", "0"))) is none
  expect refusal("bo", db => db.comments.remove(("due", each("0", "1")))) == broken
  expect refusal("bo", db => db.comments.put(("due", "2"), comment_by("ann"))) == broken
  expect refusal("sam", db => db.comments.put(("due", "0"), comment_by(each("ann", "sam"))))
    == broken
}

test "while someone lives here, nobody else removes their comment" {
  broken = "while someone lives here, nobody else removes their comment"
  expect refusal("sam", db => db.comments.remove(("due", "1"))) == broken
  expect refusal("sam", db => {
    db.move_out("ann", steward_tx())
    db.comments.remove(("due", "1"))
  }) == broken

  expect refusal("sam", db => {
    db.move_in("di", steward_tx())
    db.comments.remove(("due", "0"))
  }) == broken
}

test "only a resident comments" {
  expect refusal("bo", db => db.comments.put(("due", "2"), comment_by("bo"))) is none
  outsider = each("sam", "di")
  expect refusal(outsider, db => db.comments.put(("due", "2"), comment_by(outsider)))
    == "only a resident comments"
}

test "a rule's words and its closed votes never change" {
  broken = "a rule's words and its closed votes never change"
  expect edit_refusal("ann", "proposed", it => { it.wording.title = "No violins" }) == broken
  expect edit_refusal("bo", "proposed", it => { it.proposer_id = "bo" }) == broken
  expect edit_refusal("ann", "proposed", it => { it.proposed_on = march_1 }) == broken
  expect edit_refusal("sam", "due", it => it.closed_votes[0].tally.yes.push("cy")) == broken
  expect edit_refusal("sam", "due", it => it.closed_votes.clear()) == broken
  expect refusal("sam", db => db.book.remove("due")) == broken
  expect refusal("sam", db => db.book.put("due", Private("sam", adopted()))) == broken
}

test "a new rule is its proposer's, and is put to a vote" {
  broken = "a new rule is its proposer's, and is put to a vote"
  expect refusal("bo", db => db.book.put("new", proposal_by("sam"))) == broken
  expect refusal("bo", db => db.add_rule("new", Rule(wording("No drums"), "bo", march_1))) == broken
  proposer = each("bo", "mal")
  unvoted = Rule { ..Rule(wording("No drums"), proposer, today), open_vote: none }
  expect refusal(proposer, db => db.add_rule("new", unvoted)) == broken
}

test "only a resident opens a vote, on a rule that's new or due" {
  broken = "only a resident opens a vote, on a rule that's new or due"
  expect refusal("bo", db => db.book.put("new", proposal_by("bo"))) is none
  expect refusal("sam", db => db.book.put("new", proposal_by("sam"))) == broken

  called = OpenVote { caller_id: "bo", called_on: today }
  expect edit_refusal("bo", "due", it => { it.open_vote = called }) is none
  expect edit_refusal("bo", "renewed", it => { it.open_vote = called }) == broken
  expect edit_refusal("cy", "due", it => { it.open_vote = called }) == broken
  expect edit_refusal("bo", "due", it => {
    it.open_vote = OpenVote { ..called, called_on: march_1 }
  }) == broken

  expect edit_refusal("bo", "proposed", it => { it.open_vote = called }) == broken
}

test "only current residents vote, each for themselves" {
  broken = "only current residents vote, each for themselves"
  expect edit_refusal("bo", "winning", it => it.cast(2, "bo", :no)) is none
  expect edit_refusal(each("ann", "sam"), "winning", it => it.cast(2, "bo", :no)) == broken
  outsider = each("sam", "mal")
  expect edit_refusal(outsider, "winning", it => it.cast(2, outsider, :no)) == broken
  expect edit_refusal("cy", "losing", it => {
    if edit it.open_vote is some(open) { open.ballots.clear() }
  }) == broken
}

test "only a steward closes a vote, though a proposer may withdraw" {
  broken = "only a steward closes a vote"
  expect edit_refusal("sam", each("winning", "losing"), it => close_renewal(edit it)) is none
  expect edit_refusal("ann", each("winning", "losing"), it => close_renewal(edit it)) == broken
  expect edit_refusal("sam", "losing", it => { it.open_vote = none }) == broken
  expect edit_refusal("ann", "proposed", it => it.withdraw(everyone, today)) is none
  expect edit_refusal("bo", "proposed", it => it.withdraw(everyone, today)) == broken
}

test "only a proposer who lives here withdraws, and never a renewal" {
  broken = "only a steward closes a vote"
  expect edit_refusal("sam", "proposed", it => it.withdraw(everyone, today)) == broken
  expect edit_refusal("di", "left behind", it => it.withdraw(everyone, today)) == broken
  expect edit_refusal(each("ann", "sam"), "losing", it => {
    close_renewal(edit it)
    it.closed_votes[1].outcome = :withdrawn
  }) == broken
}

test "each new term uses up an open vote" {
  (broken, id) = ("each new term uses up an open vote", each("renewed", "winning"))
  expect edit_refusal("sam", id, it => {
    it.term = term.next(it.term, ["bo", "cy"], it.term?.last_day() else never)
  }) == broken

  expect edit_refusal("sam", id, it => { it.term = term.next(it.term, ["ann"], today) }) == broken
}

// A steward closes a rule's renewal, and gives it this term.
fn grant_refusal(
  rule_id: Str,
  months: term.Months,
  first_day: Str,
  supporters: List<Text> = ["bo", "cy"],
  day: Date = today,
) -> Text? {
  starts = date(first_day)
  granted = Term { months, starts, lapses: starts.plus_months(months) else never, supporters }
  edit_refusal("sam", rule_id, day: day, it => {
    number = it.open_vote_number()
    _ = it.close(number, "sam", everyone, day)
    it.term = granted
    it.closed_votes[number - 1].granted = granted
  })
}

test "a renewal doubles a term once" {
  broken = "a term starts at a month, and doubles up to a year"
  expect grant_refusal("winning", 2, "2027-04-01") is none
  expect grant_refusal("winning", each(1, 4), "2027-04-01") == broken
  expect edit_refusal("sam", "winning", it => {
    close_renewal(edit it)
    if edit it.term is some(granted) { granted.lapses = date("2027-06-02") }
  }) == broken
}

const wrong_start = "a term starts when it's passed, or follows on"
const too_soon = "no term starts before the one before it has run out"

// The term that "winning" renews runs from March 1, and lapses on April 1.
test "a renewal on time neither loses its remaining days nor puts off its start" {
  day = each("2027-03-18", "2027-03-21", "2027-03-31")
  expect grant_refusal("winning", 2, "2027-04-01", day: date(day)) is none
  expect grant_refusal("winning", 2, each("2027-03-01", day), day: date(day)) == too_soon
  expect grant_refusal("winning", 2, "2027-06-01", day: date(day)) == wrong_start
}

test "a late renewal starts that day, and not at either end of the old term" {
  day = each("2027-04-02", "2027-09-09")
  expect grant_refusal("winning", 2, day, day: date(day)) is none
  expect grant_refusal("winning", 2, "2027-03-01", day: date(day)) == too_soon
  expect grant_refusal("winning", 2, "2027-04-01", day: date(day)) == wrong_start
}

test "an early vote changes neither a term's length nor its dates" {
  day = date("2027-03-17")
  expect grant_refusal("winning", 1, "2027-03-01", day: day) is none
  expect grant_refusal("winning", 2, "2027-03-01", day: day) == too_soon
  expect grant_refusal("winning", each(1, 2), "2027-03-17", day: day) == too_soon
  expect grant_refusal("winning", 1, "2027-04-01", day: day) == wrong_start
  expect grant_refusal("winning", 2, "2027-04-01", day: day)
    == "a term starts at a month, and doubles up to a year"
}

test "a first term starts that day, and a waiting term that's confirmed starts when it would have" {
  expect grant_refusal("popular", 1, "2027-03-21") is none
  expect grant_refusal("popular", 1, each("2027-03-20", "2027-03-22")) == wrong_start
  expect grant_refusal("reopened", 2, "2027-04-01") is none
  expect grant_refusal("reopened", 4, "2027-04-01") == too_soon
  expect grant_refusal("reopened", 2, "2027-03-21") == too_soon
  expect grant_refusal("reopened", 2, "2027-06-01") == wrong_start
}

test "a term's supporters are the residents who passed it" {
  broken = "a term's supporters are the residents who passed it"
  expect grant_refusal("winning", 2, "2027-04-01", everyone) == broken
  expect grant_refusal("losing", 2, "2027-04-01", []) == broken
}

// A steward closes a rule's renewal, but its record is wrong.
fn record_refusal(rule_id: Str, falsify: fn(edit ClosedVote)) -> Text? {
  edit_refusal("sam", rule_id, it => {
    close_renewal(edit it)
    falsify(edit it.closed_votes[1])
  })
}

test "a vote's record has its count, outcome, closer and date" {
  (broken, id) =
    ("a vote's record has its count, outcome, closer and date", each("winning", "losing"))
  expect record_refusal(id, it => { it.closer_id = "ann" }) == broken
  expect record_refusal(id, it => { it.closed_on = march_1 }) == broken
  expect record_refusal(id, it => it.tally.no.push("ann")) == broken
  expect record_refusal(id, it => it.uncounted.push("di")) == broken
  expect record_refusal(id, it => it.tally.silent.clear()) == broken
  expect record_refusal(id, it => { it.outcome = :too_few_voted }) == broken
}

test "a vote's record has the term that the rule got" {
  broken = "a vote's record has the term that the rule got"
  expect record_refusal("winning", it => { it.granted = none }) == broken
  expect record_refusal(each("winning", "losing"), it => { it.granted = adopted().term }) == broken
  for id in ["winning", "losing"] {
    expect record_refusal(id, it => { it.is_confirmation = true }) == broken
  }
}

test "a vote that passes can't leave the old term in place" {
  expect grant_refusal("winning", 1, "2027-03-01", ["ann", "bo"])
    == "a term starts at a month, and doubles up to a year"
}

// Ann and Di passed it. Di has left, and Bo and Cy have voted against it in a fresh vote.
fn unwanted() -> Rule {
  var saved = Rule(wording("No bells"), "di", march_1)
  for id in ["ann", "di"] { saved.cast(1, id, :yes) }
  _ = saved.close(1, "sam", ["ann", "di"], march_1)
  saved.call_vote("bo", everyone, march_1)
  for id in ["bo", "cy"] { saved.cast(2, id, :no) }
  saved
}

fn set_voted_down(edit saved: Rule, day: Date?) {
  if edit saved.term is some(latest) { latest.voted_down_on = day }
}

test "no move can bring back a rule that was rejected" {
  broken = "no move can bring back a rule that was rejected"
  expect edit_refusal("sam", "unwanted", it => close_renewal(edit it)) is none
  expect edit_refusal("sam", "unwanted", it => {
    close_renewal(edit it)
    set_voted_down(edit it, none)
  }) == broken

  expect edit_refusal(each("ann", "sam"), "voted down", it => set_voted_down(edit it, none))
    == broken
}

test "a rule is voted down on the day that it's rejected without its supporters" {
  broken = "a rule is voted down on the day that it's rejected without its supporters"
  for id in ["due", "unwanted", "voted down"] {
    expect edit_refusal("sam", id, it => set_voted_down(edit it, march_1)) == broken
  }

  for (id, day) in [("losing", today), ("unwanted", march_1)] {
    expect edit_refusal("sam", id, it => {
      close_renewal(edit it)
      set_voted_down(edit it, day)
    }) == broken
  }
}

// ## Motions

const amendment = Motion.amendment(wording("Quiet after eleven"))

fn close_motion(edit saved: Rule) { _ = saved.close_motion(1, "sam", everyone, today, "new") }
fn withdraw_motion(edit saved: Rule) { saved.withdraw_motion(1, everyone, today) }

fn opening_refusal(
  user_id: Str,
  rule_id: Str,
  motion: Motion = amendment,
  caller_id: Str = "bo",
  called_on: Date = today,
) -> Text? {
  edit_refusal(user_id, rule_id, it => {
    it.open_motion = OpenMotion { motion, vote: OpenVote { caller_id, called_on } }
  })
}

test "only a resident opens a motion, and it would change something" {
  broken = "only a resident opens a motion, and it would change something"
  expect opening_refusal("bo", each("renewed", "winning", "voted down", "kept")) is none
  expect opening_refusal("cy", "due") == broken
  expect opening_refusal("sam", "due", caller_id: "sam") == broken
  expect opening_refusal("bo", "due", called_on: march_1) == broken
  expect opening_refusal("bo", "due", motion: :amendment(adopted().wording)) == broken
  expect edit_refusal("bo", "repealing", it => {
    if edit it.open_motion is some(open) { open.motion = amendment }
  }) == broken
}

test "only current residents vote on a motion, each for themselves" {
  broken = "only current residents vote, each for themselves"
  expect edit_refusal("cy", "amending", it => it.cast_on_motion(1, "cy", :no)) is none
  expect edit_refusal("bo", "amending", it => it.cast_on_motion(1, "cy", :no)) == broken
  expect edit_refusal("sam", "amending", it => it.cast_on_motion(1, "sam", :no)) == broken
  expect edit_refusal("bo", "keeping", it => {
    if edit it.open_motion is some(open) { open.vote.ballots.clear() }
  }) == broken
}

test "only a steward closes a motion, though its proposer may withdraw it" {
  broken = "only a steward closes a motion"
  expect edit_refusal("bo", "keeping", it => withdraw_motion(edit it)) is none
  expect edit_refusal(each("ann", "sam"), "keeping", it => withdraw_motion(edit it)) == broken
  expect edit_refusal("sam", "keeping", it => close_motion(edit it)) is none
  expect edit_refusal("bo", "keeping", it => close_motion(edit it)) == broken
  expect edit_refusal("sam", "keeping", it => { it.open_motion = none }) == broken
}

test "a closed motion never changes" {
  broken = "a rule's words and its closed votes never change"
  expect edit_refusal("sam", "kept", it => it.closed_motions.clear()) == broken
  expect edit_refusal("bo", "kept", it => { it.closed_motions[0].motion = :repeal("") }) == broken
}

// Bo withdraws a motion, but its record is wrong.
fn motion_record_refusal(falsify: fn(edit ClosedMotion)) -> Text? {
  edit_refusal("bo", "keeping", it => {
    withdraw_motion(edit it)
    falsify(edit it.closed_motions[0])
  })
}

test "a motion's record has what was proposed, and how it went" {
  broken = "a motion's record has what was proposed, and how it went"
  expect motion_record_refusal(it => { it.motion = :repeal("") }) == broken
  expect motion_record_refusal(it => { it.proposer_id = "ann" }) == broken
  expect motion_record_refusal(it => { it.proposed_on = march_1 }) == broken
  expect motion_record_refusal(it => it.vote.tally.no.clear()) == broken
}

test "a motion that doesn't pass changes nothing about its rule" {
  expect edit_refusal("bo", "keeping", it => {
    withdraw_motion(edit it)
    it.cast(2, "bo", :no)
  }) == "a motion that doesn't pass changes nothing about its rule"
}

// A steward closes a rule's motion, and then makes this edit to it.
fn closing_refusal(rule_id: Str, falsify: fn(edit Rule)) -> Text? {
  edit_refusal("sam", rule_id, it => {
    close_motion(edit it)
    falsify(edit it)
  })
}

fn set_retirement(edit saved: Rule, ending: Retirement?) {
  if edit saved.term is some(latest) { latest.retirement = ending }
}

test "only an amendment that passes gives a term, of a month from that day" {
  broken = "only an amendment that passes gives a term, of a month from that day"
  month = term.next(none, ["ann", "cy"], today)
  for id in ["repealing", "keeping"] {
    expect closing_refusal(id, it => { it.closed_motions[0].vote.granted = month }) == broken
  }

  wrong_terms: List<Term?> = [
    none,
    Term { ..month, months: 2, lapses: date("2027-05-21") },
    Term { ..month, lapses: date("2027-05-21") },
    Term { ..month, supporters: everyone },
    Term { ..month, voted_down_on: today },
    term.next(none, ["ann", "cy"], march_1),
  ]
  for wrong in wrong_terms {
    expect closing_refusal("amending", it => { it.closed_motions[0].vote.granted = wrong })
      == broken
  }
}

test "a retired rule is never in force again" {
  broken = "a retired rule is never in force again, and has no open vote"
  expect edit_refusal("sam", "repealing", it => close_motion(edit it)) is none
  expect closing_refusal("repealing", it => set_retirement(edit it, none)) == broken
  expect edit_refusal("sam", "repealed", it => set_retirement(edit it, none)) == broken
}

test "a rule is retired exactly when a motion on it passes, and only once" {
  broken = "a rule is retired exactly when a motion on it passes, and only once"
  ending = each(
    Retirement { day: march_1, replacement_id: none },
    Retirement { day: today, replacement_id: "due" },
  )
  expect closing_refusal("repealing", it => set_retirement(edit it, ending)) == broken
  for id in ["due", "repealed"] {
    expect edit_refusal("sam", id, it => set_retirement(edit it, ending)) == broken
  }
}

test "a vote is overtaken exactly when a motion on its rule passes" {
  broken = "a vote is overtaken exactly when a motion on its rule passes"
  expect record_refusal("losing", it => { it.outcome = :overtaken }) == broken
  expect edit_refusal("sam", "repealing", it => {
    close_renewal(edit it)
    close_motion(edit it)
    it.closed_votes[1].granted = it.term
  }) == broken

  expect closing_refusal("keeping", it => { it.closed_motions[0].vote.outcome = :overtaken })
    == broken
}

test "an amendment takes effect whole or not at all" {
  broken = "an amendment takes effect whole or not at all"
  var original = with_motion(amendment, :yes)
  close_motion(edit original)
  new = original.closed_motions[0].replacement("amending") else never
  expect saving_refusal([("amending", original), ("new", new)]) is none
  expect saving_refusal([("amending", original)]) == broken
  expect saving_refusal([("new", Rule { ..new, replaces_id: each("amending", "repealed", "new") })])
    == broken
  expect saving_refusal([("amending", original), ("new", new), ("twin", new)]) == broken
  for wrong in [
    Rule { ..new, wording: wording("Free rent") },
    Rule { ..new, term: adopted().term },
  ] {
    expect saving_refusal([("amending", original), ("new", wrong)]) == broken
  }
}

fn saving_refusal(rules: List<(Text, Rule)>) -> Text? {
  refusal("sam", db => {
    for (id, saved) in rules { db.put_rule(id, saved) }
  })
}

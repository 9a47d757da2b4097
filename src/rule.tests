import ./samples { adopted, date, up_for_renewal, with_motion, wording }

const house: List<Text> = ["ann", "bo", "cy"]

test "a renewal doubles the term, and its voters become the supporters" {
  var rule = up_for_renewal(:yes)
  expect rule.close(2, "sam", house, date("2027-03-21")).outcome() is :passed
  expect rule.term == Term {
    months: 2,
    starts: date("2027-04-01"),
    lapses: date("2027-06-01"),
    supporters: ["bo", "cy"],
  }
}

test "a renewal that fails leaves the term to run out, and can be called again" {
  var rule = up_for_renewal(:no)
  expect rule.close(2, "sam", house, date("2027-03-21")).outcome() is :rejected
  expect rule.term == adopted().term
  rule.call_vote("ann", house, date("2027-03-22"))
  expect rule.find_open_vote(3).ballots.is_empty()
}

test "a request for a closed vote is refused, even when the next one is open" {
  var rule = up_for_renewal(:yes)
  expect rule.close(each(-1, 1, 3), "sam", house, date("2027-03-21")) fails _
  expect rule.cast(1, "ann", :no) fails _
  expect rule == up_for_renewal(:yes)
}

test "a vote can't be called early, or over one that's open" {
  var rule = adopted(), renewing = up_for_renewal(:yes)
  expect rule.call_vote("cy", house, date("2027-03-17")) fails e and e.message.contains("isn't due")
  expect renewing.call_vote("ann", house, date("2027-03-21")) fails e
    and e.message.contains("already open")
}

test "a proposal can be withdrawn for good, but a renewal can't" {
  today = date("2027-03-21")
  var proposal = Rule(wording("No drums"), "ann", today), renewing = up_for_renewal(:no)
  proposal.withdraw(house, today)
  expect proposal.closed_votes[0].outcome is :withdrawn
  expect proposal.call_vote("ann", house, today) fails e and e.message.contains("never passed")
  expect renewing.withdraw(house, today) fails e and e.message.contains("can't be withdrawn")
}

test "however a vote ends, its record has the voters who had moved out" {
  today = date("2027-03-01")
  var rule = Rule(wording("No drums"), "ann", today)
  rule.cast(1, "di", each(Choice.yes, Choice.no, Choice.abstain))
  rule.cast(1, "bo", :yes)
  if each(true, false) {
    rule.withdraw(house, today)
  } else {
    _ = rule.close(1, "sam", house, today)
  }

  expect rule.closed_votes[0].uncounted == ["di"]
}

test "a house that renews a rule whenever it can serves every shorter term before a year's" {
  var rule = adopted()
  for today in date("2027-03-01").through(date("2028-06-01")) {
    rule.call_vote("ann", house, today) catch e {
      expect e.message.contains("isn't due")
      continue
    }

    number = rule.open_vote_number()
    for id in house { rule.cast(number, id, :yes) }
    _ = rule.close(number, "sam", house, today)
  }

  expect rule.closed_votes.filter_map(it => it.granted).map(it => "{it.months} from {it.starts}")
    == [
      "1 from 2027-03-01", "2 from 2027-04-01", "4 from 2027-06-01", "8 from 2027-10-01",
      "12 from 2028-06-01",
    ]
}

// ## Motions

test "a motion that passes retires the rule for good, and overtakes its renewal" {
  (motion, replacement_id) =
    each<(Motion, Text?)>((:amendment(wording("No noise")), "new"), (:repeal(""), none))
  today = date("2027-03-21")
  var rule = with_motion(motion, :yes)
  expect rule.close_motion(1, "sam", ["ann", "cy"], today, "new").outcome() is :passed
  expect rule.closed_votes[1] == ClosedVote {
    closer_id: "sam",
    closed_on: today,
    tally: Tally { yes: ["cy"], no: [], abstained: [], silent: ["ann"] },
    outcome: :overtaken,
    granted: none,
    uncounted: ["bo"],
  }

  for day in [today, date("9999-12-31")] {
    expect rule.term?.standing(house, day) == :retired(Retirement { day: today, replacement_id })
    expect rule.call_vote("ann", house, day) fails e and e.message.contains("is retired")
    expect rule.propose_motion(motion, "ann", day) fails e and e.message.contains("is retired")
    expect rule.close(2, "sam", house, day) fails e and e.message.contains("already been closed")
    expect rule.close_motion(1, "sam", house, day, "newer") fails e
      and e.message.contains("already been closed")
  }
}

test "an amendment's words become a rule with one month, and its voters as supporters" {
  var rule = with_motion(:amendment(wording("Quiet after eleven")), :yes)
  _ = rule.close_motion(1, "sam", house, date("2027-03-21"), "new")
  expect rule.closed_motions[0].replacement("old") == Rule {
    wording: wording("Quiet after eleven"),
    proposer_id: "bo",
    proposed_on: date("2027-03-20"),
    term: Term {
      months: 1,
      starts: date("2027-03-21"),
      lapses: date("2027-04-21"),
      supporters: ["ann", "cy"],
    },
    open_vote: none,
    replaces_id: "old",
  }
}

test "a motion that fails leaves the rule and its renewal alone, even if it lacks supporters" {
  var rule = with_motion(each(Motion.amendment(wording("No noise")), Motion.repeal("")), :no)
  expect rule.close_motion(1, "sam", ["ann", "cy"], date("2027-03-21"), "new").outcome()
    is :rejected
  expect Rule { ..rule, closed_motions: [] } == up_for_renewal(:yes)
  expect rule.closed_motions[0].replacement("old") is none
}

// A rule that has lost its supporters, and the vote that confirms it, renews it or votes it down.
import test_tabs { css }
import server/scenarios { day, kill, move_clock, start, wait }
import ./book
import ./main { play }
import ./scenes {
  call_vote_as, close_vote, everyone, move_in_all, moved_in, passed, record_move_in,
  record_move_out, reject, renew, shelves, signed_in, terms_in_force, vote_on,
}

test "a fresh vote brings back a rule whose supporters have left" with scenarios, test_tabs {
  play(() => {
    (ann, _) = (moved_in("ann"), moved_in("bo"))
    id = passed(["bo"], "No drums")
    wait(day * 4)
    record_move_out("bo")
    tab = ann.open_tab("/")
    tab.click("Call a fresh vote: No drums")
    tab.click("For: No drums")
    tab.visit("/")
    expect shelves(tab) == ["", "No drums", ""] and tab.is_visible("Vote is open: No drums")

    expect close_vote(id) is :passed
    tab.reload()
    expect shelves(tab) == ["No drums", "", ""]
    expect tab.texts(css(".time-left small")) == ["Through Mar 31, 2027", "Term: 1 month"]
  })
}

test "a rule that lost its fresh vote stays out when a supporter comes back" with scenarios {
  play(() => {
    move_in_all(everyone)
    ann = signed_in("ann")
    id = passed(["ann", "bo"], "No drums")
    record_move_out("bo")
    reject(id, ["ann", "cy", "di"])
    record_move_in("bo")
    shown = ann.send(Server.book.read())
    expect shown.in_force.is_empty() and shown.lapsed.size == 1
  })
}

// Ann and Bo passed a rule on March 1. It's now March 5, Bo has left, and Cy has called a vote.
// Returns its id.
fn up_for_a_fresh_vote() -> Text {
  move_in_all(everyone)
  id = passed(["ann", "bo"], "No drums")
  move_clock(day * 4)
  record_move_out("bo")
  call_vote_as("cy", id)
  id
}

// That vote was rejected on March 6. It's now March 7, and Bo is back. Returns its id.
fn voted_down() -> Text {
  id = up_for_a_fresh_vote()
  vote_on(id, no: ["ann", "cy", "di"])
  move_clock(day)
  expect close_vote(id) is :rejected
  move_clock(day)
  record_move_in("bo")
  id
}

test "a rule that's voted down is listed with the lapsed ones, with that day"
    with scenarios, test_tabs {
  play(() => {
    id = voted_down()
    kill()
    start([])
    move_clock(day * each(0, 60))
    tab = signed_in("bo").open_tab("/")
    expect shelves(tab) == ["", "", "No drums"]
    expect tab.texts(css("#lapsed small")) == ["Voted down on Mar 6, 2027"]
    expect tab.is_visible("Call a fresh vote: No drums")
    tab.visit("/rules/{id}")
    expect tab.texts(css(".wording .badge")) == ["Voted down on Mar 6, 2027"]
    expect tab.is_visible("It would have run through Mar 31, 2027.")
    expect tab.texts(css("aside small"))
      == ["It stays out of force, whoever moves, until it passes a vote."]
  })
}

test "a rule that was voted down is in force as soon as it passes a vote" with scenarios {
  play(() => {
    (closing_day, expected) = each(
      (10, "1 from 2027-03-01 through 2027-03-31 by cy, di"),
      (20, "2 from 2027-04-01 through 2027-05-31 by cy, di"),
    )
    id = voted_down()
    call_vote_as("cy", id)
    vote_on(id, yes: ["cy", "di"])
    expect terms_in_force().is_empty()
    move_clock(day * (closing_day - 7))
    expect close_vote(id) is :passed
    expect terms_in_force() == [expected]
  })
}

test "a rule isn't voted down if too few voted" with scenarios {
  play(() => {
    id = up_for_a_fresh_vote()
    vote_on(id, no: ["cy"])
    expect close_vote(id) is :too_few_voted
    move_clock(day * 2)
    record_move_in("bo")
    expect terms_in_force() == ["1 from 2027-03-01 through 2027-03-31 by ann, bo"]
  })
}

test "a rule isn't voted down if its supporter is back in time, and the steward sees which it is"
    with scenarios, test_tabs {
  play(() => {
    id = up_for_a_fresh_vote()
    vote_on(id, no: ["ann", "cy", "di"])
    failing = "It will fail, since it needs more votes for than against."
    expect forecast() == "{failing} That votes the rule down."
    record_move_in("bo")
    expect forecast() == "{failing} The rule keeps the rest of its term."
    expect close_vote(id) is :rejected
    expect terms_in_force() == ["1 from 2027-03-01 through 2027-03-31 by ann, bo"]
  })
}

// What the steward's closing dialog says.
fn forecast() -> Text {
  tab = signed_in("admin").open_tab("/votes")
  tab.click("Close vote: No drums")
  said = tab.texts(css(".forecast")).join(" ")
  tab.close()
  said
}

test "a rule that's voted down takes its place among the lapsed by that day" with scenarios {
  play(() => {
    move_in_all(["ann", "bo"])
    _ = passed(["ann"], "Ended on March 31")
    move_clock(day * 9)
    id = passed(["bo"], "Voted down on March 10")
    record_move_out("bo")
    reject(id, ["ann"])
    move_clock(day * 25)
    expect signed_in("ann").send(Server.book.read()).lapsed.map(it => it.wording.title)
      == ["Ended on March 31", "Voted down on March 10"]
  })
}

// Ann, Cy and Di vote for the rule, and that's closed this long after March 5. Returns what the
// open vote and the closing dialog said, and then what its past votes and the minutes say.
fn pass_the_fresh_vote(days_later: Int) -> List<Text> {
  id = up_for_a_fresh_vote()
  vote_on(id, yes: ["ann", "cy", "di"])
  move_clock(day * days_later)
  tab = signed_in("ann").open_tab("/rules/{id}")
  var said = tab.texts(css(".stakes")).map(it => it.replace("Called by cy on Mar 5, 2027. ", ""))
  said.push(forecast())
  expect close_vote(id) is :passed
  tab.reload()
  said.push(tab.texts(css(".granted"))[0])
  tab.visit("/minutes")
  said.push(tab.texts(css("tbody td"))[6])
  said
}

test "a vote that passes with 15 days left leaves the term unchanged, and says so"
    with scenarios, test_tabs {
  play(() => {
    expect pass_the_fresh_vote(12) == [
      "Passing today would confirm it, with its term unchanged: 1 month, through Mar 31, 2027.",
      "It will pass, and be in force through Mar 31, 2027. Its term is unchanged.",
      "Term unchanged: 1 month, Mar 1, 2027 to Mar 31, 2027",
      "Term unchanged",
    ]
    expect terms_in_force() == ["1 from 2027-03-01 through 2027-03-31 by ann, cy, di"]
  })
}

test "a vote that passes with 14 days left renews the rule, and says so" with scenarios, test_tabs {
  play(() => {
    expect pass_the_fresh_vote(13) == [
      "Passing today would give it 2 months, through May 31, 2027. That term would start on Apr 1, 2027.",
      "It will pass, and be in force through May 31, 2027.",
      "2 months, Apr 1, 2027 to May 31, 2027",
      "2 months",
    ]
    expect terms_in_force() == ["2 from 2027-04-01 through 2027-05-31 by ann, cy, di"]
  })
}

test "a vote that passes after the term's end renews the rule from that day, and says so"
    with scenarios, test_tabs {
  play(() => {
    expect pass_the_fresh_vote(36) == [
      "Passing today would give it 2 months, through Jun 9, 2027. That term would start on Apr 10, 2027.",
      "It will pass, and be in force through Jun 9, 2027.",
      "2 months, Apr 10, 2027 to Jun 9, 2027",
      "2 months",
    ]
    expect terms_in_force() == ["2 from 2027-04-10 through 2027-06-09 by ann, cy, di"]
  })
}

test "a fresh vote before a renewed term has started leaves that term unchanged" with scenarios {
  play(() => {
    move_in_all(everyone)
    id = passed(["ann", "bo"], "No drums")
    move_clock(day * 19)
    renew(id, ["ann", "bo"])
    move_clock(day * 2)
    record_move_out("bo")
    move_clock(day)
    renew(id, ["cy", "ann"])
    expect terms_in_force() == ["2 from 2027-04-01 through 2027-05-31 by ann, cy"]
  })
}

test "a fresh vote whose supporter is back isn't called a renewal until it would be one"
    with scenarios, test_tabs {
  play(() => {
    _ = up_for_a_fresh_vote()
    ann = signed_in("ann")
    record_move_in("bo")
    expect ann.open_tab("/votes").texts(css(".vote .badge")) == ["Fresh vote"]
    move_clock(day * 13)
    expect ann.open_tab("/votes").texts(css(".vote .badge")) == ["Renewal"]
  })
}

// These scenes call the server directly, as anyone could.
import server/scenarios
import ./book
import ./main { play }
import ./minutes
import ./rule_page
import ./samples { amendment, date, wording }
import ./scenes {
  Timing, at_eleven, at_ten, call_vote_as, close_vote, count_of, everyone, invited, joined,
  move_in_all, passed, propose_as, proposed, quiet_hours, race, record_move_out, replacement_of,
  signed_in, skip_to, terms_in_force, vote_on,
}

test "a rule has one motion open at most" with scenarios {
  play(() => {
    id = quiet_hours("04-10")
    propose_as("cy", id, each(amendment(at_eleven), Motion.repeal("")))
    for second in [amendment("Quiet from midnight"), Motion.repeal("")] {
      expect propose_as("di", id, second) fails e and e.message.contains("already open")
    }
  })
}

test "an amendment has to change the topic, the title or the details" with scenarios {
  play(() => {
    (id, same) = (quiet_hours("04-10"), wording(at_ten))
    expect propose_as("cy", id, :amendment(same)) fails e and e.message.starts_with("Change the")
    for i, changed in [Wording { ..same, topic: :other }, Wording { ..same, details: "Indoors." }] {
      propose_as("cy", id, :amendment(changed))
      signed_in("cy").send(Server.motions.withdraw(id, i + 1))
    }
  })
}

test "the server refuses a reason of 1,001 characters" with scenarios {
  play(() => {
    (id, cy) = (quiet_hours("04-10"), signed_in("cy"))
    var request = cy.new_call(Server.motions.repeal(id, "REASON"))
    request.body = request.body.replace("REASON", "x".repeat(1_001))
    expect request.send().status() == 400
    expect cy.send(Server.open_votes.list()).is_empty()
  })
}

test "there's no motion on a proposal that hasn't passed" with scenarios {
  play(() => {
    move_in_all(everyone)
    (open, failed) = (proposed("ann", "No drums"), proposed("ann", "No tubas"))
    expect close_vote(failed) is :too_few_voted
    for id in [open, failed] {
      for motion in [amendment(at_eleven), Motion.repeal("")] {
        expect propose_as("ann", id, motion) fails e and e.message.contains("hasn't passed")
      }
    }
  })
}

test "a stranger, someone who has left and the steward have no say in a motion" with scenarios {
  play(() => {
    id = quiet_hours("04-10")
    other = passed(["ann", "cy"], "No drums")
    propose_as("bo", id, :repeal(""))
    record_move_out("bo")
    _ = joined("mal")
    for name in ["bo", "mal", "admin"] {
      outsider = signed_in(name)
      expect outsider.send(Server.motions.cast(id, 1, :yes)) fails e and e.kind is :forbidden
      expect outsider.send(Server.motions.withdraw(id, 1)) fails e and e.kind is :forbidden
      for motion in [amendment(at_eleven), Motion.repeal("")] {
        expect propose_as(name, other, motion) fails e and e.kind is :forbidden
      }
    }

    propose_as("ann", other, :repeal(""))
  })
}

test "only its proposer withdraws a motion, and what was meant for it doesn't land on the next"
    with scenarios {
  play(() => {
    id = quiet_hours("04-10")
    propose_as("di", id, :repeal(""))
    withdrawal = Server.motions.withdraw(id, 1)
    expect signed_in("ann").send(withdrawal) fails e and e.kind is :forbidden
    signed_in("di").send(withdrawal)
    propose_as(each("cy", "di"), id, :repeal(""))
    expect signed_in("di").send(withdrawal) fails e and e.message.contains("already been closed")
    expect signed_in("bo").send(Server.motions.cast(id, 1, :yes)) fails e
      and e.message.contains("already been closed")
    expect count_of(id, :motion).tally.silent.size == 4
  })
}

test "a motion stays open if a resident closes it, or its count has changed" with scenarios {
  play(() => {
    id = quiet_hours("04-10")
    propose_as("cy", id, amendment(at_eleven))
    vote_on(id, :motion, yes: ["bo", "cy"])
    closing = Server.motions.close(Seen.of(count_of(id, :motion)))
    expect signed_in("cy").send(closing) fails e and e.kind is :forbidden
    vote_on(id, :motion, yes: ["di"])
    expect signed_in("admin").send(closing) fails e and e.message.contains("The count has changed")
    expect terms_in_force() == ["2 from 2027-04-01 through 2027-05-31 by ann, bo"]
  })
}

test "whatever its words and its ballots, an amendment makes just the rule that was voted on" (
  words: Wording,
  others: [Choice?; 2],
) with scenarios {
  set_time_limit(3m)
  original = Wording { topic: :chores, title: "Wash up", details: "By noon." }
  if words == original { return }  // That's no amendment, and is refused.
  play(() => {
    move_in_all(everyone)
    ann = signed_in("ann")
    id = ann.send(Server.voting.propose(original))
    vote_on(id, yes: ["ann", "bo"])
    expect close_vote(id) is :passed
    propose_as("di", id, :amendment(words))

    // Ann and Bo are for it, and so it passes unless both of the others are against.
    vote_on(id, :motion, yes: ["ann", "bo"])
    var backers: List<Text> = ["ann", "bo"]
    for i, name in ["cy", "di"] {
      choice = others[i] else continue
      signed_in(name).send(Server.motions.cast(id, 1, choice))
      if choice is :yes { backers.push(name) }
    }

    skip_to("03-10")
    passes = others != [some(:no), some(:no)]
    expect (close_vote(id, :motion) is :passed) == passes
    if not passes { return }
    expect ann.send(Server.book.read()).in_force.map(it => it.wording) == [words]
    expect ann.send(Server.rule_page.read(replacement_of(id))).wording == words
    expect terms_in_force() == ["1 from 2027-03-10 through 2027-04-09 by {backers.join(", ")}"]
  })
}

// ## Beside a renewal

// It's May 22, and everyone has voted for both a renewal and an amendment. Each is the third of its
// kind, so neither its number nor its count tells it from the other. Returns the rule's id.
fn with_both_open(is_renewal_first: Bool = true) -> Text {
  id = quiet_hours("05-20")
  for number in 1..=2 {
    propose_as("cy", id, :repeal(""))
    signed_in("cy").send(Server.motions.withdraw(id, number))
  }

  if is_renewal_first { call_vote_as("ann", id) }
  propose_as("cy", id, amendment(at_eleven))
  if not is_renewal_first { call_vote_as("ann", id) }
  vote_on(id, :motion, yes: everyone)
  expect count_of(id).tally.yes.is_empty()
  vote_on(id, yes: everyone)
  skip_to("05-22")
  id
}

fn expect_one_replacement(id: Str, was_renewed: Bool) {
  renewal = if was_renewed { "rule passed 4 for 4" } else { "rule overtaken 4 for 0" }
  closed =
    signed_in("admin").send(Server.minutes.list()).filter(it => it.closed_on == date("2027-05-22"))
  expect closed.map(it => "{it.subject.name} {it.outcome.name} {it.yes} for {it.months else 0}")
    == ["amendment passed 4 for 1", renewal]
  skip_to("06-01")
  expect terms_in_force() == ["1 from 2027-05-22 through 2027-06-21 by ann, bo, cy, di"]
  expect signed_in("admin").send(Server.book.read()).retired.map(it => it.id) == [id]
  expect signed_in("admin").send(Server.open_votes.list()).is_empty()
}

test "an amendment that's closed first overtakes the renewal" with scenarios {
  play(() => {
    id = with_both_open(each(true, false))
    stale = Server.voting.close(Seen.of(count_of(id)))
    expect close_vote(id, :motion) is :passed
    expect signed_in("admin").send(stale) fails e and e.message.contains("already been closed")
    expect_one_replacement(id, false)
  })
}

test "a renewal that's closed first passes, and the amendment keeps its ballots" with scenarios {
  play(() => {
    id = with_both_open(each(true, false))
    expect close_vote(id) is :passed
    expect terms_in_force() == ["4 from 2027-06-01 through 2027-09-30 by ann, bo, cy, di"]
    expect close_vote(id, :motion) is :passed
    expect_one_replacement(id, true)
  })
}

test "a close that was meant for one of a rule's votes doesn't land on the other" with scenarios {
  play(() => {
    id = with_both_open()
    steward = signed_in("admin")
    expect steward.send(Server.voting.close(Seen.of(count_of(id, :motion)))) fails e
      and e.message == "That vote is a motion."
    expect steward.send(Server.motions.close(Seen.of(count_of(id)))) fails e
      and e.message == "That vote isn't a motion."
    expect steward.send(Server.open_votes.list()).size == 2
  })
}

test "stewards who close both votes at once replace the rule once" (timing: Timing) with scenarios {
  set_time_limit(3m)
  play(() => {
    id = with_both_open()
    [sam, sue, sid] = ["sam", "sue", "sid"].map(name => invited(name, :steward).0) else never
    renewing = sam.new_call(Server.voting.close(Seen.of(count_of(id))))
    amending = Server.motions.close(Seen.of(count_of(id, :motion)))
    replies = race([renewing, sue.new_call(amending), sid.new_call(amending)], timing)
    expect replies[1..].count(reply => reply.status() == 200) == 1
    expect replies.all(reply => reply.status() == 200 or reply.contains("already been closed"))
    expect_one_replacement(id, replies[0].status() == 200)
  })
}

test "of four residents who propose a motion at once, one succeeds" (timing: Timing)
    with scenarios {
  set_time_limit(3m)
  play(() => {
    id = quiet_hours("04-10")
    replies =
      race(everyone.map(name => signed_in(name).new_call(Server.motions.repeal(id, name))), timing)
    expect replies.count(reply => reply.contains("already open")) == 3
    winner = everyone[replies.find_where(reply => reply.status() == 200) else never]
    expect signed_in("admin").send(Server.open_votes.list()).map(it => it.caller) == [winner]
  })
}

test "an amendment takes effect whole and once, even if the server crashes or its disk fails"
    with scenarios {
  play(() => {
    id = with_both_open()
    closing = Server.motions.close(Seen.of(count_of(id, :motion)))
    same_call = signed_in("admin").with_header("idempotency-key", "closing")
    _ = simulate(() => same_call.post_call(closing))
    shown = signed_in("admin").send(Server.book.read())
    open = signed_in("admin").send(Server.open_votes.list())
    titles = shown.in_force.map(it => Text(it.wording.title)).join(", ")
    expect (titles, open.size)
      == if shown.retired.is_empty() { (at_ten, 2) } else { (at_eleven, 0) }
    expect same_call.send(closing) is :passed
    expect_one_replacement(id, false)
  })
}

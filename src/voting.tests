// Most of these scenes call the server directly, as anyone could.
import test_tabs
import server/scenarios { becomes_true, day, kill, move_clock, start, wait }
import ./book
import ./main { play }
import ./minutes
import ./moves
import ./residents
import ./rule_page
import ./samples { wording }
import ./scenes {
  Timing, call_vote_as, close_vote, count_of, everyone, id_of, invited, joined, move_in_all,
  moved_in, passed, proposed, race, record_move_in, record_move_out, signed_in, vote_on,
}

test "a stranger, someone who has left and a steward who lives elsewhere have no say"
    with scenarios {
  play(() => {
    (_, former) = (moved_in("ann"), moved_in("bo"))
    (due, open) = (passed(["ann", "bo"], "No drums"), proposed("bo", "No tubas"))
    record_move_out("bo")
    for outsider in [former, joined("mal"), signed_in("admin")] {
      expect outsider.send(Server.voting.cast(open, 1, :yes)) fails e
        and e.message == "Only current residents may vote."
      expect outsider.send(Server.voting.call_vote(due)) fails e and e.kind is :forbidden
      expect outsider.send(Server.voting.withdraw(open)) fails e and e.kind is :forbidden
      expect outsider.send(Server.voting.propose(wording("Free rent"))) fails e
        and e.kind is :forbidden
    }
  })
}

test "a resident can't close a vote, withdraw another's proposal or renew early" with scenarios {
  play(() => {
    (ann, bo) = (moved_in("ann"), moved_in("bo"))
    (new, open) = (passed(["ann"], "No drums"), proposed("ann", "No tubas"))
    expect ann.send(Server.voting.close(Seen.of(count_of(open)))) fails e and e.kind is :forbidden
    expect bo.send(Server.voting.withdraw(open)) fails e and e.kind is :forbidden
    expect bo.send(Server.voting.call_vote(new)) fails e and e.message.contains("isn't due yet")
    expect bo.send(Server.voting.cast("nothing", 1, :yes)) fails e and e.kind is :not_found
  })
}

test "a resident's last ballot is the one that counts, until the vote is closed" with scenarios {
  play(() => {
    ann = moved_in("ann")
    id = proposed("ann", "No drums")
    for choice in [Choice.yes, Choice.yes, Choice.no] {
      ann.send(Server.voting.cast(id, 1, choice))
    }

    expect count_of(id).tally.yes.is_empty() and count_of(id).tally.no.size == 1
    expect close_vote(id) is :rejected
    expect ann.send(Server.voting.cast(id, 1, :yes)) fails e
      and e.message.contains("already been closed")
  })
}

test "someone who votes and then moves out doesn't decide the vote" with scenarios {
  play(() => {
    move_in_all(["ann", "bo", "cy"])
    id = proposed("ann", "No drums")
    vote_on(id, yes: ["ann", "bo"], no: ["cy"])
    before_the_move = count_of(id)
    record_move_out("bo")
    expect signed_in("admin").send(Server.voting.close(Seen.of(before_the_move))) fails e
      and e.message.contains("The count has changed")
    expect close_vote(id) is :rejected
  })
}

test "a steward who moves a supporter out and back can't lengthen a new rule's term"
    with scenarios {
  play(() => {
    move_in_all(everyone)
    (ann, bo) = (signed_in("ann"), signed_in("bo"))
    id = passed(["ann", "bo"], "No drums")
    for _ in 0..4 {
      expect ann.send(Server.voting.call_vote(id)) fails e and e.message.contains("isn't due yet")
      record_move_out("bo")
      call_vote_as("ann", id)
      record_move_in("bo")
      vote_on(id, yes: ["ann", "bo"])
      expect close_vote(id) is :passed
    }

    expect "{bo.send(Server.book.read()).in_force[0].last_day}" == "2027-03-31"
    expect bo.send(Server.minutes.list()).filter_map(it => it.months) == [1, 1, 1, 1, 1]
    expect bo.send(Server.moves.list()).size == 4 + 8
  })
}

test "a steward who moves the others out and back can pass a rule that they voted against"
    with scenarios {
  play(() => {
    (ann, _, steward) = (moved_in("ann"), moved_in("bo"), signed_in("admin"))
    steward.send(Server.residents.move_in(id_of(steward, "admin")))
    id = proposed("admin", "The steward never washes up")
    vote_on(id, yes: ["admin"], no: ["ann", "bo"])
    for name in ["ann", "bo"] { record_move_out(name) }
    expect close_vote(id) is :passed
    for name in ["ann", "bo"] { steward.send(Server.residents.move_in(id_of(steward, name))) }

    expect ann.send(Server.book.read()).in_force.size == 1
    expect ann.send(Server.minutes.list()).map(it => (it.yes, it.no)) == [(1, 0)]
    expect ann.send(Server.residents.list()).former.is_empty()
  })
}

test "a vote that's closed a year late passes on its old ballots" with scenarios {
  play(() => {
    id = ready_to_renew()
    move_clock(day * 365)
    expect close_vote(id) is :passed
  })
}

// ## Closing a renewal twice

// Returns the id of Ann's rule from March 1, whose first renewal is ready to pass.
fn ready_to_renew() -> Text {
  move_in_all(["ann"])
  id = passed(["ann"], "No drums")
  move_clock(day * 20)
  call_vote_as("ann", id)
  vote_on(id, yes: ["ann"])
  id
}

fn expect_one_renewal(id: Str) {
  page = signed_in("ann").send(Server.rule_page.read(id))
  current = page.current else panic("the rule has passed")
  expect page.past_votes.size == 2 and current.months == 2 and "{current.last_day}" == "2027-05-31"
}

test "a second close is refused, even after a restart and during the next vote" with scenarios {
  play(() => {
    id = ready_to_renew()
    closing = Server.voting.close(Seen.of(count_of(id)))
    expect signed_in("admin").send(closing) is :passed
    kill()
    start([])
    expect signed_in("admin").send(closing) fails e and e.message.contains("already been closed")
    expect_one_renewal(id)

    // The next renewal has just the same count, so only its number tells it apart.
    wait(day * 60)
    call_vote_as("ann", id)
    vote_on(id, yes: ["ann"])
    expect signed_in("admin").send(closing) fails e and e.message.contains("already been closed")
    expect_one_renewal(id)
  })
}

test "of three stewards who close a renewal at once, one succeeds" (timing: Timing) with scenarios {
  play(() => {
    id = ready_to_renew()
    stewards = ["sam", "sue", "sid"].map(name => invited(name, :steward).0)
    closing = Server.voting.close(Seen.of(count_of(id)))
    replies = race(stewards.map(steward => steward.new_call(closing)), timing)
    expect replies.count(reply => reply.status() == 200) == 1
    expect replies.count(reply => reply.contains("already been closed")) == 2
    expect_one_renewal(id)
  })
}

test "a renewal counts once, even if the server crashes or its disk fails" with scenarios {
  play(() => {
    id = ready_to_renew()
    closing = Server.voting.close(Seen.of(count_of(id)))
    same_call = signed_in("admin").with_header("idempotency-key", "closing")
    _ = simulate(() => same_call.post_call(closing))
    expect same_call.send(closing) is :passed
    expect_one_renewal(id)
  })
}

test "a renewal counts once, whatever the network does" with scenarios, test_tabs {
  play(() => {
    id = ready_to_renew()
    tab = signed_in("admin").open_tab("/votes")
    tab.click("Close vote: No drums")
    tab.set_network(each(:lost_request(1), :lost_reply(1), :repeat(5s)))
    tab.click("Close the vote")
    expect becomes_true(30s, () => tab.is_visible("The vote passed, and the rule is in force."))
    wait(45s)
    expect_one_renewal(id)
  })
}

// ## Acting at once

test "ballots that race with a move are all counted, but for the leaver's" (timing: Timing)
    with scenarios {
  play(() => {
    voters = everyone.map(name => moved_in(name))
    (id, steward) = (proposed("ann", "No drums"), signed_in("admin"))
    var requests = voters.map(voter => voter.new_call(Server.voting.cast(id, 1, :yes)))
    requests.push(steward.new_call(Server.residents.move_out(id_of(steward, "di"))))
    [ann, bo, cy, di, move] = race(requests, timing) else never
    expect [ann, bo, cy, move].all(reply => reply.status() == 200)
    expect di.status() == 200 or di.contains("Only current residents may vote.")
    expect close_vote(id) is :passed
    supporters = copy steward.send(Server.book.read()).in_force[0].supporters
    expect supporters.map(it => it.name) == ["ann", "bo", "cy"]
  })
}

test "a changed ballot that races with two closes either stops both, or is refused" (timing: Timing)
    with scenarios {
  play(() => {
    id = ready_to_renew()
    (steward, closing) = (signed_in("admin"), Server.voting.close(Seen.of(count_of(id))))
    against = signed_in("ann").new_call(Server.voting.cast(id, 2, :no))
    replies = race([against, steward.new_call(closing), steward.new_call(closing)], timing)
    expect replies.count(reply => reply.status() == 200) == 1
    if replies[0].status() == 200 {
      expect replies.count(reply => reply.contains("The count has changed")) == 2
      expect close_vote(id) is :rejected
    } else {
      expect replies.count(reply => reply.contains("already been closed")) == 2
      expect_one_renewal(id)
    }
  })
}

test "a resident whose ballot arrives just too late is told so" with scenarios, test_tabs {
  play(() => {
    id = ready_to_renew()
    tab = signed_in("ann").open_tab("/votes")
    tab.set_network(:late_request(1s))
    tab.click("Against: No drums")
    expect close_vote(id) is :passed
    expect becomes_true(
      5s,
      () => tab.is_visible("That vote has already been closed, so nothing was changed."),
    )
  })
}

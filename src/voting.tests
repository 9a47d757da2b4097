// These scenes call the server directly, as anyone could.
import server/scenarios { TestClient }
import ./account { joined, signed_in }
import ./main { play }
import ./residents { moved_in, record_move_out }
import ./rule { Title, Topic, wording }

// Returns the rule's id.
pub fn proposed(resident: TestClient, title: Title, topic: Topic = :noise) -> Text {
  resident.send(Server.voting.propose(wording(title, topic)))
}

pub fn count_of(id: Str) -> Count {
  open = signed_in("admin").send(Server.open_votes.list())
  open.first_where(it => it.count.rule_id == id)?.count else panic("that rule has no open vote")
}

pub fn all_vote(voters: [TestClient], id: Str, choice: Choice) {
  number = count_of(id).number
  for voter in voters { voter.send(Server.voting.cast(id, number, choice)) }
}

pub fn close_vote(id: Str) -> Outcome {
  signed_in("admin").send(Server.voting.close(Seen.of(count_of(id))))
}

// Returns the id of a new rule that these residents have voted in.
pub fn passed(supporters: [TestClient], title: Title, topic: Topic = :noise) -> Text {
  id = proposed(supporters[0], title, topic)
  all_vote(supporters, id, :yes)
  expect close_vote(id) is :passed
  id
}

test "a stranger, someone who has left and a steward who lives elsewhere have no say"
    with scenarios {
  play(() => {
    (ann, former) = (moved_in("ann"), moved_in("bo"))
    (due, open) = (passed([ann, former], "No drums"), proposed(former, "No tubas"))
    record_move_out("bo")
    for outsider in [former, joined("mal"), signed_in("admin")] {
      expect outsider.send(Server.voting.cast(open, 1, :yes)) fails e
        and e.message == "Only current residents may vote."
      expect outsider.send(Server.voting.call_vote(due)) fails e and e.kind is :forbidden
      expect outsider.send(Server.voting.withdraw(open)) fails e and e.kind is :forbidden
      expect proposed(outsider, "Free rent") fails e and e.kind is :forbidden
    }
  })
}

test "a resident can't close a vote, withdraw another's proposal or renew early" with scenarios {
  play(() => {
    (ann, bo) = (moved_in("ann"), moved_in("bo"))
    (new, open) = (passed([ann], "No drums"), proposed(ann, "No tubas"))
    expect ann.send(Server.voting.close(Seen.of(count_of(open)))) fails e and e.kind is :forbidden
    expect bo.send(Server.voting.withdraw(open)) fails e and e.kind is :forbidden
    expect bo.send(Server.voting.call_vote(new)) fails e and e.message.contains("isn't due yet")
    expect bo.send(Server.voting.cast("nothing", 1, :yes)) fails e and e.kind is :not_found
  })
}

test "a resident's last ballot is the one that counts, until the vote is closed" with scenarios {
  play(() => {
    ann = moved_in("ann")
    id = proposed(ann, "No drums")
    for choice in [Choice.yes, Choice.yes, Choice.no] { all_vote([ann], id, choice) }
    expect count_of(id).tally.yes.is_empty() and count_of(id).tally.no.size == 1
    expect close_vote(id) is :rejected
    expect ann.send(Server.voting.cast(id, 1, :yes)) fails e
      and e.message.contains("already been closed")
  })
}

test "someone who votes and then moves out doesn't decide the vote" with scenarios {
  play(() => {
    (ann, bo, cy) = (moved_in("ann"), moved_in("bo"), moved_in("cy"))
    id = proposed(ann, "No drums")
    all_vote([ann, bo], id, :yes)
    all_vote([cy], id, :no)
    before_the_move = count_of(id)
    record_move_out("bo")
    expect signed_in("admin").send(Server.voting.close(Seen.of(before_the_move))) fails e
      and e.message.contains("The count has changed")
    expect close_vote(id) is :rejected
  })
}

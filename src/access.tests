import calls { Edit, Seen }
import server/access_test { Customer }
import server/scenarios { TestClient, anonymous, checkpoint }
import server/two_worlds
import ./account
import ./main { play }
import ./motions
import ./open_votes { Count }
import ./people
import ./reset
import ./residents
import ./samples { wording }
import ./scenes {
  id_of, invited, joined, mailed_code, moved_in, passed, proposed, record_move_out, signed_in,
}
import ./vote
import ./voting

// The whole house shares one rule book, so this tests the roles in `set_up_users`. It finds each
// export by itself.
test "each route refuses the people who may not use it" with scenarios {
  set_time_limit(5m)
  access_test.run(play, set_up_users, [:shared("/*")])
}

// two_worlds can't make up a link that works, so each outsider uses a guest's in the scene.
fn use_a_mailed_link(outsiders: [TestClient]) {
  for i, outsider in outsiders {
    since = checkpoint()
    signed_in("admin").send(Server.people.invite("Guest", "guest{i}@example.com", :member))
    outsider.send(Server.reset.set_password(mailed_code("guest{i}", since), "a-password"))
  }
}

// Nor can it make up a motion's count.
fn try_to_close_a_motion(outsiders: [TestClient], rule_id: Str = "nothing") {
  count = Count { rule_id, motion: :repeal(""), number: 1, tally: vote.count(Map(), []) }
  for outsider in outsiders {
    expect outsider.send(Server.motions.close(Seen.of(count))) fails e
      and e.kind is :forbidden | :signed_out
  }
}

// The first test lets a `:shared` route send anything. This one plays a scene twice, changing only
// a secret, and fails if any route then sends an outsider something different.
test "only a steward can tell what a member's email address is" with scenarios {
  set_time_limit(5m)
  two_worlds.run(play, worlds => {
    (admin, bo) = (signed_in("admin"), moved_in("bo"))
    for (name, moves_in) in [("outside", false), ("here", true), ("gone", true)] {
      _ = worlds.secretly_either(
        owner: admin,
        outsiders: [bo, anonymous()],
        () => admin.post_call(Server.people.invite(name, "{name}@a.example", :member, moves_in)),
        () => admin.post_call(Server.people.invite(name, "{name}@b.example", :member, moves_in)),
      )
    }

    leaver = admin.send(Server.people.list()).last()?.id else never
    admin.send(Server.residents.move_out(leaver))
    use_a_mailed_link([bo, anonymous()])
    try_to_close_a_motion([bo, anonymous()])
  })
}

test "neither a stranger nor someone who has left can tell what's proposed" with scenarios {
  set_time_limit(5m)
  two_worlds.run(play, worlds => {
    (ann, former, stranger) = (moved_in("ann"), moved_in("bo"), joined("mal"))
    record_move_out("bo")
    _ = worlds.secretly(
      owner: ann,
      outsiders: [former, stranger, anonymous()],
      () => ann.post_call(Server.voting.propose(wording("No drums"))),
    )
    use_a_mailed_link([former, stranger, anonymous()])
  })
}

test "neither a stranger nor someone who has left can tell that there's a motion" with scenarios {
  set_time_limit(5m)
  two_worlds.run(play, worlds => {
    (ann, former, stranger) = (moved_in("ann"), moved_in("bo"), joined("mal"))
    id = passed(["ann", "bo"], "No drums")
    record_move_out("bo")
    _ = worlds.secretly(
      owner: ann,
      outsiders: [former, stranger, anonymous()],
      () => ann.post_call(Server.motions.repeal(id, "Bo has gone.")),
    )
    use_a_mailed_link([former, stranger, anonymous()])
    try_to_close_a_motion([former, stranger, anonymous()], id)

    // In this scene, two_worlds can't make up a change of name either.
    for (outsider, name) in [(former, "bo"), (stranger, "mal")] {
      _ = outsider.send(Server.account.rename(Edit.of(name, "Bo has gone.")))
    }
  })
}

test "neither a stranger nor someone who has left can tell who lives here" with scenarios {
  set_time_limit(5m)
  two_worlds.run(play, worlds => {
    (_, former, stranger, steward) =
      (joined("ann"), moved_in("bo"), joined("mal"), signed_in("admin"))
    record_move_out("bo")
    moving_in = Server.residents.move_in(id_of(steward, "ann"))
    _ = worlds.secretly(
      owner: steward,
      outsiders: [former, stranger, anonymous()],
      () => steward.post_call(moving_in),
    )
    use_a_mailed_link([former, stranger, anonymous()])
  })
}

// Each list has what someone may use after `except`, so that a route that's added later is refused.
const not_for_stewards = """
  /_calls/people/* except /_calls/people/list /_calls/people/invite /_calls/people/withdraw
  /_calls/people/set_disabled
  """

const not_for_outsiders = """
  /_calls/* except /_calls/account/* /_calls/reset/* /_calls/session /_calls/sign_out
  """

// This is called for each of two users, on one server. If the test can't make an export work, it
// prints a line to add here, and a release waits for that.
fn set_up_users(name: Str) -> Customer {
  (resident, signed_out, admin) = (moved_in(name), joined("old-{name}"), signed_in("admin"))
  expect signed_out.post("/_calls/sign_out", "").status() == 204
  ((steward, _), stranger, former) =
    (invited("steward-{name}", :steward), joined("stranger-{name}"), moved_in("former-{name}"))
  (disabled, disabled_id) = invited("disabled-{name}", :steward)
  admin.send(Server.people.set_disabled(disabled_id, true))
  record_move_out("former-{name}")
  _ = proposed(name, "A rule by {name}")
  Customer {
    people: [resident],
    staff: [admin, copy steward],
    staff_only: [
      "/_calls/people/*",
      "/_calls/house/change",
      "/_calls/house/time_zones",
      "/_calls/residents/outsiders",
      "/_calls/residents/move_in",
      "/_calls/residents/move_out",
      "/_calls/voting/close",
      "/_calls/motions/close",
    ],
    refused: [
      (signed_out, "/_calls/account/my_name"),
      (steward, not_for_stewards),
      (stranger, not_for_outsiders),
      (former, not_for_outsiders),
      (disabled, not_for_outsiders),
    ],
  }
}

import calls { Edit }
import test_tabs { css }
import server/scenarios { anonymous, becomes_true, day, wait }
import ./account { UserName }
import ./book
import ./main { play }
import ./people
import ./scenes {
  id_of, invited, joined, move_in_all, moved_in, passed, record_move_out, signed_in,
}

test "a new house is empty, and a stranger can't look in" with scenarios {
  play(() => {
    expect signed_in("admin").send(Server.residents.list()).current.is_empty()
    expect joined("mal").send(Server.residents.list()) fails e and e.kind is :forbidden
    expect anonymous().send(Server.residents.list()) fails e and e.kind is :signed_out
  })
}

test "only a steward moves someone in or out" with scenarios {
  play(() => {
    (ann, mal, steward) = (moved_in("ann"), joined("mal"), signed_in("admin"))
    for member in [ann, mal] {
      expect member.send(Server.residents.move_in(id_of(steward, "mal"))) fails e
        and e.kind is :forbidden
      expect member.send(Server.residents.move_out(id_of(steward, "ann"))) fails e
        and e.kind is :forbidden
      expect member.send(Server.residents.outsiders()) fails e and e.kind is :forbidden
    }

    expect steward.send(Server.residents.move_in("nobody")) fails e and e.kind is :not_found
  })
}

test "a move that's recorded twice keeps its first date" with scenarios {
  play(() => {
    (ann, _, steward) = (moved_in("ann"), moved_in("bo"), signed_in("admin"))
    record_move_out("bo")
    at_first = ann.send(Server.residents.list())
    wait(day * 2)
    steward.send(Server.residents.move_in(id_of(steward, "ann")))
    record_move_out("bo")
    expect ann.send(Server.residents.list()) == at_first
  })
}

test "someone sees the house only between moving in and moving out" with scenarios, test_tabs {
  play(() => {
    ann = joined("ann").open_tab("/housemates")
    steward = signed_in("admin").open_tab("/housemates")
    expect ann.has_text(css("main"), "Ask a steward to move you in.")
    steward.click("Move in ann@example.com")
    expect steward.texts(css(".outsiders li small")) == ["admin@example.com"]
    expect becomes_true(15s, () => ann.is_visible("Since Mar 1, 2027"))

    steward.click("Move out ann@example.com")
    steward.click("Move out")
    expect steward.texts(css(".former li small")) == ["ann@example.com", "Left Mar 1, 2027"]
    expect steward.count(css(".current li")) == 0
    expect becomes_true(15s, () => ann.has_text(css("main"), "Ask a steward to move you in."))

    steward.click("Move ann@example.com back in")
    expect steward.count(css(".current li")) == 1 and steward.count(css(".former li")) == 0
  })
}

test "an invitation can move someone in, and withdrawing it undoes that" with scenarios, test_tabs {
  play(() => {
    steward = signed_in("admin")
    tab = steward.open_tab("/housemates")
    tab.type("Their name", "ann")
    tab.type("Their email", "ann@example.com")
    tab.click("Invite")
    expect tab.texts(css(".current li strong")) == ["ann"]
    id = id_of(steward, "ann")
    steward.send(Server.people.withdraw(id))
    expect steward.send(Server.residents.move_in(id)) fails e and e.kind is :not_found
    expect steward.send(Server.residents.list()).current.is_empty()
  })
}

test "a steward is told which rules a move will end, and can undo it" with scenarios, test_tabs {
  play(() => {
    move_in_all(["ann", "bo", "cy"])
    bo = signed_in("bo")
    _ = (
      passed(["ann", "bo", "cy"], "Everyone's"),
      passed(["ann", "bo"], "Ann's"),
      passed(["bo", "cy"], "Cy's"),
    )
    tab = invited("sam", :steward).0.open_tab("/housemates")
    expect tab.has_text(css("hgroup"), "by Admin and sam.")
    tab.click("Move out ann@example.com")
    expect tab.texts(css("dialog .rule-title")) == ["Ann's"]
    tab.click("Move out")
    expect bo.send(Server.book.read()).lost_support.map(it => it.wording.title) == ["Ann's"]

    // A rule that has already stopped isn't listed again.
    tab.click("Move out bo@example.com")
    expect tab.texts(css("dialog .rule-title")) == ["Everyone's", "Cy's"]
    tab.click("Cancel")
    tab.click("Move ann@example.com back in")
    expect bo.send(Server.book.read()).in_force.size == 3
  })
}

test "the latest to leave is listed first, and a disabled stranger isn't listed" with scenarios {
  play(() => {
    (_, _, _, steward) = (moved_in("ann"), moved_in("bo"), joined("mal"), signed_in("admin"))
    record_move_out("ann")
    wait(day)
    record_move_out("bo")
    steward.send(Server.people.set_disabled(id_of(steward, "mal"), true))
    expect steward.send(Server.residents.list()).former.map(it => it.name) == ["bo", "ann"]
    expect steward.send(Server.residents.outsiders()).map(it => it.name) == ["Admin"]
  })
}

test "a steward can tell a former resident from one who has taken their name"
    with scenarios, test_tabs {
  play(() => {
    (_, mal) = (moved_in("bo"), moved_in("mal"))
    for name in ["bo", "mal"] { record_move_out(name) }
    _ = mal.send(Server.account.rename(Edit.of("mal", "bo")))
    rows = signed_in("admin").open_tab("/housemates").texts(css(".former li"))
    expect rows.size == 2 and rows[0] != rows[1]
  })
}

type Whereabouts = never_here | here | gone

test "each move shows a steward whose address it's for, and moves just them" (
  people: [Whereabouts; 3],
) with scenarios, test_tabs {
  set_time_limit(2m)
  play(() => {
    namesakes = List.filled_by(people.size, i => {
      name: UserName = "bo{i}"
      person = if people[i] is :never_here { joined(name) } else { moved_in(name) }
      if people[i] is :gone { record_move_out(name) }
      _ = person.send(Server.account.rename(Edit.of(name, "Bo")))
      person
    })

    tab = signed_in("admin").open_tab("/housemates")
    var lives_here = people.map(it => it is :here)
    for i, whereabouts in people {
      email: Text = "bo{i}@example.com"
      expect tab.texts(css("main li")).count(row => row.contains(email)) == 1
      match whereabouts {
        :never_here => tab.click("Move in {email}")
        :gone => tab.click("Move {email} back in")
        :here => {
          tab.click("Move out {email}")
          expect tab.has_text(css("dialog"), email)
          tab.click("Move out")
        }
      }

      lives_here[i] = not lives_here[i]
      expect namesakes.map(it => it.send(Server.account.me()).is_resident) == lives_here
    }
  })
}

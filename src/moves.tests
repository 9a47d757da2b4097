import calls { Edit }
import test_tabs
import server/scenarios { TestClient, anonymous, day, kill, move_clock, start }
import ./main { play }
import ./people
import ./residents
import ./scenes {
  Timing, id_of, invited, joined, move_rows, moved_in, race, record_move_in, record_move_out,
  signed_in,
}

fn moves_read_by(reader: TestClient) -> List<Text> {
  reader.send(Server.moves.list()).map(it => "{it.name} {it.direction.name}")
}

test "the list has each move's day and steward, with the latest first" with scenarios, test_tabs {
  play(() => {
    expect signed_in("admin").open_tab("/minutes").is_visible("No move has been recorded yet.")
    (_, ann, (sam, _)) = (moved_in("bo"), moved_in("ann"), invited("sam", :steward))
    move_clock(day * 2)
    sam.send(Server.residents.move_out(id_of(sam, "bo")))
    kill()
    start([])
    expect move_rows(ann.open_tab("/minutes")) == [
      "bo | Moved out | Mar 3, 2027 | sam",
      "ann | Moved in | Mar 1, 2027 | Admin",
      "bo | Moved in | Mar 1, 2027 | Admin",
    ]
  })
}

test "a move that changes nothing isn't listed, and nor is disabling an account" with scenarios {
  play(() => {
    (ann, _, steward) = (moved_in("ann"), moved_in("bo"), signed_in("admin"))
    record_move_in("ann")
    steward.send(Server.people.set_disabled(id_of(steward, "bo"), true))
    for name in ["bo", "bo", "admin"] { record_move_out(name) }
    expect moves_read_by(ann) == ["bo moved_out", "bo moved_in", "ann moved_in"]
  })
}

test "an invitation and its withdrawal are listed just if they change who lives here"
    with scenarios {
  play(() => {
    steward = signed_in("admin")
    for _ in 0..2 {
      steward.send(Server.people.invite("ed", "ed@example.com", none, moves_in: true))
    }

    steward.send(Server.people.invite("flo", "flo@example.com", none))
    expect moves_read_by(steward) == ["ed moved_in"]
    if each(false, true) { record_move_out("ed") }
    for name in ["ed", "flo"] { steward.send(Server.people.withdraw(id_of(steward, name))) }
    expect moves_read_by(steward) == ["ed moved_out", "ed moved_in"]
    expect steward.send(Server.residents.list()).former.is_empty()
  })
}

test "changing a name neither alters a move nor hides whose it was" with scenarios, test_tabs {
  play(() => {
    (ann, steward) = (moved_in("ann"), signed_in("admin"))
    _ = ann.send(Server.account.rename(Edit.of("ann", "Annie")))
    _ = steward.send(Server.account.rename(Edit.of("Admin", "Sam")))
    expect move_rows(ann.open_tab("/minutes"))
      == ["ann (now Annie) | Moved in | Mar 1, 2027 | Admin (now Sam)"]
  })
}

test "someone who has left, a stranger and a visitor are refused the list" with scenarios {
  play(() => {
    di = moved_in("di")
    expect moves_read_by(di) == ["di moved_in"]
    record_move_out("di")
    for outsider in [di, joined("mal")] {
      expect moves_read_by(outsider) fails e and e.kind is :forbidden
    }

    expect moves_read_by(anonymous()) fails e and e.kind is :signed_out
  })
}

test "a move that three stewards record at once is listed once" (timing: Timing) with scenarios {
  play(() => {
    _ = moved_in("ann")
    stewards = ["sam", "sue", "sid"].map(name => invited(name, :steward).0)
    moving = Server.residents.move_out(id_of(stewards[0], "ann"))
    replies = race(stewards.map(steward => steward.new_call(moving)), timing)
    expect replies.all(reply => reply.status() == 200)
    expect moves_read_by(stewards[0]) == ["ann moved_out", "ann moved_in"]
  })
}

test "a move is listed once, even if the server crashes or its disk fails" with scenarios {
  play(() => {
    (_, steward) = (moved_in("ann"), signed_in("admin"))
    moving = Server.residents.move_out(id_of(steward, "ann"))
    _ = simulate(() => steward.post_call(moving))
    steward.send(moving)
    expect moves_read_by(steward) == ["ann moved_out", "ann moved_in"]
  })
}

import test_tabs { css, in_row }
import server/scenarios { wait }
import ./main { play }
import ./residents
import ./scenes {
  Timing, close_vote, everyone, id_of, invited, move_in_all, moved_in, passed, propose_as, proposed,
  race, record_move_out, signed_in, vote_on,
}

test "a rule's page has its own comments, in order" with scenarios, test_tabs {
  play(() => {
    (ann, bo) = (moved_in("ann"), moved_in("bo"))
    id = proposed("ann", "No drums")
    ann.send(Server.comments.add(id, "I work nights."))
    ann.send(Server.comments.add(proposed("ann", "No tubas"), "Nor those."))
    tab = bo.open_tab("/rules/{id}")
    tab.type("Your comment", "What about bongos?")
    tab.click("Comment")
    expect tab.texts(css(".comments p")) == ["I work nights.", "What about bongos?"]
    expect tab.texts(css(".comments strong")) == ["ann", "bo"]
    tab.click("Delete")
    tab.click("Delete it")
    expect tab.texts(css(".comments p")) == ["I work nights."]
  })
}

test "only a resident comments, and only they delete it while they live here" with scenarios {
  play(() => {
    (ann, bo, steward) = (moved_in("ann"), moved_in("bo"), signed_in("admin"))
    id = proposed("ann", "No drums")
    ann.send(Server.comments.add(id, "I work nights."))
    expect steward.send(Server.comments.add(id, "Hello")) fails e and e.kind is :forbidden
    expect ann.send(Server.comments.add("nothing", "Hello")) fails e and e.kind is :not_found
    deleting = Server.comments.delete(id, ann.send(Server.comments.list(id))[0].id)
    for other in [bo, steward] { expect other.send(deleting) fails e and e.kind is :forbidden }
  })
}

// ## After moving out

const door_code = "The door code is 4711."

// Di and Bo have each commented on "Quiet", and Di has moved out. Returns its id.
fn quiet_with_comments() -> Text {
  move_in_all(everyone)
  (bo, di) = (signed_in("bo"), signed_in("di"))
  id = passed(["ann", "bo"], "Quiet")
  di.send(Server.comments.add(id, door_code))
  bo.send(Server.comments.add(id, "Agreed."))
  record_move_out("di")
  id
}

fn comments_on(id: Str) -> List<CommentView> { signed_in("admin").send(Server.comments.list(id)) }

test "a steward deletes a former resident's comment, and nobody else can"
    with scenarios, test_tabs {
  play(() => {
    id = quiet_with_comments()
    if each(false, true) {
      propose_as("ann", id, :repeal(""))
      vote_on(id, :motion, yes: ["ann", "bo"])
      expect close_vote(id, :motion) is :passed
    }

    [dis, bos] = comments_on(id).map(it => Server.comments.delete(id, it.id)) else never
    (ann, di, (steward, _)) = (signed_in("ann"), signed_in("di"), invited("sam", :steward))
    expect ann.open_tab("/rules/{id}").count(css(".comments button")) == 0
    for (caller, deleting) in [(steward, bos), (ann, dis), (ann, bos), (di, dis), (di, bos)] {
      expect caller.send(deleting) fails e and e.kind is :forbidden
    }

    tab = steward.open_tab("/rules/{id}")
    expect tab.count(css(".comments button")) == 1
    tab.click(in_row(door_code, "Delete"))
    expect tab.has_text(css("dialog"), "Delete di's comment?")
    tab.click("Cancel")
    expect comments_on(id).size == 2
    tab.click(in_row(door_code, "Delete"))
    tab.click("Delete it")
    expect tab.texts(css(".comments p")) == ["Agreed."]
    expect ann.open_tab("/rules/{id}").texts(css(".comments p")) == ["Agreed."]
  })
}

test "a steward is refused if the author moves back in before they confirm"
    with scenarios, test_tabs {
  play(() => {
    (id, (other_steward, _)) = (quiet_with_comments(), invited("sam", :steward))
    tab = signed_in("admin").open_tab("/rules/{id}")
    has_heard = each(true, false)
    if not has_heard { tab.set_network(:offline) }
    tab.click(in_row(door_code, "Delete"))
    other_steward.send(Server.residents.move_in(id_of(other_steward, "di")))
    wait(2s)
    tab.click("Delete it")
    tab.set_network(:ok)
    wait(10s)
    expect tab.is_visible("Its author lives here, so only they can delete this comment.")
    expect tab.texts(css(".comments p")) == [door_code, "Agreed."]
    expect tab.count(css(".comments button")) == 0

    own = signed_in("di").open_tab("/rules/{id}")
    own.click(in_row(door_code, "Delete"))
    expect own.has_text(css("dialog"), "Delete your comment?")
    own.click("Delete it")
    expect own.texts(css(".comments p")) == ["Agreed."]
  })
}

test "a delete that races with its author's move back in either goes first, or is refused" (
  timing: Timing,
) with scenarios {
  set_time_limit(3m)
  play(() => {
    (id, admin, (sam, _)) = (quiet_with_comments(), signed_in("admin"), invited("sam", :steward))
    deleting = admin.new_call(Server.comments.delete(id, comments_on(id)[0].id))
    moving_in = sam.new_call(Server.residents.move_in(id_of(sam, "di")))
    [delete, move] = race([deleting, moving_in], timing) else never
    expect move.status() == 200
    expect delete.status() == 200 or delete.contains("Its author lives here")
    expect comments_on(id).map(it => it.author).has("di") == (delete.status() != 200)
  })
}

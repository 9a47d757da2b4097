import test_tabs { css }
import server/scenarios
import ./account { signed_in }
import ./main { play }
import ./residents { moved_in }
import ./voting { proposed }

test "a rule's page has its own comments, in order" with scenarios, test_tabs {
  play(() => {
    (ann, bo) = (moved_in("ann"), moved_in("bo"))
    id = proposed(ann, "No drums")
    ann.send(Server.comments.add(id, "I work nights."))
    ann.send(Server.comments.add(proposed(ann, "No tubas"), "Nor those."))
    tab = bo.open_tab("/rules/{id}")
    tab.type("Your comment", "What about bongos?")
    tab.click("Comment")
    expect tab.texts(css(".comments p")) == ["I work nights.", "What about bongos?"]
    expect tab.texts(css(".comments strong")) == ["ann", "bo"]
    tab.click("Delete")
    tab.click("Delete it")
    expect tab.texts(css(".comments p")) == ["I work nights."]
  })
}

test "only a resident comments, and only the author deletes" with scenarios {
  play(() => {
    (ann, bo, steward) = (moved_in("ann"), moved_in("bo"), signed_in("admin"))
    id = proposed(ann, "No drums")
    ann.send(Server.comments.add(id, "I work nights."))
    expect steward.send(Server.comments.add(id, "Hello")) fails e and e.kind is :forbidden
    expect ann.send(Server.comments.add("nothing", "Hello")) fails e and e.kind is :not_found
    deleting = Server.comments.delete(id, ann.send(Server.comments.list(id))[0].id)
    for other in [bo, steward] { expect other.send(deleting) fails e and e.kind is :forbidden }
  })
}

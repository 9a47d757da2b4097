import test_tabs { css }
import server/scenarios { day, wait }
import ./main { play }
import ./residents { moved_in }
import ./voting { all_vote, close_vote, passed, proposed }

test "the minutes have every closed vote, newest first" with scenarios, test_tabs {
  play(() => {
    (ann, bo, cy) = (moved_in("ann"), moved_in("bo"), moved_in("cy"))
    drums = passed([ann, bo, cy], "No drums")
    (rota, _) = (proposed(ann, "A rota", :chores), proposed(ann, "Still open"))
    wait(day)
    all_vote([ann], rota, :yes)
    all_vote([bo, cy], rota, :no)
    _ = close_vote(rota)
    wait(day * 19)
    ann.send(Server.voting.call_vote(drums))
    all_vote([ann, bo], drums, :yes)
    _ = close_vote(drums)

    tab = bo.open_tab("/minutes")
    expect tab.texts(css("tbody td")).chunks(7).map(row => row.join(" | ")) == [
      "No drums | Noise | Mar 21, 2027 | Passed | 2 | 0 | 2 months",
      "A rota | Chores | Mar 2, 2027 | Rejected | 1 | 2 | None",
      "No drums | Noise | Mar 1, 2027 | Passed | 3 | 0 | 1 month",
    ]
  })
}

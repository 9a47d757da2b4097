import test_tabs { css }
import server/scenarios { day, wait }
import ./main { play }
import ./moves { move_rows }
import ./residents { four_residents, moved_in, record_move_in, record_move_out }
import ./voting { all_vote, close_vote, passed, proposed }

test "the minutes have every closed vote, newest first" with scenarios, test_tabs {
  play(() => {
    (ann, bo, cy) = (moved_in("ann"), moved_in("bo"), moved_in("cy"))
    drums = passed([ann, bo, cy], "No drums")
    (rota, _) = (proposed(ann, "A rota", :chores), proposed(ann, "Still open"))
    wait(day)
    all_vote([ann], rota, :yes)
    all_vote([bo, cy], rota, :no)
    _ = close_vote(rota)
    wait(day * 19)
    ann.send(Server.voting.call_vote(drums))
    all_vote([ann, bo], drums, :yes)
    _ = close_vote(drums)

    tab = bo.open_tab("/minutes")
    expect tab.texts(css("#closed tbody td")).chunks(7).map(row => row.join(" | ")) == [
      "No drums | Noise | Mar 21, 2027 | Passed | 2 | 0 | 2 months",
      "A rota | Chores | Mar 2, 2027 | Rejected | 1 | 2 | None",
      "No drums | Noise | Mar 1, 2027 | Passed | 3 | 0 | 1 month",
    ]
  })
}

test "the house can see that a vote was closed while its opponents were moved out"
    with scenarios, test_tabs {
  play(() => {
    (ann, bo, cy, di) = four_residents()
    id = proposed(ann, "No drums")
    all_vote([ann], id, :yes)
    all_vote([di, cy, bo], id, :no)
    for name in ["bo", "cy", "di"] { record_move_out(name) }
    expect close_vote(id) is :passed
    for name in ["bo", "cy", "di"] { record_move_in(name) }

    expect bo.send(Server.minutes.list()).map(it => (it.yes, it.no)) == [(1, 0)]
    tab = bo.open_tab("/minutes")
    expect tab.texts(css(".uncounted")) == ["3 ballots not counted"]
    expect move_rows(tab)[..6]
      == [
        "di | Moved in", "cy | Moved in", "bo | Moved in", "di | Moved out", "cy | Moved out",
        "bo | Moved out",
      ].map(it => "{it} | Mar 1, 2027 | Admin")
    tab.click("No drums")
    expect tab.texts(css(".uncounted")) == ["Not counted, because they had moved out: bo, cy, di"]
  })
}

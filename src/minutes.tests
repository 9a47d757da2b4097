import test_tabs { css }
import server/scenarios { day, wait }
import ./book
import ./main { play }
import ./motions
import ./rule { Wording }
import ./samples { amendment, wording }
import ./scenes {
  at_eleven, at_ten, call_vote_as, carry, close_vote, everyone, minute_rows, move_in_all, move_rows,
  passed, propose_as, proposed, quiet_hours, record_move_in, record_move_out, renew, signed_in,
  skip_to, vote_on,
}

test "the minutes have every closed vote, newest first" with scenarios, test_tabs {
  play(() => {
    move_in_all(["ann", "bo", "cy"])
    drums = passed(["ann", "bo", "cy"], "No drums")
    (rota, _) = (proposed("ann", "A rota", :chores), proposed("ann", "Still open"))
    wait(day)
    vote_on(rota, yes: ["ann"], no: ["bo", "cy"])
    _ = close_vote(rota)
    wait(day * 19)
    renew(drums, ["ann", "bo"])

    tab = signed_in("bo").open_tab("/minutes")
    expect minute_rows(tab) == [
      "No drums | Noise | Mar 21, 2027 | Passed | 2 | 0 | 2 months",
      "A rota | Chores | Mar 2, 2027 | Rejected | 1 | 2 | None",
      "No drums | Noise | Mar 1, 2027 | Passed | 3 | 0 | 1 month",
    ]
  })
}

test "the house can see that a vote was closed while its opponents were moved out"
    with scenarios, test_tabs {
  play(() => {
    move_in_all(everyone)
    bo = signed_in("bo")
    id = proposed("ann", "No drums")
    vote_on(id, yes: ["ann"], no: ["di", "cy", "bo"])
    for name in ["bo", "cy", "di"] { record_move_out(name) }
    expect close_vote(id) is :passed
    for name in ["bo", "cy", "di"] { record_move_in(name) }

    expect bo.send(Server.minutes.list()).map(it => (it.yes, it.no)) == [(1, 0)]
    tab = bo.open_tab("/minutes")
    expect tab.texts(css(".uncounted")) == ["3 ballots not counted"]
    expect move_rows(tab)[..6]
      == [
        "di | Moved in", "cy | Moved in", "bo | Moved in", "di | Moved out", "cy | Moved out",
        "bo | Moved out",
      ].map(it => "{it} | Mar 1, 2027 | Admin")
    tab.click("No drums")
    expect tab.texts(css(".uncounted")) == ["Not counted, because they had moved out: bo, cy, di"]
  })
}

test "the minutes and the rule's page have each motion, with its kind and outcome"
    with scenarios, test_tabs {
  play(() => {
    id = quiet_hours("04-10")
    propose_as("di", id, :repeal("On second thoughts."))
    signed_in("di").send(Server.motions.withdraw(id, 1))
    expect signed_in("di").send(Server.book.read()).in_force.map(it => it.id) == [id]
    propose_as("cy", id, amendment(at_eleven))
    vote_on(id, :motion, yes: ["bo"], no: ["ann", "di"])
    record_move_out("bo")
    _ = close_vote(id, :motion)
    propose_as("di", id, :repeal("Too strict."))
    vote_on(id, :motion, yes: ["cy", "di"], no: ["ann"])
    skip_to("04-12")
    _ = close_vote(id, :motion)

    tab = signed_in("ann").open_tab("/minutes")
    expect minute_rows(tab) == [
      "{at_ten} | Noise | Apr 12, 2027 | Repeal: Passed | 2 | 1 | None",
      "{at_ten} Proposed title: “{at_eleven}” | Noise | Apr 10, 2027 | Amendment: Rejected 1 ballot not counted | 0 | 2 | None",
      "{at_ten} | Noise | Apr 10, 2027 | Repeal: Withdrawn | 0 | 0 | None",
      "{at_ten} | Noise | Mar 20, 2027 | Passed | 2 | 0 | 2 months",
      "{at_ten} | Noise | Mar 1, 2027 | Passed | 2 | 0 | 1 month",
    ]
    tab.visit("/rules/{id}")
    expect tab.texts(css("#past-motions .badge"))
      == ["Repeal: Passed", "Amendment: Rejected", "Repeal: Withdrawn"]
    expect tab.texts(css(".reason")) == ["Reason: Too strict.", "Reason: On second thoughts."]
    expect tab.texts(css(".version .rule-title")) == [at_ten, at_eleven]
    expect tab.texts(css("#past-motions li:first-child > small"))
      == ["Proposed by di on Apr 10, 2027", "Closed by Admin on Apr 12, 2027"]
    expect tab.texts(css(".tally p"))[..2] == ["2 to repeal: cy, di", "1 to keep: ann"]
    expect tab.texts(css(".uncounted")) == ["Not counted, because they had moved out: bo"]
  })
}

test "the minutes have an amendment once, and the renewal that it overtook"
    with scenarios, test_tabs {
  play(() => {
    id = quiet_hours("05-20")
    call_vote_as("ann", id)
    vote_on(id, yes: everyone)
    skip_to("05-22")
    carry(id, amendment(at_eleven))
    tab = signed_in("ann").open_tab("/minutes")
    expect minute_rows(tab) == [
      "{at_ten} Proposed title: “{at_eleven}” | Noise | May 22, 2027 | Amendment: Passed | 3 | 0 | New rule: 1 month",
      "{at_ten} | Noise | May 22, 2027 | Overtaken | 4 | 0 | None",
      "{at_ten} | Noise | Mar 20, 2027 | Passed | 2 | 0 | 2 months",
      "{at_ten} | Noise | Mar 1, 2027 | Passed | 2 | 0 | 1 month",
    ]
  })
}

// On March 25, Cy has proposed these words for "Quiet". Returns its id.
fn amending_quiet(words: Wording) -> Text {
  move_in_all(everyone)
  (id, _) = (passed(["ann", "bo"], "Quiet"), passed(["ann", "bo"], "Bins"))
  skip_to("03-25")
  propose_as("cy", id, :amendment(words))
  id
}

test "an amendment's line has both titles, however it ended, and a search finds either"
    with scenarios, test_tabs {
  play(() => {
    id = amending_quiet(wording("Hush from 11 pm"))
    tab = signed_in("ann").open_tab("/votes")
    expect tab.texts(css(".vote h3")) == ["Amendment of “Quiet”"]

    outcome = each(Outcome.passed, Outcome.rejected, Outcome.too_few_voted, Outcome.withdrawn)
    if outcome is :passed { vote_on(id, :motion, yes: ["bo", "cy"]) }
    if outcome is :rejected { vote_on(id, :motion, no: ["ann", "di"]) }
    if outcome is :withdrawn {
      signed_in("cy").send(Server.motions.withdraw(id, 1))
    } else {
      expect close_vote(id, :motion) == outcome
    }

    tab.visit("/minutes")
    (titles, both) =
      (css("#closed tbody td:first-child"), "Quiet Proposed title: “Hush from 11 pm”")
    expect tab.texts(titles) == [both, "Bins", "Quiet"]
    tab.type(css("#closed input[type=search]"), "Quiet")
    wait(1s)
    expect tab.texts(titles) == [both, "Quiet"]
    tab.type(css("#closed input[type=search]"), "11 pm")
    wait(1s)
    expect tab.texts(titles) == [both]
  })
}

test "an amendment of just the details has its title once" with scenarios, test_tabs {
  play(() => {
    _ = close_vote(amending_quiet(Wording { ..wording("Quiet"), details: "Indoors." }), :motion)
    tab = signed_in("ann").open_tab("/minutes")
    expect minute_rows(tab)[0]
      == "Quiet | Noise | Mar 25, 2027 | Amendment: Too few voted | 0 | 0 | None"
  })
}

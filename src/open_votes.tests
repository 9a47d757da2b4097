import test_server { every_time }
import test_tabs { BrowserTab, css }
import server/scenarios { becomes_true, day, set_disk_fault, wait }
import ./main { play }
import ./people
import ./rule_page
import ./scenes {
  at_eleven, at_ten, call_vote_as, close_vote, everyone, id_of, move_in_all, moved_in, passed,
  propose_as, proposed, quiet_hours, record_move_out, signed_in, skip_to, vote_on,
}

test "a resident votes and changes their mind, and the count follows" with scenarios, test_tabs {
  play(() => {
    move_in_all(["ann", "bo", "cy", "di", "ed"])
    (ann, di) = (signed_in("ann"), signed_in("di"))
    expect ann.open_tab("/votes").is_visible("There's nothing to vote on right now.")
    id = proposed("ann", "No drums")
    vote_on(id, yes: ["bo", "ann"])
    tab = di.open_tab("/votes")
    expect tab.is_visible("Needs half the house to vote") and tab.texts(css("nav .badge")) == ["1"]
    expect tab.texts(css(".stakes")) == [
      "Called by ann on Mar 1, 2027. Passing today would give it 1 month, through Mar 31, 2027.",
    ]

    vote_on(id, abstain: ["cy"])
    tab.reload()
    tab.click("For: No drums")
    tab.click("Against: No drums")
    expect tab.texts(css(".ballot [aria-pressed=true]")) == ["Against"]
    expect tab.texts(css(".tally p"))
      == ["2 for: ann, bo", "1 against: di", "1 abstained: cy", "1 not voted: ed"]
    expect ["yes", "no", "abstained", "silent"].map(kind => tab.count(css(".seats .{kind}")))
      == [2, 1, 1, 1]
    expect tab.is_visible("Passing so far") and tab.count(css("nav .badge")) == 0
    expect not tab.is_visible("Close vote: No drums") and not tab.is_visible("Withdraw: No drums")
  })
}

test "a steward is stopped if a ballot comes in while they're deciding" with scenarios, test_tabs {
  play(() => {
    (ann, _) = (moved_in("ann"), moved_in("bo"))
    id = proposed("ann", "No drums")
    vote_on(id, yes: ["ann"])
    tab = signed_in("admin").open_tab("/votes")
    expect not tab.is_visible("For: No drums")
    tab.click("Close vote: No drums")
    expect tab.is_visible("It will pass, and be in force through Mar 31, 2027.")
    expect tab.is_visible("1 housemate has yet to vote, and can't once it's closed.")

    vote_on(id, no: ["bo"])
    expect becomes_true(
      15s,
      () => tab.is_visible("It will fail, since it needs more votes for than against."),
    )
    wait(2s)
    tab.click("Close the vote")
    expect tab.has_text(css("body"), "changed") and ann.send(Server.open_votes.list()).size == 1
    tab.click("Close the vote")
    expect tab.is_visible("The vote is closed. It didn't pass.") and tab.count(css(".vote")) == 0
  })
}

test "someone who is invited as living here counts, until their invitation is withdrawn"
    with scenarios, test_tabs {
  play(() => {
    move_in_all(everyone)
    steward = signed_in("admin")
    for name in ["ed", "flo", "gus"] {
      steward.send(Server.people.invite(name, "{name}@example.com", none, moves_in: true))
    }

    id = proposed("ann", "Drums")
    vote_on(id, yes: ["ann", "bo", "cy"])
    tab = signed_in("ann").open_tab("/votes")
    expect tab.texts(css(".tally p")) == ["3 for: ann, bo, cy", "4 not voted: di, ed, flo, gus"]
    expect tab.texts(css(".vote .status")) == ["Needs half the house to vote"]

    steward.send(Server.people.withdraw(id_of(steward, "gus")))
    tab.reload()
    expect tab.texts(css(".vote .status")) == ["Passing so far"]
    expect close_vote(id) is :passed
  })
}

test "a proposer withdraws their proposal" with scenarios, test_tabs {
  play(() => {
    ann = moved_in("ann")
    _ = proposed("ann", "No drums")
    tab = ann.open_tab("/votes")
    tab.click("Withdraw: No drums")
    tab.click("Withdraw it")
    expect tab.is_visible("There's nothing to vote on right now.")
  })
}

test "each vote says why it's held, and what losing it would mean" with scenarios, test_tabs {
  play(() => {
    move_in_all(["ann", "bo"])
    lapsed = passed(["ann"], "Lapsed")
    wait(day * 10)
    (due, orphaned) = (passed(["ann"], "Due"), passed(["bo"], "Bo's"))
    record_move_out("bo")
    wait(day * 19)
    for id in [lapsed, due, orphaned] { call_vote_as("ann", id) }
    _ = proposed("ann", "New")
    wait(day * 3)

    tab = signed_in("ann").open_tab("/votes")
    expect tab.texts(css(".vote .badge"))
      == ["Renewal of a lapsed rule", "Renewal", "Fresh vote", "New rule"]
    expect tab.count(css("button", text: "Withdraw")) == 1

    steward = signed_in("admin").open_tab("/votes")
    failing = "It will fail, since less than half of the house has voted."
    steward.click("Close vote: Due")
    expect steward.texts(css(".forecast")) == ["{failing} The rule keeps the rest of its term."]
    steward.click("Keep it open")
    steward.click("Close vote: Bo's")
    expect steward.texts(css(".forecast")) == [failing]
  })
}

// ## Motions

test "an amendment shows both wordings, and what would end and start" with scenarios, test_tabs {
  play(() => {
    id = quiet_hours("04-10")
    propose_as("cy", id, :amendment(Wording {
      topic: :other,
      title: at_eleven,
      details: "Indoors.",
    }))

    vote_on(id, :motion, yes: ["bo", "cy"], no: ["ann"])
    skip_to("04-12")
    tab = signed_in("di").open_tab("/votes")
    expect tab.texts(css(".vote .badge")) == ["Amendment"] and tab.texts(css("nav .badge")) == ["1"]
    expect tab.texts(css(".vote h3")) == ["Amendment of “{at_ten}”"]
    expect tab.texts(css(".version > *"))
      == ["Old words", "Noise", at_ten, "New words", "Other", at_eleven, "Indoors."]
    tab.click("Mark the changes")
    expect tab.texts(css("del")) == ["Noise", "10"]
      and tab.texts(css("ins")) == ["Other", "11", "Indoors."]
    effect: Text = "end “{at_ten}” for good, and start “{at_eleven}” as a new rule with 1 month, from Apr 12, 2027 through May 11, 2027."
    expect tab.texts(css(".stakes"))
      == ["Called by cy on Apr 10, 2027. Passing today would {effect}"]
    tab.click("For: Amendment of “{at_ten}”")
    expect tab.texts(css(".tally p")) == ["3 for: bo, cy, di", "1 against: ann"]

    steward = signed_in("admin").open_tab("/votes")
    steward.click("Close vote: Amendment of “{at_ten}”")
    expect steward.texts(css("dialog .alert")) == ["It will pass. That will {effect}"]
    steward.click("Close the vote")
    expect steward.is_visible("The amendment passed, and the new rule is in force.")
  })
}

test "a repeal and a renewal each have their own ballots, and the steward is warned"
    with scenarios, test_tabs {
  play(() => {
    id = quiet_hours("05-20")
    call_vote_as("ann", id)
    propose_as("di", id, :repeal("Nobody is asleep by then."))
    vote_on(id, :motion, yes: ["di"], no: ["ann"])
    tab = signed_in("cy").open_tab(each("/votes", "/rules/{id}"))
    expect tab.texts(css(".vote .badge")) == ["Renewal", "Repeal"]
    expect tab.texts(css(".ballot button"))
      == ["For", "Against", "Abstain", "Repeal it", "Keep it", "Abstain"]
    expect tab.texts(css(".reason")) == ["Reason: Nobody is asleep by then."]
    effect: Text = "end “{at_ten}” for good, with nothing in its place."
    expect tab.texts(css(".stakes"))[1]
      == "Called by di on May 20, 2027. Passing today would {effect}"

    steward = signed_in("admin").open_tab("/votes")
    steward.click("Close vote: Repeal of “{at_ten}”")
    expect steward.texts(css("dialog .alert"))
      == ["It will fail, since it needs more votes for than against. The rule stays as it is."]
    tab.click("Repeal it: Repeal of “{at_ten}”")
    expect tab.texts(css(".vote .tally p")) == [
      "4 not voted: ann, bo, cy, di",
      "2 to repeal: cy, di",
      "1 to keep: ann",
      "1 not voted: bo",
    ]
    steward.reload()
    steward.click("Close vote: Repeal of “{at_ten}”")
    expect steward.texts(css("dialog .alert")) == [
      "It will pass. That will {effect}",
      "The rule's own vote is open too. It will be closed as “Overtaken”, and give no term.",
    ]
    steward.click("Close the vote")
    expect steward.is_visible("The repeal passed, and the rule is retired.")
    expect steward.count(css(".vote")) == 0
  })
}

test "only a motion's proposer is offered to withdraw it" with scenarios, test_tabs {
  play(() => {
    propose_as("di", quiet_hours("04-10"), :repeal(""))
    expect not signed_in("ann").open_tab("/votes").is_visible("Withdraw: Repeal of “{at_ten}”")
    tab = signed_in("di").open_tab("/votes")
    expect tab.count(css(".reason")) == 0
    tab.click("Withdraw: Repeal of “{at_ten}”")
    tab.click("Withdraw it")
    expect tab.is_visible("There's nothing to vote on right now.")
  })
}

// ## On a bad connection

// "Drums" is open, with Bo for it and Cy against. Returns its id, and Ann's tab.
fn drums_tied() -> (Text, BrowserTab) {
  move_in_all(everyone)
  id = proposed("bo", "Drums")
  vote_on(id, yes: ["bo"], no: ["cy"])
  (id, signed_in("ann").open_tab("/votes"))
}

fn press_in_turn(tab: BrowserTab, buttons: [Text]) {
  for button in buttons {
    tab.click(button)
    wait(2s)
  }
}

fn shown_ballots(tab: BrowserTab) -> List<Text> { tab.texts(css(".ballot [aria-pressed=true]")) }

fn close_with_count(id: Str) -> (Outcome, Voters) {
  (close_vote(id), signed_in("admin").send(Server.rule_page.read(id)).past_votes[0].voters)
}

test "the last press counts, if there's no connection or each call takes five seconds"
    with scenarios, test_tabs {
  play(() => {
    (id, tab) = drums_tied()
    (is_offline, ends_for) = (each(true, false), each(true, false))
    labels: List<Text> = if ends_for {
      ["For", "Against", "For"]
    } else {
      ["Against", "For", "Abstain", "Against"]
    }

    if is_offline { tab.set_network(:offline) } else { set_disk_fault(:slow(5s)) }
    press_in_turn(tab, labels.map(label => "{label}: Drums"))
    tab.set_network(:ok)
    wait(1m)
    set_disk_fault(:ok)
    expect shown_ballots(tab) == [if ends_for { "For" } else { "Against" }]
    (outcome, voters) = close_with_count(id)
    expect (outcome, voters.yes.size, voters.no.size)
      == if ends_for { (Outcome.passed, 2, 1) } else { (Outcome.rejected, 1, 2) }
  })
}

test "presses on a repeal and on a proposal each end as their last" with scenarios, test_tabs {
  play(() => {
    move_in_all(everyone)
    ann = signed_in("ann")
    propose_as("bo", passed(["ann", "bo"], "Quiet"), :repeal(""))
    _ = proposed("bo", "Drums")
    tab = ann.open_tab("/votes")
    tab.set_network(:offline)
    repeal = "Repeal of “Quiet”"
    press_in_turn(tab, [
      "Keep it: {repeal}",
      "For: Drums",
      "Repeal it: {repeal}",
      "Keep it: {repeal}",
    ])
    tab.set_network(:ok)
    wait(1m)
    expect shown_ballots(tab) == ["Keep it", "For"]
    expect ann.send(Server.open_votes.list()).map(it => it.my_choice) == [some(:no), some(:yes)]
  })
}

test "a resident is told if the vote was closed before their connection came back"
    with scenarios, test_tabs {
  play(() => {
    (id, tab) = drums_tied()
    tab.set_network(:offline)
    press_in_turn(tab, ["For: Drums", "Against: Drums", "For: Drums"])
    expect close_with_count(id)
      == (:rejected, Voters { yes: ["bo"], no: ["cy"], abstained: [], silent: ["ann", "di"] })
    tab.set_network(:ok)
    wait(1m)
    expect tab.has_text(css("[role=alert]"), "That vote has already been closed")
  })
}

test "the card shows a press at once, and dims it until it's saved" with scenarios, test_tabs {
  play(() => {
    (_, tab) = drums_tied()
    tab.set_network(:offline)
    for label in ["For", "Against", "For", "Abstain"] {
      tab.click("{label}: Drums")
      expect shown_ballots(tab) == [label] and tab.texts(css(".unsaved")) == [label]
    }

    tab.set_network(:ok)
    wait(10s)
    expect shown_ballots(tab) == ["Abstain"] and tab.count(css(".unsaved")) == 0
  })
}

test "after a long outage, a resident is told which ballot wasn't saved" with scenarios, test_tabs {
  play(() => {
    (_, tab) = drums_tied()
    _ = proposed("bo", "Tubas")
    tab.reload()
    tab.set_network(:offline)
    for button in ["Against: Drums", "For: Tubas"] {
      tab.click(button)
      wait(20s)
    }

    tab.set_network(:ok)
    wait(1m)
    expect shown_ballots(tab) == ["For"]
    expect tab.is_visible(
      "Your ballot on Drums wasn't saved. The server can't be reached. Please try again."
    )
    tab.click("Against: Drums")
    expect shown_ballots(tab) == ["Against", "For"] and tab.count(css("[role=alert]")) == 0
  })
}

test "if a resident presses on two devices, both end by showing the ballot that counts"
    with scenarios, test_tabs {
  play(() => {
    (_, laptop) = drums_tied()
    ann = signed_in("ann")
    phone = ann.open_tab("/votes", browser: "phone")
    laptop.set_network(:offline)
    laptop.click("Against: Drums")
    phone.click("For: Drums")
    laptop.set_network(:ok)
    wait(1m)
    saved = ann.send(Server.open_votes.list())[0].my_choice else never
    for tab in [laptop, phone] {
      expect shown_ballots(tab) == [if saved is :yes { "For" } else { "Against" }]
    }
  })
}

test "between two devices, the press that reaches the server last counts, and both show it"
    with scenarios, test_tabs {
  play(() => {
    (_, laptop) = drums_tied()
    ann = signed_in("ann")
    phone = ann.open_tab("/votes", browser: "phone")
    laptop.set_network(:offline)
    press_in_turn(laptop, ["Against: Drums"])
    press_in_turn(phone, ["For: Drums"])
    expect ann.send(Server.open_votes.list())[0].my_choice == some(:yes)
    laptop.set_network(:ok)
    wait(1m)
    expect ann.send(Server.open_votes.list())[0].my_choice == some(:no)
    for tab in [laptop, phone] { expect shown_ballots(tab) == ["Against"] }
  })
}

table OpenQuestion | subject: Str {
  proposal         | "Drums"
  renewal          | "Quiet"
  repeal           | "Repeal of “Quiet”"
}

table Pause | length: Duration {
  blink     | 100ms
  moment    | 2s
  long      | 20s
}

type Connection = good | offline | lost_requests | lost_replies | late_request | late_reply | repeat

// The connection changes, Ann presses a button, and time passes.
data Press { connection: Connection, question: OpenQuestion, choice: Choice, pause: Pause }
type Presses = List<Press> where it.size <= 8

fn set_connection(tab: BrowserTab, connection: Connection) {
  match connection {
    :good => tab.set_network(:ok)
    :offline => tab.set_network(:offline)
    :lost_requests => tab.set_network(:lost_request(every_time), optional: true)
    :lost_replies => tab.set_network(:lost_reply(every_time), optional: true)
    :late_request => tab.set_network(:late_request(5s), optional: true)
    :late_reply => tab.set_network(:late_reply(5s), optional: true)
    :repeat => tab.set_network(:repeat(5s), optional: true)
  }
}

fn button_for(question: OpenQuestion, choice: Choice) -> Text {
  labels = if question is :repeal {
    ["Repeal it", "Keep it", "Abstain"]
  } else {
    ["For", "Against", "Abstain"]
  }

  "{labels[Int(choice)]}: {question.subject}"
}

fn play_presses(presses: [Press]) {
  play(() => {
    ann = moved_in("ann")
    quiet = passed(["ann"], "Quiet")
    skip_to("03-20")
    call_vote_as("ann", quiet)
    propose_as("ann", quiet, :repeal(""))
    _ = proposed("ann", "Drums")
    tab = ann.open_tab("/votes")
    for press in presses {
      set_connection(tab, press.connection)
      tab.click(button_for(press.question, press.choice))
      wait(press.pause.length)
    }

    tab.set_network(:ok)
    wait(2m)
    open = ann.send(Server.open_votes.list())
    for i, question in [OpenQuestion.renewal, OpenQuestion.repeal, OpenQuestion.proposal] {
      saved = open[i].my_choice
      for choice in Choice.all {
        expect (tab.attribute(button_for(question, choice), "aria-pressed") == "true")
          == (saved == some(choice))
      }

      last = presses.last_where(it => it.question == question)?.choice
      if saved == last { continue }
      expect presses.any(it => it.pause is :long)
      expect tab.has_text(css("[role=alert]"), "Your ballot on {question.subject} ")
    }
  })
}

test "whatever the connection does, each ballot is the last one pressed, or the page says which wasn't saved" (
  presses: Presses,
) with scenarios, test_tabs {
  set_time_limit(3m)
  play_presses(presses)
}

// A quick run draws only a few of those, so this tries every way to press three times.
test "of any three presses with no connection, the last counts" with scenarios, test_tabs {
  set_time_limit(3m)
  question = each(OpenQuestion.proposal, OpenQuestion.repeal)
  choices = [each(Choice.all), each(Choice.all), each(Choice.all)]
  play_presses(choices.map(choice => Press {
    connection: :offline,
    question,
    choice,
    pause: :moment,
  }))
}

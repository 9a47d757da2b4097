import calls { Edit }
import test_tabs { css }
import server/scenarios { day, wait }
import ./comments
import ./main { play }
import ./people
import ./scenes {
  at_eleven, at_ten, call_vote_as, close_vote, everyone, id_of, joined, move_in_all, moved_in,
  passed, proposed, quiet_hours, record_move_in, record_move_out, signed_in, skip_to, vote_on,
}
import ./voting

test "a rule's page has its term, its supporters and its past votes" with scenarios, test_tabs {
  play(() => {
    move_in_all(everyone)
    id = passed(["di", "ann"], "No drums")
    wait(day * 20)
    call_vote_as("cy", id)
    vote_on(id, yes: ["ann", "bo", "cy"], no: ["di"])
    tab = signed_in("di").open_tab("/rules/{id}")
    expect tab.has_text(css(".stakes"), "would give it 2 months, through May 31, 2027.")
    expect close_vote(id) is :passed

    tab.reload()
    expect tab.is_visible("Proposed by di on Mar 1, 2027")
    expect tab.texts(css(".ladder [aria-current]")) == ["2 months"]
    expect tab.is_visible("It runs through May 31, 2027, with 72 days left.")
    expect tab.is_visible("A vote to renew it can be called from May 18, 2027.")
    expect tab.is_visible("It will need a fresh vote if 2 of those here move out.")
    expect tab.texts(css(".granted"))
      == ["2 months, Apr 1, 2027 to May 31, 2027", "1 month, Mar 1, 2027 to Mar 31, 2027"]

    for name in ["ann", "cy"] { record_move_out(name) }
    tab.reload()
    expect tab.is_visible("Needs a fresh vote") and tab.is_visible("1 of 3 supporters still here")
    expect tab.texts(css("#support .name")) == ["bo", "ann (moved out)", "cy (moved out)"]

    // The record keeps the people who lived here at the time.
    expect tab.texts(css(".history .tally p"))
      == ["3 for: ann, bo, cy", "1 against: di", "2 for: ann, di", "2 not voted: bo, cy"]
  })
}

test "a renewal's voters are the supporters at once, even while the old term is running"
    with scenarios, test_tabs {
  play(() => {
    move_in_all(everyone)
    id = passed(["ann", "bo"], "Quiet")
    skip_to("03-20")
    call_vote_as("cy", id)
    vote_on(id, yes: ["cy"], abstain: ["di"])
    expect close_vote(id) is :passed
    skip_to("03-22")
    record_move_out("cy")
    tab = signed_in("ann").open_tab("/rules/{id}")
    expect tab.texts(css(".wording .badge")) == ["Needs a fresh vote"]
    expect tab.is_visible("0 of 1 supporter still here")

    record_move_in("cy")
    tab.reload()
    expect tab.texts(css(".wording .badge")) == ["In force"]
    expect tab.is_visible("It runs through May 31, 2027, with 71 days left.")
  })
}

test "a rule's term and supporters come before its comments and past votes"
    with scenarios, test_tabs {
  play(() => {
    ann = moved_in("ann")
    id = passed(["ann"], "No drums")
    wait(day * 20)
    call_vote_as("ann", id)
    expect ann.open_tab("/rules/{id}").texts(css("main h2"))
      == ["Open vote", "Term", "1 of 1 supporter still here", "Talk it over", "Past votes"]
  })
}

test "a past vote still names a resident whose invitation has been withdrawn"
    with scenarios, test_tabs {
  play(() => {
    (ann, steward) = (moved_in("ann"), signed_in("admin"))
    steward.send(Server.people.invite("bo", "bo@example.com", :member, moves_in: true))
    id = passed(["ann"], "No drums")
    steward.send(Server.people.withdraw(id_of(steward, "bo")))
    expect ann.open_tab("/rules/{id}").texts(css(".history .tally p"))
      == ["1 for: ann", "1 not voted: bo"]
  })
}

test "someone who moves out and changes their name has today's name everywhere"
    with scenarios, test_tabs {
  play(() => {
    move_in_all(everyone)
    (id, di) = (passed(["ann", "di"], "Quiet"), signed_in("di"))
    di.send(Server.comments.add(id, "Thank you."))
    record_move_out("di")
    _ = di.send(Server.account.rename(Edit.of("di", "Dee")))
    tab = signed_in("ann").open_tab("/rules/{id}")
    expect tab.texts(css(".history .tally p")) == ["2 for: Dee, ann", "2 not voted: bo, cy"]
    expect tab.texts(css(".comments strong")) == ["Dee"]
    expect tab.texts(css("#support .name")) == ["ann", "Dee (moved out)"]

    skip_to("03-09")
    record_move_in("di")
    tab.visit("/housemates")
    expect tab.texts(css(".current li strong")) == ["ann", "bo", "cy", "Dee"]
    expect tab.texts(css(".current li:last-child small")) == ["Since Mar 9, 2027"]
  })
}

test "a stranger can't tell a real rule's address from a wrong one" with scenarios {
  play(() => {
    (ann, mal) = (moved_in("ann"), joined("mal"))
    for id in [proposed("ann", "No drums"), "nothing"] {
      expect mal.send(Server.rule_page.read(id)) fails e and e.kind is :forbidden
    }

    expect ann.send(Server.rule_page.read("nothing")) fails e
      and e.message == "There's no such rule."
  })
}

test "a resident proposes a rule from an idea, withdraws it and rewords it"
    with scenarios, test_tabs {
  play(() => {
    tab = moved_in("ann").open_tab("/")
    tab.click("Propose a rule")
    tab.click("No dishes left in the sink overnight")
    tab.click("Put it to a vote")
    expect tab.is_visible("Proposed") and tab.is_visible("Chores")
    tab.click("Withdraw: No dishes left in the sink overnight")
    tab.click("Withdraw it")
    expect tab.is_visible("Never passed")

    tab.click("Reword it and try again")
    tab.type("The rule, in one line", " ")
    tab.click("Put it to a vote")
    expect tab.is_visible("State the rule in up to 120 characters.")
    tab.type("The rule, in one line", "Wash up by noon")
    tab.click("Put it to a vote")
    expect tab.texts(css("h1")) == ["Wash up by noon"] and tab.is_visible("Chores")
    expect tab.is_visible("A pan may soak until breakfast.")
  })
}

test "a title has up to 120 characters, and details and a comment have up to 1,000"
    with scenarios, test_tabs {
  play(() => {
    (title, text) = ("é".repeat(120), "é".repeat(1_000))
    ann = moved_in("ann")
    tab = ann.open_tab("/propose")
    for (typed_title, typed_details, refusal) in [
      (title + "é", text, "State the rule in up to 120 characters."),
      (title, text + "é", "Keep the details to 1,000 characters."),
    ] {
      tab.type("The rule, in one line", typed_title)
      tab.type("Details or exceptions", typed_details)
      tab.click("Put it to a vote")
      expect tab.is_visible(refusal) and ann.send(Server.open_votes.list()).is_empty()
    }

    tab.type("Details or exceptions", text)
    tab.click("Put it to a vote")
    tab.type("Your comment", text + "é")
    tab.click("Comment")
    expect tab.is_visible("Write a comment of up to 1,000 characters.")
    tab.type("Your comment", text)
    tab.click("Comment")
    tab.reload()
    expect tab.texts(css(".wording :is(h1, .typed)")) == [title, text]
    expect tab.texts(css(".comments p")) == [text]
  })
}

test "pressing an idea doesn't wipe out a proposal that's being written" with scenarios, test_tabs {
  play(() => {
    tab = moved_in("ann").open_tab("/propose")
    tab.type("Details or exceptions", "Bongos count as drums.")
    tab.click("No dishes left in the sink overnight")
    tab.press("escape")
    expect tab.value("Details or exceptions") == "Bongos count as drums."
  })
}

test "however a proposal began, what's typed is only replaced if its writer agrees"
    with scenarios, test_tabs {
  set_time_limit(2m)
  play(() => {
    (ann, idea) = (moved_in("ann"), "No dishes left in the sink overnight")
    fields = ["The rule, in one line", "Details or exceptions"]
    earlier = proposed("ann", "No dishes left in the sink overnight")
    tab = ann.open_tab(each("/propose", "/propose?like={earlier}"))
    if each(false, true) { tab.click(idea) }
    tab.type(fields[each(0, 1)], "My own words")
    typed = fields.map(it => tab.value(it))

    tab.click(idea)
    tab.click("Keep mine")
    expect fields.map(it => tab.value(it)) == typed
    tab.click(idea)
    tab.click("Replace it")
    expect fields.map(it => tab.value(it)) == [idea, "A pan may soak until breakfast."]
  })
}

// ## Motions

test "an amendment's form starts with the rule's words, which have to change"
    with scenarios, test_tabs {
  play(() => {
    ann = moved_in("ann")
    id = ann.send(Server.voting.propose(Wording {
      topic: :chores,
      title: at_ten,
      details: "No drums.\nNo tubas.",
    }))

    tab = ann.open_tab("/rules/{id}")
    expect tab.count(css(".wording .button")) == 0
    vote_on(id, yes: ["ann"])
    expect close_vote(id) is :passed
    expect signed_in("admin").open_tab("/rules/{id}").count(css(".wording .button")) == 0

    tab.reload()
    tab.click("Propose an amendment")
    expect ["Topic", "The rule, in one line", "Details or exceptions"].map(it => tab.value(it))
      == ["chores", at_ten, "No drums.\nNo tubas."]
    tab.click("Put it to a vote")
    expect tab.is_visible("Change the topic, the rule or its details.")
    expect ann.send(Server.open_votes.list()).is_empty()
    tab.type("The rule, in one line", at_eleven)
    tab.click("Put it to a vote")
    expect tab.texts(css(".version .rule-title")) == [at_ten, at_eleven]
    expect tab.count(css(".wording .button")) == 0
    tab.visit("/")
    expect tab.texts(css("#in-force h3")) == [at_ten]
      and tab.is_visible("Amendment is open: {at_ten}")
  })
}

test "a repeal's reason is optional, and has up to 1,000 characters" with scenarios, test_tabs {
  play(() => {
    id = quiet_hours("06-10")
    tab = signed_in("di").open_tab("/rules/{id}")
    tab.click("Propose a repeal")
    tab.type("Reason (optional)", "é".repeat(1_001))
    tab.click("Put it to a vote")
    expect tab.is_visible("Keep the reason to 1,000 characters.")
    reason = "é".repeat(each(0, 1_000))
    tab.type("Reason (optional)", reason)
    tab.click("Put it to a vote")
    expect signed_in("di").send(Server.open_votes.list()).map(it => it.count.motion)
      == [some(:repeal(reason))]
    tab.visit("/")
    expect tab.texts(css("#lapsed a.button")) == ["Repeal is open"]
  })
}

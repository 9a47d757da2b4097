import test_tabs { css }
import server/scenarios { TestClient, day, wait }
import ./main { play }
import ./scenes {
  call_vote_as, close_vote, move_in_all, moved_in, passed, proposed, record_move_out, reject,
  set_zone, shelves, signed_in, vote_on,
}

test "the book puts each rule where it stands, and leaves out proposals" with scenarios, test_tabs {
  play(() => {
    move_in_all(["ann", "bo", "cy"])
    _ = passed(["ann", "bo"], "Old")
    wait(day * 10)
    _ = (
      passed(["ann", "bo", "cy"], "Popular"),
      passed(["ann", "cy"], "Cy's"),
      proposed("ann", "Open"),
    )
    expect close_vote(proposed("ann", "Ignored")) is :too_few_voted
    wait(day * 10)
    _ = passed(["ann", "bo"], "New")
    record_move_out("cy")
    wait(day * 11)

    tab = signed_in("ann").open_tab("/")
    expect shelves(tab) == ["Popular, New", "Cy's", "Old"]
    expect tab.texts(css("h2 .count")) == ["2", "1", "1"]
    expect tab.texts(css("#in-force .badge")) == ["In force, 10 days left", "In force"]
    expect tab.texts(css(".time-left small"))
      == ["Through Apr 10, 2027", "Term: 1 month", "Through Apr 20, 2027", "Term: 1 month"]
    expect tab.attribute(css(".due .sand"), "style")?.contains("32%") == true  // 10 days of 31
    expect tab.texts(css(".support small"))
      == ["2 of 3", "2 of 2", "1 of 2"].map(it => "{it} supporters still here")
    expect tab.is_visible("1 rule needs a fresh vote")
    expect tab.is_visible("Its term of 1 month ended on Mar 31, 2027")
    expect tab.is_visible("Call a renewal vote: Popular")
      and tab.is_visible("Call a renewal vote: Old")
    expect not tab.is_visible("Call a renewal vote: New")
    expect signed_in("admin").open_tab("/").count(css(".renewal button")) == 0
  })
}

test "a new house's book says that it's empty" with scenarios, test_tabs {
  play(() => {
    expect moved_in("ann").open_tab("/").is_visible("No rules are in force.")
  })
}

test "a screen that's left open shows a rule lapse at the house's midnight"
    with scenarios, test_tabs {
  play(() => {
    set_zone("America/Chicago")
    move_in_all(["ann"])
    _ = passed(["ann"], "No drums")
    wait(day * 30 + 19h + 50m)  // It's now 23:50 on March 31 in Chicago, and April in UTC.
    tab = signed_in("ann").open_tab("/")
    expect tab.is_visible("In force, last day")
    wait(12m)
    expect shelves(tab) == ["", "", "No drums"]
  })
}

test "a rule that the house won't renew stays in force for the rest of its term"
    with scenarios, test_tabs {
  play(() => {
    ann = moved_in("ann")
    id = passed(["ann"], "No drums")
    wait(day * 20)
    reject(id, ["ann"])
    tab = ann.open_tab("/")
    expect tab.is_visible("In force, 11 days left")
      and tab.is_visible("The house voted not to renew it.")
  })
}

test "the latest rule to lapse comes first, and an ignored vote isn't a refusal"
    with scenarios, test_tabs {
  play(() => {
    move_in_all(["ann"])
    older = passed(["ann"], "Older")
    wait(day * 20)
    _ = passed(["ann"], "Newer")
    call_vote_as("ann", older)
    expect close_vote(older) is :too_few_voted
    wait(day * 400)
    tab = signed_in("ann").open_tab("/")
    expect shelves(tab) == ["", "", "Newer, Older"]
    expect not tab.is_visible("The house voted not to renew it.")
  })
}

test "each person is prompted for what's theirs to do" with scenarios, test_tabs {
  play(() => {
    (ann, bo, steward) = (moved_in("ann"), moved_in("bo"), signed_in("admin"))
    expect prompts(ann) == ["Propose the first rule"]
    expect prompts(steward)
      == ["Name the house and set its time zone", "Move in everyone who lives here"]
    vote_on(proposed("ann", "No drums"), yes: ["ann", "bo"])
    vote_on(proposed("ann", "No tubas"), no: ["ann"])
    _ = proposed("ann", "No gongs")
    expect prompts(ann) == ["1 vote is waiting for your ballot"]
    expect prompts(bo) == ["2 votes are waiting for your ballot"]
    expect prompts(steward) == ["1 vote is ready to close"]
  })
}

fn prompts(person: TestClient) -> List<Text> { person.open_tab("/").texts(css(".prompts a")) }

import calls { Seen }
import test_tabs { BrowserTab, css }
import server/scenarios { TestClient, day, kill, move_clock, start, wait }
import ./comments
import ./main { play }
import ./motions
import ./residents
import ./samples { amendment }
import ./scenes {
  at_eleven, at_ten, call_vote_as, carry, close_vote, count_of, everyone, move_in_all, moved_in,
  passed, propose_as, proposed, quiet_hours, record_move_in, record_move_out, reject, renew,
  replacement_of, set_zone, signed_in, skip_to, terms_in_force, vote_on,
}
import ./voting

// The titles that are in force, need a fresh vote, and have lapsed.
fn shelves(tab: BrowserTab) -> List<Text> {
  ["in-force", "lost-support", "lapsed"].map(id => tab.texts(css("#{id} h3")).join(", "))
}

test "the book puts each rule where it stands, and leaves out proposals" with scenarios, test_tabs {
  play(() => {
    move_in_all(["ann", "bo", "cy"])
    _ = passed(["ann", "bo"], "Old")
    wait(day * 10)
    _ = (
      passed(["ann", "bo", "cy"], "Popular"),
      passed(["ann", "cy"], "Cy's"),
      proposed("ann", "Open"),
    )
    expect close_vote(proposed("ann", "Ignored")) is :too_few_voted
    wait(day * 10)
    _ = passed(["ann", "bo"], "New")
    record_move_out("cy")
    wait(day * 11)

    tab = signed_in("ann").open_tab("/")
    expect shelves(tab) == ["Popular, New", "Cy's", "Old"]
    expect tab.texts(css("h2 .count")) == ["2", "1", "1"]
    expect tab.texts(css("#in-force .badge")) == ["In force, 10 days left", "In force"]
    expect tab.texts(css(".time-left small"))
      == ["Through Apr 10, 2027", "Term: 1 month", "Through Apr 20, 2027", "Term: 1 month"]
    expect tab.attribute(css(".due .sand"), "style")?.contains("32%") == true  // 10 days of 31
    expect tab.texts(css(".support small"))
      == ["2 of 3", "2 of 2", "1 of 2"].map(it => "{it} supporters still here")
    expect tab.is_visible("1 rule needs a fresh vote")
    expect tab.is_visible("Its term of 1 month ended on Mar 31, 2027")
    expect tab.is_visible("Call a renewal vote: Popular")
      and tab.is_visible("Call a renewal vote: Old")
    expect not tab.is_visible("Call a renewal vote: New")
    expect signed_in("admin").open_tab("/").count(css(".renewal button")) == 0
  })
}

test "a new house's book says that it's empty" with scenarios, test_tabs {
  play(() => {
    expect moved_in("ann").open_tab("/").is_visible("No rules are in force.")
  })
}

test "a fresh vote brings back a rule whose supporters have left" with scenarios, test_tabs {
  play(() => {
    (ann, _) = (moved_in("ann"), moved_in("bo"))
    id = passed(["bo"], "No drums")
    wait(day * 4)
    record_move_out("bo")
    tab = ann.open_tab("/")
    tab.click("Call a fresh vote: No drums")
    tab.click("For: No drums")
    tab.visit("/")
    expect shelves(tab) == ["", "No drums", ""] and tab.is_visible("Vote is open: No drums")

    expect close_vote(id) is :passed
    tab.reload()
    expect shelves(tab) == ["No drums", "", ""]
    expect tab.texts(css(".time-left small")) == ["Through Mar 31, 2027", "Term: 1 month"]
  })
}

test "a screen that's left open shows a rule lapse at the house's midnight"
    with scenarios, test_tabs {
  play(() => {
    set_zone("America/Chicago")
    move_in_all(["ann"])
    _ = passed(["ann"], "No drums")
    wait(day * 30 + 19h + 50m)  // It's now 23:50 on March 31 in Chicago, and April in UTC.
    tab = signed_in("ann").open_tab("/")
    expect tab.is_visible("In force, last day")
    wait(12m)
    expect shelves(tab) == ["", "", "No drums"]
  })
}

test "a rule that the house won't renew stays in force for the rest of its term"
    with scenarios, test_tabs {
  play(() => {
    ann = moved_in("ann")
    id = passed(["ann"], "No drums")
    wait(day * 20)
    reject(id, ["ann"])
    tab = ann.open_tab("/")
    expect tab.is_visible("In force, 11 days left")
      and tab.is_visible("The house voted not to renew it.")
  })
}

test "the latest rule to lapse comes first, and an ignored vote isn't a refusal"
    with scenarios, test_tabs {
  play(() => {
    move_in_all(["ann"])
    older = passed(["ann"], "Older")
    wait(day * 20)
    _ = passed(["ann"], "Newer")
    call_vote_as("ann", older)
    expect close_vote(older) is :too_few_voted
    wait(day * 400)
    tab = signed_in("ann").open_tab("/")
    expect shelves(tab) == ["", "", "Newer, Older"]
    expect not tab.is_visible("The house voted not to renew it.")
  })
}

test "each person is prompted for what's theirs to do" with scenarios, test_tabs {
  play(() => {
    (ann, bo, steward) = (moved_in("ann"), moved_in("bo"), signed_in("admin"))
    expect prompts(ann) == ["Propose the first rule"]
    expect prompts(steward)
      == ["Name the house and set its time zone", "Move in everyone who lives here"]
    vote_on(proposed("ann", "No drums"), yes: ["ann", "bo"])
    vote_on(proposed("ann", "No tubas"), no: ["ann"])
    _ = proposed("ann", "No gongs")
    expect prompts(ann) == ["1 vote is waiting for your ballot"]
    expect prompts(bo) == ["2 votes are waiting for your ballot"]
    expect prompts(steward) == ["1 vote is ready to close"]
  })
}

fn prompts(person: TestClient) -> List<Text> { person.open_tab("/").texts(css(".prompts a")) }

// ## Fresh votes

// Ann and Bo passed a rule on March 1. It's now March 5, Bo has left, and Cy has called a vote.
// Returns its id.
fn up_for_a_fresh_vote() -> Text {
  move_in_all(everyone)
  id = passed(["ann", "bo"], "No drums")
  move_clock(day * 4)
  record_move_out("bo")
  call_vote_as("cy", id)
  id
}

// That vote was rejected on March 6. It's now March 7, and Bo is back. Returns its id.
fn voted_down() -> Text {
  id = up_for_a_fresh_vote()
  vote_on(id, no: ["ann", "cy", "di"])
  move_clock(day)
  expect close_vote(id) is :rejected
  move_clock(day)
  record_move_in("bo")
  id
}

test "a rule that's voted down is listed with the lapsed ones, with that day"
    with scenarios, test_tabs {
  play(() => {
    id = voted_down()
    kill()
    start([])
    move_clock(day * each(0, 60))
    tab = signed_in("bo").open_tab("/")
    expect shelves(tab) == ["", "", "No drums"]
    expect tab.texts(css("#lapsed small")) == ["Voted down on Mar 6, 2027"]
    expect tab.is_visible("Call a fresh vote: No drums")
    tab.visit("/rules/{id}")
    expect tab.texts(css(".wording .badge")) == ["Voted down on Mar 6, 2027"]
    expect tab.is_visible("It would have run through Mar 31, 2027.")
    expect tab.texts(css("aside small"))
      == ["It stays out of force, whoever moves, until it passes a vote."]
  })
}

test "a rule that was voted down is in force as soon as it passes a vote" with scenarios {
  play(() => {
    (closing_day, expected) = each(
      (10, "1 from 2027-03-01 through 2027-03-31 by cy, di"),
      (20, "2 from 2027-04-01 through 2027-05-31 by cy, di"),
    )
    id = voted_down()
    call_vote_as("cy", id)
    vote_on(id, yes: ["cy", "di"])
    expect terms_in_force().is_empty()
    move_clock(day * (closing_day - 7))
    expect close_vote(id) is :passed
    expect terms_in_force() == [expected]
  })
}

test "a rule isn't voted down if too few voted" with scenarios {
  play(() => {
    id = up_for_a_fresh_vote()
    vote_on(id, no: ["cy"])
    expect close_vote(id) is :too_few_voted
    move_clock(day * 2)
    record_move_in("bo")
    expect terms_in_force() == ["1 from 2027-03-01 through 2027-03-31 by ann, bo"]
  })
}

test "a rule isn't voted down if its supporter is back in time, and the steward sees which it is"
    with scenarios, test_tabs {
  play(() => {
    id = up_for_a_fresh_vote()
    vote_on(id, no: ["ann", "cy", "di"])
    failing = "It will fail, since it needs more votes for than against."
    expect forecast() == "{failing} That votes the rule down."
    record_move_in("bo")
    expect forecast() == "{failing} The rule keeps the rest of its term."
    expect close_vote(id) is :rejected
    expect terms_in_force() == ["1 from 2027-03-01 through 2027-03-31 by ann, bo"]
  })
}

// What the steward's closing dialog says.
fn forecast() -> Text {
  tab = signed_in("admin").open_tab("/votes")
  tab.click("Close vote: No drums")
  said = tab.texts(css(".forecast")).join(" ")
  tab.close()
  said
}

test "a rule that's voted down takes its place among the lapsed by that day" with scenarios {
  play(() => {
    move_in_all(["ann", "bo"])
    _ = passed(["ann"], "Ended on March 31")
    move_clock(day * 9)
    id = passed(["bo"], "Voted down on March 10")
    record_move_out("bo")
    reject(id, ["ann"])
    move_clock(day * 25)
    expect signed_in("ann").send(Server.book.read()).lapsed.map(it => it.wording.title)
      == ["Ended on March 31", "Voted down on March 10"]
  })
}

// Ann, Cy and Di vote for the rule, and that's closed this long after March 5. Returns what the
// open vote and the closing dialog said, and then what its past votes and the minutes say.
fn pass_the_fresh_vote(days_later: Int) -> List<Text> {
  id = up_for_a_fresh_vote()
  vote_on(id, yes: ["ann", "cy", "di"])
  move_clock(day * days_later)
  tab = signed_in("ann").open_tab("/rules/{id}")
  var said = tab.texts(css(".stakes")).map(it => it.replace("Called by cy on Mar 5, 2027. ", ""))
  said.push(forecast())
  expect close_vote(id) is :passed
  tab.reload()
  said.push(tab.texts(css(".granted"))[0])
  tab.visit("/minutes")
  said.push(tab.texts(css("tbody td"))[6])
  said
}

test "a vote that passes with 15 days left leaves the term unchanged, and says so"
    with scenarios, test_tabs {
  play(() => {
    expect pass_the_fresh_vote(12) == [
      "Passing today would confirm it, with its term unchanged: 1 month, through Mar 31, 2027.",
      "It will pass, and be in force through Mar 31, 2027. Its term is unchanged.",
      "Term unchanged: 1 month, Mar 1, 2027 to Mar 31, 2027",
      "Term unchanged",
    ]
    expect terms_in_force() == ["1 from 2027-03-01 through 2027-03-31 by ann, cy, di"]
  })
}

test "a vote that passes with 14 days left renews the rule, and says so" with scenarios, test_tabs {
  play(() => {
    expect pass_the_fresh_vote(13) == [
      "Passing today would give it 2 months, through May 31, 2027. That term would start on Apr 1, 2027.",
      "It will pass, and be in force through May 31, 2027.",
      "2 months, Apr 1, 2027 to May 31, 2027",
      "2 months",
    ]
    expect terms_in_force() == ["2 from 2027-04-01 through 2027-05-31 by ann, cy, di"]
  })
}

test "a vote that passes after the term's end renews the rule from that day, and says so"
    with scenarios, test_tabs {
  play(() => {
    expect pass_the_fresh_vote(36) == [
      "Passing today would give it 2 months, through Jun 9, 2027. That term would start on Apr 10, 2027.",
      "It will pass, and be in force through Jun 9, 2027.",
      "2 months, Apr 10, 2027 to Jun 9, 2027",
      "2 months",
    ]
    expect terms_in_force() == ["2 from 2027-04-10 through 2027-06-09 by ann, cy, di"]
  })
}

test "a fresh vote before a renewed term has started leaves that term unchanged" with scenarios {
  play(() => {
    move_in_all(everyone)
    id = passed(["ann", "bo"], "No drums")
    move_clock(day * 19)
    renew(id, ["ann", "bo"])
    move_clock(day * 2)
    record_move_out("bo")
    move_clock(day)
    renew(id, ["cy", "ann"])
    expect terms_in_force() == ["2 from 2027-04-01 through 2027-05-31 by ann, cy"]
  })
}

test "a fresh vote whose supporter is back isn't called a renewal until it would be one"
    with scenarios, test_tabs {
  play(() => {
    _ = up_for_a_fresh_vote()
    ann = signed_in("ann")
    record_move_in("bo")
    expect ann.open_tab("/votes").texts(css(".vote .badge")) == ["Fresh vote"]
    move_clock(day * 13)
    expect ann.open_tab("/votes").texts(css(".vote .badge")) == ["Renewal"]
  })
}

// ## Retired rules

// Unfolds "Retired", and reads each card.
fn retired_cards(tab: BrowserTab) -> List<Text> {
  tab.click(css("#retired summary"))
  tab.texts(css("#retired li > *")).chunks(2).map(card => card.join(": "))
}

test "an amendment replaces the rule once, and each version links to the other"
    with scenarios, test_tabs {
  play(() => {
    id = quiet_hours("04-10")
    signed_in("ann").send(Server.comments.add(id, "Ten suits me."))
    propose_as("cy", id, amendment(at_eleven))
    vote_on(id, :motion, yes: ["bo", "cy", "di"], no: ["ann"])
    expect terms_in_force() == ["2 from 2027-04-01 through 2027-05-31 by ann, bo"]
    skip_to("04-12")
    closing = Server.motions.close(Seen.of(count_of(id, :motion)))
    expect signed_in("admin").send(closing) is :passed
    for _ in 0..2 {
      expect signed_in("admin").send(closing) fails e and e.message.contains("already been closed")
      kill()
      start([])
    }

    expect terms_in_force() == ["1 from 2027-04-12 through 2027-05-11 by bo, cy, di"]
    tab = signed_in("ann").open_tab("/")
    expect shelves(tab) == [at_eleven, "", ""] and not tab.is_visible(at_ten)
    expect retired_cards(tab) == ["{at_ten}: Replaced on Apr 12, 2027"]
    expect tab.count(css(".screen-only #retired")) == 1
    tab.click(at_ten)
    expect tab.texts(css(".wording .badge")) == ["Replaced on Apr 12, 2027"]
    expect tab.texts(css("h1")) == [at_ten] and tab.is_visible("Ten suits me.")
    expect tab.texts(css("#past-votes .granted"))
      == ["2 months, Apr 1, 2027 to May 31, 2027", "1 month, Mar 1, 2027 to Mar 31, 2027"]
    expect tab.texts(css(".other-version")) == ["Replaced by {at_eleven}"]
    tab.click(css(".other-version a"))
    expect tab.texts(css("h1")) == [at_eleven] and tab.is_visible("Proposed by cy on Apr 10, 2027")
    expect tab.texts(css(".other-version")) == ["Replaces {at_ten}"]
    tab.click(css(".other-version a"))
    expect tab.address() == "/rules/{id}"
  })
}

const weeknights = Wording { topic: :noise, title: at_ten, details: "Weeknights only." }

// That rule passes on March 1. On March 10, Cy types these words into the form for an amendment,
// which passes with Bo, Cy and Di for it and Ann against. Returns Ann's tab, at the rule book.
fn amend_weeknights(words: Wording) -> BrowserTab {
  move_in_all(everyone)
  (ann, cy) = (signed_in("ann"), signed_in("cy"))
  id = ann.send(Server.voting.propose(weeknights))
  vote_on(id, yes: ["ann", "bo"])
  expect close_vote(id) is :passed
  skip_to("03-10")
  form = cy.open_tab("/rules/{id}/amend")
  form.type("Topic", words.topic.name)
  form.type("The rule, in one line", words.title)
  form.type("Details or exceptions", words.details)
  form.click("Put it to a vote")
  vote_on(id, :motion, yes: ["bo", "cy", "di"], no: ["ann"])
  expect close_vote(id, :motion) is :passed
  ann.open_tab("/")
}

test "the new rule's card and page have the amendment's words, term and supporters"
    with scenarios, test_tabs {
  play(() => {
    details = "Every night, and in the garden too."
    tab = amend_weeknights(Wording { topic: :guests, title: at_eleven, details })
    expect tab.texts(css("#in-force :is(.topic, h3, .typed)")) == ["Guests", at_eleven, details]
    expect tab.is_visible("Through Apr 9, 2027") and tab.is_visible("Term: 1 month")
    expect terms_in_force() == ["1 from 2027-03-10 through 2027-04-09 by bo, cy, di"]
    tab.click(at_eleven)
    expect tab.texts(css(".wording :is(.topic, h1, .typed)")) == ["Guests", at_eleven, details]
    expect tab.is_visible("It runs through Apr 9, 2027, with 31 days left.")
    expect tab.texts(css("#support .name")) == ["bo", "cy", "di"]
  })
}

test "an amendment that only clears the details makes a rule with none" with scenarios, test_tabs {
  play(() => {
    tab = amend_weeknights(Wording { ..weeknights, details: "" })
    expect tab.texts(css("#in-force :is(.topic, h3, .typed)")) == ["Noise", at_ten]
    tab.click(at_ten)
    expect tab.texts(css(".wording :is(.topic, h1, .typed)")) == ["Noise", at_ten]
    expect tab.is_visible("Replaces {at_ten}")
  })
}

// Returns the id of the rule that replaced the first on April 12.
fn amended() -> Text {
  id = quiet_hours("04-12")
  carry(id, amendment(at_eleven))
  replacement_of(id)
}

test "a replaced rule stays retired when its replacement lapses" with scenarios, test_tabs {
  play(() => {
    _ = amended()
    skip_to("05-12")
    tab = signed_in("ann").open_tab("/")
    expect shelves(tab) == ["", "", at_eleven]
    expect retired_cards(tab) == ["{at_ten}: Replaced on Apr 12, 2027"]
  })
}

test "a replaced rule's words can be voted back in beside its replacement" with scenarios {
  play(() => {
    carry(quiet_hours("04-10"), amendment(at_eleven))
    _ = passed(["ann", "bo"], at_ten)
    expect signed_in("ann").send(Server.book.read()).in_force.map(it => it.wording.title)
      == [at_eleven, at_ten]
  })
}

test "a replacement is renewed as any new rule is" with scenarios {
  play(() => {
    id = amended()
    skip_to("05-01")
    renew(id, ["ann", "di"])
    expect terms_in_force() == ["2 from 2027-05-12 through 2027-07-11 by ann, di"]
  })
}

test "a replacement can be amended, and the latest to be retired comes first"
    with scenarios, test_tabs {
  play(() => {
    id = amended()
    skip_to("04-15")
    carry(passed(["ann", "bo"], "No drums"), :repeal(""))
    skip_to("04-20")
    carry(id, amendment("Quiet from midnight"))
    expect terms_in_force() == ["1 from 2027-04-20 through 2027-05-19 by bo, cy, di"]
    tab = signed_in("ann").open_tab("/")
    expect shelves(tab) == ["Quiet from midnight", "", ""]
    expect retired_cards(tab) == [
      "{at_eleven}: Replaced on Apr 20, 2027",
      "No drums: Repealed on Apr 15, 2027",
      "{at_ten}: Replaced on Apr 12, 2027",
    ]
  })
}

test "a repealed rule is retired for good, but its words can be proposed again"
    with scenarios, test_tabs {
  play(() => {
    id = quiet_hours("04-10")
    propose_as("di", id, :repeal("Too strict."))
    vote_on(id, :motion, yes: ["cy", "di"], no: ["ann"])
    skip_to("04-12")
    expect close_vote(id, :motion) is :passed
    for today in ["04-12", "05-25", "06-05"] {
      skip_to(today)
      ann = signed_in("ann")
      expect ann.send(Server.residents.list()).current.all(it => it.rules_at_stake.is_empty())
      record_move_out("bo")
      expect ann.send(Server.voting.call_vote(id)) fails e and e.message.contains("is retired")
      for motion in [amendment(at_eleven), Motion.repeal("")] {
        expect propose_as("ann", id, motion) fails e and e.message.contains("is retired")
      }

      record_move_in("bo")
      book_tab = ann.open_tab("/")
      expect shelves(book_tab) == ["", "", ""] and book_tab.count(css(".prompts a")) == 0
      expect retired_cards(book_tab) == ["{at_ten}: Repealed on Apr 12, 2027"]
      book_tab.close()
    }

    tab = signed_in("ann").open_tab("/rules/{id}")
    expect tab.texts(css(".wording .badge")) == ["Repealed on Apr 12, 2027"]
    expect tab.texts(css(".wording .button")) == ["Copy into a new proposal"]
    expect tab.texts(css("aside small")) == ["It's retired for good, whoever moves or votes."]
    expect tab.count(css("aside button")) == 0
    tab.click("Copy into a new proposal")
    tab.click("Put it to a vote")
    again = Text(tab.address().strip_prefix("/rules/") else never)
    vote_on(again, yes: ["ann", "bo"])
    expect close_vote(again) is :passed and tab.texts(css("h1")) == [at_ten]
    expect terms_in_force() == ["1 from 2027-06-05 through 2027-07-04 by ann, bo"]
  })
}

test "motions that are rejected don't vote a rule down, or refuse to renew it"
    with scenarios, test_tabs {
  play(() => {
    id = quiet_hours("04-05")
    record_move_out("bo")
    skip_to("04-06")
    for motion in [amendment(at_eleven), Motion.repeal("")] {
      propose_as("cy", id, motion)
      vote_on(id, :motion, no: ["ann", "cy", "di"])
      expect close_vote(id, :motion) is :rejected
    }

    tab = signed_in("ann").open_tab("/")
    expect shelves(tab) == ["", at_ten, ""]
      and not tab.is_visible("The house voted not to renew it.")
    tab.close()
    skip_to("04-07")
    record_move_in("bo")
    expect terms_in_force() == ["2 from 2027-04-01 through 2027-05-31 by ann, bo"]
  })
}

test "a lapsed rule can be repealed or amended" with scenarios, test_tabs {
  play(() => {
    (motion, label, terms) = each<(Motion, Text, List<Text>)>(
      (:repeal(""), "Repealed", []),
      (amendment(at_eleven), "Replaced", ["1 from 2027-06-10 through 2027-07-09 by bo, cy, di"]),
    )
    id = quiet_hours("06-10")
    tab = signed_in("ann").open_tab("/")
    expect shelves(tab) == ["", "", at_ten] and tab.count(css("#retired")) == 0
    carry(id, motion)
    tab.reload()
    expect shelves(tab)[2] == "" and retired_cards(tab) == ["{at_ten}: {label} on Jun 10, 2027"]
    expect terms_in_force() == terms
    tab.click(at_ten)
    expect tab.is_visible("Its term ended on May 31, 2027.")
  })
}

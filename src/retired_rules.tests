// What becomes of a rule that's amended or repealed, and of the rule that replaces it.
import calls { Seen }
import test_tabs { BrowserTab, css }
import server/scenarios { kill, start }
import ./book
import ./comments
import ./main { play }
import ./motion { Motion }
import ./motions
import ./residents
import ./rule { Wording }
import ./samples { amendment }
import ./scenes {
  at_eleven, at_ten, call_vote_as, carry, close_vote, count_of, everyone, minute_rows, move_in_all,
  passed, propose_as, quiet_hours, record_move_in, record_move_out, renew, replacement_of, shelves,
  signed_in, skip_to, terms_in_force, vote_on,
}
import ./voting

// Unfolds "Retired", and reads each card.
fn retired_cards(tab: BrowserTab) -> List<Text> {
  tab.click(css("#retired summary"))
  tab.texts(css("#retired li > *")).chunks(2).map(card => card.join(": "))
}

test "an amendment replaces the rule once, and each version links to the other"
    with scenarios, test_tabs {
  play(() => {
    id = quiet_hours("04-10")
    signed_in("ann").send(Server.comments.add(id, "Ten suits me."))
    propose_as("cy", id, amendment(at_eleven))
    vote_on(id, :motion, yes: ["bo", "cy", "di"], no: ["ann"])
    expect terms_in_force() == ["2 from 2027-04-01 through 2027-05-31 by ann, bo"]
    skip_to("04-12")
    closing = Server.motions.close(Seen.of(count_of(id, :motion)))
    expect signed_in("admin").send(closing) is :passed
    for _ in 0..2 {
      expect signed_in("admin").send(closing) fails e and e.message.contains("already been closed")
      kill()
      start([])
    }

    expect terms_in_force() == ["1 from 2027-04-12 through 2027-05-11 by bo, cy, di"]
    tab = signed_in("ann").open_tab("/")
    expect shelves(tab) == [at_eleven, "", ""] and not tab.is_visible(at_ten)
    expect retired_cards(tab) == ["{at_ten}: Replaced on Apr 12, 2027"]
    expect tab.count(css(".screen-only #retired")) == 1
    tab.click(at_ten)
    expect tab.texts(css(".wording .badge")) == ["Replaced on Apr 12, 2027"]
    expect tab.texts(css("h1")) == [at_ten] and tab.is_visible("Ten suits me.")
    expect tab.texts(css("#past-votes .granted"))
      == ["2 months, Apr 1, 2027 to May 31, 2027", "1 month, Mar 1, 2027 to Mar 31, 2027"]
    expect tab.texts(css(".other-version")) == ["Replaced by {at_eleven}"]
    tab.click(css(".other-version a"))
    expect tab.texts(css("h1")) == [at_eleven] and tab.is_visible("Proposed by cy on Apr 10, 2027")
    expect tab.texts(css(".other-version")) == ["Replaces {at_ten}"]
    tab.click(css(".other-version a"))
    expect tab.address() == "/rules/{id}"
  })
}

const weeknights = Wording { topic: :noise, title: at_ten, details: "Weeknights only." }

// That rule passes on March 1. On March 10, Cy types these words into the form for an amendment,
// which passes with Bo, Cy and Di for it and Ann against. Returns Ann's tab, at the rule book.
fn amend_weeknights(words: Wording) -> BrowserTab {
  move_in_all(everyone)
  (ann, cy) = (signed_in("ann"), signed_in("cy"))
  id = ann.send(Server.voting.propose(weeknights))
  vote_on(id, yes: ["ann", "bo"])
  expect close_vote(id) is :passed
  skip_to("03-10")
  form = cy.open_tab("/rules/{id}/amend")
  form.type("Topic", words.topic.name)
  form.type("The rule, in one line", words.title)
  form.type("Details or exceptions", words.details)
  form.click("Put it to a vote")
  vote_on(id, :motion, yes: ["bo", "cy", "di"], no: ["ann"])
  expect close_vote(id, :motion) is :passed
  ann.open_tab("/")
}

test "the new rule's card and page have the amendment's words, term and supporters"
    with scenarios, test_tabs {
  play(() => {
    details = "Every night, and in the garden too."
    tab = amend_weeknights(Wording { topic: :guests, title: at_eleven, details })
    expect tab.texts(css("#in-force :is(.topic, h3, .typed)")) == ["Guests", at_eleven, details]
    expect tab.is_visible("Through Apr 9, 2027") and tab.is_visible("Term: 1 month")
    expect terms_in_force() == ["1 from 2027-03-10 through 2027-04-09 by bo, cy, di"]
    tab.click(at_eleven)
    expect tab.texts(css(".wording :is(.topic, h1, .typed)")) == ["Guests", at_eleven, details]
    expect tab.is_visible("It runs through Apr 9, 2027, with 31 days left.")
    expect tab.texts(css("#support .name")) == ["bo", "cy", "di"]
  })
}

test "an amendment that only clears the details makes a rule with none" with scenarios, test_tabs {
  play(() => {
    tab = amend_weeknights(Wording { ..weeknights, details: "" })
    expect tab.texts(css("#in-force :is(.topic, h3, .typed)")) == ["Noise", at_ten]
    tab.click(at_ten)
    expect tab.texts(css(".wording :is(.topic, h1, .typed)")) == ["Noise", at_ten]
    expect tab.is_visible("Replaces {at_ten}")
  })
}

// Returns the id of the rule that replaced the first on April 12.
fn amended() -> Text {
  id = quiet_hours("04-12")
  carry(id, amendment(at_eleven))
  replacement_of(id)
}

test "a replaced rule stays retired when its replacement lapses" with scenarios, test_tabs {
  play(() => {
    _ = amended()
    skip_to("05-12")
    tab = signed_in("ann").open_tab("/")
    expect shelves(tab) == ["", "", at_eleven]
    expect retired_cards(tab) == ["{at_ten}: Replaced on Apr 12, 2027"]
  })
}

test "a replaced rule's words can be voted back in beside its replacement" with scenarios {
  play(() => {
    carry(quiet_hours("04-10"), amendment(at_eleven))
    _ = passed(["ann", "bo"], at_ten)
    expect signed_in("ann").send(Server.book.read()).in_force.map(it => it.wording.title)
      == [at_eleven, at_ten]
  })
}

test "a replacement is renewed as any new rule is" with scenarios {
  play(() => {
    id = amended()
    skip_to("05-01")
    renew(id, ["ann", "di"])
    expect terms_in_force() == ["2 from 2027-05-12 through 2027-07-11 by ann, di"]
  })
}

test "a replacement can be amended, and the latest to be retired comes first"
    with scenarios, test_tabs {
  play(() => {
    id = amended()
    skip_to("04-15")
    carry(passed(["ann", "bo"], "No drums"), :repeal(""))
    skip_to("04-20")
    carry(id, amendment("Quiet from midnight"))
    expect terms_in_force() == ["1 from 2027-04-20 through 2027-05-19 by bo, cy, di"]
    tab = signed_in("ann").open_tab("/")
    expect shelves(tab) == ["Quiet from midnight", "", ""]
    expect retired_cards(tab) == [
      "{at_eleven}: Replaced on Apr 20, 2027",
      "No drums: Repealed on Apr 15, 2027",
      "{at_ten}: Replaced on Apr 12, 2027",
    ]
  })
}

test "a repealed rule is retired for good, but its words can be proposed again"
    with scenarios, test_tabs {
  play(() => {
    id = quiet_hours("04-10")
    propose_as("di", id, :repeal("Too strict."))
    vote_on(id, :motion, yes: ["cy", "di"], no: ["ann"])
    skip_to("04-12")
    expect close_vote(id, :motion) is :passed
    for today in ["04-12", "05-25", "06-05"] {
      skip_to(today)
      ann = signed_in("ann")
      expect ann.send(Server.residents.list()).current.all(it => it.rules_at_stake.is_empty())
      record_move_out("bo")
      expect ann.send(Server.voting.call_vote(id)) fails e and e.message.contains("is retired")
      for motion in [amendment(at_eleven), Motion.repeal("")] {
        expect propose_as("ann", id, motion) fails e and e.message.contains("is retired")
      }

      record_move_in("bo")
      book_tab = ann.open_tab("/")
      expect shelves(book_tab) == ["", "", ""] and book_tab.count(css(".prompts a")) == 0
      expect retired_cards(book_tab) == ["{at_ten}: Repealed on Apr 12, 2027"]
      book_tab.close()
    }

    tab = signed_in("ann").open_tab("/rules/{id}")
    expect tab.texts(css(".wording .badge")) == ["Repealed on Apr 12, 2027"]
    expect tab.texts(css(".wording .button")) == ["Copy into a new proposal"]
    expect tab.texts(css("aside small")) == ["It's retired for good, whoever moves or votes."]
    expect tab.count(css("aside button")) == 0
    tab.click("Copy into a new proposal")
    tab.click("Put it to a vote")
    again = Text(tab.address().strip_prefix("/rules/") else never)
    vote_on(again, yes: ["ann", "bo"])
    expect close_vote(again) is :passed and tab.texts(css("h1")) == [at_ten]
    expect terms_in_force() == ["1 from 2027-06-05 through 2027-07-04 by ann, bo"]
  })
}

test "motions that are rejected don't vote a rule down, or refuse to renew it"
    with scenarios, test_tabs {
  play(() => {
    id = quiet_hours("04-05")
    record_move_out("bo")
    skip_to("04-06")
    for motion in [amendment(at_eleven), Motion.repeal("")] {
      propose_as("cy", id, motion)
      vote_on(id, :motion, no: ["ann", "cy", "di"])
      expect close_vote(id, :motion) is :rejected
    }

    tab = signed_in("ann").open_tab("/")
    expect shelves(tab) == ["", at_ten, ""]
      and not tab.is_visible("The house voted not to renew it.")
    tab.close()
    skip_to("04-07")
    record_move_in("bo")
    expect terms_in_force() == ["2 from 2027-04-01 through 2027-05-31 by ann, bo"]
  })
}

test "a lapsed rule can be repealed or amended" with scenarios, test_tabs {
  play(() => {
    (motion, label, terms) = each<(Motion, Text, List<Text>)>(
      (:repeal(""), "Repealed", []),
      (amendment(at_eleven), "Replaced", ["1 from 2027-06-10 through 2027-07-09 by bo, cy, di"]),
    )
    id = quiet_hours("06-10")
    tab = signed_in("ann").open_tab("/")
    expect shelves(tab) == ["", "", at_ten] and tab.count(css("#retired")) == 0
    carry(id, motion)
    tab.reload()
    expect shelves(tab)[2] == "" and retired_cards(tab) == ["{at_ten}: {label} on Jun 10, 2027"]
    expect terms_in_force() == terms
    tab.click(at_ten)
    expect tab.is_visible("Its term ended on May 31, 2027.")
  })
}

test "a rule that abstentions voted down can be repealed, and still takes comments"
    with scenarios, test_tabs {
  play(() => {
    move_in_all(everyone)
    id = passed(["ann", "bo"], "Quiet")
    skip_to("03-05")
    record_move_out("bo")
    call_vote_as("cy", id)
    vote_on(id, abstain: ["cy", "di"])
    expect close_vote(id) is :rejected
    record_move_in("bo")
    tab = signed_in("cy").open_tab("/")
    expect tab.texts(css("#lapsed small")) == ["Voted down on Mar 5, 2027"]

    skip_to("03-08")
    carry(id, :repeal(""))
    tab.visit("/rules/{id}")
    expect tab.texts(css(".wording .badge")) == ["Repealed on Mar 8, 2027"]
    expect tab.count(css("#support")) == 0
    tab.type("Your comment", "Good riddance.")
    tab.click("Comment")
    expect tab.texts(css(".comments p")) == ["Good riddance."]
  })
}

test "within a day, the minutes and the retired rules go by rule, and not by the order of closing"
    with scenarios, test_tabs {
  play(() => {
    move_in_all(everyone)
    (quiet, bins) = (passed(["ann", "bo"], "Quiet"), passed(["ann", "bo"], "Bins"))
    skip_to("03-20")
    carry(bins, :repeal(""))
    renew(quiet, ["ann", "bo"])
    carry(quiet, :repeal(""))
    tab = signed_in("ann").open_tab("/minutes")
    expect minute_rows(tab) == [
      "Bins | Noise | Mar 20, 2027 | Repeal: Passed | 3 | 0 | None",
      "Quiet | Noise | Mar 20, 2027 | Repeal: Passed | 3 | 0 | None",
      "Quiet | Noise | Mar 20, 2027 | Passed | 2 | 0 | 2 months",
      "Bins | Noise | Mar 1, 2027 | Passed | 2 | 0 | 1 month",
      "Quiet | Noise | Mar 1, 2027 | Passed | 2 | 0 | 1 month",
    ]
    tab.visit("/")
    expect retired_cards(tab) == ["Bins", "Quiet"].map(it => "{it}: Repealed on Mar 20, 2027")
  })
}

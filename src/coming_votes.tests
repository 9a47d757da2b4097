import test_tabs { BrowserTab, css }
import server/scenarios { becomes_true, wait }
import ./main { play }
import ./open_votes
import ./samples { amendment, date }
import ./scenes {
  Timing, call_vote_as, carry, close_vote, everyone, joined, move_in_all, passed, propose_as,
  proposed, race, record_move_out, reject, set_zone, signed_in, skip_to, terms_in_force, vote_on,
}
import ./voting

// It's March 25. Returns the ids of Quiet, Bins and Guests, which run through March 31, April 4 and
// April 19.
fn three_rules() -> (Text, Text, Text) {
  three_rules_after(_ => {})
}

// `on_march_22` is given Quiet's id.
fn three_rules_after(on_march_22: fn(Text)) -> (Text, Text, Text) {
  move_in_all(everyone)
  quiet = passed(["ann", "bo"], "Quiet")
  skip_to("03-05")
  bins = passed(["ann", "bo"], "Bins")
  skip_to("03-20")
  guests = passed(["cy", "di"], "Guests")
  skip_to("03-22")
  on_march_22(quiet)
  skip_to("03-25")
  (quiet, bins, guests)
}

fn bo_calls_and_backs(id: Str) {
  call_vote_as("bo", id)
  vote_on(id, yes: ["bo"])
}

// Returns what she's told.
fn ann_calls(ending_by: Str) -> List<Text> {
  lines(signed_in("ann").send(Server.coming_votes.call(date(ending_by))))
}

fn lines(report: [ComingVote]) -> List<Text> { report.map(it => "{it.title} {it.verdict.name}") }

// Each open vote or motion, with who has voted in it.
fn now_open() -> List<Text> {
  signed_in("admin").send(Server.open_votes.list()).map(open => {
    voters = open.voters.yes + open.voters.no + open.voters.abstained
    kind = if open.count.motion is none { "" } else { "motion on " }
    "{kind}{open.wording.title} by {open.caller} on {open.called_on} [{voters.join(", ")}]"
  })
}

const anns_quiet = "Quiet by ann on 2027-03-25 []"
const anns_bins = "Bins by ann on 2027-03-25 []"

test "a vote opens on each rule whose last day is on or before the chosen one" with scenarios {
  play(() => {
    _ = three_rules()
    expect ann_calls("2027-03-30").is_empty() and now_open().is_empty()
    expect ann_calls(each("2027-03-31", "2027-04-01", "2027-04-03")) == ["Quiet opened"]
    expect now_open() == [anns_quiet]
  })
}

test "the votes are ordinary renewals, and a rule that's renewed isn't called again"
    with scenarios {
  play(() => {
    (quiet, bins, _) = three_rules()
    expect ann_calls("2027-04-04") == ["Quiet opened", "Bins opened"]
    expect now_open() == [anns_quiet, anns_bins]
    for id in [quiet, bins] { vote_on(id, yes: everyone) }
    skip_to("03-26")
    for id in [quiet, bins] { expect close_vote(id) is :passed }
    expect terms_in_force() == [
      "1 from 2027-03-20 through 2027-04-19 by cy, di",
      "2 from 2027-04-01 through 2027-05-31 by ann, bo, cy, di",
      "2 from 2027-04-05 through 2027-06-04 by ann, bo, cy, di",
    ]
    expect ann_calls("2027-04-04").is_empty() and now_open().is_empty()
  })
}

test "a vote that's already open keeps its caller, its day and its ballot" with scenarios {
  play(() => {
    _ = three_rules_after(quiet => bo_calls_and_backs(quiet))
    expect ann_calls("2027-04-04") == ["Quiet already_open", "Bins opened"]
    expect ann_calls("2027-04-04") == ["Quiet already_open", "Bins already_open"]
    expect now_open() == ["Quiet by bo on 2027-03-22 [bo]", anns_bins]
  })
}

test "a rule whose renewal was rejected is skipped, but not once too few have voted on another"
    with scenarios {
  play(() => {
    (quiet, _, _) = three_rules_after(id => reject(id, ["bo", "cy"]))
    expect ann_calls("2027-04-04") == ["Quiet rejected", "Bins opened"]
    expect now_open() == [anns_bins]
    bo_calls_and_backs(quiet)
    expect ann_calls("2027-04-01") == ["Quiet already_open"]
    expect close_vote(quiet) is :too_few_voted
    expect ann_calls("2027-04-01") == ["Quiet opened"]
  })
}

test "neither too few voting nor a rejected motion has a rule skipped" with scenarios {
  play(() => {
    (_, bins, _) = three_rules_after(quiet => {
      bo_calls_and_backs(quiet)
      expect close_vote(quiet) is :too_few_voted
    })

    propose_as("cy", bins, :repeal(""))
    vote_on(bins, :motion, no: ["ann", "bo"])
    expect close_vote(bins, :motion) is :rejected
    expect ann_calls("2027-04-04") == ["Quiet opened", "Bins opened"]
  })
}

test "a rule that needs a fresh vote gets one, however far off its end is" with scenarios {
  play(() => {
    _ = three_rules_after(_ => {
      skip_to("03-24")
      record_move_out("di")
    })

    expect ann_calls("2027-03-25") == ["Guests opened"]
    expect now_open() == ["Guests by ann on 2027-03-25 []"]
  })
}

test "a rule that was rejected is still skipped once it needs a fresh vote" with scenarios {
  play(() => {
    _ = three_rules_after(quiet => reject(quiet, ["bo", "cy"]))
    record_move_out("bo")
    expect ann_calls("2027-03-25") == ["Quiet rejected", "Bins opened"]
  })
}

test "a lapsed rule is left alone, and an open repeal makes no difference" with scenarios {
  play(() => {
    (_, bins, _) = three_rules()
    propose_as("cy", bins, :repeal(""))
    vote_on(bins, :motion, yes: ["cy"])
    skip_to("04-02")
    expect ann_calls("2027-04-09") == ["Bins opened"]
    expect now_open() == ["motion on Bins by cy on 2027-03-25 [cy]", "Bins by ann on 2027-04-02 []"]
  })
}

test "a proposal and a rule that's repealed, replaced or voted down are left alone" with scenarios {
  play(() => {
    (quiet, bins, guests) = three_rules()
    carry(quiet, :repeal(""))
    carry(bins, amendment("Bins on Monday"))  // That runs through April 24.
    record_move_out("di")
    reject(guests, ["bo", "cy"])
    _ = proposed("bo", "No drums")
    expect ann_calls("2027-04-23").is_empty()
    expect now_open() == ["No drums by bo on 2027-03-25 []"]
  })
}

test "no day is far enough off to open a vote before a rule's last 14 days" with scenarios {
  play(() => {
    _ = three_rules()
    expect ann_calls("9999-12-31") == ["Quiet opened", "Bins opened", "Guests not_due"]
    skip_to("04-05")
    expect ann_calls("2027-04-19") == ["Guests not_due"] and now_open() == [anns_quiet, anns_bins]
    skip_to("04-06")
    expect ann_calls("2027-04-19") == ["Guests opened"]
  })
}

test "a day before the house's today is refused" with scenarios {
  play(() => {
    _ = three_rules()
    record_move_out("di")  // so that any day would open a vote
    expect ann_calls("2027-03-24") fails e and e.message == "Choose today or a later day."
    expect now_open().is_empty()
  })
}

test "the house's today is accepted when it's already tomorrow in UTC" with scenarios {
  play(() => {
    move_in_all(everyone)
    set_zone("Pacific/Honolulu")
    expect ann_calls("2027-02-28").is_empty()
    expect ann_calls("2027-02-27") fails e and e.message == "Choose today or a later day."
  })
}

test "the steward, someone who has left and a stranger are refused" with scenarios {
  play(() => {
    _ = three_rules()
    record_move_out("di")
    for outsider in [signed_in("admin"), signed_in("di"), joined("mal")] {
      expect outsider.send(Server.coming_votes.call(date("2027-04-04"))) fails e
        and e.kind is :forbidden
    }

    expect now_open().is_empty()
  })
}

// ## Acting at once

test "of two residents who call the votes at once, one is told that they opened each" (
  timing: Timing,
) with scenarios {
  set_time_limit(2m)
  play(() => {
    (quiet, _, _) = three_rules_after(id => bo_calls_and_backs(id))
    calling = Server.coming_votes.call(date("2027-04-04"))
    var requests = ["ann", "cy"].map(name => signed_in(name).new_call(calling))
    requests.push(signed_in("di").new_call(Server.voting.cast(quiet, 2, :no)))
    replies = race(requests, timing)
    expect replies.all(reply => reply.status() == 200)
    told = replies[..2].map(reply => {
      [0, 1].map(i => "{reply.text_at("{i}.title")} {reply.text_at("{i}.verdict")}").join(", ")
    })

    expect told.sorted()
      == ["Quiet already_open, Bins already_open", "Quiet already_open, Bins opened"]
    opener = if told[0].ends_with("opened") { "ann" } else { "cy" }
    expect now_open() == ["Quiet by bo on 2027-03-22 [bo, di]", "Bins by {opener} on 2027-03-25 []"]
  })
}

test "the votes open together and once, even if the server crashes or its disk fails"
    with scenarios {
  set_time_limit(2m)
  play(() => {
    _ = three_rules()
    calling = Server.coming_votes.call(date("2027-04-04"))
    same_call = signed_in("ann").with_header("idempotency-key", "calling")
    _ = simulate(() => same_call.post_call(calling))
    expect now_open().is_empty() or now_open() == [anns_quiet, anns_bins]
    expect lines(same_call.send(calling)) == ["Quiet opened", "Bins opened"]
    expect now_open() == [anns_quiet, anns_bins]
  })
}

// ## The page

const day_label = "For rules that end by"

fn choosing(day: Str, name: Str = "ann") -> BrowserTab {
  tab = signed_in(name).open_tab("/")
  tab.click("Call the coming votes")
  tab.type(day_label, day)
  tab
}

fn answer(tab: BrowserTab) -> List<Text> { tab.texts(css("dialog h2, dialog li")) }

test "the day starts at a week from today, and the answer links to the open votes"
    with scenarios, test_tabs {
  play(() => {
    _ = three_rules()
    tab = choosing("2027-03-30")
    tab.click("Call the votes")
    expect answer(tab) == ["No votes were opened"] and tab.is_visible("See the open votes")
    tab.click("Done")

    tab.click("Call the coming votes")
    tab.type(day_label, "2027-04-04")
    tab.click("Cancel")
    expect answer(tab).is_empty() and now_open().is_empty()

    tab.click("Call the coming votes")
    expect tab.value(day_label) == "2027-04-01"
    tab.click("Call the votes")
    expect answer(tab) == ["You opened 1 vote", "Quiet"]
    tab.click("See the open votes")
    expect tab.texts(css(".vote h3")) == ["Quiet"] and answer(tab).is_empty()
  })
}

test "the page names the votes that it opened, whatever the network does"
    with scenarios, test_tabs {
  play(() => {
    _ = three_rules()
    tab = choosing("2027-04-04")
    tab.set_network(each(:ok, :lost_request(1), :lost_reply(1), :repeat(5s)))
    tab.click("Call the votes")
    expect becomes_true(30s, () => answer(tab) == ["You opened 2 votes", "Quiet", "Bins"])
    wait(45s)
    expect now_open() == [anns_quiet, anns_bins]
  })
}

test "pressing Escape doesn't lose an answer that's on its way" with scenarios, test_tabs {
  play(() => {
    _ = three_rules()
    tab = choosing("2027-04-01")
    tab.set_network(:late_request(5s))
    tab.click("Call the votes")
    tab.press("escape")
    expect answer(tab) == ["Call the coming votes"]
    wait(30s)
    expect answer(tab) == ["You opened 1 vote", "Quiet"] and now_open() == [anns_quiet]
  })
}

test "the page says which votes are already open, and when a rule will be due"
    with scenarios, test_tabs {
  play(() => {
    _ = three_rules_after(quiet => bo_calls_and_backs(quiet))
    (first, second) = (choosing("2027-04-04"), choosing("2027-04-19", name: "cy"))
    first.click("Call the votes")
    expect answer(first)
      == ["You opened 1 vote", "Bins", "1 rule was skipped", "Quiet Its vote is already open."]
    second.click("Call the votes")
    expect answer(second) == [
      "No votes were opened",
      "3 rules were skipped",
      "Quiet Its vote is already open.",
      "Bins Its vote is already open.",
      "Guests It isn't due yet. A vote can be called from Apr 6, 2027.",
    ]
  })
}

test "the page says that the house rejected a rule, whose card can still call a vote"
    with scenarios, test_tabs {
  play(() => {
    _ = three_rules_after(quiet => reject(quiet, ["bo", "cy"]))
    tab = choosing("2027-04-04")
    tab.click("Call the votes")
    expect answer(tab) == [
      "You opened 1 vote",
      "Bins",
      "1 rule was skipped",
      "Quiet The house rejected it in its last vote.",
    ]
    tab.click("Done")
    tab.click("Call a renewal vote: Quiet")
    expect now_open() == [anns_quiet, anns_bins]
  })
}

test "the form refuses yesterday, and then takes another day" with scenarios, test_tabs {
  play(() => {
    _ = three_rules()
    tab = choosing("2027-03-24")
    tab.click("Call the votes")
    expect tab.is_visible("Choose today or a later day.") and now_open().is_empty()
    tab.type(day_label, "2027-03-31")
    tab.click("Call the votes")
    expect answer(tab) == ["You opened 1 vote", "Quiet"]
  })
}

test "only a resident is offered the button, and it isn't printed" with scenarios, test_tabs {
  play(() => {
    _ = three_rules()
    record_move_out("di")
    for name in ["admin", "di"] {
      expect not signed_in(name).open_tab("/").is_visible("Call the coming votes")
    }

    tab = signed_in("ann").open_tab("/")
    expect tab.count(css(".screen-only button", text: "Call the coming votes")) == 1
  })
}

import calls { Edit }
import server/scenarios
import ./account { joined, signed_in }
import ./book { terms_in_force }
import ./house { Settings }
import ./main { play }
import ./motions { amendment, carry, close_motion_on, propose_as, skip_to, vote_on_motion }
import ./open_votes
import ./residents { four_residents, record_move_out }
import ./term { date }
import ./voting { all_vote, close_vote, passed, proposed }

// It's March 25. Returns the ids of Quiet, Bins and Guests, which run through March 31, April 4 and
// April 19.
fn three_rules() -> (Text, Text, Text) {
  three_rules_after(_ => {})
}

// `on_march_22` is given Quiet's id.
fn three_rules_after(on_march_22: fn(Text)) -> (Text, Text, Text) {
  (ann, bo, cy, di) = four_residents()
  quiet = passed([ann, bo], "Quiet")
  skip_to("03-05")
  bins = passed([ann, bo], "Bins")
  skip_to("03-20")
  guests = passed([cy, di], "Guests")
  skip_to("03-22")
  on_march_22(quiet)
  skip_to("03-25")
  (quiet, bins, guests)
}

fn bo_calls_and_backs(id: Str) {
  signed_in("bo").send(Server.voting.call_vote(id))
  all_vote([signed_in("bo")], id, :yes)
}

fn reject(id: Str) {
  signed_in("bo").send(Server.voting.call_vote(id))
  all_vote([signed_in("bo"), signed_in("cy")], id, :no)
  expect close_vote(id) is :rejected
}

// Returns what she's told.
fn ann_calls(ending_by: Str) -> List<Text> {
  report = signed_in("ann").send(Server.coming_votes.call(date(ending_by)))
  report.map(it => "{it.title} {it.verdict.name}")
}

// Each open vote or motion, with who has voted in it.
fn now_open() -> List<Text> {
  signed_in("admin").send(Server.open_votes.list()).map(open => {
    voters = open.voters.yes + open.voters.no + open.voters.abstained
    kind = if open.motion is none { "" } else { "motion on " }
    "{kind}{open.wording.title} by {open.caller} on {open.called_on} [{voters.join(", ")}]"
  })
}

const anns_quiet = "Quiet by ann on 2027-03-25 []"
const anns_bins = "Bins by ann on 2027-03-25 []"

test "a vote opens on each rule whose last day is on or before the chosen one" with scenarios {
  play(() => {
    _ = three_rules()
    expect ann_calls("2027-03-30").is_empty() and now_open().is_empty()
    expect ann_calls(each("2027-03-31", "2027-04-01", "2027-04-03")) == ["Quiet opened"]
    expect now_open() == [anns_quiet]
  })
}

test "the votes are ordinary renewals, and a rule that's renewed isn't called again"
    with scenarios {
  play(() => {
    (quiet, bins, _) = three_rules()
    expect ann_calls("2027-04-04") == ["Quiet opened", "Bins opened"]
    expect now_open() == [anns_quiet, anns_bins]
    everyone = ["ann", "bo", "cy", "di"].map(name => signed_in(name))
    for id in [quiet, bins] { all_vote(everyone, id, :yes) }
    skip_to("03-26")
    for id in [quiet, bins] { expect close_vote(id) is :passed }
    expect terms_in_force() == [
      "1 from 2027-03-20 through 2027-04-19 by cy, di",
      "2 from 2027-04-01 through 2027-05-31 by ann, bo, cy, di",
      "2 from 2027-04-05 through 2027-06-04 by ann, bo, cy, di",
    ]
    expect ann_calls("2027-04-04").is_empty() and now_open().is_empty()
  })
}

test "a vote that's already open keeps its caller, its day and its ballot" with scenarios {
  play(() => {
    _ = three_rules_after(quiet => bo_calls_and_backs(quiet))
    expect ann_calls("2027-04-04") == ["Quiet already_open", "Bins opened"]
    expect ann_calls("2027-04-04") == ["Quiet already_open", "Bins already_open"]
    expect now_open() == ["Quiet by bo on 2027-03-22 [bo]", anns_bins]
  })
}

test "a rule whose renewal was rejected is skipped, but not once too few have voted on another"
    with scenarios {
  play(() => {
    (quiet, _, _) = three_rules_after(id => reject(id))
    expect ann_calls("2027-04-04") == ["Quiet rejected", "Bins opened"]
    expect now_open() == [anns_bins]
    bo_calls_and_backs(quiet)
    expect ann_calls("2027-04-01") == ["Quiet already_open"]
    expect close_vote(quiet) is :too_few_voted
    expect ann_calls("2027-04-01") == ["Quiet opened"]
  })
}

test "neither too few voting nor a rejected motion has a rule skipped" with scenarios {
  play(() => {
    (_, bins, _) = three_rules_after(quiet => {
      bo_calls_and_backs(quiet)
      expect close_vote(quiet) is :too_few_voted
    })

    propose_as("cy", bins, :repeal(""))
    vote_on_motion(bins, [], no: ["ann", "bo"])
    expect close_motion_on(bins) is :rejected
    expect ann_calls("2027-04-04") == ["Quiet opened", "Bins opened"]
  })
}

test "a rule that needs a fresh vote gets one, however far off its end is" with scenarios {
  play(() => {
    _ = three_rules_after(_ => {
      skip_to("03-24")
      record_move_out("di")
    })

    expect ann_calls("2027-03-25") == ["Guests opened"]
    expect now_open() == ["Guests by ann on 2027-03-25 []"]
  })
}

test "a rule that was rejected is still skipped once it needs a fresh vote" with scenarios {
  play(() => {
    _ = three_rules_after(quiet => reject(quiet))
    record_move_out("bo")
    expect ann_calls("2027-03-25") == ["Quiet rejected", "Bins opened"]
  })
}

test "a lapsed rule is left alone, and an open repeal makes no difference" with scenarios {
  play(() => {
    (_, bins, _) = three_rules()
    propose_as("cy", bins, :repeal(""))
    vote_on_motion(bins, ["cy"])
    skip_to("04-02")
    expect ann_calls("2027-04-09") == ["Bins opened"]
    expect now_open() == ["motion on Bins by cy on 2027-03-25 [cy]", "Bins by ann on 2027-04-02 []"]
  })
}

test "a proposal and a rule that's repealed, replaced or voted down are left alone" with scenarios {
  play(() => {
    (quiet, bins, guests) = three_rules()
    carry(quiet, :repeal(""))
    carry(bins, amendment("Bins on Monday"))  // That runs through April 24.
    record_move_out("di")
    reject(guests)
    _ = proposed(signed_in("bo"), "No drums")
    expect ann_calls("2027-04-23").is_empty()
    expect now_open() == ["No drums by bo on 2027-03-25 []"]
  })
}

test "no day is far enough off to open a vote before a rule's last 14 days" with scenarios {
  play(() => {
    _ = three_rules()
    expect ann_calls("9999-12-31") == ["Quiet opened", "Bins opened", "Guests not_due"]
    skip_to("04-05")
    expect ann_calls("2027-04-19") == ["Guests not_due"] and now_open() == [anns_quiet, anns_bins]
    skip_to("04-06")
    expect ann_calls("2027-04-19") == ["Guests opened"]
  })
}

test "a day before the house's today is refused" with scenarios {
  play(() => {
    _ = three_rules()
    record_move_out("di")  // so that any day would open a vote
    expect ann_calls("2027-03-24") fails e and e.message == "Choose today or a later day."
    expect now_open().is_empty()
  })
}

test "the house's today is accepted when it's already tomorrow in UTC" with scenarios {
  play(() => {
    (_, steward) = (four_residents(), signed_in("admin"))
    in_hawaii = Settings { name: "Palm Street", time_zone: "Pacific/Honolulu" }
    _ = steward.send(Server.house.change(Edit.of(steward.send(Server.house.settings()), in_hawaii)))
    expect ann_calls("2027-02-28").is_empty()
    expect ann_calls("2027-02-27") fails e and e.message == "Choose today or a later day."
  })
}

test "the steward, someone who has left and a stranger are refused" with scenarios {
  play(() => {
    _ = three_rules()
    record_move_out("di")
    for outsider in [signed_in("admin"), signed_in("di"), joined("mal")] {
      expect outsider.send(Server.coming_votes.call(date("2027-04-04"))) fails e
        and e.kind is :forbidden
    }

    expect now_open().is_empty()
  })
}

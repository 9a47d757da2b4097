// The helpers that several files' scenes share. A scene starts on March 1, 2027, just after 09:00
// UTC, with an admin who is the steward and doesn't live here.
//
// The helpers take people's names, and sign in for each call, so they work after any wait. A client
// that a scene keeps is signed out after 30 days.
import calls { Edit, Seen }
import tasks
import test_tabs { BrowserTab, css }
import time
import server/scenarios {
  Call, Checkpoint, Reply, TestClient, anonymous, as_user, becomes_true, checkpoint, day,
  last_as_reply, move_clock, set_disk_fault, wait,
}
import ../share/joining { anyone_may_join }
import ./account
import ./book
import ./house { Settings }
import ./motion { Motion }
import ./motions
import ./open_votes { Count }
import ./people
import ./reset
import ./residents
import ./roles { Role }
import ./rule { Title, Topic }
import ./rule_page
import ./samples { date, wording }
import ./vote { Choice, Outcome }
import ./voting

// ## Accounts

// `Server.FILE.NAME(…)` makes the call that the page would. A client's `send` sends it and returns
// the result, or fails as it would on the page. `post_call` returns the whole reply.
pub fn joined(name: Str) -> TestClient {
  if not anyone_may_join { return invited(name).0 }
  since = checkpoint()
  _ = post_join(name, none)
  as_user(name).with_login(post_join(name, mailed_code(name, since)))
}

pub fn post_join(name: Str, code: Text?) -> Reply {
  anonymous().post_call(Server.account.join(name, "{name}@example.com", "a-password", code))
}

// Returns the code in the newest mail to them, which starts with that or with a link that ends in
// it.
pub fn mailed_code(name: Str, since: Checkpoint) -> Text {
  to_them: Text = "MAIL {name.lower_ascii()}@example.com"
  expect becomes_true(20s, () => not since.outgoing_calls(to_them).is_empty())
  line = copy last_as_reply(since.outgoing_calls(to_them)).body.lines()[0]
  Text(line.cut('#').1 else line)
}

// The settings in `play` add an admin, who is `signed_in("admin")`.
pub fn signed_in(name: Str) -> TestClient {
  signing_in = Server.account.sign_in("{name}@example.com", "a-password")
  as_user(name).with_login(anonymous().post_call(signing_in))
}

// Returns someone whom the admin has invited, and their account's id.
pub fn invited(name: Str, role: Role = :member) -> (TestClient, Text) {
  (admin, since) = (signed_in("admin"), checkpoint())
  admin.send(Server.people.invite(name, "{name}@example.com", role))
  anonymous().send(Server.reset.set_password(mailed_code(name, since), "a-password"))
  (signed_in(name), id_of(admin, name))
}

pub fn id_of(staff: TestClient, name: Str) -> Text {
  accounts = staff.send(Server.people.list())
  copy (accounts.first_where(it => it.email == "{name}@example.com") else panic("not listed")).id
}

pub fn join_by_form(tab: BrowserTab, name: Str) {
  if not anyone_may_join {
    _ = invited(name)
    return sign_in_by_form(tab, name, "a-password")
  }

  tab.click("Create an account")
  tab.type("Email", "{name}@example.com")
  tab.type("Name", name)
  tab.type("Password", "a-password")
  since = checkpoint()
  tab.click("Join")
  tab.type("Code", mailed_code(name, since))
  tab.click("Join")
}

pub fn sign_in_by_form(tab: BrowserTab, name: Str, password: Str) {
  tab.type("Email", "{name}@example.com")
  tab.type("Password", password)
  tab.click("Sign in")
}

// ## Who lives here

pub const everyone: [Str] = ["ann", "bo", "cy", "di"]

// Has someone join, and moves them in.
pub fn moved_in(name: Str) -> TestClient {
  newcomer = joined(name)
  record_move_in(name)
  newcomer
}

pub fn move_in_all(names: [Str]) {
  for name in names { _ = moved_in(name) }
}

pub fn record_move_in(name: Str) {
  steward = signed_in("admin")
  steward.send(Server.residents.move_in(id_of(steward, name)))
}

pub fn record_move_out(name: Str) {
  steward = signed_in("admin")
  steward.send(Server.residents.move_out(id_of(steward, name)))
}

// ## The calendar

// Moves the clock on to a day of 2027, such as "04-10".
pub fn skip_to(month_and_day: Str) {
  today = signed_in("admin").send(Server.book.read()).today
  move_clock(day * time.days_between(today, date("2027-{month_and_day}")))
}

// Returns the reply, which may be a refusal.
pub fn choose_zone(time_zone: Str) -> Reply {
  steward = signed_in("admin")
  saved = steward.send(Server.house.settings())
  steward.post_call(Server.house.change(Edit.of(saved, Settings { ..saved, time_zone })))
}

pub fn set_zone(time_zone: Str) { expect choose_zone(time_zone).status() == 200 }

// ## Votes

// A rule can have one of each open. The helpers mean its own vote unless they're told otherwise.
pub type WhichVote = own | motion

// Returns the rule's id.
pub fn proposed(name: Str, title: Title, topic: Topic = :noise) -> Text {
  signed_in(name).send(Server.voting.propose(wording(title, topic)))
}

pub fn call_vote_as(name: Str, id: Str) { signed_in(name).send(Server.voting.call_vote(id)) }

pub fn propose_as(name: Str, id: Str, motion: Motion) {
  match motion {
    :amendment(words) => signed_in(name).send(Server.motions.amend(id, words))
    :repeal(reason) => signed_in(name).send(Server.motions.repeal(id, reason))
  }
}

pub fn count_of(id: Str, which: WhichVote = :own) -> Count {
  counts = signed_in("admin").send(Server.open_votes.list()).map(it => it.count)
  counts.first_where(it => it.rule_id == id and (it.motion is none) == (which is :own))
    else panic("that rule has no such vote open")
}

pub fn vote_on(
  id: Str,
  which: WhichVote = :own,
  yes: [Str] = [],
  no: [Str] = [],
  abstain: [Str] = [],
) {
  number = count_of(id, which).number
  for (names, choice) in [(yes, Choice.yes), (no, Choice.no), (abstain, Choice.abstain)] {
    for name in names {
      match which {
        :own => signed_in(name).send(Server.voting.cast(id, number, choice))
        :motion => signed_in(name).send(Server.motions.cast(id, number, choice))
      }
    }
  }
}

pub fn close_vote(id: Str, which: WhichVote = :own) -> Outcome {
  seen = Seen.of(count_of(id, which))
  match which {
    :own => signed_in("admin").send(Server.voting.close(seen))
    :motion => signed_in("admin").send(Server.motions.close(seen))
  }
}

// The first of them proposes a rule, and it passes with their votes. Returns its id.
pub fn passed(supporters: [Str], title: Title, topic: Topic = :noise) -> Text {
  id = proposed(supporters[0], title, topic)
  vote_on(id, yes: supporters)
  expect close_vote(id) is :passed
  id
}

// The first of them calls a vote on a rule, and it passes with their votes. With more than 14 days
// left, that only confirms it.
pub fn renew(id: Str, supporters: [Str]) {
  call_vote_as(supporters[0], id)
  vote_on(id, yes: supporters)
  expect close_vote(id) is :passed
}

// The first of them calls a vote on a rule, and it's rejected with their votes.
pub fn reject(id: Str, opponents: [Str]) {
  call_vote_as(opponents[0], id)
  vote_on(id, no: opponents)
  expect close_vote(id) is :rejected
}

// Cy proposes it, and it passes with Bo, Cy and Di for it.
pub fn carry(id: Str, motion: Motion) {
  propose_as("cy", id, motion)
  vote_on(id, :motion, yes: ["bo", "cy", "di"])
  expect close_vote(id, :motion) is :passed
}

// ## A house to start from

pub const at_ten = "Quiet from 10 pm"
pub const at_eleven = "Quiet from 11 pm"

// Ann, Bo, Cy and Di live here. Ann and Bo passed a rule on March 1, and renewed it on March 20 for
// April and May. Returns its id.
pub fn quiet_hours(on: Str) -> Text {
  move_in_all(everyone)
  id = passed(["ann", "bo"], at_ten)
  skip_to("03-20")
  renew(id, ["ann", "bo"])
  skip_to(on)
  id
}

// ## Reading back

pub fn terms_in_force() -> List<Text> {
  signed_in("admin").send(Server.book.read()).in_force.map(shown => {
    names = shown.supporters.map(it => it.name).join(", ")
    "{shown.months} from {shown.starts} through {shown.last_day} by {names}"
  })
}

pub fn replacement_of(id: Str) -> Text {
  signed_in("admin").send(Server.rule_page.read(id)).replaced_by?.id
    else panic("that rule hasn't been replaced")
}

// The titles that are in force, need a fresh vote, and have lapsed.
pub fn shelves(tab: BrowserTab) -> List<Text> {
  ["in-force", "lost-support", "lapsed"].map(id => tab.texts(css("#{id} h3")).join(", "))
}

// The two tables on the Minutes screen, with a line for each row.
pub fn minute_rows(tab: BrowserTab) -> List<Text> { rows_of(tab, "closed", 7) }
pub fn move_rows(tab: BrowserTab) -> List<Text> { rows_of(tab, "moves", 4) }

fn rows_of(tab: BrowserTab, section: Str, columns: Int) -> List<Text> {
  tab.texts(css("#{section} tbody td")).chunks(columns).map(row => row.join(" | "))
}

// ## Acting at once

// How many milliseconds each racer waits before it starts, and each save takes. A scene is too long
// for `simulate` to try many orders by itself, so these are generated.
pub type Lag = Int where 0 <= it <= 5
pub data Timing { starts: [Lag; 5], save: Lag }

pub fn race(requests: [Call], timing: Timing) -> List<Reply> {
  set_disk_fault(:slow(1ms * timing.save))
  replies = simulate(only: [], () => tasks.map_index(requests.size, i => {
    wait(1ms * timing.starts[i])
    requests[i].send()
  }))

  set_disk_fault(:ok)
  replies
}

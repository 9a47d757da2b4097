// The helpers that several files' scenes share. A scene starts on March 1, 2027, just after 09:00
// UTC, with an admin who is the steward and doesn't live here.
import calls { Seen }
import tasks
import test_tabs { BrowserTab, css }
import time
import server/scenarios {
  Call, Checkpoint, Reply, TestClient, anonymous, as_user, becomes_true, checkpoint, day,
  last_as_reply, move_clock, set_disk_fault, wait,
}
import ../share/joining { anyone_may_join }
import ./account
import ./book
import ./motion { Motion }
import ./motions
import ./open_votes { Count }
import ./people
import ./reset
import ./residents
import ./roles { Role }
import ./rule { Title, Topic }
import ./rule_page
import ./samples { date, wording }
import ./vote { Choice, Outcome }
import ./voting

// ## Accounts

// `Server.FILE.NAME(…)` makes the call that the page would. A client's `send` sends it and returns
// the result, or fails as it would on the page. `post_call` returns the whole reply.
pub fn joined(name: Str) -> TestClient {
  if not anyone_may_join { return invited(name).0 }
  since = checkpoint()
  _ = post_join(name, none)
  as_user(name).with_login(post_join(name, mailed_code(name, since)))
}

pub fn post_join(name: Str, code: Text?) -> Reply {
  anonymous().post_call(Server.account.join(name, "{name}@example.com", "a-password", code))
}

// Returns the code in the newest mail to them, which starts with that or with a link that ends in
// it.
pub fn mailed_code(name: Str, since: Checkpoint) -> Text {
  to_them: Text = "MAIL {name.lower_ascii()}@example.com"
  expect becomes_true(20s, () => not since.outgoing_calls(to_them).is_empty())
  line = copy last_as_reply(since.outgoing_calls(to_them)).body.lines()[0]
  Text(line.cut('#').1 else line)
}

// The settings in `play` add an admin, who is `signed_in("admin")`.
pub fn signed_in(name: Str) -> TestClient {
  signing_in = Server.account.sign_in("{name}@example.com", "a-password")
  as_user(name).with_login(anonymous().post_call(signing_in))
}

// Returns someone whom the admin has invited, and their account's id.
pub fn invited(name: Str, role: Role = :member) -> (TestClient, Text) {
  (admin, since) = (signed_in("admin"), checkpoint())
  admin.send(Server.people.invite(name, "{name}@example.com", role))
  anonymous().send(Server.reset.set_password(mailed_code(name, since), "a-password"))
  (signed_in(name), id_of(admin, name))
}

pub fn id_of(staff: TestClient, name: Str) -> Text {
  everyone = staff.send(Server.people.list())
  copy (everyone.first_where(it => it.email == "{name}@example.com") else panic("not listed")).id
}

pub fn join_by_form(tab: BrowserTab, name: Str) {
  if not anyone_may_join {
    _ = invited(name)
    return sign_in_by_form(tab, name, "a-password")
  }

  tab.click("Create an account")
  tab.type("Email", "{name}@example.com")
  tab.type("Name", name)
  tab.type("Password", "a-password")
  since = checkpoint()
  tab.click("Join")
  tab.type("Code", mailed_code(name, since))
  tab.click("Join")
}

pub fn sign_in_by_form(tab: BrowserTab, name: Str, password: Str) {
  tab.type("Email", "{name}@example.com")
  tab.type("Password", password)
  tab.click("Sign in")
}

// ## Who lives here

// Has someone join, and moves them in.
pub fn moved_in(name: Str) -> TestClient {
  newcomer = joined(name)
  record_move_in(name)
  newcomer
}

pub fn four_residents() -> (TestClient, TestClient, TestClient, TestClient) {
  (moved_in("ann"), moved_in("bo"), moved_in("cy"), moved_in("di"))
}

pub fn record_move_in(name: Str) {
  steward = signed_in("admin")
  steward.send(Server.residents.move_in(id_of(steward, name)))
}

pub fn record_move_out(name: Str) {
  steward = signed_in("admin")
  steward.send(Server.residents.move_out(id_of(steward, name)))
}

// ## The calendar

// Moves the clock on to a day of 2027, such as "04-10".
pub fn skip_to(month_and_day: Str) {
  today = signed_in("admin").send(Server.book.read()).today
  move_clock(day * time.days_between(today, date("2027-{month_and_day}")))
}

// ## Votes

// Returns the rule's id.
pub fn proposed(resident: TestClient, title: Title, topic: Topic = :noise) -> Text {
  resident.send(Server.voting.propose(wording(title, topic)))
}

pub fn count_of(id: Str) -> Count {
  open = signed_in("admin").send(Server.open_votes.list())
  open.first_where(it => it.count.rule_id == id and it.motion is none)?.count
    else panic("that rule has no open vote")
}

pub fn all_vote(voters: [TestClient], id: Str, choice: Choice) {
  :own(number) = count_of(id).vote_id else never
  for voter in voters { voter.send(Server.voting.cast(id, number, choice)) }
}

pub fn close_vote(id: Str) -> Outcome {
  signed_in("admin").send(Server.voting.close(Seen.of(count_of(id))))
}

// Returns the id of a new rule that these residents have voted in.
pub fn passed(supporters: [TestClient], title: Title, topic: Topic = :noise) -> Text {
  id = proposed(supporters[0], title, topic)
  all_vote(supporters, id, :yes)
  expect close_vote(id) is :passed
  id
}

pub fn propose_as(name: Str, id: Str, motion: Motion) {
  match motion {
    :amendment(words) => signed_in(name).send(Server.motions.amend(id, words))
    :repeal(reason) => signed_in(name).send(Server.motions.repeal(id, reason))
  }
}

pub fn motion_count(id: Str) -> Count {
  open = signed_in("admin").send(Server.open_votes.list())
  open.first_where(it => it.count.rule_id == id and it.motion is not none)?.count
    else panic("that rule has no open motion")
}

pub fn vote_on_motion(id: Str, yes: [Str], no: [Str] = []) {
  :motion(number) = motion_count(id).vote_id else never
  for name in yes { signed_in(name).send(Server.motions.cast(id, number, :yes)) }
  for name in no { signed_in(name).send(Server.motions.cast(id, number, :no)) }
}

pub fn close_motion_on(id: Str) -> Outcome {
  signed_in("admin").send(Server.motions.close(Seen.of(motion_count(id))))
}

// Cy proposes it, and it passes with Bo, Cy and Di for it.
pub fn carry(id: Str, motion: Motion) {
  propose_as("cy", id, motion)
  vote_on_motion(id, ["bo", "cy", "di"])
  expect close_motion_on(id) is :passed
}

// ## A house to start from

pub const at_ten = "Quiet from 10 pm"
pub const at_eleven = "Quiet from 11 pm"

// Ann, Bo, Cy and Di live here. Ann and Bo passed a rule on March 1, and renewed it on March 20 for
// April and May. Returns its id.
pub fn quiet_hours(on: Str) -> Text {
  (ann, bo, _, _) = four_residents()
  id = passed([ann, bo], at_ten)
  skip_to("03-20")
  ann.send(Server.voting.call_vote(id))
  all_vote([ann, bo], id, :yes)
  expect close_vote(id) is :passed
  skip_to(on)
  id
}

// ## Reading back

pub fn terms_in_force() -> List<Text> {
  signed_in("admin").send(Server.book.read()).in_force.map(shown => {
    names = shown.supporters.map(it => it.name).join(", ")
    "{shown.months} from {shown.starts} through {shown.last_day} by {names}"
  })
}

pub fn replacement_of(id: Str) -> Text {
  signed_in("admin").send(Server.rule_page.read(id)).replaced_by?.id
    else panic("that rule hasn't been replaced")
}

pub fn move_rows(tab: BrowserTab) -> List<Text> {
  tab.texts(css("#moves tbody td")).chunks(4).map(row => row.join(" | "))
}

// ## Acting at once

// How many milliseconds each racer waits before it starts, and each save takes. A scene is too long
// for `simulate` to try many orders by itself, so these are generated.
pub type Lag = Int where 0 <= it <= 5
pub data Timing { starts: [Lag; 5], save: Lag }

pub fn race(requests: [Call], timing: Timing) -> List<Reply> {
  set_disk_fault(:slow(1ms * timing.save))
  replies = simulate(only: [], () => tasks.map_index(requests.size, i => {
    wait(1ms * timing.starts[i])
    requests[i].send()
  }))

  set_disk_fault(:ok)
  replies
}

// Runs generated histories on the real server and on a plain model of NOTES.md, and compares them
// after each step. The model calls none of the app's rules, so that it doesn't share their
// mistakes.
import time { Date }
import server/scenarios { Reply, day, kill, move_clock, start }
import ./book
import ./coming_votes
import ./main { play }
import ./minutes
import ./motions
import ./moves
import ./open_votes
import ./rule { Title, Topic, Wording }
import ./samples { date }
import ./scenes {
  close_vote, moved_in, record_move_in, record_move_out, replacement_of, set_zone, signed_in,
}
import ./vote { Choice, Outcome }
import ./voting

type Person = ann | bo | cy
type Which = Int where 0 <= it <= 1  // the latest version of one of two rules
type Kind = amendment | repeal

// One or two of these reach either side of the days on which a first term comes due and lapses.
table Gap   | days: Int {
  one       | 1
  thirteen  | 13
  fortnight | 14
  month     | 30
  year      | 365
}

// The day that's chosen for the coming votes, from yesterday to past the end of a new term.
type DaysAhead = Int where -1 <= it <= 32

type Step =
  | move(Person)  // out if they live here, and otherwise in
  | call(Person, Which)
  | call_coming(Person, DaysAhead)
  | cast(Person, Which, Choice)
  | close(Which)
  | all_back(Which)    // Everyone tries to call a vote and votes yes, and it's closed.
  | all_reject(Which)  // The same, but they vote no.
  | propose_motion(Person, Which, Kind)
  | cast_on_motion(Person, Which, Choice)
  | withdraw_motion(Person, Which)
  | close_motion(Which)
  // Everyone tries to propose it and votes that way, and it's closed.
  | all_move(Which, Kind, Choice)
  | wait(Gap)
  | restart

type Steps = List<Step> where it.size <= 16

data ModelMotion { kind: Kind, proposer: Person, ballots: Map<Person, Choice> = Map() }

data ModelRule {
  id: Text,
  title: Text,
  months: Int = 0,  // until it has passed
  starts: Date,
  lapses: Date,
  supporters: List<Person> = [],
  voted_down_on: Date? = none,
  is_open: Bool = true,
  was_rejected: Bool = false,
  ballots: Map<Person, Choice> = Map(),
  minutes: List<Text> = [],
  motion: ModelMotion? = none,
  motion_minutes: List<Text> = [],
  retired_on: Date? = none,
}

// An amendment adds "!" to the title, and so it changes the topic and the details too.
fn words_of(title: Title) -> Wording {
  Wording { topic: Topic.all[title.size % Topic.all.size], title, details: "{title} Or else." }
}

data Model {
  today: Date,
  residents: List<Person>,
  rules: List<ModelRule>,
  moves: List<Text>,
  replaced: List<ModelRule> = [],
}

fn Model.heading(self, rule: ModelRule) -> Str {
  if rule.retired_on is not none { return "retired" }
  if @today >= rule.lapses or rule.voted_down_on is not none { return "lapsed" }
  gone = rule.supporters.count(it => not @residents.has(it))
  if gone * 2 < rule.supporters.size { "in force" } else { "fresh vote" }
}

fn Model.call(edit self, person: Person, which: Which) -> Bool {
  rule = copy @rules[which]
  if rule.retired_on is not none { return false }
  is_due = @heading(rule) != "in force" or time.days_between(@today, rule.lapses) <= 14
  if not @residents.has(person) or rule.is_open or rule.months == 0 or not is_due { return false }
  @rules[which] = ModelRule { ..rule, is_open: true, ballots: Map() }
  true
}

// Returns what that resident is told.
fn Model.call_coming(edit self, person: Person, ending_by: Date) -> List<Text> {
  var told = List<Text>()
  for which in 0..=1 {
    rule = copy @rules[which]
    if rule.months == 0 { continue }
    is_ending = @heading(rule) == "in force" and time.days_between(ending_by, rule.lapses) <= 1
    if not is_ending and @heading(rule) != "fresh vote" { continue }
    verdict = if rule.is_open {
      "already_open"
    } else if rule.was_rejected {
      "rejected"
    } else if @call(person, which) {
      "opened"
    } else {
      "not_due"
    }

    told.push("{rule.title} {verdict}")
  }

  told
}

// Who is for it, how many are against, and what that comes to.
fn Model.count(self, ballots: Map<Person, Choice>) -> (List<Person>, Int, Outcome) {
  backers = @residents.filter(it => ballots.get(it) == some(:yes))
  against = @residents.count(it => ballots.get(it) == some(:no))
  voters = @residents.count(it => ballots.has(it))
  outcome: Outcome = if voters == 0 or voters * 2 < @residents.size {
    :too_few_voted
  } else if backers.size > against {
    :passed
  } else {
    :rejected
  }

  (backers, against, outcome)
}

fn Model.close(edit self, which: Which) -> Outcome {
  lacks_supporters = @heading(@rules[which]) == "fresh vote"
  (backers, against, outcome) = @count(@rules[which].ballots)
  edit rule = @rules[which]
  confirms = outcome is :passed and time.days_between(@today, rule.lapses) > 14
  if outcome is :passed and not confirms {
    rule.starts = if @today < rule.lapses { rule.lapses } else { @today }
    rule.months = [1, 2, 4, 8].first_where(it => it > rule.months) else 12
    rule.lapses = rule.starts.plus_months(rule.months) else never
  }

  if outcome is :passed {
    rule.supporters = backers
    rule.voted_down_on = none
  }

  if outcome is :rejected and lacks_supporters { rule.voted_down_on = @today }
  rule.is_open = false
  rule.was_rejected = outcome is :rejected
  granted = if outcome is :passed { rule.months } else { 0 }
  rule.minutes.push("{@today} {outcome.name} {backers.size} to {against} for {granted} {confirms}")
  outcome
}

// A rule that this makes has yet to be given its id.
fn Model.close_motion(edit self, which: Which, is_withdrawn: Bool = false) -> Outcome {
  var rule = copy @rules[which]
  motion = rule.motion.take() else never
  (backers, against, counted) = @count(motion.ballots)
  outcome: Outcome = if is_withdrawn { :withdrawn } else { counted }
  replaces = outcome is :passed and motion.kind is :amendment
  rule.motion_minutes.push(
    "{motion.kind.name} {@today} {outcome.name} {backers.size} to {against} for {Int(replaces)} false"
  )
  if outcome is :passed { rule.retired_on = @today }
  if outcome is :passed and rule.is_open {
    (own_backers, own_against, _) = @count(rule.ballots)
    rule.minutes.push("{@today} overtaken {own_backers.size} to {own_against} for 0 false")
    rule.is_open = false
  }

  if replaces {
    @replaced.push(rule)
    rule = ModelRule {
      id: "",
      title: "{rule.title}!",
      months: 1,
      starts: @today,
      lapses: @today.plus_months(1) else never,
      supporters: backers,
      is_open: false,
    }
  }

  @rules[which] = rule
  outcome
}

fn expect_accepted(reply: Reply, is_valid: Bool) {
  expect if is_valid { reply.status() == 200 } else { reply.status() is 400 | 403 }
}

fn take_step(edit model: Model, step: Step) {
  match step {
    :move(person) if model.residents.has(person) => {
      record_move_out(person.name)
      model.residents.retain(it => it != person)
      model.moves.push("{model.today} {person.name} moved_out")
    }
    :move(person) => {
      record_move_in(person.name)
      model.residents.push(person)
      model.moves.push("{model.today} {person.name} moved_in")
    }
    :call(person, which) => {
      reply = signed_in(person.name).post_call(Server.voting.call_vote(model.rules[which].id))
      expect_accepted(reply, model.call(person, which))
    }
    :call_coming(person, days) => {
      ending_by = model.today.plus_days(days) else never
      (caller, calling) = (signed_in(person.name), Server.coming_votes.call(ending_by))
      if days < 0 or not model.residents.has(person) {
        return expect_accepted(caller.post_call(calling), false)
      }

      expected = model.call_coming(person, ending_by)
      expect caller.send(calling).map(it => "{it.title} {it.verdict.name}").sorted()
        == expected.sorted()
    }
    :cast(person, which, choice) => {
      edit rule = model.rules[which]
      is_valid = rule.is_open and model.residents.has(person)
      casting = Server.voting.cast(rule.id, rule.minutes.size + 1, choice)
      expect_accepted(signed_in(person.name).post_call(casting), is_valid)
      if is_valid { rule.ballots[person] = choice }
    }
    :close(which) => if model.rules[which].is_open {
      outcome = model.close(which)
      expect close_vote(model.rules[which].id) == outcome
    }
    :all_back(which) | :all_reject(which) => {
      choice: Choice = if step is :all_back(_) { :yes } else { :no }
      for person in Person.all {
        take_step(edit model, :call(person, which))
        take_step(edit model, :cast(person, which, choice))
      }

      take_step(edit model, :close(which))
    }
    :propose_motion(person, which, kind) => {
      edit rule = model.rules[which]
      is_valid = model.residents.has(person)
        and rule.months > 0
        and rule.retired_on is none
        and rule.motion is none
      reply = match kind {
        :amendment =>
          signed_in(person.name).post_call(Server.motions.amend(rule.id, words_of("{rule.title}!")))
        :repeal => signed_in(person.name).post_call(Server.motions.repeal(rule.id, ""))
      }

      expect_accepted(reply, is_valid)
      if is_valid { rule.motion = ModelMotion { kind, proposer: person } }
    }
    :cast_on_motion(person, which, choice) => {
      edit rule = model.rules[which]
      is_valid = rule.motion is not none and model.residents.has(person)
      casting = Server.motions.cast(rule.id, rule.motion_minutes.size + 1, choice)
      expect_accepted(signed_in(person.name).post_call(casting), is_valid)
      if is_valid and edit rule.motion is some(motion) { motion.ballots[person] = choice }
    }
    :withdraw_motion(person, which) => {
      rule = copy model.rules[which]
      is_valid = rule.motion?.proposer == person and model.residents.has(person)
      withdrawal = Server.motions.withdraw(rule.id, rule.motion_minutes.size + 1)
      expect_accepted(signed_in(person.name).post_call(withdrawal), is_valid)
      if is_valid { _ = model.close_motion(which, is_withdrawn: true) }
    }
    :close_motion(which) => if model.rules[which].motion is not none {
      id = copy model.rules[which].id
      outcome = model.close_motion(which)
      expect close_vote(id, :motion) == outcome
      if model.rules[which].id != id { model.rules[which].id = replacement_of(id) }
    }
    :all_move(which, kind, choice) => {
      for person in Person.all {
        take_step(edit model, :propose_motion(person, which, kind))
        take_step(edit model, :cast_on_motion(person, which, choice))
      }

      take_step(edit model, :close_motion(which))
    }
    :wait(gap) => {
      move_clock(day * gap.days)
      model.today = model.today.plus_days(gap.days) else never
    }
    :restart => {
      kill()
      start([])
    }
  }
}

fn line(minute: minutes.Minute) -> Text {
  granted: Text = "{minute.months else 0} {minute.is_confirmation}"
  "{minute.closed_on} {minute.outcome.name} {minute.yes} to {minute.no} for {granted}"
}

fn expect_agreement(model: Model) {
  steward = signed_in("admin")
  (shown, closed) = (steward.send(Server.book.read()), steward.send(Server.minutes.list()))
  rules = (model.rules + model.replaced).sorted_by(it => it.id[..])
  for (heading, listed) in [
    ("in force", shown.in_force),
    ("fresh vote", shown.lost_support),
    ("lapsed", shown.lapsed),
    ("retired", shown.retired),
  ] {
    expected = rules.filter(it => it.months > 0 and model.heading(it) == heading)
    expect listed.map(it => it.id).sorted() == expected.map(it => it.id)
    for rule in expected {
      card = listed.first_where(it => it.id == rule.id) else never
      expect (card.months, card.starts, card.last_day.plus_days(1))
        == (rule.months, rule.starts, some(rule.lapses))
      voted_down_on: Date? = if card.standing is :voted_down(on) { on } else { none }
      retired_on: Date? = if card.standing is :retired(ending) { ending.day } else { none }
      expect retired_on == rule.retired_on and card.wording == words_of(rule.title)
      if retired_on is none { expect voted_down_on == rule.voted_down_on }
      expect card.supporters.map(it => it.name).sorted()
        == rule.supporters.map(it => Text(it.name)).sorted()
    }
  }

  open = steward.send(Server.open_votes.list())
  for rule in rules {
    on_it = closed.filter(it => it.rule_id == rule.id).reversed()
    expect on_it.filter(it => it.subject is :rule).map(line) == rule.minutes
    expect on_it.filter(it => it.subject is not :rule).map(it => "{it.subject.name} {line(it)}")
      == rule.motion_minutes
    for minute in on_it {
      proposed_title: Text? = if minute.subject is :amendment { "{rule.title}!" } else { none }
      expect minute.proposed_title == proposed_title
    }

    expect open.count(it => it.count.rule_id == rule.id)
      == Int(rule.is_open) + Int(rule.motion is not none)
  }

  moved = steward.send(Server.moves.list()).map(it => "{it.day} {it.name} {it.direction.name}")
  expect moved.reversed() == model.moves
}

// Everyone lives here, and two rules have been proposed.
fn play_history(steps: [Step]) {
  play(() => {
    [ann, _, _] = Person.all.map(it => moved_in(it.name)) else never

    // At each step, the date there is a day behind UTC's.
    set_zone("Pacific/Honolulu")
    today = date("2027-02-28")

    rules = ["No drums", "No tubas"].map(title => ModelRule {
      id: ann.send(Server.voting.propose(words_of(title))),
      title,
      starts: today,
      lapses: today,
    })

    arrivals = Person.all.map(it => "2027-03-01 {it.name} moved_in")
    var model = Model { today, residents: Person.all, rules, moves: arrivals }
    for step in steps {
      take_step(edit model, step)
      expect_agreement(model)
    }
  })
}

test "the server agrees with a plain model" (steps: Steps) with scenarios {
  set_time_limit(2m)
  play_history([Step.all_back(0)] + steps)
}

// Generated histories are seldom this long.
test "the server agrees with the model up to a year's term, and beyond" with scenarios {
  set_time_limit(2m)
  on_time: List<Step> = [:all_back(0), :wait(:fortnight), :all_back(0)]
  before_it_starts: List<Step> = [:move(:ann), :move(:bo), :all_back(0), :restart, :move(:ann)]
  late: List<Step> = [:wait(:year), :all_back(0)]
  play_history(on_time + before_it_starts + late + late + late)
}

test "the server agrees with the model on a rule that's rejected again and again" with scenarios {
  set_time_limit(2m)
  voted_down: List<Step> = [:all_back(0), :move(:ann), :move(:bo), :all_reject(0)]
  again: List<Step> = [:wait(:one), :all_reject(0), :move(:bo), :all_reject(0), :wait(:month)]
  once_lapsed: List<Step> = [:all_back(0), :move(:bo), :wait(:year), :all_reject(0)]
  play_history(voted_down + again + once_lapsed)
}

test "the server agrees with the model on a rule that's voted down, amended and repealed"
    with scenarios {
  set_time_limit(2m)
  voted_down: List<Step> = [:all_back(0), :move(:ann), :move(:bo), :all_reject(0), :move(:bo)]
  amended: List<Step> = [:all_move(0, :repeal, :no), :all_move(0, :amendment, :yes), :wait(:month)]
  repealed: List<Step> = [:call(:cy, 0), :cast(:bo, 0, :no), :all_move(0, :repeal, :yes)]
  too_late: List<Step> = [:move(:ann), :restart, :all_back(0), :all_move(0, :amendment, :yes)]
  play_history(voted_down + amended + repealed + too_late)
}

test "the server agrees with the model when the coming votes are called after every step"
    with scenarios {
  set_time_limit(2m)
  coming_due: List<Step> = [:all_back(0), :wait(:thirteen), :all_back(1), :wait(:fortnight)]
  voted_on: List<Step> = [:close(0), :all_reject(0), :all_move(1, :amendment, :yes)]
  ending: List<Step> = [:move(:ann), :move(:bo), :all_reject(1), :wait(:month), :move(:cy)]
  play_history((coming_due + voted_on + ending).flat_map(it => [
    it,
    :call_coming(:cy, 3),
    :call_coming(:cy, 32),
  ]))
}

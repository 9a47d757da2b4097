// The words, colors and icons that stand for things on every screen.
import icons { Icon }
import locale
import time { Date }
import ../../src/motion { Motion, Subject }
import ../../src/rule { Topic }
import ../../src/term { Retirement }
import ../../src/vote { Choice, Outcome }

pub table topic_name(topic: Topic) -> Str {
  :guests => "Guests"
  :noise  => "Noise"
  :chores => "Chores"
  :other  => "Other"
}

// The words for a vote go by this, whether it's open, past or in the minutes.
pub table subject_of(motion: Motion?) -> Subject {
  none                => :rule
  some(:amendment(_)) => :amendment
  some(:repeal(_))    => :repeal
}

pub table motion_name(subject: Subject) -> Text? {
  :rule      => none
  :amendment => "Amendment"
  :repeal    => "Repeal"
}

pub table choice_name(choice: Choice, subject: Subject) -> Str {
  :yes     | :repeal => "Repeal it"
  :no      | :repeal => "Keep it"
  :yes     | _       => "For"
  :no      | _       => "Against"
  :abstain | _       => "Abstain"
}

// It follows a number, as in "2 to keep".
pub table side_name(choice: Choice, subject: Subject) -> Str {
  :yes     | :repeal => "to repeal"
  :no      | :repeal => "to keep"
  :yes     | _       => "for"
  :no      | _       => "against"
  :abstain | _       => "abstained"
}

pub table outcome_name(outcome: Outcome) -> Str {
  :passed        => "Passed"
  :rejected      => "Rejected"
  :too_few_voted => "Too few voted"
  :withdrawn     => "Withdrawn"
  :overtaken     => "Overtaken"
}

pub fn length_name(months: Int) -> Text {
  if months == 12 { "1 year" } else { months.with_noun("month", "months") }
}

pub fn voted_down_label(day: Date) -> Text { "Voted down on {locale.date(day)}" }

pub fn retired_label(ending: Retirement) -> Text {
  "{if ending.replacement_id is none { "Repealed" } else { "Replaced" }} on {locale.date(ending.day)}"
}

pub view TopicLabel(topic: Topic) {
  <span class="topic topic-{topic.name}">
    match topic {
      :guests => <Icon name={icons.door_open}/>
      :noise => <Icon name={icons.volume_2}/>
      :chores => <Icon name={icons.washing_machine}/>
      :other => <Icon name={icons.sofa}/>
    }
    {topic_name(topic)}
  </span>
}

// It names a motion, so that a repeal that passed can't be read as the rule passing.
pub view OutcomeBadge(outcome: Outcome, subject: Subject) {
  <span class="badge" class.success={outcome is :passed} class.danger={outcome is :rejected}>
    if motion_name(subject) is some(name) { "{name}: " }
    {outcome_name(outcome)}
  </span>
}

// The two things that keep a rule in force: its term and its supporters.
import avatar { Avatar }
import locale
import ../../share/term_lengths { due_from, term_lengths }
import ../../src/book { RuleView }
import ./labels { length_name }
import ./rule_card { RenewalButton, support_summary }

pub view TermPanel(rule: RuleView) {
  <section class="card stack" id="term">
    <h2>"Term"</h2>
    <Ladder reached={rule.months}/>
    <p>{term_summary(rule)}</p>
    if rule.standing is :retired(_) {
      <small class="muted">"It's retired for good, whoever moves or votes."</small>
    } else if rule.renewal is :not_due {
      <small class="muted">
        "A vote to renew it can be called from {locale.date(due_from(rule.last_day))}."
      </small>
    }
    if rule.standing is :voted_down(_) {
      <small class="muted">"It stays out of force, whoever moves, until it passes a vote."</small>
    }
    <RenewalButton rule={rule} links_to_vote={false}/>
  </section>
}

fn term_summary(rule: RuleView) -> Text {
  last_day = locale.date(rule.last_day)
  match rule.standing {
    :in_force => "It runs through {last_day}, with {rule.days_left.with_noun("day", "days")} left."
    :retired(ending) if ending.day > rule.last_day => "Its term ended on {last_day}."
    :lost_support | :voted_down(_) | :retired(_) => "It would have run through {last_day}."
    :lapsed => "It ended on {last_day}."
  }
}

pub view HowItWorks() {
  <Ladder reached={12}/>
  <p class="muted">
    "A new rule lasts one month, and each renewal doubles its term, up to a year. It comes up early if half of those who voted for it move out."
  </p>
}

// The terms that a rule climbs through, each as tall as it is long.
view Ladder(reached: Int) {
  <ol class="ladder" aria-label="Each renewal doubles the term">
    for months in term_lengths {
      <li class.climbed={months <= reached} aria-current={if months == reached { "step" }}>
        <span class="rung" style.height="{months * 6}px"></span>
        {length_name(months)}
      </li>
    }
  </ol>
}

pub view SupportPanel(rule: RuleView) {
  <section class="card stack" id="support">
    <h2>{support_summary(rule)}</h2>
    <ul>
      for person in rule.supporters {
        <li class="row" class.gone={not person.lives_here}>
          <Avatar name={person.name}/>
          <span class="name">
            {person.name} if not person.lives_here { " (moved out)" }
          </span>
        </li>
      }
    </ul>
    if rule.standing is :in_force | :lost_support {
      <small class="muted">{support_outlook(rule.spare_supporters)}</small>
    }
  </section>
}

fn support_outlook(spare: Int) -> Text {
  if spare < 0 {
    return "It isn't in force, since it needs more than half of them to live here."
  }

  "It will need a fresh vote if {(spare + 1).with_noun("of those here moves", "of those here move")} out."
}

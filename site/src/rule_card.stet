// A rule in the book, and the parts that say how it stands.
import avatar { Avatar }
import icons { Icon }
import locale
import router
import time
import ../../src/book { RuleView }
import ../../src/voting
import ./labels {
  TopicLabel, length_name, motion_name, retired_label, subject_of, voted_down_label,
}

pub view RuleCard(rule: RuleView) {
  <article
    class="card rule topic-{rule.wording.topic.name}"
    class.suspended={rule.standing is not :in_force}
  >
    <div class="row">
      <TopicLabel topic={rule.wording.topic}/><span class="end"><StandingBadge rule={rule}/></span>
    </div>
    <h3 class="rule-title"><a href="/rules/{rule.id}">{rule.wording.title}</a></h3>
    if not rule.wording.details.is_blank() { <p class="typed muted">{rule.wording.details}</p> }
    <footer>
      <RenewalButton rule={rule}/>
      <MotionLink rule={rule}/>
      if rule.standing is :in_force { <TimeLeft rule={rule}/> }
      <div class="support">
        <span class="faces" aria-hidden="true">
          for person in rule.supporters {
            <span class.gone={not person.lives_here} data-tip={person.name}>
              <Avatar name={person.name}/>
            </span>
          }
        </span>
        <small class="muted">{support_summary(rule)}</small>
      </div>
    </footer>
  </article>
}

pub fn support_summary(rule: RuleView) -> Text {
  here = rule.supporters.count(person => person.lives_here)
  "{here} of {rule.supporters.size.with_noun("supporter", "supporters")} still here"
}

pub view StandingBadge(rule: RuleView) {
  match rule.standing {
    :in_force if rule.renewal is :not_due => <span class="badge success">"In force"</span>
    :in_force if rule.days_left == 1 => <span class="badge warning">"In force, last day"</span>
    :in_force => <span class="badge warning">"In force, {rule.days_left} days left"</span>
    :lost_support => <span class="badge danger">"Needs a fresh vote"</span>
    :lapsed => <span class="badge">"Lapsed"</span>
    :voted_down(day) => <span class="badge danger">{voted_down_label(day)}</span>
    :retired(ending) => <span class="badge">{retired_label(ending)}</span>
  }
}

// The bar empties as the term runs out. It's full if the term has yet to start.
pub view TimeLeft(rule: RuleView) {
  live length = time.days_between(rule.starts, rule.last_day) + 1
  live percent = (rule.days_left * 100 / max(@length, 1)).clamp(0, 100)

  <div class="time-left" class.due={rule.renewal is not :not_due}>
    <div class="track" aria-hidden="true"><div class="sand" style.width="{@percent}%"></div></div>
    <small>"Through {locale.date(rule.last_day)}"</small>
    <small class="muted">"Term: {length_name(rule.months)}"</small>
  </div>
}

pub view RenewalButton(rule: RuleView, links_to_vote: Bool = true) {
  live action_name = if rule.standing is :lost_support | :voted_down(_) {
    "Call a fresh vote"
  } else {
    "Call a renewal vote"
  }

  if rule.renewal is :not_due or (rule.renewal is :vote_open and not links_to_vote) { return }
  <div class="row renewal">
    if rule.renewal is :vote_open {
      <a
        class="button small"
        href="/rules/{rule.id}"
        aria-label="Vote is open: {rule.wording.title}"
      >
        "Vote is open"<Icon name={icons.arrow_right}/>
      </a>
    } else if rule.may_call_vote {
      <button
        class="small"
        aria-label="{@action_name}: {rule.wording.title}"
        on.click={await call_vote(rule.id)}
      >
        <Icon name={icons.refresh_cw}/>{@action_name}
      </button>
    }
    if rule.renewal is :rejected {
      <small class="muted">"The house voted not to renew it."</small>
    }
  </div>
}

pub view MotionLink(rule: RuleView) {
  name = motion_name(subject_of(rule.open_motion)) else return

  <div class="row screen-only">
    <a
      class="button small"
      href="/rules/{rule.id}"
      aria-label="{name} is open: {rule.wording.title}"
    >
      "{name} is open"<Icon name={icons.arrow_right}/>
    </a>
  </div>
}

fn call_vote(id: Text) {
  await Server.voting.call_vote(id)
  router.push("/votes")
}

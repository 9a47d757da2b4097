// The first screen: which rules are in force, need a fresh vote, have lapsed or are retired. On
// paper it has only those in force, for the fridge door.
import icons { Icon }
import locale
import ../../src/account
import ../../src/book { Book, RuleView }
import ../../src/open_votes
import ./coming_votes_dialog { ComingVotesDialog }
import ./labels { length_name, retired_label, voted_down_label }
import ./layout { Shell }
import ./navigation { ProposeLink }
import ./prompts { Prompts }
import ./rule_card { MotionLink, RenewalButton, RuleCard }
import ./standing { HowItWorks }

view BookScreen() at "/" in Shell {
  live me = await Server.account.me()
  live rules = await Server.book.read()
  live votes = await Server.open_votes.list()
  var is_calling_votes = false

  <title>"{@rules.house_name}: house rules"</title>
  <main class="flow">
    <header>
      <hgroup>
        <h1>{@rules.house_name}</h1>
        <p>"The rules as they stand on {locale.date(@rules.today, :full)}"</p>
      </hgroup>
      <div class="row screen-only">
        <button class="ghost wide-only" on.click={Window.print()}>
          <Icon name={icons.printer}/>"Print for the fridge"
        </button>
        if @me.is_resident {
          <button on.click={@is_calling_votes = true}>
            <Icon name={icons.refresh_cw}/>"Call the coming votes"
          </button>
          <ProposeLink/>
        }
      </div>
    </header>
    <Prompts me={@me} rules={@rules} votes={@votes}/>
    <div class="with-aside">
      <InForce rules={@rules.in_force}/>
      <aside class="stack roomy screen-only">
        if not @rules.lost_support.is_empty() { <LostSupport rules={@rules.lost_support}/> }
        if not @rules.lapsed.is_empty() { <Lapsed rules={@rules.lapsed}/> }
        if not @rules.retired.is_empty() { <Retired rules={@rules.retired}/> }
        <section class="stack"><h2>"How it works"</h2><HowItWorks/></section>
      </aside>
    </div>
    if @is_calling_votes {
      <ComingVotesDialog today={@rules.today} on.close={@is_calling_votes = false}/>
    }
  </main>
}

view InForce(rules: [RuleView]) {
  <section id="in-force" class="stack">
    <h2>"In force " <span class="count">"{rules.size}"</span></h2>
    if rules.is_empty() { <p class="empty">"No rules are in force."</p> }
    <div class="cards">
      for rule in rules { <RuleCard rule={rule}/> }
    </div>
  </section>
}

view LostSupport(rules: [RuleView]) {
  <section id="lost-support" class="stack">
    <hgroup>
      <h2>"Needs a fresh vote " <span class="count">"{rules.size}"</span></h2>
      <p>"Not in force, because half or more of those who voted for them have moved out."</p>
    </hgroup>
    <div class="cards">
      for rule in rules { <RuleCard rule={rule}/> }
    </div>
  </section>
}

view Lapsed(rules: [RuleView]) {
  <section id="lapsed" class="stack">
    <hgroup>
      <h2>"Lapsed " <span class="count">"{rules.size}"</span></h2>
      <p>
        "Their terms ran out, or they were voted down. If you miss one, a vote can bring it back."
      </p>
    </hgroup>
    <ul class="stack">
      for rule in rules {
        <li class="stack">
          <div>
            <h3 class="rule-title"><a href="/rules/{rule.id}">{rule.wording.title}</a></h3>
            <small class="ended">
              if rule.standing is :voted_down(day) {
                {voted_down_label(day)}
              } else {
                "Its term of {length_name(rule.months)} ended on {locale.date(rule.last_day)}"
              }
            </small>
          </div>
          <RenewalButton rule={rule}/>
          <MotionLink rule={rule}/>
        </li>
      }
    </ul>
  </section>
}

view Retired(rules: [RuleView]) {
  <section id="retired">
    <details>
      <summary><h2>"Retired " <span class="count">"{rules.size}"</span></h2></summary>
      <ul class="stack">
        for rule in rules {
          <li>
            <h3 class="rule-title"><a href="/rules/{rule.id}">{rule.wording.title}</a></h3>
            if rule.standing is :retired(ending) {
              <small class="ended">{retired_label(ending)}</small>
            }
          </li>
        }
      </ul>
    </details>
  </section>
}

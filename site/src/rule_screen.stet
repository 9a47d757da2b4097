// One rule: its words, where it stands, its open vote and the votes that it has been through.
import locale
import ../../src/account
import ../../src/comments
import ../../src/motion { Subject }
import ../../src/rule { Wording }
import ../../src/rule_page { PastMotion, PastVote, RuleLink }
import ./discussion { Discussion }
import ./labels { OutcomeBadge, TopicLabel, length_name, subject_of }
import ./layout { Shell }
import ./motion_text { MotionText }
import ./rule_card { StandingBadge }
import ./standing { SupportPanel, TermPanel }
import ./tally { TallyChart }
import ./vote_card { VoteCard }
import ./vote_key { vote_key }

view RuleScreen(id: Text) at "/rules/{id}" in Shell {
  live me = await Server.account.me()
  live rule = await Server.rule_page.read(id)
  live said = await Server.comments.list(id)
  live is_retired = @rule.current?.standing is some(:retired(_))

  <title>{@rule.wording.title}</title>
  <main class="flow">
    <div class="stack wording">
      <div class="row">
        <TopicLabel topic={@rule.wording.topic}/>
        match (@rule.current, @rule.open_votes.size) {
          (some(current), _) => <StandingBadge rule={current}/>
          (none, 0) => <span class="badge">"Never passed"</span>
          (none, _) => <span class="badge">"Proposed"</span>
        }
      </div>
      <h1>{@rule.wording.title}</h1>
      if not @rule.wording.details.is_blank() { <p class="typed">{@rule.wording.details}</p> }
      <small class="muted">
        "Proposed by {@rule.proposer} on {locale.date(@rule.proposed_on)}"
      </small>
      if @rule.replaces is some(link) { <OtherVersion label="Replaces" link={link}/> }
      if @rule.replaced_by is some(link) { <OtherVersion label="Replaced by" link={link}/> }
      if @me.is_resident and @is_retired {
        <div><a class="button" href="/propose?like={id}">"Copy into a new proposal"</a></div>
      }
      if @me.is_resident and @rule.current is none and @rule.open_votes.is_empty() {
        <div><a class="button" href="/propose?like={id}">"Reword it and try again"</a></div>
      }
      if @rule.current?.may_propose_motion == true {
        <div class="row screen-only">
          <a class="button" href="/rules/{id}/amend">"Propose an amendment"</a>
          <a class="button" href="/rules/{id}/repeal">"Propose a repeal"</a>
        </div>
      }
    </div>
    <div class="with-aside">
      if not @rule.open_votes.is_empty() {
        <div class="stack">
          for open in @rule.open_votes key vote_key(open.count) {
            <VoteCard open={open} shows_wording={false}/>
          }
        </div>
      }
      if @rule.current is some(current) {
        <aside class="stack">
          <TermPanel rule={current}/>
          if not @is_retired { <SupportPanel rule={current}/> }
        </aside>
      }
      <div class="stack roomy record">
        <Discussion rule_id={id} said={@said} may_comment={@me.is_resident}/>
        if not @rule.past_motions.is_empty() {
          <PastMotions motions={@rule.past_motions} original={@rule.wording}/>
        }
        if not @rule.past_votes.is_empty() { <History votes={@rule.past_votes}/> }
      </div>
    </div>
  </main>
}

view OtherVersion(label: Str, link: RuleLink) {
  <p class="other-version">"{label} " <a href="/rules/{link.id}">{link.title}</a></p>
}

view History(votes: [PastVote]) {
  <section id="past-votes" class="stack">
    <h2>"Past votes"</h2>
    <ol class="history">
      for i, past in votes key i {
        <li class="stack">
          <PastOutcome past={past} subject={:rule}/><Ballots past={past} subject={:rule}/>
        </li>
      }
    </ol>
  </section>
}

view PastMotions(motions: [PastMotion], original: Wording) {
  <section id="past-motions" class="stack">
    <h2>"Past motions"</h2>
    <ol class="history">
      for i, past in motions key motions.size - i {
        subject = subject_of(past.motion)
        <li class="stack">
          <PastOutcome past={past.vote} subject={subject}/>
          <small class="muted">
            "Proposed by {past.proposer} on {locale.date(past.proposed_on)}"
          </small>
          <MotionText motion={past.motion} original={original}/>
          <Ballots past={past.vote} subject={subject}/>
        </li>
      }
    </ol>
  </section>
}

view PastOutcome(past: PastVote, subject: Subject) {
  <div class="row">
    <OutcomeBadge outcome={past.outcome} subject={subject}/>
    if past.granted is some(granted) {
      <span class="granted">
        if past.is_confirmation { "Term unchanged: " }
        if subject is not :rule { "New rule: " }
        "{length_name(granted.months)}, {locale.date(granted.starts)} to {locale.date(granted.last_day)}"
      </span>
    }
  </div>
}

view Ballots(past: PastVote, subject: Subject) {
  <TallyChart voters={past.voters} subject={subject}/>
  if not past.uncounted.is_empty() {
    <small class="uncounted">
      <strong>"Not counted, because they had moved out: "</strong>
      {past.uncounted.join(", ")}
    </small>
  }
  <small class="muted">"Closed by {past.closer} on {locale.date(past.closed_on)}"</small>
}

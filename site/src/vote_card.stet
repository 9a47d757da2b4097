// An open vote: the question, the ballot and the count so far.
import icons { Icon }
import locale
import widgets/dialog
import ../../src/motions
import ../../src/open_votes { Count, VoteView }
import ../../src/voting
import ./ballot { Ballot }
import ./close_dialog { CloseDialog }
import ./labels { TopicLabel, length_name, motion_name, subject_of }
import ./motion_text { MotionText, consequence, vote_title }
import ./tally { TallyChart }

pub view VoteCard(open: VoteView, shows_wording: Bool = true) {
  <article class="card stack vote" aria-label="Vote on {vote_title(open)}">
    <div class="row">
      if shows_wording { <TopicLabel topic={open.wording.topic}/> } else { <h2>"Open vote"</h2> }
      <span class="badge end">{occasion(open)}</span>
    </div>
    if shows_wording {
      <h3 class="rule-title"><a href="/rules/{open.count.rule_id}">{vote_title(open)}</a></h3>
      if not open.wording.details.is_blank() and open.count.motion is not some(:amendment(_)) {
        <p class="typed">{open.wording.details}</p>
      }
    }
    if open.count.motion is some(motion) { <MotionText motion={motion} original={open.wording}/> }
    <small class="muted stakes">
      "Called by {open.caller} on {locale.date(open.called_on)}. {stakes(open)}"
    </small>
    if open.may_vote { <Ballot open={open}/> }
    <TallyChart voters={open.voters} subject={subject_of(open.count.motion)}/>
    <VoteFooter open={open}/>
  </article>
}

fn occasion(open: VoteView) -> Text {
  if motion_name(subject_of(open.count.motion)) is some(name) { return name }
  match open.standing {
    none => "New rule"
    some(:in_force) if open.is_confirmation => "Fresh vote"
    some(:in_force) => "Renewal"
    some(:lost_support | :voted_down(_)) => "Fresh vote"
    some(:lapsed) => "Renewal of a lapsed rule"
    some(:retired(_)) => panic("a retired rule has no open vote")
  }
}

fn stakes(open: VoteView) -> Text {
  if open.count.motion is some(motion) { return "Passing today would {consequence(open, motion)}." }
  term: Text =
    "{length_name(open.months_if_passed)}, through {locale.date(open.last_day_if_passed)}"
  if open.standing is none { return "Passing today would give it {term}." }
  if open.is_confirmation {
    return "Passing today would confirm it, with its term unchanged: {term}."
  }

  "Passing today would give it {term}. That term would start on {locale.date(open.starts_if_passed)}."
}

view VoteFooter(open: VoteView) {
  var is_closing = false

  fn withdraw(count: Count) {
    if await dialog.confirm(
      "Withdraw your proposal?",
      "This ends the vote on it.",
      accept: "Withdraw it",
      is_destructive: true,
    ) {
      match count.motion {
        none => await Server.voting.withdraw(count.rule_id)
        some(_) => await Server.motions.withdraw(count.rule_id, count.number)
      }
    }
  }

  <footer class="row">
    match open.outcome_so_far {
      :passed => <span class="status success">"Passing so far"</span>
      :rejected => <span class="status danger">"Failing so far"</span>
      else => <span class="status">"Needs half the house to vote"</span>
    }
    <div class="row end">
      if open.may_withdraw {
        <button
          class="ghost small"
          aria-label="Withdraw: {vote_title(open)}"
          on.click={await withdraw(open.count)}
        >
          "Withdraw"
        </button>
      }
      if open.may_close {
        <button
          class="small"
          aria-label="Close vote: {vote_title(open)}"
          on.click={@is_closing = true}
        >
          <Icon name={icons.gavel}/>"Close vote…"
        </button>
      }
    </div>
  </footer>
  if @is_closing {
    <CloseDialog open={open} on.close={@is_closing = false}/>
  }
}

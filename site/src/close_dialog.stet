// Shows a steward what closing a vote would decide, before they do it.
import calls
import locale
import widgets/dialog
import widgets/toasts
import ../../src/motion { Subject }
import ../../src/motions
import ../../src/open_votes { VoteView }
import ../../src/voting
import ./labels { subject_of }
import ./motion_text { consequence, vote_title }
import ./tally { TallyChart }

pub view CloseDialog(open: VoteView, on.close) {
  live decision = calls.deciding_on(open.count)
  live silent = open.voters.silent.size

  <dialog.Dialog aria-label="Close this vote?" on.close={on.close()}>
    <div class="stack">
      <h2>"Close this vote?"</h2>
      <p class="rule-title">{vote_title(open)}</p>
      <TallyChart voters={open.voters} subject={subject_of(open.count.motion)}/>
      <p class="alert forecast" class.success={open.outcome_so_far is :passed}>{forecast(open)}</p>
      if open.would_overtake and open.outcome_so_far is :passed {
        <p class="alert warning">
          "The rule's own vote is open too. It will be closed as “Overtaken”, and give no term."
        </p>
      }
      if @silent > 0 {
        <small class="muted">
          "{@silent.with_noun("housemate has", "housemates have")} yet to vote, and can't once it's closed."
        </small>
      }
      <div class="row">
        <button class="end" autofocus on.click={on.close()}>"Keep it open"</button>
        <button class="primary" on.click={await close_vote(@decision.seen)}>
          "Close the vote"
        </button>
      </div>
    </div>
  </dialog.Dialog>
}

fn close_vote(seen: calls.Seen<open_votes.Count>) {
  outcome = match seen.value.motion {
    none => await Server.voting.close(seen)
    some(_) => await Server.motions.close(seen)
  }

  if outcome is :passed {
    toasts.show(passed_message(subject_of(seen.value.motion)), kind: :success)
  } else {
    toasts.show("The vote is closed. It didn't pass.")
  }
}

table passed_message(subject: Subject) -> Str {
  :rule      => "The vote passed, and the rule is in force."
  :amendment => "The amendment passed, and the new rule is in force."
  :repeal    => "The repeal passed, and the rule is retired."
}

fn forecast(open: VoteView) -> Text {
  if open.outcome_so_far is :passed {
    if open.count.motion is some(motion) {
      return "It will pass. That will {consequence(open, motion)}."
    }

    unchanged = if open.is_confirmation { " Its term is unchanged." } else { "" }
    return "It will pass, and be in force through {locale.date(open.last_day_if_passed)}.{unchanged}"
  }

  reason = if open.outcome_so_far is :rejected {
    "it needs more votes for than against"
  } else {
    "less than half of the house has voted"
  }

  aftermath = match open.standing {
    _ if open.count.motion is not none => " The rule stays as it is."
    some(:in_force) => " The rule keeps the rest of its term."
    some(:lost_support) if open.outcome_so_far is :rejected => " That votes the rule down."
    else => ""
  }

  "It will fail, since {reason}.{aftermath}"
}

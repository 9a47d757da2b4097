// An open vote: the question, the ballot and the count so far.
import icons { Icon }
import locale
import widgets/dialog
import ../../src/open_votes { VoteView }
import ../../src/vote { Choice }
import ../../src/voting
import ./close_dialog { CloseDialog }
import ./labels { TopicLabel, choice_name, length_name }
import ./tally { TallyChart }

pub view VoteCard(open: VoteView, shows_wording: Bool = true) {
  <article class="card stack vote" aria-label="Vote on {open.wording.title}">
    <div class="row">
      if shows_wording { <TopicLabel topic={open.wording.topic}/> } else { <h2>"Open vote"</h2> }
      <span class="badge end">{occasion(open)}</span>
    </div>
    if shows_wording {
      <h3 class="rule-title"><a href="/rules/{open.count.rule_id}">{open.wording.title}</a></h3>
      if not open.wording.details.is_blank() { <p class="typed">{open.wording.details}</p> }
    }
    <small class="muted stakes">
      "Called by {open.caller} on {locale.date(open.called_on)}. {stakes(open)}"
    </small>
    if open.may_vote { <Ballot open={open}/> }
    <TallyChart voters={open.voters}/>
    <VoteFooter open={open}/>
  </article>
}

fn occasion(open: VoteView) -> Text {
  match open.standing {
    none => "New rule"
    some(:in_force) if open.is_confirmation => "Fresh vote"
    some(:in_force) => "Renewal"
    some(:lost_support | :voted_down(_)) => "Fresh vote"
    some(:lapsed) => "Renewal of a lapsed rule"
    some(:retired(_)) => panic("a retired rule has no open vote")
  }
}

fn stakes(open: VoteView) -> Text {
  term: Text =
    "{length_name(open.months_if_passed)}, through {locale.date(open.last_day_if_passed)}"
  if open.standing is none { return "Passing today would give it {term}." }
  if open.is_confirmation {
    return "Passing today would confirm it, with its term unchanged: {term}."
  }

  "Passing today would give it {term}. That term would start on {locale.date(open.starts_if_passed)}."
}

view Ballot(open: VoteView) {
  <div class="ballot" role="group" aria-label="Your ballot">
    for choice in Choice.all {
      <button
        aria-label="{choice_name(choice)}: {open.wording.title}"
        aria-pressed={open.my_choice == some(choice)}
        on.click={await Server.voting.cast(open.count.rule_id, open.count.number, choice)}
      >
        match choice {
          :yes => <Icon name={icons.thumbs_up}/>
          :no => <Icon name={icons.thumbs_down}/>
          :abstain => <Icon name={icons.minus}/>
        }
        {choice_name(choice)}
      </button>
    }
  </div>
}

view VoteFooter(open: VoteView) {
  var is_closing = false

  fn withdraw() {
    if await dialog.confirm(
      "Withdraw your proposal?",
      "This ends the vote on it.",
      accept: "Withdraw it",
      is_destructive: true,
    ) {
      await Server.voting.withdraw(open.count.rule_id)
    }
  }

  <footer class="row">
    match open.outcome_so_far {
      :passed => <span class="status success">"Passing so far"</span>
      :rejected => <span class="status danger">"Failing so far"</span>
      else => <span class="status">"Needs half the house to vote"</span>
    }
    <div class="row end">
      if open.may_withdraw {
        <button
          class="ghost small"
          aria-label="Withdraw: {open.wording.title}"
          on.click={await withdraw()}
        >
          "Withdraw"
        </button>
      }
      if open.may_close {
        <button
          class="small"
          aria-label="Close vote: {open.wording.title}"
          on.click={@is_closing = true}
        >
          <Icon name={icons.gavel}/>"Close vote…"
        </button>
      }
    </div>
  </footer>
  if @is_closing {
    <CloseDialog open={open} on.close={@is_closing = false}/>
  }
}

// Asks how far ahead to call votes, and then says which were opened and which were skipped.
import icons { Icon }
import locale
import time { Date }
import widgets/dialog
import ../../share/term_lengths { due_from }
import ../../src/coming_votes { ComingVote }
import ./layout { Field }

pub view ComingVotesDialog(today: Date, on.close) {
  var report: List<ComingVote>? = none

  if @report is some(report) {
    <Report report={report} on.close={on.close()}/>
  } else {
    <dialog.Dialog aria-label="Choose a day" on.close={on.close()}>
      // allow(unchecked-edit): the day is only a suggestion, and replaces nothing that's saved.
      <form data-never-store="" on.submit={@report = await Server.coming_votes.call(form)}>
        <h2>"Call the coming votes"</h2>
        <Field
          label="For rules that end by"
          name="ending_by"
          type="date"
          value={today.plus_days(7)}
          required
        />
        <p class="muted">
          "Rules that need a fresh vote are included too. This doesn't cast your ballot."
        </p>
        <div class="row">
          <button type="button" class="end" on.click={on.close()}>"Cancel"</button>
          <button class="primary">"Call the votes"</button>
        </div>
      </form>
    </dialog.Dialog>
  }
}

view Report(report: [ComingVote], on.close) {
  live opened = report.filter(it => it.verdict is :opened)
  live skipped = report.filter(it => it.verdict is not :opened)
  live heading = if @opened.is_empty() {
    "No votes were opened"
  } else {
    "You opened {@opened.size.with_noun("vote", "votes")}"
  }

  <dialog.Dialog aria-label={@heading} on.close={on.close()}>
    <div class="stack">
      <h2 tabindex="-1" autofocus>{@heading}</h2>
      if report.is_empty() {
        <p>"No rule in force ends by that day, and none needs a fresh vote."</p>
      }
      if not @opened.is_empty() { <Rules rules={@opened}/> }
      if not @skipped.is_empty() {
        <h2>"{@skipped.size.with_noun("rule was", "rules were")} skipped"</h2>
        <Rules rules={@skipped}/>
      }
      <div class="row">
        <button class="end" on.click={on.close()}>"Done"</button>
        <a class="button primary" href="/votes">
          "See the open votes"<Icon name={icons.arrow_right}/>
        </a>
      </div>
    </div>
  </dialog.Dialog>
}

view Rules(rules: [ComingVote]) {
  <ul>
    for coming in rules {
      <li>
        <p class="rule-title">{coming.title}</p>
        if why_skipped(coming) is some(reason) { <small class="muted">{reason}</small> }
      </li>
    }
  </ul>
}

fn why_skipped(coming: ComingVote) -> Text? {
  match coming.verdict {
    :opened => none
    :already_open => "Its vote is already open."
    :rejected => "The house rejected it in its last vote."
    :not_due =>
      "It isn't due yet. A vote can be called from {locale.date(due_from(coming.last_day))}."
  }
}

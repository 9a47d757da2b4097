// The form for a new rule. It can start from an idea, or from the words of an earlier proposal.
import form_state
import router
import widgets/dialog
import ../../src/rule { Topic, Wording }
import ../../src/voting
import ./labels { TopicLabel, topic_name }
import ./layout { Field, Shell }

const ideas: List<Wording> = [
  Wording {
    topic: :guests,
    title: "Give a day's notice of overnight guests",
    details: "Ask the house before anyone stays more than three nights in a row.",
  },
  Wording {
    topic: :noise,
    title: "Quiet from 10 pm to 7 am on weeknights",
    details: "Use headphones, and don't start the washing machine after 9.",
  },
  Wording {
    topic: :chores,
    title: "No dishes left in the sink overnight",
    details: "A pan may soak until breakfast.",
  },
]

view ProposeScreen(like: Text? = none) at "/propose" in Shell {
  live first_words = await Server.voting.first_words(like)
  var idea: Wording? = none
  var ideas_taken = 0  // The form starts over for each, even if it's the same idea again.
  live wording = if @idea is none { @first_words } else { @idea }

  fn start_from(offered: Wording) {
    if form_state.is_dirty("proposal") {
      agrees = await dialog.confirm(
        "Replace what you've written?",
        accept: "Replace it",
        decline: "Keep mine",
        is_destructive: true,
      )
      if not agrees { return }
    }

    @idea = offered
    @ideas_taken += 1
  }

  <title>"Propose a rule"</title>
  <main class="flow">
    <header>
      <hgroup>
        <h1>"Propose a rule"</h1>
        <p>
          "If it passes, the house tries it for a month. Each renewal then doubles its term, up to a year."
        </p>
      </hgroup>
    </header>
    <div class="with-aside">
      <ProposalForm key={(like else "", @ideas_taken)} start={@wording}/>
      <aside class="stack">
        <h2>"Or start from an idea"</h2>
        for offered in ideas key offered.title {
          <button
            class="plain idea"
            aria-label={offered.title}
            on.click={await start_from(offered)}
          >
            <TopicLabel topic={offered.topic}/>
            <span class="rule-title">{offered.title}</span>
          </button>
        }
      </aside>
    </div>
  </main>
}

view ProposalForm(start: Wording?) {
  <form
    id="proposal"
    class="card"
    on.submit={
      // allow(unchecked-edit): This adds a new rule, and leaves the one that it copies alone.
      id = await Server.voting.propose(form)
      router.push("/rules/{id}")
    }
  >
    <WordingFields start={start}/>
    <ProposalFooter on.cancel={router.push("/")}/>
  </form>
}

pub view WordingFields(start: Wording?) {
  <label>
    "Topic"
    <select name="topic" value={(start?.topic else Topic.guests).name}>
      for topic in Topic.all { <option value={topic.name}>{topic_name(topic)}</option> }
    </select>
  </label>
  <Field
    label="The rule, in one line"
    name="title"
    value={start?.title else ""}
    required
    autocomplete="off"
  />
  <div>
    <label>
      "Details or exceptions"
      <textarea name="details" rows="4" value={start?.details else ""}></textarea>
    </label>
  </div>
}

pub view ProposalFooter(on.cancel) {
  <small class="muted">
    "The words can't be changed afterward, so that everyone votes on the same thing. You can withdraw it until the vote is closed."
  </small>
  <footer>
    <button type="button" class="ghost" on.click={on.cancel()}>"Cancel"</button>
    <button class="primary">"Put it to a vote"</button>
  </footer>
}

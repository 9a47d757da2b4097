// A table of every closed vote, to search and sort, and below it the list of moves.
import locale
import extra/data_table { DataTable, FilterOption, column }
import ../../src/minutes { Minute }
import ../../src/moves
import ../../src/rule { Topic }
import ../../src/vote { Outcome }
import ./labels { OutcomeBadge, TopicLabel, length_name, outcome_name, topic_name }
import ./layout { Shell }
import ./move_list { MoveList }

view MinutesScreen() at "/minutes" in Shell {
  live closed = await Server.minutes.list()
  live moved = await Server.moves.list()
  live topics = Topic.all.map(it => FilterOption { value: it.name, label: topic_name(it) })
  live outcomes = Outcome.all.map(it => FilterOption { value: it.name, label: outcome_name(it) })
  live columns = [
    column("title", "Rule", cell_class: "wrap", also_shows: ["proposed_title"]),
    column("topic", "Topic", options: @topics),
    column("closed_on", "Closed"),
    column("outcome", "Result", options: @outcomes, also_shows: ["subject"]),
    column("yes", "For"),
    column("no", "Against"),
    column("months", "Term"),
  ]
  live table =
    data_table.table(@closed, it => "{it.rule_id}/{it.subject.name}/{it.number}", @columns)

  <title>"Minutes"</title>
  <main class="flow">
    <header>
      <hgroup>
        <h1>"Minutes"</h1>
        <p>"Every vote that the house has closed, and " <a href="#moves">"who has moved"</a> "."</p>
      </hgroup>
    </header>
    <section id="closed" class="stack">
      <h2>"Closed votes"</h2>
      <DataTable table={@table} label="Closed votes" empty="No vote has been closed yet.">
        view cell(minute, field) {
          match field {
            "title" => <Titles minute={minute}/>
            "topic" => <TopicLabel topic={minute.topic}/>
            "closed_on" => "{locale.date(minute.closed_on)}"
            "outcome" => <Result minute={minute}/>
            "months" if minute.is_confirmation => "Term unchanged"
            "months"
              if minute.subject is :amendment
                and minute.months is some(months) => "New rule: {length_name(months)}"
            "months" => "{minute.months.map(length_name) else "None"}"
            else => "{@table.cell_text(minute, field)}"
          }
        }
      </DataTable>
    </section>
    <section id="moves" class="stack">
      <hgroup>
        <h2>"Moves"</h2><p>"Every change to who lives here, with the latest first."</p>
      </hgroup>
      <MoveList moves={@moved}/>
    </section>
  </main>
}

view Titles(minute: Minute) {
  <div>
    <a class="row-link" href="/rules/{minute.rule_id}">{minute.title}</a>
    if minute.proposed_title is some(title) {
      <div><small>"Proposed title: “{title}”"</small></div>
    }
  </div>
}

view Result(minute: Minute) {
  <div>
    <OutcomeBadge outcome={minute.outcome} subject={minute.subject}/>
    if minute.uncounted > 0 {
      <div>
        <small class="uncounted">
          "{minute.uncounted.with_noun("ballot", "ballots")} not counted"
        </small>
      </div>
    }
  </div>
}

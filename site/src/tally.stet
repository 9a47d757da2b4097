// A vote's count, drawn as one block for each resident, with their names below.
import ../../src/motion { Subject }
import ../../src/voters { Voters }
import ./labels { side_name }

pub view TallyChart(voters: Voters, subject: Subject) {
  <div class="tally">
    <div class="seats" aria-hidden="true">
      <Seats kind="yes" count={voters.yes.size}/>
      <Seats kind="no" count={voters.no.size}/>
      <Seats kind="abstained" count={voters.abstained.size}/>
      <Seats kind="silent" count={voters.silent.size}/>
    </div>
    <Names kind="yes" label={side_name(:yes, subject)} names={voters.yes}/>
    <Names kind="no" label={side_name(:no, subject)} names={voters.no}/>
    <Names kind="abstained" label={side_name(:abstain, subject)} names={voters.abstained}/>
    <Names kind="silent" label="not voted" names={voters.silent}/>
  </div>
}

view Seats(kind: Literal, count: Int) {
  for _ in 0..count { <span class={kind}></span> }
}

view Names(kind: Literal, label: Str, names: [Text]) {
  if names.is_empty() { return }
  <p class={kind}><strong>"{names.size} {label}: "</strong>{names.join(", ")}</p>
}

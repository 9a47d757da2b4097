// A vote's count, drawn as one block for each resident, with their names below.
import ../../src/voters { Voters }

pub view TallyChart(voters: Voters, is_repeal: Bool = false) {
  <div class="tally">
    <div class="seats" aria-hidden="true">
      <Seats kind="yes" count={voters.yes.size}/>
      <Seats kind="no" count={voters.no.size}/>
      <Seats kind="abstained" count={voters.abstained.size}/>
      <Seats kind="silent" count={voters.silent.size}/>
    </div>
    <Names kind="yes" label={if is_repeal { "to repeal" } else { "for" }} names={voters.yes}/>
    <Names kind="no" label={if is_repeal { "to keep" } else { "against" }} names={voters.no}/>
    <Names kind="abstained" label="abstained" names={voters.abstained}/>
    <Names kind="silent" label="not voted" names={voters.silent}/>
  </div>
}

view Seats(kind: Literal, count: Int) {
  for _ in 0..count { <span class={kind}></span> }
}

view Names(kind: Literal, label: Str, names: [Text]) {
  if names.is_empty() { return }
  <p class={kind}><strong>"{names.size} {label}: "</strong>{names.join(", ")}</p>
}

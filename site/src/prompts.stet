// What someone should do next, at the top of the rule book.
import icons { Icon }
import ../../src/account { Me }
import ../../src/book { Book }
import ../../src/open_votes { VoteView }

pub view Prompts(me: Me, rules: Book, votes: [VoteView]) {
  live to_cast = ballots_to_cast(votes)
  live to_close = votes.count(open => open.may_close and open.voters.silent.is_empty())
  live stopped = rules.lost_support.size
  live is_new_house = votes.is_empty()
    and rules.in_force.size + rules.lapsed.size + rules.retired.size + @stopped == 0

  <div class="prompts screen-only">
    if @to_cast > 0 {
      <Prompt href="/votes">
        "{@to_cast.with_noun("vote is", "votes are")} waiting for your ballot"
      </Prompt>
    }
    if @to_close > 0 {
      <Prompt href="/votes">"{@to_close.with_noun("vote is", "votes are")} ready to close"</Prompt>
    }
    if @stopped > 0 {
      <Prompt href="#lost-support">
        "{@stopped.with_noun("rule needs", "rules need")} a fresh vote"
      </Prompt>
    }
    if @is_new_house and me.is_steward {
      <Prompt href="/settings">"Name the house and set its time zone"</Prompt>
      <Prompt href="/housemates">"Move in everyone who lives here"</Prompt>
    }
    if @is_new_house and me.is_resident {
      <Prompt href="/propose">"Propose the first rule"</Prompt>
    }
  </div>
}

pub fn ballots_to_cast(votes: [VoteView]) -> Int {
  votes.count(open => open.may_vote and open.my_choice is none)
}

view Prompt(children: view(), ...a) {<a ...>children()<Icon name={icons.arrow_right}/></a>}

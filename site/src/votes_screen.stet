// Every vote that's open.
import ../../src/account
import ../../src/open_votes
import ./layout { Shell }
import ./navigation { ProposeLink }
import ./vote_card { VoteCard }
import ./vote_key { vote_key }

view VotesScreen() at "/votes" in Shell {
  live me = await Server.account.me()
  live votes = await Server.open_votes.list()

  <title>"Votes"</title>
  <main class="flow">
    <header>
      <hgroup>
        <h1>"Open votes"</h1>
        <p>
          "A vote passes if at least half of the house takes part, and more are for it than against."
        </p>
      </hgroup>
      if @me.is_resident { <ProposeLink/> }
    </header>
    if @votes.is_empty() {
      <p class="empty">"There's nothing to vote on right now."</p>
    } else if not @me.is_resident {
      <p class="alert">
        "You aren't on the list of residents, so you can close votes but can't vote."
      </p>
    }
    <div class="cards large">
      for open in @votes key vote_key(open.count) { <VoteCard open={open}/> }
    </div>
  </main>
}

// The links in the top bar, which move to the bottom on a phone.
import icons { Icon }
import router
import ../../src/open_votes
import ./prompts { ballots_to_cast }

pub view Navigation(is_steward: Bool) {
  live votes = Server.open_votes.list()
  live to_cast = ballots_to_cast(@votes else [])

  <nav aria-label="Main">
    <a href="/" aria-current={current_if("")}><Icon name={icons.book_open}/>"Rules"</a>
    <a href="/votes" aria-current={current_if("votes")}>
      <Icon name={icons.vote}/>"Votes"
      if @to_cast > 0 {
        <span class="badge primary" title="Waiting for your ballot">"{@to_cast}"</span>
      }
    </a>
    <a href="/minutes" aria-current={current_if("minutes")}>
      <Icon name={icons.scroll_text}/>"Minutes"
    </a>
    <a href="/housemates" aria-current={current_if("housemates")}>
      <Icon name={icons.users}/>"Housemates"
    </a>
    if is_steward {
      <a href="/settings" aria-current={current_if("settings")}>
        <Icon name={icons.settings}/>"Settings"
      </a>
    }
  </nav>
}

fn current_if(section: Str) -> Literal? {
  if (router.segments().first() else "") == section { "page" } else { none }
}

pub view ProposeLink() {
  <a class="button primary" href="/propose"><Icon name={icons.plus}/>"Propose a rule"</a>
}

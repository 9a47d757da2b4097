// A resident's three buttons, and getting their last press to the server on a bad connection.
import calls { CallError }
import icons { Icon }
import ../../src/motions
import ../../src/open_votes { Count, VoteView }
import ../../src/vote { Choice }
import ../../src/voting
import ./labels { choice_name, subject_of }
import ./motion_text { vote_title }
import ./vote_key { VoteKey, vote_key }

pub view Ballot(open: VoteView) {
  live subject = subject_of(open.count.motion)
  live unsaved = unsaved_choice(open.count)

  <div class="ballot" role="group" aria-label="Your ballot">
    for choice in Choice.all {
      label = choice_name(choice, @subject)
      <button
        aria-label="{label}: {vote_title(open)}"
        aria-pressed={(@unsaved else open.my_choice) == some(choice)}
        class.unsaved={@unsaved == some(choice)}
        on.click={cast(vote_key(open.count), open.count, vote_title(open), choice)}
      >
        match choice {
          // A thumb could be read either way.
          :yes | :no if @subject is :repeal => {}
          :yes => <Icon name={icons.thumbs_up}/>
          :no => <Icon name={icons.thumbs_down}/>
          :abstain => <Icon name={icons.minus}/>
        }
        {label}
      </button>
    }
  </div>
}

// If a button's own handler waited for the save, it would drop its next press. This way every press
// is sent, in order, and the resident hears only how the last one went.
action cast(target: VoteKey, count: Count, about: Text, choice: Choice) {
  restart if running for target

  match count.motion {
    none => await Server.voting.cast(count.rule_id, count.number, choice)
    some(_) => await Server.motions.cast(count.rule_id, count.number, choice)
  } catch error {
    fail CallError { ..error, message: failure_message(error, about) }
  }
}

// The page gives up after half a minute, when its usual words wouldn't say which vote they mean.
fn failure_message(error: CallError, about: Str) -> Text {
  match error.kind {
    :unreachable => "Your ballot on {about} wasn't saved. {error.message}"
    :uncertain => "Your ballot on {about} may not have been saved. Please check it."
    else => error.message
  }
}

// The last press on this vote, while it's on its way.
fn unsaved_choice(count: Count) -> Choice? {
  match count.motion {
    none => Server.voting.cast.pending_for(count.rule_id)?.choice
    some(_) => Server.motions.cast.pending_for(count.rule_id)?.choice
  }
}

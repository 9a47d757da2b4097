// What a motion asks for.
import locale
import extra/diff_view
import extra/prose_diff { Paragraph }
import ../../src/motion { Motion }
import ../../src/open_votes { VoteView }
import ../../src/rule { Wording }
import ./labels { TopicLabel, length_name, motion_name, subject_of, topic_name }

pub view MotionText(motion: Motion, original: Wording) {
  match motion {
    :amendment(wording) => {
      <div class="versions">
        <Version label="Old words" wording={original}/>
        <Version label="New words" wording={wording}/>
      </div>
      <details>
        <summary>"Mark the changes"</summary>
        <diff_view.Prose before={paragraphs(original)} after={paragraphs(wording)}/>
      </details>
    }
    :repeal(reason) => if not reason.is_blank() {
      <p class="typed reason"><strong>"Reason: "</strong>{reason}</p>
    }
  }
}

view Version(label: Str, wording: Wording) {
  <div class="stack version">
    <small class="muted">{label}</small>
    <TopicLabel topic={wording.topic}/>
    <p class="rule-title">{wording.title}</p>
    if not wording.details.is_blank() { <p class="typed">{wording.details}</p> }
  </div>
}

fn paragraphs(wording: Wording) -> List<Paragraph> {
  prose_diff.from_text("{topic_name(wording.topic)}\n{wording.title}\n{wording.details}")
}

// A rule can have two votes open, so its title alone doesn't say what's being decided.
pub fn vote_title(open: VoteView) -> Text {
  name = motion_name(subject_of(open.count.motion)) else return open.wording.title
  "{name} of “{open.wording.title}”"
}

// Finishes a sentence such as "Passing today would …".
pub fn consequence(open: VoteView, motion: Motion) -> Text {
  ending: Text = "end “{open.wording.title}” for good"
  :amendment(wording) = motion else return "{ending}, with nothing in its place"
  days: Text =
    "from {locale.date(open.starts_if_passed)} through {locale.date(open.last_day_if_passed)}"
  "{ending}, and start “{wording.title}” as a new rule with {length_name(open.months_if_passed)}, {days}"
}

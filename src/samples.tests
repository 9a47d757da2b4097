// Plain values that several files' tests start from.
import time { Date }
import ./motion { Motion }
import ./rule { Rule, Title, Topic, Wording }
import ./vote { Choice }

const house: List<Text> = ["ann", "bo", "cy"]

pub fn date(text: Str) -> Date { Date.parse(text) else panic("that isn't a date") }

pub fn wording(title: Title, topic: Topic = :noise) -> Wording {
  Wording { topic, title, details: "" }
}

pub fn amendment(title: Title) -> Motion { :amendment(wording(title)) }

// Ann and Bo passed it on March 1.
pub fn adopted() -> Rule {
  var rule = Rule(wording("Quiet after ten"), "ann", date("2027-03-01"))
  for id in ["ann", "bo"] { rule.cast(1, id, :yes) }
  _ = rule.close(1, "sam", house, date("2027-03-01"))
  rule
}

// On March 20, Bo and Cy have voted on its renewal.
pub fn up_for_renewal(choice: Choice) -> Rule {
  var rule = adopted()
  rule.call_vote("cy", house, date("2027-03-20"))
  for id in ["bo", "cy"] { rule.cast(2, id, choice) }
  rule
}

// That renewal is passing. Bo has also proposed this motion, and Ann and Cy have voted on it.
pub fn with_motion(motion: Motion, choice: Choice) -> Rule {
  var rule = up_for_renewal(:yes)
  rule.propose_motion(motion, "bo", date("2027-03-20"))
  for id in ["ann", "cy"] { rule.cast_on_motion(1, id, choice) }
  rule
}

// Counting a vote.

pub type Choice = yes | no | abstain

// Each resident's id, under the way that they voted.
pub data Tally { yes: List<Text>, no: List<Text>, abstained: List<Text>, silent: List<Text> }

// A rule's own vote is `overtaken` if a motion on the rule passes while it's open.
pub type Outcome = passed | rejected | too_few_voted | withdrawn | overtaken

// `ballots` is by voter, and may include people who have moved out since they voted.
pub fn count(ballots: Map<Text, Choice>, residents: [Text]) -> Tally {
  // A ballot counts just if its voter still lives here, and it counts as they cast it.
  claim every id: Text {
    result.yes.has(id) == (residents.has(id) and ballots.get(id) == some(:yes))
      and result.no.has(id) == (residents.has(id) and ballots.get(id) == some(:no))
      and result.abstained.has(id) == (residents.has(id) and ballots.get(id) == some(:abstain))
      and result.silent.has(id) == (residents.has(id) and not ballots.has(id))
  }

  // Nobody is counted twice.
  claim result.yes.size + result.no.size + result.abstained.size + result.silent.size
    == residents.size

  Tally {
    yes: residents.filter(id => ballots.get(id) is some(:yes)),
    no: residents.filter(id => ballots.get(id) is some(:no)),
    abstained: residents.filter(id => ballots.get(id) is some(:abstain)),
    silent: residents.filter(id => not ballots.has(id)),
  }
}

// The ids of those whose ballots `count` leaves out.
pub fn uncounted(ballots: Map<Text, Choice>, residents: [Text]) -> List<Text> {
  // Each voter who has moved out is named once, and nobody else is.
  claim every id: Text {
    result.count(it => it == id) == Int(ballots.has(id) and not residents.has(id))
  }

  ballots.keys().filter(id => not residents.has(id))
}

pub fn Tally.outcome(self) -> Outcome {
  spec house_size = @yes.size + @no.size + @abstained.size + @silent.size

  // A vote passes just if at least half of the house voted, and more were for it than against.
  claim (result is :passed)
    == (2 * (house_size - @silent.size) >= house_size and @yes.size > @no.size)

  // Otherwise it's rejected, unless nobody voted or less than half of the house did.
  claim (result is :too_few_voted) == (@silent.size == house_size or 2 * @silent.size > house_size)
  claim result is not :withdrawn | :overtaken

  // No rule is passed that nobody asked for.
  claim if @yes.is_empty() { result is not :passed }

  voters = @yes.size + @no.size + @abstained.size
  if voters == 0 or voters < @silent.size { return :too_few_voted }
  if @yes.size > @no.size { :passed } else { :rejected }
}

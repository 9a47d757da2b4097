// Each letter is one resident, who votes yes or no, abstains, or for a dash doesn't vote.
fn outcome_of(letters: Str) -> Outcome {
  var ballots = Map<Text, Choice>(), residents = List<Text>()
  for i, letter in letters.bytes {
    residents.push("{i}")
    if Choice.all.first_where(it => it.name[0] == letter) is some(choice) {
      ballots["{i}"] = choice
    }
  }

  count(ballots, residents).outcome()
}

test "a vote passes with more for it than against, and a tie fails" {
  expect outcome_of(each("y", "yyn", "yaa")) is :passed
  expect outcome_of(each("n", "yn", "ynn", "aa")) is :rejected
}

test "half of the house has to vote, and abstaining counts towards that" {
  expect outcome_of(each("y-", "ya--", "yyn--")) is :passed
  expect outcome_of(each("", "-", "y--", "yy---", "n--")) is :too_few_voted
}

test "the ballot of someone who has moved out isn't counted" {
  var ballots = Map<Text, Choice>()
  ballots["ann"] = :yes
  ballots["bo"] = :no
  expect count(ballots, ["bo", "cy"])
    == Tally { yes: [], no: ["bo"], abstained: [], silent: ["cy"] }
  expect uncounted(ballots, ["bo", "cy"]) == ["ann"]
}

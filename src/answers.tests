import tasks
import ./pair { pair_of }

// A record's id is one letter, so "ab" is a pair, and also the id of its answer.
fn Answers.say(
  edit self,
  letters: Str,
  verdict: Verdict,
  inventory: Inventory = Inventory(),
) -> Status {
  @add(inventory, letters, "ann", pair_of(letters), verdict, Moment.epoch()).status
}

fn accepted(same: [Str], different: [Str] = []) -> Answers {
  var answers = Answers()
  for letters in same { expect answers.say(letters, :same) == :accepted }
  for letters in different { expect answers.say(letters, :different) == :accepted }
  answers
}

test "two records that match a third match each other" {
  expect accepted(["ac", "bc"]).verdict_on(Inventory(), pair_of("ab")) == :same
}

test "one different answer separates two whole groups" {
  expect accepted(["ab", "cd"], ["bc"]).verdict_on(Inventory(), pair_of("ad")) == :different
}

test "nothing follows from two different answers" {
  expect accepted([], ["ab", "bc"]).verdict_on(Inventory(), pair_of("ac")) is none
}

test "unsure settles nothing, and contradicts nothing" {
  var answers = accepted(["ab", "bc"])
  expect answers.say("ac", :unsure) == :accepted and answers.say("ad", :unsure) == :accepted
  expect answers.verdict_on(Inventory(), pair_of("ac")) == :same
    and answers.verdict_on(Inventory(), pair_of("ad")) is none
}

test "a contradiction is disputed, and counts for nothing" {
  var answers = accepted(["ab", "bc"], ["cd"])
  expect answers.say("ac", :different) == :disputed and answers.say("ad", :same) == :disputed
  group = Group.of(answers, Inventory(), "a", is_complete: true)
  expect group.members == Set.of(["a", "b", "c"]) and group.different == Set.of(["d"])
}

test "a withdrawal splits a group, and ends what followed from the answer" {
  var answers = accepted(["ab", "bc"], ["cd"])
  expect answers.withdraw("bc", "ann")
  expect Group.of(answers, Inventory(), "a", is_complete: true)
    == Group { members: Set.of(["a", "b"]), different: Set(), is_complete: true, clean: Set() }
  expect answers.verdict_on(Inventory(), pair_of("cd")) == :different
  expect not answers.withdraw("bc", "ann")
}

test "a withdrawal or a ruling changes only the status, and says who changed it" {
  var answers = accepted(["ab", "bc"])
  expect answers.say("ac", :different) == :disputed
  (link, disputed) = (answers.answer("bc"), answers.answer("ac"))
  expect answers.withdraw("bc", "sue") and not answers.withdraw("nothing", "sue")
  expect answers.answer("bc") == Answer { ..link, status: :withdrawn, decided_by: "sue" }

  (ruling, status) = each((Ruling.accept, Status.accepted), (Ruling.reject, Status.rejected))
  expect answers.decide(Inventory(), "ac", ruling, "sam") == :done
  expect answers.answer("ac") == Answer { ..disputed, status, decided_by: "sam" }
}

test "a group stays whole while other answers support it" {
  var answers = accepted(["ab", "bc", "ac"])
  expect answers.withdraw("ab", "ann")
  expect answers.verdict_on(Inventory(), pair_of("ab")) == :same
}

test "a focus changes no verdict, and spares working out the groups at its pairs' other ends" {
  answers = accepted(["ab", "cd", "ef"], ["bc"])
  var inference = Inference()
  focus = each("", "a", "d", "e")
  if focus != "" { _ = inference.focus_on(answers, Inventory(), focus) }
  pairs = ["ab", "ad", "ae", "de", "ef"].filter(letters => letters.contains(focus))
  expect pairs.filter(letters => inference.settles(answers, Inventory(), pair_of(letters)))
    == pairs.filter(letters => letters is "ab" | "ad" | "ef")
  expect inference.known.groups.is_empty() == (focus != "")
}

expect accepted(["yz", "cd", "ad"], ["az", "ef"]).groups() == [["a", "c", "d"], ["y", "z"]]
expect accepted([]).groups().is_empty()

// A request's memory is limited too, and a large review is mostly answers of different.
test "the export fits in a little memory, however many pairs were answered as different" {
  var answers = accepted(["ab"])
  for n in 0..10_000 {
    _ = answers.add(
      Inventory(),
      "{n}",
      "ann",
      Pair { a: "x{n}", b: "y{n}" },
      :different,
      Moment.epoch(),
    )
  }

  groups = tasks.isolated(limits: tasks.Limits { memory: 200_000 }, () => answers.groups())
  expect groups == [["a", "b"]]
}

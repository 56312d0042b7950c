// The lemmas behind the claims in answers.stet.
part of answers

spec fn has_neighbors(answers: Answers, found: Set<Text>, x: Text) -> Bool {
  every y: Text {
    if answers.says(:same, x, y) { found.has(y) }
  }
}

spec fn is_closed(answers: Answers, found: Set<Text>) -> Bool {
  every x: Text {
    if found.has(x) { has_neighbors(answers, found, x) }
  }
}

spec fn is_reached(answers: Answers, starts: [Text], y: Text) -> Bool {
  any x in starts { answers.are_same(x, y) }
}

proof fn same_as_itself(answers: Answers, x: Text) {
  claim answers.are_same(x, x)

  steps = Steps { count: 0 }
  prove answers.leads(steps.count, x, x)
}

proof fn same_by(answers: Answers, steps: Steps, x: Text, y: Text) {
  require answers.leads(steps.count, x, y)
  claim answers.are_same(x, y)
}

proof fn one_more_step(answers: Answers, x: Text, via: Text, y: Text) {
  require answers.are_same(x, via), answers.says(:same, via, y)
  claim answers.are_same(x, y)
  prove every steps: Steps {
    if answers.leads(steps.count, x, via) { answers.are_same(x, y) }
  } by {
    count = max(steps.count, 0)
    prove answers.leads(count, x, via)
    same_by(answers, Steps { count: count + 1 }, x, y)
  }
}

proof fn stays_inside(answers: Answers, found: Set<Text>, steps: Int, x: Text, y: Text) {
  require is_closed(answers, found), found.has(x), answers.leads(steps, x, y)
  claim found.has(y)
  decreases steps

  if steps > 0 {
    prove every via: Text {
      if answers.leads(steps - 1, x, via) { found.has(via) }
    } by {
      stays_inside(answers, found, steps - 1, x, via)
    }
  }
}

proof fn reach_further(answers: Answers, starts: [Text], via: Text, y: Text) {
  require is_reached(answers, starts, via), answers.says(:same, via, y)
  claim is_reached(answers, starts, y)
  prove every x in starts {
    if answers.are_same(x, via) { answers.are_same(x, y) }
  } by {
    one_more_step(answers, x, via, y)
  }
}

proof fn search_is_complete(answers: Answers, starts: [Text], found: Set<Text>) {
  require is_closed(answers, found), every x in starts { found.has(x) }
  claim every y: Text {
    if is_reached(answers, starts, y) { found.has(y) }
  }

  prove every x in starts {
    every y: Text {
      every steps: Steps {
        if answers.leads(steps.count, x, y) { found.has(y) }
      }
    }
  } by {
    stays_inside(answers, found, steps.count, x, y)
  }
}

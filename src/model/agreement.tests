// The State agrees with the plain model, on drawn steps and on those that are seldom drawn.
import ../answers { Verdict }
import ./both { Both, Item, Person, Step }

test "the State agrees with the model after every step" (steps: [Step; 30]) {
  set_time_limit(120s)
  var both = Both {}
  for item in [4, 0, 2, 3] { both.find_pairs(item) }
  for step in steps {
    both.take_step(step)
    both.check()
  }
}

type Source = Int where 0 <= it < 4

// Each item comes from the clean catalog north or south, from west, or from none.
fn with_catalogs(sources: [Source]) -> Both {
  names: List<Text?> = ["north", "south", "west", none]
  var both = Both {}
  both.model.catalogs = sources.map(source => names[source])
  both.model.clean = Set.of(["north", "south"])
  for name in ["north", "south", "west"] {
    expect both.state.add_catalog(name, both.model.clean.has(name))
  }

  both
}

test "the State agrees with the model after every step, with catalogs" (
  sources: [Source; 6],
  steps: [Step; 30],
) {
  set_time_limit(120s)
  var both = with_catalogs(sources)
  for item in [4, 0, 2, 3] { both.find_pairs(item) }
  for step in steps {
    both.take_step(step)
    both.check()
  }
}

// Drawn steps seldom make two groups of several records.
test "the State agrees with the model when most answers are same" (
  sources: [Source; 6],
  said: [(Item, Item); 8],
  withdrawn: u8,
) {
  set_time_limit(120s)
  var both = with_catalogs(sources)
  for item in 0..6 { both.find_pairs(item) }
  both.say(0, 0, 5, :unsure)
  for n, (x, y) in said {
    both.take_step(:say(1, x, y, if n == 2 { :different } else { :same }))
    both.check()
  }

  both.take_step(:overrule(0, [withdrawn, withdrawn]))
  both.check()
}

test "the State agrees with the model when every pair has an unsure answer" (
  said: [(Item, Item, Verdict); 6],
  paired: List<Item>,
) {
  var both = Both {}
  for item in paired.first_items(3) { both.find_pairs(item) }
  for x in 0..6 {
    for y in x + 1..6 { both.say(0, x, y, :unsure) }
  }

  for (x, y, verdict) in said {
    both.take_step(:say(1, x, y, verdict))
    both.check()
  }
}

// Drawn steps seldom reach an overruling that goes through, so this tries every list.
test "the State agrees with the model after any overruling" {
  set_time_limit(120s)
  var both = Both {}
  for item in 0..6 { both.find_pairs(item) }
  for (x, y) in [(0, 1), (1, 2), (0, 2), (4, 5)] { both.say(0, x, y, :same) }
  both.say(0, 2, 3, :different)
  both.say(1, 0, 1, :different)
  both.say(1, 0, 3, :same)
  both.overrule(each(5, 6), [0, 1, 2, 3, 4, 5, 7].filter(_ => each(false, true)))
  both.check()
}

type Turn = step(Step) | same(Item, Item) | set_clean(Source, Bool) | recheck(Person)

fn Both.take_turn(edit self, turn: Turn) {
  match turn {
    :step(step) => @take_step(step)
    :same(x, y) => @take_step(:say(0, x, y, :same))
    :set_clean(source, is_clean) => @set_clean(["north", "south", "west"][source % 3], is_clean)
    :recheck(n) => @state.questions.recheck_next(@state.answers, @state.inventory, n + 1)
  }

  @check()
  @ask_meanwhile(1)
}

test "the State agrees with the model while catalogs change, and the queue catches up" (
  sources: [Source; 6],
  turns: [Turn; 30],
) {
  set_time_limit(120s)
  var both = with_catalogs(sources)
  for item in [4, 0, 2, 3] { both.find_pairs(item) }
  for turn in turns { both.take_turn(turn) }
  both.catch_up()
  both.check()
}

test "a withdrawal reopens a pair at once, even one that a recheck hasn't reached" {
  var both = with_catalogs([3, 3, 3, 3, 3, 3])
  for item in [0, 1] { both.find_pairs(item) }
  both.say(0, 0, 1, :same)
  both.set_clean("west", true)
  both.withdraw(0)
  expect both.is_catching_up() and both.state.questions.pairs.all_by(it => it.open).count() == 1
}

test "the State agrees with the model while records move" (
  sources: [Source; 6],
  rounds: [(List<Item>, Source, [Turn; 2]); 10],
) {
  set_time_limit(120s)
  var both = with_catalogs(sources)
  for item in [4, 0, 2, 3] { both.find_pairs(item) }
  both.upload(1)
  for (items, source, turns) in rounds {
    both.move(items.first_items(3), ["north", "south", "west"][source % 3])
    both.check()
    both.ask_meanwhile(1)
    for turn in turns { both.take_turn(turn) }
  }

  both.catch_up()
  both.check()
}

// The groups are 0, 1 and 2, of which only 0 is in north, and 3 and 4, which are in no catalog.
test "the State agrees with the model after any move of records that are in groups" {
  set_time_limit(120s)
  var both = with_catalogs([0, 3, 1, 3, 3, 0])
  for item in 0..6 { both.find_pairs(item) }
  for (x, y) in [(0, 1), (1, 2), (3, 4)] { both.say(0, x, y, :same) }
  both.move([0, 1, 2, 3, 4, 5].filter(_ => each(false, true)), each("north", "south", "west"))
  both.catch_up()
  both.check()
}

test "answers about waiting records settle the pairs that are found later, until they're withdrawn" {
  var both = Both {}
  for x in 0..3 { both.say(0, x, x + 1, each(Verdict.same, Verdict.different)) }
  for item in each([0, 1, 2, 3], [3, 2, 1, 0], [1, 3, 0, 2]) {
    both.find_pairs(item)
    both.check()
    _ = both.ask(1)
  }

  both.withdraw(each(0..3))
  both.check()
  expect both.ask(1) is not none
}

test "answers that lead through a waiting record settle a pair that's already in the queue" {
  var both = Both {}
  for item in [0, 1] { both.find_pairs(item) }
  both.say(0, 0, 2, :same)
  both.say(0, 1, 2, each(Verdict.same, Verdict.different))
  both.check()
  expect both.ask(1) is none

  both.withdraw(each(0, 1))
  both.check()
  expect both.ask(1) == (0, 1)
}

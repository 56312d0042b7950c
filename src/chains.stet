// The chains of accepted answers that lead from one record to another.
import ./answers { Answers, never_both, one_more_step, Steps }
import ./pair { Pair }

part lemmas/chains

// A chain may have one answer of different, since nothing follows from two.
pub data Place { record: Text, is_past_different: Bool }

// The claims' terms. They read only the stored rows, and use none of the code's indexes or helpers.

// Where this answer leads from `place`, or none if a chain that has come there can't go on by it.
spec fn follow(answers: Answers, place: Place, id: Text) -> Place? {
  answer = try answers.rows.row(id)
  if answer.status is not :accepted or not answer.pair.has(place.record) { return none }
  record = if answer.pair.a == place.record { answer.pair.b } else { answer.pair.a }
  match answer.verdict {
    :same => Place { ..place, record }
    :different if not place.is_past_different => Place { record, is_past_different: true }
    else => none
  }
}

// Where these answers lead from `record`, one after another, or none if they aren't a chain.
pub spec fn end_of(answers: Answers, record: Text, chain: [Text]) -> Place? {
  id = chain.last() else return Place { record, is_past_different: false }
  follow(answers, try end_of(answers, record, chain[..chain.size - 1]), id)
}

pub spec fn joins(answers: Answers, pair: Pair, chain: [Text]) -> Bool {
  end_of(answers, pair.a, chain)?.record == pair.b
}

// They're all answers of same, and lead from x to y.
pub spec fn links(answers: Answers, x: Text, y: Text, chain: [Text]) -> Bool {
  end_of(answers, x, chain) == Place { record: y, is_past_different: false }
}

data Link { answer: Text, to: Place }

// `length` counts the answers from the start, this one included.
data Step { from: Place, answer: Text, length: ProofOnly<Steps> }

// A breadth-first search. `steps` says how it first came to each place.
data Search { start: Place, steps: Map<Place, Step> = Map(), queue: Deque<Place> = Deque() }

// Returns the ids of the answers in a shortest chain from `pair.a` to `pair.b`. The list is empty
// unless the answers alone settle the pair.
pub fn settling(answers: Answers, pair: Pair) -> List<Text> {
  claim result.is_empty() == not answers.settle_alone(pair.a, pair.b)
  claim result.is_empty() or joins(answers, pair, result)
  claim every other: List<Text> {
    if joins(answers, pair, other) { 0 < result.size <= other.size }
  }

  // The chain supports the pair's verdict, and not the opposite one.
  claim if answers.is_consistent() {
    end_of(answers, pair.a, result)?.is_past_different
      == answers.are_called_different(pair.a, pair.b)
  }

  var search = Search { start: Place { record: pair.a, is_past_different: false } }
  search.queue.push_back(search.start)
  while search.queue.pop_front() is some(place) {
    invariant search.start == Place { record: pair.a, is_past_different: false }
    invariant search.has_true_steps(answers)
    invariant search.has_nearest_first()
    invariant search.has_searched_all_but(answers, pair.b, search.queue.items())

    if place.record == pair.b {
      chain = search.trace_back(place)
      proof chain_is_sound(answers, pair.a, chain)
      proof never_both(answers, pair.a, pair.b)
      spec waiting = [place] + search.queue.items()
      prove every other: List<Text> {
        if joins(answers, pair, other) { chain.size <= other.size }
      } by {
        sees_shorter_chains(answers, search, pair.b, waiting, chain.size, other)
      }

      return chain
    }

    search.go_on(answers, place)
  }

  proof search_is_complete(answers, search, pair.b)
  []
}

// The shortest chains from one record to each of the others in its group.
pub type Paths { search: Search }

pub spec fn Paths.start(self) -> Text { @search.start.record }

pub spec fn Paths.is_true_to(self, answers: Answers) -> Bool {
  @search.has_true_steps(answers) and @search.is_finished(answers)
}

pub fn paths_from(answers: Answers, record: Text) -> Paths {
  claim result.start() == record and result.is_true_to(answers)

  var search = Search { start: Place { record, is_past_different: false } }
  search.queue.push_back(search.start)
  while search.queue.pop_front() is some(place) {
    // These are as in `settling`, but there's no goal to stop at.
    invariant search.start == Place { record, is_past_different: false }
    invariant search.has_true_steps(answers)
    invariant search.has_nearest_first()
    invariant search.has_searched_all_but(answers, none, search.queue.items())

    search.go_on(answers, place)
  }

  Paths { search }
}

pub fn Paths.to(self, answers: Answers, end: Text) -> List<Text> {
  proved require @is_true_to(answers), answers.are_same(@start(), end)
  claim links(answers, @start(), end, result)
  claim every other: List<Text> {
    if links(answers, @start(), end, other) { result.size <= other.size }
  }

  place = Place { record: end, is_past_different: false }
  prove every steps: Steps {
    if answers.leads(steps.count, @start(), end) { @search.has_seen(place) }
  } by {
    sees_the_group(answers, @search, @search.start, steps.count, end)
  }

  prove every other: List<Text> {
    if links(answers, @start(), end, other) { @search.distance(place) <= other.size }
  } by {
    sees_shorter_chains(answers, @search, none, [], other.size + 1, other)
  }

  @search.trace_back(place)
}

fn links_from(answers: Answers, place: Place) -> List<Link> {
  claim every link in result { follow(answers, place, link.answer) == link.to }
  claim every id: Text {
    if follow(answers, place, id) is not none {
      any link in result { link.answer == id }
    }
  }

  var rows = answers.rows.all_with_key(it => it.same, place.record).to_list()
  if not place.is_past_different {
    rows += answers.rows.all_with_key(it => it.different, place.record).to_list()
  }

  rows.map(((id, answer)) => Link {
    answer: id,
    to: Place {
      record: answer.pair.other(place.record),
      is_past_different: place.is_past_different or answer.verdict is :different,
    },
  })
}

// Queues each new place that's one answer away from this one.
fn Search.go_on(edit self, answers: Answers, place: Place) {
  proved require @has_true_steps(answers), @has_seen(place)
  proved require @has_seen_only_within(@distance(place) + 1)
  claim @has_true_steps(answers) and @has_left(answers, place)
  claim @extends(old self, @distance(place) + 1)

  ways = links_from(answers, place)
  for at, link in ways {
    invariant @has_true_steps(answers) and @extends(old self, @distance(place) + 1)
    invariant every i in 0..at { @has_seen(ways[i].to) }

    if link.to != @start and not @steps.has(link.to) {
      @steps[link.to] = Step {
        from: place,
        answer: link.answer,
        length: proof_only(Steps { count: @distance(place) + 1 }),
      }

      @queue.push_back(link.to)
    }
  }
}

fn Search.trace_back(self, end: Place) -> List<Text> {
  claim every answers: Answers {
    if @has_true_steps(answers) and @has_seen(end) {
      end_of(answers, @start.record, result) == end and result.size == @distance(end)
    }
  }

  var chain = List<Text>(), place = end
  while @steps.get(place) is some(step) {
    invariant every answers: Answers {
      if @has_true_steps(answers) and @has_seen(end) {
        @has_seen(place)
          and follow_backward(answers, place, chain) == end
          and @distance(place) + chain.size == @distance(end)
      }
    }

    chain.push(step.answer)
    place = step.from
  }

  prove every answers: Answers {
    if not place.is_past_different and follow_backward(answers, place, chain) == end {
      end_of(answers, place.record, chain.reversed()) == end
    }
  } by {
    reversal_ends_alike(answers, place.record, [], place, chain)
  }

  chain.reversed()
}

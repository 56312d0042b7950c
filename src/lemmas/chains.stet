// The lemmas behind the claims in chains.stet.
part of chains

spec fn Search.has_seen(self, place: Place) -> Bool { place == @start or @steps.has(place) }

spec fn Search.distance(self, place: Place) -> Int {
  if @steps.get(place) is some(step) { step.length.count } else { 0 }
}

// Each step is an answer that leads to its place, from one that has been seen.
spec fn Search.has_true_steps(self, answers: Answers) -> Bool {
  not @start.is_past_different and not @steps.has(@start) and every place: Place {
    if @steps.get(place) is some(step) {
      @has_seen(step.from)
        and follow(answers, step.from, step.answer) == place
        and step.length.count == @distance(step.from) + 1
    }
  }
}

// Every way on from this place has been seen.
spec fn Search.has_left(self, answers: Answers, place: Place) -> Bool {
  every id: Text {
    if follow(answers, place, id) is some(next) {
      @has_seen(next) and @distance(next) <= @distance(place) + 1
    }
  }
}

// The places that have been seen and aren't waiting have been left, and none of them was the goal.
spec fn Search.has_searched_all_but(self, answers: Answers, goal: Text?, waiting: [Place]) -> Bool {
  every place: Place {
    if @has_seen(place) and not waiting.has(place) {
      place.record != goal and @has_left(answers, place)
    }
  }
}

spec fn Search.has_seen_only_within(self, distance: Int) -> Bool {
  every place: Place {
    if @has_seen(place) { @distance(place) <= distance }
  }
}

// The queue is in order of distance, and nothing has been seen that's two steps past its front.
spec fn Search.has_nearest_first(self) -> Bool {
  queue = @queue.items()
  (every waiting in queue { @has_seen(waiting) })
    and (every j in 0..queue.size {
      every i in 0..j { @distance(queue[i]) <= @distance(queue[j]) }
    })
    and every waiting in queue { @has_seen_only_within(@distance(waiting) + 1) }
}

// Since `before`, it has only seen new places at this distance, and put those at the queue's back.
spec fn Search.extends(self, before: Search, distance: Int) -> Bool {
  @start == before.start
    and before.queue.items().is_prefix_of(@queue.items())
    and (every place: Place {
      if before.has_seen(place) {
        identical(@steps.get(place), before.steps.get(place))
      } else if @has_seen(place) {
        @queue.items().has(place) and @distance(place) == distance
      }
    })
    and every i in before.queue.size..@queue.size {
      @has_seen(@queue.items()[i]) and not before.has_seen(@queue.items()[i])
    }
}

// Follows the answers from the last to the first.
spec fn follow_backward(answers: Answers, place: Place, chain: [Text]) -> Place? {
  id = chain.last() else return place
  follow_backward(answers, try follow(answers, place, id), chain[..chain.size - 1])
}

proof fn reversal_ends_alike(
  answers: Answers,
  record: Text,
  done: [Text],
  place: Place,
  rest: [Text],
) {
  require end_of(answers, record, done) == place
  claim end_of(answers, record, done + rest.reversed()) == follow_backward(answers, place, rest)
    or follow_backward(answers, place, rest) is none
  decreases rest.size

  if rest.last() is some(id) and follow(answers, place, id) is some(next) {
    reversal_ends_alike(answers, record, done + [id], next, rest[..rest.size - 1])
  }
}

pub proof fn chain_is_sound(answers: Answers, x: Text, chain: [Text]) {
  claim if end_of(answers, x, chain) is some(end) {
    if end.is_past_different {
      answers.are_called_different(x, end.record)
    } else {
      answers.are_same(x, end.record)
    }
  }

  decreases chain.size

  if chain.is_empty() { return }
  via = end_of(answers, x, chain[..chain.size - 1]) else return
  end = end_of(answers, x, chain) else return
  chain_is_sound(answers, x, chain[..chain.size - 1])
  if via.is_past_different == end.is_past_different {
    prove every q: Text {
      if answers.are_same(q, via.record) { answers.are_same(q, end.record) }
    } by {
      one_more_step(answers, q, via.record, end.record)
    }
  } else {
    prove answers.says(:different, via.record, end.record)
      and answers.are_same(end.record, end.record)
  }
}

spec fn Search.is_finished(self, answers: Answers) -> Bool {
  every place: Place {
    if @has_seen(place) { @has_left(answers, place) }
  }
}

proof fn sees_the_group(answers: Answers, search: Search, place: Place, steps: Int, y: Text) {
  require search.is_finished(answers), search.has_seen(place), answers.leads(steps, place.record, y)
  claim search.has_seen(Place { ..place, record: y })
  decreases steps

  if steps > 0 {
    prove every via: Text {
      if answers.leads(steps - 1, place.record, via) and answers.says(:same, via, y) {
        search.has_seen(Place { ..place, record: y })
      }
    } by {
      sees_the_group(answers, search, place, steps - 1, via)
    }
  }
}

proof fn search_is_complete(answers: Answers, search: Search, y: Text) {
  require search.is_finished(answers), not search.start.is_past_different
  claim if answers.settle_alone(search.start.record, y) {
    search.has_seen(Place { record: y, is_past_different: false })
      or search.has_seen(Place { record: y, is_past_different: true })
  }

  prove every place: Place {
    every z: Text {
      every steps: Steps {
        if search.has_seen(place) and answers.leads(steps.count, place.record, z) {
          search.has_seen(Place { ..place, record: z })
        }
      }
    }
  } by {
    sees_the_group(answers, search, place, steps.count, z)
  }

  // It also crosses each answer of different from the start's group, and so sees that group too.
  prove every p: Text {
    every q: Text {
      if answers.are_same(search.start.record, p) and answers.says(:different, p, q) {
        search.has_seen(Place { record: q, is_past_different: true })
      }
    }
  }
}

// A chain that's shorter than the way to any waiting place ends where the search has been already.
proof fn sees_shorter_chains(
  answers: Answers,
  search: Search,
  goal: Text?,
  waiting: [Place],
  nearest: Int,
  chain: [Text],
) {
  require search.has_true_steps(answers), search.has_searched_all_but(answers, goal, waiting)
  require every place in waiting { nearest <= search.distance(place) }
  claim if chain.size < nearest and end_of(answers, search.start.record, chain) is some(end) {
    search.has_seen(end) and search.distance(end) <= chain.size and end.record != goal
  }

  decreases chain.size

  if not chain.is_empty() {
    sees_shorter_chains(answers, search, goal, waiting, nearest, chain[..chain.size - 1])
  }
}

// Why a pair is settled: the chain of accepted answers that leads from one record to the other.
import ./answers { Answers }
import ./pair { Pair }

// A chain may have one answer of different, since nothing follows from two.
data Place { record: Text, is_past_different: Bool }
data Step { from: Place, answer: Text }

// Returns the ids of the answers in a shortest chain from `pair.a` to `pair.b`. The list is empty
// if the pair isn't settled.
pub fn settling(answers: Answers, pair: Pair) -> List<Text> {
  start = Place { record: pair.a, is_past_different: false }
  var steps = Map<Place, Step>(), queue = Deque<Place>()
  queue.push_back(start)
  while queue.pop_front() is some(place) {
    if place.record == pair.b { return trace_back(steps, place) }

    var links = answers.rows.all_with_key(it => it.same, place.record).to_list()
    if not place.is_past_different {
      links += answers.rows.all_with_key(it => it.different, place.record).to_list()
    }

    for (id, answer) in links {
      next = Place {
        record: answer.pair.other(place.record),
        is_past_different: place.is_past_different or answer.verdict is :different,
      }

      if next != start and not steps.has(next) {
        steps[next] = Step { from: place, answer: id }
        queue.push_back(next)
      }
    }
  }

  []
}

fn trace_back(steps: Map<Place, Step>, end: Place) -> List<Text> {
  var chain = List<Text>(), place = end
  while steps.get(place) is some(step) {
    chain.push(step.answer)
    place = step.from
  }

  chain.reversed()
}

// The pairs that reviewers were unsure of, and that nothing has settled since.
import codec
import json { Json }
import server/http { Request }
import server/verbs { Verbs }
import ./access { Senior }
import ./answers { Inference }
import ./pair { Pair }
import ./state { database, State }
import ./views { AnswerView, RecordView, WantedPage }

pub fn add_routes(edit router: http.Router<Text>) { router.read("GET /unsure", list) }

spec fn is_in_doubt(state: State, pair: Pair) -> Bool {
  state.answers.says(:unsure, pair.a, pair.b)
    and not state.answers.settles(state.inventory, pair.a, pair.b)
}

// Returns the first of those pairs that come after `last`, in order.
pub fn open_pairs(state: State, last: Pair?, most: Int) -> List<Pair> {
  claim every pair in result {
    if state.queue_is_right_where_checked() { is_in_doubt(state, pair) }
  }

  claim every pair: Pair {
    if state.queue_is_right_where_checked()
        and last is none
        and result.size < most
        and is_in_doubt(state, pair) {
      result.has(pair)
    }
  }

  var pairs = List<Pair>(), inference = Inference()
  for row in state.answers.rows.all_by(it => it.unsure).after(last) {
    invariant inference.is_true_to(state.answers, state.inventory)
    invariant every pair in pairs {
      if state.queue_is_right_where_checked() { is_in_doubt(state, pair) }
    }

    invariant every id: Text {
      if state.queue_is_right_where_checked()
          and last is none
          and state.answers.rows.row(id) is some(answer)
          and answer.status is :accepted
          and answer.verdict is :unsure
          and not state.answers.settles(state.inventory, answer.pair.a, answer.pair.b) {
        pairs.has(answer.pair) or _rest.rows_left().has(id)
      }
    }

    if pairs.size == most { break }
    pair = row.value().pair
    prove state.answers.says(:unsure, pair.a, pair.b)
    if pairs.last() == pair { continue }

    // Most of these are likely pairs, which the queue already knows about.
    is_settled = state.questions.is_settled_if_known(pair)
      else inference.settles(state.answers, state.inventory, pair)
    if not is_settled { pairs.push(pair) }
  }

  pairs
}

// The store's own cursor names an answer. With that, a pair would be on two pages if its answers
// changed between them.
fn cursor_after(pair: Pair) -> Text { "{codec.hex(pair.a)}-{codec.hex(pair.b)}" }

// Returns none for anything but a cursor, which then gets the first page, as in the other lists.
fn pair_in(cursor: Str) -> Pair? {
  (a, b) = cursor.cut('-')
  Pair.between(try id_in(a), try id_in(try b))
}

fn id_in(hex: Str) -> Text? { (try codec.from_hex(hex)).into_text() }

data Entry is Json { a: RecordView, b: RecordView, answers: List<AnswerView> }

fn entry(state: State, pair: Pair) -> Entry {
  ids = state.answers.rows.all_with_key(it => it.unsure, pair).keys()
  Entry {
    a: views.record(state.inventory, pair.a),
    b: views.record(state.inventory, pair.b),
    answers: views.answers(state.answers, ids),
  }
}

data UnsurePage is Json { pairs: List<Entry>, next: Text? }

fn list(_: Senior, request: Request, wanted: WantedPage) -> UnsurePage {
  database.read(request, state => {
    pairs = open_pairs(state, pair_in(wanted.from), wanted.limit + 1)
    UnsurePage {
      pairs: pairs.first_items(wanted.limit).map(pair => entry(state, pair)),
      next: if pairs.size > wanted.limit { cursor_after(pairs[wanted.limit - 1]) } else { none },
    }
  })
}

test "a cursor leads back to its pair" (x: Text, y: Text) {
  if Pair.between(x, y) is some(pair) { expect pair_in(cursor_after(pair)) == pair }
}

// A reviewer's work.
import error
import json { Json }
import server/http { Request, Response, SignedIn }
import server/rules
import server/verbs { Verbs }
import ./access
import ./answers { Verdict }
import ./errors { no_record }
import ./pair { Pair }
import ./reasons { CleanPair }
import ./record { RecordId }
import ./state { database, State }
import ./views { AnswerView, PageSize, RecordView }

pub fn add_routes(edit router: http.Router<Text>) {
  router.write("POST /next", next_question)
  router.write("POST /answers", give_answer)
  router.read("GET /answers", list_answers)
  router.write("DELETE /answers/:id", withdraw)
  router.read("GET /verdict", show_verdict)
}

data QuestionView is Json { a: RecordView, b: RecordView, similarity: Int, held_until: Moment }

fn next_question(caller: SignedIn<Text>, request: Request) -> Response {
  // A stored reply could hand out a pair that has been settled since. Asking twice is safe anyway.
  database.write(request, rules.caller(caller).ignore_idempotency_key(), (state, tx) => {
    hold = state.questions.hand_out(state.answers, state.inventory, tx.user_id, tx.now)
      else return http.empty(204)
    question = state.questions.pairs.get(hold.pair) else panic("a pair is never removed")
    http.json_of(200, QuestionView {
      a: views.record(state.inventory, hold.pair.a),
      b: views.record(state.inventory, hold.pair.b),
      similarity: question.similarity,
      held_until: hold.until,
    })
  })
}

fn find_pair(state: State, a: Str, b: Str) -> Pair {
  for (field, id) in [("a", a), ("b", b)] {
    if not state.inventory.records.has(id) { fail error.with_field(no_record(), field) }
  }

  Pair.between(a, b) else fail error.bad_request("a and b are one record", code: "one_record")
}

data NewAnswer is Json { a: RecordId, b: RecordId, verdict: Verdict }

// The pair needn't have been handed out, since a reviewer may spot a match or a mistake.
fn give_answer(caller: SignedIn<Text>, request: Request, new: NewAnswer) -> Response {
  database.write(request, caller, (state, tx) => {
    pair = find_pair(state, new.a, new.b)
    if state.answers.has_answered(tx.user_id, pair) {
      fail error.conflict("you have answered this pair already", code: "already_answered")
    }

    id = tx.new_id()
    answer = state.give_answer(id, tx.user_id, pair, new.verdict, tx.now)
    http.json_of(201, views.answer(id, answer))
  })
}

data WantedAnswers is http.Query { reviewer: Text?, from: Text = "", limit: PageSize = 50 }
data AnswerPage is Json { answers: List<AnswerView>, next: Text? }

// Lists one reviewer's answers, newest first. By default they're the caller's own.
fn list_answers(caller: SignedIn<Text>, request: Request, wanted: WantedAnswers) -> AnswerPage {
  reviewer = wanted.reviewer else caller.id
  database.read(request, state => {
    rows = state.answers.rows.all_with_key(it => it.reviewer, reviewer).reversed()
    page = rows.page(wanted.from, wanted.limit, (id, answer) => views.answer(id, answer))
    AnswerPage { answers: page.items, next: page.next }
  })
}

fn withdraw(caller: SignedIn<Text>, request: Request, id: Str) -> Response {
  database.write(request, caller, (state, tx) => {
    if not access.may_withdraw(tx, error.found(state.answers.rows.get(id)).reviewer) {
      fail error.forbidden("only its author or a senior reviewer can withdraw an answer")
    }

    if not state.withdraw(id, tx.user_id, tx.now) {
      fail error.conflict("this answer no longer stands", code: "not_standing")
    }

    http.json_of(200, views.answer(id, state.answers.answer(id)))
  })
}

data WantedPair is http.Query { a: RecordId, b: RecordId }

// A `verdict` of none is written as null, but a `clean_catalog` of none is left out.
data VerdictView { verdict: Verdict?, because: List<AnswerView>, clean_catalog: CleanPair?? }
VerdictView is Json { writes_null = true }

fn show_verdict(_: SignedIn<Text>, request: Request, wanted: WantedPair) -> VerdictView {
  database.read(request, state => {
    pair = find_pair(state, wanted.a, wanted.b)
    reason = reasons.shortest(state.answers, state.inventory, pair)
    VerdictView {
      verdict: state.answers.verdict_on(state.inventory, pair),
      because: views.answers(state.answers, reason.chain),
      clean_catalog: if reason.clean is none { none } else { some(reason.clean) },
    }
  })
}

// A senior reviewer's work: deciding on the answers that contradicted accepted ones.
import error
import json { Json }
import server/http { Request, Response }
import server/verbs { Verbs }
import ./access { Senior, senior_rank }
import ./answers { Answer, Answers, Ruling, Status }
import ./errors
import ./inventory { Inventory }
import ./reasons { CleanPair }
import ./state { database, State }
import ./views { AnswerView, RecordView, WantedPage }

pub fn add_routes(edit router: http.Router<Text>) {
  router.read("GET /disputes", list)
  router.write("POST /disputes/:id/accept", accept)
  router.write(
    "POST /disputes/:id/reject",
    (senior: Senior, request: Request, id: Str) => decide(senior, request, id, :reject, []),
  )
}

// `against` and `clean` are a shortest reason to refuse the answer, and are empty if there's none.
spec fn refute(
  answers: Answers,
  inventory: Inventory,
  answer: Answer,
  against: [AnswerView],
  clean: CleanPair?,
) -> Bool {
  (every link in against { link.is_true_to(answers) })
    and if answers.rules_out(inventory, answer.pair, answer.verdict) {
      reasons.explains(answers, inventory, answer.pair, against.map(link => link.id), clean)
        and reasons.is_least(answers, inventory, answer.pair, against.size)
    } else {
      against.is_empty() and clean is none
    }
}

fn reason_against(
  answers: Answers,
  inventory: Inventory,
  answer: Answer,
) -> (List<AnswerView>, CleanPair?) {
  claim refute(answers, inventory, answer, result.0, result.1)

  if not answers.contradicts(inventory, answer.pair, answer.verdict) { return ([], none) }
  reason = reasons.shortest(answers, inventory, answer.pair)
  (views.answers(answers, reason.chain), reason.clean)
}

// There's nothing against it if what it contradicted has been withdrawn since.
data Dispute is Json {
  answer: AnswerView,
  against: List<AnswerView>,
  clean_catalog: CleanPair?,
  records: List<RecordView>,
}

fn dispute(state: State, id: Str, answer: Answer) -> Dispute {
  claim refute(state.answers, state.inventory, answer, result.against, result.clean_catalog)

  (against, clean_catalog) = reason_against(state.answers, state.inventory, answer)
  var records = Set<Text>()
  if clean_catalog is some(clean) { records.extend([clean.a, clean.b]) }
  records.extend([answer.pair.a, answer.pair.b])
  for link in against { records.extend([link.a, link.b]) }

  Dispute {
    answer: views.answer(id, answer),
    against,
    clean_catalog,
    records: records.map(record => views.record(state.inventory, record)),
  }
}

data DisputePage is Json { disputes: List<Dispute>, next: Text? }

fn list(_: Senior, request: Request, wanted: WantedPage) -> DisputePage {
  database.read(request, state => {
    rows = state.answers.rows.all_with_key(it => it.status, Status.disputed.name)
    page = rows.page(wanted.from, wanted.limit, (id, answer) => dispute(state, id, answer))
    DisputePage { disputes: page.items, next: page.next }
  })
}

type Withdrawals = List<Text> where it.size <= 100, "must have at most 100 ids"
data Overruling is Json { withdraw: Withdrawals? }

// The body may be left out.
fn accept(
  senior: Senior,
  request: Request,
  id: Str,
  body: http.Body,
  sent: http.Later<Overruling>,
) -> Response {
  wrong = if body.bytes.is_empty() { none } else { sent.read().withdraw }
  decide(senior, request, id, :accept, wrong else [])
}

data Contradiction is Json { against: List<AnswerView>, clean_catalog: CleanPair? }

// `rest` is the answers that the overruling would leave.
fn contradicted(rest: Answers, inventory: Inventory, answer: Answer) -> Response {
  (against, clean_catalog) = reason_against(rest, inventory, answer)
  message = if clean_catalog is none {
    "accepted answers still contradict this one"
  } else {
    "this answer would put two records of a clean catalog in one group"
  }

  errors.conflict_with("contradicted", message, Contradiction { against, clean_catalog })
}

fn decide(senior: Senior, request: Request, id: Str, ruling: Ruling, wrong: [Text]) -> Response {
  database.write(request, senior.caller, (state, tx) => {
    // The router has checked this, but the proof of who may withdraw an answer can't see that.
    if tx.role < senior_rank { fail error.forbidden() }

    match state.decide(id, ruling, tx.user_id, tx.now, wrong) {
      :done => http.json_of(200, views.answer(id, state.answers.answer(id)))
      :missing => fail error.not_found()
      :not_disputed => fail error.conflict("this answer isn't disputed", code: "not_disputed")
      :not_accepted =>
        fail error.conflict("an answer to withdraw isn't accepted", code: "not_accepted")
      :contradicted => {
        rest = state.answers.without(wrong, tx.user_id)
        contradicted(rest, state.inventory, state.answers.answer(id))
      }
    }
  })
}

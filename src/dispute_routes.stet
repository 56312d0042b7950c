// A senior reviewer's work: deciding on the answers that contradicted accepted ones.
import error
import json { Json }
import server/http { Request, Response }
import server/verbs { Verbs }
import ./access { Senior, senior_rank }
import ./answers { Answer, Answers, Ruling, Status }
import ./chains
import ./inventory { Inventory }
import ./state { database, State }
import ./views { AnswerView, RecordView, WantedPage }

pub fn add_routes(edit router: http.Router<Text>) {
  router.read("GET /disputes", list)
  router.write("POST /disputes/:id/accept", accept)
  router.write(
    "POST /disputes/:id/reject",
    (senior: Senior, request: Request, id: Str) => decide(senior, request, id, :reject, []),
  )
}

// Returns a shortest chain of accepted answers that contradicts this one, if there's any.
fn chain_against(answers: Answers, inventory: Inventory, answer: Answer) -> List<AnswerView> {
  claim result.is_empty()
    == not (answers.rules_out(inventory, answer.pair, answer.verdict)
      and answers.settle_alone(answer.pair.a, answer.pair.b))
  claim result.is_empty() or chains.joins(answers, answer.pair, result.map(link => link.id))
  claim every other: List<Text> {
    if chains.joins(answers, answer.pair, other) { result.size <= other.size }
  }

  claim every link in result { link.is_true_to(answers) }

  if not answers.contradicts(inventory, answer.pair, answer.verdict) { return [] }
  views.answers(answers, chains.settling(answers, answer.pair))
}

// `against` is empty if the answers that it contradicted have been withdrawn since.
data Dispute is Json { answer: AnswerView, against: List<AnswerView>, records: List<RecordView> }

fn dispute(state: State, id: Str, answer: Answer) -> Dispute {
  claim result.against.is_empty()
    == not (state.answers.rules_out(state.inventory, answer.pair, answer.verdict)
      and state.answers.settle_alone(answer.pair.a, answer.pair.b))
  claim result.against.is_empty()
    or chains.joins(state.answers, answer.pair, result.against.map(link => link.id))
  claim every other: List<Text> {
    if chains.joins(state.answers, answer.pair, other) { result.against.size <= other.size }
  }

  claim every link in result.against { link.is_true_to(state.answers) }

  against = chain_against(state.answers, state.inventory, answer)
  var records = Set.of([answer.pair.a, answer.pair.b])
  for link in against { records.extend([link.a, link.b]) }

  Dispute {
    answer: views.answer(id, answer),
    against,
    records: records.map(record => views.record(state.inventory, record)),
  }
}

data DisputePage is Json { disputes: List<Dispute>, next: Text? }

fn list(_: Senior, request: Request, wanted: WantedPage) -> DisputePage {
  database.read(request, state => {
    rows = state.answers.rows.all_with_key(it => it.status, Status.disputed.name)
    page = rows.page(wanted.from, wanted.limit, (id, answer) => dispute(state, id, answer))
    DisputePage { disputes: page.items, next: page.next }
  })
}

type Withdrawals = List<Text> where it.size <= 100, "must have at most 100 ids"
data Overruling is Json { withdraw: Withdrawals? }

// The body may be left out.
fn accept(
  senior: Senior,
  request: Request,
  id: Str,
  body: http.Body,
  sent: http.Later<Overruling>,
) -> Response {
  wrong = if body.bytes.is_empty() { none } else { sent.read().withdraw }
  decide(senior, request, id, :accept, wrong else [])
}

// It's an error like the others, with one more field.
data Contradicted is Json { error: Text, message: Text, against: List<AnswerView> }

fn decide(senior: Senior, request: Request, id: Str, ruling: Ruling, wrong: [Text]) -> Response {
  database.write(request, senior.caller, (state, tx) => {
    // The router has checked this, but the proof of who may withdraw an answer can't see that.
    if tx.role < senior_rank { fail error.forbidden() }

    match state.decide(id, ruling, tx.user_id, wrong) {
      :done => http.json_of(200, views.answer(id, state.answers.answer(id)))
      :missing => fail error.not_found()
      :not_disputed => fail error.conflict("this answer isn't disputed", code: "not_disputed")
      :not_accepted =>
        fail error.conflict("an answer to withdraw isn't accepted", code: "not_accepted")
      :contradicted => http.json(409, json.encode(Contradicted {
        error: "contradicted",
        message: "accepted answers still contradict this one",
        against: chain_against(
          state.answers.without(wrong, tx.user_id),
          state.inventory,
          state.answers.answer(id),
        ),
      }))
    }
  })
}

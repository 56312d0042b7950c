// A senior reviewer's work: deciding on the answers that contradicted accepted ones.
import error
import json { Json }
import server/http { Request, Response }
import server/verbs { Verbs }
import ./access { Senior }
import ./answers { Answer, Ruling, Status }
import ./chains
import ./state { database, State }
import ./views { AnswerView, PageSize, RecordView }

pub fn add_routes(edit router: http.Router<Text>) {
  router.read("GET /disputes", list)
  router.write(
    "POST /disputes/:id/accept",
    (senior: Senior, request: Request, id: Str) => decide(senior, request, id, :accept),
  )
  router.write(
    "POST /disputes/:id/reject",
    (senior: Senior, request: Request, id: Str) => decide(senior, request, id, :reject),
  )
}

// `against` is empty if the answers that it contradicted have been withdrawn since.
data Dispute is Json { answer: AnswerView, against: List<AnswerView>, records: List<RecordView> }

fn dispute(state: State, id: Str, answer: Answer) -> Dispute {
  claim result.against.is_empty() == not state.answers.rules_out(answer.pair, answer.verdict)
  claim result.against.is_empty()
    or chains.joins(state.answers, answer.pair, result.against.map(link => link.id))
  claim every other: List<Text> {
    if chains.joins(state.answers, answer.pair, other) { result.against.size <= other.size }
  }

  claim every link in result.against { link.is_true_to(state.answers) }

  var against = List<AnswerView>(), records = Set.of([answer.pair.a, answer.pair.b])
  if state.answers.contradicts(answer.pair, answer.verdict) {
    against = views.answers(state.answers, chains.settling(state.answers, answer.pair))
  }

  for link in against { records.extend([link.a, link.b]) }

  Dispute {
    answer: views.answer(id, answer),
    against,
    records: records.map(record => views.record(state.catalog, record)),
  }
}

data Wanted is http.Query { from: Text = "", limit: PageSize = 50 }
data DisputePage is Json { disputes: List<Dispute>, next: Text? }

fn list(_: Senior, request: Request, wanted: Wanted) -> DisputePage {
  database.read(request, state => {
    rows = state.answers.rows.all_with_key(it => it.status, Status.disputed.name)
    page = rows.page(wanted.from, wanted.limit, (id, answer) => dispute(state, id, answer))
    DisputePage { disputes: page.items, next: page.next }
  })
}

fn decide(senior: Senior, request: Request, id: Str, ruling: Ruling) -> Response {
  database.write(request, senior.caller, (state, tx) => {
    match state.decide(id, ruling, tx.user_id) {
      :done => http.json_of(200, views.answer(id, state.answers.answer(id)))
      :missing => fail error.not_found()
      :not_disputed => fail error.conflict("this answer isn't disputed", code: "not_disputed")
      :contradicted =>
        fail error.conflict("accepted answers still contradict this one", code: "contradicted")
    }
  })
}

// The stored rows, as several routes show them.
import json { Json }
import ./answers { Answer, Status, Verdict }

pub data AnswerView {
  id: Text,
  a: Text,
  b: Text,
  verdict: Verdict,
  reviewer: Text,
  given_at: Moment,
  status: Status,
}

pub AnswerView is Json

pub fn answer(id: Str, row: Answer) -> AnswerView {
  AnswerView {
    id,
    a: row.pair.a,
    b: row.pair.b,
    verdict: row.verdict,
    reviewer: row.reviewer,
    given_at: row.given_at,
    status: row.status,
  }
}

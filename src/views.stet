// The stored rows, as several routes show them.
import json { Json }
import server/http
import ./answers { Answer, Answers, Status, Verdict }
import ./inventory { Inventory }

pub type PageSize = Int where 1 <= it <= 200

pub data WantedPage { from: Text = "", limit: PageSize = 50 }
pub WantedPage is http.Query

pub data RecordView { id: Text, text: Text, catalog: Text? }
pub RecordView is Json

pub fn record(inventory: Inventory, id: Str) -> RecordView {
  row = inventory.record(id)
  RecordView { id, text: row.text, catalog: row.catalog }
}

pub data AnswerView {
  id: Text,
  a: Text,
  b: Text,
  verdict: Verdict,
  reviewer: Text,
  given_at: Moment,
  status: Status,
  decided_by: Text?,
}

pub AnswerView is Json

pub fn answer(id: Str, row: Answer) -> AnswerView {
  AnswerView {
    id,
    a: row.pair.a,
    b: row.pair.b,
    verdict: row.verdict,
    reviewer: row.reviewer,
    given_at: row.given_at,
    status: row.status,
    decided_by: row.decided_by,
  }
}

// It shows the stored answer that has its id.
pub spec fn AnswerView.is_true_to(self, all: Answers) -> Bool {
  all.rows.row(@id) is some(row)
    and (@a, @b, @verdict, @status) == (row.pair.a, row.pair.b, row.verdict, row.status)
    and (@reviewer, @given_at, @decided_by) == (row.reviewer, row.given_at, row.decided_by)
}

pub fn answers(all: Answers, ids: [Text]) -> List<AnswerView> {
  claim result.map(view => view.id) == ids
  claim every view in result { view.is_true_to(all) }

  ids.map(id => answer(id, all.answer(id)))
}

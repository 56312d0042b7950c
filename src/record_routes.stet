// Uploading records, seeing how far their review has come, and exporting the groups.
import error
import json { Json }
import server/http { Request, Response, SignedIn }
import server/verbs { Verbs }
import ./access { Admin }
import ./answers { Answers, Status }
import ./errors { no_catalog }
import ./record { RecordId, RecordText }
import ./state { database }

pub fn add_routes(edit router: http.Router<Text>) {
  router.read("GET /progress", show_progress)
  router.read("GET /groups", export_groups)

  // The largest upload's words take more than the usual memory limit.
  router.with(http.Options { max_body: 16 << 20, cpu: 5s, memory: 512 << 20 }, group => {
    group.write("POST /records", upload)
  })
}

data NewRecord is Json { id: RecordId, text: RecordText }
type Batch = List<NewRecord> where it.size <= 10_000, "must have at most 10000 records"
data Upload is Json { records: Batch, catalog: Text? }
data Uploaded is Json { added: Int, unchanged: Int }

fn id_taken(at: Int, message: error.Sentence) -> error.Error {
  error.with_field(error.conflict(message, code: "id_taken"), "records[{at}].id")
}

fn upload(admin: Admin, request: Request, sent: Upload) -> Response {
  database.write(request, admin, (state, tx) => {
    if sent.catalog is some(name) and not state.inventory.catalogs.has(name) {
      fail error.with_field(no_catalog(), "catalog")
    }

    var counts = Uploaded { added: 0, unchanged: 0 }
    spec was_sound = state.is_sound()
    for at, record in sent.records {
      invariant if was_sound { state.is_sound() }

      match state.add_record(record.id, record.text, tx.now, sent.catalog) {
        :added => counts.added += 1
        :unchanged => counts.unchanged += 1
        :other_text => fail id_taken(at, "a record with another text has this id")
        :other_catalog => fail id_taken(at, "a record with another catalog has this id")
      }
    }

    http.json_of(200, counts)
  })
}

data Progress is Json {
  records: Int,
  records_waiting: Int,
  pairs: Int,
  pairs_open: Int,
  disputes: Int,
}

fn show_progress(_: SignedIn<Text>, request: Request) -> Progress {
  database.read(request, state => Progress {
    records: state.inventory.records.size(),
    records_waiting: state.records_waiting(),
    pairs: state.questions.pairs.size(),
    pairs_open: state.questions.pairs.all_by(it => it.open).count(),
    disputes: state.answers.rows.count_by(it => it.status, Status.disputed.name),
  })
}

data Groups is Json { groups: List<List<Text>>, in_dispute: List<List<Text>> }

fn groups_of(answers: Answers) -> Groups {
  claim result.groups == answers.groups()
  claim result.in_dispute == result.groups.filter(group => answers.is_in_dispute(group))

  // Nobody merges a disputed record's group without a warning.
  claim every group in result.groups {
    every record in group {
      if answers.has_dispute_about(record) { result.in_dispute.has(group) }
    }
  }

  groups = answers.groups()
  in_dispute = groups.filter(group => answers.is_in_dispute(group))
  Groups { groups, in_dispute }
}

// This isn't in pages, since an answer between two pages could put one record in two groups.
fn export_groups(_: SignedIn<Text>, request: Request) -> Response {
  database.read(request, state => http.json_of(200, groups_of(state.answers)))
}

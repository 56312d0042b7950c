// Gives, withdraws and overrules an answer that settles a million pairs, on the built server. Its
// argument is an empty folder for the data. README.md says how to run it.
import exec
import json
import web
import ../test/service {
  Answer, Catalog, group_sizes, log_in, NewAnswer, open_after_waiting, Overruling, Question, Record,
  start, Upload, Uploaded,
}

const catalog_size = 100_000
const largest_upload = 10_000

fn id_of(letter: Str, n: Int) -> Text { letter + n.zero_pad(35) }

fn hire(name: Str, role: Str) -> web.Client {
  member = json.object().put("name", name).put("password", "{name} password").put("role", role)
  _ = log_in("root").post("/members", :json(member.finish()))
  log_in(name)
}

// Adds the clean catalog south, and ten copies of its first record that have no catalog.
fn upload_copies(root: web.Client) {
  _ = root.post_json<Catalog>("/catalogs", json.encode(Catalog { name: "south", clean: true }))
  records = List.filled_by(10, n => Record { id: id_of("d", n), text: "Item number 0" })
  _ = root.post_json<Uploaded>("/records", json.encode(Upload { records }))
  _ = open_after_waiting(root)
}

// Gives south its first `count` records, unless it has them already.
fn fill_south(root: web.Client, count: Int) {
  all = List.filled_by(count, n => Record { id: id_of("s", n), text: "Item number {n}" })
  for records in all.chunks(largest_upload) {
    _ = root.post_json<Uploaded>("/records", json.encode(Upload { records, catalog: "south" }))
    _ = open_after_waiting(root)
  }
}

fn answer(reviewer: web.Client, other: Text, verdict: Str, status: Str) -> Text {
  new = NewAnswer { a: id_of("d", 0), b: other, verdict }
  given = reviewer.post_json<Answer>("/answers", json.encode(new))
  if given.status != status { panic("an answer has the wrong status") }
  given.id
}

// Joins the copies, and then their match. It returns the id of that last answer.
fn answer_ten(reviewer: web.Client) -> Text {
  var id = ""
  for other in List.filled_by(9, n => id_of("d", n + 1)) + [id_of("s", 0)] {
    question = reviewer.post_json<Question>("/next", "\{}")
    if (question.a.id, question.b.id) != (id_of("d", 0), other) { panic("the wrong pair came") }
    id = answer(reviewer, other, "same", "accepted")
  }

  if group_sizes(reviewer) != [11] { panic("the group didn't follow at once") }
  id
}

fn settle_a_million(folder: Str) {
  server = start(folder)
  (root, ann, bob) = (log_in("root"), hire("ann", "reviewer"), hire("bob", "reviewer"))
  upload_copies(root)
  fill_south(root, catalog_size)
  _ = answer_ten(ann)
  if bob.post("/next", :json("\{}")).status != 204 { panic("a settled pair was handed out") }
  if open_after_waiting(root) != 0 { panic("a settled pair stayed open") }
  _ = exec.stop(server, :kill, 0s)
}

fn reopen_a_million(folder: Str) {
  var server = start(folder)
  (root, ann, sue) = (log_in("root"), hire("ann", "reviewer"), hire("sue", "senior"))
  upload_copies(root)
  fill_south(root, 1)
  first = answer_ten(ann)
  fill_south(root, catalog_size)

  _ = ann.request("/answers/{first}", web.Request { method: "DELETE" })
  if group_sizes(ann) != [10] { panic("the group wasn't split at once") }
  _ = exec.stop(server, :kill, 0s)
  server = start(folder)
  if open_after_waiting(root) != 1_000_000 { panic("a pair didn't reopen") }

  again = answer(ann, id_of("s", 0), "same", "accepted")
  if open_after_waiting(root) != 0 { panic("a settled pair stayed open") }

  dispute = answer(sue, id_of("s", 0), "different", "disputed")
  overruling = Overruling { withdraw: [again] }
  _ = sue.post_json<Answer>("/disputes/{dispute}/accept", json.encode(overruling))
  if open_after_waiting(root) != 999_990 { panic("the queue didn't follow the overruling") }
  _ = exec.stop(server, :kill, 0s)
}

fn main() {
  [folder] = Env.args() else panic("name an empty folder")
  settle_a_million("{folder}/settle")
  reopen_a_million("{folder}/reopen")
}

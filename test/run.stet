// Runs the built server on the largest upload, overruling, page, catalog and move, and kills it on
// the way.
import exec
import json { Json }
import web
import ./service {
  Answer, Catalog, group_sizes, log_in, NewAnswer, open_after_waiting, Overruling, Question, Record,
  start, Upload, Uploaded,
}

data UnsurePage is Json { pairs: List<Question>, next: Text? }
data CatalogSize is Json { name: Text, records: Int }
data Catalogs is Json { catalogs: List<CatalogSize> }
data Move is Json { ids: List<Text> }
data Moved is Json { moved: Int }
data Verdict is Json { verdict: Text? }

const largest_upload = 10_000
const largest_overruling = 100
const largest_move = 10_000
const largest_page = 200
const chain_size = 500
const catalog_size = 50_000
const alike_count = 10_000

fn id_of(n: Int) -> Text { n.zero_pad(100) }

// Each record has the longest id and text, and is only like the two that are next to it.
fn record(n: Int) -> Record {
  Record { id: id_of(n), text: "{n.zero_pad(499)} {(n + 1).zero_pad(499)}." }
}

fn answer(api: web.Client, a: Int, b: Int, verdict: Str) -> Answer {
  api.post_json<Answer>("/answers", json.encode(NewAnswer { a: id_of(a), b: id_of(b), verdict }))
}

// The first ones are all alike, so each of ten is paired with all the others of those.
fn listed(n: Int) -> Record {
  Record { id: "n{n}", text: if n < alike_count { "item {n}" } else { "{n}" } }
}

fn upload_catalog(api: web.Client) {
  _ = api.post_json<Catalog>("/catalogs", json.encode(Catalog { name: "north", clean: true }))
  for first in 0..catalog_size by largest_upload {
    records = List.filled_by(largest_upload, n => listed(first + n))
    _ = api.post_json<Uploaded>("/records", json.encode(Upload { records, catalog: "north" }))
  }
}

fn set_clean(api: web.Client, is_clean: Bool) {
  body = json.object().put("clean", is_clean).finish()
  _ = api.request("/catalogs/north", web.Request { method: "PATCH", body: :json(body) })
  if (api.get_json<Verdict>("/verdict?a=n9998&b=n9999").verdict == "different") != is_clean {
    panic("a verdict didn't follow at once")
  }
}

const longest_name = "s".repeat(40)

// Moves the records that have the ids from `first` on.
fn move_most(api: web.Client, first: Int) {
  wanted = Move { ids: List.filled_by(largest_move, n => id_of(first + n)) }
  if api.post_json<Moved>("/catalogs/{longest_name}/records", json.encode(wanted)).moved
      != largest_move {
    panic("a record wasn't moved")
  }
}

fn size_of(api: web.Client, name: Str) -> Int? {
  api.get_json<Catalogs>("/catalogs").catalogs.first_where(it => it.name == name)?.records
}

// Uploads records that have 516 words, which is about as many as fit, under the ids from `first`
// on.
fn upload_wordy(api: web.Client, first: Int) {
  text = List.filled_by(172, n => "{n.to_radix(36, 1)}-{(n + 500).to_radix(36, 1)}").join(" ")
  records = List.filled_by(largest_upload, n => Record { id: id_of(first + n), text })
  _ = api.post_json<Uploaded>("/records", json.encode(Upload { records }))
}

fn kill_and_start(edit server: exec.Child) {
  _ = exec.stop(server, :kill, 0s)
  server = start()
}

fn check_largest_upload(api: web.Client, edit server: exec.Child) {
  upload = Upload { records: List.filled_by(largest_upload, n => record(n)) }
  if api.post_json<Uploaded>("/records", json.encode(upload)).added != largest_upload {
    panic("the upload wasn't saved")
  }

  kill_and_start(edit server)
  if open_after_waiting(api) != largest_upload - 1 { panic("pairs are missing") }
}

// The ids of the answers that join the first records, and of the disputed one about its two ends.
data Chain { links: List<Text>, dispute: Text }

fn answer_long_chain(api: web.Client, edit server: exec.Child) -> Chain {
  links = List.filled_by(chain_size - 1, n => answer(api, n, n + 1, "same").id)
  dispute = answer(api, 0, chain_size - 1, "different")
  if dispute.status != "disputed" { panic("a contradiction was accepted") }

  kill_and_start(edit server)
  if group_sizes(api) != [chain_size] { panic("an answer was lost") }
  Chain { links, dispute: dispute.id }
}

fn check_withdrawal(api: web.Client, chain: Chain) {
  _ = api.request("/answers/{chain.links[99]}", web.Request { method: "DELETE" })
  if group_sizes(api) != [100, chain_size - 100] { panic("the group wasn't split") }
  if api.post_json<Question>("/next", "\{}").a.id != id_of(99) {
    panic("the pair didn't come back")
  }
}

fn check_largest_overruling(api: web.Client, chain: Chain) {
  overruling = Overruling { withdraw: chain.links[200..200 + largest_overruling] }
  _ = api.post_json<Answer>("/disputes/{chain.dispute}/accept", json.encode(overruling))
  if group_sizes(api) != [100, 101, chain_size - 300] { panic("the overruling wasn't whole") }
}

fn check_largest_page(api: web.Client) {
  for n in 0..=largest_page { _ = answer(api, n, largest_upload - 1, "unsure") }
  page = api.get_json<UnsurePage>("/unsure?limit={largest_page}")
  rest = api.get_json<UnsurePage>("/unsure?from={page.next else panic("a page is missing")}")
  if page.pairs.size != largest_page or rest.pairs.map(pair => pair.a.id) != [id_of(largest_page)] {
    panic("the unsure pairs weren't all listed")
  }
}

fn check_large_clean_catalog(api: web.Client, edit server: exec.Child) {
  open = open_after_waiting(api)
  upload_catalog(api)
  if open_after_waiting(api) != open { panic("a clean catalog's pairs are open") }

  set_clean(api, false)
  kill_and_start(edit server)
  if open_after_waiting(api) != open + alike_count * 10 - 55 { panic("a pair didn't reopen") }

  set_clean(api, true)
  if api.post_json<Question>("/next", "\{}").a.id.starts_with("n") {
    panic("a settled pair was handed out")
  }

  if open_after_waiting(api) != open { panic("a settled pair stayed open") }
}

fn check_largest_move(api: web.Client, edit server: exec.Child) {
  open = open_after_waiting(api)
  _ = api.post_json<Catalog>("/catalogs", json.encode(Catalog { name: longest_name, clean: false }))
  move_most(api, 0)
  kill_and_start(edit server)
  if size_of(api, longest_name) != largest_move { panic("a move was lost") }
  if open_after_waiting(api) != open { panic("a move changed the queue, with no clean catalog") }
}

fn check_wordiest_records(api: web.Client) {
  upload_wordy(api, largest_upload)
  move_most(api, largest_upload)
}

// Each step goes on from the data that the ones before it left.
fn main() {
  var server = start()
  api = log_in("root")
  check_largest_upload(api, edit server)
  chain = answer_long_chain(api, edit server)
  check_withdrawal(api, chain)
  check_largest_overruling(api, chain)
  check_largest_page(api)
  check_large_clean_catalog(api, edit server)
  check_largest_move(api, edit server)
  check_wordiest_records(api)
  if exec.stop(server, :term, 10s) is not :exited(0) { panic("the server didn't stop cleanly") }
}

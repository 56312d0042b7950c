// Starts and calls the built server, for the scripts here and in slow/.
import exec
import json { Json }
import settings
import tasks
import web

data Login is Json { name: Text, password: Text }
data LoggedIn is Json { token: Text }
pub data Record { id: Text, text: Text }
pub Record is Json
pub data Upload { records: List<Record>, catalog: Text? = none }
pub Upload is Json
pub data Uploaded { added: Int }
pub Uploaded is Json
data Progress is Json { records_waiting: Int, pairs_open: Int }
pub data NewAnswer { a: Text, b: Text, verdict: Text }
pub NewAnswer is Json
pub data Answer { id: Text, status: Text }
pub Answer is Json
pub data Question { a: Record, b: Record }
pub Question is Json
data Groups is Json { groups: List<List<Text>> }
pub data Overruling { withdraw: List<Text> }
pub Overruling is Json
pub data Catalog { name: Text, clean: Bool }
pub Catalog is Json

// Starts the server, and waits until it says that it's ready.
pub fn start(folder: Str = "data") -> exec.Child {
  program = settings.program("PROGRAM") else panic("PROGRAM isn't set")
  options = exec.Start {
    output: :pipe,
    error: :inherit,
    overrides: exec.any_environment(),
    env: [
      exec.Variable { name: "DATA", value: folder },
      exec.Variable { name: "ADMIN_NAME", value: "root" },
      exec.Variable { name: "ADMIN_PASSWORD", value: "root password" },
    ],
  }

  :started(server) = exec.start(program, options) else panic("the server didn't start")
  if Exec.stream(server, :output)?.next() is none { panic("the server didn't start") }
  server
}

pub fn log_in(name: Str) -> web.Client {
  url = settings.url("URL") else panic("URL isn't set")
  var api = web.Client { site: web.site(url), timeout: 1m }
  login = Login { name, password: "{name} password" }
  api.auth =
    web.bearer_from_secret(api.post_json<LoggedIn>("/login", json.encode(login)).token, url)
  api
}

pub fn group_sizes(api: web.Client) -> List<Int> {
  api.get_json<Groups>("/groups").groups.map(group => group.size)
}

pub fn open_after_waiting(api: web.Client) -> Int {
  for _ in 0..1_500 {
    progress = api.get_json<Progress>("/progress")
    if progress.records_waiting == 0 { return progress.pairs_open }
    _ = tasks.sleep(200ms)
  }

  panic("records are still waiting")
}

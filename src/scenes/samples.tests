// The records and answers that the scenes of several topics start from.
import server/scenarios { TestClient }
import ./client {
  add_catalog, answer_next, hire_team, log_in, next, pair_count, pairs_open, Team, upload,
  wait_for_pairs,
}

// Every two of these are a likely pair. From the most similar, they're ab, bc, cd, ac, bd and ad.
pub const kettles: List<(Text, Text)> = [
  ("a", "acme red steel kettle 2 l"),
  ("b", "acme red steel kettle 2 l new"),
  ("c", "acme red steel kettle 2 l new boxed gift"),
  ("d", "acme red steel kettle l new boxed gift with lid"),
]

// Returns the administrator.
pub fn upload_kettles() -> TestClient {
  admin = log_in("root")
  expect upload(admin, kettles).status() == 200
  wait_for_pairs(admin)
  admin
}

// These three answers can't all hold.
pub const triangle: List<(Text, Text)> = [("ab", "same"), ("bc", "same"), ("ac", "different")]

const twin_kettles: List<(Text, Text)> = [("a", "Acme red kettle"), ("b", "Kettle, red (Acme)")]

// Uploads two records that are a likely pair, and returns the administrator.
pub fn upload_twin_kettles() -> TestClient {
  root = log_in("root")
  expect upload(root, twin_kettles).status() == 200
  wait_for_pairs(root)
  root
}

// Uploads three records, of which every two are a likely pair.
pub fn three_kettles() -> Team {
  root = log_in("root")
  expect upload(root, twin_kettles + [("c", "Acme red kettle 2L")]).status() == 200
  wait_for_pairs(root)
  hire_team(root)
}

// Adds the clean catalogs north and south, and uploads two kettles to each. Loose kettles are
// uploaded with no catalog instead.
pub fn two_catalogs(is_loose: Bool = false) -> (TestClient, Team) {
  root = log_in("root")
  for name in ["south", "north"] { expect add_catalog(root, name).status() == 201 }
  (north, south): (Str?, Str?) = if is_loose { (none, none) } else { ("north", "south") }
  _ = upload(root, [("n1", "Acme kettle red"), ("n2", "Acme kettle blue")], north)
  wait_for_pairs(root)
  _ = upload(root, [("s1", "Red kettle (Acme)"), ("s2", "Blue kettle, Acme, 2L")], south)
  wait_for_pairs(root)
  if is_loose { expect pair_count(root) == 6 and pairs_open(root) == 6 }
  (root, hire_team(root))
}

pub const norths_reason = `{"name":"north","a":"n1","b":"n2"}`

// Uploads 36 T-shirts, and returns their ids. Each has its own COLOR and SIZE in `wording`.
pub fn upload_shirts(
  admin: TestClient,
  prefix: Str,
  wording: Str,
  catalog: Str? = none,
) -> List<Text> {
  var shirts = List<(Text, Text)>()
  for color in ["black", "white", "red", "navy", "grey", "green"] {
    for size in ["XS", "S", "M", "L", "XL", "XXL"] {
      text = wording.replace("COLOR", color).replace("SIZE", size)
      shirts.push(("{prefix}-{color}-{size}", text))
    }
  }

  expect upload(admin, shirts, catalog).status() == 200
  wait_for_pairs(admin)
  shirts.map(shirt => shirt.0)
}

// The reviewer is asked about each "n" shirt with its own "s" shirt, and about nothing else.
pub fn expect_only_matching_shirts(reviewer: TestClient, similarity: Int) {
  for _ in 0..36 {
    asked = answer_next(reviewer, "same")
    shirt = asked.cut(' ').0[1..]
    expect asked == "n{shirt} s{shirt} {similarity}"
  }

  expect next(reviewer) == "" and reviewer.get("/groups").int_at("groups.size") == 36
}

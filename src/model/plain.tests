// A model of a review of six items, which is written from the spec and shares no logic with the
// service. It keeps a plain list of answers, and applies the rules of inference until nothing more
// follows.
import ../answers { Status, Verdict }
import ../pair { Pair }

pub data Said { who: Int, x: Int, y: Int, verdict: Verdict, status: Status }
pub data Lent { who: Int, x: Int, y: Int, minutes_left: Int }

// An item that has been uploaded is in no likely pair until it's `paired`. `catalogs` says where
// each item comes from. A paired item that has `moved` waits again, until it's searched for.
pub data Model {
  catalogs: List<Text?> = List.filled(6, none),
  clean: Set<Text> = Set(),
  uploaded: Set<Int> = Set(),
  paired: Set<Int> = Set(),
  moved: Set<Int> = Set(),
  said: List<Said> = [],
  lent: List<Lent> = [],
}

// Item n has the words 0 to n + 1, so two items share the smaller one's words.
pub fn text_of(item: Int) -> Text { List.filled_by(item + 2, n => "w{n}").join(" ") }
pub fn pair_of(x: Int, y: Int) -> Pair { Pair { a: "{x}", b: "{y}" } }

// Returns the likely pairs, most similar first.
pub fn Model.pairs(self) -> List<(Int, Int)> {
  var pairs = List<(Int, Int)>()
  for x in 0..6 {
    for y in x + 1..6 {
      if @paired.has(x) and @paired.has(y) and (x + 2) * 10 >= (y + 2) * 3 { pairs.push((x, y)) }
    }
  }

  pairs.sorted_by(((x, y)) => -F64(x + 2) / F64(y + 2))
}

pub fn Model.are_in_one_clean_catalog(self, x: Int, y: Int) -> Bool {
  name = @catalogs[x] else return false
  x != y and @uploaded.has(x) and @uploaded.has(y) and @catalogs[y] == name and @clean.has(name)
}

pub fn Model.facts(self) -> Set<(Int, Int, Verdict)> {
  var facts = Set<(Int, Int, Verdict)>(), size = -1
  for said in @said {
    if said.status is :accepted and said.verdict is not :unsure {
      facts.extend([(said.x, said.y, said.verdict), (said.y, said.x, said.verdict)])
    }
  }

  for x in 0..6 {
    for y in 0..6 {
      if @are_in_one_clean_catalog(x, y) { _ = facts.add((x, y, :different)) }
    }
  }

  while facts.size != size {
    size = facts.size
    for (x, y, verdict) in facts.keys() {
      for z in 0..6 {
        if facts.has((y, z, :same)) { facts.extend([(x, z, verdict), (z, x, verdict)]) }
      }
    }
  }

  facts
}

pub fn Model.verdict(self, x: Int, y: Int) -> Verdict? {
  facts = @facts()
  if facts.has((x, y, :same)) { return :same }
  if facts.has((x, y, :different)) { :different } else { none }
}

// Whether accepting `said` would make some record differ from itself.
pub fn Model.is_absurd_with(self, said: Said) -> Bool {
  facts = Model { ..self, said: @said + [Said { ..said, status: :accepted }] }.facts()
  facts.any(((x, y, verdict)) => x == y and verdict is :different)
}

pub fn Model.has_said(self, who: Int, x: Int, y: Int) -> Bool {
  @said.any(
    said => (said.who, said.x, said.y) == (who, x, y) and said.status is :accepted | :disputed
  )
}

pub fn Model.has_accepted(self, x: Int, y: Int, verdict: Verdict) -> Bool {
  @said.any(said => (said.x, said.y, said.verdict, said.status) == (x, y, verdict, :accepted))
}

pub fn Model.ask(edit self, who: Int) -> (Int, Int)? {
  askable = @pairs().filter(((x, y)) => @verdict(x, y) is none and not @has_said(who, x, y))
  if @lent.first_where(lent => lent.who == who) is some(own) and askable.has((own.x, own.y)) {
    return (own.x, own.y)
  }

  @lent.retain(lent => lent.who != who)
  (x, y) = try askable.first_where(pair => not @lent.any(lent => (lent.x, lent.y) == pair))
  @lent.push(Lent { who, x, y, minutes_left: 15 })
  (x, y)
}

// Returns every two of the catalog's items that are in one group.
pub fn Model.listed_twice(self, name: Str) -> List<Pair> {
  var twice = List<Pair>()
  for (x, y, verdict) in @facts() {
    if x < y and verdict is :same and @catalogs[x] == name and @catalogs[y] == name {
      twice.push(pair_of(x, y))
    }
  }

  twice
}

// Returns the fewest accepted answers of same that lead from each item to each other, or 100.
pub fn Model.distances(self) -> List<List<Int>> {
  var steps = List.filled_by(6, x => List.filled_by(6, y => if x == y { 0 } else { 100 }))
  for said in @said {
    if said.status is :accepted and said.verdict is :same {
      steps[said.x][said.y] = 1
      steps[said.y][said.x] = 1
    }
  }

  for via in 0..6 {
    for x in 0..6 {
      for y in 0..6 {
        steps[x][y] = min(steps[x][y], steps[x][via] + steps[via][y])
      }
    }
  }

  steps
}

// Few answers are disputed, so this goes on from the drawn one to the next that is.
pub fn Model.dispute_from(self, n: u8) -> Int {
  at = Int(n) % @said.size
  at + (@said[at..].find_where(said => said.status is :disputed) else 0)
}

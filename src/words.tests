expect of("Red kettle, RED lid (1.5-l)") == ["1", "5", "5l", "kettle", "l", "lid", "red"]
expect of("A-B-1") == ["1", "a", "ab1", "b"]
expect of("Café Ｘ２") == of("cafe x2")
expect of("किताब").size == 1
expect of("-- ?").is_empty()

expect similarity(of("red kettle"), of("Kettle, red")) == 1_000
expect similarity(of("red kettle"), of("blue kettle")) == 333
expect similarity(of("red kettle"), of("blue mug")) == 0
expect similarity([], []) == 0

test "similarity is the shared words over all words" (left: List<u8>, right: List<u8>) {
  (xs, ys) = (Set.of(left.map(n => n % 12)), Set.of(right.map(n => n % 12)))
  expected = xs.intersection(ys).size * 1_000 / max(xs.union(ys).size, 1)
  expect similarity(of(xs.map(n => "w{n}").join(" ")), of(ys.map(n => "W{n}").join("/")))
    == expected
}

test "a trademark sign or an emoji doesn't change the word beside it" {
  for text in ["Acme™ Brew™ kettle", "✔\u{FE0F}Acme ✔\u{FE0F}Brew kettle"] {
    expect of(text) == ["acme", "brew", "kettle"]
  }
}

test "a sign or a fraction doesn't join the number beside it" {
  expect of("Chanel №5") == of("Chanel No 5")
  expect of("pipe 1½") == of("pipe 1 1/2")
}

// These are written for a part of a word, as in "m²", "10㎏" or a Chinese character's radical.
fn stands_for_part_of_word(c: Char) -> Bool {
  c is '¹' | '²' | '³' | '⁰'..='₉' | '\u{2E80}'..='\u{33FF}'
}

expect of("5m² 10㎏ 25℃") == of("5m2 10kg 25°C")

test "no punctuation, space, symbol or emoji changes the words on either side of it" {
  selector = each("", "\u{FE0E}", "\u{FE0F}")  // These choose how an emoji is drawn.
  var joining = List<Char>()
  for code in u32(0)..0x20000 {
    c = Char.of(code) else continue
    label = unicode.category(c).label
    is_sign = label[0] is 'P' | 'S' | 'Z' or label == "No"
    if not is_sign or stands_for_part_of_word(c) { continue }
    found = of("acme{c}{selector}kettle")
    if not (found.has("acme") and found.has("kettle")) { joining.push(c) }
  }

  expect joining.is_empty()
}

type Letter = Int where 0 <= it < 4
type Gap = Int where 0 <= it < 10

// Only the first three join the words beside them.
const gaps: List<Text> = ["-", "'", "’", " ", " - ", "--", "-'", "- ", "'’-", "/"]

test "a whole run of joined words counts as one more word" (parts: List<(Gap, Letter)>, end: Gap) {
  var text = "", run = "", expected = Set<Text>()
  for (gap, letter) in parts {
    word = ["a", "bc", "1", "x2"][letter]
    text.add("{gaps[gap]}{word.upper_ascii()}")
    if gap >= 3 {
      _ = expected.add(run)
      run = ""
    }

    run.add(word)
    _ = expected.add(word)
  }

  _ = expected.add(run)
  expect of(text + gaps[end]) == expected.keys().filter(word => word != "").sorted()
}

// Folding turns many other dashes and quotes into these.
test "of all characters, only a hyphen and two apostrophes join words" {
  var joining = List<Char>()
  for code in u32(0)..0x20000 {
    c = Char.of(code) else continue
    found = of("acme{c}kettle")
    if found.size > 1
        and found.any(word => word.starts_with("acme") and word != "acme")
        and found.has("acme") {
      joining.push(c)
    }
  }

  expect joining == ['\'', '-', '’']
}

// A record's words, and how similar two records are by them.
import text_search
import unicode

// In thousandths.
pub type Similarity = Int where 0 <= it <= 1_000

// This takes the place of a sign that joins words, since folding turns other dashes and quotes into
// those signs.
const joiner = '\u{1}'

// Returns the distinct words of `text` in sorted order, ignoring case, accents and punctuation. A
// whole run of words that single hyphens or apostrophes join is one more word.
pub fn of(text: Str) -> List<Text> {
  folded = text_search.fold(unicode.nfkc(set_signs_apart(text)))
  var words = List<Text>()
  for run in unicode.split_where(folded, c => c != joiner and not is_in_word(c)) {
    for parts in run.split(joiner).list().split_where(part => part.is_empty()) {
      for part in parts { words.push(part) }
      if parts.size > 1 { words.push(parts.join("")) }
    }
  }

  words.sort()
  words.dedup()
  words
}

// NFKC spells some signs out, as "No" for "№", and those letters mustn't join the word beside them.
fn set_signs_apart(text: Str) -> Text {
  var spaced = ""
  for c in text.chars {
    match c {
      '-' | '\'' | '’' => spaced.push_char(joiner)
      _ if c == joiner => spaced.push(' ')
      '™' | '℠' => spaced.push(' ')  // They say no more than "®" does.
      '\u{FE00}'..='\u{FE0F}' => {}  // These marks only choose how an emoji or a letter is drawn.

      // These are part of a word, as in "m²" and "10㎏".
      '¹' | '²' | '³' | '⁰'..='₉' | '\u{2E80}'..='\u{33FF}' => spaced.push_char(c)
      _ if unicode.category(c) is :other_symbol | :currency_symbol | :other_number =>
        spaced.add(" {c} ")
      else => spaced.push_char(c)
    }
  }

  spaced
}

// Marks count because many scripts write their vowels with them.
fn is_in_word(c: Char) -> Bool {
  unicode.is_letter(c)
    or unicode.is_digit(c)
    or unicode.category(c) is :nonspacing_mark | :spacing_mark
}

// Returns the share of all their words that both lists have (the Jaccard index), rounded down. The
// lists come from `of`.
pub fn similarity(left: [Text], right: [Text]) -> Similarity {
  var shared = 0, i = 0, j = 0
  while i < left.size and j < right.size {
    if left[i] == right[j] {
      shared += 1
      i += 1
      j += 1
    } else if left[i] < right[j] {
      i += 1
    } else {
      j += 1
    }
  }

  share(shared, left.size, right.size)
}

// Returns the similarity of two records that have `left` and `right` words, and `shared` in common.
pub fn share(shared: Int, left: Int, right: Int) -> Similarity {
  if shared == 0 { 0 } else { shared * 1_000 / (left + right - shared) }
}

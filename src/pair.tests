// This is for tests whose records have ids of one letter, so that "ab" is a pair.
pub fn pair_of(letters: Str) -> Pair { Pair { a: letters[..1], b: letters[1..] } }

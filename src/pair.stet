// Two different records. The ids are in order, so that a pair has one form.
pub data Pair { a: Text, b: Text } where a < b
pub Pair is Ordered

// Returns none if the two ids are equal.
pub fn Pair.between(x: Str, y: Str) -> Pair? {
  if x < y { Pair { a: x, b: y } } else if y < x { Pair { a: y, b: x } } else { none }
}

pub spec fn Pair.has(self, record: Text) -> Bool { record == @a or record == @b }

pub fn Pair.other(self, record: Str) -> Text {
  if record == @a { @b } else { @a }
}

expect Pair.between("y", "x") == Pair { a: "x", b: "y" }
expect Pair.between("x", "x") is none

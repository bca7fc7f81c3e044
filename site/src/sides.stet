// Says in words where an exception or a habit applies.
import ../../share/alphabet { Side }
import ../../share/word { symbol_order }

pub fn in_words(left: Side, right: Side) -> Text {
  after = one_side(left, "at the start", "after")
  before = one_side(right, "at the end", "before")
  if left.is_empty() or right.is_empty() { return "{after}{before}" }

  // A comma shows which words an "or" joins.
  has_or = [left, right].any(side => side.sounds.size > if side.has_edge { 0 } else { 1 })
  "{after}{if has_or { "," } else { "" }} and {before}"
}

fn one_side(side: Side, at_edge: Str, beside: Str) -> Text {
  var parts = List<Text>()
  if side.has_edge { parts.push(at_edge) }
  if not side.sounds.is_empty() {
    symbols = side.sounds.sorted_by(sound => symbol_order(sound)).map(sound => "/{sound}/")
    parts.push("{beside} {symbols.join(" or ")}")
  }

  parts.join(" or ")
}

test in_words {
  Side {}, Side { sounds: ["i", "e"] }                           => "before /e/ or /i/"
  Side { has_edge: true }, Side {}                               => "at the start"
  Side { has_edge: true }, Side { has_edge: true }               => "at the start and at the end"
  Side { sounds: ["a"] }, Side { sounds: ["i"] }                 => "after /a/ and before /i/"
  Side {}, Side { has_edge: true, sounds: ["s"] }                => "at the end or before /s/"
  Side { has_edge: true, sounds: ["a"] }, Side { sounds: ["i"] } => "at the start or after /a/, and before /i/"
}

// look_alikes.tests tries each rule on whole words.
import ./helpers { twins }
import ./letters { counted_form }

test "no other character has a twin" {
  listed = Set.of(twins.flat_map(family => family.chars.list()[1..].list()))
  for code in 0..=0x10ffff {
    char = Char.of(code) else continue
    if usual_twin(char) != char { expect listed.has(char) }
  }
}

// Unicode sorts marks by where they sit. Just those that are above the letter come between one
// that's above and to the left (U+1DF8), and one that's above and to the right (U+0315).
fn is_placed_above(mark: Str) -> Bool {
  unicode.nfd("{mark}\u{1df8}") != unicode.nfd("{mark}") + "\u{1df8}"
    and unicode.nfd("\u{315}{mark}") != "\u{315}" + unicode.nfd(mark)
}

expect is_placed_above(each("\u{300}", "\u{344}", "\u{483}", "\u{1ab0}", "\u{1dc7}", "\u{fe20}"))
expect not is_placed_above(each("a", "\u{315}", "\u{31b}", "\u{345}", "\u{361}", "\u{1df8}"))

test "of all Unicode's marks, just those that it places above a letter hide an i's dot" {
  all_chars = List.filled_by(0x110000, code => Char.of(code)).filter_map(it => it)
  marks = all_chars.filter(char => unicode.mark_category(char) is not none).map(char => "{char}")
  above = marks.filter(mark => is_placed_above(mark))
  expect above.size > 500
  for below in ["", "\u{323}"] {
    expect marks.filter(it => appearance("i{below}{it}") == appearance("ı{below}{it}")) == above
  }
}

type Oddity = Int where 0 <= it <= 11

const oddities: [Str] = [
  " ", "\u{2000}", "\u{feff}", "\u{200b}", "\u{34f}", "\u{301}", "\u{323}", "\u{131}", "\u{435}",
  "\u{451}", "\u{958}", "\u{600}",
]

// Tallies rely on this, since they only keep the form.
test "letters look the same as the form that they're counted under" (drawn: List<Oddity>) {
  typed = drawn.map(it => oddities[it]).join("")
  expect appearance(counted_form(typed)) == appearance(typed)
}

// What the app needs to know about characters, beyond what Unicode's library says directly.
import unicode

pub fn visible_part(text: Str) -> Text {
  var visible = ""
  for char in text.chars {
    if not unicode.is_default_ignorable(char) { visible.push_char(char) }
  }

  visible
}

// ## Where a mark sits
// The library doesn't say, but normalizing sorts a letter's marks by that. So these put a character
// beside a known mark, and see whether it moves.

// U+0345 goes after every other mark that's sorted.
pub fn is_sorted_mark(char: Char) -> Bool { unicode.nfd("\u{345}{char}").ends_with("\u{345}") }

// A mark that's above its letter ties with an acute, and goes after a dot below.
pub fn is_accent_above(char: Char) -> Bool {
  between_acutes: Text = "\u{301}{char}\u{301}"
  unicode.nfd(between_acutes) == between_acutes and unicode.nfd("{char}\u{323}") != "{char}\u{323}"
}

// Finds what someone typed in a text, however either is encoded. As in a table's own search, case
// and accents are ignored.
import text_search
import unicode
import ../../share/characters { is_sorted_mark }

// What a search compares. Taking letters apart lets it find part of one, such as the start of a
// Korean syllable. They're kept whole too, since with a second accent, folding can take й for и.
pub fn search_keys(text: Str) -> List<Text> {
  (apart, whole) = (text_search.fold(unicode.nfd(text)), text_search.fold(unicode.nfc(text)))
  if apart == whole { [apart] } else { [apart, whole] }
}

// Whether the text that has these keys has the word that has those.
pub fn has_word(keys: [Text], wanted: [Text]) -> Bool {
  keys.any(text => wanted.any(part => has_part(text, part)))
}

// Normalizing sorts the marks on a letter. So if `part` has just some of its first or last letter's
// marks, the others may now come between.
fn has_part(text: Str, part: Str) -> Bool {
  (first_marks, rest) = unicode.split_prefix_where(part, char => is_sorted_mark(char))
  (middle, last_marks) = unicode.split_suffix_where(rest, char => is_sorted_mark(char))
  if middle == part { return text.contains(part) }
  if not has_all(text, part) { return false }

  // The space adds the text's end, which is where its last marks are found.
  for (at, _) in unicode.char_indices("{text} ") {
    after = text[at..].strip_prefix(middle) else continue
    (_, marks_before) = unicode.split_suffix_where(text[..at], char => is_sorted_mark(char))
    (marks_after, _) = unicode.split_prefix_where(after, char => is_sorted_mark(char))
    if has_all(marks_before, first_marks) and has_all(marks_after, last_marks) { return true }
  }

  false
}

fn has_all(text: Str, wanted: Str) -> Bool { wanted.chars.all(char => text.contains("{char}")) }

type Pick = Int where 0 <= it <= 9
type Picks = List<Pick> where it.size <= 4

// Letters that normalizing joins or splits, and marks that it sorts.
const samples: [Str] = [
  "\u{91c}", "\u{95b}", "\u{928}", "\u{93c}", "\u{94d}", "\u{951}", "\u{93f}", "\u{d558}",
  "\u{11ab}", "\u{301}",
]

fn text_of(picks: Picks) -> Text { picks.map(pick => samples[pick]).join("") }

test "whatever is typed within a text is found in it" (before: Picks, part: Picks, after: Picks) {
  text: Text = "{text_of(before)}{text_of(part)}{text_of(after)}"
  expect has_word(search_keys(text), search_keys(text_of(part)))
}

expect has_word(search_keys("\u{95b}"), search_keys("\u{93c}"))

test "a search can't skip a vowel sign, or a mark between its letters" {
  keys = search_keys("\u{95b}\u{94d}\u{92f}\u{93f}\u{902}")
  expect has_word(keys, search_keys(each("\u{91c}\u{94d}", "\u{93c}\u{92f}", "\u{94d}")))
  expect not has_word(
    keys,
    search_keys(
      each("\u{91c}\u{94d}\u{92f}", "\u{92f}\u{902}", "\u{92f}\u{94d}", "\u{93c}\u{91c}")
    ),
  )
}

// What people write for sounds.
import unicode
import ./word { max_sounds }

// What someone writes for one sound. It's empty if they wouldn't write that sound at all.
pub type Letters = Text
  where it.char_count() <= 12 and not has_controls(it),
    "Use up to 12 letters and accents for one sound."

// One person's spelling of one word, with an entry for each of its sounds.
pub type Spelling = List<Letters> where it.size <= max_sounds

pub fn has_controls(text: Str) -> Bool {
  text.chars.any(char => unicode.category(char) is :control)
}

pub fn is_unwritten(letters: Str) -> Bool { unicode.trim(letters).is_empty() }

// The form under which letters are listed in their row of a tally. Keyboards encode "é" in two
// ways, and a phone may add a space, but neither is a form that a committee could choose.
pub fn counted_form(letters: Str) -> Text {
  claim every form: Text { counts_as(letters, form) == (result == form) }

  unicode.nfc(unicode.trim(letters))
}

// The limit on the size is true of any real text.
pub spec fn counts_as(letters: Str, form: Str) -> Bool {
  letters.size <= Size.max_items() and unicode.nfc_spec(unicode.trim(letters)) == form.bytes
}

expect Letters.of(each("", " ", "ŋ".repeat(12))) is not none
expect Letters.of(each("a".repeat(13), "a\n", "\t", "\u{7f}", "\u{85}")) is none

// A test word is a meaning and a sequence of sounds. A sound's symbol is whatever the facilitator
// likes to write for it, such as "ŋ", "tʃ" or "aː".
import unicode
import ./characters { visible_part }

pub const max_sounds = 16
pub const max_words = 200

pub type Meaning = Text
  where not it.is_blank() and it.char_count() <= 80, "Enter a meaning of up to 80 characters."

pub type Sound = Text where 1 <= it.char_count() <= 8
pub type Sounds = List<Sound> where 1 <= it.size <= max_sounds

pub data Word { key id: Text, meaning: Meaning, sounds: Sounds }

pub type Words = List<Word> where it.size <= max_words

// The sounds on either side of one in a word. None stands for the word's edge.
pub data Neighbors { left: Sound?, right: Sound? }

pub fn Word.neighbors(self, position: Size) -> Neighbors {
  Neighbors { left: @sounds.get(position - 1), right: @sounds.get(position + 1) }
}

// Splits what a facilitator has typed at its spaces and delimiters. Keyboards encode "ã" in two
// ways, and pasted text may have invisible characters, but neither makes a different sound.
pub fn split_sounds(typed: Str) -> List<Text> {
  unicode.words(replace_delimiters(visible_part(typed), " ")).map(symbol => unicode.nfc(symbol))
}

// Linguists put sounds between slashes or square brackets, which aren't part of any symbol.
pub fn replace_delimiters(typed: Str, replacement: Str) -> Text {
  typed.replace("/", replacement).replace("[", replacement).replace("]", replacement)
}

// Returns none if there are no sounds or too many, or if a symbol is too long.
pub fn read_sounds(typed: Str) -> Sounds? {
  var sounds = List<Sound>()
  for symbol in split_sounds(typed) { sounds.push(try Sound.of(symbol)) }
  Sounds.of(sounds)
}

// Each sound that the words have, once, in a fixed order.
pub fn inventory(words: [Word]) -> List<Sound> {
  claim result.all_distinct(sound => sound)
  claim every word in words {
    every sound in word.sounds { result.has(sound) }
  }

  claim every sound in result {
    any word in words { word.sounds.has(sound) }
  }

  var sounds = List<Sound>()
  for word in words {
    invariant sounds.all_distinct(it => it)

    for sound in word.sounds {
      invariant sounds.all_distinct(it => it)

      if not sounds.has(sound) { sounds.push(sound) }
    }
  }

  sounds.sorted_by(sound => symbol_order(sound))
}

// What sounds are sorted by, so that one with an accent comes just after its letter.
pub fn symbol_order(sound: Str) -> Text { unicode.nfd(sound) }

expect split_sounds(" /tʃ a\u{303}\u{a0}ŋ/ ") == ["tʃ", "\u{e3}", "ŋ"]
expect read_sounds(each("", " / ", "abcdefghi", "a b c d e f g h i j k l m n o p q")) is none
expect read_sounds(each("ŋŋŋŋŋŋŋŋ", "a b c d e f g h i j k l m n o p")) is not none

test "no invisible character changes which sounds are read, wherever it is" {
  typed = "tʃ a\u{303}/ŋ"
  for code in 0..=0x10ffff {
    char = Char.of(code) else continue
    if not unicode.is_default_ignorable(char) { continue }
    for (at, _) in unicode.char_indices("{typed} ") {
      expect split_sounds("{typed[..at]}{char}{typed[at..]}") == ["tʃ", "\u{e3}", "ŋ"]
    }
  }
}

type Piece = Int where 0 <= it <= 7

const pieces: [Str] = ["[", "]", "/", " ", "tʃ", "a", "\u{303}", "\u{200b}"]

test "a square bracket is read as a slash, wherever it is" (drawn: List<Piece>) {
  sounds = split_sounds(drawn.map(it => pieces[it]).join(""))
  expect sounds == split_sounds(drawn.map(it => if it < 2 { "/" } else { pieces[it] }).join(""))
  expect not sounds.any(sound => sound.has('[') or sound.has(']') or sound.has('/'))
}
